// Exact decimal numbers, for limits and measurements. Floats won't do: 0.1 + 0.2 has to be the
// same bound as a typed 0.3.
import decimal

const whole_digits = 15
const places = 21
const figure_end: i128 = 10_000_000_000_000_000_000_000_000_000_000_000_000  // 1e15, in units

// A count of units of 1e-22. That's one more place than a Figure has, and the spare place marks a
// measurement that lies between two Figures.
pub type Value = distinct i128

// From one Figure to the next, which is 1e-21, in units.
const figure_step: i128 = 10

// What the spare place holds if a measurement has digits past a Figure's last.
const between_figures = figure_step / 2

// Stands for any measurement of 1e16 or more, which is beyond every sum of two Figures.
const off_scale = 10 * figure_end

// A spec limit, a guardband or a typed limit. The sum of two always fits in a Value.
pub type Figure = Value where -Value(figure_end) < it < Value(figure_end)

// How many significant digits the tester's limit table takes.
pub type Digits = Int where 1 <= it <= 15

pub const figure_form = "a number with at most 15 digits before the point and 21 after"
pub const rounded_form = "a number with at most 15 digits before the point, once rounded"

// Reads a number such as -1.25 or 3e-9. It's none if that would take rounding.
pub fn read_figure(text: Str) -> Figure? {
  value = try read_measurement(text)
  if not value.is_on_step() { return none }
  Figure.of(value)
}

// True if it has no more places than a Figure.
fn Value.is_on_step(self) -> Bool { i128(self) % figure_step == 0 }

// Reads a limit that was accepted. A proposed one is the sum of two Figures, so it may not be one,
// and it can round to exactly 2e15.
pub fn read_accepted(text: Str) -> Value? {
  value = try read_measurement(text)
  if not value.is_on_step() or i128(value).abs() > 2 * figure_end { return none }
  value
}

// Reads a number of any size and precision, since testers log float noise, and 9.9e37 for an
// overflow. If a Value can't hold it, the result is a stand-in that compares with every Figure, and
// with every sum of two, just as the number itself does.
pub fn read_measurement(text: Str) -> Value? {
  written = try decimal.split(text)
  (digits, scale) = written.significant()
  units = magnitude(digits, scale)
  Value(if written.is_negative { -units } else { units })
}

// The smallest Figure that isn't below this number, or none if it's out of a Figure's range. This
// makes a guardband of a repeatability that has more than 21 places.
pub fn Value.ceiling_figure(self) -> Figure? {
  // This is 1e-21, in units. The claims don't use `figure_step`, so that they'd catch a slip in it.
  spec place_21 = 10
  claim (result is not none) == (-figure_end < i128(self) <= figure_end - place_21)
  claim if result is some(rounded) {
    self <= rounded < self + Value(place_21) and i128(rounded) % place_21 == 0
  }

  units = i128(try Figure.of(self))
  Figure.of(Value(units + (-units).floor_mod(figure_step)))
}

// The smallest number of this many significant digits that isn't below this one. This and
// `down_to_digits` round the proposals for --digits.
pub fn Value.up_to_digits(self, digits: Digits) -> Value {
  spec place = last_place(i128(self), digits)
  claim self <= result < self + Value(place) and i128(result) % place == 0

  units = i128(self)
  Value(units + (-units).floor_mod(last_place(units, digits)))
}

// The largest number of this many significant digits that isn't above this one.
pub fn Value.down_to_digits(self, digits: Digits) -> Value {
  spec place = last_place(i128(self), digits)
  claim self - Value(place) < result <= self and i128(result) % place == 0

  units = i128(self)
  Value(units - units.floor_mod(last_place(units, digits)))
}

spec fn is_power_of_ten(number: Int) -> Bool {
  number == 1 or (number >= 10 and number % 10 == 0 and is_power_of_ten(number / 10))
}

// What a 1 in the last of the significant digits is worth.
fn last_place(units: i128, digits: Digits) -> i128 {
  claim result > 0 and is_power_of_ten(result)
  claim units.abs() / result < Int(10).pow(digits)
  claim result == 1 or units.abs() / result >= Int(10).pow(digits) / 10

  too_long = Int(10).pow(digits)
  var kept = units.abs(), place: i128 = 1
  while kept >= too_long {
    invariant place > 0 and is_power_of_ten(place) and kept == units.abs() / place

    kept /= 10
    place *= 10
  }

  place
}

// `digits` has no zero at either end, and its last digit stands for 10 to the power of `scale`.
fn magnitude(digits: Str, scale: Int) -> i128 {
  if digits.is_empty() { return 0 }
  digits_to_last_place = digits.size + scale + places
  if digits_to_last_place > whole_digits + places + 1 { return off_scale }

  var steps: i128 = 0
  for at in 0..digits_to_last_place {
    steps = steps * 10 + if at < digits.size { Int(digits[at] - '0') } else { 0 }
  }

  has_more_digits = digits_to_last_place < digits.size
  steps * figure_step + if has_more_digits { between_figures } else { 0 }
}

// Writes the exact value, with no exponent and no trailing zeros.
pub fn Value.text(self) -> Text {
  digits = "{i128(self).abs()}".pad_start(places + 2, '0')
  point = digits.size - (places + 1)
  sign = if self < 0 { "-" } else { "" }
  "{sign}{digits[..point]}.{digits[point..]}".without_trailing_zeros()
}
