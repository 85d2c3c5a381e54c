import decimal
import ./helpers/samples { figure }

fn measured(text: Str) -> Value { read_measurement(text) else panic("not a number") }

test "figures add exactly" { expect figure("0.1") + figure("0.2") == figure("0.3") }

test "figures print in one plain form" {
  expect figure("+1.2500").text() == "1.25"
  expect figure("-3e-9").text() == "-0.000000003"
  expect figure("2.4E9").text() == "2400000000"
  expect figure("-0.0").text() == "0"
  expect figure("0e99").text() == "0"
}

test "the longest figure reads back" {
  longest = each("", "-") + "999999999999999.999999999999999999999"
  expect figure(longest).text() == longest
}

test "a figure is never rounded" {
  expect read_figure(each("1e15", "-1e15", "9.9e37", "1e-22", "5e-22", "1e-400")) is none
}

test "other text isn't a number" {
  expect read_measurement(each("", "-", ".", "1,5", "1 V", "nan", "inf", "0x10", "1e")) is none
}

test "a measurement between two figures stays between them" {
  expect figure("1")
    < measured("1.0000000000000000000000000001")
    < figure("1.000000000000000000001")
  expect figure("-1e-21") < measured("-1e-400") < figure("0")
}

test "an overflow reading is beyond any sum of two figures" {
  largest = figure("999999999999999.999999999999999999999")
  expect measured("9.9e37") > largest + largest
  expect measured("-9.9e37") < -largest - largest
  expect measured("1.5e15") < largest + largest
}

type Exponent = Int where -45 <= it <= 25
type FigureExponent = Int where -21 <= it <= 5

test "a measurement compares with a figure as the written numbers do" (
  digits: Int,
  exponent: Exponent,
  limit_digits: i32,
  limit_exponent: FigureExponent,
) {
  reading = "{digits}e{exponent}"
  limit = "{limit_digits}e{limit_exponent}"
  exact_reading = decimal.Unbounded.read(reading) else panic("that's a number")
  exact_limit = decimal.Unbounded.read(limit) else panic("that's a number")
  order = exact_reading.compare(exact_limit)
  expect (measured(reading) < figure(limit)) == (order < 0)
  expect (measured(reading) > figure(limit)) == (order > 0)
  expect decimal.Unbounded.read(figure(limit).text()) == exact_limit
}

test "a number lies between its neighbors of so many digits" {
  (number, below, above) = each(
    ("1.18883217", "1.18", "1.19"),
    ("9.9996", "9.99", "10"),
    ("10.004", "10", "10.1"),
    ("16124322", "16100000", "16200000"),
    ("-4.625", "-4.63", "-4.62"),
    ("-9.9996", "-10", "-9.99"),
    ("1001e-21", "1e-18", "1.01e-18"),
  )
  expect figure(number).down_to_digits(3) == figure(below)
  expect figure(number).up_to_digits(3) == figure(above)
}

test "a number that's short enough isn't rounded" {
  number = figure(each("0", "1e-21", "-999", "1000", "0.00125", "1e14"))
  digits = each(3, 15)
  expect number.down_to_digits(digits) == number and number.up_to_digits(digits) == number
}

// Up to 36 digits, as many as a Figure has. The expected numbers are made by cutting the text.
test "rounding cuts the written digits, or adds one to the last that's kept" (
  first_half: u64,
  second_half: u64,
  digits: Digits,
) {
  written = "{first_half}{second_half}".trim_prefix("0").first_bytes(36)
  kept = written.first_bytes(digits).to_int() else panic("those are digits")
  cut = written[min(digits, written.size)..]
  carry = if cut.bytes.all(digit => digit == '0') { 0 } else { 1 }
  toward_zero = measured("{kept}e{cut.size - 21}")
  away_from_zero = measured("{kept + carry}e{cut.size - 21}")

  number = figure("{written}e-21")
  expect number.down_to_digits(digits) == toward_zero
  expect number.up_to_digits(digits) == away_from_zero
  expect (-number).up_to_digits(digits) == -toward_zero
  expect (-number).down_to_digits(digits) == -away_from_zero
}
