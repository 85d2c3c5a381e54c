// A test's spec, its guardbanded limits, and the rule for which limits may be accepted.
import ./units { Unit }
import ./value { Digits, Figure, Value }

// A side that's none has no limit.
pub data Limits { lower: Value?, upper: Value? }

pub type Guardband = Figure where it >= 0

// One test. A one-sided spec has no `min` or no `max`. `unit` is none if neither the specs nor
// the gauge study gives one.
pub data Spec { name: Text, unit: Unit? = none, min: Figure?, max: Figure?, guardband: Guardband }

// Why some limits can't be accepted. The values are the allowed bounds.
pub type Refusal =
  | no_room(lowest: Value, highest: Value)
  | lower_too_wide(lowest: Value)
  | upper_too_wide(highest: Value)
  | crossed

pub spec fn is_within(measurement: Value, limits: Limits) -> Bool {
  is_too_low = limits.lower is some(lower) and measurement < lower
  is_too_high = limits.upper is some(upper) and measurement > upper
  not is_too_low and not is_too_high
}

pub spec fn is_lower_guarded(lower: Value?, target: Spec) -> Bool {
  minimum = target.min else return true
  lower is some(limit) and limit >= minimum + target.guardband
}

pub spec fn is_upper_guarded(upper: Value?, target: Spec) -> Bool {
  maximum = target.max else return true
  upper is some(limit) and limit <= maximum - target.guardband
}

pub spec fn is_acceptable(limits: Limits, target: Spec) -> Bool {
  is_crossed = limits.lower is some(lower) and limits.upper is some(upper) and lower > upper
  is_lower_guarded(limits.lower, target)
    and is_upper_guarded(limits.upper, target)
    and not is_crossed
}

// A measurement that's exactly on a limit passes.
pub fn Limits.passes(self, measurement: Value) -> Bool {
  claim result == is_within(measurement, self)

  if @lower is some(lower) and measurement < lower { return false }
  if @upper is some(upper) and measurement > upper { return false }
  true
}

fn Limits.is_crossed(self) -> Bool {
  @lower is some(lower) and @upper is some(upper) and lower > upper
}

pub fn Spec.limits(self) -> Limits {
  claim result.lower == @min and result.upper == @max

  Limits { lower: @min, upper: @max }
}

// The widest limits that the guardband allows. They cross if it takes up more than the whole spec.
pub fn Spec.widest(self) -> Limits {
  claim if @min is some(minimum) {
    result.lower == minimum + @guardband
  } else {
    result.lower is none
  }

  claim if @max is some(maximum) {
    result.upper == maximum - @guardband
  } else {
    result.upper is none
  }

  Limits {
    lower: @min.map(minimum => minimum + @guardband),
    upper: @max.map(maximum => maximum - @guardband),
  }
}

// The widest limits of this many digits that the guardband allows. Each is the nearest such number,
// unless that's too wide.
fn Spec.rounded(self, digits: Digits) -> Limits {
  widest = @widest()
  Limits { lower: widest.lower?.up_to_digits(digits), upper: widest.upper?.down_to_digits(digits) }
}

// The guardband allows some limits, but no number of this many digits.
pub fn Spec.is_too_narrow_for(self, digits: Digits) -> Bool {
  @rounded(digits).is_crossed() and not @widest().is_crossed()
}

pub fn Spec.proposed(self, digits: Digits?) -> Limits {
  claim if digits is none { result == @widest() }
  claim (result.lower is none) == (@min is none) and (result.upper is none) == (@max is none)

  // Rounding never proposes a limit that's too wide, or spoils a proposal that could be accepted.
  claim is_lower_guarded(result.lower, self) and is_upper_guarded(result.upper, self)
  claim is_acceptable(result, self) == is_acceptable(@widest(), self)

  if digits is some(count) and not @is_too_narrow_for(count) { @rounded(count) } else { @widest() }
}

pub fn Spec.refusal(self, limits: Limits) -> Refusal? {
  claim (result is none) == is_acceptable(limits, self)
  claim match result {
    some(:no_room(lowest, highest)) => lowest > highest
      and @widest() == Limits { lower: lowest, upper: highest }
    some(:lower_too_wide(lowest)) =>
      not is_lower_guarded(limits.lower, self) and @widest().lower == lowest
    some(:upper_too_wide(highest)) =>
      not is_upper_guarded(limits.upper, self) and @widest().upper == highest
    some(:crossed) => is_lower_guarded(limits.lower, self) and is_upper_guarded(limits.upper, self)
    none => true
  }

  widest = @widest()
  if widest.lower is some(lowest) and widest.upper is some(highest) and lowest > highest {
    return :no_room(lowest, highest)
  }

  if widest.lower is some(lowest) and not (limits.lower is some(lower) and lower >= lowest) {
    return :lower_too_wide(lowest)
  }

  if widest.upper is some(highest) and not (limits.upper is some(upper) and upper <= highest) {
    return :upper_too_wide(highest)
  }

  if limits.is_crossed() { return :crossed }

  none
}

// The harm that a guardband prevents: a part that's really out of spec never passes, as long as the
// tester is off by no more than the guardband.
pub proof fn no_bad_part_escapes(target: Spec, limits: Limits, actual: Value, measured: Value) {
  require target.refusal(limits) is none
  require actual - target.guardband <= measured <= actual + target.guardband

  claim if limits.passes(measured) { is_within(actual, target.limits()) }
}
