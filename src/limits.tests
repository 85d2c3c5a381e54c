import ./helpers/samples { between, figure, spec_of }

fn vout() -> Spec { spec_of("VOUT", "0.1", "0.9", "0.2") }

test "the proposal moves each limit in by the guardband" {
  expect vout().proposed(none) == between("0.3", "0.7")
  expect spec_of("VOS", "-5", "-1", "0.5").proposed(none) == between("-4.5", "-1.5")
  expect spec_of("IDD", "", "10", "1").proposed(none) == between("", "9")
}

test "a proposal is rounded to the nearest number, if the guardband allows that" {
  expect spec_of("VREF", "1.188", "1.212", "0.00083217").proposed(3) == between("1.19", "1.21")
  expect spec_of("RISO", "9.9", "", "0.0996").proposed(3) == between("10", "")
  expect spec_of("VNEG", "", "-4.5", "0.125").proposed(3) == between("", "-4.63")
  expect spec_of("VOS", "-0.5", "4", "0.5").proposed(3) == between("0", "3.5")
}

test "a proposal goes inward if the nearest number is too wide" {
  expect spec_of("VREF", "1.184", "1.216", "0.0009").proposed(3) == between("1.19", "1.21")
  expect spec_of("VNEG", "-4.75", "", "0.125").proposed(3) == between("-4.62", "")
  expect spec_of("IDD", "", "10", "0.0004").proposed(3) == between("", "9.99")
}

test "a proposal isn't rounded if that would leave no room" {
  vref = spec_of("VREF", "1.188", "1.212", "0.0008")
  expect vref.proposed(2) == between("1.2", "1.2")
  expect vref.proposed(1) == between("1.1888", "1.2112")
}

test "rounding never makes room where the guardband leaves none" {
  expect spec_of("NOISY", "0", "1", "0.504").proposed(1) == between("0.6", "0.4")
}

test "limits on the bounds, or inside them, are allowed" {
  expect vout().refusal(between(each("0.3", "0.5"), each("0.5", "0.7"))) is none
}

test "a limit that's too wide is refused with its bound" {
  expect vout().refusal(between(each("0.299999999999999999999", "0.1", ""), "0.7"))
    == :lower_too_wide(figure("0.3"))
  expect vout().refusal(between("0.3", each("0.700000000000000000001", "0.9", "")))
    == :upper_too_wide(figure("0.7"))
}

test "crossed limits are refused" { expect vout().refusal(between("0.6", "0.4")) == :crossed }

test "the open side of a spec can have any limit, or none" {
  expect spec_of("IDD", "", "10", "1").refusal(between(each("", "-100", "9"), "9")) is none
}

test "a guardband of more than half the spec leaves no room" {
  noisy = spec_of("NOISY", "0", "1", "0.6")
  expect noisy.refusal(noisy.proposed(none)) == :no_room(figure("0.6"), figure("0.4"))
  expect spec_of("TIGHT", "0", "1", "0.5").refusal(between("0.5", "0.5")) is none
}

test "a measurement on a limit passes" {
  expect between("1", "2").passes(figure(each("1", "2")))
  expect not between("1", "2").passes(figure(each("0.999", "2.001")))
}
