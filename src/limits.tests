import ./samples { between, figure, spec_of }

fn vout() -> Spec { spec_of("VOUT", "0.1", "0.9", "0.2") }

test "the proposal moves each limit in by the guardband" {
  expect vout().proposed() == between("0.3", "0.7")
  expect spec_of("VOS", "-5", "-1", "0.5").proposed() == between("-4.5", "-1.5")
  expect spec_of("IDD", "", "10", "1").proposed() == between("", "9")
}

test "limits on the bounds, or inside them, are allowed" {
  expect vout().refusal(between(each("0.3", "0.5"), each("0.5", "0.7"))) is none
}

test "a limit that's too wide is refused with its bound" {
  expect vout().refusal(between(each("0.299999999999999999999", "0.1", ""), "0.7"))
    == :lower_too_wide(figure("0.3"))
  expect vout().refusal(between("0.3", each("0.700000000000000000001", "0.9", "")))
    == :upper_too_wide(figure("0.7"))
}

test "crossed limits are refused" { expect vout().refusal(between("0.6", "0.4")) == :crossed }

test "the open side of a spec can have any limit, or none" {
  expect spec_of("IDD", "", "10", "1").refusal(between(each("", "-100", "9"), "9")) is none
}

test "a guardband of more than half the spec leaves no room" {
  noisy = spec_of("NOISY", "0", "1", "0.6")
  expect noisy.refusal(noisy.proposed()) == :no_room(figure("0.6"), figure("0.4"))
  expect spec_of("TIGHT", "0", "1", "0.5").refusal(between("0.5", "0.5")) is none
}

test "a measurement on a limit passes" {
  expect between("1", "2").passes(figure(each("1", "2")))
  expect not between("1", "2").passes(figure(each("0.999", "2.001")))
}
