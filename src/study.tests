import ./helpers/samples { between, spec_of, study_of, three_tests }

test "a yield counts the parts within the limits, out of all parts" {
  expect three_tests().yield_at(2, between("1", "9")) == Yield { passing: 3, parts: 5 }
}

test "a part that wasn't measured isn't within a test's limits" {
  expect three_tests().yield_at(1, between("", "")) == Yield { passing: 3, parts: 5 }
  expect three_tests().unmeasured(1) == 2
}

test "the costliest test comes first" {
  expect three_tests().ranking()
    == [Loss { test: 2, lost: 3 }, Loss { test: 1, lost: 1 }, Loss { test: 0, lost: 0 }]
}

test "the ranking is worked out from the rounded limits" {
  exact = study_of([spec_of("A", "0", "9", "1"), spec_of("B", "0", "9", "1.1")], ["0,1.5", "5,7.5"])
  expect exact.ranking() == [Loss { test: 0, lost: 1 }, Loss { test: 1, lost: 0 }]
  expect Study { ..exact, digits: 1 }.ranking()
    == [Loss { test: 1, lost: 2 }, Loss { test: 0, lost: 1 }]
}

test "tied tests keep their order" {
  tied = study_of([spec_of("B", "0", "9", "1"), spec_of("A", "0", "9", "1")], ["0,9"])
  expect tied.ranking().map(loss => loss.test) == [0, 1]
}

test "a guardband that leaves no room loses every good part" {
  noisy = study_of([spec_of("NOISY", "0", "1", "0.6")], ["0", "0.5", "1", "2"])
  expect noisy.ranking() == [Loss { test: 0, lost: 3 }]
}

test "the total counts a part once, however many tests reject it" {
  sample = three_tests()
  expect sample.total_yield(sample.specs.map(target => target.limits())).passing == 4
  expect sample.total_yield(sample.specs.map(target => target.proposed(none))).passing == 1
}

test "a part with no measurement at all never passes" {
  blank = study_of([spec_of("A", "0", "9", "1")], ["", "5"])
  expect blank.total_yield([between("", "")]) == Yield { passing: 1, parts: 2 }
}
