import csv
import ./inputs
import ./helpers/samples { study_of, three_tests }

test "the ranking shows the yields at both sets of limits" {
  expect ranking(Review(three_tests()), 2) == """
    #  Test  Parts lost  At spec  At proposed  Decision
    1  VOUT           3   80.00%       20.00%  undecided
    2  IDD            1   60.00%       40.00%  undecided
    ... and 1 more. Type list for all.
    """
}

test "a percentage has enough places to show one part" {
  expect percent(Yield { passing: 2, parts: 3 }) == "66.67%"
  expect percent(Yield { passing: 9_999, parts: 10_000 }) == "99.99%"
  expect percent(Yield { passing: 10_000, parts: 10_001 }) == "99.990%"
  expect percent(Yield { passing: 1, parts: 1_000_000 }) == "0.0001%"
}

test "a test's card shows both sets of limits" {
  expect card(Review(three_tests()), 1) == """

    IDD: rank 2 of 3, guardband 2
                Lower  Upper  Passing   Yield      Change
      Spec       none     10      3/5  60.00%
      Proposed   none      8      2/5  40.00%  -20.00 pts
      Not measured, so not counted as passing: 2 parts.
    """
}

// Sizes are just either side of each power of ten, where the number of places changes.
test "one part more always prints as a different percentage" {
  parts = Int(10).pow(each(1..=9)) + each(-1, 0, 1)
  passing = each(0, parts / 3, parts / 2, parts - 1)
  fewer = Yield { passing, parts }
  more = Yield { passing: passing + 1, parts }
  expect percent(fewer) != percent(more)
  expect change(more, fewer) != change(more, more)
}

fn csv_text(headings: [Text], cells: [Text]) -> Text {
  var out = csv.Writer.for_programs(',')
  out.write_row(headings)
  out.write_row(cells)
  out.take_text()
}

test "no name or unit that's loaded splits a line" (name: Text, unit: Text) {
  gauge_file = csv_text(["test", "repeatability"], [name, "1"])
  specs_file = csv_text(["test", "min", "max", "unit"], [name, "0", "10", unit])
  specs = inputs.read_specs(specs_file, inputs.read_guardbands(gauge_file)) catch e {
    expect e.message is "the test has no name" | "the test's name has a control character"
    return
  }

  proposed = specs[0].proposed(none)
  var review = Review(study_of(specs, ["5"]))
  review.accept(0, proposed)
  expect question(review, 0, proposed).lines().size == 1
  expect refusal(specs[0], :upper_too_wide(Value(9))).lines().size == 1
  expect outcome(review, 0).lines().size == 1
  expect card(review, 0).lines().size == 6
  expect summary(review).lines().size == 5
}
