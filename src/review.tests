import ./limits { Refusal }
import ./helpers/samples { between, figure, three_tests }

const vref = 0
const idd = 1
const vout = 2

test "a refused limit leaves the earlier decision in place" {
  var review = Review(three_tests())
  review.accept(vout, between("3", "7"))
  expect review.accept(vout, between("1.9", "7")) fails Refusal.lower_too_wide(_)
  expect review.decisions[vout] == :accepted(between("3", "7"), none)
}

test "only accepted limits change the total" {
  var review = Review(three_tests())
  review.set_aside(vout, "rerun the gauge study")
  expect review.totals().after == review.totals().before

  review.accept(idd, between("", "8"))
  expect review.totals()
    == Totals { before: Yield { passing: 4, parts: 5 }, after: Yield { passing: 3, parts: 5 } }

  review.reopen(idd)
  expect review.totals().after.passing == 4
}

test "the walk goes down the ranking, and comes back to what was skipped" {
  var review = Review(three_tests())
  expect review.next_undecided(vout) == idd
  review.set_aside(idd, "later")
  expect review.next_undecided(vout) == vref
  review.set_aside(vref, "later")
  expect review.next_undecided(vref) == vout
  expect review.next_undecided(vout) == vout
  review.set_aside(vout, "later")
  expect review.next_undecided(vout) is none
}
