// The engineer's decisions. Only this module can change them.
import ./limits { Limits, Spec, is_acceptable }
import ./saved
import ./study { Loss, Study, Yield, is_within_all }
import ./units { Unit }

// `unit` is the one that the limits were accepted in, or none if no run has given one. It outlasts
// a run in which the test has no unit.
pub type Decision = undecided | accepted(Limits, unit: Unit?) | set_aside(note: Text)

pub fn Decision.note(self) -> Text {
  if self is :set_aside(note) { note } else { "" }
}

// A test keeps its spec limits until others are accepted.
pub fn Decision.limits_in_force(self, target: Spec) -> Limits {
  match self {
    :accepted(accepted, _) => accepted
    :undecided | :set_aside(_) => target.limits()
  }
}

pub fn Decision.unit_in_force(self, target: Spec) -> Unit? {
  if self is :accepted(_, unit) { unit } else { target.unit }
}

// `decisions` has one entry for each of the study's specs.
pub type Review {
  pub readonly study: Study,
  pub readonly ranking: List<Loss>,
  pub readonly decisions: List<Decision>,
}
  claim @decisions.size == @study.specs.size
  claim @ranking == @study.ranking()
  // No accepted limit is wider than the spec less the guardband.
  claim every test, decision in @decisions {
    if decision is :accepted(accepted, _) { is_acceptable(accepted, @study.specs[test]) }
  }
  // Nor is one ever in another unit than its test's.
  claim every test, decision in @decisions {
    if decision is :accepted(_, unit) {
      @study.specs[test].unit is none or @study.specs[test].unit == unit
    }
  }
  // Only `accept` accepts limits, so the claims on calls of it and of `resume` cover them all.
  claim every method except [accept] {
    every test, decision in @decisions {
      if decision is :accepted(_, _) { (old @decisions).get(test) == decision }
    }
  }

pub fn Review.new(take study: Study) -> Review {
  claim result.study == old study
  claim every decision in result.decisions { decision is :undecided }

  ranking = study.ranking()
  decisions = List.filled(study.specs.size, Decision.undecided)
  Review { study, ranking, decisions }
}

// Starts with the decisions that were saved and still hold. Their limits count as confirmed.
pub fn Review.resume(take study: Study, rows: Map<Text, Decision>) -> Review {
  claim result.study == old study
  claim result.decisions == saved.resumed(result.study.specs, rows)

  decisions = saved.resumed(study.specs, rows)
  Review { ..Review(study), decisions }
}

// Fails with a Refusal if the guardband doesn't allow these limits.
pub fn Review.accept(edit self, test: Size, accepted: Limits) {
  require test < @decisions.size
  claim succeeds == is_acceptable(accepted, @study.specs[test])
  claim if succeeds {
    @is_only_change(old self, test, :accepted(accepted, @study.specs[test].unit))
  } else {
    self == old self
  }

  if @study.specs[test].refusal(accepted) is some(reason) { fail reason }
  @decisions[test] = :accepted(accepted, @study.specs[test].unit)
}

pub fn Review.set_aside(edit self, test: Size, note: Str) {
  require test < @decisions.size
  claim @is_only_change(old self, test, :set_aside(note))

  @decisions[test] = :set_aside(note)
}

pub fn Review.reopen(edit self, test: Size) {
  require test < @decisions.size
  claim @is_only_change(old self, test, :undecided)

  @decisions[test] = :undecided
}

pub spec fn Review.is_only_change(self, before: Review, test: Int, decision: Decision) -> Bool {
  @study == before.study and every other, now in @decisions {
    if other == test { now == decision } else { before.decisions.get(other) == now }
  }
}

pub fn Review.limits_in_force(self, test: Size) -> Limits {
  require test < @decisions.size
  claim if @decisions[test] is :accepted(accepted, _) {
    result == accepted
  } else {
    result == @study.specs[test].limits()
  }

  @decisions[test].limits_in_force(@study.specs[test])
}

// The yield of all tests together, at the spec limits and with the decisions applied.
pub data Totals { before: Yield, after: Yield }

pub fn Review.totals(self) -> Totals {
  claim result.before == @study.total_yield(@spec_limits())
  claim result.after == @study.total_yield(@all_limits_in_force())

  // Tighter limits never seem to gain yield.
  claim result.after.passing <= result.before.passing

  Totals {
    before: @study.total_yield(@spec_limits()),
    after: @study.total_yield(@all_limits_in_force()),
  }
}

fn Review.spec_limits(self) -> List<Limits> {
  claim result.size == @study.specs.size
  claim every test, each_limits in result { each_limits == @study.specs[test].limits() }

  @study.specs.map(target => target.limits())
}

fn Review.all_limits_in_force(self) -> List<Limits> {
  claim result.size == @study.specs.size
  claim every test, each_limits in result { each_limits == @limits_in_force(test) }

  List.filled_by(@decisions.size, test => @limits_in_force(test))
}

// The test's position in the ranking, from 0.
pub fn Review.rank_of(self, test: Size) -> Size {
  require test < @decisions.size
  claim result < @ranking.size and @ranking[result].test == test
  claim every rank, loss in @ranking {
    if loss.test == test { rank == result }
  }

  @ranking.find_where(loss => loss.test == test) else panic("every test is ranked")
}

// The first undecided test that's ranked below this one. It goes back to the top after the last,
// so it's none only when every test is decided.
pub fn Review.next_undecided(self, test: Size) -> Size? {
  require test < @decisions.size
  claim (result is none) == every decision in @decisions { decision is not :undecided }
  claim if result is some(next) { next < @decisions.size and @decisions[next] is :undecided }

  // The walk never steps over an undecided test.
  claim if result is some(next) {
    every other, decision in @decisions {
      if decision is :undecided { @steps_down(test, next) <= @steps_down(test, other) }
    }
  }

  start = @rank_of(test) + 1
  in_turn = @ranking[start..] + @ranking[..start]
  in_turn.first_where(loss => @decisions[loss.test] is :undecided)?.test
}

// How far it is from one test to another, going down the ranking and then round from its top. A
// test is a whole round away from itself.
pub spec fn Review.steps_down(self, from: Int, to: Int) -> Int {
  distance = @position(to) - @position(from)
  if distance > 0 { distance } else { distance + @ranking.size }
}

spec fn Review.position(self, test: Int) -> Int {
  @ranking.find_where(loss => loss.test == test) else 0
}
