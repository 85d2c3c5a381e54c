// What the session's claims mean. These restate NOTES.md apart from the code that carries out
// commands, so that a slip in one is caught by the other.
part of session

// What each command does to the session. One that names no single test changes nothing.
pub spec fn Session.has_carried_out(self, before: Session, command: Command, reply: Reply) -> Bool {
  test = before.subject(command) else return self == before and reply is :say(_)
  is_review_unchanged = @review == before.review
  match command {
    :accept(_) | :lower(_) | :upper(_) | :limits(_, _) =>
      self == before and before.asks_or_refuses(test, before.typed_limits(test, command), reply)
    :aside(note) if names.starts_with_other(before.test_names, before.current_name(), note) =>
      reply is :say(_) and self == before
    :aside(note) =>
      self == before and reply is :decide(choice) and choice.is_for(test, :set_aside(note))
    :reopen(_) => self == before and reply is :decide(choice) and choice.is_for(test, :undecided)
    :show(_) => reply is :say(_) and is_review_unchanged and @current == test
    :next => reply is :say(_) and is_review_unchanged and @has_moved_on_from(test)
    :list(_) | :summary | :help => reply is :say(_) and self == before
    :done => reply is :finish and self == before
  }
}

// The test that a command is about: the one that it names, or else the current one.
spec fn Session.subject(self, command: Command) -> Size? {
  if command is :accept(some(name)) | :reopen(some(name)) | :show(some(name)) {
    if names.find(@test_names, name) is :one(test) { test } else { none }
  } else {
    @current
  }
}

// The limits that a command asks for. A side that `lower` or `upper` leaves out stays as it was
// accepted, or else as proposed.
spec fn Session.typed_limits(self, test: Size, command: Command) -> Limits {
  proposed = @review.study.proposed(test)
  kept = if @review.decisions[test] is :accepted(accepted, _) { accepted } else { proposed }
  match command {
    :lower(lower) => Limits { lower, upper: kept.upper }
    :upper(upper) => Limits { lower: kept.lower, upper }
    :limits(lower, upper) => Limits { lower, upper }
    else => proposed
  }
}

// Limits that the guardband allows are put to the engineer as they are, and any others are refused.
spec fn Session.asks_or_refuses(self, test: Size, limits: Limits, reply: Reply) -> Bool {
  target = @review.study.specs[test]
  if target.refusal(limits) is some(reason) {
    reply is :say(text) and text == views.refusal(target, reason)
  } else {
    reply is :confirm(_, choice) and choice.is_for(test, :accepted(limits, target.unit))
  }
}

pub spec fn Choice.is_for(self, test: Int, decision: Decision) -> Bool {
  @test == test and @decision == decision
}

pub spec fn Session.allows(self, choice: Choice) -> Bool {
  :accepted(limits, unit) = choice.decision else return true
  target = @review.study.specs.get(choice.test) else return false
  is_acceptable(limits, target) and unit == target.unit
}

// The console is at the next undecided test, or still at this one if there's none.
pub spec fn Session.has_moved_on_from(self, test: Size) -> Bool {
  test < @review.decisions.size and @current == (@review.next_undecided(test) else test)
}

// No undecided test is ranked above the current one. If every test is decided, it's the top one.
pub spec fn Session.is_at_first_undecided(self) -> Bool {
  any rank, loss in @review.ranking {
    loss.test == @current
      and if @review.decisions[@current] is :undecided {
        every above in @review.ranking[..rank] { @review.decisions[above.test] is not :undecided }
      } else {
        rank == 0 and every decision in @review.decisions { decision is not :undecided }
      }
  }
}
