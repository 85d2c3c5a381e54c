// Carries out commands on a review. It uses no ports: each command returns what to do next.
part session_rules

import ./commands { Command, Mistake }
import ./limits { Limits, is_acceptable }
import ./names
import ./review { Decision, Review }
import ./views

const opening_rows = 10
const most_suggestions = 8

// `current` is the test that commands apply to when they name none.
pub type Session {
  pub readonly review: Review,
  pub readonly test_names: List<Text>,
  pub readonly current: Size,
}
  claim @current < @review.decisions.size
  claim @test_names == @review.study.specs.map(target => target.name)

// A decision that the engineer has asked for and that's allowed, but that hasn't been made yet.
pub type Choice { pub readonly test: Size, pub readonly decision: Decision }

pub type Reply = say(Text) | confirm(question: Text, choice: Choice) | decide(Choice) | finish

// Starts at the undecided test that loses the most yield, or at the top if there's none.
pub fn Session.new(take review: Review) -> Session {
  require not review.ranking.is_empty()
  claim result.review == old review and result.is_at_first_undecided()

  test_names = review.study.specs.map(target => target.name)
  first_undecided = review.ranking.first_where(loss => review.decisions[loss.test] is :undecided)
  current = first_undecided?.test else review.ranking[0].test
  Session { review, test_names, current }
}

pub fn Session.opening(self) -> Text {
  "{views.overview(@review)}\n\n{views.ranking(@review, opening_rows)}\n{views.card(@review, @current)}"
}

pub fn Session.summary(self) -> Text { views.summary(@review) }

pub fn Session.current_name(self) -> Str { @test_names[@current] }

pub fn Session.run(edit self, line: Str) -> Reply {
  // No command decides anything by itself, and limits can only be put up to be confirmed.
  claim Review.accept never called
  claim @review == old @review
  claim if result is :decide(choice) { choice.decision is not :accepted(_, _) }

  // It only asks about limits that can be accepted, and the question is about those same limits.
  claim if result is :confirm(question, choice) {
    @allows(choice)
      and choice.decision is :accepted(limits, _)
      and question == views.question(@review, choice.test, limits)
  }

  // A line that isn't a command changes nothing, and a command does just what it should.
  claim if commands.parse(line) fails { self == old self and result is :say(_) }
  claim if commands.parse(line) returns command { @has_carried_out(old self, command, result) }

  @carry_out(commands.parse(line)) catch e { :say(e.message) }
}

// Makes the decision, and moves on, or goes to the test if it was reopened.
pub fn Session.decide(edit self, choice: Choice) -> Text {
  require choice.test < @review.decisions.size
  proved require @allows(choice)
  claim Review.accept never failed
  claim if choice.decision is :accepted(_, _) { Review.accept returned _ }

  // This test gets the decision, and no other test's changes.
  claim @review.is_only_change(old @review, choice.test, choice.decision)
  claim if choice.decision is :undecided {
    @current == choice.test
  } else {
    @has_moved_on_from(choice.test)
  }

  test = choice.test
  match choice.decision {
    :accepted(limits, _) => @review.accept(test, limits) catch _ { never }
    :set_aside(note) => @review.set_aside(test, note)
    :undecided => {
      @review.reopen(test)
      return "{views.outcome(@review, test)}\n{@go_to(test)}"
    }
  }

  @move_on_from(test)
}

fn Session.carry_out(edit self, command: Command) -> Reply {
  match command {
    :accept(typed) => {
      test = @find(typed)
      @offer(test, @review.study.proposed(test))
    }
    :lower(lower) => @offer(@current, Limits { ..@starting_limits(), lower })
    :upper(upper) => @offer(@current, Limits { ..@starting_limits(), upper })
    :limits(lower, upper) => @offer(@current, Limits { lower, upper })
    :aside(note) => {
      if names.starts_with_other(@test_names, @current_name(), note) {
        fail Mistake {
          message: "The note starts with another test's name. Show that test first, or reword the note.",
        }
      }

      :decide(Choice { test: @current, decision: :set_aside(note) })
    }
    :reopen(typed) => :decide(Choice { test: @find(typed), decision: :undecided })
    :show(test) => :say(@go_to(@find(test)))
    :next => :say(@advance())
    :list(count) => :say(views.ranking(@review, count else @test_names.size))
    :summary => :say(@summary())
    :help => :say(views.help())
    :done => :finish
  }
}

// Refuses the limits, or asks the engineer to confirm them.
fn Session.offer(self, test: Size, limits: Limits) -> Reply {
  target = @review.study.specs[test]
  if target.refusal(limits) is some(reason) { return :say(views.refusal(target, reason)) }
  :confirm(views.question(@review, test, limits), Choice {
    test,
    decision: :accepted(limits, target.unit),
  })
}

// When only one limit is typed, the other comes from these.
fn Session.starting_limits(self) -> Limits {
  if @review.decisions[@current] is :accepted(accepted, _) { return accepted }
  @review.study.proposed(@current)
}

fn Session.move_on_from(edit self, decided: Size) -> Text {
  require decided < @review.decisions.size

  @current = decided
  "{views.outcome(@review, decided)}\n{@advance()}"
}

fn Session.find(self, typed: Text?) -> Size {
  fragment = typed else return @current
  match names.find(@test_names, fragment) {
    :one(test) => test
    :nothing => fail Mistake { message: "No test matches \"{fragment}\"." }
    :several(tests) => {
      best = tests.first_items(most_suggestions).map(test => @test_names[test]).join(", ")
      more = if tests.size > most_suggestions { ", ..." } else { "" }
      fail Mistake { message: "{tests.size} tests match \"{fragment}\": {best}{more}" }
    }
  }
}

fn Session.go_to(edit self, test: Size) -> Text {
  require test < @review.decisions.size

  @current = test
  views.card(@review, test)
}

fn Session.advance(edit self) -> Text {
  test =
    @review.next_undecided(@current) else return "Every test has a decision. Type done to finish."
  @go_to(test)
}
