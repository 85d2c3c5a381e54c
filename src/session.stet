// Carries out commands on a review. It uses no ports: each command returns what to do next.
import ./commands { Command, Mistake }
import ./names
import ./review { Review }
import ./views

const opening_rows = 10
const most_suggestions = 8

// `current` is the test that commands apply to when they name none.
pub type Session { review: Review, pub readonly test_names: List<Text>, current: Size }

pub type Reply = say(Text) | finish

// Starts at the test that loses the most yield.
pub fn Session.new(take review: Review) -> Session {
  require not review.ranking.is_empty()

  test_names = review.study.specs.map(target => target.name)
  current = review.ranking[0].test
  Session { review, test_names, current }
}

pub fn Session.opening(self) -> Text {
  "{views.overview(@review)}\n\n{views.ranking(@review, opening_rows)}\n{views.card(@review, @current)}"
}

pub fn Session.current_name(self) -> Str { @test_names[@current] }

pub fn Session.run(edit self, line: Str) -> Reply {
  @carry_out(commands.parse(line)) catch e { :say(e.message) }
}

fn Session.carry_out(edit self, command: Command) -> Reply {
  match command {
    :show(test) => :say(@go_to(@find(test)))
    :next => :say(@advance())
    :list(count) => :say(views.ranking(@review, count else @test_names.size))
    :help => :say(views.help())
    :done => :finish
  }
}

fn Session.find(self, typed: Text?) -> Size {
  fragment = typed else return @current
  match names.find(@test_names, fragment) {
    :one(test) => test
    :nothing => fail Mistake { message: "No test matches \"{fragment}\"." }
    :several(tests) => {
      best = tests.first_items(most_suggestions).map(test => @test_names[test]).join(", ")
      more = if tests.size > most_suggestions { ", ..." } else { "" }
      fail Mistake { message: "{tests.size} tests match \"{fragment}\": {best}{more}" }
    }
  }
}

fn Session.go_to(edit self, test: Size) -> Text {
  @current = test
  views.card(@review, test)
}

fn Session.advance(edit self) -> Text {
  test =
    @review.next_undecided(@current) else return "Every test has a decision. Type done to finish."
  @go_to(test)
}
