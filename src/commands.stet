// The commands that the engineer can type.
import ./value { Figure }

pub table Verb | operands: Str | purpose: Str {
  accept       | "[TEST]"      | "accept the proposed limits"
  lower        | "LIMIT"       | "accept a different lower limit"
  upper        | "LIMIT"       | "accept a different upper limit"
  limits       | "LOWER UPPER" | "accept two different limits"
  aside        | "NOTE"        | "set the test aside, at its spec limits"
  reopen       | "[TEST]"      | "take back a decision"
  show         | "[TEST]"      | "go to a test, and see its limits and yields"
  next         | ""            | "go to the next undecided test"
  list         | "[COUNT]"     | "see the ranking, or just its top"
  summary      | ""            | "see the decisions so far, and the total yield change"
  help         | ""            | "see this list"
  done         | ""            | "end the session, and print the summary"
}

// A `test` is all or part of a test's name, or none for the current test. A limit of none
// leaves that side open.
pub type Command =
  | accept(test: Text?)
  | lower(Figure?)
  | upper(Figure?)
  | limits(lower: Figure?, upper: Figure?)
  | aside(note: Text)
  | reopen(test: Text?)
  | show(test: Text?)
  | next
  | list(count: Size?)
  | summary
  | help
  | done

// A command that can't be carried out. It changes nothing, and the session goes on.
pub data Mistake { message: Text }

// Splits a line into its first word and the rest.
pub fn split_verb(line: Str) -> (Str, Str) {
  trimmed = line.trim_start()
  end = trimmed.find_in(blank) else trimmed.size
  (trimmed[..end], trimmed[end..].trim_start())
}

const blank = ascii_set(" \t\r\n")

pub fn parse(line: Str) -> Command {
  // A request for limits is never taken for a mistake or another command, and so left unasked.
  claim if asks_for_limits(line) {
    succeeds and result is :accept(_) | :lower(_) | :upper(_) | :limits(_, _)
  }

  (word, rest) = split_verb(line.trim())
  verb = Verb.from_name(word.lower_ascii())
    else fail Mistake { message: "There's no command \"{word}\". Type help for the commands." }
  if verb.operands.is_empty() and not rest.is_empty() { fail usage(verb) }

  test: Text? = if rest.is_empty() { none } else { rest }
  words = rest.words().list()
  match verb {
    :accept => :accept(test)
    :lower if words.size == 1 => :lower(limit(words[0]))
    :upper if words.size == 1 => :upper(limit(words[0]))
    :limits if words.size == 2 => :limits(limit(words[0]), limit(words[1]))
    :aside if not words.is_empty() => :aside(words.join(" "))
    :lower | :upper | :limits | :aside => fail usage(verb)
    :reopen => :reopen(test)
    :show => :show(test)
    :next => :next
    :list if rest.is_empty() => :list(none)
    :list => :list(count(rest) else fail usage(verb))
    :summary => :summary
    :help => :help
    :done => :done
  }
}

spec fn asks_for_limits(line: Str) -> Bool {
  (word, rest) = split_verb(line.trim())
  operands = rest.words().list()
  are_limits = every text in operands { text == "none" or value.read_figure(text) is not none }
  match Verb.from_name(word.lower_ascii()) {
    some(:accept) => true
    some(:lower | :upper) => operands.size == 1 and are_limits
    some(:limits) => operands.size == 2 and are_limits
    else => false
  }
}

fn limit(text: Str) -> Figure? {
  if text == "none" { return none }
  figure = value.read_figure(text)
    else fail Mistake { message: "\"{text}\" isn't {value.figure_form}." }
  figure
}

fn count(text: Str) -> Size? {
  number = try text.to_int()
  if number > 0 { Size.of(number) } else { none }
}

pub fn Verb.form(self) -> Text { "{@name} {@operands}".trim_end() }

fn usage(verb: Verb) -> Mistake { Mistake { message: "Usage: {verb.form()}" } }
