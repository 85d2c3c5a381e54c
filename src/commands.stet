// The commands that the engineer can type.

pub table Verb | operands: Str | purpose: Str {
  show         | "[TEST]"      | "go to a test, and see its limits and yields"
  next         | ""            | "go to the next undecided test"
  list         | "[COUNT]"     | "see the ranking, or just its top"
  help         | ""            | "see this list"
  done         | ""            | "end the session"
}

// A `test` is all or part of a test's name, or none for the current test.
pub type Command = show(test: Text?) | next | list(count: Size?) | help | done

// A command that can't be carried out. It changes nothing, and the session goes on.
pub data Mistake { message: Text }

// Splits a line into its first word and the rest.
pub fn split_verb(line: Str) -> (Str, Str) {
  trimmed = line.trim_start()
  end = trimmed.find_in(blank) else trimmed.size
  (trimmed[..end], trimmed[end..].trim_start())
}

const blank = ascii_set(" \t\r\n")

pub fn parse(line: Str) -> Command {
  (word, rest) = split_verb(line.trim())
  verb = Verb.from_name(word.lower_ascii())
    else fail Mistake { message: "There's no command \"{word}\". Type help for the commands." }
  if verb.operands.is_empty() and not rest.is_empty() { fail usage(verb) }

  test: Text? = if rest.is_empty() { none } else { rest }
  match verb {
    :show => :show(test)
    :next => :next
    :list if rest.is_empty() => :list(none)
    :list => :list(count(rest) else fail usage(verb))
    :help => :help
    :done => :done
  }
}

fn count(text: Str) -> Size? {
  number = try text.to_int()
  if number > 0 { Size.of(number) } else { none }
}

pub fn Verb.form(self) -> Text { "{@name} {@operands}".trim_end() }

fn usage(verb: Verb) -> Mistake { Mistake { message: "Usage: {verb.form()}" } }
