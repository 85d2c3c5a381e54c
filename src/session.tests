import server/scenarios { run_command }
import ./decisions_format
import ./helpers/samples { between, spec_of, study_of, three_tests }
import ./helpers/tool { study_files, with_study }

fn start() -> Session { Session(Review(three_tests())) }

// Runs a command that asks nothing, and returns its reply.
fn Session.say(edit self, line: Str) -> Text {
  match @run(line) {
    :say(text) => text
    :decide(choice) => @decide(choice)
    :confirm(_, _) | :finish => panic("that should only print")
  }
}

// Runs a command, says yes to its question, and returns the question.
fn Session.confirm(edit self, line: Str) -> Text {
  :confirm(question, choice) = @run(line) else panic("that should ask")
  _ = @decide(choice)
  question
}

test "next walks down the ranking, and back to the top" {
  var session = start()
  expect session.current_name() == "VOUT"
  for name in ["IDD", "VREF", "VOUT"] { expect session.say("next").starts_with("\n{name}: ") }
}

test "show goes to a test only if the fragment names just one" {
  var session = start()
  expect session.say("show vrf").starts_with("\nVREF: ")
  expect session.say("show v") == "2 tests match \"v\": VREF, VOUT"
  expect session.say("show gain") == "No test matches \"gain\"."
  expect session.current_name() == "VREF"
}

test "list shows the whole ranking, or its top" {
  var session = start()
  expect session.say("list").lines().size == 4
  expect session.say("list 1").ends_with("... and 2 more. Type list for all.")
}

test "accepting shows the cost, and then moves on" {
  var session = start()
  expect session.confirm("accept") == "Accept VOUT from 2 to 8, for a yield of 20.00% (-60.00 pts)?"
  expect session.current_name() == "IDD"
  expect session.confirm("accept vref")
    == "Accept VREF from 1 to 9, for a yield of 80.00% (0.00 pts)?"
  expect session.review.decisions
    == [:accepted(between("1", "9"), none), :undecided, :accepted(between("2", "8"), none)]
}

test "a limit that's too wide is refused with the allowed bound" {
  var session = start()
  expect session.say(each("lower 1.99", "lower none", "limits 0 8"))
    == "Refused: the lower limit of VOUT must be at least 2, its spec minimum plus the guardband."
  expect session.say(each("upper 8.01", "upper none", "limits 2 10"))
    == "Refused: the upper limit of VOUT must be at most 8, its spec maximum minus the guardband."
  expect session.say("lower 9")
    == "Refused: the lower limit of VOUT would be above its upper limit."
  expect session.review.decisions[2] == :undecided
}

test "typing one limit keeps the other as proposed, or as accepted" {
  var session = start()
  _ = session.confirm("lower 3")
  expect session.review.decisions[2] == :accepted(between("3", "8"), none)
  expect session.say("show VOUT").contains("  Accepted      3      8      1/5  20.00%  -60.00 pts")
  _ = session.confirm("upper 7")
  expect session.review.decisions[2] == :accepted(between("3", "7"), none)
}

test "a test can be set aside, and reopened" {
  var session = start()
  expect session.say("aside ask design")
    .starts_with("Set VOUT aside. It keeps its spec limits.\n\nIDD: ")
  expect session.say("show VOUT").ends_with("  Set aside: ask design")
  expect session.say("reopen").starts_with("VOUT is undecided.\n\nVOUT: ")
}

test "aside and reopen change nothing until their decision is made" {
  var session = start()
  _ = session.confirm("accept")
  before = session
  expect session.run(each("aside ask design", "reopen VOUT")) is :decide(_)
  expect session == before
}

test "a test with no room can only be set aside" {
  var session = Session(Review(study_of([spec_of("NF", "0", "1", "0.6")], ["0.5"])))
  expect session.say("show").contains("The guardband leaves no room")
  expect session.say(each("accept", "limits 0.5 0.5"))
    == "Refused: NF needs a lower limit of at least 0.6 and an upper limit of at most 0.4, so it can only be set aside."
  expect session.say("aside noisy").ends_with("Every test has a decision. Type done to finish.")
}

test "the summary can be seen before anything is decided" {
  var session = start()
  expect session.say("summary") == """
    Undecided, and left at spec limits: 3 tests
    Total yield at spec: 80.00% (4/5)
    Total yield now:     80.00% (4/5)
    Total yield change:  0.00 pts
    """
}

// Twelve tests, named T1 to T12, that all lose nothing.
fn twelve_tests() -> Session {
  specs = List.filled_by(12, at => spec_of("T{at + 1}", "0", "9", "1"))
  Session(Review(study_of(specs, [List.filled(12, Text("5")).join(",")])))
}

test "the opening lists the ten costliest tests" {
  opening = twelve_tests().opening()
  expect opening.contains("\n10  T10 ") and not opening.contains("T11")
  expect opening.contains("\n... and 2 more. Type list for all.\n\nT1: rank 1 of 12")
}

fn resume(rows: Str) -> Session {
  file = "test,decision,lower,upper,unit,note\n{rows}"
  Session(Review.resume(three_tests(), decisions_format.read(file)))
}

test "a resumed session starts at the highest ranked undecided test, or else at the top" {
  expect resume("IDD,set aside,,,,later").current_name() == "VOUT"
  expect resume("VOUT,accepted,3,7,,").current_name() == "IDD"
  expect resume("VOUT,accepted,3,7,,\nIDD,accepted,,7,,").current_name() == "VREF"
  expect resume("VREF,accepted,3,7,,\nVOUT,accepted,3,7,,\nIDD,accepted,,7,,").current_name()
    == "VOUT"
}

test "the opening counts the decisions that came back" {
  expect resume("IDD,undecided,,,,\nVOUT,accepted,0,7,,").opening() == start().opening()
  expect resume("IDD,set aside,,,,later").opening().lines()[1] == "Resumed 1 decision."
  expect resume("IDD,set aside,,,,later\nVOUT,accepted,3,7,,").opening().lines()[1]
    == "Resumed 2 decisions."
}

test "a vague name is answered with its best matches" {
  var session = twelve_tests()
  expect session.say("accept t") == "12 tests match \"t\": T1, T2, T3, T4, T5, T6, T7, T8, ..."
}

test "help has a line for each command" {
  var session = start()
  expect session.say("help").lines().map(line => Text(line.cut(' ').0)).join(" ")
    == "accept lower upper limits aside reopen show next list summary help done"
}

const other_test_reply =
  "The note starts with another test's name. Show that test first, or reword the note."

// The ways to write one word. The first word starts the second, and the Kelvin sign takes three
// bytes where k takes one.
const spellings: List<List<Text>> = [["v", "V"], ["vδ", "VΔ"], ["k", "K", "\u{212a}"]]

type Word = Int where 0 <= it < 3
type Words = List<Word> where 1 <= it.size <= 3

// `style` chooses the case of the words, and the spaces between them.
data Phrase { words: Words, style: u8 }

fn Phrase.written(self) -> Text {
  @words
    .map(word => spellings[word][Int(@style) / 2 % spellings[word].size])
    .join(if @style % 2 == 0 { " " } else { "  " })
}

test "aside never decides this test if the note is about another, and otherwise does" (
  own_name: Phrase,
  other_names: List<Phrase>,
  note: Phrase,
) {
  phrases = [own_name] + other_names.filter(name => name.written() != own_name.written())
  specs = phrases.map(name => spec_of(name.written(), "0", "9", "1"))
  var session = Session(Review(study_of(specs, [specs.map(_ => "5").join(",")])))
  _ = session.confirm("accept")
  _ = session.say("show {own_name.written()}")
  before = session

  reply = session.say("aside {note.written()}")
  longest = phrases
    .filter(name => note.words.first_items(name.words.size) == name.words)
    .max_by(name => name.words.size)
  if longest is some(name) and name.words != own_name.words {
    expect reply == other_test_reply
    expect session == before
  } else {
    expect session.review.decisions[0] == :set_aside(note.written().replace("  ", " "))
    expect session.review.decisions[1..] == before.review.decisions[1..]
  }
}

test "a note that starts with another test's name doesn't replace this test's limits"
    with scenarios {
  with_study(
    "test,min,max,unit\nVREF,1.188,1.212,V\nIDD_SLEEP,,2.5,uA\n",
    "test,repeatability\nVREF,0.0008\nIDD_SLEEP,0.2\n",
    "part,VREF,IDD_SLEEP\n1,1.2,1.8\n2,1.2,2.4\n",
    () => {
      output = run_command(
        study_files,
        input: "accept\ny\nshow IDD_SLEEP\naside VREF too noisy\naside vref\nshow VREF\naside VREF too noisy\n",
      ).stdout
      expect output.contains("""
        IDD_SLEEP> aside VREF too noisy
        {other_test_reply}
        IDD_SLEEP> aside vref
        {other_test_reply}
        IDD_SLEEP> show VREF
        """)
      expect output.contains("""
        IDD_SLEEP  accepted    none    2.3  uA    100.00%   50.00%  -50.00 pts
        VREF       set aside  1.188  1.212  V     100.00%  100.00%    0.00 pts  VREF too noisy
        """)
    },
  )
}

test "the longest name that a note starts with is the one that counts" with scenarios {
  with_study(
    "test,min,max,unit\nVout,0,10,V\nVout 3.3,3,3.6,V\n",
    "test,repeatability\nVout,1\nVout 3.3,0.1\n",
    "part,Vout,Vout 3.3\n1,5,3.3\n2,9.5,3.3\n",
    () => {
      output = run_command(
        study_files,
        input: "aside vout 3.3 drifts\naside Vout 3.35 was seen\naside Vout drifts\naside Vout 3.3 drifts\n",
      ).stdout
      expect output.contains("\nVout> aside vout 3.3 drifts\n{other_test_reply}\n")
      expect output.contains("\nVout> aside Vout 3.35 was seen\nSet Vout aside.")
      expect output.contains("\nVout 3.3> aside Vout drifts\n{other_test_reply}\n")
      expect output.contains("\nVout 3.3> aside Vout 3.3 drifts\nSet Vout 3.3 aside.")
    },
  )
}
