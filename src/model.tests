// Compares all that a session prints with a plain model of SPEC.md and NOTES.md, which works in
// whole tenths and shares no code with the program. Only the spacing of columns is ignored.
import server/scenarios { read_file, run_command, write_file }
import ./helpers/tool { with_tool }

const test_count = 4
const all_tests: List<Int> = [0, 1, 2, 3]

type Tenths = Int where -3 <= it <= 12
type Small = Int where 0 <= it <= 3
type Which = Int where 0 <= it < test_count
type Sides = both | only_min | only_max
type Source = nowhere | specs | gauge | both_files
type Window = (Int?, Int?)
type Row = [Tenths?; test_count]
type FewDigits = Int where 1 <= it <= 2

// It's added to every limit and measurement, to give them digits to round.
table Origin     | tenths: Int {
  zero           | 0
  near_one       | 7
  near_two       | 14
  near_ten       | 95
  near_minus_one | -14
  near_minus_ten | -105
}

data Test { low: Small, width: Small, sides: Sides, guardband: Small, unit_from: Source }

// Each lot starts its columns at a different test.
data Lot { first_column: Which, first_row: Row, more_rows: List<Row> }
type MoreLots = List<Lot> where it.size <= 2

// `inside` counts in from the allowed bound, so that typed limits are often on it or next to it.
type Limit = open | exactly(Tenths) | inside(Offset)
type Offset = Int where -1 <= it <= 2

type Action =
  | accept(Which?, Answer)
  | lower(Limit, Answer)
  | upper(Limit, Answer)
  | limits(Limit, Limit, Answer)
  | aside(first_word: Which?, note: Small)
  | reopen(Which?)
  | show(Which?)
  | next
  | list(Which?)
  | summary
  | slip(Slip)

table Answer | typed: Str | is_yes: Bool {
  y          | "y"        | true
  yes        | "Yes"      | true
  no         | "n"        | false
  yeah       | "yeah"     | false
}

table Slip     | typed: Str   | reply: Str {
  stray_yes    | "y"          | "There's no command \"y\". Type help for the commands."
  unknown_test | "accept T9"  | "No test matches \"T9\"."
  vague_test   | "reopen T"   | "4 tests match \"T\": T0, T1, T2, T3"
  one_limit    | "limits 0.5" | "Usage: limits LOWER UPPER"
  no_note      | "aside"      | "Usage: aside NOTE"
}

type Verdict = undecided | accepted(Window) | set_aside(note: Text)

// `input` is what has been typed so far, and `transcript` is what should have been printed.
// `saved_units` has the unit that each resumed limit came with, until its test is decided again.
type Model {
  tests: List<Test>,
  rows: List<List<Int?>>,
  origin: Int,
  digits: FewDigits?,
  verdicts: List<Verdict> = List.filled(test_count, Verdict.undecided),
  saved_units: List<Text> = List.filled(test_count, Text("")),
  current: Int = 0,
  input: Text = "",
  transcript: Text = "",
}

fn Test.window(self, origin: Int, inset: Int) -> Window {
  lower: Int? = if @sides is :only_max { none } else { origin + @low + inset }
  upper: Int? = if @sides is :only_min { none } else { origin + @low + 3 * @width - inset }
  (lower, upper)
}

fn Test.unit(self) -> Str {
  if @unit_from is :nowhere { "" } else { "mV" }
}

fn Test.unit_in(self, file: Source) -> Str {
  if @unit_from == file or @unit_from is :both_files { "mV" } else { "" }
}

fn Test.amount(self, tenths: Int) -> Text { "{written(tenths, "")} {@unit()}".trim() }

fn Test.range(self, window: Window) -> Text {
  match window {
    (some(lower), some(upper)) => "from {written(lower, "")} to {@amount(upper)}"
    (some(lower), none) => "from {@amount(lower)} up"
    (none, upper) => "up to {@amount(upper else panic("every spec has a side"))}"
  }
}

fn Limit.tenths(self, origin: Int, bound: Int?, inward: Int) -> Int? {
  match self {
    :open => none
    :exactly(tenths) => origin + tenths
    :inside(offset) => (bound else (origin + 4)) + offset * inward
  }
}

fn written(tenths: Int?, absent: Str) -> Text {
  if tenths is some(number) { "{F64(number) / 10.0}" } else { absent }
}

fn both_sides(window: Window) -> Text { "{written(window.0, "none")} {written(window.1, "none")}" }

fn is_inside(number: Int, window: Window) -> Bool {
  (window.0 else -999) <= number <= (window.1 else 999)
}

fn is_allowed(window: Window, widest: Window) -> Bool {
  (widest.0 else -999) <= (window.0 else -999) <= (window.1 else 999) <= (widest.1 else 999)
}

fn counted(count: Int, noun: Str) -> Text { "{count} {noun}{if count == 1 { "" } else { "s" }}" }

fn Model.at_spec(self, test: Int) -> Window { @tests[test].window(@origin, 0) }

fn Model.widest(self, test: Int) -> Window { @tests[test].window(@origin, @tests[test].guardband) }

// The nearest number of so many digits that isn't too wide. A tie goes away from zero.
fn nearest(bound: Int, inward: Int, digits: Int) -> Int {
  for distance in 0..100 {
    for number in [bound + distance * bound.sign(), bound - distance * bound.sign()] {
      is_short = "{number.abs()}".trim_chars("0").size <= digits
      if is_short and (number - bound) * inward >= 0 { return number }
    }
  }

  panic("every tenth whole number has one digit")
}

fn Model.rounded(self, test: Int) -> Window {
  (lowest, highest) = @widest(test)
  digits = @digits else return (lowest, highest)
  (lowest.map(bound => nearest(bound, 1, digits)), highest.map(bound => nearest(bound, -1, digits)))
}

fn Model.has_room(self, test: Int) -> Bool { is_allowed(@widest(test), @widest(test)) }

fn Model.is_left_exact(self, test: Int) -> Bool {
  @has_room(test) and not is_allowed(@rounded(test), @widest(test))
}

fn Model.proposed(self, test: Int) -> Window {
  if @is_left_exact(test) { @widest(test) } else { @rounded(test) }
}

fn Model.accepted(self, test: Int) -> Window? {
  if @verdicts[test] is :accepted(window) { window } else { none }
}

fn Model.in_force(self, test: Int) -> Window { @accepted(test) else @at_spec(test) }

fn Model.passing(self, test: Int, window: Window) -> Int {
  @rows.count(row => row[test] is some(number) and is_inside(number, window))
}

fn Model.passing_all(self, windows: [Window]) -> Int {
  @rows.count(
    row => row.any(cell => cell is not none)
      and all_tests.all(test => row[test].map(number => is_inside(number, windows[test])) else true)
  )
}

// The good parts that the proposed limits reject.
fn Model.lost(self, test: Int) -> Int {
  @rows.count(
    row => row[test] is some(number)
      and is_inside(number, @at_spec(test))
      and not is_inside(number, @proposed(test))
  )
}

fn Model.ranked(self) -> List<Int> { all_tests.sorted_by(test => (-@lost(test), test)) }

fn Model.rank(self, test: Int) -> Int { @ranked().find(test) else panic("every test is ranked") }

// A share of all the parts, in percent with two places. A tie rounds to even.
fn Model.percent(self, count: Int) -> Text {
  var hundredths = count.abs() * 10_000 / @rows.size
  twice_rest = 2 * (count.abs() * 10_000 % @rows.size)
  if twice_rest > @rows.size or (twice_rest == @rows.size and hundredths % 2 == 1) {
    hundredths += 1
  }

  "{if count < 0 { "-" } else { "" }}{hundredths / 100}.{(hundredths % 100).zero_pad(2)}"
}

fn Model.yield_at(self, test: Int, window: Window) -> Text { "{@percent(@passing(test, window))}%" }

fn Model.change_at(self, test: Int, window: Window) -> Text {
  "{@percent(@passing(test, window) - @passing(test, @at_spec(test)))} pts"
}

fn Verdict.word(self) -> Str {
  match self {
    :undecided => "undecided"
    :accepted(_) => "accepted"
    :set_aside(_) => "set aside"
  }
}

fn Model.ranking(self, count: Int) -> Text {
  var text = "# Test Parts lost At spec At proposed Decision"
  for at, test in @ranked().first_items(count) {
    yields = "{@yield_at(test, @at_spec(test))} {@yield_at(test, @proposed(test))}"
    text.add("\n{at + 1} T{test} {@lost(test)} {yields} {@verdicts[test].word()}")
  }

  if count < test_count {
    text.add("\n... and {test_count - count} more. Type list for all.")
  }

  text
}

fn Model.card_row(self, test: Int, window: Window) -> Text {
  "{both_sides(window)} {@passing(test, window)}/{@rows.size} {@yield_at(test, window)}"
}

fn Model.card(self, test: Int) -> Text {
  proposed = @proposed(test)
  guardband = @tests[test].amount(@tests[test].guardband)
  var text = """

    T{test}: rank {@rank(test) + 1} of {test_count}, guardband {guardband}
    Lower Upper Passing Yield Change
    Spec {@card_row(test, @at_spec(test))}
    Proposed {@card_row(test, proposed)} {@change_at(test, proposed)}
    """
  if @accepted(test) is some(window) {
    text.add("\nAccepted {@card_row(test, window)} {@change_at(test, window)}")
  }

  unmeasured = @rows.count(row => row[test] is none)
  if unmeasured > 0 {
    text.add("\nNot measured, so not counted as passing: {counted(unmeasured, "part")}.")
  }

  if @digits is some(digits) and @is_left_exact(test) {
    text.add("\nNot rounded, since the guardband allows no limit of {counted(digits, "digit")}.")
  }

  if not @has_room(test) {
    text.add("\nThe guardband leaves no room between the limits, so none can be accepted.")
  }

  if @verdicts[test] is :set_aside(note) { text.add("\nSet aside: {note}") }
  text
}

fn Model.summary(self) -> Text {
  var text = ""
  decided = @ranked().filter(test => @verdicts[test] is not :undecided)
  if not decided.is_empty() {
    text.add("Test Decision Lower Upper Unit At spec Now Change Note\n")
  }

  for test in decided {
    now = @in_force(test)
    text.add("T{test} {@verdicts[test].word()} {both_sides(now)} {@tests[test].unit()} ")
    text.add("{@yield_at(test, @at_spec(test))} {@yield_at(test, now)} {@change_at(test, now)}")
    text.add(if @verdicts[test] is :set_aside(note) { " {note}\n" } else { "\n" })
  }

  if decided.size < test_count {
    text.add("Undecided, and left at spec limits: {counted(test_count - decided.size, "test")}\n")
  }

  before = @passing_all(all_tests.map(test => @at_spec(test)))
  after = @passing_all(all_tests.map(test => @in_force(test)))
  text + """
    Total yield at spec: {@percent(before)}% ({before}/{@rows.size})
    Total yield now: {@percent(after)}% ({after}/{@rows.size})
    Total yield change: {@percent(after - before)} pts
    """
}

// The reason that's given for refusing limits that aren't allowed.
fn Model.refusal(self, test: Int, window: Window) -> Text {
  target = @tests[test]
  (lowest, highest) = (@widest(test).0 else -999, @widest(test).1 else 999)
  if lowest > highest {
    "T{test} needs a lower limit of at least {target.amount(lowest)} and an upper limit of "
      + "at most {target.amount(highest)}, so it can only be set aside"
  } else if (window.0 else -999) < lowest {
    "the lower limit of T{test} must be at least {target.amount(lowest)}, "
      + "its spec minimum plus the guardband"
  } else if (window.1 else 999) > highest {
    "the upper limit of T{test} must be at most {target.amount(highest)}, "
      + "its spec maximum minus the guardband"
  } else {
    "the lower limit of T{test} would be above its upper limit"
  }
}

fn Model.new(tests: [Test], lots: [Lot], origin: Origin, digits: FewDigits?) -> Model {
  rows = lots.flat_map(lot => lot.rows(origin.tenths))
  Model { tests: copy tests, rows, origin: origin.tenths, digits }
}

// Everything from the "Loaded" line to the final table.
fn Model.review(edit self, actions: [Action]) {
  @print("Loaded {test_count} tests and {counted(@rows.size, "part")}. Type help for the commands.")
  undecided = @ranked().filter(test => @verdicts[test] is :undecided)
  if undecided.size < test_count {
    @print("Resumed {counted(test_count - undecided.size, "decision")}.")
  }

  @print("\n{@ranking(test_count)}")
  @go_to(undecided.first() else @ranked()[0])
  for action in actions { @act(action) }
  @print("\n{@summary()}")
}

fn Model.print(edit self, text: Str) { @transcript.add("{text}\n") }

fn Model.enter(edit self, line: Str) {
  @input.add("{line}\n")
  @print("T{@current}> {line}")
}

// Enters a command that may name a test, and returns the test that it's about.
fn Model.enter_about(edit self, verb: Str, named: Which?) -> Int {
  @enter(if named is some(test) { "{verb} T{test}" } else { verb })
  named else @current
}

fn Model.go_to(edit self, test: Int) {
  @current = test
  @print(@card(test))
}

fn Model.walk_on(edit self) {
  for step in 1..=test_count {
    test = @ranked()[(@rank(@current) + step) % test_count]
    if @verdicts[test] is :undecided { return @go_to(test) }
  }

  @print("Every test has a decision. Type done to finish.")
}

fn Model.decide(edit self, test: Int, verdict: Verdict) {
  @verdicts[test] = verdict
  @saved_units[test] = ""
}

fn Model.offer(edit self, test: Int, window: Window, answer: Answer) {
  if not is_allowed(window, @widest(test)) {
    @print("Refused: {@refusal(test, window)}.")

    // The answer is typed even after a refusal, where it must do nothing.
    @enter(answer.typed)
    return @print("There's no command \"{answer.typed}\". Type help for the commands.")
  }

  range = @tests[test].range(window)
  cost = "{@yield_at(test, window)} ({@change_at(test, window)})"
  @input.add("{answer.typed}\n")
  @print("Accept T{test} {range}, for a yield of {cost}? [y/N] {answer.typed}")
  if not answer.is_yes { return @print("Not accepted.") }

  @decide(test, :accepted(window))
  @print("Accepted T{test} {range}.")
  @current = test
  @walk_on()
}

fn Model.act(edit self, action: Action) {
  (lowest, highest) = @widest(@current)
  kept = @accepted(@current) else @proposed(@current)
  match action {
    :accept(named, answer) => {
      test = @enter_about("accept", named)
      @offer(test, @proposed(test), answer)
    }
    :lower(limit, answer) => {
      lower = limit.tenths(@origin, lowest, 1)
      @enter("lower {written(lower, "none")}")
      @offer(@current, (lower, kept.1), answer)
    }
    :upper(limit, answer) => {
      upper = limit.tenths(@origin, highest, -1)
      @enter("upper {written(upper, "none")}")
      @offer(@current, (kept.0, upper), answer)
    }
    :limits(lower, upper, answer) => {
      window = (lower.tenths(@origin, lowest, 1), upper.tenths(@origin, highest, -1))
      @enter("limits {both_sides(window)}")
      @offer(@current, window, answer)
    }
    :aside(named, number) => {
      note = if named is some(test) { "t{test} note {number}" } else { "note {number} on T0" }
      @enter("aside {note}")
      if named is some(test) and test != @current {
        return @print(
          "The note starts with another test's name. Show that test first, or reword the note."
        )
      }

      @decide(@current, :set_aside(note))
      @print("Set T{@current} aside. It keeps its spec limits.")
      @walk_on()
    }
    :reopen(named) => {
      test = @enter_about("reopen", named)
      @decide(test, :undecided)
      @print("T{test} is undecided.")
      @go_to(test)
    }
    :show(named) => @go_to(@enter_about("show", named))
    :next => {
      @enter("next")
      @walk_on()
    }
    :list(last) => {
      @enter(if last is some(rank) { "list {rank + 1}" } else { "list" })
      @print(@ranking(last.map(rank => rank + 1) else test_count))
    }
    :summary => {
      @enter("summary")
      @print(@summary())
    }
    :slip(slip) => {
      @enter(slip.typed)
      @print(slip.reply)
    }
  }
}

fn Lot.rows(self, origin: Int) -> List<List<Int?>> {
  ([@first_row] + @more_rows).map(row => row.map(cell => cell.map(tenths => origin + tenths)))
}

fn Lot.csv(self, origin: Int) -> Text {
  columns = all_tests.map(at => (@first_column + at) % test_count)
  var text = "part,{columns.map(test => "T{test}").join(",")}\n"
  for row in @rows(origin) {
    text.add("p,{columns.map(test => written(row[test], "")).join(",")}\n")
  }

  text
}

// The gauge study lists the tests in the opposite order to the specs.
fn csv_files(tests: [Test], lots: [Lot], origin: Int) -> List<(Text, Text)> {
  var specs = "test,min,max,unit\n", gauge = "test,repeatability,unit\n"
  for at, test in tests {
    (lower, upper) = test.window(origin, 0)
    specs.add("T{at},{written(lower, "")},{written(upper, "")},{test.unit_in(:specs)}\n")
  }

  for at, test in reverse tests {
    gauge.add("T{at},{written(test.guardband, "")},{test.unit_in(:gauge)}\n")
  }

  var files: List<(Text, Text)> = [("specs", specs), ("gauge", gauge)]
  for at, lot in lots { files.push(("lot{at}", lot.csv(origin))) }
  files
}

fn unspaced_lines(text: Str) -> List<Text> {
  text.lines().map(line => line.words().list().join(" "))
}

fn expect_run(model: Model, lots: [Lot], options: Str, exit_code: Int) {
  files = csv_files(model.tests, lots, model.origin)
  for (name, text) in files { write_file(name, text) }
  rounding = if model.digits is some(digits) { "--digits {digits} " } else { "" }
  result = run_command(rounding + options + files.map(file => file.0).join(" "), input: model.input)
  expect result.exit_code == exit_code and (result.stderr == "") == (exit_code == 0)

  printed = unspaced_lines(result.stdout)
  expected = unspaced_lines(model.transcript)
  for at, line in expected { expect printed.get(at) == line }
  expect printed.size == expected.size
}

fn expect_session(
  tests: [Test],
  lots: [Lot],
  actions: [Action],
  origin: Origin,
  digits: FewDigits?,
) {
  var model = Model(tests, lots, origin, digits)
  model.review(actions)
  with_tool(() => expect_run(model, lots, "", 0))
}

test "a session matches the model" (
  tests: [Test; test_count],
  first_lot: Lot,
  more_lots: MoreLots,
  actions: List<Action>,
  origin: Origin,
  digits: FewDigits?,
) with scenarios {
  expect_session(tests, [first_lot] + more_lots, actions, origin, digits)
}

// Generated sessions are often short. This one decides every test, some of them twice, and gets
// each kind of refusal. T1 has no room, and T0 and T2 are tied. It's then run from
// each origin, with and without rounding.
test "a long session matches the model" with scenarios {
  tests = [
    Test { low: 0, width: 3, sides: :both, guardband: 2, unit_from: :specs },
    Test { low: 2, width: 1, sides: :both, guardband: 2, unit_from: :nowhere },
    Test { low: 1, width: 3, sides: :only_max, guardband: 1, unit_from: :gauge },
    Test { low: 3, width: 0, sides: :only_min, guardband: 3, unit_from: :nowhere },
  ]

  lots = [
    Lot { first_column: 0, first_row: [4, 3, 5, 7], more_rows: [[1, 2, 9, 5], [6, 5, none, 4]] },
    Lot { first_column: 2, first_row: [7, 4, 10, 6], more_rows: [[none, none, none, none]] },
    Lot { first_column: 3, first_row: [3, none, -3, 3], more_rows: [[10, 4, 11, 12]] },
  ]

  actions: List<Action> = [
    :accept(none, :y),
    :aside(none, 1),
    :lower(:inside(-1), :y),
    :upper(:exactly(9), :yeah),
    :upper(:exactly(9), :yes),
    :slip(:stray_yes),
    :next,
    :lower(:exactly(0), :y),
    :show(0),
    :upper(:inside(-1), :y),
    :limits(:exactly(5), :exactly(4), :y),
    :lower(:inside(1), :y),
    :summary,
    :next,
    :upper(:inside(1), :y),
    :show(0),
    :accept(3, :no),
    :accept(3, :y),
    :list(1),
    :reopen(2),
    :next,
    :slip(:vague_test),
    :show(0),
    :aside(3, 2),
    :aside(0, 2),
    :show(0),
    :list(none),
  ]

  expect_session(tests, lots, actions, each(Origin.all), each(none, 1, 2))
}

// What changes before a review is resumed. Some tests get a new spec or guardband. In the decisions
// file, the rows start at another test, one may be in volts, and the last may be for an old test.
data Overnight {
  new_tests: [Test?; test_count],
  first_row: Which,
  in_volts: Which?,
  has_old_test: Bool,
}

fn Overnight.order(self) -> List<Int> { all_tests.map(at => (@first_row + at) % test_count) }

fn Overnight.unit(self, before: Model, test: Int) -> Text {
  if @in_volts is some(edited) and edited == test { return "V" }
  if before.tests[test].unit_from is :nowhere { before.saved_units[test] } else { "mV" }
}

const no_change = Overnight {
  new_tests: [none; test_count],
  first_row: 0,
  in_volts: none,
  has_old_test: false,
}

fn Model.decisions_file(self, edits: Overnight) -> Text {
  var text = "test,decision,lower,upper,unit,note\n"
  for test in edits.order() {
    (lower, upper) = @in_force(test)
    text.add("T{test},{@verdicts[test].word()},{written(lower, "")},{written(upper, "")},")
    text.add(
      "{edits.unit(self, test)},{if @verdicts[test] is :set_aside(note) { note } else { "" }}\n"
    )
  }

  if edits.has_old_test { text + "T9,accepted,0,1,,\n" } else { text }
}

// Takes over the decisions that still hold. Returns false if the review doesn't start.
fn Model.resume(edit self, before: Model, overnight: Overnight, answer: Answer) -> Bool {
  var reasons = List<Text>()
  for test in overnight.order() {
    window = before.accepted(test)
    (was_in, is_in) = (overnight.unit(before, test), Text(@tests[test].unit()))
    if window is not none and was_in == "V" and is_in == "mV" {
      reasons.push("T{test} was accepted in V, but its spec is in mV")
    } else if window is some(limits) and not is_allowed(limits, @widest(test)) {
      reasons.push(@refusal(test, limits))
    } else {
      @verdicts[test] = before.verdicts[test]
      if window is not none { @saved_units[test] = was_in }
    }
  }

  if overnight.has_old_test { reasons.push("T9 isn't in the specs") }
  if reasons.is_empty() { return true }

  for reason in reasons { @print("No longer holds: {reason}.") }
  @input.add("{answer.typed}\n")
  @print("Drop {counted(reasons.size, "saved decision")}? [y/N] {answer.typed}")
  answer.is_yes
}

test "a review that's saved and resumed matches the model" (
  tests: [Test; test_count],
  lot: Lot,
  first_day: List<Action>,
  overnight: Overnight,
  answer: Answer,
  second_day: List<Action>,
  origin: Origin,
  first_digits: FewDigits?,
  second_digits: FewDigits?,
) with scenarios {
  // Starting with the proposals accepted leaves more to resume.
  var first = Model(tests, [lot], origin, first_digits)
  first.review([Action.accept(0, :y), :accept(1, :y), :accept(2, :y)] + first_day)

  new_tests = all_tests.map(test => overnight.new_tests[test] else tests[test])
  var second = Model(new_tests, [lot], origin, second_digits)
  has_started = second.resume(first, overnight, answer)
  if has_started { second.review(second_day) }

  with_tool(() => {
    expect_run(first, [lot], "--decisions saved ", 0)
    expect read_file("saved") == first.decisions_file(no_change)

    edited = first.decisions_file(overnight)
    write_file("saved", edited)
    expect_run(second, [lot], "--decisions saved ", if has_started { 0 } else { 2 })
    expect read_file("saved") == if has_started { second.decisions_file(no_change) } else { edited }
  })
}
