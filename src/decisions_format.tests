import ./commands
import ./helpers/problems { problem }
import ./helpers/samples { between, spec_of, specs_in_units }
import ./helpers/studies { heading_row }
import ./value { Digits }

test "every test gets a row, with the limits that are in force" {
  decisions: List<Decision> = [
    :accepted(between("1.1888", "1.2112"), "V"),
    :set_aside("noisy, redo"),
    :undecided,
  ]
  expect written(specs_in_units(), decisions) == """
    test,decision,lower,upper,unit,note
    VREF,accepted,1.1888,1.2112,V,
    IDD,set aside,,2.5,uA,"noisy, redo"
    GAIN,undecided,58,,dB,

    """
}

fn read_back(target: Spec, decision: Decision) -> Decision? {
  read(written([target], [decision])).get(target.name)
}

test "the largest and smallest proposed limits read back" {
  figure = each("999999999999999.999999999999999999999", "1e-21")
  target = each(spec_of("A", figure, "", figure), spec_of("A", "", "-{figure}", figure))
  digits: Digits? = each(none, 1, 15)
  accepted = Decision.accepted(target.proposed(digits), none)
  expect read_back(target, accepted) == accepted
}

fn expect_note_reads_back(typed: Str) {
  command = commands.parse("aside {typed}") catch _ {
    expect typed.trim().is_empty()
    return
  }

  :aside(note) = command else panic("that's an aside")
  expect read_back(specs_in_units()[0], :set_aside(note)) == :set_aside(note)
}

test "any note that can be typed reads back" (typed: Text) { expect_note_reads_back(typed) }

test "a note reads back even if it looks like CSV, a formula or a blank" {
  expect_note_reads_back(
    each(`"a", "b`, "=1+1", "'x", "a\rb", "\u{b}", "\u{a0}", "\u{feff}", "\u{0}")
  )
}

test "any name and unit that load read back" (name: Text, unit: Text) {
  var out = csv.Writer.for_programs(',')
  out.write_row(["test", "min", "max", "repeatability", "unit"])
  out.write_row([name, "0", "10", "1", unit])
  file = out.take_text()
  loaded = inputs.read_specs(file, inputs.read_guardbands(file)) catch e {
    expect e.message is "the test has no name" | "the test's name has a control character"
    return
  }

  decision = Decision.accepted(loaded[0].proposed(none), loaded[0].unit)
  expect read_back(loaded[0], decision) == decision
}

fn decisions_problem(text: Str) -> Text { problem(() => read(text)) }

fn row_problem(rows: Str) -> Text { decisions_problem("{heading_row}{rows}") }

test "only the cells that belong to a row's decision are read" {
  rows = read("""
    \u{feff}Test, Decision ,lower,upper,unit,NOTE\r
    C, accepted ,5e-1, 2.30," mV\r\n rms",ignored\r
    ,,,,,\r
    A,set aside,tbd,,V,"  ask \n design"\r
    B,undecided,low,high,V,ignored
    """)
  expect rows.keys() == ["C", "A", "B"]
  expect rows.values()
    == [:accepted(between("0.5", "2.3"), "mV rms"), :set_aside("ask design"), :undecided]
}

test "an empty decisions file has no decisions" {
  expect read(each("", "\n", "\u{feff}", " \r\n", "\r", ",,,,,", heading_row.trim())).is_empty()
}

test "a decisions file with any other headings is refused" {
  other_headings = each(
    "part,A,B",
    "test,decision,lower,upper,unit",
    "test,decision,lower,upper,unit,note,owner",
    "test,decision,upper,lower,unit,note",
    "test,decision,lower,upper,units,note",
    ",,,,,note",
  )
  expect decisions_problem(other_headings)
    == "1: a decisions file has the headings {heading_row.trim()}"
}

test "a bad decision is refused" {
  expect row_problem("A,undecided,,,,\n A ,undecided,,,,") == "3: A is listed twice"
  expect row_problem(",undecided,,,,") == "2: the test has no name"
  expect row_problem("A,accepted,1,2") == "2: {csv.ErrorKind.wrong_cell_count.message()}"
  expect row_problem("A,set aside,,,,\"cut") == "2: {csv.ErrorKind.unclosed_quote.message()}"
  expect row_problem("A,set aside,1,2,V, ") == "2: A is set aside with no note"

  cell = each("", "Accepted", "aside")
  expect row_problem("A,{cell},1,2,,")
    == "2: decision is \"{cell}\", which isn't accepted, set aside or undecided"
}

test "an accepted limit is never rounded or guessed" {
  too_large = "2000000000000000.000000000000000000001"
  cell: Str = each("tbd", "none", "1e-22", too_large, "-{too_large}", "9.9e37")
  expect row_problem("A,accepted,{cell},,,")
    == "2: lower is \"{cell}\", which isn't {value.figure_form}"
  expect row_problem("A,accepted,,{cell},,")
    == "2: upper is \"{cell}\", which isn't {value.figure_form}"
}
