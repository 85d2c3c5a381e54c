import ./commands
import ./inputs
import ./helpers/samples { between, spec_of }
import ./value { Digits }
import ./views

fn specs() -> List<Spec> {
  [
    Spec { ..spec_of("VREF", "1.188", "1.212", "8e-4"), unit: "V" },
    Spec { ..spec_of("IDD", "", "2.50", "0.2"), unit: "uA" },
    Spec { ..spec_of("GAIN", "58", "", "1"), unit: "dB" },
  ]
}

test "every test gets a row, with the limits that are in force" {
  decisions: List<Decision> = [
    :accepted(between("1.1888", "1.2112"), "V"),
    :set_aside("noisy, redo"),
    :undecided,
  ]
  expect written(specs(), decisions) == """
    test,decision,lower,upper,unit,note
    VREF,accepted,1.1888,1.2112,V,
    IDD,set aside,,2.5,uA,"noisy, redo"
    GAIN,undecided,58,,dB,

    """
}

fn read_back(target: Spec, decision: Decision) -> Decision? {
  inputs.read_decisions(written([target], [decision])).get(target.name)
}

test "the largest and smallest proposed limits read back" {
  figure = each("999999999999999.999999999999999999999", "1e-21")
  target = each(spec_of("A", figure, "", figure), spec_of("A", "", "-{figure}", figure))
  digits: Digits? = each(none, 1, 15)
  accepted = Decision.accepted(target.proposed(digits), "")
  expect read_back(target, accepted) == accepted
}

fn expect_note_reads_back(typed: Str) {
  command = commands.parse("aside {typed}") catch _ {
    expect typed.trim().is_empty()
    return
  }

  :aside(note) = command else panic("that's an aside")
  expect read_back(specs()[0], :set_aside(note)) == :set_aside(note)
}

test "any note that can be typed reads back" (typed: Text) { expect_note_reads_back(typed) }

test "a note reads back even if it looks like CSV, a formula or a blank" {
  expect_note_reads_back(
    each(`"a", "b`, "=1+1", "'x", "a\rb", "\u{b}", "\u{a0}", "\u{feff}", "\u{0}")
  )
}

test "any name and unit that load read back" (name: Text, unit: Text) {
  var out = csv.Writer.for_programs(',')
  out.write_row(["test", "min", "max", "repeatability", "unit"])
  out.write_row([name, "0", "10", "1", unit])
  file = out.take_text()
  loaded = inputs.read_specs(file, inputs.read_guardbands(file)) catch e {
    expect e.message is "the test has no name" | "the test's name has a control character"
    return
  }

  decision = Decision.accepted(loaded[0].proposed(none), loaded[0].unit)
  expect read_back(loaded[0], decision) == decision
}

fn rows_of(text: Str) -> Map<Text, Decision> {
  inputs.read_decisions("{headings.join(",")}\n{text}")
}

fn objections(targets: [Spec], text: Str) -> List<Text> {
  lapsed(targets, rows_of(text)).map(dropped => views.no_longer_holds(dropped))
}

test "decisions come back in any order, and a test that's left out is undecided" {
  rows = "GONE,undecided,,,,\nGAIN,set aside,1,2,V,later\nVREF,accepted,1.19,1.2112,V,"
  expect resumed(specs(), rows_of(rows))
    == [:accepted(between("1.19", "1.2112"), "V"), :undecided, :set_aside("later")]
  expect objections(specs(), rows) == []
}

test "each decision that no longer holds gets its first reason, in the file's order" {
  rows = """
    GAIN,accepted,1,,DB,
    OLD,set aside,,,,obsolete
    IDD,accepted,,2.300000000000000000001,uA,
    OLDER,accepted,2,1,V,
    VREF,accepted,1.21,1.19,,
    """
  expect objections(specs(), rows) == [
    "No longer holds: GAIN was accepted in DB, but its spec is in dB.",
    "No longer holds: OLD isn't in the specs.",
    "No longer holds: the upper limit of IDD must be at most 2.3 uA, its spec maximum minus the guardband.",
    "No longer holds: OLDER isn't in the specs.",
    "No longer holds: the lower limit of VREF would be above its upper limit.",
  ]
  expect resumed(specs(), rows_of(rows)) == [:undecided, :undecided, :undecided]
}

test "a unit that only one side gives isn't compared" {
  expect objections(specs(), "GAIN,accepted,60,,,") == []
  expect objections([spec_of("GAIN", "58", "", "1")], "GAIN,accepted,60,,dB,") == []
}

test "limits don't hold if the spec has gained a side, or has no room left" {
  expect objections([spec_of("A", "0", "9", "1")], "A,accepted,,5,,") == [
    "No longer holds: the lower limit of A must be at least 1, its spec minimum plus the guardband.",
  ]
  expect objections([spec_of("A", "0", "9", "5")], "A,accepted,4,5,,") == [
    "No longer holds: A needs a lower limit of at least 5 and an upper limit of at most 4, so it can only be set aside.",
  ]
}
