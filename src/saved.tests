import ./decisions_format
import ./helpers/samples { between, spec_of, specs_in_units }
import ./helpers/studies { heading_row }
import ./views

fn rows_of(text: Str) -> Map<Text, Decision> { decisions_format.read("{heading_row}{text}") }

fn objections(targets: [Spec], text: Str) -> List<Text> {
  lapsed(targets, rows_of(text)).map(dropped => views.no_longer_holds(dropped))
}

test "decisions come back in any order, and a test that's left out is undecided" {
  rows = "GONE,undecided,,,,\nGAIN,set aside,1,2,V,later\nVREF,accepted,1.19,1.2112,V,"
  expect resumed(specs_in_units(), rows_of(rows))
    == [:accepted(between("1.19", "1.2112"), "V"), :undecided, :set_aside("later")]
  expect objections(specs_in_units(), rows) == []
}

test "each decision that no longer holds gets its first reason, in the file's order" {
  rows = """
    GAIN,accepted,1,,DB,
    OLD,set aside,,,,obsolete
    IDD,accepted,,2.300000000000000000001,uA,
    OLDER,accepted,2,1,V,
    VREF,accepted,1.21,1.19,,
    """
  expect objections(specs_in_units(), rows) == [
    "No longer holds: GAIN was accepted in DB, but its spec is in dB.",
    "No longer holds: OLD isn't in the specs.",
    "No longer holds: the upper limit of IDD must be at most 2.3 uA, its spec maximum minus the guardband.",
    "No longer holds: OLDER isn't in the specs.",
    "No longer holds: the lower limit of VREF would be above its upper limit.",
  ]
  expect resumed(specs_in_units(), rows_of(rows)) == [:undecided, :undecided, :undecided]
}

test "a unit that only one side gives isn't compared" {
  expect objections(specs_in_units(), "GAIN,accepted,60,,,") == []
  expect objections([spec_of("GAIN", "58", "", "1")], "GAIN,accepted,60,,dB,") == []
}

test "limits don't hold if the spec has gained a side, or has no room left" {
  expect objections([spec_of("A", "0", "9", "1")], "A,accepted,,5,,") == [
    "No longer holds: the lower limit of A must be at least 1, its spec minimum plus the guardband.",
  ]
  expect objections([spec_of("A", "0", "9", "5")], "A,accepted,4,5,,") == [
    "No longer holds: A needs a lower limit of at least 5 and an upper limit of at most 4, so it can only be set aside.",
  ]
}
