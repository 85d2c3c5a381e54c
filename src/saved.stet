// The decisions as they're kept in a file. It uses no ports.
import csv
import ./limits { Spec }
import ./review { Decision }

pub const headings: List<Text> = ["test", "decision", "lower", "upper", "unit", "note"]

// One test's row. `unit` is the one that its limits were accepted in, or empty if none is given.
pub data Saved { decision: Decision, unit: Text = "" }

// The whole file, with a row for every test.
pub fn written(specs: [Spec], decisions: [Decision]) -> Text {
  require decisions.size == specs.size

  var out = csv.Writer.for_programs(',', line_ending: :lf)
  out.write_row(headings)
  for test, target in specs {
    decision = decisions[test]
    limits = decision.limits_in_force(target)
    out.write_row([
      target.name,
      decision.word(),
      limits.lower?.text() else "",
      limits.upper?.text() else "",
      target.unit,
      decision.note(),
    ])
  }

  out.take_text()
}
