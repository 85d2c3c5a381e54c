// The decisions as they're kept in a file, and which of them still hold. It uses no ports.
import csv
import ./limits { Refusal, Spec, is_acceptable }
import ./review { Decision }

pub const headings: List<Text> = ["test", "decision", "lower", "upper", "unit", "note"]

// One test's row. `unit` is the one that its limits were accepted in, or empty if none is given.
pub data Saved { decision: Decision, unit: Text = "" }

// A saved decision that no longer holds.
pub data Lapsed { name: Text, reason: Reason }

pub type Reason =
  | not_in_specs
  | other_unit(accepted_in: Text, target: Spec)
  | refused(Refusal, target: Spec)

// The whole file, with a row for every test.
pub fn written(specs: [Spec], decisions: [Decision]) -> Text {
  require decisions.size == specs.size

  var out = csv.Writer.for_programs(',', line_ending: :lf)
  out.write_row(headings)
  for test, target in specs {
    decision = decisions[test]
    limits = decision.limits_in_force(target)
    out.write_row([
      target.name,
      decision.word(),
      limits.lower?.text() else "",
      limits.upper?.text() else "",
      target.unit,
      decision.note(),
    ])
  }

  out.take_text()
}

pub spec fn Saved.holds_for(self, target: Spec) -> Bool {
  :accepted(limits) = @decision else return true
  is_acceptable(limits, target) and (@unit == target.unit or @unit == "" or target.unit == "")
}

fn Saved.objection(self, target: Spec) -> Reason? {
  claim (result is none) == @holds_for(target)

  :accepted(limits) = @decision else return none
  if not @unit.is_empty() and not target.unit.is_empty() and @unit != target.unit {
    return :other_unit(@unit, target)
  }

  :refused(try target.refusal(limits), target)
}

// Each test's decision as it was saved, if that still holds. Any other test is undecided.
pub fn resumed(specs: [Spec], rows: Map<Text, Saved>) -> List<Decision> {
  claim result.size == specs.size
  claim every test, target in specs {
    if rows.get(target.name) is some(row) and row.holds_for(target) {
      result[test] == row.decision
    } else {
      result[test] is :undecided
    }
  }

  specs.map(target => {
    row = rows.get(target.name) else return Decision.undecided
    if row.objection(target) is none { row.decision } else { :undecided }
  })
}

// The decisions that `resumed` leaves out, in the file's order.
pub fn lapsed(specs: [Spec], rows: Map<Text, Saved>) -> List<Lapsed> {
  // No decision is left out without a word.
  claim every name, row in rows {
    row.decision is :undecided
      or (any target in specs { target.name == name and row.holds_for(target) })
      or any dropped in result { dropped.name == name }
  }

  by_name = Map.of(specs, target => (target.name, target))
  var found = List<Lapsed>()
  for name, row in rows {
    if row.decision is :undecided { continue }
    objection = if by_name.get(name) is some(target) {
      row.objection(target)
    } else {
      :not_in_specs
    }

    if objection is some(reason) { found.push(Lapsed { name, reason }) }
  }

  found
}
