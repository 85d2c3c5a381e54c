// Which saved decisions still hold. It uses no ports.
import ./limits { Refusal, Spec, is_acceptable }
import ./review { Decision }
import ./units { Unit }

// A saved decision that no longer holds.
pub data Lapsed { name: Text, reason: Reason }

pub type Reason =
  | not_in_specs
  | other_unit(accepted_in: Unit, now_in: Unit)
  | refused(Refusal, target: Spec)

pub spec fn holds_for(row: Decision, target: Spec) -> Bool {
  :accepted(limits, unit) = row else return true
  is_acceptable(limits, target) and (unit == target.unit or unit is none or target.unit is none)
}

// It's the decision that was saved, though limits that had no unit may have gained one.
pub spec fn is_kept(row: Decision, now: Decision) -> Bool {
  now == row or (row is :accepted(limits, none) and now is :accepted(kept, _) and kept == limits)
}

fn objection(row: Decision, target: Spec) -> Reason? {
  claim (result is none) == holds_for(row, target)

  :accepted(limits, unit) = row else return none
  if units.clash(unit, target.unit) is some((accepted_in, now_in)) {
    return :other_unit(accepted_in, now_in)
  }

  :refused(try target.refusal(limits), target)
}

// Each test's decision as it was saved, if that still holds. Any other test is undecided.
pub fn resumed(specs: [Spec], rows: Map<Text, Decision>) -> List<Decision> {
  claim result.size == specs.size
  claim every test, target in specs {
    if rows.get(target.name) is some(row) and holds_for(row, target) {
      is_kept(row, result[test])
    } else {
      result[test] is :undecided
    }
  }

  // Limits that were saved with no unit take today's.
  claim every test, target in specs {
    if rows.get(target.name) is some(:accepted(_, none)) and result[test] is :accepted(_, unit) {
      unit == target.unit
    }
  }

  specs.map(target => {
    row = rows.get(target.name) else return Decision.undecided
    if objection(row, target) is not none { return :undecided }
    if row is :accepted(limits, none) { :accepted(limits, target.unit) } else { row }
  })
}

// The decisions that `resumed` leaves out, in the file's order.
pub fn lapsed(specs: [Spec], rows: Map<Text, Decision>) -> List<Lapsed> {
  // No decision is left out without a word.
  claim every name, row in rows {
    row is :undecided
      or (any target in specs { target.name == name and holds_for(row, target) })
      or any dropped in result { dropped.name == name }
  }

  by_name = Map.of(specs, target => (target.name, target))
  var found = List<Lapsed>()
  for name, row in rows {
    if row is :undecided { continue }
    why = if by_name.get(name) is some(target) { objection(row, target) } else { :not_in_specs }

    if why is some(reason) { found.push(Lapsed { name, reason }) }
  }

  found
}
