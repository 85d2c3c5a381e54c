// The format of the decisions file, both to write and to read. Files that were saved depend on all
// of it.
import csv
import ./inputs
import ./limits { Limits, Spec }
import ./review { Decision }
import ./sheet { Row, Sheet }
import ./units { Unit }
import ./value { figure_form }

const headings: List<Text> = ["test", "decision", "lower", "upper", "unit", "note"]

table Word  | text: Str {
  accepted  | "accepted"
  set_aside | "set aside"
  undecided | "undecided"
}

// The tables on the screen use the file's words too.
pub fn word(decision: Decision) -> Str {
  match decision {
    :undecided => Word.undecided.text
    :accepted(_, _) => Word.accepted.text
    :set_aside(_) => Word.set_aside.text
  }
}

// The whole file, with a row for every test.
pub fn written(specs: [Spec], decisions: [Decision]) -> Text {
  require decisions.size == specs.size

  var out = csv.Writer.for_programs(',', line_ending: :lf)
  out.write_row(headings)
  for test, target in specs {
    decision = decisions[test]
    limits = decision.limits_in_force(target)
    out.write_row([
      target.name,
      word(decision),
      limits.lower?.text() else "",
      limits.upper?.text() else "",
      decision.unit_in_force(target) else "",
      decision.note(),
    ])
  }

  out.take_text()
}

// Reads each test's row, in the file's order. The file is going to be replaced, so one that has
// any other headings is refused.
pub fn read(text: Str) -> Map<Text, Decision> {
  if sheet.is_empty(text) { return Map() }

  file = Sheet.open_any_case(text)
  if file.headings != headings {
    fail file.invalid_headings("a decisions file has the headings {headings.join(",")}")
  }

  inputs.by_test(file, read_decision)
}

fn read_decision(name: Str, row: Row) -> Decision {
  column = row.column("decision")
  match Word.all.first_where(known => known.text == row.cell(column)) {
    some(:undecided) => :undecided
    some(:accepted) => {
      lower = row.number(row.column("lower"), figure_form, value.read_accepted)
      upper = row.number(row.column("upper"), figure_form, value.read_accepted)
      :accepted(Limits { lower, upper }, Unit.of(row.one_line(row.column("unit"))))
    }
    some(:set_aside) => {
      note = row.one_line(row.column("note"))
      if note.is_empty() { fail row.invalid("{name} is set aside with no note") }
      :set_aside(note)
    }
    none => {
      choices = "{Word.accepted.text}, {Word.set_aside.text} or {Word.undecided.text}"
      fail row.invalid_cell(column, choices)
    }
  }
}
