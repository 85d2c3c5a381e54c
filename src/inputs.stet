// Reads the four kinds of CSV file: repeatabilities, spec limits, measurements and decisions.
import csv
import ./limits { Guardband, Limits, Spec }
import ./review { Decision }
import ./saved
import ./study { Part }
import ./value { Figure, Value }

// What's wrong with a file. `line` is none if no one line is at fault.
pub data Invalid { line: Size? = none, message: Text }

// One test's row in the gauge study. `unit` is empty if the row gives none.
pub data GaugeRow { guardband: Guardband, unit: Text }

// A file that's being read a row at a time. `columns` has the positions of each heading.
type Sheet {
  reader: csv.Reader,
  heading_line: Size,
  headings: List<Text>,
  columns: Map<Text, List<Size>>,
}

// Reads the columns test and repeatability, and unit if there is one.
pub fn read_guardbands(text: Str) -> Map<Text, GaugeRow> {
  var guardbands = Map<Text, GaugeRow>()
  each_row(text, ["test", "repeatability"], row => {
    name = test_name(row)
    if guardbands.has(name) { fail invalid(row, "{name} is listed twice") }
    guardbands[name] = GaugeRow { guardband: guardband(row), unit: unit(row) }
  })

  guardbands
}

// Reads the columns test, min and max, and unit if there is one.
pub fn read_specs(text: Str, guardbands: Map<Text, GaugeRow>) -> List<Spec> {
  // Each guardband comes from its test's own row, and never from one in another unit. If that
  // row gives a unit, it's the test's.
  claim if succeeds {
    not result.is_empty() and every target in result {
      guardbands.get(target.name) is some(gauged)
        and target.guardband == gauged.guardband
        and (target.unit == gauged.unit or gauged.unit == "")
    }
  }

  var specs = List<Spec>(), names = Set<Text>()
  each_row(text, ["test", "min", "max"], row => {
    name = test_name(row)
    if names.has(name) { fail invalid(row, "{name} is listed twice") }
    names.add(name)

    minimum = figure(row, "min")
    maximum = figure(row, "max")
    if minimum is none and maximum is none { fail invalid(row, "{name} has no min and no max") }
    if minimum is some(low) and maximum is some(high) and low > high {
      fail invalid(row, "the min of {name} is above its max")
    }

    gauged =
      guardbands.get(name) else fail invalid(row, "the gauge study has no repeatability for {name}")
    spec_unit = unit(row)
    if not spec_unit.is_empty() and not gauged.unit.is_empty() and spec_unit != gauged.unit {
      fail invalid(
        row,
        "{name} is in \"{spec_unit}\", but the gauge study has it in \"{gauged.unit}\"",
      )
    }

    specs.push(Spec {
      name,
      unit: if spec_unit.is_empty() { gauged.unit } else { spec_unit },
      min: minimum,
      max: maximum,
      guardband: gauged.guardband,
    })
  })

  if specs.is_empty() { fail Invalid { message: "there are no tests" } }
  specs
}

// Reads a lot, which has a row for each part and a column for each test. Other columns are ignored.
pub fn read_parts(text: Str, specs: [Spec]) -> List<Part> {
  claim if succeeds {
    every part in result { part.measurements.size == specs.size }
  }

  var parts = List<Part>(), row = open(text, name => name.trim())
  columns = specs.map(target => find_column(row, target.name))
  while next_row(edit row) {
    parts.push(Part { measurements: columns.map(column => measurement(row, column)) })
  }

  if parts.is_empty() { fail Invalid { message: "there are no parts" } }
  parts
}

// Reads each test's row, in the file's order. The file is going to be replaced, so one that has
// any other headings is refused.
pub fn read_decisions(text: Str) -> Map<Text, Decision> {
  var rows = Map<Text, Decision>()
  if text.trim_prefix("\u{feff}").is_blank() { return rows }  // A lone CR isn't valid CSV.

  var row = open(text, name => name.trim().lower_ascii())
  if row.headings.is_empty() { return rows }
  if row.headings != saved.headings {
    fail invalid(row, "a decisions file has the headings {saved.headings.join(",")}")
  }

  while next_row(edit row) {
    name = test_name(row)
    if rows.has(name) { fail invalid(row, "{name} is listed twice") }
    rows[name] = saved_decision(row, name)
  }

  rows
}

fn saved_decision(row: Sheet, name: Str) -> Decision {
  word = cell_at(row, find_column(row, "decision"))
  match word {
    "undecided" => :undecided
    "accepted" => {
      limits = Limits { lower: accepted_limit(row, "lower"), upper: accepted_limit(row, "upper") }
      :accepted(limits, unit(row))
    }
    "set aside" => {
      note = one_line(row, find_column(row, "note"))
      if note.is_empty() { fail invalid(row, "{name} is set aside with no note") }
      :set_aside(note)
    }
    else =>
      fail invalid(row, "decision is \"{word}\", which isn't accepted, set aside or undecided")
  }
}

// It's none for an open side.
fn accepted_limit(row: Sheet, column: Str) -> Value? {
  cell = cell_at(row, find_column(row, column))
  if cell.is_empty() { return none }
  number = value.read_accepted(cell)
    else fail invalid(row, "{column} is \"{cell}\", which isn't {value.figure_form}")
  number
}

fn measurement(row: Sheet, column: Size) -> Value? {
  cell = cell_at(row, column)
  if cell.is_empty() { return none }
  number = value.read_measurement(cell)
    else fail invalid(row, "{row.headings[column]} is \"{cell}\", which isn't a number")
  number
}

fn guardband(row: Sheet) -> Guardband {
  cell = cell_at(row, find_column(row, "repeatability"))
  if cell.is_empty() { fail invalid(row, "repeatability is empty") }

  // This comes before the rounding, which takes a tiny negative number to 0.
  repeatability = value.read_measurement(cell)
  if repeatability is some(number) and number < 0 { fail invalid(row, "repeatability is negative") }

  rounded = repeatability?.rounded_up()
    else fail invalid(row, "repeatability is \"{cell}\", which isn't {value.rounded_form}")
  Guardband(rounded)
}

fn test_name(row: Sheet) -> Text {
  name = cell_at(row, find_column(row, "test"))
  if name.is_empty() { fail invalid(row, "the test has no name") }

  // Such a name couldn't be typed at the prompt, or printed safely.
  if name.chars.any(char => char.is_unsafe_to_print()) {
    fail invalid(row, "the test's name has a control character")
  }

  name
}

// A file that has both headings keeps its units under `unit`, even where that cell is empty.
fn unit(row: Sheet) -> Text {
  column = optional_column(row, "unit") else optional_column(row, "units") else return ""
  one_line(row, column)
}

// A unit or a note is printed within a line, so a line break in its cell becomes a space.
fn one_line(row: Sheet, column: Size) -> Text { cell_at(row, column).words().list().join(" ") }

// It's none for an empty cell.
fn figure(row: Sheet, column: Str) -> Figure? {
  cell = cell_at(row, find_column(row, column))
  if cell.is_empty() { return none }
  number = value.read_figure(cell)
    else fail invalid(row, "{column} is \"{cell}\", which isn't {value.figure_form}")
  number
}

// Goes through a file whose headings are fixed words, in any case.
fn each_row(text: Str, columns: [Str], handle: fn(Sheet) fails Invalid) {
  var row = open(text, name => name.trim().lower_ascii())
  for column in columns { _ = find_column(row, column) }
  while next_row(edit row) { handle(row) }
}

// A file with nothing but blank rows has no headings.
fn open(text: Str, rename: fn(Str) -> Text) -> Sheet {
  var reader = csv.reader(text, ','), columns = Map<Text, List<Size>>()
  headings = if next_filled_row(edit reader) { reader.row.map(cell => rename(cell)) } else { [] }
  for at, heading in headings { columns.get_or_insert(heading, []).push(at) }
  Sheet { heading_line: reader.line, headings, columns, reader }
}

fn next_row(edit sheet: Sheet) -> Bool {
  if not next_filled_row(edit sheet.reader) { return false }
  if sheet.reader.row.size == sheet.headings.size { return true }
  fail invalid(sheet, "{csv.ErrorKind.wrong_cell_count.message()}")
}

// Skips rows with nothing but commas, which is how a spreadsheet saves a blank row.
fn next_filled_row(edit reader: csv.Reader) -> Bool {
  loop {
    has_row = reader.next() catch e { fail malformed(e) }
    if not has_row { return false }
    if not reader.row.all(cell => cell.is_blank()) { return true }
  }
}

fn cell_at(row: Sheet, column: Size) -> Str { row.reader.row[column].trim() }

fn find_column(sheet: Sheet, name: Str) -> Size {
  optional_column(sheet, name) else fail Invalid { message: "there's no column named {name}" }
}

// Only a column that's read needs a heading of its own.
fn optional_column(sheet: Sheet, name: Str) -> Size? {
  [only] = try sheet.columns.get(name)
    else fail Invalid { line: sheet.heading_line, message: "two columns are named {name}" }
  only
}

fn invalid(row: Sheet, message: Str) -> Invalid { Invalid { line: row.reader.line, message } }

fn malformed(e: csv.ParseError) -> Invalid {
  Invalid { line: e.line, message: "{e.kind.message()}" }
}
