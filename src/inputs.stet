// Reads the three kinds of CSV file: repeatabilities, spec limits and measurements.
import csv
import ./limits { Guardband, Spec }
import ./study { Part }
import ./value { Figure, Value }

// What's wrong with a file. `line` is none if no one line is at fault.
pub data Invalid { line: Size? = none, message: Text }

// Reads the columns test and repeatability, and returns each test's guardband.
pub fn read_guardbands(text: Str) -> Map<Text, Guardband> {
  var guardbands = Map<Text, Guardband>()
  each_row(text, ["test", "repeatability"], row => {
    name = test_name(row)
    if guardbands.has(name) { fail invalid(row, "{name} is listed twice") }
    repeatability = figure(row, "repeatability") else fail invalid(row, "repeatability is empty")
    guardbands[name] =
      Guardband.of(repeatability) else fail invalid(row, "repeatability is negative")
  })

  guardbands
}

// Reads the columns test, min and max, and unit if there is one.
pub fn read_specs(text: Str, guardbands: Map<Text, Guardband>) -> List<Spec> {
  var specs = List<Spec>(), names = Set<Text>()
  each_row(text, ["test", "min", "max"], row => {
    name = test_name(row)
    if names.has(name) { fail invalid(row, "{name} is listed twice") }
    names.add(name)

    minimum = figure(row, "min")
    maximum = figure(row, "max")
    if minimum is none and maximum is none { fail invalid(row, "{name} has no min and no max") }
    if minimum is some(low) and maximum is some(high) and low > high {
      fail invalid(row, "the min of {name} is above its max")
    }

    guardband =
      guardbands.get(name) else fail invalid(row, "the gauge study has no repeatability for {name}")
    unit = (row.get("unit") else "").trim()
    specs.push(Spec { name, unit, min: minimum, max: maximum, guardband })
  })

  if specs.is_empty() { fail Invalid { message: "there are no tests" } }
  specs
}

// Reads a lot, which has a row for each part and a column for each test. Other columns are ignored.
pub fn read_parts(text: Str, specs: [Spec]) -> List<Part> {
  claim if succeeds {
    every part in result { part.measurements.size == specs.size }
  }

  var parts = List<Part>(), row = open(text, name => name.trim())
  columns = specs.map(target => find_column(row, target.name))
  while next_row(edit row) {
    parts.push(Part { measurements: columns.map(column => measurement(row, column)) })
  }

  if parts.is_empty() { fail Invalid { message: "there are no parts" } }
  parts
}

fn measurement(row: csv.Reader, column: Size) -> Value? {
  cell = row.row[column].trim()
  if cell.is_empty() { return none }
  number = value.read_measurement(cell)
    else fail invalid(row, "{row.names[column]} is \"{cell}\", which isn't a number")
  number
}

fn test_name(row: csv.Reader) -> Text {
  name = row.row[find_column(row, "test")].trim()
  if name.is_empty() { fail invalid(row, "the test has no name") }

  // Such a name couldn't be typed at the prompt, or printed safely.
  if name.chars.any(char => char.is_unsafe_to_print()) {
    fail invalid(row, "the test's name has a control character")
  }

  name
}

// It's none for an empty cell.
fn figure(row: csv.Reader, column: Str) -> Figure? {
  cell = row.row[find_column(row, column)].trim()
  if cell.is_empty() { return none }
  number = value.read_figure(cell)
    else fail invalid(row, "{column} is \"{cell}\", which isn't {value.figure_form}")
  number
}

// Goes through a file whose headings are fixed words, in any case.
fn each_row(text: Str, columns: [Str], handle: fn(csv.Reader) fails Invalid) {
  var row = open(text, name => name.trim().lower_ascii())
  for column in columns { _ = find_column(row, column) }
  while next_row(edit row) { handle(row) }
}

fn open(text: Str, rename: fn(Str) -> Text) -> csv.Reader {
  var reader = csv.named_reader(text, ',') catch e { fail malformed(e) }
  reader.rename_columns(rename) catch e { fail malformed(e) }
  reader
}

// Skips rows with nothing but commas, which is how a spreadsheet saves a blank row.
fn next_row(edit reader: csv.Reader) -> Bool {
  loop {
    has_row = reader.next() catch e { fail malformed(e) }
    if not has_row or reader.row.any(cell => not cell.is_blank()) { return has_row }
  }
}

fn find_column(reader: csv.Reader, name: Str) -> Size {
  reader.names.find_where(heading => heading == name)
    else fail Invalid { message: "there's no column named {name}" }
}

fn invalid(row: csv.Reader, message: Str) -> Invalid { Invalid { line: row.line, message } }

fn malformed(e: csv.ParseError) -> Invalid {
  Invalid { line: e.line, message: "{e.kind.message()}" }
}
