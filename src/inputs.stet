// The formats of the gauge study, the specs and the lots.
import ./limits { Guardband, Spec }
import ./sheet { Invalid, Row, Sheet }
import ./study { Part }
import ./units { Unit }
import ./value { figure_form, rounded_form }

// One test's row in the gauge study.
pub data GaugeRow { guardband: Guardband, unit: Unit? }

// Reads the columns test and repeatability, and unit if there is one.
pub fn read_guardbands(text: Str) -> Map<Text, GaugeRow> {
  file = Sheet.open_any_case(text, required: ["test", "repeatability"])
  by_test(file, (_, row) => GaugeRow { guardband: guardband(row), unit: unit(row) })
}

// Reads the columns test, min and max, and unit if there is one.
pub fn read_specs(text: Str, guardbands: Map<Text, GaugeRow>) -> List<Spec> {
  // Each guardband comes from its test's own row, and never from one in another unit. If that
  // row gives a unit, it's the test's.
  claim if succeeds {
    not result.is_empty() and every target in result {
      guardbands.get(target.name) is some(gauged)
        and target.guardband == gauged.guardband
        and (target.unit == gauged.unit or gauged.unit is none)
    }
  }

  file = Sheet.open_any_case(text, required: ["test", "min", "max"])
  var specs = List<Spec>()
  _ = by_test(file, (name, row) => specs.push(read_spec(name, row, guardbands)))
  if specs.is_empty() { fail Invalid { message: "there are no tests" } }
  specs
}

fn read_spec(name: Str, row: Row, guardbands: Map<Text, GaugeRow>) -> Spec {
  minimum = row.number(row.column("min"), figure_form, value.read_figure)
  maximum = row.number(row.column("max"), figure_form, value.read_figure)
  if minimum is none and maximum is none { fail row.invalid("{name} has no min and no max") }
  if minimum is some(low) and maximum is some(high) and low > high {
    fail row.invalid("the min of {name} is above its max")
  }

  gauged =
    guardbands.get(name) else fail row.invalid("the gauge study has no repeatability for {name}")
  spec_unit = unit(row)
  if units.clash(spec_unit, gauged.unit) is some((in_specs, in_gauge)) {
    fail row.invalid("{name} is in \"{in_specs}\", but the gauge study has it in \"{in_gauge}\"")
  }

  Spec {
    name,
    unit: spec_unit else gauged.unit,
    min: minimum,
    max: maximum,
    guardband: gauged.guardband,
  }
}

// Reads a lot, which has a row for each part and a column for each test. Other columns are ignored.
pub fn read_parts(text: Str, specs: [Spec]) -> List<Part> {
  claim if succeeds {
    every part in result { part.measurements.size == specs.size }
  }

  var parts = List<Part>(), file = Sheet.open(text)
  columns = specs.map(target => file.column(target.name))
  file.each_row(row => {
    measurements = columns.map(column => row.number(column, "a number", value.read_measurement))
    parts.push(Part { measurements })
  })

  if parts.is_empty() { fail Invalid { message: "there are no parts" } }
  parts
}

// Reads a file that has one row for each test, in the file's order. `read` gets the test's name.
pub fn by_test<T: Owned>(take file: Sheet, read: fn(Str, Row) -> T fails Invalid) -> Map<Text, T> {
  column = file.column("test")
  var found = Map<Text, T>()
  file.each_row(row => {
    name = test_name(row, column)
    if found.has(name) { fail row.invalid("{name} is listed twice") }
    found[name] = read(name, row)
  })

  found
}

fn test_name(row: Row, column: Size) -> Str {
  name = row.cell(column)
  if name.is_empty() { fail row.invalid("the test has no name") }

  // Such a name couldn't be typed at the prompt, or printed safely.
  if name.chars.any(char => char.is_unsafe_to_print()) {
    fail row.invalid("the test's name has a control character")
  }

  name
}

fn guardband(row: Row) -> Guardband {
  column = row.column("repeatability")
  repeatability = row.number(column, rounded_form, value.read_measurement)
    else fail row.invalid("repeatability is empty")

  // This comes before the rounding, which takes a tiny negative number to 0.
  if repeatability < 0 { fail row.invalid("repeatability is negative") }

  Guardband(repeatability.ceiling_figure() else fail row.invalid_cell(column, rounded_form))
}

// A file that has both headings keeps its units under `unit`, even where that cell is empty.
fn unit(row: Row) -> Unit? {
  column = row.sheet.optional_column("unit") else row.sheet.optional_column("units")
  Unit.of(row.one_line(try column))
}
