import csv
import decimal
import ./decisions_format
import ./helpers/problems { problem }
import ./helpers/samples { spec_of, study_of }
import ./helpers/studies { heading_row }
import ./review { Decision }

fn gauge() -> Map<Text, GaugeRow> {
  read_guardbands("test,repeatability\nA,0.5\nB,0\nUNUSED,1\n")
}

fn two_specs() -> List<Spec> {
  [spec_of("A", "1", "9", "0.5"), spec_of("B", "", "3e-6", "0")]
}

fn gauge_problem(rows: Str) -> Text { problem(() => read_guardbands("test,repeatability\n{rows}")) }

fn spec_problem(rows: Str) -> Text { problem(() => read_specs("test,min,max\n{rows}", gauge())) }

fn lot_problem(text: Str) -> Text { problem(() => read_parts(text, two_specs())) }

test "specs are read as a spreadsheet saves them" {
  text = "\u{feff}Max, Test ,MIN,Owner\r\n9, A ,1,\"Lee, J\"\r\n,,,\r\n3E-06,B,,\r\n"
  expect read_specs(text, gauge()) == two_specs()
  expect read_specs("test,min,max,unit\nA,1,9, mV\n", gauge())[0].unit == "mV"
}

test "a unit that's wrapped in its cell is read as one line" {
  expect read_specs("test,min,max,unit\nA,1,9,\"mV\r\nrms\"\n", gauge())[0].unit == "mV rms"
}

test "measurements are matched to tests by their headings" {
  expect read_parts("part, B,A\n1,2e-6, 5\n2,,7\n,,\n3,,\n", two_specs())
    == study_of(two_specs(), ["5,2e-6", "7,", ","]).parts
}

test "columns that aren't read may share a heading" {
  expect read_parts("A,Result,B,Result\n5,pass,2e-6,pass\n", two_specs())
    == study_of(two_specs(), ["5,2e-6"]).parts
  expect read_specs("test,min,Note,max,note\nA,1,,9,\n", gauge()) == [two_specs()[0]]
}

test "a bad gauge study is refused" {
  expect gauge_problem("A,1\nA,2") == "3: A is listed twice"
  expect gauge_problem("A,-1") == "2: repeatability is negative"
  expect gauge_problem("A,") == "2: repeatability is empty"
  expect gauge_problem("A,5%") == "2: repeatability is \"5%\", which isn't {value.rounded_form}"
  expect gauge_problem("A,1e15") == "2: repeatability is \"1e15\", which isn't {value.rounded_form}"
  expect read_guardbands("test,sigma\n") fails Invalid { line: none, .. }
}

test "bad specs are refused" {
  expect spec_problem("") == "there are no tests"
  expect spec_problem(",1,2") == "2: the test has no name"
  expect spec_problem("\"A{each("\n", "\t", "\r", "\u{1b}")}B\",1,2")
    == "2: the test's name has a control character"
  expect spec_problem("A,1,2\nA,1,2") == "3: A is listed twice"
  expect spec_problem("A,,") == "2: A has no min and no max"
  expect spec_problem("A,2,1") == "2: the min of A is above its max"
  expect spec_problem("A,1e-22,1") == "2: min is \"1e-22\", which isn't {value.figure_form}"
  expect spec_problem("A,0,1e-22") == "2: max is \"1e-22\", which isn't {value.figure_form}"
  expect spec_problem("C,1,2") == "2: the gauge study has no repeatability for C"
}

test "a bad lot is refused" {
  expect lot_problem("") == "there's no column named A"
  expect lot_problem("A,b\n1,2") == "there's no column named B"
  expect lot_problem("A,B\n") == "there are no parts"
  expect lot_problem("A,B\n1,2\n1,nan") == "3: B is \"nan\", which isn't a number"
  expect lot_problem("A,B\n1,2\n1") == "3: {csv.ErrorKind.wrong_cell_count.message()}"
  expect lot_problem("A,B, B\n1,2,3") == "1: two columns are named B"
  expect lot_problem("A,B\n1,2,3") == "2: {csv.ErrorKind.wrong_cell_count.message()}"
}

test "a column that's read can't share its heading" {
  column = each("test", "min", "max", "unit")
  expect read_specs(
    "\ntest,min,max,unit,{column.upper_ascii()}\nA,1,9,V,1\n",
    gauge(),
  ) fails Invalid { line: some(2), .. }
  expect read_guardbands(
    "test,repeatability,unit,{each("Repeatability", "Unit")}\nA,1,V,2\n"
  ) fails Invalid { line: some(1), .. }
}

test "a blank row is skipped, however many cells it has" {
  expect read_parts("A,B\n{each(" ", ",", ",,,")}\n5,\n", two_specs()).size == 1
}

// A column that no file needs. It goes in at `position`, which wraps round.
data Extra { position: u8, heading: Heading, cell: Text }
type Heading = Int where 0 <= it < 5

const other_headings: List<Text> = ["", "Result", "result", " Result", "a"]

fn with_extras(text: Str, extras: [Extra]) -> Text {
  var out = csv.Writer.for_programs(',')
  for at, line in text.lines() {
    var cells = line.split(',').map(cell => Text(cell))
    for extra in extras {
      cell = if at == 0 { other_headings[extra.heading] } else { extra.cell }
      cells.insert(Int(extra.position) % (cells.size + 1), cell)
    }

    out.write_row(cells)
  }

  out.take_text()
}

test "other columns change nothing that's read from any file" (extras: List<Extra>) {
  expect read_guardbands(with_extras("test,repeatability\nA,0.5\nB,0\nUNUSED,1", extras)) == gauge()
  expect read_specs(with_extras("test,min,max,unit\nA,1,9,\nB,,3e-6,", extras), gauge())
    == two_specs()
  expect read_parts(with_extras("A,B\n5,2e-6\n7,", extras), two_specs())
    == study_of(two_specs(), ["5,2e-6", "7,"]).parts
}

// The cells in each list are one unit, however it's spaced. The first list gives no unit.
const unit_cells: List<List<Text>> = [
  ["", " "],
  ["V", " V "],
  ["mV"],
  ["MV"],
  ["m V"],
  ["mV rms", "mV  rms", "mV\r\nrms"],
  ["uA"],
  ["\u{b5}A"],
]

type UnitIndex = Int where 0 <= it < 8

// A test's row in the gauge study, and in the specs if it has a `spec_unit`.
data Gauged { gauge_unit: UnitIndex, spec_unit: UnitIndex?, spacing: u8 }

fn unit_cell(unit: UnitIndex, spacing: Int) -> Text {
  unit_cells[unit][spacing % unit_cells[unit].size]
}

fn unit_as_read(unit: UnitIndex) -> Unit? {
  if unit == 0 { none } else { unit_cell(unit, 0) }
}

test "a study loads only if its units agree, with each guardband from its own row" (
  first: Gauged,
  others: List<Gauged>,
) {
  heading = each("unit", "UNIT", " Unit", "Units", "remark")
  tests = [Gauged { ..first, spec_unit: first.spec_unit else 0 }] + others
  var gauge_file = csv.Writer.for_programs(','), specs_file = csv.Writer.for_programs(',')
  gauge_file.write_row(["test", heading, "repeatability"])
  specs_file.write_row(["test", "min", "max", "unit"])
  var expected = List<Spec>(), clashes = List<List<Text>>()
  for at, test in tests {
    gauge_file.write_row(["T{at}", unit_cell(test.gauge_unit, test.spacing), "{at}"])
    spec_unit = test.spec_unit else continue
    specs_file.write_row(["T{at}", "0", "9", unit_cell(spec_unit, Int(test.spacing) + 1)])
    unit = if spec_unit > 0 or heading == "remark" { spec_unit } else { test.gauge_unit }
    expected.push(Spec { ..spec_of("T{at}", "0", "9", "{at}"), unit: unit_as_read(unit) })
    if heading != "remark"
        and spec_unit > 0
        and test.gauge_unit > 0
        and spec_unit != test.gauge_unit {
      clashes.push([
        "T{at} ",
        "\"{unit_cell(spec_unit, 0)}\"",
        "\"{unit_cell(test.gauge_unit, 0)}\"",
      ])
    }
  }

  specs = read_specs(specs_file.take_text(), read_guardbands(gauge_file.take_text())) catch e {
    expect clashes.first() is some(named) and named.all(word => e.message.contains(word))
    return
  }

  expect clashes == [] and specs == expected
}

// Of a file's columns, the one that ranks highest gives the unit. Those that rank 0 never do.
table UnitHeading | written: Str | rank: Int {
  unit            | "unit"       | 2
  spaced_unit     | " UNIT "     | 2
  units           | "units"      | 1
  spaced_units    | " UniTS "    | 1
  bracketed       | "unit(s)"    | 0
  counted         | "units lost" | 0
  uom             | "uom"        | 0
}

type UnitColumns = List<(UnitHeading, UnitIndex)> where it.size <= 3

test "the specs and the gauge study both take their unit from the right column" (
  columns: UnitColumns,
) {
  var out = csv.Writer.for_programs(',')
  out.write_row(
    ["test", "min", "max", "repeatability"] + columns.map(column => Text(column.0.written))
  )
  out.write_row(["A", "1", "9", "0.5"] + columns.map(column => unit_cell(column.1, 0)))
  file = out.take_text()

  top_rank = columns.map(column => column.0.rank).max() else 0
  best = columns.filter(column => top_rank > 0 and column.0.rank == top_rank)
  if best.size > 1 {
    expect read_guardbands(file) fails Invalid { line: some(1), .. }
    expect read_specs(file, gauge()) fails Invalid { line: some(1), .. }
  } else {
    expected = unit_as_read(best.first()?.1 else 0)
    expect read_guardbands(file).get("A") is some(gauged) and gauged.unit == expected
    expect read_specs(file, gauge())[0].unit == expected
  }
}

fn exact(text: Str) -> decimal.Unbounded { decimal.Unbounded.read(text) else panic("not a number") }

const largest_figure = "999999999999999.999999999999999999999"

// The guardband is the smallest figure of 21 places that isn't below the repeatability. The study
// is refused only if there's no such figure, or the repeatability is negative.
fn expect_rounded_up(cell: Str) {
  repeatability = exact(cell)
  is_usable =
    repeatability.compare(exact("0")) >= 0 and repeatability.compare(exact(largest_figure)) <= 0
  expect (gauge_problem("A,{cell}") == "none") == is_usable
  if not is_usable { return }

  guardbands = read_guardbands("test,repeatability\nA,{cell}\n")
  guardband = read_specs("test,min,max\nA,1,9\n", guardbands)[0].guardband
  expect exact(guardband.text()).compare(repeatability) >= 0
  expect exact((guardband - samples.figure("1e-21")).text()).compare(repeatability) < 0
  expect value.read_figure(guardband.text()) == guardband
}

type Exponent = Int where -60 <= it <= 16

test "any repeatability is rounded up to 21 places" (
  whole: Int,
  fraction: u64,
  exponent: Exponent,
) {
  expect_rounded_up("{whole}.{fraction}E{exponent}")
}

test "a repeatability at either end of the range is rounded up or refused" {
  start = each("0.000000000000000000000", "999999999999999.999999999999999999998", largest_figure)
  expect_rounded_up(each("", "-") + start + each("", "0", "1", "5", "9", "000000000000000000001"))
}

// Changes one byte, or cuts the file there.
test "a damaged file is read or refused, and never panics" (position: u16, new_byte: Ascii?) {
  var bytes = copy "test,min,max,repeatability,A,B\nA,-1.5,\"2e3\",0.1,1e-30,\n".bytes
  at = Int(position) % bytes.size
  if new_byte is some(byte) { bytes[at] = byte } else { bytes.truncate(at) }
  text = bytes.utf8_lossy()
  _ = read_guardbands(text) catch _ {}
  _ = read_specs(text, gauge()) catch _ {}
  _ = read_parts(text, two_specs()) catch _ {}
}

const blank_cells: List<Text> = ["", " ", "\t", "\u{a0}", `""`, "\" \n\""]

type BlankCell = Int where 0 <= it < 6

// It goes in above the file's row at `position`, which wraps round, or after the last.
data BlankRow { position: u8, cells: List<BlankCell>, has_cr: Bool }

fn BlankRow.written(self) -> Text {
  @cells.map(cell => blank_cells[cell]).join(",") + if @has_cr { "\r\n" } else { "\n" }
}

fn with_blanks(text: Str, blanks: [BlankRow]) -> Text {
  lines = text.lines()
  var file = ""
  for at in 0..=lines.size {
    for blank in blanks {
      if Int(blank.position) % (lines.size + 1) == at { file.add(blank.written()) }
    }

    if lines.get(at) is some(line) { file.add("{line}\n") }
  }

  file
}

test "blank rows change nothing that's read from any file, wherever they are" (
  blanks: List<BlankRow>,
) {
  expect read_guardbands(with_blanks("test,repeatability\nA,0.5\nB,0\nUNUSED,1", blanks)) == gauge()
  expect read_specs(with_blanks("test,min,max\nA,1,9\nB,,3e-6", blanks), gauge()) == two_specs()
  expect read_parts(with_blanks("A,B\n5,2e-6\n7,", blanks), two_specs())
    == study_of(two_specs(), ["5,2e-6", "7,"]).parts
  expect decisions_format.read(with_blanks("{heading_row}A,set aside,,,,later", blanks)).get("A")
    == Decision.set_aside("later")

  expect decisions_format.read(with_blanks("", blanks)).is_empty()
  expect lot_problem(with_blanks("", blanks)) == lot_problem("")
}

test "line numbers count the blank rows above the headings" (blanks: List<BlankRow>) {
  top = each("", "\u{feff}") + with_blanks("", blanks)
  line = top.count("\n") + 1
  expect lot_problem("{top}A,B,B") == "{line}: two columns are named B"
  expect lot_problem("{top}A,B\n1,nan") == "{line + 1}: B is \"nan\", which isn't a number"
  expect problem(() => decisions_format.read("{top},x"))
    == "{line}: a decisions file has the headings {heading_row.trim()}"
}
