// Reads CSV with a heading row, as a spreadsheet saves it. It knows none of the files' formats.
import csv

// What's wrong with a file. `line` is none if no one line is at fault.
pub data Invalid { line: Size? = none, message: Text }

// A file that's being read a row at a time. `columns` has the positions of each heading.
pub type Sheet {
  reader: csv.Reader,
  heading_line: Size,
  pub readonly headings: List<Text>,
  columns: Map<Text, List<Size>>,
}

// The row that a sheet has reached. It has a cell for each heading.
pub type Row { pub readonly sheet: read Sheet }

// True if the file has nothing but white space or blank rows. White space needn't be valid CSV, as
// a lone CR isn't.
pub fn is_empty(text: Str) -> Bool { text.is_blank() or Sheet.open(text).headings.is_empty() }

// For a file whose headings are names, so their case counts.
pub fn Sheet.open(text: Str) -> Sheet { read_headings(text, heading => heading.trim()) }

// For a file whose headings are fixed words, in any case.
pub fn Sheet.open_any_case(text: Str, required: [Str] = []) -> Sheet {
  sheet = read_headings(text, heading => heading.trim().lower_ascii())
  for name in required { _ = sheet.column(name) }
  sheet
}

// A file with nothing but blank rows has no headings.
fn read_headings(text: Str, rename: fn(Str) -> Text) -> Sheet {
  var reader = csv.reader(text, ','), columns = Map<Text, List<Size>>()
  headings = if next_filled_row(edit reader) { reader.row.map(cell => rename(cell)) } else { [] }
  for at, heading in headings { columns.get_or_insert(heading, []).push(at) }
  Sheet { heading_line: reader.line, headings, columns, reader }
}

pub fn Sheet.column(self, name: Str) -> Size {
  @optional_column(name) else fail Invalid { message: "there's no column named {name}" }
}

// Only a column that's read needs a heading of its own.
pub fn Sheet.optional_column(self, name: Str) -> Size? {
  [only] = try @columns.get(name) else fail @invalid_headings("two columns are named {name}")
  only
}

pub fn Sheet.invalid_headings(self, message: Str) -> Invalid {
  Invalid { line: @heading_line, message }
}

pub fn Sheet.each_row(edit self, handle: fn(Row) fails Invalid) {
  while next_filled_row(edit @reader) {
    row = Row { sheet: self }
    if @reader.row.size != @headings.size {
      fail row.invalid("{csv.ErrorKind.wrong_cell_count.message()}")
    }

    handle(row)
  }
}

// Skips rows with nothing but commas, which is how a spreadsheet saves a blank row.
fn next_filled_row(edit reader: csv.Reader) -> Bool {
  loop {
    has_row = reader.next() catch e { fail Invalid { line: e.line, message: "{e.kind.message()}" } }
    if not has_row { return false }
    if not reader.row.all(cell => cell.is_blank()) { return true }
  }
}

pub fn Row.column(self, name: Str) -> Size { @sheet.column(name) }

pub fn Row.cell(self, column: Size) -> Str { @sheet.reader.row[column].trim() }

// For a cell that's printed within a line, so that a line break in it becomes a space.
pub fn Row.one_line(self, column: Size) -> Text { @cell(column).words().list().join(" ") }

// It's none for an empty cell. `form` says what `read` accepts.
pub fn Row.number<T: Plain>(self, column: Size, form: Str, read: fn(Str) -> T?) -> T? {
  cell = @cell(column)
  if cell.is_empty() { return none }
  number = read(cell) else fail @invalid_cell(column, form)
  number
}

pub fn Row.invalid(self, message: Str) -> Invalid { Invalid { line: @sheet.reader.line, message } }

// `form` says what the cell should have been.
pub fn Row.invalid_cell(self, column: Size, form: Str) -> Invalid {
  @invalid("{@sheet.headings[column]} is \"{@cell(column)}\", which isn't {form}")
}
