// CSV with a header, whose columns are found by name.
import csv
import unicode

const separators: List<csv.Separator> = [';', ',', '\t']

// It stands at one row at a time.
pub type Sheet { pub readonly names: List<Text>, rows: csv.Reader, separator: csv.Separator }
  claim @separator == @rows.separator_byte()

// The row that begins on this line seems to have taken in the next.
pub data HiddenRow { line: Int }

HiddenRow is Shown {
  fn text(self) -> Text {
    "line {@line}: a quoted cell seems to run on into the next row, so look for a stray quote"
  }
}

// Whether each cell is too small to hold the end of one row and the start of the next.
spec fn hides_no_row(rows: csv.Reader, width: Int) -> Bool {
  every cell in rows.row {
    if cell.bytes.has('\n') {
      cell.bytes.count(byte => byte == rows.separator_byte()) < width - 1
    }
  }
}

// Returns none if the header lacks one of the `columns`. The `optional` ones may be left out, and
// any others are ignored.
pub fn Sheet.open(text: Str, columns: [Text], optional: [Text] = []) -> Sheet? {
  claim if succeeds and result is some(sheet) { hides_no_row(sheet.rows, sheet.names.size) }

  separator = find_separator(text, columns)

  // A `csv.named_reader` would refuse any repeated name, even of a column that's ignored.
  var rows = csv.reader(text, separator)
  names = read_header(edit rows)
  check_cells(rows, separator, names.size)
  if (columns + optional).any(column => names.count(name => name == column) > 1) {
    fail csv.ParseError { line: rows.line, kind: :duplicate_column }
  }

  if not has_all(names, columns) { return none }

  // A quote that opens after the needed names and closes in an earlier column widens the header, so
  // that no one cell has enough separators. But then each line of the file is as wide as the first.
  if rows.row.find_where(name => has_line_break(name)) is some(at)
      and has_all(names[..at], columns)
      and has_even_lines(text, separator) {
    fail HiddenRow { line: rows.line }
  }

  Sheet { names, rows, separator }
}

// A guess goes by the shape of the rows, which an ignored column can spoil. So it only decides
// where the header doesn't.
fn find_separator(text: Str, columns: [Text]) -> csv.Separator {
  fitting = separators.filter(separator => {
    var rows = csv.reader(text, separator)
    names = read_header(edit rows) catch _ { return false }
    has_all(names, columns)
  })

  guess = csv.guess_separator(text)
  if fitting.is_empty() or fitting.has(guess) { guess } else { fitting[0] }
}

fn read_header(edit rows: csv.Reader) -> List<Text> {
  if rows.next() { rows.row.map(name => name.trim().lower_ascii()) } else { [] }
}

fn has_all(names: [Text], columns: [Text]) -> Bool { columns.all(column => names.has(column)) }

// Whether each line that isn't blank has the same number of separators.
fn has_even_lines(text: Str, separator: csv.Separator) -> Bool {
  lines = text.lines().filter(line => not line.is_empty())
  lines.all(line => separators_in(line, separator) == separators_in(lines[0], separator))
}

// Moves to the next row, or returns false if there are no more.
pub fn Sheet.next(edit self) -> Bool {
  claim if succeeds and result { hides_no_row(@rows, @names.size) }

  if not @rows.next() { return false }
  check_cells(@rows, @separator, @names.size)
  if @rows.row.size != @names.size {
    fail csv.ParseError { line: @rows.line, kind: :wrong_cell_count }
  }

  true
}

// Two stray quotes in one column make a valid cell of all that's between them.
fn check_cells(rows: csv.Reader, separator: csv.Separator, width: Int) {
  for cell in rows.row {
    if has_line_break(cell) and separators_in(cell, separator) >= width - 1 {
      fail HiddenRow { line: rows.line }
    }
  }
}

fn has_line_break(cell: Str) -> Bool { cell.has('\n') or cell.has('\r') }

fn separators_in(text: Str, separator: csv.Separator) -> Int {
  text.bytes.count(byte => byte == separator)
}

pub fn Sheet.line(self) -> Int { @rows.line }

pub fn Sheet.cell(self, column: Str) -> Str {
  @optional_cell(column) else panic("the header has this column")
}

// Returns none if the column was left out.
pub fn Sheet.optional_cell(self, column: Str) -> Str? {
  at = try @names.find_where(name => name == column)
  unicode.trim(@rows.row[at])
}
