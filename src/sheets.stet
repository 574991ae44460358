// CSV with a header, whose columns are found by name.
import csv
import unicode
import ./stray_quotes { hides_no_row }

const separators: List<csv.Separator> = [';', ',', '\t']

// It stands at one row at a time. It keeps the separator to look for stray quotes with, since a
// `csv.Reader` shows its own only to claims.
pub type Sheet { pub readonly names: List<Text>, rows: csv.Reader, separator: csv.Separator }
  claim @separator == @rows.separator_byte()

// Returns none if the header lacks one of the `columns`. The `optional` ones may be left out, and
// any others are ignored.
pub fn Sheet.open(text: Str, columns: [Text], optional: [Text] = []) -> Sheet? {
  claim if succeeds and result is some(sheet) { hides_no_row(sheet.rows, sheet.names.size) }

  separator = find_separator(text, columns)

  // A `csv.named_reader` would refuse any repeated name, even of a column that's ignored.
  var rows = csv.reader(text, separator)
  names = read_header(edit rows)
  stray_quotes.check_cells(rows, separator, names.size)
  if (columns + optional).any(column => names.count(name => name == column) > 1) {
    fail csv.ParseError { line: rows.line, kind: :duplicate_column }
  }

  if not has_all(names, columns) { return none }

  stray_quotes.check_header(rows, separator, names, columns, text)
  Sheet { names, rows, separator }
}

// A guess goes by the shape of the rows, which an ignored column can spoil. So it only decides
// where the header doesn't.
fn find_separator(text: Str, columns: [Text]) -> csv.Separator {
  fitting = separators.filter(separator => {
    var rows = csv.reader(text, separator)
    names = read_header(edit rows) catch _ { return false }
    has_all(names, columns)
  })

  guess = csv.guess_separator(text)
  if fitting.is_empty() or fitting.has(guess) { guess } else { fitting[0] }
}

fn read_header(edit rows: csv.Reader) -> List<Text> {
  if rows.next() { rows.row.map(name => name.trim().lower_ascii()) } else { [] }
}

fn has_all(names: [Text], columns: [Text]) -> Bool { columns.all(column => names.has(column)) }

// Moves to the next row, or returns false if there are no more.
pub fn Sheet.next(edit self) -> Bool {
  claim if succeeds and result { hides_no_row(@rows, @names.size) }

  if not @rows.next() { return false }
  stray_quotes.check_cells(@rows, @separator, @names.size)
  if @rows.row.size != @names.size {
    fail csv.ParseError { line: @rows.line, kind: :wrong_cell_count }
  }

  true
}

pub fn Sheet.line(self) -> Int { @rows.line }

pub fn Sheet.cell(self, column: Str) -> Str {
  @optional_cell(column) else panic("the header has this column")
}

// Returns none if the column was left out.
pub fn Sheet.optional_cell(self, column: Str) -> Str? {
  at = try @names.find_where(name => name == column)
  unicode.trim(@rows.row[at])
}
