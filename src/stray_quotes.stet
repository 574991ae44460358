// To CSV, all that's between two stray quotes is one cell, even across rows. These checks keep such
// a cell from hiding a row.
import csv

// The row that begins on this line seems to have taken in the next.
pub data HiddenRow { line: Int }

HiddenRow is Shown {
  fn text(self) -> Text {
    "line {@line}: a quoted cell seems to run on into the next row, so look for a stray quote"
  }
}

// Whether each cell is too small to hold the end of one row and the start of the next.
pub spec fn hides_no_row(rows: csv.Reader, width: Int) -> Bool {
  every cell in rows.row {
    if cell.bytes.has('\n') {
      cell.bytes.count(byte => byte == rows.separator_byte()) < width - 1
    }
  }
}

// Two stray quotes in one column make a valid cell of all that's between them.
pub fn check_cells(rows: csv.Reader, separator: csv.Separator, width: Int) {
  for cell in rows.row {
    if has_line_break(cell) and separators_in(cell, separator) >= width - 1 {
      fail HiddenRow { line: rows.line }
    }
  }
}

// A quote that opens after the needed names and closes in an earlier column widens the header, so
// that `check_cells` finds too few separators. But then each line is as wide as the first.
pub fn check_header(
  header: csv.Reader,
  separator: csv.Separator,
  names: [Text],
  needed: [Text],
  text: Str,
) {
  first_break = header.row.find_where(name => has_line_break(name)) else return
  if needed.all(name => names[..first_break].has(name)) and has_even_lines(text, separator) {
    fail HiddenRow { line: header.line }
  }
}

// Whether each line that isn't blank has the same number of separators.
fn has_even_lines(text: Str, separator: csv.Separator) -> Bool {
  lines = text.lines().filter(line => not line.is_empty())
  lines.all(line => separators_in(line, separator) == separators_in(lines[0], separator))
}

fn has_line_break(cell: Str) -> Bool { cell.has('\n') or cell.has('\r') }

fn separators_in(text: Str, separator: csv.Separator) -> Int {
  text.bytes.count(byte => byte == separator)
}
