import ./stray_quotes { HiddenRow }

const columns: List<Text> = ["apartment", "room", "date"]

// Returns each row's cells in the columns that are read.
fn read(text: Str) -> List<List<Text>>? {
  var sheet = try Sheet.open(text, columns)
  var rows = List<List<Text>>()
  while sheet.next() { rows.push(columns.map(column => copy sheet.cell(column))) }
  rows
}

// Returns a header, and that many rows that all differ.
fn plain_table(count: Int) -> List<List<Text>> {
  [columns] + List.filled_by(count, at => ["110{at}", "Room {at}", "2027-01-1{at}"])
}

// Writes a row as a spreadsheet would, with quotes only where they're needed.
fn written(cells: [Text], separator: Str) -> Text {
  quoted = cells.map(cell => {
    needs_quotes = cell.contains(separator) or cell.contains("\"") or cell.contains("\n")
    if needs_quotes { "\"" + cell.replace("\"", "\"\"") + "\"" } else { cell }
  })

  quoted.join(separator) + "\n"
}

table Piece  | spelling: Str {
  word       | "Ek"
  semicolons | "a;b;c;d"
  commas     | "a, b, c, d"
  tabs       | "a\tb\tc\td"
  bars       | "a|b|c|d"
  quote      | "\""
  line_break | "\n"
}

type Note = List<Piece> where it.size <= 8
type Notes = List<Note> where 1 <= it.size <= 5

// The first note is the ignored column's name.
test "what an ignored column holds doesn't change which separator is found" (notes: Notes) {
  separator = each(";", ",", "\t")
  place = each(0..=3)
  rows = plain_table(notes.size - 1)
  var text = ""
  for at, note in notes {
    cell = note.map(piece => piece.spelling).join("").replace(separator, " ")
    text.add(written(rows[at][..place] + [cell] + rows[at][place..], separator))
  }

  expect read(text) == rows[1..]
}

test "bars can separate the columns too" {
  expect read("apartment|room|date\n1|A|today\n") == [["1", "A", "today"]]
}

test "if the header has the columns with two separators, the rows decide" {
  separator = each(";", ",")
  text = "apartment;room;date;x,apartment,room,date\n" + written(["1", "1", "1", "1"], separator)
  expect read(text) == [["1", "1", "1"]]
}

// What a person might type in an ignored cell, without the quotes that CSV needs around it.
table Mark | spelling: Str {
  nothing  | ""
  ditto    | "\""
  opening  | "\"soon"
  closing  | "12\""
  two      | "\"\""
}

type Marks = List<(Mark, Mark)> where 1 <= it.size <= 5

// The first marks are the names of two ignored columns.
test "stray quotes never hide a row, or join it to another" (marks: Marks) {
  separator = each(";", ",", "\t")
  (first, second) = each((0, 0), (0, 3), (1, 2), (3, 3))
  ending = each("\n", "\r\n")
  rows = plain_table(marks.size - 1)
  var text = ""
  for at, (one, other) in marks {
    var cells = copy rows[at]
    cells.insert(second, other.spelling)
    cells.insert(first, one.spelling)
    text.add(cells.join(separator) + ending)
  }

  found = (read(text) catch _ { none }) else return
  expect found.size == rows.size - 1

  // A name is trimmed of tabs, so quotes on both sides of it can join cells within a row.
  if separator != "\t" or marks[0] != (:ditto, :ditto) { expect found == rows[1..] }
}

test "a cell with a line break may have fewer separators than the header, but not as many" {
  separator = each(";", ",", "\t")
  count = each(0..=4)
  line_break = each("", "\n", "\r\n", "\r")
  cell = each(line_break + separator.repeat(count), separator.repeat(count) + line_break)

  // A blank line and a cell of two lines come first, so that rows and lines are counted apart.
  rows = plain_table(2)
  (place, first_line) = each((0, 2), (1, 3), (2, 5))
  var notes: List<Text> = ["note", "a\nb", ""], text = "\n"
  notes[place] = cell
  for at, row in rows {
    text.add(row.join(separator) + separator + "\"{notes[at]}\"\n")
  }

  if line_break.is_empty() or count < 3 {
    expect read(text) == rows[1..]
  } else {
    expect read(text) fails HiddenRow { line } and line == first_line
  }
}

test "a quote that opens in the header hides no row, wherever it closes" {
  rows = each(
    "1;A;today;\";\n",
    "1\";A;today;;\n",
    "1;A;today;;\n\n2\";B;today;;\n",
    "1;A;today;\";\n2;B;today;;\"\n3;C;today;\";\n",
  )
  expect read("apartment;room;date;note;\"\n" + rows) fails HiddenRow { line: 1 }
}

test "a repeated name is reported after a cell that holds a row, but before a widened header" {
  expect read("apartment;room;date;date;\"\n1;A;today;today;\"\n") fails HiddenRow { line: 1 }
  expect read("apartment;room;date;date;\"\n1;A;today;\";\n") fails csv.ParseError {
    line: 1,
    kind: :duplicate_column,
  }
}

test "a name may have a line break, even in the middle of the header" {
  expect read("apartment;room;date;\"a\nb\";c;d;e\n1;A;today;;;;\n") == [["1", "A", "today"]]
  expect read(each("apartment;room;date;\"a\nb\"\n", "apartment;room;\"a\nb\";date;c\n")) == []
}

// This is where rule 12 in NOTES.md stops.
test "a row that lacks a separator can be hidden" {
  expect read("apartment;room;date;note\n1;A;today;\"\n2;B;today\"\n") == [["1", "A", "today"]]
}
