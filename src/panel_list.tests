import csv
import ./samples { slot }

const header = "apartment;room;date;start;end\n"

fn slots(rows: Str) -> List<Slot> { parse(header + rows).map(row => row.slot) }

test "a row is a reservation in Swedish time" {
  expect parse(header + "12b-0901;Tvättstuga 1;2027-01-06;07:00;10:00\n")
    == [Reservation { apartment: "12B-0901", slot: slot(6, 9, "Tvättstuga 1") }]
}

test "the separator, the order of the columns and other columns don't matter" {
  text =
    "\u{feff}Name;End; Start ;DATE;Room;Apartment\r\n\"Ek; Åsa\";10:00; 07:00;2027-01-06;A;1\r\n"
  expect parse(text.replace(";", each(";", ",", "\t")))
    == [Reservation { apartment: "1", slot: slot(6, 9) }]
}

test "two columns that are ignored may have the same name" {
  expect parse("apartment;room;date;start;end;note;note\n1;A;2027-01-06;07:00;10:00;a;b\n")
    == [Reservation { apartment: "1", slot: slot(6, 9) }]
}

// One more column, which goes in at any place and may be spelled in another way.
data Extra { name: ExtraName, is_in_capitals: Bool, has_spaces: Bool, place: u8 }
type ExtraName = note | name | rooms | apartment | room | date | start | end

test "more columns make no difference, unless one repeats a name that's read" (
  extras: List<Extra>,
  blanks: Bool,
) {
  var names: List<Text> = ["apartment", "room", "date", "start", "end"]
  var cells: List<Text> = ["1", "A", "2027-01-06", "07:00", "10:00"]
  harmless = extras.filter(extra => extra.name is :note | :name | :rooms)
  repeats = extras.filter(extra => not harmless.has(extra)).first_items(each(0, 1))
  for extra in harmless + repeats {
    var name = if extra.is_in_capitals { extra.name.name.upper_ascii() } else { extra.name.name }
    if blanks and extra.name is :name { name = "" }
    at = extra.place % (names.size + 1)
    names.insert(at, if extra.has_spaces { " {name} " } else { name })
    cells.insert(at, "2")
  }

  text = "{names.join(";")}\n{cells.join(";")}\n"
  if repeats.is_empty() {
    expect parse(text) == [Reservation { apartment: "1", slot: slot(6, 9) }]
  } else {
    expect parse(text) fails csv.ParseError { line: 1, kind: :duplicate_column }
  }
}

test "a slot may end at midnight or after it" {
  expect slots("1;A;2027-01-06;22:00;{each("24:00", "24:00:00", "00:00")}") == [slot(21, 23)]
  expect slots("1;A;2027-01-06;22:00;01:00") == [slot(21, 24)]
  expect slots("1;A;2027-01-06;00:00;24:00") == [slot(-1, 23)]
}

test "a time means the same with seconds as without" {
  hours = each(0..=25).zero_pad(2)
  minutes = each("00", "30")
  row = each("1;A;2027-01-06;{hours}:{minutes}*;12:15", "1;A;2027-01-06;12:15;{hours}:{minutes}*")
  without = some(slots(row.replace("*", ""))) catch _ { none }
  with_seconds = some(slots(row.replace("*", each(":00", ":00.000")))) catch _ { none }
  expect with_seconds == without
}

test "a slot loses the hour that's skipped in the spring" {
  expect slots("1;A;2027-03-28;01:00;04:00").map(slot => slot.end - slot.start) == [2h]
  expect slots("1;A;2027-03-28;02:00;03:00") == []
}

test "a list may be empty, but has to have its header" {
  expect parse(header) == []
  expect parse(
    each("", "apartment;room;date;start\n", "1;A;2027-01-06;07:00;10:00\n")
  ) fails BadLine { line: 1, problem: :bad_list_header }
}

test "a bad row is refused, with its line" {
  (row, problem) = each(
    (";A;2027-01-06;07:00;10:00", Problem.bad_apartment),
    ("../1;A;2027-01-06;07:00;10:00", Problem.bad_apartment),
    ("1; ;2027-01-06;07:00;10:00", Problem.bad_room),
    ("1;\"A\nB\";2027-01-06;07:00;10:00", Problem.bad_room),
    ("1;A;2027-02-29;07:00;10:00", Problem.bad_date),
    ("1;A;9999-12-31;22:00;01:00", Problem.bad_date),
    ("1;A;2027-01-06;24:00;10:00", Problem.bad_time),
    ("1;A;2027-01-06;07:00;24:30", Problem.bad_time),
    ("1;A;2027-01-06;07:00;24:00:01", Problem.bad_time),
    ("1;A;2027-01-06;07:00;10:0", Problem.bad_time),
    ("1;A;2027-01-06;07:00;10:00:00.5", Problem.bad_time),
    ("1;A;2027-01-06;07:00;07:00", Problem.no_length),
  )
  _ = slots("1;A;2027-01-06;07:00;10:00\n{row}") catch BadLine(bad) {
    expect bad == BadLine { line: 3, problem }
    return
  }

  panic("the row was accepted")
}

test "a row that's cut short is refused" {
  expect slots("1;A;2027-01-06;07:00") fails csv.ParseError { line: 2, .. }
}

test "a row with more cells than the header is refused" {
  expect slots("1;A;2027-01-06;07:00;10:00;{each("", "x")}") fails csv.ParseError {
    line: 2,
    kind: :wrong_cell_count,
  }
}

test "a list that's cut anywhere is refused, or gives only its first rows as they were" {
  table_rows: List<List<Text>> = [
    ["apartment", "room", "date", "start", "end", "name"],
    ["1102", "Room 12", "2027-01-06", "07:00", "10:00", "Ek"],
    ["12-1201", `"The ""B"" room"`, "2027-01-16", "10:00:00", "13:00:00", "Berg"],
  ]

  // Each column takes its turn as the last.
  first = each(0..6)
  ending = each("\n", "\r\n")
  text = table_rows.map(cells => (cells[first..] + cells[..first]).join(";") + ending).join("")
  whole = parse(text)
  expect whole.size == 2
  for size in 0..text.size {
    list = parse(text.first_bytes(size)) catch _ { continue }
    expect list == whole[..list.size]
  }
}

test "the last row needs a line break only if it ends with its apartment or room" {
  unended = each(
    "room;date;start;end;apartment\nA;2027-01-06;07:00;10:00;1",
    "apartment;date;start;end;room\n1;2027-01-06;07:00;10:00;A",
  )
  expect parse(unended) fails BadLine { line: 2, problem: :unended_list }

  whole = each(
    unended + "\n",
    "apartment;room;start;end;date\n1;A;07:00;10:00;2027-01-06",
    "apartment;room;date;start;end;name\n1;A;2027-01-06;07:00;10:00;Ek",
  )
  expect parse(whole) == [Reservation { apartment: "1", slot: slot(6, 9) }]
}

test "an ignored column may have commas and line breaks" {
  text = "apartment;room;date;start;end;residents\n"
    + "1101;A;2027-01-28;07:00;10:00;\"Berg, Anna\nBerg, Bo\"\n"
    + "1102;A;2027-01-29;07:00;10:00;\"Ek, Cia\nEk, Dan\"\n"
  expect parse(text).map(row => row.apartment) == ["1101", "1102"]
}

test "an ignored column's name may have more commas than the header has semicolons" {
  expect parse("apartment;room;date;start;end;a, b, c, d, e, f, g, h, i\n") == []
}
