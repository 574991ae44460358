import csv
import ./samples { hour, key }

const header = "apartment;from;until;key\n"

fn term(from: Str, until: Str) -> Term {
  parse(header + "1;{from};{until};{key(1)}\n").rows[0].term
}

test "a tenancy lasts from one Swedish midnight to the one after its last day" {
  expect term("2027-01-06", "2027-01-06") == Term { start: hour(-1), end: hour(23) }
  expect term("2027-01-06", each("", " ", "9999-12-31")) == Term { start: hour(-1), end: none }

  // The clocks go forward on this day, which has 23 hours.
  expect term("2027-03-28", "2027-03-28")
    == Term { start: hour(81 * 24 - 1), end: hour(82 * 24 - 2) }
}

test "the register is read like the list" {
  text =
    "\u{feff}Name;KEY; Until ;From;Apartment;name\r\n\r\n\"Ek; Åsa\"; {key(1)};;2027-01-06;12b;\r\n"
  expect parse(text.replace(";", each(";", ",", "\t"))).rows == [
    Row {
      apartment: "12B",
      term: Term { start: hour(-1), end: none },
      key: key(1),
      reminder: :ahead(60),
      line: 3,
    },
  ]
}

test "a header is needed, and is enough" {
  expect parse(header).rows == []
  expect parse(each("", "apartment;from;key\n")) fails BadLine {
    line: 1,
    problem: :bad_register_header,
  }

  expect parse("key;" + header) fails csv.ParseError { line: 1, kind: :duplicate_column }
}

test "a bad row is refused with its line" {
  (row, problem) = each(
    ("1/2;2027-02-01;;{key(2)}", Problem.bad_apartment),
    ("{key(2)};2027-02-01;;{key(2)}", Problem.misplaced_key),
    ("2;;;{key(2)}", Problem.bad_date),
    ("2;2027-02-01;2027-02-29;{key(2)}", Problem.bad_date),
    ("2;2027-02-01;2027-01-31;{key(2)}", Problem.ends_too_soon),
    ("2;2027-02-01;;", Problem.bad_key),
    ("2;2027-02-01;;{key(2)}0", Problem.bad_key),
    ("2;2027-02-01;;{key(2).first_bytes(31)}", Problem.bad_key),
    ("2;2027-02-01;;{key(2).first_bytes(30)}å", Problem.bad_key),
    ("2;2027-02-01;;{key(2).upper_ascii()}", Problem.bad_key),
    ("2;2027-02-01;;{key(1)}", Problem.repeated_key),
    ("1;2027-01-31;;{key(2)}", Problem.shared_day),
  )
  _ = parse(header + "1;2020-01-01;2027-01-31;{key(1)}\n{row}\n") catch BadLine(bad) {
    expect bad == BadLine { line: 3, problem }
    return
  }

  panic("the register was accepted")
}

test "a register that's cut inside any line is refused" {
  text = "apartment;key;from;until\n1;{key(1)};2020-01-01;2027-01-31\r\n"
  for size in 0..text.size {
    if not text[..size].ends_with("\n") { expect parse(text[..size]) fails _ }
  }

  expect parse(text.trim_end()) fails BadLine { line: 2, problem: :unended_register }
}

// A tenancy in January 2027, of one of two apartments.
data Stay { is_next_door: Bool, from: Day, more_days: Few? }
type Day = Int where 10 <= it <= 20
type Few = Int where 0 <= it <= 3
type Stays = List<Stay> where it.size <= 5

test "the first row that lets an apartment twice on one day is refused" (stays: Stays) {
  var text = copy header, let_days = Set<(Bool, Int)>()
  for at, stay in stays {
    last = stay.more_days.map(more => stay.from + more)
    until = last.map(day => "2027-01-{day}") else ""
    text.add("{if stay.is_next_door { 2 } else { 1 }};2027-01-{stay.from};{until};{key(at)}\n")
    for day in stay.from..=(last else 31) {
      if not let_days.add((stay.is_next_door, day)) {
        expect parse(text) fails BadLine { line, problem: :shared_day } and line == at + 2
        return
      }
    }
  }

  expect parse(text).rows.size == stays.size
}

// Returns a register whose second row has this in its `remind` column.
fn with_remind(cell: Str) -> Text {
  "apartment;from;until;key; Remind\n1;2020-01-01;;{key(1)};30\n2;2020-01-01;;{key(2)};{cell}\n"
}

test "a reminder is a number of minutes, off, or else an hour" {
  (cell, reminder) = each(
    ("5", Reminder.ahead(5)),
    ("1440", Reminder.ahead(1440)),
    (" 0000000000000000000090 ", Reminder.ahead(90)),
    ("", Reminder.ahead(60)),
    ("off", Reminder.off),
    ("OFF", Reminder.off),
    ("Off", Reminder.off),
  )
  expect parse(with_remind(cell)).rows.map(row => row.reminder) == [:ahead(30), reminder]
}

test "any other reminder is refused with its line" {
  cell = each(
    "0",
    "4",
    "1441",
    "+30",
    "-30",
    "30.0",
    "1_0",
    "1 0",
    "1h",
    "３０",
    "of",
    "18446744073709551646",
  )
  expect parse(with_remind(cell)) fails BadLine { line: 3, problem: :bad_reminder }
}

test "a header can't have remind twice" {
  expect parse("remind;REMIND;" + header) fails csv.ParseError { line: 1, kind: :duplicate_column }
}

test "an ignored column may have commas and line breaks" {
  text = "apartment;from;until;key;residents\n"
    + "1101;2020-01-01;;{key(1)};\"Berg, Anna\nBerg, Bo\"\n"
    + "1102;2020-01-01;;{key(2)};\"Ek, Cia\nEk, Dan\"\n"
  expect parse(text).apartments() == ["1101", "1102"]
}

test "an apartment may have 31 letters or digits in a row, but not 32" {
  run = each("7", "x", "X").repeat(31)
  around = each("*", "*-1", "1-*", "{run}-*-{run}")
  row = "{around};2020-01-01;;{key(1)}\n"
  expect parse(header + row.replace("*", run)).rows.size == 1
  expect parse(header + row.replace("*", run + each("1", "12"))) fails BadLine {
    line: 2,
    problem: :misplaced_key,
  }
}
