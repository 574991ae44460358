// Reads the list that the panel exports. One bad line spoils all of it, since a line that was
// skipped would look like a canceled booking.
import csv
import time
import unicode
import zone
import ./bookings { Room, Slot }
import ./calendars { Apartment, Reservation }
import ./swedish_time

pub table Problem | message: Str {
  bad_header      | "the header needs the columns apartment, room, date, start and end"
  bad_apartment   | "an apartment can have only digits, the letters A to Z and hyphens"
  bad_room        | "a room needs a name, with no control characters"
  bad_date        | "expected a date such as 2027-01-31"
  bad_time        | "expected a time such as 07:00"
  no_length       | "the slot starts and ends at the same time"
  no_line_break   | "the list may be cut short, since its last row has no line break"
}

pub data BadLine { line: Int, problem: Problem }

BadLine is Shown {
  fn text(self) -> Text { "line {@line}: {@problem.message}" }
}

// The columns that are read. Any others are ignored.
const columns: List<Text> = ["apartment", "room", "date", "start", "end"]

pub fn parse(text: Str) -> List<Reservation> {
  // A `csv.named_reader` would refuse any repeated name, even of a column that's ignored.
  var rows = csv.reader(text, csv.guess_separator(text))
  names = if rows.next() { rows.row.map(name => name.trim().lower_ascii()) } else { [] }
  if columns.any(column => names.count(name => name == column) > 1) {
    fail csv.ParseError { line: rows.line, kind: :duplicate_column }
  }

  if not columns.all(column => names.has(column)) { fail BadLine { line: 1, problem: :bad_header } }

  var list = List<Reservation>()
  while rows.next() {
    if rows.row.size != names.size {
      fail csv.ParseError { line: rows.line, kind: :wrong_cell_count }
    }

    found = parse_row(Row { names, cells: rows.row }) catch problem {
      fail BadLine { line: rows.line, problem }
    }

    if found is some(reservation) { list.push(reservation) }
  }

  // A date or a time that's cut short is invalid, but 1102 would be read as apartment 110.
  ends_with_name = names.last() == "apartment" or names.last() == "room"
  if ends_with_name and not list.is_empty() and not text.ends_with("\n") {
    fail BadLine { line: text.lines().size, problem: :no_line_break }
  }

  list
}

data Row { names: [Text], cells: [Text] }

// Returns none for a slot that lies wholly in the hour that's skipped in the spring.
fn parse_row(row: Row) -> Reservation? {
  apartment = Apartment.of(cell(row, "apartment").upper_ascii()) else fail Problem.bad_apartment
  room = Room.of(cell(row, "room")) else fail Problem.bad_room
  date = time.Date.parse(cell(row, "date")) else fail Problem.bad_date
  opens = parse_time(cell(row, "start"))
  end_text = cell(row, "end")
  is_until_midnight = end_text.starts_with("24:")
  closes = parse_time(if is_until_midnight { "00" + end_text.trim_prefix("24") } else { end_text })
  if is_until_midnight and closes.ms_since_midnight() != 0 { fail Problem.bad_time }
  if closes == opens and not is_until_midnight { fail Problem.no_length }

  end_date = if opens < closes { date } else { date.plus_days(1) else fail Problem.bad_date }
  start = swedish_time.moment(zone.LocalTime { date, time: opens })
  end = swedish_time.moment(zone.LocalTime { date: end_date, time: closes })
  if start == end { return none }

  Reservation { apartment, slot: Slot { room, start, end } }
}

fn cell(row: Row, column: Str) -> Str {
  at = row.names.find_where(name => name == column) else panic("the header has this column")
  unicode.trim(row.cells[at])
}

// A calendar can't hold a fraction of a second.
fn parse_time(text: Str) -> time.TimeOfDay {
  time_of_day = time.TimeOfDay.parse(text) else fail Problem.bad_time
  if time_of_day.ms != 0 { fail Problem.bad_time }
  time_of_day
}
