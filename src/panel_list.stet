// Reads the list that the panel exports. One bad line spoils all of it, since a line that was
// skipped would look like a canceled booking.
import time
import zone
import ./bookings { Room, Slot }
import ./calendars { Reservation }
import ./cells { BadLine, Problem }
import ./sheets { Sheet }
import ./swedish_time

// The columns that are read. Any others are ignored.
const columns: List<Text> = ["apartment", "room", "date", "start", "end"]

pub fn parse(text: Str) -> List<Reservation> {
  var sheet = Sheet.open(text, columns) else fail BadLine { line: 1, problem: :bad_list_header }
  var list = List<Reservation>()
  while sheet.next() {
    found = parse_row(sheet) catch problem { fail BadLine { line: sheet.line(), problem } }
    if found is some(reservation) { list.push(reservation) }
  }

  // A date or a time that's cut short is invalid, but 1102 would be read as apartment 110.
  ends_with_name = sheet.names.last() == "apartment" or sheet.names.last() == "room"
  if ends_with_name and not list.is_empty() and not text.ends_with("\n") {
    fail BadLine { line: text.lines().size, problem: :unended_list }
  }

  list
}

// Returns none for a slot that lies wholly in the hour that's skipped in the spring.
fn parse_row(sheet: Sheet) -> Reservation? {
  apartment = cells.apartment(sheet)
  room = Room.of(sheet.cell("room")) else fail Problem.bad_room
  date = cells.date(sheet, "date")
  opens = parse_time(sheet.cell("start"))
  end_text = sheet.cell("end")
  is_until_midnight = end_text.starts_with("24:")
  closes = parse_time(if is_until_midnight { "00" + end_text.trim_prefix("24") } else { end_text })
  if is_until_midnight and closes.ms_since_midnight() != 0 { fail Problem.bad_time }
  if closes == opens and not is_until_midnight { fail Problem.no_length }

  end_date = if opens < closes { date } else { date.plus_days(1) else fail Problem.bad_date }
  start = swedish_time.moment(zone.LocalTime { date, time: opens })
  end = swedish_time.moment(zone.LocalTime { date: end_date, time: closes })
  if start == end { return none }

  Reservation { apartment, slot: Slot { room, start, end } }
}

// A calendar can't hold a fraction of a second.
fn parse_time(text: Str) -> time.TimeOfDay {
  time_of_day = time.TimeOfDay.parse(text) else fail Problem.bad_time
  if time_of_day.ms != 0 { fail Problem.bad_time }
  time_of_day
}
