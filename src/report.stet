// Tells whoever runs the command what it decided. None of this goes to the residents.
import ./bookings { Booking }
import ./calendars { Calendar }
import ./events { Event }
import ./swedish_time
import ./tenancies { Tenancies }

// A line for each thing that a run changed, and for each that it couldn't do.
pub data Outcome { changes: List<Text> = [], problems: List<Text> = [] }

// Returns a line for each event whose booking or status differs between a calendar and the one
// that follows it.
pub fn changes(before: Calendar, after: Calendar, tenancies: Tenancies) -> List<Text> {
  var lines = List<Text>()
  for at, event in after.events {
    text = change(before.events.get(at), event) else continue
    is_vacant = tenancies.are_known and tenancies.holder(event.booking) is none
    lines.push("{after.apartment} {text}{if is_vacant { " [no tenant]" } else { "" }}")
  }

  lines
}

fn change(before: Event?, after: Event) -> Text? {
  was = before else return "added: {describe(after.booking)}"
  if was.booking == after.booking and was.is_canceled == after.is_canceled { return none }
  if after.is_canceled { return "canceled: {describe(after.booking)}" }
  if was.is_canceled { return "booked again: {describe(after.booking)}" }
  if describe(after.booking) == describe(was.booking) {
    return "slots changed: {describe(after.booking)}"
  }

  "moved: {describe(after.booking)} (was {describe(was.booking)})"
}

fn describe(booking: Booking) -> Text {
  (start, end) = (booking.start(), booking.end())

  // Hours alone can't show a whole day, and the shortest day has 23.
  if end - start >= 23h {
    "{booking.room()}, {swedish_time.date_and_time(start)}–{swedish_time.date_and_time(end)}"
  } else {
    "{booking.room()}, {swedish_time.date(start)} {swedish_time.hours(start, end)}"
  }
}
