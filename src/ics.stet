// A calendar as an iCalendar file (RFC 5545).
import zone
import ./calendars { Calendar }
import ./content_lines { escape }
import ./events { Event }
import ./swedish_time

const product = "-//Laundry Calendar//Booking Publisher//EN"

// Times are written in UTC, so the file needs no time zone rules.
const time_pattern = "%Y%m%dT%H%M%SZ"

// The text depends on the calendar alone, so an event that's unchanged keeps its very bytes.
pub fn write(calendar: Calendar) -> Text {
  var lines: List<Text> = [
    "BEGIN:VCALENDAR",
    "VERSION:2.0",
    "PRODID:{product}",
    "X-WR-CALNAME:Laundry for apartment {calendar.apartment}",
    "X-LAUNDRY-APARTMENT:{calendar.apartment}",
  ]
  for event in calendar.events { lines += event_lines(event) }
  lines.push("END:VCALENDAR")
  content_lines.write(lines)
}

fn event_lines(event: Event) -> List<Text> {
  booking = event.booking
  room = escape(booking.room())
  hours = booking.slots.map(slot => swedish_time.hours(slot.start, slot.end)).join(", ")
  var lines: List<Text> = [
    "BEGIN:VEVENT",
    "UID:{escape(event.uid)}",
    "SEQUENCE:{event.revision}",
    "DTSTAMP:{utc(event.revised_at)}",
    "LAST-MODIFIED:{utc(event.revised_at)}",
    "DTSTART:{utc(booking.start())}",
    "DTEND:{utc(booking.end())}",
    "LOCATION:{room}",
    "DESCRIPTION:Slots: {escape(hours)}",
  ]
  for slot in booking.slots {
    lines.push("X-LAUNDRY-SLOT;VALUE=PERIOD:{utc(slot.start)}/{utc(slot.end)}")
  }

  if event.is_canceled {
    // The title says so too, since some calendar apps ignore the status.
    lines += ["SUMMARY:Canceled: Laundry ({room})", "STATUS:CANCELLED", "TRANSP:TRANSPARENT"]
  } else {
    lines += ["SUMMARY:Laundry ({room})", "STATUS:CONFIRMED"]
    lines += reminder("TRIGGER:-PT1H", "Your laundry time starts in an hour")
    lines += reminder("TRIGGER;RELATED=END:-PT15M", "Your laundry time ends in 15 minutes")
  }

  lines.push("END:VEVENT")
  lines
}

fn reminder(trigger: Str, message: Str) -> List<Text> {
  ["BEGIN:VALARM", "ACTION:DISPLAY", trigger, "DESCRIPTION:{escape(message)}", "END:VALARM"]
}

fn utc(moment: Moment) -> Text { zone.format(time_pattern, moment) }
