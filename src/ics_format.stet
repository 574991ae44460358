// What a file has to say, for the claims that it's written and read correctly. It leaves out what
// is only there for people, such as the titles and the alarms' texts.
part of ics

// Whether the file says just what the calendar holds.
pub spec fn spells(file: Str, calendar: Calendar) -> Bool {
  is_calendar(unfolded(file.lines()), calendar)
}

spec fn is_calendar(lines: [[u8]], calendar: Calendar) -> Bool {
  if lines.size < 2 or lines[0] != "BEGIN:VCALENDAR" or lines[lines.size - 1] != "END:VCALENDAR" {
    return false
  }

  body = lines[1..lines.size - 1]
  first_event = body.find("BEGIN:VEVENT") else body.size
  is_header(body[..first_event], calendar.apartment)
    and are_events(body[first_event..], calendar.events)
}

spec fn is_header(lines: [[u8]], apartment: Apartment) -> Bool {
  lines.has("PRODID:{product}")
    and values_of(lines, "X-LAUNDRY-APARTMENT") == [apartment]
    and not lines.has("END:VEVENT")
}

spec fn are_events(lines: [[u8]], events: [Event]) -> Bool {
  event = events.first() else return lines.size == 0
  end = lines.find("END:VEVENT") else return false
  is_event(lines[..end + 1], event) and are_events(lines[end + 1..], events[1..])
}

spec fn is_event(lines: [[u8]], event: Event) -> Bool {
  lines.size >= 2
    and lines[0] == "BEGIN:VEVENT"
    and lines.find("END:VEVENT") == lines.size - 1
    and are_properties(lines[1..lines.size - 1], event)
}

spec fn are_properties(lines: [[u8]], event: Event) -> Bool {
  opaque

  has_details(lines, event)
    and values_of(lines, slot_property) == event.booking.slots.map(period)
    and values_of(lines, "STATUS") == [if event.is_canceled { "CANCELLED" } else { "CONFIRMED" }]
    and has_alarms(lines, event)
}

// A confirmed event rings 15 minutes before its end, and before its start unless that's off.
spec fn has_alarms(lines: [[u8]], event: Event) -> Bool {
  starts = values_of(lines, "TRIGGER")
  ends = values_of(lines, "TRIGGER;RELATED=END")
  values_of(lines, "BEGIN").size == starts.size + ends.size
    and (if event.is_canceled { ends == [] } else { ends == ["-PT15M"] })
    and match event.reminder {
      :ahead(minutes) => starts == [time_before(minutes)]
      :off => starts == []
    }
}

// A negative duration (section 3.3.6), in hours if they're whole.
spec fn time_before(minutes: Int) -> List<u8> {
  if minutes % 60 == 0 {
    "-PT" + signed_decimal(minutes / 60) + "H"
  } else {
    "-PT" + signed_decimal(minutes) + "M"
  }
}

spec fn has_details(lines: [[u8]], event: Event) -> Bool {
  values_of(lines, "UID") == [escaped(event.uid)]
    and values_of(lines, "SEQUENCE") == [signed_decimal(event.revision)]
    and values_of(lines, "DTSTAMP") == [utc.spelled(event.revised_at)]
    and values_of(lines, "DTSTART") == [utc.spelled(event.booking.start())]
    and values_of(lines, "DTEND") == [utc.spelled(event.booking.end())]
    and values_of(lines, "LOCATION") == [escaped(event.booking.room())]
}

spec fn period(slot: Slot) -> List<u8> { utc.spelled(slot.start) + "/" + utc.spelled(slot.end) }

// The value of each line that has this property.
spec fn values_of(lines: [[u8]], name: [u8]) -> List<List<u8>> {
  lines.flat_map(line => if line.starts_with(name + ":") { [line[name.size + 1..]] } else { [] })
}
