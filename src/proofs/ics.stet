// The terms and lemmas behind the claims on writing and reading a file.
part of ics

proof fn one_more_event(lines: [[u8]], events: [Event], more: [[u8]], event: Event) {
  require are_events(lines, events), is_event(more, event)

  claim are_events(lines + more, events + [event])

  if events.size > 0 and lines.find("END:VEVENT") is some(end) {
    one_more_event(lines[end + 1..], events[1..], more, event)
  }
}

proof fn header_and_events(lines: [[u8]], header: [[u8]], body: [[u8]], calendar: Calendar) {
  require lines == ["BEGIN:VCALENDAR"] + header + body + ["END:VCALENDAR"]
  require is_header(header, calendar.apartment), not header.has("BEGIN:VEVENT")
  require are_events(body, calendar.events)

  claim is_calendar(lines, calendar)
}

// Whether these lines neither end the event nor repeat one of its first properties.
spec fn has_no_details(lines: [[u8]]) -> Bool {
  not lines.has("END:VEVENT")
    and values_of(lines, "UID") == []
    and values_of(lines, "SEQUENCE") == []
    and values_of(lines, "DTSTAMP") == []
    and values_of(lines, "DTSTART") == []
    and values_of(lines, "DTEND") == []
    and values_of(lines, "LOCATION") == []
}

// Whether these lines begin one component, and have none of the event's own properties.
spec fn is_alarm(lines: [[u8]]) -> Bool {
  are_lines(lines)
    and has_no_details(lines)
    and values_of(lines, slot_property) == []
    and values_of(lines, "STATUS") == []
    and values_of(lines, "BEGIN").size == 1
}

spec fn has_no_alarms(lines: [[u8]]) -> Bool {
  values_of(lines, "BEGIN") == []
    and values_of(lines, "TRIGGER") == []
    and values_of(lines, "TRIGGER;RELATED=END") == []
}

// Whether these bytes are a file that `write` may have made of this calendar.
spec fn is_file_of(contents: [u8], apartment: Apartment, calendar: Calendar) -> Bool {
  calendar.apartment == apartment
    and can_hold(calendar)
    and calendar.has_distinct_uids()
    and contents.utf8() is some(file)
    and spells(file, calendar)
}
