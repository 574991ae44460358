// A calendar as an iCalendar file (RFC 5545). The file is also the only record of what has been
// published, so all that a Calendar holds is written there and read back.
part ics_format, proofs/ics

import ./bookings { Booking, Room, Slot }
import ./calendars { Apartment, Calendar }
import ./content_lines { are_lines, escape, escaped, is_folded, unescape, unfolded }
import ./events { Event }
import ./reminders { Minutes, Reminder }
import ./swedish_time
import ./utc

const product = "-//Laundry Calendar//Booking Publisher//EN"

const apartment_property = "X-LAUNDRY-APARTMENT"
const slot_property = "X-LAUNDRY-SLOT;VALUE=PERIOD"

// What a run publishes is just what the next one starts from.
pub proof fn reads_back(calendar: Calendar) {
  require can_hold(calendar), calendar.has_distinct_uids()

  claim parse(write(calendar), calendar.apartment) == calendar
}

// Whether a file has room for this calendar's times and revisions.
pub fn can_hold(calendar: Calendar) -> Bool { calendar.events.all(fits) }

fn fits(event: Event) -> Bool {
  is_revision(event.revision)
    and utc.fits(event.revised_at)
    and event.booking.slots.all(slot => utc.fits(slot.start) and utc.fits(slot.end))
}

// iCalendar's integers have 32 bits, and there has to be room for one more revision.
fn is_revision(number: Int) -> Bool { 0 <= number < i32.max_value() }

// The text depends on the calendar alone, so an event that's unchanged keeps its very bytes.
pub fn write(calendar: Calendar) -> Text {
  claim is_folded(result)
  claim spells(result, calendar)

  var lines: List<Text> = [
    "BEGIN:VCALENDAR",
    "VERSION:2.0",
    "PRODID:{product}",
    "X-WR-CALNAME:Laundry for apartment {calendar.apartment}",
    "{apartment_property}:{calendar.apartment}",
  ]

  // A calendar has to have a component (section 3.6), so one with no events gets a time zone.
  if calendar.events.is_empty() { lines += utc_zone_lines() }

  spec header = lines[1..]
  spec var body: List<List<u8>> = []

  // A reader takes the header to end where the first event begins.
  prove is_header(header, calendar.apartment) and not header.has("BEGIN:VEVENT")
  for at, event in calendar.events {
    invariant lines == ["BEGIN:VCALENDAR"] + header + body and are_lines(lines)

    // The lines after the header are those of the events so far.
    invariant are_events(body, calendar.events[..at])

    more = event_lines(event)
    proof one_more_event(body, calendar.events[..at], more, event)
    spec body = body + more
    lines += more
  }

  lines.push("END:VCALENDAR")
  proof header_and_events(lines, header, body, calendar)
  content_lines.write(lines)
}

fn utc_zone_lines() -> List<Text> {
  [
    "BEGIN:VTIMEZONE",
    "TZID:UTC",
    "BEGIN:STANDARD",
    "DTSTART:19700101T000000",
    "TZOFFSETFROM:+0000",
    "TZOFFSETTO:+0000",
    "END:STANDARD",
    "END:VTIMEZONE",
  ]
}

fn event_lines(event: Event) -> List<Text> {
  claim are_lines(result) and is_event(result, event)

  room = escape(event.booking.room())
  properties = detail_lines(event, room) + slot_lines(event.booking) + status_lines(event, room)
  spec inner = properties
  prove are_properties(inner, event)

  var lines: List<Text> = ["BEGIN:VEVENT"]
  lines += properties
  lines.push("END:VEVENT")
  lines
}

// Times are written in UTC, so the file needs no time zone rules.
fn detail_lines(event: Event, room: Str) -> List<Text> {
  proved require room == escaped(event.booking.room())

  claim are_lines(result) and not result.has("END:VEVENT") and has_details(result, event)
  claim values_of(result, slot_property) == [] and values_of(result, "STATUS") == []
  claim has_no_alarms(result)

  booking = event.booking
  hours = booking.slots.map(slot => swedish_time.hours(slot.start, slot.end)).join(", ")
  [
    "UID:{escape(event.uid)}",
    "SEQUENCE:{event.revision}",
    "DTSTAMP:{utc.format(event.revised_at)}",
    "LAST-MODIFIED:{utc.format(event.revised_at)}",
    "DTSTART:{utc.format(booking.start())}",
    "DTEND:{utc.format(booking.end())}",
    "LOCATION:{room}",
    "DESCRIPTION:Slots: {escape(hours)}",
  ]
}

fn slot_lines(booking: Booking) -> List<Text> {
  claim are_lines(result) and has_no_details(result) and values_of(result, "STATUS") == []
  claim values_of(result, slot_property) == booking.slots.map(period)
  claim has_no_alarms(result)

  var lines = List<Text>()
  for at, slot in booking.slots {
    invariant are_lines(lines) and has_no_details(lines) and values_of(lines, "STATUS") == []
    invariant values_of(lines, slot_property) == booking.slots[..at].map(period)
    invariant has_no_alarms(lines)

    lines.push("{slot_property}:{utc.format(slot.start)}/{utc.format(slot.end)}")
  }

  lines
}

fn status_lines(event: Event, room: Str) -> List<Text> {
  proved require not room.bytes.has('\n')

  claim are_lines(result) and has_no_details(result) and values_of(result, slot_property) == []
  claim values_of(result, "STATUS") == [if event.is_canceled { "CANCELLED" } else { "CONFIRMED" }]
  claim has_alarms(result, event)

  if event.is_canceled {
    // The title says so too, since some calendar apps ignore the status.
    return ["SUMMARY:Canceled: Laundry ({room})", "STATUS:CANCELLED", "TRANSP:TRANSPARENT"]
  }

  var lines: List<Text> = ["SUMMARY:Laundry ({room})", "STATUS:CONFIRMED"]
  prove has_no_alarms(lines)
  lines + alarms(event.reminder)
}

fn alarms(reminder: Reminder) -> List<Text> {
  claim are_lines(result) and has_no_details(result)
  claim values_of(result, slot_property) == [] and values_of(result, "STATUS") == []
  claim values_of(result, "TRIGGER;RELATED=END") == ["-PT15M"]
  claim match reminder {
    :ahead(minutes) => values_of(result, "TRIGGER") == [time_before(minutes)]
      and values_of(result, "BEGIN").size == 2
    :off => values_of(result, "TRIGGER") == [] and values_of(result, "BEGIN").size == 1
  }

  if reminder is :ahead(minutes) { start_alarm(minutes) + end_alarm() } else { end_alarm() }
}

fn start_alarm(minutes: Minutes) -> List<Text> {
  claim is_alarm(result) and values_of(result, "TRIGGER") == [time_before(minutes)]
  claim values_of(result, "TRIGGER;RELATED=END") == []

  alarm("TRIGGER:{trigger(minutes)}", "Your laundry time starts in {in_words(minutes)}")
}

fn end_alarm() -> List<Text> {
  claim is_alarm(result) and values_of(result, "TRIGGER") == []
  claim values_of(result, "TRIGGER;RELATED=END") == ["-PT15M"]

  alarm("TRIGGER;RELATED=END:-PT15M", "Your laundry time ends in 15 minutes")
}

fn alarm(trigger_line: Str, message: Str) -> List<Text> {
  ["BEGIN:VALARM", "ACTION:DISPLAY", trigger_line, "DESCRIPTION:{escape(message)}", "END:VALARM"]
}

fn trigger(minutes: Minutes) -> Text {
  claim result == time_before(minutes)

  if minutes % 60 == 0 { "-PT{minutes / 60}H" } else { "-PT{minutes}M" }
}

fn in_words(minutes: Minutes) -> Text {
  if minutes == 60 { return "an hour" }
  if minutes % 60 == 0 { "{minutes / 60} hours" } else { "{minutes} minutes" }
}

pub type Unreadable = not_ours | other_apartment | bad_layout | bad_property(Text)

Unreadable is Shown {
  fn text(self) -> Text {
    match self {
      :not_ours => "it wasn't published by this program"
      :other_apartment => "it's another apartment's calendar"
      :bad_layout => "it's damaged or cut short"
      :bad_property(name) => "it has a missing, repeated or invalid {name}"
    }
  }
}

// Reads the file that `write` made for this apartment.
pub fn parse(contents: [u8], apartment: Apartment) -> Calendar {
  claim if succeeds { result.apartment == apartment and result.has_distinct_uids() }
  claim every calendar: Calendar {
    if is_file_of(contents, apartment, calendar) { succeeds and result == calendar }
  }

  // So a file that's misplaced can't bring a neighbor's events into this calendar.
  claim every calendar: Calendar {
    if contents.utf8() is some(file)
        and spells(file, calendar)
        and calendar.apartment != apartment {
      fails
    }
  }

  lines = content_lines.parse(contents.utf8() else fail Unreadable.bad_layout)
  if not lines.has("PRODID:{product}") { fail Unreadable.not_ours }

  var rest = inside(lines, "VCALENDAR")
  (header, stated) = read_header(rest)
  [number] = stated else fail Unreadable.bad_property(apartment_property)
  if number != apartment { fail Unreadable.other_apartment }
  if header.has("END:VEVENT") { fail Unreadable.bad_layout }
  rest = rest[header.size..]

  var events = List<Event>(), uids = Set<Text>()
  while not rest.is_empty() {
    invariant every uid: Text {
      uids.has(uid) == any event in events { event.uid == uid }
    }

    invariant events.all_distinct(event => event.uid)
    invariant every calendar: Calendar {
      if is_file_of(contents, apartment, calendar) {
        events.is_prefix_of(calendar.events) and are_events(rest, calendar.events[events.size..])
      }
    }

    end = rest.find("END:VEVENT") else fail Unreadable.bad_layout
    event = parse_event(inside(rest[..end + 1], "VEVENT"))
    if not uids.add(event.uid) { fail Unreadable.bad_property("UID") }
    events.push(event)
    rest = rest[end + 1..]
  }

  Calendar { apartment, events }
}

// Whether a file says that it's for some other apartment, however damaged the rest of it is.
pub fn names_another(contents: [u8], apartment: Apartment) -> Bool {
  claim every calendar: Calendar {
    if contents.utf8() is some(file) and spells(file, calendar) {
      result == (calendar.apartment != apartment)
    }
  }

  text = contents.utf8_lossy()
  prove if contents.utf8() is some(file) { text == file }
  prove not apartment.ends_with("\r")
  lines = content_lines.parse(text)
  (_, stated) = read_header(lines)
  prove every calendar: Calendar {
    if spells(text, calendar) {
      lines.last() == "END:VCALENDAR" and stated == [calendar.apartment]
    }
  }

  stated.any(written => {
    number = written.trim_suffix("\r")

    // If 1102's file ends inside its number, that doesn't make it 110's.
    is_cut_short = lines.last() == "{apartment_property}:{number}"
      and not text.ends_with("\n")
      and apartment.starts_with(number)
    number != apartment and Apartment.of(number) is not none and not is_cut_short
  })
}

// Returns the lines before the first event, and each apartment that they say the file is for.
fn read_header(lines: [Text]) -> ([Text], List<Text>) {
  header = lines[..lines.find("BEGIN:VEVENT") else lines.size]
  (header, values(header, apartment_property))
}

fn parse_event(lines: [Text]) -> Event {
  claim every event: Event {
    if fits(event) and are_properties(lines, event) { succeeds and result == event }
  }

  room = property(lines, "LOCATION", parse_room)
  booking = parse_booking(values(lines, slot_property), room)
    else fail Unreadable.bad_property(slot_property)
  if value(lines, "DTSTART") != utc.format(booking.start()) {
    fail Unreadable.bad_property("DTSTART")
  }

  if value(lines, "DTEND") != utc.format(booking.end()) { fail Unreadable.bad_property("DTEND") }

  uid = property(lines, "UID", unescape)
  is_canceled = property(lines, "STATUS", parse_is_canceled)
  Event {
    uid,
    booking,
    is_canceled,
    reminder: if is_canceled { :off } else { parse_reminder(lines) },
    revision: property(lines, "SEQUENCE", parse_revision),
    revised_at: property(lines, "DTSTAMP", text => utc.parse(text)),
  }
}

fn parse_room(text: Str) -> Room? {
  claim every room: Room {
    if text == escaped(room) { result == room }
  }

  Room.of(try unescape(text))
}

fn parse_booking(periods: [Text], room: Room) -> Booking? {
  claim every event: Event {
    if fits(event) and periods == event.booking.slots.map(period) and room == event.booking.room() {
      result == event.booking
    }
  }

  var slots = List<Slot>()
  for at, text in periods {
    invariant every event: Event {
      if fits(event)
          and periods == event.booking.slots.map(period)
          and room == event.booking.room() {
        slots == event.booking.slots[..at]
      }
    }

    slots.push(try parse_slot(text, room))
  }

  Booking.from_slots(slots)
}

fn parse_slot(text: Str, room: Room) -> Slot? {
  claim every slot: Slot {
    if utc.fits(slot.start) and utc.fits(slot.end) and text == period(slot) and room == slot.room {
      result == slot
    }
  }

  (from, to) = text.cut('/')
  start = try utc.parse(from)
  end = try utc.parse(try to)
  if start < end { Slot { room, start, end } } else { none }
}

table parse_is_canceled(status: Str) -> Bool? {
  "CONFIRMED" => false
  "CANCELLED" => true
  else        => none
}

// The alarm before the end has a trigger with a parameter, so a plain one is the reminder's.
fn parse_reminder(lines: [Text]) -> Reminder {
  claim every event: Event {
    if has_alarms(lines, event) and not event.is_canceled { succeeds and result == event.reminder }
  }

  // If there's a second alarm, it has lost its trigger, and the reminder wasn't turned off.
  if values(lines, "TRIGGER").is_empty() and values(lines, "BEGIN").size <= 1 { return :off }
  :ahead(property(lines, "TRIGGER", parse_trigger))
}

fn parse_trigger(text: Str) -> Minutes? {
  claim every minutes: Minutes {
    if text == time_before(minutes) { result == minutes }
  }

  length = try text.strip_prefix("-PT")
  if length.strip_suffix("H") is some(hours) {
    return Minutes.of(try (try hours.parse_digits(10)).checked_mul(60))
  }

  Minutes.of(try (try length.strip_suffix("M")).parse_digits(10))
}

fn parse_revision(text: Str) -> Int? {
  claim every number: Int {
    if is_revision(number) and text == signed_decimal(number) { result == number }
  }

  number = try text.to_int()
  if is_revision(number) { number } else { none }
}

// Returns the lines between a component's first and last.
fn inside(lines: [Text], component: Str) -> [Text] {
  if lines.size < 2
      or lines[0] != "BEGIN:{component}"
      or lines[lines.size - 1] != "END:{component}" {
    fail Unreadable.bad_layout
  }

  lines[1..lines.size - 1]
}

fn property<T: Owned>(lines: [Text], name: Str, parse_value: fn(Str) -> T?) -> T {
  parse_value(value(lines, name)) else fail Unreadable.bad_property(name)
}

// Returns the value of a property that has to be there exactly once.
fn value(lines: [Text], name: Str) -> Text {
  claim if values_of(lines, name).size == 1 { succeeds and result == values_of(lines, name)[0] }

  [only] = values(lines, name) else fail Unreadable.bad_property(name)
  only
}

fn values(lines: [Text], name: Str) -> List<Text> {
  claim result == values_of(lines, name)

  prefix = "{name}:"
  lines.filter_map(line => copy (try line.strip_prefix(prefix)))
}
