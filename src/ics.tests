import ./bookings { join }
import ./samples { SmallSlot, event, hour, joined, slot }

const room = "Tvättstugan i källaren, uppgång B; bredvid cykelförrådet på gården"

fn sample() -> Calendar {
  confirmed = Event { ..event(6, 9), booking: joined([slot(6, 9, room), slot(9, 12, room)]) }

  canceled = Event { ..event(30, 33), is_canceled: true, reminder: :off, revision: 2 }
  Calendar { apartment: "1102", events: [confirmed, canceled] }
}

const sample_text = """
  BEGIN:VCALENDAR
  VERSION:2.0
  PRODID:-//Laundry Calendar//Booking Publisher//EN
  X-WR-CALNAME:Laundry for apartment 1102
  X-LAUNDRY-APARTMENT:1102
  BEGIN:VEVENT
  UID:A-6
  SEQUENCE:0
  DTSTAMP:20270106T000000Z
  LAST-MODIFIED:20270106T000000Z
  DTSTART:20270106T060000Z
  DTEND:20270106T120000Z
  LOCATION:Tvättstugan i källaren\\, uppgång B\\; bredvid cykelförrådet p
   å gården
  DESCRIPTION:Slots: 07:00–10:00\\, 10:00–13:00
  X-LAUNDRY-SLOT;VALUE=PERIOD:20270106T060000Z/20270106T090000Z
  X-LAUNDRY-SLOT;VALUE=PERIOD:20270106T090000Z/20270106T120000Z
  SUMMARY:Laundry (Tvättstugan i källaren\\, uppgång B\\; bredvid cykelförr
   ådet på gården)
  STATUS:CONFIRMED
  BEGIN:VALARM
  ACTION:DISPLAY
  TRIGGER:-PT1H
  DESCRIPTION:Your laundry time starts in an hour
  END:VALARM
  BEGIN:VALARM
  ACTION:DISPLAY
  TRIGGER;RELATED=END:-PT15M
  DESCRIPTION:Your laundry time ends in 15 minutes
  END:VALARM
  END:VEVENT
  BEGIN:VEVENT
  UID:A-30
  SEQUENCE:2
  DTSTAMP:20270106T000000Z
  LAST-MODIFIED:20270106T000000Z
  DTSTART:20270107T060000Z
  DTEND:20270107T090000Z
  LOCATION:A
  DESCRIPTION:Slots: 07:00–10:00
  X-LAUNDRY-SLOT;VALUE=PERIOD:20270107T060000Z/20270107T090000Z
  SUMMARY:Canceled: Laundry (A)
  STATUS:CANCELLED
  TRANSP:TRANSPARENT
  END:VEVENT
  END:VCALENDAR

  """

test "a confirmed event has two reminders, and a canceled one has none" {
  expect write(sample()) == sample_text.replace("\n", "\r\n")
}

// Returns the sample, with this reminder for its confirmed event.
fn sample_with(reminder: Reminder) -> Calendar {
  var calendar = sample()
  calendar.events[0] = Event { ..calendar.events[0], reminder }
  calendar
}

test "another reminder changes just the first alarm's trigger and text" {
  (minutes, length, words) = each(
    (5, "5M", "5 minutes"),
    (59, "59M", "59 minutes"),
    (90, "90M", "90 minutes"),
    (120, "2H", "2 hours"),
    (720, "12H", "12 hours"),
    (1439, "1439M", "1439 minutes"),
    (1440, "24H", "24 hours"),
  )
  expect write(sample_with(:ahead(minutes)))
    == sample_text.replace("-PT1H", "-PT{length}").replace("an hour", words).replace("\n", "\r\n")
}

test "with the reminder off, the alarm before the end stays" {
  first = "BEGIN:VALARM\nACTION:DISPLAY\nTRIGGER:-PT1H\n"
    + "DESCRIPTION:Your laundry time starts in an hour\nEND:VALARM\n"
  expect write(sample_with(:off)) == sample_text.replace(first, "").replace("\n", "\r\n")
}

test "a calendar with no events still has a component" {
  zone = "BEGIN:VTIMEZONE\nTZID:UTC\nBEGIN:STANDARD\nDTSTART:19700101T000000\n"
    + "TZOFFSETFROM:+0000\nTZOFFSETTO:+0000\nEND:STANDARD\nEND:VTIMEZONE\n"
  expect write(Calendar { apartment: "1102" })
    == "{sample_text.cut_text("BEGIN:VEVENT").0}{zone}END:VCALENDAR\n".replace("\n", "\r\n")
}

test "a calendar reads back, even if its line endings were changed" {
  expect parse(sample_text.replace("\n", each("\r\n", "\n")), "1102") == sample()
}

test "any calendar reads back" (name: Room, entries: List<(List<SmallSlot>, Bool, Reminder, u16)>) {
  var calendar = Calendar { apartment: "1102" }
  for (listed, is_canceled, reminder, revision) in entries {
    for booking in join(listed.map(small => Slot { ..small.slot(), room: name })) {
      uid = "{calendar.events.size};{name}"
      calendar.events.push(Event {
        uid,
        booking,
        is_canceled,
        reminder: if is_canceled { :off } else { reminder },
        revision,
        revised_at: hour(revision),
      })
    }
  }

  expect parse(write(calendar), "1102") == calendar
}

test "the earliest and latest times, and the highest revision, fit and read back" {
  (start, end) = (Moment.from_seconds(-62_167_219_200), Moment.from_seconds(253_402_300_799))
  booking = joined([Slot { room, start, end }])
  extreme = Event { uid: " \r\n\\n", booking, revision: 2_147_483_646, revised_at: end }
  calendar = Calendar { apartment: "1102", events: [extreme] }
  expect can_hold(calendar) and parse(write(calendar), "1102") == calendar

  beyond = each(
    Event { ..extreme, revision: 2_147_483_647 },
    Event { ..extreme, revised_at: end + 1s },
    Event { ..extreme, booking: joined([Slot { room, start: start - 1s, end }]) },
    Event { ..extreme, booking: joined([Slot { room, start, end: end + 1s }]) },
  )
  expect not can_hold(Calendar { apartment: "1102", events: [beyond] })
}

test "another program's calendar, or another apartment's, is refused" {
  expect parse(sample_text.replace("Booking Publisher", "Other"), "1102") fails :not_ours
  expect parse(sample_text, "1101") fails :other_apartment
}

test "a file that's cut short anywhere is refused" {
  for size in 0..sample_text.trim_end().size {
    expect parse(sample_text.bytes[..size], "1102") fails _
  }
}

test "a file that has lost a line is refused, unless the line can be worked out again" {
  whole = sample_with(each(:ahead(60), :ahead(90), :off))
  lines = content_lines.parse(write(whole))
  for at in 0..lines.size {
    calendar = parse(content_lines.write(lines[..at] + lines[at + 1..]), "1102") catch _ {
      continue
    }

    expect calendar == whole
  }
}

test "a property that makes no sense is named" {
  (good, bad, name) = each(
    ("SEQUENCE:2", "SEQUENCE:-1", "SEQUENCE"),
    ("SEQUENCE:2", "SEQUENCE:2147483647", "SEQUENCE"),
    ("SEQUENCE:2", "SEQUENCE:2\nSEQUENCE:3", "SEQUENCE"),
    ("UID:A-30", "UID:A-6", "UID"),
    ("STATUS:CANCELLED", "STATUS:TENTATIVE", "STATUS"),
    ("TRIGGER:-PT1H\n", "", "TRIGGER"),
    ("TRIGGER:-PT1H", "TRIGGER:-PT1H\nTRIGGER:-PT2H", "TRIGGER"),
    ("-PT1H", "-PT4M", "TRIGGER"),
    ("-PT1H", "-PT25H", "TRIGGER"),
    ("-PT1H", "-PT999999999999999999H", "TRIGGER"),
    ("-PT1H", "PT1H", "TRIGGER"),
    ("DTEND:20270107T09", "DTEND:20270107T10", "DTEND"),
    ("T060000Z/20270106T09", "T060000Z/20270106T08", slot_property),
  )
  _ = parse(sample_text.replace(good, bad), "1102") catch reason {
    expect reason == :bad_property(name)
    return
  }

  panic("the file was accepted")
}

test "a damaged byte never causes a panic, or loses an event" (at: u16, byte: u8) {
  var contents = copy sample_text.bytes
  contents[Int(at) % contents.size] = byte
  calendar = parse(contents, "1102") catch _ { return }
  expect calendar.events.size == 2
}

test "a file that's cut short still names its apartment, and never another" {
  text = write(Calendar { apartment: "1102" })
  for size in 0..=text.size {
    start = text[..size]
    expect not names_another(start, "1102")
    if start.contains("APARTMENT:1102") {
      expect names_another(start, "1101") and names_another(start, "110")
    }

    if start.contains("APARTMENT:1102\r") { expect names_another(start, "11020") }
  }
}
