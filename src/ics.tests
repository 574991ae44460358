import ./bookings { Booking }
import ./samples { event, slot }

const room = "Tvättstugan i källaren, uppgång B; bredvid cykelförrådet på gården"

fn sample() -> Calendar {
  joined = Event {
    ..event(6, 9),
    booking: Booking { slots: [slot(6, 9, room), slot(9, 12, room)] },
  }

  canceled = Event { ..event(30, 33), is_canceled: true, revision: 2 }
  Calendar { apartment: "1102", events: [joined, canceled] }
}

const sample_text = """
  BEGIN:VCALENDAR
  VERSION:2.0
  PRODID:-//Laundry Calendar//Booking Publisher//EN
  X-WR-CALNAME:Laundry for apartment 1102
  X-LAUNDRY-APARTMENT:1102
  BEGIN:VEVENT
  UID:A-6
  SEQUENCE:0
  DTSTAMP:20270106T000000Z
  LAST-MODIFIED:20270106T000000Z
  DTSTART:20270106T060000Z
  DTEND:20270106T120000Z
  LOCATION:Tvättstugan i källaren\\, uppgång B\\; bredvid cykelförrådet p
   å gården
  DESCRIPTION:Slots: 07:00–10:00\\, 10:00–13:00
  X-LAUNDRY-SLOT;VALUE=PERIOD:20270106T060000Z/20270106T090000Z
  X-LAUNDRY-SLOT;VALUE=PERIOD:20270106T090000Z/20270106T120000Z
  SUMMARY:Laundry (Tvättstugan i källaren\\, uppgång B\\; bredvid cykelförr
   ådet på gården)
  STATUS:CONFIRMED
  BEGIN:VALARM
  ACTION:DISPLAY
  TRIGGER:-PT1H
  DESCRIPTION:Your laundry time starts in an hour
  END:VALARM
  BEGIN:VALARM
  ACTION:DISPLAY
  TRIGGER;RELATED=END:-PT15M
  DESCRIPTION:Your laundry time ends in 15 minutes
  END:VALARM
  END:VEVENT
  BEGIN:VEVENT
  UID:A-30
  SEQUENCE:2
  DTSTAMP:20270106T000000Z
  LAST-MODIFIED:20270106T000000Z
  DTSTART:20270107T060000Z
  DTEND:20270107T090000Z
  LOCATION:A
  DESCRIPTION:Slots: 07:00–10:00
  X-LAUNDRY-SLOT;VALUE=PERIOD:20270107T060000Z/20270107T090000Z
  SUMMARY:Canceled: Laundry (A)
  STATUS:CANCELLED
  TRANSP:TRANSPARENT
  END:VEVENT
  END:VCALENDAR

  """

test "a confirmed event has two reminders, and a canceled one has none" {
  expect write(sample()) == sample_text.replace("\n", "\r\n")
}
