import ./reminders { Reminders }
import ./samples { booking, chosen, event, hour, joined, let_for, slot }

test "each kind of change has a line, and an unchanged event has none" {
  was_canceled = event(15, 18).revised(none, Reminders {}, hour(0))
  before = Calendar {
    apartment: "7",
    events: [event(3, 4), event(6, 9), event(12, 13), was_canceled],
  }

  after = Calendar {
    apartment: "7",
    events: [
      event(3, 4),
      event(6, 9).revised(booking(30, 33, "B"), Reminders {}, hour(1)),
      event(12, 13).revised(none, Reminders {}, hour(1)),
      was_canceled.revised(booking(15, 18), Reminders {}, hour(1)),
      event(23, 24),
    ],
  }

  expect changes(before, after, Tenancies.unknown()) == [
    "7 moved: B, 2027-01-07 07:00–10:00 (was A, 2027-01-06 07:00–10:00)",
    "7 canceled: A, 2027-01-06 13:00–14:00",
    "7 booked again: A, 2027-01-06 16:00–19:00",
    "7 added: A, 2027-01-07 00:00–01:00",
  ]
}

test "a booking of a day or more is shown with the date on which it ends" {
  expect describe(booking(6, 33)) == "A, 2027-01-06 07:00–2027-01-07 10:00"
  expect describe(booking(21, 24)) == "A, 2027-01-06 22:00–01:00"
}

test "a booking that's only divided into other slots hasn't moved" {
  divided = event(6, 12).revised(joined([slot(6, 9), slot(9, 12)]), Reminders {}, hour(1))
  expect change(event(6, 12), divided) == "slots changed: A, 2027-01-06 07:00–13:00"
}

test "bookings that start together but end apart are never described alike" {
  // These start on an ordinary day, and on the eve of each clock change.
  start = each(0, 80, 297) * 24 + each(6, 21)
  second_two_oclock = 298 * 24 + 1  // A list can only name the first.
  var seen = Set<Text>()
  for end in start + 1..start + 72 {
    if end != second_two_oclock { expect seen.add(describe(booking(start, end))) }
  }
}

test "the line for an event that starts on a vacant day says so" {
  before = Calendar { apartment: "7", events: [event(6, 9)] }
  events: List<Event> = [event(6, 9).revised(booking(22, 25), Reminders {}, hour(1)), event(30, 33)]
  expect changes(before, Calendar { apartment: "7", events }, let_for([(23, 47)])) == [
    "7 moved: A, 2027-01-06 23:00–02:00 (was A, 2027-01-06 07:00–10:00) [no tenant]",
    "7 added: A, 2027-01-07 07:00–10:00",
  ]
}

test "a new reminder has no line" {
  silent = event(6, 9).revised(booking(6, 9), chosen([(0, 24, :off)]), hour(1))
  expect silent.revision == 1 and change(event(6, 9), silent) == none
}
