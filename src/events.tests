import ./samples { booking, chosen, event, hour }

test "an event that's still listed is left exactly as it was" {
  expect event(7, 10).revised(booking(7, 10), Reminders {}, hour(1)) == event(7, 10)
}

test "a moved event keeps its UID, and its revision rises by one" {
  expect event(7, 10).revised(booking(13, 16), Reminders {}, hour(1))
    == Event { ..event(7, 10), booking: booking(13, 16), revision: 1, revised_at: hour(1) }
}

test "an event that leaves the list is canceled once, and can come back" {
  canceled = event(7, 10).revised(none, Reminders {}, hour(1))
  expect canceled
    == Event { ..event(7, 10), is_canceled: true, reminder: :off, revision: 1, revised_at: hour(1) }
  expect canceled.revised(none, Reminders {}, hour(each(2, 8, 99))) == canceled
  expect canceled.revised(booking(7, 10), Reminders {}, hour(2))
    == Event { ..event(7, 10), revision: 2, revised_at: hour(2) }
}

test "an event can be canceled until the moment that it begins" {
  expect event(7, 10).revised(none, Reminders {}, hour(7) - 1s).is_canceled
  expect event(7, 10).revised(none, Reminders {}, hour(each(7, 8, 10, 9999))) == event(7, 10)
}

test "a new reminder is one revision, even if the event is under way or moves as well" {
  (listed, hours) = each((booking(7, 10), 1), (booking(7, 10), 9), (booking(13, 16), 1))
  reminder = each(Reminder.ahead(720), Reminder.off)
  expect event(7, 10).revised(listed, chosen([(0, 24, reminder)]), hour(hours))
    == Event { ..event(7, 10), booking: listed, reminder, revision: 1, revised_at: hour(hours) }
}

test "a past or canceled event gets no new reminder, unless it's booked again" {
  reminders = chosen([(0, 24, :ahead(720))])
  expect event(7, 10).revised(none, reminders, hour(10)) == event(7, 10)

  canceled = event(7, 10).revised(none, Reminders {}, hour(1))
  expect canceled.revised(none, reminders, hour(2)) == canceled
  expect canceled.revised(booking(7, 10), reminders, hour(2))
    == Event { ..event(7, 10), reminder: :ahead(720), revision: 2, revised_at: hour(2) }
}
