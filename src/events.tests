import ./samples { booking, event, hour }

test "an event that's still listed is left exactly as it was" {
  expect event(7, 10).revised(booking(7, 10), hour(1)) == event(7, 10)
}

test "a moved event keeps its UID, and its revision rises by one" {
  expect event(7, 10).revised(booking(13, 16), hour(1))
    == Event { ..event(7, 10), booking: booking(13, 16), revision: 1, revised_at: hour(1) }
}

test "an event that leaves the list is canceled once, and can come back" {
  canceled = event(7, 10).revised(none, hour(1))
  expect canceled
    == Event { ..event(7, 10), is_canceled: true, reminder: :off, revision: 1, revised_at: hour(1) }
  expect canceled.revised(none, hour(each(2, 8, 99))) == canceled
  expect canceled.revised(booking(7, 10), hour(2))
    == Event { ..event(7, 10), revision: 2, revised_at: hour(2) }
}

test "an event can be canceled until the moment that it begins" {
  expect event(7, 10).revised(none, hour(7) - 1s).is_canceled
  expect event(7, 10).revised(none, hour(each(7, 8, 10, 9999))) == event(7, 10)
}
