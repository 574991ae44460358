import ./samples { booking, event, hour }

// Matches them as a run with no register does.
fn matched(events: [Event], bookings: [Booking], now: Moment) -> Matching {
  match_bookings(events, bookings, Tenancies.unknown(), now)
}

fn canceled(start: Int, end: Int) -> Event {
  Event { ..event(start, end), is_canceled: true, reminder: :off }
}

test "an unchanged booking keeps its event, however near another that vanished" {
  expect matched([event(7, 10), event(13, 16)], [booking(13, 16)], hour(0))
    == Matching { listed: [none, booking(13, 16)], added: [] }
}

test "a booking may move by a week, but no further" {
  expect matched([event(7, 10)], [booking(176, 179, "B")], hour(0))
    == Matching { listed: [booking(176, 179, "B")], added: [] }
  expect matched([event(7, 10)], [booking(177, 180)], hour(0))
    == Matching { listed: [none], added: [booking(177, 180)] }
  expect matched([event(177, 180)], [booking(7, 10)], hour(0))
    == Matching { listed: [none], added: [booking(7, 10)] }
}

test "the nearest pair is matched first" {
  expect matched([event(7, 10), event(31, 34)], [booking(34, 37)], hour(0)).listed
    == [none, booking(34, 37)]
}

test "a tie goes to the same room, and then to the earlier booking" {
  expect matched([event(10, 13, "B")], [booking(4, 7), booking(16, 19, "B")], hour(0)).listed
    == [booking(16, 19, "B")]
  expect matched([event(10, 13)], [booking(4, 7), booking(16, 19)], hour(0)).listed
    == [booking(4, 7)]
}

test "an overlap in the same room beats the same time in another" {
  expect matched([event(7, 13)], [booking(10, 13), booking(7, 13, "B")], hour(0))
    == Matching { listed: [booking(10, 13)], added: [booking(7, 13, "B")] }
}

test "when a booking is split or two are merged, the first part keeps the event" {
  expect matched([event(7, 16)], [booking(7, 10), booking(13, 16)], hour(0))
    == Matching { listed: [booking(7, 10)], added: [booking(13, 16)] }
  expect matched([event(13, 16), event(7, 10)], [booking(7, 16)], hour(0))
    == Matching { listed: [none, booking(7, 16)], added: [] }
}

test "a canceled event comes back only for the same room and time" {
  expect matched([event(13, 16), canceled(7, 10)], [booking(7, 10)], hour(0)).listed
    == [none, booking(7, 10)]
  other = each(booking(7, 13), booking(8, 10), booking(7, 10, "B"))
  expect matched([canceled(7, 10)], [other], hour(0)) == Matching { listed: [none], added: [other] }
}

test "next week's booking isn't a move of one whose time has come" {
  expect matched([event(7, 10)], [booking(175, 178)], hour(each(7, 9, 10, 50)))
    == Matching { listed: [none], added: [booking(175, 178)] }
}

test "an event that's under way keeps a booking that grows out of it" {
  expect matched([event(13, 16), event(7, 10)], [booking(7, 16)], hour(8)).listed
    == [none, booking(7, 16)]
}
