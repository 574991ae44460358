import ./samples { SmallSlot, booking, holds, hour, slot }

test "back-to-back slots are joined, whatever their order" {
  expect join([slot(13, 16), slot(7, 10), slot(10, 13)])
    == [Booking { slots: [slot(7, 10), slot(10, 13), slot(13, 16)] }]
}

test "a gap or another room keeps slots apart" {
  expect join([slot(7, 10), slot(11, 13)]) == [booking(7, 10), booking(11, 13)]
  expect join([slot(7, 10), slot(10, 13, "B")]) == [booking(7, 10), booking(10, 13, "B")]
}

test "a slot that's repeated, or lies inside another, adds nothing" {
  expect join([slot(7, 10), slot(7, 10), slot(7, 8), slot(8, 9)]) == [booking(7, 10)]
}

expect join([]) == []

test "the bookings are the unbroken runs of reserved hours" (listed: List<SmallSlot>) {
  slots = listed.map(small => small.slot())
  var expected = List<(Text, Moment, Moment)>()
  for room in ["A", "B"] {
    var start = 0
    for at in 0..15 {
      if holds(slots, room, hour(at)) { continue }
      if start < at { expected.push((room, hour(start), hour(at))) }
      start = at + 1
    }
  }

  expect join(slots).map(joined => (copy joined.room(), joined.start(), joined.end())) == expected
  expect join(slots.reversed()) == join(slots)
}
