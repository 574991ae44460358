// The terms and lemmas behind the claims on `join`.
part of bookings

spec fn are_in_order(bookings: [Booking]) -> Bool {
  every j in 0..bookings.size {
    every i in 0..j {
      bookings[i].room() < bookings[j].room()
        or bookings[i].room() == bookings[j].room() and bookings[i].end() < bookings[j].start()
    }
  }
}

spec fn Slot.sorts_before(self, next: Slot) -> Bool {
  @room < next.room
    or @room == next.room and (@start < next.start or @start == next.start and next.end <= @end)
}

proof fn slots_rise(booking: Booking) {
  claim every j in 0..booking.slots.size {
    every i in 0..j {
      booking.slots[i].start < booking.slots[j].start
        and booking.slots[i].end < booking.slots[j].end
    }
  }
}

// The booking that has the first of an intact booking's slots has all of them, and no others.
proof fn intact_booking_is_found(booking: Booking, slots: [Slot], bookings: [Booking]) {
  require booking.is_intact_in(slots), are_apart(bookings)
  require every slot in slots { is_covered(slot, bookings) }
  require every other in bookings {
    every slot in other.slots { slots.has(slot) }
  }

  claim bookings.has(booking)

  slots_rise(booking)
  prove every slot in booking.slots {
    any other in bookings { other.slots.has(slot) }
  }

  if bookings.first_where(other => other.slots.has(booking.slots[0])) is some(found) {
    slots_rise(found)
    prove every slot in found.slots { booking.slots.has(slot) or not booking.touches(slot) }
    prove found.slots[0] == booking.slots[0]
    same_members_sorted(found.slots, booking.slots, (a, b) => a.start < b.start)
  }
}
