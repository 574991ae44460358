// When an apartment changes hands. There are no keys here, so no event can depend on one.
import time
import ./bookings { Booking, Slot, join }
import ./swedish_time

// The time that a tenancy lasts, up to but not including its end.
pub data Term { start: Moment, end: Moment? }

// Both dates are Swedish and inclusive. No slot starts after the last date that can be written, so
// to end on that one is to have no end.
pub fn Term.from_dates(from: time.Date, until: time.Date?) -> Term {
  Term { start: swedish_time.midnight(from), end: until?.plus_days(1).map(swedish_time.midnight) }
}

pub fn Term.includes(self, moment: Moment) -> Bool {
  @start <= moment and not (@end is some(end) and end <= moment)
}

pub fn Term.overlaps(self, other: Term) -> Bool { @includes(other.start) or other.includes(@start) }

// One apartment's tenancies. All the time outside their terms counts as one more.
pub data Tenancies { terms: List<Term>, are_known: Bool = true }

// A run with no register takes all time for one tenancy.
pub fn Tenancies.unknown() -> Tenancies { Tenancies { terms: [], are_known: false } }

// Returns the tenancy that has this moment, which is none if the apartment is vacant.
pub fn Tenancies.at(self, moment: Moment) -> Term? {
  @terms.first_where(term => term.includes(moment))
}

// A slot belongs to the tenancy in which it starts, and a booking goes with its first slot.
pub fn Tenancies.holder(self, booking: Booking) -> Term? { @at(booking.start()) }

// Whether there's no boundary between the booking's slots.
pub spec fn Tenancies.leave_whole(self, booking: Booking) -> Bool {
  every slot in booking.slots { @at(slot.start) == @holder(booking) }
}

// Whether two bookings have nothing to join, as they don't touch or are different tenancies'.
pub spec fn Tenancies.keep_apart(self, a: Booking, b: Booking) -> Bool {
  a.is_apart_from(b) or @holder(a) != @holder(b) and @leave_whole(a) and @leave_whole(b)
}

pub spec fn Tenancies.keep_all_apart(self, bookings: [Booking]) -> Bool {
  every j in 0..bookings.size {
    every i in 0..j { @keep_apart(bookings[i], bookings[j]) }
  }
}

// Whether the booking is the same tenancy's as the slot, and has all of its time.
pub spec fn is_part_of(slot: Slot, booking: Booking, tenancies: Tenancies) -> Bool {
  booking.covers(slot) and tenancies.holder(booking) == tenancies.at(slot.start)
}

pub spec fn is_booked(slot: Slot, bookings: [Booking], tenancies: Tenancies) -> Bool {
  any booking in bookings { is_part_of(slot, booking, tenancies) }
}

// Whether `slots` has all of the booking's slots, and they're one tenancy's, which has no other
// that touches it.
pub spec fn is_intact(booking: Booking, slots: [Slot], tenancies: Tenancies) -> Bool {
  tenancies.leave_whole(booking)
    and (every slot in booking.slots { slots.has(slot) })
    and every slot in slots {
      if booking.touches(slot) and tenancies.at(slot.start) == tenancies.holder(booking) {
        booking.slots.has(slot)
      }
    }
}

// Joins each tenancy's slots by themselves, into bookings sorted by room and time.
pub fn join_by_tenancy(slots: [Slot], tenancies: Tenancies) -> List<Booking> {
  // No slot is lost or made up, or joined to another tenancy's.
  claim every slot in slots { is_booked(slot, result, tenancies) }
  claim every booking in result {
    tenancies.leave_whole(booking) and every slot in booking.slots { slots.has(slot) }
  }

  // Nothing is left to join.
  claim tenancies.keep_all_apart(result)

  // The same slots make the same booking, whatever the other tenancies have.
  claim every booking: Booking {
    if is_intact(booking, slots, tenancies) { result.has(booking) }
  }

  var bookings = List<Booking>()
  groups = slots.group_by(slot => tenancies.at(slot.start))
  for holder, own in groups {
    invariant every slot in slots {
      _rest.has(tenancies.at(slot.start)) or is_booked(slot, bookings, tenancies)
    }

    invariant every booking in bookings { not _rest.has(tenancies.holder(booking)) }
    invariant every booking in bookings {
      tenancies.leave_whole(booking) and every slot in booking.slots { slots.has(slot) }
    }

    invariant tenancies.keep_all_apart(bookings)
    invariant every booking: Booking {
      if is_intact(booking, slots, tenancies) {
        _rest.has(tenancies.holder(booking)) or bookings.has(booking)
      }
    }

    prove every slot: Slot {
      own.has(slot) == (slots.has(slot) and tenancies.at(slot.start) == holder)
    }

    joined = join(own)

    // These are all this tenancy's, so they're kept apart from the bookings so far.
    prove every booking in joined { own.has(booking.slots[0]) }
    prove every booking in joined { tenancies.holder(booking) == holder }
    prove every booking in joined { tenancies.leave_whole(booking) }
    prove every slot in own { is_booked(slot, joined, tenancies) }
    prove every booking: Booking {
      if is_intact(booking, slots, tenancies) and tenancies.holder(booking) == holder {
        booking.is_intact_in(own)
      }
    }

    bookings += joined
  }

  prove every booking: Booking {
    if is_intact(booking, slots, tenancies) { bookings.has(booking) }
  }

  bookings.sorted_by(booking => (booking.room(), booking.start()))
}
