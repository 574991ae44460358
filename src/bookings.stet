// The slots that the panel lists, and the bookings that they add up to.
part proofs/bookings

// A room's name ends up in calendars and on the terminal, so it can't have control characters.
pub type Room = Text where not it.is_empty() and it.char_list().all(c => not c.is_unsafe_to_print())

// A stretch of time that an apartment has reserved in one room.
pub data Slot { room: Room, start: Moment, end: Moment } where start < end

// Whether `next` lengthens a booking that ends with this slot, without a gap.
pub fn Slot.leads_to(self, next: Slot) -> Bool {
  @room == next.room and @start < next.start <= @end < next.end
}

fn Slot.contains(self, other: Slot) -> Bool {
  @room == other.room and @start <= other.start and other.end <= @end
}

// Slots that follow one another in one room, which a calendar shows as one event. It remembers
// its slots, since the panel drops them from its list one at a time.
pub type Booking { pub readonly slots: List<Slot> } where slots.size > 0
  claim every i in 1..@slots.size { @slots[i - 1].leads_to(@slots[i]) }
  // It has no gap, and is in one room.
  claim every i in 1..@slots.size { @slots[i].start <= @slots[i - 1].end }
  claim every slot in @slots { slot.room == @slots[0].room }
  claim every slot in @slots { @slots[0].start <= slot.start }
  claim every slot in @slots { slot.end <= @slots[@slots.size - 1].end }

// Returns none unless each slot leads to the next.
pub fn Booking.from_slots(slots: [Slot]) -> Booking? {
  claim if result is some(booking) { booking.slots == slots }
  claim (result is not none)
    == (slots.size > 0 and every i in 1..slots.size { slots[i - 1].leads_to(slots[i]) })

  var booking = Booking { slots: [try slots.first()] }
  for slot in slots[1..] {
    if not booking.last_slot().leads_to(slot) { return none }
    booking.slots.push(slot)
  }

  booking
}

// The other claims speak of a booking's room, start and end, so a slip in those would change them.
pub proof fn spans_its_slots(booking: Booking) {
  claim every slot in booking.slots {
    slot.room == booking.room() and booking.start() <= slot.start and slot.end <= booking.end()
  }

  claim any slot in booking.slots { slot.start == booking.start() }
  claim any slot in booking.slots { slot.end == booking.end() }
}

pub fn Booking.room(self) -> Str { @slots[0].room }
pub fn Booking.start(self) -> Moment { @slots[0].start }
pub fn Booking.end(self) -> Moment { @last_slot().end }
fn Booking.last_slot(self) -> read Slot { @slots[@slots.size - 1] }

pub fn Booking.cut_to_first_slot(self) -> Booking { Booking { slots: [@slots[0]] } }

// Whether all of this slot's time is part of the booking.
pub spec fn Booking.covers(self, slot: Slot) -> Bool {
  any own in @slots {
    own.room == slot.room and own.start <= slot.start and slot.end <= own.end
  }
}

pub spec fn is_covered(slot: Slot, bookings: [Booking]) -> Bool {
  any booking in bookings { booking.covers(slot) }
}

// Whether it has the other's room at the time that the other starts.
pub spec fn Booking.has_start_of(self, other: Booking) -> Bool {
  @room() == other.room() and @start() <= other.start() < @end()
}

// Whether two bookings are in different rooms, or have a gap between them.
pub spec fn Booking.is_apart_from(self, other: Booking) -> Bool {
  @room() != other.room() or @end() < other.start() or other.end() < @start()
}

pub spec fn are_apart(bookings: [Booking]) -> Bool {
  every j in 0..bookings.size {
    every i in 0..j { bookings[i].is_apart_from(bookings[j]) }
  }
}

// The week has an hour to spare, for when the clocks go back.
pub spec fn Booking.is_within_a_week_of(self, other: Booking) -> Bool {
  @start() - other.start() <= 169h and other.start() - @start() <= 169h
}

// Whether this slot overlaps the booking, or is back to back with it.
pub spec fn Booking.touches(self, slot: Slot) -> Bool {
  slot.room == @room() and @start() <= slot.end and slot.start <= @end()
}

// Whether `slots` has all of the booking's slots, and no other that touches it.
pub spec fn Booking.is_intact_in(self, slots: [Slot]) -> Bool {
  (every slot in @slots { slots.has(slot) })
    and every slot in slots { @slots.has(slot) or not @touches(slot) }
}

// Joins one apartment's slots, which may come in any order, into bookings sorted by room and time.
pub fn join(slots: [Slot]) -> List<Booking> {
  // No slot is lost or made up.
  claim every slot in slots { is_covered(slot, result) }

  claim every booking in result {
    every slot in booking.slots { slots.has(slot) }
  }

  // Nothing is left to join, and no time is in two bookings.
  claim are_apart(result)

  // The same slots make the same booking, whatever else comes and goes.
  claim every booking: Booking {
    if booking.is_intact_in(slots) { result.has(booking) }
  }

  var bookings = List<Booking>()

  // Of the slots that start together the longest comes first, so that it contains the others.
  in_order = slots.sorted_by(slot => (slot.room[..], slot.start, -slot.end.micros()))
  for at, slot in in_order {
    // The slots come in order, so only the last booking can touch the next one.
    invariant are_in_order(bookings)
    invariant if bookings.last() is some(booking) { in_order[..at].has(booking.last_slot()) }

    add_slot(edit bookings, slot)
  }

  prove every booking: Booking {
    if booking.is_intact_in(slots) { bookings.has(booking) }
  } by {
    intact_booking_is_found(booking, slots, bookings)
  }

  bookings
}

fn add_slot(edit bookings: List<Booking>, slot: Slot) {
  proved require are_in_order(bookings)
  proved require if bookings.last() is some(booking) { booking.last_slot().sorts_before(slot) }

  claim are_in_order(bookings)
  claim bookings.size > 0
  claim bookings == old bookings or bookings[bookings.size - 1].last_slot() == slot
  claim is_covered(slot, bookings)
  claim every other: Slot {
    if is_covered(other, old bookings) { is_covered(other, bookings) }
  }

  if edit bookings.last() is some(booking) {
    last = booking.last_slot()
    if last.contains(slot) { return }
    if last.leads_to(slot) { return booking.slots.push(slot) }
  }

  bookings.push(Booking { slots: [slot] })
}
