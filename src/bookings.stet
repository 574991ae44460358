// The slots that the panel lists, and the bookings that they add up to.

// A room's name ends up in calendars and on the terminal, so it can't have control characters.
pub type Room = Text where not it.is_empty() and it.char_list().all(c => not c.is_unsafe_to_print())

// A stretch of time that an apartment has reserved in one room.
pub data Slot { room: Room, start: Moment, end: Moment } where start < end

// Whether `next` lengthens a booking that ends with this slot, without a gap.
pub fn Slot.leads_to(self, next: Slot) -> Bool {
  @room == next.room and @start < next.start <= @end < next.end
}

fn Slot.contains(self, other: Slot) -> Bool {
  @room == other.room and @start <= other.start and other.end <= @end
}

// Slots that follow one another in one room, which a calendar shows as one event. It remembers
// its slots, since the panel drops them from its list one at a time.
pub data Booking { slots: List<Slot> } where is_unbroken(slots)

fn is_unbroken(slots: [Slot]) -> Bool {
  slots.size > 0 and every i in 1..slots.size { slots[i - 1].leads_to(slots[i]) }
}

pub fn Booking.from_slots(slots: [Slot]) -> Booking? {
  if is_unbroken(slots) { Booking { slots } } else { none }
}

pub fn Booking.room(self) -> Str { @slots[0].room }
pub fn Booking.start(self) -> Moment { @slots[0].start }
pub fn Booking.end(self) -> Moment { @slots[@slots.size - 1].end }

// Joins one apartment's slots, which may come in any order, into bookings sorted by room and time.
pub fn join(slots: [Slot]) -> List<Booking> {
  var bookings = List<Booking>()

  // Of the slots that start together the longest comes first, so that it contains the others.
  for slot in slots.sorted_by(slot => (slot.room[..], slot.start, -slot.end.micros())) {
    add_slot(edit bookings, slot)
  }

  bookings
}

fn add_slot(edit bookings: List<Booking>, slot: Slot) {
  if edit bookings.last() is some(booking) {
    last = booking.slots[booking.slots.size - 1]
    if last.contains(slot) { return }
    if last.leads_to(slot) { return booking.slots.push(slot) }
  }

  bookings.push(Booking { slots: [slot] })
}
