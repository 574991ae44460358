// Values for the tests to share. A time is a number of hours after 2027-01-06 00:00 UTC.
import ./bookings { Booking, Room, Slot }
import ./events { Event }
import ./reminders { Choice, Reminder, Reminders }
import ./tenancies { Tenancies, Term }

pub fn hour(hours: Int) -> Moment { Moment.from_seconds(1_799_193_600 + hours * 3600) }

pub fn slot(start: Int, end: Int, room: Room = "A") -> Slot {
  Slot { room, start: hour(start), end: hour(end) }
}

pub fn joined(slots: [Slot]) -> Booking {
  Booking.from_slots(slots) else panic("the slots are back to back")
}

// A booking of a single slot.
pub fn booking(start: Int, end: Int, room: Room = "A") -> Booking {
  joined([slot(start, end, room)])
}

// An event of a single slot, as it was first published at hour 0.
pub fn event(start: Int, end: Int, room: Room = "A") -> Event {
  Event { uid: "{room}-{start}", booking: booking(start, end, room), revised_at: hour(0) }
}

// Generated slots have few rooms and hours to choose from, so that they often touch or overlap.
pub type SmallHour = Int where 0 <= it <= 11
pub type SmallLength = Int where 1 <= it <= 3
pub data SmallSlot { is_in_b: Bool, start: SmallHour, length: SmallLength }

pub fn SmallSlot.slot(self) -> Slot {
  slot(@start, @start + @length, if @is_in_b { "B" } else { "A" })
}

// Counts the start and the length in minutes, and not in hours.
pub fn SmallSlot.slot_in_minutes(self) -> Slot {
  start = hour(0) + 1m * @start
  Slot { room: @slot().room, start, end: start + 1m * @length }
}

// Whether one of the slots has the room at `time`.
pub fn holds(slots: [Slot], room: Str, time: Moment) -> Bool {
  slots.any(slot => slot.room == room and slot.start <= time < slot.end)
}

// Returns a different feed's key for each number.
pub fn key(number: Int) -> Text { "secret{number.zero_pad(26)}" }

// The tenancies of an apartment that's let for these hours, and is otherwise vacant.
pub fn let_for(hours: [(Int, Int)]) -> Tenancies {
  Tenancies { terms: hours.map(((start, end)) => Term { start: hour(start), end: hour(end) }) }
}

// The reminders of tenants who stay for these hours.
pub fn chosen(stays: [(Int, Int, Reminder)]) -> Reminders {
  Reminders {
    choices: stays.map(((start, end, reminder)) => Choice {
      term: Term { start: hour(start), end: hour(end) },
      reminder,
    }),
  }
}
