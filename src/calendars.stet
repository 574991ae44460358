// An apartment's calendar, and how today's list changes it.
import ./bookings { Booking, Slot, join }
import ./events { Event }
import ./matching { match_bookings }

// An apartment's number names its file. Letters are capitals, so that no two apartments can share
// a file on a disk that ignores case.
pub type Apartment = Text
  where not it.is_empty() and it.bytes.all(b => b is '0'..='9' | 'A'..='Z' | '-')

// One line of the panel's list.
pub data Reservation { apartment: Apartment, slot: Slot }

// It has every event that was ever published for the apartment, in the order that they first were.
pub data Calendar { apartment: Apartment, events: List<Event> = [] }

// Returns the calendar that follows this one, given the whole building's list.
pub fn Calendar.updated(self, list: [Reservation], now: Moment) -> Calendar {
  own = list.filter(row => row.apartment == @apartment).map(row => row.slot)
  @with_bookings(join(@current_slots(own, now)), now)
}

// Returns the slots of the bookings that aren't over. A booking that's under way keeps the slots
// that have begun, so it doesn't seem to move or shrink when the panel drops them.
fn Calendar.current_slots(self, listed: [Slot], now: Moment) -> List<Slot> {
  begun = @events
    .filter(event => not event.is_canceled and not event.has_ended(now))
    .flat_map(event => event.booking.slots.filter(slot => slot.start <= now))
  begun + listed.filter(slot => now < slot.end)
}

fn Calendar.with_bookings(self, bookings: [Booking], now: Moment) -> Calendar {
  matching = match_bookings(@events, bookings, now)
  var events = List.filled_by(@events.size, at => @events[at].revised(matching.listed[at], now))
  for booking in matching.added {
    events.push(Event { uid: new_uid(@apartment, events.size + 1, now), booking, revised_at: now })
  }

  Calendar { apartment: @apartment, events }
}

// Events are numbered within their own calendar, since a count for the whole building would tell
// of the neighbors' bookings. The time keeps a UID from being used again if the file is deleted.
fn new_uid(apartment: Apartment, number: Int, now: Moment) -> Text {
  "{apartment}-{number}-{now.seconds()}@laundry-calendar"
}
