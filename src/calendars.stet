// An apartment's calendar, and how today's list changes it.
import ./bookings { Booking, Slot, join }
import ./events { Event, is_next_version }
import ./matching { match_bookings }

// An apartment's number names its file. Letters are capitals, so that no two apartments can share
// a file on a disk that ignores case.
pub type Apartment = Text
  where not it.is_empty() and it.bytes.all(b => b is '0'..='9' | 'A'..='Z' | '-')

// One line of the panel's list.
pub data Reservation { apartment: Apartment, slot: Slot }

// It has every event that was ever published for the apartment, in the order that they first were.
pub data Calendar { apartment: Apartment, events: List<Event> = [] }

// Whether `after` keeps faith with the residents who already have the events of `before`.
pub spec fn keeps_history(before: Calendar, after: Calendar, now: Moment) -> Bool {
  after.apartment == before.apartment
    and after.events.size >= before.events.size
    and (every at, was in before.events { is_fair_change(was, after.events[at], now) })
    and every at in before.events.size..after.events.size {
      after.events[at].revision == 0 and not after.events[at].is_canceled
    }
}

// An event that's over never changes, and one that has begun is never canceled.
spec fn is_fair_change(before: Event, after: Event, now: Moment) -> Bool {
  is_next_version(before, after)
    and (now < before.booking.end() or after == before)
    and (now < before.booking.start() or before.is_canceled or not after.is_canceled)
}

// Returns the calendar that follows this one, given the whole building's list.
pub fn Calendar.updated(self, list: [Reservation], now: Moment) -> Calendar {
  claim keeps_history(self, result, now)

  // Every slot that the apartment holds, and that isn't over, is in a confirmed event.
  claim every row in list {
    if row.apartment == @apartment and now < row.slot.end {
      any event in result.events { not event.is_canceled and event.booking.covers(row.slot) }
    }
  }

  // A confirmed event that's still to come has only slots that the apartment holds.
  claim every event in result.events {
    if not event.is_canceled and now < event.booking.start() {
      every slot in event.booking.slots {
        any row in list { row.apartment == @apartment and row.slot == slot }
      }
    }
  }

  own = list.filter(row => row.apartment == @apartment).map(row => row.slot)
  bookings = join(@current_slots(own, now))
  prove every booking in bookings {
    if now < booking.start() {
      every slot in booking.slots { own.has(slot) }
    }
  }

  prove every slot in own {
    any row in list { row.apartment == @apartment and row.slot == slot }
  }

  @with_bookings(bookings, now)
}

// An apartment's calendar is the same whatever the list says about the other apartments.
pub proof fn neighbors_make_no_difference(
  calendar: Calendar,
  list: [Reservation],
  other_list: [Reservation],
  now: Moment,
) {
  require list.filter(row => row.apartment == calendar.apartment)
    == other_list.filter(row => row.apartment == calendar.apartment)

  claim if calendar.updated(list, now) returns one {
    if calendar.updated(other_list, now) returns other { one == other }
  }
}

// Returns the slots of the bookings that aren't over. A booking that's under way keeps the slots
// that have begun, so it doesn't seem to move or shrink when the panel drops them.
fn Calendar.current_slots(self, listed: [Slot], now: Moment) -> List<Slot> {
  claim every slot in result { slot.start <= now or listed.has(slot) }

  begun = @events
    .filter(event => not event.is_canceled and not event.has_ended(now))
    .flat_map(event => event.booking.slots.filter(slot => slot.start <= now))
  begun + listed.filter(slot => now < slot.end)
}

fn Calendar.with_bookings(self, bookings: [Booking], now: Moment) -> Calendar {
  claim keeps_history(self, result, now)
  claim every booking in bookings {
    any event in result.events { event.confirms(booking) }
  }

  claim every event in result.events {
    event.is_canceled or event.has_begun(now) or bookings.has(event.booking)
  }

  // An event that's still on the list as it was published isn't touched.
  claim every at, was in @events {
    if not was.is_canceled and bookings.has(was.booking) { result.events[at] == was }
  }

  matching = match_bookings(@events, bookings, now)
  var events = List.filled_by(@events.size, at => @events[at].revised(matching.listed[at], now))
  for booking in matching.added {
    events.push(Event { uid: new_uid(@apartment, events.size + 1, now), booking, revised_at: now })
  }

  Calendar { apartment: @apartment, events }
}

// Events are numbered within their own calendar, since a count for the whole building would tell
// of the neighbors' bookings. The time keeps a UID from being used again if the file is deleted.
fn new_uid(apartment: Apartment, number: Int, now: Moment) -> Text {
  "{apartment}-{number}-{now.seconds()}@laundry-calendar"
}
