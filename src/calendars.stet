// An apartment's calendar, and how today's list changes it.
part calendar_rules, calendar_guarantees

import fnv
import ./bookings { Booking, Slot }
import ./events { Event, are_joined, follows_list, is_next_version }
import ./matching { Matching, match_bookings }
import ./reminders { Reminders }
import ./tenancies { Tenancies, is_booked, is_intact, is_part_of, join_by_tenancy }

// An apartment's number names its file. Letters are capitals, so that no two apartments can share
// a file on a disk that ignores case.
pub type Apartment = Text
  where not it.is_empty() and it.bytes.all(b => b is '0'..='9' | 'A'..='Z' | '-')

// One line of the panel's list.
pub data Reservation { apartment: Apartment, slot: Slot }

// It has every event that was ever published for the apartment, in the order that they first were.
pub data Calendar { apartment: Apartment, events: List<Event> = [] }

// Returns the calendar that follows this one, given the whole building's list.
pub fn Calendar.updated(
  self,
  list: [Reservation],
  tenancies: Tenancies,
  reminders: Reminders,
  now: Moment,
) -> Calendar {
  claim keeps_history(self, result, now)
  claim if @has_distinct_uids() { result.has_distinct_uids() }

  // No event passes to another tenancy.
  claim every at, was in @events {
    tenancies.holder(result.events[at].booking) == tenancies.holder(was.booking)
  }

  // Every slot that a tenancy holds, and that isn't over, is in a confirmed event of its own.
  claim every row in list {
    if row.apartment == @apartment and now < row.slot.end {
      any event in result.events {
        not event.is_canceled and is_part_of(row.slot, event.booking, tenancies)
      }
    }
  }

  // From five minutes before a published slot starts, no list takes it from the calendar.
  claim every was in @events {
    every slot in was.booking.slots {
      if not was.is_canceled and slot.start - now <= 5m {
        any event in result.events { not event.is_canceled and event.booking.covers(slot) }
      }
    }
  }

  // A confirmed event that's still to come has only slots that are held or count as begun.
  claim every event in result.events {
    if not event.is_canceled and now < event.booking.start() {
      every slot in event.booking.slots { @has_begun(slot, now) or is_held(list, @apartment, slot) }
    }
  }

  // A booking that has moved isn't canceled and added anew.
  claim misses_no_move(self, result, tenancies, now)

  // Each confirmed event that isn't over has the reminder that was chosen for its start.
  claim every event in result.events {
    if event.is_current(now) { event.reminder == reminders.at(event.booking.start()) }
  }

  // The reminders have no part in what becomes of the bookings.
  spec own_slots = list.filter(row => row.apartment == @apartment).map(row => row.slot)
  spec to_match = join_by_tenancy(@current_slots(own_slots, now), tenancies)
  claim match_bookings(@events, to_match, tenancies, now) returns _
    and follows_matching(self, match_bookings(@events, to_match, tenancies, now), result, now)

  // The rest hold if this calendar is joined, as an empty one is and each that follows it.
  spec is_joined = are_joined(@events, tenancies, now)
  claim if is_joined { are_joined(result.events, tenancies, now) }

  // An event that has a boundary between its slots is split, unless it's canceled or over.
  claim every event in result.events {
    if is_joined and event.is_current(now) { tenancies.leave_whole(event.booking) }
  }

  // From five minutes before it starts, an event isn't moved, and only a merge can cancel it.
  claim if is_joined { keeps_events_in_place(self, result, now) }

  // A booking that hasn't changed keeps its event just as it was, unless it has a new reminder.
  claim every at, was in @events {
    if is_joined
        and was.is_current(now)
        and is_unchanged(was.booking, list, @apartment, tenancies, now) {
      result.events[at].confirms(was.booking)
        and (result.events[at] == was or was.reminder != reminders.at(was.booking.start()))
    }
  }

  // An event that's under way also loses the later slots that have been given up.
  claim every event in result.events {
    if is_joined and not event.is_canceled {
      every slot in event.booking.slots {
        slot.start <= now or @has_begun(slot, now) or is_held(list, @apartment, slot)
      }
    }
  }

  own = list.filter(row => row.apartment == @apartment).map(row => row.slot)
  slots = @current_slots(own, now)
  bookings = join_by_tenancy(slots, tenancies)
  prove every slot in own { is_held(list, @apartment, slot) }
  prove every row in list { row.apartment != @apartment or own.has(row.slot) }
  prove every row in list {
    if row.apartment == @apartment and now < row.slot.end {
      is_booked(row.slot, bookings, tenancies)
    }
  }

  prove every booking in bookings {
    every slot in booking.slots { @has_begun(slot, now) or is_held(list, @apartment, slot) }
  }

  prove every event in @events {
    if event.is_under_way(now) { is_booked(event.booking.slots[0], bookings, tenancies) }
  }

  prove every was in @events {
    if is_joined
        and was.is_current(now)
        and is_unchanged(was.booking, list, @apartment, tenancies, now) {
      is_intact(was.booking, slots, tenancies)
    }
  }

  @with_bookings(bookings, tenancies, reminders, now)
}

// Returns the slots of the bookings that aren't over. A booking keeps the slots that count as
// begun, so it doesn't seem to vanish, move or shrink when the panel drops them.
fn Calendar.current_slots(self, listed: [Slot], now: Moment) -> List<Slot> {
  claim every slot in listed { slot.end <= now or result.has(slot) }
  claim every event in @events {
    if event.is_current(now) {
      every slot in event.booking.slots { slot.start - now > 5m or result.has(slot) }
    }
  }

  claim every slot in result { listed.has(slot) and now < slot.end or @has_begun(slot, now) }

  current = @events.filter(event => not event.is_canceled and not event.has_ended(now))
  begun = current.flat_map(event => event.begun_slots(now))
  prove every event in current {
    every slot in event.begun_slots(now) { begun.has(slot) }
  }

  begun + listed.filter(slot => now < slot.end)
}

fn Calendar.with_bookings(
  self,
  bookings: [Booking],
  tenancies: Tenancies,
  reminders: Reminders,
  now: Moment,
) -> Calendar {
  claim keeps_history(self, result, now)
  claim if @has_distinct_uids() { result.has_distinct_uids() }
  claim every booking in bookings {
    any event in result.events { event.confirms(booking) }
  }

  claim every event in result.events {
    event.is_canceled or event.booking.start() <= now or bookings.has(event.booking)
  }

  claim every at, was in @events {
    tenancies.holder(result.events[at].booking) == tenancies.holder(was.booking)
  }

  // An event that's still on the list as it was published keeps its booking.
  claim every at, was in @events {
    if not was.is_canceled and bookings.has(was.booking) {
      result.events[at].confirms(was.booking)
        and (result.events[at] == was or was.reminder != reminders.at(was.booking.start()))
    }
  }

  claim misses_no_move(self, result, tenancies, now)
  claim every event in result.events {
    if event.is_current(now) { event.reminder == reminders.at(event.booking.start()) }
  }

  claim match_bookings(@events, bookings, tenancies, now) returns _
    and follows_matching(self, match_bookings(@events, bookings, tenancies, now), result, now)

  spec is_joined = are_joined(@events, tenancies, now)
    and tenancies.keep_all_apart(bookings)
    and every event in @events {
      if event.is_under_way(now) { is_booked(event.booking.slots[0], bookings, tenancies) }
    }

  claim if is_joined { are_joined(result.events, tenancies, now) }
  claim if is_joined { keeps_events_in_place(self, result, now) }
  claim every event in result.events {
    if is_joined and event.is_current(now) { bookings.has(event.booking) }
  }

  matching = match_bookings(@events, bookings, tenancies, now)
  var events =
    List.filled_by(@events.size, at => @events[at].revised(matching.listed[at], reminders, now))
  var uids = Set.of(@events.map(event => event.uid))
  spec revised = events
  prove every at, event in revised {
    if is_joined and event.is_current(now) { matching.listed[at] == event.booking }
  }

  prove if is_joined { are_joined(revised, tenancies, now) }
  for done, booking in matching.added {
    invariant events.size == revised.size + done
    invariant every at in revised.size..events.size {
      events[at].confirms(matching.added[at - revised.size])
        and events[at].reminder == reminders.at(events[at].booking.start())
        and events[at].revision == 0
        and events[at].revised_at == now
    }

    invariant every event in events { uids.has(event.uid) }

    uid = new_uid(@apartment, booking, uids, tenancies, now)
    uids.add(uid)
    events.push(Event { uid, booking, reminder: reminders.at(booking.start()), revised_at: now })
  }

  Calendar { apartment: @apartment, events }
}

// Events are numbered within their own calendar, since a count for the whole building would tell
// of the neighbors' bookings. If the file is deleted the numbers start again, so the time and a
// hash of the booking keep an old UID from going to a different booking.
fn new_uid(
  apartment: Apartment,
  booking: Booking,
  taken: Set<Text>,
  tenancies: Tenancies,
  now: Moment,
) -> Text {
  claim not taken.has(result)

  slots = booking.slots.map(slot => "{slot.room} {slot.start.seconds()} {slot.end.seconds()}")
  hash = fnv.hash_64(slots.join("\n"))

  // With a register they aren't counted at all. Even a count within the tenancy would be shown to
  // the next tenant, if the event passed to them. The number then rises only for a booking that's
  // added twice in one second.
  var number = if tenancies.are_known { 0 } else { taken.size + 1 }
  loop {
    uid = "{apartment}-{number}-{now.seconds()}-{hash.hex(16)}@laundry-calendar"
    if not taken.has(uid) { return uid }
    number += 1
  }
}
