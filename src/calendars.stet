// An apartment's calendar, and how today's list changes it.
part calendar_rules, calendar_guarantees, proofs/calendars

import fnv
import ./bookings { Booking, Slot }
import ./events { Event, are_joined, follows_list, is_next_version }
import ./matching { Matching, match_bookings }
import ./reminders { Reminders }
import ./tenancies { Tenancies, is_booked, is_intact, is_part_of, join_by_tenancy }

// An apartment's number names its file. Letters are capitals, so that no two apartments can share
// a file on a disk that ignores case.
pub type Apartment = Text
  where not it.is_empty() and it.bytes.all(b => b is '0'..='9' | 'A'..='Z' | '-')

// One line of the panel's list.
pub data Reservation { apartment: Apartment, slot: Slot }

// It has every event that was ever published for the apartment, in the order that they first were.
pub data Calendar { apartment: Apartment, events: List<Event> = [] }

// Returns the calendar that follows this one, given the whole building's list.
pub fn Calendar.updated(
  self,
  list: [Reservation],
  tenancies: Tenancies,
  reminders: Reminders,
  now: Moment,
) -> Calendar {
  claim keeps_history(self, result, now)
  claim if @has_distinct_uids() { result.has_distinct_uids() }
  claim keeps_tenancies(self, result, tenancies)
  claim result.shows_held_slots(list, tenancies, now)
  claim keeps_begun_slots(self, result, now)
  claim drops_given_up_bookings(self, list, result, now)
  claim misses_no_move(self, result, tenancies, now)
  claim result.has_chosen_reminders(reminders, now)

  // The reminders have no part in what becomes of the bookings.
  spec own_slots = list.filter(row => row.apartment == @apartment).map(row => row.slot)
  spec to_match = join_by_tenancy(@current_slots(own_slots, now), tenancies)
  claim match_bookings(@events, to_match, tenancies, now) returns _
    and follows_matching(self, match_bookings(@events, to_match, tenancies, now), result, now)

  // The rest hold if this calendar is joined, as an empty one is and each that follows it.
  spec is_joined = are_joined(@events, tenancies, now)
  claim if is_joined { are_joined(result.events, tenancies, now) }
  claim if is_joined { result.is_split_by(tenancies, now) }
  claim if is_joined { keeps_events_in_place(self, result, now) }
  claim if is_joined {
    keeps_unchanged_events(self, list, result, tenancies, reminders, now)
  }

  claim if is_joined { drops_given_up_slots(self, list, result, now) }

  own = list.filter(row => row.apartment == @apartment).map(row => row.slot)
  slots = @current_slots(own, now)
  bookings = join_by_tenancy(slots, tenancies)
  proof bookings_follow_list(self, list, own, slots, bookings, tenancies, now)
  @with_bookings(bookings, tenancies, reminders, now)
}

// Returns the slots of the bookings that aren't over. A booking keeps the slots that count as
// begun, so it doesn't seem to vanish, move or shrink when the panel drops them.
fn Calendar.current_slots(self, listed: [Slot], now: Moment) -> List<Slot> {
  claim every slot in listed { slot.end <= now or result.has(slot) }
  claim every event in @events {
    if event.is_current(now) {
      every slot in event.booking.slots { slot.start - now > 5m or result.has(slot) }
    }
  }

  claim every slot in result { listed.has(slot) and now < slot.end or @has_begun(slot, now) }

  current = @events.filter(event => not event.is_canceled and not event.has_ended(now))
  begun = current.flat_map(event => event.begun_slots(now))
  prove every event in current {
    every slot in event.begun_slots(now) { begun.has(slot) }
  }

  begun + listed.filter(slot => now < slot.end)
}

// Gives each of today's bookings an event. The claims on `updated` are the rules, and speak of the
// list. These speak of bookings, and are the step without which the prover can't reach those. A
// rule that mentions neither is the same in both places.
fn Calendar.with_bookings(
  self,
  bookings: [Booking],
  tenancies: Tenancies,
  reminders: Reminders,
  now: Moment,
) -> Calendar {
  claim keeps_history(self, result, now)
  claim if @has_distinct_uids() { result.has_distinct_uids() }
  claim keeps_tenancies(self, result, tenancies)
  claim result.confirms_just(bookings, now)
  claim keeps_listed_events(self, bookings, result, reminders)
  claim misses_no_move(self, result, tenancies, now)
  claim result.has_chosen_reminders(reminders, now)
  claim match_bookings(@events, bookings, tenancies, now) returns _
    and follows_matching(self, match_bookings(@events, bookings, tenancies, now), result, now)

  spec can_stay_joined = @stays_joined_with(bookings, tenancies, now)
  claim if can_stay_joined { are_joined(result.events, tenancies, now) }
  claim if can_stay_joined { keeps_events_in_place(self, result, now) }
  claim every event in result.events {
    if can_stay_joined and event.is_current(now) { bookings.has(event.booking) }
  }

  matching = match_bookings(@events, bookings, tenancies, now)
  var events =
    List.filled_by(@events.size, at => @events[at].revised(matching.listed[at], reminders, now))
  var uids = Set.of(@events.map(event => event.uid))
  spec revised = events
  prove every at, event in revised {
    if can_stay_joined and event.is_current(now) { matching.listed[at] == event.booking }
  }

  prove if can_stay_joined { are_joined(revised, tenancies, now) }
  for done, booking in matching.added {
    invariant events.size == revised.size + done
    invariant every at in revised.size..events.size {
      events[at].confirms(matching.added[at - revised.size])
        and events[at].reminder == reminders.at(events[at].booking.start())
        and events[at].revision == 0
        and events[at].revised_at == now
    }

    invariant every event in events { uids.has(event.uid) }

    uid = new_uid(@apartment, booking, uids, tenancies, now)
    uids.add(uid)
    events.push(Event { uid, booking, reminder: reminders.at(booking.start()), revised_at: now })
  }

  Calendar { apartment: @apartment, events }
}

// Events are numbered within their own calendar, since a count for the whole building would tell
// of the neighbors' bookings. If the file is deleted the numbers start again, so the time and a
// hash of the booking keep an old UID from going to a different booking.
fn new_uid(
  apartment: Apartment,
  booking: Booking,
  taken: Set<Text>,
  tenancies: Tenancies,
  now: Moment,
) -> Text {
  claim not taken.has(result)

  slots = booking.slots.map(slot => "{slot.room} {slot.start.seconds()} {slot.end.seconds()}")
  hash = fnv.hash_64(slots.join("\n"))

  // With a register they aren't counted at all. Even a count within the tenancy would be shown to
  // the next tenant, if the event passed to them. The number then rises only for a booking that's
  // added twice in one second.
  var number = if tenancies.are_known { 0 } else { taken.size + 1 }
  loop {
    uid = "{apartment}-{number}-{now.seconds()}-{hash.hex(16)}@laundry-calendar"
    if not taken.has(uid) { return uid }
    number += 1
  }
}
