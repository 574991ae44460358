// Decides which published event each of today's bookings is. The panel gives no booking numbers,
// so this goes by how alike they are.
import ./bookings { Booking }
import ./events { Event, are_joined }
import ./tenancies { Tenancies, is_booked }

// A week, with an hour to spare for the week in which the clocks go back.
const longest_move = 169h

// The reasons to take a changed booking for an earlier event, from the strongest to the weakest.
type Likeness = under_way | overlapping | booked_again | nearby

fn likeness(event: Event, booking: Booking, tenancies: Tenancies, now: Moment) -> Likeness? {
  claim if event.has_ended(now) { result is none }

  reason = try likeness_in_room_and_time(event, booking, now)
  if tenancies.holder(event.booking) == tenancies.holder(booking) { reason } else { none }
}

fn likeness_in_room_and_time(event: Event, booking: Booking, now: Moment) -> Likeness? {
  if event.has_ended(now) { return none }

  was = event.booking
  is_same_room = was.room() == booking.room()
  if event.is_canceled {
    is_same_time = was.start() == booking.start() and was.end() == booking.end()
    return if is_same_room and is_same_time { :booked_again } else { none }
  }

  overlaps = is_same_room and was.start() < booking.end() and booking.start() < was.end()
  if event.has_begun(now) {
    return if overlaps and booking.start() <= was.start() { :under_way } else { none }
  }

  if overlaps { return :overlapping }
  if distance(was, booking) <= longest_move { :nearby } else { none }
}

fn distance(a: Booking, b: Booking) -> Duration {
  max(a.start(), b.start()) - min(a.start(), b.start())
}

// The positions of an event and a booking that may be the same. The lowest rank is the likeliest:
// it's their likeness, then how far apart they start, then whether the room differs.
data Candidate { event_at: Size, booking_at: Size, rank: (Int, Duration, Bool) }

// `listed` has an entry for each event: the booking that it now stands for, if any. `added` has the
// bookings that are no earlier event.
pub data Matching { listed: List<Booking?>, added: List<Booking> }

pub fn match_bookings(
  events: [Event],
  bookings: [Booking],
  tenancies: Tenancies,
  now: Moment,
) -> Matching {
  claim result.listed.size == events.size

  // No booking is lost or made up.
  claim every booking in bookings { result.listed.has(booking) or result.added.has(booking) }
  claim every booking in result.added { bookings.has(booking) }
  claim every at, event in events {
    if result.listed[at] is some(booking) { bookings.has(booking) and now < event.booking.end() }
  }

  // No event gets another tenancy's booking.
  claim every at, event in events {
    if result.listed[at] is some(booking) {
      tenancies.holder(booking) == tenancies.holder(event.booking)
    }
  }

  // A booking that hasn't changed keeps its event.
  claim every at, event in events {
    if not event.is_canceled and now < event.booking.end() and bookings.has(event.booking) {
      result.listed[at] == event.booking
    }
  }

  // No booking gets two events.
  claim every booking in result.added { not result.listed.has(booking) }
  claim if tenancies.keep_all_apart(bookings) { tenancies.keep_all_apart(result.added) }
  claim if tenancies.keep_all_apart(bookings) and are_joined(events, tenancies, now) {
    has_no_repeats(result.listed)
  }

  // An event goes without only if each booking that it's like went to one that's likelier, or as
  // like it and as near.
  claim every at, event in events {
    every booking in bookings {
      if result.listed[at] is none and likeness(event, booking, tenancies, now) is some(reason) {
        is_spoken_for(
          booking,
          Int(reason),
          distance(event.booking, booking),
          events,
          result.listed,
          tenancies,
          now,
        )
      }
    }
  }

  // So an event that's under way follows the booking that has its first slot, unless an earlier
  // one that's under way does.
  claim every at, event in events {
    if event.is_under_way(now) and result.listed[at] is some(booking) {
      booking.has_start_of(event.booking)
    }
  }

  claim every at, event in events {
    if are_joined(events, tenancies, now)
        and event.is_under_way(now)
        and is_booked(event.booking.slots[0], bookings, tenancies)
        and result.listed[at] is none {
      any k, earlier in events {
        earlier.is_current(now)
          and earlier.booking.end() < event.booking.start()
          and result.listed[k] is some(booking)
          and booking.has_start_of(event.booking)
      }
    }
  }

  // And one that's still to come isn't left without while a booking near it is taken for new.
  claim every at, event in events {
    if result.listed[at] is none and not event.is_canceled and not event.has_begun(now) {
      every booking in result.added {
        not booking.is_within_a_week_of(event.booking)
          or tenancies.holder(booking) != tenancies.holder(event.booking)
      }
    }
  }

  var listed = events.map(event => still_listed(event, bookings, now))
  changed = bookings.filter(booking => not listed.has(booking))
  spec unchanged = listed

  var is_taken = List.filled(changed.size, false)
  candidates = ranked_candidates(events, listed, changed, tenancies, now)
  for done, pair in candidates {
    invariant listed.size == events.size and is_taken.size == changed.size
    invariant every at in 0..events.size { unchanged[at] is none or listed[at] == unchanged[at] }
    invariant if tenancies.keep_all_apart(bookings) {
      every k, booking in changed { is_taken[k] or not listed.has(booking) }
    }

    invariant if tenancies.keep_all_apart(bookings) and are_joined(events, tenancies, now) {
      has_no_repeats(listed)
    }

    invariant every k, booking in changed {
      if is_taken[k] {
        any earlier in candidates[..done] {
          earlier.booking_at == k and listed[earlier.event_at] == booking
        }
      }
    }

    invariant every earlier in candidates[..done] {
      listed[earlier.event_at] is not none
        or is_spoken_for(
          changed[earlier.booking_at],
          earlier.rank.0,
          earlier.rank.1,
          events,
          listed,
          tenancies,
          now,
        )
    }

    if listed[pair.event_at] is none and not is_taken[pair.booking_at] {
      listed[pair.event_at] = changed[pair.booking_at]
      is_taken[pair.booking_at] = true
    }
  }

  prove every at, event in events {
    every booking in bookings {
      if listed[at] is none and likeness(event, booking, tenancies, now) is some(reason) {
        is_spoken_for(
          booking,
          Int(reason),
          distance(event.booking, booking),
          events,
          listed,
          tenancies,
          now,
        )
      }
    }
  } by {
    if unchanged.find(booking) is some(holder) {
      prove events[holder].booking == booking and events[holder].is_current(now)
      prove likeness(events[holder], booking, tenancies, now)
        == if events[holder].has_begun(now) { Likeness.under_way } else { Likeness.overlapping }
      prove listed[holder] == booking
    } else if changed.find(booking) is some(k) {
      prove has_pair(candidates, at, k)
    }
  }

  added = changed.filter(booking => not listed.has(booking))
  Matching { listed, added }
}

spec fn has_no_repeats(listed: [Booking?]) -> Bool {
  every j in 0..listed.size {
    every i in 0..j { listed[i] is none or listed[i] != listed[j] }
  }
}

// Whether the booking went to an event for a stronger reason than this rank's, or for the same
// reason and from no farther off.
spec fn is_spoken_for(
  booking: Booking,
  rank: Int,
  farthest: Duration,
  events: [Event],
  listed: [Booking?],
  tenancies: Tenancies,
  now: Moment,
) -> Bool {
  any at, event in events {
    listed.get(at) == some(some(booking))
      and likeness(event, booking, tenancies, now) is some(reason)
      and (Int(reason), distance(event.booking, booking)) <= (rank, farthest)
  }
}

fn still_listed(event: Event, bookings: [Booking], now: Moment) -> Booking? {
  if event.is_canceled or event.has_ended(now) or not bookings.has(event.booking) { return none }
  event.booking
}

// Pairs each event that isn't listed yet with each booking that it's like, the likeliest first.
// Ties stay in the order of the events, and then of the bookings.
fn ranked_candidates(
  events: [Event],
  listed: [Booking?],
  bookings: [Booking],
  tenancies: Tenancies,
  now: Moment,
) -> List<Candidate> {
  require listed.size == events.size

  claim every pair in result {
    pair.event_at < events.size and pair.booking_at < bookings.size
  }

  claim every pair in result { now < events[pair.event_at].booking.end() }
  claim every pair in result {
    likeness(events[pair.event_at], bookings[pair.booking_at], tenancies, now) is some(reason)
      and Int(reason) == pair.rank.0
      and distance(events[pair.event_at].booking, bookings[pair.booking_at]) == pair.rank.1
  }

  claim every j in 0..result.size {
    every i in 0..j {
      (result[i].rank.0, result[i].rank.1) <= (result[j].rank.0, result[j].rank.1)
    }
  }

  claim every event_at, event in events {
    every booking_at, booking in bookings {
      if listed[event_at] is none and likeness(event, booking, tenancies, now) is not none {
        has_pair(result, event_at, booking_at)
      }
    }
  }

  var candidates = List<Candidate>()
  for event_at, event in events {
    if listed[event_at] is not none { continue }
    for booking_at, booking in bookings {
      reason = likeness(event, booking, tenancies, now) else continue
      was = event.booking
      rank = (Int(reason), distance(was, booking), was.room() != booking.room())
      candidates.push(Candidate { event_at, booking_at, rank })
    }
  }

  candidates.sorted_by(pair => pair.rank)
}

spec fn has_pair(candidates: [Candidate], event_at: Int, booking_at: Int) -> Bool {
  any pair in candidates { pair.event_at == event_at and pair.booking_at == booking_at }
}
