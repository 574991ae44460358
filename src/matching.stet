// Decides which published event each of today's bookings is. The panel gives no booking numbers,
// so this goes by how alike they are.
import ./bookings { Booking }
import ./events { Event }

// A week, with an hour to spare for the week in which the clocks go back.
const longest_move = 169h

// The reasons to take a changed booking for an earlier event, from the strongest to the weakest.
type Likeness = under_way | overlapping | booked_again | nearby

fn likeness(event: Event, booking: Booking, now: Moment) -> Likeness? {
  claim if event.has_ended(now) { result is none }

  if event.has_ended(now) { return none }

  was = event.booking
  is_same_room = was.room() == booking.room()
  if event.is_canceled {
    is_same_time = was.start() == booking.start() and was.end() == booking.end()
    return if is_same_room and is_same_time { :booked_again } else { none }
  }

  overlaps = is_same_room and was.start() < booking.end() and booking.start() < was.end()
  if event.has_begun(now) {
    return if overlaps and booking.start() <= now { :under_way } else { none }
  }

  if overlaps { return :overlapping }
  if distance(was, booking) <= longest_move { :nearby } else { none }
}

fn distance(a: Booking, b: Booking) -> Duration {
  max(a.start(), b.start()) - min(a.start(), b.start())
}

// The positions of an event and a booking that may be the same. The lowest rank is the likeliest:
// it's their likeness, then how far apart they start, then whether the room differs.
data Candidate { event_at: Size, booking_at: Size, rank: (Int, Duration, Bool) }

// `listed` has an entry for each event: the booking that it now stands for, if any. `added` has the
// bookings that are no earlier event.
pub data Matching { listed: List<Booking?>, added: List<Booking> }

pub fn match_bookings(events: [Event], bookings: [Booking], now: Moment) -> Matching {
  claim result.listed.size == events.size

  // No booking is lost or made up.
  claim every booking in bookings { result.listed.has(booking) or result.added.has(booking) }
  claim every booking in result.added { bookings.has(booking) }
  claim every at, event in events {
    if result.listed[at] is some(booking) { bookings.has(booking) and now < event.booking.end() }
  }

  // A booking that hasn't changed keeps its event.
  claim every at, event in events {
    if not event.is_canceled and now < event.booking.end() and bookings.has(event.booking) {
      result.listed[at] == event.booking
    }
  }

  var listed = events.map(event => still_listed(event, bookings, now))
  changed = bookings.filter(booking => not listed.has(booking))

  var is_taken = List.filled(changed.size, false)
  for pair in ranked_candidates(events, listed, changed, now) {
    if listed[pair.event_at] is none and not is_taken[pair.booking_at] {
      listed[pair.event_at] = changed[pair.booking_at]
      is_taken[pair.booking_at] = true
    }
  }

  added = changed.filter(booking => not listed.has(booking))
  Matching { listed, added }
}

fn still_listed(event: Event, bookings: [Booking], now: Moment) -> Booking? {
  if event.is_canceled or event.has_ended(now) or not bookings.has(event.booking) { return none }
  event.booking
}

// Pairs each event that isn't listed yet with each booking that it's like, the likeliest first.
// Ties stay in the order of the events, and then of the bookings.
fn ranked_candidates(
  events: [Event],
  listed: [Booking?],
  bookings: [Booking],
  now: Moment,
) -> List<Candidate> {
  require listed.size == events.size

  claim every pair in result {
    pair.event_at < events.size and pair.booking_at < bookings.size
  }

  claim every pair in result { now < events[pair.event_at].booking.end() }

  var candidates = List<Candidate>()
  for event_at, event in events {
    if listed[event_at] is not none { continue }
    for booking_at, booking in bookings {
      reason = likeness(event, booking, now) else continue
      was = event.booking
      rank = (Int(reason), distance(was, booking), was.room() != booking.room())
      candidates.push(Candidate { event_at, booking_at, rank })
    }
  }

  candidates.sorted_by(pair => pair.rank)
}
