// A booking as it's published, and the ways in which it may change afterward.
import ./bookings { Booking, Slot }
import ./reminders { Reminder, Reminders, usual_reminder }
import ./tenancies { Tenancies }

pub data Event {
  uid: Text,
  booking: Booking,
  is_canceled: Bool = false,
  reminder: Reminder = usual_reminder,
  revision: Int = 0,
  revised_at: Moment,
} where not is_canceled or reminder is :off

// A panel may drop a slot as soon as it begins by the panel's own clock, which may be this fast.
const panel_lead = 5m

// Whether a published slot that starts then may have left the list without being given up.
fn counts_as_begun(start: Moment, now: Moment) -> Bool { start - now <= panel_lead }

pub fn Event.has_begun(self, now: Moment) -> Bool { counts_as_begun(@booking.start(), now) }
pub fn Event.has_ended(self, now: Moment) -> Bool { @booking.end() <= now }

pub fn Event.begun_slots(self, now: Moment) -> List<Slot> {
  @booking.slots.filter(slot => counts_as_begun(slot.start, now))
}

// Whether residents have this booking in their calendars, and are reminded of it.
pub fn Event.confirms(self, booking: Booking) -> Bool { not @is_canceled and @booking == booking }

// Whether it's confirmed, and is under way or still to come.
pub spec fn Event.is_current(self, now: Moment) -> Bool {
  not @is_canceled and now < @booking.end()
}

// Whether it's confirmed and isn't over, and has started or will within five minutes.
pub spec fn Event.is_under_way(self, now: Moment) -> Bool {
  @is_current(now) and @booking.start() - now <= 5m
}

// Whether no two current events of one tenancy overlap or are back to back in one room. Then no
// tenant is shown a time twice, or a booking in parts.
pub spec fn are_joined(events: [Event], tenancies: Tenancies, now: Moment) -> Bool {
  every j in 0..events.size {
    every i in 0..j {
      if events[i].is_current(now) and events[j].is_current(now) {
        tenancies.keep_apart(events[i].booking, events[j].booking)
      }
    }
  }
}

// Whether `after` is a fair next version of an event. It's the same event, and either nothing in
// it differs, or its booking, its status or its reminder does and its revision is one higher.
pub spec fn is_next_version(before: Event, after: Event) -> Bool {
  after.uid == before.uid
    and if after.booking == before.booking
        and after.is_canceled == before.is_canceled
        and after.reminder == before.reminder {
          after == before
        } else {
          after.revision == before.revision + 1
        }
}

// Whether `after` has the booking and the status that `before` gets if `listed` stands for it.
pub spec fn follows_list(before: Event, listed: Booking?, after: Event, now: Moment) -> Bool {
  if listed is some(booking) { return after.confirms(booking) }

  after.is_canceled == (before.is_canceled or now < before.booking.start())
    and after.booking.slots
      == if before.is_current(now) and not after.is_canceled {
        before.booking.slots[..1]
      } else {
        before.booking.slots
      }
}

// Returns the event as it is now that `listed` stands for it on the list, or nothing does.
pub fn Event.revised(self, listed: Booking?, reminders: Reminders, now: Moment) -> Event {
  claim is_next_version(self, result)
  claim follows_list(self, listed, result, now)
  claim if result.is_current(now) { result.reminder == reminders.at(result.booking.start()) }
  claim if @is_canceled and result.is_canceled { result == self }

  if listed is none and (@is_canceled or @has_ended(now)) { return self }

  // An event that counts as begun keeps its first slot, so nothing stands for it only if an earlier
  // event has taken it in, and then it shouldn't be shown as well. But if it has begun by the clock
  // it can't be canceled, so it's left with as little as it can have.
  is_canceled = listed is none and now < @booking.start()
  booking = listed else if is_canceled { @booking } else { @booking.cut_to_first_slot() }
  reminder = if is_canceled { Reminder.off } else { reminders.at(booking.start()) }
  if booking == @booking and is_canceled == @is_canceled and reminder == @reminder { return self }

  Event { uid: @uid, booking, is_canceled, reminder, revision: @revision + 1, revised_at: now }
}
