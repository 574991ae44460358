// The terms in which the claims say how one calendar may follow another.
part of calendars

pub spec fn Calendar.has_distinct_uids(self) -> Bool { @events.all_distinct(event => event.uid) }

// Whether it was last changed at a time that's still to come.
pub spec fn Calendar.is_ahead_of(self, now: Moment) -> Bool {
  any event in @events { now < event.revised_at }
}

// Whether `after` keeps faith with the residents who already have the events of `before`.
pub spec fn keeps_history(before: Calendar, after: Calendar, now: Moment) -> Bool {
  after.apartment == before.apartment
    and after.events.size >= before.events.size
    and (every at, was in before.events { is_fair_change(was, after.events[at], now) })
    and every at in before.events.size..after.events.size {
      after.events[at].revision == 0
        and not after.events[at].is_canceled
        and after.events[at].revised_at == now
    }
}

// A change is dated now. An event that's over or stays canceled never changes, and one that has
// begun by the clock is never canceled.
spec fn is_fair_change(before: Event, after: Event, now: Moment) -> Bool {
  is_next_version(before, after)
    and (after == before or after.revised_at == now)
    and (now < before.booking.end() or after == before)
    and (not before.is_canceled or not after.is_canceled or after == before)
    and (now < before.booking.start() or before.is_canceled or not after.is_canceled)
}

spec fn is_held(list: [Reservation], apartment: Apartment, slot: Slot) -> Bool {
  any row in list { row.apartment == apartment and row.slot == slot }
}

// Whether the slot counts as begun: it's in a confirmed event, and starts within five minutes.
spec fn Calendar.has_begun(self, slot: Slot, now: Moment) -> Bool {
  slot.start - now <= 5m
    and any event in @events { event.is_current(now) and event.booking.slots.has(slot) }
}

// Whether no event has passed to another tenancy.
spec fn keeps_tenancies(before: Calendar, after: Calendar, tenancies: Tenancies) -> Bool {
  after.events.size >= before.events.size and every at, was in before.events {
    tenancies.holder(after.events[at].booking) == tenancies.holder(was.booking)
  }
}

// Whether every slot that a tenancy holds, and that isn't over, is in a confirmed event of its own.
spec fn Calendar.shows_held_slots(
  self,
  list: [Reservation],
  tenancies: Tenancies,
  now: Moment,
) -> Bool {
  every row in list {
    if row.apartment == @apartment and now < row.slot.end {
      any event in @events {
        not event.is_canceled and is_part_of(row.slot, event.booking, tenancies)
      }
    }
  }
}

// Whether each published slot stays in the calendar, from five minutes before it starts.
spec fn keeps_begun_slots(before: Calendar, after: Calendar, now: Moment) -> Bool {
  every was in before.events {
    every slot in was.booking.slots {
      if not was.is_canceled and slot.start - now <= 5m {
        any event in after.events { not event.is_canceled and event.booking.covers(slot) }
      }
    }
  }
}

// Whether each confirmed event that's still to come has only slots that are held or count as begun.
spec fn drops_given_up_bookings(
  before: Calendar,
  list: [Reservation],
  after: Calendar,
  now: Moment,
) -> Bool {
  every event in after.events {
    if not event.is_canceled and now < event.booking.start() {
      every slot in event.booking.slots {
        before.has_begun(slot, now) or is_held(list, before.apartment, slot)
      }
    }
  }
}

// Whether even an event that's under way has lost the later slots that have been given up.
spec fn drops_given_up_slots(
  before: Calendar,
  list: [Reservation],
  after: Calendar,
  now: Moment,
) -> Bool {
  every event in after.events {
    if not event.is_canceled {
      every slot in event.booking.slots {
        slot.start <= now or before.has_begun(slot, now) or is_held(list, before.apartment, slot)
      }
    }
  }
}

// Whether each confirmed event that isn't over has the reminder that was chosen for its start.
spec fn Calendar.has_chosen_reminders(self, reminders: Reminders, now: Moment) -> Bool {
  every event in @events {
    if event.is_current(now) { event.reminder == reminders.at(event.booking.start()) }
  }
}

// Whether no event has a boundary between its slots, unless it's canceled or over.
spec fn Calendar.is_split_by(self, tenancies: Tenancies, now: Moment) -> Bool {
  every event in @events {
    if event.is_current(now) { tenancies.leave_whole(event.booking) }
  }
}

// Whether each booking that hasn't changed keeps its event.
spec fn keeps_unchanged_events(
  before: Calendar,
  list: [Reservation],
  after: Calendar,
  tenancies: Tenancies,
  reminders: Reminders,
  now: Moment,
) -> Bool {
  after.events.size >= before.events.size and every at, was in before.events {
    if was.is_current(now) and is_unchanged(was.booking, list, before.apartment, tenancies, now) {
      is_kept(was, after.events[at], reminders)
    }
  }
}

// Whether the event is just as it was, unless it has a new reminder.
spec fn is_kept(before: Event, after: Event, reminders: Reminders) -> Bool {
  after.confirms(before.booking)
    and (after == before or before.reminder != reminders.at(before.booking.start()))
}

// Whether the apartment still holds each of the booking's slots that's more than five minutes off,
// and they're all one tenancy's, which has gained none that touches it.
spec fn is_unchanged(
  booking: Booking,
  list: [Reservation],
  apartment: Apartment,
  tenancies: Tenancies,
  now: Moment,
) -> Bool {
  (every slot in booking.slots { slot.start - now <= 5m or is_held(list, apartment, slot) })
    and tenancies.leave_whole(booking)
    and every row in list {
      if row.apartment == apartment and now < row.slot.end and booking.touches(row.slot) {
        booking.slots.has(row.slot) or tenancies.at(row.slot.start) != tenancies.holder(booking)
      }
    }
}

// Whether no event that could still move was canceled while its tenancy got a new one within a
// week of it.
spec fn misses_no_move(
  before: Calendar,
  after: Calendar,
  tenancies: Tenancies,
  now: Moment,
) -> Bool {
  every at, was in before.events {
    could_move = not was.is_canceled and was.booking.start() - now > 5m
    if could_move and after.events.get(at) is some(event) and event.is_canceled {
      every added_at in before.events.size..after.events.size {
        added = after.events[added_at].booking
        not added.is_within_a_week_of(was.booking)
          or tenancies.holder(added) != tenancies.holder(was.booking)
      }
    }
  }
}

// Whether each event that's under way stays where it is, or else is merged into an earlier one.
spec fn keeps_events_in_place(before: Calendar, after: Calendar, now: Moment) -> Bool {
  every at, was in before.events {
    if was.is_under_way(now) and after.events.get(at) is some(event) {
      event.booking.has_start_of(was.booking)
        and if event.is_canceled {
          any k, earlier in before.events {
            earlier.is_current(now)
              and earlier.booking.end() < was.booking.start()
              and after.events.get(k) is some(merged)
              and not merged.is_canceled
              and merged.booking.has_start_of(was.booking)
          }
        }
    }
  }
}

// Whether the matching alone has decided which bookings `after` has, and which are canceled.
spec fn follows_matching(
  before: Calendar,
  matching: Matching,
  after: Calendar,
  now: Moment,
) -> Bool {
  matching.listed.size == before.events.size
    and after.events.size == before.events.size + matching.added.size
    and every at, event in after.events {
      if at < before.events.size {
        follows_list(before.events[at], matching.listed[at], event, now)
      } else {
        event.confirms(matching.added[at - before.events.size])
      }
    }
}
