// The terms and the lemma that lead from the claims on `with_bookings` to those on `updated`.
part of calendars

// Whether each of the bookings has a confirmed event, and no other is still to come.
spec fn Calendar.confirms_just(self, bookings: [Booking], now: Moment) -> Bool {
  (every booking in bookings {
    any event in @events { event.confirms(booking) }
  })
    and every event in @events {
      event.is_canceled or event.booking.start() <= now or bookings.has(event.booking)
    }
}

// Whether each event that's still among the bookings as it was published keeps its booking.
spec fn keeps_listed_events(
  before: Calendar,
  bookings: [Booking],
  after: Calendar,
  reminders: Reminders,
) -> Bool {
  after.events.size >= before.events.size and every at, was in before.events {
    if not was.is_canceled and bookings.has(was.booking) {
      is_kept(was, after.events[at], reminders)
    }
  }
}

// Whether the calendar and the bookings are both joined, and the bookings continue each event
// that's under way.
spec fn Calendar.stays_joined_with(
  self,
  bookings: [Booking],
  tenancies: Tenancies,
  now: Moment,
) -> Bool {
  are_joined(@events, tenancies, now)
    and tenancies.keep_all_apart(bookings)
    and every event in @events {
      if event.is_under_way(now) { is_booked(event.booking.slots[0], bookings, tenancies) }
    }
}

// The bookings that `updated` makes have just the slots that are held or count as begun.
proof fn bookings_follow_list(
  calendar: Calendar,
  list: [Reservation],
  own: [Slot],
  slots: [Slot],
  bookings: [Booking],
  tenancies: Tenancies,
  now: Moment,
) {
  require own == list.filter(row => row.apartment == calendar.apartment).map(row => row.slot)
  require slots == calendar.current_slots(own, now), bookings == join_by_tenancy(slots, tenancies)

  claim every row in list {
    if row.apartment == calendar.apartment and now < row.slot.end {
      is_booked(row.slot, bookings, tenancies)
    }
  }

  claim every booking in bookings {
    every slot in booking.slots {
      calendar.has_begun(slot, now) or is_held(list, calendar.apartment, slot)
    }
  }

  claim every event in calendar.events {
    if event.is_under_way(now) { is_booked(event.booking.slots[0], bookings, tenancies) }
  }

  claim every was in calendar.events {
    if are_joined(calendar.events, tenancies, now)
        and was.is_current(now)
        and is_unchanged(was.booking, list, calendar.apartment, tenancies, now) {
      is_intact(was.booking, slots, tenancies)
    }
  }

  prove every slot in own { is_held(list, calendar.apartment, slot) }
  prove every row in list { row.apartment != calendar.apartment or own.has(row.slot) }

  // In a joined calendar, a published slot touches no other event of its tenancy.
  prove every was in calendar.events {
    every slot in slots {
      if are_joined(calendar.events, tenancies, now)
          and was.is_current(now)
          and calendar.has_begun(slot, now)
          and was.booking.touches(slot)
          and tenancies.at(slot.start) == tenancies.holder(was.booking) {
        was.booking.slots.has(slot)
      }
    }
  }
}
