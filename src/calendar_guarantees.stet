// What follows from the claims on `Calendar.updated`, for two runs or a clock that's set back.
part of calendars

// An apartment's calendar is the same whatever the list says about the other apartments.
pub proof fn neighbors_make_no_difference(
  calendar: Calendar,
  list: [Reservation],
  other_list: [Reservation],
  tenancies: Tenancies,
  reminders: Reminders,
  now: Moment,
) {
  require list.filter(row => row.apartment == calendar.apartment)
    == other_list.filter(row => row.apartment == calendar.apartment)

  claim if calendar.updated(list, tenancies, reminders, now) returns one {
    if calendar.updated(other_list, tenancies, reminders, now) returns other { one == other }
  }
}

// Whatever anyone chooses, a run adds, moves and cancels the same bookings.
pub proof fn reminders_change_no_booking(
  calendar: Calendar,
  list: [Reservation],
  tenancies: Tenancies,
  reminders: Reminders,
  other_reminders: Reminders,
  now: Moment,
) {
  claim if calendar.updated(list, tenancies, reminders, now) returns one {
    if calendar.updated(list, tenancies, other_reminders, now) returns other {
      one.events.size == other.events.size and every at, event in one.events {
        event.booking == other.events[at].booking
          and event.is_canceled == other.events[at].is_canceled
      }
    }
  }
}

// However the clock is set, a booking that had begun by the calendar's last change isn't canceled.
// A run that's behind that change makes no plan, as `Plan.new` requires, and so saves nothing.
pub proof fn what_had_begun_stays(
  calendar: Calendar,
  list: [Reservation],
  tenancies: Tenancies,
  reminders: Reminders,
  now: Moment,
) {
  require not calendar.is_ahead_of(now)

  claim if calendar.updated(list, tenancies, reminders, now) returns next {
    every at, was in calendar.events {
      if not was.is_canceled
          and any event in calendar.events { was.booking.start() <= event.revised_at } {
        not next.events[at].is_canceled
      }
    }
  }
}

// A calendar that a run saves is still joined for each later run that isn't behind it.
pub proof fn stays_joined(
  calendar: Calendar,
  list: [Reservation],
  tenancies: Tenancies,
  reminders: Reminders,
  now: Moment,
  later: Moment,
) {
  require are_joined(calendar.events, tenancies, now)

  claim if calendar.updated(list, tenancies, reminders, now) returns next {
    if next != calendar and not next.is_ahead_of(later) {
      are_joined(next.events, tenancies, later)
    }
  }

  // Time only takes events out of those that are current, and a change is dated now.
  prove every events: List<Event> {
    if now <= later and are_joined(events, tenancies, now) { are_joined(events, tenancies, later) }
  }

  prove if calendar.updated(list, tenancies, reminders, now) returns next {
    next == calendar or any event in next.events { event.revised_at == now }
  }
}

// A calendar in which no two current events touch is joined, whatever the register then says.
pub proof fn joined_for_any_register(calendar: Calendar, tenancies: Tenancies, now: Moment) {
  require are_joined(calendar.events, Tenancies.unknown(), now)

  claim are_joined(calendar.events, tenancies, now)
}
