// What a run would do to each calendar. It's all worked out before anything is saved, so that the
// run can be judged as a whole.
import ./calendars { Calendar, Reservation }
import ./reminders { Reminders }
import ./tenancies { Tenancies }

// A calendar as it was published, and the one that's to follow it, given these tenancies.
pub type Plan {
  pub readonly was: Calendar,
  pub readonly next: Calendar,
  pub readonly tenancies: Tenancies,
}
  claim @next.apartment == @was.apartment and @next.has_distinct_uids()
  claim @next.events.size >= @was.events.size

pub fn Plan.new(
  take was: Calendar,
  list: [Reservation],
  tenancies: Tenancies,
  reminders: Reminders,
  now: Moment,
) -> Plan {
  proved require was.has_distinct_uids() and not was.is_ahead_of(now)

  claim result.was == old was
  claim last Calendar.updated(old was, list, tenancies, reminders, now) returned next
    and result.next == next

  next = was.updated(list, tenancies, reminders, now)
  Plan { was, next, tenancies }
}

// To cancel fewer events than this is never taken for a sign of a short list.
const fewest_to_refuse = 5

// `coming` counts the confirmed events that haven't begun.
pub data MassCancel { canceled: Int, coming: Int }

MassCancel is Shown {
  fn text(self) -> Text {
    "the list may be cut short, since it would cancel {@canceled} events, with {@coming} confirmed "
      + "and not yet begun. If that's right, run again with --allow-mass-cancel"
  }
}

spec fn Plan.cancellations(self) -> Int {
  range_list(0, @was.events.size)
    .count(at => not @was.events[at].is_canceled and @next.events[at].is_canceled)
}

spec fn Plan.not_yet_begun(self, now: Moment) -> Int {
  @was.events.count(event => not event.is_canceled and event.booking.start() - now > 5m)
}

// An export that stops between two rows is well formed, so only the size of the loss can show it.
pub fn check_cancellations(plans: [Plan], now: Moment) {
  spec lost = plans.sum(plan => plan.cancellations())
  spec total = plans.sum(plan => plan.not_yet_begun(now))
  claim if lost >= 5 and 2 * lost > total {
    fails MassCancel { canceled, coming } and canceled == lost and coming == total
  } else {
    succeeds
  }

  var canceled = 0, coming = 0
  for plan in plans {
    for at, was in plan.was.events {
      if was.is_canceled { continue }
      if plan.next.events[at].is_canceled { canceled += 1 }
      if not was.has_begun(now) { coming += 1 }
    }
  }

  if canceled >= fewest_to_refuse and canceled > coming / 2 { fail MassCancel { canceled, coming } }
}
