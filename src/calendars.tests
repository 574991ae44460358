import ./reminders { Reminder }
import ./samples { SmallHour, SmallSlot, booking, chosen, holds, hour, let_for, slot }

// Publishes a list that has only this calendar's slots.
fn Calendar.after_at(
  self,
  slots: [Slot],
  now: Moment,
  tenancies: Tenancies = Tenancies.unknown(),
  reminders: Reminders = Reminders {},
) -> Calendar {
  @updated(
    slots.map(slot => Reservation { apartment: @apartment, slot }),
    tenancies,
    reminders,
    now,
  )
}

fn Calendar.after(self, slots: [Slot], hours: Int) -> Calendar { @after_at(slots, hour(hours)) }

fn published(slots: [Slot]) -> Calendar { Calendar { apartment: "1102" }.after(slots, 0) }

fn Calendar.confirmed_slots(self) -> List<Slot> {
  @events.filter(event => not event.is_canceled).flat_map(event => event.booking.slots)
}

test "each new booking gets a UID of its own" {
  expect published([slot(7, 10)]).after([slot(7, 10), slot(16, 19)], 1).events == [
    Event {
      uid: "1102-1-1799193600-4472a78b33271010@laundry-calendar",
      booking: booking(7, 10),
      revised_at: hour(0),
    },
    Event {
      uid: "1102-2-1799197200-88cfd6b0b253d154@laundry-calendar",
      booking: booking(16, 19),
      revised_at: hour(1),
    },
  ]
}

test "a UID isn't used twice, even if an event was taken out of the file by hand" {
  // The second event moves, and its old slot is booked again once the first has been taken out.
  moved = published([slot(1, 2), slot(7, 10)]).after([slot(1, 2), slot(16, 19)], 0)
  calendar = Calendar { apartment: "1102", events: moved.events[1..] }
  expect calendar.after([slot(7, 10), slot(16, 19)], 0).events.map(event => event.uid) == [
    "1102-2-1799193600-4472a78b33271010@laundry-calendar",
    "1102-3-1799193600-4472a78b33271010@laundry-calendar",
  ]
}

test "calendars that know nothing of each other never give one UID to two bookings" (
  one: List<SmallSlot>,
  other: List<SmallSlot>,
) {
  others = published(other.map(small => small.slot())).events
  for event in published(one.map(small => small.slot())).events {
    expect others.all(twin => twin.uid != event.uid or twin.booking == event.booking)
  }
}

test "a slot that's booked again after a move is a new event" {
  calendar = published([slot(7, 10)]).after([slot(16, 19)], 1).after([slot(7, 10), slot(16, 19)], 2)
  expect calendar.events.map(event => (event.booking, event.revision))
    == [(booking(16, 19), 1), (booking(7, 10), 0)]
}

test "a joined booking doesn't change as its slots drop off the list" {
  calendar = published([slot(7, 10), slot(10, 13)])
  expect calendar.after([slot(10, 13)], each(7, 9, 10, 12, 13)) == calendar
  expect calendar.after([], each(10, 12, 13, 9999)) == calendar
}

test "a booking that's under way can lose or gain a later slot" {
  calendar = published([slot(7, 10), slot(10, 13)])
  expect calendar.after([], 8).events
    == [Event { ..calendar.events[0], booking: booking(7, 10), revision: 1, revised_at: hour(8) }]
  expect calendar.after([slot(13, 16)], 11).events.map(event => event.booking.slots)
    == [[slot(7, 10), slot(10, 13), slot(13, 16)]]
}

test "a published slot counts as begun from five minutes before it starts" {
  calendar = published([slot(7, 10), slot(10, 13)])
  expect calendar.after_at([], hour(7) - 5m - 1s).confirmed_slots() == []
  expect calendar.after_at([], hour(7) - 5m).confirmed_slots() == [slot(7, 10)]
  expect calendar.after_at([], hour(10) - 5m - 1s).confirmed_slots() == [slot(7, 10)]
  expect calendar.after_at([], hour(10) - 5m) == calendar
}

test "a booking isn't over until the clock says so" {
  calendar = published([slot(7, 10)]).after_at([slot(10, 13)], hour(10) - 1s)
  expect calendar.events.map(event => event.booking.slots) == [[slot(7, 10), slot(10, 13)]]
}

test "a slot that isn't in a confirmed event doesn't count as begun" {
  soon = hour(7) - 2m
  canceled = published([slot(7, 10)]).after([], 1)
  expect canceled.after_at([], soon) == canceled

  // It can be booked again, or be where another booking has moved to.
  calendar = each(canceled, published([slot(16, 19)])).after_at([slot(7, 10)], soon)
  expect calendar.events.map(event => event.confirms(booking(7, 10))) == [true]
}

test "a slot that bridges two events that count as begun merges them into the earlier" {
  now = hour(7) - 4m
  first = Slot { room: "A", start: each(hour(4), now + 1m), end: now + 2m }
  bridge = Slot { room: "A", start: first.end, end: hour(7) }

  // The later one was published first, and isn't taken to have moved to the next day's booking.
  calendar = published([slot(7, 10)]).after([slot(7, 10), first], 1)
  expect calendar.after_at([bridge, slot(31, 34)], now).events
      .map(event => (event.booking.slots, event.is_canceled, event.revision))
    == [
      ([slot(7, 10)], true, 1),
      ([first, bridge, slot(7, 10)], false, 1),
      ([slot(31, 34)], false, 0),
    ]
}

test "a slot that's over when it's first seen isn't published" {
  expect published([]).after([slot(7, 10)], 10).events == []
}

test "a neighbor's slots make no difference" (own: List<SmallSlot>, other: List<SmallSlot>) {
  slots = own.map(small => small.slot())
  list = other.map(small => Reservation { apartment: "1101", slot: small.slot() })
    + slots.map(slot => Reservation { apartment: "1102", slot })
  expect Calendar { apartment: "1102" }.updated(list, Tenancies.unknown(), Reminders {}, hour(0))
    == published(slots)
}

// What may happen to a panel: a slot is booked or given up, an hour passes, or we publish its list.
type Step = book(SmallSlot) | give_up(u8) | wait | publish
type Drops = when_begun | when_over | at_no_time

fn export(held: [Slot], drops: Drops, now: Moment) -> List<Slot> {
  held.filter(slot => match drops {
    :when_begun => now < slot.start
    :when_over => now < slot.end
    :at_no_time => true
  })
}

test "the calendar follows a panel through its history" (steps: List<Step>, drops: Drops) {
  var calendar = published([]), held = List<Slot>(), hours = -1
  for step in steps + [:publish] {
    now = hour(hours)
    match step {
      :book(small) => if now < small.slot().start { held.push(small.slot()) }
      :give_up(at) => if held.get(at) is some(slot) and now < slot.start { _ = held.remove(at) }
      :wait => hours += 1
      :publish => {
        listed = export(held, drops, now)
        next = calendar.after(listed, hours)
        expect_fair_change(calendar, next, listed, now, 1h)

        // Until a resident does something, no later run changes the calendar.
        for later in hours..15 {
          expect next.after(export(held, drops, hour(later)), later) == next
        }

        calendar = next
      }
    }
  }
}

// A list that may have any slots, and that's published some minutes after the last one.
data Run { minutes_later: SmallWait, slots: List<SmallSlot> }
type SmallWait = Int where 0 <= it <= 3

// These slots last minutes, so that several of them count as begun at once.
test "the calendar follows any lists that come just before their slots start" (runs: List<Run>) {
  var calendar = published([]), now = hour(0) - 5m
  for run in runs {
    now += 1m * run.minutes_later
    listed = run.slots.map(small => small.slot_in_minutes())
    next = calendar.after_at(listed, now)
    expect_fair_change(calendar, next, listed, now, 1m)
    expect next.after_at(listed, now) == next
    calendar = next
  }
}

// The slots and `now` are whole ticks from hour 0.
fn expect_fair_change(
  before: Calendar,
  after: Calendar,
  listed: [Slot],
  now: Moment,
  tick: Duration,
) {
  expect Set.of(after.events.map(event => event.uid)).size == after.events.size
  for at, was in before.events {
    event = after.events[at]
    is_same = event.booking == was.booking and event.is_canceled == was.is_canceled
    expect event.uid == was.uid and event.revision == was.revision + if is_same { 0 } else { 1 }
    if was.booking.start() <= now { expect was.is_canceled or not event.is_canceled }

    // An event that counts as begun stays where it is, unless an earlier one takes it in.
    if not was.is_canceled and was.booking.start() <= now + 5m and not event.shows_start_of(was) {
      expect event.is_canceled and event.booking == was.booking
      heir = after.events.find_where(other => other.shows_start_of(was)) else panic("it's shown")
      expect before.events[heir].booking.start() < was.booking.start()
    }
  }

  // Each tick to come is in exactly one event if it's held, and otherwise in none.
  held = listed + before.confirmed_slots().filter(slot => slot.start <= now + 5m)
  var time = now
  while time < hour(0) + tick * 15 {
    for room in ["A", "B"] {
      showing = after.events.count(event => event.shows(room, time))
      expect showing == if holds(held, room, time) { 1 } else { 0 }
    }

    time += tick
  }
}

fn Event.shows(self, room: Str, time: Moment) -> Bool {
  not @is_canceled and holds(@booking.slots, room, time)
}

fn Event.shows_start_of(self, other: Event) -> Bool {
  @shows(other.booking.room(), other.booking.start())
}

// Publishes a list for an apartment that changes hands at hour 24.
fn Calendar.after_handover(self, slots: [Slot], hours: Int) -> Calendar {
  @after_at(slots, hour(hours), let_for([(24, 999), (0, 24)]))
}

// Returns each event's slots, whether it's canceled, and its revision.
fn Calendar.outline(self) -> List<(List<Slot>, Bool, Int)> {
  @events.map(event => (event.booking.slots, event.is_canceled, event.revision))
}

test "two tenancies' slots aren't joined, even if they overlap" {
  slots = [slot(21, each(24, 25, 27, 30)), slot(24, 27)]
  expect published([]).after_handover(slots.reversed(), 0).outline()
    == [([slots[0]], false, 0), ([slots[1]], false, 0)]
}

test "new events come by room and time, whoever's they are" {
  slots = [slot(7, 10), slot(31, 34), slot(7, 10, "B"), slot(31, 34, "B")]
  expect published([]).after_handover(slots.reversed(), 0).confirmed_slots() == slots
}

test "a booking isn't matched to another tenancy's event, however like it" {
  calendar = published([slot(22, 26)])
  expect calendar.after_handover([slot(24, 26)], 1).outline()
    == [([slot(22, 26)], true, 1), ([slot(24, 26)], false, 0)]
  expect calendar.after_handover([slot(24, 26), slot(2, 3)], 1).outline()
    == [([slot(2, 3)], false, 1), ([slot(24, 26)], false, 0)]
}

test "the vacant days before a tenancy and after it count as one tenancy" {
  expect published([slot(7, 10)]).after_at([slot(55, 58)], hour(1), let_for([(24, 48)])).outline()
    == [([slot(55, 58)], false, 1)]
}

test "a boundary splits an event that isn't over, and the first part keeps it" {
  slots = [slot(21, 24), slot(24, 27)]
  hours = each(1, 21, 23, 24, 26)
  listed = slots.filter(slot => hour(hours) < slot.start)
  split = published(slots).after_handover(listed, hours)
  expect split.outline() == [([slots[0]], false, 1), ([slots[1]], false, 0)]
  expect split.after_handover(listed, hours) == split
}

test "a boundary leaves an event alone if it's over, canceled or all on one side" {
  across = published([slot(21, 24), slot(24, 27)])
  expect across.after_handover([], 27) == across
  expect across.after([], 1).after_handover([], 2) == across.after([], 1)

  slots = [slot(22, 26), slot(31, 34), slot(34, 37)]
  expect published(slots).after_handover(slots, 1) == published(slots)
}

test "two events are merged if the boundary between them goes" {
  slots = [slot(21, 24), slot(24, 27)]
  expect published([])
      .after_handover(slots, 0)
      .after_at(slots, each(hour(1), hour(24) - 1s))
      .outline()
    == [(copy slots[..], false, 1), ([slots[1]], true, 1)]
}

test "an event that's merged after its start isn't canceled, and shows no slot that's given up" {
  calendar = published([]).after_handover([slot(22, 26), slot(24, 27), slot(27, 30)], 0)
  expect calendar.after([], 25).outline()
    == [([slot(22, 26), slot(24, 27)], false, 1), ([slot(24, 27)], false, 1)]
}

// A run with any list, and a register in which two tenancies start and end at these hours.
data LetRun { hours_later: SmallWait, slots: List<SmallSlot>, bounds: [SmallHour; 3] }

test "each tenancy is shown just its own slots, however the list and the register change" (
  runs: List<LetRun>,
) {
  var calendar = published([]), hours = -1
  for run in runs {
    hours += run.hours_later
    bounds = run.bounds.sorted()
    tenancies = let_for([(bounds[0], bounds[1]), (bounds[1], bounds[2])])
    listed = run.slots.map(small => small.slot())
    next = calendar.after_at(listed, hour(hours), tenancies)
    for tenant in 0..3 {
      expect_own_slots(calendar, next, listed, hours, bounds, tenant)
    }

    expect next.after_at(listed, hour(hours), tenancies) == next
    calendar = next
  }
}

// Tenant 0 has the vacant hours, on both sides.
fn tenant_at(start: Moment, bounds: [SmallHour]) -> Int {
  bounds.count(bound => hour(bound) <= start) % 3
}

fn expect_own_slots(
  before: Calendar,
  after: Calendar,
  listed: [Slot],
  hours: Int,
  bounds: [SmallHour],
  tenant: Int,
) {
  had = before.events.filter(event => tenant_at(event.booking.start(), bounds) == tenant)
  own = after.events.filter(event => tenant_at(event.booking.start(), bounds) == tenant)
  expect had.map(event => event.uid) == own.first_items(had.size).map(event => event.uid)

  held = (listed + before.confirmed_slots().filter(slot => slot.start <= hour(hours))).filter(
    slot => tenant_at(slot.start, bounds) == tenant
  )
  begun = had.filter(event => event.booking.start() <= hour(hours))
  for room in ["A", "B"] {
    // Only events that were already under way together can show a time twice.
    most = max(begun.count(event => event.shows(room, hour(hours))), 1)
    for at in hours..15 {
      showing = own.count(event => event.shows(room, hour(at)))
      expect if holds(held, room, hour(at)) { 1 <= showing <= most } else { showing == 0 }
    }
  }
}

test "with a register, a new UID doesn't depend on how many events there have been" (
  earlier: List<SmallSlot>,
) {
  slots = earlier.map(small => small.slot()) + each([slot(1, 2)], [slot(40, 41)])
  alone = published([]).after_handover([slot(31, 34)], 0).events
  expect published(slots).after_handover(slots + [slot(31, 34)], 0).events.last_items(1) == alone
}

test "with a register, a booking that's added twice in one second gets two UIDs" {
  moved = published([]).after_handover([slot(7, 10)], 0).after_handover([slot(16, 19)], 0)
  expect moved.after_handover([slot(7, 10), slot(16, 19)], 0).events.map(event => event.uid) == [
    "1102-0-1799193600-4472a78b33271010@laundry-calendar",
    "1102-1-1799193600-4472a78b33271010@laundry-calendar",
  ]
}

// There are few to choose from, so that a tenant often keeps the same one.
table Wish | reminder: Reminder {
  usual    | :ahead(60)
  early    | :ahead(720)
  quiet    | :off
}

test "reminders follow each tenant's wishes, and make no difference to the bookings" (
  runs: List<(LetRun, Wish, Wish)>,
) {
  var calendar = published([]), plain = published([]), hours = -1
  for (run, first, second) in runs {
    hours += run.hours_later
    bounds = run.bounds.sorted()
    tenancies = let_for([(bounds[0], bounds[1]), (bounds[1], bounds[2])])
    reminders =
      chosen([(bounds[0], bounds[1], first.reminder), (bounds[1], bounds[2], second.reminder)])
    listed = run.slots.map(small => small.slot())
    next = calendar.after_at(listed, hour(hours), tenancies, reminders)
    plain = plain.after_at(listed, hour(hours), tenancies)
    expect next.events.map(event => (event.uid, event.booking, event.is_canceled))
      == plain.events.map(event => (event.uid, event.booking, event.is_canceled))

    for event in next.events {
      if event.is_canceled or event.booking.end() <= hour(hours) { continue }
      wish = [Wish.usual, first, second][tenant_at(event.booking.start(), bounds)]
      expect event.reminder == wish.reminder
    }

    for at, was in calendar.events {
      event = next.events[at]
      is_same = event.booking == was.booking
        and event.is_canceled == was.is_canceled
        and event.reminder == was.reminder
      expect if is_same { event == was } else { event.revision == was.revision + 1 }
      if was.booking.end() <= hour(hours) { expect event == was }
    }

    expect next.after_at(listed, hour(hours), tenancies, reminders) == next
    calendar = next
  }
}
