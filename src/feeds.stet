// One tenancy's feed, which has its part of the apartment's calendar.
import io
import ./calendars { Calendar, Reservation }
import ./events { Event }
import ./file_names
import ./ics
import ./registers { Register, Row }
import ./reminders { Reminders }

// The key on this line of the register has another apartment's feed. The message doesn't say
// whose, since an earlier version could have published a number with a key in it.
pub data WrongFeed { line: Int }

WrongFeed is Shown {
  fn text(self) -> Text {
    "the register: line {@line}: this key's feed in SITE is for another apartment. If the row is "
      + "right, give it a new key or delete that feed"
  }
}

pub fn check_apartment(contents: [u8], row: Row) {
  if ics.names_another(contents, row.apartment) { fail WrongFeed { line: row.line } }
}

// Returns the tenancy's part of its apartment's calendar.
fn feed(row: Row, calendar: Calendar) -> Calendar {
  claim every event: Event {
    result.events.has(event)
      == (calendar.events.has(event) and row.term.includes(event.booking.slots[0].start))
  }

  events = calendar.events.filter(event => row.term.includes(event.booking.start()))
  Calendar { apartment: calendar.apartment, events }
}

// No event is in the feeds of two of an apartment's tenancies.
pub proof fn feeds_share_nothing(register: Register, mine: Row, other: Row, calendar: Calendar) {
  require register.rows.has(mine), register.rows.has(other)
  require mine.apartment == other.apartment, mine != other

  claim mine.key != other.key
  claim every event in feed(mine, calendar).events { not feed(other, calendar).events.has(event) }
}

// While the register is unchanged, no list takes an event out of a feed, or brings in an old one.
pub proof fn events_stay_in_their_feeds(
  register: Register,
  mine: Row,
  calendar: Calendar,
  list: [Reservation],
  reminders: Reminders,
  now: Moment,
) {
  require register.rows.has(mine)

  claim if calendar.updated(
    list,
    register.tenancies_of(mine.apartment),
    reminders,
    now,
  ) returns next {
    every at, was in calendar.events {
      feed(mine, next).events.has(next.events[at]) == feed(mine, calendar).events.has(was)
    }
  }

  // An update keeps each event's holder, and that's this tenancy just if the event is in its feed.
  tenancies = register.tenancies_of(mine.apartment)
  prove every moment: Moment {
    (tenancies.at(moment) == mine.term) == mine.term.includes(moment)
  } by {
    registers.holds_its_term(register, mine, moment)
  }
}

// My coming bookings remind me when I chose, whatever the register's other rows say.
pub proof fn reminds_me_when_i_chose(
  register: Register,
  mine: Row,
  calendar: Calendar,
  list: [Reservation],
  now: Moment,
) {
  require register.rows.has(mine)

  spec tenancies = register.tenancies_of(mine.apartment)
  spec reminders = register.reminders_of(mine.apartment)
  claim if calendar.updated(list, tenancies, reminders, now) returns next {
    every event in feed(mine, next).events {
      if event.is_current(now) { event.reminder == mine.reminder }
    }
  }

  prove every start: Moment {
    if mine.term.includes(start) { reminders.at(start) == mine.reminder }
  } by {
    registers.reminds_as_chosen(register, mine.apartment, start)
  }
}

// Brings the tenancy's feed up to date with a calendar that has been saved. Returns true if the
// feed was missing.
pub fn update(site: io.Folder, row: Row, saved: Calendar) -> Bool {
  proved require saved.apartment == row.apartment

  claim before io.Folder.read(_, name, _) { name == row.key + ".ics" }
  claim before io.Folder.save(_, name, contents, _, _) {
    name == row.key + ".ics"
      and contents == ics.write(feed(row, saved))
      and every io.Folder.read returned found { found != contents }
  }

  // No apartment's feed is replaced by another's, and nor is one that couldn't be read.
  claim before io.Folder.save(_, _, _, _, _) {
    io.Folder.read failed io.Error { reason: :missing, .. }
      or last io.Folder.read returned found and every other: Calendar {
        if found.utf8() is some(text) and ics.spells(text, other) {
          other.apartment == saved.apartment
        }
      }
  }

  claim if succeeds {
    io.Folder.save returned _
      or last io.Folder.read returned found and found == ics.write(feed(row, saved))
  }

  file = file_names.of_feed(row.key)
  wanted = ics.write(feed(row, saved))
  existing = some(site.read(file)) catch io.Error { reason: :missing, .. } { none }
  if existing is some(bytes) {
    if bytes == wanted.bytes { return false }
    check_apartment(bytes, row)
  }

  site.save(file, wanted)
  existing is none
}
