// The folder of published calendars, which has a file such as 1102.ics for each apartment.
import io
import ./calendars { Apartment, Calendar, Reservation }
import ./feed_keys { FeedKey }
import ./file_names
import ./ics
import ./plans { Plan }
import ./report
import ./swedish_time

// The apartment's calendar was last changed at a time that's still to come.
pub data ClockIsBehind { apartment: Apartment, revised_at: Moment }

ClockIsBehind is Shown {
  fn text(self) -> Text {
    when = swedish_time.date_and_time(@revised_at)
    "{file_names.of_calendar(@apartment)} was changed at {when}, which is later than now"
  }
}

// The calendar wouldn't read back from its file.
pub data OutOfRange {}

OutOfRange is Shown {
  fn text(self) -> Text {
    "it would have a time or a revision that a calendar's file can't hold"
  }
}

// A calendar that was saved there would be public. The message gives no name, since that's a key.
pub data LooksLikeSite {}

LooksLikeSite is Shown {
  fn text(self) -> Text {
    "FOLDER looks like a site, since it has a file that's named like a feed"
  }
}

// Refuses a folder that has a feed among its files, unless that could be a calendar. It's the
// mirror of `sites.report_calendars`.
pub fn check_no_feeds(files: [Text]) {
  claim if succeeds {
    every key: FeedKey {
      if files.has(key + ".ics") { key.bytes.all(byte => byte.is_digit()) }
    }
  }

  if files.any(file_names.is_only_feed) { fail LooksLikeSite {} }
}

// Returns the apartments to publish, in order. One that's no longer on the list but has a file is
// among them, since its last booking may have been canceled.
pub fn apartments(files: [Text], list: [Reservation], registered: [Apartment]) -> List<Apartment> {
  claim every row in list { result.has(row.apartment) }
  claim every apartment in registered { result.has(apartment) }
  claim every apartment: Apartment {
    if files.has(apartment + ".ics") { result.has(apartment) }
  }

  with_files = files.filter_map(file_names.apartment)
  Set.of(with_files + list.map(row => row.apartment) + registered).keys().sorted()
}

// Only a missing file is an empty calendar. To treat any other as one would lose its events.
pub fn load(folder: Path, apartment: Apartment) -> Calendar {
  claim before io.read(file, _) { file == path(folder, apartment) }
  claim if succeeds { result.apartment == apartment and result.has_distinct_uids() }
  claim if succeeds {
    (last io.read returned contents and result == ics.parse(contents, apartment))
      or (io.read failed io.Error { reason: :missing, .. } and result == Calendar { apartment })
  }

  contents = io.read(path(folder, apartment)) catch e {
    if e.reason is :missing { return Calendar { apartment } }

    // The path comes from the disk's error, and has the number in it, which could be a key.
    fail io.Error { ..e, path: e.path.replace(apartment, file_names.safe_number(apartment)) }
  }

  ics.parse(contents, apartment)
}

// If time could run backward, a booking that has passed would look like a canceled one.
pub fn check_clock(calendar: Calendar, now: Moment) {
  claim fails == calendar.is_ahead_of(now)

  revised_at = calendar.events.map(event => event.revised_at).max() else return
  if now < revised_at {
    fail ClockIsBehind { apartment: calendar.apartment, revised_at }
  }
}

// Brings the file that the plan is for up to date, and returns a line for each change. If this
// fails, the file still has a whole calendar.
pub fn update(folder: Path, plan: Plan) -> List<Text> {
  // What's saved is what was planned. It goes to the apartment's own file, and meets the conditions
  // of `ics.reads_back`.
  claim before io.save(file, contents, _) {
    plan.next != plan.was
      and plan.next.apartment == plan.was.apartment
      and file == path(folder, plan.was.apartment)
      and contents == ics.write(plan.next)
      and ics.can_hold(plan.next)
      and plan.next.has_distinct_uids()
  }

  // A change is always saved, and a file with no change is left alone.
  claim if succeeds {
    if plan.next == plan.was { io.save never called } else { io.save returned _ }
  }

  // It's refused for no other reasons than these.
  claim if fails { io.save failed _ or not ics.can_hold(plan.next) }

  if plan.next != plan.was { save(folder, plan.next) }
  report.changes(plan.was, plan.next, plan.tenancies)
}

fn save(folder: Path, calendar: Calendar) {
  if not ics.can_hold(calendar) { fail OutOfRange {} }
  io.save(path(folder, calendar.apartment), ics.write(calendar))
}

fn path(folder: Path, apartment: Apartment) -> Path {
  "{folder}/{file_names.of_calendar(apartment)}"
}
