// The site, which has a feed such as KEY.ics for each tenancy, and is served to anyone who asks.
// No message gives a path there, since that could hold a key.
import io
import system { FsError }
import ./calendars { Apartment, Calendar }
import ./feed_keys { FeedKey }
import ./feeds
import ./file_names
import ./registers { Register }
import ./report { Outcome }
import ./swedish_time

// Where the feeds go, and the register that says which there are to be.
pub data Site { path: Path, register: Register }

// The site holds one of the command's operands, or might for all that can be told.
pub type UnsafeSite = holds(Text) | may_hold(Text, FsError)

UnsafeSite is Shown {
  fn text(self) -> Text {
    match self {
      :holds(operand) => "SITE can't be or contain {operand}, which would then be public"
      :may_hold(operand, reason) => "couldn't tell whether SITE contains {operand}: {reason}"
    }
  }
}

// Neither path has to exist yet.
pub fn check_outside(site: Path, operand: Str, path: Path) {
  is_held = holds(site, path) catch e { fail UnsafeSite.may_hold(operand, e.reason) }
  if is_held { fail UnsafeSite.holds(operand) }
}

fn holds(site: Path, path: Path) -> Bool {
  // An input that comes through a pipe has no full path to compare.
  if io.stat(path) is some(found) and found.kind is not :file | :folder { return false }

  (io.is_same_file(path, site)
      or io.is_within(path, site)) catch io.Error { reason: :not_folder, .. } {
    false
  }
}

// Fails for the first row whose key has another apartment's feed. What can't be read is passed
// over, since `feeds.update` reports it, and checks again before it writes.
pub fn check_keys(site: Site) {
  folder = io.Folder.open_to_read(site.path) catch _ { return }
  for row in site.register.rows {
    contents = folder.read(file_names.of_feed(row.key)) catch _ { continue }
    feeds.check_apartment(contents, row)
  }
}

// Brings the site up to date with the register, and with the calendars that have been saved.
pub fn publish(site: Site, saved: Map<Apartment, Calendar>, edit outcome: Outcome) {
  proved require every apartment, calendar in saved { calendar.apartment == apartment }

  claim before feeds.update(_, row, calendar) {
    site.register.rows.has(row) and saved.get(row.apartment) == calendar
  }

  claim before io.Folder.remove(_, name, _) { is_withdrawn(name, site.register) }

  // No feed is left out, and no failure goes unreported.
  claim outcome.problems.size >= old outcome.problems.size
  claim if succeeds and outcome.problems.is_empty() {
    every row in site.register.rows {
      not saved.has(row.apartment) or feeds.update(_, row, _) returned _
    }
  }

  claim if succeeds and outcome.problems.is_empty() {
    any io.Folder.list_names returned names {
      every name in names {
        not is_withdrawn(name, site.register) or io.Folder.remove(_, name, _) returned _
      }
    }
  }

  // A calendar in the site never goes unreported, unless it could be a feed.
  claim if succeeds and outcome.problems.is_empty() {
    last io.Folder.list_names returned names and every apartment: Apartment {
      if names.has(apartment + ".ics") {
        apartment.size == 32 and apartment.bytes.all(byte => byte.is_digit())
      }
    }
  }

  // A Folder follows no links. By path, the runtime would log the name of one that leads outside.
  folder = io.Folder.open_or_create(site.path)
  files = folder.list_names() catch e {
    outcome.problems.push("couldn't look for withdrawn feeds: {e.reason}")
    []
  }

  // A leaked address goes first, since that's the most urgent and frees space for the rest.
  removed = remove_feeds(folder, files, site.register, edit outcome.problems)
  update_feeds(folder, site.register, saved, edit outcome)
  if removed > 0 { outcome.changes.push("feeds removed: {removed}") }
  report_calendars(files, edit outcome.problems)
  folder.sync()  // As with the calendars, this finishes the work of a run that was killed.
}

// Returns how many withdrawn feeds it removed.
fn remove_feeds(
  folder: io.Folder,
  names: [Text],
  register: Register,
  edit problems: List<Text>,
) -> Int {
  claim problems.size >= old problems.size
  claim if problems.is_empty() {
    every name in names {
      not is_withdrawn(name, register) or io.Folder.remove(_, name, _) returned _
    }
  }

  var removed = 0
  for name in names {
    if not is_withdrawn(name, register) { continue }
    folder.remove(name) catch e {
      problems.push("couldn't remove a withdrawn feed: {e.reason}")
      continue
    }

    removed += 1
  }

  removed
}

// Whether a file is named like a feed, but for a key that the register doesn't have.
fn is_withdrawn(name: Str, register: Register) -> Bool {
  claim every key: FeedKey {
    if name == key + ".ics" {
      result == every row in register.rows { row.key != key }
    }
  }

  claim if result {
    any key: FeedKey { name == key + ".ics" }
  }

  file_names.key(name) is some(key) and not register.rows.any(row => row.key == key)
}

// An apartment that isn't among the `saved` keeps its feeds as they were.
fn update_feeds(
  folder: io.Folder,
  register: Register,
  saved: Map<Apartment, Calendar>,
  edit outcome: Outcome,
) {
  proved require every apartment, calendar in saved { calendar.apartment == apartment }

  claim outcome.problems.size >= old outcome.problems.size
  claim if outcome.problems.is_empty() {
    every row in register.rows {
      not saved.has(row.apartment) or feeds.update(_, row, _) returned _
    }
  }

  for row in register.rows.sorted_by(row => (row.apartment[..], row.term.start)) {
    calendar = saved.get(row.apartment) else continue
    from = swedish_time.date(row.term.start)
    was_missing = feeds.update(folder, row, calendar) catch e {
      reason = match e {
        io.Error(error) => "{error.reason}"
        feeds.WrongFeed(_) => "it's another apartment's"
      }

      outcome.problems.push("couldn't update {row.apartment}'s feed from {from}: {reason}")
      continue
    }

    if was_missing {
      outcome.changes.push("{row.apartment} feed created: from {from}")
    }
  }
}

// The calendars aren't named, since one could be a key in capitals.
fn report_calendars(names: [Text], edit problems: List<Text>) {
  strays = names.count(file_names.is_only_calendar)
  if strays > 0 {
    problems.push(
      "SITE has {strays.with_noun("file", "files")} named like an apartment's calendar, whose "
        + "address anyone can guess"
    )
  }
}
