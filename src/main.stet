// laundry-calendar LIST FOLDER [--now TIME] [--allow-mass-cancel] [--tenants REGISTER --site SITE]
// laundry-calendar --new-keys N
import cli
import io
import system
import ./calendars { Apartment, Calendar }
import ./feed_keys { FeedKey }
import ./feeds
import ./file_names
import ./panel_list
import ./plans { Plan, check_cancellations }
import ./published
import ./registers { Register }
import ./reminders { Reminders }
import ./report { Outcome }
import ./sites { Site }
import ./swedish_time { FullTime }
import ./tenancies { Tenancies }

// Each calendar is updated in the folder that the command names, from all of the list that it
// names, and for the time that it gives or else the clock's.
claim before published.update(folder, _) {
  any cli.read<Options>(_, _, _, _, _) returned options { folder == options.folder_path() }
}

claim before Plan.new(_, list, _, _, now) {
  any cli.read<Options>(_, _, _, _, _) returned options {
    last io.read_text(options.list_path(), _) returned text
      and last panel_list.parse(text) returned list
      and match options.now {
        some(given) => now == swedish_time.moment(given.local).round_down(1s)
        none => last Clock.now returned clock and now == clock.round_down(1s)
      }
  }
}

// Nothing else writes a file, so the claims on the two `update`s cover all that's ever saved.
claim never uses files except [
  files.read,
  io.make_folders,
  io.lock,
  io.sync,
  io.save,
  io.Folder.open_or_create,
  io.Folder.sync,
  io.Folder.save,
  io.Folder.remove,
]

claim never uses io.save except [published.update]
claim never uses io.Folder.save except [feeds.update]
claim never uses io.Folder.remove except [sites.remove_feeds]
claim never uses feeds.update except [sites.publish]

// Publishes the laundry panel's list as one iCalendar file for each apartment.
data Options {
  list: cli.File?,  // the panel's CSV, with the columns apartment, room, date, start and end
  folder: cli.File?,  // where the calendars were published last time, and are to be again
  now: FullTime?,  // the Swedish time to use in place of the clock's, as 2027-01-06T06:00
  allow_mass_cancel: Bool,  // go ahead even if most of the coming bookings would be canceled
  tenants: cli.File?,  // the CSV of tenancies: apartment, from, until, key and optionally remind
  site: cli.File?,  // where to publish each tenancy's feed, for a web host to serve
  new_keys: KeyCount?,  // given alone, print N keys for the register and publish nothing
}
  where new_keys is not none or list is not none and folder is not none,
    "too few arguments for LIST FOLDER: expected 2",
    new_keys is none or list is none and now is none and not allow_mass_cancel and site is none,
    "--new-keys has to be given alone",
    (tenants is none) == (site is none), "--tenants and --site have to be given together"

type KeyCount = Int where 1 <= it <= 10_000

Options is cli.Cli {
  list as "LIST",
  folder as "FOLDER",
  now as "--now TIME",
  tenants as "--tenants REGISTER",
  site as "--site SITE",
  new_keys as "--new-keys N"
}

fn Options.list_path(self) -> Path { (@list else panic("only --new-keys goes without")).path() }
fn Options.folder_path(self) -> Path { (@folder else panic("only --new-keys goes without")).path() }

// The register and the site come together or not at all.
data SitePaths { register: Path, site: Path }

fn Options.site_paths(self) -> SitePaths? {
  SitePaths { register: (try @tenants).path(), site: (try @site).path() }
}

fn main() -> u8 {
  options = cli.read<Options>("laundry-calendar") catch e { return cli.report(e) }
  if options.new_keys is some(count) {
    for _ in 0..count { Console.print(feed_keys.generate()) }
    return 0
  }

  outcome = publish(options) catch e {
    complain("{e}")
    return 2
  }

  // Nothing is printed until the work is done, so that a closed pipe can't cut it short.
  for problem in outcome.problems { complain(problem) }
  for change in outcome.changes { Console.print(change) }
  if outcome.problems.is_empty() { 0 } else { 1 }
}

// If this fails, no calendar or feed has been changed.
fn publish(options: Options) -> Outcome {
  claim before io.read_text(_, _) { io.lock returned _ }
  claim before Clock.now { io.read_text returned _ }
  claim if fails { published.update never called and sites.publish never called }

  // What's updated is the calendar that was read from the apartment's file.
  claim before Plan.new(was, _, _, _, _) {
    published.load(options.folder_path(), was.apartment) returned was
  }

  claim before published.update(_, plan) { Plan.new returned plan }

  // Its tenancies and their reminders are those in the register that the command names.
  claim before Plan.new(was, _, tenancies, reminders, _) {
    match options.tenants {
      some(file) => last registers.load(file.path()) returned register
        and tenancies == register.tenancies_of(was.apartment)
        and reminders == register.reminders_of(was.apartment)
      none => tenancies == Tenancies.unknown() and reminders == Reminders {}
    }
  }

  // The feeds go by the same register, and by calendars that were saved and then synced.
  claim before sites.publish(site, saved, _) {
    last registers.load returned site.register and every _, calendar in saved {
      (any published.update(_, plan) returned _ { plan.next == calendar })
        and after published.update returned _ { io.sync(options.folder_path()) returned _ }
    }
  }

  // Nothing is saved until the register's keys have been checked against the site.
  claim before published.update(_, _) {
    if options.site is some(file) {
      any sites.check_keys(site) returned _ {
        site.path == file.path() and last registers.load returned site.register
      }
    }
  }

  // The apartments are found among all of the folder's files, once those are known to be no site's.
  claim before published.apartments(files, _, _) {
    last io.list_names(options.folder_path()) returned files
      and published.check_no_feeds(files) returned _
  }

  // No calendar is updated for a time that any calendar in the folder shows to be past.
  claim before published.update(_, _) {
    last published.apartments returned apartments
      and (every apartment in apartments { published.load(_, apartment) called })
      and every Plan.new(_, _, _, _, now) returned _ {
        every published.load returned calendar { not calendar.is_ahead_of(now) }
      }
  }

  // Cancellations are counted over every calendar that could be read, and for the run's time.
  claim before check_cancellations(checked, now) {
    last published.apartments returned apartments
      and (every apartment in apartments { published.load(_, apartment) called })
      and (every published.load returned calendar {
        any plan in checked { plan.was == calendar }
      })
      and checked.size == Plan.new.calls.size
      and every Plan.new(_, _, _, _, time) returned plan { checked.has(plan) and time == now }
  }

  // Nothing is saved until that count has passed, unless the option lifts it.
  claim before published.update(_, plan) {
    options.allow_mass_cancel
      or last check_cancellations(checked, _) returned _ and checked.has(plan)
  }

  claim if options.allow_mass_cancel { check_cancellations never called }

  // No apartment is left out, and no failure goes unreported.
  claim if succeeds {
    last panel_list.parse returned list
      and last published.apartments(_, list, _) returned apartments
      and every apartment in apartments { published.load(_, apartment) called }
  }

  claim if succeeds {
    after published.load returned calendar { Plan.new(calendar, _, _, _, _) returned _ }
  }

  claim if succeeds {
    after Plan.new returned plan { published.update(_, plan) called }
  }

  claim if succeeds and result.problems.is_empty() {
    published.load never failed and published.update never failed
  }

  claim if succeeds and result.problems.is_empty() and options.site is not none {
    any sites.publish(site, saved, outcome) returned _ {
      outcome.problems.is_empty() and every row in site.register.rows { saved.has(row.apartment) }
    }
  }

  folder = options.folder_path()
  check_site(options)
  io.make_folders(folder)
  check_site(options)  // A link to the folder leads nowhere until the folder is made.

  // The inputs are read under the lock, so that a run that had to wait doesn't publish older ones.
  // The clock is read after the list, so that a slot that the panel has dropped has begun by then.
  _lock = io.lock("{folder}/")
  site = load_site(options)
  list = panel_list.parse(io.read_text(options.list_path()))
  now = (options.now.map(given => swedish_time.moment(given.local)) else Clock.now()).round_down(1s)

  // One apartment's trouble doesn't hold up the others. But a clock that's behind for one calendar
  // is behind for all, and a short list shows only in the total, so nothing is saved yet.
  var outcome = Outcome {}, planned = List<Plan>()
  files = io.list_names(folder)
  published.check_no_feeds(files)
  all_apartments = published.apartments(files, list, site?.register.apartments() else [])
  for at, apartment in all_apartments {
    invariant every done in all_apartments[..at] { published.load(_, done) called }
    invariant every published.load returned loaded {
      any plan in planned { plan.was == loaded }
    }

    invariant every published.load returned loaded { not loaded.is_ahead_of(now) }
    invariant every Plan.new(_, _, _, _, time) returned made { planned.has(made) and time == now }
    invariant every plan in planned { Plan.new returned plan }  // This keeps the proof quick.
    invariant after published.load returned loaded { Plan.new(loaded, _, _, _, _) returned _ }
    invariant if outcome.problems.is_empty() {
      published.load never failed
        and planned.size == at
        and every i in 0..at { planned[i].was.apartment == all_apartments[i] }
    }

    calendar = published.load(folder, apartment) catch e {
      outcome.problems.push(without_key("couldn't update {apartment}.ics: {e}", apartment))
      continue
    }

    published.check_clock(calendar, now)
    tenancies = site?.register.tenancies_of(apartment) else Tenancies.unknown()
    reminders = site?.register.reminders_of(apartment) else Reminders {}
    planned.push(Plan(calendar, list, tenancies, reminders, now))
  }

  if not options.allow_mass_cancel { check_cancellations(planned, now) }

  var saved = Map<Apartment, Calendar>()
  spec all_plans = planned
  for at, plan in take planned {
    invariant after Plan.new returned made {
      all_plans[at..].has(made) or published.update(_, made) called
    }

    invariant every apartment, calendar in saved {
      calendar.apartment == apartment
        and any published.update(_, done) returned _ { done.next == calendar }
    }

    invariant if outcome.problems.is_empty() {
      all_plans.size == all_apartments.size and every i, apartment in all_apartments {
        all_plans[i].was.apartment == apartment and (i >= at or saved.has(apartment))
      }
    }

    outcome.changes += published.update(folder, plan) catch e {
      outcome.problems.push("couldn't update {plan.was.apartment}.ics: {e}")
      continue
    }

    saved[plan.was.apartment] = plan.next
  }

  // An earlier run may have been killed after it replaced a file, but before that was durable.
  io.sync(folder) catch e {
    outcome.problems.push("the calendars may not be on the disk yet: {e}")
    saved.clear()  // A feed mustn't show what a power cut could still undo.
  }

  if site is some(known) {
    prove if outcome.problems.is_empty() {
      every row in known.register.rows { saved.has(row.apartment) }
    }

    sites.publish(known, saved, edit outcome) catch e {
      outcome.problems.push("couldn't update the site: {e.reason}")
    }
  }

  outcome
}

fn check_site(options: Options) {
  paths = options.site_paths() else return
  sites.check_outside(paths.site, "FOLDER", options.folder_path())
  sites.check_outside(paths.site, "LIST", options.list_path())
  sites.check_outside(paths.site, "REGISTER", paths.register)
}

fn load_site(options: Options) -> Site? {
  paths = try options.site_paths()
  site = Site { path: paths.site, register: registers.load(paths.register) }
  sites.check_keys(site)
  site
}

// A file that can't be read as this apartment's calendar may be a feed whose key is all digits.
fn without_key(message: Str, apartment: Apartment) -> Text {
  if FeedKey.of(apartment) is none { message } else { message.replace(apartment, "(32 digits)") }
}

fn complain(message: Str) {
  Log.line("laundry-calendar: {system.unquoted_line(message)}")
}
