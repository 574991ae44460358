// One run of the command. First it reads and checks everything, and may be refused. Only then does
// it change a calendar or a feed.
part run_rules

import io
import ./calendars { Apartment, Calendar, Reservation }
import ./command_line { Options }
import ./file_names
import ./panel_list
import ./plans { Plan, check_cancellations }
import ./published
import ./registers
import ./reminders { Reminders }
import ./report { Outcome }
import ./sites { Site }
import ./swedish_time
import ./tenancies { Tenancies }

// A run that has passed every check. Its `problems` are the calendars that it couldn't read.
data Run { plans: List<Plan>, site: Site?, problems: List<Text> }

// If this fails, no calendar or feed has been changed. The claims here are on the run as a whole,
// and those on `prepare` say what its plans are made from.
pub fn publish(options: Options) -> Outcome {
  claim before io.read_text(_, _) { io.lock returned _ }
  claim prepare.calls.size <= 1
  claim if fails { published.update never called and sites.publish never called }

  // What's saved was planned, and has passed each check.
  claim before published.update(_, plan) {
    Plan.new returned plan
      and has_checked_keys(options)
      and has_checked_clock()
      and (options.allow_mass_cancel or has_counted(plan))
  }

  // The feeds go by the same register, and by calendars that were saved and then synced.
  claim before sites.publish(site, _, _) { last registers.load returned site.register }
  claim before sites.publish(_, saved, _) { are_on_disk(saved, options.folder_path()) }

  // No apartment is left out, and no failure goes unreported.
  claim if succeeds { has_tried_whole_list() }
  claim if succeeds { has_planned_every_calendar() }
  claim if succeeds { has_tried_every_plan() }
  claim if succeeds and result.problems.is_empty() {
    published.load never failed and published.update never failed
  }

  claim if succeeds and result.problems.is_empty() and options.site is not none {
    has_published_whole_site()
  }

  folder = options.folder_path()
  check_paths(options)
  io.make_folders(folder)
  check_paths(options)  // A link to the folder leads nowhere until the folder is made.

  // The inputs are read under the lock, so that a run that had to wait doesn't publish older ones.
  _lock = io.lock("{folder}/")
  run = prepare(options)

  // From here on, nothing is refused.
  carry_out(run, folder)
}

fn check_paths(options: Options) {
  paths = options.site_paths() else return
  sites.check_outside(paths.site, "FOLDER", options.folder_path())
  sites.check_outside(paths.site, "LIST", options.list_path())
  sites.check_outside(paths.site, "REGISTER", paths.register)
}

// Reads the inputs and the calendars, and works out what to save. It changes no file.
fn prepare(options: Options) -> Run {
  claim before Clock.now { io.read_text returned _ }

  // The apartments are found among all of the folder's files, once those are known to be no site's.
  claim before published.apartments(files, _, _) {
    last io.list_names(options.folder_path()) returned files
      and published.check_no_feeds(files) returned _
  }

  // Each plan is for the calendar in the apartment's file, and goes by the command's register.
  claim before Plan.new(was, _, tenancies, reminders, _) {
    published.load(options.folder_path(), was.apartment) returned was
      and are_as_registered(options, was.apartment, tenancies, reminders)
  }

  // Cancellations are counted over every calendar that could be read, unless the option lifts that.
  claim before check_cancellations(checked, now) { are_all_the_plans(checked, now) }
  claim if options.allow_mass_cancel { check_cancellations never called }

  // The site isn't left out, and nor is any apartment in its register or on the list.
  claim if succeeds { is_named_by(options, result.site) }
  claim if succeeds { result.has_plan_for_each_row() }
  claim if succeeds { has_tried_whole_list() }

  folder = options.folder_path()
  site = load_site(options)

  // The clock is read after the list, so that a slot that the panel has dropped has begun by then.
  list = panel_list.parse(io.read_text(options.list_path()))
  now = (options.now.map(given => swedish_time.moment(given.local)) else Clock.now()).round_down(1s)

  files = io.list_names(folder)
  published.check_no_feeds(files)
  apartments = published.apartments(files, list, site?.register.apartments() else [])
  run = plan_each(folder, apartments, list, site, now)
  if not options.allow_mass_cancel { check_cancellations(run.plans, now) }
  run
}

fn load_site(options: Options) -> Site? {
  claim if succeeds { is_named_by(options, result) and has_checked_keys(options) }

  paths = try options.site_paths()
  site = Site { path: paths.site, register: registers.load(paths.register) }
  sites.check_keys(site)
  site
}

// A calendar that can't be read doesn't hold up the others. But a clock that's behind for one
// calendar is behind for all, so that refuses the run.
fn plan_each(
  folder: Path,
  apartments: [Apartment],
  list: [Reservation],
  take site: Site?,
  now: Moment,
) -> Run {
  claim if succeeds {
    result.site == old site
      and every apartment in apartments { published.load(_, apartment) called }
  }

  claim if succeeds and result.problems.is_empty() {
    published.load never failed and every apartment in apartments {
      any plan in result.plans { plan.was.apartment == apartment }
    }
  }

  var planned = List<Plan>(), problems = List<Text>()
  for at, apartment in apartments {
    invariant every done in apartments[..at] { published.load(_, done) called }
    invariant every published.load returned loaded {
      any plan in planned { plan.was == loaded }
    }

    invariant every published.load returned loaded { not loaded.is_ahead_of(now) }
    invariant every Plan.new(_, _, _, _, time) returned made { planned.has(made) and time == now }
    invariant every plan in planned { Plan.new returned plan }  // This keeps the proof quick.
    invariant has_planned_every_calendar()
    invariant if problems.is_empty() {
      published.load never failed
        and planned.size == at
        and every i in 0..at { planned[i].was.apartment == apartments[i] }
    }

    calendar = published.load(folder, apartment) catch e {
      problems.push("couldn't update {file_names.safe_name(apartment)}: {e}")
      continue
    }

    published.check_clock(calendar, now)
    tenancies = site?.register.tenancies_of(apartment) else Tenancies.unknown()
    reminders = site?.register.reminders_of(apartment) else Reminders {}
    planned.push(Plan(calendar, list, tenancies, reminders, now))
  }

  Run { plans: planned, site, problems }
}

// Saves the calendars, and then the feeds. What goes wrong is one more of the outcome's problems.
fn carry_out(take run: Run, folder: Path) -> Outcome {
  proved require run.has_plan_for_each_row()

  claim every plan in (old run).plans { published.update(_, plan) called }
  claim if result.problems.is_empty() {
    (old run).problems.is_empty() and published.update never failed
  }

  claim if result.problems.is_empty() and (old run).site is not none { has_published_whole_site() }

  var outcome = Outcome { problems: take run.problems }
  var saved = save_each(folder, take run.plans, edit outcome)

  // An earlier run may have been killed after it replaced a file, but before that was durable.
  io.sync(folder) catch e {
    outcome.problems.push("the calendars may not be on the disk yet: {e}")
    saved.clear()  // A feed mustn't show what a power cut could still undo.
  }

  if run.site is some(site) {
    sites.publish(site, saved, edit outcome) catch e {
      outcome.problems.push("couldn't update the site: {e.reason}")
    }
  }

  outcome
}

// Returns the calendars that are now in their files.
fn save_each(
  folder: Path,
  take planned: List<Plan>,
  edit outcome: Outcome,
) -> Map<Apartment, Calendar> {
  claim every apartment, calendar in result {
    calendar.apartment == apartment
      and any published.update(_, done) returned _ { done.next == calendar }
  }

  claim if outcome.problems.is_empty() {
    published.update never failed and every plan in old planned { result.has(plan.was.apartment) }
  }

  var saved = Map<Apartment, Calendar>()
  spec all_plans = planned
  for at, plan in take planned {
    invariant if outcome.problems.is_empty() {
      every done in all_plans[..at] { saved.has(done.was.apartment) }
    }

    outcome.changes += published.update(folder, plan) catch e {
      outcome.problems.push("couldn't update {file_names.of_calendar(plan.was.apartment)}: {e}")
      continue
    }

    saved[plan.was.apartment] = plan.next
  }

  saved
}
