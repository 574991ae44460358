// What a run has to have done, for the claims in runs.stet. Most of these functions look back
// over the calls that have been made so far.
part of runs

// Whether the register's keys have been checked against the site, if the command names one.
spec fn has_checked_keys(options: Options) -> Bool {
  if options.site is some(file) {
    any sites.check_keys(site) returned _ {
      site.path == file.path() and last registers.load returned site.register
    }
  }
}

// Whether there's a site just if the command names one, and it has the register that the command
// names.
spec fn is_named_by(options: Options, site: Site?) -> Bool {
  match options.tenants {
    some(file) => site is some(found) and last registers.load(file.path()) returned found.register
    none => site is none
  }
}

// Whether no calendar in the folder shows the run's time to be past.
spec fn has_checked_clock() -> Bool {
  has_tried_every_apartment()
    and every Plan.new(_, _, _, _, now) returned _ {
      every published.load returned calendar { not calendar.is_ahead_of(now) }
    }
}

// Whether the count of cancellations has passed, with this plan in it.
spec fn has_counted(plan: Plan) -> Bool {
  last check_cancellations(checked, _) returned _ and checked.has(plan)
}

// Whether each of these calendars was saved, and the folder has been synced since.
spec fn are_on_disk(saved: Map<Apartment, Calendar>, folder: Path) -> Bool {
  every _, calendar in saved {
    (any published.update(_, plan) returned _ { plan.next == calendar })
      and after published.update returned _ { io.sync(folder) returned _ }
  }
}

spec fn has_tried_every_plan() -> Bool {
  after Plan.new returned plan { published.update(_, plan) called }
}

// Whether the site was published without a problem, and had a calendar for each row.
spec fn has_published_whole_site() -> Bool {
  any sites.publish(site, saved, outcome) returned _ {
    outcome.problems.is_empty() and every row in site.register.rows { saved.has(row.apartment) }
  }
}

// Whether these are the apartment's tenancies and reminders in the register that the command names.
spec fn are_as_registered(
  options: Options,
  apartment: Apartment,
  tenancies: Tenancies,
  reminders: Reminders,
) -> Bool {
  match options.tenants {
    some(file) => last registers.load(file.path()) returned register
      and tenancies == register.tenancies_of(apartment)
      and reminders == register.reminders_of(apartment)
    none => tenancies == Tenancies.unknown() and reminders == Reminders {}
  }
}

// Whether there's one of these for each calendar that could be read, and all are for this time.
spec fn are_all_the_plans(checked: [Plan], now: Moment) -> Bool {
  has_tried_every_apartment()
    and (every published.load returned calendar {
      any plan in checked { plan.was == calendar }
    })
    and checked.size == Plan.new.calls.size
    and every Plan.new(_, _, _, _, time) returned plan { checked.has(plan) and time == now }
}

spec fn has_tried_every_apartment() -> Bool {
  last published.apartments returned apartments
    and every apartment in apartments { published.load(_, apartment) called }
}

// Whether those apartments were also worked out from all of the list.
spec fn has_tried_whole_list() -> Bool {
  last panel_list.parse returned list
    and last published.apartments(_, list, _) returned apartments
    and every apartment in apartments { published.load(_, apartment) called }
}

spec fn has_planned_every_calendar() -> Bool {
  after published.load returned calendar { Plan.new(calendar, _, _, _, _) returned _ }
}

// Whether each apartment in the register has a plan, unless there's a problem to report.
spec fn Run.has_plan_for_each_row(self) -> Bool {
  if @problems.is_empty() and @site is some(site) {
    every row in site.register.rows {
      any plan in @plans { plan.was.apartment == row.apartment }
    }
  }
}
