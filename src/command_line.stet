// laundry-calendar LIST FOLDER [--now TIME] [--allow-mass-cancel] [--tenants REGISTER --site SITE]
// laundry-calendar --new-keys N
import cli
import ./swedish_time { FullTime }

// Publishes the laundry panel's list as one iCalendar file for each apartment.
pub data Options {
  list: cli.File?,  // the panel's CSV, with the columns apartment, room, date, start and end
  folder: cli.File?,  // where the calendars were published last time, and are to be again
  now: FullTime?,  // the Swedish time to use in place of the clock's, as 2027-01-06T06:00
  allow_mass_cancel: Bool,  // go ahead even if most of the coming bookings would be canceled
  tenants: cli.File?,  // the CSV of tenancies: apartment, from, until, key and optionally remind
  site: cli.File?,  // where to publish each tenancy's feed, for a web host to serve
  new_keys: KeyCount?,  // given alone, print N keys for the register and publish nothing
}
  where new_keys is not none or list is not none and folder is not none,
    "too few arguments for LIST FOLDER: expected 2",
    new_keys is none or list is none and now is none and not allow_mass_cancel and site is none,
    "--new-keys has to be given alone",
    (tenants is none) == (site is none), "--tenants and --site have to be given together"

pub type KeyCount = Int where 1 <= it <= 10_000

pub Options is cli.Cli {
  list as "LIST",
  folder as "FOLDER",
  now as "--now TIME",
  tenants as "--tenants REGISTER",
  site as "--site SITE",
  new_keys as "--new-keys N"
}

pub fn Options.list_path(self) -> Path { (@list else panic("only --new-keys goes without")).path() }

pub fn Options.folder_path(self) -> Path {
  (@folder else panic("only --new-keys goes without")).path()
}

// The register and the site come together or not at all.
pub data SitePaths { register: Path, site: Path }

pub fn Options.site_paths(self) -> SitePaths? {
  SitePaths { register: (try @tenants).path(), site: (try @site).path() }
}
