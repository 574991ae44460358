// laundry-calendar LIST FOLDER [--now TIME]
import cli
import io
import system
import zone
import ./calendars { Reservation }
import ./panel_list
import ./published
import ./swedish_time

// Publishes the laundry panel's list as one iCalendar file for each apartment.
data Options {
  list: cli.File,        // the panel's CSV, with the columns apartment, room, date, start and end
  folder: cli.File,      // where the calendars were published last time, and are to be again
  now: zone.LocalTime?,  // the Swedish time to use in place of the clock's, as 2027-01-06T06:00
}

Options is cli.Cli { list as "LIST", folder as "FOLDER", now as "--now TIME" }

fn main() -> u8 {
  options = cli.read<Options>("laundry-calendar") catch e { return cli.report(e) }
  is_complete = run(options) catch e {
    complain("{e}")
    return 2
  }

  if is_complete { 0 } else { 1 }
}

// Returns false if some calendars couldn't be updated.
fn run(options: Options) -> Bool {
  folder = options.folder.path()
  io.make_folders(folder)

  // The list is read under the lock, so that a run that had to wait doesn't publish an older one.
  // The clock is read after the list, so that a slot that the panel has dropped has begun by then.
  _lock = io.lock("{folder}/")
  list = panel_list.parse(io.read_text(options.list.path()))
  now = (options.now.map(swedish_time.moment) else Clock.now()).round_down(1s)

  is_complete = update_all(folder, list, now)

  // An earlier run may have been killed after it replaced a file, but before that was durable.
  io.sync(folder)
  is_complete
}

// One apartment's trouble doesn't hold up the others.
fn update_all(folder: Path, list: [Reservation], now: Moment) -> Bool {
  var is_complete = true
  for apartment in published.apartments(folder, list) {
    published.update(folder, apartment, list, now) catch e {
      complain("couldn't update {apartment}.ics: {e}")
      is_complete = false
    }
  }

  is_complete
}

fn complain(message: Str) {
  Log.line("laundry-calendar: {system.unquoted_line(message)}")
}
