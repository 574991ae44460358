// Reads the command line, and prints what the run did. The run itself is in runs.stet.
import cli
import io
import system
import ./command_line { Options }
import ./feed_keys
import ./feeds
import ./panel_list
import ./plans { Plan, check_cancellations }
import ./published
import ./runs
import ./sites
import ./swedish_time

// Each calendar is updated in the folder that the command names, from all of the list that it
// names, and for the time that it gives or else the clock's.
claim before published.update(folder, _) {
  any cli.read<Options>(_, _, _, _, _) returned options { folder == options.folder_path() }
}

claim before Plan.new(_, list, _, _, now) {
  any cli.read<Options>(_, _, _, _, _) returned options {
    last io.read_text(options.list_path(), _) returned text
      and last panel_list.parse(text) returned list
      and match options.now {
        some(given) => now == swedish_time.moment(given.local).round_down(1s)
        none => last Clock.now returned clock and now == clock.round_down(1s)
      }
  }
}

// Nothing else writes a file, so the claims on the two `update`s cover all that's ever saved.
claim never uses files except [
  files.read,
  io.make_folders,
  io.lock,
  io.sync,
  io.save,
  io.Folder.open_or_create,
  io.Folder.sync,
  io.Folder.save,
  io.Folder.remove,
]

claim never uses io.save except [published.update]
claim never uses io.Folder.save except [feeds.update]
claim never uses io.Folder.remove except [sites.remove_feeds]
claim never uses feeds.update except [sites.publish]

// Nothing else plans or checks a run, so the claims on `runs.prepare` cover all of that.
claim never uses Clock.now except [runs.prepare]
claim never uses published.apartments except [runs.prepare]
claim never uses Plan.new except [runs.prepare]
claim never uses check_cancellations except [runs.prepare]

fn main() -> u8 {
  options = cli.read<Options>("laundry-calendar") catch e { return cli.report(e) }
  if options.new_keys is some(count) {
    for _ in 0..count { Console.print(feed_keys.generate()) }
    return 0
  }

  outcome = runs.publish(options) catch e {
    complain("{e}")
    return 2
  }

  // Nothing is printed until the work is done, so that a closed pipe can't cut it short.
  for problem in outcome.problems { complain(problem) }
  for change in outcome.changes { Console.print(change) }
  if outcome.problems.is_empty() { 0 } else { 1 }
}

fn complain(message: Str) {
  Log.line("laundry-calendar: {system.unquoted_line(message)}")
}
