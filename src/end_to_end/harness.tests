// The tests in this folder run the real main on a simulated machine, and each file has one subject.
// A test sets up with `given`, runs with `publish`, and expects a refusal with `expect_refused`.
import io
import server/scenarios { CommandResult, read_file, read_file_bytes, run_command, write_file }
import ../main
import ../samples { key }

pub const header = "apartment;room;date;start;end\n"
pub const register_header = "apartment;from;until;key\n"

// One run of the command, with the whole text of its inputs. It only has a site if it has a
// register.
pub data Run {
  now: Text,
  list: Text,
  register: Text? = none,
  folder: Text = "out",
  site: Text = "site",
  options: Text = "",
}

// Writes the run's inputs, and returns its arguments. Runs that overlap need different `name`s.
pub fn Run.command(self, name: Str = "run") -> Text {
  write_file("{name}-list.csv", @list)
  var command = "{name}-list.csv {@folder} --now {@now}"
  if @register is some(register) {
    write_file("{name}-tenants.csv", register)
    command.add(" --tenants {name}-tenants.csv --site {@site}")
  }

  "{command} {@options}".trim()
}

pub fn publish(run: Run) -> CommandResult { run_command(run.command()) }

// Plays a scene on a new machine, once these runs have succeeded there.
pub fn given(runs: [Run], scene: fn()) {
  scenarios.run(main.main, autostart: false, () => {
    for run in runs { expect publish(run).exit_code == 0 }
    scene()
  })
}

// Returns the line that a run logs for this message.
pub fn complaint(message: Str) -> Text { "laundry-calendar: {message}\n" }

// Expects a command to be refused, and to change no published file. It's refused just the same with
// --allow-mass-cancel, unless this `is_liftable`.
pub fn expect_refused(command: Str, message: Str, is_liftable: Bool = false) {
  before = published_files()
  refusal = CommandResult { exit_code: 2, stderr: complaint(message) }
  expect run_command(command) == refusal
  expect published_files() == before
  if is_liftable { return }

  expect run_command("--allow-mass-cancel {command}") == refusal
  expect published_files() == before
}

// The name and the contents of each file in a folder.
pub type Files = List<(Text, List<u8>?)>

pub fn files_in(folder: Str) -> Files {
  var files: Files = []
  names = io.list_names("./{folder}") catch io.Error { reason: :missing, .. } { [] }
  for name in names { files.push((name, read_file_bytes("{folder}/{name}"))) }
  files
}

pub fn published_files() -> (Files, Files) { (files_in("out"), files_in("site")) }

pub fn calendar(apartment: Str) -> Text {
  read_file("out/{apartment}.ics") else panic("it was published")
}

// Returns the values of a property in an apartment's calendar.
pub fn values(apartment: Str, name: Str) -> List<Text> {
  calendar(apartment).lines().filter_map(line => copy (try line.strip_prefix("{name}:")))
}

pub fn feed(number: Int) -> Text? { read_file("site/{key(number)}.ics") }

// Returns the text of each event in a file, which may be missing.
pub fn events_in(contents: Text?) -> List<Text> {
  text = contents else return []
  text.split_text("BEGIN:VEVENT").list()[1..].map(rest => copy rest.cut_text("END:VEVENT").0)
}
