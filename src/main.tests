// These tests run the real main on a simulated machine.
import file_details
import server/scenarios {
  CommandResult, check_all_or_nothing, check_concurrent, main_host, read_file, run_command,
  write_file,
}
import sim
import ./calendars { Apartment, Calendar }
import ./ics
import ./samples { SmallSlot, key }

const header = "apartment;room;date;start;end\n"

const monday = header + """
  1101;Room 1;2027-01-04;07:00;10:00
  1101;Room 1;2027-01-04;10:00;13:00
  1101;Room 1;2027-01-11;07:00;10:00
  1102;Room 2;2027-01-07;16:00;19:00
  1201;Room 1;2027-01-08;19:00;22:00
  """

fn file(apartment: Str) -> Text {
  read_file("out/{apartment}.ics") else panic("it was published")
}

fn refusal(canceled: Int, total: Int) -> Text {
  "laundry-calendar: the list may be cut short, since it would cancel {canceled} events, with "
    + "{total} confirmed and not yet begun. If that's right, run again with --allow-mass-cancel\n"
}

// Publishes a list to the folder `out`, at a time in January 2027.
fn publish_at(time: Str, list: Str, options: Str = "") -> CommandResult {
  write_file("list", list)
  run_command("list out --now 2027-01-{time} {options}".trim())
}

// Apartments from 1201 on have an evening each, from January 11.
fn evening_rows(count: Int) -> Text {
  List.filled_by(count, i => "{1201 + i};Tvättstuga 1;2027-01-{11 + i};16:00;19:00\n").join("")
}

fn evening_lines(verb: Str, from: Int, to: Int) -> Text {
  List
    .filled_by(
      to - from,
      i => "{1201 + from + i} {verb}: Tvättstuga 1, 2027-01-{11 + from + i} 16:00–19:00\n",
    )
    .join("")
}

test "a morning with repeated columns, a fast panel and short exports" with scenarios {
  early = "1101;Tvättstuga 1;2027-01-04;07:00;10:00\n1102;Tvättstuga 2;2027-01-04;07:00;10:00\n"
  later = "1102;Tvättstuga 2;2027-01-04;10:00;13:00\n"
  given_up = "1103;Tvättstuga 3;2027-01-04;07:00;10:00\n"
  sunday = "1101;Tvättstuga 1;2027-01-10;07:00;10:00\n"
  scenarios.run(main, autostart: false, () => {
    noted = (early + later + given_up + evening_rows(9)).replace("\n", ";a;b\n")
    expect publish_at("03T06:00", "apartment;room;date;start;end;note;note\n" + noted)
      == CommandResult {
        stdout: "1101 added: Tvättstuga 1, 2027-01-04 07:00–10:00\n"
          + "1102 added: Tvättstuga 2, 2027-01-04 07:00–13:00\n"
          + "1103 added: Tvättstuga 3, 2027-01-04 07:00–10:00\n"
          + evening_lines("added", 0, 9),
      }

    expect publish_at("04T06:54", header + early + later + evening_rows(9))
      == CommandResult { stdout: "1103 canceled: Tvättstuga 3, 2027-01-04 07:00–10:00\n" }
    expect publish_at("04T06:55", header + sunday + later + evening_rows(9))
      == CommandResult { stdout: "1101 added: Tvättstuga 1, 2027-01-10 07:00–10:00\n" }

    // Six of ten is too many, but five is only half.
    expect publish_at("04T09:57", header + sunday + evening_rows(3))
      == CommandResult { exit_code: 2, stderr: refusal(6, 10) }
    expect publish_at("04T09:57", header + sunday + evening_rows(4))
      == CommandResult { stdout: evening_lines("canceled", 4, 9) }

    expect publish_at("04T12:00", header) == CommandResult { exit_code: 2, stderr: refusal(5, 5) }
    expect publish_at("04T12:00", header, "--allow-mass-cancel") == CommandResult {
      stdout: "1101 canceled: Tvättstuga 1, 2027-01-10 07:00–10:00\n"
        + evening_lines("canceled", 0, 4),
    }
  })
}

const register_header = "apartment;from;until;key\n"
const with_site = "--tenants tenants --site site"

// 1101 changes hands at the end of January.
fn handover() -> Text {
  "1101;2027-02-01;;{key(2)}\n1101;2020-01-01;2027-01-31;{key(1)}\n"
}

// Publishes these rows of a list and of a register to the folders `out` and `site`.
fn publish_site_at(time: Str, list: Str, register: Str) -> CommandResult {
  write_file("tenants", register_header + register)
  publish_at(time, header + list, with_site)
}

test "a site that would serve the calendars, the list or the register is refused" with scenarios {
  (command, operand) = each(
    ("list site --tenants tenants --site ./site/", "FOLDER"),
    ("list site/calendars --tenants tenants --site site", "FOLDER"),
    ("list out --tenants tenants --site .", "FOLDER"),
    ("list out --tenants tenants --site link", "FOLDER"),
    ("www/a/list out --tenants tenants --site www", "LIST"),
    ("list out --tenants www/a/tenants --site www", "REGISTER"),
  )
  scenarios.run(main, autostart: false, () => {
    for folder in ["", "www/a/"] {
      write_file("{folder}list", monday)
      write_file("{folder}tenants", register_header + handover())
    }

    file_details.make_symlink("out", "link")
    expect run_command("{command} --now 2027-01-04T06:00") == CommandResult {
      exit_code: 2,
      stderr: "laundry-calendar: SITE can't be or contain {operand}, which would then be public\n",
    }
  })
}

fn feed(number: Int) -> Text? { read_file("site/{key(number)}.ics") }

// Returns the text of each event in a file, which may be missing.
fn events_in(contents: Text?) -> List<Text> {
  text = contents else return []
  text.split_text("BEGIN:VEVENT").list()[1..].map(rest => copy rest.cut_text("END:VEVENT").0)
}

const before_midnight = "1101;Tvättstuga 1;2027-01-31;21:00;24:00\n"
const after_midnight = "1101;Tvättstuga 1;2027-02-01;00:00;03:00\n"

test "a morning with a move-in, a vacancy, a bad register and withdrawn keys" with scenarios {
  leaving = "1201;2024-03-01;2027-01-29;{key(3)}\n"
  register = handover() + leaving + "1102;2025-06-01;;{key(4)}\n"
  upstairs = "1201;Tvättstuga 1;2027-01-29;19:00;22:00\n1201;Tvättstuga 1;2027-01-30;07:00;10:00\n"
  first = "1101;Tvättstuga 1;2027-01-28;07:00;10:00\n1101;Tvättstuga 1;2027-01-30;16:00;19:00\n"
  moved = "1101;Tvättstuga 1;2027-01-29;07:00;10:00\n1101;Tvättstuga 1;2027-02-02;16:00;19:00\n"
  whole = moved + upstairs + before_midnight + after_midnight
  scenarios.run(main, autostart: false, () => {
    expect publish_site_at("25T06:00", first + upstairs, register) == CommandResult {
      stdout: "1101 added: Tvättstuga 1, 2027-01-28 07:00–10:00\n"
        + "1101 added: Tvättstuga 1, 2027-01-30 16:00–19:00\n"
        + "1201 added: Tvättstuga 1, 2027-01-29 19:00–22:00\n"
        + "1201 added: Tvättstuga 1, 2027-01-30 07:00–10:00 [no tenant]\n"
        + "1101 feed created: from 2020-01-01\n"
        + "1101 feed created: from 2027-02-01\n"
        + "1102 feed created: from 2025-06-01\n"
        + "1201 feed created: from 2024-03-01\n",
    }

    expect publish_site_at("25T07:00", moved + upstairs, register) == CommandResult {
      stdout: "1101 moved: Tvättstuga 1, 2027-01-29 07:00–10:00 "
        + "(was Tvättstuga 1, 2027-01-28 07:00–10:00)\n"
        + "1101 canceled: Tvättstuga 1, 2027-01-30 16:00–19:00\n"
        + "1101 added: Tvättstuga 1, 2027-02-02 16:00–19:00\n",
    }

    expect publish_site_at("25T08:00", whole, register) == CommandResult {
      stdout: "1101 added: Tvättstuga 1, 2027-01-31 21:00–00:00\n"
        + "1101 added: Tvättstuga 1, 2027-02-01 00:00–03:00\n",
    }

    expect [1, 2, 3, 4].map(number => events_in(feed(number)).size) == [3, 2, 1, 0]

    message = "the register: line 3: an earlier row has the same apartment on one of these days"
    expect publish_site_at("25T09:00", moved + upstairs, handover().replace("02-01", "01-31"))
      == CommandResult { exit_code: 2, stderr: "laundry-calendar: {message}\n" }
    expect publish_site_at("25T10:00", whole, handover() + "1102;2025-06-01;;{key(5)}\n")
      == CommandResult { stdout: "1102 feed created: from 2025-06-01\nfeeds removed: 2\n" }
  })
}

const neighbors = "1101;A;2027-01-28;07:00;10:00\n1102;B;2027-01-29;16:00;19:00\n"

fn neighbors_register() -> Text { "1101;2020-01-01;;{key(1)}\n1102;2020-01-01;;{key(2)}\n" }

// Runs a test's commands on a machine where 1101 and 1102 each have a booking and a feed.
fn after_neighbors(scene: fn()) {
  scenarios.run(main, autostart: false, () => {
    expect publish_site_at("25T06:00", neighbors, neighbors_register()).exit_code == 0
    scene()
  })
}

// Returns the name and the contents of each file in `out` and `site`.
fn published_files() -> List<(Text, Text?)> {
  var files = List<(Text, Text?)>()
  for name in io.list_names("out") { files.push(("out/{name}", read_file("out/{name}"))) }
  for name in io.list_names("site") { files.push(("site/{name}", read_file("site/{name}"))) }
  files
}

// Expects a run to be refused, with or without --allow-mass-cancel, and to change no file.
fn expect_refused(arguments: Str, message: Str) {
  before = published_files()
  for option in ["", " --allow-mass-cancel"] {
    expect run_command("{arguments} --now 2027-01-25T07:00{option}")
      == CommandResult { exit_code: 2, stderr: "laundry-calendar: {message}\n" }
    expect published_files() == before
  }
}

const hidden_row = "a quoted cell seems to run on into the next row, so look for a stray quote"

fn wrong_feed(line: Int) -> Text {
  "the register: line {line}: this key's feed in SITE is for another apartment. "
    + "If the row is right, give it a new key or delete that feed"
}

const looks_like_site = "FOLDER looks like a site, since it has a file that's named like a feed"

fn strays_in_site(count: Str) -> Text {
  "laundry-calendar: SITE has {count} named like an apartment's calendar, whose address anyone can "
    + "guess\n"
}

test "SITE isn't taken for FOLDER" with scenarios {
  after_neighbors(() => {
    expect_refused(each("list site", "list site --tenants tenants --site out"), looks_like_site)
  })
}

test "a calendar that's in SITE is reported by every run, after the usual work" with scenarios {
  after_neighbors(() => {
    stray = file("1101")
    write_file("site/1101.ics", stray)
    list = neighbors.replace(";A;", ";C;")
    expect publish_site_at("25T07:00", list, neighbors_register()) == CommandResult {
      exit_code: 1,
      stdout: "1101 moved: C, 2027-01-28 07:00–10:00 (was A, 2027-01-28 07:00–10:00)\n",
      stderr: strays_in_site("1 file"),
    }

    expect read_file("site/1101.ics") == stray and feed(1) == file("1101")
    write_file("site/1102.ics", "")
    expect publish_site_at("25T08:00", list, neighbors_register())
      == CommandResult { exit_code: 1, stderr: strays_in_site("2 files") }
  })
}

// A file's name, whose stem is digits and then one more character.
data Name { size: StemSize, last: Last, is_ics: Bool }

table StemSize | count: Int {
  one          | 1
  short        | 31
  exact        | 32
  long         | 33
}

table Last | spelling: Str {
  digit    | "7"
  small    | "k"
  capital  | "K"
  hyphen   | "-"
  dot      | "."
}

type Names = List<Name> where it.size <= 4

fn Name.spelling(self) -> Text {
  "1".repeat(@size.count - 1) + @last.spelling + if @is_ics { ".ics" } else { ".ics.bak" }
}

fn Name.is_like_feed(self) -> Bool { @is_ics and @size is :exact and @last is :digit | :small }
fn Name.is_like_calendar(self) -> Bool { @is_ics and @last is :digit | :capital | :hyphen }

test "FOLDER is refused just if it has a name that only a feed could have" (name: Name)
    with scenarios {
  arguments = each("list out", "list out {with_site}")
  after_neighbors(() => {
    apartment = Apartment.of(name.spelling().trim_suffix(".ics")) else "7"
    write_file("out/{name.spelling()}", ics.write(Calendar { apartment }))
    if name.is_like_feed() and not name.is_like_calendar() {
      expect_refused(arguments, looks_like_site)
    } else {
      expect run_command("{arguments} --now 2027-01-25T07:00") == CommandResult {}
    }
  })
}

test "SITE's names that only a calendar could have are counted, and left alone" (names: Names)
    with scenarios {
  after_neighbors(() => {
    for name in names { write_file("site/{name.spelling()}", "mine") }
    strays = names.filter(name => name.is_like_calendar() and not name.is_like_feed())
    count = Set.of(strays.map(name => name.spelling())).size
    outcome = publish_site_at("25T07:00", neighbors, neighbors_register())
    expect (outcome.exit_code, outcome.stderr)
      == if count == 0 { (0, "") } else { (1, strays_in_site(count.with_noun("file", "files"))) }
    expect strays.all(name => read_file("site/{name.spelling()}") == "mine")
  })
}

test "a morning with residents' names, ditto marks, swapped keys and a stray calendar"
    with scenarios {
  first = "apartment;room;date;start;end;residents\n"
    + "1102;Tvättstuga 2;2027-01-29;16:00;19:00;\"Ek, Cia\nEk, Dan\"\n"
    + "0901;Tvättstuga 1;2027-01-28;07:00;10:00;\"Berg, Anna\nBerg, Bo\"\n"
    + "1201;Tvättstuga 1;2027-01-30;10:00;13:00;\"Lind, Eva\nLind, Per\"\n"
  with_dittos = "apartment;note;room;date;start;end\n"
    + "1102;paid;Tvättstuga 2;2027-01-31;16:00;19:00\n"
    + "0901;\";Tvättstuga 1;2027-01-28;07:00;10:00\n1201;\";Tvättstuga 1;2027-01-30;10:00;13:00\n"
  moved = "1102;Tvättstuga 2;2027-01-31;16:00;19:00\n0901;Tvättstuga 1;2027-01-28;07:00;10:00\n"
    + "1201;Tvättstuga 1;2027-01-30;10:00;13:00\n"
  (ek, berg, lind) =
    ("1102;2025-06-01;;{key(1)}", "0901;2020-01-01;;{key(2)}", "1021;2024-03-01;;{key(3)}")
  register = register_header + "{ek}\n{berg}\n{lind}\n"
  scenarios.run(main, autostart: false, () => {
    write_file(
      "tenants",
      "apartment;from;until;key;residents\n{ek};\"Ek, Cia\nEk, Dan\"\n"
        + "{berg};\"Berg, Anna\nBerg, Bo\"\n{lind};\"Lind, Eva\nLind, Per\"\n",
    )
    expect publish_at("25T06:00", first, with_site) == CommandResult {
      stdout: "0901 added: Tvättstuga 1, 2027-01-28 07:00–10:00\n"
        + "1102 added: Tvättstuga 2, 2027-01-29 16:00–19:00\n"
        + "1201 added: Tvättstuga 1, 2027-01-30 10:00–13:00 [no tenant]\n"
        + "0901 feed created: from 2020-01-01\n"
        + "1021 feed created: from 2024-03-01\n"
        + "1102 feed created: from 2025-06-01\n",
    }

    write_file("list", with_dittos)
    write_file("tenants", register)
    expect_refused("list out {with_site}", "line 3: {hidden_row}")

    write_file("list", header + moved)
    expect_refused("list site", looks_like_site)
    for (slip, message) in [
      (
        "apartment;from;until;key;note\n{ek};paid\n{berg};\"\n{lind};\"\n",
        "the register: line 3: {hidden_row}",
      ),
      (
        register_header + "1102;2025-06-01;;{key(2)}\n0901;2020-01-01;;{key(1)}\n{lind}\n",
        wrong_feed(2),
      ),
      (register.replace("0901", "901"), wrong_feed(3)),
      (
        register + "1202-{key(4)};2024-03-01;;{key(4)}\n",
        "the register: line 5: the apartment looks like a key",
      ),
    ] {
      write_file("tenants", slip)
      expect_refused("list out {with_site}", message)
    }

    stray = "BEGIN:VCALENDAR\r\nEND:VCALENDAR\r\n"
    write_file("site/1102.ics", stray)
    expect publish_site_at("25T13:00", moved, "{ek}\n{berg}\n1201;2024-03-01;;{key(5)}\n")
      == CommandResult {
        exit_code: 1,
        stdout: "1102 moved: Tvättstuga 2, 2027-01-31 16:00–19:00 "
          + "(was Tvättstuga 2, 2027-01-29 16:00–19:00)\n"
          + "1201 feed created: from 2024-03-01\nfeeds removed: 1\n",
        stderr: strays_in_site("1 file"),
      }

    expect read_file("site/1102.ics") == stray and feed(1) == file("1102")
  })
}
