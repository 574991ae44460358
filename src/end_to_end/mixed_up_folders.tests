// That SITE serves nothing private, and that it and FOLDER aren't taken for each other.
import file_details
import server/scenarios { CommandResult, read_file, write_file }
import ../calendars { Apartment, Calendar }
import ../ics
import ./buildings { handover_rows, monday, neighbors, neighbors_again }
import ./harness { Run, calendar, complaint, expect_refused, feed, given, publish, register_header }
import ./messages { looks_like_site, strays_in_site }

test "a site that would serve the calendars, the list or the register is refused" with scenarios {
  (command, operand) = each(
    ("list site --tenants tenants --site ./site/", "FOLDER"),
    ("list site/calendars --tenants tenants --site site", "FOLDER"),
    ("list out --tenants tenants --site .", "FOLDER"),
    ("list out --tenants tenants --site link", "FOLDER"),
    ("www/a/list out --tenants tenants --site www", "LIST"),
    ("list out --tenants www/a/tenants --site www", "REGISTER"),
  )
  given([], () => {
    for folder in ["", "www/a/"] {
      write_file("{folder}list", monday.list)
      write_file("{folder}tenants", register_header + handover_rows)
    }

    file_details.make_symlink("out", "link")
    expect_refused(
      "{command} --now 2027-01-04T06:00",
      "SITE can't be or contain {operand}, which would then be public",
    )
  })
}

test "SITE isn't taken for FOLDER" with scenarios {
  register = each(none, neighbors.register)
  swapped = Run { ..neighbors_again, register, folder: "site", site: "out" }
  given([neighbors], () => expect_refused(swapped.command(), looks_like_site))
}

test "a calendar that's in SITE is reported by every run, after the usual work" with scenarios {
  given([neighbors], () => {
    stray = calendar("1101")
    write_file("site/1101.ics", stray)
    moved = Run { ..neighbors_again, list: neighbors.list.replace(";A;", ";C;") }
    expect publish(moved) == CommandResult {
      exit_code: 1,
      stdout: "1101 moved: C, 2027-01-28 07:00–10:00 (was A, 2027-01-28 07:00–10:00)\n",
      stderr: complaint(strays_in_site("1 file")),
    }

    expect read_file("site/1101.ics") == stray and feed(1) == calendar("1101")
    write_file("site/1102.ics", "")
    expect publish(Run { ..moved, now: "2027-01-25T08:00" })
      == CommandResult { exit_code: 1, stderr: complaint(strays_in_site("2 files")) }
  })
}

// A file's name, whose stem is digits and then one more character.
data Name { size: StemSize, last: Last, is_ics: Bool }

table StemSize | count: Int {
  one          | 1
  short        | 31
  exact        | 32
  long         | 33
}

table Last | spelling: Str {
  digit    | "7"
  small    | "k"
  capital  | "K"
  hyphen   | "-"
  dot      | "."
}

type Names = List<Name> where it.size <= 4

fn Name.spelling(self) -> Text {
  "1".repeat(@size.count - 1) + @last.spelling + if @is_ics { ".ics" } else { ".ics.bak" }
}

fn Name.is_like_feed(self) -> Bool { @is_ics and @size is :exact and @last is :digit | :small }
fn Name.is_like_calendar(self) -> Bool { @is_ics and @last is :digit | :capital | :hyphen }

test "FOLDER is refused just if it has a name that only a feed could have" (name: Name)
    with scenarios {
  run = Run { ..neighbors_again, register: each(none, neighbors.register) }
  given([neighbors], () => {
    apartment = Apartment.of(name.spelling().trim_suffix(".ics")) else "7"
    write_file("out/{name.spelling()}", ics.write(Calendar { apartment }))
    if name.is_like_feed() and not name.is_like_calendar() {
      expect_refused(run.command(), looks_like_site)
    } else {
      expect publish(run) == CommandResult {}
    }
  })
}

test "SITE's names that only a calendar could have are counted, and left alone" (names: Names)
    with scenarios {
  given([neighbors], () => {
    for name in names { write_file("site/{name.spelling()}", "mine") }
    strays = names.filter(name => name.is_like_calendar() and not name.is_like_feed())
    count = Set.of(strays.map(name => name.spelling())).size
    outcome = publish(neighbors_again)
    reported = complaint(strays_in_site(count.with_noun("file", "files")))
    expect (outcome.exit_code, outcome.stderr) == if count == 0 { (0, "") } else { (1, reported) }
    expect strays.all(name => read_file("site/{name.spelling()}") == "mine")
  })
}
