// That a key doesn't pass to another apartment, and that none is printed.
import io
import server/scenarios { CommandResult, check_concurrent, run_command, write_file }
import ../calendars { Calendar }
import ../ics
import ../samples { key }
import ./buildings { neighbors, neighbors_again, neighbors_rows }
import ./harness {
  Run, calendar, complaint, expect_refused, feed, given, header, publish, register_header,
}
import ./messages { wrong_feed }

fn with_tenants(rows: Str) -> Run { Run { ..neighbors_again, register: register_header + rows } }

test "two keys that change places are refused" with scenarios {
  swapped = with_tenants("1102;2020-01-01;;{key(1)}\n1101;2020-01-01;;{key(2)}\n")
  given([neighbors], () => expect_refused(swapped.command(), wrong_feed(2)))
}

test "a number that loses its leading zero is refused" with scenarios {
  list = neighbors.list + each("", "0901;A;2027-01-30;07:00;10:00\n")
  register = register_header + neighbors_rows + "\n0901;2020-01-01;;{key(3)}\n"
  given([neighbors, Run { ..neighbors, list, register }], () => {
    shortened = Run { ..neighbors_again, list, register: register.replace("0901", "901") }
    expect_refused(shortened.command(), wrong_feed(5))
  })
}

// Which apartment each of three keys is for, if it's in the register at all.
type Lettings = [Flat?; 3]

table Flat     | number: Str {
  with_zero    | "0901"
  without_zero | "901"
  unbooked     | "7"
}

test "a run is refused just if it would pass a feed to another apartment" (registers: [Lettings; 3])
    with scenarios {
  list = header + "0901;A;2027-01-28;07:00;10:00\n901;B;2027-01-29;16:00;19:00\n"
  given([], () => {
    var owners: Lettings = [none; 3]
    for lettings in registers {
      var register = copy register_header, wrong_lines = List<Int>()
      for at, letting in lettings {
        flat = letting else continue
        register.add("{flat.number};{2027 + at}-01-01;{2027 + at}-12-31;{key(at)}\n")
        if owners[at] is some(owner) and owner != flat { wrong_lines.push(register.count("\n")) }
      }

      if wrong_lines.first() is some(line) {
        expect_refused(Run { now: "2027-01-25T07:00", list, register }.command(), wrong_feed(line))
      } else {
        expect publish(Run { now: "2027-01-25T06:00", list, register }).exit_code == 0
        owners = lettings
      }
    }
  })
}

test "whatever fails, my feed is never given another apartment's bookings" with scenarios {
  set_time_limit(120s)
  given([neighbors], () => {
    before = feed(1)
    command = with_tenants("1102;2020-01-01;;{key(1)}\n").command()
    outcome = simulate(() => run_command(command))
    expect outcome.exit_code != 0 and feed(1) == before
  })
}

test "a feed that's damaged still counts as its apartment's, and one that names none doesn't"
    with scenarios {
  run = with_tenants("1102;2020-01-01;;{key(1)}\n")
  given([neighbors], () => {
    own = feed(1) else panic("it was published")
    write_file("site/{key(1)}.ics", concat([own.first_bytes(300), [0xff]]))
    expect_refused(run.command(), wrong_feed(2))

    write_file(
      "site/{key(1)}.ics",
      each("", "damaged", own.replace("APARTMENT:1101", "APARTMENT:")),
    )
    expect publish(run) == CommandResult { stdout: "feeds removed: 1\n" }
    expect feed(1) == calendar("1102")
  })
}

test "a number is corrected by a new key, or by deleting its feed" with scenarios {
  given([neighbors], () => {
    number = each(2, 3)
    if number == 2 { io.remove("site/{key(2)}.ics") }
    corrected = with_tenants("1101;2020-01-01;;{key(1)}\n1103;2020-01-01;;{key(number)}\n")
    expect publish(corrected).exit_code == 0
    expect feed(number) == ics.write(Calendar { apartment: "1103" })
  })
}

test "of two runs at once that give a key to different apartments, the second is refused"
    with scenarios {
  given([neighbors], () => {
    check_concurrent(
      with_tenants("7;2020-01-01;;{key(3)}\n").command(),
      with_tenants("8;2020-01-01;;{key(3)}\n").command("other"),
    )
  })
}

test "a key that's pasted beside an apartment's number isn't printed" with scenarios {
  run = with_tenants(neighbors_rows + "1103{each("", "-")}{key(3)};2020-01-01;;{key(3)}\n")
  given([neighbors], () => {
    expect_refused(run.command(), "the register: line 4: the apartment looks like a key")
  })
}

// A key that's pasted into one of a register's cells, with or without what was there.
data Paste { is_in_capitals: Bool, before: Filler, after: Filler, place: Place }

table Filler | spelling: Str {
  nothing    | ""
  letter     | "x"
  hyphen     | "-"
  space      | " "
  quote      | "\""
}

type Place = ahead | behind | instead

test "no key is printed, wherever in the register it's pasted" (paste: Paste) with scenarios {
  var cells: List<Text> = ["apartment", "from", "until", "key", "remind", "note"]
  cells += ["1101", "2020-01-01", "", key(1), "30", ""]
  pasted = paste.before.spelling
    + (if paste.is_in_capitals { key(1).upper_ascii() } else { key(1) })
    + paste.after.spelling
  at = each(0..12)
  cells[at] = match paste.place {
    :ahead => pasted + cells[at]
    :behind => cells[at] + pasted
    :instead => pasted
  }

  register = cells[..6].join(";") + "\n" + cells[6..].join(";") + "\n"
  given([], () => {
    outcome = publish(Run { ..neighbors, register })
    expect not (outcome.stdout + outcome.stderr).lower_ascii().contains(key(1))
  })
}

test "a key of 32 digits isn't printed when SITE is taken for FOLDER" with scenarios {
  register = register_header + "1101;2020-01-01;;{"7".repeat(32)}\n"
  given([Run { now: "2027-01-25T06:00", list: header, register }], () => {
    expect publish(Run { now: "2027-01-25T07:00", list: header, folder: "site" }) == CommandResult {
      exit_code: 1,
      stderr: complaint("couldn't update (32 digits).ics: it's another apartment's calendar"),
    }
  })
}

test "a name of 32 digits that can't be read is left out of the message, and of its path"
    with scenarios {
  digits = "7".repeat(32)
  (folder, below, reason) = each(
    ("out", "", "it wasn't published by this program"),
    ("out", "/in the way", "\"out/(32 digits).ics\": it's a folder"),
    (digits, "/in the way", "\"(32 digits)/(32 digits).ics\": it's a folder"),
  )
  list = header + "1101;Tvättstuga 1;2027-01-28;07:00;10:00\n"
  given([], () => {
    write_file("{folder}/{digits}.ics{below}", "not a calendar\n")
    expect publish(Run { now: "2027-01-25T06:00", list, folder }) == CommandResult {
      exit_code: 1,
      stdout: "1101 added: Tvättstuga 1, 2027-01-28 07:00–10:00\n",
      stderr: complaint("couldn't update (32 digits).ics: {reason}"),
    }
  })
}

test "no name that could be a feed's is printed, whatever has it and in either folder"
    with scenarios {
  stem = each("7".repeat(32), key(3))
  path = "{each("out", "site")}/{stem}.ics{each("", "/in the way")}"
  given([neighbors], () => {
    write_file(path, each("damaged", calendar("1101")))
    outcome = publish(neighbors_again)
    expect not (outcome.stdout + outcome.stderr).contains(stem)
  })
}
