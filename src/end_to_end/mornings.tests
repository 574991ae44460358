// Longer series of runs, in which the rules of several subjects meet.
import server/scenarios { CommandResult, read_file, write_file }
import ../samples { key }
import ./buildings { handover_rows }
import ./harness {
  Run, calendar, complaint, events_in, expect_refused, feed, given, header, publish,
  register_header,
}
import ./messages { hidden_row, looks_like_site, mass_cancel, strays_in_site, wrong_feed }

// Apartments from 1201 on have an evening each, from January 11.
fn evening_rows(count: Int) -> Text {
  List.filled_by(count, i => "{1201 + i};Tvättstuga 1;2027-01-{11 + i};16:00;19:00\n").join("")
}

fn evening_lines(verb: Str, from: Int, to: Int) -> Text {
  List
    .filled_by(
      to - from,
      i => "{1201 + from + i} {verb}: Tvättstuga 1, 2027-01-{11 + from + i} 16:00–19:00\n",
    )
    .join("")
}

test "a morning with repeated columns, a fast panel and short exports" with scenarios {
  early = "1101;Tvättstuga 1;2027-01-04;07:00;10:00\n1102;Tvättstuga 2;2027-01-04;07:00;10:00\n"
  later = "1102;Tvättstuga 2;2027-01-04;10:00;13:00\n"
  given_up = "1103;Tvättstuga 3;2027-01-04;07:00;10:00\n"
  sunday = "1101;Tvättstuga 1;2027-01-10;07:00;10:00\n"
  noted = "apartment;room;date;start;end;note;note\n"
    + (early + later + given_up + evening_rows(9)).replace("\n", ";a;b\n")
  given([], () => {
    expect publish(Run { now: "2027-01-03T06:00", list: noted }) == CommandResult {
      stdout: "1101 added: Tvättstuga 1, 2027-01-04 07:00–10:00\n"
        + "1102 added: Tvättstuga 2, 2027-01-04 07:00–13:00\n"
        + "1103 added: Tvättstuga 3, 2027-01-04 07:00–10:00\n"
        + evening_lines("added", 0, 9),
    }

    expect publish(Run { now: "2027-01-04T06:54", list: header + early + later + evening_rows(9) })
      == CommandResult { stdout: "1103 canceled: Tvättstuga 3, 2027-01-04 07:00–10:00\n" }
    expect publish(Run { now: "2027-01-04T06:55", list: header + sunday + later + evening_rows(9) })
      == CommandResult { stdout: "1101 added: Tvättstuga 1, 2027-01-10 07:00–10:00\n" }

    // Six of ten is too many, but five is only half.
    short = Run { now: "2027-01-04T09:57", list: header + sunday + evening_rows(3) }
    expect_refused(short.command(), mass_cancel(6, 10), is_liftable: true)
    expect publish(Run { ..short, list: header + sunday + evening_rows(4) })
      == CommandResult { stdout: evening_lines("canceled", 4, 9) }

    empty = Run { now: "2027-01-04T12:00", list: header }
    expect_refused(empty.command(), mass_cancel(5, 5), is_liftable: true)
    expect publish(Run { ..empty, options: "--allow-mass-cancel" }) == CommandResult {
      stdout: "1101 canceled: Tvättstuga 1, 2027-01-10 07:00–10:00\n"
        + evening_lines("canceled", 0, 4),
    }
  })
}

test "a morning with a move-in, a vacancy, a bad register and withdrawn keys" with scenarios {
  staying = register_header + handover_rows
  register = staying + "1201;2024-03-01;2027-01-29;{key(3)}\n1102;2025-06-01;;{key(4)}\n"
  upstairs = "1201;Tvättstuga 1;2027-01-29;19:00;22:00\n1201;Tvättstuga 1;2027-01-30;07:00;10:00\n"
  first = header
    + "1101;Tvättstuga 1;2027-01-28;07:00;10:00\n"
    + "1101;Tvättstuga 1;2027-01-30;16:00;19:00\n"
    + upstairs
  moved = header
    + "1101;Tvättstuga 1;2027-01-29;07:00;10:00\n"
    + "1101;Tvättstuga 1;2027-02-02;16:00;19:00\n"
    + upstairs
  whole =
    moved + "1101;Tvättstuga 1;2027-01-31;21:00;24:00\n1101;Tvättstuga 1;2027-02-01;00:00;03:00\n"
  given([], () => {
    expect publish(Run { now: "2027-01-25T06:00", list: first, register }) == CommandResult {
      stdout: "1101 added: Tvättstuga 1, 2027-01-28 07:00–10:00\n"
        + "1101 added: Tvättstuga 1, 2027-01-30 16:00–19:00\n"
        + "1201 added: Tvättstuga 1, 2027-01-29 19:00–22:00\n"
        + "1201 added: Tvättstuga 1, 2027-01-30 07:00–10:00 [no tenant]\n"
        + "1101 feed created: from 2020-01-01\n"
        + "1101 feed created: from 2027-02-01\n"
        + "1102 feed created: from 2025-06-01\n"
        + "1201 feed created: from 2024-03-01\n",
    }

    expect publish(Run { now: "2027-01-25T07:00", list: moved, register }) == CommandResult {
      stdout: "1101 moved: Tvättstuga 1, 2027-01-29 07:00–10:00 "
        + "(was Tvättstuga 1, 2027-01-28 07:00–10:00)\n"
        + "1101 canceled: Tvättstuga 1, 2027-01-30 16:00–19:00\n"
        + "1101 added: Tvättstuga 1, 2027-02-02 16:00–19:00\n",
    }

    expect publish(Run { now: "2027-01-25T08:00", list: whole, register }) == CommandResult {
      stdout: "1101 added: Tvättstuga 1, 2027-01-31 21:00–00:00\n"
        + "1101 added: Tvättstuga 1, 2027-02-01 00:00–03:00\n",
    }

    expect [1, 2, 3, 4].map(number => events_in(feed(number)).size) == [3, 2, 1, 0]

    overlapping = staying.replace("02-01", "01-31")
    expect_refused(
      Run { now: "2027-01-25T09:00", list: moved, register: overlapping }.command(),
      "the register: line 3: an earlier row has the same apartment on one of these days",
    )

    withdrawn = staying + "1102;2025-06-01;;{key(5)}\n"
    expect publish(Run { now: "2027-01-25T10:00", list: whole, register: withdrawn })
      == CommandResult { stdout: "1102 feed created: from 2025-06-01\nfeeds removed: 2\n" }
  })
}

test "a morning with residents' names, ditto marks, swapped keys and a stray calendar"
    with scenarios {
  (ek, berg, lind) =
    ("1102;2025-06-01;;{key(1)}", "0901;2020-01-01;;{key(2)}", "1021;2024-03-01;;{key(3)}")
  first = Run {
    now: "2027-01-25T06:00",
    list: "apartment;room;date;start;end;residents\n"
      + "1102;Tvättstuga 2;2027-01-29;16:00;19:00;\"Ek, Cia\nEk, Dan\"\n"
      + "0901;Tvättstuga 1;2027-01-28;07:00;10:00;\"Berg, Anna\nBerg, Bo\"\n"
      + "1201;Tvättstuga 1;2027-01-30;10:00;13:00;\"Lind, Eva\nLind, Per\"\n",
    register: "apartment;from;until;key;residents\n{ek};\"Ek, Cia\nEk, Dan\"\n"
      + "{berg};\"Berg, Anna\nBerg, Bo\"\n{lind};\"Lind, Eva\nLind, Per\"\n",
  }

  register = register_header + "{ek}\n{berg}\n{lind}\n"
  moved = Run {
    now: "2027-01-25T07:00",
    list: header
      + "1102;Tvättstuga 2;2027-01-31;16:00;19:00\n"
      + "0901;Tvättstuga 1;2027-01-28;07:00;10:00\n1201;Tvättstuga 1;2027-01-30;10:00;13:00\n",
    register,
  }

  with_dittos = "apartment;note;room;date;start;end\n"
    + "1102;paid;Tvättstuga 2;2027-01-31;16:00;19:00\n"
    + "0901;\";Tvättstuga 1;2027-01-28;07:00;10:00\n1201;\";Tvättstuga 1;2027-01-30;10:00;13:00\n"
  given([], () => {
    expect publish(first) == CommandResult {
      stdout: "0901 added: Tvättstuga 1, 2027-01-28 07:00–10:00\n"
        + "1102 added: Tvättstuga 2, 2027-01-29 16:00–19:00\n"
        + "1201 added: Tvättstuga 1, 2027-01-30 10:00–13:00 [no tenant]\n"
        + "0901 feed created: from 2020-01-01\n"
        + "1021 feed created: from 2024-03-01\n"
        + "1102 feed created: from 2025-06-01\n",
    }

    expect_refused(Run { ..moved, list: with_dittos }.command(), hidden_row(3))
    expect_refused(Run { ..moved, register: none, folder: "site" }.command(), looks_like_site)
    for (slip, message) in [
      (
        "apartment;from;until;key;note\n{ek};paid\n{berg};\"\n{lind};\"\n",
        "the register: {hidden_row(3)}",
      ),
      (
        register_header + "1102;2025-06-01;;{key(2)}\n0901;2020-01-01;;{key(1)}\n{lind}\n",
        wrong_feed(2),
      ),
      (register.replace("0901", "901"), wrong_feed(3)),
      (
        register + "1202-{key(4)};2024-03-01;;{key(4)}\n",
        "the register: line 5: the apartment looks like a key",
      ),
    ] {
      expect_refused(Run { ..moved, register: slip }.command(), message)
    }

    stray = "BEGIN:VCALENDAR\r\nEND:VCALENDAR\r\n"
    write_file("site/1102.ics", stray)
    corrected = register_header + "{ek}\n{berg}\n1201;2024-03-01;;{key(5)}\n"
    expect publish(Run { ..moved, now: "2027-01-25T13:00", register: corrected }) == CommandResult {
      exit_code: 1,
      stdout: "1102 moved: Tvättstuga 2, 2027-01-31 16:00–19:00 "
        + "(was Tvättstuga 2, 2027-01-29 16:00–19:00)\n"
        + "1201 feed created: from 2024-03-01\nfeeds removed: 1\n",
      stderr: complaint(strays_in_site("1 file")),
    }

    expect read_file("site/1102.ics") == stray and feed(1) == calendar("1102")
  })
}

test "a morning with three separators, odd slots, a clock that's set back and a damaged calendar"
    with scenarios {
  first = "\u{feff}End,Start,Date,Room,Apartment\r\n"
    + "10:00:00,07:00:00,2027-03-23,Tvättstuga 1,12b\r\n"
    + "13:00,09:00,2027-03-23,Tvättstuga 1,12B\r\n"
    + "10:00,07:00,2027-03-23,Tvättstuga 1,12b\r\n"
    + "02:30,01:00,2027-03-28,Tvättstuga 2,1102\r\n"
    + "03:00,02:00,2027-03-28,Tvättstuga 1,1103\r\n"
    + "24:00,00:00,2027-03-25,Tvättstuga 2,1201\r\n"
    + "01:00,22:00,2027-03-26,Tvättstuga 1,1202\r\n"
    + "13:00,07:00,2027-03-24,Tvättstuga 1,1101\r\n"
    + "10:00,07:00,2027-04-05,Tvättstuga 1,1203\r\n"
    + "10:00,07:00,2027-04-05,Tvättstuga 2,1204\r\n"
  kept = header
    + "12b;Tvättstuga 1;2027-03-23;07:00:00;10:00:00\n"
    + "12B;Tvättstuga 1;2027-03-23;09:00;13:00\n"
    + "12b;Tvättstuga 1;2027-03-23;07:00;10:00\n"
    + "1102;Tvättstuga 2;2027-03-28;01:00;02:30\n"
    + "1103;Tvättstuga 1;2027-03-28;02:00;03:00\n"
    + "1201;Tvättstuga 2;2027-03-25;00:00;24:00\n"
    + "1203;Tvättstuga 1;2027-04-12;08:00;11:00\n"
    + "1204;Tvättstuga 2;2027-04-12;08:01;11:00\n"
  divided =
    kept + "1101;Tvättstuga 1;2027-03-24;07:00;10:00\n1101;Tvättstuga 1;2027-03-24;10:00;13:00\n"
  split =
    kept + "1101;Tvättstuga 1;2027-03-24;07:00;09:00\n1101;Tvättstuga 1;2027-03-24;10:00;13:00\n"
  booked_again = split + "1202;Tvättstuga 1;2027-03-26;22:00;01:00\n"
  moved = split + "1202;Tvättstuga 2;2027-03-26;22:00;01:00\n"
  given([], () => {
    expect publish(Run { now: "2027-03-22T06:00", list: first }) == CommandResult {
      stdout: "1101 added: Tvättstuga 1, 2027-03-24 07:00–13:00\n"
        + "1102 added: Tvättstuga 2, 2027-03-28 01:00–03:00\n"
        + "1201 added: Tvättstuga 2, 2027-03-25 00:00–2027-03-26 00:00\n"
        + "1202 added: Tvättstuga 1, 2027-03-26 22:00–01:00\n"
        + "1203 added: Tvättstuga 1, 2027-04-05 07:00–10:00\n"
        + "1204 added: Tvättstuga 2, 2027-04-05 07:00–10:00\n"
        + "12B added: Tvättstuga 1, 2027-03-23 07:00–13:00\n",
    }

    expect publish(Run { now: "2027-03-22T07:00", list: divided.replace(";", "\t") })
      == CommandResult {
        stdout: "1101 slots changed: Tvättstuga 1, 2027-03-24 07:00–13:00\n"
          + "1202 canceled: Tvättstuga 1, 2027-03-26 22:00–01:00\n"
          + "1203 moved: Tvättstuga 1, 2027-04-12 08:00–11:00 "
          + "(was Tvättstuga 1, 2027-04-05 07:00–10:00)\n"
          + "1204 canceled: Tvättstuga 2, 2027-04-05 07:00–10:00\n"
          + "1204 added: Tvättstuga 2, 2027-04-12 08:01–11:00\n",
      }

    expect publish(Run { now: "2027-03-22T08:00", list: booked_again }) == CommandResult {
      stdout: "1101 moved: Tvättstuga 1, 2027-03-24 07:00–09:00 "
        + "(was Tvättstuga 1, 2027-03-24 07:00–13:00)\n"
        + "1101 added: Tvättstuga 1, 2027-03-24 10:00–13:00\n"
        + "1202 booked again: Tvättstuga 1, 2027-03-26 22:00–01:00\n",
    }

    expect_refused(
      Run { now: "2027-03-22T07:59", list: moved }.command(),
      "1101.ics was changed at 2027-03-22 08:00, which is later than now",
    )

    write_file("out/1101.ics", "not a calendar\n")
    expect publish(Run { now: "2027-03-22T09:00", list: moved }) == CommandResult {
      exit_code: 1,
      stdout: "1202 moved: Tvättstuga 2, 2027-03-26 22:00–01:00 "
        + "(was Tvättstuga 1, 2027-03-26 22:00–01:00)\n",
      stderr: complaint("couldn't update 1101.ics: it wasn't published by this program"),
    }

    expect calendar("1101") == "not a calendar\n"
  })
}
