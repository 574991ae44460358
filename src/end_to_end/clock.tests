// Which time a run goes by, and what happens if that's set back.
import server/scenarios { CommandResult, run_command, write_file }
import ../swedish_time
import ./buildings { monday, tuesday }
import ./harness { Run, calendar, expect_refused, given, header, publish }

const one_for_tuesday = Run {
  now: "2027-01-04T06:00",
  list: header + "7;A;2027-01-05;07:00;10:00\n",
}

fn empty_list_at(now: Str) -> Run { Run { now, list: header } }

test "without --now, the clock says what has passed" with scenarios {
  given([], () => {
    today = swedish_time.date(Clock.now())
    write_file("list", header + "7;A;1999-01-01;07:00;10:00\n7;A;{today};00:00;24:00\n")
    expect run_command("list out").exit_code == 0
    expect calendar("7").count("BEGIN:VEVENT") == 1
  })
}

test "a --now with no time of day cancels nothing" with scenarios {
  given([one_for_tuesday], () => {
    // This is Tuesday's export, from after the booking had passed.
    expect_refused(
      empty_list_at("2027-01-05").command(),
      "--now must be a date and a time with no zone, such as 2027-01-06T06:00 (see --help)",
    )
  })
}

// Slots start on the minute, so a time that's right to the minute agrees on which have begun.
test "a --now that leaves off its end is refused, or is right to the minute" with scenarios {
  full = each("2027-01-05T07:31:45.5", "20270105T073145", "2027-W01-2T07:31", "2027-005T07:31")
  given([Run { ..one_for_tuesday, list: header + "7;A;2027-01-05;07:31;10:00\n" }], () => {
    for size in 1..=full.size {
      expect publish(empty_list_at(full.first_bytes(size))).stdout == ""
    }
  })
}

test "nothing is saved if the clock is set back to before a calendar's last change" with scenarios {
  given([monday], () => {
    expect_refused(
      Run { ..tuesday, now: each("2000-01-01T00:00", "2027-01-04T05:59:59") }.command(),
      "1101.ics was changed at 2027-01-04 06:00, which is later than now",
    )
  })
}

test "a passed booking is safe if a neighbor's calendar shows that the clock is behind"
    with scenarios {
  given([monday, tuesday], () => {
    expect_refused(
      Run { ..tuesday, now: "2027-01-04T06:30" }.command(),
      "1102.ics was changed at 2027-01-05 06:00, which is later than now",
    )
  })
}

// This is where rule 2 in NOTES.md stops. A run that changes nothing leaves no record of its time.
test "a clock that's set back, but not past the last change, is believed" with scenarios {
  given([one_for_tuesday], () => {
    expect publish(empty_list_at("2027-01-07T06:00")) == CommandResult {}
    expect publish(empty_list_at("2027-01-04T{each("06:00", "07:00")}"))
      == CommandResult { stdout: "7 canceled: A, 2027-01-05 07:00–10:00\n" }
  })
}
