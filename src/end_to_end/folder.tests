// Damaged files in FOLDER, crashes, a failing disk and a second run at the same time.
import server/scenarios {
  CommandResult, check_all_or_nothing, check_concurrent, read_file, run_command, write_file,
}
import ./buildings { monday, tuesday }
import ./harness { Run, calendar, complaint, given, header, publish, values }

const out_of_range = "it would have a time or a revision that a calendar's file can't hold"

test "other files in the folder are ignored" with scenarios {
  given([monday], () => {
    write_file("out/holidays.ics", "not ours")
    expect publish(tuesday).exit_code == 0
    expect read_file("out/holidays.ics") == "not ours"
  })
}

test "a damaged or misplaced calendar is left alone, and the others are updated" with scenarios {
  given([monday], () => {
    (contents, message) = each(
      (copy calendar("1102").first_bytes(300), "it's damaged or cut short"),
      (calendar("1101"), "it's another apartment's calendar"),
    )
    write_file("out/1102.ics", contents)
    outcome = publish(tuesday)
    expect outcome.exit_code == 1
    expect outcome.stderr == complaint("couldn't update 1102.ics: {message}")
    expect calendar("1102") == contents
    expect values("1201", "STATUS") == ["CANCELLED"]
  })
}

test "a time that a file can't hold isn't saved" with scenarios {
  given([], () => {
    // In UTC, this is in the year before 0.
    run = Run { now: "0000-01-01T00:00", list: header + "7;A;0000-01-01;00:00;00:30\n" }
    expect publish(run)
      == CommandResult { exit_code: 1, stderr: complaint("couldn't update 7.ics: {out_of_range}") }
    expect read_file("out/7.ics") == none
  })
}

test "a revision that a file can't hold isn't saved" with scenarios {
  given([monday], () => {
    contents = calendar("1102").replace("SEQUENCE:0", "SEQUENCE:2147483646")
    write_file("out/1102.ics", contents)
    outcome = publish(tuesday)
    expect outcome.exit_code == 1
    expect outcome.stderr == complaint("couldn't update 1102.ics: {out_of_range}")
    expect calendar("1102") == contents
  })
}

test "whatever fails, a calendar is the old one or the new one" with scenarios {
  given([monday], () => {
    moved = Run { ..tuesday, list: monday.list.replace("2027-01-07", "2027-01-09") }
    check_all_or_nothing(moved.command())
  })
}

test "a run that breaks off is finished by the next, and no revision rises twice" with scenarios {
  given([monday], () => {
    untouched = calendar("1101")
    uids = values("1102", "UID") + values("1201", "UID")
    command = tuesday.command()
    _ = simulate(() => run_command(command))
    expect publish(Run { ..tuesday, now: "2027-01-05T07:00" }).exit_code == 0

    expect calendar("1101") == untouched
    expect values("1102", "UID") + values("1201", "UID") == uids
    expect values("1102", "SEQUENCE") + values("1201", "SEQUENCE") == ["1", "1"]
    expect values("1102", "STATUS") + values("1201", "STATUS") == ["CONFIRMED", "CANCELLED"]
  })
}

test "two runs at once act as if one ran after the other" with scenarios {
  given([monday], () => {
    other = Run { ..tuesday, list: monday.list.replace("2027-01-07", "2027-01-06") }
    check_concurrent(tuesday.command(), each(tuesday.command(), other.command("other")))
  })
}
