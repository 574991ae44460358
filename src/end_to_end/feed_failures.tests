// What becomes of the feeds after a refusal, damage, a crash, a failing disk or a second run.
import io
import sim
import server/scenarios { CommandResult, check_concurrent, main_host, run_command, write_file }
import ../samples { key }
import ./buildings { expect_feeds_up_to_date, handover, handover_again, handover_rows }
import ./harness {
  Run, calendar, complaint, events_in, expect_refused, feed, given, header, publish,
  register_header, values,
}

// Both tenants move their bookings to the evening.
const both_move = Run {
  ..handover_again,
  list: handover.list.replace("07:00;10:00", "19:00;22:00"),
}

// The old tenant gets a new key.
const new_key = Run {
  ..handover_again,
  register: register_header + handover_rows.replace(key(1), key(3)),
}

fn cut_power(seed: Int) { main_host().edit_disk(disk => disk.restart(seed)) }

test "a refused run changes no calendar or feed" with scenarios {
  (row, message) = each(
    ("7;2027-01-01;;{key(3)}\n", "line 3: an earlier row has the same key"),
    (
      "7;2027-01-01;;{key(4)}",
      "line 3: it may be cut short, since its last line has no line break",
    ),
    ("7;{key(4)};;2027-01-01\n", "line 3: expected a date such as 2027-01-31"),
  )
  register = register_header + "1101;2020-01-01;;{key(3)}\n"
  run = Run { now: "2027-01-25T07:00", list: header, register }
  given([handover], () => {
    expect_refused(Run { ..run, register: register + row }.command(), "the register: {message}")
    expect_refused(
      Run { ..run, list: header + "bad" }.command(),
      "a row has a different number of cells than the header, on line 2",
    )
    expect_refused(
      Run { ..run, now: "2027-01-25T05:00" }.command(),
      "1101.ics was changed at 2027-01-25 06:00, which is later than now",
    )
  })
}

test "an apartment's feeds stay as they were if its calendar can't be read or saved"
    with scenarios {
  given([handover], () => {
    before = feed(1)
    io.remove("site/{key(2)}.ics")
    write_file(
      "out/1101.ics",
      each("damaged", calendar("1101").replace("SEQUENCE:0", "SEQUENCE:2147483646")),
    )
    register = register_header + handover_rows + "7;2030-01-01;;{key(3)}\n"
    outcome = publish(Run { ..handover_again, list: header, register })
    expect outcome.exit_code == 1 and outcome.stdout == "7 feed created: from 2030-01-01\n"
    expect feed(1) == before and feed(2) == none
  })
}

test "a feed that can't be written holds up nothing else, and its key isn't printed"
    with scenarios {
  given([], () => {
    write_file("site/{key(1)}.ics/in the way", "")
    outcome = publish(handover)
    expect outcome.exit_code == 1 and outcome.stdout.count("feed created") == 1
    expect outcome.stderr == complaint("couldn't update 1101's feed from 2020-01-01: it's a folder")
    expect events_in(feed(2)) == events_in(calendar("1101"))[1..]
  })
}

test "a site that can't be made doesn't hold up the calendars" with scenarios {
  given([], () => {
    write_file("site", "")
    outcome = publish(handover)
    expect outcome.stderr == complaint("couldn't update the site: it isn't a folder")
    expect outcome.exit_code == 1 and values("1101", "SEQUENCE") == ["0", "0"]
  })
}

test "a feed is withdrawn even if its calendar is damaged, and another can't be removed"
    with scenarios {
  given([handover], () => {
    write_file("out/1101.ics", "damaged")
    write_file("site/{key(0)}.ics/in the way", "")
    expect publish(new_key) == CommandResult {
      exit_code: 1,
      stdout: "feeds removed: 1\n",
      stderr: complaint("couldn't update 1101.ics: it wasn't published by this program")
        + complaint("couldn't remove a withdrawn feed: the folder isn't empty"),
    }

    expect feed(1) == none and feed(2) != none and feed(3) == none
  })
}

test "whatever fails, a feed shows only its own saved revisions, and the next run finishes"
    with scenarios {
  set_time_limit(120s)
  given([handover], () => {
    before = events_in(calendar("1101"))
    command = both_move.command()
    outcome = simulate(() => run_command(command))
    cut_power(Sim.below(9))
    if outcome.exit_code == 0 { expect_feeds_up_to_date() }
    for at, saved in events_in(calendar("1101")) {
      expect events_in(feed(at + 1)) == [saved] or events_in(feed(at + 1)) == [before[at]]
    }

    expect not (outcome.stdout + outcome.stderr).contains("secret")
    expect run_command(command).exit_code == 0
    expect values("1101", "SEQUENCE") == ["1", "1"]
    expect_feeds_up_to_date()
  })
}

test "a feed doesn't show what a killed run left unsynced, until that's on the disk"
    with scenarios {
  given([handover], () => {
    before = feed(1)
    command = handover_again.command()
    write_file("out/draft", calendar("1101").replace("SEQUENCE:0", "SEQUENCE:1"))
    io.sync("out/draft")
    io.rename("out/draft", "out/1101.ics", durable: false)

    // One of the run's changes to the disk fails, which may be the sync of the folder.
    failing = each(0..20)
    main_host().edit_disk(disk => { disk.failing_changes = [failing] })
    _ = run_command(command)
    cut_power(each(0..3))
    expect feed(1) == before or values("1101", "SEQUENCE") == ["1", "1"]
  })
}

test "two runs at once with different registers act as if one ran after the other" with scenarios {
  given([handover], () => check_concurrent(both_move.command(), new_key.command("other")))
}
