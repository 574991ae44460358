// The register's remind column.
import server/scenarios { CommandResult, check_concurrent }
import ../samples { key }
import ./buildings { expect_feeds_up_to_date, handover, handover_again }
import ./harness {
  Run, calendar, events_in, expect_refused, feed, given, header, publish, published_files, values,
}

// Returns the handover's register, with each tenant's reminder.
fn register_with(leaving: Str, arriving: Str) -> Text {
  "apartment;from;until;key;remind\n"
    + "1101;2020-01-01;2027-01-31;{key(1)};{leaving}\n1101;2027-02-01;;{key(2)};{arriving}\n"
}

fn choosing(leaving: Str, arriving: Str) -> Run {
  Run { ..handover_again, register: register_with(leaving, arriving) }
}

test "a new reminder revises just that tenant's published booking, and prints nothing"
    with scenarios {
  (choice, triggers) = each(("720", "-PT12H -PT1H"), ("off", "-PT1H"))
  given([handover], () => {
    (uids, other) = (values("1101", "UID"), feed(2))
    for now in ["2027-01-25T07:00", "2027-01-25T08:00"] {
      expect publish(Run { ..choosing(choice, ""), now }) == CommandResult {}
      expect values("1101", "TRIGGER").join(" ") == triggers
      expect values("1101", "SEQUENCE") == ["1", "0"]
      expect values("1101", "DTSTAMP")[0] == "20270125T060000Z"
      expect values("1101", "UID") == uids and feed(2) == other
      expect_feeds_up_to_date()
    }
  })
}

test "where everyone goes by 60, no file changes" with scenarios {
  given([handover], () => {
    before = published_files()
    expect publish(choosing("60", "")) == CommandResult {}
    expect published_files() == before
  })
}

test "without the column or the register, only a past event keeps its chosen reminder"
    with scenarios {
  given([handover, choosing("90", "off")], () => {
    past = events_in(calendar("1101"))[0]
    register = each(handover.register, none)
    expect publish(Run { ..handover, now: "2027-01-31T10:00", register }) == CommandResult {}
    expect values("1101", "TRIGGER") == ["-PT90M", "-PT1H"]
    expect values("1101", "SEQUENCE") == ["1", "2"] and events_in(calendar("1101"))[0] == past
  })
}

test "an event that passes to another tenancy gets that one's reminder" with scenarios {
  given([handover, choosing("720", "5")], () => {
    sooner = register_with("720", "5").replace("01-31", "01-30").replace("02-01", "01-31")
    expect publish(Run { ..handover, now: "2027-01-25T08:00", register: sooner })
      == CommandResult {}
    expect values("1101", "TRIGGER") == ["-PT5M", "-PT5M"]
    expect values("1101", "SEQUENCE") == ["2", "1"]
    expect events_in(feed(2)) == events_in(calendar("1101"))
  })
}

test "two runs at once with different reminders act as if one ran after the other" with scenarios {
  given([handover], () => {
    check_concurrent(choosing("720", "90").command(), choosing("off", "90").command("other"))
  })
}

test "a second remind column is refused" with scenarios {
  run = Run {
    now: "2027-01-25T06:00",
    list: header + "1101;Tvättstuga 1;2027-01-28;07:00;10:00\n",
    register: "apartment;from;until;key;remind;remind\n1101;2020-01-01;;{key(1)};30;90\n",
  }

  given([], () => {
    expect_refused(run.command(), "the register: two columns have the same name, on line 1")
  })
}

test "remind may be the first column, and a vacant day goes by 60" with scenarios {
  list = header
    + "1101;Tvättstuga 1;2027-01-28;07:00;10:00\n"
    + "1101;Tvättstuga 1;2027-01-31;07:00;10:00\n1101;Tvättstuga 1;2027-02-02;16:00;19:00\n"
  register = "remind,key,apartment,from,until\n"
    + "OFF,{key(1)},1101,2020-01-01,2027-01-30\n90,{key(2)},1101,2027-02-01,\n"
  given([], () => {
    expect publish(Run { now: "2027-01-25T06:00", list, register }) == CommandResult {
      stdout: "1101 added: Tvättstuga 1, 2027-01-28 07:00–10:00\n"
        + "1101 added: Tvättstuga 1, 2027-01-31 07:00–10:00 [no tenant]\n"
        + "1101 added: Tvättstuga 1, 2027-02-02 16:00–19:00\n"
        + "1101 feed created: from 2020-01-01\n"
        + "1101 feed created: from 2027-02-01\n",
    }

    expect values("1101", "TRIGGER") == ["-PT1H", "-PT90M"]
  })
}

// Five tenancies, of which 1102's has this reminder.
fn five_choices(choice: Str) -> Text {
  register_with("720", "off")
    + "1102;2025-06-01;;{key(3)};{choice}\n"
    + "1201;2024-03-01;;{key(4)};5\n1202;2024-03-01;;{key(5)};1440\n"
}

test "a morning with five tenants' reminders, some of them mistyped" with scenarios {
  kept = header
    + "1101;Tvättstuga 1;2027-02-02;16:00;19:00\n"
    + "1102;Tvättstuga 2;2027-01-28;10:00;13:00\n1202;Tvättstuga 2;2027-01-30;07:00;10:00\n"
  first =
    kept + "1101;Tvättstuga 1;2027-01-28;07:00;10:00\n1201;Tvättstuga 1;2027-01-29;19:00;22:00\n"
  second =
    kept + "1101;Tvättstuga 1;2027-01-29;07:00;10:00\n1202;Tvättstuga 2;2027-02-06;13:00;16:00\n"
  third = second + "1102;Tvättstuga 1;2027-02-04;07:00;10:00\n"
  register = five_choices("")
  given([], () => {
    expect publish(Run { now: "2027-01-25T06:00", list: first, register }) == CommandResult {
      stdout: "1101 added: Tvättstuga 1, 2027-01-28 07:00–10:00\n"
        + "1101 added: Tvättstuga 1, 2027-02-02 16:00–19:00\n"
        + "1102 added: Tvättstuga 2, 2027-01-28 10:00–13:00\n"
        + "1201 added: Tvättstuga 1, 2027-01-29 19:00–22:00\n"
        + "1202 added: Tvättstuga 2, 2027-01-30 07:00–10:00\n"
        + "1101 feed created: from 2020-01-01\n"
        + "1101 feed created: from 2027-02-01\n"
        + "1102 feed created: from 2025-06-01\n"
        + "1201 feed created: from 2024-03-01\n"
        + "1202 feed created: from 2024-03-01\n",
    }

    expect ["1101", "1102", "1201", "1202"].map(apartment => values(apartment, "TRIGGER").join(" "))
      == ["-PT12H", "-PT1H", "-PT5M", "-PT24H"]

    expect publish(Run { now: "2027-01-25T07:00", list: second, register }) == CommandResult {
      stdout: "1101 moved: Tvättstuga 1, 2027-01-29 07:00–10:00 "
        + "(was Tvättstuga 1, 2027-01-28 07:00–10:00)\n"
        + "1201 canceled: Tvättstuga 1, 2027-01-29 19:00–22:00\n"
        + "1202 added: Tvättstuga 2, 2027-02-06 13:00–16:00\n",
    }

    message = "line 4: remind has to be a whole number of minutes from 5 to 1440, off or empty"
    for (time, choice) in [("08:00", "1441"), ("09:00", "4"), ("10:00", "+30")] {
      mistyped = Run { now: "2027-01-25T{time}", list: third, register: five_choices(choice) }
      expect_refused(mistyped.command(), "the register: {message}")
    }

    expect publish(Run { now: "2027-01-25T11:00", list: third, register })
      == CommandResult { stdout: "1102 added: Tvättstuga 1, 2027-02-04 07:00–10:00\n" }
  })
}
