// Which feeds there are, and which events they have.
import io
import server/scenarios { CommandResult, read_file, write_file }
import ../calendars { Calendar }
import ../ics
import ../samples { key }
import ./buildings { expect_feeds_up_to_date, handover, handover_again, handover_rows }
import ./harness {
  Run, calendar, complaint, events_in, feed, given, header, publish, published_files,
  register_header, values,
}
import ./messages { strays_in_site }

fn with_tenants(rows: Str) -> Run { Run { ..handover_again, register: register_header + rows } }

test "each tenancy gets a feed of just its own events, even if it has none" with scenarios {
  given([handover], () => {
    rows = handover_rows + "7;2030-01-01;;{key(3)}\n1101;1999-01-01;1999-12-31;{key(4)}\n"
    expect publish(with_tenants(rows)) == CommandResult {
      stdout: "1101 feed created: from 1999-01-01\n7 feed created: from 2030-01-01\n",
    }

    expect_feeds_up_to_date()
    expect feed(3) == ics.write(Calendar { apartment: "7" }) and read_file("out/7.ics") == none
    expect feed(4) == ics.write(Calendar { apartment: "1101" })
  })
}

test "a feed is written only if it's missing or differs" with scenarios {
  given([handover], () => {
    before = published_files()
    untouched = io.stat("site/{key(2)}.ics")
    write_file("site/{key(1)}.ics", each("", calendar("1101")))
    expect publish(handover_again) == CommandResult {}
    expect published_files() == before

    io.remove("site/{key(1)}.ics")
    expect publish(Run { ..handover, now: "2027-01-25T08:00" })
      == CommandResult { stdout: "1101 feed created: from 2020-01-01\n" }
    expect published_files() == before and io.stat("site/{key(2)}.ics") == untouched
  })
}

test "an event that passes to another tenancy changes feeds, and nothing else" with scenarios {
  given([handover], () => {
    before = calendar("1101")
    sooner = handover_rows.replace("01-31", "01-30").replace("02-01", "01-31")
    expect publish(with_tenants(sooner)) == CommandResult {}
    expect calendar("1101") == before
    expect events_in(feed(1)) == [] and events_in(feed(2)) == events_in(before)
  })
}

test "the first run with a register splits an event that spans a move-in" with scenarios {
  list =
    header + "1101;Tvättstuga 1;2027-01-31;21:00;24:00\n1101;Tvättstuga 1;2027-02-01;00:00;03:00\n"
  given([], () => {
    expect publish(Run { now: "2027-01-25T06:00", list })
      == CommandResult { stdout: "1101 added: Tvättstuga 1, 2027-01-31 21:00–03:00\n" }
    uid = values("1101", "UID")[0]
    expect publish(Run { ..handover_again, list }) == CommandResult {
      stdout: "1101 moved: Tvättstuga 1, 2027-01-31 21:00–00:00 "
        + "(was Tvättstuga 1, 2027-01-31 21:00–03:00)\n"
        + "1101 added: Tvättstuga 1, 2027-02-01 00:00–03:00\n"
        + "1101 feed created: from 2020-01-01\n"
        + "1101 feed created: from 2027-02-01\n",
    }

    expect values("1101", "UID")[0] == uid
    expect_feeds_up_to_date()
  })
}

test "a new key moves a feed, and changes no event" with scenarios {
  given([handover], () => {
    (before, leaked) = (calendar("1101"), feed(1))
    expect publish(with_tenants(handover_rows.replace(key(1), key(3))))
      == CommandResult { stdout: "1101 feed created: from 2020-01-01\nfeeds removed: 1\n" }
    expect calendar("1101") == before and feed(3) == leaked and feed(1) == none
  })
}

test "a register with only its header withdraws every feed, whatever it holds" with scenarios {
  list = header + "1101;Tvättstuga 1;2027-01-28;07:00;10:00\n"
  given([], () => {
    write_file("site/index.html", "Laundry\n")
    for stem in ["abcd1234".repeat(4), "7".repeat(32)] { write_file("site/{stem}.ics", "old\n") }
    expect publish(Run { now: "2027-01-25T06:00", list, register: register_header })
      == CommandResult {
        stdout: "1101 added: Tvättstuga 1, 2027-01-28 07:00–10:00 [no tenant]\nfeeds removed: 2\n",
      }

    expect io.list_names("site") == ["index.html"] and read_file("site/index.html") == "Laundry\n"
  })
}

test "files in the site that aren't named like feeds are left alone" with scenarios {
  names: List<Text> = [
    "index.html",
    "1101.ics",
    key(3),
    "{key(3)}0.ics",
    "{key(3)}.ics.bak",
    "{key(3).upper_ascii()}.ics",
    "old/{key(3)}.ics",
  ]
  given([handover], () => {
    for name in names { write_file("site/{name}", "mine") }
    expect publish(with_tenants("")) == CommandResult {
      exit_code: 1,
      stdout: "feeds removed: 2\n",
      stderr: complaint(strays_in_site("2 files")),
    }

    expect names.all(name => read_file("site/{name}") == "mine")
  })
}
