// How successive lists become each apartment's events.
import server/scenarios { CommandResult, read_file }
import ../samples { SmallSlot }
import ./buildings { monday, tuesday }
import ./harness { Run, calendar, given, header, publish, published_files, values }

test "each apartment gets a file of its own bookings, joined" with scenarios {
  given([monday], () => {
    expect values("1101", "DTSTART") == ["20270104T060000Z", "20270111T060000Z"]
    expect values("1101", "DTEND") == ["20270104T120000Z", "20270111T090000Z"]
    expect values("1102", "LOCATION") == ["Room 2"]
    expect values("1201", "DTSTART") == ["20270108T180000Z"]
  })
}

test "the next list moves one booking, cancels one, and leaves one that has passed" with scenarios {
  given([monday], () => {
    untouched = calendar("1101")
    uids = values("1102", "UID") + values("1201", "UID")
    expect publish(tuesday) == CommandResult {
      stdout: "1102 moved: Room 1, 2027-01-09 10:00–13:00 (was Room 2, 2027-01-07 16:00–19:00)\n"
        + "1201 canceled: Room 1, 2027-01-08 19:00–22:00\n",
    }

    expect calendar("1101") == untouched
    expect values("1102", "UID") + values("1201", "UID") == uids
    expect values("1102", "DTSTART") == ["20270109T090000Z"]
    expect values("1201", "STATUS") == ["CANCELLED"]
    expect values("1102", "SEQUENCE") + values("1201", "SEQUENCE") == ["1", "1"]
  })
}

test "publishing a list again changes nothing" with scenarios {
  given([monday], () => {
    before = published_files()
    now = "2027-01-04T{each("06:00", "11:00", "23:00")}"
    expect publish(Run { ..monday, now }).exit_code == 0
    expect published_files() == before
  })
}

test "a booking that a fast panel drops early is neither canceled nor moved" with scenarios {
  (later, stdout) =
    each(("", ""), ("7;A;2027-01-10;07:00;10:00\n", "7 added: A, 2027-01-10 07:00–10:00\n"))
  given([Run { now: "2027-01-03T06:00", list: header + "7;A;2027-01-04;07:00;10:00\n" }], () => {
    now = "2027-01-04T{each("06:55:00", "06:58")}"
    expect publish(Run { now, list: header + later }) == CommandResult { stdout }
    expect values("7", "STATUS")[0] == "CONFIRMED" and values("7", "SEQUENCE")[0] == "0"
  })
}

test "starting afresh with the same --now gives no old UID to another booking" with scenarios {
  given([monday], () => {
    list = monday.list.replace("2027-01-07", "2027-01-20")
    expect publish(Run { ..monday, list, folder: "afresh" }).exit_code == 0
    afresh = read_file("afresh/1102.ics") else panic("it was published")
    expect not afresh.contains(values("1102", "UID")[0])
  })
}

type Rows = List<SmallSlot> where it.size <= 6

fn rows(apartment: Str, slots: [SmallSlot]) -> Text {
  slots
    .map(small => {
      room = if small.is_in_b { "B" } else { "A" }
      (start, end) = (small.start.zero_pad(2), (small.start + small.length).zero_pad(2))
      "{apartment};{room};2027-01-06;{start}:00;{end}:00\n"
    })
    .join("")
}

test "a file has the same bytes with neighbors as without" (days: [(Rows, Rows); 3])
    with scenarios {
  given([], () => {
    for at, (own, other) in days {
      alone = header + rows("901", own)
      all = header + rows("0901", other) + rows("901", own) + rows("9010", other)
      for (folder, list) in [("alone", alone), ("all", all)] {
        run = Run { now: "2027-01-06T0{at * 2}:00", list, folder, options: "--allow-mass-cancel" }
        expect publish(run).exit_code == 0
      }

      expect read_file("all/901.ics") == read_file("alone/901.ics")
      if at == 0 { expect (read_file("all/901.ics") is none) == own.is_empty() }
    }
  })
}
