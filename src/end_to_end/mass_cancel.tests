// The refusal of a run that would cancel most of what's to come. That --allow-mass-cancel lifts no
// other refusal is checked by every call of `expect_refused`.
import server/scenarios { check_concurrent, write_file }
import ./buildings { handover, monday }
import ./harness { Run, calendar, expect_refused, files_in, given, header, publish }
import ./messages { mass_cancel }

// Returns bookings of two slots each, spread over three apartments. They're ten days apart, and
// each kind has a year of its own, so that none can be taken for another.
fn coming(count: Int, year: Int, room: Str = "A") -> Text {
  var text = ""
  for i in 0..count {
    row = "{i % 3};{room};{year}-0{i / 3 + 1}-{i % 3}1"
    text.add("{row};07:00;10:00\n{row};10:00;13:00\n")
  }

  text
}

const nine = Run { now: "2027-01-05T06:00", list: header + coming(9, 2028) }

fn next_day(rows: Str) -> Run { Run { now: "2027-01-06T06:00", list: header + rows } }

test "a list with only its header doesn't cancel the building's bookings" with scenarios {
  fifth = Run { ..monday, list: monday.list + "\n1201;Room 1;2027-01-15;19:00;22:00\n" }
  given([monday, fifth], () => {
    empty = Run { now: "2027-01-04T06:30", list: header }
    expect_refused(empty.command(), mass_cancel(5, 5), is_liftable: true)
  })
}

// How many of a building's bookings the next list keeps, lacks or moves. Some others have begun,
// or were canceled by an earlier list.
data Building { kept: Some, lost: Some, moved: Few, begun: Few, canceled: Few }
type Some = Int where 0 <= it <= 8
type Few = Int where 0 <= it <= 3

test "a run is refused, and leaves no trace, just if it cancels five and most of what's to come" (
  building: Building,
) with scenarios {
  kept = header + coming(building.kept, 2028)
  begun = List.filled_by(building.begun, i => "{i};A;2027-01-06;07:00;10:00\n").join("")
  whole = kept + coming(building.lost, 2029) + coming(building.moved, 2030) + begun
  total = building.kept + building.lost + building.moved
  earlier = [whole + coming(building.canceled, 2031), whole].flat_map(list => {
    ["out", "twin"].map(folder => Run { now: "2027-01-05T06:00", list, folder })
  })

  given(earlier, () => {
    short = Run { now: "2027-01-06T06:55", list: kept + coming(building.moved, 2030, "B") }
    if building.lost < 5 or building.lost <= total - building.lost {
      outcome = publish(short)
      expect outcome.exit_code == 0 and outcome.stdout.count(" canceled: ") == building.lost
      return
    }

    expect_refused(short.command(), mass_cancel(building.lost, total), is_liftable: true)
    expect files_in("out") == files_in("twin")

    // The next run may even be for an earlier time.
    next = Run { now: "2027-01-06T06:00", list: whole.replace(";A;", ";C;") }
    outcome_in_twin = publish(Run { ..next, folder: "twin" })
    expect outcome_in_twin.exit_code == 0
    expect publish(next) == outcome_in_twin
    expect files_in("out") == files_in("twin")
  })
}

test "a calendar that can't be read counts toward neither number" with scenarios {
  given([nine], () => {
    write_file("out/0.ics", "damaged")
    expect_refused(next_day("").command(), mass_cancel(6, 6), is_liftable: true)

    outcome = publish(Run { ..next_day(""), options: "--allow-mass-cancel" })
    expect outcome.exit_code == 1 and outcome.stdout.count(" canceled: ") == 6
    expect calendar("0") == "damaged"
  })
}

test "bookings that a run adds don't excuse those that it cancels" with scenarios {
  given([nine], () => {
    run = next_day(coming(4, 2028) + coming(9, 2029))
    expect_refused(run.command(), mass_cancel(5, 9), is_liftable: true)
  })
}

test "a booking that moves to another tenancy counts toward the limit" with scenarios {
  list = header + List.filled_by(5, i => "1101;Room {i};2027-01-31;07:00;10:00\n").join("")
  given([Run { ..handover, list }], () => {
    moved = Run { ..handover, now: "2027-01-25T07:00", list: list.replace("01-31", "02-01") }
    expect_refused(moved.command(), mass_cancel(5, 5), is_liftable: true)
  })
}

test "--allow-mass-cancel lifts no other refusal" with scenarios {
  (run, message) = each(
    (
      Run { now: "2027-01-05T05:59", list: header },
      "0.ics was changed at 2027-01-05 06:00, which is later than now",
    ),
    (next_day("0;A;2028-01-01;07:00;1"), "line 2: expected a time such as 07:00"),
  )
  given([nine], () => expect_refused(run.command(), message))
}

test "a run that had to wait counts what the other run left" with scenarios {
  given([nine], () => {
    // By itself the second is refused, but after the first it cancels only three.
    (six, three) = (next_day(coming(6, 2028)), next_day(coming(3, 2028)))
    check_concurrent(six.command("six"), three.command("three"))
  })
}
