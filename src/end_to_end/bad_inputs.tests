// Lists and registers that are cut short, mistyped or have stray quotes.
import server/scenarios
import ./buildings {
  monday, neighbors, neighbors_again, neighbors_bookings, neighbors_rows, tuesday,
}
import ./harness { Run, expect_refused, given }
import ./messages { hidden_row }

test "a bad list changes nothing" with scenarios {
  (list, message) = each(
    (tuesday.list + "\n1201;Room 1;2027-01-08;19:00;2", "line 4: expected a time such as 07:00"),
    ("", "line 1: the header needs the columns apartment, room, date, start and end"),
  )
  given([monday], () => expect_refused(Run { ..tuesday, list }.command(), message))
}

test "a list that's cut inside an apartment's number gives a neighbor nothing" with scenarios {
  list = "room;date;start;end;apartment\nRoom 2;2027-01-07;16:00;19:00;110"
  message = "line 2: the list may be cut short, since its last row has no line break"
  given([monday], () => expect_refused(Run { ..tuesday, list }.command(), message))
}

test "a second room column is refused, even with --allow-mass-cancel" with scenarios {
  list = "apartment;room;date;start;end;room\n"
    + "1101;Tvättstuga 1;2027-01-04;07:00;10:00;Tvättstuga 2\n"
  run = Run { now: "2027-01-03T06:00", list }
  given([], () => expect_refused(run.command(), "two columns have the same name, on line 1"))
}

test "ditto marks in the list don't give me my neighbor's booking, or cancel it" with scenarios {
  list = each(
    "apartment;note;room;date;start;end\n"
      + "1101;\";A;2027-01-28;07:00;10:00\n1102;\";B;2027-01-29;16:00;19:00\n",
    "apartment;room;date;start;end;note\n" + neighbors_bookings.replace("\n", ";\"\n"),
  )
  given([neighbors], () => expect_refused(Run { ..neighbors_again, list }.command(), hidden_row(2)))
}

test "ditto marks in the register don't give me my neighbor's feed, or remove it" with scenarios {
  register = each(
    "apartment;note;from;until;key\n" + neighbors_rows.replace(";2020", ";\";2020"),
    "apartment;from;until;key;note\n" + neighbors_rows.replace("\n", ";\"\n"),
  )
  given([neighbors], () => {
    expect_refused(Run { ..neighbors_again, register }.command(), "the register: {hidden_row(2)}")
  })
}

test "a quote that opens in the header and closes in a row is refused" with scenarios {
  list = "apartment;room;date;start;end;note;\"\n1101;Tvättstuga 1;2027-01-28;07:00;10:00;\";\n"
  given([], () => expect_refused(Run { now: "2027-01-25T06:00", list }.command(), hidden_row(1)))
}
