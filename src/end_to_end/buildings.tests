// The runs that tests start from.
import ../samples { key }
import ./harness { Run, calendar, events_in, feed, header, register_header }

pub const monday = Run {
  now: "2027-01-04T06:00",
  list: header + """
    1101;Room 1;2027-01-04;07:00;10:00
    1101;Room 1;2027-01-04;10:00;13:00
    1101;Room 1;2027-01-11;07:00;10:00
    1102;Room 2;2027-01-07;16:00;19:00
    1201;Room 1;2027-01-08;19:00;22:00
    """,
}

// 1101's first booking has passed, 1102 has moved its booking, and 1201 has canceled.
pub const tuesday = Run {
  now: "2027-01-05T06:00",
  list: header + """
    1101;Room 1;2027-01-11;07:00;10:00
    1102;Room 1;2027-01-09;10:00;13:00
    """,
}

// 1101 changes hands at the end of January.
pub const handover_rows: Text = "1101;2027-02-01;;{key(2)}\n1101;2020-01-01;2027-01-31;{key(1)}\n"

// Each of its tenants has a booking and a feed.
pub const handover = Run {
  now: "2027-01-25T06:00",
  list: header + "1101;A;2027-01-31;07:00;10:00\n1101;A;2027-02-01;07:00;10:00\n",
  register: register_header + handover_rows,
}

pub const handover_again = Run { ..handover, now: "2027-01-25T07:00" }

// Expects the old tenant's feed to have 1101's first event, and the new one's to have the rest.
pub fn expect_feeds_up_to_date() {
  saved = events_in(calendar("1101"))
  expect events_in(feed(1)) == saved[..1] and events_in(feed(2)) == saved[1..]
}

pub const neighbors_bookings = "1101;A;2027-01-28;07:00;10:00\n1102;B;2027-01-29;16:00;19:00\n"
pub const neighbors_rows: Text = "1101;2020-01-01;;{key(1)}\n1102;2020-01-01;;{key(2)}\n"

// 1101 and 1102 each have a booking and a feed.
pub const neighbors = Run {
  now: "2027-01-25T06:00",
  list: header + neighbors_bookings,
  register: register_header + neighbors_rows,
}

pub const neighbors_again = Run { ..neighbors, now: "2027-01-25T07:00" }
