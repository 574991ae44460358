// The runs that tests start from.
import ./harness { Run, header }

pub const monday = Run {
  now: "2027-01-04T06:00",
  list: header + """
    1101;Room 1;2027-01-04;07:00;10:00
    1101;Room 1;2027-01-04;10:00;13:00
    1101;Room 1;2027-01-11;07:00;10:00
    1102;Room 2;2027-01-07;16:00;19:00
    1201;Room 1;2027-01-08;19:00;22:00
    """,
}

// 1101's first booking has passed, 1102 has moved its booking, and 1201 has canceled.
pub const tuesday = Run {
  now: "2027-01-05T06:00",
  list: header + """
    1101;Room 1;2027-01-11;07:00;10:00
    1102;Room 1;2027-01-09;10:00;13:00
    """,
}
