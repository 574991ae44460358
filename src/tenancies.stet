// When an apartment changes hands. There are no keys here, so no event can depend on one.
import time
import ./swedish_time

// The time that a tenancy lasts, up to but not including its end.
pub data Term { start: Moment, end: Moment? }

// Both dates are Swedish and inclusive. No slot starts after the last date that can be written, so
// to end on that one is to have no end.
pub fn Term.from_dates(from: time.Date, until: time.Date?) -> Term {
  Term { start: swedish_time.midnight(from), end: until?.plus_days(1).map(swedish_time.midnight) }
}

pub fn Term.includes(self, moment: Moment) -> Bool {
  @start <= moment and not (@end is some(end) and end <= moment)
}

pub fn Term.overlaps(self, other: Term) -> Bool { @includes(other.start) or other.includes(@start) }
