// The panel's clock, which shows Swedish time wherever this program runs.
import time
import tzdata
import zone

const sweden: zone.Zone = tzdata.load("Europe/Stockholm") else panic("the zone is in the database")

// A date and a time of day, written out at least to the minute. A `zone.LocalTime` would read a
// date alone as midnight, when none of that day's bookings has begun.
pub data FullTime { local: zone.LocalTime }

pub FullTime is Shown, FromText {
  misfit = "must be a date and a time with no zone, such as 2027-01-06T06:00"

  fn text(self) -> Text { "{@local}" }

  fn read(text: Str) -> FullTime? {
    (day, clock) = text.cut(if text.has('T') { 'T' } else { ' ' })
    date = try time.Date.parse(day)
    FullTime { local: zone.LocalTime { date, time: try time.TimeOfDay.parse(try clock) } }
  }
}

// Returns the first moment at which the clock shows this time or a later one. That settles the
// hours that are repeated in the fall and skipped in the spring, and keeps times in their order.
pub fn moment(local: zone.LocalTime) -> Moment {
  match sweden.to_moment(local) {
    :unique(moment) | :ambiguous(moment, _) => moment
    :skipped(before, _) => sweden.next_change(before) else panic("a change skipped this time")
  }
}

// Returns the moment at which this day begins.
pub fn midnight(day: time.Date) -> Moment {
  moment(zone.LocalTime {
    date: day,
    time: time.TimeOfDay { hour: 0, minute: 0, second: 0, ms: 0 },
  })
}

pub fn date(moment: Moment) -> Text { sweden.format("%F", moment) }

// Returns a text such as "2027-01-08 07:00".
pub fn date_and_time(moment: Moment) -> Text { sweden.format("%F %R", moment) }

// Returns a text such as "07:00–10:00".
pub fn hours(start: Moment, end: Moment) -> Text {
  sweden.format("%R", start) + "–" + sweden.format("%R", end)
}
