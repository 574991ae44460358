// The panel's clock, which shows Swedish time wherever this program runs.
import tzdata
import zone

const sweden: zone.Zone = tzdata.load("Europe/Stockholm") else panic("the zone is in the database")

// Returns the first moment at which the clock shows this time or a later one. That settles the
// hours that are repeated in the fall and skipped in the spring, and keeps times in their order.
pub fn moment(local: zone.LocalTime) -> Moment {
  match sweden.to_moment(local) {
    :unique(moment) | :ambiguous(moment, _) => moment
    :skipped(before, _) => sweden.next_change(before) else panic("a change skipped this time")
  }
}

pub fn date(moment: Moment) -> Text { sweden.format("%F", moment) }

// Returns a text such as "2027-01-08 07:00".
pub fn date_and_time(moment: Moment) -> Text { sweden.format("%F %R", moment) }

// Returns a text such as "07:00–10:00".
pub fn hours(start: Moment, end: Moment) -> Text {
  sweden.format("%R", start) + "–" + sweden.format("%R", end)
}
