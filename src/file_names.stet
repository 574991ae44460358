// Calendars and feeds are told apart by their names, as in 1102.ics and KEY.ics. A name of 32
// digits could be either.
import ./calendars { Apartment }
import ./feed_keys { FeedKey }

const extension = ".ics"

pub fn of_calendar(number: Apartment) -> Text { "{number}{extension}" }
pub fn of_feed(feed_key: FeedKey) -> Text { "{feed_key}{extension}" }

// A file that can't be read as this apartment's calendar may be a feed whose key is all digits. So
// a message about it gives this in place of the number.
pub fn safe_number(number: Apartment) -> Text {
  if FeedKey.of(number) is none { number } else { "(32 digits)" }
}

pub fn safe_name(number: Apartment) -> Text { "{safe_number(number)}{extension}" }

pub fn apartment(name: Str) -> Apartment? { Apartment.of(try name.strip_suffix(extension)) }
pub fn key(name: Str) -> FeedKey? { FeedKey.of(try name.strip_suffix(extension)) }

pub fn is_only_calendar(name: Str) -> Bool { apartment(name) is not none and key(name) is none }
pub fn is_only_feed(name: Str) -> Bool { key(name) is not none and apartment(name) is none }
