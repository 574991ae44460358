// Calendars and feeds are told apart by their names, as in 1102.ics and KEY.ics. A name of 32
// digits could be either.
import ./calendars { Apartment }
import ./feed_keys { FeedKey }

pub fn apartment(name: Str) -> Apartment? { Apartment.of(try name.strip_suffix(".ics")) }
pub fn key(name: Str) -> FeedKey? { FeedKey.of(try name.strip_suffix(".ics")) }

pub fn is_only_calendar(name: Str) -> Bool { apartment(name) is not none and key(name) is none }
pub fn is_only_feed(name: Str) -> Bool { key(name) is not none and apartment(name) is none }
