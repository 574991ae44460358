// Times as iCalendar writes them in UTC, such as 20270106T060000Z (RFC 5545, section 3.3.5).
// lib/zone has this form too, but makes no claims that a proof of reading back could use.
import time

// Whether the form can hold this time, which takes a whole second in the years 0 to 9999.
pub fn fits(moment: Moment) -> Bool {
  time.min_millis <= moment.ms() <= time.max_millis and moment.micros() % 1_000_000 == 0
}

pub spec fn spelled(moment: Moment) -> List<u8> {
  opaque

  claim result.size == 16 and not result.has('\n') and not result.has('/')

  date = time.date(moment)
  clock = time.time_of_day(moment)
  zero_padded(date.year, 4)
    + zero_padded(date.month, 2)
    + zero_padded(date.day, 2)
    + "T"
    + zero_padded(clock.hour, 2)
    + zero_padded(clock.minute, 2)
    + zero_padded(clock.second, 2)
    + "Z"
}

pub fn format(moment: Moment) -> Text {
  claim result == spelled(moment)

  date = time.date(moment)
  clock = time.time_of_day(moment)
  "{date.year.zero_pad(4)}{date.month.zero_pad(2)}{date.day.zero_pad(2)}T"
    + "{clock.hour.zero_pad(2)}{clock.minute.zero_pad(2)}{clock.second.zero_pad(2)}Z"
}

pub fn parse(text: [u8]) -> Moment? {
  claim every moment: Moment {
    if fits(moment) and text == spelled(moment) { result == moment }
  }

  if text.size != 16 or text[8] != 'T' or text[15] != 'Z' { return none }
  date = try time.Date.of(try number(text[..4]), try number(text[4..6]), try number(text[6..8]))
  date.at(
    try time.TimeOfDay.of(
      try number(text[9..11]),
      try number(text[11..13]),
      try number(text[13..15]),
    )
  )
}

fn number(digits: [u8]) -> Int? {
  claim every n in 0..10_000 {
    if digits == zero_padded(n, digits.size) { result == n }
  }

  digits.parse_digits(10)
}
