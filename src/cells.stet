// What the list and the register have in common: the cells that both have, and how a bad line is
// reported. No message quotes a cell, which might hold a key.
import time
import ./calendars { Apartment }
import ./sheets { Sheet }

pub table Problem     | message: Str {
  bad_apartment       | "an apartment can have only digits, the letters A to Z and hyphens"
  bad_date            | "expected a date such as 2027-01-31"

  // Only the list can have these.
  bad_list_header     | "the header needs the columns apartment, room, date, start and end"
  bad_room            | "a room needs a name, with no control characters"
  bad_time            | "expected a time such as 07:00"
  no_length           | "the slot starts and ends at the same time"
  unended_list        | "the list may be cut short, since its last row has no line break"

  // Only the register can have these.
  bad_register_header | "the header needs the columns apartment, from, until and key"
  misplaced_key       | "the apartment looks like a key"
  bad_key             | "a key needs exactly 32 characters, from a to z and 0 to 9"
  bad_reminder        | "remind has to be a whole number of minutes from 5 to 1440, off or empty"
  ends_too_soon       | "until is before from"
  repeated_key        | "an earlier row has the same key"
  shared_day          | "an earlier row has the same apartment on one of these days"
  unended_register    | "it may be cut short, since its last line has no line break"
}

pub data BadLine { line: Int, problem: Problem }

BadLine is Shown {
  fn text(self) -> Text { "line {@line}: {@problem.message}" }
}

pub fn apartment(sheet: Sheet) -> Apartment {
  Apartment.of(sheet.cell("apartment").upper_ascii()) else fail Problem.bad_apartment
}

pub fn date(sheet: Sheet, column: Str) -> time.Date {
  time.Date.parse(sheet.cell(column)) else fail Problem.bad_date
}
