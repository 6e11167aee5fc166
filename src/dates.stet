// Dates and times as the protocol writes them (RFC 3977, sections 7.1 and 7.3.2). All are in UTC.
import time

// Returns yyyymmddhhmmss.
pub fn format(moment: Moment) -> Text {
  (date, clock) = (time.date(moment), time.time_of_day(moment))
  "{date.year.zero_pad(4)}{date.month.zero_pad(2)}{date.day.zero_pad(2)}"
    + "{clock.hour.zero_pad(2)}{clock.minute.zero_pad(2)}{clock.second.zero_pad(2)}"
}

// Reads yyyymmdd or yymmdd, and hhmmss.
pub fn parse(date_text: Str, time_text: Str, now: Moment) -> Moment? {
  if date_text.size is not 6 | 8 or time_text.size != 6 { return none }
  (written_year, month, day) = split_digits(try date_text.parse_digits(10))
  (hour, minute, second) = split_digits(try time_text.parse_digits(10))
  year = if date_text.size == 8 {
    written_year
  } else {
    full_year(written_year, time.date(now).year)
  }

  if year < 1900 or second > 60 { return none }

  // The clock has no leap second, so one counts as the second before it, which misses nothing.
  (try time.Date.of(year, month, day)).at(try time.TimeOfDay.of(hour, minute, min(second, 59)))
}

fn split_digits(number: Int) -> (Int, Int, Int) {
  (number / 10_000, number / 100 % 100, number % 100)
}

// A year of two digits is the latest such year that isn't in the future.
fn full_year(two_digits: Int, this_year: Int) -> Int {
  this_year - (this_year - two_digits).floor_mod(100)
}

test "dates are read as RFC 3977 says" {
  now = time.parse("2027-01-06T19:00:00Z") else panic("it's a valid time")
  for (date, clock, expected) in [
    ("20240229", "010203", "20240229010203"),
    ("271231", "000000", "20271231000000"),
    ("280101", "000000", "19280101000000"),
    ("000101", "000000", "20000101000000"),
    ("99991231", "235960", "99991231235959"),
  ] {
    expect parse(date, clock, now).map(moment => format(moment)) == some(expected)
  }

  expect parse(each("20230229", "18991231", "2024011", "+40101", "241301"), "000000", now) is none
  expect parse("20240101", each("240000", "006000", "000061", "0000", "00:000"), now) is none
}
