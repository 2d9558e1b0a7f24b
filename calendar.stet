// The Gregorian calendar from its definition, for claims to judge the code by.

import time
import ./stamp { WallTime }

spec fn is_leap(year: Int) -> Bool { year % 4 == 0 and (year % 100 != 0 or year % 400 == 0) }

// Counts from the start of the year 0.
pub spec fn days_before_year(year: Int) -> Int {
  365 * year + (year + 3) / 4 - (year + 99) / 100 + (year + 399) / 400
}

pub spec fn days_before_month(year: Int, month: time.Month) -> Int {
  in_common_year = [0, 31, 59, 90, 120, 151, 181, 212, 243, 273, 304, 334][month - 1]
  in_common_year + if month > 2 and is_leap(year) { 1 } else { 0 }
}

// Whether a date is in the calendar, and in the years that RFC 5424 can write.
pub spec fn exists(year: Int, month: time.Month, day: Int) -> Bool {
  length =
    [31, if is_leap(year) { 29 } else { 28 }, 31, 30, 31, 30, 31, 31, 30, 31, 30, 31][month - 1]
  0 <= year <= 9999 and 1 <= day <= length
}

// The year in UTC of an instant.
pub spec fn year_at(unix_micros: Int) -> Int {
  year_of_day(days_before_year(1970) + unix_micros / 86_400_000_000)
}

// Counting in years of average length gives it to within one.
spec fn year_of_day(day: Int) -> Int {
  opaque

  claim if day >= 0 {
    days_before_year(result) <= day < days_before_year(result + 1)
  }

  near = day * 400 / days_before_year(400)
  if day < days_before_year(near) { return near - 1 }
  if day < days_before_year(near + 1) { near } else { near + 1 }
}

// Microseconds since 1970 in UTC, when a clock that's `offset` minutes ahead shows this.
pub spec fn instant(year: Int, month: time.Month, day: Int, wall: WallTime, offset: Int) -> Int {
  days = days_before_year(year) - days_before_year(1970) + days_before_month(year, month) + day - 1
  minutes = (days * 24 + wall.hour) * 60 + wall.minute - offset
  (minutes * 60 + wall.second) * 1_000_000 + wall.microsecond
}
