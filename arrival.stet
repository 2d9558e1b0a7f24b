// When a message arrived, and the times that are inferred from that.

import time
import ./stamp { Stamp, WallTime, Offset, micros_per_day, micros_per_minute }

// Microseconds since the start of 1970 in UTC, up to the end of the year 9999.
pub type UnixMicros = Int where 0 <= it < 253_402_300_800_000_000

// `offset` is that of the sender's clock.
pub data Arrival { time: UnixMicros, offset: Offset }

fn Arrival.date(self) -> time.Date { time.Date.from_day_number(@time / micros_per_day) }

// Returns the arrival time in UTC, for a message that has no time of its own.
pub fn Arrival.stamp(self) -> Stamp {
  claim result.unix_micros() == @time

  minutes = @time % micros_per_day / micros_per_minute
  micros = @time % micros_per_minute
  wall = WallTime {
    hour: minutes / 60,
    minute: minutes % 60,
    second: micros / 1_000_000,
    microsecond: micros % 1_000_000,
  }

  Stamp { date: @date(), wall, offset: 0 }
}

// Leap days are at most eight years apart, so the nearest is within four years.
const years_to_search = 4

// Completes a time that has no year, with the year that puts it nearest the arrival. Of two that
// are equally near it takes the earlier, since a message is sent before it arrives. Returns none if
// no year has such a day.
pub fn Arrival.nearest(self, month: time.Month, day: time.Day, wall: WallTime) -> Stamp? {
  this_year = @date().year
  var best: Stamp? = none
  for year in this_year - years_to_search..this_year + years_to_search + 1 {
    date = time.Date.of(year, month, day) else continue
    candidate = Stamp { date, wall, offset: @offset }
    if best is some(earlier) and @distance(earlier) <= @distance(candidate) { continue }
    best = candidate
  }

  best
}

fn Arrival.distance(self, stamp: Stamp) -> Int { (stamp.unix_micros() - @time).abs() }
