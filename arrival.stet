// When a message arrived, and the times that are inferred from that.

part proofs/arrival

import time
import ./calendar { exists, instant }
import ./said
import ./stamp { Stamp, WallTime, Offset, micros_per_day, micros_per_minute }

// Microseconds since the start of 1970 in UTC, up to the end of the year 9999.
pub type UnixMicros = Int where 0 <= it < 253_402_300_800_000_000

// `offset` is that of the sender's clock, by the collector's account.
pub data Arrival { time: UnixMicros, offset: Offset }

pub fn Arrival.date(self) -> time.Date {
  claim is_in_year(self, result.year)
  claim result.year == calendar.year_at(@time)

  time.Date.from_day_number(@time / micros_per_day)
}

// Returns the arrival time in UTC, for a message that has no time of its own.
pub fn Arrival.stamp(self) -> Stamp {
  claim result.unix_micros() == @time

  minutes = @time % micros_per_day / micros_per_minute
  micros = @time % micros_per_minute
  wall = WallTime {
    hour: minutes / 60,
    minute: minutes % 60,
    second: micros / 1_000_000,
    microsecond: micros % 1_000_000,
  }

  Stamp { date: @date(), wall, offset: 0 }
}

// A time in the traditional style, such as "Oct 11 22:14:15", and the offset of its clock.
pub data Yearless { month: time.Month, day: time.Day, wall: WallTime, offset: Offset }

// Leap days are at most eight years apart, so the nearest is within four years.
const years_to_search = 4

// Completes a time with the year that puts it nearest the arrival. Of two that are equally near it
// takes the earlier, since a message is sent before it arrives. Returns none if no year has the
// day.
pub fn Arrival.nearest(self, sent: Yearless) -> Stamp? {
  // The year 2000 has every day that any year has.
  claim (result is not none) == exists(2000, sent.month, sent.day)
  claim if result is some(chosen) { completes(chosen, sent) }
  claim every other in 0..10_000 {
    if result is some(chosen) and exists(other, sent.month, sent.day) {
      is_preferred(self, sent, chosen.date.year, other)
    }
  }

  this_year = @date().year
  var best: Stamp? = none
  for year in this_year - years_to_search..this_year + years_to_search + 1 {
    invariant if best is some(chosen) { completes(chosen, sent) and chosen.date.year < year }

    invariant every other in this_year - years_to_search..year {
      if exists(other, sent.month, sent.day) {
        best is some(chosen) and is_preferred(self, sent, chosen.date.year, other)
      }
    }

    candidate = @in_year(sent, year) else continue
    if best is some(earlier) and @distance(earlier) <= @distance(candidate) { continue }
    best = candidate
  }

  proof best_beats(self, sent, this_year, best, 2000)
  prove every other in 0..10_000 {
    if exists(other, sent.month, sent.day) {
      best is some(chosen) and is_preferred(self, sent, chosen.date.year, other)
    }
  } by {
    best_beats(self, sent, this_year, best, other)
  }

  best
}

fn Arrival.in_year(self, sent: Yearless, year: Int) -> Stamp? {
  claim (result is not none) == exists(year, sent.month, sent.day)
  claim if result is some(stamp) { completes(stamp, sent) and stamp.date.year == year }

  Stamp { date: try time.Date.of(year, sent.month, sent.day), wall: sent.wall, offset: sent.offset }
}

fn Arrival.distance(self, stamp: Stamp) -> Int { (stamp.unix_micros() - @time).abs() }

// Whether the stamp has each part that the sender gave, the collector's offset if it gave none, and
// the nearest of all years at that offset if it gave none.
pub spec fn Arrival.fills_in(self, given: said.Time, stamp: Stamp) -> Bool {
  opaque

  claim if given.or_offset(@offset) == said.in_full(stamp) { result }

  offset = Offset.of(given.offset else @offset) else return false
  sent = Yearless { month: given.month, day: given.day, wall: given.wall, offset }
  completes(stamp, sent) and match given.year {
    some(year) => stamp.date.year == year
    none => every other in 0..10_000 {
      if exists(other, sent.month, sent.day) { is_preferred(self, sent, stamp.date.year, other) }
    }
  }
}

spec fn completes(stamp: Stamp, sent: Yearless) -> Bool {
  stamp.date.month == sent.month
    and stamp.date.day == sent.day
    and stamp.wall == sent.wall
    and stamp.offset == sent.offset
}

// How far from its arrival a message would be, if it was sent in this year.
spec fn gap(arrival: Arrival, sent: Yearless, year: Int) -> Int {
  opaque
  (instant(year, sent.month, sent.day, sent.wall, sent.offset) - arrival.time).abs()
}

spec fn is_preferred(arrival: Arrival, sent: Yearless, year: Int, other: Int) -> Bool {
  gap(arrival, sent, year) < gap(arrival, sent, other)
    or (gap(arrival, sent, year) == gap(arrival, sent, other) and year <= other)
}
