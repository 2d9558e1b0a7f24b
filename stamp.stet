// A message's time, as the sender's clock showed it, and its RFC 3339 form.

import time
import ./calendar
import ./format
import ./rules { is_printable }
import ./said

// Minutes east of UTC. RFC 5424 can write up to 23:59 either way.
pub type Offset = Int where -1440 < it < 1440
pub type Microsecond = Int where 0 <= it <= 999_999

pub data WallTime {
  hour: time.Hour,
  minute: time.MinuteOrSecond,
  second: time.MinuteOrSecond,
  microsecond: Microsecond,
}

// What a clock showed, and how far ahead of UTC that clock is.
pub data Stamp { date: time.Date, wall: WallTime, offset: Offset }

pub const micros_per_minute = 60_000_000
pub const micros_per_day = 86_400_000_000

// Returns the instant, in microseconds since the start of 1970 in UTC.
export fn Stamp.unix_micros(self) -> Int {
  claim result == calendar.instant(@date.year, @date.month, @date.day, @wall, @offset)

  minutes = @wall.hour * 60 + @wall.minute - @offset
  within_minute = @wall.second * 1_000_000 + @wall.microsecond
  @date.day_number() * micros_per_day + minutes * micros_per_minute + within_minute
}

pub const digits = ascii_set("0123456789")

// Reads a number of exactly `width` digits.
fn number_at(bytes: [u8], at: Size, width: Size) -> Int? {
  (try bytes.slice(at, at + width)).parse_digits(10)
}

// Reads "22:14:15" or "22:14:15.003", and returns what follows it too.
pub fn read_wall_time(bytes: [u8]) -> (WallTime, [u8])? {
  claim result == said.clock(bytes)

  if bytes.size < 8 or bytes[2] != ':' or bytes[5] != ':' { return none }
  hour = try time.Hour.of(try number_at(bytes, 0, 2))
  minute = try time.MinuteOrSecond.of(try number_at(bytes, 3, 2))
  second = try time.MinuteOrSecond.of(try number_at(bytes, 6, 2))
  (microsecond, rest) = try read_fraction(bytes[8..])
  (WallTime { hour, minute, second, microsecond }, rest)
}

// RFC 5424 allows six digits. Many senders write nine, so the rest are dropped.
fn read_fraction(bytes: [u8]) -> (Microsecond, [u8])? {
  claim result == said.fraction(bytes)

  rest = bytes.strip_prefix(".") else return (0, bytes)
  fraction = rest.span(digits)
  if fraction.is_empty() { return none }

  var micros = 0
  for place in 0..6 {
    micros = micros * 10 + if place < fraction.size { Int(fraction[place]) - '0' } else { 0 }
  }

  (Microsecond(micros), rest[fraction.size..])
}

// Reads a whole word such as "2003-10-11T22:14:15.003-07:00". Also returns whether it lacks an
// offset, in which case it gets `default_offset`.
pub fn read_rfc3339(word: [u8], default_offset: Offset) -> (Stamp, Bool)? {
  claim (result is none) == (said.rfc3339(word) is none)
  claim if result is some((stamp, lacks_offset)) and said.rfc3339(word) is some(given) {
    given.or_offset(default_offset) == said.in_full(stamp)
      and lacks_offset == (given.offset is none)
  }

  if word.size < 11 or word[10] is not 'T' | 't' { return none }
  date = try time.Date.parse(word[..10])
  (wall, rest) = try read_wall_time(word[11..])
  offset = if rest.is_empty() { default_offset } else { try read_z_or_offset(rest) }
  (Stamp { date, wall, offset }, rest.is_empty())
}

fn read_z_or_offset(word: [u8]) -> Offset? {
  claim result == said.z_or_offset(word)

  if word is ['Z' | 'z'] { 0 } else { read_offset(word) }
}

// Reads a whole word such as "-07:00" or "-0700".
pub fn read_offset(word: [u8]) -> Offset? {
  claim result == said.full_offset(word)

  match word {
    [sign, _, _, ':', _, _] => offset_of(sign, word[1..3], word[4..])
    [sign, _, _, _, _] => offset_of(sign, word[1..3], word[3..])
    else => none
  }
}

// Reads what `read_offset` does, and also a word such as "-7", "-07" or "+5:30".
pub fn read_loose_offset(word: [u8]) -> Offset? {
  claim result == (said.full_offset(word) else said.short_offset(word))

  match word {
    [sign, _] | [sign, _, _] => offset_of(sign, word[1..], "00")
    [sign, _, ':', _, _] => offset_of(sign, word[1..2], word[3..])
    else => read_offset(word)
  }
}

fn offset_of(sign: u8, hour_digits: [u8], minute_digits: [u8]) -> Offset? {
  if sign is not '+' | '-' { return none }
  hours = try time.Hour.of(try hour_digits.parse_digits(10))
  minutes = hours * 60 + try time.MinuteOrSecond.of(try minute_digits.parse_digits(10))
  if sign == '-' { -minutes } else { minutes }
}

// Appends the time as RFC 5424 has it, with a fraction of 0, 3 or 6 digits.
pub fn Stamp.add_to(self, edit out: Text) {
  claim if is_printable(old out) { is_printable(out) }
  claim out.bytes == (old out).bytes + format.timestamp(self)

  out.add("{@date.year.zero_pad(4)}-{@date.month.zero_pad(2)}-{@date.day.zero_pad(2)}")
  out.add("T{@wall.hour.zero_pad(2)}:{@wall.minute.zero_pad(2)}:{@wall.second.zero_pad(2)}")
  if @wall.microsecond % 1000 != 0 {
    out.add(".{@wall.microsecond.zero_pad(6)}")
  } else if @wall.microsecond != 0 {
    out.add(".{(@wall.microsecond / 1000).zero_pad(3)}")
  }

  if @offset == 0 {
    out.push('Z')
  } else {
    out.push(if @offset < 0 { '-' } else { '+' })
    out.add("{(@offset.abs() / 60).zero_pad(2)}:{(@offset.abs() % 60).zero_pad(2)}")
  }
}
