// What a packet says, by README.md and NOTES.md, for claims to judge the readers by. It guesses
// nothing, calls none of the code that reads messages, and none of it is built.

import time
import ./calendar
import ./stamp { Stamp, WallTime }

const decimal_digits = ascii_set("0123456789")
const in_tag = ascii_set_where(c => '!' <= c <= '~').without(":[]")
const framing = ascii_set("\r\n\0")

pub spec fn body(packet: [u8]) -> [u8] { packet.trim_end_chars(framing) }

// Returns the priority that the bytes begin with, and what follows it.
pub spec fn priority(bytes: [u8]) -> (Int, [u8])? {
  (digits, rest) = (try bytes.strip_prefix("<")).cut('>')
  value = try number(digits, 191)
  if digits.size <= 3 { (value, try rest) } else { none }
}

pub spec fn after_priority(bytes: [u8]) -> [u8] {
  if priority(bytes) is some((_, rest)) { rest } else { bytes }
}

// The parts of a time that the sender gave.
pub spec data Time { year: Int?, month: time.Month, day: time.Day, wall: WallTime, offset: Int? }

pub spec fn Time.or_offset(self, offset: Int) -> Time {
  Time { ..self, offset: @offset else offset }
}

// What a sender gives if it leaves out no part of the stamp.
pub spec fn in_full(stamp: Stamp) -> Time {
  Time {
    year: stamp.date.year,
    month: stamp.date.month,
    day: stamp.date.day,
    wall: stamp.wall,
    offset: stamp.offset,
  }
}

// Returns the time of a message in either style, if it has one that exists.
pub spec fn time_of(bytes: [u8], arrival_micros: Int) -> Time? {
  if is_rfc5424(bytes) { return rfc3339(try modern_time(after_priority(bytes))) }
  (try traditional_time(lead(after_priority(bytes), arrival_micros).rest, arrival_micros)).0
}

// What may come before a traditional time. A word that's missing is empty. If there's a time,
// `rest` begins with it.
pub spec data Lead { counter: [u8], host: [u8], sequence: [u8], is_flagged: Bool, rest: [u8] }

// The bytes are those after the priority.
pub spec fn lead(bytes: [u8], arrival_micros: Int) -> Lead {
  opaque
  (counter, after_counter) = device_number(bytes.trim_start_chars(" "))
  (host, after_host) = early_host(after_counter, arrival_micros) else ([], after_counter)
  (sequence, rest) = device_number(after_host)
  unflagged = after_flag(rest)
  Lead { counter, host, sequence, is_flagged: unflagged is not none, rest: unflagged else rest }
}

// Returns the counter or sequence number that the bytes begin with, if any, and what follows it.
pub spec fn device_number(bytes: [u8]) -> ([u8], [u8]) {
  opaque
  (word, rest) = word_before_colon(bytes) else return ([], bytes)
  if 1 <= word.size <= 10 and is_all_digits(word) { (word, rest) } else { ([], bytes) }
}

// Returns the host before a time, which is empty for a lone colon, and what follows it.
pub spec fn early_host(bytes: [u8], arrival_micros: Int) -> ([u8], [u8])? {
  opaque
  (word, rest) = try word_before_colon(bytes)
  if word.size == 0 { return (word, rest) }
  if traditional_time(after_flag(bytes) else bytes, arrival_micros) is not none { return none }
  if is_host(word) and not is_all_digits(word) and word[0] != '%' { (word, rest) } else { none }
}

spec fn is_host(word: [u8]) -> Bool {
  word.size <= 255
    and word != "-"
    and word.ends_with(":") == word.ends_with("::")
    and every byte in word { is_in_plain_host(byte) or byte is '@' | '/' | '(' | ')' }
}

spec fn is_in_plain_host(byte: u8) -> Bool {
  byte.is_letter() or byte.is_digit() or byte is '.' | '-' | '_' | ':' | '%'
}

// Whether this word may be taken for a host after a time.
pub spec fn is_late_host(word: [u8], has_program: Bool) -> Bool {
  opaque
  is_host(word)
    and (not word.has(':') or is_address(word))
    and (has_program or every byte in word { is_in_plain_host(byte) })
}

// Hex digits, dots and colons, and then perhaps "%" and a scope.
pub spec fn is_address(word: [u8]) -> Bool {
  opaque
  (address, after_percent) = word.cut('%')
  if not every byte in address { byte is '0'..='9' | 'a'..='f' | 'A'..='F' | '.' | ':' } {
    return false
  }

  scope = after_percent else return true
  scope.size > 0 and every byte in scope {
    byte.is_letter() or byte.is_digit() or byte is '.' | '-' | '_'
  }
}

spec fn is_all_digits(word: [u8]) -> Bool {
  every byte in word { '0' <= byte <= '9' }
}

// Returns the first word less its final colon, and what follows the one or more spaces after that.
spec fn word_before_colon(bytes: [u8]) -> ([u8], [u8])? {
  (word, rest) = first_word(bytes)
  if word.size < bytes.size { (try word.strip_suffix(":"), rest) } else { none }
}

spec fn after_flag(bytes: [u8]) -> [u8]? { bytes.strip_prefix("*") else bytes.strip_prefix(".") }

// Whether the bytes after the priority begin, after any counter, with a program that counts in a
// message with no time. That's `%name:` as a whole word, or `name[id]:`.
pub spec fn begins_with_program(bytes: [u8]) -> Bool {
  opaque
  (_, start) = device_number(bytes.trim_start_chars(" "))
  size = start.skip(0, in_tag)
  if not is_program(start[..size]) { return false }

  if start[size..].strip_prefix("[") is some(inside) {
    id_size = inside.skip(0, in_tag)
    return id_size <= 128 and inside[id_size..].starts_with("]:")
  }

  start[0] == '%' and start[size..] is [':'] | [':', ' ', ..]
}

// Whether this word may be taken for a program, in a message that isn't RFC 5424.
pub spec fn is_program(word: [u8]) -> Bool {
  1 <= word.size <= 48
    and word != "-"
    and every byte in word { in_tag.has(byte) and byte is not '{' | '"' }
}

pub spec fn is_rfc5424(bytes: [u8]) -> Bool {
  priority(bytes) is some((_, rest)) and modern_time(rest) is not none
}

// Returns the word after the version, if it's a time or a dash.
pub spec fn modern_time(bytes: [u8]) -> [u8]? {
  (word, _) = (try bytes.strip_prefix("1 ")).cut(' ')
  if word == "-" or rfc3339(word) is not none { word } else { none }
}

// The offset may be missing, and so may its colon, though RFC 3339 requires both.
pub spec fn rfc3339(word: [u8]) -> Time? {
  opaque
  if word.get(10) is not some('T' | 't') { return none }
  date = try time.Date.parse(word[..10])
  (wall, rest) = try clock(word[11..])
  offset: Int? = if rest.size == 0 { none } else { try z_or_offset(rest) }
  Time { year: date.year, month: date.month, day: date.day, wall, offset }
}

pub spec fn lacks_offset(word: [u8]) -> Bool {
  rfc3339(word) is some(given) and given.offset is none
}

// Returns the time that the bytes begin with, and what follows it.
pub spec fn traditional_time(bytes: [u8], arrival_micros: Int) -> (Time, [u8])? {
  opaque
  (first, after_first) = first_word(bytes)
  if rfc3339(first.strip_suffix(":") else first) is some(exact) { return (exact, after_first) }

  (early_year, month, day, after_date) = try calendar_date(first, after_first, arrival_micros)
  (wall, after_clock) = try clock(after_date)
  (year, offset, after_time) = time_ending(after_clock, early_year, arrival_micros)

  // The year 2000 has every day that any year has.
  if not calendar.exists(year else 2000, month, day) { return none }

  rest = after_time.strip_prefix(":") else after_time
  if rest is not [] | [' ', ..] { return none }
  (Time { year, month, day, wall, offset }, rest)
}

// Returns any year, the month and the day that begin with the word `first`, and what follows them.
pub spec fn calendar_date(
  first: [u8],
  after_first: [u8],
  arrival_micros: Int,
) -> (Int?, time.Month, time.Day, [u8])? {
  opaque
  (second, after_second) = first_word(after_first)
  (third, after_third) = first_word(after_second)
  if year_in_range(first, arrival_micros) is some(year) {
    return (year, try month_named(second), try day_numbered(third), after_third)
  }

  year = if third.size == 4 { third.parse_digits(10) } else { none }
  rest = if year is none { after_second } else { after_third }
  (year, try month_named(first), try day_numbered(second), rest)
}

spec fn day_numbered(word: [u8]) -> time.Day? {
  day = try number(word, 31)
  if word.size <= 2 and day >= 1 { day } else { none }
}

// The bytes are those after a time of day, and `early_year` is any that came before it. Returns the
// year and the offset that the sender gave, and what follows them, with any final colon.
pub spec fn time_ending(bytes: [u8], early_year: Int?, arrival_micros: Int) -> (Int?, Int?, [u8]) {
  opaque
  (first, after_first) = further_word(bytes)
  (second, after_second) = further_word(after_first)
  (third, after_third) = further_word(after_second)

  // Each word is part of the time if the one before it is, and it's the first of its kind.
  a = meaning(first, [], arrival_micros)
  b = meaning(second, first, arrival_micros)
  c = meaning(third, second, arrival_micros)
  with_none = Ending { year: early_year }
  with_one = with_none.and_then(a) else return with_none.before(bytes)
  with_two = with_one.and_then(b) else return with_one.before(after_first)
  with_three = with_two.and_then(c) else return with_two.before(after_second)
  with_three.before(after_third)
}

// What the sender has said in the words that may end a time.
spec data Ending { year: Int? = none, zone: [u8]? = none, digits: Int? = none }

spec fn meaning(word: [u8], previous: [u8], arrival_micros: Int) -> Ending {
  Ending {
    year: year_in_range(word, arrival_micros),
    zone: if is_zone_name(word) { word } else { none },
    digits: full_offset(word) else if is_zone_name(previous) { short_offset(word) } else { none },
  }
}

// Returns none if the next word says nothing, or is a second one of its kind.
spec fn Ending.and_then(self, next: Ending) -> Ending? {
  if @year is none and next.year is not none { return Ending { ..self, year: next.year } }
  if @zone is none and next.zone is not none { return Ending { ..self, zone: next.zone } }
  if @digits is none and next.digits is not none { return Ending { ..self, digits: next.digits } }
  none
}

// An offset in digits wins over a zone's name.
spec fn Ending.before(self, rest: [u8]) -> (Int?, Int?, [u8]) {
  (@year, @digits else offset_named(@zone else []), rest)
}

// Returns the word after one or more spaces, less any final colon, and what follows that.
pub spec fn further_word(bytes: [u8]) -> ([u8], [u8]) {
  opaque
  if bytes is not [' ', ..] { return ([], bytes) }
  start = bytes.trim_start_chars(" ")
  whole = first_word(start).0
  size = if whole.ends_with(":") { whole.size - 1 } else { whole.size }
  (start[..size], start[size..])
}

pub spec fn year_in_range(word: [u8], arrival_micros: Int) -> Int? {
  opaque
  year = try number(word, calendar.year_at(arrival_micros) + 1)
  if word.size == 4 and year >= 1970 { year } else { none }
}

pub spec fn is_zone_name(word: [u8]) -> Bool {
  offset_named(word) is not none or word == "CST" or word == "IST" or word == "BST"
}

pub spec fn offset_named(word: [u8]) -> Int? {
  opaque
  match word {
    "JST" => 540
    "EEST" => 180
    "EET" | "CEST" => 120
    "CET" => 60
    "UTC" | "GMT" => 0
    "EDT" => -240
    "EST" | "CDT" => -300
    "MDT" => -360
    "MST" | "PDT" => -420
    "PST" => -480
    else => none
  }
}

pub spec fn first_word(bytes: [u8]) -> ([u8], [u8]) {
  end = bytes.find_or_end(' ')
  (bytes[..end], bytes[end..].trim_start_chars(" "))
}

pub spec fn month_named(word: [u8]) -> time.Month? {
  opaque
  names: [Str; 12] = [
    "jan", "feb", "mar", "apr", "may", "jun", "jul", "aug", "sep", "oct", "nov", "dec",
  ]
  1 + try names.find_where(name => word.equals_no_case_ascii(name))
}

// Returns the time of day that the bytes begin with, and what follows it.
pub spec fn clock(bytes: [u8]) -> (WallTime, [u8])? {
  opaque
  if bytes is not [_, _, ':', _, _, ':', _, _, ..] { return none }
  (microsecond, rest) = try fraction(bytes[8..])
  hour = try number(bytes[..2], 23)
  minute = try number(bytes[3..5], 59)
  second = try number(bytes[6..8], 59)
  (WallTime { hour, minute, second, microsecond }, rest)
}

pub spec fn fraction(bytes: [u8]) -> (Int, [u8])? {
  opaque

  claim if result is some((micros, _)) { 0 <= micros <= 999_999 }

  rest = bytes.strip_prefix(".") else return (0, bytes)
  digits = rest.span(decimal_digits)
  if digits.size == 0 { return none }
  (value_of_digits((digits + "00000")[..6], 10), rest[digits.size..])
}

pub spec fn z_or_offset(bytes: [u8]) -> Int? {
  opaque
  if bytes is ['Z' | 'z'] { 0 } else { full_offset(bytes) }
}

// A sign, and then "hh:mm" or "hhmm".
pub spec fn full_offset(word: [u8]) -> Int? {
  opaque
  if word is not ['+' | '-', _, _, ':', _, _] | ['+' | '-', _, _, _, _] { return none }
  minutes = 60 * (try number(word[1..3], 23)) + try number(word[word.size - 2..], 59)
  if word[0] == '+' { minutes } else { -minutes }
}

// A sign, one or two digits of hours, and perhaps ":mm".
pub spec fn short_offset(word: [u8]) -> Int? {
  opaque
  if word is not ['+' | '-', ..] { return none }
  (hours, after_colon) = word[1..].cut(':')
  if hours.size > 2 or (after_colon is some(digits) and digits.size != 2) { return none }
  minutes = 60 * (try number(hours, 23)) + try number(after_colon else "00", 59)
  if word[0] == '+' { minutes } else { -minutes }
}

spec fn number(digits: [u8], most: Int) -> Int? {
  value = try digits.parse_digits(10)
  if value <= most { value } else { none }
}
