// Reads the time of a traditional message.

part of traditional

// Reads "Oct 11 22:14:15", which may have a year, a zone and an offset, or an RFC 3339 time.
fn read_time(bytes: [u8], arrival: Arrival) -> (Stamp, Inferred, [u8])? {
  claim (result is none) == (said.traditional_time(bytes, arrival.time) is none)
  claim if result is some((sent, inferred, rest))
      and said.traditional_time(bytes, arrival.time) is some((given, after)) {
    arrival.fills_in(given, sent)
      and inferred == Inferred { year: given.year is none, offset: given.offset is none }
      and rest == after
  }

  (word, after_word) = next_word(bytes)
  without_colon = word.strip_suffix(":") else word
  if stamp.read_rfc3339(without_colon, arrival.offset) is some((dated, lacks_offset)) {
    return (dated, Inferred { offset: lacks_offset }, after_word)
  }

  (early_year, month, day, after_date) = try read_date(word, after_word, arrival)
  (wall, after_wall) = try stamp.read_wall_time(after_date)
  (year, given_offset, after_time) = read_ending(after_wall, early_year, arrival)

  // Some routers put a colon after the time.
  rest = after_time.strip_prefix(":") else after_time
  if not at_word_end(rest) { return none }

  offset = given_offset else arrival.offset
  sent = match year {
    some(given) => Stamp { date: try time.Date.of(given, month, day), wall, offset }
    none => try arrival.nearest(Yearless { month, day, wall, offset })
  }

  (sent, Inferred { year: year is none, offset: given_offset is none }, rest)
}

// Reads "Oct 11", "Oct 11 2003" or "2003 Oct 11", given its first word and what follows that.
fn read_date(
  first: [u8],
  after_first: [u8],
  arrival: Arrival,
) -> (Int?, time.Month, time.Day, [u8])? {
  claim result == said.calendar_date(first, after_first, arrival.time)

  first_year = likely_year(first, arrival)
  (month_word, after_month) = if first_year is none {
    (first, after_first)
  } else {
    next_word(after_first)
  }

  month = try read_month(month_word)
  (day_word, after_day) = next_word(after_month)
  if day_word.size > 2 { return none }
  day = try time.Day.of(try day_word.parse_digits(10))

  (year_word, after_year) = next_word(after_day)
  if first_year is none and four_digits(year_word) is some(year) {
    return (year, month, day, after_year)
  }

  (first_year, month, day, after_day)
}

const months: [Str; 12] = [
  "Jan", "Feb", "Mar", "Apr", "May", "Jun", "Jul", "Aug", "Sep", "Oct", "Nov", "Dec",
]

fn read_month(word: [u8]) -> time.Month? {
  claim result == said.month_named(word)

  1 + try months.find_where(name => word.equals_no_case_ascii(name))
}

// At either end of a time, a number that's out of range is likelier to be a host or text.
fn likely_year(word: [u8], arrival: Arrival) -> Int? {
  claim result == said.year_in_range(word, arrival.time)

  year = try four_digits(word)
  if 1970 <= year <= arrival.date().year + 1 { year } else { none }
}

fn four_digits(word: [u8]) -> Int? {
  if word.size == 4 { word.parse_digits(10) } else { none }
}

// A year, a zone and an offset are a word each, and none may come twice.
const max_ending_words = 3

// Reads a time's ending, which is any year, zone and offset after the time of day, in any order.
// Returns the sender's year, which is `early_year` if one came before the time of day,
// and the sender's offset.
fn read_ending(bytes: [u8], early_year: Int?, arrival: Arrival) -> (Int?, Offset?, [u8]) {
  claim result == said.time_ending(bytes, early_year, arrival.time)

  var ending = Ending { year: early_year, rest: bytes }
  for count in 0..max_ending_words {
    invariant ending == with_words(Ending { year: early_year, rest: bytes }, count, arrival)

    ending = ending.with_next_word(arrival) else break
  }

  (ending.year, ending.offset else ending.zone?.offset, ending.rest)
}

// What a time's last words have said so far, and what follows them.
data Ending {
  year: Int?,
  zone: Zone? = none,
  offset: Offset? = none,
  follows_zone: Bool = false,
  rest: [u8],
}

// Returns none if the next word isn't part of the time.
fn Ending.with_next_word(self, arrival: Arrival) -> Ending? {
  (word, rest) = further_word(@rest)
  next = Ending { ..self, follows_zone: false, rest }
  if @year is none and likely_year(word, arrival) is some(year) { return Ending { ..next, year } }
  if @zone is none and zone_named(word) is some(zone) {
    return Ending { ..next, zone, follows_zone: true }
  }

  if @offset is not none { return none }

  // Anywhere but directly after a zone's name, a word such as "+8" is likelier to be text.
  offset = if @follows_zone { stamp.read_loose_offset(word) } else { stamp.read_offset(word) }
  Ending { ..next, offset: try offset }
}

// Returns the word that a time may go on with. A final colon is left in what follows, where it
// stops any more words from being read.
fn further_word(bytes: [u8]) -> ([u8], [u8]) {
  claim result == said.further_word(bytes)

  if not bytes.starts_with(" ") { return ([], bytes) }
  start = skip_spaces(bytes)
  whole = start[..start.find_or_end(' ')]
  word = whole.strip_suffix(":") else whole
  (word, start[word.size..])
}

// A zone is a name such as "UTC". One that stands for several places has no offset.
data Zone { offset: Offset? }

fn zone_named(word: [u8]) -> Zone? {
  claim (result is not none) == said.is_zone_name(word)
  claim if result is some(zone) { zone.offset == said.offset_named(word) }

  hours = match word {
    "UTC" | "GMT" => 0
    "CET" => 1
    "CEST" | "EET" => 2
    "EEST" => 3
    "JST" => 9
    "EDT" => -4
    "EST" | "CDT" => -5
    "MDT" => -6
    "MST" | "PDT" => -7
    "PST" => -8
    "CST" | "IST" | "BST" => return Zone { offset: none }
    else => return none
  }

  Zone { offset: hours * 60 }
}
