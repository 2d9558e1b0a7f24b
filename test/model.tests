// Compares whole rewrites with a plain model, and tries the rules on jumbled messages.

import time
import ../message { Inferred }
import ../mixlog
import ./drawn {
  Glyphs, Fields, plain, Name, name_of, Spaces, openings, OpeningIndex, Part, jumble,
}
import ./helpers { now, line_if_any, names_of, marks_element }

type Elements = List<Fields> where it.size <= 3

const header = "<14>1 - h p - - "

// Lists every line that the message may become, from the shortest to the whole.
fn allowed_lines(elements: Elements, text: Glyphs) -> List<Text> {
  var lines: List<Text> = ["{header}-"], so_far: Text = header
  for index, fields in elements {
    so_far.add("[e{index}")
    lines.push("{so_far}]")
    for value in fields {
      so_far.add(" k=\"{value.map(glyph => glyph.in_value).join("")}\"")
      lines.push("{so_far}]")
    }

    so_far.add("]")
  }

  so_far.add(if elements.is_empty() { "- " } else { " " })
  for glyph in text {
    so_far.add(glyph.in_text)
    lines.push(so_far)
  }

  lines
}

fn packet_of(elements: Elements, text: Glyphs) -> Text {
  var packet: Text = header
  for index, fields in elements {
    packet.add("[e{index}")
    for value in fields {
      packet.add(" k=\"{value.map(glyph => glyph.sent_in_value).join("")}\"")
    }

    packet.add("]")
  }

  if elements.is_empty() { packet.add("-") }
  "{packet} {plain(text)}"
}

test "every limit gives the longest allowed line that fits" (elements: Elements, text: Glyphs) {
  packet = packet_of(elements, text)
  lines = allowed_lines(elements, text)
  for limit in header.size..lines[lines.size - 1].size + 2 {
    expect line_if_any(packet, limit) == lines.last_where(line => line.size <= limit)
  }
}

type ArrivalSecond = Int where 0 <= it < 250_000_000_000
type HalfYearOfSeconds = Int where -182 * 86_400 <= it <= 182 * 86_400
type Offset = Int where -1440 < it < 1440

// What a sender's clock shows, such as (2003, "Oct 11", "22:14:15").
fn shown_at(unix_seconds: Int, offset: Int) -> (Int, Text, Text) {
  local = Moment.from_seconds(unix_seconds + offset * 60)
  (date, clock) = (time.date(local), time.time_of_day(local))
  month = time.month_names[date.month - 1][..3]
  wall = "{clock.hour.zero_pad(2)}:{clock.minute.zero_pad(2)}:{clock.second.zero_pad(2)}"
  (date.year, "{month} {date.day}", wall)
}

test "a message that's within half a year gets its true time back" (
  arrival: ArrivalSecond,
  delay: HalfYearOfSeconds,
  offset: Offset,
) {
  sent = Moment.from_seconds(arrival - delay)
  (_, day, wall) = shown_at(arrival - delay, offset)
  line = line_if_any("<14>{day} {wall} h p: hi", 480, none, arrival * 1_000_000, offset)
  expect time.parse(line?.split(' ').get(1) else "") == sent
}

// Each zone's name, and its hours from UTC if the name settles them.
const zones: [(Str, Int?)] = [
  ("", none),
  ("CST", none),
  ("IST", none),
  ("BST", none),
  ("UTC", 0),
  ("GMT", 0),
  ("CET", 1),
  ("CEST", 2),
  ("EET", 2),
  ("EEST", 3),
  ("JST", 9),
  ("EST", -5),
  ("EDT", -4),
  ("CDT", -5),
  ("MST", -7),
  ("MDT", -6),
  ("PST", -8),
  ("PDT", -7),
]

type YearPlace = nowhere | first | before_time | before_zone | after_zone

data Spelling { year: YearPlace, spaces: Spaces, has_colon: Bool, has_host: Bool }

test "however a time is spelled, the event keeps its time, host and program" (
  arrival: ArrivalSecond,
  delay: HalfYearOfSeconds,
  collector_offset: Offset,
  spelling: Spelling,
) {
  for (zone, hours) in zones {
    offset = hours.map(count => count * 60) else collector_offset
    (year, day, wall) = shown_at(arrival - delay, offset)

    // At either end of a time, 1969 isn't a year.
    if year < 1970 and spelling.year is :first | :before_zone | :after_zone { continue }

    words: List<Text> = match spelling.year {
      :nowhere => [day, wall, zone]
      :first => ["{year}", day, wall, zone]
      :before_time => [day, "{year}", wall, zone]
      :before_zone => [day, wall, "{year}", zone]
      :after_zone => [day, wall, zone, "{year}"]
    }

    var sent = words.filter(word => not word.is_empty()).join(" ".repeat(spelling.spaces))
    if spelling.has_colon { sent.push(':') }
    host = if spelling.has_host { "h" } else { "" }

    found = mixlog.parse("<14>{sent} {host} p: hi", arrival * 1_000_000, collector_offset)
    expect found.time?.unix_micros() == (arrival - delay) * 1_000_000
    expect found.time?.offset == offset
    expect found.inferred == Inferred { year: spelling.year is :nowhere, offset: hours is none }
    expect found.host == host and found.program == "p" and found.text == "hi".bytes
  }
}

type ZoneIndex = Int where 0 <= it < zones.size

// Each order of a year, a zone's name and an offset, with or without the first two.
const endings: [Str] = ["o", "yo", "oy", "zo", "oz", "yzo", "yoz", "zyo", "zoy", "oyz", "ozy"]

// Spells an offset as "+01:00" or "+0100".
fn in_digits(offset: Int, separator: Str) -> Text {
  sign = if offset < 0 { "-" } else { "+" }
  "{sign}{(offset.abs() / 60).zero_pad(2)}{separator}{(offset.abs() % 60).zero_pad(2)}"
}

// Every way to write the offset. The short ones count only directly after a zone's name.
fn spellings_of(offset: Int, follows_zone: Bool) -> List<Text> {
  var all: List<Text> = [in_digits(offset, ":"), in_digits(offset, "")]
  if follows_zone {
    hours = "{if offset < 0 { "-" } else { "+" }}{offset.abs() / 60}"
    all.push("{hours}:{(offset.abs() % 60).zero_pad(2)}")
    if offset % 60 == 0 { all.extend([hours, in_digits(offset, "")[..3]]) }
  }

  all
}

test "an offset in digits is the event's, whatever zone and year stand around it" (
  arrival: ArrivalSecond,
  delay: HalfYearOfSeconds,
  drawn: Offset,
  collector_offset: Offset,
  zone: ZoneIndex,
  spaces: Spaces,
) {
  // Few drawn offsets are whole hours.
  for offset in [drawn, drawn / 60 * 60] {
    (year, day, wall) = shown_at(arrival - delay, offset)
    for ending in endings {
      // At either end of a time, 1969 isn't a year.
      if year < 1970 and ending.has('y') { continue }

      for digits in spellings_of(offset, ending.contains("zo") and zones[zone].0 != "") {
        words = ending.bytes.map(kind => match kind {
          'y' => "{year}"
          'z' => "{zones[zone].0}"
          else => "{digits}"
        })

        sent = words.filter(word => not word.is_empty()).join(" ".repeat(spaces))
        for (rest, host) in [
          (" h p: hi", "h"),
          (": h p: hi", "h"),
          (" p: hi", ""),
          (": p: hi", ""),
        ] {
          packet = "<14>{day} {wall} {sent}{rest}"
          found = mixlog.parse(packet, arrival * 1_000_000, collector_offset)
          expect found.time?.unix_micros() == (arrival - delay) * 1_000_000
          expect found.time?.offset == offset
          expect found.inferred == Inferred { year: not ending.has('y') }
          expect found.host == host and found.program == "p" and found.text == "hi".bytes
        }
      }
    }
  }
}

// The proofs would let a reader give up, and keep everything as text. These two tests don't.
test "a well-formed modern message is taken apart in full" (
  names: [Name; 4],
  fields: Fields,
  text: Glyphs,
) {
  words = names.map(pieces => name_of(pieces))
  sent_words = words.map(word => if word.is_empty() { "-" } else { word }).join(" ")
  sent_fields = fields.map(value => " k=\"{value.map(glyph => glyph.sent_in_value).join("")}\"")
  packet = "<14>1 - {sent_words} [e{sent_fields.join("")}] {plain(text)}"

  found = mixlog.parse(packet, now, 0)
  expect words == [found.host, found.program, found.process_id, found.message_id]
  expect found.elements.size == 1
  expect found.elements[0].fields.map(field => field.value.utf8_lossy())
    == fields.map(value => plain(value))
  expect found.text == plain(text).bytes and not found.inferred.layout
}

test "a jumble becomes at most one line, which a second relay leaves as it is" (
  opening: OpeningIndex,
  parts: List<Part>,
  limit: u8,
) {
  line = line_if_any(jumble(openings[opening], parts), limit, offset: 0) else return
  expect line.char_list().all(char => Int(char) is not 0..=0x1f | 0x7f..=0x9f | 0x2028 | 0x2029)
  expect mixlog.parse(line, now, 0).style is :rfc5424
  expect line_if_any(line, limit, arrival: 0, offset: 600) == line
}

test "leaving out an offset's colon changes nothing, wherever the time stands" (
  sent: ArrivalSecond,
  offset: Offset,
  parts: List<Part>,
) {
  local = time.format(Moment.from_seconds(sent)).trim_suffix("Z")
  for start in ["", "<14>", "<14>7: h: *", "<14>7: .", "<14>1 "] {
    for rest in [" ", " h p: ", ` h p 1 m [a k="v"] `, ": ", ": Oct 11 22:14:15 "] {
      // Only a traditional time may have a final colon.
      if start == "<14>1 " and rest.starts_with(":") { continue }

      with_colon = jumble("{start}{local}{in_digits(offset, ":")}{rest}", parts)
      without = jumble("{start}{local}{in_digits(offset, "")}{rest}", parts)
      expect mixlog.parse(without, now, 60) == mixlog.parse(with_colon, now, 60)
      expect mixlog.parse(without, now, 60).time?.offset == offset
    }
  }
}

test "leaving out a zone that's the collector's changes nothing but the mark" (
  sent: ArrivalSecond,
  offset: Offset,
  earlier: Inferred,
  parts: List<Part>,
) {
  local = time.format(Moment.from_seconds(sent)).trim_suffix("Z")
  zone = in_digits(offset, ":")
  marked = "h p 1 m [a]{marks_element(names_of(earlier))}"
  starts: List<Text> = ["", "<14>", "<14>1 "]
  headers: List<Text> = ["", "h ", "h p: ", "h p 1 ", "h p 1 m - ", marked, "{marked} "]
  for start in starts {
    for rest in headers {
      zoned = jumble("{start}{local}{zone} {rest}", parts)
      bare = jumble("{start}{local} {rest}", parts)
      var expected = mixlog.parse(zoned, now, 0)
      expected.inferred.offset = true
      expect mixlog.parse(bare, now, offset) == expected
    }
  }
}
