// The forms of time that are read, and the years and offsets that are filled in.

import time
import ../marks { Inferred }
import ../mixlog
import ./drawn { Spaces, Part, jumble }
import ./helpers { now, line_if_any, expect_line, names_of, marks_element }

// This is 2027-07-02T12:00:00Z. For the start of January in UTC, 2027 and 2028 are equally near.
const midyear = 1_814_529_600_000_000

type ArrivalSecond = Int where 0 <= it < 250_000_000_000
type HalfYearOfSeconds = Int where -182 * 86_400 <= it <= 182 * 86_400
type Offset = Int where -1440 < it < 1440

// What a sender's clock shows, such as (2003, "Oct 11", "22:14:15").
fn shown_at(unix_seconds: Int, offset: Int) -> (Int, Text, Text) {
  local = Moment.from_seconds(unix_seconds + offset * 60)
  (date, clock) = (time.date(local), time.time_of_day(local))
  month = time.month_names[date.month - 1][..3]
  wall = "{clock.hour.zero_pad(2)}:{clock.minute.zero_pad(2)}:{clock.second.zero_pad(2)}"
  (date.year, "{month} {date.day}", wall)
}

// Spells an offset as "+01:00" or "+0100".
fn in_digits(offset: Int, separator: Str) -> Text {
  sign = if offset < 0 { "-" } else { "+" }
  "{sign}{(offset.abs() / 60).zero_pad(2)}{separator}{(offset.abs() % 60).zero_pad(2)}"
}

// Years

test "a year after the time of day is the sender's year" {
  expect_line(
    "<189>Jan  5 23:59:01 2025 sw2 sshd[3]: login",
    `<189>1 2025-01-05T23:59:01+01:00 sw2 sshd 3 - [inferred@32473 parts="offset"] login`,
  )
}

test "the year may come first, and no second year is then read" {
  expect_line(
    "<189>2025 Jan  5 23:59:01 2026 su: hi",
    `<189>1 2025-01-05T23:59:01+01:00 2026 su - - [inferred@32473 parts="offset"] hi`,
  )
  expect_line(
    "<189>2025 Jan  5 23:59:01 UTC 2026 su: hi",
    "<189>1 2025-01-05T23:59:01Z 2026 su - - - hi",
  )
}

test "text that looks like a year is taken as one" {
  expect_line(
    "<13>Jan  5 23:59:01 2000 packets dropped",
    `<13>1 2000-01-05T23:59:01+01:00 packets - - - [inferred@32473 parts="offset,host"] dropped`,
  )
}

test "there's no time if the year after it has no such day" {
  expect_line(
    "<13>Feb 29 12:00:00 2025 gate su: hi",
    `<13>1 2027-01-06T00:00:00Z - - - - [inferred@32473 parts="time"] Feb 29 12:00:00 2025 gate su: hi`,
  )
}

test "a message that's within half a year gets its true time back" (
  arrival: ArrivalSecond,
  delay: HalfYearOfSeconds,
  offset: Offset,
) {
  sent = Moment.from_seconds(arrival - delay)
  (_, day, wall) = shown_at(arrival - delay, offset)
  line = line_if_any("<14>{day} {wall} h p: hi", 480, none, arrival * 1_000_000, offset)
  expect time.parse(line?.split(' ').get(1) else "") == sent
}

test "a missing year is chosen with the sender's zone" {
  expect_line(
    "<13>Jan  1 00:00:00 UTC gate su: hi",
    `<13>1 2027-01-01T00:00:00Z gate su - - [inferred@32473 parts="year"] hi`,
    arrival: midyear,
  )
  expect_line(
    "<13>Jan  1 00:00:00 JST gate su: hi",
    `<13>1 2028-01-01T00:00:00+09:00 gate su - - [inferred@32473 parts="year"] hi`,
    arrival: midyear,
  )
}

test "a missing year is chosen with the sender's offset" {
  expect_line(
    "<13>Jan  1 00:00:00 GMT -00:00 gate su: hi",
    `<13>1 2027-01-01T00:00:00Z gate su - - [inferred@32473 parts="year"] hi`,
    arrival: midyear,
  )
  expect_line(
    "<13>Jan  1 00:00:00 GMT +00:01 gate su: hi",
    `<13>1 2028-01-01T00:00:00+00:01 gate su - - [inferred@32473 parts="year"] hi`,
    arrival: midyear,
  )
}

// Zones' names

test "a zone after the time of day is the sender's offset" {
  expect_line(
    "<189>Jan  5 23:59:01.123 UTC: %SYS-5-CONFIG_I: Configured",
    `<189>1 2027-01-05T23:59:01.123Z - %SYS-5-CONFIG_I - - [inferred@32473 parts="year"] Configured`,
  )
}

test "a year and a zone may come in either order" {
  expect_line(
    "<13>Jan  5 23:59:01 PST 2028 gate su: hi",
    "<13>1 2028-01-05T23:59:01-08:00 gate su - - - hi",
  )
  expect_line(
    "<13>Jan  1 00:00:09 1970  CEST: gate su: hi",
    "<13>1 1970-01-01T00:00:09+02:00 gate su - - - hi",
  )
}

test "a name that several zones share gets the collector's offset, and its mark" {
  expect_line(
    "<13>Jan  6 07:59:01 {each("CST", "IST", "BST")} sw1 lldp: up",
    `<13>1 2027-01-06T07:59:01+08:00 sw1 lldp - - [inferred@32473 parts="year,offset"] up`,
    offset: 480,
  )
}

test "a word that's no year or zone is a host or a program" {
  expect_line(
    "<13>Jan  5 23:59:01 2029 su: hi",
    `<13>1 2027-01-05T23:59:01+01:00 2029 su - - [inferred@32473 parts="year,offset"] hi`,
  )
  expect_line(
    "<13>Jan  5 2026 23:59:01 2025 su: hi",
    `<13>1 2026-01-05T23:59:01+01:00 2025 su - - [inferred@32473 parts="offset"] hi`,
  )
  expect_line(
    "<13>Jan  5 23:59:01: UTC su: hi",
    `<13>1 2027-01-05T23:59:01+01:00 UTC su - - [inferred@32473 parts="year,offset"] hi`,
  )
  expect_line(
    "<13>Jan  5 23:59:01 EST[7]: hi",
    `<13>1 2027-01-05T23:59:01+01:00 - EST 7 - [inferred@32473 parts="year,offset"] hi`,
  )
}

// Each zone's name, and its hours from UTC if the name settles them.
const zones: [(Str, Int?)] = [
  ("", none),
  ("CST", none),
  ("IST", none),
  ("BST", none),
  ("UTC", 0),
  ("GMT", 0),
  ("CET", 1),
  ("CEST", 2),
  ("EET", 2),
  ("EEST", 3),
  ("JST", 9),
  ("EST", -5),
  ("EDT", -4),
  ("CDT", -5),
  ("MST", -7),
  ("MDT", -6),
  ("PST", -8),
  ("PDT", -7),
]

type YearPlace = nowhere | first | before_time | before_zone | after_zone

data Spelling { year: YearPlace, spaces: Spaces, has_colon: Bool, has_host: Bool }

test "however a time is spelled, the event keeps its time, host and program" (
  arrival: ArrivalSecond,
  delay: HalfYearOfSeconds,
  collector_offset: Offset,
  spelling: Spelling,
) {
  for (zone, hours) in zones {
    offset = hours.map(count => count * 60) else collector_offset
    (year, day, wall) = shown_at(arrival - delay, offset)

    // At either end of a time, 1969 isn't a year.
    if year < 1970 and spelling.year is :first | :before_zone | :after_zone { continue }

    words: List<Text> = match spelling.year {
      :nowhere => [day, wall, zone]
      :first => ["{year}", day, wall, zone]
      :before_time => [day, "{year}", wall, zone]
      :before_zone => [day, wall, "{year}", zone]
      :after_zone => [day, wall, zone, "{year}"]
    }

    var sent = words.filter(word => not word.is_empty()).join(" ".repeat(spelling.spaces))
    if spelling.has_colon { sent.push(':') }
    host = if spelling.has_host { "h" } else { "" }

    found = mixlog.parse("<14>{sent} {host} p: hi", arrival * 1_000_000, collector_offset)
    expect found.time?.unix_micros() == (arrival - delay) * 1_000_000
    expect found.time?.offset == offset
    expect found.inferred == Inferred { year: spelling.year is :nowhere, offset: hours is none }
    expect found.host == host and found.program == "p" and found.text == "hi".bytes
  }
}

// Offsets in digits

test "an offset may come after a zone's name, before one, or alone" {
  expect_line(
    "<189>Jan  5 23:59:01 GMT +08:00 sw1 su: hi",
    `<189>1 2027-01-05T23:59:01+08:00 sw1 su - - [inferred@32473 parts="year"] hi`,
  )
  expect_line(
    "<189>Jan  5 23:59:01 UTC -5: su: hi",
    `<189>1 2027-01-05T23:59:01-05:00 - su - - [inferred@32473 parts="year"] hi`,
  )
  expect_line(
    "<189>Jan  5 23:59:01 +0530 IST 2026 sw1 su: hi",
    "<189>1 2026-01-05T23:59:01+05:30 sw1 su - - - hi",
  )
  expect_line(
    "<30>Jan  5 23:59:01 -05:00 sshd[1]: hi",
    `<30>1 2027-01-05T23:59:01-05:00 - sshd 1 - [inferred@32473 parts="year"] hi`,
  )
}

test "a word that's no offset stays in the text" {
  text = each("+8 more", "+24:00 more")
  expect_line(
    "<30>Jan  5 23:59:01 {text}",
    `<30>1 2027-01-05T23:59:01+01:00 - - - - [inferred@32473 parts="year,offset"] ` + text,
  )
  expect_line(
    "<30>Jan  5 23:59:01 UTC: +08:00 more",
    `<30>1 2027-01-05T23:59:01Z - - - - [inferred@32473 parts="year"] +08:00 more`,
  )
}

test "text that looks like an offset is taken as one" {
  expect_line(
    "<13>Jan  5 23:59:01 UTC -5 degrees",
    `<13>1 2027-01-05T23:59:01-05:00 degrees - - - [inferred@32473 parts="year,host"]`,
  )
}

type ZoneIndex = Int where 0 <= it < zones.size

// Each order of a year, a zone's name and an offset, with or without the first two.
const endings: [Str] = ["o", "yo", "oy", "zo", "oz", "yzo", "yoz", "zyo", "zoy", "oyz", "ozy"]

// Every way to write the offset. The short ones count only directly after a zone's name.
fn spellings_of(offset: Int, follows_zone: Bool) -> List<Text> {
  var all: List<Text> = [in_digits(offset, ":"), in_digits(offset, "")]
  if follows_zone {
    hours = "{if offset < 0 { "-" } else { "+" }}{offset.abs() / 60}"
    all.push("{hours}:{(offset.abs() % 60).zero_pad(2)}")
    if offset % 60 == 0 { all.extend([hours, in_digits(offset, "")[..3]]) }
  }

  all
}

test "an offset in digits is the event's, whatever zone and year stand around it" (
  arrival: ArrivalSecond,
  delay: HalfYearOfSeconds,
  drawn: Offset,
  collector_offset: Offset,
  zone: ZoneIndex,
  spaces: Spaces,
) {
  // Few drawn offsets are whole hours.
  for offset in [drawn, drawn / 60 * 60] {
    (year, day, wall) = shown_at(arrival - delay, offset)
    for ending in endings {
      // At either end of a time, 1969 isn't a year.
      if year < 1970 and ending.has('y') { continue }

      for digits in spellings_of(offset, ending.contains("zo") and zones[zone].0 != "") {
        words = ending.bytes.map(kind => match kind {
          'y' => "{year}"
          'z' => "{zones[zone].0}"
          else => "{digits}"
        })

        sent = words.filter(word => not word.is_empty()).join(" ".repeat(spaces))
        for (rest, host) in [
          (" h p: hi", "h"),
          (": h p: hi", "h"),
          (" p: hi", ""),
          (": p: hi", ""),
        ] {
          packet = "<14>{day} {wall} {sent}{rest}"
          found = mixlog.parse(packet, arrival * 1_000_000, collector_offset)
          expect found.time?.unix_micros() == (arrival - delay) * 1_000_000
          expect found.time?.offset == offset
          expect found.inferred == Inferred { year: not ending.has('y') }
          expect found.host == host and found.program == "p" and found.text == "hi".bytes
        }
      }
    }
  }
}

// RFC 3339 times

test "an RFC 5424 time with no offset gets the collector's offset, and its mark" {
  expect_line(
    `<30>1 2027-01-05T23:59:01 web1 app 1 - [a b="c"] hi`,
    `<30>1 2027-01-05T23:59:01+01:00 web1 app 1 - [inferred@32473 parts="offset"][a b="c"] hi`,
  )
}

test "a traditional message may have an RFC 3339 time with no offset" {
  expect_line(
    "<30>2027-01-05T23:59:01.5 web1 app[1]: hi",
    `<30>1 2027-01-05T23:59:01.500+01:00 web1 app 1 - [inferred@32473 parts="offset"] hi`,
  )
}

test "an RFC 3339 time may have a final colon, but only in a traditional message" {
  expect_line(
    "<166>2027-01-05T23:59:01Z: %ASA-6-302013: Built",
    "<166>1 2027-01-05T23:59:01Z - %ASA-6-302013 - - - Built",
  )
  expect mixlog.parse("<166>1 2027-01-05T23:59:01Z: h p - - - hi", now, 0).style is :unrecognized
}

test "an RFC 3339 offset may lack its colon, in either style" {
  expect_line(
    "<30>2027-01-05T23:59:01+0100 web1 su: hi",
    "<30>1 2027-01-05T23:59:01+01:00 web1 su - - - hi",
  )
  expect_line(
    `<30>1 2027-01-05T23:59:01.5-0330 web1 su - - [a b="c"] hi`,
    `<30>1 2027-01-05T23:59:01.500-03:30 web1 su - - [a b="c"] hi`,
  )
}

test "leaving out an offset's colon changes nothing, wherever the time stands" (
  sent: ArrivalSecond,
  offset: Offset,
  parts: List<Part>,
) {
  local = time.format(Moment.from_seconds(sent)).trim_suffix("Z")
  for start in ["", "<14>", "<14>7: h: *", "<14>7: .", "<14>1 "] {
    for rest in [" ", " h p: ", ` h p 1 m [a k="v"] `, ": ", ": Oct 11 22:14:15 "] {
      // Only a traditional time may have a final colon.
      if start == "<14>1 " and rest.starts_with(":") { continue }

      with_colon = jumble("{start}{local}{in_digits(offset, ":")}{rest}", parts)
      without = jumble("{start}{local}{in_digits(offset, "")}{rest}", parts)
      expect mixlog.parse(without, now, 60) == mixlog.parse(with_colon, now, 60)
      expect mixlog.parse(without, now, 60).time?.offset == offset
    }
  }
}

test "leaving out an offset that's the collector's changes nothing but the mark" (
  sent: ArrivalSecond,
  offset: Offset,
  earlier: Inferred,
  parts: List<Part>,
) {
  local = time.format(Moment.from_seconds(sent)).trim_suffix("Z")
  digits = in_digits(offset, ":")
  marked = "h p 1 m [a]{marks_element(names_of(earlier))}"
  starts: List<Text> = ["", "<14>", "<14>1 "]
  headers: List<Text> = ["", "h ", "h p: ", "h p 1 ", "h p 1 m - ", marked, "{marked} "]
  for start in starts {
    for rest in headers {
      full = jumble("{start}{local}{digits} {rest}", parts)
      bare = jumble("{start}{local} {rest}", parts)
      var expected = mixlog.parse(full, now, 0)
      expected.inferred.offset = true
      expect mixlog.parse(bare, now, offset) == expected
    }
  }
}

// Times that are missing, or in a form that isn't read

test "a message with no time gets the arrival time, whatever the sender's offset" {
  found = mixlog.parse("<14>error: disk full", now + 7, 120)
  expect found.time?.unix_micros() == now + 7
  expect found.inferred == Inferred { time: true }
  expect found.program == "" and found.text == "error: disk full".bytes
}

test "PM and GMT+08:00 are no part of a time" {
  expect_line(
    "<30>Jan  5 11:59:01 PM sshd[1]: hi",
    `<30>1 2027-01-05T11:59:01+01:00 PM sshd 1 - [inferred@32473 parts="year,offset"] hi`,
  )
  expect_line(
    "<30>Jan  5 23:59:01 GMT+08:00 sw1 su: hi",
    `<30>1 2027-01-05T23:59:01+01:00 - - - - [inferred@32473 parts="year,offset"] GMT+08:00 sw1 su: hi`,
  )
}

test "there's no time with a space in place of T, or with an offset that lacks its minutes" {
  text = "{each("", "1 ")}{each("2027-01-05 23:59:01", "2027-01-05T23:59:01+01")} web1 su: hi"
  expect_line(
    "<30>{text}",
    `<30>1 2027-01-06T00:00:00Z - - - - [inferred@32473 parts="time"] ` + text,
  )
}
