// The marks follow the time.
fn time_of(text: Str) -> Text? {
  found = try parse_timed(13, "{text} host su: hi", today)
  var written = ""
  (try found.time).add_to(edit written)
  if found.inferred.year { written.add(" year") }
  if found.inferred.offset { written.add(" offset") }
  written
}

test time_of {
  "Oct 11 22:14:15"            => "2026-10-11T22:14:15+01:00 year offset"
  "Jan  5 01:02:03"            => "2027-01-05T01:02:03+01:00 year offset"
  "Jan 5 01:02:03"             => "2027-01-05T01:02:03+01:00 year offset"
  " JAN 05 01:02:03.25:"       => "2027-01-05T01:02:03.250+01:00 year offset"
  "Oct 11 2003 22:14:15"       => "2003-10-11T22:14:15+01:00 offset"
  "2003-10-11T22:14:15-07:00"  => "2003-10-11T22:14:15-07:00"
  "Oct 11 2003 22:14:15 EDT:"  => "2003-10-11T22:14:15-04:00"
  "Oct 11 22:14:15.5 2003:"    => "2003-10-11T22:14:15.500+01:00 offset"
  "Feb 29 01:02:03 BST 2024"   => "2024-02-29T01:02:03+01:00 offset"
  "Oct 11 2003 22:14:15 -2359" => "2003-10-11T22:14:15-23:59"
  "Oct 11 22:14:15 CST -0:30:" => "2026-10-11T22:14:15-00:30 year"
  "1970 Jan  5 01:02:03"       => "1970-01-05T01:02:03+01:00 offset"
  "2028  Feb 29 01:02:03 JST:" => "2028-02-29T01:02:03+09:00"
  "2003-10-11T22:14:15-07:00:" => "2003-10-11T22:14:15-07:00"
  "2003-10-11T22:14:15:"       => "2003-10-11T22:14:15+01:00 offset"
  "2003-10-11T22:14:15Z::"     => none
  "2003-10-11T22:14:15Z:x"     => none
  "2003 2003-10-11T22:14:15Z"  => none
  "1969 Jan 5 01:02:03"        => none
  "2029 Jan 5 01:02:03"        => none
  "02027 Jan 5 01:02:03"       => none
  "2027 Feb 29 01:02:03"       => none
  "2025 Jan 5 2026 01:02:03"   => none
  "Feb 29 01:02:03 UTC 2027"   => none
  "Feb 30 01:02:03"            => none
  "Feb 29 2027 01:02:03"       => none
  "Jan 0 01:02:03"             => none
  "Jan 005 01:02:03"           => none
  "Jan 5 24:00:00"             => none
  "Jan 5 01:02:034"            => none
  "Jan 5 01:02"                => none
  "Janet 5 01:02:03"           => none
}

test "each month's name gives its number" {
  month = each(1..=12)
  name = time.month_names[month - 1][..3]
  expect time_of("{name} 28 2003 22:14:15") == "2003-{month.zero_pad(2)}-28T22:14:15+01:00 offset"
}

test "only a whole word is a year or a zone" {
  word = each("1969", "2029", "02025", "202", "2025x", "2001::", "utc", "UTC2", "AEST")
  expect parts_of(" {word} su: hi") == "{word}|su||hi"
  expect parts_of(" UTC:: su: hi") == "|||UTC:: su: hi"
  expect parts_of(" +202 su: hi") == "|||+202 su: hi"
  expect parts_of(" Z su: hi") == "Z|su||hi"
}

test "a time takes one year and one zone, and nothing after its colon" {
  (ending, host) = each(
    ("2025", "2026"),
    ("UTC", "GMT"),
    ("CST", "UTC"),
    ("2025 UTC", "2026"),
    ("UTC 2025", "GMT"),
    ("UTC:", "2025"),
    ("2025:", "UTC"),
  )
  expect parts_of(" {ending} {host} su: hi") == "{host}|su||hi"
}

test "a word that's nearly an offset isn't part of the time" {
  zone = each("", " UTC")
  word = each(
    "+",
    "+24",
    "+530",
    "+008",
    "+2400",
    "+0860",
    "+08000",
    "+24:00",
    "+8:60",
    "+8:0",
    "+08:0",
    "+008:00",
    "+:30",
    "++8",
    "+-8",
    "+0x8",
    "+8h",
    "+08:00:00",
    "+08:00::",
    "+08.00",
    "GMT+08:00",
  )
  expect parts_of("{zone} {word} su: hi") == "|||{word} su: hi"
}

test "a short offset counts only directly after a listed zone's name" {
  (before, word) = (each("", " 2025", " UTC 2025", " UTC:"), each("+8", "+08", "+5:30"))
  expect parts_of("{before} {word} UTC su: hi") == "|||{word} UTC su: hi"
  expect parts_of(" AEST {word} su: hi") == "AEST?|||{word} su: hi"
}

test "a time takes one offset, and none after its colon" {
  ending = each("+0100", "UTC +1", "+01:00 UTC", "+0100 2025", "2025 UTC +1", "UTC:", "2025:")
  word = each("+0200", "+02:00", "+2")
  expect parts_of(" {ending} {word} su: hi") == "|||{word} su: hi"
}

test "only a time with a month's name goes on with an offset" {
  found =
    parse_timed(13, "2003-10-11T22:14:15 +08:00 su: hi", today) else panic("it wasn't recognized")
  expect found.time?.offset == 60 and found.inferred.offset
  expect found.text == "+08:00 su: hi".bytes
}

test "a year or a zone may end the message, but needs a space before it" {
  word = each("2025", "2025:", "UTC", "UTC:")
  expect parts_of(" {word}") == "|||"
  expect parts_of(word) is none and parts_of("\t{word}") is none
}

test "only a time with a month's name goes on with a year or a zone" {
  (offset, word) = (each("", "Z"), each("2025", "UTC"))
  expect parse_timed(13, "2003-10-11T22:14:15{offset} {word} su: hi", today)?.host == word
}

test "the last year that counts goes by the arrival's year in UTC" {
  // This is 2027-01-01T00:00:00Z.
  (new_year, offset) = (1_798_761_600_000_000, each(-600, 0, 600))
  packet = "Jan 1 00:00:00 2028 su: hi"
  expect parse_timed(13, packet, Arrival { time: new_year - 1, offset })?.host == "2028"
  expect parse_timed(13, packet, Arrival { time: new_year, offset })?.time?.date.year == 2028
}
