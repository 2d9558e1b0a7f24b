import ./message { Style }
import ./test/helpers { now, relayed, expect_line }

fn style_of(packet: Str) -> Style { parse(packet, now, 0).style }

test style_of {
  "<34>1 2003-10-11T22:14:15Z h su - - - hi" => :rfc5424
  "<34>1 - h su - - - hi"                    => :rfc5424
  "<34>Oct 11 22:14:15 h su: hi"             => :traditional
  "<34>2003-10-11T22:14:15Z h su: hi"        => :traditional
  "Oct 11 22:14:15 h su: hi"                 => :traditional
  "<30>sshd[812]: Failed password"           => :traditional
  "<187>31: %LINK-3-UPDOWN: Gi0/1 up"        => :traditional
  "<166>%ASA-5-771002: Jan  5 23:59:01 is the new time" => :traditional
  "<34>1 apple fell"                         => :unrecognized
  "1 - h su - - - hi"                        => :unrecognized
  "<34>"                                     => :unrecognized
}

test "a priority is a facility and a severity" {
  priority = each(0..192)
  found = parse("<{priority}>hi", now, 0)
  expect found.facility * 8 + found.severity == priority and not found.inferred.priority
}

test "a priority that isn't valid stays in the text" {
  packet = each("hi", "<192>hi", "<>hi", "<0013>hi", "<13hi", "<-1>hi", " <13>hi")
  found = parse(packet, now, 0)
  expect found.facility == 1 and found.severity == 5 and found.text == packet.bytes
  expect found.inferred == Inferred { priority: true, time: true }
}

test "a message with no time gets the arrival time, whatever the sender's offset" {
  found = parse("<14>error: disk full", now + 7, 120)
  expect found.time?.unix_micros() == now + 7
  expect found.inferred == Inferred { time: true }
  expect found.program == "" and found.text == "error: disk full".bytes
}

test "only the line breaks at the end are framing" {
  expect parse("<14>\na\r\nb \r\n\0", now, 0).text == "\na\r\nb ".bytes
  expect parse(each("", "\n", "\r\n\0"), now, 0) fails :empty
}

test "an arrival time or an offset that's out of range is refused" {
  expect parse("hi", each(-1, 253_402_300_800_000_000, Int.max_value()), 0) fails :bad_arrival_time
  expect parse("hi", now, each(-1440, 1440, Int.min_value())) fails :bad_offset
  expect parse("hi", each(0, 253_402_300_799_999_999), each(-1439, 1439)) succeeds
}

fn rewritten(packet: Str) -> Text { relayed(packet, 1024).0 }

test rewritten {
  "<34>Oct 11 22:14:15 mymachine su[77]: 'su root' failed\n" => `<34>1 2026-10-11T22:14:15+01:00 mymachine su 77 - [inferred@32473 parts="year,offset"] 'su root' failed`
  "<34>2003-10-11T22:14:15Z h su: a\r\n<0>b" => "<34>1 2003-10-11T22:14:15Z h su - - - a#015#012<0>b"
  "Oct 11 22:14:15 h"                        => `<13>1 2026-10-11T22:14:15+01:00 h - - - [inferred@32473 parts="priority,year,offset,host"]`
  "Use the BFG!"                             => `<13>1 2027-01-06T00:00:00Z - - - - [inferred@32473 parts="priority,time"] Use the BFG!`
  "<40>1 - h app web.3 - State changed"      => `<40>1 - h app web.3 - [inferred@32473 parts="layout"] State changed`
  "<0>1 - - - - - [a x=\"]\n\\n\"]"          => `<0>1 - - - - - [a x="\]#012\\n"]`
}

test "the examples in RFC 5424 pass through unchanged" {
  start = "<165>1 2003-10-11T22:14:15.003Z mymachine.example.com evntslog - ID47"
  element = `[exampleSDID@32473 iut="3" eventSource="Application" eventID="1011"]`
  packet = each(
    "<34>1 2003-10-11T22:14:15.003Z mymachine.example.com su - ID47 - \u{feff}'su root' failed",
    "<165>1 2003-08-24T05:14:15.000003-07:00 192.0.2.1 myproc 8710 - - %% It's time",
    "{start} {element} \u{feff}An application event log entry...",
    "{start} {element}[examplePriority@32473 class=\"high\"]",
  )

  expect relayed(packet, packet.size) == (packet, :nothing)
}

test "a message with the longest of every name passes through unchanged" {
  names = [255, 48, 128, 32].map(size => "x".repeat(size)).join(" ")
  header = "<191>1 2003-08-24T05:14:15.000003-07:00 {names}"
  packet = "{header} [{"e".repeat(32)} {"f".repeat(32)}=\"v\"] hi"
  expect relayed(packet, packet.size) == (packet, :nothing)
  expect relayed(packet, 508) == ("{header} -", :fields)
  expect relayed(packet, 507) fails :no_room(508)
}

fn within(limit: Size) -> (Text, Loss) {
  relayed(`<0>1 - h p - - [a x="1" y="\"é"][b] é` + "\n!", limit)
}

test within {
  44 => (`<0>1 - h p - - [a x="1" y="\"é"][b] é#012!`, :nothing)
  43 => (`<0>1 - h p - - [a x="1" y="\"é"][b] é#012`, :text)
  42 => (`<0>1 - h p - - [a x="1" y="\"é"][b] é`, :text)
  38 => (`<0>1 - h p - - [a x="1" y="\"é"][b]`, :text)
  36 => (`<0>1 - h p - - [a x="1" y="\"é"][b]`, :text)
  35 => (`<0>1 - h p - - [a x="1" y="\"é"]`, :fields)
  32 => (`<0>1 - h p - - [a x="1"]`, :fields)
  23 => (`<0>1 - h p - - [a]`, :fields)
  17 => (`<0>1 - h p - - -`, :fields)
  16 => (`<0>1 - h p - - -`, :fields)
}

test "a byte order mark goes with the last of the text" {
  packet = "<0>1 - - - - - - \u{feff}ab"
  expect relayed(packet, 21) == ("<0>1 - - - - - - \u{feff}a", :text)
  expect relayed(packet, each(16..=20)) == ("<0>1 - - - - - -", :text)
}

test "there's no line if the header and its marks don't fit" {
  expect within(each(0, 15)) fails :no_room(16)

  marked = `<0>1 2027-01-06T00:00:00Z - - - - [inferred@32473 parts="time"]`
  expect relayed("<0>hi", 63) == (marked, :text)
  expect relayed("<0>hi", 62) fails :no_room(63)
}

test "a zone after the time of day is the sender's offset" {
  expect_line(
    "<189>Jan  5 23:59:01.123 UTC: %SYS-5-CONFIG_I: Configured",
    `<189>1 2027-01-05T23:59:01.123Z - %SYS-5-CONFIG_I - - [inferred@32473 parts="year"] Configured`,
  )
}

test "a year after the time of day is the sender's year" {
  expect_line(
    "<189>Jan  5 23:59:01 2025 sw2 sshd[3]: login",
    `<189>1 2025-01-05T23:59:01+01:00 sw2 sshd 3 - [inferred@32473 parts="offset"] login`,
  )
}

test "a year and a zone may come in either order" {
  expect_line(
    "<13>Jan  5 23:59:01 PST 2028 gate su: hi",
    "<13>1 2028-01-05T23:59:01-08:00 gate su - - - hi",
  )
  expect_line(
    "<13>Jan  1 00:00:09 1970  CEST: gate su: hi",
    "<13>1 1970-01-01T00:00:09+02:00 gate su - - - hi",
  )
}

test "a name that several zones share gets the collector's offset, and its mark" {
  expect_line(
    "<13>Jan  6 07:59:01 {each("CST", "IST", "BST")} sw1 lldp: up",
    `<13>1 2027-01-06T07:59:01+08:00 sw1 lldp - - [inferred@32473 parts="year,offset"] up`,
    offset: 480,
  )
}

test "a missing year is chosen with the sender's zone" {
  // This is 2027-07-02T12:00:00Z, so in UTC there's a tie.
  midyear = 1_814_529_600_000_000
  expect_line(
    "<13>Jan  1 00:00:00 UTC gate su: hi",
    `<13>1 2027-01-01T00:00:00Z gate su - - [inferred@32473 parts="year"] hi`,
    arrival: midyear,
  )
  expect_line(
    "<13>Jan  1 00:00:00 JST gate su: hi",
    `<13>1 2028-01-01T00:00:00+09:00 gate su - - [inferred@32473 parts="year"] hi`,
    arrival: midyear,
  )
}

test "a word that's no year or zone is a host or a program" {
  expect_line(
    "<13>Jan  5 23:59:01 2029 su: hi",
    `<13>1 2027-01-05T23:59:01+01:00 2029 su - - [inferred@32473 parts="year,offset"] hi`,
  )
  expect_line(
    "<13>Jan  5 2026 23:59:01 2025 su: hi",
    `<13>1 2026-01-05T23:59:01+01:00 2025 su - - [inferred@32473 parts="offset"] hi`,
  )
  expect_line(
    "<13>Jan  5 23:59:01: UTC su: hi",
    `<13>1 2027-01-05T23:59:01+01:00 UTC su - - [inferred@32473 parts="year,offset"] hi`,
  )
  expect_line(
    "<13>Jan  5 23:59:01 EST[7]: hi",
    `<13>1 2027-01-05T23:59:01+01:00 - EST 7 - [inferred@32473 parts="year,offset"] hi`,
  )
}

test "there's no time if the year after it has no such day" {
  expect_line(
    "<13>Feb 29 12:00:00 2025 gate su: hi",
    `<13>1 2027-01-06T00:00:00Z - - - - [inferred@32473 parts="time"] Feb 29 12:00:00 2025 gate su: hi`,
  )
}

test "an RFC 5424 time with no zone gets the collector's offset, and its mark" {
  expect_line(
    `<30>1 2027-01-05T23:59:01 web1 app 1 - [a b="c"] hi`,
    `<30>1 2027-01-05T23:59:01+01:00 web1 app 1 - [inferred@32473 parts="offset"][a b="c"] hi`,
  )
}

test "a traditional message may have an RFC 3339 time with no zone" {
  expect_line(
    "<30>2027-01-05T23:59:01.5 web1 app[1]: hi",
    `<30>1 2027-01-05T23:59:01.500+01:00 web1 app 1 - [inferred@32473 parts="offset"] hi`,
  )
}

test "the year may come first, and no second year is then read" {
  expect_line(
    "<189>2025 Jan  5 23:59:01 2026 su: hi",
    `<189>1 2025-01-05T23:59:01+01:00 2026 su - - [inferred@32473 parts="offset"] hi`,
  )
  expect_line(
    "<189>2025 Jan  5 23:59:01 UTC 2026 su: hi",
    "<189>1 2025-01-05T23:59:01Z 2026 su - - - hi",
  )
}

test "an RFC 3339 time may have a final colon, but only in a traditional message" {
  expect_line(
    "<166>2027-01-05T23:59:01Z: %ASA-6-302013: Built",
    "<166>1 2027-01-05T23:59:01Z - %ASA-6-302013 - - - Built",
  )
  expect style_of("<166>1 2027-01-05T23:59:01Z: h p - - - hi") is :unrecognized
}

test "an RFC 3339 offset may lack its colon, in either style" {
  expect_line(
    "<30>2027-01-05T23:59:01+0100 web1 su: hi",
    "<30>1 2027-01-05T23:59:01+01:00 web1 su - - - hi",
  )
  expect_line(
    `<30>1 2027-01-05T23:59:01.5-0330 web1 su - - [a b="c"] hi`,
    `<30>1 2027-01-05T23:59:01.500-03:30 web1 su - - [a b="c"] hi`,
  )
}

test "an offset may come after a zone's name, before one, or alone" {
  expect_line(
    "<189>Jan  5 23:59:01 GMT +08:00 sw1 su: hi",
    `<189>1 2027-01-05T23:59:01+08:00 sw1 su - - [inferred@32473 parts="year"] hi`,
  )
  expect_line(
    "<189>Jan  5 23:59:01 UTC -5: su: hi",
    `<189>1 2027-01-05T23:59:01-05:00 - su - - [inferred@32473 parts="year"] hi`,
  )
  expect_line(
    "<189>Jan  5 23:59:01 +0530 IST 2026 sw1 su: hi",
    "<189>1 2026-01-05T23:59:01+05:30 sw1 su - - - hi",
  )
  expect_line(
    "<30>Jan  5 23:59:01 -05:00 sshd[1]: hi",
    `<30>1 2027-01-05T23:59:01-05:00 - sshd 1 - [inferred@32473 parts="year"] hi`,
  )
}

test "a word that's no offset stays in the text" {
  text = each("+8 more", "+24:00 more")
  expect_line(
    "<30>Jan  5 23:59:01 {text}",
    `<30>1 2027-01-05T23:59:01+01:00 - - - - [inferred@32473 parts="year,offset"] ` + text,
  )
  expect_line(
    "<30>Jan  5 23:59:01 UTC: +08:00 more",
    `<30>1 2027-01-05T23:59:01Z - - - - [inferred@32473 parts="year"] +08:00 more`,
  )
}

test "a missing year is chosen with the sender's offset" {
  // This is 2027-07-02T12:00:00Z, so in UTC there's a tie.
  midyear = 1_814_529_600_000_000
  expect_line(
    "<13>Jan  1 00:00:00 GMT -00:00 gate su: hi",
    `<13>1 2027-01-01T00:00:00Z gate su - - [inferred@32473 parts="year"] hi`,
    arrival: midyear,
  )
  expect_line(
    "<13>Jan  1 00:00:00 GMT +00:01 gate su: hi",
    `<13>1 2028-01-01T00:00:00+00:01 gate su - - [inferred@32473 parts="year"] hi`,
    arrival: midyear,
  )
}

test "PM and GMT+08:00 are no part of a time" {
  expect_line(
    "<30>Jan  5 11:59:01 PM sshd[1]: hi",
    `<30>1 2027-01-05T11:59:01+01:00 PM sshd 1 - [inferred@32473 parts="year,offset"] hi`,
  )
  expect_line(
    "<30>Jan  5 23:59:01 GMT+08:00 sw1 su: hi",
    `<30>1 2027-01-05T23:59:01+01:00 - - - - [inferred@32473 parts="year,offset"] GMT+08:00 sw1 su: hi`,
  )
}

test "there's no time with a space in place of T, or with an offset that lacks its minutes" {
  text = "{each("", "1 ")}{each("2027-01-05 23:59:01", "2027-01-05T23:59:01+01")} web1 su: hi"
  expect_line(
    "<30>{text}",
    `<30>1 2027-01-06T00:00:00Z - - - - [inferred@32473 parts="time"] ` + text,
  )
}
