import ./message { Style }
import ./test/helpers { now, relayed }

fn style_of(packet: Str) -> Style { parse(packet, now, 0).style }

test style_of {
  "<34>1 2003-10-11T22:14:15Z h su - - - hi" => :rfc5424
  "<34>1 - h su - - - hi"                    => :rfc5424
  "<34>Oct 11 22:14:15 h su: hi"             => :traditional
  "<34>2003-10-11T22:14:15Z h su: hi"        => :traditional
  "Oct 11 22:14:15 h su: hi"                 => :traditional
  "<30>sshd[812]: Failed password"           => :traditional
  "<187>31: %LINK-3-UPDOWN: Gi0/1 up"        => :traditional
  "<166>%ASA-5-771002: Jan  5 23:59:01 is the new time" => :traditional
  "<34>1 apple fell"                         => :unrecognized
  "1 - h su - - - hi"                        => :unrecognized
  "<34>"                                     => :unrecognized
}

test "a priority is a facility and a severity" {
  priority = each(0..192)
  found = parse("<{priority}>hi", now, 0)
  expect found.facility * 8 + found.severity == priority and not found.inferred.priority
}

test "a priority that isn't valid stays in the text" {
  packet = each("hi", "<192>hi", "<>hi", "<0013>hi", "<13hi", "<-1>hi", " <13>hi")
  found = parse(packet, now, 0)
  expect found.facility == 1 and found.severity == 5 and found.text == packet.bytes
  expect found.inferred == Inferred { priority: true, time: true }
}

test "only the line breaks at the end are framing" {
  expect parse("<14>\na\r\nb \r\n\0", now, 0).text == "\na\r\nb ".bytes
  expect parse(each("", "\n", "\r\n\0"), now, 0) fails :empty
}

test "an arrival time or an offset that's out of range is refused" {
  expect parse("hi", each(-1, 253_402_300_800_000_000, Int.max_value()), 0) fails :bad_arrival_time
  expect parse("hi", now, each(-1440, 1440, Int.min_value())) fails :bad_offset
  expect parse("hi", each(0, 253_402_300_799_999_999), each(-1439, 1439)) succeeds
}

fn rewritten(packet: Str) -> Text { relayed(packet, 1024).0 }

test rewritten {
  "<34>Oct 11 22:14:15 mymachine su[77]: 'su root' failed\n" => `<34>1 2026-10-11T22:14:15+01:00 mymachine su 77 - [inferred@32473 parts="year,offset"] 'su root' failed`
  "<34>2003-10-11T22:14:15Z h su: a\r\n<0>b" => "<34>1 2003-10-11T22:14:15Z h su - - - a#015#012<0>b"
  "Oct 11 22:14:15 h"                        => `<13>1 2026-10-11T22:14:15+01:00 h - - - [inferred@32473 parts="priority,year,offset,host"]`
  "Use the BFG!"                             => `<13>1 2027-01-06T00:00:00Z - - - - [inferred@32473 parts="priority,time"] Use the BFG!`
  "<40>1 - h app web.3 - State changed"      => `<40>1 - h app web.3 - [inferred@32473 parts="layout"] State changed`
  "<0>1 - - - - - [a x=\"]\n\\n\"]"          => `<0>1 - - - - - [a x="\]#012\\n"]`
}

test "the examples in RFC 5424 pass through unchanged" {
  start = "<165>1 2003-10-11T22:14:15.003Z mymachine.example.com evntslog - ID47"
  element = `[exampleSDID@32473 iut="3" eventSource="Application" eventID="1011"]`
  packet = each(
    "<34>1 2003-10-11T22:14:15.003Z mymachine.example.com su - ID47 - \u{feff}'su root' failed",
    "<165>1 2003-08-24T05:14:15.000003-07:00 192.0.2.1 myproc 8710 - - %% It's time",
    "{start} {element} \u{feff}An application event log entry...",
    "{start} {element}[examplePriority@32473 class=\"high\"]",
  )

  expect relayed(packet, packet.size) == (packet, :nothing)
}

test "a message with the longest of every name passes through unchanged" {
  names = [255, 48, 128, 32].map(size => "x".repeat(size)).join(" ")
  header = "<191>1 2003-08-24T05:14:15.000003-07:00 {names}"
  packet = "{header} [{"e".repeat(32)} {"f".repeat(32)}=\"v\"] hi"
  expect relayed(packet, packet.size) == (packet, :nothing)
  expect relayed(packet, 508) == ("{header} -", :fields)
  expect relayed(packet, 507) fails :no_room(508)
}

fn within(limit: Size) -> (Text, Loss) {
  relayed(`<0>1 - h p - - [a x="1" y="\"é"][b] é` + "\n!", limit)
}

test within {
  44 => (`<0>1 - h p - - [a x="1" y="\"é"][b] é#012!`, :nothing)
  43 => (`<0>1 - h p - - [a x="1" y="\"é"][b] é#012`, :text)
  42 => (`<0>1 - h p - - [a x="1" y="\"é"][b] é`, :text)
  38 => (`<0>1 - h p - - [a x="1" y="\"é"][b]`, :text)
  36 => (`<0>1 - h p - - [a x="1" y="\"é"][b]`, :text)
  35 => (`<0>1 - h p - - [a x="1" y="\"é"]`, :fields)
  32 => (`<0>1 - h p - - [a x="1"]`, :fields)
  23 => (`<0>1 - h p - - [a]`, :fields)
  17 => (`<0>1 - h p - - -`, :fields)
  16 => (`<0>1 - h p - - -`, :fields)
}

test "a byte order mark goes with the last of the text" {
  packet = "<0>1 - - - - - - \u{feff}ab"
  expect relayed(packet, 21) == ("<0>1 - - - - - - \u{feff}a", :text)
  expect relayed(packet, each(16..=20)) == ("<0>1 - - - - - -", :text)
}

test "there's no line if the header and its marks don't fit" {
  expect within(each(0, 15)) fails :no_room(16)

  marked = `<0>1 2027-01-06T00:00:00Z - - - - [inferred@32473 parts="time"]`
  expect relayed("<0>hi", 63) == (marked, :text)
  expect relayed("<0>hi", 62) fails :no_room(63)
}
