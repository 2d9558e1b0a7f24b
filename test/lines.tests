// How a line is written and shortened. model.tests tries every limit.

import ../line { Loss }
import ../mixlog
import ./drawn { openings, OpeningIndex, Part, jumble }
import ./helpers { now, address, relayed, line_if_any, expect_line }

fn rewritten(packet: Str) -> Text { relayed(packet, 1024).0 }

test rewritten {
  "<34>Oct 11 22:14:15 mymachine su[77]: 'su root' failed\n" => `<34>1 2026-10-11T22:14:15+01:00 mymachine su 77 - [inferred@32473 parts="year,offset"] 'su root' failed`
  "<34>2003-10-11T22:14:15Z h su: a\r\n<0>b" => "<34>1 2003-10-11T22:14:15Z h su - - - a#015#012<0>b"
  "Oct 11 22:14:15 h"                        => `<13>1 2026-10-11T22:14:15+01:00 h - - - [inferred@32473 parts="priority,year,offset,host"]`
  "Use the BFG!"                             => `<13>1 2027-01-06T00:00:00Z - - - - [inferred@32473 parts="priority,time"] Use the BFG!`
  "<40>1 - h app web.3 - State changed"      => `<40>1 - h app web.3 - [inferred@32473 parts="layout"] State changed`
  "<0>1 - - - - - [a x=\"]\n\\n\"]"          => `<0>1 - - - - - [a x="\]#012\\n"]`
}

fn within(limit: Size) -> (Text, Loss) {
  relayed(`<0>1 - h p - - [a x="1" y="\"é"][b] é` + "\n!", limit)
}

test within {
  44 => (`<0>1 - h p - - [a x="1" y="\"é"][b] é#012!`, :nothing)
  43 => (`<0>1 - h p - - [a x="1" y="\"é"][b] é#012`, :text)
  42 => (`<0>1 - h p - - [a x="1" y="\"é"][b] é`, :text)
  38 => (`<0>1 - h p - - [a x="1" y="\"é"][b]`, :text)
  36 => (`<0>1 - h p - - [a x="1" y="\"é"][b]`, :text)
  35 => (`<0>1 - h p - - [a x="1" y="\"é"]`, :fields)
  32 => (`<0>1 - h p - - [a x="1"]`, :fields)
  23 => (`<0>1 - h p - - [a]`, :fields)
  17 => (`<0>1 - h p - - -`, :fields)
  16 => (`<0>1 - h p - - -`, :fields)
}

test "a character is a code point, so a cut may take the accent off a letter" {
  packet = "<1>1 - h a - - - cafe\u{301}"
  expect relayed(packet, 23, address) == (packet, :nothing)
  expect relayed(packet, 22, address) == ("<1>1 - h a - - - cafe", :text)
}

test "a byte order mark goes with the last of the text" {
  packet = "<0>1 - - - - - - \u{feff}ab"
  expect relayed(packet, 21) == ("<0>1 - - - - - - \u{feff}a", :text)
  expect relayed(packet, each(16..=20)) == ("<0>1 - - - - - -", :text)
}

test "a traditional message keeps its byte order mark only if text follows it" {
  start = "<13>Jan  5 23:59:01 web1 su: \u{feff}"
  head = `<13>1 2027-01-05T23:59:01+01:00 web1 su - - [inferred@32473 parts="year,offset"]`
  expect_line("{start}hi", "{head} \u{feff}hi")

  found = mixlog.parse_from("{start}hi", now, 60, address)
  expect found.has_bom and found.text == "hi".bytes
  expect relayed(start, name: address) == (head, :nothing) and head.size == 80
}

test "there's no line if the header and its marks don't fit" {
  expect within(each(0, 15)) fails :no_room(16)

  marked = `<0>1 2027-01-06T00:00:00Z - - - - [inferred@32473 parts="time"]`
  expect relayed("<0>hi", 63) == (marked, :text)
  expect relayed("<0>hi", 62) fails :no_room(63)
}

test "a jumble becomes at most one line, which a second relay leaves as it is" (
  opening: OpeningIndex,
  parts: List<Part>,
  limit: u8,
) {
  line = line_if_any(jumble(openings[opening], parts), limit, offset: 0) else return
  expect line.char_list().all(char => Int(char) is not 0..=0x1f | 0x7f..=0x9f | 0x2028 | 0x2029)
  expect mixlog.parse(line, now, 0).style is :rfc5424
  expect line_if_any(line, limit, arrival: 0, offset: 600) == line
}
