import ./message { Style }
import ./test/helpers { now }

fn style_of(packet: Str) -> Style { parse(packet, now, 0).style }

test style_of {
  "<34>1 2003-10-11T22:14:15Z h su - - - hi" => :rfc5424
  "<34>1 - h su - - - hi"                    => :rfc5424
  "<34>Oct 11 22:14:15 h su: hi"             => :traditional
  "<34>2003-10-11T22:14:15Z h su: hi"        => :traditional
  "Oct 11 22:14:15 h su: hi"                 => :traditional
  "<30>sshd[812]: Failed password"           => :traditional
  "<187>31: %LINK-3-UPDOWN: Gi0/1 up"        => :traditional
  "<166>%ASA-5-771002: Jan  5 23:59:01 is the new time" => :traditional
  "<34>1 apple fell"                         => :unrecognized
  "1 - h su - - - hi"                        => :unrecognized
  "<34>"                                     => :unrecognized
}

test "a priority is a facility and a severity" {
  priority = each(0..192)
  found = parse("<{priority}>hi", now, 0)
  expect found.facility * 8 + found.severity == priority and not found.inferred.priority
}

test "a priority that isn't valid stays in the text" {
  packet = each("hi", "<192>hi", "<>hi", "<0013>hi", "<13hi", "<-1>hi", " <13>hi")
  found = parse(packet, now, 0)
  expect found.facility == 1 and found.severity == 5 and found.text == packet.bytes
  expect found.inferred == Inferred { priority: true, time: true }
}

test "only the line breaks at the end are framing" {
  expect parse("<14>\na\r\nb \r\n\0", now, 0).text == "\na\r\nb ".bytes
  expect parse(each("", "\n", "\r\n\0"), now, 0) fails :empty
}

test "an arrival time or an offset that's out of range is refused" {
  expect parse("hi", each(-1, 253_402_300_800_000_000, Int.max_value()), 0) fails :bad_arrival_time
  expect parse("hi", now, each(-1440, 1440, Int.min_value())) fails :bad_offset
  expect parse("hi", each(0, 253_402_300_799_999_999), each(-1439, 1439)) succeeds
}
