// What the tests share: calls to the library as a collector makes them, and the marks' names.

import ../line { Loss }
import ../marks { Inferred }
import ../message { Message }
import ../mixlog

// This is 2027-01-06T00:00:00Z.
pub const now = 1_799_193_600_000_000

// Unless a test says otherwise, the collector takes the sender's clock to be an hour ahead of UTC.
const usual_offset = 60

// What the collector calls the sender, in a test that gives a name.
pub const address = "192.0.2.7"

// Calls `rewrite_from` if there's a name, even an empty one, and otherwise `rewrite`.
pub fn relayed(
  packet: [u8],
  limit: Size = 480,
  name: [u8]? = none,
  arrival: Int = now,
  offset: Int = usual_offset,
) -> (Text, Loss) {
  var buffer = List.filled(limit, u8(0))
  written = match name {
    some(sender) => mixlog.rewrite_from(packet, arrival, offset, sender, edit buffer)
    none => mixlog.rewrite(packet, arrival, offset, edit buffer)
  }

  (buffer[..written.size].utf8() else panic("the line isn't UTF-8"), written.loss)
}

// Returns the line that `relayed` gives, or none if the message is empty or its header doesn't fit.
pub fn line_if_any(
  packet: [u8],
  limit: Size,
  name: [u8]? = none,
  arrival: Int = now,
  offset: Int = usual_offset,
) -> Text? {
  (line, _) = relayed(packet, limit, name, arrival, offset) catch e {
    expect e is :no_room(_) | :empty
    return none
  }

  line
}

// Expects this line, that parsing the packet gives the parts and the marks that are in it, and that
// a second relay leaves it as it is. A packet that's given no name is then tried with one too.
pub fn expect_line(
  packet: Str,
  expected: Str,
  name: [u8]? = none,
  arrival: Int = now,
  offset: Int = usual_offset,
) {
  expect relayed(packet, 480, name, arrival, offset) == (expected, :nothing)

  found = match name {
    some(sender) => mixlog.parse_from(packet, arrival, offset, sender)
    none => mixlog.parse(packet, arrival, offset)
  }

  expect Message { ..found, style: :rfc5424 } == mixlog.parse(expected, 0, 0)

  expect relayed(expected) == (expected, :nothing)
  expect relayed(expected, name: "relay1") == (expected, :nothing)
  if name is none {
    expect_name_fills_only_host(packet, address, arrival, offset)
  }
}

// Expects the name to change nothing but a missing host and its mark, in the parts and in the line,
// and that a second relay with its own name for the first leaves that line as it is.
pub fn expect_name_fills_only_host(packet: [u8], name: [u8], arrival: Int, offset: Int) {
  // This is room for all of the message, even if each byte is escaped.
  limit = 6 * packet.size + 480
  unnamed = line_if_any(packet, limit, none, arrival, offset) else return
  (line, loss) = relayed(packet, limit, name, arrival, offset)
  expect loss is :nothing

  var in_packet = mixlog.parse(packet, arrival, offset), in_line = mixlog.parse(unnamed, now, 0)
  is_usable = name is not [] | ['-'] and name.all(byte => 33 <= byte <= 126)
  if is_usable and in_line.host == "" and in_packet.style is not :rfc5424 {
    host = name.utf8() else panic("the name isn't UTF-8")
    (in_packet.host, in_packet.inferred.sender) = (host, true)
    (in_line.host, in_line.inferred.sender) = (host, true)
  }

  expect mixlog.parse_from(packet, arrival, offset, name) == in_packet
  expect mixlog.parse(line, now, 0) == in_line
  expect relayed(line, line.size, "relay1") == (line, :nothing)
}

// The tests spell the marks for themselves, so that a slip in the code's names would show.
pub fn names_of(marks: Inferred) -> List<Str> {
  all: List<(Str, Bool)> = [
    ("priority", marks.priority),
    ("time", marks.time),
    ("year", marks.year),
    ("offset", marks.offset),
    ("host", marks.host),
    ("layout", marks.layout),
    ("clock", marks.clock),
    ("sender", marks.sender),
  ]

  all.filter_map(((name, is_set)) => if is_set { name } else { none })
}

pub fn marks_element(names: [Str]) -> Text { "[inferred@32473 parts=\"{names.join(",")}\"]" }
