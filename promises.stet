// What the calls in mixlog.stet promise, for their claims to judge them by. None of this is built.

import ./arrival { Arrival }
import ./format
import ./line { Line }
import ./marks { Inferred }
import ./message { Message }
import ./mixlog { Problem, Written }
import ./rules { is_one_line }
import ./said

// Why a message can't be read, if it can't. A collector ignores an empty message, so the wrong
// reason could hide a lost one.
pub spec fn refusal(packet: [u8], arrival_micros: Int, offset_minutes: Int) -> Problem? {
  if not 0 <= arrival_micros < 253_402_300_800_000_000 { return :bad_arrival_time }
  if not -1440 < offset_minutes < 1440 { return :bad_offset }
  if packet.all(byte => byte is '\n' | '\r' | 0) { :empty } else { none }
}

// Whether the priority is the sender's, or there was none and it's marked.
pub spec fn has_honest_priority(found: Message, body: [u8]) -> Bool {
  priority = found.facility * 8 + found.severity
  match said.priority(body) {
    some((given, _)) => priority == given
    none => priority == 13 and found.inferred.priority
  }
}

// Whether the time has all that the sender gave, and each part that's filled in is marked.
pub spec fn has_honest_time(found: Message, body: [u8], arrival: Arrival) -> Bool {
  given = said.time_of(body, arrival.time) else {
    if said.is_rfc5424(body) { return found.time is none }
    return found.inferred.time and found.time is some(stamp) and stamp.unix_micros() == arrival.time
  }

  found.time is some(stamp)
    and arrival.fills_in(given, stamp)
    and (given.year is not none or found.inferred.year)
    and (given.offset is not none or found.inferred.offset)
}

// Just the marks that a message should have, if it isn't RFC 5424.
pub spec fn guesses_in(found: Message, body: [u8], arrival_micros: Int) -> Inferred {
  given = said.time_of(body, arrival_micros)
  Inferred {
    priority: said.priority(body) is none,
    time: given is none,
    year: given is some(sent) and sent.year is none,
    offset: given is some(sent) and sent.offset is none,
    host: found.host.size > 0 and found.program.size == 0,
    clock: given is not none and said.lead(said.after_priority(body), arrival_micros).is_flagged,
  }
}

// Whether a host after the time and a program are spelled as those may be. The bytes are those
// after the priority, in a message that isn't RFC 5424.
pub spec fn has_likely_names(found: Message, bytes: [u8], arrival_micros: Int) -> Bool {
  is_late = found.host.size > 0 and found.host.bytes != said.lead(bytes, arrival_micros).host
  (not is_late or said.is_late_host(found.host, found.program.size > 0))
    and (found.program.size == 0 or said.is_program(found.program))
}

// Whether the buffer begins with one line of UTF-8, and that's the expected one. The calls expect
// what `line.within` returns, so its claims hold of what C is given.
pub spec fn holds_line(buffer: [u8], written: Written, expected: Line) -> Bool {
  if written.size > buffer.size { return false }
  bytes = buffer[..written.size]
  is_one_line(bytes)
    and is_utf8(bytes)
    and bytes == expected.text.bytes
    and written.loss == expected.loss
}

// Whether the header and the marks are over the limit, and the problem has the size that they need.
pub spec fn is_lack_of_room(problem: Problem, entry: Message, limit: Int) -> Bool {
  problem is :no_room(needed) and needed == format.with_data(entry, []).size and needed > limit
}
