// Reads the traditional style, which RFC 3164 describes and few senders follow exactly.

part traditional/host, traditional/lead, traditional/tag, traditional/time, traditional/words
part proofs/traditional

import time
import ./arrival { Arrival, Yearless }
import ./device
import ./marks { Inferred }
import ./message { Message }
import ./parts
import ./priority { Priority }
import ./promises { has_likely_names }
import ./said
import ./stamp { Stamp, Offset }

// Reads what follows the priority in any message that isn't RFC 5424. If it has neither a time nor
// a program, it's all text.
pub fn parse(priority: Priority, bytes: [u8], arrival: Arrival) -> Message {
  spec lead = said.lead(bytes, arrival.time)
  claim result.facility * 8 + result.severity == priority
  claim parts.account_for_older(result, bytes, arrival.time)
  claim has_likely_names(result, bytes, arrival.time)
  claim result.time is some(sent) and match said.traditional_time(lead.rest, arrival.time) {
    some((given, _)) => arrival.fills_in(given, sent)
    none => sent.unix_micros() == arrival.time
  }

  proof parts.lead_is_whole(bytes, arrival.time)
  if parse_timed(priority, bytes, arrival) is some(found) { return found }
  if parse_timeless(priority, bytes, arrival) is some(found) { return found }

  var found = Message.new(:unrecognized, priority, arrival.stamp())
  found.inferred.time = true
  found.with_text(bytes)
}

// Reads what follows the priority, or returns none unless it has a time, after any words that may
// come before one.
fn parse_timed(priority: Priority, bytes: [u8], arrival: Arrival) -> Message? {
  spec before = said.lead(bytes, arrival.time)
  spec start = said.traditional_time(before.rest, arrival.time)
  claim (result is none) == (start is none)
  claim if result is some(found) and start is some((given, after)) {
    found.time is some(sent)
      and arrival.fills_in(given, sent)
      and found.style is :traditional
      and found.facility * 8 + found.severity == priority
      and found.inferred == Inferred {
        year: given.year is none,
        offset: given.offset is none,
        host: found.host.size > 0 and found.program.size == 0,
        clock: before.is_flagged,
      }
      and parts.has_lead(found, before, arrival.time)
      and parts.account_for_traditional(found, after, before.host.size > 0)
  }

  claim if result is some(found) and found.host.size > 0 and before.host.size == 0 {
    said.is_late_host(found.host, found.program.size > 0)
  }

  claim if result is some(found) and found.program.size > 0 { said.is_program(found.program) }

  lead = read_lead(bytes, arrival)
  (sent, inferred, after_time) = try read_time(lead.rest, arrival)
  (host, tag) = read_host_and_tag(after_time, lead.host)

  var found = Message.new(:traditional, priority, sent)
  found.host = host
  found.elements = device.elements(lead.is_flagged, lead.counter, lead.sequence, arrival)
  found.inferred = Inferred {
    ..inferred,
    host: not host.is_empty() and tag.program.is_empty(),
    clock: lead.is_flagged,
  }

  with_tag(found, tag)
}

// Reads what follows the priority in a message with no time, or returns none unless that begins
// with a tag, or with a counter and a tag.
fn parse_timeless(priority: Priority, bytes: [u8], arrival: Arrival) -> Message? {
  claim (result is not none) == said.begins_with_program(bytes)
  claim if result is some(found) {
    found.style is :traditional
      and found.facility * 8 + found.severity == priority
      and found.time == arrival.stamp()
      and found.inferred == Inferred { time: true }
      and found.host.size == 0
      and said.is_program(found.program)
      and parts.account_for_timeless(found, bytes, arrival.time)
  }

  (counter, rest) = read_number(skip_spaces(bytes))
  tag = try read_tag(rest)

  // A plain word and a colon, as in "error: disk full", is likelier to be text.
  if not rest.starts_with("%") and rest.get(tag.program.size) != '[' { return none }

  var found = Message.new(:traditional, priority, arrival.stamp())
  found.inferred.time = true
  found.elements = device.elements(false, counter, [], arrival)
  with_tag(found, tag)
}

fn with_tag(take found: Message, tag: Tag) -> Message {
  found.program = tag.program
  found.process_id = tag.process_id
  found.with_text(tag.text)
}
