// Reads the traditional style, which RFC 3164 describes and few senders follow exactly.

part traditional/lead, traditional/tag, traditional/time, traditional/words
part proofs/traditional

import time
import ./arrival { Arrival, Yearless }
import ./device
import ./message { Message, Priority, Inferred }
import ./parts
import ./said
import ./stamp { Stamp, Offset }

// These cover names, IPv4 and IPv6 addresses, and the likes of "src@web1", "sw1/2" and "(none)".
const host_bytes = ascii_set_where(c => c.is_letter() or c.is_digit() or ".-_:%@/()".has(c))
const unusual_host_bytes = ascii_set("@/()")

const address_bytes = ascii_set("0123456789abcdefABCDEF.:")
const scope_bytes = host_bytes.without(":%@/()")

// Reads what follows the priority, or returns none unless it has a time, after any words that may
// come before one.
pub fn parse(priority: Priority, bytes: [u8], arrival: Arrival) -> Message? {
  spec before = said.lead(bytes, arrival.time)
  spec start = said.traditional_time(before.rest, arrival.time)
  claim (result is none) == (start is none)
  claim if result is some(found) and start is some((given, after)) {
    found.time is some(sent)
      and arrival.fills_in(given, sent)
      and found.style is :traditional
      and found.facility * 8 + found.severity == priority
      and found.inferred == Inferred {
        year: given.year is none,
        offset: given.offset is none,
        host: found.host.size > 0 and found.program.size == 0,
        clock: before.is_flagged,
      }
      and parts.has_lead(found, before, arrival.time)
      and parts.account_for_traditional(found, after, before.host.size > 0)
  }

  claim if result is some(found) and found.host.size > 0 and before.host.size == 0 {
    said.is_late_host(found.host, found.program.size > 0)
  }

  claim if result is some(found) and found.program.size > 0 { said.is_program(found.program) }

  lead = read_lead(bytes, arrival)
  (sent, inferred, after_time) = try read_time(lead.rest, arrival)
  var found = Message.new(:traditional, priority, sent)
  found.inferred = Inferred { ..inferred, clock: lead.is_flagged }
  found.elements = device.elements(lead.is_flagged, lead.counter, lead.sequence, arrival)

  (host, rest) = if lead.host.is_empty() {
    read_late_host(after_time)
  } else {
    (lead.host, skip_spaces(after_time))
  }

  found.host = host
  tag = read_tag(rest) else {
    found.inferred.host = not found.host.is_empty()
    return found.with_text(rest)
  }

  with_tag(found, tag)
}

// Reads what follows the priority in a message with no time, or returns none unless that begins
// with a tag, or with a counter and a tag.
pub fn parse_timeless(priority: Priority, bytes: [u8], arrival: Arrival) -> Message? {
  claim (result is not none) == said.begins_with_program(bytes)
  claim if result is some(found) {
    found.style is :traditional
      and found.facility * 8 + found.severity == priority
      and found.time == arrival.stamp()
      and found.inferred == Inferred { time: true }
      and found.host.size == 0
      and said.is_program(found.program)
      and parts.account_for_timeless(found, bytes, arrival.time)
  }

  (counter, rest) = read_number(skip_spaces(bytes))
  tag = try read_tag(rest)

  // A plain word and a colon, as in "error: disk full", is likelier to be text.
  if not rest.starts_with("%") and rest.get(tag.program.size) != '[' { return none }

  var found = Message.new(:traditional, priority, arrival.stamp())
  found.inferred.time = true
  found.elements = device.elements(false, counter, [], arrival)
  with_tag(found, tag)
}

fn with_tag(take found: Message, tag: Tag) -> Message {
  found.program = tag.program
  found.process_id = tag.process_id
  found.with_text(tag.text)
}

// Reads "core1: ", or a lone colon, which gives an empty host.
fn read_early_host(bytes: [u8], arrival: Arrival) -> (Str, [u8])? {
  claim (result is none) == (said.early_host(bytes, arrival.time) is none)
  claim if result is some((host, rest)) {
    said.early_host(bytes, arrival.time) == (host.bytes, rest)
      and message.is_word(host, message.max_host)
  }

  end = try bytes.find(' ')
  word = try bytes[..end].strip_suffix(":")
  rest = skip_spaces(bytes[end..])
  if word.is_empty() { return ("", rest) }

  proof only_rfc3339_fits(read_flag(bytes).1, read_flag(word).1, arrival.time)
  host = word.span(host_bytes).as_str()
  if host.size < word.size or not is_host(host) or host == "-" { return none }

  // A number, a program such as "%SYS-5-RELOAD" and an RFC 3339 time are all spelled like hosts.
  if word.all(byte => byte.is_digit()) or word.starts_with("%") { return none }
  if stamp.read_rfc3339(read_flag(word).1, arrival.offset) is not none { return none }
  (host, rest)
}

// Returns the host after the time, which is empty if there's none, and where a tag would begin.
fn read_late_host(bytes: [u8]) -> (Str, [u8]) {
  claim message.is_word(result.0, message.max_host)
  claim parts.after_host(bytes, result.0, read_tag(result.1) is not none) == result.1
  claim result.0.size == 0 or said.is_late_host(result.0, read_tag(result.1) is not none)

  // A message from the local machine has no host, and goes straight to its tag.
  start = skip_spaces(bytes)
  if read_tag(start) is none and read_host(start) is some((host, rest)) {
    return (host, skip_separator(rest))
  }

  ("", start)
}

fn read_host(bytes: [u8]) -> (Str, [u8])? {
  host = bytes.span(host_bytes)
  rest = bytes[host.size..]
  if not is_host(host.as_str()) or not at_word_end(rest) { return none }

  // Any other word with a colon is likelier to be a program and its text, as in "sshd:Failed".
  if host.has(':') and not is_address(host) { return none }

  // Before a tag, a dash says that there's no host. Otherwise it begins the text.
  next = skip_spaces(rest)
  if host is ['-'] and read_tag(next) is none { return none }

  // With no tag after it, a word such as "/var" is likelier to be text.
  is_unusual = host.find_in(unusual_host_bytes) is not none
  if is_unusual and read_tag(skip_separator(next)) is none { return none }
  (message.empty_if_dash(host.as_str()), next)
}

// The word is a run of `host_bytes`. Of those that end with a colon, only an IPv6 address such as
// "2001:db8::" is a host.
fn is_host(word: Str) -> Bool {
  1 <= word.size <= message.max_host and (not word.ends_with(":") or word.ends_with("::"))
}

// Whether the word looks like an IPv6 or a MAC address, with or without a scope such as "%eth0".
fn is_address(word: [u8]) -> Bool {
  claim result == said.is_address(word)

  rest = word[word.skip(0, address_bytes)..]
  scope = rest.strip_prefix("%") else return rest.is_empty()
  not scope.is_empty() and scope.skip(0, scope_bytes) == scope.size
}

// Some firewalls put a lone colon between the host and the tag. With no tag, it begins the text.
fn skip_separator(bytes: [u8]) -> [u8] {
  rest = skip_spaces(bytes.strip_prefix(": ") else return bytes)
  if read_tag(rest) is none { bytes } else { rest }
}
