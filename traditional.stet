// Reads the traditional style, which RFC 3164 describes and few senders follow exactly.

part proofs/traditional

import time
import ./arrival { Arrival, Yearless }
import ./device
import ./message { Message, Priority, Inferred }
import ./parts
import ./said
import ./stamp { Stamp, Offset }

const months: [Str; 12] = [
  "Jan", "Feb", "Mar", "Apr", "May", "Jun", "Jul", "Aug", "Sep", "Oct", "Nov", "Dec",
]

// These cover names, IPv4 and IPv6 addresses, and the likes of "src@web1", "sw1/2" and "(none)".
const host_bytes = ascii_set_where(c => c.is_letter() or c.is_digit() or ".-_:%@/()".has(c))
const unusual_host_bytes = ascii_set("@/()")

const address_bytes = ascii_set("0123456789abcdefABCDEF.:")
const scope_bytes = host_bytes.without(":%@/()")

const tag_bytes = ascii_set_where(c => '!' <= c <= '~' and c is not ':' | '[' | ']')

// A word with one of these is likelier to be the start of JSON.
const program_bytes = tag_bytes.without(`{"`)

// Reads what follows the priority, or returns none unless it has a time, after any words that may
// come before one.
pub fn parse(priority: Priority, bytes: [u8], arrival: Arrival) -> Message? {
  spec before = said.lead(bytes, arrival.time)
  spec start = said.traditional_time(before.rest, arrival.time)
  claim (result is none) == (start is none)
  claim if result is some(found) and start is some((given, after)) {
    found.time is some(sent)
      and arrival.fills_in(given, sent)
      and found.style is :traditional
      and found.facility * 8 + found.severity == priority
      and found.inferred == Inferred {
        year: given.year is none,
        offset: given.offset is none,
        host: found.host.size > 0 and found.program.size == 0,
        clock: before.is_flagged,
      }
      and parts.has_lead(found, before, arrival.time)
      and parts.account_for_traditional(found, after, before.host.size > 0)
  }

  claim if result is some(found) and found.host.size > 0 and before.host.size == 0 {
    said.is_late_host(found.host, found.program.size > 0)
  }

  claim if result is some(found) and found.program.size > 0 { said.is_program(found.program) }

  lead = read_lead(bytes, arrival)
  (sent, inferred, after_time) = try read_time(lead.rest, arrival)
  var found = Message.new(:traditional, priority, sent)
  found.inferred = Inferred { ..inferred, clock: lead.is_flagged }
  found.elements = device.elements(lead.is_flagged, lead.counter, lead.sequence, arrival)

  (host, rest) = if lead.host.is_empty() {
    read_late_host(after_time)
  } else {
    (lead.host, skip_spaces(after_time))
  }

  found.host = host
  tag = read_tag(rest) else {
    found.inferred.host = not found.host.is_empty()
    return found.with_text(rest)
  }

  with_tag(found, tag)
}

// Reads what follows the priority in a message with no time, or returns none unless that begins
// with a tag, or with a counter and a tag.
pub fn parse_timeless(priority: Priority, bytes: [u8], arrival: Arrival) -> Message? {
  claim (result is not none) == said.begins_with_program(bytes)
  claim if result is some(found) {
    found.style is :traditional
      and found.facility * 8 + found.severity == priority
      and found.time == arrival.stamp()
      and found.inferred == Inferred { time: true }
      and found.host.size == 0
      and said.is_program(found.program)
      and parts.account_for_timeless(found, bytes, arrival.time)
  }

  (counter, rest) = read_number(skip_spaces(bytes))
  tag = try read_tag(rest)

  // A plain word and a colon, as in "error: disk full", is likelier to be text.
  if not rest.starts_with("%") and rest.get(tag.program.size) != '[' { return none }

  var found = Message.new(:traditional, priority, arrival.stamp())
  found.inferred.time = true
  found.elements = device.elements(false, counter, [], arrival)
  with_tag(found, tag)
}

fn with_tag(take found: Message, tag: Tag) -> Message {
  found.program = tag.program
  found.process_id = tag.process_id
  found.with_text(tag.text)
}

fn skip_spaces(bytes: [u8]) -> [u8] { bytes[bytes.skip(0, " ")..] }

// What network gear puts before the time, as in "124: core1: 000456: *". A word that wasn't sent is
// empty. It all counts only if `rest` begins with a time.
data Lead { counter: [u8], host: Str, sequence: [u8], is_flagged: Bool, rest: [u8] }

fn read_lead(bytes: [u8], arrival: Arrival) -> Lead {
  claim message.is_word(result.host, message.max_host)
  claim said.lead(bytes, arrival.time) == said.Lead {
    counter: result.counter,
    host: result.host,
    sequence: result.sequence,
    is_flagged: result.is_flagged,
    rest: result.rest,
  }

  (counter, after_counter) = read_number(skip_spaces(bytes))
  (host, after_host) = read_early_host(after_counter, arrival) else ("", after_counter)
  (sequence, after_sequence) = read_number(after_host)
  (is_flagged, rest) = read_flag(after_sequence)
  Lead { counter, host, sequence, is_flagged, rest }
}

const max_number_digits = 10

// Reads a counter or a sequence number, such as "124: ". If there's none, the digits are empty.
fn read_number(bytes: [u8]) -> ([u8], [u8]) {
  claim result == said.device_number(bytes)

  size = bytes.skip(0, stamp.digits)
  if 1 <= size <= max_number_digits and bytes[size..].strip_prefix(": ") is some(rest) {
    return (bytes[..size], skip_spaces(rest))
  }

  ([], bytes)
}

// Reads "core1: ", or a lone colon, which gives an empty host.
fn read_early_host(bytes: [u8], arrival: Arrival) -> (Str, [u8])? {
  claim (result is none) == (said.early_host(bytes, arrival.time) is none)
  claim if result is some((host, rest)) {
    said.early_host(bytes, arrival.time) == (host.bytes, rest)
      and message.is_word(host, message.max_host)
  }

  end = try bytes.find(' ')
  word = try bytes[..end].strip_suffix(":")
  rest = skip_spaces(bytes[end..])
  if word.is_empty() { return ("", rest) }

  proof only_rfc3339_fits(read_flag(bytes).1, read_flag(word).1, arrival.time)
  host = word.span(host_bytes).as_str()
  if host.size < word.size or not is_host(host) or host == "-" { return none }

  // A number, a program such as "%SYS-5-RELOAD" and an RFC 3339 time are all spelled like hosts.
  if word.all(byte => byte.is_digit()) or word.starts_with("%") { return none }
  if stamp.read_rfc3339(read_flag(word).1, arrival.offset) is not none { return none }
  (host, rest)
}

// A device flags its time if its clock isn't set or synchronized.
fn read_flag(bytes: [u8]) -> (Bool, [u8]) {
  if bytes is ['*' | '.', ..] { (true, bytes[1..]) } else { (false, bytes) }
}

// Reads "Oct 11 22:14:15", which may have a year, a zone and an offset, or an RFC 3339 time.
fn read_time(bytes: [u8], arrival: Arrival) -> (Stamp, Inferred, [u8])? {
  claim (result is none) == (said.traditional_time(bytes, arrival.time) is none)
  claim if result is some((sent, inferred, rest))
      and said.traditional_time(bytes, arrival.time) is some((given, after)) {
    arrival.fills_in(given, sent)
      and inferred == Inferred { year: given.year is none, offset: given.offset is none }
      and rest == after
  }

  (word, after_word) = next_word(bytes)
  without_colon = word.strip_suffix(":") else word
  if stamp.read_rfc3339(without_colon, arrival.offset) is some((dated, lacks_offset)) {
    return (dated, Inferred { offset: lacks_offset }, after_word)
  }

  (early_year, month, day, after_date) = try read_date(word, after_word, arrival)
  (wall, after_wall) = try stamp.read_wall_time(after_date)
  (year, given_offset, after_time) = read_ending(after_wall, early_year, arrival)

  // Some routers put a colon after the time.
  rest = after_time.strip_prefix(":") else after_time
  if not at_word_end(rest) { return none }

  offset = given_offset else arrival.offset
  sent = match year {
    some(given) => Stamp { date: try time.Date.of(given, month, day), wall, offset }
    none => try arrival.nearest(Yearless { month, day, wall, offset })
  }

  (sent, Inferred { year: year is none, offset: given_offset is none }, rest)
}

// Reads "Oct 11", "Oct 11 2003" or "2003 Oct 11", given its first word and what follows that.
fn read_date(
  first: [u8],
  after_first: [u8],
  arrival: Arrival,
) -> (Int?, time.Month, time.Day, [u8])? {
  claim result == said.calendar_date(first, after_first, arrival.time)

  first_year = likely_year(first, arrival)
  (month_word, after_month) = if first_year is none {
    (first, after_first)
  } else {
    next_word(after_first)
  }

  month = try read_month(month_word)
  (day_word, after_day) = next_word(after_month)
  if day_word.size > 2 { return none }
  day = try time.Day.of(try day_word.parse_digits(10))

  (year_word, after_year) = next_word(after_day)
  if first_year is none and four_digits(year_word) is some(year) {
    return (year, month, day, after_year)
  }

  (first_year, month, day, after_day)
}

// A year, a zone and an offset are a word each, and none may come twice.
const max_ending_words = 3

// Reads a time's ending, which is any year, zone and offset after the time of day, in any order.
// Returns the sender's year, which is `early_year` if one came before the time of day,
// and the sender's offset.
fn read_ending(bytes: [u8], early_year: Int?, arrival: Arrival) -> (Int?, Offset?, [u8]) {
  claim result == said.time_ending(bytes, early_year, arrival.time)

  var ending = Ending { year: early_year, rest: bytes }
  for count in 0..max_ending_words {
    invariant ending == with_words(Ending { year: early_year, rest: bytes }, count, arrival)

    ending = ending.with_next_word(arrival) else break
  }

  (ending.year, ending.offset else ending.zone?.offset, ending.rest)
}

// What a time's last words have said so far, and what follows them.
data Ending {
  year: Int?,
  zone: Zone? = none,
  offset: Offset? = none,
  follows_zone: Bool = false,
  rest: [u8],
}

// Returns none if the next word isn't part of the time.
fn Ending.with_next_word(self, arrival: Arrival) -> Ending? {
  (word, rest) = further_word(@rest)
  next = Ending { ..self, follows_zone: false, rest }
  if @year is none and likely_year(word, arrival) is some(year) { return Ending { ..next, year } }
  if @zone is none and zone_named(word) is some(zone) {
    return Ending { ..next, zone, follows_zone: true }
  }

  if @offset is not none { return none }

  // Anywhere but directly after a zone's name, a word such as "+8" is likelier to be text.
  offset = if @follows_zone { stamp.read_loose_offset(word) } else { stamp.read_offset(word) }
  Ending { ..next, offset: try offset }
}

// At either end of a time, a number that's out of range is likelier to be a host or text.
fn likely_year(word: [u8], arrival: Arrival) -> Int? {
  claim result == said.year_in_range(word, arrival.time)

  year = try four_digits(word)
  if 1970 <= year <= arrival.date().year + 1 { year } else { none }
}

fn four_digits(word: [u8]) -> Int? {
  if word.size == 4 { word.parse_digits(10) } else { none }
}

// A zone is a name such as "UTC". One that stands for several places has no offset.
data Zone { offset: Offset? }

fn zone_named(word: [u8]) -> Zone? {
  claim (result is not none) == said.is_zone_name(word)
  claim if result is some(zone) { zone.offset == said.offset_named(word) }

  hours = match word {
    "UTC" | "GMT" => 0
    "CET" => 1
    "CEST" | "EET" => 2
    "EEST" => 3
    "JST" => 9
    "EDT" => -4
    "EST" | "CDT" => -5
    "MDT" => -6
    "MST" | "PDT" => -7
    "PST" => -8
    "CST" | "IST" | "BST" => return Zone { offset: none }
    else => return none
  }

  Zone { offset: hours * 60 }
}

// Returns the word that a time may go on with. A final colon is left in what follows, where it
// stops any more words from being read.
fn further_word(bytes: [u8]) -> ([u8], [u8]) {
  claim result == said.further_word(bytes)

  if not bytes.starts_with(" ") { return ([], bytes) }
  start = skip_spaces(bytes)
  whole = start[..start.find_or_end(' ')]
  word = whole.strip_suffix(":") else whole
  (word, start[word.size..])
}

fn read_month(word: [u8]) -> time.Month? {
  claim result == said.month_named(word)

  1 + try months.find_where(name => word.equals_no_case_ascii(name))
}

fn next_word(bytes: [u8]) -> ([u8], [u8]) {
  claim result == said.first_word(bytes)

  end = bytes.find_or_end(' ')
  (bytes[..end], skip_spaces(bytes[end..]))
}

fn at_word_end(rest: [u8]) -> Bool { rest.is_empty() or rest[0] == ' ' }

// Returns the host after the time, which is empty if there's none, and where a tag would begin.
fn read_late_host(bytes: [u8]) -> (Str, [u8]) {
  claim message.is_word(result.0, message.max_host)
  claim parts.after_host(bytes, result.0, read_tag(result.1) is not none) == result.1
  claim result.0.size == 0 or said.is_late_host(result.0, read_tag(result.1) is not none)

  // A message from the local machine has no host, and goes straight to its tag.
  start = skip_spaces(bytes)
  if read_tag(start) is none and read_host(start) is some((host, rest)) {
    return (host, skip_separator(rest))
  }

  ("", start)
}

fn read_host(bytes: [u8]) -> (Str, [u8])? {
  host = bytes.span(host_bytes)
  rest = bytes[host.size..]
  if not is_host(host.as_str()) or not at_word_end(rest) { return none }

  // Any other word with a colon is likelier to be a program and its text, as in "sshd:Failed".
  if host.has(':') and not is_address(host) { return none }

  // Before a tag, a dash says that there's no host. Otherwise it begins the text.
  next = skip_spaces(rest)
  if host is ['-'] and read_tag(next) is none { return none }

  // With no tag after it, a word such as "/var" is likelier to be text.
  is_unusual = host.find_in(unusual_host_bytes) is not none
  if is_unusual and read_tag(skip_separator(next)) is none { return none }
  (message.empty_if_dash(host.as_str()), next)
}

// The word is a run of `host_bytes`. Of those that end with a colon, only an IPv6 address such as
// "2001:db8::" is a host.
fn is_host(word: Str) -> Bool {
  1 <= word.size <= message.max_host and (not word.ends_with(":") or word.ends_with("::"))
}

// Whether the word looks like an IPv6 or a MAC address, with or without a scope such as "%eth0".
fn is_address(word: [u8]) -> Bool {
  claim result == said.is_address(word)

  rest = word[word.skip(0, address_bytes)..]
  scope = rest.strip_prefix("%") else return rest.is_empty()
  not scope.is_empty() and scope.skip(0, scope_bytes) == scope.size
}

// Some firewalls put a lone colon between the host and the tag. With no tag, it begins the text.
fn skip_separator(bytes: [u8]) -> [u8] {
  rest = skip_spaces(bytes.strip_prefix(": ") else return bytes)
  if read_tag(rest) is none { bytes } else { rest }
}

data Tag { program: Str, process_id: Str, text: [u8] }
  where message.is_word(program, message.max_program)
    and message.is_word(process_id, message.max_process_id)

// Reads "su: " or "su[77]: ". A tag that's too long for RFC 5424 stays in the text, where it's
// whole.
fn read_tag(bytes: [u8]) -> Tag? {
  claim if result is some(tag) {
    said.is_program(tag.program) and parts.after_tag(bytes, tag.program, tag.process_id) == tag.text
  }

  program = bytes.span(program_bytes)
  if not 1 <= program.size <= message.max_program or program is ['-'] { return none }

  rest = bytes[program.size..]
  if rest.strip_prefix(":") is some(text) {
    // Without the space, this could be a URL or an IPv6 address.
    if not at_word_end(text) { return none }
    return Tag { program: program.as_str(), process_id: "", text: after_space(text) }
  }

  inside = try rest.strip_prefix("[")
  process_id = inside.span(tag_bytes)
  if process_id.size > message.max_process_id { return none }
  text = try inside[process_id.size..].strip_prefix("]:")
  Tag {
    program: program.as_str(),
    process_id: message.empty_if_dash(process_id.as_str()),
    text: after_space(text),
  }
}

fn after_space(bytes: [u8]) -> [u8] { bytes.strip_prefix(" ") else bytes }
