// Reads the traditional style, which RFC 3164 describes and few senders follow exactly.

import time
import ./arrival { Arrival, Yearless }
import ./message { Message, Priority, Inferred }
import ./parts
import ./said
import ./stamp { Stamp }

const months: [Str; 12] = [
  "Jan", "Feb", "Mar", "Apr", "May", "Jun", "Jul", "Aug", "Sep", "Oct", "Nov", "Dec",
]

// These cover names, and IPv4 and IPv6 addresses.
const host_bytes =
  ascii_set_where(c => c is 'a'..='z' | 'A'..='Z' | '0'..='9' | '.' | '-' | '_' | ':' | '%')

const tag_bytes = ascii_set_where(c => '!' <= c <= '~' and c is not ':' | '[' | ']')

// Reads what follows the priority, or returns none unless that begins with a time.
pub fn parse(priority: Priority, bytes: [u8], arrival: Arrival) -> Message? {
  spec start = said.traditional_time(bytes.trim_start_chars(" "), arrival.time)
  claim (result is none) == (start is none)
  claim if result is some(found) and start is some((given, after)) {
    found.time is some(sent)
      and arrival.fills_in(given, sent)
      and parts.account_for_traditional(found, after)
  }

  (sent, inferred, after_time) = try read_time(skip_spaces(bytes), arrival)
  var found = Message.new(:traditional, priority, sent), rest = skip_spaces(after_time)
  found.inferred = inferred

  // A message from the local machine has no host, and goes straight to its tag.
  if read_tag(rest) is none and read_host(rest) is some((host, after_host)) {
    found.host = host
    rest = after_host
  }

  tag = read_tag(rest) else {
    found.inferred.host = not found.host.is_empty()
    return found.with_text(rest)
  }

  found.program = tag.program
  found.process_id = tag.process_id
  found.with_text(tag.text)
}

fn skip_spaces(bytes: [u8]) -> [u8] { bytes[bytes.skip(0, " ")..] }

// Reads "Oct 11 22:14:15", "Oct 11 2003 22:14:15" or an RFC 3339 time.
fn read_time(bytes: [u8], arrival: Arrival) -> (Stamp, Inferred, [u8])? {
  claim (result is none) == (said.traditional_time(bytes, arrival.time) is none)
  claim if result is some((sent, inferred, rest))
      and said.traditional_time(bytes, arrival.time) is some((given, after)) {
    arrival.fills_in(given, sent)
      and inferred == Inferred { year: given.year is none, offset: given.offset is none }
      and rest == after
  }

  (word, after_word) = next_word(bytes)
  if stamp.read_rfc3339(word) is some(exact) { return (exact, Inferred {}, after_word) }

  month = try read_month(word)
  (day_word, after_day) = next_word(after_word)
  if day_word.size > 2 { return none }
  day = try time.Day.of(try day_word.parse_digits(10))

  (year_word, after_year) = next_word(after_day)
  year = if year_word.size == 4 { year_word.parse_digits(10) } else { none }
  (wall, after_wall) = try stamp.read_wall_time(if year is none { after_day } else { after_year })

  // Some routers put a colon after the time.
  rest = after_wall.strip_prefix(":") else after_wall
  if not at_word_end(rest) { return none }

  sent = match year {
    some(given) => Stamp { date: try time.Date.of(given, month, day), wall, offset: arrival.offset }
    none => try arrival.nearest(Yearless { month, day, wall })
  }

  (sent, Inferred { year: year is none, offset: true }, rest)
}

fn read_month(word: [u8]) -> time.Month? {
  claim result == said.month_named(word)

  1 + try months.find_where(name => word.equals_no_case_ascii(name))
}

fn next_word(bytes: [u8]) -> ([u8], [u8]) {
  claim result == said.first_word(bytes)

  end = bytes.find_or_end(' ')
  (bytes[..end], skip_spaces(bytes[end..]))
}

fn at_word_end(rest: [u8]) -> Bool { rest.is_empty() or rest[0] == ' ' }

fn read_host(bytes: [u8]) -> (Str, [u8])? {
  host = bytes.span(host_bytes)
  rest = bytes[host.size..]
  if not 1 <= host.size <= message.max_host or not at_word_end(rest) { return none }

  // Of the words that end with a colon, only an IPv6 address such as "2001:db8::" is a host.
  if host.as_str().ends_with(":") and not host.as_str().ends_with("::") { return none }

  // Before a tag, a dash says that there's no host. Otherwise it begins the text.
  if host is ['-'] and read_tag(skip_spaces(rest)) is none { return none }
  (message.empty_if_dash(host.as_str()), skip_spaces(rest))
}

data Tag { program: Str, process_id: Str, text: [u8] }

// Reads "su: " or "su[77]: ". A tag that's too long for RFC 5424 stays in the text, where it's
// whole.
fn read_tag(bytes: [u8]) -> Tag? {
  claim if result is some(tag) {
    parts.after_tag(bytes, tag.program, tag.process_id) == tag.text
  }

  program = bytes.span(tag_bytes)
  if not 1 <= program.size <= message.max_program or program is ['-'] { return none }

  rest = bytes[program.size..]
  if rest.strip_prefix(":") is some(text) {
    // Without the space, this could be a URL or an IPv6 address.
    if not at_word_end(text) { return none }
    return Tag { program: program.as_str(), process_id: "", text: after_space(text) }
  }

  inside = try rest.strip_prefix("[")
  process_id = inside.span(tag_bytes)
  if process_id.size > message.max_process_id { return none }
  text = try inside[process_id.size..].strip_prefix("]:")
  Tag {
    program: program.as_str(),
    process_id: message.empty_if_dash(process_id.as_str()),
    text: after_space(text),
  }
}

fn after_space(bytes: [u8]) -> [u8] { bytes.strip_prefix(" ") else bytes }
