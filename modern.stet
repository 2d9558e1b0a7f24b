// Reads the style of RFC 5424.

import ./marks { Inferred, marks_in }
import ./message { Message, Element, Field }
import ./parts
import ./priority { Priority }
import ./said
import ./stamp { Stamp, Offset }

const name_bytes = ascii_set_where(c => message.is_in_name(c))
const quote_or_backslash = ascii_set("\"\\")

// Reads what follows the priority, or returns none unless that begins with version 1 and a time. If
// a later part is malformed, the parts before it are kept, and the text begins there. A time with
// no offset gets `default_offset`.
pub fn parse(priority: Priority, bytes: [u8], default_offset: Offset) -> Message? {
  claim (result is none) == (said.modern_time(bytes) is none)
  claim if result is some(found) {
    found.style is :rfc5424 and found.facility * 8 + found.severity == priority
  }

  claim if result is some(found) and said.modern_time(bytes) is some(word) {
    if found.time is some(sent) {
      said.rfc3339(word) is some(given) and given.or_offset(default_offset) == said.in_full(sent)
    } else {
      said.rfc3339(word) is none
    }
  }

  claim if result is some(found) and said.modern_time(bytes) is some(word) {
    parts.account_for_modern(found, bytes[2..].cut(' ').1 else [], said.lacks_offset(word))
  }

  (word, after_time) = (try bytes.strip_prefix("1 ")).cut(' ')
  rest = after_time else []
  if word is ['-'] { return read_parts(priority, none, rest) }

  (time, lacks_offset) = try stamp.read_rfc3339(word, default_offset)
  var found = read_parts(priority, time, rest)

  // This comes last, since `read_parts` sets the marks to those of earlier relays.
  if lacks_offset { found.inferred.offset = true }
  found
}

// Reads what follows the time.
fn read_parts(priority: Priority, time: Stamp?, bytes: [u8]) -> Message {
  claim result.style is :rfc5424 and result.facility * 8 + result.severity == priority
  claim result.time == time
  claim parts.account_for_modern(result, bytes, false)

  var found = Message.new(:rfc5424, priority, time), rest = bytes

  (found.host, rest) = header_word(rest, message.max_host) else return broken_at(found, rest)
  (found.program, rest) = header_word(rest, message.max_program) else return broken_at(found, rest)
  (found.process_id, rest) =
    header_word(rest, message.max_process_id) else return broken_at(found, rest)
  (found.message_id, rest) =
    header_word(rest, message.max_message_id) else return broken_at(found, rest)
  (sent, text) = structured_data(rest) else {
    // As mere text, an earlier relay's marks could be cut off.
    found.inferred = marks_in(whole_elements(rest).0)
    return broken_at(found, rest)
  }

  found.with_elements(sent).with_text(text)
}

fn broken_at(take found: Message, rest: [u8]) -> Message {
  found.inferred.layout = true
  found.with_text(rest)
}

// Each reader from here on returns what it read, and the bytes that follow.
fn header_word(bytes: [u8], max_size: Size) -> (Str, [u8])? {
  claim if result is some((word, rest)) { parts.after_name(bytes, word) == rest }

  word = bytes.span(message.printable)
  if not 1 <= word.size <= max_size { return none }
  (message.empty_if_dash(word.as_str()), try after_separator(bytes[word.size..]))
}

// A part ends at a space, or with the message.
fn after_separator(bytes: [u8]) -> [u8]? {
  if bytes.is_empty() { bytes } else { bytes.strip_prefix(" ") }
}

fn structured_data(bytes: [u8]) -> (List<Element>, [u8])? {
  claim if result is some((elements, rest)) { parts.after_data(bytes, elements) == rest }

  if bytes.strip_prefix("-") is some(rest) { return ([], try after_separator(rest)) }

  (elements, rest) = whole_elements(bytes)
  if elements.is_empty() { return none }
  (elements, try after_separator(rest))
}

// Reads elements up to the first that's malformed.
fn whole_elements(bytes: [u8]) -> (List<Element>, [u8]) {
  claim parts.after_elements(bytes, result.0) == result.1

  var elements = List<Element>(), rest = bytes
  while rest.starts_with("[") {
    invariant parts.after_elements(bytes, elements) == rest

    (next, after) = element(rest[1..]) else break
    elements.push(next)
    rest = after
  }

  (elements, rest)
}

fn element(bytes: [u8]) -> (Element, [u8])? {
  claim if result is some((_, rest)) { rest.size < bytes.size }
  claim if result is some((found, rest)) { parts.after_element(bytes, found) == rest }

  (id, after_id) = try name(bytes)
  var fields = List<Field>(), rest = after_id
  while rest.starts_with(" ") {
    invariant parts.after_fields(after_id, fields) == rest

    (field_name, after_name) = try name(rest[1..])
    (value, after_value) = try quoted_value(try after_name.strip_prefix("=\""))
    fields.push(Field { name: field_name, value })
    rest = after_value
  }

  (Element { id, fields }, try rest.strip_prefix("]"))
}

fn name(bytes: [u8]) -> (Str, [u8])? {
  word = bytes.span(name_bytes)
  if not 1 <= word.size <= message.max_name { return none }
  (word.as_str(), bytes[word.size..])
}

// Reads up to the closing quote. A ] should be escaped, but it has only one meaning if it isn't.
fn quoted_value(bytes: [u8]) -> (List<u8>, [u8])? {
  claim if result is some((_, rest)) { rest.size < bytes.size }
  claim if result is some((value, rest)) {
    parts.after_value(bytes, value)?.strip_prefix(`"`) == rest
  }

  var value = List<u8>(), rest = bytes
  loop {
    invariant parts.after_value(bytes, value) == rest

    end = try rest.find_in(quote_or_backslash)
    prove every size in 0..end + 1 {
      parts.after_value(bytes, value + rest[..size]) == rest[size..]
    }

    value.extend(rest[..end])
    if rest[end] == '"' { return (value, rest[end + 1..]) }

    // Before any other character, a backslash stands for itself.
    is_escape = rest.get(end + 1) is some('"' | '\\' | ']')
    kept = if is_escape { end + 1 } else { end }
    value.push(rest[kept])
    rest = rest[kept + 1..]
  }
}
