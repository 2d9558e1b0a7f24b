// Whether a packet's bytes are all accounted for by the parts that were read from it, for claims to
// judge the readers by. None of this is built.
//
// It doesn't look for the parts. Each `after_` function is given one, and returns the bytes that
// follow it, or none if the bytes don't begin with it.

import ./message { Message }
import ./said

// Whether all that follows the priority and the time is in the message, and nothing else is.
pub spec fn account_for(found: Message, body: [u8]) -> Bool {
  rest = said.after_priority(body)
  if said.is_rfc5424(body) { return found.style is :rfc5424 }
  if said.traditional_time(rest.trim_start_chars(" ")) is some((_, after_time)) {
    return found.style is :traditional and account_for_traditional(found, after_time)
  }

  found.style is :unrecognized and has_only_text(found, 0, rest)
}

// The bytes are those after the time.
pub spec fn account_for_traditional(found: Message, bytes: [u8]) -> Bool {
  opaque
  rest = bytes.trim_start_chars(" ").strip_prefix(found.host) else return false
  after_tag(rest.trim_start_chars(" "), found.program, found.process_id) == text_of(found)
    and found.message_id.size == 0
    and found.elements.size == 0
}

pub spec fn after_tag(bytes: [u8], program: [u8], process_id: [u8]) -> [u8]? {
  if program.size == 0 {
    return if process_id.size == 0 { bytes } else { none }
  }

  var rest = try bytes.strip_prefix(program)
  if process_id.size > 0 or rest.starts_with("[") {
    rest = try (try (try rest.strip_prefix("[")).strip_prefix(process_id)).strip_prefix("]")
  }

  text = try rest.strip_prefix(":")
  text.strip_prefix(" ") else text
}

// Whether the message has nothing after its first `count` names but this text.
spec fn has_only_text(found: Message, count: Int, text: [u8]) -> Bool {
  (every place, name in names_of(found) { place < count or name.size == 0 })
    and found.elements.size == 0
    and text_of(found) == text
}

spec fn names_of(found: Message) -> [Str; 4] {
  [found.host, found.program, found.process_id, found.message_id]
}

pub spec fn text_of(found: Message) -> [u8] {
  if found.has_bom { "\u{feff}" + found.text } else { found.text }
}
