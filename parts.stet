// Whether a packet's bytes are all accounted for by the parts that were read from it, for claims to
// judge the readers by. None of this is built.
//
// It doesn't look for the parts. Each `after_` function is given one, and returns the bytes that
// follow it, or none if the bytes don't begin with it.

part proofs/parts

import ./calendar
import ./format
import ./marks { Inferred }
import ./message { Message, Element, Field }
import ./said
import ./stamp { Stamp }

// Whether all but the priority and the time is in the message, and nothing else is.
pub spec fn account_for(found: Message, body: [u8], arrival_micros: Int) -> Bool {
  rest = said.after_priority(body)
  if said.is_rfc5424(body) {
    (time, after_time) = rest[2..].cut(' ')
    return found.style is :rfc5424
      and account_for_modern(found, after_time else [], said.lacks_offset(time))
  }

  account_for_older(found, rest, arrival_micros)
}

// `rest` is what follows the priority, in a message that isn't RFC 5424.
pub spec fn account_for_older(found: Message, rest: [u8], arrival_micros: Int) -> Bool {
  opaque
  lead = said.lead(rest, arrival_micros)
  if said.traditional_time(lead.rest, arrival_micros) is some((_, after_time)) {
    return found.style is :traditional
      and after_lead(rest, lead) == lead.rest
      and has_lead(found, lead, arrival_micros)
      and account_for_traditional(found, after_time, lead.host.size > 0)
  }

  if said.begins_with_program(rest) {
    return found.style is :traditional and account_for_timeless(found, rest, arrival_micros)
  }

  found.style is :unrecognized and has_only_text(found, 0, rest)
}

// The bytes are those after the priority.
pub spec fn account_for_timeless(found: Message, bytes: [u8], arrival_micros: Int) -> Bool {
  opaque
  start = bytes.trim_start_chars(" ")
  (counter, _) = said.device_number(start)
  rest = after_number(start, counter) else return false
  found.program.size > 0
    and after_tag(rest, found.program, found.process_id) == text_of(found)
    and found.host.size == 0
    and found.message_id.size == 0
    and is_device_data(found.elements, false, counter, [], arrival_micros)
}

// Only separators may stand between the words before a time.
pub spec fn after_lead(bytes: [u8], lead: said.Lead) -> [u8]? {
  opaque
  var rest = try after_number(bytes.trim_start_chars(" "), lead.counter)
  if lead.host.size > 0 or rest.starts_with(": ") { rest = try after_word(rest, lead.host) }
  rest = try after_number(rest, lead.sequence)
  if lead.is_flagged { rest.strip_prefix("*") else rest.strip_prefix(".") } else { rest }
}

pub spec fn after_number(bytes: [u8], digits: [u8]) -> [u8]? {
  if digits.size == 0 { bytes } else { after_word(bytes, digits) }
}

pub spec fn after_word(bytes: [u8], word: [u8]) -> [u8]? {
  (try (try bytes.strip_prefix(word)).strip_prefix(": ")).trim_start_chars(" ")
}

// Whether the message has each of the words that came before its time.
pub spec fn has_lead(found: Message, lead: said.Lead, arrival_micros: Int) -> Bool {
  (lead.host.size == 0 or found.host.bytes == lead.host)
    and is_device_data(found.elements, lead.is_flagged, lead.counter, lead.sequence, arrival_micros)
}

// The bytes are those after the time.
pub spec fn account_for_traditional(found: Message, bytes: [u8], has_early_host: Bool) -> Bool {
  opaque
  var rest = bytes.trim_start_chars(" ")
  if not has_early_host {
    rest = after_host(bytes, found.host, found.program.size > 0) else return false
  }

  after_tag(rest, found.program, found.process_id) == text_of(found) and found.message_id.size == 0
}

// Before a program, a dash may stand for no host, and a lone colon may follow a host.
pub spec fn after_host(bytes: [u8], host: [u8], has_program: Bool) -> [u8]? {
  opaque
  start = bytes.trim_start_chars(" ")
  has_dash = host.size == 0 and has_program and start.starts_with("- ")
  rest = (try start.strip_prefix(if has_dash { "-" } else { host })).trim_start_chars(" ")
  has_colon = host.size > 0 and has_program and rest.starts_with(": ")
  if has_colon { rest[2..].trim_start_chars(" ") } else { rest }
}

// Whether there's just the device's element, with the fields that apply, or no element if none
// does.
pub spec fn is_device_data(
  elements: [Element],
  is_flagged: Bool,
  counter: [u8],
  sequence: [u8],
  arrival_micros: Int,
) -> Bool {
  opaque
  if not is_flagged and counter.size == 0 and sequence.size == 0 { return elements.size == 0 }
  [element] = elements else return false

  var rest = element.fields[..]
  if is_flagged {
    if not (rest is [first, ..] and is_arrival(first, arrival_micros)) { return false }
    rest = rest[1..]
  }

  rest = after_number_field(rest, "counter", counter) else return false
  rest = after_number_field(rest, "sequence", sequence) else return false
  element.id == "device@32473" and rest.size == 0
}

spec fn after_number_field(fields: [Field], name: Str, digits: [u8]) -> [Field]? {
  if digits.size == 0 { return fields }
  first = try fields.first()
  if first.name == name and first.value == digits { fields[1..] } else { none }
}

spec fn is_arrival(field: Field, arrival_micros: Int) -> Bool {
  field.name == "arrived" and any utc: Stamp {
    utc.offset == 0
      and calendar.instant(utc.date.year, utc.date.month, utc.date.day, utc.wall, 0)
        == arrival_micros
      and field.value == format.timestamp(utc)
  }
}

pub spec fn after_tag(bytes: [u8], program: [u8], process_id: [u8]) -> [u8]? {
  if program.size == 0 {
    return if process_id.size == 0 { bytes } else { none }
  }

  var rest = try bytes.strip_prefix(program)
  if process_id.size == 0 and rest.starts_with("[-]") {
    rest = rest[3..]
  } else if process_id.size > 0 or rest.starts_with("[") {
    rest = try (try (try rest.strip_prefix("[")).strip_prefix(process_id)).strip_prefix("]")
  }

  text = try rest.strip_prefix(":")
  text.strip_prefix(" ") else text
}

// The bytes are those after the time. If the header breaks off, that has to be marked, or the
// dashes that are written for its other parts would pass for the sender's. So does the offset of a
// time that lacks one.
pub spec fn account_for_modern(found: Message, bytes: [u8], lacks_offset: Bool) -> Bool {
  opaque
  var rest = bytes
  rest = after_name(rest, found.host) else return breaks_at_name(found, 0, 255, rest, lacks_offset)
  rest =
    after_name(rest, found.program) else return breaks_at_name(found, 1, 48, rest, lacks_offset)
  rest =
    after_name(rest, found.process_id) else return breaks_at_name(found, 2, 128, rest, lacks_offset)
  rest =
    after_name(rest, found.message_id) else return breaks_at_name(found, 3, 32, rest, lacks_offset)
  has_data(found, rest, lacks_offset) or breaks_at_data(found, rest, lacks_offset)
}

// A header may only break off at a word that RFC 5424 doesn't allow there.
spec fn breaks_at_name(
  found: Message,
  count: Int,
  max_size: Int,
  bytes: [u8],
  lacks_offset: Bool,
) -> Bool {
  word = bytes[..bytes.find_or_end(' ')]
  not (1 <= word.size <= max_size and every byte in word { '!' <= byte <= '~' })
    and found.inferred == Inferred { offset: lacks_offset, layout: true }
    and has_only_text(found, count, bytes)
}

spec fn has_data(found: Message, bytes: [u8], lacks_offset: Bool) -> Bool {
  any sent: List<Element> {
    after_data(bytes, sent) == text_of(found)
      and found.inferred == merged_marks(sent, lacks_offset)
      and found.elements == sent.filter(element => not holds_marks(element))
  }
}

spec fn breaks_at_data(found: Message, bytes: [u8], lacks_offset: Bool) -> Bool {
  has_only_text(found, 4, bytes) and any whole: List<Element> {
    after_elements(bytes, whole) is not none
      and found.inferred == Inferred { ..merged_marks(whole, lacks_offset), layout: true }
  }
}

spec fn merged_marks(elements: [Element], lacks_offset: Bool) -> Inferred {
  earlier = marks_in(elements)
  Inferred { ..earlier, offset: earlier.offset or lacks_offset }
}

// Each mark that an earlier relay set in any of the elements, and no other.
pub spec fn marks_in(elements: [Element]) -> Inferred {
  Inferred {
    priority: has_mark(elements, marks => marks.priority),
    time: has_mark(elements, marks => marks.time),
    year: has_mark(elements, marks => marks.year),
    offset: has_mark(elements, marks => marks.offset),
    host: has_mark(elements, marks => marks.host),
    layout: has_mark(elements, marks => marks.layout),
    clock: has_mark(elements, marks => marks.clock),
    sender: has_mark(elements, marks => marks.sender),
  }
}

spec fn has_mark(elements: [Element], is_set: fn(Inferred) -> Bool) -> Bool {
  any element in elements {
    any marks: Inferred { is_marks(element, marks) and is_set(marks) }
  }
}

pub spec fn holds_marks(element: Element) -> Bool {
  any marks: Inferred { is_marks(element, marks) }
}

// Whether this is the element in which an earlier relay wrote these marks.
pub spec fn is_marks(element: Element, inferred: Inferred) -> Bool {
  format.has_marks(inferred)
    and element.id == "inferred@32473"
    and element.fields is [field]
    and field.name == "parts"
    and field.value == format.mark_names(inferred)
}

pub spec fn after_name(bytes: [u8], name: [u8]) -> [u8]? {
  after_space(try bytes.strip_prefix(if name.size == 0 { "-" } else { name }))
}

spec fn after_space(bytes: [u8]) -> [u8]? {
  if bytes.size == 0 { bytes } else { bytes.strip_prefix(" ") }
}

pub spec fn after_data(bytes: [u8], elements: [Element]) -> [u8]? {
  if elements.size == 0 {
    after_name(bytes, "")
  } else {
    after_space(try after_elements(bytes, elements))
  }
}

pub spec fn after_elements(bytes: [u8], elements: [Element]) -> [u8]? {
  last = elements.last() else return bytes
  rest = try after_elements(bytes, elements[..elements.size - 1])
  after_element(try rest.strip_prefix("["), last)
}

// The bytes are those after the opening bracket.
pub spec fn after_element(bytes: [u8], element: Element) -> [u8]? {
  (try after_fields(try bytes.strip_prefix(element.id), element.fields)).strip_prefix("]")
}

pub spec fn after_fields(bytes: [u8], fields: [Field]) -> [u8]? {
  last = fields.last() else return bytes
  var rest = try after_fields(bytes, fields[..fields.size - 1])
  rest = try (try rest.strip_prefix(" ")).strip_prefix(last.name)
  rest = try after_value(try rest.strip_prefix(`="`), last.value)
  rest.strip_prefix(`"`)
}

pub spec fn after_value(bytes: [u8], value: [u8]) -> [u8]? {
  last = value.last() else return bytes
  rest = try after_value(bytes, value[..value.size - 1])
  match rest {
    ['"', ..] => none
    ['\\', '"' | '\\' | ']', ..] => rest[1..].strip_prefix([last])
    else => rest.strip_prefix([last])
  }
}

// Whether the message has nothing after its first `count` names but this text.
spec fn has_only_text(found: Message, count: Int, text: [u8]) -> Bool {
  (every place, name in names_of(found) { place < count or name.size == 0 })
    and found.elements.size == 0
    and text_of(found) == text
}

spec fn names_of(found: Message) -> [Str; 4] {
  [found.host, found.program, found.process_id, found.message_id]
}

pub spec fn text_of(found: Message) -> [u8] {
  if found.has_bom { "\u{feff}" + found.text } else { found.text }
}
