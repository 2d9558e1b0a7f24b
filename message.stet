// A message's parts, whichever style it came in.

import ./format
import ./parts
import ./priority { Facility, Priority, Severity }
import ./rules { is_printable }
import ./stamp { Stamp }

// A message that's `unrecognized` has no header that could be read, so all but its priority is
// text.
pub type Style = rfc5424 | traditional | unrecognized

pub const printable = ascii_set_where(c => '!' <= c <= '~')
pub const max_host = 255
pub const max_program = 48
pub const max_process_id = 128
pub const max_message_id = 32
pub const max_name = 32

// Whether RFC 5424 can carry this as a part of the header. It can't carry a lone dash, since that's
// how it writes a part that's empty.
pub fn is_word(word: Str, max_size: Size) -> Bool {
  word.size <= max_size and word != "-" and word.bytes.all(byte => '!' <= byte <= '~')
}

// A sender writes a dash for a part of the header that it doesn't have.
pub fn empty_if_dash(word: Str) -> Str {
  if word == "-" { "" } else { word }
}

// Whether RFC 5424 allows this as the name of an element or a field.
pub fn is_name(name: Str) -> Bool {
  1 <= name.size <= max_name and name.bytes.all(byte => is_in_name(byte))
}

pub fn is_in_name(byte: u8) -> Bool { '!' <= byte <= '~' and byte is not '=' | ']' | '"' }

// The value has had its backslash escapes undone, and may not be UTF-8.
pub data Field { name: Str, value: List<u8> } where is_name(name)

// A group of structured fields, such as [origin ip="192.0.2.1"].
pub data Element { id: Str, fields: List<Field> } where is_name(id)

// Marks what the sender didn't say, or didn't vouch for.
pub data Inferred {
  // There was no priority, so it's user.notice, as RFC 3164 says.
  priority: Bool = false,
  // There was no time that could be read, so it's the arrival time.
  time: Bool = false,
  // The year is the one that's nearest the arrival.
  year: Bool = false,
  // The time had no offset, and no zone that settles one, so it has the collector's.
  offset: Bool = false,
  // No program follows the host, so it may really be the first word of the text.
  host: Bool = false,
  // An RFC 5424 header broke off, so the text begins at the first part that couldn't be read.
  layout: Bool = false,
  // The sender put a `*` or `.` before its time, so its clock isn't set or synchronized.
  clock: Bool = false,
  // The message had no host, so it has the collector's name for its sender.
  sender: Bool = false,
}

// A line carries its marks as [inferred@32473 parts="year,offset"].
pub const marks_id = "inferred@32473"
pub const marks_field = "parts"

pub fn Inferred.is_any(self) -> Bool {
  claim result == format.has_marks(self)

  self != Inferred {}
}

// Lists the marks that are set, with commas between them.
pub fn Inferred.names(self) -> Text {
  claim is_printable(result)
  claim result.bytes == format.mark_names(self)

  var out = ""
  add_name(edit out, "priority", @priority)
  add_name(edit out, "time", @time)
  add_name(edit out, "year", @year)
  add_name(edit out, "offset", @offset)
  add_name(edit out, "host", @host)
  add_name(edit out, "layout", @layout)
  add_name(edit out, "clock", @clock)
  add_name(edit out, "sender", @sender)
  out
}

// Reads an element that an earlier relay wrote. Returns none if it says anything else, however
// little.
fn Element.marks(self) -> Inferred? {
  claim if result is some(found) { parts.is_marks(self, found) }
  claim every sent: Inferred {
    if parts.is_marks(self, sent) { result == sent }
  }

  if @id != marks_id { return none }
  [field] = @fields else return none
  names = (try field.value.utf8()).split(',').list()
  marks = Inferred {
    priority: names.has("priority"),
    time: names.has("time"),
    year: names.has("year"),
    offset: names.has("offset"),
    host: names.has("host"),
    layout: names.has("layout"),
    clock: names.has("clock"),
    sender: names.has("sender"),
  }

  prove every sent: Inferred {
    if parts.is_marks(self, sent) { marks == sent }
  } by {
    format.names_read_back(sent)
  }

  is_exact = field.name == marks_field and marks.is_any() and field.value == marks.names().bytes
  if is_exact { marks } else { none }
}

// Gathers the marks that earlier relays set in any of the elements.
pub fn marks_in(elements: [Element]) -> Inferred {
  claim result == parts.marks_in(elements)

  all = elements.filter_map(element => element.marks())
  Inferred {
    priority: all.any(marks => marks.priority),
    time: all.any(marks => marks.time),
    year: all.any(marks => marks.year),
    offset: all.any(marks => marks.offset),
    host: all.any(marks => marks.host),
    layout: all.any(marks => marks.layout),
    clock: all.any(marks => marks.clock),
    sender: all.any(marks => marks.sender),
  }
}

fn add_name(edit out: Text, name: Str, is_set: Bool) {
  claim if is_printable(old out) and is_printable(name) { is_printable(out) }

  if not is_set { return }
  if not out.is_empty() { out.push(',') }
  out.add(name)
}

// Its names and its text point into the bytes that it was read from. A host that the collector gave
// points into the collector's name.
pub data Message {
  style: Style,
  facility: Facility,
  severity: Severity,
  // This is none only if an RFC 5424 sender said that it has no time.
  time: Stamp?,
  // Each of these four is empty if the message has none.
  host: Str = "",
  program: Str = "",
  process_id: Str = "",
  message_id: Str = "",
  elements: List<Element> = [],
  // Whether a byte order mark came before the text, which declares it to be UTF-8.
  has_bom: Bool = false,
  // The free text as it was sent, which may have line breaks and may not be UTF-8.
  text: [u8] = [],
  inferred: Inferred = Inferred {},
}
  where is_word(host, max_host)
    and is_word(program, max_program)
    and is_word(process_id, max_process_id)
    and is_word(message_id, max_message_id)

pub const bom = "\u{feff}"

// Starts a message that has no other parts yet.
pub fn Message.new(style: Style, priority: Priority, time: Stamp?) -> Message {
  Message { style, facility: priority / 8, severity: priority % 8, time }
}

// Sets the elements and the marks. If an earlier relay's marks were left among the elements, they
// could be dropped, and its guesses would pass for facts.
pub fn Message.with_elements(take self, take sent: List<Element>) -> Message {
  inferred = marks_in(sent)
  var elements = sent
  elements.retain(element => element.marks() is none)
  Message { ..self, elements, inferred }
}

pub fn Message.with_text(take self, text: [u8]) -> Message {
  rest = text.strip_prefix(bom)
  Message { ..self, has_bom: rest is not none, text: rest else text }
}

// Makes the collector's name the host of a message that has none and isn't RFC 5424. A name that
// RFC 5424 can't carry counts as none, since it could split the line or forge its header.
pub fn Message.with_sender(take self, name: [u8]) -> Message {
  if name.is_empty() or @style is :rfc5424 or not @host.is_empty() { return self }

  host = name.utf8() else return self
  if not is_word(host, max_host) { return self }
  Message { ..self, host, inferred: Inferred { ..@inferred, sender: true } }
}
