// A message's parts, whichever style it came in.

import ./marks { Inferred, marks_in, marks_of }
import ./priority { Facility, Priority, Severity }
import ./stamp { Stamp }

// A message that's `unrecognized` has no header that could be read, so all but its priority is
// text.
pub type Style = rfc5424 | traditional | unrecognized

pub const printable = ascii_set_where(c => '!' <= c <= '~')
pub const max_host = 255
pub const max_program = 48
pub const max_process_id = 128
pub const max_message_id = 32
pub const max_name = 32

// Whether RFC 5424 can carry this as a part of the header. It can't carry a lone dash, since that's
// how it writes a part that's empty.
pub fn is_word(word: Str, max_size: Size) -> Bool {
  word.size <= max_size and word != "-" and word.bytes.all(byte => '!' <= byte <= '~')
}

// A sender writes a dash for a part of the header that it doesn't have.
pub fn empty_if_dash(word: Str) -> Str {
  if word == "-" { "" } else { word }
}

// Whether RFC 5424 allows this as the name of an element or a field.
pub fn is_name(name: Str) -> Bool {
  1 <= name.size <= max_name and name.bytes.all(byte => is_in_name(byte))
}

pub fn is_in_name(byte: u8) -> Bool { '!' <= byte <= '~' and byte is not '=' | ']' | '"' }

// The value has had its backslash escapes undone, and may not be UTF-8.
pub data Field { name: Str, value: List<u8> } where is_name(name)

// A group of structured fields, such as [origin ip="192.0.2.1"].
pub data Element { id: Str, fields: List<Field> } where is_name(id)

// Its names and its text point into the bytes that it was read from. A host that the collector gave
// points into the collector's name.
pub data Message {
  style: Style,
  facility: Facility,
  severity: Severity,
  // This is none only if an RFC 5424 sender said that it has no time.
  time: Stamp?,
  // Each of these four is empty if the message has none.
  host: Str = "",
  program: Str = "",
  process_id: Str = "",
  message_id: Str = "",
  elements: List<Element> = [],
  // Whether a byte order mark came before the text, which declares it to be UTF-8.
  has_bom: Bool = false,
  // The free text as it was sent, which may have line breaks and may not be UTF-8.
  text: [u8] = [],
  inferred: Inferred = Inferred {},
}
  where is_word(host, max_host)
    and is_word(program, max_program)
    and is_word(process_id, max_process_id)
    and is_word(message_id, max_message_id)

pub const bom = "\u{feff}"

// Starts a message that has no other parts yet.
pub fn Message.new(style: Style, priority: Priority, time: Stamp?) -> Message {
  Message { style, facility: priority / 8, severity: priority % 8, time }
}

// Sets the elements and the marks. If an earlier relay's marks were left among the elements, they
// could be dropped, and its guesses would pass for facts.
pub fn Message.with_elements(take self, take sent: List<Element>) -> Message {
  // This replaces the marks, so any others have to be set afterward.
  proved require @inferred == Inferred {}

  inferred = marks_in(sent)
  var elements = sent
  elements.retain(element => marks_of(element) is none)
  Message { ..self, elements, inferred }
}

pub fn Message.with_text(take self, text: [u8]) -> Message {
  rest = text.strip_prefix(bom)
  Message { ..self, has_bom: rest is not none, text: rest else text }
}

// Makes the collector's name the host of a message that has none and isn't RFC 5424. A name that
// RFC 5424 can't carry counts as none, since it could split the line or forge its header.
pub fn Message.with_sender(take self, name: [u8]) -> Message {
  if name.is_empty() or @style is :rfc5424 or not @host.is_empty() { return self }

  host = name.utf8() else return self
  if not is_word(host, max_host) { return self }
  Message { ..self, host, inferred: Inferred { ..@inferred, sender: true } }
}
