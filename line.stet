// Writes a message as one line of RFC 5424, within a size limit.

import ./escape
import ./message { Message, Element, Field }
import ./rules { is_one_line, is_printable }

// What a line left out in order to fit. `fields` means all of the free text, and some fields too.
pub type Loss = nothing | text | fields

pub data Line { text: Text, loss: Loss }

// The header and the marks alone take `needed` bytes.
pub data NoRoom { needed: Size }

pub fn within(entry: Message, limit: Size) -> Line fails NoRoom {
  claim if succeeds { result.text.size <= limit and is_one_line(result.text) }

  var out = structure(entry, Int.max_value())
  structure_size = out.size
  if structure_size > limit {
    out = structure(entry, limit)
    if out.size > limit { fail NoRoom { needed: out.size } }
    return Line { text: out, loss: :fields }
  }

  if entry.text.is_empty() { return Line { text: out, loss: :nothing } }

  out.push(' ')
  if entry.has_bom { out.add(message.bom) }
  text_start = out.size
  escape.add_text(edit out, entry.text)
  if out.size <= limit { return Line { text: out, loss: :nothing } }

  kept = escape.shorten(out, limit).size
  out.truncate(if kept > text_start { kept } else { structure_size })
  Line { text: out, loss: :text }
}

// Returns the header and the marks whatever their size, and then the fields that fit.
fn structure(entry: Message, limit: Int) -> Text {
  claim is_one_line(result)

  var out = header(entry)
  header_size = out.size
  if entry.inferred != message.Inferred {} {
    out.add("[{message.marks_id} {message.marks_field}=\"{entry.inferred.names()}\"]")
  }

  for element in entry.elements {
    if not add_element(edit out, element, limit) { break }
  }

  if out.size == header_size { out.push('-') }
  out
}

// Returns all that comes before the structured data.
fn header(entry: Message) -> Text {
  claim is_printable(result)

  var out = "<{entry.facility * 8 + entry.severity}>1 "
  if entry.time is some(stamp) { stamp.add_to(edit out) } else { out.push('-') }
  add_word(edit out, entry.host)
  add_word(edit out, entry.program)
  add_word(edit out, entry.process_id)
  add_word(edit out, entry.message_id)
  out.push(' ')
  out
}

fn add_word(edit out: Text, word: Str) {
  claim if is_printable(old out) and is_printable(word) { is_printable(out) }

  out.push(' ')
  out.add(if word.is_empty() { "-" } else { word })
}

// Appends the element up to the first field that doesn't fit, and returns whether that's all of it.
// A value is never shortened, since it would pass for a true one.
fn add_element(edit out: Text, element: Element, limit: Int) -> Bool {
  claim if is_one_line(old out) { is_one_line(out) }

  if out.size + "[]".size + element.id.size > limit { return false }

  out.add("[{element.id}")
  for field in element.fields {
    before = out.size
    add_field(edit out, field)
    if out.size + "]".size > limit {
      out.truncate(before)
      out.push(']')
      return false
    }
  }

  out.push(']')
  true
}

fn add_field(edit out: Text, field: Field) {
  claim if is_one_line(old out) { is_one_line(out) }

  out.add(" {field.name}=\"")
  escape.add_value(edit out, field.value)
  out.push('"')
}
