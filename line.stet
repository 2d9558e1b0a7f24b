// Writes a message as one line of RFC 5424, within a size limit.

import ./escape
import ./format
import ./marks { marks_field, marks_id }
import ./message { Message, Element, Field }
import ./rules { can_cut, is_one_line, is_printable }

// What a line left out in order to fit. `fields` means all of the free text, and some fields too.
pub type Loss = nothing | text | fields

pub data Line { text: Text, loss: Loss }

// The header and the marks alone take `needed` bytes.
pub data NoRoom { needed: Size }

// No text can be this long, so every field fits within it.
const no_limit = Int.max_value()

// Shortens the free text first, and drops fields only if the line is too long without it.
pub fn within(entry: Message, limit: Size) -> Line fails NoRoom {
  spec whole = format.whole(entry)
  spec without_text = format.without_text(entry)
  claim fails == (limit < format.with_data(entry, []).size)
  claim if fails NoRoom(problem) { problem.needed == format.with_data(entry, []).size }
  claim if succeeds { result.text.size <= limit and is_one_line(result.text) }
  claim if succeeds { format.head(entry).is_prefix_of(result.text) }

  // Nothing goes unless it has to, and the text goes first.
  claim if succeeds { (result.loss is :nothing) == (whole.size <= limit) }
  claim if succeeds { (result.loss is :fields) == (without_text.size > limit) }
  claim if succeeds and result.loss is :nothing { result.text.bytes == whole }
  claim if succeeds and result.loss is :text {
    (result.text.bytes == without_text or result.text.size > format.before_text(entry).size)
      and result.text.bytes.is_prefix_of(whole)
      and can_cut(whole, result.text.size)
      and every end in max(result.text.size, format.before_text(entry).size) + 1..=limit {
        not can_cut(whole, end)
      }
  }

  claim if succeeds and result.loss is :fields { keeps_first_fields(result.text, entry, limit) }

  var draft = whole_line(entry)
  if draft.text.size <= limit { return Line { text: draft.text, loss: :nothing } }

  if draft.data_end <= limit {
    kept = escape.shorten(draft.text, limit).size
    end = if kept > draft.text_start { kept } else { draft.data_end }
    var text = take draft.text
    text.truncate(end)
    return Line { text, loss: :text }
  }

  text = header_and_data(entry, limit)
  if text.size > limit { fail NoRoom { needed: text.size } }
  Line { text, loss: :fields }
}

// Whether the line has no text, and has whole fields in order, up to the first that wouldn't fit.
spec fn keeps_first_fields(line: [u8], entry: Message, limit: Int) -> Bool {
  any count, element in entry.elements {
    any pieces in 0..=element.fields.size {
      line == format.with_first(entry, count, pieces)
        and format.with_first(entry, count, pieces + 1).size > limit
    }
  }
}

// Between the structured data and the free text there's a space, and perhaps a byte order mark.
data WholeLine { text: Text, data_end: Size, text_start: Size }

fn whole_line(entry: Message) -> WholeLine {
  claim is_one_line(result.text)
  claim result.data_end <= result.text_start <= result.text.size
  claim result.text.bytes == format.whole(entry)
  claim result.data_end == format.without_text(entry).size
  claim if not entry.text.is_empty() { result.text_start == format.before_text(entry).size }
  claim can_cut(result.text, result.data_end)

  var text = header_and_data(entry, no_limit)
  data_end = text.size
  if entry.text.is_empty() { return WholeLine { text, data_end, text_start: data_end } }

  text.push(' ')
  if entry.has_bom { text.add(message.bom) }
  text_start = text.size
  escape.add_text(edit text, entry.text)
  WholeLine { text, data_end, text_start }
}

// Returns the header and the marks whatever their size, and then the fields that fit.
fn header_and_data(entry: Message, limit: Int) -> Text {
  spec least = format.with_data(entry, []).size
  claim is_one_line(result)
  claim format.head(entry).is_prefix_of(result)
  claim least <= result.size <= max(least, limit)
  claim if limit == no_limit { result.bytes == format.without_text(entry) }
  claim result.bytes == format.without_text(entry) or keeps_first_fields(result, entry, limit)

  var out = head_of(entry)
  head_size = out.size
  for count, element in entry.elements {
    invariant out.bytes == format.head(entry) + format.elements(entry.elements[..count])

    if not add_element(edit out, element, limit) { break }
  }

  if out.size == head_size and not entry.inferred.is_any() { out.push('-') }
  out
}

// Returns the header and the marks, which no line is without.
fn head_of(entry: Message) -> Text {
  claim is_printable(result)
  claim result.bytes == format.head(entry)

  var out = "<{entry.facility * 8 + entry.severity}>1 "
  if entry.time is some(stamp) { stamp.add_to(edit out) } else { out.push('-') }
  add_word(edit out, entry.host)
  add_word(edit out, entry.program)
  add_word(edit out, entry.process_id)
  add_word(edit out, entry.message_id)
  out.push(' ')
  if entry.inferred.is_any() {
    out.add("[{marks_id} {marks_field}=\"{entry.inferred.names()}\"]")
  }

  out
}

fn add_word(edit out: Text, word: Str) {
  claim if is_printable(old out) and is_printable(word) { is_printable(out) }
  claim out.bytes == (old out).bytes + format.word(word)

  out.push(' ')
  out.add(if word.is_empty() { "-" } else { word })
}

// Appends the element up to the first field that doesn't fit, and returns whether that's all of it.
// A value is never shortened, since it would pass for a true one.
fn add_element(edit out: Text, element: Element, limit: Int) -> Bool {
  claim out.size <= max(old out.size, limit)
  claim if is_one_line(old out) { is_one_line(out) }
  claim (old out).bytes.is_prefix_of(out)
  claim if result {
    out.bytes == (old out).bytes + format.element(element.id, element.fields)
  }

  claim if limit == no_limit { result }
  claim result or any pieces in 0..=element.fields.size {
    out.bytes == (old out).bytes + format.start_of(element, pieces)
      and old out.size + format.start_of(element, pieces + 1).size > limit
  }

  if out.size + "[]".size + element.id.size > limit { return false }

  out.add("[{element.id}")
  for count, field in element.fields {
    invariant out.bytes
      == (old out).bytes + "[" + element.id + format.fields(element.fields[..count])

    before = out.size
    add_field(edit out, field)
    if out.size + "]".size > limit {
      prove old out.size + format.start_of(element, count + 2).size > limit
      out.truncate(before)
      out.push(']')
      return false
    }
  }

  out.push(']')
  true
}

fn add_field(edit out: Text, field: Field) {
  claim if is_one_line(old out) { is_one_line(out) }
  claim out.bytes == (old out).bytes + format.field(field)

  out.add(" {field.name}=\"")
  escape.add_value(edit out, field.value)
  out.push('"')
}
