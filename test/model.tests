// Compares whole rewrites with a plain model, and tries the rules on jumbled messages.

import ../mixlog
import ./drawn { Glyphs, Fields, plain, Name, name_of, openings, OpeningIndex, Part, jumble }
import ./helpers { now, line_if_any }

type Elements = List<Fields> where it.size <= 3

const header = "<14>1 - h p - - "

// Lists every line that the message may become, from the shortest to the whole.
fn allowed_lines(elements: Elements, text: Glyphs) -> List<Text> {
  var lines: List<Text> = ["{header}-"], so_far: Text = header
  for index, fields in elements {
    so_far.add("[e{index}")
    lines.push("{so_far}]")
    for value in fields {
      so_far.add(" k=\"{value.map(glyph => glyph.in_value).join("")}\"")
      lines.push("{so_far}]")
    }

    so_far.add("]")
  }

  so_far.add(if elements.is_empty() { "- " } else { " " })
  for glyph in text {
    so_far.add(glyph.in_text)
    lines.push(so_far)
  }

  lines
}

fn packet_of(elements: Elements, text: Glyphs) -> Text {
  var packet: Text = header
  for index, fields in elements {
    packet.add("[e{index}")
    for value in fields {
      packet.add(" k=\"{value.map(glyph => glyph.sent_in_value).join("")}\"")
    }

    packet.add("]")
  }

  if elements.is_empty() { packet.add("-") }
  "{packet} {plain(text)}"
}

test "every limit gives the longest allowed line that fits" (elements: Elements, text: Glyphs) {
  packet = packet_of(elements, text)
  lines = allowed_lines(elements, text)
  for limit in header.size..lines[lines.size - 1].size + 2 {
    expect line_if_any(packet, limit) == lines.last_where(line => line.size <= limit)
  }
}

// The proofs would let a reader give up, and keep everything as text. These two tests don't.
test "a well-formed modern message is taken apart in full" (
  names: [Name; 4],
  fields: Fields,
  text: Glyphs,
) {
  words = names.map(pieces => name_of(pieces))
  sent_words = words.map(word => if word.is_empty() { "-" } else { word }).join(" ")
  sent_fields = fields.map(value => " k=\"{value.map(glyph => glyph.sent_in_value).join("")}\"")
  packet = "<14>1 - {sent_words} [e{sent_fields.join("")}] {plain(text)}"

  found = mixlog.parse(packet, now, 0)
  expect words == [found.host, found.program, found.process_id, found.message_id]
  expect found.elements.size == 1
  expect found.elements[0].fields.map(field => field.value.utf8_lossy())
    == fields.map(value => plain(value))
  expect found.text == plain(text).bytes and not found.inferred.layout
}

test "a jumble becomes at most one line, which a second relay leaves as it is" (
  opening: OpeningIndex,
  parts: List<Part>,
  limit: u8,
) {
  line = line_if_any(jumble(openings[opening], parts), limit, offset: 0) else return
  expect line.char_list().all(char => Int(char) is not 0..=0x1f | 0x7f..=0x9f | 0x2028 | 0x2029)
  expect mixlog.parse(line, now, 0).style is :rfc5424
  expect line_if_any(line, limit, arrival: 0, offset: 600) == line
}
