// Compares shortening with a plain model, which lists every line that a message may become.

import ./drawn { Glyphs, Fields, plain }
import ./helpers { line_if_any }

type Elements = List<Fields> where it.size <= 3

const header = "<14>1 - h p - - "

// Lists every line that the message may become, from the shortest to the whole.
fn allowed_lines(elements: Elements, text: Glyphs) -> List<Text> {
  var lines: List<Text> = ["{header}-"], so_far: Text = header
  for index, fields in elements {
    so_far.add("[e{index}")
    lines.push("{so_far}]")
    for value in fields {
      so_far.add(" k=\"{value.map(glyph => glyph.in_value).join("")}\"")
      lines.push("{so_far}]")
    }

    so_far.add("]")
  }

  so_far.add(if elements.is_empty() { "- " } else { " " })
  for glyph in text {
    so_far.add(glyph.in_text)
    lines.push(so_far)
  }

  lines
}

fn packet_of(elements: Elements, text: Glyphs) -> Text {
  var packet: Text = header
  for index, fields in elements {
    packet.add("[e{index}")
    for value in fields {
      packet.add(" k=\"{value.map(glyph => glyph.sent_in_value).join("")}\"")
    }

    packet.add("]")
  }

  if elements.is_empty() { packet.add("-") }
  "{packet} {plain(text)}"
}

test "every limit gives the longest allowed line that fits" (elements: Elements, text: Glyphs) {
  packet = packet_of(elements, text)
  lines = allowed_lines(elements, text)
  for limit in header.size..lines[lines.size - 1].size + 2 {
    expect line_if_any(packet, limit) == lines.last_where(line => line.size <= limit)
  }
}
