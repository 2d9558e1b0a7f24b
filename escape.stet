// Makes any bytes into one line of UTF-8, and finds where such a line can be cut.
//
// An escape is "#012", with a byte in octal as rsyslog writes it, or "#u2028", with a character in
// hex. Neither needs escaping itself, so a line that passes through again doesn't change.

part proofs/escape

import ./format { escaped, first_escaped, first_size }
import ./rules { can_cut, escape_length, is_one_line }

// Where some bytes are written: in the free text, or between a field's quotes.
pub type Place = text | value

// These stand for themselves. In a value, RFC 5424 has a backslash before three of them.
const plain_in_text = ascii_set_where(c => ' ' <= c <= '~')
const plain_in_value = plain_in_text.without(`"\]`)

// Appends free text.
pub fn add_text(edit out: Text, bytes: [u8]) {
  claim if is_one_line(old out) { is_one_line(out) }
  claim out.bytes == (old out).bytes + escaped(bytes, :text)

  add_escaped(edit out, bytes, :text)
}

// Appends what goes between a structured field's quotes.
pub fn add_value(edit out: Text, bytes: [u8]) {
  claim if is_one_line(old out) { is_one_line(out) }
  claim out.bytes == (old out).bytes + escaped(bytes, :value)

  add_escaped(edit out, bytes, :value)
}

// This and `add_special` are inline, so that `place` is known where it's tested.
inline fn add_escaped(edit out: Text, bytes: [u8], place: Place) {
  claim if is_one_line(old out) { is_one_line(out) }
  claim out.bytes == (old out).bytes + escaped(bytes, place)

  plain = if place is :text { plain_in_text } else { plain_in_value }
  var rest = bytes
  while not rest.is_empty() {
    invariant out.bytes + escaped(rest, place) == (old out).bytes + escaped(bytes, place)

    run = rest.span(plain)
    proof plain_run(rest, run.size, place)
    out.add(run.as_str())
    rest = rest[run.size..]
    if not rest.is_empty() { rest = rest[add_special(edit out, rest, place)..] }
  }
}

// Appends the first character, which isn't plain, or the first byte if that doesn't begin one.
// Returns its size.
inline fn add_special(edit out: Text, bytes: [u8], place: Place) -> Size {
  require not bytes.is_empty()
  proved require not is_plain(bytes[0], place)
  claim if is_one_line(old out) { is_one_line(out) }
  claim result == first_size(bytes)
  claim out.bytes == (old out).bytes + first_escaped(bytes, place)

  byte = bytes[0]
  if place is :value and byte is '"' | '\\' | ']' {
    out.push('\\')
    out.push(byte)
    return 1
  }

  if byte >= 0x80 and bytes.decode_char(0) is some((char, size)) {
    code = Int(char)

    // These are the C1 controls, which include "next line", and the line and paragraph separators.
    if code < 0xa0 or code is 0x2028 | 0x2029 {
      out.add("#u{code.hex(4)}")
    } else {
      out.push_char(char)
    }

    return size
  }

  out.push('#')
  out.push('0' + byte / 64)
  out.push('0' + byte / 8 % 8)
  out.push('0' + byte % 8)
  1
}

const longest_escape = 6

// Returns the longest start of the line that's within `limit` bytes, and splits no character or
// escape. An escape that an earlier relay wrote is kept whole too.
pub fn shorten(line: Str, limit: Size) -> Str {
  claim result.size <= min(limit, line.size) and result == line[..result.size]
  claim can_cut(line, result.size)
  claim every end in result.size + 1..=limit { not can_cut(line, end) }

  kept = line.first_bytes(limit)
  for at in max(kept.size - longest_escape + 1, 0)..kept.size {
    if at + escape_size(line, at) > kept.size { return line[..at] }
  }

  kept
}

// Returns 0 if no escape begins there.
fn escape_size(line: [u8], at: Size) -> Size {
  require at <= line.size
  claim result == escape_length(line, at)

  match line[at..] {
    ['#', '0'..='3', '0'..='7', '0'..='7', ..] => 4
    ['#', 'u', a, b, c, d, ..] if is_hex(a) and is_hex(b) and is_hex(c) and is_hex(d) => 6
    else => 0
  }
}

fn is_hex(byte: u8) -> Bool { byte is '0'..='9' | 'a'..='f' }
