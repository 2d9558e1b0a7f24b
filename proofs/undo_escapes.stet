// Shows that undoing the escapes gives back the bytes that were escaped. That checks the spelling
// in format.stet from a reader's side, since the code is only as right as that.

part of format

// Escaping loses nothing. A sender's own "#" is left out, since its "#012" reads as a line feed.
pub proof fn escapes_read_back(bytes: [u8], place: Place) {
  require every byte in bytes { byte != '#' }
  decreases bytes.size
  claim unescaped(escaped(bytes, place), place) == bytes

  if bytes.size > 0 {
    rest = bytes[first_size(bytes)..]
    first_reads_back(bytes, place, escaped(rest, place))
    escapes_read_back(rest, place)
  }
}

proof fn first_reads_back(bytes: [u8], place: Place, rest: [u8]) {
  require bytes.size > 0, bytes[0] != '#'
  claim unescaped(first_escaped(bytes, place) + rest, place)
    == bytes[..first_size(bytes)] + unescaped(rest, place)
}

spec fn unescaped(line: [u8], place: Place) -> [u8] {
  decreases line.size

  if line.size == 0 { return [] }
  (bytes, size) = first_unescaped(line, place)
  bytes + unescaped(line[size..], place)
}

// Returns what the first character or escape stands for, and its size in the line.
spec fn first_unescaped(line: [u8], place: Place) -> ([u8], Int) {
  require line.size > 0
  claim 1 <= result.1 <= line.size

  size = min(utf8_width(line[0]), line.size)
  match line {
    ['#', 'u', _, _, _, _, ..] => (utf8_of(value_of_digits(line[2..6], 16)), 6)
    ['#', _, _, _, ..] => ([u8.wrap(value_of_digits(line[1..4], 8))], 4)
    ['\\', byte, ..] if place is :value => ([byte], 2)
    else => (line[..size], size)
  }
}
