// What a line may hold, for claims to judge the code by. None of this is built.

// Whether the UTF-8 has no control character, and no line or paragraph separator.
pub spec fn is_one_line(line: [u8]) -> Bool {
  every at in 0..line.size { not breaks_at(line, at) }
}

spec fn breaks_at(line: [u8], at: Int) -> Bool {
  require 0 <= at < line.size

  line[at] < 0x20
    or line[at] == 0x7f
    or (at + 1 < line.size and line[at] == 0xc2 and 0x80 <= line[at + 1] < 0xa0)
    or (at + 2 < line.size
      and line[at] == 0xe2
      and line[at + 1] == 0x80
      and 0xa8 <= line[at + 2] <= 0xa9)
}

pub spec fn is_printable(bytes: [u8]) -> Bool {
  every byte in bytes { ' ' <= byte <= '~' }
}

// Whether RFC 5424 can carry this as a host. A lone dash would say that there's none.
pub spec fn can_be_host(name: [u8]) -> Bool {
  1 <= name.size <= 255 and name != "-" and every byte in name { '!' <= byte <= '~' }
}

// Whether a cut before `end` would leave each character and each escape whole.
pub spec fn can_cut(line: [u8], end: Int) -> Bool {
  line.is_boundary(end) and every start in 0..end { start + escape_length(line, start) <= end }
}

// This is 4 at "#012", 6 at "#u2028", and otherwise 0.
pub spec fn escape_length(line: [u8], at: Int) -> Int {
  if at < 0 or at + 4 > line.size or line[at] != '#' { return 0 }
  if '0' <= line[at + 1] <= '3' and '0' <= line[at + 2] <= '7' and '0' <= line[at + 3] <= '7' {
    return 4
  }

  if at + 6 > line.size or line[at + 1] != 'u' { return 0 }
  if is_hex(line[at + 2])
      and is_hex(line[at + 3])
      and is_hex(line[at + 4])
      and is_hex(line[at + 5]) {
    6
  } else {
    0
  }
}

spec fn is_hex(byte: u8) -> Bool { '0' <= byte <= '9' or 'a' <= byte <= 'f' }
