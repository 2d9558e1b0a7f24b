// What a line may hold, for claims to judge the code by. None of this is built.

// Whether the UTF-8 has no control character, and no line or paragraph separator.
pub spec fn is_one_line(line: [u8]) -> Bool {
  every at in 0..line.size { not breaks_at(line, at) }
}

spec fn breaks_at(line: [u8], at: Int) -> Bool {
  require 0 <= at < line.size

  line[at] < 0x20
    or line[at] == 0x7f
    or (at + 1 < line.size and line[at] == 0xc2 and 0x80 <= line[at + 1] < 0xa0)
    or (at + 2 < line.size
      and line[at] == 0xe2
      and line[at + 1] == 0x80
      and 0xa8 <= line[at + 2] <= 0xa9)
}

pub spec fn is_printable(bytes: [u8]) -> Bool {
  every byte in bytes { ' ' <= byte <= '~' }
}
