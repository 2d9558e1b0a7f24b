// How a message is spelled as a line, from RFC 5424 and README.md, for claims to judge the code by.
// It calls none of the code that writes lines, and none of it is built.

// Where some bytes are written: in the free text, or between a field's quotes.
pub type Place = text | value

// Spells every character in turn, and each byte that isn't part of one.
pub spec fn escaped(bytes: [u8], place: Place) -> [u8] {
  decreases bytes.size

  if bytes.size == 0 { return [] }
  first_escaped(bytes, place) + escaped(bytes[first_size(bytes)..], place)
}

pub spec fn first_size(bytes: [u8]) -> Int {
  require bytes.size > 0
  claim 1 <= result <= bytes.size

  if utf8_whole(bytes, 0) { utf8_width(bytes[0]) } else { 1 }
}

pub spec fn first_escaped(bytes: [u8], place: Place) -> [u8] {
  require bytes.size > 0

  lead = bytes[0]
  if lead < 0x20 or lead == 0x7f or not utf8_whole(bytes, 0) {
    return ['#', digit(lead / 64), digit(lead / 8 % 8), digit(lead % 8)]
  }

  match bytes {
    ['"' | '\\' | ']', ..] if place is :value => ['\\', lead]
    [0xc2, code, ..] if code < 0xa0 => ['#', 'u', '0', '0', digit(code / 16), digit(code % 16)]
    [0xe2, 0x80, 0xa8, ..] => "#u2028"
    [0xe2, 0x80, 0xa9, ..] => "#u2029"
    else => bytes[..first_size(bytes)]
  }
}

spec fn digit(value: u8) -> u8 {
  require value < 16

  if value < 10 { '0' + value } else { 'a' + (value - 10) }
}
