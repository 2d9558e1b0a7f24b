// What a packet says, by the rules in NOTES.md, for claims to judge the readers by. It guesses
// nothing, calls none of the code that reads messages, and none of it is built.

const framing = ascii_set("\r\n\0")

pub spec fn body(packet: [u8]) -> [u8] { packet.trim_end_chars(framing) }

// Returns the priority that the bytes begin with, and what follows it.
pub spec fn priority(bytes: [u8]) -> (Int, [u8])? {
  (digits, rest) = (try bytes.strip_prefix("<")).cut('>')
  value = try number(digits, 191)
  if digits.size <= 3 { (value, try rest) } else { none }
}

spec fn number(digits: [u8], most: Int) -> Int? {
  value = try digits.parse_digits(10)
  if value <= most { value } else { none }
}
