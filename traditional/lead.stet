// Reads the words that network gear puts before the time.

part of traditional

// The words before the time, as in "124: core1: 000456: *". A word that wasn't sent is
// empty. It all counts only if `rest` begins with a time.
data Lead { counter: [u8], host: Str, sequence: [u8], is_flagged: Bool, rest: [u8] }

fn read_lead(bytes: [u8], arrival: Arrival) -> Lead {
  claim message.is_word(result.host, message.max_host)
  claim said.lead(bytes, arrival.time) == said.Lead {
    counter: result.counter,
    host: result.host,
    sequence: result.sequence,
    is_flagged: result.is_flagged,
    rest: result.rest,
  }

  (counter, after_counter) = read_number(skip_spaces(bytes))
  (host, after_host) = read_early_host(after_counter, arrival) else ("", after_counter)
  (sequence, after_sequence) = read_number(after_host)
  (is_flagged, rest) = read_flag(after_sequence)
  Lead { counter, host, sequence, is_flagged, rest }
}

const max_number_digits = 10

// Reads a counter or a sequence number, such as "124: ". If there's none, the digits are empty.
fn read_number(bytes: [u8]) -> ([u8], [u8]) {
  claim result == said.device_number(bytes)

  size = bytes.skip(0, stamp.digits)
  if 1 <= size <= max_number_digits and bytes[size..].strip_prefix(": ") is some(rest) {
    return (bytes[..size], skip_spaces(rest))
  }

  ([], bytes)
}

// A device flags its time if its clock isn't set or synchronized.
fn read_flag(bytes: [u8]) -> (Bool, [u8]) {
  if bytes is ['*' | '.', ..] { (true, bytes[1..]) } else { (false, bytes) }
}
