// Helps to prove where a time begins and ends.

part of traditional

// If a time's first word ends with a colon, it's an RFC 3339 time.
proof fn only_rfc3339_fits(bytes: [u8], word: [u8], arrival_micros: Int) {
  require said.first_word(bytes).0.strip_suffix(":") == word
  claim (said.traditional_time(bytes, arrival_micros) is none) == (said.rfc3339(word) is none)

  spec first = said.first_word(bytes).0
  prove said.month_named(first) is none
  prove said.year_in_range(first, arrival_micros) is none
}

// The ending after `count` more words, or none if they aren't all part of the time.
spec fn with_words(start: Ending, count: Int, arrival: Arrival) -> Ending? {
  if count <= 0 { return start }
  (try with_words(start, count - 1, arrival)).with_next_word(arrival)
}
