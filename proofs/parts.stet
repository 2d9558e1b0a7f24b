// Shows that the words before a time, and their separators, are all the bytes before it.

part of parts

pub proof fn lead_is_whole(bytes: [u8], arrival_micros: Int) {
  spec lead = said.lead(bytes, arrival_micros)
  claim after_lead(bytes, lead) == lead.rest

  spec start = bytes.trim_start_chars(" ")
  spec at_host = said.device_number(start).1
  number_is_whole(start)
  host_is_whole(at_host, arrival_micros)

  // The sequence number is spelled as the counter is.
  number_is_whole(said.early_host(at_host, arrival_micros)?.1 else at_host)
}

proof fn number_is_whole(bytes: [u8]) {
  claim after_number(bytes, said.device_number(bytes).0) == said.device_number(bytes).1
}

proof fn host_is_whole(bytes: [u8], arrival_micros: Int) {
  claim match said.early_host(bytes, arrival_micros) {
    some((host, rest)) => after_word(bytes, host) == rest
    none => not bytes.starts_with(": ")
  }
}
