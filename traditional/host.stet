// Says which word is the host, if any is. Before the time, a host ends with a colon. After it,
// nothing sets a host apart from the first word of the text, so the rules there are stricter.

part of traditional

// These spell a domain name, an IPv4 address, or the scope after an IPv6 address.
const name_bytes = ascii_set_where(c => c.is_letter() or c.is_digit() or ".-_".has(c))

// These are for the likes of "src@web1", "sw1/2" and "(none)".
const unusual_bytes = ascii_set("@/()")

// An IPv6 address needs a colon, and a "%" before its scope.
const host_bytes = ascii_set_where(c => name_bytes.has(c) or unusual_bytes.has(c) or ":%".has(c))

// The word is a run of `host_bytes`, on either side of the time. Of those that end with a colon,
// only an IPv6 address such as "2001:db8::" is a host.
fn has_host_shape(word: Str) -> Bool {
  1 <= word.size <= message.max_host and (not word.ends_with(":") or word.ends_with("::"))
}

// Reads "core1: " before the time, or a lone colon, which gives an empty host.
fn read_early_host(bytes: [u8], arrival: Arrival) -> (Str, [u8])? {
  claim (result is none) == (said.early_host(bytes, arrival.time) is none)
  claim if result is some((host, rest)) {
    said.early_host(bytes, arrival.time) == (host.bytes, rest)
      and message.is_word(host, message.max_host)
  }

  end = try bytes.find(' ')
  word = try bytes[..end].strip_suffix(":")
  rest = skip_spaces(bytes[end..])
  if word.is_empty() { return ("", rest) }

  proof only_rfc3339_fits(read_flag(bytes).1, read_flag(word).1, arrival.time)
  host = word.span(host_bytes).as_str()
  if host.size < word.size or not has_host_shape(host) or host == "-" { return none }

  // A number, a program such as "%SYS-5-RELOAD" and an RFC 3339 time are all spelled like hosts.
  if word.all(byte => byte.is_digit()) or word.starts_with("%") { return none }
  if stamp.read_rfc3339(read_flag(word).1, arrival.offset) is not none { return none }
  (host, rest)
}

// Reads what follows the time. Returns the message's host, which is `early_host` if one came before
// the time, and its tag. The host or the program is empty if there's none. It's inline for speed.
inline fn read_host_and_tag(bytes: [u8], early_host: Str) -> (Str, Tag) {
  spec host = result.0
  spec program = result.1.program
  claim if early_host.size > 0 {
    host == early_host
  } else {
    message.is_word(host, message.max_host)
  }

  claim early_host.size > 0 or host.size == 0 or said.is_late_host(host, program.size > 0)
  claim program.size == 0 or said.is_program(program)

  // Nothing is lost or made up.
  claim {
    at_tag = if early_host.size > 0 {
      bytes.trim_start_chars(" ")
    } else {
      parts.after_host(bytes, host, program.size > 0)
    }

    at_tag is some(rest) and parts.after_tag(rest, program, result.1.process_id) == result.1.text
  }

  // A message goes straight to its tag if it's from the local machine, or has given its host.
  start = skip_spaces(bytes)
  if read_tag(start) is some(tag) { return (early_host, tag) }

  if early_host.is_empty() and read_late_host(start) is some((word, rest)) {
    if read_tag(skip_separator(word, rest)) is some(tag) {
      return (message.empty_if_dash(word), tag)
    }

    if not needs_program(word) { return (word, no_tag(rest)) }
  }

  (early_host, no_tag(start))
}

// Reads the word after the time, if it's spelled as a host may be there. That includes a dash.
fn read_late_host(bytes: [u8]) -> (Str, [u8])? {
  word = bytes.span(host_bytes)
  rest = bytes[word.size..]
  if not has_host_shape(word.as_str()) or not at_word_end(rest) { return none }

  // Any other word with a colon is likelier to be a program and its text, as in "sshd:Failed".
  if word.has(':') and not is_address(word) { return none }
  (word.as_str(), skip_spaces(rest))
}

const address_bytes = ascii_set("0123456789abcdefABCDEF.:")

// Whether the word looks like an IPv6 or a MAC address, with or without a scope such as "%eth0".
fn is_address(word: [u8]) -> Bool {
  claim result == said.is_address(word)

  rest = word[word.skip(0, address_bytes)..]
  scope = rest.strip_prefix("%") else return rest.is_empty()
  not scope.is_empty() and scope.skip(0, name_bytes) == scope.size
}

// Some firewalls put a lone colon between the host and the tag. A dash says that there's no host,
// so a colon after one is text.
fn skip_separator(word: Str, after_word: [u8]) -> [u8] {
  if word != "-" and after_word.strip_prefix(": ") is some(rest) {
    skip_spaces(rest)
  } else {
    after_word
  }
}

// With no program after it, a dash or a word such as "/var" is likelier to begin the text.
fn needs_program(word: Str) -> Bool { word == "-" or word.find_in(unusual_bytes) is not none }
