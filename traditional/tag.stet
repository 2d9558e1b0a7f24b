// Reads the tag, which is RFC 3164's word for the program and its process ID.

part of traditional

// A process ID may have any of these.
const tag_bytes = ascii_set_where(c => '!' <= c <= '~' and c is not ':' | '[' | ']')

// A word with one of these is likelier to be the start of JSON.
const program_bytes = tag_bytes.without(`{"`)

// `text` is all that follows the tag.
data Tag { program: Str, process_id: Str, text: [u8] }
  where message.is_word(program, message.max_program)
    and message.is_word(process_id, message.max_process_id)

// Stands for a missing tag, so that all of the bytes are text.
fn no_tag(text: [u8]) -> Tag { Tag { program: "", process_id: "", text } }

// Reads "su: " or "su[77]: ". A tag that's too long for RFC 5424 stays in the text, where it's
// whole.
fn read_tag(bytes: [u8]) -> Tag? {
  claim if result is some(tag) {
    said.is_program(tag.program) and parts.after_tag(bytes, tag.program, tag.process_id) == tag.text
  }

  program = bytes.span(program_bytes)
  if not 1 <= program.size <= message.max_program or program is ['-'] { return none }

  rest = bytes[program.size..]
  if rest.strip_prefix(":") is some(text) {
    // Without the space, this could be a URL or an IPv6 address.
    if not at_word_end(text) { return none }
    return Tag { program: program.as_str(), process_id: "", text: after_space(text) }
  }

  inside = try rest.strip_prefix("[")
  process_id = inside.span(tag_bytes)
  if process_id.size > message.max_process_id { return none }
  text = try inside[process_id.size..].strip_prefix("]:")
  Tag {
    program: program.as_str(),
    process_id: message.empty_if_dash(process_id.as_str()),
    text: after_space(text),
  }
}

fn after_space(bytes: [u8]) -> [u8] { bytes.strip_prefix(" ") else bytes }
