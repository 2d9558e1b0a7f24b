// The words of a traditional header have one or more spaces between them.

part of traditional

fn skip_spaces(bytes: [u8]) -> [u8] { bytes[bytes.skip(0, " ")..] }

fn next_word(bytes: [u8]) -> ([u8], [u8]) {
  claim result == said.first_word(bytes)

  end = bytes.find_or_end(' ')
  (bytes[..end], skip_spaces(bytes[end..]))
}

fn at_word_end(rest: [u8]) -> Bool { rest.is_empty() or rest[0] == ' ' }
