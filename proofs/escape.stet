// Shows that copying a run of plain bytes at once is the same as spelling each in turn.

part of escape

spec fn is_plain(byte: u8, place: Place) -> Bool {
  ' ' <= byte <= '~' and (place is :text or byte is not '"' | '\\' | ']')
}

proof fn plain_run(bytes: [u8], size: Int, place: Place) {
  require 0 <= size <= bytes.size
  require every at in 0..size { is_plain(bytes[at], place) }
  decreases size
  claim escaped(bytes, place) == bytes[..size] + escaped(bytes[size..], place)

  if size > 0 { plain_run(bytes[1..], size - 1, place) }
}
