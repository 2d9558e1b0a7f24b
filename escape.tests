fn as_text(bytes: [u8]) -> Text {
  var out = ""
  add_text(edit out, bytes)
  out
}

test as_text {
  `plain "text" [C:\new] #012`         => `plain "text" [C:\new] #012`
  "a\r\nb\tc\0\u{b}\u{c}\u{1b}\u{7f}"  => "a#015#012b#011c#000#013#014#033#177"
  "é€😀\u{a0}"                         => "é€😀\u{a0}"
  "\u{80}\u{85}\u{9f}\u{2028}\u{2029}" => "#u0080#u0085#u009f#u2028#u2029"
}

test "each byte that isn't UTF-8 is escaped" {
  expect as_text(['c', 'a', 'f', 0xe9, '!']) == "caf#351!"
  expect as_text([0xe2, 0x82]) == "#342#202"

  // These are a line feed that's too long, and a surrogate.
  expect as_text([0xc0, 0x8a, 0xed, 0xa0, 0x80]) == "#300#212#355#240#200"
}

test "a value has RFC 5424's escapes too" {
  var out = ""
  add_value(edit out, "a\"b\\c]d[\né")
  expect out == `a\"b\\c\]d[#012é`
}

test "escaping twice is the same as once" (bytes: List<u8>) {
  once = as_text(bytes)
  expect as_text(once) == once
}

test shorten {
  "abc", 9      => "abc"
  "abc", 2      => "ab"
  "abc", 0      => ""
  "a😀b", 4     => "a"
  "a😀b", 5     => "a😀"
  "a#012b", 4   => "a"
  "a#012b", 5   => "a#012"
  "a#u2028b", 6 => "a"
  "a#u2028b", 7 => "a#u2028"
  "##012", 3    => "#"
  "bug #98", 6  => "bug #9"
}

type Piece = letter | hash | wide | line_feed | separator | invalid

test "a line is cut after the last whole piece that fits" (pieces: List<Piece>, limit: u8) {
  var bytes = List<u8>(), expected = "", is_full = false
  for piece in pieces {
    (raw, written): (List<u8>, Str) = match piece {
      :letter => (['x'], "x")
      :hash => (['#'], "#")
      :wide => (copy "😀".bytes, "😀")
      :line_feed => (['\n'], "#012")
      :separator => (copy "\u{2028}".bytes, "#u2028")
      :invalid => ([0xff], "#377")
    }

    bytes.extend(raw)
    is_full = is_full or expected.size + written.size > limit
    if not is_full { expected.add(written) }
  }

  expect shorten(as_text(bytes), limit) == expected
}
