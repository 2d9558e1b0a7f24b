fn parsed(text: Str) -> Message { parse(13, text, 60) else panic("it wasn't recognized") }

fn fields_of(found: Message) -> List<Text> {
  found.elements.flat_map(
    group => group.fields.map(field => "{group.id}.{field.name}={field.value.utf8_lossy()}")
  )
}

test "the header is separated from the text" {
  found =
    parsed("1 2003-10-11T22:14:15.003Z mymachine.example.com su 77 ID47 - \u{feff}'su root' failed")
  expect found.time == stamp.read_rfc3339("2003-10-11T22:14:15.003Z", 0)?.0
  expect found.host == "mymachine.example.com" and found.program == "su"
  expect found.process_id == "77" and found.message_id == "ID47"
  expect found.has_bom and found.text == "'su root' failed".bytes
  expect found.inferred == Inferred {}
}

test "a dash means that there's none, which isn't a guess" {
  expect parsed("1 - - - - - -") == Message.new(:rfc5424, 13, none)
}

test "structured fields are separated and unescaped" {
  found = parsed(`1 - h p - - [a@1 x="1" x="q\"b\\s\]" e=""][b][c path="C:\new]"] [d] text`)
  expect found.elements.map(group => group.id) == ["a@1", "b", "c"]
  expect fields_of(found) == ["a@1.x=1", `a@1.x=q"b\s]`, "a@1.e=", `c.path=C:\new]`]
  expect found.text == "[d] text".bytes and not found.inferred.layout
}

test "malformed structured data is kept as text, and marked" {
  tail = each(
    "",
    "no data",
    "-x",
    "[",
    "[]",
    "[a x=1]",
    `[a x="1"`,
    `[a x="1\"]`,
    `[a x="1" ]`,
    "[a]text",
    `[a][b x="\`,
    "[a23456789012345678901234567890123]",
  )
  found = parsed("1 - h p 1 m {tail}")
  expect found.message_id == "m" and found.elements.is_empty()
  expect found.text == tail.bytes and found.inferred.layout
}

test "the text begins at a name that's too long" {
  longest = "p".repeat(48)
  expect parsed("1 - h {longest} - - - hi").program == longest

  found = parsed("1 - h {longest}p - - - hi")
  expect found.host == "h" and found.program == ""
  expect found.text == "{longest}p - - - hi".bytes and found.inferred.layout
}

fn header_of(found: Message) -> List<Text> {
  [found.host, found.program, found.process_id, found.message_id]
}

// The sizes in these tests are from section 6 of RFC 5424, and not from the code's constants.
test "each part of the header may be as long as RFC 5424 allows, and no longer" {
  (place, max_size) = each((0, 255), (1, 48), (2, 128), (3, 32))
  var words: List<Text> = ["h", "p", "1", "m"]
  words[place] = "x".repeat(max_size)
  longest = parsed("1 - {words.join(" ")} - hi")
  expect header_of(longest) == words
  expect longest.text == "hi".bytes and longest.inferred == Inferred {}

  words[place].push('x')
  too_long = parsed("1 - {words.join(" ")} - hi")
  expect header_of(too_long)[..place] == words[..place]
  expect header_of(too_long)[place..].all(word => word.is_empty())
  expect too_long.text == "{words[place..].join(" ")} - hi".bytes
  expect too_long.inferred == Inferred { layout: true }
}

test "an element's or a field's name may have 32 bytes, and no more" {
  longest = "n".repeat(32)
  found = parsed("1 - h p - - [{longest} {longest}=\"v\"] hi")
  expect fields_of(found) == ["{longest}.{longest}=v"]
  expect found.text == "hi".bytes and found.inferred == Inferred {}

  tail = each("[{longest}n k=\"v\"] hi", "[a {longest}n=\"v\"] hi")
  too_long = parsed("1 - h p - - {tail}")
  expect too_long.elements.is_empty() and too_long.text == tail.bytes
  expect too_long.inferred == Inferred { layout: true }
}

test "a name can't be empty" {
  (start, tail) = each(("1 - h ", " 1 m - hi"), ("1 - h p 1 m ", `[a ="v"] hi`))
  found = parsed("{start}{tail}")
  expect found.text == tail.bytes and found.inferred == Inferred { layout: true }
}

test "a name can't hold a line break" {
  found = parsed("1 - a\nb p - - - hi")
  expect found.host == "" and found.text == "a\nb p - - - hi".bytes and found.inferred.layout
}

test "a name may have just the bytes that RFC 5424 allows" {
  byte = u8(each(0..256))
  in_host = parse(13, concat(["1 - a", [byte], "b p - - - hi"]), 60)?.host.size == 3
  expect in_host == (33 <= byte <= 126)

  in_name = parse(13, concat(["1 - h p - - [e a", [byte], `b="v"] hi`]), 60)?.elements.size == 1
  expect in_name == (33 <= byte <= 126 and not `=]"`.bytes.has(byte))
}

test "other text isn't taken for this style" {
  expect parse(13, each("", "1", "1 apple fell", "2 - - - - - -", "1 2003-10-11 h p - - -"), 60)
    is none
}

test "an earlier relay's marks are read as marks" {
  found = parsed(`1 - - - - - [inferred@32473 parts="year,offset"][a]`)
  expect found.inferred == Inferred { year: true, offset: true }
  expect found.elements.map(group => group.id) == ["a"]
}

test "an element that only looks like the marks is kept as it is" {
  fields = each("", ` parts=""`, ` parts="year,moon"`, ` part="year"`, ` parts="year" more="1"`)
  found = parsed("1 - - - - - [inferred@32473{fields}]")
  expect found.inferred == Inferred {} and found.elements.size == 1
}
