// Messages that arrive as RFC 5424.

import ../mixlog
import ./drawn { Glyphs, Fields, plain, Name, name_of }
import ./helpers { now, relayed, expect_line }

test "the examples in RFC 5424 pass through unchanged" {
  start = "<165>1 2003-10-11T22:14:15.003Z mymachine.example.com evntslog - ID47"
  element = `[exampleSDID@32473 iut="3" eventSource="Application" eventID="1011"]`
  packet = each(
    "<34>1 2003-10-11T22:14:15.003Z mymachine.example.com su - ID47 - \u{feff}'su root' failed",
    "<165>1 2003-08-24T05:14:15.000003-07:00 192.0.2.1 myproc 8710 - - %% It's time",
    "{start} {element} \u{feff}An application event log entry...",
    "{start} {element}[examplePriority@32473 class=\"high\"]",
  )

  expect relayed(packet, packet.size) == (packet, :nothing)
}

test "a message with the longest of every name passes through unchanged" {
  names = [255, 48, 128, 32].map(size => "x".repeat(size)).join(" ")
  header = "<191>1 2003-08-24T05:14:15.000003-07:00 {names}"
  packet = "{header} [{"e".repeat(32)} {"f".repeat(32)}=\"v\"] hi"
  expect relayed(packet, packet.size) == (packet, :nothing)
  expect relayed(packet, 508) == ("{header} -", :fields)
  expect relayed(packet, 507) fails :no_room(508)
}

// The proofs would let the reader give up, and keep everything as text. This test doesn't.
test "a well-formed modern message is taken apart in full" (
  names: [Name; 4],
  fields: Fields,
  text: Glyphs,
) {
  words = names.map(pieces => name_of(pieces))
  sent_words = words.map(word => if word.is_empty() { "-" } else { word }).join(" ")
  sent_fields = fields.map(value => " k=\"{value.map(glyph => glyph.sent_in_value).join("")}\"")
  packet = "<14>1 - {sent_words} [e{sent_fields.join("")}] {plain(text)}"

  found = mixlog.parse(packet, now, 0)
  expect words == [found.host, found.program, found.process_id, found.message_id]
  expect found.elements.size == 1
  expect found.elements[0].fields.map(field => field.value.utf8_lossy())
    == fields.map(value => plain(value))
  expect found.text == plain(text).bytes and not found.inferred.layout
}

test "a header that's a word short takes the start of its data for the message ID" {
  expect_line(
    `<30>1 - h su 7 [a user="root"] hi`,
    `<30>1 - h su 7 [a [inferred@32473 parts="layout"] user="root"] hi`,
  )
}
