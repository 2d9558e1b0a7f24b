test "a lone colon is a separator only between a host and a program" {
  expect parts_of(" h{each(" : ", "   :  ")}su[7]: hi") == "h|su|7|hi"

  text = each(":", ": link up", ":su: hi", ": : su: hi", ":: su: hi")
  expect parts_of(" h {text}") == "h?|||{text}"
  expect parts_of(" : su: hi") == "|||: su: hi"
  expect parts_of(" - : su: hi") == "|||- : su: hi"
}

test "a word that's nearly an address is a host only before the time" {
  word = each(
    "fe80::g",
    "fe80::1%",
    "fe80::1%a%b",
    "fe80::1%a:b",
    "a%b:c",
    "a-b:c",
    "web1:514",
    "a@fe80::1",
    "fe80::1%eth0/1",
  )
  expect parts_of(" {word} su: hi") == "|||{word} su: hi"
  expect lead_of("{word}: ") == word
}

test "after a host and a time, only a program is looked for" {
  text = each("gate su: hi", "- su: hi", ": su: hi", "")
  found = parse_timed(13, "core1: Oct 11 22:14:15 {text}", today) else panic("it wasn't recognized")
  expect found.host == "core1" and found.inferred.host
  expect found.program == "" and found.text == text.bytes
}
