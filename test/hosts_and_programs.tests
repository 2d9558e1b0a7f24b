// Which words of a traditional message are its host and its program, and which stay text.

import ../marks { Inferred }
import ../message { Message }
import ../mixlog
import ./drawn { Glyphs, plain, Name, name_of, Gear }
import ./helpers { now, relayed, expect_line }

// The proofs would let the reader give up, and keep everything as text. This test doesn't.
test "a well-formed traditional message is taken apart in full" (names: [Name; 3], text: Glyphs) {
  (host, program, id) = (name_of(names[0]), "p" + name_of(names[1]), name_of(names[2]))
  tag = if id.is_empty() { "{program}:" } else { "{program}[{id}]:" }
  packet = "<14>Oct 11 22:14:15 {host} {tag} {plain(text)}"

  found = mixlog.parse(packet, now, 0)
  expect found.host == host and found.program == program and found.process_id == id
  expect found.text == plain(text).bytes and not found.inferred.host
}

test "a dash that begins the text isn't taken for a name, and lost" {
  (sent, start) = ("<14>2003-10-11T22:14:15Z", "<14>1 2003-10-11T22:14:15Z")
  expect relayed("{sent} - 5 degrees").0 == "{start} - - - - - - 5 degrees"
  expect relayed("{sent} reading -: no data").0
    == start + ` reading - - - [inferred@32473 parts="host"] -: no data`
}

test "after the time, a word with a colon is a host only if it looks like an address" {
  expect_line(
    "<30>Jan  5 23:59:01 sshd:Failed password: root",
    `<30>1 2027-01-05T23:59:01+01:00 - - - - [inferred@32473 parts="year,offset"] sshd:Failed password: root`,
  )

  host = each("fe80::1%eth0", "00:1A:2b:33:44:55")
  expect_line(
    "<30>Jan  5 23:59:01 {host} su: hi",
    "<30>1 2027-01-05T23:59:01+01:00 {host} su - - [inferred@32473 parts=\"year,offset\"] hi",
  )
}

test "a program with no space after its colon stays text, and so does all that follows" (
  names: [Name; 2],
  text: Glyphs,
) {
  for rest in ["", " su: ", " : su[1]: "] {
    sent = "p{name_of(names[0])}:w{name_of(names[1])}{rest} {plain(text)}"
    found = mixlog.parse("<14>Oct 11 22:14:15 {sent}", now, 0)
    expect found.host == "" and found.program == "" and found.text == sent.bytes
  }
}

type AddressGroups = List<u16> where it.size <= 4

test "an address is a host, in either case and with any scope" (
  groups: [AddressGroups; 2],
  scope: Name,
) {
  halves = groups.map(half => half.map(group => Int(group).hex(1)).join(":"))
  ending = if scope.is_empty() { "" } else { "%{name_of(scope)}" }
  for address in [halves.join("::"), "{halves[0]}::192.0.2.1", "0:{halves.join(":")}:f"] {
    for host in [address + ending, address.upper_ascii() + ending] {
      expect mixlog.parse("<14>Oct 11 22:14:15 {host} su: hi", now, 0).host == host
      expect mixlog.parse("<14>Oct 11 22:14:15 {host} hi", now, 0).host == host
    }
  }
}

test "a host may have an at sign, a slash or parentheses" {
  expect_line(
    "<30>Jan  5 23:59:01 src@web1 sshd[1]: hi",
    `<30>1 2027-01-05T23:59:01+01:00 src@web1 sshd 1 - [inferred@32473 parts="year,offset"] hi`,
  )
  expect_line(
    "<30>Jan  5 23:59:01 (none) kernel: hi",
    `<30>1 2027-01-05T23:59:01+01:00 (none) kernel - - [inferred@32473 parts="year,offset"] hi`,
  )
  expect_line(
    "<189>12: sw1/2: Jan  5 23:59:01 UTC: %SYS-5-RELOAD: now",
    `<189>1 2027-01-05T23:59:01Z sw1/2 %SYS-5-RELOAD - - [inferred@32473 parts="year"][device@32473 counter="12"] now`,
  )
}

test "a word with a slash may still be text or a program" {
  expect_line(
    "<30>Jan  5 23:59:01 /var is full",
    `<30>1 2027-01-05T23:59:01+01:00 - - - - [inferred@32473 parts="year,offset"] /var is full`,
  )
  expect_line(
    "<22>Jan  5 23:59:01 postfix/smtpd: hi",
    `<22>1 2027-01-05T23:59:01+01:00 - postfix/smtpd - - [inferred@32473 parts="year,offset"] hi`,
  )
}

test "text that looks like a host and a program is taken as those" {
  expect_line(
    "<13>Jan  5 23:59:01 /usr/bin/backup error: disk full",
    `<13>1 2027-01-05T23:59:01+01:00 /usr/bin/backup error - - [inferred@32473 parts="year,offset"] disk full`,
  )
}

test "a host with @, / or parentheses is read as any other, but after the time needs a program" (
  names: [Name; 2],
  gear: Gear,
) {
  for sign in ["@", "/", "(", ")"] {
    host = name_of(names[0]) + sign + name_of(names[1])
    timed = Gear { ..gear, host: :nowhere }.opening()
    early = Gear { ..gear, host: :before_time }.opening()
    packets: List<Text> = [
      "{timed} core1 p: hi",
      "{timed} core1 : p[1]: hi",
      "{early} p: hi",
      early,
    ]
    for packet in packets {
      renamed = packet.replace("core1", host)
      expect mixlog.parse(renamed, now, 0) == Message { ..mixlog.parse(packet, now, 0), host }
    }

    for rest in ["", " is full", " : is full", " is:full", ":514 p: hi"] {
      packet = "{timed} {host}{rest}"
      found = mixlog.parse(packet, now, 0)
      expect found.host == "" and found.program == "" and found.text == (host + rest).bytes
    }
  }
}

test "JSON and its like keep their beginning" {
  expect_line(
    `<13>Jan  5 23:59:01 web1 {"level": "warn", "n": 3}`,
    `<13>1 2027-01-05T23:59:01+01:00 web1 - - - [inferred@32473 parts="year,offset,host"] {"level": "warn", "n": 3}`,
  )
  expect_line(
    `<13>Jan  5 23:59:01 {'level': 'warn'}`,
    `<13>1 2027-01-05T23:59:01+01:00 - - - - [inferred@32473 parts="year,offset"] {'level': 'warn'}`,
  )
  expect_line(
    `<13>Jan  5 23:59:01 web1 app: {"level": "warn"}`,
    `<13>1 2027-01-05T23:59:01+01:00 web1 app - - [inferred@32473 parts="year,offset"] {"level": "warn"}`,
  )
}

// Pieces of a JSON string, which could pass for the end of a program or a host.
const key_pieces: [Str] = ["a", " ", ":", ": ", "[1]:", "%", "/"]

type KeyPieceIndex = Int where 0 <= it < key_pieces.size
type Key = List<KeyPieceIndex> where it.size <= 4

test "JSON is whole, whatever header comes before it" (pieces: Key, gear: Gear) {
  key = pieces.map(index => key_pieces[index]).join("")
  values: List<Text> = [
    "\{\"{key}\": 1}",
    "\{\"{key}\":\{\"b\": 1}}",
    "\{ \"{key}\" : 1 }",
    "[\{\"{key}\": 1}]",
    "\"{key}\"",
    "\{'{key}': 1}",
  ]

  timed = gear.opening()
  starts: List<Text> = [
    "",
    "<14>",
    "<14>7: ",
    "{timed} ",
    "{timed} h ",
    "{timed} h : ",
    "{timed} p: ",
  ]
  for start in starts {
    for value in values {
      expect mixlog.parse(start + value, now, 0).text.ends_with(value)
    }
  }
}

test "a message with no time may still have a program, and a counter before it" {
  expect_line(
    "<30>sshd[812]: Failed password",
    `<30>1 2027-01-06T00:00:00Z - sshd 812 - [inferred@32473 parts="time"] Failed password`,
  )
  expect_line(
    "<187>31: %LINK-3-UPDOWN: Gi0/1 up",
    `<187>1 2027-01-06T00:00:00Z - %LINK-3-UPDOWN - - [inferred@32473 parts="time"][device@32473 counter="31"] Gi0/1 up`,
  )
  expect_line(
    "<166>%ASA-5-771002: Jan  5 23:59:01 is the new time",
    `<166>1 2027-01-06T00:00:00Z - %ASA-5-771002 - - [inferred@32473 parts="time"] Jan  5 23:59:01 is the new time`,
  )
}

test "with no time, a program is spelled as it is after one" {
  (program, id) = ("p".repeat(48), "1".repeat(128))
  tag = each("%A:", "%A[1]:hi", "su[-]: hi", "su[]: hi", `su[{"]: hi`, "{program}[{id}]: hi")
  (found, timed) =
    (mixlog.parse("  {tag}", now, 0), mixlog.parse("2027-01-06T00:00:00Z {tag}", now, 0))
  expect not found.program.is_empty()
  expect found == Message { ..timed, inferred: Inferred { priority: true, time: true } }
}

test "any other message with no time is all text" {
  text = each(
    "su: hi",
    "%A:hi",
    "%A hi",
    "su[1] hi",
    "-[1]: hi",
    `%{A}: hi`,
    `7: "su"[1]: hi`,
    "{"p".repeat(49)}[1]: hi",
    "su[{"1".repeat(129)}]: hi",
    "7:%A: hi",
    "7: 8: %A: hi",
    "7: h: %A: hi",
    ": %A: hi",
    "h su[1]: hi",
    "12345678901: %A: hi",
  )
  found = mixlog.parse("<13>{text}", now, 0)
  expect found.style is :unrecognized and found.elements.is_empty() and found.text == text.bytes
}
