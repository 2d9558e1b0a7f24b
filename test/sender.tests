// The collector's name for the sender: when it becomes the host, and which names count.

import ../mixlog
import ./drawn { Glyphs, plain, Gear, openings, OpeningIndex, Part, jumble, Cuts }
import ./helpers { now, address, relayed, line_if_any, expect_line, expect_name_fills_only_host }

// A message that has neither a time nor a host.
const hostless_notice = "<166>%ASA-6-302013: Built"

// Messages from which no host is read, though they aren't RFC 5424.
const hostless: [Str] = [
  "<166>2027-01-05T23:59:01Z: %ASA-6-302013: Built",
  "<187>9: *Mar  1 00:00:48.123: %LINK-3-UPDOWN: Gi0/1 up",
  "<189>: 2027 Jan  5 23:59:01 UTC: %ETHPORT-5-IF_UP: up",
  "<34>Jan  5 23:59:01 - su[77]: failed",
  "<34>Jan  5 23:59:01",
  hostless_notice,
  "<34>1 apple fell",
  "link is down",
]

test "the sender's name becomes a missing host, with its mark, and nothing else changes" {
  packet = each(hostless)
  name = each(address, "2001:db8::7", "fw1.example.net", "--", `a"]\[=`, "h".repeat(255))
  var expected = mixlog.parse(packet, now, 60)
  expected.host = name
  expected.inferred.sender = true
  expect mixlog.parse_from(packet, now, 60, name) == expected
}

test "a message with a time and no host goes out with the sender's name" {
  expect_line(
    "<166>2027-01-05T23:59:01Z: %ASA-6-302013: Built",
    `<166>1 2027-01-05T23:59:01Z 192.0.2.7 %ASA-6-302013 - - [inferred@32473 parts="sender"] Built`,
    address,
  )
  expect_line(
    "<187>9: *Mar  1 00:00:48.123: %LINK-3-UPDOWN: Gi0/1 up",
    `<187>1 2027-03-01T00:00:48.123+01:00 192.0.2.7 %LINK-3-UPDOWN - - [inferred@32473 parts="year,offset,clock,sender"][device@32473 arrived="2027-01-06T00:00:00Z" counter="9"] Gi0/1 up`,
    address,
  )
  expect_line(
    "<34>Jan  5 23:59:01 - su[77]: failed",
    `<34>1 2027-01-05T23:59:01+01:00 192.0.2.7 su 77 - [inferred@32473 parts="year,offset,sender"] failed`,
    address,
  )
}

test "a message with no time gets the name too, keeps its style, and has no host mark" {
  expect_line(
    hostless_notice,
    `<166>1 2027-01-06T00:00:00Z 192.0.2.7 %ASA-6-302013 - - [inferred@32473 parts="time,sender"] Built`,
    address,
  )
  expect_line(
    "link is down",
    `<13>1 2027-01-06T00:00:00Z 192.0.2.7 - - - [inferred@32473 parts="priority,time,sender"] link is down`,
    address,
  )
  expect mixlog.parse_from(hostless_notice, now, 60, address).style is :traditional
  expect mixlog.parse_from("link is down", now, 60, address).style is :unrecognized
}

test "the name may be a domain name or an IPv6 address" {
  name = each("fw1.example.net", "2001:db8::7")
  after_host = `%ASA-6-302013 - - [inferred@32473 parts="time,sender"] Built`
  expect_line(hostless_notice, "<166>1 2027-01-06T00:00:00Z {name} {after_host}", name)
}

test "when space is tight, the sender's name and its mark are part of the header" {
  head =
    `<166>1 2027-01-06T00:00:00Z 192.0.2.7 %ASA-6-302013 - - [inferred@32473 parts="time,sender"]`
  expect relayed(hostless_notice, 98, address) == ("{head} Built", :nothing)
  expect relayed(hostless_notice, 96, address) == ("{head} Bui", :text)
  expect relayed(hostless_notice, 92, address) == (head, :text)
  expect relayed(hostless_notice, 91, address) fails :no_room(92)
}

test "the sender's name never replaces a host, or an RFC 5424 dash" {
  packet = each(
    "<189>core1: Jan  5 23:59:01 UTC: %SYS-5-RELOAD: now",
    "<13>Jan  5 23:59:01 web1 disk is full",
    "<13>Jan  5 23:59:01 192.0.2.7 su: hi",
    "<30>1 2027-01-05T23:59:01Z - app - - - hi",
    "<30>1 2027-01-05T23:59:01Z",
    "<30>1 - büro app - - - hi",
    `<30>1 - - app - - [inferred@32473 parts="sender"] hi`,
  )
  expect mixlog.parse_from(packet, now, 60, address) == mixlog.parse(packet, now, 60)
}

test "a message with a host of its own goes out with that" {
  expect_line(
    "<189>core1: Jan  5 23:59:01 UTC: %SYS-5-RELOAD: now",
    `<189>1 2027-01-05T23:59:01Z core1 %SYS-5-RELOAD - - [inferred@32473 parts="year"] now`,
    address,
  )
  expect_line(
    "<13>Jan  5 23:59:01 web1 disk is full",
    `<13>1 2027-01-05T23:59:01+01:00 web1 - - - [inferred@32473 parts="year,offset,host"] disk is full`,
    address,
  )
}

test "an RFC 5424 message goes out the same with a name and without" {
  name = each(address, "")
  from_device = "<30>1 2027-01-05T23:59:01Z - app - - - hi"
  expect_line(from_device, from_device, name)
  expect_line(
    `<30>1 2027-01-05T23:59:01Z fw1 app - - [a b="c"][inferred@32473 parts="year,sender"] hi`,
    `<30>1 2027-01-05T23:59:01Z fw1 app - - [inferred@32473 parts="year,sender"][a b="c"] hi`,
    name,
  )
}

test "a lone colon with no host directly before it is text, even with a name" {
  expect_line(
    "<189>core1: Jan  5 23:59:01 : %SYS-5-RELOAD: now",
    `<189>1 2027-01-05T23:59:01+01:00 core1 - - - [inferred@32473 parts="year,offset,host"] : %SYS-5-RELOAD: now`,
    address,
  )
  expect_line(
    "<189>Jan  5 23:59:01 : %SYS-5-RELOAD: now",
    `<189>1 2027-01-05T23:59:01+01:00 192.0.2.7 - - - [inferred@32473 parts="year,offset,sender"] : %SYS-5-RELOAD: now`,
    address,
  )
}

test "a name that's empty, or that RFC 5424 can't carry, counts as none" {
  packet = each(hostless)
  name = each("", "-", "Main firewall", "büro-fw", "fw1\n", "fw1\0", " fw1", "h".repeat(256))
  expect mixlog.parse_from(packet, now, 60, name) == mixlog.parse(packet, now, 60)
}

test "a name may have any printable byte, and no other" {
  byte = u8(each(0..256))
  name = concat(["a", [byte], "b"])
  found = mixlog.parse_from("link is down", now, 60, name)
  expect found.inferred.sender == (33 <= byte <= 126)
  expect if found.inferred.sender { found.host.bytes == name } else { found.host == "" }
}

test "with no name that can be used, the host is a dash" {
  expected = `<166>1 2027-01-06T00:00:00Z - %ASA-6-302013 - - [inferred@32473 parts="time"] Built`
  expect_line(hostless_notice, expected)
  expect_line(hostless_notice, expected, each("", "-", "fw1 su - - -", "fw1\n<0>1"))
}

test "a name doesn't change what's refused" {
  expect mixlog.parse_from("\r\n", now, 0, "fw1") fails :empty
  expect mixlog.parse_from("hi", -1, 0, "fw1") fails :bad_arrival_time
  expect mixlog.parse_from("hi", now, 1440, "fw1") fails :bad_offset
}

test "just a missing host gets the name and its mark, at any limit and through any relays" (
  gear: Gear,
  text: Glyphs,
  cuts: Cuts,
) {
  late_host = if gear.host is :after_time | :before_colon { "core1 " } else { "" }
  separator = if gear.host is :before_colon { ": " } else { "" }
  packet = "{gear.opening()} {late_host}{separator}%A-1: {plain(text)}"
  expected = if gear.host is :nowhere { ("fw1", true) } else { ("core1", false) }
  expect line_if_any(packet, 255, "fw1", offset: 0) is not none

  for limit in 0..256 {
    var line = line_if_any(packet, limit, "fw1", offset: 0) else continue
    expect host_and_mark(line) == expected
    for cut in cuts {
      line = line_if_any(line, line.size - cut % line.size, "relay1") else break
      expect host_and_mark(line) == expected
    }
  }
}

fn host_and_mark(line: Str) -> (Str, Bool) {
  found = mixlog.parse(line, now, 0)
  (found.host, found.inferred.sender)
}

type NameParts = List<Part> where it.size <= 3

test "no name splits a jumble's line, or changes more in it than a missing host and its mark" (
  opening: OpeningIndex,
  parts: List<Part>,
  name_parts: NameParts,
) {
  expect_name_fills_only_host(jumble(openings[opening], parts), jumble("", name_parts), now, 0)
}
