// What routers, switches and firewalls add to a header: a counter, a host and a sequence number
// before the time, a flag on the time, and a lone colon before the program.

import ../marks { Inferred }
import ../mixlog
import ./drawn { Gear, digits_of, Part, jumble, Cuts }
import ./helpers { now, relayed, line_if_any, expect_line, marks_element }

test "a router's counter, host and sequence number come before the time" {
  expect_line(
    "<189>124: core1: 000456: Jan  5 23:59:01.123 UTC: %SYS-5-CONFIG_I: Configured",
    `<189>1 2027-01-05T23:59:01.123Z core1 %SYS-5-CONFIG_I - - [inferred@32473 parts="year"][device@32473 counter="124" sequence="000456"] Configured`,
  )
  expect_line(
    "<189>0: 4294967295: Dec 31 23:59:58: %SYS-5-RELOAD: now",
    `<189>1 2026-12-31T23:59:58+01:00 - %SYS-5-RELOAD - - [inferred@32473 parts="year,offset"][device@32473 counter="0" sequence="4294967295"] now`,
  )
  expect_line(
    "<189>2001:db8::1: 77: Jan  5 2027 23:59:01 UTC: %SYS-5-RELOAD: now",
    `<189>1 2027-01-05T23:59:01Z 2001:db8::1 %SYS-5-RELOAD - - [device@32473 sequence="77"] now`,
  )
}

test "a switch's lone colon stands for no host" {
  expect_line(
    "<189>: 2027 Jan  5 23:59:01 UTC: %ETHPORT-5-IF_UP: Ethernet1/1 is up",
    "<189>1 2027-01-05T23:59:01Z - %ETHPORT-5-IF_UP - - - Ethernet1/1 is up",
  )
}

test "a host may come before the time or after it" {
  expect_line(
    "<189>7: core1: Jan  5 23:59:01 UTC: Starting backup: done",
    `<189>1 2027-01-05T23:59:01Z core1 - - - [inferred@32473 parts="year,host"][device@32473 counter="7"] Starting backup: done`,
  )
  expect_line(
    "<189>7: Jan  5 23:59:01 UTC gate su[3]: hi",
    `<189>1 2027-01-05T23:59:01Z gate su 3 - [inferred@32473 parts="year"][device@32473 counter="7"] hi`,
  )
}

test "with no time after them, words that look like a counter or a host stay text" {
  expect_line(
    "<189>nx1: 2029 Jan  5 23:59:01 su: hi",
    `<189>1 2027-01-06T00:00:00Z - - - - [inferred@32473 parts="time"] nx1: 2029 Jan  5 23:59:01 su: hi`,
  )
  expect_line(
    "<13>404: error: not found",
    `<13>1 2027-01-06T00:00:00Z - - - - [inferred@32473 parts="time"] 404: error: not found`,
  )
  expect_line(
    "<187>31: core1: *Feb 30 00:00:48: %LINK-3-UPDOWN: up",
    `<187>1 2027-01-06T00:00:00Z - - - - [inferred@32473 parts="time"] 31: core1: *Feb 30 00:00:48: %LINK-3-UPDOWN: up`,
  )
  expect_line(
    "<187>12345678901: Jan  5 23:59:01: %LINK-3-UPDOWN: up",
    `<187>1 2027-01-06T00:00:00Z - - - - [inferred@32473 parts="time"] 12345678901: Jan  5 23:59:01: %LINK-3-UPDOWN: up`,
  )
  expect_line(
    "<187>31: 1d02h: %LINK-3-UPDOWN: up",
    `<187>1 2027-01-06T00:00:00Z - - - - [inferred@32473 parts="time"] 31: 1d02h: %LINK-3-UPDOWN: up`,
  )
}

test "a firewall may put a lone colon before its program" {
  expect_line(
    "<166>Jan 05 2027 23:59:01 fw1 : %ASA-6-302013: Built",
    `<166>1 2027-01-05T23:59:01+01:00 fw1 %ASA-6-302013 - - [inferred@32473 parts="offset"] Built`,
  )
  expect_line(
    "<166>Jan 05 2027 23:59:01 fw1 : link up",
    `<166>1 2027-01-05T23:59:01+01:00 fw1 - - - [inferred@32473 parts="offset,host"] : link up`,
  )
}

test "a flagged time gets the clock mark, and the arrival time in a field" {
  flag = each("*", ".")
  sent = each("2027-01-05T23:59:01Z", "2027 Jan 5 23:59:01 UTC", "Jan 5 2027 23:59:01 UTC")
  expect_line(
    "{flag}{sent}{each("", ":")} gate su: hi",
    `<13>1 2027-01-05T23:59:01Z gate su - - [inferred@32473 parts="priority,clock"][device@32473 arrived="2027-01-06T00:00:00Z"] hi`,
  )
}

test "the arrival time in a field has a fraction as a header's does" {
  (micros, fraction) = each((7, "000007"), (250_000, "250"))
  found = mixlog.parse("*Jan 5 23:59:01", now + micros, -300)
  expect found.elements[0].fields[0].value.utf8_lossy() == "2027-01-06T00:00:00.{fraction}Z"
}

test "a flag counts only directly before a traditional time" {
  text = each(
    "*",
    "* Jan 5 23:59:01",
    "*.Jan 5 23:59:01",
    "*Feb 30 23:59:01",
    "1 *2027-01-05T23:59:01Z - - - - -",
  )
  found = mixlog.parse("<13>{text}", now, 0)
  expect found.inferred == Inferred { time: true }
  expect found.elements.is_empty() and found.text == text.bytes
}

test "the device's fields go after the text and last first, but the clock mark stays" {
  packet = "<187>9: *Mar  1 00:00:48.123: %LINK-3-UPDOWN: Gi0/1 up"
  head = `<187>1 2027-03-01T00:00:48.123+01:00 - %LINK-3-UPDOWN - - [inferred@32473 parts="year,offset,clock"]`
  arrived = head + `[device@32473 arrived="2027-01-06T00:00:00Z"`
  expect_line(packet, arrived + ` counter="9"] Gi0/1 up`)
  expect relayed(packet, 163) == (arrived + ` counter="9"] Gi0/1`, :text)
  expect relayed(packet, 156) == (arrived + "]", :fields)
  expect relayed(packet, 114) == (head + "[device@32473]", :fields)
  expect relayed(packet, 100) == (head, :fields)
  expect relayed(packet, 99) fails :no_room(100)
}

test "the rules for network gear, offsets, hosts and JSON meet in one message" {
  expect_line(
    `<187>9: *Jan  5 23:59:01 UTC +8 2026: src@web1 : %A-1: {"a": 1}`,
    `<187>1 2026-01-05T23:59:01+08:00 src@web1 %A-1 - - [inferred@32473 parts="clock"][device@32473 arrived="2027-01-06T00:00:00Z" counter="9"] {"a": 1}`,
  )
}

test "however network gear spells its header, every part of it is in the line" (gear: Gear) {
  gap = " ".repeat(gear.spaces)
  late_host: Text = match gear.host {
    :nowhere | :before_time => ""
    :after_time => "core1{gap}"
    :before_colon => "core1{gap}:{gap}"
  }

  var marks = List<Str>(), fields = "", structure = ""
  if not gear.form.marks.is_empty() { marks.push(gear.form.marks) }
  if gear.flag is not :unflagged {
    marks.push("clock")
    fields.add(` arrived="2027-01-06T00:00:00Z"`)
  }

  if not gear.counter.is_empty() { fields.add(" counter=\"{digits_of(gear.counter)}\"") }
  if not gear.sequence.is_empty() { fields.add(" sequence=\"{digits_of(gear.sequence)}\"") }
  if not marks.is_empty() { structure.add(marks_element(marks)) }
  if not fields.is_empty() { structure.add("[device@32473{fields}]") }
  if structure.is_empty() { structure.push('-') }

  host = if gear.host is :nowhere { "-" } else { "core1" }
  expect line_if_any("{gear.opening()}{gap}{late_host}%A-1: hi", 480, offset: 0)
    == "<14>1 2026-10-11T22:14:15Z {host} %A-1 - - {structure} hi"
}

test "just a flagged time has the clock mark, at any limit and through any relays" (
  gear: Gear,
  parts: List<Part>,
  cuts: Cuts,
) {
  packet = jumble("{gear.opening()} ", parts)
  for limit in 0..256 {
    var line = line_if_any(packet, limit, offset: 0) else continue
    expect mixlog.parse(line, now, 0).inferred.clock == (gear.flag is not :unflagged)
    for cut in cuts {
      line = line_if_any(line, line.size - cut % line.size) else break
      expect mixlog.parse(line, now, 0).inferred.clock == (gear.flag is not :unflagged)
    }
  }
}
