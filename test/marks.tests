// Marks are read back and kept by later relays. The mark that each guess gets is tested with that
// guess, in the file on its subject.

import ../marks { Inferred }
import ../mixlog
import ./helpers { now, address, relayed, line_if_any, expect_line, names_of, marks_element }

test "every set of marks is read back, and outlasts the text and the fields" {
  marks = Inferred {
    priority: each(false, true),
    time: each(false, true),
    year: each(false, true),
    offset: each(false, true),
    host: each(false, true),
    layout: each(false, true),
    clock: each(false, true),
    sender: each(false, true),
  }

  names = names_of(marks)
  if names.is_empty() { return }

  head = "<0>1 - h p - - {marks_element(names)}"
  packet = head + `[a x="1"] hi`
  expect mixlog.parse(packet, now, 0).inferred == marks
  expect relayed(packet, packet.size) == (packet, :nothing)
  expect relayed(packet, head.size) == (head, :fields)
}

test "a second relay with a lower limit can't drop the first one's marks" {
  expect relayed(relayed("<0>hi").0, 62) fails :no_room(63)
}

test "an earlier relay's marks are kept even if what follows them is broken" {
  header = "<0>1 2026-12-31T23:59:58Z h p - -"
  tail = `[inferred@32473 parts="year,offset"]` + each(`[origin ip="192.0`, "[", "hi")
  marked = header + ` [inferred@32473 parts="year,offset,layout"]`
  expect relayed("{header} {tail}", marked.size) == (marked, :text)
  expect relayed("{header} {tail}").0 == "{marked} {tail}"
}

test "an earlier relay's marks are kept even if another element was put before them" {
  header = "<0>1 2026-12-31T23:59:58Z h p - -"
  (origin, marks) = (`[origin ip="192.0.2.1"]`, `[inferred@32473 parts="year,offset"]`)
  packet = "{header} {origin}{marks} hi"
  expect relayed(packet, 80) == ("{header} {marks}[origin]", :fields)
  expect relayed(packet).0 == "{header} {marks}{origin} hi"
}

test "the mark for a missing offset is merged with an earlier relay's marks" {
  expect_line(
    `<30>1 2027-01-05T23:59:01 web1 - - - [a b="c"][inferred@32473 parts="year,host"] hi`,
    `<30>1 2027-01-05T23:59:01+01:00 web1 - - - [inferred@32473 parts="year,offset,host"][a b="c"] hi`,
  )
}

test "an earlier relay's clock mark is kept, and comes after layout" {
  expect_line(
    `<30>1 2027-01-05T23:59:01 web1 app - - [a b="c"][inferred@32473 parts="layout,clock"] hi`,
    `<30>1 2027-01-05T23:59:01+01:00 web1 app - - [inferred@32473 parts="offset,layout,clock"][a b="c"] hi`,
  )
}

test "an earlier relay's sender mark is kept, and comes last" {
  expect_line(
    `<30>1 2027-01-05T23:59:01Z fw1 app - - [a b="c"][inferred@32473 parts="year,sender"] hi`,
    `<30>1 2027-01-05T23:59:01Z fw1 app - - [inferred@32473 parts="year,sender"][a b="c"] hi`,
  )
  expect_line(
    `<30>1 2027-01-05T23:59:01 fw1 - - - [inferred@32473 parts="sender"][inferred@32473 parts="clock"]`,
    `<30>1 2027-01-05T23:59:01+01:00 fw1 - - - [inferred@32473 parts="offset,clock,sender"]`,
  )
}

type Group = ordinary | marks(Inferred)
type Groups = List<Group> where 1 <= it.size <= 4

test "no earlier relay's mark is lost, wherever it stands and whatever follows" (groups: Groups) {
  header = "<14>1 - h p - - "
  (ending, is_broken) = each(("", false), (" hi", false), ("hi", true), (`[b k="`, true))
  var packet: Text = header, sent = List<Str>()
  for group in groups {
    match group {
      :ordinary => packet.add(`[a k="v"]`)
      :marks(marks) => {
        packet.add(marks_element(names_of(marks)))
        sent.extend(names_of(marks))
      }
    }
  }

  packet.add(ending)
  if is_broken { sent.push("layout") }

  found = names_of(mixlog.parse(packet, now, 0).inferred)
  expect sent.all(name => found.has(name)) and found.all(name => sent.has(name))

  shortest = header + if found.is_empty() { "-" } else { marks_element(found) }
  expect line_if_any(packet, shortest.size) == shortest
  expect line_if_any(packet, shortest.size - 1) is none
}

test "brackets in a traditional message are text, even if they're spelled as marks" {
  text = `[inferred@32473 parts="clock"][a b="c"] hi`
  packet = "<13>Jan  5 23:59:01 web1 su: {text}"
  expect_line(
    packet,
    `<13>1 2027-01-05T23:59:01+01:00 web1 su - - [inferred@32473 parts="year,offset"] ` + text,
  )

  found = mixlog.parse_from(packet, now, 60, address)
  expect found.elements.is_empty() and not found.inferred.clock
}

test "marks that come after a break in the header are text" {
  expect_line(
    `<30>1 - büro app - - [inferred@32473 parts="year"] hi`,
    `<30>1 - - - - - [inferred@32473 parts="layout"] büro app - - [inferred@32473 parts="year"] hi`,
  )
}

// This is the one kind of line that a second relay changes.
test "an altered marks element can be cut to exact marks, which the next relay writes first" {
  altered = `<1>1 - h a - - [a][inferred@32473 parts="year" more="1"]`
  cut = `<1>1 - h a - - [a][inferred@32473 parts="year"]`
  expect relayed(altered, 47, address) == (cut, :fields)
  expect relayed(cut, 47, address) == (`<1>1 - h a - - [inferred@32473 parts="year"][a]`, :nothing)
}
