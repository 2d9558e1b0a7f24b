// How a message is spelled as a line, from RFC 5424 and README.md, for claims to judge the code by.
// It calls none of the code that writes lines, and none of it is built.

part proofs/format, proofs/undo_escapes

import ./escape { Place }
import ./marks { Inferred }
import ./message { Message, Element, Field }
import ./stamp { Stamp }

// The line that has all of the message.
pub spec fn whole(entry: Message) -> [u8] {
  if entry.text.size == 0 { return without_text(entry) }
  before_text(entry) + escaped(entry.text, :text)
}

// All that comes before the first character of the text.
pub spec fn before_text(entry: Message) -> [u8] {
  without_text(entry) + if entry.has_bom { " \u{feff}" } else { " " }
}

pub spec fn without_text(entry: Message) -> [u8] { with_data(entry, elements(entry.elements)) }

// The line with no text that has the first `count` elements, and the first `pieces` of the next. An
// element's pieces are its name, and then each of its fields, whole.
pub spec fn with_first(entry: Message, count: Int, pieces: Int) -> [u8] {
  require 0 <= count < entry.elements.size, 0 <= pieces <= entry.elements[count].fields.size + 1

  with_data(entry, elements(entry.elements[..count]) + start_of(entry.elements[count], pieces))
}

pub spec fn start_of(group: Element, pieces: Int) -> [u8] {
  require 0 <= pieces <= group.fields.size + 1

  if pieces == 0 { [] } else { element(group.id, group.fields[..pieces - 1]) }
}

// A line with these elements after its marks. If it has neither, a dash stands for them.
pub spec fn with_data(entry: Message, spelled: [u8]) -> [u8] {
  head(entry) + if spelled.size == 0 and not has_marks(entry.inferred) { "-" } else { spelled }
}

pub spec fn elements(groups: [Element]) -> [u8] {
  last = groups.last() else return []
  elements(groups[..groups.size - 1]) + element(last.id, last.fields)
}

pub spec fn element(id: [u8], pairs: [Field]) -> [u8] { "[" + id + fields(pairs) + "]" }

pub spec fn fields(pairs: [Field]) -> [u8] {
  last = pairs.last() else return []
  fields(pairs[..pairs.size - 1]) + field(last)
}

pub spec fn field(pair: Field) -> [u8] {
  " " + pair.name + `="` + escaped(pair.value, :value) + `"`
}

// The header and the marks, which every line begins with.
pub spec fn head(entry: Message) -> [u8] { header(entry) + marks(entry.inferred) }

pub spec fn header(entry: Message) -> [u8] {
  opaque
  "<"
    + decimal(entry.facility * 8 + entry.severity)
    + ">1 "
    + (if entry.time is some(stamp) { timestamp(stamp) } else { "-" })
    + word(entry.host)
    + word(entry.program)
    + word(entry.process_id)
    + word(entry.message_id)
    + " "
}

pub spec fn word(name: [u8]) -> [u8] {
  " " + if name.size == 0 { "-" } else { name }
}

pub spec fn timestamp(stamp: Stamp) -> [u8] {
  opaque
  date = zero_padded(stamp.date.year, 4) + "-" + two(stamp.date.month) + "-" + two(stamp.date.day)
  clock = two(stamp.wall.hour) + ":" + two(stamp.wall.minute) + ":" + two(stamp.wall.second)
  date + "T" + clock + fraction(stamp.wall.microsecond) + z_or_offset(stamp.offset)
}

spec fn fraction(micros: Int) -> [u8] {
  if micros == 0 { return [] }
  "." + if micros % 1000 == 0 { zero_padded(micros / 1000, 3) } else { zero_padded(micros, 6) }
}

spec fn z_or_offset(offset: Int) -> [u8] {
  if offset == 0 { return "Z" }
  (if offset > 0 { "+" } else { "-" }) + two(offset.abs() / 60) + ":" + two(offset.abs() % 60)
}

spec fn two(number: Int) -> [u8] { zero_padded(number, 2) }

pub spec fn has_marks(inferred: Inferred) -> Bool {
  inferred.priority
    or inferred.time
    or inferred.year
    or inferred.offset
    or inferred.host
    or inferred.layout
    or inferred.clock
    or inferred.sender
}

pub spec fn marks(inferred: Inferred) -> [u8] {
  if not has_marks(inferred) { return [] }
  `[inferred@32473 parts="` + mark_names(inferred) + `"]`
}

pub spec fn mark_names(inferred: Inferred) -> [u8] {
  opaque
  names = mark(inferred.priority, "priority")
    + mark(inferred.time, "time")
    + mark(inferred.year, "year")
    + mark(inferred.offset, "offset")
    + mark(inferred.host, "host")
    + mark(inferred.layout, "layout")
    + mark(inferred.clock, "clock")
    + mark(inferred.sender, "sender")
  names.strip_prefix(",") else []
}

spec fn mark(is_set: Bool, name: [u8]) -> [u8] {
  if is_set { "," + name } else { [] }
}

// Spells every character in turn, and each byte that isn't part of one.
pub spec fn escaped(bytes: [u8], place: Place) -> [u8] {
  decreases bytes.size

  if bytes.size == 0 { return [] }
  first_escaped(bytes, place) + escaped(bytes[first_size(bytes)..], place)
}

pub spec fn first_size(bytes: [u8]) -> Int {
  require bytes.size > 0
  claim 1 <= result <= bytes.size

  if utf8_whole(bytes, 0) { utf8_width(bytes[0]) } else { 1 }
}

pub spec fn first_escaped(bytes: [u8], place: Place) -> [u8] {
  require bytes.size > 0

  lead = bytes[0]
  if lead < 0x20 or lead == 0x7f or not utf8_whole(bytes, 0) {
    return ['#', digit(lead / 64), digit(lead / 8 % 8), digit(lead % 8)]
  }

  match bytes {
    ['"' | '\\' | ']', ..] if place is :value => ['\\', lead]
    [0xc2, code, ..] if code < 0xa0 => ['#', 'u', '0', '0', digit(code / 16), digit(code % 16)]
    [0xe2, 0x80, 0xa8, ..] => "#u2028"
    [0xe2, 0x80, 0xa9, ..] => "#u2029"
    else => bytes[..first_size(bytes)]
  }
}

spec fn digit(value: u8) -> u8 {
  require value < 16

  if value < 10 { '0' + value } else { 'a' + (value - 10) }
}
