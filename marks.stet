// The marks that say what was inferred: how they're written, read back from a relay, and merged.

import ./format
import ./message { Element }
import ./parts
import ./rules { is_printable }

// Marks what the sender didn't say, or didn't vouch for.
pub data Inferred {
  // There was no priority, so it's user.notice, as RFC 3164 says.
  priority: Bool = false,
  // There was no time that could be read, so it's the arrival time.
  time: Bool = false,
  // The year is the one that's nearest the arrival.
  year: Bool = false,
  // The time had no offset, and no zone that settles one, so it has the collector's.
  offset: Bool = false,
  // No program follows the host, so it may really be the first word of the text.
  host: Bool = false,
  // An RFC 5424 header broke off, so the text begins at the first part that couldn't be read.
  layout: Bool = false,
  // The sender put a `*` or `.` before its time, so its clock isn't set or synchronized.
  clock: Bool = false,
  // The message had no host, so it has the collector's name for its sender.
  sender: Bool = false,
}

// A line carries its marks as [inferred@32473 parts="year,offset"].
pub const marks_id = "inferred@32473"
pub const marks_field = "parts"

pub fn Inferred.is_any(self) -> Bool {
  claim result == format.has_marks(self)

  self != Inferred {}
}

// Lists the marks that are set, with commas between them.
pub fn Inferred.names(self) -> Text {
  claim is_printable(result)
  claim result.bytes == format.mark_names(self)

  var out = ""
  add_name(edit out, "priority", @priority)
  add_name(edit out, "time", @time)
  add_name(edit out, "year", @year)
  add_name(edit out, "offset", @offset)
  add_name(edit out, "host", @host)
  add_name(edit out, "layout", @layout)
  add_name(edit out, "clock", @clock)
  add_name(edit out, "sender", @sender)
  out
}

fn add_name(edit out: Text, name: Str, is_set: Bool) {
  claim if is_printable(old out) and is_printable(name) { is_printable(out) }

  if not is_set { return }
  if not out.is_empty() { out.push(',') }
  out.add(name)
}

// Reads an element that an earlier relay wrote. Returns none if it says anything else, however
// little.
pub fn marks_of(element: Element) -> Inferred? {
  claim if result is some(found) { parts.is_marks(element, found) }
  claim every sent: Inferred {
    if parts.is_marks(element, sent) { result == sent }
  }

  if element.id != marks_id { return none }
  [field] = element.fields else return none
  names = (try field.value.utf8()).split(',').list()
  marks = Inferred {
    priority: names.has("priority"),
    time: names.has("time"),
    year: names.has("year"),
    offset: names.has("offset"),
    host: names.has("host"),
    layout: names.has("layout"),
    clock: names.has("clock"),
    sender: names.has("sender"),
  }

  prove every sent: Inferred {
    if parts.is_marks(element, sent) { marks == sent }
  } by {
    format.names_read_back(sent)
  }

  is_exact = field.name == marks_field and marks.is_any() and field.value == marks.names().bytes
  if is_exact { marks } else { none }
}

// Gathers the marks that earlier relays set in any of the elements.
pub fn marks_in(elements: [Element]) -> Inferred {
  claim result == parts.marks_in(elements)

  all = elements.filter_map(element => marks_of(element))
  Inferred {
    priority: all.any(marks => marks.priority),
    time: all.any(marks => marks.time),
    year: all.any(marks => marks.year),
    offset: all.any(marks => marks.offset),
    host: all.any(marks => marks.host),
    layout: all.any(marks => marks.layout),
    clock: all.any(marks => marks.clock),
    sender: all.any(marks => marks.sender),
  }
}
