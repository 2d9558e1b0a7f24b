// A message's priority, which both styles spell as in "<34>".

import ./said
import ./stamp

pub type Facility = Int where 0 <= it <= 23
pub type Severity = Int where 0 <= it <= 7

// The facility times 8, plus the severity.
pub type Priority = Int where 0 <= it <= 191

// This is user.notice, which RFC 3164 gives to a message that has no priority.
pub const default_priority = 13

// Returns the priority that the bytes begin with, and what follows it.
pub fn read_priority(bytes: [u8]) -> (Priority, [u8])? {
  claim result == said.priority(bytes)

  inside = try bytes.strip_prefix("<")
  size = inside.skip(0, stamp.digits)
  if size > 3 { return none }
  (try Priority.of(try inside[..size].parse_digits(10)), try inside[size..].strip_prefix(">"))
}
