# Notes

## Open questions
None.

## Rules that must always hold
1. One message never becomes two lines, whatever line breaks it contains.
2. No line is longer than the relay's limit.
3. Shortening never splits a character or an escape.
4. No field is lost while any free text is left, and nothing is lost from a message that fits.
5. A missing year is the one that puts the message nearest its arrival, even across New Year's Eve.
6. A guess never passes for something that the sender said, within the limits that README.md gives. A year or an offset that the sender gave, in a form that's read, is the one in the line, and one that was filled in is always marked.
7. No message, however broken, crashes or hangs the collector.
8. A second relay leaves a line as it is. The one exception is an altered marks element: `[a][inferred@32473 parts="year" more="1"]` can be cut to end in exact marks, which a second relay then moves to the front or merges.
9. A time that its sender flagged with `*` or `.` never goes out without the `clock` mark, at any limit and through any number of relays. No other time gets that mark, unless an earlier relay set it.
10. Nothing before the time is lost from a message that fits, apart from separators.
11. A host that's read from the message is never replaced, even one with the `host` mark. An RFC 5424 message keeps the host that it came with, even `-`.
12. A host that came from the collector never goes out without the `sender` mark. No other message gets that mark, unless an earlier relay set it.
13. With no name, or an empty one, no host is filled in, and callers that give no name need no change to their source.
14. A name that RFC 5424 can't carry as a host counts as none, and is never shortened or respelled. That's a lone `-`, a name of over 255 bytes, or one with a byte outside `!` to `~`. The message still goes out, with `-` and no `sender` mark, and the call doesn't fail.

## Other rules
- Line feeds, carriage returns and zero bytes at the end of a message are framing, and are dropped. A message with nothing else is empty.
- A priority is 1 to 3 digits, up to 191. Any other stays in the text.
- A message is RFC 5424 if it begins with a priority, `1 `, and a valid time or `-`. A time of `-` stays `-`.
- The sender's clock offset is minutes east of UTC, and not a measured drift.
- A month's name may be in either case.
- A time that doesn't exist, such as February 30 or a leap second, counts as no time.
- February 29 with no year goes to the nearest leap year, even if that's years ahead.
- A time keeps its sender's offset, which is written as `+hh:mm` or `-hh:mm`, or as `Z` if it's zero. Its fraction is cut to microseconds, and written with 0, 3 or 6 digits.
- After a traditional time, `name:` and a space, or `name[id]:`, is the program. One word before that is the host, if it's spelled as README.md says, so "Starting backup: done" from a sender that gives neither is read as both. A host that a program follows is never marked.
- A lone `-` is never a name. In `- su[-]: hi` it means that there's no host and no process ID. In any other place in a traditional message, it's text, so a message that begins `-: Jan  5 23:59:01` has no time.
- After the time, a lone colon with no host directly before it is text, as in `core1: Jan  5 23:59:01 : %SYS-5-RELOAD: now` and `Jan  5 23:59:01 - : su: hi`. No program is read after it, even if the collector gives a name.
- Before the time, a host that ends in `::` still needs its own colon, as in `2001:db8:::`.
- The `id` in `name[id]:` may be empty or a dash, with or without a time before it. There's then no process ID, so `su[]:` is the program `su`.
- A `*` or `.` before something that isn't a time sets no mark.
- Structured fields are read only from RFC 5424 messages. Brackets in any other are text. A `device@32473` that arrives in one is an ordinary element.
- A name that's too long for RFC 5424 isn't shortened. The text begins there instead.
- Repeated elements and fields are kept, in order. In a value, a bare `]` or a stray `\` is accepted, and escaped when it's written.
- Fields go whole, last first, and the room that this frees isn't given back to the text. If the header and the marks don't fit, there's no line.
- Only the caller is told that a line was shortened.
- A character is a Unicode code point.
- A sender's `#` isn't escaped, since each further relay would escape it again.
- Broken structured data is plain text, and is cut as such.
- A byte order mark before the text is kept while any text is, and is never added.
- The marks keep the enterprise number 32473, which is for examples, as we have none of our own.
- Only an element that's exactly the marks of an earlier relay is read as marks, wherever it stands, and is written first. Several are merged into one. If the structured data breaks off after it, the marks are still set, and all of that data is text. Marks that come after a break in the header or the data are text too.
