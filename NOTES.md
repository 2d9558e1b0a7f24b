# Notes

## Open questions
- **Should an altered marks element be dropped whole?** Fields go last first, so `[a][inferred@32473 parts="year" more="1"]` can be cut to end in exact marks, which a second relay then moves to the front or merges. That's an exception to rule 8. Dropping the element whole would close it, but would change today's lines, and lose a field that fits.

## Rules that must always hold
1. One message never becomes two lines, whatever line breaks it contains.
2. No line is longer than the relay's limit.
3. Shortening never splits a character or an escape.
4. No field is lost while any free text is left, and nothing is lost from a message that fits.
5. A missing year is the one that puts the message nearest its arrival, even across New Year's Eve.
6. A guess never passes for something that the sender said, within the limits that README.md gives. A year or an offset that the sender gave, in a form that's read, is the one in the line, and one that was filled in is always marked.
7. No message, however broken, crashes or hangs the collector.
8. A second relay leaves a line as it is.

## Other rules
- Line feeds, carriage returns and zero bytes at the end of a message are framing, and are dropped. A message with nothing else is empty.
- A priority is 1 to 3 digits, up to 191. Any other stays in the text.
- A message is RFC 5424 if it begins with a priority, `1 `, and a valid time or `-`. A time of `-` stays `-`.
- The sender's clock offset is minutes east of UTC, and not a measured drift.
- A month's name may be in either case.
- A time that doesn't exist, such as February 30 or a leap second, counts as no time.
- February 29 with no year goes to the nearest leap year, even if that's years ahead.
- A time keeps its sender's offset. Its fraction is cut to microseconds, and written with 0, 3 or 6 digits.
- After a traditional time, `name:` and a space, or `name[id]:`, is the program. One word before that is the host, so "Starting backup: done" from a sender that gives neither is read as both. A host that a program follows is never marked.
- A lone `-` is never a name. In `- su[-]: hi` it means that there's no host and no process ID. In any other place in a traditional message, it's text.
- Only RFC 5424 messages have structured fields. Brackets in any other are text.
- A name that's too long for RFC 5424 isn't shortened. The text begins there instead.
- Repeated elements and fields are kept, in order. In a value, a bare `]` or a stray `\` is accepted, and escaped when it's written.
- Fields go whole, last first, and the room that this frees isn't given back to the text. If the header and the marks don't fit, there's no line.
- Only the caller is told that a line was shortened.
- A character is a Unicode code point.
- A sender's `#` isn't escaped, since each further relay would escape it again.
- Broken structured data is plain text, and is cut as such.
- A byte order mark before the text is kept while any text is, and is never added.
- The marks keep the enterprise number 32473, which is for examples, as we have none of our own.
- Only an element that's exactly the marks of an earlier relay is read as marks, wherever it stands, and is written first. Several are merged into one. If the structured data breaks off after it, the marks are still set, and all of that data is text. Marks that come after a break in the header or the data are text too.
