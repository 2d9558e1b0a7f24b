# Notes

## Open questions
None.

## Rules that must always hold
1. One message never becomes two lines, whatever line breaks it contains.
2. No line is longer than the relay's limit.
3. Shortening never splits a character or an escape.
4. No field is lost while any free text is left. Nothing is lost from a message that fits, before its time or after it, apart from separators.
5. A missing year is the one that puts the message nearest its arrival, even across New Year's Eve.
6. A guess never passes for something that the sender said, within the limits that README.md gives. A year or an offset that the sender gave, in a form that's read, is the one in the line. A year, an offset or a host that was filled in never goes out without its mark. Only a host that came from the collector gets the `sender` mark, unless an earlier relay set it.
7. No message, however broken, crashes or hangs the collector.
8. A second relay leaves a line as it is. The one exception is an altered marks element: `[a][inferred@32473 parts="year" more="1"]` can be cut to end in exact marks, which a second relay then moves to the front or merges.
9. A time that its sender flagged with `*` or `.` never goes out without the `clock` mark, at any limit and through any number of relays. No other time gets that mark, unless an earlier relay set it.
10. A host that's read from the message is never replaced, even one with the `host` mark. An RFC 5424 message keeps the host that it came with, even `-`.
11. No host is filled in unless the collector gives a name that RFC 5424 can carry. A name that's empty, is a lone `-`, is over 255 bytes or has a byte outside `!` to `~` counts as none, and is never shortened or respelled. The message still goes out, with `-` and no `sender` mark, and the call doesn't fail.

## Other rules
These are the ones that neither SPEC.md nor README.md gives.

### Framing, priority and style
- Line feeds, carriage returns and zero bytes at the end of a message are framing, and are dropped. A message with nothing else is empty.
- A priority is 1 to 3 digits, up to 191. Any other stays in the text.
- A message is RFC 5424 if it begins with a priority, `1 `, and a valid time or `-`. A time of `-` stays `-`.

### Times
- A month's name may be in either case.
- A date or a time of day that doesn't exist, such as February 30, counts as no time.
- February 29 with no year goes to the nearest leap year, even if that's years ahead.
- A time keeps its sender's offset, which is written as `+hh:mm` or `-hh:mm`, or as `Z` if it's zero. Its fraction is written with 0, 3 or 6 digits.
- A `*` or `.` before something that isn't a time sets no mark.

### Hosts and programs
- A lone `-` is never a name. In `- su[-]: hi` it means that there's no host and no process ID. In any other place in a traditional message, it's text, so a message that begins `-: Jan  5 23:59:01` has no time.
- After the time, a lone colon with no host directly before it is text, as in `core1: Jan  5 23:59:01 : %SYS-5-RELOAD: now` and `Jan  5 23:59:01 - : su: hi`. No program is read after it, even if the collector gives a name.
- Before the time, a host that ends in `::` still needs its own colon, as in `2001:db8:::`.
- The `id` in `name[id]:` may be empty or a dash, with or without a time before it. There's then no process ID, so `su[]:` is the program `su`.
- A name in a message that's too long for RFC 5424 isn't shortened. The text begins there instead.

### Structured data and text
- Structured fields are read only from RFC 5424 messages. Brackets in any other are text. A `device@32473` that arrives in one is an ordinary element.
- Repeated elements and fields are kept, in order. In a value, a bare `]` or a stray `\` is accepted, and escaped when it's written.
- Several elements of earlier relays' marks are merged into one, which is written first. If the structured data breaks off after one, its marks are still set, and all of that data is text. Marks that come after a break in the header or the data are text too.
- A byte order mark before the text is kept while any text is, and is never added.
