# Notes

## Open questions
- **What is "the sender's clock offset"?** It's taken as the sender's offset from UTC, in minutes east, and not as a measured drift. It applies only to a time that has no zone of its own.
- **Which enterprise number should the marks use?** RFC 5424 wants one in the name of any private element. `inferred@32473` uses the number that's reserved for examples, until the owner has one.
- **What goes once the free text is gone?** Structured fields are dropped whole, last first, since a shortened value would pass for a true one. The room that this frees isn't given back to the text. If the header and the marks don't fit, there's no line.
- **Should a host always be marked when the message is traditional?** "Starting backup: done" can't be told from a real host and program, so it's an exception to rule 6. Marking every host would close that, but the mark would then say nothing, so only a host with no program is marked.
- **Should marks that another program has altered still count?** Only the exact element that this library writes is read as marks, which is a second exception to rule 6. One with its names reordered, or with a name or a field added, is an ordinary element and can be dropped. Reading it too would mean losing what was added, or writing two elements with one name, which RFC 5424 forbids. Marks that come after a break in the header or the data are text, and the line is marked `layout`.
- **Should more kinds of time be read?** A zone or a year after the time of day isn't understood: `22:14:15 UTC: hi` gets the collector's offset and a program called `UTC`, and `22:14:15 2003 gate` gets a guessed year and a host called `2003`. The offset, the year and that host are marked, but the program isn't. After a time with no zone, such as `2003-10-11T22:14:15`, or a leap second, the whole header is text.
- **What is a "character"?** It's taken as a Unicode code point, so a cut may take the combining accent off a letter, or leave half of a flag. Keeping those whole would need Unicode's tables.
- **Should a sender's `#` be escaped?** It isn't, so a sender's own `#012` looks like a line feed, and is kept whole like one. Escaping it would let every text be read back exactly, but each further relay would then escape it again.
- **Should a line say that it was shortened?** Only the caller is told, so a later reader can't tell a cut text, or an element that lost fields, from a whole one. A mark for it would take room from the text.

## Rules that must always hold
1. One message never becomes two lines, whatever line breaks it contains.
2. No line is longer than the relay's limit.
3. Shortening never splits a character or an escape.
4. No field is lost while any free text is left, and nothing is lost from a message that fits.
5. A missing year is the one that puts the message nearest its arrival, even across New Year's Eve.
6. A guess never passes for something that the sender said.
7. No message, however broken, crashes or hangs the collector.

## Other rules
- Line feeds, carriage returns and zero bytes at the end of a message are framing, and are dropped. A message with nothing else is empty.
- A priority is 1 to 3 digits, up to 191. Any other stays in the text.
- A message is RFC 5424 if it begins with a priority, `1 `, and a valid time or `-`. A time of `-` stays `-`.
- A traditional time is `Oct 11 22:14:15`, `Oct 11 2003 22:14:15` or RFC 3339. The first two may have a fraction and a final colon, and the month may be in either case.
- A time that doesn't exist, such as February 30 or a leap second, counts as no time.
- February 29 with no year goes to the nearest leap year, even if that's years ahead.
- A time keeps its sender's offset. Its fraction is cut to microseconds, and written with 0, 3 or 6 digits.
- After a traditional time, `name:` and a space, or `name[id]:`, is the program. One word before that is the host, so "Starting backup: done" from a sender that gives neither is read as both, with no mark.
- A lone `-` is never a name. In `- su[-]: hi` it means that there's no host and no process ID. In any other place in a traditional message, it's text.
- Only RFC 5424 messages have structured fields. Brackets in any other are text.
- A name that's too long for RFC 5424 isn't shortened. The text begins there instead.
- Repeated elements and fields are kept, in order. In a value, a bare `]` or a stray `\` is accepted, and escaped when it's written.
- A byte order mark before the text is kept while any text is, and is never added.
- An element that's exactly the marks of an earlier relay is read as marks, wherever it stands, and is written first. Several are merged into one. If the structured data breaks off after it, the marks are still set, and all of that data is text.
