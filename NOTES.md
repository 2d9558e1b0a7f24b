# Notes

## Open questions
- **What is "the sender's clock offset"?** It's taken as the sender's offset from UTC, in minutes east, and not as a measured drift. It applies only to a time that has no zone of its own.
- **Which enterprise number should the marks use?** RFC 5424 wants one in the name of any private element. `inferred@32473` uses the number that's reserved for examples, until the owner has one.
- **What goes once the free text is gone?** Structured fields are dropped whole, last first, since a shortened value would pass for a true one. The room that this frees isn't given back to the text. If the header and the marks don't fit, there's no line.

## Rules that must always hold
1. One message never becomes two lines, whatever line breaks it contains.
2. No line is longer than the relay's limit.
3. Shortening never splits a character or an escape.
4. No field is lost while any free text is left, and nothing is lost from a message that fits.
5. A missing year is the one that puts the message nearest its arrival, even across New Year's Eve.
6. A guess never passes for something that the sender said.
7. No message, however broken, crashes or hangs the collector.
