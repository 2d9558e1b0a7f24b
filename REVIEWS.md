# Reviews

## 2027-01-07, of b5a8de5
**No bug was found.** All of this went through the released C library:
- About 160 messages by hand: real devices' headers, near misses of each form, text that looks like a header or marks, a message inside another, odd names, and the ends of the arrival's range.
- 200,000 messages built from a known answer, with years checked against another calendar, at New Year's Eve, ties, leap days, 2100 and offsets of ±23:59.
- 47,000 jumbled messages, at 3 million limits in all. Each line fitted, was one line of UTF-8 in RFC 5424's grammar, kept its marks, and was left alone by a second relay.
- 21 kinds of 16 MB message. The slowest took 1.7 s, and the largest about 500 MB.
- Eight threads at once, messages dropped by another thread, and failed allocations inside `mixlog_TRY`. Memory didn't grow over 8 million rounds.
- README.md's examples, and the small collector with several senders and with empty, repeated, binary and 65,507-byte datagrams.

### For the owner to decide
Each of these was seen, looks deliberate, and could hurt a user. The likeliest to matter come first. The arrival is 2027-01-06T00:00:00Z, the offset is 60 and the name is `203.0.113.9`.

1. **Any sender can forge the `sender` mark.** `<166>1 2027-01-06T00:00:00Z 192.0.2.7 %ASA-6-302013 - - [inferred@32473 parts="time,sender"] Built` goes out unchanged, whoever sent it. That's byte for byte the line that the collector writes for a real message from 192.0.2.7. The ticket asks for a relay's marks to be kept, but the collector can't say which senders are relays, so the mark is no evidence of where a message came from.
2. **A host with any byte but letters, digits and `.-_:%` isn't read, and the program goes with it.** `<30>Jan  5 23:59:01 src@web1 sshd[1]: hi` is from `203.0.113.9`, with no program, and the text `src@web1 sshd[1]: hi`. So are `web1/web1` and `(none)`, which chained relays and unnamed Linux machines send. Before the time, it costs the time and the counter too: `<189>12: sw1/2: *Jan  5 23:59:01 UTC: %SYS-5-RELOAD: now` is all text. A test fixes this spelling, but NOTES.md says just "One word before that is the host", and RFC 5424 can carry these hosts. Should the rule change, or the reader?
3. **Text can be taken out of a message as its header, with no mark on that part.**
   - `<13>Jan  5 23:59:01 web1 {"level": "warn", "n": 3}` has the program `{"level"` and the text `"warn", "n": 3}`, which is no longer JSON.
   - `<13>Jan  5 23:59:01 2000 packets dropped` is filed in the year 2000, from `packets`.
   - `<13>Jan  5 23:59:01 Starting backup: done` is from `Starting`, and `<13>Jan  5 23:59:01 link is down` is from `link`, with the `host` mark. Both keep the collector's name out.
4. **An unlisted zone, `PM`, or a year that's out of range becomes a host or a program.** `<30>Jan  5 23:59:01 AEST sshd[1]: hi` is from `AEST`, with no `host` mark. So is `-05:00` in that place. `<30>Jan  5 11:59:01 PM sshd[1]: hi` is from `PM`, and twelve hours early. `<30>Jan  1 00:00:01 2036 UTC: %SYS-5-X: hi`, from a wrong clock, has the host `2036` and the program `UTC`.
5. **A time that isn't read costs the whole header.** With `2027-01-05T23:59:01+0100`, `2027-01-05 23:59:01` or a leap second, the message gets the arrival time and the collector's name, both marked. Its own host, program and fields are text, even after `<30>1 `. Behind a relay, such a message is filed under the relay's name.
6. **One long field costs all that follows it.** At a limit of 480, `<1>1 - h a - - [a x="…"][b user="root"] hello`, with 500 bytes in `x`, becomes the 18 bytes `<1>1 - h a - - [a]`.
7. **A later reader can't tell that a line was cut.** At a limit of 25, `<1>1 - h a - - - pay 1000000` ends `pay 1000`. A cut can also take the accent off a letter, or split a `\"` in broken structured data.
8. **A name that RFC 5424 can't carry is ignored, and the call doesn't say so.** This is the open question in NOTES.md. It also catches `fw1` with a newline or its zero byte after it, which are easy slips in C.
9. **Marks that another program has altered can be dropped.** At a limit of 30, `<1>1 - h a - - [inferred@32473 parts="sender,year"] hello` becomes `<1>1 - h a - - -`, so the guesses pass for facts.
10. **A sender's `#012` can't be told from a line feed,** so undoing the escapes can add a line break that was never sent.
