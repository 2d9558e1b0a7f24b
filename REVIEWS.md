# Reviews

## 2027-01-07, of b5a8de5
**No bug was found.** All of this went through the released C library:
- About 160 messages by hand: real devices' headers, near misses of each form, text that looks like a header or marks, a message inside another, odd names, and the ends of the arrival's range.
- 200,000 messages built from a known answer, with years checked against another calendar, at New Year's Eve, ties, leap days, 2100 and offsets of ±23:59.
- 47,000 jumbled messages, at 3 million limits in all. Each line fitted, was one line of UTF-8 in RFC 5424's grammar, kept its marks, and was left alone by a second relay.
- 21 kinds of 16 MB message. The slowest took 1.7 s, and the largest about 500 MB.
- Eight threads at once, messages dropped by another thread, and failed allocations inside `mixlog_TRY`. Memory didn't grow over 8 million rounds.
- README.md's examples, and the small collector with several senders and with empty, repeated, binary and 65,507-byte datagrams.

### For the owner to decide
Each of these was seen, looks deliberate, and could hurt a user. The likeliest to matter come first. The arrival is 2027-01-06T00:00:00Z, the offset is 60 and the name is `203.0.113.9`.

1. **Any sender can forge the `sender` mark.** `<166>1 2027-01-06T00:00:00Z 192.0.2.7 %ASA-6-302013 - - [inferred@32473 parts="time,sender"] Built` goes out unchanged, whoever sent it. That's byte for byte the line that the collector writes for a real message from 192.0.2.7. The ticket asks for a relay's marks to be kept, but the collector can't say which senders are relays, so the mark is no evidence of where a message came from.
2. **A host with any byte but letters, digits and `.-_:%` isn't read, and the program goes with it.** `<30>Jan  5 23:59:01 src@web1 sshd[1]: hi` is from `203.0.113.9`, with no program, and the text `src@web1 sshd[1]: hi`. So are `web1/web1` and `(none)`, which chained relays and unnamed Linux machines send. Before the time, it costs the time and the counter too: `<189>12: sw1/2: *Jan  5 23:59:01 UTC: %SYS-5-RELOAD: now` is all text. A test fixes this spelling, but NOTES.md says just "One word before that is the host", and RFC 5424 can carry these hosts. Should the rule change, or the reader?
3. **Text can be taken out of a message as its header, with no mark on that part.**
   - `<13>Jan  5 23:59:01 web1 {"level": "warn", "n": 3}` has the program `{"level"` and the text `"warn", "n": 3}`, which is no longer JSON.
   - `<13>Jan  5 23:59:01 2000 packets dropped` is filed in the year 2000, from `packets`.
   - `<13>Jan  5 23:59:01 Starting backup: done` is from `Starting`, and `<13>Jan  5 23:59:01 link is down` is from `link`, with the `host` mark. Both keep the collector's name out.
4. **An unlisted zone, `PM`, or a year that's out of range becomes a host or a program.** `<30>Jan  5 23:59:01 AEST sshd[1]: hi` is from `AEST`, with no `host` mark. So is `-05:00` in that place. `<30>Jan  5 11:59:01 PM sshd[1]: hi` is from `PM`, and twelve hours early. `<30>Jan  1 00:00:01 2036 UTC: %SYS-5-X: hi`, from a wrong clock, has the host `2036` and the program `UTC`.
5. **A time that isn't read costs the whole header.** With `2027-01-05T23:59:01+0100`, `2027-01-05 23:59:01` or a leap second, the message gets the arrival time and the collector's name, both marked. Its own host, program and fields are text, even after `<30>1 `. Behind a relay, such a message is filed under the relay's name.
6. **One long field costs all that follows it.** At a limit of 480, `<1>1 - h a - - [a x="…"][b user="root"] hello`, with 500 bytes in `x`, becomes the 18 bytes `<1>1 - h a - - [a]`.
7. **A later reader can't tell that a line was cut.** At a limit of 25, `<1>1 - h a - - - pay 1000000` ends `pay 1000`. A cut can also take the accent off a letter, or split a `\"` in broken structured data.
8. **A name that RFC 5424 can't carry is ignored, and the call doesn't say so.** This is the open question in NOTES.md. It also catches `fw1` with a newline or its zero byte after it, which are easy slips in C.
9. **Marks that another program has altered can be dropped.** At a limit of 30, `<1>1 - h a - - [inferred@32473 parts="sender,year"] hello` becomes `<1>1 - h a - - -`, so the guesses pass for facts.
10. **A sender's `#012` can't be told from a line feed,** so undoing the escapes can add a line break that was never sent.

## 2027-01-07, a second review, of d4d474e
**No bug was found.** The code is as it was for the review above, so this one looked elsewhere. It all went through the released C library:
- 3 million messages, against a separate reader and writer in Python. They were every one-byte change to eight messages, every run of up to five of 17 header words, and every run of up to six of 10 pieces of structured data. Each line was the same from both, and was left alone by a second relay with another clock, offset and name.
- The same messages with no name, against a build from before names were added. No answer differed, and that version's C tests pass unchanged.
- What the proofs take from the standard library: near misses of a date, the end of February in each year from 0 to 9999, an arrival on every day in range, and every UTF-8 character and its near misses, in text and in a value.
- The C boundary: 220,000 calls with the packet, the name and the buffer against unmapped pages, on a 32 KB stack and under valgrind. Also null pointers of size 0, a name inside the packet, a 5 GB limit, and callers in C99 and C++, linked statically or as a shared library.
- Real senders to the small collector: `logger` in both styles, Python's `SysLogHandler` and Go's `log/syslog`. Also three collectors in a row with falling limits, a full disk, and about 70 more messages by hand.
- 17 kinds of message at 1 MB and 16 MB, at two limits. Time grew with the size and not with the limit. The worst took 1.4 s, and the largest about 500 MB, as README.md says.

### For the owner to decide
These add to the ten above, with the same arrival, offset and name. Each was seen, and breaks no written rule.

11. **An offset after `GMT` or `UTC` is ignored, and the time isn't marked.** `<189>Jan  5 23:59:01 GMT +08:00 sw1 su: hi` goes out as `2027-01-05T23:59:01Z`, eight hours late, with no `offset` mark. Its text is `+08:00 sw1 su: hi`. Unlike an unlisted zone, this wrong offset passes for the sender's.
12. **An RFC 5424 header that's a word short takes its structured data apart.** `<30>1 - h su 7 [a user="root"] hi` has the message ID `[a`, and the text `user="root"] hi`. It gets the `layout` mark, but that doesn't say that a part before the break is wrong. In `<30>1 - h su - - [ERROR] disk full`, which is valid as it stands, `[ERROR]` is an element and not text.
13. **One bad value turns every field into text.** In `<30>1 - h su - - [a user="root"][b path="C:\"] hi`, the sender didn't escape a final `\`, so the whole element `a` isn't read either. A space between two elements makes the second one text, with no mark, so a limit of 30 cuts the marks off `<30>1 - h su - - [a x="1"] [inferred@32473 parts="year,clock"] hi`.
14. **A program with no space after its colon can become the host.** `<30>Jan  5 23:59:01 sshd:Failed password: root` is from `sshd:Failed`, with the program `password` and no `host` mark. RFC 3164 doesn't ask for that space. A second time does the same: `<30>Jan  5 23:59:01 2027-01-05T22:59:01.5Z app: x` is from `2027-01-05T22:59:01.5Z`. Should a host with a colon have to be an IPv6 address?
15. **The small collector loses datagrams without a word while its output is blocked.** With its reader paused, it printed 979 of 2,000, and nothing on standard error. That's usual for UDP, but README.md doesn't warn someone who builds on it.

## 2027-01-07, the owner's answers
Items 1 to 15 above are all decided.
- **Changed:** the hosts in 2, the JSON in 3, `-05:00` in 4, `+0100` in 5, and 11 and 14. README.md has the rules.
- **Made a rule:** 8, which is rule 14 in NOTES.md.
- All the rest stays as the program behaves.
