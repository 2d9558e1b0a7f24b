# mixlog
mixlog is a library for a syslog collector or relay that's written in C. Devices on one network rarely agree on what a log message looks like. Some send the traditional style, which often has no year or time zone, and others send the modern style of RFC 5424. This library reads both, and writes each message as one line of RFC 5424 within a size limit that you choose.

Your program keeps the sockets and the clock. It passes in each message, the time that it arrived, and how far the sender's clock is ahead of UTC. Suppose that this arrives just after midnight on January 1, 2027, from a sender on UTC:

    <34>Dec 31 23:59:58 gate su[77]: failed

The library picks the year that puts it nearest its arrival, and writes this:

    <34>1 2026-12-31T23:59:58Z gate su 77 - [inferred@32473 parts="year,offset"] failed

The names in `parts` are *marks*. They tell a later reader what the sender didn't say, or didn't vouch for. Here that's the year and the offset from UTC. [The marks](#the-marks) lists them all.

It's proved that one message never becomes two lines, that no line is over your limit, and that a missing year is the nearest one. Some other things are only tested, such as that a host and a program are found after a traditional time. [What's proved](#whats-proved) and [What's only tested](#whats-only-tested) have the full lists, and [Limits](#limits) has the messages that it misreads.

## Try it
The library is written in Stet, so you need `stet` and a C compiler. Run these commands in this folder. The first proves, tests and builds the library, which may take a minute or two. The second builds a small collector that calls it.

    stet release mixlog.stet --lib c -o dist/c
    cc -O2 -iquote dist/c hosts/c/collector.c dist/c/libmixlog.a -pthread -o dist/collector

The collector listens on the loopback address, and names each sender by its address. Start it on port 5514, with a limit of 480 bytes, for senders that are 60 minutes ahead of UTC, and have it stop after one datagram. Then send it a message.

    dist/collector 5514 480 60 1 &
    sleep 1; bash -c 'echo "<34>Dec 31 2026 23:59:58 gate su[77]: failed" > /dev/udp/127.0.0.1/5514'

It says that it's listening, and then prints this line:

    <34>1 2026-12-31T23:59:58+01:00 gate su 77 - [inferred@32473 parts="offset"] failed

This message has a year, so only its offset is marked. Leave out `2026`, and the collector infers the year from today's date.

While its output is blocked, the small collector reads nothing. Once the socket's buffer is full, it loses datagrams, and doesn't say so.

## Call it from C
This program rewrites a message that has no year and a line break in its text, and then reads its host.

```c
#include <stdio.h>
#include "mixlog.h"

int main(void) {
  const uint8_t text[] = "<34>Dec 31 23:59:58 gate su[77]: two\nlines";
  mixlog_Bytes packet = {text, sizeof text - 1};
  int64_t arrival = 1798761602000000;  // Microseconds since 1970: 2027-01-01T00:00:02Z.
  int64_t offset = 0;                  // Minutes that the sender's clock is ahead of UTC.

  uint8_t line[480];  // The buffer's size is the limit.
  mixlog_WrittenOrProblem written =
      mixlog_rewrite(packet, arrival, offset, (mixlog_MutableBytes){line, sizeof line});
  if (written.kind != mixlog_WrittenOrProblem_ok) return 1;
  printf("%.*s\n", (int)written.ok.size, line);

  mixlog_MessageOrProblem parsed = mixlog_parse(packet, arrival, offset);
  if (parsed.kind != mixlog_MessageOrProblem_ok) return 1;
  printf("from %.*s\n", (int)parsed.ok.host.size, parsed.ok.host.data);
  mixlog_drop_Message(&parsed.ok);
}
```

Save it as dist/example.c, and then build and run it:

    cc -O2 -iquote dist/c dist/example.c dist/c/libmixlog.a -pthread -o dist/example
    dist/example

Its arrival time is fixed, so it always prints these two lines:

    <34>1 2026-12-31T23:59:58Z gate su 77 - [inferred@32473 parts="year,offset"] two#012lines
    from gate

- `mixlog_rewrite` writes the line with no newline or zero byte after it, and `loss` says what it left out. The buffer mustn't overlap the packet.
- `mixlog_parse` gives the style, priority, time, host, program, structured fields, text and marks. They point into the packet, so keep that until you've dropped the message. Test `time.is_some` before you use the time, since an RFC 5424 sender may give none.
- The offset that you give is minutes east of UTC, and not a measured drift.
- There's no result if the message is `empty`, if the arrival time is outside the years 1970 to 9999, if the offset is a day or more, or if there's `no_room` for the header and the marks.
- There's no state, so any thread may call. A typical rewrite takes about a microsecond or less. Time and memory grow with the message, and not with the limit: 16 MB of tiny elements takes up to about 500 MB. Running out of memory aborts the process, unless the call is inside `mixlog_TRY`.

## The marks
The marks are the first element of a line's structured data, which is where RFC 5424 keeps named fields. They're left out if nothing was inferred.

| Mark | What it means |
|-|-|
| `priority` | There was none, so it's 13 (user.notice) |
| `time` | None could be read, so it's the arrival time |
| `year` | It's the one that puts the message nearest its arrival |
| `offset` | The time had no offset, and no zone's name that settles one, so it has the offset that you gave |
| `host` | No `program:` followed it, so it may be the first word of the text |
| `layout` | An RFC 5424 header broke off, so the text begins at the part that couldn't be read |
| `clock` | The sender put a `*` or `.` before the time, so its clock can't be trusted |
| `sender` | No host was read from the message, so it has the collector's name for whoever sent it |

## Escapes and shortening
A control character, or a byte that isn't UTF-8, is written in octal, as in `#012`. Unicode's other controls and line breaks are written in hex, as in `#u2028`.

A line that's too long loses the end of its free text. If it's too long with no text at all, it also loses whole structured fields, last first. The room that this frees isn't given back to the text. If the header and the marks don't fit, there's no line.

## Name the sender
Many devices put no host in their messages. `mixlog_rewrite_from` and `mixlog_parse_from` also take your name for the sender, such as its address, the answer to a reverse lookup or its entry in your inventory. In the program above:

```c
const uint8_t name[] = "192.0.2.7";
mixlog_Bytes sender = {name, sizeof name - 1};  // The size leaves out the zero byte.

written = mixlog_rewrite_from(packet, arrival, offset, sender, (mixlog_MutableBytes){line, sizeof line});
parsed = mixlog_parse_from(packet, arrival, offset, sender);
```
If the packet is `<166>%ASA-6-302013: Built`, the line is:

    <166>1 2027-01-01T00:00:02Z 192.0.2.7 %ASA-6-302013 - - [inferred@32473 parts="time,sender"] Built

- If a message isn't RFC 5424 and no host is read from it, the name becomes its host, with the `sender` mark. Nothing else changes. An RFC 5424 message keeps the host that it came with, even `-`.
- A name is 1 to 255 bytes from `!` to `~`, and isn't a lone `-`, since RFC 5424 can carry no other host. An empty name is the same as none. So is any other, such as `Main firewall` or `büro-fw`, and the call doesn't say so. Give the address in place of one of those.
- The name and its mark are part of the header, so they're never shortened or dropped, and count toward `no_room`.
- The parsed host may point into the name, so keep that as you do the packet. The buffer mustn't overlap it.

## What it reads
These are the main rules, and NOTES.md has the smaller ones.

### Times
- It reads an RFC 3339 time in either style of message. The offset may be missing, as in `2003-10-11T22:14:15`, and so may its colon, as in `2003-10-11T22:14:15+0100`. In a traditional message, it may have a final colon.
- In a traditional message, it also reads `Oct 11 22:14:15`, `Oct 11 2003 22:14:15` or `2003 Oct 11 22:14:15`, with or without a fraction. It may go on with a year, a zone's name and an offset, at most one of each, in any order, as in `Oct 11 22:14:15 PDT 2003` or `Oct 11 22:14:15 GMT +08:00`. Each is a whole word, after one or more spaces. A final colon is optional, and always ends the time.

An offset is `+` or `-`, and then `hh:mm` or `hhmm`, up to 23:59. Directly after a listed zone's name, it may also be one or two digits of hours, with or without `:mm`, as in `UTC -5` or `IST +5:30`. It wins over the zone's name and over your offset, and has no mark.

A year that comes first, or after the time of day, is four digits, from 1970 to one more than the arrival's year in UTC. No second year is read. A zone is one of these, in capitals, and its name is never written:

| Zone | Hours from UTC |
|-|-|
| UTC, GMT | 0 |
| CET, CEST | +1, +2 |
| EET, EEST | +2, +3 |
| JST | +9 |
| EST, EDT | -5, -4 |
| CDT | -5 |
| MST, MDT | -7, -6 |
| PST, PDT | -8, -7 |
| CST, IST, BST | Each names several zones, so with no offset in digits it gets yours, and the `offset` mark |

### Hosts and programs
These rules are for messages that aren't RFC 5424.

- After the time, `name:` and a space, or `name[id]:`, is the program. One word before that is the host, if it's spelled as one.
- A host has ASCII letters, digits and `.-_:%`.
- It may also have `@`, `/`, `(` and `)`, as in `src@web1` or `(none)`, if it's before the time, or if a program follows it, directly or after a lone colon. Otherwise such a word begins the text, as in `/var is full`.
- After the time, a word with a colon is a host only if it looks like an address. That's hex digits in either case, dots and colons, and then perhaps `%` and one or more letters, digits or `.-_`, as in `fe80::1%eth0`. Any other, such as `sshd:Failed`, begins the text.
- A program's name has any bytes from `!` to `~` but `:`, `[`, `]`, `{` and `"`, so a JSON object stays whole. The `id` in `name[id]:` may have `{` and `"`.

### Routers, switches and firewalls
Network gear often sends a header like this one:

    <189>124: core1: 000456: *Jan  5 23:59:01 UTC: %SYS-5-CONFIG_I: Configured

In a traditional message, these words may come before the time, in this order. Each is optional, and is followed by one or more spaces. A word that begins a time is never one of them.

1. A counter: 1 to 10 digits and a colon.
2. A host and a colon. The host isn't all digits, and doesn't begin with `%`. A lone colon stands for no host.
3. A sequence number, spelled as the counter is. A number that comes first is always the counter.

A `*` or `.` directly before any traditional time says that the device's clock isn't set or synchronized. The time is read as usual, and marked.

If a host came before the time, only a program is looked for after it. Otherwise a host may follow the time, and a lone colon between that host and a program is a separator, as in `fw1 : %ASA-6-302013: Built`.

A message with no time may still begin with a program, or with a counter and then a program, if the program begins with `%` or has the form `name[id]:`. It's then traditional, with the arrival time and the `time` mark. In any other message with no time, all that follows the priority is text.

RFC 5424's header has no place for a counter, a sequence number or the arrival time, so those go in the element `device@32473`. It follows the marks, and `mixlog_parse` gives it too. It has those of these fields that apply, and is left out if none does. When space is tight, it's an ordinary element.

| Field | What it holds |
|-|-|
| `arrived` | The arrival time in UTC, if there was a `*` or `.` |
| `counter` | The counter's digits, as they were sent |
| `sequence` | The sequence number's digits, as they were sent |

## Limits
No reader can know what a sender meant. These are the cases in which this one is known to guess wrong, or to read less than you might expect.

### Times
- A zone that isn't listed isn't known. `22:14:15 AEST: hi` gets your offset, with its mark, and a program called `AEST`.
- A host or a first word that looks like a year, a listed zone or an offset is taken as one, with no mark. So `Oct 11 22:14:15 2000 packets dropped` is filed in the year 2000, and `Oct 11 22:14:15 UTC -5 degrees` at -05:00.
- An offset in another form or place isn't read, and is taken for text or a host. After a listed zone, the time then has that zone's offset with no mark, as in `GMT +530`, `GMT 2026 +8` and `GMT: +08:00`.
- `GMT+08:00`, with no space, isn't read. The time gets your offset, with its mark, and the text begins at that word.
- An RFC 3339 time's offset needs its minutes, so `2027-01-05T23:59:01+01` counts as no time. Nor can a space come before it: `2027-01-05T23:59:01 +0100` gets your offset, with its mark.
- `PM` isn't read. `Jan  5 11:59:01 PM sshd[1]: hi` is twelve hours early, and is from a host called `PM`.
- A space in place of `T` isn't read, so `2027-01-05 23:59:01` counts as no time. In either style, the message gets its arrival time, and its header is text.
- A leap second counts as no time, so the message gets its arrival time, and its header is text.
- An uptime such as `1d02h` isn't read as a time, so `31: 1d02h: %LINK-3-UPDOWN: up` is all text.

### Hosts and programs
- A host that a program follows isn't marked, so "Starting backup: done" from a sender that gives neither is read as both.
- A first word that only looks like a host or a program is taken as one. So `error: Jan  5 23:59:01 is too late` is from a host called `error`, and `items[3]: missing` is from a program called `items`.
- Such a host also keeps the sender's name out. `Jan  5 23:59:01 link is down` is from `link`, with the `host` mark, whatever name you give.
- A word with a colon needn't be a real address, so `add:face` is a host. After the time, `web1:514` isn't one, and no program is read after it. A plain program needs a space after its colon, so `sshd:Failed` gives none.
- A host with a byte that isn't listed, such as `büro-fw` or `web1,web2`, begins the text, so no program is read after it. If it comes before the time, no time is read either.
- After the time, `src@web1 last message repeated` has no host, since no program follows. But `/usr/bin/backup error: disk full` is from `/usr/bin/backup`, with no mark.
- Only `{` and `"` keep structured text whole, so `web1 'level': 'warn'` has the program `'level'`. A real program with one of them in its name is text. JSON isn't taken apart into fields, and is cut as any text is. Nor is `key=value` text read.

### RFC 5424 headers and fields
- An RFC 5424 header that's a word short is misread. `<30>1 - h su 7 [a user="root"] hi` has the message ID `[a`, the text `user="root"] hi` and the `layout` mark.
- One bad value makes all fields text, with the `layout` mark. In `[a user="root"][b path="C:\"]`, the last `\` isn't escaped, so `user` isn't read either.

### Marks and other relays
- Only the exact element that this library writes counts as an earlier relay's marks. One that another program has altered, such as by reordering its names, is an ordinary element. It can be dropped, or follow new marks with the same name. If dropping an added field makes it exact again, a second relay reads it as marks, and writes those first.
- Any RFC 5424 sender can write the exact marks element, and is then taken for an earlier relay. So the `sender` mark is no evidence of where a message came from.
- A relay that was built before the `clock` or the `sender` mark takes marks that have it for an ordinary element, and can drop them. Update the later relays first.
- The marks use 32473, the enterprise number for examples, since this project has none of its own. Other software may use it too.

### Shortening and escapes
- Only the caller is told that a line was shortened. A later reader can't tell it from a whole one.
- A character is a code point, so a cut may take the combining accent off a letter, or leave half of a flag.
- Broken structured data is plain text, so a cut may fall inside one of its fields, or its `\"`.
- A sender's `#` isn't escaped, since each further relay would escape it again. So its own `#012` looks like a line feed.

## What's proved
Stet's compiler proves the rules in this section for every input, and refuses a release if it can't.

For every message, arrival time, offset, name and limit, a call ends, and doesn't panic, given enough memory.

The rules below are about the forms of time, host and program that this page and NOTES.md give. No proof can tell what a sender meant, so the misreadings under Limits still happen. "An earlier relay's marks" are any element that's spelled exactly as this library writes its marks, whoever wrote it.

### Reading a message
These hold of `mixlog_parse` and `mixlog_rewrite`.

- An empty message is refused, and so is an arrival time or an offset that's out of range, each with the right reason. Every other message is read.
- The style is told by the rules above and in NOTES.md.
- If the priority and the time are in a form that's read, they're the sender's, including any year, zone or offset. An offset in digits wins over a zone's name. A fraction is cut to microseconds.
- A missing year is the one from 0 to 9999 that puts the time, at its own offset, nearest the arrival. In a tie, it's the earlier.
- A missing offset is yours, as is that of CST, IST or BST with none in digits. A missing time is the arrival, and a missing priority is 13.
- A year, offset, time or priority that's filled in sets its mark. So does a time with a `*` or `.` before it, a traditional host that no program follows, and an RFC 5424 header that isn't read to its end. There are no other marks, apart from an earlier relay's.
- The counter, host and sequence number before a time are read by the rules above. All else before the time is a separator, or the `*` or `.`. The `device@32473` element has just the fields that apply, in order, with the right values.
- In a message that isn't RFC 5424, a host or a program that's read is spelled by the rules above. After the time, a host with a colon looks like an address, and one with `@`, `/`, `(` or `)` has a program. No program has `{` or `"`, with a time or without.
- A message with no time gets a program just when the rules above give it one.
- An RFC 5424 host, program, process ID and message ID are all read, at least up to the first that the RFC doesn't allow.
- If the structured data is read to its end, an earlier relay's marks are kept, wherever they stand in it.
- Nothing after the time is lost or made up, and nor is anything in a message with no time. It's all in the header's parts, the fields, the marks or the text, in order. Only separators, a dash for a missing part, a value's backslash escapes, and line breaks and zero bytes at the end are left out.

### Naming the sender
These hold of `mixlog_parse_from` and `mixlog_rewrite_from`.

- A name changes nothing that's read but the host and the `sender` mark. Those take room in the line, as any header does.
- The name becomes the host just when the message isn't RFC 5424, no host is read from it and RFC 5424 can carry the name. So a host that's read is never replaced. That a host after a traditional time is found at all is only tested.
- The `sender` mark is set just when the name becomes the host, or an earlier relay's marks have it.

### Writing the line
These hold of the line, with a name or without.

- It's within the limit, is valid UTF-8, and has no control character or line break.
- It begins with the whole header and every mark that's set. If those don't fit, there's no line, the buffer is left alone, and `no_room` has the size that they need. Any other message that's read gets its line.
- If the whole line fits, it has every field and all of the text. The new header, the marks and the escapes count, so a message that arrived within the limit may still be shortened. `loss` says truly whether text or fields were left out.
- When only the text is shortened, it loses its end. The cut is at the last place that fits and splits no character, and no escape such as `#012` or `#u2028`. If none of the text is left, the space before it goes too.
- Fields are dropped only if the line is too long with no text. Then no text is left, and the fields are kept in order up to the first that doesn't fit. Each has its whole value, so no escape in one is split.
- Undoing the escapes gives back the bytes of a text or a value, if it had no `#` of its own.

### What the proofs rest on
The proofs compare the code with plain definitions that are written apart from it, and are only as right as those are. promises.stet says what the calls promise, said.stet what priority and time a packet gives, parts.stet how its other parts stand in it, format.stet how a line is spelled, rules.stet what a line and a name may hold, and calendar.stet what a date means. Like the code, they trust Stet's standard library to read a number or a date such as 2003-10-11.

## What's only tested
No proof covers these, so they're only known for the inputs that the tests try.

- Tests show that the host and the program after a traditional time are found, and that well-formed structured data is taken apart. The proofs would allow a reader that gave up early on those, and kept the rest as text.
- Tests show that a JSON object in a traditional message's text stays whole.
- Tests check the longest that an ID or a field's name, or an RFC 5424 host or program, may be, and the bytes that it may have. For most of those, the proofs use the code's own limits.
- Tests show that the `clock` and `sender` marks last through a chain of relays. It's proved that each line has the marks that were read, but only tested that the next relay reads that line's structured data to its end.
- Tests show that an earlier relay's marks are kept if the structured data breaks off after them.
- Tests show that the line is valid RFC 5424, by the examples in the RFC, and that a second relay leaves a line as it is, apart from the altered marks under Limits.
- Tests run the C side, which is the collector and the addresses that it gives, calls from several threads, and messages and names of 16 MB. No proof limits how long a call takes.

`stet prove` checks the proofs. `stet test --scripts` runs the tests, including those in C and the collector's, which test/hosts.sh builds.
