# mixlog
A library for C that reads traditional and RFC 5424 syslog messages, and writes each as one line of RFC 5424 within a relay's size limit. It infers a missing year, and marks what it inferred. Your collector keeps the sockets and the clock.

## Build it
    stet release mixlog.stet --lib c -o dist/c
    cc -O2 -iquote dist/c hosts/c/collector.c dist/c/libmixlog.a -pthread -o dist/collector

That's a small collector, which listens on the loopback address. Here it takes one datagram on port 5514, with a limit of 480 bytes, from a sender that's 60 minutes ahead of UTC:

    dist/collector 5514 480 60 1 &
    sleep 1; bash -c 'echo "<34>Dec 31 23:59:58 gate su[77]: failed" > /dev/udp/127.0.0.1/5514'

In January 2027, it prints:

    <34>1 2026-12-31T23:59:58+01:00 gate su 77 - [inferred@32473 parts="year,offset"] failed

test/hosts.sh runs the C tests and the collector's.

## Call it
```c
#include <stdio.h>
#include "mixlog.h"

int main(void) {
  const uint8_t text[] = "<34>Dec 31 23:59:58 gate su[77]: two\nlines";
  mixlog_Bytes packet = {text, sizeof text - 1};
  int64_t arrival = 1798761602000000;  // Microseconds since 1970: 2027-01-01T00:00:02Z.
  int64_t offset = 0;                  // Minutes that the sender's clock is ahead of UTC.

  uint8_t line[480];  // The buffer's size is the limit.
  mixlog_WrittenOrProblem written =
      mixlog_rewrite(packet, arrival, offset, (mixlog_MutableBytes){line, sizeof line});
  if (written.kind != mixlog_WrittenOrProblem_ok) return 1;
  printf("%.*s\n", (int)written.ok.size, line);

  mixlog_MessageOrProblem parsed = mixlog_parse(packet, arrival, offset);
  if (parsed.kind != mixlog_MessageOrProblem_ok) return 1;
  printf("from %.*s\n", (int)parsed.ok.host.size, parsed.ok.host.data);
  mixlog_drop_Message(&parsed.ok);
}
```
    <34>1 2026-12-31T23:59:58Z gate su 77 - [inferred@32473 parts="year,offset"] two#012lines
    from gate

- `mixlog_rewrite` writes the line with no newline or zero byte after it, and `loss` says what it left out. The buffer mustn't overlap the packet.
- `mixlog_parse` gives the style, priority, time, host, program, structured fields, text and marks. They point into the packet, so keep that until you've dropped the message.
- There's no result if the message is `empty`, if the arrival time is outside the years 1970 to 9999, if the offset is a day or more, or if there's `no_room` for the header and the marks.
- There's no state, so any thread may call. A typical rewrite takes under a microsecond. Time and memory grow with the message, and not with the limit: 16 MB of tiny elements takes about 250 MB. Running out of memory aborts the process, unless the call is inside `mixlog_TRY`.

## What it writes
The marks are the first element of the structured data, and are left out if nothing was inferred.

| Mark | What it means |
|-|-|
| `priority` | There was none, so it's 13 (user.notice) |
| `time` | None could be read, so it's the arrival time, and all that follows the priority is text |
| `year` | It's the one that puts the message nearest its arrival |
| `offset` | The time had no zone, so it has the offset that you gave |
| `host` | No `program:` followed it, so it may be the first word of the text |
| `layout` | An RFC 5424 header broke off, so the text begins at the part that couldn't be read |

A control character, or a byte that isn't UTF-8, is written in octal, as in `#012`. Unicode's other controls and line breaks are written in hex, as in `#u2028`.

A line that's too long loses the end of its free text. If it's too long with no text at all, it also loses whole structured fields, last first. NOTES.md has the smaller rules.

## What's proved
For every message, arrival time, offset and limit:
- A call ends, and doesn't panic, given enough memory.
- The line is within the limit, is valid UTF-8, and has no control character or line break.
- With a valid time and offset, a message gets its line unless it's empty, or the header and the marks don't fit. Those two are never shortened.
- A line that fits is written whole. Shortening takes fields from it only if it's too long with no text.
- When only the text is shortened, the line is a start of the whole one, and is cut at the last place that fits and splits no character or escape. If none of the text is left, the space before it goes too.
- Given a month, a day and a time, the chosen year is the nearest to the arrival of all those from 0 to 9999 that have that day, and the earlier in a tie.

## What's only tested
- Telling the styles apart, finding each part (including that month, day and time), and setting the marks.
- That the whole line is RFC 5424 and has all that the message said, and that a second relay leaves it as it is.
- That fields are dropped whole and last first, with no text left and no escape split. This is compared with a plain model at every limit.
- The C side: the collector, calls from several threads, and messages of 16 MB.
