// Reads traditional and RFC 5424 syslog messages, and writes each as one line of RFC 5424.

must not panic

part proofs/mixlog

import ./arrival { Arrival, UnixMicros }
import ./line { Loss }
import ./marks { Inferred }
import ./message { Message }
import ./modern
import ./parts
import ./priority { default_priority, read_priority }
import ./promises {
  guesses_in, has_honest_priority, has_honest_time, has_likely_names, holds_line, is_lack_of_room,
  refusal,
}
import ./rules { can_be_host }
import ./said
import ./stamp { Offset }
import ./traditional

// Why there's no result. `no_room` has the size of the header and the marks, which are never
// dropped.
pub type Problem = empty | bad_arrival_time | bad_offset | no_room(Size)

// The line is the first `size` bytes of the buffer.
pub data Written { size: Size, loss: Loss }

// A sender's framing may leave these at the end of a message.
const terminators = ascii_set("\n\r\0")

// Reads one message. `arrival_micros` counts from the start of 1970 in UTC, and `offset_minutes` is
// how far ahead of UTC the sender's clock is. No message is refused unless it's empty: what can't
// be recognized is kept as text. The result points into `packet`.
export fn parse(packet: [u8], arrival_micros: Int, offset_minutes: Int) -> Message fails Problem {
  claim terminates
  claim fails == (refusal(packet, arrival_micros, offset_minutes) is not none)
  claim if fails Problem(problem) { refusal(packet, arrival_micros, offset_minutes) == problem }

  // A guess never passes for something that the sender said.
  claim if succeeds { has_honest_priority(result, said.body(packet)) }
  claim if succeeds {
    has_honest_time(result, said.body(packet), Arrival {
      time: arrival_micros,
      offset: offset_minutes,
    })
  }

  // Nothing else is marked either. `account_for` says which marks an RFC 5424 message has.
  claim if succeeds and result.style is not :rfc5424 {
    result.inferred == guesses_in(result, said.body(packet), arrival_micros)
  }

  // Nothing is lost or made up.
  claim if succeeds { parts.account_for(result, said.body(packet), arrival_micros) }

  // Text isn't taken for a name unless it's spelled as one.
  claim if succeeds and result.style is not :rfc5424 {
    has_likely_names(result, said.after_priority(said.body(packet)), arrival_micros)
  }

  // These are tested here, since a value that broke a parameter's type would stop the C program.
  time = UnixMicros.of(arrival_micros) else fail :bad_arrival_time
  offset = Offset.of(offset_minutes) else fail :bad_offset

  bytes = packet.trim_end_chars(terminators)
  if bytes.is_empty() { fail :empty }

  arrival = Arrival { time, offset }
  if read_priority(bytes) is some((priority, rest)) {
    return modern.parse(priority, rest, offset) else traditional.parse(priority, rest, arrival)
  }

  var found = traditional.parse(default_priority, bytes, arrival)
  found.inferred.priority = true
  found
}

// Reads one message as `parse` does. `sender` is your name for whoever sent it. If the message
// isn't RFC 5424 and has no host, that becomes its host, with the `sender` mark. A name counts as
// none unless it's 1 to 255 bytes from `!` to `~`, and isn't a lone dash. The result points into
// `packet` and `sender`.
export fn parse_from(
  packet: [u8],
  arrival_micros: Int,
  offset_minutes: Int,
  sender: [u8],
) -> Message fails Problem {
  claim terminates
  claim fails == (refusal(packet, arrival_micros, offset_minutes) is not none)
  claim if fails Problem(problem) { refusal(packet, arrival_micros, offset_minutes) == problem }

  // Only the host and its mark may differ from what `parse` gives, so its claims cover the rest.
  claim if succeeds {
    unnamed = parse(packet, arrival_micros, offset_minutes)
    if not said.is_rfc5424(said.body(packet)) and unnamed.host.size == 0 and can_be_host(sender) {
      result.host.bytes == sender
        and result == Message {
          ..unnamed,
          host: result.host,
          inferred: Inferred { ..unnamed.inferred, sender: true },
        }
    } else {
      result == unnamed
    }
  }

  parse(packet, arrival_micros, offset_minutes).with_sender(sender)
}

// Reads one message as `parse` does, and writes it at the start of `buffer`, as one line of RFC
// 5424 in UTF-8 with no newline or zero byte after it. The buffer's size is the relay's limit. It
// mustn't overlap the packet. There's nothing to free.
export fn rewrite(
  packet: [u8],
  arrival_micros: Int,
  offset_minutes: Int,
  edit buffer: [u8],
) -> Written fails Problem {
  spec refused = refusal(packet, arrival_micros, offset_minutes)
  claim terminates
  claim if succeeds {
    expected = line.within(parse(packet, arrival_micros, offset_minutes), buffer.size)
    refused is none and holds_line(buffer, result, expected)
  }

  claim if fails { buffer == old buffer }
  claim if fails Problem(problem) {
    match refused {
      some(reason) => problem == reason
      none => is_lack_of_room(problem, parse(packet, arrival_micros, offset_minutes), buffer.size)
    }
  }

  rewrite_from(packet, arrival_micros, offset_minutes, [], edit buffer)
}

// Reads one message as `parse_from` does, and writes it as `rewrite` does. The buffer mustn't
// overlap the packet or the name.
export fn rewrite_from(
  packet: [u8],
  arrival_micros: Int,
  offset_minutes: Int,
  sender: [u8],
  edit buffer: [u8],
) -> Written fails Problem {
  spec refused = refusal(packet, arrival_micros, offset_minutes)
  claim terminates
  claim if succeeds {
    expected = line.within(parse_from(packet, arrival_micros, offset_minutes, sender), buffer.size)
    refused is none and holds_line(buffer, result, expected)
  }

  claim if fails { buffer == old buffer }
  claim if fails Problem(problem) {
    match refused {
      some(reason) => problem == reason
      none => is_lack_of_room(
        problem,
        parse_from(packet, arrival_micros, offset_minutes, sender),
        buffer.size,
      )
    }
  }

  entry = parse_from(packet, arrival_micros, offset_minutes, sender)
  fitted = line.within(entry, buffer.size) catch e { fail Problem.no_room(e.needed) }
  buffer[..fitted.text.size].copy_from(fitted.text)
  Written { size: fitted.text.size, loss: fitted.loss }
}
