// Shows that the claims on `parse` and `parse_from` keep a name and a host from passing for each
// other.

part of mixlog

pub proof fn name_is_told_from_host(
  packet: [u8],
  arrival_micros: Int,
  offset_minutes: Int,
  sender: [u8],
) {
  require refusal(packet, arrival_micros, offset_minutes) is none

  // The collector's word never replaces the sender's, or passes for it.
  claim {
    own_host = parse(packet, arrival_micros, offset_minutes).host
    named = parse_from(packet, arrival_micros, offset_minutes, sender)
    named.host == own_host or (own_host.size == 0 and named.inferred.sender)
  }

  // Nor does the sender's word pass for the collector's.
  claim {
    named = parse_from(packet, arrival_micros, offset_minutes, sender)
    if named.inferred.sender and named.style is not :rfc5424 {
      sender.size > 0 and named.host.bytes == sender and not named.inferred.host
    }
  }
}
