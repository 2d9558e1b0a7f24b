// The element for what network gear says in its header, which RFC 5424's header has no place for.

import ./arrival { Arrival }
import ./message { Element, Field }
import ./parts

// Returns the device's element, or no element if it would have no field. The arrival time is there
// for a reader who can't trust a time that's flagged. A number that wasn't sent is empty.
pub fn elements(
  is_flagged: Bool,
  counter: [u8],
  sequence: [u8],
  arrival: Arrival,
) -> List<Element> {
  claim parts.is_device_data(result, is_flagged, counter, sequence, arrival.time)

  var fields = List<Field>()
  if is_flagged {
    var arrived = ""
    arrival.stamp().add_to(edit arrived)
    fields.push(Field { name: "arrived", value: arrived.into_bytes() })
  }

  if not counter.is_empty() { fields.push(Field { name: "counter", value: counter }) }
  if not sequence.is_empty() { fields.push(Field { name: "sequence", value: sequence }) }
  if fields.is_empty() { [] } else { [Element { id: "device@32473", fields }] }
}
