// The element for what network gear says in its header, which RFC 5424's header has no place for.

import ./arrival { Arrival }
import ./message { Element, Field }
import ./parts

// Returns the device's element, or no element if it would have no field. The arrival time is there
// for a reader who can't trust a time that's flagged.
pub fn elements(is_flagged: Bool, arrival: Arrival) -> List<Element> {
  claim parts.is_device_data(result, is_flagged, arrival.time)

  var fields = List<Field>()
  if is_flagged {
    var arrived = ""
    arrival.stamp().add_to(edit arrived)
    fields.push(Field { name: "arrived", value: arrived.into_bytes() })
  }

  if fields.is_empty() { [] } else { [Element { id: "device@32473", fields }] }
}
