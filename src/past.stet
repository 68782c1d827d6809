// What a call's last answer means for the next one.

import ./capabilities { Capabilities }
import ./connection { Connection }
import ./formats { AgreedFormat, UsedNumber }
import ./negotiation { Section, Stream }
import ./sdp
import ./transports

// What the last answer agreed. Before a call's first, that's nothing.
pub data Past { sections: [Section] = [], connections: [Connection] = [] }

// Returns the stream that runs on if a section with this position, kind and mid is accepted.
pub fn Past.stream_for(self, position: Int, kind: Str, mid: Text?) -> read Stream? {
  section = try @sections.get(position)
  :accepted(stream) = section.outcome else return none
  if section.kind.equals_no_case_ascii(kind) and section.mid == mid { stream } else { none }
}

// Returns every number that has been agreed for that stream.
pub fn Past.numbers_for(self, position: Int, offered: sdp.Section) -> List<UsedNumber> {
  stream = @stream_for(position, offered.kind, offered.mid) else return []
  stream.formats.map(format => UsedNumber {
    payload_type: format.payload_type,
    encoding: format.encoding,
  }) + stream.retired_numbers
}

// Whether a stream with this position, kind and mid, if it runs on, gives no number of its last
// answer to another encoding, and passes them all on to the next. That includes the retired ones.
pub spec fn Past.keeps_numbers(
  self,
  position: Int,
  kind: Str,
  mid: Text?,
  agreed: [AgreedFormat],
  retired: [UsedNumber],
) -> Bool {
  opaque

  if @sections.get(position) is some(section)
      and section.outcome is :accepted(before)
      and kind.equals_no_case_ascii(section.kind)
      and mid == section.mid {
    (every format in before.formats {
      formats.keep_number(agreed, retired, format.payload_type, format.encoding)
    })
      and every used in before.retired_numbers {
        formats.keep_number(agreed, retired, used.payload_type, used.encoding)
      }
  }
}

// Whether each connection records its transport, and one that continues has the old one's address
// and port. No old connection continues twice.
pub spec fn Past.is_continued_in(self, connections: [Connection], given: Capabilities) -> Bool {
  opaque

  every at, path in connections {
    given.transports.get(path.transport) is some(transport)
      and path.local_address == transport.address
      and path.local_port == transport.port
      and if path.continues is some(index) {
        index < @connections.size
          and @connections[index].is_on(transport)
          and every earlier in 0..at { connections[earlier].continues != index }
      }
  }
}

// Whether an old connection's transport is still listed and suits that carrier, and no other old
// connection had its address and port.
pub spec fn Past.could_keep(
  self,
  index: Size,
  carrier: sdp.Section,
  offer: sdp.Offer,
  given: Capabilities,
) -> Bool {
  any transport in given.transports {
    connection.is_alone_on(index, @connections, transport)
      and transports.suits_section(transport, carrier, offer.attributes, given)
  }
}

// Returns the last answer's stream at this position, if it runs on in that section of the new one.
spec fn Past.running_in(self, section: Section, position: Int) -> Stream? {
  before = try @sections.get(position)
  :accepted(stream) = before.outcome else return none
  runs_on = section.outcome is :accepted(_)
    and section.kind.equals_no_case_ascii(before.kind)
    and section.mid == before.mid
  if runs_on { stream } else { none }
}

// Whether the stream at this position continues its connection, if it runs on and could keep its
// transport, and the streams that run on share that connection with it just if they did before.
pub spec fn Past.keeps_transport(
  self,
  position: Int,
  sections: [Section],
  connections: [Connection],
  offer: sdp.Offer,
  given: Capabilities,
) -> Bool {
  opaque

  section = sections.get(position) else return true
  before = @running_in(section, position) else return true
  :accepted(now) = section.outcome else return true
  path = connections.get(now.connection) else return false
  carrier = offer.sections.get(path.section) else return false
  is_intact = every at, other in sections {
    if @running_in(other, at) is some(other_before) and other.outcome is :accepted(other_now) {
      (other_before.connection == before.connection) == (other_now.connection == now.connection)
    }
  }

  if is_intact and @could_keep(before.connection, carrier, offer, given) {
    path.continues == before.connection
  }
}
