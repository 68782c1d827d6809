// Accepts or refuses each section of an offer (RFC 3264, section 6).

import ./capabilities { Server }
import ./connection { Connection }
import ./direction { Direction }
import ./formats { AgreedFormat, DroppedFormat, Selection }
import ./sdp

// Why a section was refused.
pub table Refusal      | message: Str {
  disabled             | "the offer turned it off"
  unsupported_kind     | "the server doesn't handle this kind of media"
  unsupported_protocol | "the server doesn't accept this protocol"
  no_address           | "it has no address"
  unsupported_address  | "it isn't for a single IP address and port"
  no_common_format     | "the two sides have no format in common that carries media"
  no_transport         | "the server has no transport left for it"
}

// A stream that both sides have agreed on.
pub data Stream {
  // An index into both the answer's connections and the server's transports.
  connection: Size,
  // What the server does. It may be inactive, which keeps the stream for later.
  direction: Direction,
  // These are in the offer's order, so the other side prefers the first.
  formats: List<AgreedFormat>,
}

pub type Outcome = accepted(Stream) | refused(Refusal)

// What became of one of the offer's media sections.
pub data Section {
  // As in the offer, such as "audio".
  kind: Text,
  protocol: Text,
  mid: Text?,
  outcome: Outcome,
  // The formats that were tried and left out.
  dropped: List<DroppedFormat>,
}

pub data Agreement { sections: List<Section>, connections: List<Connection> }

pub fn settle(offer: sdp.Offer, server: Server) -> Agreement {
  session_direction = direction.stated_in(offer.attributes) else :sendrecv
  var sections = List<Section>(), connections = List<Connection>()
  for offered in offer.sections {
    Review { refusal, local_direction, selection } = review(offered, server)
    outcome: Outcome = if refusal is some(reason) {
      :refused(reason)
    } else if connections.size == server.capabilities.transports.size {
      :refused(:no_transport)
    } else {
      connections.push(connection.to(offered))
      offered_direction = direction.stated_in(offered.attributes) else session_direction
      :accepted(Stream {
        connection: connections.size - 1,
        direction: direction.answer(offered_direction, local_direction),
        formats: selection.agreed,
      })
    }

    sections.push(Section {
      kind: offered.kind,
      protocol: offered.protocol,
      mid: offered.mid,
      outcome,
      dropped: selection.dropped,
    })
  }

  Agreement { sections, connections }
}

// What can be decided about a section without looking at the others.
data Review {
  refusal: Refusal?,
  local_direction: Direction = :inactive,
  selection: Selection = Selection {},
}

fn review(offered: sdp.Section, server: Server) -> Review {
  if offered.port == 0 { return Review { refusal: :disabled } }
  local = server.media(offered.kind) else return Review { refusal: :unsupported_kind }
  if not server.capabilities.protocols.any(
    protocol => protocol.equals_no_case_ascii(offered.protocol)
  ) {
    return Review { refusal: :unsupported_protocol }
  }

  if address_refusal(offered) is some(refusal) { return Review { refusal } }

  selection = formats.select(offered, local.formats)
  has_media = selection.agreed.any(format => format.encoding.carries_media())
  Review {
    refusal: if has_media { none } else { :no_common_format },
    local_direction: local.direction,
    selection,
  }
}

// Multicast has rules of its own, under which directions mean something else.
fn address_refusal(offered: sdp.Section) -> Refusal? {
  address = offered.address else return :no_address
  if address.is_unicast and not offered.has_port_range { none } else { :unsupported_address }
}
