// Decides whether a connection uses ICE, by which the two sides find each other's real addresses.
// It does if both give it an ice-ufrag line that isn't empty.

import ./capabilities { Capabilities, Transport }
import ./connection
import ./sdp { Attribute }

// Which sides have given a ufrag, before a transport is chosen. The other side's may be in the
// session or the section, and the server's in the session or the transport.
pub data Ice { they_have_ufrag: Bool, we_have_ufrag: Bool }

pub fn Ice.of_session(offer: sdp.Offer, given: Capabilities) -> Ice {
  Ice {
    they_have_ufrag: sdp.has_line(offer.attributes, "ice-ufrag"),
    we_have_ufrag: has_our_ufrag(given.session_attributes),
  }
}

// Adds the lines of the section whose address the connection uses.
pub fn Ice.with_section(self, carrier: sdp.Section) -> Ice {
  Ice { ..self, they_have_ufrag: @they_have_ufrag or sdp.has_line(carrier.attributes, "ice-ufrag") }
}

pub fn Ice.is_in_use_on(self, transport: Transport) -> Bool {
  @they_have_ufrag and (@we_have_ufrag or has_our_ufrag(transport.attributes))
}

// The server's lines haven't been through the parser, so they may be in any case, and padded.
fn has_our_ufrag(attributes: [Attribute]) -> Bool {
  attributes.any(
    line => line.name.equals_no_case_ascii("ice-ufrag") and not line.value.trim().is_empty()
  )
}

// Only claims use the rest of this file.

pub spec fn Ice.is_for_session(self, session: [Attribute], given: Capabilities) -> Bool {
  @they_have_ufrag == connection.gives(session, "ice-ufrag")
    and @we_have_ufrag == connection.gives_ufrag(given.session_attributes)
}

pub spec fn expected(carrier: sdp.Section, session: [Attribute], given: Capabilities) -> Ice {
  Ice {
    they_have_ufrag: connection.offers_ice(carrier, session),
    we_have_ufrag: connection.gives_ufrag(given.session_attributes),
  }
}
