// The lines that an answer should have, given what was agreed. Only claims use this, and it's kept
// apart from the writer that it checks.

import ./capabilities { Capabilities, Transport }
import ./connection { Connection }
import ./extensions { Extension }
import ./formats { AgreedFormat }
import ./negotiation { Section, Stream }
import ./origin { Origin }
import ./sdp { Attribute }

pub spec fn on_the_wire(lines: [[u8]]) -> [u8] { lines.flat_map(line => line + "\r\n") }

pub spec fn answer_lines(
  origin: Origin,
  offer: sdp.Offer,
  given: Capabilities,
  sections: [Section],
  connections: [Connection],
) -> [[u8]] {
  lines_before(origin, offer, given, sections, connections, sections.size)
}

// The lines above the section at this position.
pub spec fn lines_before(
  origin: Origin,
  offer: sdp.Offer,
  given: Capabilities,
  sections: [Section],
  connections: [Connection],
  at: Int,
) -> [[u8]] {
  decreases at

  if at <= 0 { return session_lines(origin, offer, given, connections) }
  lines_before(origin, offer, given, sections, connections, at - 1)
    + section_lines(offer, given, sections, connections, at - 1)
}

pub spec fn session_lines(
  origin: Origin,
  offer: sdp.Offer,
  given: Capabilities,
  connections: [Connection],
) -> [[u8]] {
  opaque

  [
    "v=0",
    "o=- "
      + signed_decimal(origin.session_id)
      + " "
      + signed_decimal(origin.version)
      + " IN IP4 0.0.0.0",
    "s=-",
  ]
    + (if offer.timing.size == 0 { ["t=0 0"] } else { offer.timing.map(line => line.bytes) })
    + connections.flat_map(path => group_lines(path))
    + attribute_lines(given.session_attributes)
}

pub spec fn group_lines(path: Connection) -> [[u8]] {
  if path.bundled_mids.size == 0 { [] } else { ["a=group:BUNDLE " + path.bundled_mids.join(" ")] }
}

// The lines of the section at this position, from its m= line on.
pub spec fn section_lines(
  offer: sdp.Offer,
  given: Capabilities,
  sections: [Section],
  connections: [Connection],
  at: Int,
) -> [[u8]] {
  opaque

  offered = offer.sections.get(at) else return []
  section = sections.get(at) else return []
  :accepted(stream) = section.outcome else return refused_lines(offered)
  path = connections.get(stream.connection) else return []
  transport = given.transports.get(path.transport) else return []
  accepted_lines(offered, stream, transport, path) + attribute_lines(attributes_for(given, at))
}

pub spec fn attributes_for(given: Capabilities, at: Int) -> [Attribute] {
  given.section_attributes.filter(line => line.section == at).map(line => line.attribute)
}

pub spec fn refused_lines(offered: sdp.Section) -> [[u8]] {
  heading(offered, 0, offered.formats.join(" "), "IN IP4 0.0.0.0")
}

pub spec fn accepted_lines(
  offered: sdp.Section,
  stream: Stream,
  transport: Transport,
  path: Connection,
) -> [[u8]] {
  opaque

  heading(offered, transport.port, numbers_of(stream), address_of(transport))
    + attribute_lines(transport.attributes)
    + connection_lines(path)
    + [direction_line(stream)]
    + stream.extensions.map(extension => extension_line(extension))
    + stream.formats.flat_map(format => format_lines(format))
}

pub spec fn address_of(transport: Transport) -> [u8] {
  if transport.address.has(':') {
    "IN IP6 " + transport.address
  } else {
    "IN IP4 " + transport.address
  }
}

pub spec fn numbers_of(stream: Stream) -> [u8] {
  stream.formats.map(format => signed_decimal(format.payload_type)).join(" ")
}

pub spec fn heading(offered: sdp.Section, port: Int, format_list: [u8], address: [u8]) -> [[u8]] {
  [media_line(offered, port, format_list), "c=" + address]
    + if offered.mid is some(mid) { ["a=mid:" + mid] } else { [] }
}

pub spec fn media_line(offered: sdp.Section, port: Int, format_list: [u8]) -> [u8] {
  "m=" + offered.kind + " " + signed_decimal(port) + " " + offered.protocol + " " + format_list
}

pub spec fn attribute_lines(attributes: [Attribute]) -> [[u8]] {
  attributes.map(attribute => attribute_line(attribute))
}

pub spec fn attribute_line(attribute: Attribute) -> [u8] {
  if attribute.value.size == 0 {
    "a=" + attribute.name
  } else {
    "a=" + attribute.name + ":" + attribute.value
  }
}

pub spec fn connection_lines(path: Connection) -> [[u8]] {
  (if path.dtls_role == :active {
    ["a=setup:active"]
  } else if path.dtls_role == :passive {
    ["a=setup:passive"]
  } else {
    []
  }) + if path.is_rtcp_muxed { ["a=rtcp-mux"] } else { [] }
}

pub spec fn direction_line(stream: Stream) -> [u8] {
  match stream.direction {
    :inactive => "a=inactive"
    :sendonly => "a=sendonly"
    :recvonly => "a=recvonly"
    :sendrecv => "a=sendrecv"
  }
}

pub spec fn extension_line(extension: Extension) -> [u8] {
  limit: [u8] = match extension.direction {
    :inactive => "/inactive"
    :sendonly => "/sendonly"
    :recvonly => "/recvonly"
    :sendrecv => ""
  }

  "a=extmap:" + signed_decimal(extension.id) + limit + " " + extension.uri
}

pub spec fn format_lines(format: AgreedFormat) -> [[u8]] {
  opaque

  (number, encoding) = (signed_decimal(format.payload_type), format.encoding)
  channels: [u8] = if encoding.channels == 1 { "" } else { "/" + signed_decimal(encoding.channels) }
  [
    "a=rtpmap:"
      + number
      + " "
      + encoding.name
      + "/"
      + signed_decimal(encoding.clock_rate)
      + channels,
  ]
    + format.feedback.map(kind => "a=rtcp-fb:" + number + " " + kind)
    + if format.parameters.is_blank() { [] } else { ["a=fmtp:" + number + " " + format.parameters] }
}
