// Writes what was agreed as SDP.

import ./capabilities { Capabilities, Transport }
import ./connection { Connection }
import ./extensions { Extension }
import ./formats { AgreedFormat }
import ./layout
import ./negotiation { Agreement, Stream }
import ./origin { Origin }
import ./sdp { Attribute }

// This stands in where SDP needs an address, but nothing will be sent to it.
const no_address = "IN IP4 0.0.0.0"

pub fn write(origin: Origin, offer: sdp.Offer, given: Capabilities, agreement: Agreement) -> Text {
  require agreement.sections.size == offer.sections.size
  proved require agreement.fits(given)
  claim result == layout.on_the_wire(
    layout.answer_lines(origin, offer, given, agreement.sections, agreement.connections)
  )

  var page = Page {}
  page.session(origin, offer, given, agreement.connections)

  own_lines = given.section_attributes.group_by(line => line.section)
  for at, section in agreement.sections {
    invariant page.lines
      == layout.lines_before(origin, offer, given, agreement.sections, agreement.connections, at)

    spec before = page.lines
    offered = offer.sections[at]
    match section.outcome {
      :accepted(stream) => {
        path = agreement.connections[stream.connection]
        page.accepted(offered, stream, given.transports[path.transport], path)
        attributes = own_lines.get(at).map(group => group.map(line => line.attribute)) else []
        prove attributes == layout.attributes_for(given, at)
        page.attributes(attributes)
      }
      :refused(_) => page.refused(offered)
    }

    prove page.lines
      == before + layout.section_lines(offer, given, agreement.sections, agreement.connections, at)
  }

  page.text
}

type Page { text: Text = "", lines: ProofOnly<List<List<u8>>> = proof_only([]) }
  claim @text == layout.on_the_wire(@lines)

fn Page.line(edit self, line: Str) {
  claim @lines == old @lines + [line.bytes]

  @lines = proof_only(@lines + [line.bytes])
  @text.add(line)
  @text.add("\r\n")
}

fn Page.session(
  edit self,
  origin: Origin,
  offer: sdp.Offer,
  given: Capabilities,
  connections: [Connection],
) {
  claim @lines == old @lines + layout.session_lines(origin, offer, given, connections)

  @line("v=0")
  @line("o=- {origin.session_id} {origin.version} {no_address}")
  @line("s=-")
  if offer.timing.is_empty() { @line("t=0 0") }

  spec before_timing = @lines
  for at, line in offer.timing {
    invariant @lines == before_timing + offer.timing[..at].map(each => each.bytes)

    @line(line)
  }

  spec before_groups = @lines
  for at, path in connections {
    invariant @lines == before_groups + connections[..at].flat_map(each => layout.group_lines(each))

    if not path.bundled_mids.is_empty() { @line("a=group:BUNDLE {path.bundled_mids.join(" ")}") }
  }

  @attributes(given.session_attributes)
}

fn Page.attributes(edit self, attributes: [Attribute]) {
  claim @lines == old @lines + layout.attribute_lines(attributes)

  for attribute in attributes {
    @line(
      if attribute.value.is_empty() {
        "a={attribute.name}"
      } else {
        "a={attribute.name}:{attribute.value}"
      }
    )
  }
}

fn Page.heading(edit self, offered: sdp.Section, port: u16, format_list: Str, address: Str) {
  claim @lines == old @lines + layout.heading(offered, port, format_list, address)

  @line("m={offered.kind} {port} {offered.protocol} {format_list}")
  @line("c={address}")
  if offered.mid is some(mid) { @line("a=mid:{mid}") }
}

// Port 0 marks the refusal. The formats then mean nothing, but an m= line can't do without them.
fn Page.refused(edit self, offered: sdp.Section) {
  claim @lines == old @lines + layout.refused_lines(offered)

  @heading(offered, 0, offered.formats.join(" "), no_address)
}

fn Page.accepted(
  edit self,
  offered: sdp.Section,
  stream: Stream,
  transport: Transport,
  path: Connection,
) {
  claim @lines == old @lines + layout.accepted_lines(offered, stream, transport, path)

  numbers = stream.formats.map(format => "{format.payload_type}").join(" ")
  family = if transport.address.has(':') { "IP6" } else { "IP4" }
  @heading(offered, transport.port, numbers, "IN {family} {transport.address}")
  @attributes(transport.attributes)
  @connection(path)
  @line("a={stream.direction.name}")
  @extensions(stream.extensions)

  spec before_formats = @lines
  for at, format in stream.formats {
    invariant @lines
      == before_formats + stream.formats[..at].flat_map(each => layout.format_lines(each))

    @format(format)
  }
}

fn Page.connection(edit self, path: Connection) {
  claim @lines == old @lines + layout.connection_lines(path)

  if path.dtls_role is some(role) { @line("a=setup:{role.name}") }
  if path.is_rtcp_muxed { @line("a=rtcp-mux") }
}

fn Page.extensions(edit self, agreed: [Extension]) {
  claim @lines == old @lines + agreed.map(extension => layout.extension_line(extension))

  for extension in agreed {
    limit = if extension.direction == :sendrecv { "" } else { "/{extension.direction.name}" }
    @line("a=extmap:{extension.id}{limit} {extension.uri}")
  }
}

fn Page.format(edit self, format: AgreedFormat) {
  claim @lines == old @lines + layout.format_lines(format)

  (number, encoding) = (format.payload_type, format.encoding)
  channels = if encoding.channels == 1 { "" } else { "/{encoding.channels}" }
  @line("a=rtpmap:{number} {encoding.name}/{encoding.clock_rate}{channels}")

  spec before_feedback = @lines
  for at, kind in format.feedback {
    invariant @lines
      == before_feedback
        + format.feedback[..at].map(each => "a=rtcp-fb:" + signed_decimal(number) + " " + each)

    @line("a=rtcp-fb:{number} {kind}")
  }

  if not format.parameters.is_blank() { @line("a=fmtp:{number} {format.parameters}") }
}
