// Writes what was agreed as SDP.

import ./capabilities { Capabilities, Transport }
import ./connection { Connection }
import ./formats { AgreedFormat }
import ./negotiation { Agreement, Stream }
import ./sdp { Attribute }

// This stands in where SDP needs an address, but nothing will be sent to it.
const no_address = "IN IP4 0.0.0.0"

pub fn write(offer: sdp.Offer, given: Capabilities, agreement: Agreement) -> Text {
  require agreement.sections.size == offer.sections.size
  proved require agreement.fits(given)

  var page = Page {}
  page.line("v=0")
  page.line("o=- {given.session_id} {given.session_version} {no_address}")
  page.line("s=-")
  if offer.timing.is_empty() { page.line("t=0 0") }
  for line in offer.timing { page.line(line) }
  for path in agreement.connections {
    if not path.bundled_mids.is_empty() {
      page.line("a=group:BUNDLE {path.bundled_mids.join(" ")}")
    }
  }

  page.attributes(given.session_attributes)

  section_lines = given.section_attributes.group_by(line => line.section)
  for index, section in agreement.sections {
    offered = offer.sections[index]
    match section.outcome {
      :accepted(stream) => {
        at = stream.connection
        page.accepted(offered, stream, given.transports[at], agreement.connections[at])
        if section_lines.get(index) is some(lines) {
          page.attributes(lines.map(line => line.attribute))
        }
      }
      :refused(_) => page.refused(offered)
    }
  }

  page.text
}

type Page { text: Text = "" }

fn Page.line(edit self, line: Str) {
  @text.add(line)
  @text.add("\r\n")
}

fn Page.attributes(edit self, attributes: [Attribute]) {
  for attribute in attributes {
    @line(
      if attribute.value.is_empty() {
        "a={attribute.name}"
      } else {
        "a={attribute.name}:{attribute.value}"
      }
    )
  }
}

fn Page.heading(edit self, offered: sdp.Section, port: u16, format_list: Str, address: Str) {
  @line("m={offered.kind} {port} {offered.protocol} {format_list}")
  @line("c={address}")
  if offered.mid is some(mid) { @line("a=mid:{mid}") }
}

// Port 0 marks the refusal. The formats then mean nothing, but an m= line can't do without them.
fn Page.refused(edit self, offered: sdp.Section) {
  @heading(offered, 0, offered.formats.join(" "), no_address)
}

fn Page.accepted(
  edit self,
  offered: sdp.Section,
  stream: Stream,
  transport: Transport,
  path: Connection,
) {
  numbers = stream.formats.map(format => "{format.payload_type}").join(" ")
  family = if transport.address.has(':') { "IP6" } else { "IP4" }
  @heading(offered, transport.port, numbers, "IN {family} {transport.address}")
  @attributes(transport.attributes)
  if path.dtls_role is some(role) { @line("a=setup:{role.name}") }
  if path.is_rtcp_muxed { @line("a=rtcp-mux") }
  @line("a={stream.direction.name}")
  for extension in stream.extensions {
    limit = if extension.direction == :sendrecv { "" } else { "/{extension.direction.name}" }
    @line("a=extmap:{extension.id}{limit} {extension.uri}")
  }

  for format in stream.formats { @format(format) }
}

fn Page.format(edit self, format: AgreedFormat) {
  (number, encoding) = (format.payload_type, format.encoding)
  channels = if encoding.channels == 1 { "" } else { "/{encoding.channels}" }
  @line("a=rtpmap:{number} {encoding.name}/{encoding.clock_rate}{channels}")
  for kind in format.feedback { @line("a=rtcp-fb:{number} {kind}") }
  if not format.parameters.is_blank() { @line("a=fmtp:{number} {format.parameters}") }
}
