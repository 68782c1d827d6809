// Decides what can be decided about a section without looking at the others.

import ./capabilities { Capabilities, Server }
import ./codec_limit
import ./connection
import ./format_lines
import ./formats { Selection }
import ./negotiation { Refusal }
import ./past { Past }
import ./sdp
import ./session_lines { Session }

// A section with no refusal is acceptable. It's accepted if it gets a connection too.
pub data Review { refusal: Refusal?, selection: Selection = Selection {} }

pub fn Review.of(
  offered: sdp.Section,
  position: Int,
  past: Past,
  session: Session,
  server: Server,
) -> Review {
  claim if result.refusal is none {
    server.media(offered.kind) is not none and (offered.port == 0 or offered.address is not none)
  }

  claim if result.refusal is none {
    negotiation.is_shared(
      result.selection.agreed, result.selection.dropped, offered, server.capabilities,
    )
  }

  claim if result.refusal is none and offered.address is some(address) { address.is_unicast }
  claim if result.refusal is none { result.selection.agreed.size > 0 }
  claim codec_limit.fit_limit(
    result.selection.agreed,
    result.selection.dropped,
    server.capabilities.media(offered.kind).max_codecs,
  )

  claim if result.refusal == :no_common_format {
    not codec_limit.blame_limit(result.selection.dropped)
  }

  claim if may_be_muxed(offered, session, server.capabilities) {
    every format in result.selection.agreed {
      not format_lines.looks_like_rtcp(format.payload_type)
    }
  }

  claim every format in result.selection.agreed { format.is_safe_to_copy() }
  claim if result.refusal is none {
    past.keeps_numbers(
      position, offered.kind, offered.mid, result.selection.agreed, result.selection.retired,
    )
  }

  if offered.port == 0 and not offered.has("bundle-only") { return Review { refusal: :disabled } }
  local = server.media(offered.kind) else return Review { refusal: :unsupported_kind }
  if not server.capabilities.protocols.any(
    protocol => protocol.equals_no_case_ascii(offered.protocol)
  ) {
    return Review { refusal: :unsupported_protocol }
  }

  if address_refusal(offered) is some(refusal) { return Review { refusal } }
  if (sdp.value_of(offered.attributes, "setup") else session.setup) is some(setup)
      and not connection.is_usable_setup(setup)
      and connection.is_secure(offered.protocol) {
    return Review { refusal: :unsupported_setup }
  }

  if server.capabilities.multiplexing == :separate and offered.needs_mux() {
    return Review { refusal: :needs_rtcp_mux }
  }

  used = past.numbers_for(position, offered)
  selection = formats.select(
    offered,
    local.formats,
    may_be_muxed(offered, session, server.capabilities),
    used,
    local.max_codecs,
  )
  proof formats.local_formats_are_listed(
    selection.agreed,
    local.formats,
    server.capabilities.media(offered.kind).formats,
  )
  has_media = selection.agreed.any(format => format.encoding.carries_media())
  Review { refusal: if has_media { none } else { :no_common_format }, selection }
}

// Whether RTCP could come to share a section's port. In a bundle that's up to the carrier, which
// isn't known until the formats are settled.
pub fn may_be_muxed(offered: sdp.Section, session: Session, given: Capabilities) -> Bool {
  match given.multiplexing {
    :separate => false
    :rtcp => offered.asks_for_mux()
    :bundle =>
      offered.asks_for_mux() or (offered.mid is some(mid) and session.bundled_mids.has(mid))
  }
}

// Multicast has rules of its own, under which directions mean something else.
fn address_refusal(offered: sdp.Section) -> Refusal? {
  if offered.address is some(address) and not address.is_unicast { return :unsupported_address }
  if offered.port == 0 { return none }  // It's bundle-only, so it'll use another's address.
  if offered.address is none { return :no_address }
  if offered.has_port_range { :unsupported_address } else { none }
}
