// What the claims about an answer's sections and connections mean. Only claims use this.

part of negotiation

// Whether each stream's connection exists, and has a transport.
pub spec fn Agreement.fits(self, given: Capabilities) -> Bool {
  (every path in @connections { path.transport < given.transports.size }) and @has_connections()
}

pub spec fn Agreement.has_connections(self) -> Bool {
  every section in @sections {
    if section.outcome is :accepted(stream) { stream.connection < @connections.size }
  }
}

// Whether no part of what was agreed could end the line that it's written on.
pub spec fn Agreement.is_safe_to_copy(self) -> Bool {
  have_safe_mids(@connections) and every section in @sections {
    if section.outcome is :accepted(stream) { stream.is_safe_to_copy() }
  }
}

pub spec fn have_safe_mids(connections: [Connection]) -> Bool {
  every path in connections {
    every mid in path.bundled_mids { sdp.is_word(mid) }
  }
}

pub spec fn Stream.is_safe_to_copy(self) -> Bool {
  opaque

  @formats.size > 0
    and (every format in @formats { format.is_safe_to_copy() })
    and every extension in @extensions { sdp.is_one_line(extension.uri) }
}

// Whether these are the offer's sections, in its order, and those that it turned off are refused.
pub spec fn mirrors(sections: [Section], offer: sdp.Offer) -> Bool {
  sections.size == offer.sections.size
    and every at, section in sections { is_answer_to(section, offer.sections[at]) }
}

pub spec fn is_answer_to(section: Section, offered: sdp.Section) -> Bool {
  section.kind == offered.kind
    and section.protocol == offered.protocol
    and section.mid == offered.mid
    and if offered.port == 0 and not says(offered.attributes, "bundle-only") {
      section.outcome == :refused(:disabled)
    }
}

// Whether a section is accepted only if the address that it has, if any, is for a single host.
pub spec fn is_for_one_host(section: Section, offered: sdp.Section) -> Bool {
  if section.outcome is :accepted(_) and offered.address is some(address) { address.is_unicast }
}

// A section goes by its own direction, and by the session's only if it has none.
spec fn direction_lines(offer: sdp.Offer, offered: sdp.Section) -> [Attribute] {
  own = offered.attributes
  has_own =
    says(own, "sendrecv") or says(own, "sendonly") or says(own, "recvonly") or says(own, "inactive")
  if has_own { own } else { offer.attributes }
}

// Whether an offer allows sending on one of its sections, by its direction and its bandwidth.
spec fn will_receive(offer: sdp.Offer, offered: sdp.Section) -> Bool {
  lines = direction_lines(offer, offered)
  not says(lines, "sendonly") and not says(lines, "inactive") and offered.max_bitrate != 0
}

// Whether a section's own address or its connection's is a hold, with no ICE to find a real one.
spec fn is_held(offered: sdp.Section, path: Connection) -> Bool {
  path.is_on_hold
    or (offered.address is some(own) and addresses.is_hold(own.host) and not path.uses_ice)
}

// Whether the server sends on a section only if the other side will receive it.
pub spec fn sends_only_if_wanted(
  section: Section,
  offer: sdp.Offer,
  offered: sdp.Section,
  connections: [Connection],
) -> Bool {
  if section.outcome is :accepted(stream) and stream.direction is :sendonly | :sendrecv {
    will_receive(offer, offered)
      and connections.get(stream.connection) is some(path)
      and not is_held(offered, path)
  }
}

// Whether an offer says that the other side will send on one of its sections.
spec fn will_send(offer: sdp.Offer, offered: sdp.Section) -> Bool {
  lines = direction_lines(offer, offered)
  not says(lines, "recvonly") and not says(lines, "inactive")
}

// Whether a stream flows in each direction that both sides allow, and in no other.
pub spec fn flows_as_allowed(
  section: Section,
  offer: sdp.Offer,
  offered: sdp.Section,
  connections: [Connection],
  given: Capabilities,
) -> Bool {
  if section.outcome is :accepted(stream) {
    local = given.media(offered.kind).direction
    connections.get(stream.connection) is some(path)
      and (stream.direction is :sendonly | :sendrecv)
        == (local is :sendonly | :sendrecv
          and will_receive(offer, offered)
          and not is_held(offered, path))
      and (stream.direction is :recvonly | :sendrecv)
        == (local is :recvonly | :sendrecv and will_send(offer, offered))
  }
}

// Whether the stream at this position uses the connection that its own section describes, or that
// of a section which the offer bundles it with.
pub spec fn is_connected_as_offered(
  section: Section,
  offer: sdp.Offer,
  position: Int,
  connections: [Connection],
  given: Capabilities,
  past: Past,
) -> Bool {
  if section.outcome is :accepted(stream) {
    offer.sections.get(position) is some(offered)
      and connections.get(stream.connection) is some(path)
      and offer.sections.get(path.section) is some(carrier)
      and (path.section == position or bundle.are_bundled(offer, offered, carrier))
      and connection.leads_to(path, carrier, offer.attributes, given, past.connections)
  }
}

// Whether a stream shares its port with RTCP if the other side has no other port for that.
pub spec fn is_muxed_if_needed(
  section: Section,
  offered: sdp.Section,
  connections: [Connection],
) -> Bool {
  if section.outcome is :accepted(stream) and says(offered.attributes, "rtcp-mux-only") {
    connections.get(stream.connection) is some(path) and path.is_rtcp_muxed
  }
}

// Whether a secure stream's connection hands the server a key for it.
pub spec fn has_keys_if_secure(section: Section, connections: [Connection]) -> Bool {
  if section.outcome is :accepted(stream) {
    connections.get(stream.connection) is some(path)
      and connection.has_keys_for(path.remote_attributes, section.protocol)
  }
}

// Whether each connection has a transport to itself, which the other side can reach.
pub spec fn are_reachable(connections: [Connection], given: Capabilities) -> Bool {
  every at, path in connections {
    path.is_reachable(given)
      and every earlier in 0..at { connections[earlier].transport != path.transport }
  }
}

// Whether a stream's packets can be told from any RTCP on the same port. RTCP's types are 192 to
// 223, in the byte where RTP has its marker bit and its number (RFC 5761, section 4).
pub spec fn is_distinct_from_rtcp(section: Section, connections: [Connection]) -> Bool {
  if section.outcome is :accepted(stream) {
    connections.get(stream.connection) is some(path)
      and if path.is_rtcp_muxed {
        every format in stream.formats { not 192 <= 128 + Int(format.payload_type) <= 223 }
      }
  }
}

pub spec fn keeps_originals(section: Section) -> Bool {
  if section.outcome is :accepted(stream) {
    every format in stream.formats { formats.has_originals_in(format, stream.formats) }
  }
}

pub spec fn keeps_numbers(section: Section, position: Int, past: Past) -> Bool {
  if section.outcome is :accepted(stream) {
    past.keeps_numbers(position, section.kind, section.mid, stream.formats, stream.retired_numbers)
  }
}

// Whether a stream has no more codecs than its kind's limit. If the limit left one out, the stream
// has just that many, and the section isn't refused for lack of them.
pub spec fn respects_limit(section: Section, given: Capabilities) -> Bool {
  opaque

  match section.outcome {
    :accepted(stream) =>
      codec_limit.fit_limit(stream.formats, section.dropped, given.media(section.kind).max_codecs)
    :refused(reason) => if reason == :no_common_format {
      not codec_limit.blame_limit(section.dropped)
    }
  }
}

// Whether each of a stream's formats is one that both sides listed, and each other format of its
// section has a reason.
pub spec fn has_shared_formats(
  section: Section,
  offered: sdp.Section,
  given: Capabilities,
) -> Bool {
  if section.outcome is :accepted(stream) {
    is_shared(stream.formats, section.dropped, offered, given)
  }
}

pub spec fn is_shared(
  agreed: [AgreedFormat],
  dropped: [DroppedFormat],
  offered: sdp.Section,
  given: Capabilities,
) -> Bool {
  opaque

  agreed.size > 0
    and (every format in agreed {
      formats.is_offered(format, offered)
        and formats.is_listed(format, agreed, given.media(offered.kind).formats)
    })
    and every word in offered.formats { formats.is_accounted_for(word, agreed, dropped) }
}
