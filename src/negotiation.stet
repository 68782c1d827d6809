// Accepts or refuses each section of an offer (RFC 3264, section 6).

part negotiation_meaning, proofs/negotiation

import ./addresses
import ./bundle { Bundles }
import ./capabilities { Capabilities, Server }
import ./codec_limit
import ./connection { Connection, Credentials }
import ./continuity
import ./direction { Direction }
import ./extensions { Extension }
import ./format_lines
import ./formats { AgreedFormat, DroppedFormat, Selection, UsedNumber }
import ./past { Past }
import ./sdp { Attribute, says }
import ./session_lines { Session }
import ./transports { Assignment }

// Why a section was refused.
pub table Refusal      | message: Str {
  disabled             | "the offer turned it off"
  unsupported_kind     | "the server doesn't handle this kind of media"
  unsupported_protocol | "the server doesn't accept this protocol"
  no_address           | "it has no address"
  unsupported_address  | "it isn't for a single IP address and port"
  no_common_format     | "the two sides have no format in common that carries media"
  unsupported_setup    | "its a=setup doesn't let a handshake begin"
  needs_rtcp_mux       | "it needs RTCP on the same port as RTP, which the server can't do"
  needs_bundle         | "it has no port of its own, and there's no bundle for it to join"
  no_transport         | "the server has no transport left for it"
  no_keys              | "it's secure, but has no keys, and there's no bundle for it to join"
}

// A stream that both sides have agreed on.
pub data Stream {
  // An index into the answer's connections.
  connection: Size,
  // What the server does. It may be inactive, which keeps the stream for later.
  direction: Direction,
  // These are in the offer's order, so the other side prefers the first.
  formats: List<AgreedFormat>,
  extensions: List<Extension>,
  // The most that the other side wants to receive, in bits per second.
  max_bitrate: Int?,
  // All the attributes of the offer's section, for the likes of ssrc, msid and ptime.
  remote_attributes: List<Attribute>,
  // The numbers that earlier answers agreed for it, and this one doesn't. They keep their meanings.
  retired_numbers: List<UsedNumber>,
}

pub type Outcome = accepted(Stream) | refused(Refusal)

// What became of one of the offer's media sections.
pub data Section {
  // As in the offer, such as "audio".
  kind: Text,
  protocol: Text,
  mid: Text?,
  outcome: Outcome,
  // The formats that were tried and left out.
  dropped: List<DroppedFormat>,
}

pub data Agreement { sections: List<Section>, connections: List<Connection> }

pub fn settle(offer: sdp.Offer, server: Server, past: Past = Past {}) -> Agreement {
  claim result.fits(server.capabilities)
  claim if offer.is_safe_to_copy() { result.is_safe_to_copy() }
  claim are_reachable(result.connections, server.capabilities)
  claim every path in result.connections { addresses.is_proper_or_hold(path.remote_address) }
  claim mirrors(result.sections, offer)
  claim every at, section in result.sections { is_for_one_host(section, offer.sections[at]) }
  claim every at, section in result.sections {
    sends_only_if_wanted(section, offer, offer.sections[at], result.connections)
  }

  claim every at, section in result.sections {
    flows_as_allowed(section, offer, offer.sections[at], result.connections, server.capabilities)
  }

  claim every at, section in result.sections {
    is_connected_as_offered(section, offer, at, result.connections, server.capabilities, past)
  }

  claim every at, section in result.sections {
    is_muxed_if_needed(section, offer.sections[at], result.connections)
  }

  claim every section in result.sections { has_keys_if_secure(section, result.connections) }
  claim every section in result.sections { is_distinct_from_rtcp(section, result.connections) }
  claim every section in result.sections { keeps_originals(section) }
  claim every section in result.sections { respects_limit(section, server.capabilities) }
  claim every at, section in result.sections {
    has_shared_formats(section, offer.sections[at], server.capabilities)
  }

  claim every at, section in result.sections { keeps_numbers(section, at, past) }
  claim past.is_continued_in(result.connections, server.capabilities)
  claim every at in 0..result.sections.size {
    past.keeps_transport(at, result.sections, result.connections, offer, server.capabilities)
  }

  given = server.capabilities
  session = Session.of(offer, given)
  reviews = List.filled_by(
    offer.sections.size,
    position => Review.of(offer.sections[position], position, past, session, server),
  )
  credentials =
    offer.sections.map(offered => Credentials.of(offered.attributes, session.credentials))
  is_acceptable = reviews.map(review => review.refusal is none)
  bundles = if given.multiplexing == :bundle {
    Bundles.plan(offer, is_acceptable, credentials)
  } else {
    Bundles.empty()
  }

  assignments = continuity.plan(offer, is_acceptable, bundles, credentials, session, past, given)

  spec planned = assignments
  var sections = List<Section>(), network = Network { assignments }
  for position, review in take reviews {
    invariant sections.size == position
    invariant every at, section in sections { is_answer_to(section, offer.sections[at]) }
    invariant if offer.is_safe_to_copy() { have_safe_mids(network.connections) }
    invariant if offer.is_safe_to_copy() {
      every section in sections {
        if section.outcome is :accepted(stream) { stream.is_safe_to_copy() }
      }
    }

    invariant every section in sections { respects_limit(section, given) }
    invariant every section in sections { is_distinct_from_rtcp(section, network.connections) }
    invariant every at, section in sections {
      flows_as_allowed(section, offer, offer.sections[at], network.connections, given)
    }

    invariant network.leads_to_carriers(offer, given, past)
    invariant identical(network.assignments, planned)
    invariant every at, section in sections { keeps_numbers(section, at, past) }
    invariant every at, section in sections {
      (section.outcome is :accepted(_))
        == (is_acceptable[at] and planned.has(bundles.carrier_of(at)))
    }

    invariant every at, section in sections {
      if section.outcome is :accepted(stream) {
        network.by_carrier.get(bundles.carrier_of(at)) == stream.connection
      }
    }

    offered = offer.sections[position]
    outcome: Outcome = {
      if review.refusal is some(reason) { fail reason }
      carrier = bundles.carrier_of(position)
      index = network.connect(carrier, credentials[carrier], offer, session, bundles, given, past)
      proof bundle.member_is_named(session.bundled_mids, offer, offered, offer.sections[carrier])
      prove if network.connections[index].is_rtcp_muxed { may_be_muxed(offered, session, given) }
      :accepted(
        Stream.of(
          offered,
          review.selection.agreed,
          review.selection.retired,
          index,
          network.connections[index],
          session,
          server,
        )
      )
    } catch reason {
      :refused(reason)
    }

    sections.push(Section {
      kind: offered.kind,
      protocol: offered.protocol,
      mid: offered.mid,
      outcome,
      dropped: review.selection.dropped,
    })
  }

  proof connections_are_as_planned(network, offer, given, past)
  proof streams_are_connected(sections, network, offer, bundles, given, past)
  proof transports_are_kept(sections, network, offer, is_acceptable, bundles, given, past)
  Agreement { sections, connections: network.connections }
}

fn Stream.of(
  offered: sdp.Section,
  take agreed: List<AgreedFormat>,
  take retired_numbers: List<UsedNumber>,
  index: Size,
  path: Connection,
  session: Session,
  server: Server,
) -> Stream {
  proved require server.media(offered.kind) is not none

  local = server.media(offered.kind) else panic("a kind that the server lacks is refused")
  way = direction.answer(remote_direction(offered, session, path), local.direction)
  own_extensions = extensions.offered_in(offered.attributes)
  offered_extensions = own_extensions else session.extensions
  Stream {
    connection: index,
    direction: way,
    formats: agreed,
    extensions: extensions.agree(offered_extensions, local.extensions, way),
    max_bitrate: offered.max_bitrate,
    remote_attributes: offered.attributes,
    retired_numbers,
  }
}

// Besides its direction, the other side has two more ways to say that it won't receive.
fn remote_direction(offered: sdp.Section, session: Session, path: Connection) -> Direction {
  stated = direction.stated_in(offered.attributes) else session.direction

  // In a bundle, the connection only knows of its carrier's address.
  is_on_hold = path.is_on_hold
    or (offered.address is some(address) and connection.means_hold(address, path.uses_ice))
  Direction.of(
    sends: stated.sends,
    receives: stated.receives and not is_on_hold and offered.max_bitrate != 0,
  )
}

// The connections that have been handed out so far.
type Network {
  connections: List<Connection> = [],
  by_carrier: Map<Size, Size> = Map(),
  assignments: Map<Size, Assignment>,
}
  claim every position, index in @by_carrier {
    index < @connections.size and @connections[index].section == position
  }

  claim every index, path in @connections {
    @by_carrier.get(path.section) == index
      and @assignments.get(path.section) is some(assignment)
      and assignment.transport == path.transport
      and assignment.continues == path.continues
  }

spec fn Network.leads_to_carriers(self, offer: sdp.Offer, given: Capabilities, past: Past) -> Bool {
  every position, index in @by_carrier {
    position < offer.sections.size
      and index < @connections.size
      and connection.leads_to(
        @connections[index],
        offer.sections[position],
        offer.attributes,
        given,
        past.connections,
      )
  }
}

// Returns the index of the connection to the section at that position, and adds it if it's new.
fn Network.connect(
  edit self,
  position: Size,
  credentials: Credentials,
  offer: sdp.Offer,
  session: Session,
  bundles: Bundles,
  given: Capabilities,
  past: Past,
) -> Size fails Refusal {
  proved require position < offer.sections.size and session.is_from(offer, given)
  proved require offer.sections[position].port == 0 or offer.sections[position].address is not none
  proved require credentials.are_for(offer.sections[position], offer.attributes)
  proved require if @assignments.get(position) is some(assignment) {
    assignment.transport < given.transports.size and credentials.can_carry(offer.sections[position])
  }

  claim @connections.size >= old @connections.size
    and every at, path in old @connections { identical(@connections[at], path) }
  claim every carrier, index in old @by_carrier { @by_carrier.get(carrier) == index }
  claim if succeeds {
    result < @connections.size and @by_carrier.get(position) == result
  }

  claim if (old self).leads_to_carriers(offer, given, past) {
    @leads_to_carriers(offer, given, past)
  }

  claim if bundles.is_safe_to_copy() and have_safe_mids(old @connections) {
    have_safe_mids(@connections)
  }

  claim succeeds == @assignments.has(position) and identical(@assignments, old @assignments)

  if @by_carrier.get(position) is some(index) { return index }

  carrier = offer.sections[position]
  if carrier.port == 0 { fail :needs_bundle }
  if credentials.lack_keys_for(carrier.protocol) { fail :no_keys }
  assignment = @assignments.get(position) else fail Refusal.no_transport

  index = @connections.size
  @connections.push(
    connection.to(
      carrier,
      position,
      session,
      bundles.mids_of(position),
      given,
      assignment,
      past.connections,
    )
  )
  @by_carrier[position] = index
  index
}

// What can be decided about a section without looking at the others.
data Review { refusal: Refusal?, selection: Selection = Selection {} }

fn Review.of(
  offered: sdp.Section,
  position: Int,
  past: Past,
  session: Session,
  server: Server,
) -> Review {
  claim if result.refusal is none {
    server.media(offered.kind) is not none and (offered.port == 0 or offered.address is not none)
  }

  claim if result.refusal is none {
    is_shared(result.selection.agreed, result.selection.dropped, offered, server.capabilities)
  }

  claim if result.refusal is none and offered.address is some(address) { address.is_unicast }
  claim if result.refusal is none { result.selection.agreed.size > 0 }
  claim codec_limit.fit_limit(
    result.selection.agreed,
    result.selection.dropped,
    server.capabilities.media(offered.kind).max_codecs,
  )

  claim if result.refusal == :no_common_format {
    not codec_limit.blame_limit(result.selection.dropped)
  }

  claim if may_be_muxed(offered, session, server.capabilities) {
    every format in result.selection.agreed {
      not format_lines.looks_like_rtcp(format.payload_type)
    }
  }

  claim every format in result.selection.agreed { format.is_safe_to_copy() }
  claim if result.refusal is none {
    past.keeps_numbers(
      position, offered.kind, offered.mid, result.selection.agreed, result.selection.retired,
    )
  }

  if offered.port == 0 and not offered.has("bundle-only") { return Review { refusal: :disabled } }
  local = server.media(offered.kind) else return Review { refusal: :unsupported_kind }
  if not server.capabilities.protocols.any(
    protocol => protocol.equals_no_case_ascii(offered.protocol)
  ) {
    return Review { refusal: :unsupported_protocol }
  }

  if address_refusal(offered) is some(refusal) { return Review { refusal } }
  if (sdp.value_of(offered.attributes, "setup") else session.setup) is some(setup)
      and not connection.is_usable_setup(setup)
      and connection.is_secure(offered.protocol) {
    return Review { refusal: :unsupported_setup }
  }

  if server.capabilities.multiplexing == :separate and offered.needs_mux() {
    return Review { refusal: :needs_rtcp_mux }
  }

  used = past.numbers_for(position, offered)
  selection = formats.select(
    offered,
    local.formats,
    may_be_muxed(offered, session, server.capabilities),
    used,
    local.max_codecs,
  )
  proof formats.local_formats_are_listed(
    selection.agreed,
    local.formats,
    server.capabilities.media(offered.kind).formats,
  )
  has_media = selection.agreed.any(format => format.encoding.carries_media())
  Review { refusal: if has_media { none } else { :no_common_format }, selection }
}

// Whether RTCP could come to share a section's port. In a bundle that's up to the carrier, which
// isn't known until the formats are settled.
fn may_be_muxed(offered: sdp.Section, session: Session, given: Capabilities) -> Bool {
  match given.multiplexing {
    :separate => false
    :rtcp => offered.asks_for_mux()
    :bundle =>
      offered.asks_for_mux() or (offered.mid is some(mid) and session.bundled_mids.has(mid))
  }
}

// Multicast has rules of its own, under which directions mean something else.
fn address_refusal(offered: sdp.Section) -> Refusal? {
  if offered.address is some(address) and not address.is_unicast { return :unsupported_address }
  if offered.port == 0 { return none }  // It's bundle-only, so it'll use another's address.
  if offered.address is none { return :no_address }
  if offered.has_port_range { :unsupported_address } else { none }
}
