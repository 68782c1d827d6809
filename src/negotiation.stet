// Accepts or refuses each section of an offer (RFC 3264, section 6).

part proofs/negotiation

import ./addresses
import ./bundle { Bundles }
import ./capabilities { Capabilities, Server }
import ./codec_limit
import ./connection { Connection, Credentials }
import ./continuity
import ./direction { Direction }
import ./extensions { Extension }
import ./format_lines
import ./formats { AgreedFormat, DroppedFormat, Selection, UsedNumber }
import ./past { Past }
import ./sdp { Attribute, says }
import ./session_lines { Session }
import ./transports { Assignment }

// Why a section was refused.
pub table Refusal      | message: Str {
  disabled             | "the offer turned it off"
  unsupported_kind     | "the server doesn't handle this kind of media"
  unsupported_protocol | "the server doesn't accept this protocol"
  no_address           | "it has no address"
  unsupported_address  | "it isn't for a single IP address and port"
  no_common_format     | "the two sides have no format in common that carries media"
  unsupported_setup    | "its a=setup doesn't let a handshake begin"
  needs_rtcp_mux       | "it needs RTCP on the same port as RTP, which the server can't do"
  needs_bundle         | "it has no port of its own, and there's no bundle for it to join"
  no_transport         | "the server has no transport left for it"
  no_keys              | "it's secure, but has no keys, and there's no bundle for it to join"
}

// A stream that both sides have agreed on.
pub data Stream {
  // An index into the answer's connections.
  connection: Size,
  // What the server does. It may be inactive, which keeps the stream for later.
  direction: Direction,
  // These are in the offer's order, so the other side prefers the first.
  formats: List<AgreedFormat>,
  extensions: List<Extension>,
  // The most that the other side wants to receive, in bits per second.
  max_bitrate: Int?,
  // All the attributes of the offer's section, for the likes of ssrc, msid and ptime.
  remote_attributes: List<Attribute>,
  // The numbers that earlier answers agreed for it, and this one doesn't. They keep their meanings.
  retired_numbers: List<UsedNumber>,
}

pub type Outcome = accepted(Stream) | refused(Refusal)

// What became of one of the offer's media sections.
pub data Section {
  // As in the offer, such as "audio".
  kind: Text,
  protocol: Text,
  mid: Text?,
  outcome: Outcome,
  // The formats that were tried and left out.
  dropped: List<DroppedFormat>,
}

pub data Agreement { sections: List<Section>, connections: List<Connection> }

// Whether each stream's connection exists, and has a transport.
pub spec fn Agreement.fits(self, given: Capabilities) -> Bool {
  (every path in @connections { path.transport < given.transports.size }) and @has_connections()
}

pub spec fn Agreement.has_connections(self) -> Bool {
  every section in @sections {
    if section.outcome is :accepted(stream) { stream.connection < @connections.size }
  }
}

// Whether no part of what was agreed could end the line that it's written on.
pub spec fn Agreement.is_safe_to_copy(self) -> Bool {
  have_safe_mids(@connections) and every section in @sections {
    if section.outcome is :accepted(stream) { stream.is_safe_to_copy() }
  }
}

pub spec fn have_safe_mids(connections: [Connection]) -> Bool {
  every path in connections {
    every mid in path.bundled_mids { sdp.is_word(mid) }
  }
}

pub spec fn Stream.is_safe_to_copy(self) -> Bool {
  opaque

  @formats.size > 0
    and (every format in @formats { format.is_safe_to_copy() })
    and every extension in @extensions { sdp.is_one_line(extension.uri) }
}

// Whether these are the offer's sections, in its order, and those that it turned off are refused.
pub spec fn mirrors(sections: [Section], offer: sdp.Offer) -> Bool {
  sections.size == offer.sections.size
    and every at, section in sections { is_answer_to(section, offer.sections[at]) }
}

pub spec fn is_answer_to(section: Section, offered: sdp.Section) -> Bool {
  section.kind == offered.kind
    and section.protocol == offered.protocol
    and section.mid == offered.mid
    and if offered.port == 0 and not says(offered.attributes, "bundle-only") {
      section.outcome == :refused(:disabled)
    }
}

// Whether a section is accepted only if the address that it has, if any, is for a single host.
pub spec fn is_for_one_host(section: Section, offered: sdp.Section) -> Bool {
  if section.outcome is :accepted(_) and offered.address is some(address) { address.is_unicast }
}

// A section goes by its own direction, and by the session's only if it has none.
spec fn direction_lines(offer: sdp.Offer, offered: sdp.Section) -> [Attribute] {
  own = offered.attributes
  has_own =
    says(own, "sendrecv") or says(own, "sendonly") or says(own, "recvonly") or says(own, "inactive")
  if has_own { own } else { offer.attributes }
}

// Whether an offer allows sending on one of its sections, by its direction and its bandwidth.
spec fn will_receive(offer: sdp.Offer, offered: sdp.Section) -> Bool {
  lines = direction_lines(offer, offered)
  not says(lines, "sendonly") and not says(lines, "inactive") and offered.max_bitrate != 0
}

// Whether a section's own address or its connection's is a hold, with no ICE to find a real one.
spec fn is_held(offered: sdp.Section, path: Connection) -> Bool {
  path.is_on_hold
    or (offered.address is some(own) and addresses.is_hold(own.host) and not path.uses_ice)
}

// Whether the server sends on a section only if the other side will receive it.
pub spec fn sends_only_if_wanted(
  section: Section,
  offer: sdp.Offer,
  offered: sdp.Section,
  connections: [Connection],
) -> Bool {
  if section.outcome is :accepted(stream) and stream.direction is :sendonly | :sendrecv {
    will_receive(offer, offered)
      and connections.get(stream.connection) is some(path)
      and not is_held(offered, path)
  }
}

// Whether an offer says that the other side will send on one of its sections.
spec fn will_send(offer: sdp.Offer, offered: sdp.Section) -> Bool {
  lines = direction_lines(offer, offered)
  not says(lines, "recvonly") and not says(lines, "inactive")
}

// Whether a stream flows in each direction that both sides allow, and in no other.
pub spec fn flows_as_allowed(
  section: Section,
  offer: sdp.Offer,
  offered: sdp.Section,
  connections: [Connection],
  given: Capabilities,
) -> Bool {
  if section.outcome is :accepted(stream) {
    local = given.media(offered.kind).direction
    connections.get(stream.connection) is some(path)
      and (stream.direction is :sendonly | :sendrecv)
        == (local is :sendonly | :sendrecv
          and will_receive(offer, offered)
          and not is_held(offered, path))
      and (stream.direction is :recvonly | :sendrecv)
        == (local is :recvonly | :sendrecv and will_send(offer, offered))
  }
}

// Whether the stream at this position uses the connection that its own section describes, or that
// of a section which the offer bundles it with.
pub spec fn is_connected_as_offered(
  section: Section,
  offer: sdp.Offer,
  position: Int,
  connections: [Connection],
  given: Capabilities,
  past: Past,
) -> Bool {
  if section.outcome is :accepted(stream) {
    offer.sections.get(position) is some(offered)
      and connections.get(stream.connection) is some(path)
      and offer.sections.get(path.section) is some(carrier)
      and (path.section == position or bundle.are_bundled(offer, offered, carrier))
      and connection.leads_to(path, carrier, offer.attributes, given, past.connections)
  }
}

// Whether a stream shares its port with RTCP if the other side has no other port for that.
pub spec fn is_muxed_if_needed(
  section: Section,
  offered: sdp.Section,
  connections: [Connection],
) -> Bool {
  if section.outcome is :accepted(stream) and says(offered.attributes, "rtcp-mux-only") {
    connections.get(stream.connection) is some(path) and path.is_rtcp_muxed
  }
}

// Whether a secure stream's connection hands the server a key for it.
pub spec fn has_keys_if_secure(section: Section, connections: [Connection]) -> Bool {
  if section.outcome is :accepted(stream) {
    connections.get(stream.connection) is some(path)
      and connection.has_keys_for(path.remote_attributes, section.protocol)
  }
}

// Whether each connection has a transport to itself, which the other side can reach.
pub spec fn are_reachable(connections: [Connection], given: Capabilities) -> Bool {
  every at, path in connections {
    path.is_reachable(given)
      and every earlier in 0..at { connections[earlier].transport != path.transport }
  }
}

// Whether a stream's packets can be told from any RTCP on the same port. RTCP's types are 192 to
// 223, in the byte where RTP has its marker bit and its number (RFC 5761, section 4).
pub spec fn is_distinct_from_rtcp(section: Section, connections: [Connection]) -> Bool {
  if section.outcome is :accepted(stream) {
    connections.get(stream.connection) is some(path)
      and if path.is_rtcp_muxed {
        every format in stream.formats { not 192 <= 128 + Int(format.payload_type) <= 223 }
      }
  }
}

pub spec fn keeps_originals(section: Section) -> Bool {
  if section.outcome is :accepted(stream) {
    every format in stream.formats { formats.has_originals_in(format, stream.formats) }
  }
}

pub spec fn keeps_numbers(section: Section, position: Int, past: Past) -> Bool {
  if section.outcome is :accepted(stream) {
    past.keeps_numbers(position, section.kind, section.mid, stream.formats, stream.retired_numbers)
  }
}

// Whether a stream has no more codecs than its kind's limit. If the limit left one out, the stream
// has just that many, and the section isn't refused for lack of them.
pub spec fn respects_limit(section: Section, given: Capabilities) -> Bool {
  opaque

  match section.outcome {
    :accepted(stream) =>
      codec_limit.fit_limit(stream.formats, section.dropped, given.media(section.kind).max_codecs)
    :refused(reason) => if reason == :no_common_format {
      not codec_limit.blame_limit(section.dropped)
    }
  }
}

// Whether each of a stream's formats is one that both sides listed, and each other format of its
// section has a reason.
pub spec fn has_shared_formats(
  section: Section,
  offered: sdp.Section,
  given: Capabilities,
) -> Bool {
  if section.outcome is :accepted(stream) {
    is_shared(stream.formats, section.dropped, offered, given)
  }
}

spec fn is_shared(
  agreed: [AgreedFormat],
  dropped: [DroppedFormat],
  offered: sdp.Section,
  given: Capabilities,
) -> Bool {
  opaque

  agreed.size > 0
    and (every format in agreed {
      formats.is_offered(format, offered)
        and formats.is_listed(format, agreed, given.media(offered.kind).formats)
    })
    and every word in offered.formats { formats.is_accounted_for(word, agreed, dropped) }
}

pub fn settle(offer: sdp.Offer, server: Server, past: Past = Past {}) -> Agreement {
  claim result.fits(server.capabilities)
  claim if offer.is_safe_to_copy() { result.is_safe_to_copy() }
  claim are_reachable(result.connections, server.capabilities)
  claim every path in result.connections { addresses.is_proper_or_hold(path.remote_address) }
  claim mirrors(result.sections, offer)
  claim every at, section in result.sections { is_for_one_host(section, offer.sections[at]) }
  claim every at, section in result.sections {
    sends_only_if_wanted(section, offer, offer.sections[at], result.connections)
  }

  claim every at, section in result.sections {
    flows_as_allowed(section, offer, offer.sections[at], result.connections, server.capabilities)
  }

  claim every at, section in result.sections {
    is_connected_as_offered(section, offer, at, result.connections, server.capabilities, past)
  }

  claim every at, section in result.sections {
    is_muxed_if_needed(section, offer.sections[at], result.connections)
  }

  claim every section in result.sections { has_keys_if_secure(section, result.connections) }
  claim every section in result.sections { is_distinct_from_rtcp(section, result.connections) }
  claim every section in result.sections { keeps_originals(section) }
  claim every section in result.sections { respects_limit(section, server.capabilities) }
  claim every at, section in result.sections {
    has_shared_formats(section, offer.sections[at], server.capabilities)
  }

  claim every at, section in result.sections { keeps_numbers(section, at, past) }
  claim past.is_continued_in(result.connections, server.capabilities)
  claim every at in 0..result.sections.size {
    past.keeps_transport(at, result.sections, result.connections, offer, server.capabilities)
  }

  given = server.capabilities
  session = Session.of(offer, given)
  reviews = List.filled_by(
    offer.sections.size,
    position => Review.of(offer.sections[position], position, past, session, server),
  )
  credentials =
    offer.sections.map(offered => Credentials.of(offered.attributes, session.credentials))
  is_acceptable = reviews.map(review => review.refusal is none)
  bundles = if given.multiplexing == :bundle {
    Bundles.plan(offer, is_acceptable, credentials)
  } else {
    Bundles.empty()
  }

  assignments = continuity.plan(offer, is_acceptable, bundles, credentials, session, past, given)

  spec planned = assignments
  var sections = List<Section>(), network = Network { assignments }
  for position, review in take reviews {
    invariant sections.size == position
    invariant every at, section in sections { is_answer_to(section, offer.sections[at]) }
    invariant if offer.is_safe_to_copy() { have_safe_mids(network.connections) }
    invariant if offer.is_safe_to_copy() {
      every section in sections {
        if section.outcome is :accepted(stream) { stream.is_safe_to_copy() }
      }
    }

    invariant every section in sections { respects_limit(section, given) }
    invariant every section in sections { is_distinct_from_rtcp(section, network.connections) }
    invariant every at, section in sections {
      flows_as_allowed(section, offer, offer.sections[at], network.connections, given)
    }

    invariant network.leads_to_carriers(offer, given, past)
    invariant identical(network.assignments, planned)
    invariant every at, section in sections { keeps_numbers(section, at, past) }
    invariant every at, section in sections {
      (section.outcome is :accepted(_))
        == (is_acceptable[at] and planned.has(bundles.carrier_of(at)))
    }

    invariant every at, section in sections {
      if section.outcome is :accepted(stream) {
        network.by_carrier.get(bundles.carrier_of(at)) == stream.connection
      }
    }

    offered = offer.sections[position]
    outcome: Outcome = {
      if review.refusal is some(reason) { fail reason }
      carrier = bundles.carrier_of(position)
      index = network.connect(carrier, credentials[carrier], offer, session, bundles, given, past)
      proof bundle.member_is_named(session.bundled_mids, offer, offered, offer.sections[carrier])
      prove if network.connections[index].is_rtcp_muxed { may_be_muxed(offered, session, given) }
      :accepted(
        Stream.of(
          offered,
          review.selection.agreed,
          review.selection.retired,
          index,
          network.connections[index],
          session,
          server,
        )
      )
    } catch reason {
      :refused(reason)
    }

    sections.push(Section {
      kind: offered.kind,
      protocol: offered.protocol,
      mid: offered.mid,
      outcome,
      dropped: review.selection.dropped,
    })
  }

  proof connections_are_as_planned(network, offer, given, past)
  proof streams_are_connected(sections, network, offer, bundles, given, past)
  proof transports_are_kept(sections, network, offer, is_acceptable, bundles, given, past)
  Agreement { sections, connections: network.connections }
}

fn Stream.of(
  offered: sdp.Section,
  take agreed: List<AgreedFormat>,
  take retired_numbers: List<UsedNumber>,
  index: Size,
  path: Connection,
  session: Session,
  server: Server,
) -> Stream {
  proved require server.media(offered.kind) is not none

  local = server.media(offered.kind) else panic("a kind that the server lacks is refused")
  way = direction.answer(remote_direction(offered, session, path), local.direction)
  own_extensions = extensions.offered_in(offered.attributes)
  offered_extensions = own_extensions else session.extensions
  Stream {
    connection: index,
    direction: way,
    formats: agreed,
    extensions: extensions.agree(offered_extensions, local.extensions, way),
    max_bitrate: offered.max_bitrate,
    remote_attributes: offered.attributes,
    retired_numbers,
  }
}

// Besides its direction, the other side has two more ways to say that it won't receive.
fn remote_direction(offered: sdp.Section, session: Session, path: Connection) -> Direction {
  stated = direction.stated_in(offered.attributes) else session.direction

  // In a bundle, the connection only knows of its carrier's address.
  is_on_hold = path.is_on_hold
    or (offered.address is some(address) and connection.means_hold(address, path.uses_ice))
  Direction.of(
    sends: stated.sends,
    receives: stated.receives and not is_on_hold and offered.max_bitrate != 0,
  )
}

// The connections that have been handed out so far.
type Network {
  connections: List<Connection> = [],
  by_carrier: Map<Size, Size> = Map(),
  assignments: Map<Size, Assignment>,
}
  claim every position, index in @by_carrier {
    index < @connections.size and @connections[index].section == position
  }

  claim every index, path in @connections {
    @by_carrier.get(path.section) == index
      and @assignments.get(path.section) is some(assignment)
      and assignment.transport == path.transport
      and assignment.continues == path.continues
  }

spec fn Network.leads_to_carriers(self, offer: sdp.Offer, given: Capabilities, past: Past) -> Bool {
  every position, index in @by_carrier {
    position < offer.sections.size
      and index < @connections.size
      and connection.leads_to(
        @connections[index],
        offer.sections[position],
        offer.attributes,
        given,
        past.connections,
      )
  }
}

// Returns the index of the connection to the section at that position, and adds it if it's new.
fn Network.connect(
  edit self,
  position: Size,
  credentials: Credentials,
  offer: sdp.Offer,
  session: Session,
  bundles: Bundles,
  given: Capabilities,
  past: Past,
) -> Size fails Refusal {
  proved require position < offer.sections.size and session.is_from(offer, given)
  proved require offer.sections[position].port == 0 or offer.sections[position].address is not none
  proved require credentials.are_for(offer.sections[position], offer.attributes)
  proved require if @assignments.get(position) is some(assignment) {
    assignment.transport < given.transports.size and credentials.can_carry(offer.sections[position])
  }

  claim @connections.size >= old @connections.size
    and every at, path in old @connections { identical(@connections[at], path) }
  claim every carrier, index in old @by_carrier { @by_carrier.get(carrier) == index }
  claim if succeeds {
    result < @connections.size and @by_carrier.get(position) == result
  }

  claim if (old self).leads_to_carriers(offer, given, past) {
    @leads_to_carriers(offer, given, past)
  }

  claim if bundles.is_safe_to_copy() and have_safe_mids(old @connections) {
    have_safe_mids(@connections)
  }

  claim succeeds == @assignments.has(position) and identical(@assignments, old @assignments)

  if @by_carrier.get(position) is some(index) { return index }

  carrier = offer.sections[position]
  if carrier.port == 0 { fail :needs_bundle }
  if credentials.lack_keys_for(carrier.protocol) { fail :no_keys }
  assignment = @assignments.get(position) else fail Refusal.no_transport

  index = @connections.size
  @connections.push(
    connection.to(
      carrier,
      position,
      session,
      bundles.mids_of(position),
      given,
      assignment,
      past.connections,
    )
  )
  @by_carrier[position] = index
  index
}

// What can be decided about a section without looking at the others.
data Review { refusal: Refusal?, selection: Selection = Selection {} }

fn Review.of(
  offered: sdp.Section,
  position: Int,
  past: Past,
  session: Session,
  server: Server,
) -> Review {
  claim if result.refusal is none {
    server.media(offered.kind) is not none and (offered.port == 0 or offered.address is not none)
  }

  claim if result.refusal is none {
    is_shared(result.selection.agreed, result.selection.dropped, offered, server.capabilities)
  }

  claim if result.refusal is none and offered.address is some(address) { address.is_unicast }
  claim if result.refusal is none { result.selection.agreed.size > 0 }
  claim codec_limit.fit_limit(
    result.selection.agreed,
    result.selection.dropped,
    server.capabilities.media(offered.kind).max_codecs,
  )

  claim if result.refusal == :no_common_format {
    not codec_limit.blame_limit(result.selection.dropped)
  }

  claim if may_be_muxed(offered, session, server.capabilities) {
    every format in result.selection.agreed {
      not format_lines.looks_like_rtcp(format.payload_type)
    }
  }

  claim every format in result.selection.agreed { format.is_safe_to_copy() }
  claim if result.refusal is none {
    past.keeps_numbers(
      position, offered.kind, offered.mid, result.selection.agreed, result.selection.retired,
    )
  }

  if offered.port == 0 and not offered.has("bundle-only") { return Review { refusal: :disabled } }
  local = server.media(offered.kind) else return Review { refusal: :unsupported_kind }
  if not server.capabilities.protocols.any(
    protocol => protocol.equals_no_case_ascii(offered.protocol)
  ) {
    return Review { refusal: :unsupported_protocol }
  }

  if address_refusal(offered) is some(refusal) { return Review { refusal } }
  if (sdp.value_of(offered.attributes, "setup") else session.setup) is some(setup)
      and not connection.is_usable_setup(setup)
      and connection.is_secure(offered.protocol) {
    return Review { refusal: :unsupported_setup }
  }

  if server.capabilities.multiplexing == :separate and offered.needs_mux() {
    return Review { refusal: :needs_rtcp_mux }
  }

  used = past.numbers_for(position, offered)
  selection = formats.select(
    offered,
    local.formats,
    may_be_muxed(offered, session, server.capabilities),
    used,
    local.max_codecs,
  )
  proof formats.local_formats_are_listed(
    selection.agreed,
    local.formats,
    server.capabilities.media(offered.kind).formats,
  )
  has_media = selection.agreed.any(format => format.encoding.carries_media())
  Review { refusal: if has_media { none } else { :no_common_format }, selection }
}

// Whether RTCP could come to share a section's port. In a bundle that's up to the carrier, which
// isn't known until the formats are settled.
fn may_be_muxed(offered: sdp.Section, session: Session, given: Capabilities) -> Bool {
  match given.multiplexing {
    :separate => false
    :rtcp => offered.asks_for_mux()
    :bundle =>
      offered.asks_for_mux() or (offered.mid is some(mid) and session.bundled_mids.has(mid))
  }
}

// Multicast has rules of its own, under which directions mean something else.
fn address_refusal(offered: sdp.Section) -> Refusal? {
  if offered.address is some(address) and not address.is_unicast { return :unsupported_address }
  if offered.port == 0 { return none }  // It's bundle-only, so it'll use another's address.
  if offered.address is none { return :no_address }
  if offered.has_port_range { :unsupported_address } else { none }
}
