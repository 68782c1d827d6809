// Accepts or refuses each section of an offer (RFC 3264, section 6).

part negotiation_meaning, proofs/negotiation

import ./addresses
import ./bundle
import ./capabilities { Capabilities, Server }
import ./codec_limit
import ./connection { Connection }
import ./continuity
import ./direction { Direction }
import ./extensions { Extension }
import ./formats { AgreedFormat, DroppedFormat, UsedNumber }
import ./network { Network, lead_to_carriers }
import ./past { Past }
import ./review { Review, may_be_muxed }
import ./sdp { Attribute, says }
import ./session_lines { Session }

// Why a section was refused.
pub table Refusal      | message: Str {
  disabled             | "the offer turned it off"
  unsupported_kind     | "the server doesn't handle this kind of media"
  unsupported_protocol | "the server doesn't accept this protocol"
  no_address           | "it has no address"
  unsupported_address  | "it isn't for a single IP address and port"
  no_common_format     | "the two sides have no format in common that carries media"
  unsupported_setup    | "its a=setup doesn't let a handshake begin"
  needs_rtcp_mux       | "it needs RTCP on the same port as RTP, which the server can't do"
  needs_bundle         | "it has no port of its own, and there's no bundle for it to join"
  no_transport         | "the server has no transport left for it"
  no_keys              | "it's secure, but has no keys, and there's no bundle for it to join"
}

// A stream that both sides have agreed on.
pub data Stream {
  // An index into the answer's connections.
  connection: Size,
  // What the server does. It may be inactive, which keeps the stream for later.
  direction: Direction,
  // These are in the offer's order, so the other side prefers the first.
  formats: List<AgreedFormat>,
  extensions: List<Extension>,
  // The most that the other side wants to receive, in bits per second.
  max_bitrate: Int?,
  // All the attributes of the offer's section, for the likes of ssrc, msid and ptime.
  remote_attributes: List<Attribute>,
  // The numbers that earlier answers agreed for it, and this one doesn't. They keep their meanings.
  retired_numbers: List<UsedNumber>,
}

pub type Outcome = accepted(Stream) | refused(Refusal)

// What became of one of the offer's media sections.
pub data Section {
  // As in the offer, such as "audio".
  kind: Text,
  protocol: Text,
  mid: Text?,
  outcome: Outcome,
  // The formats that were tried and left out.
  dropped: List<DroppedFormat>,
}

pub data Agreement { sections: List<Section>, connections: List<Connection> }

pub fn settle(offer: sdp.Offer, server: Server, past: Past = Past {}) -> Agreement {
  claim result.fits(server.capabilities)
  claim if offer.is_safe_to_copy() { result.is_safe_to_copy() }
  claim are_reachable(result.connections, server.capabilities)
  claim every path in result.connections { addresses.is_proper_or_hold(path.remote_address) }
  claim mirrors(result.sections, offer)
  claim every at, section in result.sections { is_for_one_host(section, offer.sections[at]) }
  claim every at, section in result.sections {
    sends_only_if_wanted(section, offer, offer.sections[at], result.connections)
  }

  claim every at, section in result.sections {
    flows_as_allowed(section, offer, offer.sections[at], result.connections, server.capabilities)
  }

  claim every at, section in result.sections {
    is_connected_as_offered(section, offer, at, result.connections, server.capabilities, past)
  }

  claim every at, section in result.sections {
    is_muxed_if_needed(section, offer.sections[at], result.connections)
  }

  claim every section in result.sections { has_keys_if_secure(section, result.connections) }
  claim every section in result.sections { is_distinct_from_rtcp(section, result.connections) }
  claim every section in result.sections { keeps_originals(section) }
  claim every section in result.sections { respects_limit(section, server.capabilities) }
  claim every at, section in result.sections {
    has_shared_formats(section, offer.sections[at], server.capabilities)
  }

  claim every at, section in result.sections { keeps_numbers(section, at, past) }
  claim past.is_continued_in(result.connections, server.capabilities)
  claim every at in 0..result.sections.size {
    past.keeps_transport(at, result.sections, result.connections, offer, server.capabilities)
  }

  given = server.capabilities
  session = Session.of(offer, given)
  reviews = List.filled_by(
    offer.sections.size,
    position => Review.of(offer.sections[position], position, past, session, server),
  )
  is_acceptable = reviews.map(review => review.refusal is none)
  network = Network.of(offer, session, is_acceptable, past, given)

  spec bundles = network.bundles
  var sections = List<Section>()
  for position, review in take reviews {
    invariant sections.size == position
    invariant every at, section in sections { is_answer_to(section, offer.sections[at]) }
    invariant if offer.is_safe_to_copy() {
      every section in sections {
        if section.outcome is :accepted(stream) { stream.is_safe_to_copy() }
      }
    }

    invariant every section in sections { respects_limit(section, given) }
    invariant every section in sections { is_distinct_from_rtcp(section, network.connections) }
    invariant every at, section in sections {
      flows_as_allowed(section, offer, offer.sections[at], network.connections, given)
    }

    invariant every at, section in sections { keeps_numbers(section, at, past) }
    invariant every at, section in sections {
      (section.outcome is :accepted(_))
        == (is_acceptable[at] and network.assignments.has(bundles.carrier_of(at)))
    }

    invariant every at, section in sections {
      if section.outcome is :accepted(stream) {
        network.by_carrier.get(bundles.carrier_of(at)) == stream.connection
      }
    }

    offered = offer.sections[position]
    outcome: Outcome = {
      if review.refusal is some(reason) { fail reason }
      index = network.index_for(position, offer)
      proof mux_was_foreseen(position, index, network, offer, session, given, past)
      :accepted(
        Stream.of(
          offered,
          review.selection.agreed,
          review.selection.retired,
          index,
          network.connections[index],
          session,
          server,
        )
      )
    } catch reason {
      :refused(reason)
    }

    sections.push(Section {
      kind: offered.kind,
      protocol: offered.protocol,
      mid: offered.mid,
      outcome,
      dropped: review.selection.dropped,
    })
  }

  proof connections_are_as_planned(network, offer, given, past)
  proof streams_are_connected(sections, network, offer, given, past)
  proof transports_are_kept(sections, network, offer, is_acceptable, given, past)
  Agreement { sections, connections: network.connections }
}

fn Stream.of(
  offered: sdp.Section,
  take agreed: List<AgreedFormat>,
  take retired_numbers: List<UsedNumber>,
  index: Size,
  path: Connection,
  session: Session,
  server: Server,
) -> Stream {
  proved require server.media(offered.kind) is not none

  local = server.media(offered.kind) else panic("a kind that the server lacks is refused")
  way = direction.answer(remote_direction(offered, session, path), local.direction)
  own_extensions = extensions.offered_in(offered.attributes)
  offered_extensions = own_extensions else session.extensions
  Stream {
    connection: index,
    direction: way,
    formats: agreed,
    extensions: extensions.agree(offered_extensions, local.extensions, way),
    max_bitrate: offered.max_bitrate,
    remote_attributes: offered.attributes,
    retired_numbers,
  }
}

// Besides its direction, the other side has two more ways to say that it won't receive.
fn remote_direction(offered: sdp.Section, session: Session, path: Connection) -> Direction {
  stated = direction.stated_in(offered.attributes) else session.direction

  // In a bundle, the connection only knows of its carrier's address.
  is_on_hold = path.is_on_hold
    or (offered.address is some(address) and connection.means_hold(address, path.uses_ice))
  Direction.of(
    sends: stated.sends,
    receives: stated.receives and not is_on_hold and offered.max_bitrate != 0,
  )
}
