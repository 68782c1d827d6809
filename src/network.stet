// Makes the connections that an offer's acceptable sections need. A connection's carrier is the
// section whose address it uses, and sections are named by their positions in the offer.

import ./bundle { Bundles }
import ./capabilities { Capabilities }
import ./connection { Connection, Credentials }
import ./continuity
import ./negotiation { Refusal }
import ./past { Past }
import ./sdp
import ./session_lines { Session }
import ./transports { Assignment }

pub type Network {
  // These are in the order of their first sections.
  pub readonly connections: List<Connection>,
  // Each carrier's index in those.
  pub readonly by_carrier: Map<Size, Size>,
  pub readonly assignments: Map<Size, Assignment>,
  pub readonly bundles: Bundles,
  // There's one for each section.
  pub readonly credentials: List<Credentials>,
}
  claim are_indexed(@connections, @by_carrier, @assignments)

pub fn Network.of(
  offer: sdp.Offer,
  session: Session,
  is_acceptable: [Bool],
  past: Past,
  given: Capabilities,
) -> Network {
  proved require is_acceptable.size == offer.sections.size and session.is_from(offer, given)
  claim result.credentials.size == offer.sections.size and result.bundles.were_offered(offer)
  claim if given.multiplexing != :bundle { identical(result.bundles, Bundles.empty()) }
  claim lead_to_carriers(result.connections, offer, given, past)
  claim every path in result.connections { is_acceptable[path.section] }
  claim if offer.is_safe_to_copy() { negotiation.have_safe_mids(result.connections) }
  claim are_made(result.by_carrier, result.assignments, result.bundles, is_acceptable)
  claim continuity.are_workable(result.assignments, offer, past, given)
  claim continuity.continue_once(result.assignments)
  claim continuity.keeps_transports(
    result.assignments, offer, is_acceptable, result.bundles, past, given,
  )

  credentials =
    offer.sections.map(offered => Credentials.of(offered.attributes, session.credentials))
  bundles = if given.multiplexing == :bundle {
    Bundles.plan(offer, is_acceptable, credentials)
  } else {
    Bundles.empty()
  }

  assignments = continuity.plan(offer, is_acceptable, bundles, credentials, session, past, given)
  var connections = List<Connection>(), by_carrier = Map<Size, Size>()
  for position in 0..offer.sections.size {
    invariant lead_to_carriers(connections, offer, given, past)
    invariant every path in connections { is_acceptable[path.section] }
    invariant if offer.is_safe_to_copy() { negotiation.have_safe_mids(connections) }
    invariant are_made(by_carrier, assignments, bundles, is_acceptable[..position])

    carrier = bundles.carrier_of(position)
    if not is_acceptable[position] or by_carrier.has(carrier) { continue }
    assignment = assignments.get(carrier) else continue
    by_carrier[carrier] = connections.size
    connections.push(
      connection.to(
        offer.sections[carrier],
        carrier,
        session,
        bundles.mids_of(carrier),
        given,
        assignment,
        past.connections,
      )
    )
  }

  Network { connections, by_carrier, assignments, bundles, credentials }
}

// Returns the index of an acceptable section's connection, or fails with the reason that it has
// none.
pub fn Network.index_for(self, position: Size, offer: sdp.Offer) -> Size fails Refusal {
  proved require position < offer.sections.size == @credentials.size
    and @bundles.were_offered(offer)

  carrier = @bundles.carrier_of(position)
  if @by_carrier.get(carrier) is some(index) { return index }

  offered = offer.sections[carrier]
  if offered.port == 0 { fail :needs_bundle }
  if @credentials[carrier].lack_keys_for(offered.protocol) { fail :no_keys }
  fail :no_transport
}

// Only claims use the rest of this file.

// Whether each connection is listed under its carrier, and has what was assigned to that.
spec fn are_indexed(
  connections: [Connection],
  by_carrier: Map<Size, Size>,
  assignments: Map<Size, Assignment>,
) -> Bool {
  (every position, index in by_carrier {
    index < connections.size and connections[index].section == position
  })
    and every index, path in connections {
      by_carrier.get(path.section) == index
        and assignments.get(path.section) is some(assignment)
        and assignment.transport == path.transport
        and assignment.continues == path.continues
    }
}

pub spec fn lead_to_carriers(
  connections: [Connection],
  offer: sdp.Offer,
  given: Capabilities,
  past: Past,
) -> Bool {
  every path in connections {
    path.section < offer.sections.size
      and connection.leads_to(
        path,
        offer.sections[path.section],
        offer.attributes,
        given,
        past.connections,
      )
  }
}

// Whether each acceptable section has a connection if its carrier was given a transport.
pub spec fn are_made(
  by_carrier: Map<Size, Size>,
  assignments: Map<Size, Assignment>,
  bundles: Bundles,
  is_acceptable: [Bool],
) -> Bool {
  every at in 0..is_acceptable.size {
    if is_acceptable[at] and assignments.has(bundles.carrier_of(at)) {
      by_carrier.has(bundles.carrier_of(at))
    }
  }
}
