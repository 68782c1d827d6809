// Hands out the server's transports. A connection is named by its carrier's position in the offer.

import ./addresses { Family }
import ./capabilities { Capabilities, Transport }
import ./ice { Ice }
import ./sdp { Attribute }

// All that matters of the other side, in choosing a transport for it.
pub data Peer { family: Family, ice: Ice }

// A connection's transport, and the one of the last answer's connections that it continues, if any.
pub data Assignment { transport: Size, continues: Size? }

pub spec fn Peer.is_for(
  self,
  carrier: sdp.Section,
  session: [Attribute],
  given: Capabilities,
) -> Bool {
  carrier.address is some(address)
    and @family == address.family
    and @ice == ice.expected(carrier, session, given)
}

// Whether a transport suits the connection to this section's address.
pub spec fn suits_section(
  transport: Transport,
  carrier: sdp.Section,
  session: [Attribute],
  given: Capabilities,
) -> Bool {
  carrier.address is some(address) and suits(transport, Peer {
    family: address.family,
    ice: ice.expected(carrier, session, given),
  })
}

pub spec fn are_distinct(assignments: Map<Size, Assignment>) -> Bool {
  every carrier, one in assignments {
    every another, other in assignments {
      if one.transport == other.transport { carrier == another }
    }
  }
}

pub type Pool {
  pub readonly assignments: Map<Size, Assignment> = Map(),
  // The connection that has each transport that's in use.
  pub readonly owners: Map<Size, Size> = Map(),
  // Where the last search for each kind of peer ended. Starting over would take quadratic time.
  searched: Map<Peer, Size> = Map(),
  // The same for searches among equal transports, by the first of them that suits the peer.
  searched_equals: Map<(Size, Peer), Size> = Map(),
}
  claim every key, _ in @searched_equals { @owners.has(key.0) }
  claim every carrier, assignment in @assignments { @owners.get(assignment.transport) == carrier }
  claim every transport, carrier in @owners { @assignments.get(carrier)?.transport == transport }

pub fn Pool.new() -> Pool { Pool {} }

// Does nothing if the connection has a transport already, or another connection has this one.
pub fn Pool.assign(edit self, carrier: Size, assignment: Assignment) {
  if @assignments.has(carrier) or @owners.has(assignment.transport) { return }
  @owners[assignment.transport] = carrier
  @assignments[carrier] = assignment
}

// Returns the first unused one of `equals`, which are all the transports at one address and port
// that suit the peer.
pub fn Pool.first_unused(edit self, equals: [Size], peer: Peer) -> Size? {
  claim identical(@assignments, old @assignments) and identical(@owners, old @owners)
  claim if result is some(index) { equals.has(index) and not @owners.has(index) }
  claim if result is none and equals.size > 0 { @owners.has(equals[0]) }

  first = try equals.first()
  if not @owners.has(first) { return first }

  for at in (@searched_equals.get((first, peer)) else 0)..equals.size {
    if not @owners.has(equals[at]) { return equals[at] }
    @searched_equals[(first, peer)] = at + 1
  }

  none
}

// Gives a connection that has no transport the first unused one that suits its peer, if any does.
pub fn Pool.assign_new(edit self, carrier: Size, peer: Peer, given: Capabilities) {
  claim every other, kept in old @assignments { @assignments.get(other) == kept }
  claim every other, assignment in @assignments {
    (old @assignments).get(other) == assignment
      or (other == carrier
        and assignment.continues is none
        and assignment.transport < given.transports.size
        and suits(given.transports[assignment.transport], peer))
  }

  if @assignments.has(carrier) { return }

  start = @searched.get(peer) else 0
  for index in start..given.transports.size {
    if not @owners.has(index) and suits(given.transports[index], peer) {
      @assign(carrier, Assignment { transport: index, continues: none })
      @searched[peer] = index + 1
      return
    }
  }

  @searched[peer] = given.transports.size
}

// A name may stand for either family, and ICE finds addresses of its own.
pub fn suits(transport: Transport, peer: Peer) -> Bool {
  family = Family.of(transport.address)
  family == peer.family
    or family == :name
    or peer.family == :name
    or peer.ice.is_in_use_on(transport)
}
