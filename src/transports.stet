// Hands out the server's transports. A connection is named by its carrier's position in the offer.

import ./capabilities { Capabilities, Transport }
import ./connection
import ./reach { Family }

// All that matters of the other side, in choosing a transport for it.
pub data Peer { family: Family, has_ice: Bool }

// A connection's transport, and the one of the last answer's connections that it continues, if any.
pub data Assignment { transport: Size, continues: Size? }

pub type Pool {
  pub readonly assignments: Map<Size, Assignment> = Map(),
  pub readonly taken: Set<Size> = Set(),
  // Where the last search for each kind of peer ended. Starting over would take quadratic time.
  searched: Map<Peer, Size> = Map(),
}

pub fn Pool.new() -> Pool { Pool {} }

// Does nothing if the connection has a transport already, or another connection has this one.
pub fn Pool.assign(edit self, carrier: Size, assignment: Assignment) {
  if @assignments.has(carrier) or @taken.has(assignment.transport) { return }
  @taken.add(assignment.transport)
  @assignments[carrier] = assignment
}

// Gives a connection that has no transport the first unused one that suits its peer, if any does.
pub fn Pool.assign_new(edit self, carrier: Size, peer: Peer, given: Capabilities) {
  if @assignments.has(carrier) { return }

  start = @searched.get(peer) else 0
  for index in start..given.transports.size {
    if not @taken.has(index) and suits(given.transports[index], peer, given) {
      @assign(carrier, Assignment { transport: index, continues: none })
      @searched[peer] = index + 1
      return
    }
  }

  @searched[peer] = given.transports.size
}

// A name may stand for either family, and ICE finds addresses of its own.
pub fn suits(transport: Transport, peer: Peer, given: Capabilities) -> Bool {
  family = Family.of(transport.address)
  family == peer.family
    or family == :name
    or peer.family == :name
    or (peer.has_ice and connection.we_have_ice(transport, given))
}
