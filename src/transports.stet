// Hands out the server's transports.

import ./capabilities { Capabilities, Transport }
import ./connection
import ./reach { Family }

pub type Pool {
  pub readonly taken: Set<Size> = Set(),
  // Where the last search for each kind of peer ended. Starting over would take quadratic time.
  searched: Map<Peer, Size> = Map(),
}

// All that matters of the other side, in choosing a transport for it.
pub data Peer { family: Family, has_ice: Bool }

pub fn Pool.new() -> Pool { Pool {} }

// Takes the first unused transport that suits the peer, and returns its index.
pub fn Pool.assign(edit self, peer: Peer, given: Capabilities) -> Size? {
  claim @taken.has_all(old @taken)
  claim if result is some(index) {
    index < given.transports.size
      and suits(given.transports[index], peer, given)
      and @taken.has(index)
      and not (old @taken).has(index)
  }

  start = @searched.get(peer) else 0
  for index in start..given.transports.size {
    if not @taken.has(index) and suits(given.transports[index], peer, given) {
      @taken.add(index)
      @searched[peer] = index + 1
      return index
    }
  }

  @searched[peer] = given.transports.size
  none
}

// A name may stand for either family, and ICE finds addresses of its own.
fn suits(transport: Transport, peer: Peer, given: Capabilities) -> Bool {
  family = Family.of(transport.address)
  family == peer.family
    or family == :name
    or peer.family == :name
    or (peer.has_ice and connection.we_have_ice(transport, given))
}
