// Looks ahead along a chain of old connections, each of which takes the transport that would have
// gone to the stream which the next one waits for. It counts transports and doesn't hand them out,
// so a whole chain takes about as long as one step of it would.
//
// It's exact unless a name or ICE lets a connection choose its family, or equal transports have run
// short. No rule that must always hold depends on it.

import ./capabilities { Capabilities }
import ./continuity { Candidate }
import ./transports { Assignment, Peer }

// What an old connection does if it stops waiting.
data Move { last_connection: Size, carrier: Size, transport: Size }

// The transports that suit one kind of peer, and the connections that have them.
data Share {
  suitable: Set<Size> = Set(),
  holders: Set<Size> = Set(),
  // The holders that were new, in the order in which they chose. The last is the first to lose.
  newcomers: List<Size> = [],
}

type Forecast {
  shares: Map<Peer, Share> = Map(),
  continuing: Set<Size> = Set(),
  // The moves that wait for each connection.
  waiters: Map<Size, List<Move>> = Map(),
  // For each move that's still waiting, those of its connections that have transports.
  awaited: Map<Move, Set<Size>> = Map(),
}

// Returns the old connections that would come to wait in vain, if each stopped once it did.
pub fn vain_waits(
  candidates: [Candidate],
  assignments: Map<Size, Assignment>,
  peers: Map<Size, Peer>,
  given: Capabilities,
) -> Set<Size> {
  var forecast = Forecast {}, moves = List<Move>()
  for carrier, assignment in assignments {
    if assignment.continues is not none { forecast.continuing.add(carrier) }
  }

  for peer in Set.of(peers.values()) { forecast.shares[peer] = Share.of(peer, assignments, given) }
  for candidate in candidates {
    if candidate.waits_for.is_empty() { continue }
    transport = candidate.transports.first() else continue
    move = Move {
      last_connection: candidate.last_connection,
      carrier: candidate.carrier,
      transport,
    }

    for carrier in candidate.waits_for { forecast.waiters.get_or_insert(carrier, []).push(move) }
    served = Set.of(candidate.waits_for.filter(carrier => assignments.has(carrier)))
    if served.is_empty() { moves.push(move) } else { forecast.awaited[move] = served }
  }

  // Each round of this stands for one of the passes that it saves.
  var vain = Set<Size>()
  while not moves.is_empty() {
    for move in moves {
      vain.add(move.last_connection)
      forecast.make(move)
    }

    moves = forecast.crowd_out(peers)
  }

  vain
}

fn Share.of(peer: Peer, assignments: Map<Size, Assignment>, given: Capabilities) -> Share {
  var share = Share {}
  for index, transport in given.transports {
    if transports.suits(transport, peer) { share.suitable.add(index) }
  }

  for carrier, assignment in assignments {
    if not share.suitable.has(assignment.transport) { continue }
    share.holders.add(carrier)
    if assignment.continues is none { share.newcomers.push(carrier) }
  }

  share
}

fn Forecast.make(edit self, move: Move) {
  if @continuing.has(move.carrier) { return }
  @continuing.add(move.carrier)
  for _, edit share in @shares {
    if share.suitable.has(move.transport) {
      share.holders.add(move.carrier)
    } else {
      share.holders.swap_remove(move.carrier)
    }
  }

  // It may have had no transport until now.
  for waiter in @waiters.get(move.carrier) else [] {
    if edit @awaited.get(waiter) is some(served) { served.add(move.carrier) }
  }
}

// Drops the last new connections wherever there are more than transports. Returns the moves that
// this leaves nothing to wait for.
fn Forecast.crowd_out(edit self, peers: Map<Size, Peer>) -> List<Move> {
  var ended = List<Size>()
  for peer, edit share in @shares {
    while share.holders.size > share.suitable.size {
      carrier = share.newcomers.pop() else break
      if @continuing.has(carrier) { continue }
      share.holders.swap_remove(carrier)

      // Another kind of peer may find a transport elsewhere.
      if peers.get(carrier) == peer { ended.push(carrier) }
    }
  }

  var moves = List<Move>()
  for carrier in ended {
    for waiter in @waiters.get(carrier) else [] {
      edit served = @awaited.get(waiter) else continue
      served.swap_remove(carrier)
      if served.is_empty() {
        @awaited.swap_remove(waiter)
        moves.push(waiter)
      }
    }
  }

  moves
}
