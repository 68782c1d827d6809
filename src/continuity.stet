// Decides which of the last answer's connections continue, and so which transport each connection
// has. A connection of the new answer is named by its carrier's position in the offer.

import ./capabilities { Capabilities }
import ./connection { Connection }
import ./reach { Host }
import ./transports { Assignment, Peer, Pool }

// A stream of the last answer that runs on, so long as the connection to `carrier` gets a
// transport.
pub data Survivor { section: Size, last_connection: Size, carrier: Size, peer: Peer }

// An old connection that could continue as the connection to `carrier`.
data Candidate {
  last_connection: Size,
  last_transport: Size,
  carrier: Size,
  // Whether the stream at that position is one of its own.
  had_carrier: Bool,
  // The transports that have its address and port, and suit the carrier.
  transports: [Size],
  // The carriers of streams that it would follow first, but that its transport doesn't suit. It
  // only continues if all those streams end, for lack of a transport.
  waits_for: List<Size>,
}

// The transports at one address and port that suit one kind of peer.
data Place { host: Host, port: u16, peer: Peer }

// Gives a transport to each connection that can have one. New ones choose in the order of `peers`.
pub fn allocate(
  peers: Map<Size, Peer>,
  survivors: [Survivor],
  last: [Connection],
  given: Capabilities,
) -> Map<Size, Assignment> {
  listing = list_places(Set.of(survivors.map(survivor => survivor.peer)), given)
  var candidates = find_candidates(survivors, last, listing)

  // Which streams end depends on which connections continue, and the other way around. So this
  // supposes that none does, and tries again whenever that kept a connection from continuing.
  loop {
    assignments = hand_out(candidates.filter(each => each.waits_for.is_empty()), peers, given)
    if not candidates.any(candidate => candidate.waits_in_vain(assignments)) { return assignments }
    for edit candidate in candidates {
      if candidate.waits_in_vain(assignments) { candidate.waits_for.clear() }
    }
  }
}

fn Candidate.waits_in_vain(self, assignments: Map<Size, Assignment>) -> Bool {
  not @waits_for.is_empty() and not @waits_for.any(carrier => assignments.has(carrier))
}

fn list_places(peers: Set<Peer>, given: Capabilities) -> Map<Place, List<Size>> {
  var listing = Map<Place, List<Size>>()
  for peer in peers {
    for index, transport in given.transports {
      if transports.suits(transport, peer, given) {
        place = Place { host: Host.of(transport.address), port: transport.port, peer }
        listing.get_or_insert(place, []).push(index)
      }
    }
  }

  listing
}

// Of those for one carrier, the winner comes first.
fn find_candidates(
  survivors: [Survivor],
  last: [Connection],
  listing: Map<Place, List<Size>>,
) -> List<Candidate> {
  by_connection = survivors.group_by(survivor => survivor.last_connection)
  var candidates = List<Candidate>()
  for index, path in last {
    streams = by_connection.get(index) else continue
    if candidate_for(index, path, streams, listing) is some(found) { candidates.push(found) }
  }

  candidates.sorted_by(candidate => not candidate.had_carrier)
}

fn candidate_for(
  index: Size,
  path: Connection,
  streams: [Survivor],
  listing: Map<Place, List<Size>>,
) -> Candidate? {
  from listing

  host = Host.of(path.local_address)
  var waits_for = List<Size>()
  for stream in streams.sorted_by(each => each.section != path.section) {
    suitable = listing.get(Place { host, port: path.local_port, peer: stream.peer }) else {
      waits_for.push(stream.carrier)
      continue
    }

    return Candidate {
      last_connection: index,
      last_transport: path.transport,
      carrier: stream.carrier,
      had_carrier: streams.any(each => each.section == stream.carrier),
      transports: suitable,
      waits_for,
    }
  }

  none
}

fn hand_out(
  candidates: [Candidate],
  peers: Map<Size, Peer>,
  given: Capabilities,
) -> Map<Size, Assignment> {
  // Winners take their old positions first, or one that has to move could take an equal one's.
  var pool = Pool.new(), won = Set<Size>()
  for candidate in candidates {
    if not won.has(candidate.carrier) { candidate.keep_position(edit pool) }
    won.add(candidate.carrier)
  }

  for candidate in candidates {
    candidate.keep_position(edit pool)
    if candidate.transports.first_where(index => not pool.taken.has(index)) is some(free) {
      candidate.continue_on(free, edit pool)
    }
  }

  for carrier, peer in peers { pool.assign_new(carrier, peer, given) }
  pool.assignments
}

fn Candidate.keep_position(self, edit pool: Pool) {
  if @transports.has(@last_transport) { @continue_on(@last_transport, edit pool) }
}

fn Candidate.continue_on(self, transport: Size, edit pool: Pool) {
  pool.assign(@carrier, Assignment { transport, continues: @last_connection })
}
