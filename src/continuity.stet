// Decides which of the last answer's connections continue, and so which transport each connection
// has. A connection of the new answer is named by its carrier's position in the offer.

import ./bundle { Bundles }
import ./capabilities { Capabilities }
import ./connection { Connection, Credentials }
import ./past { Past }
import ./reach { Host }
import ./sdp
import ./transports { Assignment, Peer, Pool }

// A stream of the last answer that runs on, so long as the connection to `carrier` gets a
// transport.
data Survivor { section: Size, last_connection: Size, carrier: Size, peer: Peer }

// An old connection that could continue as the connection to `carrier`.
data Candidate {
  last_connection: Size,
  last_transport: Size,
  carrier: Size,
  // Whether the stream at that position is one of its own.
  had_carrier: Bool,
  // The transports that have its address and port, and suit the carrier.
  transports: [Size],
  // The carriers of streams that it would follow first, but that its transport doesn't suit. It
  // only continues if all those streams end, for lack of a transport.
  waits_for: List<Size>,
}

// The transports at one address and port that suit one kind of peer.
data Place { host: Host, port: u16, peer: Peer }

// Gives a transport to each connection that the acceptable sections need, if it can have one.
pub fn plan(
  offer: sdp.Offer,
  is_acceptable: [Bool],
  bundles: Bundles,
  credentials: [Credentials],
  past: Past,
  given: Capabilities,
) -> Map<Size, Assignment> {
  peers = find_peers(offer, is_acceptable, bundles, credentials)
  survivors = find_survivors(offer, is_acceptable, bundles, peers, past)
  allocate(peers, survivors, past.connections, given)
}

// Returns each connection's other end, in the order of their first sections.
fn find_peers(
  offer: sdp.Offer,
  is_acceptable: [Bool],
  bundles: Bundles,
  credentials: [Credentials],
) -> Map<Size, Peer> {
  var peers = Map<Size, Peer>()
  for position in 0..offer.sections.size {
    if not is_acceptable[position] { continue }
    at = bundles.carrier_of(position)
    carrier = offer.sections[at]
    if not peers.has(at)
        and credentials[at].can_carry(carrier)
        and carrier.address is some(address) {
      peers[at] = Peer { family: address.family, has_ice: credentials[at].has_ice }
    }
  }

  peers
}

fn find_survivors(
  offer: sdp.Offer,
  is_acceptable: [Bool],
  bundles: Bundles,
  peers: Map<Size, Peer>,
  past: Past,
) -> List<Survivor> {
  var survivors = List<Survivor>()
  for section, offered in offer.sections {
    stream = past.stream_for(section, offered.kind, offered.mid) else continue
    carrier = bundles.carrier_of(section)
    if is_acceptable[section] and peers.get(carrier) is some(peer) {
      survivors.push(Survivor { section, last_connection: stream.connection, carrier, peer })
    }
  }

  survivors
}

fn allocate(
  peers: Map<Size, Peer>,
  survivors: [Survivor],
  last: [Connection],
  given: Capabilities,
) -> Map<Size, Assignment> {
  listing = list_places(Set.of(survivors.map(survivor => survivor.peer)), given)
  var candidates = find_candidates(survivors, last, listing)

  // Which streams end depends on which connections continue, and the other way around. So this
  // supposes that none does, and tries again whenever that kept a connection from continuing.
  loop {
    assignments = hand_out(candidates.filter(each => each.waits_for.is_empty()), peers, given)
    if not candidates.any(candidate => candidate.waits_in_vain(assignments)) { return assignments }
    for edit candidate in candidates {
      if candidate.waits_in_vain(assignments) { candidate.waits_for.clear() }
    }
  }
}

fn Candidate.waits_in_vain(self, assignments: Map<Size, Assignment>) -> Bool {
  not @waits_for.is_empty() and not @waits_for.any(carrier => assignments.has(carrier))
}

fn list_places(peers: Set<Peer>, given: Capabilities) -> Map<Place, List<Size>> {
  var listing = Map<Place, List<Size>>()
  for peer in peers {
    for index, transport in given.transports {
      if transports.suits(transport, peer, given) {
        place = Place { host: Host.of(transport.address), port: transport.port, peer }
        listing.get_or_insert(place, []).push(index)
      }
    }
  }

  listing
}

// Of those for one carrier, the winner comes first.
fn find_candidates(
  survivors: [Survivor],
  last: [Connection],
  listing: Map<Place, List<Size>>,
) -> List<Candidate> {
  by_connection = survivors.group_by(survivor => survivor.last_connection)
  var candidates = List<Candidate>()
  for index, path in last {
    streams = by_connection.get(index) else continue
    if candidate_for(index, path, streams, listing) is some(found) { candidates.push(found) }
  }

  candidates.sorted_by(candidate => not candidate.had_carrier)
}

fn candidate_for(
  index: Size,
  path: Connection,
  streams: [Survivor],
  listing: Map<Place, List<Size>>,
) -> Candidate? {
  from listing

  host = Host.of(path.local_address)
  var waits_for = List<Size>()
  for stream in streams.sorted_by(each => each.section != path.section) {
    suitable = listing.get(Place { host, port: path.local_port, peer: stream.peer }) else {
      waits_for.push(stream.carrier)
      continue
    }

    return Candidate {
      last_connection: index,
      last_transport: path.transport,
      carrier: stream.carrier,
      had_carrier: streams.any(each => each.section == stream.carrier),
      transports: suitable,
      waits_for,
    }
  }

  none
}

fn hand_out(
  candidates: [Candidate],
  peers: Map<Size, Peer>,
  given: Capabilities,
) -> Map<Size, Assignment> {
  // Winners take their old positions first, or one that has to move could take an equal one's.
  var pool = Pool.new(), won = Set<Size>()
  for candidate in candidates {
    if not won.has(candidate.carrier) { candidate.keep_position(edit pool) }
    won.add(candidate.carrier)
  }

  for candidate in candidates {
    candidate.keep_position(edit pool)
    if candidate.transports.first_where(index => not pool.taken.has(index)) is some(free) {
      candidate.continue_on(free, edit pool)
    }
  }

  for carrier, peer in peers { pool.assign_new(carrier, peer, given) }
  pool.assignments
}

fn Candidate.keep_position(self, edit pool: Pool) {
  if @transports.has(@last_transport) { @continue_on(@last_transport, edit pool) }
}

fn Candidate.continue_on(self, transport: Size, edit pool: Pool) {
  pool.assign(@carrier, Assignment { transport, continues: @last_connection })
}
