// Decides which of the last answer's connections continue, and so which transport each connection
// has. A connection of the new answer is named by its carrier's position in the offer.

part waiting, proofs/continuity

import ./addresses { Host }
import ./bundle { Bundles }
import ./capabilities { Capabilities, Transport }
import ./connection { Connection, Credentials }
import ./past { Past }
import ./sdp
import ./session_lines { Session }
import ./transports { Assignment, Peer, Pool }

// A stream of the last answer that runs on, so long as the connection to `carrier` gets a
// transport.
data Survivor { section: Size, last_connection: Size, carrier: Size, peer: Peer }

// An old connection that could continue as the connection to `carrier`.
data Candidate {
  last_connection: Size,
  last_transport: Size,
  carrier: Size,
  peer: Peer,
  // Whether the stream at that position is one of its own.
  had_carrier: Bool,
  // The transports that have its address and port, and suit the carrier, in the server's order.
  transports: [Size],
  // The carriers of streams that it would follow first, but that its transport doesn't suit. It
  // can't continue until this is empty, and waiting.stet decides when to empty it.
  waits_for: List<Size>,
}

// The transports at one address and port that suit one kind of peer.
data Place { host: Host, port: u16, peer: Peer }

// Whether each connection has a transport to itself, which suits its carrier. One that continues
// has the old one's address and port.
pub spec fn are_workable(
  assignments: Map<Size, Assignment>,
  offer: sdp.Offer,
  past: Past,
  given: Capabilities,
) -> Bool {
  transports.are_distinct(assignments) and every carrier, assignment in assignments {
    offer.sections.get(carrier) is some(section)
      and given.transports.get(assignment.transport) is some(transport)
      and transports.suits_section(transport, section, offer.attributes, given)
      and if assignment.continues is some(index) {
        index < past.connections.size and past.connections[index].is_on(transport)
      }
  }
}

pub spec fn continue_once(assignments: Map<Size, Assignment>) -> Bool {
  every carrier, one in assignments {
    every another, other in assignments {
      if one.continues is not none and one.continues == other.continues { carrier == another }
    }
  }
}

// The old connection of the stream that runs on if the section at this position is accepted.
pub spec fn last_connection_of(at: Int, offer: sdp.Offer, past: Past) -> Size? {
  offered = try offer.sections.get(at)
  past.stream_for(at, offered.kind, offered.mid)?.connection
}

// Past.keeps_transport, as it reads before the answer's sections and connections are made.
pub spec fn keeps_transports(
  assignments: Map<Size, Assignment>,
  offer: sdp.Offer,
  is_acceptable: [Bool],
  bundles: Bundles,
  past: Past,
  given: Capabilities,
) -> Bool {
  opaque

  every at in 0..offer.sections.size {
    keeps_transport(at, assignments, offer, is_acceptable, bundles, past, given)
  }
}

pub spec fn keeps_transport(
  at: Size,
  assignments: Map<Size, Assignment>,
  offer: sdp.Offer,
  is_acceptable: [Bool],
  bundles: Bundles,
  past: Past,
  given: Capabilities,
) -> Bool {
  carrier = bundles.carrier_of(at)
  was = last_connection_of(at, offer, past) else return true
  assignment = assignments.get(carrier) else return true
  section = offer.sections.get(carrier) else return true
  is_intact = every other in 0..offer.sections.size {
    if is_acceptable.get(other) == true
        and assignments.has(bundles.carrier_of(other))
        and last_connection_of(other, offer, past) is some(its) {
      (its == was) == (bundles.carrier_of(other) == carrier)
    }
  }

  if is_acceptable.get(at) == true and is_intact and past.could_keep(was, section, offer, given) {
    assignment.continues == was
  }
}

// Gives a transport to each connection that the acceptable sections need, if it can have one.
pub fn plan(
  offer: sdp.Offer,
  is_acceptable: [Bool],
  bundles: Bundles,
  credentials: [Credentials],
  session: Session,
  past: Past,
  given: Capabilities,
) -> Map<Size, Assignment> {
  proved require is_acceptable.size == offer.sections.size
    and credentials.size == offer.sections.size
  proved require bundles.has_carriers_among(is_acceptable) and session.is_from(offer, given)
  proved require every at, section in offer.sections {
    credentials[at].are_for(section, offer.attributes)
  }

  claim are_workable(result, offer, past, given) and continue_once(result)
  claim every carrier, _ in result { credentials[carrier].can_carry(offer.sections[carrier]) }
  claim keeps_transports(result, offer, is_acceptable, bundles, past, given)

  peers = find_peers(offer, is_acceptable, bundles, credentials, session, given)
  survivors = find_survivors(offer, is_acceptable, bundles, peers, past)
  assignments = allocate(peers, survivors, past.connections, given)
  proof survivors_are_streams(
    assignments, peers, survivors, offer, is_acceptable, bundles, past, given,
  )
  assignments
}

// Returns each connection's other end, in the order of their first sections.
fn find_peers(
  offer: sdp.Offer,
  is_acceptable: [Bool],
  bundles: Bundles,
  credentials: [Credentials],
  session: Session,
  given: Capabilities,
) -> Map<Size, Peer> {
  proved require is_acceptable.size == offer.sections.size
    and credentials.size == offer.sections.size
  proved require bundles.has_carriers_among(is_acceptable) and session.is_from(offer, given)
  proved require every at, section in offer.sections {
    credentials[at].are_for(section, offer.attributes)
  }

  claim every at, peer in result {
    at < offer.sections.size
      and credentials[at].can_carry(offer.sections[at])
      and peer.is_for(offer.sections[at], offer.attributes, given)
  }

  var peers = Map<Size, Peer>()
  for position in 0..offer.sections.size {
    if not is_acceptable[position] { continue }
    at = bundles.carrier_of(position)
    carrier = offer.sections[at]
    if not peers.has(at)
        and credentials[at].can_carry(carrier)
        and carrier.address is some(address) {
      peers[at] = Peer { family: address.family, ice: session.ice.with_section(carrier) }
    }
  }

  peers
}

fn find_survivors(
  offer: sdp.Offer,
  is_acceptable: [Bool],
  bundles: Bundles,
  peers: Map<Size, Peer>,
  past: Past,
) -> List<Survivor> {
  proved require is_acceptable.size == offer.sections.size
  claim every survivor in result { peers.get(survivor.carrier) == survivor.peer }
  claim every survivor in result { survivor.is_of(offer, is_acceptable, bundles, past) }
  claim every at in 0..offer.sections.size {
    if last_connection_of(at, offer, past) is not none
        and is_acceptable[at]
        and peers.has(bundles.carrier_of(at)) {
      any survivor in result { survivor.section == at }
    }
  }

  var survivors = List<Survivor>()
  for section, offered in offer.sections {
    stream = past.stream_for(section, offered.kind, offered.mid) else continue
    carrier = bundles.carrier_of(section)
    if is_acceptable[section] and peers.get(carrier) is some(peer) {
      survivors.push(Survivor { section, last_connection: stream.connection, carrier, peer })
    }
  }

  survivors
}

fn allocate(
  peers: Map<Size, Peer>,
  survivors: [Survivor],
  last: [Connection],
  given: Capabilities,
) -> Map<Size, Assignment> {
  proved require every survivor in survivors { peers.get(survivor.carrier) == survivor.peer }
  claim transports.are_distinct(result) and are_suitable(result, peers, last, given)
  claim continue_once(result)
  claim every survivor in survivors { survivor.is_kept(result, survivors, last, given) }

  listing = list_places(Set.of(survivors.map(survivor => survivor.peer)), given)
  var candidates = find_candidates(survivors, last, listing)
  assignments = hand_out_in_passes(edit candidates, peers, given)

  // That some have stopped waiting changes nothing else about the candidates.
  prove every candidate in candidates { candidate.is_able(peers, last, given) }
  prove cover(candidates, survivors, last, listing)
  prove every survivor in survivors { survivor.is_kept(assignments, survivors, last, given) } by {
    survivor_is_kept(survivor, assignments, candidates, peers, survivors, last, listing, given)
  }

  assignments
}

fn list_places(peers: Set<Peer>, given: Capabilities) -> Map<Place, List<Size>> {
  claim is_listing_of(result, given)
  claim every peer in peers { lists_all(result, peer, given) }

  var listing = Map<Place, List<Size>>()
  for peer in peers {
    for index, transport in given.transports {
      if transports.suits(transport, peer) {
        place = Place { host: Host.of(transport.address), port: transport.port, peer }
        listing.get_or_insert(place, []).push(index)
      }
    }
  }

  listing
}

// Of those for one carrier, the winner comes first.
fn find_candidates(
  survivors: [Survivor],
  last: [Connection],
  listing: Map<Place, List<Size>>,
) -> List<Candidate> {
  claim every candidate in result { candidate.is_from(survivors, last, listing) }
  claim are_for_one_carrier(result) and cover(result, survivors, last, listing)

  by_connection = survivors.group_by(survivor => survivor.last_connection)

  // Grouping loses no stream.
  prove every stream in survivors {
    by_connection.get(stream.last_connection) is some(group) and group.has(stream)
  }

  var candidates = List<Candidate>()
  for index, path in last {
    // The proof can do without these, but takes much longer.
    invariant every candidate in candidates { candidate.is_from(survivors, last, listing) }
    invariant every candidate in candidates { candidate.last_connection < index }
    invariant are_for_one_carrier(candidates)
      and cover(candidates, survivors, last[..index], listing)

    streams = by_connection.get(index) else continue
    prove every stream in streams { stream.last_connection == index and survivors.has(stream) }
    if candidate_for(index, path, streams, listing) is some(found) { candidates.push(found) }
  }

  spec unsorted = candidates
  ranked = candidates.sorted_by(candidate => not candidate.had_carrier)

  // Sorting adds no candidate.
  prove every candidate in ranked { unsorted.has(candidate) }

  // Nor does it lose one.
  prove every candidate in unsorted { ranked.has(candidate) }
  ranked
}

fn candidate_for(
  index: Size,
  path: Connection,
  streams: [Survivor],
  listing: Map<Place, List<Size>>,
) -> Candidate? {
  from listing

  claim if result is some(candidate) {
    candidate.last_connection == index and any stream in streams {
      stream.carrier == candidate.carrier
        and listing.get(place_for(path, stream.peer)) == candidate.transports
    }
  }

  claim if result is some(candidate) {
    every carrier in candidate.waits_for {
      any stream in streams {
        stream.carrier == carrier and not listing.has(place_for(path, stream.peer))
      }
    }
  }

  claim if result is none {
    every stream in streams { not listing.has(place_for(path, stream.peer)) }
  }

  host = Host.of(path.local_address)
  var waits_for = List<Size>()
  for stream in streams.sorted_by(each => each.section != path.section) {
    suitable = listing.get(Place { host, port: path.local_port, peer: stream.peer }) else {
      waits_for.push(stream.carrier)
      continue
    }

    return Candidate {
      last_connection: index,
      last_transport: path.transport,
      carrier: stream.carrier,
      peer: stream.peer,
      had_carrier: streams.any(each => each.section == stream.carrier),
      transports: suitable,
      waits_for,
    }
  }

  none
}

// Lets these candidates continue as far as they can, and then gives the other connections
// transports.
fn hand_out(
  candidates: [Candidate],
  peers: Map<Size, Peer>,
  given: Capabilities,
) -> Map<Size, Assignment> {
  claim transports.are_distinct(result)
  claim are_handed_out(result, candidates, peers, given)
  claim every candidate in candidates { candidate.was_tried(result) }

  // Winners take their old positions first, or one that has to move could take an equal one's.
  var pool = Pool.new(), won = Set<Size>()
  for candidate in candidates {
    if not won.has(candidate.carrier) { candidate.keep_position(edit pool) }
    won.add(candidate.carrier)
  }

  for at, candidate in candidates {
    invariant every carrier, assignment in pool.assignments {
      is_from_candidate(carrier, assignment, candidates)
    }

    invariant every done in candidates[..at] {
      done.transports.size == 0
        or pool.assignments.has(done.carrier)
        or pool.owners.has(done.transports[0])
    }

    candidate.keep_position(edit pool)
    if pool.first_unused(candidate.transports, candidate.peer) is some(free) {
      candidate.continue_on(free, edit pool)
    }
  }

  spec continued = pool.assignments
  prove every candidate in candidates { candidate.was_tried(continued) }
  for carrier, peer in peers { pool.assign_new(carrier, peer, given) }

  pool.assignments
}

fn Candidate.keep_position(self, edit pool: Pool) {
  at = @transports.partition_point(index => index < @last_transport)
  if @transports.get(at) == @last_transport { @continue_on(@last_transport, edit pool) }
}

fn Candidate.continue_on(self, transport: Size, edit pool: Pool) {
  pool.assign(@carrier, Assignment { transport, continues: @last_connection })
}
