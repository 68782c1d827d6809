// What the proofs about continuing connections need.

part of continuity

spec fn place_for(path: Connection, peer: Peer) -> Place {
  Place { host: Host.of(path.local_address), port: path.local_port, peer }
}

spec fn Place.has(self, index: Size, given: Capabilities) -> Bool {
  given.transports.get(index) is some(transport)
    and Host.of(transport.address) == @host
    and transport.port == @port
    and transports.suits(transport, @peer)
}

spec fn is_listing_of(listing: Map<Place, List<Size>>, given: Capabilities) -> Bool {
  every place, indexes in listing {
    indexes.size > 0 and every index in indexes { place.has(index, given) }
  }
}

spec fn Candidate.is_from(
  self,
  survivors: [Survivor],
  last: [Connection],
  listing: Map<Place, List<Size>>,
) -> Bool {
  @last_connection < last.size
    and (any stream in survivors {
      stream.last_connection == @last_connection
        and stream.carrier == @carrier
        and listing.get(place_for(last[@last_connection], stream.peer)) == @transports
    })
    and every carrier in @waits_for {
      any stream in survivors {
        stream.last_connection == @last_connection
          and stream.carrier == carrier
          and not listing.has(place_for(last[@last_connection], stream.peer))
      }
    }
}

spec fn Candidate.is_able(
  self,
  peers: Map<Size, Peer>,
  last: [Connection],
  given: Capabilities,
) -> Bool {
  @last_connection < last.size
    and peers.get(@carrier) is some(peer)
    and every index in @transports { place_for(last[@last_connection], peer).has(index, given) }
}

spec fn is_from_candidate(carrier: Size, assignment: Assignment, candidates: [Candidate]) -> Bool {
  any candidate in candidates {
    candidate.carrier == carrier
      and assignment.continues == candidate.last_connection
      and candidate.transports.has(assignment.transport)
  }
}

// Whether each connection is new and on a transport that suits it, or continues a candidate.
spec fn are_handed_out(
  assignments: Map<Size, Assignment>,
  candidates: [Candidate],
  peers: Map<Size, Peer>,
  given: Capabilities,
) -> Bool {
  every carrier, assignment in assignments {
    if assignment.continues is none {
      peers.get(carrier) is some(peer)
        and given.transports.get(assignment.transport) is some(transport)
        and transports.suits(transport, peer)
    } else {
      is_from_candidate(carrier, assignment, candidates)
    }
  }
}

// Whether these are the same candidates as before, except that some may have stopped waiting.
spec fn only_stop_waiting(now: [Candidate], before: [Candidate]) -> Bool {
  now.size == before.size and every at, candidate in now {
    candidate.last_connection == before[at].last_connection
      and candidate.carrier == before[at].carrier
      and candidate.transports == before[at].transports
      and (candidate.waits_for.size == 0 or candidate.waits_for == before[at].waits_for)
  }
}

spec fn are_suitable(
  assignments: Map<Size, Assignment>,
  peers: Map<Size, Peer>,
  last: [Connection],
  given: Capabilities,
) -> Bool {
  every carrier, assignment in assignments {
    peers.get(carrier) is some(peer)
      and given.transports.get(assignment.transport) is some(transport)
      and transports.suits(transport, peer)
      and if assignment.continues is some(index) {
        index < last.size and last[index].is_on(transport)
      }
  }
}

spec fn lists_all(listing: Map<Place, List<Size>>, peer: Peer, given: Capabilities) -> Bool {
  every transport in given.transports {
    if transports.suits(transport, peer) {
      listing.has(Place { host: Host.of(transport.address), port: transport.port, peer })
    }
  }
}

spec fn are_for_one_carrier(candidates: [Candidate]) -> Bool {
  every one in candidates {
    every other in candidates {
      if one.last_connection == other.last_connection { one.carrier == other.carrier }
    }
  }
}

// Whether each old connection is a candidate if its transport suits any of its streams.
spec fn cover(
  candidates: [Candidate],
  survivors: [Survivor],
  last: [Connection],
  listing: Map<Place, List<Size>>,
) -> Bool {
  every stream in survivors {
    if last.get(stream.last_connection) is some(path)
        and listing.has(place_for(path, stream.peer)) {
      any candidate in candidates { candidate.last_connection == stream.last_connection }
    }
  }
}

// Whether some old connection, this or another, continues with its carrier or on its first
// transport.
spec fn Candidate.was_tried(self, assignments: Map<Size, Assignment>) -> Bool {
  if @transports.size > 0 {
    any carrier, assignment in assignments {
      assignment.continues is not none
        and (carrier == @carrier or assignment.transport == @transports[0])
    }
  }
}

spec fn Survivor.is_of(
  self,
  offer: sdp.Offer,
  is_acceptable: [Bool],
  bundles: Bundles,
  past: Past,
) -> Bool {
  last_connection_of(@section, offer, past) == @last_connection
    and is_acceptable.get(@section) == true
    and @carrier == bundles.carrier_of(@section)
}

// Whether it runs on, with its connection neither split nor merged, and its transport suits it.
spec fn Survivor.should_be_kept(
  self,
  assignments: Map<Size, Assignment>,
  survivors: [Survivor],
  last: [Connection],
  given: Capabilities,
) -> Bool {
  assignments.has(@carrier)
    and (every other in survivors {
      if assignments.has(other.carrier) {
        (other.last_connection == @last_connection) == (other.carrier == @carrier)
      }
    })
    and any transport in given.transports {
      connection.is_alone_on(@last_connection, last, transport)
        and transports.suits(transport, @peer)
    }
}

spec fn Survivor.is_kept(
  self,
  assignments: Map<Size, Assignment>,
  survivors: [Survivor],
  last: [Connection],
  given: Capabilities,
) -> Bool {
  opaque

  if @should_be_kept(assignments, survivors, last, given) {
    assignments.get(@carrier) is some(assignment) and assignment.continues == @last_connection
  }
}

proof fn survivor_is_kept(
  survivor: Survivor,
  assignments: Map<Size, Assignment>,
  candidates: [Candidate],
  peers: Map<Size, Peer>,
  survivors: [Survivor],
  last: [Connection],
  listing: Map<Place, List<Size>>,
  given: Capabilities,
) {
  require survivors.has(survivor), every each in survivors { peers.get(each.carrier) == each.peer }
  require is_listing_of(listing, given), lists_all(listing, survivor.peer, given)
  require cover(candidates, survivors, last, listing)
  require every each in candidates { each.is_from(survivors, last, listing) }
  require every each in candidates {
    if each.waits_for.size == 0 {
      each.was_tried(assignments)
    } else {
      any carrier in each.waits_for { assignments.has(carrier) }
    }
  }

  require are_suitable(assignments, peers, last, given)
  require every carrier, assignment in assignments {
    if assignment.continues is not none { is_from_candidate(carrier, assignment, candidates) }
  }

  claim survivor.is_kept(assignments, survivors, last, given)

  if survivor.should_be_kept(assignments, survivors, last, given) {
    was = survivor.last_connection
    prove listing.has(place_for(last[was], survivor.peer))
    if candidates.first_where(each => each.last_connection == was) is some(candidate) {
      // Any stream that it waited for would be on the survivor's own connection, which is suited.
      prove candidate.waits_for.size == 0
      prove given.transports.get(candidate.transports[0]) is some(transport)
        and connection.is_alone_on(was, last, transport)

      // An old connection only continues with one of its own streams.
      prove every carrier, assignment in assignments {
        if assignment.continues is some(index) {
          any stream in survivors {
            stream.last_connection == index and stream.carrier == carrier
          }
        }
      }

      // So whichever old connection took its carrier or its transport can only be itself.
      prove every carrier, assignment in assignments {
        if assignment.continues is some(index)
            and (carrier == candidate.carrier or assignment.transport == candidate.transports[0]) {
          index == was and carrier == survivor.carrier
        }
      }
    }
  }
}

proof fn survivors_are_streams(
  assignments: Map<Size, Assignment>,
  peers: Map<Size, Peer>,
  survivors: [Survivor],
  offer: sdp.Offer,
  is_acceptable: [Bool],
  bundles: Bundles,
  past: Past,
  given: Capabilities,
) {
  require is_acceptable.size == offer.sections.size
  require every at, peer in peers {
    at < offer.sections.size and peer.is_for(offer.sections[at], offer.attributes, given)
  }

  require every carrier, _ in assignments { peers.has(carrier) }
  require every each in survivors {
    peers.get(each.carrier) == each.peer
      and each.is_of(offer, is_acceptable, bundles, past)
      and each.is_kept(assignments, survivors, past.connections, given)
  }

  require every at in 0..offer.sections.size {
    if last_connection_of(at, offer, past) is not none
        and is_acceptable[at]
        and peers.has(bundles.carrier_of(at)) {
      any survivor in survivors { survivor.section == at }
    }
  }

  claim keeps_transports(assignments, offer, is_acceptable, bundles, past, given)

  prove every each in survivors {
    keeps_transport(each.section, assignments, offer, is_acceptable, bundles, past, given)
  }
}
