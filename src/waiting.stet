// Settles the old connections that have to wait.
//
// An old connection follows its first stream that runs on. If that stream has moved to where the
// old transport doesn't suit, it only runs on if it gets another. So the connection waits to see:
// it closes if the stream gets one, and otherwise it has waited in vain, and follows its next. But
// then it keeps its own transport, which can end the stream that another connection waits for.
//
// Say that A had streams a1 and a2 on the only IPv4 transport, and B had b1 and b2 on the only IPv6
// one. A later offer splits them up, moves a1 and b1 to the other family, and puts a new stream
// first. Each pass hands out the transports from the start:
//
//            new   a1    b1    a2    b2
//   wants    IPv6  IPv6  IPv4  IPv4  IPv6
//   pass 1   gets  -     gets  -     -      a1 ends, so A stops waiting.
//   pass 2   gets  -     -     A's   -      b1 ends, so B stops waiting.
//   pass 3   -     -     -     A's   B's    Nothing waits in vain, so this is the answer.

part of continuity

// A chain of n connections takes n passes over them all, so a crafted offer could take quadratic
// time. Only the first steps are therefore taken one by one. The number is a judgment: it's far
// more than a real call needs, and keeps a crafted offer within a few times a plain one's cost.
const plain_passes = 32

// One forecast usually finishes a chain, so 16 more passes leave room for what it misses. No claim
// depends on either number, but changing one changes the answers to some long chains.
const max_passes = 48

fn hand_out_in_passes(
  edit candidates: List<Candidate>,
  peers: Map<Size, Peer>,
  given: Capabilities,
) -> Map<Size, Assignment> {
  claim only_stop_waiting(candidates, old candidates)
  claim transports.are_distinct(result) and are_handed_out(result, candidates, peers, given)
  claim every candidate in candidates {
    if candidate.is_waiting() {
      not candidate.waits_in_vain(result)
    } else {
      candidate.was_tried(result)
    }
  }

  var passes = 0
  loop {
    decreases max_passes - passes
    invariant passes < max_passes
      or (passes == max_passes and every candidate in candidates { not candidate.is_waiting() })
    invariant only_stop_waiting(candidates, old candidates)

    assignments = hand_out(candidates.filter(each => not each.is_waiting()), peers, given)
    if not candidates.any(candidate => candidate.waits_in_vain(assignments)) { return assignments }

    passes += 1
    if passes < plain_passes {
      // Take one step along the chain.
      for edit candidate in candidates {
        if candidate.waits_in_vain(assignments) { candidate.waits_for.clear() }
      }
    } else if passes < max_passes {
      // Take that step, and all those that it seems to lead to.
      in_vain = forecast(candidates, assignments, peers, given)
      for edit candidate in candidates {
        if in_vain.has(candidate.last_connection) { candidate.waits_for.clear() }
      }
    } else {
      // Give up, so that the next pass is the last.
      for edit candidate in candidates { candidate.waits_for.clear() }
    }
  }
}

fn Candidate.is_waiting(self) -> Bool { not @waits_for.is_empty() }

fn Candidate.waits_in_vain(self, assignments: Map<Size, Assignment>) -> Bool {
  @is_waiting() and not @waits_for.any(carrier => assignments.has(carrier))
}

// What the passes would come to. Connections are named by their carriers, as in the assignments.
type Forecast {
  counts: Map<Peer, Count> = Map(),
  continued: Set<Size> = Set(),
  // The candidates that wait for each connection.
  waiting_for: Map<Size, List<read Candidate>> = Map(),
  // For each old connection that's still waiting, those of its `waits_for` that have transports.
  still_waiting: Map<Size, Set<Size>> = Map(),
}

// The transports that suit one kind of peer, and the connections that have them.
data Count {
  transports: Set<Size> = Set(),
  connections: Set<Size> = Set(),
  // Those of them that were new, in the order in which they chose. The last is the first to lose.
  new_connections: List<Size> = [],
}

// Returns the old connections that wait in vain now, or would in a later pass. It counts transports
// and doesn't hand them out, so a whole chain takes about as long as one pass. It's exact unless a
// name or ICE lets a connection choose its family, or equal transports have run short.
fn forecast(
  candidates: [Candidate],
  assignments: Map<Size, Assignment>,
  peers: Map<Size, Peer>,
  given: Capabilities,
) -> Set<Size> {
  var ahead = Forecast {}, stopping = List<read Candidate>()
  for carrier, assignment in assignments {
    if assignment.continues is not none { ahead.continued.add(carrier) }
  }

  for peer in Set.of(peers.values()) { ahead.counts[peer] = Count.of(peer, assignments, given) }
  for candidate in candidates {
    if not candidate.is_waiting() { continue }
    for carrier in candidate.waits_for {
      ahead.waiting_for.get_or_insert(carrier, []).push(candidate)
    }

    with_transports = Set.of(candidate.waits_for.filter(carrier => assignments.has(carrier)))
    if with_transports.is_empty() {
      stopping.push(candidate)
    } else {
      ahead.still_waiting[candidate.last_connection] = with_transports
    }
  }

  // Each round of this stands for one of the passes that it saves.
  var in_vain = Set<Size>()
  while not stopping.is_empty() {
    for candidate in stopping {
      in_vain.add(candidate.last_connection)
      ahead.let_continue(candidate)
    }

    stopping = ahead.stop_waiting_for(ahead.end_surplus(peers))
  }

  in_vain
}

fn Count.of(peer: Peer, assignments: Map<Size, Assignment>, given: Capabilities) -> Count {
  var count = Count {}
  for index, transport in given.transports {
    if transports.suits(transport, peer) { count.transports.add(index) }
  }

  for carrier, assignment in assignments {
    if not count.transports.has(assignment.transport) { continue }
    count.connections.add(carrier)
    if assignment.continues is none { count.new_connections.push(carrier) }
  }

  count
}

// Counts a candidate as continuing, on the first transport that it could have.
fn Forecast.let_continue(edit self, candidate: Candidate) {
  carrier = candidate.carrier
  transport = candidate.transports.first() else return
  if @continued.has(carrier) { return }
  @continued.add(carrier)
  for _, edit count in @counts {
    if count.transports.has(transport) {
      count.connections.add(carrier)
    } else {
      count.connections.swap_remove(carrier)
    }
  }

  // Its carrier may have had no transport until now.
  for other in @waiting_for.get(carrier) else [] {
    if edit @still_waiting.get(other.last_connection) is some(with_transports) {
      with_transports.add(carrier)
    }
  }
}

// Drops the last new connections wherever there are more connections than transports, and returns
// those whose streams end.
fn Forecast.end_surplus(edit self, peers: Map<Size, Peer>) -> List<Size> {
  var ended = List<Size>()
  for peer, edit count in @counts {
    while count.connections.size > count.transports.size {
      carrier = count.new_connections.pop() else break
      if @continued.has(carrier) { continue }
      count.connections.swap_remove(carrier)

      // Another kind of peer may find a transport elsewhere.
      if peers.get(carrier) == peer { ended.push(carrier) }
    }
  }

  ended
}

// Returns the candidates that have nothing left to wait for, now that these connections have ended.
fn Forecast.stop_waiting_for(edit self, ended: [Size]) -> List<read Candidate> {
  var stopping = List<read Candidate>()
  for carrier in ended {
    for candidate in @waiting_for.get(carrier) else [] {
      edit with_transports = @still_waiting.get(candidate.last_connection) else continue
      with_transports.swap_remove(carrier)
      if with_transports.is_empty() {
        @still_waiting.swap_remove(candidate.last_connection)
        stopping.push(candidate)
      }
    }
  }

  stopping
}
