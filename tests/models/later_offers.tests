// Compares the connections of whole calls with a plain model of the rules, which shares no code
// with the library.

import random
import /offer_answer { Answer }
import /src/capabilities { Capabilities, Transport }
import /tests/helpers/calls { after, first }
import /tests/helpers/servers { demo_server, transport }

table Family | theirs: Str         | ours: Str {
  ipv4       | "IP4 192.0.2.1"     | "198.51.100.1"
  ipv6       | "IP6 2001:db8::7"   | "2001:db8::1"
  named      | "IP4 phone.example" | "media.example"
}

data ModelSection { is_on: Bool, mid: Text, family: Family, has_ice: Bool, group: Int? }
data ModelTransport { family: Family, port: u16, has_ice: Bool }

// Each group is a bundle, which lists its sections backward if `is_reversed`.
data Turn { sections: List<ModelSection>, is_reversed: Bool, transports: List<ModelTransport> }

data Path { carrier: Int, transport: Int, continues: Int? }

// Each section has the index of its connection, unless it's refused.
data Outcome { streams: List<Int?> = [], paths: List<Path> = [] }

fn up_to(size: Int) -> List<Int> { List.filled_by(size, at => at) }

fn Turn.members(self, group: Int) -> List<Int> {
  members = up_to(@sections.size).filter(at => @sections[at].is_on and @sections[at].group == group)
  if @is_reversed { members.reversed() } else { members }
}

fn Turn.carrier_of(self, at: Int) -> Int {
  if @sections[at].group is some(group) { @members(group)[0] } else { at }
}

fn Turn.suits(self, transport: Int, carrier: Int) -> Bool {
  (ours, theirs) = (@transports[transport], @sections[carrier])
  (ours.has_ice and theirs.has_ice)
    or (ours.family, theirs.family) is not (:ipv4, :ipv6) | (:ipv6, :ipv4)
}

fn Turn.lines(self) -> Text {
  last_group = @sections.filter_map(section => section.group).max() else 1
  groups =
    up_to(last_group + 1).map(group => @members(group).map(at => @sections[at].mid).join(" "))
  var lines = groups.map(mids => "a=group:BUNDLE {mids}").join("|")
  for section in @sections {
    lines.add("|m=audio {if section.is_on { 9 } else { 0 }} RTP/AVP 0|a=mid:{section.mid}")
    lines.add("|c=IN {section.family.theirs}{if section.has_ice { "|a=ice-ufrag:x" } else { "" }}")
  }

  lines
}

fn Turn.server(self) -> Capabilities {
  demo_server(@transports.map(ours => {
    with_ice = transport(ours.port, ours.family.ours)
    if ours.has_ice { with_ice } else { Transport { ..with_ice, attributes: [] } }
  }))
}

// An offer, with the one before it and what became of that.
data Step { before: Turn, last: Outcome, now: Turn }

fn Step.could_run_on(self) -> List<Int> {
  up_to(@last.streams.size).filter(
    at => @last.streams[at] is not none
      and @now.sections[at].is_on
      and @now.sections[at].mid == @before.sections[at].mid
  )
}

fn Step.running_in(self, outcome: Outcome) -> List<Int> {
  @could_run_on().filter(at => outcome.streams[at] is not none)
}

// The transports that an old connection could continue on, for this carrier.
fn Step.places(self, index: Int, carrier: Int) -> List<Int> {
  had = @before.transports[@last.paths[index].transport]
  up_to(@now.transports.size).filter(at => {
    listed = @now.transports[at]
    listed.family == had.family and listed.port == had.port and @now.suits(at, carrier)
  })
}

fn add_path(edit paths: List<Path>, carrier: Int, choices: [Int], continues: Int?) {
  if paths.any(path => path.carrier == carrier) { return }
  transport = choices.first_where(at => not paths.any(path => path.transport == at)) else return
  paths.push(Path { carrier, transport, continues })
}

// An old connection's streams, in the order in which it would follow them.
fn Step.streams_of(self, index: Int, running: [Int]) -> List<Int> {
  own = running.filter(at => @last.streams[at] == index)
  own.sorted_by(at => at != @last.paths[index].carrier)
}

fn Step.outcome_if(self, running: [Int]) -> Outcome {
  var able = List<(Int, Int)>()
  for index in 0..@last.paths.size {
    carrier = @now.carrier_of(@streams_of(index, running).first() else continue)
    if not @places(index, carrier).is_empty() { able.push((index, carrier)) }
  }

  able.sort_by(((index, carrier)) => not (running.has(carrier) and @last.streams[carrier] == index))
  var paths = List<Path>()
  for rank, (index, carrier) in able {
    if able[..rank].any(other => other.1 == carrier) { continue }
    had = @last.paths[index].transport
    add_path(edit paths, carrier, @places(index, carrier).filter(at => at == had), index)
  }

  for (index, carrier) in able {
    had = @last.paths[index].transport
    add_path(edit paths, carrier, @places(index, carrier).sorted_by(at => at != had), index)
  }

  var outcome = Outcome {}
  for at, section in @now.sections {
    outcome.streams.push(none)
    if not section.is_on { continue }
    carrier = @now.carrier_of(at)
    suitable = up_to(@now.transports.size).filter(each => @now.suits(each, carrier))
    add_path(edit paths, carrier, suitable, none)
    outcome.paths.push_unique(paths.first_where(path => path.carrier == carrier) else continue)
    outcome.streams[at] = outcome.paths.find_where(path => path.carrier == carrier)
  }

  outcome
}

// Supposes that every stream runs on, and then passes over those that turn out to end.
fn Step.expected(self) -> Outcome {
  var running = @could_run_on()
  loop {
    outcome = @outcome_if(running)
    var ended = List<Int>()
    for index in 0..@last.paths.size {
      streams = @streams_of(index, running)
      suited = streams.find_where(at => not @places(index, @now.carrier_of(at)).is_empty()) else 0
      if streams[..suited].all(at => outcome.streams[at] is none) {
        ended.extend(streams[..suited])
      }
    }

    if ended.is_empty() { return outcome }
    running.retain(at => not ended.has(at))
  }
}

// A stream that runs on keeps its transport, unless its connection splits or merges.
fn Step.check_transports_are_kept(self, outcome: Outcome) {
  running = @running_in(outcome)
  for at in running {
    (some(was), some(index)) = (@last.streams[at], outcome.streams[at]) else panic("it runs on")
    if running.any(other => (@last.streams[other] == was) != (outcome.streams[other] == index)) {
      continue
    }

    // Two old connections may have had equal transports, and can't share the last of those.
    path = outcome.paths[index]
    places = @places(was, path.carrier)
    expect (path.continues == was and places.has(path.transport))
      or places.all(
        place => outcome.paths.any(
          other => other.transport == place and other.continues is not none
        )
      )
  }
}

fn Step.check_changes(self, outcome: Outcome, answer: Answer) {
  (running, said) = (@running_in(outcome), answer.changes)
  others = up_to(outcome.streams.size).filter(at => not running.has(at))
  expect said.running_streams.map(each => Int(each.section)) == running
  expect said.new_streams == others.filter(at => outcome.streams[at] is not none)
  expect said.ended_streams
    == others.filter(at => at < @last.streams.size and @last.streams[at] is not none)
  expect said.closed_connections
    == up_to(@last.paths.size).filter(at => not outcome.paths.any(path => path.continues == at))
}

fn outcome_of(answer: Answer) -> Outcome {
  Outcome {
    streams: answer.sections.map(section => if section.outcome is :accepted(stream) {
      some(Int(stream.connection))
    } else {
      none
    }),
    paths: answer.connections.map(path => Path {
      carrier: path.section,
      transport: path.transport,
      continues: path.continues,
    }),
  }
}

// Most of a turn is as the one before it, or little would run on.
fn Turn.next(self, edit rng: random.Rng) -> Turn {
  var turn = self
  for at in 0..min(@sections.size + 1 + rng.below(4), 5) {
    drawn = ModelSection {
      is_on: rng.below(6) > 0,
      mid: "{at}{if rng.below(6) > 0 { "" } else { "x" }}",
      family: Family.all[rng.below(5) / 2],
      has_ice: rng.below(5) == 0,
      group: [0, 1].get(rng.below(4)),
    }

    if at == turn.sections.size { turn.sections.push(drawn) }
    if rng.below(2) == 0 { turn.sections[at] = drawn }
  }

  turn.is_reversed = rng.below(2) == 0
  if rng.below(3) == 0 { rng.shuffle(edit turn.transports) }
  if rng.below(3) == 0 { _ = turn.transports.pop() }
  for _ in 0..rng.below(if @transports.is_empty() { 5 } else { 2 }) {
    turn.transports.push(ModelTransport {
      family: Family.all[rng.below(5) / 2],
      port: u16(5000 + rng.below(3)),
      has_ice: rng.below(2) == 0,
    })
  }

  turn
}

fn check_call(seed: u64) {
  var rng = random.new(seed), answer = first("")
  var before = Turn { sections: [], is_reversed: false, transports: [] }
  for _ in 0..5 {
    step = Step { before, last: outcome_of(answer), now: before.next(edit rng) }
    answer = after(answer, step.now.lines(), step.now.server())
    outcome = outcome_of(answer)
    expect outcome == step.expected()
    step.check_transports_are_kept(outcome)
    step.check_changes(outcome, answer)
    expect after(answer, step.now.lines(), step.now.server()).text == answer.text
    before = step.now
  }
}

test "the connections of many calls are the model's" {
  set_time_limit(120s)
  for seed in 0..4000 { check_call(u64(seed)) }
}

test "the connections of any call are the model's" (seed: u64) { check_call(seed) }

// Bundles streams i and i + count on transport i, and then splits them and moves the first to the
// other family. A new stream at the top leaves the last of those no transport, so its connection
// follows the other stream. That leaves none for the one before, and so on.
fn chain(count: Int) -> (Turn, Turn) {
  transports = List.filled_by(count, at => ModelTransport {
    family: Family.all[at % 2],
    port: u16(5000 + at),
    has_ice: false,
  })

  opener = ModelSection { is_on: true, mid: "new", family: :ipv4, has_ice: false, group: none }
  var before = Turn {
    sections: [ModelSection { ..opener, is_on: false }],
    is_reversed: false,
    transports,
  }

  var now = Turn { ..before, sections: [opener] }
  for at in 0..2 * count {
    section = ModelSection { ..opener, mid: "{at}", family: Family.all[at % count % 2] }
    before.sections.push(ModelSection { ..section, group: at % count })
    now.sections.push(
      if at < count { ModelSection { ..section, family: Family.all[1 - at % 2] } } else { section }
    )
  }

  (before, now)
}

const chain_length = 56

// Changes the part of a chain that's reached last, so that it may stop or branch there.
fn drawn_chain(edit rng: random.Rng) -> (Turn, Turn) {
  var (before, now) = chain(chain_length)
  if rng.below(2) == 0 { rng.shuffle(edit now.transports) }
  for _ in 0..rng.below(8) {
    at = 1 + rng.below(16) + rng.below(2) * chain_length
    other = 1 + rng.below(16) + rng.below(2) * chain_length
    match rng.below(5) {
      0 => now.sections[at].is_on = false
      1 => now.sections[at].family = Family.all[rng.below(2)]
      2 => now.sections[at].mid = "{at}x"
      3 => for member in [at, other] { now.sections[member].group = at }
      else => {
        before.sections[at].group = before.sections[other].group
        now.sections[at].family = now.sections[other].family
      }
    }
  }

  (before, now)
}

// Returns the step from one turn to the next, and what the library made of it.
fn answered(before: Turn, now: Turn) -> (Step, Outcome) {
  last = first(before.lines(), before.server())
  answer = after(last, now.lines(), now.server())
  (step, outcome) = (Step { before, last: outcome_of(last), now }, outcome_of(answer))
  step.check_transports_are_kept(outcome)
  step.check_changes(outcome, answer)
  (step, outcome)
}

test "a long chain of connections that wait for each other ends as the model's does" {
  set_time_limit(120s)
  var rng = random.new(u64(each(0..40)))
  (before, now) = drawn_chain(edit rng)
  (step, outcome) = answered(before, now)
  expect outcome == step.expected()
}

// Gives a few of a chain's streams and transports names or ICE, so that they suit either family.
fn mix(edit turn: Turn, edit rng: random.Rng) {
  for _ in 0..1 + rng.below(3) {
    edit section = turn.sections[rng.below(16) + rng.below(2) * chain_length]
    edit transport = turn.transports[rng.below(chain_length)]
    match rng.below(4) {
      0 => section.family = :named
      1 => section.has_ice = true
      2 => transport.has_ice = true
      else => turn.transports.push(ModelTransport { family: :named, port: 9, has_ice: false })
    }
  }
}

// The library may not settle these as the model does, as src/waiting.stet says.
test "running streams keep their transports in a long chain with names and ICE" {
  var rng = random.new(u64(each(0..100)))
  var (before, now) = drawn_chain(edit rng)
  mix(edit now, edit rng)
  _ = answered(before, now)
}

test "late in a long chain, a connection still waits for a stream that a merge has saved" {
  var (before, now) = chain(100)

  // Connection 4 waits for streams 4 and 10, and the second is now bundled with one of
  // connection 7.
  before.sections[1 + 10].group = 4
  for at in [10, 100 + 7] { now.sections[1 + at].group = 0 }
  (step, outcome) = answered(before, now)
  expect outcome == step.expected()
  expect outcome.streams[1 + 10] is not none and not outcome.paths.any(path => path.continues == 4)
}

// A forecast takes it that a connection which continues is safe, so it sees none of this coming.
test "a long chain through equal transports that have run short ends as the model's does" {
  var (before, now) = chain(chain_length)
  now.sections[0].is_on = false
  before.transports.extend(now.transports)
  for at in 0..chain_length {
    twin = ModelSection { ..before.sections[1 + at], mid: "twin{at}", group: none }
    before.sections.push(twin)
    now.sections.push(ModelSection { ..twin, group: at })
    if at > 0 { now.sections[1 + at].group = at - 1 }
  }

  (step, outcome) = answered(before, now)
  expect outcome == step.expected()
  expect outcome.paths.map(path => path.continues) == up_to(chain_length).map(at => some(at))
}
