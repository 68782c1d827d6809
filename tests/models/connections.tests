// Compares what the answer's text says about connections with a plain model of the rules, which
// shares no code with the library.

import /offer_answer
import /src/capabilities { Capabilities, Format, Media, Multiplexing, Role, Transport }
import /src/sdp { Attribute }

type Setup = active | passive | actpass | holdconn
type Port = own | off | bundle_only
type Group = first | second
type Mux = unasked | wanted | needed
type Key = empty | given

// Each family's way to write an address of the other side's, a hold, and one of the server's.
table Family | theirs: Str            | zeros: Str           | ours: Str {
  ipv4       | "IP4 192.0.2.1"        | "IP4 0.0.0.0"        | "IP4 198.51.100.1"
  mapped     | "IP6 ::ffff:192.0.2.1" | "IP6 ::ffff:0.0.0.0" | "IP6 ::ffff:198.51.100.1"
  ipv6       | "IP6 2001:db8::1"      | "IP6 ::"             | "IP6 2001:db8::2"
  named      | "IP6 phone.example"    | "IP6 hold.invalid"   | "IP4 media.example"
}

table Protocol | written: Str {
  plain        | "RTP/AVP"
  srtp         | "RTP/SAVP"
  dtls         | "UDP/TLS/RTP/SAVPF"
}

// What the session and each section may both say. There's no c= line if `is_zeros` is none.
data Lines {
  is_zeros: Bool?,
  family: Family,
  ufrag: Key?,
  fingerprint: Key?,
  crypto: Key?,
  setup: Setup?,
}

data ModelSection { port: Port, protocol: Protocol, mux: Mux, group: Group?, lines: Lines }
type ModelSections = List<ModelSection> where it.size <= 6

// The groups list their sections backward if `is_reversed`.
data ModelOffer { session: Lines, sections: ModelSections, is_reversed: Bool }

data ModelTransport { family: Family, ufrag: Key? }
type ModelTransports = List<ModelTransport> where it.size <= 4
data ModelServer { multiplexing: Multiplexing, preferred: Role, transports: ModelTransports }

fn Lines.written(self) -> List<Text> {
  var lines = List<Text>()
  if @is_zeros is some(is_zeros) {
    lines.push("c=IN {if is_zeros { @family.zeros } else { @family.theirs }}")
  }

  if @ufrag is some(key) { lines.push("a=ice-ufrag:{key.written()}") }
  if @fingerprint is some(key) { lines.push("a=fingerprint:{key.written()}") }
  if @crypto is some(key) { lines.push("a=crypto:{key.written()}") }
  if @setup is some(setup) { lines.push("a=setup:{setup.name}") }
  lines
}

fn Key.written(self) -> Str {
  if self == :given { "x" } else { "" }
}

fn ModelOffer.positions(self) -> List<Int> { List.filled_by(@sections.size, at => at) }

fn ModelOffer.members(self, group: Group) -> List<Int> {
  members = @positions().filter(at => @sections[at].group == group)
  if @is_reversed { members.reversed() } else { members }
}

fn ModelOffer.written(self) -> Text {
  var lines: List<Text> = ["v=0"]
  lines.append(@session.written())
  for group in Group.all {
    lines.push("a=group:BUNDLE {@members(group).map(at => "{at}").join(" ")}")
  }

  for at, section in @sections {
    lines.push(
      "m=audio {if section.port == :own { 4000 + at } else { 0 }} {section.protocol.written} 0"
    )
    lines.push("a=mid:{at}")
    lines.append(section.lines.written())
    if section.port == :bundle_only { lines.push("a=bundle-only") }
    if section.mux == :wanted { lines.push("a=rtcp-mux") }
    if section.mux == :needed { lines.push("a=rtcp-mux-only") }
  }

  lines.join("\r\n")
}

fn ModelServer.capabilities(self) -> Capabilities {
  Capabilities {
    protocols: ["RTP/AVP", "RTP/SAVP", "UDP/TLS/RTP/SAVPF"],
    audio: Media {
      direction: :sendrecv,
      formats: [Format { payload_type: 0, encoding: "PCMU/8000" }],
    },
    multiplexing: @multiplexing,
    preferred_dtls_role: @preferred,
    transports: List.filled_by(@transports.size, i => Transport {
      address: @transports[i].family.ours[4..],
      port: u16(5000 + i),
      attributes: match @transports[i].ufrag {
        some(:given) => [Attribute { name: "ice-ufrag", value: "ours{i}" }]
        some(:empty) => [Attribute { name: "ice-ufrag" }]
        none => []
      },
    }),
  }
}

// A section's lines, with the session's as defaults.
fn ModelOffer.lines_for(self, at: Int) -> Lines {
  own = @sections[at].lines
  Lines {
    is_zeros: own.is_zeros else @session.is_zeros,
    family: if own.is_zeros is none { @session.family } else { own.family },
    ufrag: if own.ufrag == :given { own.ufrag } else { @session.ufrag },
    fingerprint: if own.fingerprint == :given { own.fingerprint } else { @session.fingerprint },
    crypto: if own.crypto == :given { own.crypto } else { @session.crypto },
    setup: own.setup else @session.setup,
  }
}

fn ModelOffer.is_acceptable(self, at: Int, server: ModelServer) -> Bool {
  if @sections[at].mux == :needed and server.multiplexing == :separate { return false }
  lines = @lines_for(at)
  if lines.setup == :holdconn and @sections[at].protocol != :plain { return false }
  match @sections[at].port {
    :own => lines.is_zeros is not none
    :off => false
    :bundle_only => true
  }
}

// Whether a connection could go to this section's address.
fn ModelOffer.can_carry(self, at: Int) -> Bool {
  lines = @lines_for(at)
  @sections[at].port == :own and match @sections[at].protocol {
    :plain => true
    :srtp => lines.fingerprint == :given or lines.crypto == :given
    :dtls => lines.fingerprint == :given
  }
}

// Returns the sections that are bundled with this one, beginning with their carrier. It's empty if
// the section is on its own.
fn ModelOffer.bundle_of(self, at: Int, server: ModelServer) -> List<Int> {
  if server.multiplexing != :bundle { return [] }
  group = @sections[at].group else return []
  members = @members(group).filter(member => @is_acceptable(member, server))
  carrier = members.first_where(member => @can_carry(member)) else return []
  bundle = [carrier] + members.filter(
    member => member != carrier
      and @sections[member].protocol == @sections[carrier].protocol
      and (@sections[member].mux, @sections[carrier].mux) != (:needed, :unasked)
  )
  if bundle.has(at) { bundle } else { [] }
}

table role_against(theirs: Setup, preferred: Role) -> Role {
  :active  | _        => :passive
  :passive | _        => :active
  _        | :active  => :active
  _        | :passive => :passive
}

table can_meet(theirs: Family, ours: Family) -> Bool {
  :ipv4 or :mapped | :ipv6            => false
  :ipv6            | :ipv4 or :mapped => false
  _                | _                => true
}

fn uses_ice(theirs: Lines, ours: ModelTransport) -> Bool {
  theirs.ufrag == :given and ours.ufrag == :given
}

fn ModelServer.first_suitable(self, theirs: Lines, taken: [Int]) -> Int? {
  for index, ours in @transports {
    suits = can_meet(theirs.family, ours.family) or uses_ice(theirs, ours)
    if suits and not taken.has(index) { return index }
  }

  none
}

fn expected_lines(offer: ModelOffer, server: ModelServer) -> List<Text> {
  var groups = List<Text>(), lines = List<Text>(), taken = Map<Int, Int>()
  for at, section in offer.sections {
    bundle = offer.bundle_of(at, server)
    carrier = bundle.first() else at
    is_usable = offer.is_acceptable(at, server) and offer.can_carry(carrier)
    shared = offer.lines_for(carrier)
    if is_usable
        and not taken.has(carrier)
        and server.first_suitable(shared, taken.values()) is some(free) {
      taken[carrier] = free
      if not bundle.is_empty() {
        groups.push("a=group:BUNDLE {bundle.map(mid => "{mid}").join(" ")}")
      }
    }

    index = taken.get(carrier) else {
      lines.append(["m=audio 0 {section.protocol.written} 0", "c=IN IP4 0.0.0.0", "a=mid:{at}"])
      continue
    }

    ours = server.transports[index]
    lines.append([
      "m=audio {5000 + index} {section.protocol.written} 0",
      "c=IN {ours.family.ours}",
      "a=mid:{at}",
    ])
    if ours.ufrag == :given { lines.push("a=ice-ufrag:ours{index}") }
    if ours.ufrag == :empty { lines.push("a=ice-ufrag") }
    if section.protocol != :plain and shared.fingerprint == :given {
      lines.push("a=setup:{role_against(shared.setup else :active, server.preferred).name}")
    }

    if offer.sections[carrier].mux != :unasked and server.multiplexing != :separate {
      lines.push("a=rtcp-mux")
    }

    has_zeros = shared.is_zeros == true or offer.lines_for(at).is_zeros == true
    is_held = has_zeros and not uses_ice(shared, ours)
    lines.append([if is_held { "a=recvonly" } else { "a=sendrecv" }, "a=rtpmap:0 PCMU/8000"])
  }

  ["v=0", "o=- 0 0 IN IP4 0.0.0.0", "s=-", "t=0 0"] + groups + lines
}

fn check_against_model(offer: ModelOffer, server: ModelServer) {
  text = offer_answer.negotiate(offer.written(), server.capabilities()).text
  expect text == "{expected_lines(offer, server).join("\r\n")}\r\n"
}

test "the answer's connections are the model's" (offer: ModelOffer, server: ModelServer) {
  check_against_model(offer, server)
}

const nothing = Lines {
  is_zeros: none,
  family: :ipv4,
  ufrag: none,
  fingerprint: none,
  crypto: none,
  setup: none,
}

const plain = ModelSection {
  port: :own,
  protocol: :srtp,
  mux: :unasked,
  group: :first,
  lines: nothing,
}

fn server_of(count: Size, ufrag: Key?) -> ModelServer {
  transports = List.filled(count, ModelTransport { family: :named, ufrag })
  ModelServer { multiplexing: :bundle, preferred: :active, transports }
}

// Generated offers seldom have two acceptable sections in one bundle.
test "every bundle of two sections is answered as the model does" {
  set_time_limit(120s)
  sections = [
    plain,
    ModelSection { ..plain, port: :off },
    ModelSection { ..plain, port: :bundle_only },
    ModelSection { ..plain, port: :bundle_only, lines: Lines { ..nothing, is_zeros: true } },
    ModelSection { ..plain, protocol: :plain },
    ModelSection { ..plain, mux: :wanted },
    ModelSection { ..plain, mux: :needed },
    ModelSection { ..plain, mux: :needed, port: :bundle_only },
    ModelSection { ..plain, group: :second },
    ModelSection { ..plain, lines: Lines { ..nothing, is_zeros: true } },
    ModelSection { ..plain, lines: Lines { ..nothing, is_zeros: true, ufrag: :given } },
    ModelSection { ..plain, lines: Lines { ..nothing, is_zeros: false, ufrag: :given } },
    ModelSection { ..plain, lines: Lines { ..nothing, setup: :passive } },
    ModelSection { ..plain, lines: Lines { ..nothing, setup: :holdconn } },
    ModelSection { ..plain, protocol: :plain, lines: Lines { ..nothing, setup: :holdconn } },
  ]

  session = Lines { ..nothing, is_zeros: each(false, true), fingerprint: :given }
  server = server_of(each(1, 2), ufrag: each(none, some(Key.given)))

  for first in sections {
    for second in sections {
      for is_reversed in [false, true] {
        check_against_model(ModelOffer { session, sections: [first, second], is_reversed }, server)
      }
    }
  }
}

test "keys in any place in a bundle of two are answered as the model does" {
  set_time_limit(120s)
  keys = [
    nothing,
    Lines { ..nothing, fingerprint: :given },
    Lines { ..nothing, crypto: :given },
    Lines { ..nothing, fingerprint: :empty, crypto: :empty },
  ]

  sections = keys.flat_map(lines => [
    ModelSection { ..plain, lines },
    ModelSection { ..plain, lines, port: :bundle_only },
    ModelSection { ..plain, lines, protocol: :dtls },
    ModelSection { ..plain, lines, protocol: :plain },
  ])

  session = Lines { ..each(keys), is_zeros: false }
  server = server_of(2, ufrag: none)
  for first in sections {
    for second in sections {
      check_against_model(
        ModelOffer { session, sections: [first, second], is_reversed: false },
        server,
      )
    }
  }
}

test "any two addresses are given any two transports as the model does" {
  set_time_limit(120s)
  kinds = Family.all.flat_map(family => [none, some(Key.given)].map(ufrag => ModelTransport {
    family,
    ufrag,
  }))

  server = ModelServer {
    multiplexing: :bundle,
    preferred: :active,
    transports: [each(kinds), each(kinds)],
  }

  sections = kinds.map(kind => ModelSection {
    ..plain,
    protocol: :plain,
    group: none,
    lines: Lines { ..nothing, is_zeros: false, family: kind.family, ufrag: kind.ufrag },
  })

  for first in sections {
    for second in sections {
      check_against_model(
        ModelOffer { session: nothing, sections: [first, second], is_reversed: false },
        server,
      )
    }
  }
}

test "a ufrag in any place, empty or not, is answered as the model does" {
  ufrags: List<Key?> = [none, :empty, :given]
  session = Lines { ..nothing, is_zeros: each(false, true), ufrag: each(ufrags) }
  server = ModelServer {
    multiplexing: :bundle,
    preferred: :active,
    transports: [ModelTransport { family: each(:ipv4, :ipv6), ufrag: each(ufrags) }],
  }

  sections = ufrags.map(ufrag => ModelSection {
    ..plain,
    protocol: :plain,
    lines: Lines { ..nothing, ufrag },
  })

  for first in sections {
    for second in sections {
      check_against_model(
        ModelOffer { session, sections: [first, second], is_reversed: false },
        server,
      )
    }
  }
}
