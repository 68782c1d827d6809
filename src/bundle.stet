// Decides which sections share one connection (RFC 9143).

import ./connection { Credentials }
import ./sdp

// Sections are named by their positions in the offer. A bundle's carrier is the section whose
// address and port all its members use.
pub type Bundles { carriers: Map<Size, Size> = Map(), mids: Map<Size, List<Text>> = Map() }

pub fn Bundles.empty() -> Bundles { Bundles {} }

// A section that's in no bundle carries itself.
pub fn Bundles.carrier_of(self, position: Size) -> Size { @carriers.get(position) else position }

// Returns the mids of the bundle that this section carries, beginning with its own.
pub fn Bundles.mids_of(self, carrier: Size) -> List<Text> { @mids.get(carrier) else [] }

pub spec fn Bundles.has_carriers_among(self, is_acceptable: [Bool]) -> Bool {
  every _, carrier in @carriers { is_among(carrier, is_acceptable) }
}

spec fn is_among(position: Size, is_acceptable: [Bool]) -> Bool {
  position < is_acceptable.size and is_acceptable[position]
}

// Whether the offer lets one section use another's connection: it suits the section, and one of
// the offer's a=group:BUNDLE lines names them both.
pub spec fn are_bundled(offer: sdp.Offer, member: sdp.Section, carrier: sdp.Section) -> Bool {
  suits(member, carrier) and any line in offer.attributes {
    is_bundled_by(line, member) and is_bundled_by(line, carrier)
  }
}

spec fn suits(member: sdp.Section, carrier: sdp.Section) -> Bool {
  member.protocol.equals_no_case_ascii(carrier.protocol)
    and if member.needs_mux() { carrier.asks_for_mux() }
}

spec fn is_bundled_by(line: sdp.Attribute, section: sdp.Section) -> Bool {
  words = line.value.word_list()
  line.name == "group"
    and words.size > 0
    and words[0].equals_no_case_ascii("BUNDLE")
    and section.mid is some(mid)
    and words[1..].has(mid)
}

pub spec fn Bundles.were_offered(self, offer: sdp.Offer) -> Bool {
  every position, carrier in @carriers {
    position < offer.sections.size
      and carrier < offer.sections.size
      and are_bundled(offer, offer.sections[position], offer.sections[carrier])
  }
}

pub spec fn Bundles.is_safe_to_copy(self) -> Bool {
  every _, mids in @mids {
    every mid in mids { sdp.is_word(mid) }
  }
}

// Returns the mids that a line bundles, which is none unless it's an a=group:BUNDLE.
fn mids_in(line: sdp.Attribute) -> List<Str> {
  if line.name != "group" { return [] }
  words = line.value.words().list()
  [purpose, ..] = words else return []
  if purpose.equals_no_case_ascii("BUNDLE") { copy words[1..] } else { [] }
}

// Whether the set has every mid that one of the offer's bundles names.
pub spec fn are_bundled_mids(mids: Set<Text>, offer: sdp.Offer) -> Bool {
  opaque

  every line in offer.attributes {
    every mid in mids_in(line) { mids.has(mid) }
  }
}

// A section can use another's connection only if its mid is among those.
pub proof fn member_is_named(
  mids: Set<Text>,
  offer: sdp.Offer,
  member: sdp.Section,
  carrier: sdp.Section,
) {
  require are_bundled_mids(mids, offer)
  claim if are_bundled(offer, member, carrier) { member.mid is some(mid) and mids.has(mid) }
}

// Returns the mids that any of the offer's bundles name, whatever becomes of them.
pub fn offered_mids(offer: sdp.Offer) -> Set<Text> {
  claim are_bundled_mids(result, offer)

  var mids = Set<Text>()
  for line in offer.attributes {
    for mid in mids_in(line) { mids.add(mid) }
  }

  mids
}

data Member { position: Size, mid: Str, section: read sdp.Section, can_carry: Bool }

// Keeps as much of each offered bundle as the acceptable sections allow.
pub fn Bundles.plan(
  offer: sdp.Offer,
  is_acceptable: [Bool],
  credentials: [Credentials],
) -> Bundles {
  require is_acceptable.size == offer.sections.size and credentials.size == offer.sections.size
  claim result.has_carriers_among(is_acceptable)
  claim result.were_offered(offer)
  claim if offer.is_safe_to_copy() { result.is_safe_to_copy() }

  var unclaimed = Map<Text, Size>()
  for position, section in offer.sections {
    if section.mid is some(mid) and is_acceptable[position] { unclaimed[mid] = position }
  }

  var bundles = Bundles {}
  for attribute in offer.attributes {
    invariant every mid, position in unclaimed {
      is_among(position, is_acceptable) and offer.sections[position].mid == mid
    }

    // Removing each mid keeps a section out of a second bundle.
    var members = List<Member>()
    for mid in mids_in(attribute) {
      invariant every member in members {
        is_among(member.position, is_acceptable)
          and offer.sections[member.position].mid == member.mid
          and member.section == offer.sections[member.position]
          and is_bundled_by(attribute, offer.sections[member.position])
      }

      if unclaimed.swap_remove(mid) is some(position) {
        section = offer.sections[position]
        can_carry = credentials[position].can_carry(section)
        members.push(Member { position, mid, section, can_carry })
      }
    }

    bundles.add(members)
  }

  bundles
}

fn Bundles.add(edit self, members: [Member]) {
  claim every key, carrier in @carriers {
    (old @carriers).get(key) == carrier or any one in members {
      any other in members {
        one.position == key and other.position == carrier and suits(one.section, other.section)
      }
    }
  }

  claim if (old self).is_safe_to_copy() and members.all(member => sdp.is_word(member.mid)) {
    @is_safe_to_copy()
  }

  carrier = members.first_where(member => member.can_carry) else return
  protocol = carrier.section.protocol
  is_muxed = carrier.section.asks_for_mux()

  var mids: List<Text> = [carrier.mid]
  for member in members {
    // Sharing across protocols could send a secure stream over a connection that isn't.
    if member.position != carrier.position
        and member.section.protocol.equals_no_case_ascii(protocol)
        and (is_muxed or not member.section.needs_mux()) {
      @carriers[member.position] = carrier.position
      mids.push(member.mid)
    }
  }

  @mids[carrier.position] = mids
}
