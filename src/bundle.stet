// Decides which sections share one connection (RFC 9143).

import ./sdp

// Sections are named by their positions in the offer. A bundle's carrier is the section whose
// address and port all its members use.
pub type Bundles { carriers: Map<Size, Size> = Map(), mids: Map<Size, List<Text>> = Map() }

pub fn Bundles.empty() -> Bundles { Bundles {} }

// A section that's in no bundle carries itself.
pub fn Bundles.carrier_of(self, position: Size) -> Size { @carriers.get(position) else position }

// Returns the mids of the bundle that this section carries, beginning with its own.
pub fn Bundles.mids_of(self, carrier: Size) -> List<Text> { @mids.get(carrier) else [] }

pub spec fn Bundles.has_carriers_among(self, is_acceptable: [Bool]) -> Bool {
  every _, carrier in @carriers { is_among(carrier, is_acceptable) }
}

spec fn is_among(position: Size, is_acceptable: [Bool]) -> Bool {
  position < is_acceptable.size and is_acceptable[position]
}

data Member { position: Size, mid: Str, section: read sdp.Section }

// Keeps as much of each offered bundle as the acceptable sections allow.
pub fn Bundles.plan(offer: sdp.Offer, is_acceptable: [Bool]) -> Bundles {
  require is_acceptable.size == offer.sections.size
  claim result.has_carriers_among(is_acceptable)

  var unclaimed = Map<Text, Size>()
  for position, section in offer.sections {
    if section.mid is some(mid) and is_acceptable[position] { unclaimed[mid] = position }
  }

  var bundles = Bundles {}
  for attribute in offer.attributes {
    invariant every _, position in unclaimed { is_among(position, is_acceptable) }

    if attribute.name != "group" { continue }
    [purpose, mids] = attribute.value.words_n(2) else continue
    if not purpose.equals_no_case_ascii("BUNDLE") { continue }

    // Removing each mid keeps a section out of a second bundle.
    var members = List<Member>()
    for mid in mids.words() {
      invariant every member in members { is_among(member.position, is_acceptable) }

      if unclaimed.swap_remove(mid) is some(position) {
        members.push(Member { position, mid, section: offer.sections[position] })
      }
    }

    bundles.add(members)
  }

  bundles
}

fn Bundles.add(edit self, members: [Member]) {
  claim every key, carrier in @carriers {
    (old @carriers).get(key) == carrier or members.any(member => member.position == carrier)
  }

  // A bundle-only section has no port to lend.
  carrier = members.first_where(member => member.section.port != 0) else return
  protocol = carrier.section.protocol

  var mids: List<Text> = [carrier.mid]
  for member in members {
    // Sharing across protocols could send a secure stream over a connection that isn't.
    if member.position != carrier.position
        and member.section.protocol.equals_no_case_ascii(protocol) {
      @carriers[member.position] = carrier.position
      mids.push(member.mid)
    }
  }

  @mids[carrier.position] = mids
}
