// Decides which sections share one connection (RFC 9143).

import ./sdp

// Sections are named by their positions in the offer. A bundle's carrier is the section whose
// address and port all its members use.
pub type Bundles { carriers: Map<Size, Size> = Map(), mids: Map<Size, List<Text>> = Map() }

pub fn Bundles.empty() -> Bundles { Bundles {} }

// A section that's in no bundle carries itself.
pub fn Bundles.carrier_of(self, position: Size) -> Size { @carriers.get(position) else position }

// Returns the mids of the bundle that this section carries, beginning with its own.
pub fn Bundles.mids_of(self, carrier: Size) -> List<Text> { @mids.get(carrier) else [] }

data Member { position: Size, mid: Str }

// Keeps as much of each offered bundle as the acceptable sections allow.
pub fn Bundles.plan(offer: sdp.Offer, is_acceptable: fn(Size) -> Bool) -> Bundles {
  var unclaimed = Map<Text, Size>()
  for position, section in offer.sections {
    if section.mid is some(mid) and is_acceptable(position) { unclaimed[mid] = position }
  }

  var bundles = Bundles {}
  for attribute in offer.attributes {
    if attribute.name != "group" { continue }
    [purpose, mids] = attribute.value.words_n(2) else continue
    if not purpose.equals_no_case_ascii("BUNDLE") { continue }

    // Removing each mid keeps a section out of a second bundle.
    var members = List<Member>()
    for mid in mids.words() {
      if unclaimed.swap_remove(mid) is some(position) { members.push(Member { position, mid }) }
    }

    bundles.add(members, offer.sections)
  }

  bundles
}

fn Bundles.add(edit self, members: [Member], sections: [sdp.Section]) {
  // A bundle-only section has no port to lend.
  carrier = members.first_where(member => sections[member.position].port != 0) else return
  protocol = sections[carrier.position].protocol

  var mids: List<Text> = [carrier.mid]
  for member in members {
    // Sharing across protocols could send a secure stream over a connection that isn't.
    if member.position != carrier.position
        and sections[member.position].protocol.equals_no_case_ascii(protocol) {
      @carriers[member.position] = carrier.position
      mids.push(member.mid)
    }
  }

  @mids[carrier.position] = mids
}
