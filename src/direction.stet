// Settles who sends and who receives (RFC 3264, section 6.1).

import ./sdp { Attribute }

// What one side does with a stream, from that side's own point of view.
pub table Direction | sends: Bool | receives: Bool {
  inactive          | false       | false
  sendonly          | true        | false
  recvonly          | false       | true
  sendrecv          | true        | true
}

pub table Direction.of(sends: Bool, receives: Bool) -> Direction {
  false | false => :inactive
  true  | false => :sendonly
  false | true  => :recvonly
  true  | true  => :sendrecv
}

// Whether this is the name of a direction, in any case.
pub spec fn is_name(name: [u8]) -> Bool {
  lower = name.lower_ascii()
  lower == "sendrecv" or lower == "sendonly" or lower == "recvonly" or lower == "inactive"
}

// Returns the direction that these attributes give, if any does. If they contradict each other, it
// allows only what they all allow.
pub fn stated_in(attributes: [Attribute]) -> Direction? {
  if not attributes.any(
    attribute => attribute.name is "sendrecv" | "sendonly" | "recvonly" | "inactive"
  ) {
    return none
  }

  Direction.of(
    sends: not attributes.any(attribute => attribute.name is "recvonly" | "inactive"),
    receives: not attributes.any(attribute => attribute.name is "sendonly" | "inactive"),
  )
}

// Returns the server's direction, given the other side's and the most that the server will do.
pub fn answer(offered: Direction, local: Direction) -> Direction {
  Direction.of(sends: local.sends and offered.receives, receives: local.receives and offered.sends)
}
