// What the lines above the first section say for every section and connection. They're read once,
// since looking through them again for each one would let a large offer take quadratic time.

import ./bundle
import ./capabilities { Capabilities }
import ./connection { Credentials }
import ./direction { Direction }
import ./extensions { Extension }
import ./ice { Ice }
import ./sdp { Attribute }

// The attributes that describe a connection, and not a stream.
const connection_names: List<Text> = [
  "ice-ufrag", "ice-pwd", "ice-options", "ice-lite", "candidate", "end-of-candidates",
  "fingerprint", "setup", "tls-id", "crypto", "rtcp",
]

pub type Session {
  pub readonly attributes: [Attribute],
  pub readonly direction: Direction,
  pub readonly setup: Str?,
  pub readonly extensions: Map<Text, Extension>,
  pub readonly credentials: Credentials,
  pub readonly bundled_mids: Set<Text>,
  // This alone depends on the server's session lines too.
  pub readonly ice: Ice,
  // The lines that a connection inherits, for each of `connection_names`.
  inherited: List<List<Attribute>>,
}
  claim @inherited.size == connection_names.size and every at, name in connection_names {
    identical(@inherited[at], lines_named(name, @attributes))
  }

pub fn Session.of(offer: sdp.Offer, given: Capabilities) -> Session {
  from offer

  claim result.is_from(offer, given)

  Session {
    attributes: offer.attributes,
    direction: direction.stated_in(offer.attributes) else :sendrecv,
    setup: sdp.value_of(offer.attributes, "setup"),
    extensions: extensions.offered_in(offer.attributes) else Map(),
    credentials: Credentials.of(offer.attributes),
    bundled_mids: bundle.offered_mids(offer),
    ice: Ice.of_session(offer, given),
    inherited: connection_names.map(name => lines_named(name, offer.attributes)),
  }
}

// Returns a connection's lines, which for each name are its section's own, or else the session's.
pub fn Session.lines_for(self, carrier: sdp.Section) -> List<Attribute> {
  claim every line in result { connection_names.has(line.name) }
  claim every line in result { carrier.attributes.has(line) or @attributes.has(line) }
  claim every name in connection_names { is_passed_on(name, result, carrier, @attributes) }

  var lines = List<Attribute>()
  for at, name in connection_names {
    invariant every line in lines { connection_names[..at].has(line.name) }
    invariant every done in connection_names[..at] {
      is_passed_on(done, lines, carrier, @attributes)
    }

    own = lines_named(name, carrier.attributes)
    lines.append(if own.is_empty() { @inherited[at] } else { own })
  }

  lines
}

fn lines_named(name: Str, lines: [Attribute]) -> List<Attribute> {
  lines.filter(line => line.counts_as(name))
}

// Only claims use the rest of this file.

pub spec fn Session.is_from(self, offer: sdp.Offer, given: Capabilities) -> Bool {
  identical(@attributes, offer.attributes)
    and @ice.is_for_session(@attributes, given)
    and @credentials == Credentials.of(offer.attributes)
}

spec fn is_passed_on(
  name: Str,
  lines: [Attribute],
  carrier: sdp.Section,
  session: [Attribute],
) -> Bool {
  if name == "fingerprint" or name == "crypto" or name == "ice-ufrag" {
    connection.gives(lines, name)
      == (connection.gives(carrier.attributes, name) or connection.gives(session, name))
  } else {
    sdp.value_of(lines, name) == connection.inherited(carrier, session, name)
  }
}
