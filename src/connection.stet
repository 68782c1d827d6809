// Gathers what the server needs to exchange packets with the other side.

import ./addresses { Host }
import ./capabilities { Capabilities, Role, Transport }
import ./sdp { Attribute, says }
import ./session_lines { Session }
import ./transports { Assignment }

// A path for packets.
pub data Connection {
  remote_address: Text,
  remote_port: u16,
  // Whether both sides have an ice-ufrag that isn't empty, so that ICE finds the real addresses.
  uses_ice: Bool,
  // The other side gave no address to send to, so send neither RTP nor RTCP. A bundled stream may
  // also be on hold by itself, which only its direction shows.
  is_on_hold: Bool,
  // Whether RTCP uses the same ports as RTP.
  is_rtcp_muxed: Bool,
  // The sections that are bundled on it. It's empty if the connection isn't for a bundle.
  bundled_mids: List<Text>,
  // The server's part in the DTLS handshake, if the offer asks for one.
  dtls_role: Role?,
  // The other side's lines for ICE and encryption, with the session's as defaults. An empty
  // ice-ufrag, fingerprint or crypto line is left out, and nothing else has checked their values.
  remote_attributes: List<Attribute>,
  // An index into the server's transports. It needn't be the connection's own index.
  transport: Size,
  // That transport's address and port, by which a later answer knows it.
  local_address: Text,
  local_port: u16,
  // The position of the section whose address is used.
  section: Size,
  // The connection that this one continues, as an index into the last answer's. If it's none, this
  // one is new, even if a closed one had the same transport.
  continues: Size?,
  // Whether its streams' protocol is encrypted, which it is if its name has SAVP or TLS.
  is_secure: Bool,
}

// Whether a connection is the one that this section of the offer describes.
pub spec fn leads_to(
  path: Connection,
  carrier: sdp.Section,
  session: [Attribute],
  given: Capabilities,
  last: [Connection],
) -> Bool {
  opaque

  claim if result {
    path.is_rtcp_muxed == (given.multiplexing != :separate and carrier.asks_for_mux())
  }

  claim if result { has_keys_for(path.remote_attributes, carrier.protocol) }

  transport = given.transports.get(path.transport) else return false
  server_has_ice = gives_ufrag(transport.attributes) or gives_ufrag(given.session_attributes)
  they_can_mux = says(carrier.attributes, "rtcp-mux") or says(carrier.attributes, "rtcp-mux-only")
  carrier.address is some(address)
    and path.remote_address == address.host
    and path.remote_port == carrier.port
    and path.local_address == transport.address
    and path.local_port == transport.port
    and carrier.port != 0
    and path.is_secure == needs_keys(carrier.protocol)
    and path.uses_ice == (offers_ice(carrier, session) and server_has_ice)
    and path.is_on_hold == (addresses.is_hold(address.host) and not path.uses_ice)
    and path.is_rtcp_muxed == (given.multiplexing != :separate and they_can_mux)
    and is_right_role(path.dtls_role, carrier, session, role_if_free(path, given, last))
    and has_keys_for(path.remote_attributes, carrier.protocol)
    and every line in path.remote_attributes { carrier.attributes.has(line) or session.has(line) }
}

// Whether a connection has a transport, and packets can pass between its two ends.
pub spec fn Connection.is_reachable(self, given: Capabilities) -> Bool {
  given.transports.get(@transport) is some(transport)
    and (@uses_ice or not addresses.are_of_two_families(@remote_address, transport.address))
}

// Whether a transport has this connection's own address and port.
pub spec fn Connection.is_on(self, transport: Transport) -> Bool {
  Host.of(transport.address) == Host.of(@local_address) and transport.port == @local_port
}

// Whether the connection at this index is on that transport, and none of the others is.
pub spec fn is_alone_on(index: Size, connections: [Connection], transport: Transport) -> Bool {
  index < connections.size
    and every at, path in connections { path.is_on(transport) == (at == index) }
}

// A handshake needs one side of each kind, so the server takes the role that the offer leaves.
spec fn is_right_role(
  role: Role?,
  carrier: sdp.Section,
  session: [Attribute],
  preferred: Role,
) -> Bool {
  has_fingerprint = gives(carrier.attributes, "fingerprint") or gives(session, "fingerprint")
  theirs = (inherited(carrier, session, "setup") else "active").lower_ascii()
  if not (has_fingerprint and needs_keys(carrier.protocol)) {
    role is none
  } else if theirs == "active" {
    role == :passive
  } else if theirs == "passive" {
    role == :active
  } else {
    role == preferred
  }
}

// The role that a connection has if the offer leaves the choice to the server.
spec fn role_if_free(path: Connection, given: Capabilities, last: [Connection]) -> Role {
  if path.continues is some(index) and index < last.size and last[index].dtls_role is some(role) {
    role
  } else {
    given.preferred_dtls_role
  }
}

// Whether a protocol's packets are encrypted.
spec fn needs_keys(protocol: Str) -> Bool {
  protocol.upper_ascii().contains("SAVP") or protocol.upper_ascii().contains("TLS")
}

// Whether these lines give the keys that a protocol needs, if it needs any.
pub spec fn has_keys_for(lines: [Attribute], protocol: Str) -> Bool {
  if needs_keys(protocol) {
    gives(lines, "fingerprint")
      or (gives(lines, "crypto") and not protocol.upper_ascii().contains("TLS"))
  }
}

pub spec fn gives(lines: [Attribute], name: Str) -> Bool {
  any line in lines { line.name == name and line.value != "" }
}

// Whether the other side gives a ufrag that ICE could use for this section.
pub spec fn offers_ice(section: sdp.Section, session: [Attribute]) -> Bool {
  gives(section.attributes, "ice-ufrag") or gives(session, "ice-ufrag")
}

// The server may spell its own lines in any case, and pad them.
pub spec fn gives_ufrag(lines: [Attribute]) -> Bool {
  any line in lines {
    line.name.equals_no_case_ascii("ice-ufrag") and line.value.trim() != ""
  }
}

// What the other side's lines give for encrypting a connection.
pub data Credentials { has_fingerprint: Bool = false, has_crypto: Bool = false }

// A section's lines add to the session's.
pub fn Credentials.of(lines: [Attribute], session: Credentials = Credentials {}) -> Credentials {
  Credentials {
    has_fingerprint: session.has_fingerprint or sdp.has_line(lines, "fingerprint"),
    has_crypto: session.has_crypto or sdp.has_line(lines, "crypto"),
  }
}

pub spec fn Credentials.are_for(self, section: sdp.Section, session: [Attribute]) -> Bool {
  @has_fingerprint == (gives(section.attributes, "fingerprint") or gives(session, "fingerprint"))
    and @has_crypto == (gives(section.attributes, "crypto") or gives(session, "crypto"))
}

// TLS and DTLS agree on their own keys, so a=crypto is of no use to them.
pub fn Credentials.lack_keys_for(self, protocol: Str) -> Bool {
  is_secure(protocol)
    and not @has_fingerprint
    and (not @has_crypto or protocol.upper_ascii().contains("TLS"))
}

// A bundle-only section has no port to lend, and only the carrier's keys are used.
pub fn Credentials.can_carry(self, section: sdp.Section) -> Bool {
  section.port != 0 and not @lack_keys_for(section.protocol)
}

// TCP/TLS/RTP/AVP is encrypted too, though not by SRTP (RFC 7850).
pub fn is_secure(protocol: Str) -> Bool {
  name = protocol.upper_ascii()
  name.contains("SAVP") or name.contains("TLS")
}

pub fn to(
  carrier: sdp.Section,
  position: Size,
  session: Session,
  take bundled_mids: List<Text>,
  given: Capabilities,
  assignment: Assignment,
  last: [Connection],
) -> Connection {
  proved require session.ice.is_for_session(session.attributes, given)
  proved require assignment.transport < given.transports.size
  proved require carrier.address is not none and carrier.port != 0
  proved require has_keys_for(carrier.attributes, carrier.protocol)
    or has_keys_for(session.attributes, carrier.protocol)
  claim leads_to(result, carrier, session.attributes, given, last)
  claim result.bundled_mids == old bundled_mids and result.section == position
  claim result.transport == assignment.transport and result.continues == assignment.continues

  address = carrier.address else panic("a section without an address is refused")
  remote_attributes = session.lines_for(carrier)
  transport = given.transports[assignment.transport]
  uses_ice = session.ice.with_section(carrier).is_in_use_on(transport)
  last_role = if assignment.continues is some(index) { last.get(index)?.dtls_role } else { none }

  Connection {
    remote_address: address.host,
    remote_port: carrier.port,
    uses_ice,
    is_on_hold: means_hold(address, uses_ice),
    is_rtcp_muxed: given.multiplexing != :separate and carrier.asks_for_mux(),
    bundled_mids,
    dtls_role: dtls_role(
      carrier.protocol,
      remote_attributes,
      last_role else given.preferred_dtls_role,
    ),
    remote_attributes,
    transport: assignment.transport,
    local_address: transport.address,
    local_port: transport.port,
    section: position,
    continues: assignment.continues,
    is_secure: is_secure(carrier.protocol),
  }
}

// The first value that a section gives an attribute, or else that the session does.
pub spec fn inherited(carrier: sdp.Section, session: [Attribute], name: Str) -> Str? {
  sdp.value_of(carrier.attributes, name) else sdp.value_of(session, name)
}

// 0.0.0.0 is the old way to put a call on hold (RFC 3264, section 8.4). But a browser writes it
// too, when its real addresses will follow by ICE.
pub fn means_hold(address: sdp.Address, uses_ice: Bool) -> Bool { address.is_hold and not uses_ice }

// Whether an offer's a=setup lets a handshake begin. A session's value is tested again for each
// section, so this mustn't take longer for a long one.
pub fn is_usable_setup(setup: Str) -> Bool {
  ["active", "passive", "actpass"].any(usable => setup.equals_no_case_ascii(usable))
}

fn dtls_role(protocol: Str, remote: [Attribute], preferred: Role) -> Role? {
  if not (is_secure(protocol) and sdp.has_line(remote, "fingerprint")) { return none }

  // An offer that doesn't say is active (RFC 4145, section 4.1).
  match (sdp.value_of(remote, "setup") else "active").lower_ascii() {
    "active" => :passive
    "passive" => :active
    else => preferred
  }
}
