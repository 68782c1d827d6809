// Gathers what the server needs to exchange packets with the other side.

import ./capabilities { Capabilities, Role, Transport }
import ./sdp { Attribute }

// A path for packets. Connection n uses the server's transport n.
pub data Connection {
  remote_address: Text,
  remote_port: u16,
  // Whether both sides have an ice-ufrag, so that ICE finds the real addresses.
  uses_ice: Bool,
  // The other side gave no address to send to, so send neither RTP nor RTCP.
  is_on_hold: Bool,
  // Whether RTCP uses the same ports as RTP.
  is_rtcp_muxed: Bool,
  // The sections that are bundled on it. It's empty if the connection isn't for a bundle.
  bundled_mids: List<Text>,
  // The server's part in the DTLS handshake, if the offer asks for one.
  dtls_role: Role?,
  // The other side's lines for ICE and encryption, with the session's as defaults. Nothing has
  // checked their values.
  remote_attributes: List<Attribute>,
}

// The attributes that describe a connection, and not a stream.
const attribute_names: List<Text> = [
  "ice-ufrag", "ice-pwd", "ice-options", "ice-lite", "candidate", "end-of-candidates",
  "fingerprint", "setup", "tls-id", "crypto", "rtcp",
]

pub fn to(
  carrier: sdp.Section,
  session_attributes: [Attribute],
  take bundled_mids: List<Text>,
  given: Capabilities,
  transport: Transport,
) -> Connection {
  proved require carrier.address is not none

  address = carrier.address else panic("a section without an address is refused")
  remote_attributes = attribute_names.flat_map(name => {
    source = if carrier.has(name) { carrier.attributes[..] } else { session_attributes }
    source.filter(attribute => attribute.name == name)
  })

  uses_ice = has_ice(remote_attributes)
    and (has_ice(transport.attributes) or has_ice(given.session_attributes))

  Connection {
    remote_address: address.host,
    remote_port: carrier.port,
    uses_ice,
    is_on_hold: means_hold(address, uses_ice),
    is_rtcp_muxed: given.multiplexing != :separate and carrier.has("rtcp-mux"),
    bundled_mids,
    dtls_role: dtls_role(carrier.protocol, remote_attributes, given.preferred_dtls_role),
    remote_attributes,
  }
}

// 0.0.0.0 is the old way to put a call on hold (RFC 3264, section 8.4). But a browser writes it
// too, when its real addresses will follow by ICE.
pub fn means_hold(address: sdp.Address, uses_ice: Bool) -> Bool {
  address.is_unspecified and not uses_ice
}

fn has_ice(attributes: [Attribute]) -> Bool {
  attributes.any(attribute => attribute.name.equals_no_case_ascii("ice-ufrag"))
}

// Whether an offer's a=setup lets a handshake begin. A session's value is tested again for each
// section, so this mustn't take longer for a long one.
pub fn is_usable_setup(setup: Str) -> Bool {
  ["active", "passive", "actpass"].any(usable => setup.equals_no_case_ascii(usable))
}

fn dtls_role(protocol: Str, remote: [Attribute], preferred: Role) -> Role? {
  if not protocol.upper_ascii().contains("SAVP") or sdp.value_of(remote, "fingerprint") is none {
    return none
  }

  // An offer that doesn't say is active (RFC 4145, section 4.1).
  match (sdp.value_of(remote, "setup") else "active").lower_ascii() {
    "active" => :passive
    "passive" => :active
    else => preferred
  }
}
