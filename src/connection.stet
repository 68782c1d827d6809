// Gathers what the server needs to exchange packets with the other side.

import ./capabilities { Capabilities }
import ./sdp

// A path for packets. Connection n uses the server's transport n.
pub data Connection {
  remote_address: Text,
  remote_port: u16,
  // Whether RTCP uses the same ports as RTP.
  is_rtcp_muxed: Bool,
  // The sections that are bundled on it. It's empty if the connection isn't for a bundle.
  bundled_mids: List<Text>,
}

// The carrier has to have an address.
pub fn to(carrier: sdp.Section, take bundled_mids: List<Text>, given: Capabilities) -> Connection {
  address = carrier.address else panic("a section without an address is refused")
  Connection {
    remote_address: address.host,
    remote_port: carrier.port,
    is_rtcp_muxed: given.multiplexing != :separate and carrier.has("rtcp-mux"),
    bundled_mids,
  }
}
