// Gathers what the server needs to exchange packets with the other side.

import ./sdp

// A path for packets. Connection n uses the server's transport n.
pub data Connection { remote_address: Text, remote_port: u16 }

// The section has to have an address.
pub fn to(section: sdp.Section) -> Connection {
  address = section.address else panic("a section without an address is refused")
  Connection { remote_address: address.host, remote_port: section.port }
}
