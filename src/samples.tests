// A server and an offer for the tests of several modules.

import ./capabilities { Capabilities, Format, Media, Transport }

// It has two IPv4 transports and an IPv6 one, and numbers that no browser uses.
pub fn server() -> Capabilities {
  Capabilities {
    session_id: 7,
    session_version: 1,
    protocols: ["RTP/AVP", "UDP/TLS/RTP/SAVPF"],
    audio: Media {
      direction: :sendrecv,
      formats: [
        Format { payload_type: 70, encoding: "opus/48000/2", parameters: "useinbandfec=1" },
        Format { payload_type: 0, encoding: "PCMU/8000" },
        Format { payload_type: 71, encoding: "telephone-event/8000", parameters: "0-15" },
      ],
    },
    video: Media {
      direction: :sendrecv,
      formats: [
        Format { payload_type: 80, encoding: "VP8/90000", feedback: ["nack", "nack pli"] },
        Format { payload_type: 81, encoding: "rtx/90000", parameters: "apt=80" },
      ],
    },
    multiplexing: :bundle,
    transports: [
      Transport { address: "198.51.100.1", port: 5000 },
      Transport { address: "198.51.100.1", port: 5002 },
      Transport { address: "2001:db8::1", port: 5004 },
    ],
  }
}

// Returns an offer from 192.0.2.1 that goes on with these lines, which have a | between them.
// They may begin with a c= line, to give the session another address.
pub fn offer(lines: Str) -> Text {
  address = if lines.starts_with("c=") { "" } else { "c=IN IP4 192.0.2.1|" }
  "v=0|o=ann 1 1 IN IP4 192.0.2.1|s=-|{address}t=0 0|{lines}|".replace("|", "\r\n")
}
