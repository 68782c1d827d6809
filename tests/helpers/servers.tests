// The servers that the tests share.

import /src/capabilities { Capabilities, Format, Media, SectionAttribute, Transport }
import /src/sdp { Attribute }

// The server of cpp/demo_server.hpp. Both have to give browser_answer.sdp for browser_offer.sdp.
pub fn demo_server(
  take transports: List<Transport> = [transport(5000), transport(5002)],
) -> Capabilities {
  h264 = "packetization-mode=1;profile-level-id=42e01f"
  feedback: List<Text> = ["nack", "nack pli"]
  extensions: List<Text> = ["urn:ietf:params:rtp-hdrext:sdes:mid"]
  Capabilities {
    session_id: 4242,
    session_version: 1,
    protocols: ["UDP/TLS/RTP/SAVPF", "RTP/AVP"],
    audio: Media {
      direction: :sendrecv,
      formats: [
        Format { payload_type: 109, encoding: "opus/48000/2", parameters: "useinbandfec=1" },
        Format { payload_type: 0, encoding: "PCMU/8000" },
        Format { payload_type: 101, encoding: "telephone-event/8000", parameters: "0-15" },
      ],
      extensions,
    },
    video: Media {
      direction: :sendrecv,
      formats: [
        Format { payload_type: 120, encoding: "VP8/90000", feedback },
        Format { payload_type: 121, encoding: "rtx/90000", parameters: "apt=120" },
        Format { payload_type: 122, encoding: "H264/90000", parameters: h264, feedback },
        Format { payload_type: 123, encoding: "rtx/90000", parameters: "apt=122" },
      ],
      extensions,
    },
    multiplexing: :bundle,
    transports,
  }
}

// A transport with the demo's lines for ICE and DTLS.
pub fn transport(port: u16, address: Str = "198.51.100.1") -> Transport {
  fingerprint = "sha-256 6B:8B:F0:65:5F:78:E2:51:3B:AC:6F:F3:3F:46:1B:35:"
    + "DC:B8:5F:64:1A:24:C2:43:F0:A1:58:D0:A1:2C:19:08"
  Transport {
    address,
    port,
    attributes: [
      Attribute { name: "ice-ufrag", value: "8hhY" },
      Attribute { name: "ice-pwd", value: "asd88fgpdd777uzjYhagZg" },
      Attribute { name: "fingerprint", value: fingerprint },
    ],
  }
}

// The demo's server, with these protocols too.
pub fn also_accepting(protocols: [Text]) -> Capabilities {
  var given = demo_server()
  given.protocols.extend(protocols)
  given
}

// The demo's server, with an IPv6 transport and then an IPv4 one, which have just these lines.
pub fn both_families(attributes: [Attribute] = []) -> Capabilities {
  demo_server([
    Transport { address: "2001:db8::2", port: 5000, attributes },
    Transport { address: "198.51.100.1", port: 5002, attributes },
  ])
}

// A server without ICE or keys. It has two IPv4 transports and an IPv6 one, and numbers that no
// browser uses.
pub fn plain_server() -> Capabilities {
  Capabilities {
    session_id: 7,
    session_version: 1,
    protocols: ["RTP/AVP", "UDP/TLS/RTP/SAVPF"],
    audio: Media {
      direction: :sendrecv,
      formats: [
        Format { payload_type: 70, encoding: "opus/48000/2", parameters: "useinbandfec=1" },
        Format { payload_type: 0, encoding: "PCMU/8000" },
        Format { payload_type: 71, encoding: "telephone-event/8000", parameters: "0-15" },
      ],
    },
    video: Media {
      direction: :sendrecv,
      formats: [
        Format { payload_type: 80, encoding: "VP8/90000", feedback: ["nack", "nack pli"] },
        Format { payload_type: 81, encoding: "rtx/90000", parameters: "apt=80" },
      ],
    },
    multiplexing: :bundle,
    transports: [
      Transport { address: "198.51.100.1", port: 5000 },
      Transport { address: "198.51.100.1", port: 5002 },
      Transport { address: "2001:db8::1", port: 5004 },
    ],
  }
}

// The demo's server, with a line for the section at this position.
pub fn with_line_for(section: Int) -> Capabilities {
  attribute = Attribute { name: "ssrc", value: "1 cname:x" }
  Capabilities { ..demo_server(), section_attributes: [SectionAttribute { section, attribute }] }
}

// The demo's server, with a transport on each of these ports.
pub fn on_ports(numbers: [u16]) -> Capabilities {
  demo_server(numbers.map(port => transport(port)))
}
