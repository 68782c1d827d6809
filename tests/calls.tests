// What the tests of later offers share.

import /offer_answer { Answer }
import /src/capabilities { Capabilities, Format, Media, Transport }
import /src/negotiation { Stream }
import /src/sdp { Attribute }

pub const audio = "m=audio 4000 RTP/AVP 0"
pub const video = "m=video 4002 RTP/AVP 96|a=rtpmap:96 VP8/90000"
pub const no_audio = "m=audio 0 RTP/AVP 0"

pub fn transport(port: u16, address: Str = "198.51.100.1") -> Transport {
  Transport {
    address,
    port,
    attributes: [
      Attribute { name: "ice-ufrag", value: "8hhY" },
      Attribute { name: "ice-pwd", value: "asd88fgpdd777uzjYhagZg" },
      Attribute { name: "fingerprint", value: "sha-256 6B:8B" },
    ],
  }
}

// The server of cpp/demo_server.hpp.
pub fn server(
  take transports: List<Transport> = [transport(5000), transport(5002)],
) -> Capabilities {
  h264 = "packetization-mode=1;profile-level-id=42e01f"
  feedback: List<Text> = ["nack", "nack pli"]
  Capabilities {
    session_id: 4242,
    session_version: 1,
    protocols: ["UDP/TLS/RTP/SAVPF", "RTP/AVP"],
    audio: Media {
      direction: :sendrecv,
      formats: [
        Format { payload_type: 109, encoding: "opus/48000/2", parameters: "useinbandfec=1" },
        Format { payload_type: 0, encoding: "PCMU/8000" },
        Format { payload_type: 101, encoding: "telephone-event/8000", parameters: "0-15" },
      ],
    },
    video: Media {
      direction: :sendrecv,
      formats: [
        Format { payload_type: 120, encoding: "VP8/90000", feedback },
        Format { payload_type: 121, encoding: "rtx/90000", parameters: "apt=120" },
        Format { payload_type: 122, encoding: "H264/90000", parameters: h264, feedback },
        Format { payload_type: 123, encoding: "rtx/90000", parameters: "apt=122" },
      ],
    },
    multiplexing: :bundle,
    transports,
  }
}

// The lines have a | between them.
fn offer(lines: Str) -> Text { "v=0|c=IN IP4 192.0.2.1|{lines}".replace("|", "\r\n") }

pub fn first(lines: Str, given: Capabilities = server()) -> Answer {
  offer_answer.negotiate(offer(lines), given)
}

pub fn after(last: Answer, lines: Str, given: Capabilities = server()) -> Answer {
  offer_answer.negotiate(offer(lines), given, last)
}

pub fn problem_after(last: Answer, lines: Str, given: Capabilities = server()) -> Text {
  _ = after(last, lines, given) catch problem { return offer_answer.explain_problem(problem) }
  ""
}

// Gives the port of each m= line in the answer's text.
pub fn ports(answer: Answer) -> Text {
  headings = answer.text.lines().filter(line => line.starts_with("m="))
  headings.map(line => line.words().list()[1]).join(" ")
}

pub fn stream(answer: Answer, position: Int) -> Stream {
  :accepted(accepted) = answer.sections[position].outcome else panic("the section was refused")
  accepted
}

// Gives the index of the old connection that each one continues, or else "new".
pub fn continued(answer: Answer) -> Text {
  answer.connections.map(path => path.continues.map(index => "{index}") else "new").join(" ")
}

// Puts an answer's changes into words, apart from what's the same as before.
pub fn changes(answer: Answer) -> Text {
  all = answer.changes
  var said = all.ended_streams.map(at => "{at} ended") + all.new_streams.map(at => "{at} new")
  for each in all.running_streams {
    if each.direction_changed { said.push("{each.section} direction") }
    if each.formats_changed { said.push("{each.section} formats") }
    if each.connection_changed { said.push("{each.section} connection") }
  }

  said.append(all.closed_connections.map(index => "closed {index}"))
  for each in all.continued_connections {
    if each.remote_changed { said.push("remote {each.connection}") }
    if each.ice_restarts { said.push("ice {each.connection}") }
    if each.needs_new_keys { said.push("keys {each.connection}") }
  }

  said.join(", ")
}
