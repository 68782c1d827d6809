// Offers whose streams would be silent or garbled if they were accepted as they stand.

import /offer_answer { Answer }
import /src/capabilities { Capabilities, Format, Media, Transport }
import /src/sdp { Attribute, BadOffer }

// The server of cpp/demo_server.hpp, with RTP/SAVP too.
fn demo_server() -> Capabilities {
  h264 = "packetization-mode=1;profile-level-id=42e01f"
  attributes: List<Attribute> = [
    Attribute { name: "ice-ufrag", value: "8hhY" },
    Attribute { name: "fingerprint", value: "sha-256 6B:8B" },
  ]

  Capabilities {
    protocols: ["UDP/TLS/RTP/SAVPF", "RTP/AVP", "RTP/SAVP"],
    audio: Media {
      direction: :sendrecv,
      formats: [
        Format { payload_type: 109, encoding: "opus/48000/2" },
        Format { payload_type: 0, encoding: "PCMU/8000" },
        Format { payload_type: 101, encoding: "telephone-event/8000" },
      ],
    },
    video: Media {
      direction: :sendrecv,
      formats: [
        Format { payload_type: 120, encoding: "VP8/90000" },
        Format { payload_type: 121, encoding: "rtx/90000", parameters: "apt=120" },
        Format { payload_type: 122, encoding: "H264/90000", parameters: h264 },
        Format { payload_type: 123, encoding: "rtx/90000", parameters: "apt=122" },
      ],
    },
    multiplexing: :bundle,
    transports: [
      Transport { address: "198.51.100.1", port: 5000, attributes },
      Transport { address: "198.51.100.1", port: 5002, attributes },
    ],
  }
}

// The lines have a | between them.
fn answer_to(lines: Str, given: Capabilities = demo_server()) -> Answer {
  offer_answer.negotiate("v=0|c=IN IP4 192.0.2.1|{lines}".replace("|", "\r\n"), given)
}

// Gives each section's direction, or else its reason.
fn summary(answer: Answer) -> Text {
  answer.sections
    .map(section => match section.outcome {
      :accepted(stream) => stream.direction.name
      :refused(reason) => reason.name
    })
    .join(" ")
}

// Gives the port of each m= line in the answer's text.
fn ports(answer: Answer) -> Text {
  headings = answer.text.lines().filter(line => line.starts_with("m="))
  headings.map(line => line.words().list()[1]).join(" ")
}

const crypto = "a=crypto:1 AES_CM_128_HMAC_SHA1_80 inline:xx"
const fingerprint = "a=fingerprint:sha-256 19:E2"

test "a secure section needs keys that its protocol can use" {
  answer = answer_to(
    "m=audio 4000 RTP/SAVP 0|m=audio 4002 RTP/SAVP 0|{crypto}|m=audio 4004 UDP/TLS/RTP/SAVPF 0|{crypto}"
  )
  expect summary(answer) == "no_keys sendrecv no_keys" and ports(answer) == "0 5000 0"
}

fn secure_bundle(audio_format: Int, audio_line: Str, video_line: Str) -> Answer {
  audio = "m=audio 4000 UDP/TLS/RTP/SAVPF {audio_format}|a=mid:0|a=rtcp-mux|{audio_line}"
  video = "m=video 4002 UDP/TLS/RTP/SAVPF 96|a=mid:1|a=rtcp-mux|a=rtpmap:96 VP8/90000|{video_line}"
  answer_to("a=group:BUNDLE 0 1|{audio}|{video}")
}

test "a bundle can't use the keys of a section that's refused" {
  refused = secure_bundle(8, fingerprint, "")
  expect summary(refused) == "no_common_format no_keys" and refused.connections.is_empty()

  accepted = secure_bundle(0, fingerprint, "")
  expect summary(accepted) == "sendrecv sendrecv"
  expect accepted.connections.map(path => path.remote_port) == [4000]
}

test "a bundle uses the address of a section that has keys" {
  answer = secure_bundle(0, "", fingerprint)
  expect summary(answer) == "sendrecv sendrecv"
  expect answer.connections is [path] and path.remote_port == 4002 and path.dtls_role == :passive
  expect answer.text.contains("\r\na=group:BUNDLE 1 0\r\n")
}

test "a secure section with no port isn't refused for its keys" {
  off = "m=audio 0 RTP/SAVP 0"
  expect summary(answer_to("{off}|{off}|a=bundle-only")) == "disabled needs_bundle"
}

test "an empty line isn't a key, and doesn't hide the session's" {
  secure = "m=audio 4000 RTP/SAVP 0"
  expect summary(answer_to("a=crypto|{secure}|a=fingerprint: ")) == "no_keys"
  expect answer_to("{fingerprint}|{secure}|a=fingerprint").connections[0].remote_attributes
    == [Attribute { name: "fingerprint", value: "sha-256 19:E2" }]
  expect answer_to("{secure}|a=fingerprint|{crypto}").connections[0].dtls_role is none
}

fn server_of_both_families(attributes: [Attribute]) -> Capabilities {
  Capabilities {
    ..demo_server(),
    transports: [
      Transport { address: "2001:db8::2", port: 5000, attributes },
      Transport { address: "198.51.100.1", port: 5002, attributes },
    ],
  }
}

const three_phones =
  "m=audio 4000 RTP/AVP 0|m=audio 4002 RTP/AVP 0|m=audio 4004 RTP/AVP 0|c=IN IP6 2001:db8::1"

test "a phone is given an address of its own IP family" {
  answer = answer_to(three_phones, server_of_both_families([]))
  expect summary(answer) == "sendrecv no_transport sendrecv"
  expect answer.text.contains("m=audio 5002 RTP/AVP 0\r\nc=IN IP4 198.51.100.1\r\n")
  expect answer.text.contains("m=audio 5000 RTP/AVP 0\r\nc=IN IP6 2001:db8::2\r\n")
  expect ports(answer) == "5002 0 5000"
  expect answer.connections.map(path => path.transport) == [1, 0]
}

test "with ICE on both sides, a transport of either family will do" {
  given = server_of_both_families([Attribute { name: "ice-ufrag", value: "8hhY" }])
  answer = answer_to("a=ice-ufrag:ETEn|{three_phones}", given)
  expect summary(answer) == "sendrecv sendrecv no_transport" and ports(answer) == "5000 5002 0"
}

// Gives each section's agreed numbers, and then those left out, with their reasons.
fn numbers(answer: Answer) -> Text {
  answer.sections
    .flat_map(section => {
      agreed = if section.outcome is :accepted(stream) { stream.formats[..] } else { [] }
      agreed.map(format => "{format.payload_type}")
        + section.dropped.map(dropped => "{dropped.format} {dropped.reason.name}")
    })
    .join(", ")
}

test "a number that looks like RTCP is left out if RTCP shares its port" {
  vp8 = "a=rtpmap:72 VP8/90000|a=rtpmap:97 rtx/90000|a=fmtp:97 apt=72"
  h264 = "a=rtpmap:96 H264/90000|a=fmtp:96 packetization-mode=1;profile-level-id=42e01f"
  video = "m=video 4000 RTP/AVP 72 97 96|{vp8}|{h264}"
  expect numbers(answer_to("{video}|a=rtcp-mux")) == "96, 72 looks_like_rtcp, 97 original_missing"
  expect numbers(answer_to(video)) == "72, 97, 96"
}

test "each number is agreed unless RTCP might share its port and be taken for it" {
  given = Capabilities { ..demo_server(), multiplexing: each(:separate, :rtcp, :bundle) }
  group = each("", "a=group:BUNDLE v", "a=group:bundle a v", "a=group:BUNDLE a", "a=group:LS a v")
  mux = each("", "a=rtcp-mux", "a=rtcp-mux-only")
  is_asked = mux != "" and given.multiplexing != :separate
  is_bundled = given.multiplexing == :bundle and group is "a=group:BUNDLE v" | "a=group:bundle a v"

  all = List.filled_by(128, number => number)
  rtpmaps = all.map(number => "a=rtpmap:{number} VP8/90000").join("|")
  video = "m=video 4002 RTP/AVP {all.map(number => "{number}").join(" ")}|a=mid:v|{mux}|{rtpmaps}"
  section = answer_to("{group}|m=audio 4000 RTP/AVP 0|a=mid:a|{video}", given).sections[1]
  :accepted(stream) = section.outcome else {
    expect given.multiplexing == :separate and section.outcome == :refused(:needs_rtcp_mux)
    return
  }

  // RTCP's packet types are 192 to 223, in the byte where RTP has its marker bit and its number.
  unsafe = all.filter(number => (is_asked or is_bundled) and 192 <= 128 + number <= 223)
  expect stream.formats.map(format => Int(format.payload_type))
    == all.filter(number => not unsafe.has(number))
  expect section.dropped.map(dropped => "{dropped.format} {dropped.reason.name}")
    == unsafe.map(number => "{number} looks_like_rtcp")
}

// Gives the outcome if the server lists this protocol too, or else why there's no answer.
fn outcome_with(protocol: Str, lines: Str) -> Text {
  var given = demo_server()
  given.protocols.push(protocol)
  answer = answer_to(lines, given) catch problem { return offer_answer.explain_problem(problem) }
  summary(answer)
}

const held_setup = "m=audio 4000 RTP/AVP 0|a=setup:holdconn"

test "a=setup is ignored on a protocol that isn't secure" {
  answer = answer_to(held_setup)
  expect summary(answer) == "sendrecv" and answer.connections[0].dtls_role is none
}

test "the server can't list TCP without TLS" {
  expect outcome_with("TCP/RTP/AVP", held_setup)
    == "the server's capabilities: TCP/RTP/AVP is TCP without TLS, which isn't supported"
  expect outcome_with("TCP/DTLS/RTP/SAVPF", held_setup) == "sendrecv"
}

test "whatever the protocol, a stream that needs a handshake is told who begins it" {
  (lower, security) = (each("", "UDP/", "TCP/"), each("", "TLS/", "DTLS/"))
  profile = each("AVP", "AVPF", "SAVP", "SAVPF")
  name = each("{lower}{security}RTP/{profile}", "{security}RTP/{profile}/{lower}".trim_suffix("/"))
  given = Capabilities { ..demo_server(), protocols: [each(name, name.lower_ascii())] }
  is_secure = security != "" or profile.starts_with("S")

  for setup in ["active", "passive", "actpass", "holdconn"] {
    for key in ["", fingerprint] {
      answer = answer_to("m=audio 4000 {name} 0|a=setup:{setup}|{key}", given) catch problem {
        expect problem is :bad_capabilities(_) and lower == "TCP/" and security == ""
        continue
      }

      is_accepted = summary(answer) == "sendrecv"
      expect is_accepted == (not is_secure or (key != "" and setup != "holdconn"))
      expect answer.text.contains("a=setup:") == (is_accepted and (is_secure or lower == "TCP/"))
    }
  }
}

test "a senseless timing line gets no answer" {
  line = each("t=-", "t=0", "t=1 2 3", "r=-", "z=-", "t=abc")
  expect answer_to(line) fails :bad_offer(BadOffer { line_number: 3, flaw: :bad_timing })
  expect answer_to("t=0 0|{line}") fails :bad_offer(BadOffer { line_number: 4, flaw: :bad_timing })
}

test "sound timing lines are repeated" {
  timing = "t=3034423619 0|r=7d 1h 0 25h|z=2882844526 -1h 2898848070 0"
  expect answer_to(timing).text.ends_with("s=-|{timing}|".replace("|", "\r\n"))
}
