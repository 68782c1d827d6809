// Offers whose streams would be silent or garbled if they were accepted as they stand.

import /offer_answer { Answer }
import /src/capabilities { Capabilities }
import /src/sdp { Attribute, BadOffer }
import ./helpers/calls { first, offer, problem_with }
import ./helpers/servers { also_accepting, both_families, demo_server }
import ./helpers/summaries { formats, outcomes, ports, reasons }

const crypto = "a=crypto:1 AES_CM_128_HMAC_SHA1_80 inline:xx"
const fingerprint = "a=fingerprint:sha-256 19:E2"

test "a secure section needs keys that its protocol can use" {
  answer = first(
    "m=audio 4000 RTP/SAVP 0|m=audio 4002 RTP/SAVP 0|{crypto}|m=audio 4004 UDP/TLS/RTP/SAVPF 0|{crypto}",
    also_accepting(["RTP/SAVP"]),
  )
  expect outcomes(answer) == "no_keys sendrecv no_keys" and ports(answer) == "0 5000 0"
}

fn secure_bundle(audio_format: Int, audio_line: Str, video_line: Str) -> Answer {
  audio = "m=audio 4000 UDP/TLS/RTP/SAVPF {audio_format}|a=mid:0|a=rtcp-mux|{audio_line}"
  video = "m=video 4002 UDP/TLS/RTP/SAVPF 96|a=mid:1|a=rtcp-mux|a=rtpmap:96 VP8/90000|{video_line}"
  first("a=group:BUNDLE 0 1|{audio}|{video}")
}

test "a bundle can't use the keys of a section that's refused" {
  refused = secure_bundle(8, fingerprint, "")
  expect outcomes(refused) == "no_common_format no_keys" and refused.connections.is_empty()

  accepted = secure_bundle(0, fingerprint, "")
  expect outcomes(accepted) == "sendrecv sendrecv"
  expect accepted.connections.map(path => path.remote_port) == [4000]
}

test "a bundle uses the address of a section that has keys" {
  answer = secure_bundle(0, "", fingerprint)
  expect outcomes(answer) == "sendrecv sendrecv"
  expect answer.connections is [path] and path.remote_port == 4002 and path.dtls_role == :passive
  expect answer.text.contains("\r\na=group:BUNDLE 1 0\r\n")
}

test "a secure section with no port isn't refused for its keys" {
  off = "m=audio 0 RTP/SAVP 0"
  expect outcomes(first("{off}|{off}|a=bundle-only", also_accepting(["RTP/SAVP"])))
    == "disabled needs_bundle"
}

test "an empty line isn't a key, and doesn't hide the session's" {
  (secure, given) = ("m=audio 4000 RTP/SAVP 0", also_accepting(["RTP/SAVP"]))
  expect outcomes(first("a=crypto|{secure}|a=fingerprint: ", given)) == "no_keys"
  expect first("{fingerprint}|{secure}|a=fingerprint", given).connections[0].remote_attributes
    == [Attribute { name: "fingerprint", value: "sha-256 19:E2" }]
  expect first("{secure}|a=fingerprint|{crypto}", given).connections[0].dtls_role is none
}

const three_phones =
  "m=audio 4000 RTP/AVP 0|m=audio 4002 RTP/AVP 0|m=audio 4004 RTP/AVP 0|c=IN IP6 2001:db8::1"

test "a phone is given an address of its own IP family" {
  answer = first(three_phones, both_families())
  expect outcomes(answer) == "sendrecv no_transport sendrecv"
  expect answer.text.contains("m=audio 5002 RTP/AVP 0\r\nc=IN IP4 198.51.100.1\r\n")
  expect answer.text.contains("m=audio 5000 RTP/AVP 0\r\nc=IN IP6 2001:db8::2\r\n")
  expect ports(answer) == "5002 0 5000"
  expect answer.connections.map(path => path.transport) == [1, 0]
}

test "with ICE on both sides, a transport of either family will do" {
  given = both_families([Attribute { name: "ice-ufrag", value: "8hhY" }])
  answer = first("a=ice-ufrag:ETEn|{three_phones}", given)
  expect outcomes(answer) == "sendrecv sendrecv no_transport" and ports(answer) == "5000 5002 0"
}

test "a number that looks like RTCP is left out if RTCP shares its port" {
  vp8 = "a=rtpmap:72 VP8/90000|a=rtpmap:97 rtx/90000|a=fmtp:97 apt=72"
  h264 = "a=rtpmap:96 H264/90000|a=fmtp:96 packetization-mode=1;profile-level-id=42e01f"
  video = "m=video 4000 RTP/AVP 72 97 96|{vp8}|{h264}"
  expect formats(first("{video}|a=rtcp-mux")) == "96, 72 looks_like_rtcp, 97 original_missing"
  expect formats(first(video)) == "72 97 96"
}

test "each number is agreed unless RTCP might share its port and be taken for it" {
  given = Capabilities { ..demo_server(), multiplexing: each(:separate, :rtcp, :bundle) }
  group = each("", "a=group:BUNDLE v", "a=group:bundle a v", "a=group:BUNDLE a", "a=group:LS a v")
  mux = each("", "a=rtcp-mux", "a=rtcp-mux-only")
  is_asked = mux != "" and given.multiplexing != :separate
  is_bundled = given.multiplexing == :bundle and group is "a=group:BUNDLE v" | "a=group:bundle a v"

  all = List.filled_by(128, number => number)
  rtpmaps = all.map(number => "a=rtpmap:{number} VP8/90000").join("|")
  video = "m=video 4002 RTP/AVP {all.map(number => "{number}").join(" ")}|a=mid:v|{mux}|{rtpmaps}"
  section = first("{group}|m=audio 4000 RTP/AVP 0|a=mid:a|{video}", given).sections[1]
  :accepted(stream) = section.outcome else {
    expect given.multiplexing == :separate and section.outcome == :refused(:needs_rtcp_mux)
    return
  }

  // RTCP's packet types are 192 to 223, in the byte where RTP has its marker bit and its number.
  unsafe = all.filter(number => (is_asked or is_bundled) and 192 <= 128 + number <= 223)
  expect stream.formats.map(format => Int(format.payload_type))
    == all.filter(number => not unsafe.has(number))
  expect reasons(section.dropped) == unsafe.map(number => "{number} looks_like_rtcp").join(", ")
}

const held_setup = "m=audio 4000 RTP/AVP 0|a=setup:holdconn"

test "a=setup is ignored on a protocol that isn't secure" {
  answer = first(held_setup)
  expect outcomes(answer) == "sendrecv" and answer.connections[0].dtls_role is none
}

test "the server can't list TCP without TLS" {
  expect problem_with(offer(held_setup), also_accepting(["TCP/RTP/AVP"]))
    == "the server's capabilities: TCP/RTP/AVP is TCP without TLS, which isn't supported"
  expect outcomes(first(held_setup, also_accepting(["TCP/DTLS/RTP/SAVPF"]))) == "sendrecv"
}

test "whatever the protocol, a stream that needs a handshake is told who begins it" {
  (lower, security) = (each("", "UDP/", "TCP/"), each("", "TLS/", "DTLS/"))
  profile = each("AVP", "AVPF", "SAVP", "SAVPF")
  name = each("{lower}{security}RTP/{profile}", "{security}RTP/{profile}/{lower}".trim_suffix("/"))
  given = Capabilities { ..demo_server(), protocols: [each(name, name.lower_ascii())] }
  is_secure = security != "" or profile.starts_with("S")

  for setup in ["active", "passive", "actpass", "holdconn"] {
    for key in ["", fingerprint] {
      answer = first("m=audio 4000 {name} 0|a=setup:{setup}|{key}", given) catch problem {
        expect problem is :bad_capabilities(_) and lower == "TCP/" and security == ""
        continue
      }

      is_accepted = outcomes(answer) == "sendrecv"
      expect is_accepted == (not is_secure or (key != "" and setup != "holdconn"))
      expect answer.text.contains("a=setup:") == (is_accepted and (is_secure or lower == "TCP/"))
    }
  }
}

test "a senseless timing line gets no answer" {
  line = each("t=-", "t=0", "t=1 2 3", "r=-", "z=-", "t=abc")
  expect first(line) fails :bad_offer(BadOffer { line_number: 3, flaw: :bad_timing })
  expect first("t=0 0|{line}") fails :bad_offer(BadOffer { line_number: 4, flaw: :bad_timing })
}

test "sound timing lines are repeated" {
  timing = "t=3034423619 0|r=7d 1h 0 25h|z=2882844526 -1h 2898848070 0"
  expect first(timing).text.ends_with("s=-|{timing}|".replace("|", "\r\n"))
}
