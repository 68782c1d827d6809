// Which protocols the server may list, and the keys that a secure one needs.

import /offer_answer { Answer }
import /src/capabilities { Capabilities }
import /src/sdp { Attribute }
import ./helpers/calls { first, offer, problem_with }
import ./helpers/servers { also_accepting, demo_server }
import ./helpers/summaries { outcomes, ports }

const crypto = "a=crypto:1 AES_CM_128_HMAC_SHA1_80 inline:xx"

const fingerprint = "a=fingerprint:sha-256 19:E2"

test "a secure section needs keys that its protocol can use" {
  answer = first(
    "m=audio 4000 RTP/SAVP 0|m=audio 4002 RTP/SAVP 0|{crypto}|m=audio 4004 UDP/TLS/RTP/SAVPF 0|{crypto}",
    also_accepting(["RTP/SAVP"]),
  )
  expect outcomes(answer) == "no_keys sendrecv no_keys" and ports(answer) == "0 5000 0"
}

fn secure_bundle(audio_format: Int, audio_line: Str, video_line: Str) -> Answer {
  audio = "m=audio 4000 UDP/TLS/RTP/SAVPF {audio_format}|a=mid:0|a=rtcp-mux|{audio_line}"
  video = "m=video 4002 UDP/TLS/RTP/SAVPF 96|a=mid:1|a=rtcp-mux|a=rtpmap:96 VP8/90000|{video_line}"
  first("a=group:BUNDLE 0 1|{audio}|{video}")
}

test "a bundle can't use the keys of a section that's refused" {
  refused = secure_bundle(8, fingerprint, "")
  expect outcomes(refused) == "no_common_format no_keys" and refused.connections.is_empty()

  accepted = secure_bundle(0, fingerprint, "")
  expect outcomes(accepted) == "sendrecv sendrecv"
  expect accepted.connections.map(path => path.remote_port) == [4000]
}

test "a bundle uses the address of a section that has keys" {
  answer = secure_bundle(0, "", fingerprint)
  expect outcomes(answer) == "sendrecv sendrecv"
  expect answer.connections is [path] and path.remote_port == 4002 and path.dtls_role == :passive
  expect answer.text.contains("\r\na=group:BUNDLE 1 0\r\n")
}

test "a secure section with no port isn't refused for its keys" {
  off = "m=audio 0 RTP/SAVP 0"
  expect outcomes(first("{off}|{off}|a=bundle-only", also_accepting(["RTP/SAVP"])))
    == "disabled needs_bundle"
}

test "an empty line isn't a key, and doesn't hide the session's" {
  (secure, given) = ("m=audio 4000 RTP/SAVP 0", also_accepting(["RTP/SAVP"]))
  expect outcomes(first("a=crypto|{secure}|a=fingerprint: ", given)) == "no_keys"
  expect first("{fingerprint}|{secure}|a=fingerprint", given).connections[0].remote_attributes
    == [Attribute { name: "fingerprint", value: "sha-256 19:E2" }]
  expect first("{secure}|a=fingerprint|{crypto}", given).connections[0].dtls_role is none
}

const held_setup = "m=audio 4000 RTP/AVP 0|a=setup:holdconn"

test "a=setup is ignored on a protocol that isn't secure" {
  answer = first(held_setup)
  expect outcomes(answer) == "sendrecv" and answer.connections[0].dtls_role is none
}

test "the server can't list TCP without TLS" {
  expect problem_with(offer(held_setup), also_accepting(["TCP/RTP/AVP"]))
    == "the server's capabilities: TCP/RTP/AVP is TCP without TLS, which isn't supported"
  expect outcomes(first(held_setup, also_accepting(["TCP/DTLS/RTP/SAVPF"]))) == "sendrecv"
}

test "whatever the protocol, a stream that needs a handshake is told who begins it" {
  (lower, security) = (each("", "UDP/", "TCP/"), each("", "TLS/", "DTLS/"))
  profile = each("AVP", "AVPF", "SAVP", "SAVPF")
  name = each("{lower}{security}RTP/{profile}", "{security}RTP/{profile}/{lower}".trim_suffix("/"))
  given = Capabilities { ..demo_server(), protocols: [each(name, name.lower_ascii())] }
  is_secure = security != "" or profile.starts_with("S")

  for setup in ["active", "passive", "actpass", "holdconn"] {
    for key in ["", fingerprint] {
      answer = first("m=audio 4000 {name} 0|a=setup:{setup}|{key}", given) catch problem {
        expect problem is :bad_capabilities(_) and lower == "TCP/" and security == ""
        continue
      }

      is_accepted = outcomes(answer) == "sendrecv"
      expect is_accepted == (not is_secure or (key != "" and setup != "holdconn"))
      expect answer.text.contains("a=setup:") == (is_accepted and (is_secure or lower == "TCP/"))
    }
  }
}
