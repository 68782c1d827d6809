// The keys that a secure section needs, and the other side's lines that are passed on with them.

import /offer_answer { Answer }
import /src/sdp { Attribute }
import ./helpers/calls { first, secure_audio }
import ./helpers/servers { also_accepting, plain_server }
import ./helpers/summaries { outcomes, ports }

const crypto = "a=crypto:1 AES_CM_128_HMAC_SHA1_80 inline:xx"

const fingerprint = "a=fingerprint:sha-256 19:E2"

test "a secure section needs keys that its protocol can use" {
  answer = first(
    "m=audio 4000 RTP/SAVP 0|m=audio 4002 RTP/SAVP 0|{crypto}|m=audio 4004 UDP/TLS/RTP/SAVPF 0|{crypto}",
    also_accepting(["RTP/SAVP"]),
  )
  expect outcomes(answer) == "no_keys sendrecv no_keys" and ports(answer) == "0 5000 0"
}

fn secure_bundle(audio_format: Int, audio_line: Str, video_line: Str) -> Answer {
  audio = "m=audio 4000 UDP/TLS/RTP/SAVPF {audio_format}|a=mid:0|a=rtcp-mux|{audio_line}"
  video = "m=video 4002 UDP/TLS/RTP/SAVPF 96|a=mid:1|a=rtcp-mux|a=rtpmap:96 VP8/90000|{video_line}"
  first("a=group:BUNDLE 0 1|{audio}|{video}")
}

test "a bundle can't use the keys of a section that's refused" {
  refused = secure_bundle(8, fingerprint, "")
  expect outcomes(refused) == "no_common_format no_keys" and refused.connections.is_empty()

  accepted = secure_bundle(0, fingerprint, "")
  expect outcomes(accepted) == "sendrecv sendrecv"
  expect accepted.connections.map(path => path.remote_port) == [4000]
}

test "a bundle uses the address of a section that has keys" {
  answer = secure_bundle(0, "", fingerprint)
  expect outcomes(answer) == "sendrecv sendrecv"
  expect answer.connections is [path] and path.remote_port == 4002 and path.dtls_role == :passive
  expect answer.text.contains("\r\na=group:BUNDLE 1 0\r\n")
}

test "a secure section with no port isn't refused for its keys" {
  off = "m=audio 0 RTP/SAVP 0"
  expect outcomes(first("{off}|{off}|a=bundle-only", also_accepting(["RTP/SAVP"])))
    == "disabled needs_bundle"
}

test "an empty line isn't a key, and doesn't hide the session's" {
  (secure, given) = ("m=audio 4000 RTP/SAVP 0", also_accepting(["RTP/SAVP"]))
  expect outcomes(first("a=crypto|{secure}|a=fingerprint: ", given)) == "no_keys"
  expect first("{fingerprint}|{secure}|a=fingerprint", given).connections[0].remote_attributes
    == [Attribute { name: "fingerprint", value: "sha-256 19:E2" }]
  expect first("{secure}|a=fingerprint|{crypto}", given).connections[0].dtls_role is none
}

test "a connection has the session's keys, unless its section has its own" {
  session = "a=fingerprint:one|a=fingerprint:two|a=ice-ufrag:all|a=tool:x"
  answer =
    first("{session}|{secure_audio}|a=ssrc:1|{secure_audio}|a=fingerprint:own", plain_server())
  values = answer.connections.map(path => path.remote_attributes.map(line => line.value).join(" "))
  expect values == ["all one two", "all own"]
  expect answer.sections[0].outcome is :accepted(stream)
    and stream.remote_attributes == [Attribute { name: "ssrc", value: "1" }]
}

test "all of the other side's lines for ICE and encryption are passed on" {
  names = "ice-ufrag ice-pwd ice-options ice-lite candidate end-of-candidates fingerprint setup tls-id crypto rtcp"
  lines = names.words().map(name => "a={name}:active").join("|")
  answer = first(each("{lines}|{secure_audio}", "{secure_audio}|{lines}"), plain_server())
  expect answer.connections[0].remote_attributes.map(line => line.name).join(" ") == names
}
