// Whole calls, from the ticket on later offers. Its seventh case is in later_versions.tests.

import /offer_answer { Answer }
import /src/capabilities { Capabilities }
import ./helpers/calls { after, audio, first, no_audio, video }
import ./helpers/servers { demo_server, transport }
import ./helpers/summaries { changes, continued, ports, stream }

fn summary(answer: Answer) -> Text {
  "v{answer.origin.version} on {ports(answer)}: {changes(answer)}".trim_suffix(": ")
}

test "audio is turned off" {
  one = first("{audio}|{video}")
  expect summary(one) == "v1 on 5000 5002: 0 new, 1 new"

  two = after(one, "{audio}|{video}", Capabilities {
    ..demo_server(),
    session_id: 7,
    session_version: 9,
  })

  expect two.text == one.text and summary(two) == "v1 on 5000 5002"
  expect summary(after(two, "{no_audio}|{video}")) == "v2 on 0 5002: 0 ended, closed 0"
}

test "audio is turned on" {
  one = first("{no_audio}|{video}")
  expect summary(one) == "v1 on 0 5000: 1 new"
  expect summary(after(one, "{audio}|{video}")) == "v2 on 5002 5000: 0 new"

  scarce = after(one, "{audio}|{video}", demo_server([transport(5000)]))
  expect summary(scarce) == "v1 on 0 5000" and scarce.sections[0].outcome == :refused(:no_transport)
}

test "a call is held, resumed and moved" {
  two = after(first(audio), "{audio}|a=sendonly")
  expect summary(two) == "v2 on 5000: 0 direction" and stream(two, 0).direction == :recvonly

  three = after(two, "m=audio 4010 RTP/AVP 0")
  expect summary(three) == "v3 on 5000: 0 direction, remote 0"
  expect stream(three, 0).direction == :sendrecv

  four = after(three, "m=audio 4020 RTP/AVP 0")
  expect summary(four) == "v3 on 5000: remote 0" and four.text == three.text
}

test "a browser adds video, restarts ICE and changes its keys" {
  lines = "a=rtcp-mux|a=ice-ufrag:one|a=ice-pwd:secret|a=fingerprint:sha-256 19:E2|a=setup:actpass"
  sound = "m=audio 9 UDP/TLS/RTP/SAVPF 0|a=mid:0|{lines}"
  picture = "m=video 9 UDP/TLS/RTP/SAVPF 96|a=rtpmap:96 VP8/90000|a=mid:1|{lines}"
  one = first("a=group:BUNDLE 0|{sound.replace("actpass", "active")}")
  expect summary(one) == "v1 on 5000: 0 new"

  both = "a=group:BUNDLE 0 1|{sound}|{picture}"
  two = after(one, both)
  expect summary(two) == "v2 on 5000 5000: 1 new"

  restarted = both.replace("ufrag:one", "ufrag:two").replace("19:E2", "19:e2")
  three = after(two, restarted)
  expect summary(three) == "v2 on 5000 5000: ice 0"

  four = after(three, restarted.replace("19:e2", "77:0A"))
  expect summary(four) == "v2 on 5000 5000: keys 0"
  expect [one, two, three, four].all(answer => answer.connections[0].dtls_role == :passive)
}

test "two connections are merged, and split again" {
  pair = "{audio}|a=mid:0|{video}|a=mid:1"
  two = after(first(pair), "a=group:BUNDLE 1 0|{pair}")
  expect summary(two) == "v2 on 5002 5002: 0 connection, closed 0" and continued(two) == "1"

  three = after(two, pair)
  expect summary(three) == "v3 on 5000 5002: 0 connection" and continued(three) == "new 0"
}

test "a number is given to another encoding" {
  rtx = "a=rtpmap:97 rtx/90000|a=fmtp:97 apt=96"
  one = first("m=video 4002 RTP/AVP 96 97|a=rtpmap:96 VP8/90000|{rtx}")
  two = after(one, "m=video 4002 RTP/AVP 98|a=rtpmap:98 VP8/90000")
  expect summary(two) == "v2 on 5000: 0 formats"

  h264 = "a=rtpmap:96 H264/90000|a=fmtp:96 packetization-mode=1;profile-level-id=42e01f"
  reused = "m=video 4002 RTP/AVP 96 97 98|{h264}|{rtx}|a=rtpmap:98 VP8/90000"
  three = after(two, reused)
  expect summary(three) == "v2 on 5000" and three.text == two.text
  expect three.sections[0].dropped.map(each => each.reason) == [:number_reused, :original_missing]

  four = after(three, "{reused}|a=mid:x")
  expect summary(four) == "v3 on 5000: 0 ended, 0 new, closed 0"
  expect four.text.contains("m=video 5000 RTP/AVP 96 97 98\r\n")
}

test "the server's transports change" {
  one = first("{audio}|{video}")
  two = after(one, "{audio}|{video}", demo_server([transport(5002), transport(5000)]))
  expect two.text == one.text and summary(two) == "v1 on 5000 5002"
  expect continued(two) == "0 1" and two.connections[0].transport == 1

  three = after(two, "{audio}|{video}", demo_server([transport(5002), transport(5004)]))
  expect summary(three) == "v2 on 5004 5002: 0 connection, closed 0" and continued(three) == "new 1"
}
