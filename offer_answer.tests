// Whole offers and their answers. Each rule's own tests are in tests/, by subject.

import ./tests/helpers/calls { problem_with }
import ./tests/helpers/servers { demo_server, plain_server }

const phone_offer = """
  v=0
  o=alice 2890844526 2890844526 IN IP4 192.0.2.1
  s=
  c=IN IP4 192.0.2.1
  t=3034423619 3042462419
  r=7d 1h 0 25h
  a=sendonly
  m=audio 49170 RTP/AVP 8 0 111 101
  a=rtpmap:111 OPUS/48000/2
  a=rtpmap:101 telephone-event/8000
  a=fmtp:101 0-16
  m=video 51372 RTP/AVP 31 32
  a=mid:old
  m=video 53000 RTP/AVP 96 97 98 99
  c=IN IP6 2001:db8::7
  a=recvonly
  a=rtpmap:96 VP9/90000
  a=rtpmap:97 rtx/90000
  a=fmtp:97 apt=96
  a=rtpmap:98 VP8/90000
  a=rtcp-fb:98 nack
  a=rtpmap:99 rtx/90000
  a=fmtp:99 apt=98
  """

const phone_answer = """
  v=0
  o=- 7 1 IN IP4 0.0.0.0
  s=-
  t=3034423619 3042462419
  r=7d 1h 0 25h
  m=audio 5000 RTP/AVP 0 111 101
  c=IN IP4 198.51.100.1
  a=recvonly
  a=rtpmap:0 PCMU/8000
  a=rtpmap:111 OPUS/48000/2
  a=fmtp:111 useinbandfec=1
  a=rtpmap:101 telephone-event/8000
  a=fmtp:101 0-15
  m=video 0 RTP/AVP 31 32
  c=IN IP4 0.0.0.0
  a=mid:old
  m=video 5004 RTP/AVP 98 99
  c=IN IP6 2001:db8::1
  a=sendonly
  a=rtpmap:98 VP8/90000
  a=rtcp-fb:98 nack
  a=rtpmap:99 rtx/90000
  a=fmtp:99 apt=98
  """

fn on_the_wire(text: Str) -> Text { "{text}\n".replace("\n", "\r\n") }

test "a phone's offer is answered" {
  answer = negotiate(on_the_wire(phone_offer), plain_server())
  expect answer.text == on_the_wire(phone_answer)
  expect answer.sections[1].outcome == :refused(:no_common_format)
  expect answer.sections[2].dropped.map(dropped => explain_drop(dropped.reason))
    == ["the server doesn't have this encoding", "the format that it repairs isn't in the answer"]
}

test "a session's name needn't be UTF-8" {
  bytes = concat(["v=0\r\ns=caf", [u8(0xe9)], "\r\nc=IN IP4 192.0.2.1\r\nm=audio 9 RTP/AVP 0"])
  expect negotiate(bytes, plain_server()).sections[0].outcome is :accepted(_)
}

test "a problem says whose mistake it was" {
  expect problem_with("hello", plain_server())
    == "line 1 of the offer: an offer has to begin with v=0"
  expect problem_with("v=0", Capabilities { ..plain_server(), protocols: ["udp"] })
    == "the server's capabilities: udp isn't an RTP protocol"
}

const browser_offer: [u8] = embed "tests/browser_offer.sdp"
const browser_answer: [u8] = embed "tests/browser_answer.sdp"

// cpp/demo_tests.py expects the same text of the demo itself.
test "the tests' copy of the demo's server answers a browser as the demo does" {
  expect negotiate(browser_offer, demo_server()).text == browser_answer.utf8_lossy()
}
