// Which sections are accepted, and why the others are refused.

import /offer_answer
import /src/capabilities { Capabilities }
import /src/formats { DroppedFormat }
import ./helpers/calls {
  after, audio, first, offer, plain_outcomes, problem_with, section_named, secure_audio, video,
}
import ./helpers/servers { demo_server, plain_server, with_line_for }
import ./helpers/summaries { outcomes }

test plain_outcomes {
  ""                         => ""
  "m=AUDIO 4000 rtp/avp 0"   => "sendrecv"
  "m=audio 0 RTP/AVP 0"      => "disabled"
  "m=application 9 UDP/DTLS/SCTP webrtc-datachannel" => "unsupported_kind"
  "m=audio 4000 RTP/SAVP 0"  => "unsupported_protocol"
  "m=audio 4000/1 RTP/AVP 0" => "sendrecv"
  "m=audio 4000/2 RTP/AVP 0" => "unsupported_address"
  "m=audio 4000 RTP/AVP 0|c=IN IP4 233.252.0.1/127" => "unsupported_address"
  "m=audio 4000 RTP/AVP 8"   => "no_common_format"
  "m=video 4000 RTP/AVP 0"   => "no_common_format"
}

test "a section needs an address" {
  expect outcomes(offer_answer.negotiate("v=0\n{audio}", plain_server())) == "no_address"
}

test "key presses alone don't make a stream" {
  answer = first("m=audio 4000 RTP/AVP 8 101|a=rtpmap:101 telephone-event/8000", plain_server())
  expect outcomes(answer) == "no_common_format"
  expect answer.sections[0].dropped == [DroppedFormat { format: "8", reason: :unsupported }]
}

test "one common format is enough, even as the last of all 128" {
  numbers = List.filled_by(128, number => "{number}").reversed().join(" ")
  section = first("m=audio 4000 RTP/AVP {numbers}", plain_server()).sections[0]
  expect section.outcome is :accepted(stream) and stream.formats.size == 1
  expect section.dropped.size == 127
}

test "an offer with no sections gets an answer with none" {
  expect offer_answer.negotiate("v=0", plain_server()).text
    == "v=0\r\no=- 7 1 IN IP4 0.0.0.0\r\ns=-\r\nt=0 0\r\n"
}

test "an offer's keywords may be in any case" {
  given = Capabilities { ..plain_server(), preferred_dtls_role: :passive }
  expect first("a=fingerprint:x|{secure_audio}|a=SETUP:Passive", given).connections[0].dtls_role
    == :active
  expect plain_outcomes("{audio}|c=in ip4 192.0.2.7|b=as:0") == "recvonly"
  lines = "a=group:bundle a b|{section_named("a")}|m=audio 2 rtp/avp 0|a=mid:b"
  expect first(lines, plain_server()).connections.map(path => path.bundled_mids.join(" "))
    == ["a b"]
}

test "an offer with fewer sections is the other side's mistake, and the call goes on" {
  one = first("{audio}|{video}")
  expect problem_with(offer(audio), each(demo_server(), with_line_for(1)), one)
    == "line 3 of the offer: it ends with fewer sections than the last offer had"
  expect after(one, "{audio}|{video}").text == one.text
}

test "a refused section has to be repeated too" {
  expect after(first("{audio}|m=text 0 RTP/AVP 0"), audio) fails :bad_offer(_)
}
