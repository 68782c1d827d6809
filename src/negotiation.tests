import ./capabilities { Capabilities }
import ./samples

const audio = "m=audio 4000 RTP/AVP 0"

fn settle_lines(lines: Str, given: Capabilities = samples.server()) -> Agreement {
  text = samples.offer(lines)
  settle(sdp.parse(text), capabilities.check(given))
}

// Gives each section's direction, or else its reason.
fn Agreement.summary(self) -> Text {
  @sections
    .map(section => match section.outcome {
      :accepted(stream) => stream.direction.name
      :refused(reason) => reason.name
    })
    .join(" ")
}

fn outcomes(lines: Str) -> Text { settle_lines(lines).summary() }

test outcomes {
  ""                         => ""
  "m=AUDIO 4000 rtp/avp 0"   => "sendrecv"
  "m=audio 0 RTP/AVP 0"      => "disabled"
  "m=application 9 UDP/DTLS/SCTP webrtc-datachannel" => "unsupported_kind"
  "m=audio 4000 RTP/SAVP 0"  => "unsupported_protocol"
  "m=audio 4000/2 RTP/AVP 0" => "unsupported_address"
  "m=audio 4000 RTP/AVP 0|c=IN IP4 233.252.0.1/127" => "unsupported_address"
  "m=audio 4000 RTP/AVP 8"   => "no_common_format"
  "m=video 4000 RTP/AVP 0"   => "no_common_format"
}

test "a section needs an address" {
  given = samples.server()
  expect settle(sdp.parse("v=0\n{audio}"), capabilities.check(given)).summary() == "no_address"
}

test "key presses alone don't make a stream" {
  agreement = settle_lines("m=audio 4000 RTP/AVP 8 101|a=rtpmap:101 telephone-event/8000")
  expect agreement.summary() == "no_common_format"
  expect agreement.sections[0].dropped == [DroppedFormat { format: "8", reason: :unsupported }]
}

test "the session's direction applies to the sections that have none" {
  expect outcomes("a=sendonly|{audio}|{audio}|a=sendrecv") == "recvonly sendrecv"
  expect outcomes("a=inactive|{audio}|a=recvonly|{audio}") == "sendonly inactive"
  expect outcomes("{audio}|a=sendonly|{audio}") == "recvonly sendrecv"
}

test "the server does no more than it said" {
  var recorder = samples.server()
  recorder.audio.direction = :recvonly
  expect settle_lines("{audio}|{audio}|a=recvonly", recorder).summary() == "recvonly inactive"
}

test "only accepted sections use up transports" {
  agreement = settle_lines("m=audio 2 RTP/AVP 8|{audio}|m=audio 6 RTP/AVP 0|c=IN IP6 ::2|{audio}")
  expect agreement.summary() == "no_common_format sendrecv sendrecv no_transport"
  expect agreement.sections[2].outcome is :accepted(Stream { connection: 1, .. })
  expect agreement.connections.map(each => "{each.remote_address} {each.remote_port}")
    == ["192.0.2.1 4000", "::2 6"]
}
