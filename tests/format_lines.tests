// An rtpmap or fmtp line that's slightly off mustn't get its format agreed as something else.

import /src/capabilities { Format }
import ./calls { first, server }

// Gives the reason that a section's only format is left out, or else the encoding that's agreed.
fn fate(lines: Str) -> Text {
  var given = server()
  given.audio.formats.push(Format { payload_type: 18, encoding: "G729/8000" })
  given.video.formats.push(Format { payload_type: 98, encoding: "VP9/90000" })
  section = first(lines, given).sections[0]
  if section.outcome is :accepted(stream) { return stream.formats[0].encoding.name }
  expect section.outcome == :refused(:no_common_format)
  section.dropped[0].reason.name
}

fn pcmu_with(line: Str) -> Text { fate("m=audio 4000 RTP/AVP 0|{line}") }

test pcmu_with {
  "a=rtpmap:00 PCMA/8000"                      => "unsupported"
  "a=rtpmap:0PCMA/8000"                        => "malformed"
  "a=rtpmap:00 PCMU/8000"                      => "PCMU"
  "a=rtpmap:0 PCMU/8000|a=rtpmap:00 PCMA/8000" => "malformed"
  "a=rtpmap:0 PCMU/8000|a=fmtp:0x"             => "malformed"
  "a=rtpmap:08 PCMA/8000"                      => "PCMU"
  "a=rtpmap:256 PCMA/8000"                     => "PCMU"
  "a=rtpmap:18446744073709551616 PCMA/8000"    => "PCMU"
  "a=rtpmap:0|a=fmtp:0"                        => "PCMU"
}

fn vp9_with(line: Str) -> Text { fate("m=video 4002 RTP/AVP 98|a=rtpmap:98 VP9/90000|{line}") }

test vp9_with {
  "a=fmtp:098 profile-id=2"           => "parameters_differ"
  "a=fmtp:98profile-id=2"             => "malformed"
  "a=fmtp:98 max-fr=30; profile-id=0" => "VP9"
  "a=fmtp:98 max-fr=30,profile-id=2"  => "malformed"
  "a=fmtp:98 max-fr=30 profile-id=2"  => "malformed"
}

fn g729_with(parameters: Str) -> Text { fate("m=audio 4000 RTP/AVP 18|a=fmtp:18 {parameters}") }

test g729_with {
  "annexb:no"           => "malformed"
  "bitrate=8 annexb=no" => "malformed"
  "bitrate=8"           => "G729"
}

test "preferences may be written in any way" {
  opus = "m=audio 4000 RTP/AVP 111|a=rtpmap:111 opus/48000/2"
  expect fate("{opus}|a=fmtp:111 minptime=10, useinbandfec=1") == "opus"
}
