// An rtpmap or fmtp line that's slightly off mustn't get its format agreed as something else.

import /src/capabilities { Capabilities, Format }
import ./helpers/calls { first }
import ./helpers/servers { demo_server }

fn with_g729_and_vp9() -> Capabilities {
  var given = demo_server()
  given.audio.formats.push(Format { payload_type: 18, encoding: "G729/8000" })
  given.video.formats.push(Format { payload_type: 98, encoding: "VP9/90000" })
  given
}

// Gives the reason that a section's only format is left out, or else the encoding that's agreed.
fn fate(lines: Str, given: Capabilities = with_g729_and_vp9()) -> Text {
  section = first(lines, given).sections[0]
  if section.outcome is :accepted(stream) { return stream.formats[0].encoding.name }
  expect section.outcome == :refused(:no_common_format)
  section.dropped[0].reason.name
}

fn pcmu_with(line: Str) -> Text { fate("m=audio 4000 RTP/AVP 0|{line}") }

test pcmu_with {
  "a=rtpmap:00 PCMA/8000"                       => "unsupported"
  "a=rtpmap:0PCMA/8000"                         => "malformed"
  "a=rtpmap:00 PCMU/8000"                       => "PCMU"
  "a=rtpmap:0 PCMU/8000|a=rtpmap:00 PCMA/8000"  => "malformed"
  "a=rtpmap:0 PCMU/8000|a=fmtp:0x"              => "malformed"
  "a=rtpmap:08 PCMA/8000"                       => "PCMU"
  "a=rtpmap:256 PCMA/8000"                      => "PCMU"
  "a=rtpmap:18446744073709551616 PCMA/8000"     => "PCMU"
  "a=rtpmap:0 PCMU/8000|a=rtpmap:0 PCMU/8000/1" => "malformed"
  "a=rtpmap:0 PCMU/8000|a=rtpmap:0 pcmu/8000"   => "PCMU"
  "a=rtpmap:0|a=fmtp:0"                         => "PCMU"
}

fn vp9_with(line: Str) -> Text { fate("m=video 4002 RTP/AVP 98|a=rtpmap:98 VP9/90000|{line}") }

test vp9_with {
  "a=fmtp:098 profile-id=2"           => "parameters_differ"
  "a=fmtp:98profile-id=2"             => "malformed"
  "a=fmtp:98 max-fr=30; profile-id=0" => "VP9"
  "a=fmtp:98 max-fr=30,profile-id=2"  => "malformed"
  "a=fmtp:98 max-fr=30 profile-id=2"  => "malformed"
  "a=fmtp:98 profile_id=2"            => "VP9"
  "a=fmtp:profile-id=2"               => "VP9"
}

fn g729_with(parameters: Str) -> Text { fate("m=audio 4000 RTP/AVP 18|a=fmtp:18 {parameters}") }

test g729_with {
  "annexb:no"           => "malformed"
  "bitrate=8 annexb=no" => "malformed"
  "bitrate=8"           => "G729"
}

test "preferences may be written in any way" {
  opus = "m=audio 4000 RTP/AVP 111|a=rtpmap:111 opus/48000/2"
  expect fate("{opus}|a=fmtp:111 minptime=10, useinbandfec=1") == "opus"
}

// Each parameter that has to match, with a value that isn't its default.
const defining: List<(Text, Text, Text)> = [
  ("G729", "annexb", "no"),
  ("VP9", "profile-id", "2"),
  ("AV1", "profile", "1"),
  ("H264", "packetization-mode", "1"),
  ("H264", "profile-level-id", "640c1f"),
  ("H265", "profile-space", "1"),
  ("H265", "profile-id", "2"),
  ("H265", "tier-flag", "1"),
  ("H265", "tx-mode", "MRST"),
  ("H265", "interop-constraints", "BE0800000000"),
]

// The same as `fate`, for a server that has this encoding with all its defaults.
fn fate_of(encoding: Str, parameters: Str) -> Text {
  var given = demo_server()
  given.video.formats = [Format { payload_type: 96, encoding: "{encoding}/90000" }]
  fate("m=video 4002 RTP/AVP 96|a=rtpmap:96 {encoding}/90000|a=fmtp:96 {parameters}", given)
}

fn is_in_words(c: Char) -> Bool { c is 'a'..='z' | 'A'..='Z' | '0'..='9' | '-' }

test "whatever is next to a parameter that has to match, it's never passed over" {
  (encoding, name, value) = each(defining)
  written = each(name, name.upper_ascii())

  // With H.265's default profile, the constraints may differ.
  if_read = if name == "interop-constraints" { encoding[..] } else { "parameters_differ" }
  for c in "azAZ09- \t,:/_.+&\"(é".chars {
    expected = if is_in_words(c) { encoding[..] } else { "malformed" }
    expect fate_of(encoding, "x=1{c}{written}={value}") == expected
    expect fate_of(encoding, "x{c}{written}={value};y=1") == expected
    expect fate_of(encoding, "x=1;{written}{c}{value}") == expected
  }

  expect fate_of(encoding, "x=1; {written} ={value};y") == if_read
  expect fate_of(encoding, "x={written}") == "malformed"
  expect fate_of(encoding, "{name}={value},{written}={value}") == "malformed"
}

test "a parameter that needn't match for an encoding may stand anywhere" {
  (encoding, _, _) = each(defining)
  for name in defining.map(each => each.1) + ["level-id", "level-asymmetry-allowed"] {
    if not defining.any(each => each.0 == encoding and each.1 == name) {
      expect fate_of(encoding, "x=1,{name}=2") == encoding
    }
  }
}
