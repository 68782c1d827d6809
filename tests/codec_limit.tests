// The limit on a section's codecs. models/codec_limit.tests tries it on drawn calls.

import /src/capabilities { Capabilities, Format }
import ./helpers/calls { after, first, video }
import ./helpers/servers { demo_server }
import ./helpers/summaries { changes, formats, ports }

const dynamic_audio = "a=rtpmap:111 opus/48000/2|a=rtpmap:101 telephone-event/8000"
const phone = "m=audio 4000 RTP/AVP 8 0 111 101|{dynamic_audio}"

fn audio_of(numbers: Str) -> Text { "m=audio 4000 RTP/AVP {numbers}|{dynamic_audio}" }

fn vp8(number: Int) -> Text { "a=rtpmap:{number} VP8/90000" }

fn h264(number: Int) -> Text {
  "a=rtpmap:{number} H264/90000|a=fmtp:{number} packetization-mode=1;profile-level-id=42e01f"
}

fn rtx(number: Int, original: Int, clock_rate: Int = 90000) -> Text {
  "a=rtpmap:{number} rtx/{clock_rate}|a=fmtp:{number} apt={original}"
}

fn limited(audio_limit: u32, video_limit: u32) -> Capabilities {
  var given = demo_server()
  given.audio.max_codecs = audio_limit
  given.video.max_codecs = video_limit
  given
}

test "a section keeps its first codecs, up to the limit" {
  one = first(phone, limited(1, 0))
  expect formats(one) == "0 101, 8 unsupported, 111 over_limit" and not one.text.contains("111")

  roomy = first(phone, limited(each(2, 100, 0), 0))
  expect formats(roomy) == "0 111 101, 8 unsupported" and roomy.text == first(phone).text
}

test "key presses aren't a codec" {
  expect formats(first(audio_of("101 111 0"), limited(1, 0))) == "101 111, 0 over_limit"
  expect first(audio_of("101"), limited(1, 0)).sections[0].outcome == :refused(:no_common_format)
}

test "audio and video have their own limits, and retransmission isn't a codec" {
  both = "{phone}|m=video 4002 RTP/AVP 96 97 98|{vp8(96)}|{rtx(97, 96)}|{h264(98)}"
  one = first(both, limited(0, 1))
  expect formats(one, 0) == "0 111 101, 8 unsupported" and formats(one, 1) == "96 97, 98 over_limit"
  expect formats(first(both, limited(1, 0)), 1) == "96 97 98"
}

test "the limit is for each section, and two numbers with one encoding are two codecs" {
  bundle = each("", "a=group:BUNDLE a b|")
  twins = "m=video 4000 RTP/AVP 102 100|{h264(102)}|{h264(100)}"
  one = first("{bundle}{twins}|a=mid:a|{video}|a=mid:b", limited(0, 1))
  expect formats(one, 0) == "102, 100 over_limit" and formats(one, 1) == "96"
  expect one.sections.all(section => section.outcome is :accepted(_))
}

test "a later offer is judged afresh, with the current limit" {
  one = first(phone, limited(1, 0))
  expect formats(one).starts_with("0 101,") and ports(one) == "5000"

  two = after(one, audio_of("111 0 101"), limited(1, 0))
  expect formats(two) == "111 101, 0 over_limit" and ports(two) == "5000"
  expect changes(two) == "0 formats" and two.origin.version == 2

  three = after(two, audio_of("111 0 101"), limited(0, 0))
  expect formats(three) == "111 0 101"
  expect changes(three) == "0 formats" and three.origin.version == 3
}

const vp8_first = "m=video 4002 RTP/AVP 96 98|{vp8(96)}|{h264(98)}"

test "a codec that's left out for the limit puts no hold on its number" {
  one = first(vp8_first, limited(0, 1))
  expect formats(one) == "96, 98 over_limit"

  two = after(one, "m=video 4002 RTP/AVP 96 98|{h264(96)}|{vp8(98)}", limited(0, 1))
  expect formats(two) == "98, 96 number_reused"
}

test "an earlier answer's hold outlasts one that leaves the codec out for the limit" {
  two = after(first(vp8_first), vp8_first, limited(0, 1))
  expect formats(two) == "96, 98 over_limit"

  three = after(two, "m=video 4002 RTP/AVP 98 96|{vp8(98)}|{vp8(96)}", limited(0, 1))
  expect formats(three) == "96, 98 number_reused"
}

test "a number that's listed twice is one codec" {
  expect formats(first(audio_of("0 0 111"), limited(2, 0))) == "0 111"
}

test "a retransmission format goes with its codec, wherever it's listed" {
  lines = "m=video 4002 RTP/AVP 99 97 96 98|{vp8(96)}|{rtx(97, 96)}|{h264(98)}|{rtx(99, 98)}"
  expect formats(first(lines, limited(0, 1))) == "97 96, 98 over_limit, 99 original_missing"
}

test "a retransmission format that's left out anyway keeps its reason" {
  expect formats(first("{audio_of("111 0 97")}|{rtx(97, 0, 8000)}", limited(1, 0)))
    == "111, 97 unsupported, 0 over_limit"

  lines = "m=video 4002 RTP/AVP 96 98 99|{vp8(96)}|{h264(98)}"
  expect formats(first("{lines}|{rtx(99, 98, 8000)}", limited(0, 1)))
    == "96, 99 wrong_original, 98 over_limit"

  var given = limited(0, 1)
  _ = given.video.formats.pop()  // This was the rtx for H.264.
  expect formats(first("{lines}|{rtx(99, 98)}", given))
    == "96, 99 repair_unsupported, 98 over_limit"
}

// Offers 63 as red and 62 as its rtx, to a server that allows one codec and also has PCMA.
fn with_red(numbers: Str, offered_originals: Str, server_originals: Str) -> Text {
  var given = limited(1, 0)
  given.audio.formats.append([
    Format { payload_type: 8, encoding: "PCMA/8000" },
    Format { payload_type: 50, encoding: "red/8000", parameters: server_originals },
    Format { payload_type: 51, encoding: "rtx/8000", parameters: "apt=50" },
  ])

  red = "a=rtpmap:63 red/8000|a=fmtp:63 {offered_originals}|{rtx(62, 63, 8000)}"
  formats(first("{audio_of(numbers)}|{red}", given))
}

test with_red {
  "62 63 0 8", "0/0", "0/8" => "62 63 0, 8 over_limit"
  "62 63 0 8", "0/8", "0/8" => "0, 8 over_limit, 63 original_missing, 62 original_missing"
  "62 63 0 8", "", ""       => "62 63 0, 8 over_limit"
  "62 63 111 0", "", ""     => "111, 0 over_limit, 63 original_missing, 62 original_missing"
  "63 0 8", "", "0/0"       => "0, 63 repair_unsupported, 8 over_limit"
}

// The server allows one codec of each kind, and also lists this encoding for both.
fn also_listing(encoding: Str, parameters: Str = "") -> Capabilities {
  var given = limited(1, 1)
  given.audio.formats.push(Format { payload_type: 50, encoding, parameters })
  given.video.formats.push(Format { payload_type: 50, encoding, parameters })
  given
}

const other_fec: List<Text> = ["parityfec", "1d-interleaved-parityfec", "raptorfec"]

test "no kind of FEC is a codec" {
  fec = "{each(other_fec)}/90000"
  lines = "m=video 4002 RTP/AVP 100 96|a=rtpmap:100 {fec}"
  expect formats(first("{lines}|{vp8(96)}", also_listing(fec))) == "100 96"
  expect first("{lines}|a=rtpmap:96 VP9/90000", also_listing(fec)).sections[0].outcome
    == :refused(:no_common_format)
}

test "tones aren't a codec" {
  (given, tone) = (also_listing("tone/8000"), "a=rtpmap:100 tone/8000")
  expect formats(first("{audio_of("100 0")}|{tone}", given)) == "100 0"
  expect first("{audio_of("100")}|{tone}", given).sections[0].outcome == :refused(:no_common_format)
}

test "tones and those kinds of FEC need the same parameters on both sides" {
  encoding = "{each(other_fec + ["tone"])}/8000"
  lines = "{audio_of("0 100")}|a=rtpmap:100 {encoding}|a=fmtp:100 x=1"
  expect formats(first(lines, also_listing(encoding, "x=1"))) == "0 100"
  expect formats(first(lines, also_listing(encoding, "x=2"))) == "0, 100 parameters_differ"
}
