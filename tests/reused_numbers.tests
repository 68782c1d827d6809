// A number keeps its encoding for as long as its stream runs on.

import ./helpers/calls { after, first, video }
import ./helpers/servers { demo_server }
import ./helpers/summaries { formats, lines_with, overview, stream }

const h264 = "a=rtpmap:96 H264/90000|a=fmtp:96 packetization-mode=1;profile-level-id=42e01f"
const rtx = "a=rtpmap:97 rtx/90000|a=fmtp:97 apt=96"
const renumbered = "m=video 4002 RTP/AVP 98|a=rtpmap:98 VP8/90000"
const reused = "m=video 4002 RTP/AVP 96 97 98|{h264}|{rtx}|a=rtpmap:98 VP8/90000"
const without_96 = "98, 96 number_reused, 97 original_missing"

test "a number that was ever agreed can't have another encoding, until its stream ends" {
  one = first("m=video 4002 RTP/AVP 96 97|a=rtpmap:96 VP8/90000|{rtx}")
  two = after(one, renumbered)
  expect formats(two) == "98" and overview(two) == "v2 on 5000: 0 formats"

  three = after(two, reused)
  expect formats(three) == without_96 and overview(three) == "v2 on 5000"
  expect three.text == two.text
  expect formats(after(three, reused)) == without_96

  four = after(three, "{reused}|a=mid:x")
  expect formats(four) == "96 97 98" and overview(four) == "v3 on 5000: 0 ended, 0 new, closed 0"
  expect lines_with("m=", four) == ["m=video 5000 RTP/AVP 96 97 98"]
}

test "a stream that was turned off leaves its numbers free" {
  off = after(first(video), "m=video 0 RTP/AVP 96")
  expect formats(after(off, reused)) == "96 97 98"
}

test "a kind's case doesn't make a new stream, and another kind does" {
  expect formats(after(first(video), reused.replace("video", "VIDEO"))) == without_96
  expect formats(after(first(video), "m=audio 4000 RTP/AVP 96|a=rtpmap:96 opus/48000/2")) == "96"
}

test "a number may come back with its encoding, and is only remembered once" {
  two = after(first(video), renumbered)
  expect stream(after(two, renumbered), 0).retired_numbers.map(each => each.payload_type) == [96]

  three = after(two, video.replace("VP8", "vp8"))
  expect formats(three) == "96"
  expect stream(three, 0).retired_numbers.map(each => each.payload_type) == [98]
}

test "a number that was only offered is free" {
  one = first("m=video 4002 RTP/AVP 96 98|a=rtpmap:96 AV1/90000|a=rtpmap:98 VP8/90000")
  expect formats(after(one, reused)) == "96 97 98"
}

test "parameters may change" {
  one = first(reused)
  expect stream(after(one, reused.replace("apt=96", "apt=98")), 0).formats[1].originals == [98]
  expect formats(after(one, reused.replace("42e01f", "42e00d"))) == "96 97 98"
}

test "a format that wouldn't be agreed anyway keeps its own reason" {
  one = first(video)
  expect formats(after(one, reused.replace("H264", "AV1"))).starts_with("98, 96 unsupported,")
  expect formats(after(one, reused.replace("mode=1", "mode=0")))
    .starts_with("98, 96 parameters_differ,")
}

test "the clock rate and the channels count too, and so does a static number" {
  var given = demo_server()
  given.audio.formats[0].encoding = each("PCMU/16000", "PCMU/8000/2")
  one = first("m=audio 4000 RTP/AVP 0", given)
  two = after(one, "m=audio 4000 RTP/AVP 0|a=rtpmap:0 {given.audio.formats[0].encoding}", given)
  expect formats(two) == "0 number_reused"
    and two.sections[0].outcome == :refused(:no_common_format)
}
