fn local(
  payload_type: PayloadType,
  encoding: Str,
  parameters: Str = "",
  take feedback: List<Text> = [],
) -> LocalFormat {
  LocalFormat {
    codec: Codec.parse(payload_type, encoding, parameters) else panic("bad sample"),
    feedback,
  }
}

// The lines are attributes without their "a=", with a | between them.
fn select_from(formats: Str, lines: Str, local_formats: [LocalFormat]) -> Selection {
  attributes = lines.split('|').map(line => "a={line}\n").join("")
  text = "v=0\nm=video 9 RTP/AVP {formats}\n{attributes}"
  select(sdp.parse(text).sections[0], local_formats)
}

fn Selection.numbers(self) -> List<(Int, Int)> {
  @agreed.map(format => (Int(format.payload_type), Int(format.local_payload_type)))
}

fn Selection.reasons(self) -> Text {
  @dropped.map(dropped => "{dropped.format} {dropped.reason.name}").join(", ")
}

test "formats keep the offer's numbers and order, even where the server's are swapped" {
  server = [local(96, "VP9/90000"), local(98, "VP8/90000")]
  selection = select_from("96 98", "rtpmap:98 VP9/90000|rtpmap:96 VP8/90000", server)
  expect selection.numbers() == [(96, 98), (98, 96)]
  expect selection.dropped.is_empty()
}

test "each side's parameters are reported" {
  server = [local(100, "VP9/90000"), local(102, "VP9/90000", "profile-id=2;max-fr=60")]
  selection =
    select_from("98", "rtpmap:98 VP9/90000|fmtp:98 profile-id=2|fmtp:98 max-fr=30", server)
  expect selection.numbers() == [(98, 102)]
  expect selection.agreed[0].parameters == "profile-id=2;max-fr=60"
  expect selection.agreed[0].remote_parameters == "profile-id=2;max-fr=30"
}

test "a static number needs no rtpmap, but an rtpmap overrides it" {
  server = [local(0, "PCMU/8000"), local(110, "PCMA/8000")]
  expect select_from("8 0", "", server).numbers() == [(8, 110), (0, 0)]
  expect select_from("0", "rtpmap:0 PCMA/8000", server).numbers() == [(0, 110)]
}

test "a number that's listed twice is answered once" {
  selection = select_from("0 8 0 8", "", [local(0, "PCMU/8000")])
  expect selection.numbers() == [(0, 0)] and selection.reasons() == "8 unsupported"
}

fn drops(formats: Str, lines: Str) -> Text {
  select_from(formats, lines, [local(100, "VP9/90000")]).reasons()
}

test drops {
  "96", "rtpmap:96 VP9/90000|rtpmap:96 vp9/90000"               => ""
  "96", "rtpmap:96 VP9/90000|rtpmap:96 VP8/90000"               => "96 malformed"
  "96", "rtpmap:96 VP9"                                         => "96 malformed"
  "96", "rtpmap:96 VP9/90000|fmtp:96 profile-id=0;profile-id=2" => "96 malformed"
  "x 128 096", "rtpmap:096 VP9/90000"                           => "x malformed, 128 malformed, 096 malformed"
  "96", "rtpmap:97 VP9/90000"                                   => "96 undescribed"
  "96", "rtpmap:96 VP8/90000"                                   => "96 unsupported"
  "96", "rtpmap:96 VP9/90000|fmtp:96 profile-id=2"              => "96 parameters_differ"
}

test "feedback is what both sides have, for that format or for all" {
  server = [local(100, "VP8/90000", "", ["nack", "nack pli", "ccm fir", "transport-cc"])]
  lines = "rtpmap:96 VP8/90000|rtcp-fb:96 NACK  pli|rtcp-fb:* ccm fir|rtcp-fb:97 nack|rtcp-fb:96 goog-remb"
  expect select_from("96", lines, server).agreed[0].feedback == ["nack pli", "ccm fir"]
}
