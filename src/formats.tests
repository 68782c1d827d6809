import /tests/helpers/summaries { reasons }

fn local(
  payload_type: PayloadType,
  encoding: Str,
  parameters: Str = "",
  take feedback: List<Text> = [],
) -> LocalFormat {
  LocalFormat {
    codec: Codec.parse(payload_type, encoding, parameters) else panic("bad sample"),
    feedback,
  }
}

// The lines are attributes without their "a=", with a | between them.
fn select_from(formats: Str, lines: Str, local_formats: [LocalFormat]) -> Selection {
  attributes = lines.split('|').map(line => "a={line}\n").join("")
  text = "v=0\nm=video 9 RTP/AVP {formats}\n{attributes}"
  select(sdp.parse(text).sections[0], local_formats, may_be_muxed: false)
}

// Gives the offer's number and the server's, for each agreed format.
fn Selection.pairs(self) -> List<(Int, Int)> {
  @agreed.map(format => (Int(format.payload_type), Int(format.local_payload_type)))
}

test "formats keep the offer's numbers and order, even where the server's are swapped" {
  server = [local(96, "VP9/90000"), local(98, "VP8/90000")]
  selection = select_from("96 98", "rtpmap:98 VP9/90000|rtpmap:96 VP8/90000", server)
  expect selection.pairs() == [(96, 98), (98, 96)]
  expect selection.dropped.is_empty()
}

test "each side's parameters are reported" {
  server = [local(100, "VP9/90000"), local(102, "VP9/90000", "profile-id=2;max-fr=60")]
  selection =
    select_from("98", "rtpmap:98 VP9/90000|fmtp:98 profile-id=2|fmtp:98 max-fr=30", server)
  expect selection.pairs() == [(98, 102)]
  expect selection.agreed[0].parameters == "profile-id=2;max-fr=60"
  expect selection.agreed[0].remote_parameters == "profile-id=2;max-fr=30"
}

test "a static number needs no rtpmap, but an rtpmap overrides it" {
  server = [local(0, "PCMU/8000"), local(110, "PCMA/8000")]
  expect select_from("8 0", "", server).pairs() == [(8, 110), (0, 0)]
  expect select_from("0", "rtpmap:0 PCMA/8000", server).pairs() == [(0, 110)]
}

test "a number that's listed twice is answered once" {
  selection = select_from("0 8 0 8", "", [local(0, "PCMU/8000")])
  expect selection.pairs() == [(0, 0)] and reasons(selection.dropped) == "8 unsupported"
}

fn drops(formats: Str, lines: Str) -> Text {
  reasons(select_from(formats, lines, [local(100, "VP9/90000")]).dropped)
}

test drops {
  "96", "rtpmap:96 VP9/90000|rtpmap:96 vp9/90000"               => ""
  "96", "rtpmap:96 VP9/90000|rtpmap:96 VP8/90000"               => "96 malformed"
  "96", "rtpmap:96 VP9"                                         => "96 malformed"
  "96", "rtpmap:96 VP9/90000|fmtp:96 profile-id=0;profile-id=2" => "96 malformed"
  "x 128 096", "rtpmap:096 VP9/90000"                           => "x malformed, 128 malformed, 096 malformed"
  "96", "rtpmap:97 VP9/90000"                                   => "96 undescribed"
  "96", "rtpmap:96 VP8/90000"                                   => "96 unsupported"
  "96", "rtpmap:96 VP9/90000|fmtp:96 profile-id=2"              => "96 parameters_differ"
}

test "feedback is what both sides have, for that format or for all" {
  server = [local(100, "VP8/90000", "", ["nack", "nack pli", "ccm fir", "transport-cc"])]
  lines = "rtpmap:96 VP8/90000|rtcp-fb:96 NACK  pli|rtcp-fb:* ccm fir|rtcp-fb:97 nack|rtcp-fb:96 goog-remb"
  expect select_from("96", lines, server).agreed[0].feedback == ["nack pli", "ccm fir"]
}

test "one format's feedback isn't another's" {
  server = [local(100, "VP8/90000", "", ["nack", "ccm fir"])]
  lines = "rtpmap:96 VP8/90000|rtpmap:97 VP8/90000|rtcp-fb:96 nack|rtcp-fb:97 ccm fir"
  expect select_from("96 97", lines, server).agreed.map(format => format.feedback.join(","))
    == ["nack", "ccm fir"]
}

// This server repairs VP8 and red, but not VP9.
fn repairing_server() -> List<LocalFormat> {
  [
    local(100, "VP8/90000"),
    local(101, "rtx/90000", "apt=100;rtx-time=500"),
    local(102, "VP9/90000"),
    local(103, "red/90000"),
    local(104, "rtx/90000", "apt=103"),
  ]
}

test "a retransmission format names its original by the offer's number, wherever it's listed" {
  selection = select_from(
    "97 96",
    "rtpmap:96 VP8/90000|rtpmap:97 RTX/90000|fmtp:97 apt=96",
    repairing_server(),
  )
  expect selection.pairs() == [(97, 101), (96, 100)]
  expect selection.agreed[0].parameters == "rtx-time=500;apt=96"
  expect selection.agreed[0].originals == [96]
}

test "the server's number for an original means nothing in the offer" {
  lines = "rtpmap:96 VP8/90000|rtpmap:100 AV1/90000|rtpmap:101 rtx/90000|fmtp:101 apt=100"
  selection = select_from("96 100 101", lines, repairing_server())
  expect reasons(selection.dropped) == "100 unsupported, 101 original_missing"
}

// Offers 97 as a retransmission format, beside 96.
fn repair_drops(original: Str, repair: Str, parameters: Str) -> Text {
  lines = "rtpmap:96 {original}|rtpmap:97 {repair}|fmtp:97 {parameters}|rtpmap:98 VP8/90000"
  reasons(select_from("97 96", lines, repairing_server()).dropped)
}

test repair_drops {
  "VP8/90000", "rtx/90000", "apt=96"       => ""
  "red/90000", "rtx/90000", "apt=96"       => "96 original_missing, 97 original_missing"
  "AV1/90000", "rtx/90000", "apt=96"       => "96 unsupported, 97 original_missing"
  "VP9/90000", "rtx/90000", "apt=96"       => "97 repair_unsupported"
  "VP8/90000", "rtx/90000", "apt=97"       => "97 original_missing"
  "VP8/90000", "rtx/90000", "apt=98"       => "97 original_missing"
  "VP8/90000", "rtx/48000", "apt=96"       => "97 wrong_original"
  "VP8/90000", "rtx/90000", "rtx-time=200" => "97 malformed"
  "VP8/90000", "rtx/90000", "apt=352"      => "97 malformed"
}

test "a retransmission format may repair a redundancy format" {
  lines = "rtpmap:96 red/90000|rtpmap:97 rtx/90000|fmtp:97 apt=96|rtpmap:98 VP8/90000"
  expect select_from("97 96 98", lines, repairing_server()).pairs()
    == [(97, 104), (96, 103), (98, 100)]
}

test "a retransmission format can't repair another" {
  lines =
    "rtpmap:96 VP8/90000|rtpmap:97 rtx/90000|fmtp:97 apt=96|rtpmap:98 rtx/90000|fmtp:98 apt=97"
  expect reasons(select_from("96 97 98", lines, repairing_server()).dropped) == "98 wrong_original"
}

test "a redundancy format needs all of its originals, and takes its own repair with it" {
  server = [
    local(109, "opus/48000/2"),
    local(110, "red/48000/2", "109/109"),
    local(112, "rtx/48000", "apt=110"),
  ]

  lines = "rtpmap:111 opus/48000/2|rtpmap:63 red/48000/2|rtpmap:62 rtx/48000|fmtp:62 apt=63"
  kept = select_from("62 63 111", "{lines}|fmtp:63 111/111", server)
  expect kept.pairs() == [(62, 112), (63, 110), (111, 109)]
  expect kept.agreed[1].parameters == "111/111"

  lost = select_from("62 63 111 0", "{lines}|fmtp:63 111/0", server)
  expect reasons(lost.dropped) == "0 unsupported, 63 original_missing, 62 original_missing"
}

// Offers red for both PCMU and PCMA, to a server that has the two as 100 and 101.
fn redundancy_drops(server_originals: Str) -> Text {
  server = [
    local(100, "PCMU/8000"),
    local(101, "PCMA/8000"),
    local(102, "red/8000", server_originals),
  ]
  reasons(select_from("63 0 8", "rtpmap:63 red/8000|fmtp:63 0/8", server).dropped)
}

test redundancy_drops {
  "100/101" => ""
  "101/100" => ""
  "100/100" => "63 repair_unsupported"
  "101"     => "63 repair_unsupported"
  ""        => "63 repair_unsupported"
}

test "a redundancy format that names no originals still needs some that the server listed" {
  server = [
    local(100, "PCMU/8000"),
    local(101, "PCMA/8000"),
    local(102, "red/8000", "101/101"),
    local(109, "opus/48000/2"),
    local(110, "red/48000/2", "109/109"),
  ]

  expect reasons(select_from("63 0", "rtpmap:63 red/8000", server).dropped)
    == "63 repair_unsupported"
  expect reasons(select_from("63 0", "rtpmap:63 red/48000/2", server).dropped)
    == "63 original_missing"
  expect reasons(select_from("63 8", "rtpmap:63 red/8000", server).dropped) == ""
}

test "a format is paired with the first of the server's that fits" {
  server = [
    local(100, "VP9/90000", "profile-id=2"),
    local(102, "VP9/90000"),
    local(101, "VP9/90000"),
  ]
  expect select_from("96", "rtpmap:96 VP9/90000", server).pairs() == [(96, 102)]
}

test "a redundancy format can't repeat another" {
  server = [local(0, "PCMU/8000"), local(100, "red/8000", "0/0")]
  lines = "rtpmap:96 red/8000|fmtp:96 0/0|rtpmap:97 red/8000|fmtp:97 96/96"
  expect reasons(select_from("0 96 97", lines, server).dropped) == "97 wrong_original"
}
