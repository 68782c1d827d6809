const two_sections = """
  v=0
  o=ann 1 1 IN IP4 192.0.2.1
  s=-
  c=IN IP4 192.0.2.1
  t=0 0
  a=RecvOnly
  m=audio 49170 RTP/AVP 0 8
  a=mid:voice
  m=video 51372/2 RTP/AVP 96
  c=IN IP6 2001:db8::1
  a=rtpmap:96 VP8/90000
  """

test "each line belongs to the session or to the section above it" {
  offer = parse(two_sections)
  expect offer.timing == ["t=0 0"]
  expect offer.attributes == [Attribute { name: "recvonly" }]
  expect offer.sections.map(section => section.kind) == ["audio", "video"]

  audio = offer.sections[0]
  expect audio.port == 49170 and audio.protocol == "RTP/AVP" and audio.formats == ["0", "8"]
  expect audio.mid == "voice" and not audio.has_port_range

  video = offer.sections[1]
  expect video.mid is none and video.has_port_range
  expect video.attributes == [Attribute { name: "rtpmap", value: "96 VP8/90000" }]
}

test "a section without an address has the session's" {
  offer = parse(two_sections)
  expect offer.sections[0].address?.host == "192.0.2.1"
  expect offer.sections[1].address?.host == "2001:db8::1"
}

test "line endings, blank lines and padding make no difference" {
  loose = two_sections.replace("\n", each("\r\n", " \r\n", "\n\n", "\r\r\n", "\n  "))
  expect parse(loose) == parse(two_sections)
}

fn is_unicast(value: Str) -> Bool? { parse_address(value)?.is_unicast }

test is_unicast {
  "IN IP4 223.255.255.255" => some(true)
  "IN IP4 224.0.0.1"       => some(false)
  "IN IP4 239.1.2.3"       => some(false)
  "IN IP4 233.252.0.1/127" => some(false)
  "IN IP4 192.0.2.1/127/2" => some(false)
  "IN IP4 ffmpeg.example"  => some(true)
  "IN IP6 FF15::101"       => some(false)
  "IN IP6 ff::1"           => some(true)
  "ATM NSAP 47.0091"       => some(false)
  "IN IP4"                 => none
}

fn flaw_of(lines: Str) -> Flaw? {
  _ = parse("v=0\n{lines}") catch bad { return bad.flaw }
  none
}

test flaw_of {
  ""                                       => none
  "x=an unknown line"                      => none
  "v=0"                                    => some(:second_version)
  "hello"                                  => some(:not_a_line)
  "M=audio 9 RTP/AVP 0"                    => some(:not_a_line)
  "mm=audio 9 RTP/AVP 0"                   => some(:not_a_line)
  "s=-\rm=audio 9 RTP/AVP 0"               => some(:line_break)
  "m=audio 9 RTP/AVP"                      => some(:bad_media)
  "m=audio 65535 RTP/AVP 0"                => none
  "m=audio 65536 RTP/AVP 0"                => some(:bad_media)
  "m=audio -1 RTP/AVP 0"                   => some(:bad_media)
  "m=audio 9/x RTP/AVP 0"                  => some(:bad_media)
  "m=audio 9 RTP//AVP 0"                   => some(:bad_media)
  "c=IN IP4"                               => some(:bad_address)
  "b=AS:fast"                              => some(:bad_bandwidth)
  "b=AS:9223372036854776"                  => some(:bad_bandwidth)
  "b=X-YZ:fast"                            => none
  "r=7d 1h 0"                              => some(:bad_timing)
  "t=now"                                  => some(:bad_timing)
  "m=a 9 b c\na=mid:x y"                   => some(:bad_mid)
  "m=a 9 b c\na=mid:x\na=mid:x"            => none
  "m=a 9 b c\na=mid:x\na=mid:y"            => some(:bad_mid)
  "m=a 9 b c\na=mid:x\nm=a 9 b c\na=mid:x" => some(:bad_mid)
}

test "a flaw is reported with its line" {
  expect parse("") fails BadOffer { line_number: 1, flaw: :no_version }
  expect parse("\nv=1") fails BadOffer { line_number: 2, flaw: :no_version }
  expect parse("v=0\n\ns=-\nm=audio") fails BadOffer { line_number: 4, flaw: :bad_media }
}

test "a zero byte is refused wherever it is in a line" {
  line = each("s=-", "a=tool:x", "c=IN IP4 192.0.2.1", "m=audio 9 RTP/AVP 0")
  for at in 0..=line.size {
    expect flaw_of("{line[..at]}\u{0}{line[at..]}") == :line_break
  }
}

test "every timing line is kept" {
  timing = ["t=1 2", "r=7d 1h 0", "t=3 4", "z=5 -1h"]
  expect parse("v=0\n{timing.join("\n")}").timing == timing
}

// A whole number is an n, one with a unit is a u, either of them negated is a -, and all else is a
// ?.
table shape_of(word: Str) -> Str {
  "0" or "007" or "99999999999999999999" => "n"
  "7d" or "1h" or "30m" or "0s"          => "u"
  "-1" or "-1h"                          => "-"
  else                                   => "?"
}

fn check_timing(words: [Str]) {
  shape = words.map(word => shape_of(word)).join("")
  is_zone = shape.bytes.chunks(2).all(pair => pair is ['n', 'n' | 'u' | '-'])
  for (letter, is_sound) in [
    ("t", shape == "nn"),
    ("r", shape.size >= 3 and not shape.has('-') and not shape.has('?')),
    ("z", shape != "" and is_zone),
  ] {
    for gap in [" ", "  "] {
      expect flaw_of("t=0 0\n{letter}={words.join(gap)}")
        == if is_sound { none } else { some(Flaw.bad_timing) }
    }
  }
}

test "a timing line is read just if it has the right number of words, each of the right kind" {
  good = "0 007 99999999999999999999 7d 1h 30m 0s -1 -1h"
  bad = "- h -h --1 1- 1-1 h1 1h1 1hh 1H 1w +1 1.5"
  word = each("{good} {bad}".words().map(word => "{word}"))
  for size in 0..=6 {
    check_timing(List.filled(size, word[..]))
    for at in 0..size {
      check_timing(List.filled_by(size, i => if i == at { word[..] } else { "0" }))
    }
  }
}
