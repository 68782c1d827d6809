import /src/capabilities { SectionAttribute }
import /src/sdp { Attribute }
import ./tests/helpers/calls { first, offer, problem_with }
import ./tests/helpers/servers { demo_server, plain_server }
import ./tests/helpers/summaries { lines_with }

const phone_offer = """
  v=0
  o=alice 2890844526 2890844526 IN IP4 192.0.2.1
  s=
  c=IN IP4 192.0.2.1
  t=3034423619 3042462419
  r=7d 1h 0 25h
  a=sendonly
  m=audio 49170 RTP/AVP 8 0 111 101
  a=rtpmap:111 OPUS/48000/2
  a=rtpmap:101 telephone-event/8000
  a=fmtp:101 0-16
  m=video 51372 RTP/AVP 31 32
  a=mid:old
  m=video 53000 RTP/AVP 96 97 98 99
  c=IN IP6 2001:db8::7
  a=recvonly
  a=rtpmap:96 VP9/90000
  a=rtpmap:97 rtx/90000
  a=fmtp:97 apt=96
  a=rtpmap:98 VP8/90000
  a=rtcp-fb:98 nack
  a=rtpmap:99 rtx/90000
  a=fmtp:99 apt=98
  """

const phone_answer = """
  v=0
  o=- 7 1 IN IP4 0.0.0.0
  s=-
  t=3034423619 3042462419
  r=7d 1h 0 25h
  m=audio 5000 RTP/AVP 0 111 101
  c=IN IP4 198.51.100.1
  a=recvonly
  a=rtpmap:0 PCMU/8000
  a=rtpmap:111 OPUS/48000/2
  a=fmtp:111 useinbandfec=1
  a=rtpmap:101 telephone-event/8000
  a=fmtp:101 0-15
  m=video 0 RTP/AVP 31 32
  c=IN IP4 0.0.0.0
  a=mid:old
  m=video 5004 RTP/AVP 98 99
  c=IN IP6 2001:db8::1
  a=sendonly
  a=rtpmap:98 VP8/90000
  a=rtcp-fb:98 nack
  a=rtpmap:99 rtx/90000
  a=fmtp:99 apt=98
  """

fn on_the_wire(text: Str) -> Text { "{text}\n".replace("\n", "\r\n") }

test "a phone's offer is answered" {
  answer = negotiate(on_the_wire(phone_offer), plain_server())
  expect answer.text == on_the_wire(phone_answer)
  expect answer.sections[1].outcome == :refused(:no_common_format)
  expect answer.sections[2].dropped.map(dropped => explain_drop(dropped.reason))
    == ["the server doesn't have this encoding", "the format that it repairs isn't in the answer"]
}

test "an offer with no sections gets an answer with none" {
  expect negotiate("v=0", plain_server()).text
    == "v=0\r\no=- 7 1 IN IP4 0.0.0.0\r\ns=-\r\nt=0 0\r\n"
}

test "the server's own lines are copied in" {
  var given = plain_server()
  given.session_attributes.push(Attribute { name: "ice-lite" })
  given.transports[0].attributes.push(Attribute { name: "ice-ufrag", value: "8hhY" })
  text = first("m=audio 9 RTP/AVP 0", given).text
  expect text.contains("t=0 0\r\na=ice-lite\r\nm=audio")
    and text.contains("\r\na=ice-ufrag:8hhY\r\n")
}

test "a session's name needn't be UTF-8" {
  bytes = concat(["v=0\r\ns=caf", [u8(0xe9)], "\r\nc=IN IP4 192.0.2.1\r\nm=audio 9 RTP/AVP 0"])
  expect negotiate(bytes, plain_server()).sections[0].outcome is :accepted(_)
}

test "a problem says whose mistake it was" {
  expect problem_with("hello", plain_server())
    == "line 1 of the offer: an offer has to begin with v=0"
  expect problem_with("v=0", Capabilities { ..plain_server(), protocols: ["udp"] })
    == "the server's capabilities: udp isn't an RTP protocol"
}

test "a session's id can't be too large for the other side" {
  expect problem_with("v=0", Capabilities { ..plain_server(), session_id: 0xffff_ffff_ffff_ffff })
    == "the server's capabilities: a session's id and version have to be less than 2^63"
}

// There's an answer just when the other side could read its numbers back as signed ones.
fn check_origin(session_id: u64, session_version: u64) {
  given = Capabilities { ..plain_server(), session_id, session_version }
  (id, version) = ("{session_id}".to_int(), "{session_version}".to_int())
  answer = negotiate("v=0", given) catch problem {
    expect problem is :bad_capabilities(_) and (id is none or version is none)
    return
  }

  words = answer.text.lines()[1].words().list()
  expect id is not none and version is not none
  expect words[1].to_int() == id and words[2].to_int() == version
}

test "the other side can read any id and version that's accepted" (id: u64, version: u64) {
  check_origin(id, version)
}

test "ids and versions at the limit" {
  largest: u64 = 0x7fff_ffff_ffff_ffff
  check_origin(each(largest, largest + 1), each(largest, largest + 1))
}

test "a bundle is answered with its accepted sections, on one port" {
  sections =
    ["8|a=mid:a", "0|a=mid:b|a=rtcp-mux", "0|a=mid:c"].map(rest => "m=audio 9 RTP/AVP {rest}")
  text = first("a=group:BUNDLE a b c|{sections.join("|")}", plain_server()).text
  expect text.contains("t=0 0\r\na=group:BUNDLE b c\r\nm=audio 0 ")
  expect text.count("m=audio 5000 ") == 2 and text.count("a=rtcp-mux\r\n") == 2
}

test "the server can add a line to one section" {
  lines = "m=audio 9 RTP/AVP 8|m=audio 9 RTP/AVP 0|m=audio 9 RTP/AVP 0"
  var given = plain_server()
  for section in [0, 1] {
    given.section_attributes.push(SectionAttribute {
      section,
      attribute: Attribute { name: "ssrc", value: "{section} cname:x" },
    })
  }

  text = first(lines, given).text
  expect text.count("a=ssrc") == 1 and text.contains("a=ssrc:1 cname:x\r\nm=audio 5002")

  given.section_attributes[0].attribute.name = "sendrecv"
  expect problem_with(offer(lines), given)
    == "the server's capabilities: a=sendrecv is for the library to write"

  given.section_attributes[0] = SectionAttribute {
    section: 3,
    attribute: Attribute { name: "ssrc" },
  }

  expect problem_with(offer(lines), given)
    == "the server's capabilities: the offer has no section 3"
}

test "the session's header extensions apply to the sections that have none" {
  var given = plain_server()
  given.audio.extensions = ["urn:one", "urn:two"]
  audio = "m=audio 9 RTP/AVP 0"
  text = first("a=extmap:1 urn:one|{audio}|{audio}|a=extmap:2/sendonly urn:two", given).text
  expect text.lines().filter(line => line.starts_with("m=") or line.starts_with("a=extmap")) == [
    "m=audio 5000 RTP/AVP 0",
    "a=extmap:1 urn:one",
    "m=audio 5002 RTP/AVP 0",
    "a=extmap:2/recvonly urn:two",
  ]
}

test "the answer names the DTLS role that was settled" {
  given = Capabilities { ..plain_server(), preferred_dtls_role: each(:active, :passive) }
  secure = "a=fingerprint:x|m=audio 9 UDP/TLS/RTP/SAVPF 0"
  expect lines_with("a=setup", first("{secure}|a=setup:active", given)) == ["a=setup:passive"]
  expect lines_with("a=setup", first("{secure}|a=setup:passive", given)) == ["a=setup:active"]
  expect lines_with("a=setup", first("{secure}|a=setup:actpass", given))
    == ["a=setup:{given.preferred_dtls_role.name}"]
  expect lines_with("a=setup", first("m=audio 9 RTP/AVP 0|a=setup:actpass", given)).is_empty()
}

test "a bundle's answer has rtcp-mux only if its carrier asked for it" {
  (one, other) = ("a=group:BUNDLE a b|m=audio 9 RTP/AVP 0|a=mid:a", "m=audio 9 RTP/AVP 0|a=mid:b")
  expect lines_with("a=rtcp-mux", first("{one}|{other}", plain_server())).is_empty()
  expect lines_with("a=rtcp-mux", first("{one}|{other}|a=rtcp-mux", plain_server())).is_empty()
  expect lines_with("a=rtcp-mux", first("{one}|a=rtcp-mux|{other}", plain_server())).size == 2
}

test "a section that needs rtcp-mux is never accepted without it" {
  needy = "m=audio 2 RTP/AVP 0|a=mid:b|a=rtcp-mux-only"
  expect lines_with("a=rtcp-mux", first(needy, plain_server())).size == 1

  // The bundle's carrier doesn't ask for rtcp-mux, so the other section has to go its own way.
  bundle = "a=group:BUNDLE a b|m=audio 1 RTP/AVP 0|a=mid:a|{needy}|a=rtcp-mux"
  expect lines_with("a=group", first(bundle, plain_server())) == ["a=group:BUNDLE a"]
  expect lines_with("m=", first(bundle, plain_server()))
    == ["m=audio 5000 RTP/AVP 0", "m=audio 5002 RTP/AVP 0"]
  expect lines_with("a=rtcp-mux", first(bundle, plain_server())).size == 1
}

const browser_offer: [u8] = embed "tests/browser_offer.sdp"
const browser_answer: [u8] = embed "tests/browser_answer.sdp"

// cpp/demo_tests.py expects the same text of the demo itself.
test "the tests' copy of the demo's server answers a browser as the demo does" {
  expect negotiate(browser_offer, demo_server()).text == browser_answer.utf8_lossy()
}
