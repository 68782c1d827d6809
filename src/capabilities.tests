fn sound() -> Capabilities {
  Capabilities {
    protocols: ["RTP/AVP", "UDP/TLS/RTP/SAVPF"],
    video: Media {
      direction: :sendrecv,
      formats: [
        Format { payload_type: 101, encoding: "rtx/90000", parameters: "apt=100" },
        Format { payload_type: 100, encoding: "VP8/90000", feedback: ["nack pli"] },
      ],
    },
    transports: [Transport { address: "2001:db8::1", port: 5000 }],
  }
}

fn complaint(given: Capabilities) -> Text {
  _ = check(given) catch bad { return bad.message }
  ""
}

test "a kind with no formats isn't handled" {
  given = sound()
  server = check(given)
  expect server.media("video")?.direction == :sendrecv
  expect server.media("audio") is none and server.media("application") is none
}

fn with_format(payload_type: u8, encoding: Str, parameters: Str) -> Text {
  var given = sound()
  given.video.formats.push(Format { payload_type, encoding, parameters })
  complaint(given)
}

test with_format {
  127, "VP9/90000", ""                     => ""
  128, "VP9/90000", ""                     => "format 128 can't be read"
  100, "VP9/90000", ""                     => "format 100 is listed twice"
  96, "VP9", ""                            => "format 96 can't be read"
  96, "VP9/90000", "x=1\r\na=sendrecv"     => "format 96 can't be read"
  96, "H264/90000", "profile-level-id=42e" => "format 96 can't be read"
  96, "VP9/90000", "x=1,profile-id=2"      => "format 96 can't be read"
  96, "rtx/90000", ""                      => "format 96 can't be read"
  96, "rtx/90000", "apt=99"                => "format 96 can't repair format 99"
  96, "rtx/90000", "apt=101"               => "format 96 can't repair format 101"
  96, "rtx/48000", "apt=100"               => "format 96 can't repair format 100"
}

test "feedback has to be one line" {
  var given = sound()
  given.video.formats[1].feedback.push(each(" ", "nack\na=sendrecv", "nack\u{0}"))
  expect complaint(given) == "format 100 can't be read"
}

test "the server's own lines can't add a section or change what's agreed" {
  (name, value, message) = each(
    ("ice-lite", "", ""),
    ("group", "LS 0 1", ""),
    ("group", "BUNDLE 0 1", "a=group is for the library to write"),
    ("SendRecv", "", "a=SendRecv is for the library to write"),
    ("rtpmap:9", "x", "a=rtpmap:9 needs a name of one word and a value of one line"),
    ("tool", "x\nm=audio", "a=tool needs a name of one word and a value of one line"),
    ("tool", "x\u{0}", "a=tool needs a name of one word and a value of one line"),
  )

  var given = sound()
  edit attributes = if each(true, false) {
    given.session_attributes
  } else {
    given.transports[0].attributes
  }

  attributes.push(Attribute { name, value })
  expect complaint(given) == message
}

fn with_transport(address: Str, port: u16) -> Text {
  complaint(Capabilities { ..sound(), transports: [Transport { address, port }] })
}

test with_transport {
  "media.example", 9  => ""
  "", 9               => "\"\" isn't an address"
  "a b", 9            => "\"a b\" isn't an address"
  "192.0.2.1:5000", 9 => "\"192.0.2.1:5000\" isn't an address"
  "192.0.2.1", 0      => "port 0 would mark a section as refused"
}

expect complaint(Capabilities { ..sound(), protocols: ["UDP/DTLS/SCTP"] })
  == "UDP/DTLS/SCTP isn't an RTP protocol"

test "no line that the library settles can be given, in any of the three places" {
  names = "sendrecv sendonly recvonly inactive mid rtpmap fmtp rtcp-fb rtcp-mux bundle-only setup extmap group"
  for name in names.words() {
    attribute = Attribute { name, value: " bundle 0" }
    in_session = Capabilities { ..sound(), session_attributes: [attribute] }
    in_section = Capabilities {
      ..sound(),
      section_attributes: [SectionAttribute { section: 0, attribute }],
    }

    var in_transport = sound()
    in_transport.transports[0].attributes.push(attribute)
    for given in [in_session, in_section, in_transport] {
      expect complaint(given) == "a={name} is for the library to write"
    }
  }
}
