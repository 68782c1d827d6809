import /offer_answer
import /src/capabilities { Capabilities, Role }
import /src/extensions { Extension }
import /src/formats { DroppedFormat }
import /src/negotiation { Stream }
import /src/sdp { Attribute }
import ./helpers/calls { audio, first, plain_outcomes }
import ./helpers/servers { plain_server }
import ./helpers/summaries { outcomes }

test plain_outcomes {
  ""                         => ""
  "m=AUDIO 4000 rtp/avp 0"   => "sendrecv"
  "m=audio 0 RTP/AVP 0"      => "disabled"
  "m=application 9 UDP/DTLS/SCTP webrtc-datachannel" => "unsupported_kind"
  "m=audio 4000 RTP/SAVP 0"  => "unsupported_protocol"
  "m=audio 4000/1 RTP/AVP 0" => "sendrecv"
  "m=audio 4000/2 RTP/AVP 0" => "unsupported_address"
  "m=audio 4000 RTP/AVP 0|c=IN IP4 233.252.0.1/127" => "unsupported_address"
  "m=audio 4000 RTP/AVP 8"   => "no_common_format"
  "m=video 4000 RTP/AVP 0"   => "no_common_format"
}

test "a section needs an address" {
  expect outcomes(offer_answer.negotiate("v=0\n{audio}", plain_server())) == "no_address"
}

test "key presses alone don't make a stream" {
  answer = first("m=audio 4000 RTP/AVP 8 101|a=rtpmap:101 telephone-event/8000", plain_server())
  expect outcomes(answer) == "no_common_format"
  expect answer.sections[0].dropped == [DroppedFormat { format: "8", reason: :unsupported }]
}

test "the session's direction applies to the sections that have none" {
  expect plain_outcomes("a=sendonly|{audio}|{audio}|a=sendrecv") == "recvonly sendrecv"
  expect plain_outcomes("a=inactive|{audio}|a=recvonly|{audio}") == "sendonly inactive"
  expect plain_outcomes("{audio}|a=sendonly|{audio}") == "recvonly sendrecv"
}

test "the server does no more than it said" {
  var recorder = plain_server()
  recorder.audio.direction = :recvonly
  expect outcomes(first("{audio}|{audio}|a=recvonly", recorder)) == "recvonly inactive"
}

test "only accepted sections use up transports" {
  answer = first(
    "m=audio 2 RTP/AVP 8|{audio}|m=audio 6 RTP/AVP 0|c=IN IP4 192.0.2.2|{audio}",
    plain_server(),
  )
  expect outcomes(answer) == "no_common_format sendrecv sendrecv no_transport"
  expect answer.sections[2].outcome is :accepted(Stream { connection: 1, .. })
  expect answer.connections.map(each => "{each.remote_address} {each.remote_port}")
    == ["192.0.2.1 4000", "192.0.2.2 6"]
}

// Sections that bundles can be made of, each named by its mid.
fn section_named(mid: Str) -> Text {
  lines = match mid {
    "a" => "m=audio 1 RTP/AVP 0"
    "b" => "m=audio 2 RTP/AVP 0"
    "c" => "m=audio 3 RTP/AVP 0"
    "alaw" => "m=audio 4 RTP/AVP 8"
    "secure" => "m=audio 5 UDP/TLS/RTP/SAVPF 0|a=fingerprint:x"
    "only" => "m=audio 0 RTP/AVP 0|a=bundle-only"
    else => "m=audio 0 RTP/AVP 0"
  }

  "{lines}|a=mid:{mid}"
}

// Gives each section's remote port and bundle, or else its reason.
fn bundled(groups: Str, mids: Str) -> Text {
  group_lines = groups.split(',').map(group => "a=group:{group}").join("|")
  answer =
    first("{group_lines}|{mids.words().map(mid => section_named(mid)).join("|")}", plain_server())
  answer.sections
    .map(section => match section.outcome {
      :accepted(stream) => {
        path = answer.connections[stream.connection]
        "{path.remote_port}({path.bundled_mids.join(" ")})"
      }
      :refused(reason) => "{reason.name}"
    })
    .join(" ")
}

test bundled {
  "BUNDLE a b c", "a b c"          => "1(a b c) 1(a b c) 1(a b c)"
  "BUNDLE b a", "a b c"            => "2(b a) 2(b a) 3()"
  "BUNDLE a,BUNDLE b a c", "a b c" => "1(a) 2(b c) 2(b c)"
  "BUNDLE gone a a", "a"           => "1(a)"
  "LS a b", "a b"                  => "1() 2()"
  "BUNDLE alaw a b", "alaw a b"    => "no_common_format 1(a b) 1(a b)"
  "BUNDLE a off", "a off"          => "1(a) disabled"
  "BUNDLE a secure", "a secure"    => "1(a) 5()"
  "BUNDLE only a", "only a"        => "1(a only) 1(a only)"
  "BUNDLE alaw only", "alaw only"  => "no_common_format needs_bundle"
  "BUNDLE c only", "a b only c"    => "1() 2() no_transport no_transport"
}

test "a server that can't bundle gives each section its own port" {
  var given = plain_server()
  given.multiplexing = each(:separate, :rtcp)
  sections = ["a", "b", "only"].map(mid => section_named(mid)).join("|")
  answer = first("a=group:BUNDLE a b only|{sections}", given)
  expect outcomes(answer) == "sendrecv sendrecv needs_bundle"
  expect answer.connections.map(path => path.bundled_mids.size) == [0, 0]
}

test "RTCP shares a port only if both sides want that" {
  lines = "{audio}|a=rtcp-mux|a=rtcp-mux-only|{audio}"
  expect first(lines, plain_server()).connections.map(path => path.is_rtcp_muxed) == [true, false]

  unbundled = Capabilities { ..plain_server(), multiplexing: :rtcp }
  expect first(lines, unbundled).connections.map(path => path.is_rtcp_muxed) == [true, false]

  separate = Capabilities { ..plain_server(), multiplexing: :separate }
  expect outcomes(first(lines, separate)) == "needs_rtcp_mux sendrecv"
  expect not first("{audio}|a=rtcp-mux", separate).connections[0].is_rtcp_muxed
}

const secure_audio = "m=audio 9 UDP/TLS/RTP/SAVPF 0"

test "a connection has the session's keys, unless its section has its own" {
  session = "a=fingerprint:one|a=fingerprint:two|a=ice-ufrag:all|a=tool:x"
  answer =
    first("{session}|{secure_audio}|a=ssrc:1|{secure_audio}|a=fingerprint:own", plain_server())
  values = answer.connections.map(path => path.remote_attributes.map(line => line.value).join(" "))
  expect values == ["all one two", "all own"]
  expect answer.sections[0].outcome is :accepted(stream)
    and stream.remote_attributes == [Attribute { name: "ssrc", value: "1" }]
}

fn role(lines: Str, preferred_dtls_role: Role) -> Role? {
  given = Capabilities { ..plain_server(), preferred_dtls_role }
  first("a=fingerprint:x|{lines}", given).connections[0].dtls_role
}

test "the server takes the DTLS role that the offer leaves for it" {
  preferred = each(Role.all)
  expect role("{secure_audio}|a=setup:actpass", preferred) == preferred
  expect role("a=setup:actpass|{secure_audio}|a=setup:active", preferred) == :passive
  expect role("a=setup:passive|{secure_audio}", preferred) == :active
  expect role(secure_audio, preferred) == :passive
  expect role("{audio}|a=setup:actpass", preferred) is none
  expect plain_outcomes(
    "a=fingerprint:x|a=setup:holdconn|{secure_audio}|{secure_audio}|a=setup:active"
  ) == "unsupported_setup sendrecv"
}

test "nothing is sent to an address of zeros, unless both sides use ICE" {
  zeros = each("c=IN IP4 0.0.0.0", "c=IN IP6 ::")
  expect plain_outcomes("{zeros}|{audio}|{audio}|c=IN IP4 192.0.2.7") == "recvonly sendrecv"
  expect plain_outcomes("{audio}|{zeros}|a=recvonly") == "inactive"
  expect plain_outcomes("{audio}|{zeros}|a=ice-ufrag:x") == "recvonly"

  var given = plain_server()
  edit attributes = if each(true, false) {
    given.session_attributes
  } else {
    given.transports[0].attributes
  }

  attributes.push(Attribute { name: "ice-ufrag", value: "y" })
  expect outcomes(first("{audio}|{zeros}", given)) == "recvonly"
  expect outcomes(first("{audio}|{zeros}|a=ice-ufrag:x", given)) == "sendrecv"
  expect outcomes(first("a=ice-ufrag:x|{audio}|{zeros}", given)) == "sendrecv"
}

fn outcome_at(address: Str) -> Text { plain_outcomes("{audio}|c=IN {address}") }

test outcome_at {
  "IP6 hold.invalid"     => "recvonly"
  "IP6 ::ffff:0.0.0.0"   => "recvonly"
  "IP6 [::]"             => "recvonly"
  "IP4 0x0"              => "unsupported_address"
  "IP4 ff02::1"          => "unsupported_address"
  "IP6 ::ffff:224.0.0.1" => "unsupported_address"
  "IP4 3758096385"       => "unsupported_address"
  "IP4 255.255.255.255"  => "unsupported_address"
}

test "a section with two addresses is refused" {
  (one, other) = ("c=IN IP4 {each("0.0.0.0", "233.252.0.1/127")}", "c=IN IP4 192.0.2.7")
  expect plain_outcomes("{audio}|{one}|{other}") == "unsupported_address"
  expect plain_outcomes("{one}|{other}|{audio}|{audio}|{other}") == "unsupported_address sendrecv"
  expect plain_outcomes("{audio}|{other}|{other}") == "sendrecv"

  bundle = "a=group:BUNDLE a only|{section_named("a")}|{section_named("only")}"
  expect plain_outcomes("{bundle}|{one}|{other}") == "sendrecv unsupported_address"
}

test "a bundle is on hold if its carrier is" {
  lines = "a=group:BUNDLE a only|{section_named("a")}|c=IN IP4 0.0.0.0|{section_named("only")}"
  expect plain_outcomes(lines) == "recvonly recvonly"
}

test "a section's own hold counts in a bundle, and leaves the others alone" {
  (zeros, a) = ("c=IN IP4 0.0.0.0", "a=group:BUNDLE a b only|{section_named("a")}")
  other = section_named(each("b", "only"))
  expect plain_outcomes("{a}|{other}|{zeros}") == "sendrecv recvonly"
  expect plain_outcomes("{zeros}|{a}|c=IN IP4 192.0.2.7|{other}") == "sendrecv recvonly"

  // Only the carrier's lines say whether a bundle uses ICE.
  var given = plain_server()
  given.session_attributes.push(Attribute { name: "ice-ufrag", value: "y" })
  expect outcomes(first("{a}|a=ice-ufrag:x|{other}|{zeros}", given)) == "sendrecv sendrecv"
  expect outcomes(first("{a}|{other}|{zeros}|a=ice-ufrag:x", given)) == "sendrecv recvonly"
}

test "nothing is sent on a stream with no bandwidth" {
  expect plain_outcomes("{audio}|b=AS:0|{audio}|b=RR:0") == "recvonly sendrecv"
  expect plain_outcomes("b=TIAS:0|{audio}|{audio}|b=AS:64") == "recvonly recvonly"
}

test "a stream's bitrate is the lowest that applies to it" {
  answer = first("b=AS:100|{audio}|b=TIAS:64000|b=AS:80|{audio}|b=AS:500", plain_server())
  expect answer.sections[0].outcome is :accepted(one) and one.max_bitrate == 64_000
  expect answer.sections[1].outcome is :accepted(two) and two.max_bitrate == 100_000
}

test "a stream with no b= line has no limit" {
  expect first(audio, plain_server()).sections[0].outcome is :accepted(stream)
    and stream.max_bitrate is none
}

test "one common format is enough, even as the last of all 128" {
  numbers = List.filled_by(128, number => "{number}").reversed().join(" ")
  section = first("m=audio 4000 RTP/AVP {numbers}", plain_server()).sections[0]
  expect section.outcome is :accepted(stream) and stream.formats.size == 1
  expect section.dropped.size == 127
}

test "all of the other side's lines for ICE and encryption are passed on" {
  names = "ice-ufrag ice-pwd ice-options ice-lite candidate end-of-candidates fingerprint setup tls-id crypto rtcp"
  lines = names.words().map(name => "a={name}:active").join("|")
  answer = first(each("{lines}|{secure_audio}", "{secure_audio}|{lines}"), plain_server())
  expect answer.connections[0].remote_attributes.map(line => line.name).join(" ") == names
}

test "an offer's keywords may be in any case" {
  expect role("{secure_audio}|a=SETUP:Passive", :passive) == :active
  expect plain_outcomes("{audio}|c=in ip4 192.0.2.7|b=as:0") == "recvonly"
  lines = "a=group:bundle a b|{section_named("a")}|m=audio 2 rtp/avp 0|a=mid:b"
  expect first(lines, plain_server()).connections.map(path => path.bundled_mids.join(" "))
    == ["a b"]
}

test "a header extension can't flow where its stream doesn't" {
  var given = plain_server()
  given.audio.extensions = ["urn:one"]
  answer = first("{audio}|a=sendonly|a=extmap:1/recvonly urn:one", given)
  expect answer.sections[0].outcome is :accepted(stream)
    and stream.extensions == [Extension { id: 1, uri: "urn:one", direction: :inactive }]
}
