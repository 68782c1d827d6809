// What a result says has changed.

import /src/capabilities { Capabilities }
import ./helpers/calls { after, audio, first, no_audio, video }
import ./helpers/servers { also_accepting, both_families, demo_server, transport }
import ./helpers/summaries { changes, continued, overview }

fn changed(before: Str, now: Str) -> Text { changes(after(first(before), now)) }

test "in a first answer, everything that's accepted is new" {
  one = first("{audio}|{no_audio}|{video}")
  expect changes(one) == "0 new, 2 new" and one.connections.all(path => path.continues is none)
  expect one.changes.running_streams.is_empty() and one.changes.continued_connections.is_empty()
}

test "what runs on and continues is listed, even if nothing about it changed" {
  two = after(first("{no_audio}|{video}"), "{audio}|{video}")
  expect changes(two) == "0 new"
  expect two.changes.running_streams.map(each => each.section) == [1]
  expect two.changes.continued_connections.map(each => each.connection) == [1]
}

test "another kind or mid in a position ends its stream and begins one" {
  expect changed(audio, each(video, "{audio}|a=mid:x")) == "0 ended, 0 new, closed 0"
  expect changed("{audio}|a=mid:x", each(audio, "{audio}|a=mid:X")) == "0 ended, 0 new, closed 0"
  expect changed(no_audio, no_audio) == ""
}

test "formats change with their order, or with anything that's returned about them" {
  both = "m=audio 4000 RTP/AVP 0 101|a=rtpmap:101 telephone-event/8000"
  expect changed(both, both.replace("0 101", "101 0")) == "0 formats"
  expect changed(both, "{both}|a=fmtp:101 0-16") == "0 formats"
  expect changed(video, "{video}|a=rtcp-fb:96 nack") == "0 formats"
  expect changed(both, both.replace("0 101", "0 8 101")) == ""

  var given = demo_server()
  given.audio.formats[1].payload_type = 70
  expect changes(after(first(audio), audio, given)) == "0 formats"
}

test "a direction changes if the server's does" {
  var given = demo_server()
  given.audio.direction = :recvonly
  expect changes(after(first(audio), audio, given)) == "0 direction"
  expect changes(after(first(audio, given), "{audio}|a=sendonly", given)) == ""
}

test "a remote address is compared by what it means" {
  given = demo_server([transport(5000, "media.example")])
  (before, now, expected) = each(
    ("192.0.2.1", "192.0.2.2", "remote 0"),
    ("192.0.2.1", "0.0.0.0", "0 direction, remote 0"),
    ("192.0.2.1", "::ffff:192.0.2.1", ""),
    ("2001:db8::7", "2001:DB8:0::7", ""),
    ("2001:db8::7", "2001:db9::7", "remote 0"),
    ("fe80::7%1", "fe80::7%2", "remote 0"),
    ("phone.example", "Phone.Example", ""),
  )
  one = first("{audio}|c=IN IP6 {before}", given)
  expect changes(after(one, "{audio}|c=IN IP6 {now}", given)) == expected
}

test "a remote address with a zone is compared by its spelling" {
  (before, now, expected) = each(
    ("fe80::1%eth0", "FE80::1%eth0", "remote 0"),
    ("fe80::1", "FE80::1", ""),
    ("[2001:db8::1]", "2001:db8::1", ""),
  )
  one = first("{audio}|c=IN IP6 {before}", both_families())
  two = after(one, "{audio}|c=IN IP6 {now}", both_families())
  expect continued(two) == "0" and changes(two) == expected
}

// The lines are attributes of a secure section that also has the session's fingerprint.
fn with_lines(before: Str, now: Str) -> Text {
  secure = "a=fingerprint:sha-1 AB|m=audio 9 UDP/TLS/RTP/SAVPF 0"
  changed("{secure}|{before}", "{secure}|{now}")
}

test with_lines {
  "", "a=ice-ufrag:u"                                      => "ice 0"
  "a=ice-ufrag:u", ""                                      => ""
  "a=ice-ufrag:u", "a=ice-ufrag:U"                         => "ice 0"
  "a=ice-ufrag:u|a=ice-pwd:p", "a=ice-ufrag:u|a=ice-pwd:q" => "ice 0"
  "a=ice-ufrag:u", "a=ice-ufrag:u|a=candidate:1"           => ""
  "a=ice-pwd:p", "a=ice-pwd:q"                             => ""
  "a=setup:active", "a=setup:passive"                      => "keys 0"
  "a=setup:active", "a=setup:actpass"                      => ""
  "", "a=fingerprint:SHA-1 ab"                             => ""
  "", "a=fingerprint"                                      => ""
  "", "a=fingerprint:sha-1 AC"                             => "keys 0"
  "a=fingerprint:a|a=fingerprint:B", "a=fingerprint:b|a=fingerprint:A" => ""
  "a=fingerprint:a|a=fingerprint:b", "a=fingerprint:a"     => "keys 0"
  "a=fingerprint:a", "a=fingerprint:a|a=fingerprint:a"     => ""
  "", "a=tls-id:t"                                         => "keys 0"
  "a=tls-id:t", "a=tls-id:T"                               => "keys 0"
  "a=tls-id:t", "a=crypto:t"                               => "keys 0"
  "a=crypto:1 k|a=crypto:2 l", "a=crypto:2 l|a=crypto:1 k" => ""
  "a=crypto:1 k", "a=crypto:1 K"                           => "keys 0"
}

fn with_crypto(protocol: Str) -> Text { "m=audio 4000 {protocol} 0|a=crypto:1 k" }

fn srtp_server() -> Capabilities { also_accepting(["RTP/SAVP", "RTP/SAVPF", "RTP/AVPF"]) }

test "a connection needs new keys when it becomes secure, and when it stops being secure" {
  given = srtp_server()
  one = first(with_crypto("RTP/AVP"), given)
  two = after(one, with_crypto("RTP/SAVP"), given)
  three = after(two, with_crypto("RTP/SAVP"), given)
  four = after(three, with_crypto("RTP/AVP"), given)
  expect [two, three, four].map(answer => continued(answer)) == ["0", "0", "0"]
  expect [two, three, four].map(answer => changes(answer)) == ["keys 0", "", "keys 0"]
}

fn with_protocols(before: Str, now: Str) -> Text {
  changes(after(first(with_crypto(before), srtp_server()), with_crypto(now), srtp_server()))
}

test with_protocols {
  "RTP/AVP", "RTP/AVPF"   => ""
  "RTP/SAVP", "RTP/SAVPF" => ""
  "RTP/SAVP", "rtp/savp"  => ""
  "RTP/AVPF", "rtp/savpf" => "keys 0"
}

test "it's the connection's protocol that counts, whichever section now carries it" {
  given = srtp_server()
  (plain, secure) = (with_crypto("RTP/AVP"), with_crypto("RTP/SAVP"))
  one = first("a=group:BUNDLE 0 1|{secure}|a=mid:0|{secure}|a=mid:1", given)
  expect changes(after(one, "{no_audio}|a=mid:0|{secure}|a=mid:1", given)) == "0 ended"
  expect changes(after(one, "{no_audio}|a=mid:0|{plain}|a=mid:1", given)) == "0 ended, keys 0"
}

test "a browser adds video, restarts ICE and changes its keys" {
  lines = "a=rtcp-mux|a=ice-ufrag:one|a=ice-pwd:secret|a=fingerprint:sha-256 19:E2|a=setup:actpass"
  sound = "m=audio 9 UDP/TLS/RTP/SAVPF 0|a=mid:0|{lines}"
  picture = "m=video 9 UDP/TLS/RTP/SAVPF 96|a=rtpmap:96 VP8/90000|a=mid:1|{lines}"
  one = first("a=group:BUNDLE 0|{sound.replace("actpass", "active")}")
  expect overview(one) == "v1 on 5000: 0 new"

  both = "a=group:BUNDLE 0 1|{sound}|{picture}"
  two = after(one, both)
  expect overview(two) == "v2 on 5000 5000: 1 new"

  restarted = both.replace("ufrag:one", "ufrag:two").replace("19:E2", "19:e2")
  three = after(two, restarted)
  expect overview(three) == "v2 on 5000 5000: ice 0"

  four = after(three, restarted.replace("19:e2", "77:0A"))
  expect overview(four) == "v2 on 5000 5000: keys 0"
  expect [one, two, three, four].all(answer => answer.connections[0].dtls_role == :passive)
}
