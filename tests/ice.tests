// When ICE is in use, and when it restarts.

import /src/capabilities { Capabilities, Transport }
import /src/sdp { Attribute }
import ./helpers/calls { after, audio, first }
import ./helpers/servers { demo_server, transport }
import ./helpers/summaries { changes, outcomes, stream }

const held = "{audio}|c=IN IP4 0.0.0.0"

test "an empty ufrag doesn't defeat a hold" {
  empty = each("a=ice-ufrag:", "a=ice-ufrag", "a=ice-ufrag: ")
  answer = first(each("{held}|{empty}", "{empty}|{held}"))
  path = answer.connections[0]
  expect stream(answer, 0).direction == :recvonly and answer.text.contains("\r\na=recvonly\r\n")
  expect path.is_on_hold and not path.uses_ice and path.remote_attributes.is_empty()
}

test "an empty ufrag doesn't hide the session's" {
  answer = first("a=ice-ufrag:real|{held}|a=ice-ufrag:")
  expect stream(answer, 0).direction == :sendrecv
  expect answer.connections[0].remote_attributes == [Attribute { name: "ice-ufrag", value: "real" }]
}

test "an empty ufrag doesn't let two families meet" {
  expect first("{audio}|c=IN IP6 2001:db8::1|a=ice-ufrag:").sections[0].outcome
    == :refused(:no_transport)
}

test "an empty ufrag of the server's brings no ICE, but is copied" {
  var given = demo_server()
  given.transports[0].attributes.retain(line => line.name != "ice-ufrag")
  edit lines = if each(true, false) {
    given.session_attributes
  } else {
    given.transports[0].attributes
  }

  lines.push(Attribute { name: "ice-ufrag", value: each("", " ") })
  answer = first("{held}|a=ice-ufrag:real", given)
  expect stream(answer, 0).direction == :recvonly and answer.text.contains("\r\na=ice-ufrag")
}

test "an empty ufrag doesn't restart ICE" {
  lines = "{each("", "a=ice-ufrag:real")}|{audio}"
  expect changes(after(first(lines), "{lines}|a=ice-ufrag:")) == ""
}

test "ICE restarts when the server begins to use it, and only while it does" {
  without = demo_server([Transport { ..transport(5000), attributes: [] }])
  one = first("{audio}|a=ice-ufrag:u", without)
  expect changes(after(one, "{audio}|a=ice-ufrag:u")) == "ice 0"
  expect changes(after(one, "{audio}|a=ice-ufrag:v", without)) == ""
}

test "an ICE restart is answered with fresh lines by negotiating again from the same result" {
  one = first("{audio}|a=ice-ufrag:u")
  trial = after(one, "{audio}|a=ice-ufrag:v")
  expect changes(trial) == "ice 0"

  var given = demo_server()
  given.transports[trial.connections[0].transport].attributes[0].value = "fresh"
  two = after(one, "{audio}|a=ice-ufrag:v", given)
  expect two.changes == trial.changes and two.origin.version == 2
  expect two.text.contains("\r\na=ice-ufrag:fresh\r\n")
}

fn with_session_ufrag(value: Str) -> Capabilities {
  Capabilities {
    ..demo_server([Transport { address: "198.51.100.1", port: 5000 }]),
    session_attributes: [Attribute { name: "ICE-UFRAG", value }],
  }
}

test "the server's ufrag may be in its session and in any case, but can't be blank" {
  lines = "{audio}|c=IN IP6 ::|a=ice-ufrag:u"
  answer = first(lines, with_session_ufrag("s"))
  expect outcomes(answer) == "sendrecv" and answer.connections[0].uses_ice
  expect outcomes(first(lines, with_session_ufrag(" "))) == "no_transport"
}
