// Which connections continue, and on which transports.

import /offer_answer { Answer }
import /src/capabilities { Capabilities, Role, Transport }
import ./helpers/calls { after, audio, first, no_audio, video }
import ./helpers/servers { demo_server, transport }
import ./helpers/summaries { continued, ports }

const pair = "{audio}|a=mid:0|{video}|a=mid:1"
const trio = "{pair}|{audio}|a=mid:2"

fn on_ports(numbers: [u16]) -> Capabilities { demo_server(numbers.map(port => transport(port))) }

fn transports(answer: Answer) -> List<Int> { answer.connections.map(path => path.transport) }

test "the video keeps its port when the audio is turned off" {
  two = after(first("{audio}|{video}"), "{no_audio}|{video}")
  expect ports(two) == "0 5002" and continued(two) == "1" and two.origin.version == 2
}

test "a new stream can't take a running one's transport" {
  two = after(first("{no_audio}|{video}"), "{audio}|{video}")
  expect ports(two) == "5002 5000" and continued(two) == "new 0" and two.origin.version == 2

  scarce = after(first("{no_audio}|{video}", on_ports([5000])), "{audio}|{video}", on_ports([5000]))
  expect scarce.sections[0].outcome == :refused(:no_transport)
  expect ports(scarce) == "0 5000" and scarce.origin.version == 1
}

test "a new connection may take a transport that was just freed" {
  two = after(first("{audio}|{video}"), "{audio}|a=mid:x|{video}")
  expect ports(two) == "5000 5002" and continued(two) == "new 1"
}

test "a bundle continues its carrier's connection, which stays with that stream in a split" {
  two = after(first(pair), "a=group:BUNDLE 1 0|{pair}")
  expect ports(two) == "5002 5002" and continued(two) == "1"

  three = after(two, pair)
  expect ports(three) == "5000 5002" and continued(three) == "new 0"
}

test "the earliest connection wins a bundle whose carrier is new" {
  two = after(first(pair), "a=group:BUNDLE 2 1 0|{trio}")
  expect ports(two) == "5000 5000 5000" and continued(two) == "0"
}

test "a connection that can't continue doesn't win" {
  two = after(first(pair), "a=group:BUNDLE 1 0|{pair}", on_ports([5004, 5000]))
  expect ports(two) == "5000 5000" and continued(two) == "0"
}

test "a connection whose carrier has ended follows its first stream that runs on" {
  one = first("a=group:BUNDLE 0 2 1|{trio}")
  two = after(one, trio.replace("{audio}|a=mid:0", "{no_audio}|a=mid:0"), on_ports([5002, 5000]))
  expect ports(two) == "0 5000 5002" and continued(two) == "0 new"
}

test "a transport is known by its address and port" {
  one = first("{audio}|{video}")
  two = after(one, "{audio}|{video}", on_ports([5002, 5000]))
  expect two.text == one.text and continued(two) == "0 1" and transports(two) == [1, 0]

  three = after(two, "{audio}|{video}", on_ports([5002, 5004]))
  expect ports(three) == "5004 5002" and continued(three) == "new 1" and three.origin.version == 2

  elsewhere = demo_server([transport(5000, "198.51.100.2"), transport(5002)])
  expect continued(after(one, "{audio}|{video}", elsewhere)) == "new 1"
}

test "a transport's address may be spelled in another way" {
  (before, now) = each(
    ("2001:db8::1", "2001:DB8:0::1"),
    ("media.example", "Media.Example"),
    ("::ffff:198.51.100.1", "198.51.100.1"),
  )
  lines = "c=IN IP4 phone.example"
  one = first("{audio}|{lines}", demo_server([transport(5000, before)]))
  two = after(one, "{audio}|{lines}", demo_server([transport(5002), transport(5000, now)]))
  expect continued(two) == "0" and two.text.contains(" {now}\r\n")
}

test "among equal transports, the old position comes first" {
  one = first("{audio}|{video}", on_ports([5000, 5000]))
  expect transports(after(one, "{no_audio}|{video}", on_ports([5000, 5000]))) == [1]
  expect transports(after(one, "{audio}|{video}", on_ports([5002, 5000, 5000]))) == [2, 1]

  // Only one is left, and they can't share it.
  two = after(one, "{audio}|{video}", on_ports([5002, 5000]))
  expect transports(two) == [0, 1] and continued(two) == "new 1"
}

test "a connection closes if its transport no longer suits, which with ICE it does" {
  given = demo_server([transport(5000), transport(5002, "2001:db8::1")])
  moved = "{audio}|c=IN IP6 2001:db8::7"
  two = after(first(audio, given), moved, given)
  expect ports(two) == "5002" and continued(two) == "new"
  expect continued(after(first(audio, given), "{moved}|a=ice-ufrag:x", given)) == "0"
}

test "an equal transport that suits is taken if the old one doesn't" {
  given = demo_server([Transport { ..transport(5000), attributes: [] }, transport(5000)])
  two = after(first(audio, given), "{audio}|c=IN IP6 2001:db8::7|a=ice-ufrag:x", given)
  expect continued(two) == "0" and transports(two) == [1]
}

const in_ipv6 = "c=IN IP6 2001:db8::7"

test "a connection closes if the stream that it follows moves to another family" {
  given = demo_server([transport(5000), transport(5002, "2001:db8::1")])
  one = first("a=group:BUNDLE 0 1|{pair}", given)
  two = after(one, "{audio}|a=mid:0|{in_ipv6}|{video}|a=mid:1", given)
  expect ports(two) == "5002 5000" and continued(two) == "new new"
}

test "a connection follows its next stream if the first ends for lack of a transport" {
  one = first("a=group:BUNDLE 0 1|{pair}")
  two = after(one, "{audio}|a=mid:0|{in_ipv6}|{video}|a=mid:1", on_ports([5002, 5000]))
  expect two.sections[0].outcome == :refused(:no_transport)
  expect ports(two) == "0 5000" and continued(two) == "0"
}

test "a connection that continues may end the stream that another one followed" {
  given = demo_server([transport(5000), transport(5002, "2001:db8::1")])
  mids = List.filled_by(5, mid => "{audio}|a=mid:{mid}")
  groups = "a=group:BUNDLE 1 3|a=group:BUNDLE 2 4"
  one = first("{groups}|{no_audio}|{mids[1]}|{mids[2]}|{in_ipv6}|{mids[3]}|{mids[4]}", given)
  expect ports(one) == "0 5000 5002 5000 5002"

  // The bundles split, and each carrier moves to the other's family and takes its transport.
  rest = "{mids[1]}|{in_ipv6}|{mids[2]}|{mids[3]}|{mids[4]}|{in_ipv6}"
  expect ports(after(one, "{no_audio}|{rest}", given)) == "0 5002 5000 0 0"

  // If a new stream is ahead of 1, that ends. So 3 keeps 5000, which ends 2, and so 4 keeps 5002.
  two = after(one, "{mids[0]}|{in_ipv6}|{rest}", given)
  expect ports(two) == "0 0 0 5000 5002" and continued(two) == "0 1"
}

fn secure(setup: Str) -> Text {
  "m=audio 9 UDP/TLS/RTP/SAVPF 0|a=fingerprint:x|a=setup:{setup}"
}

fn role(answer: Answer) -> Role? { answer.connections[0].dtls_role }

test "actpass leaves a continued connection its role, whatever the server prefers" {
  given = Capabilities { ..demo_server(), preferred_dtls_role: each(Role.all) }
  one = first(secure(each("active", "passive", "actpass")))
  two = after(one, secure("ACTPASS"), given)
  expect two.text == one.text and role(after(two, secure("actpass"), given)) == role(one)
}

test "an offer that picks a role still gets the other" {
  expect role(after(first(secure("active")), secure("passive"))) == :active
  expect role(after(first(secure("passive")), secure("active"))) == :passive
}

test "the server's preference decides on a new connection, or one that had no role" {
  given = Capabilities { ..demo_server(), preferred_dtls_role: each(Role.all) }
  one = first(secure(each("active", "passive")))
  expect role(after(one, "{secure("actpass")}|a=mid:x", given)) == given.preferred_dtls_role
  expect role(after(after(one, audio), secure("actpass"), given)) == given.preferred_dtls_role
}

test "a bundle has the role of the connection that won it" {
  one = first("{secure("passive")}|a=mid:0|{secure("active")}|a=mid:1")
  both = "{secure("actpass")}|a=mid:0|{secure("actpass")}|a=mid:1"
  expect role(after(one, "a=group:BUNDLE 0 1|{both}")) == :active
  expect role(after(one, "a=group:BUNDLE 1 0|{both}")) == :passive
}

test "a connection stays with its next stream, even if that frees a transport for the first" {
  one = first("a=group:BUNDLE 1 0|{pair}")
  given = demo_server([transport(5002, "media.example"), transport(5000)])
  two = after(one, "{pair}|{in_ipv6}", given)
  expect ports(two) == "5000 5002" and continued(two) == "0 new"
}
