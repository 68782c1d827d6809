// Which connections continue, and on which transports.

import /offer_answer { Answer }
import /src/capabilities { Transport }
import ./helpers/calls { after, audio, first, no_audio, pair, video }
import ./helpers/servers { both_families, demo_server, on_ports, transport }
import ./helpers/summaries { changes, continued, outcomes, overview, ports }

const trio = "{pair}|{audio}|a=mid:2"

fn transports(answer: Answer) -> List<Int> { answer.connections.map(path => path.transport) }

test "the video keeps its port when the audio is turned off" {
  one = first("{audio}|{video}")
  expect overview(one) == "v1 on 5000 5002: 0 new, 1 new"

  two = after(one, "{no_audio}|{video}")
  expect overview(two) == "v2 on 0 5002: 0 ended, closed 0" and continued(two) == "1"

  // It's the same if the offer was repeated in between.
  expect after(after(one, "{audio}|{video}"), "{no_audio}|{video}") == two
}

test "a new stream can't take a running one's transport" {
  one = first("{no_audio}|{video}")
  expect overview(one) == "v1 on 0 5000: 1 new"

  two = after(one, "{audio}|{video}")
  expect overview(two) == "v2 on 5002 5000: 0 new" and continued(two) == "new 0"

  last = each(one, first("{no_audio}|{video}", on_ports([5000])))
  scarce = after(last, "{audio}|{video}", on_ports([5000]))
  expect overview(scarce) == "v1 on 0 5000" and outcomes(scarce) == "no_transport sendrecv"
}

test "a new connection may take a transport that was just freed" {
  two = after(first("{audio}|{video}"), "{audio}|a=mid:x|{video}")
  expect ports(two) == "5000 5002" and continued(two) == "new 1"
}

test "a bundle continues its carrier's connection, which stays with that stream in a split" {
  two = after(first(pair), "a=group:BUNDLE 1 0|{pair}")
  expect overview(two) == "v2 on 5002 5002: 0 connection, closed 0" and continued(two) == "1"

  three = after(two, pair)
  expect overview(three) == "v3 on 5000 5002: 0 connection" and continued(three) == "new 0"
}

test "the earliest connection wins a bundle whose carrier is new" {
  two = after(first(pair), "a=group:BUNDLE 2 1 0|{trio}")
  expect ports(two) == "5000 5000 5000" and continued(two) == "0"
}

test "a connection that can't continue doesn't win" {
  two = after(first(pair), "a=group:BUNDLE 1 0|{pair}", on_ports([5004, 5000]))
  expect ports(two) == "5000 5000" and continued(two) == "0"
}

test "a connection whose carrier has ended follows its first stream that runs on" {
  one = first("a=group:BUNDLE 0 2 1|{trio}")
  two = after(one, trio.replace("{audio}|a=mid:0", "{no_audio}|a=mid:0"), on_ports([5002, 5000]))
  expect ports(two) == "0 5000 5002" and continued(two) == "0 new"
}

test "a transport is known by its address and port" {
  one = first("{audio}|{video}")
  two = after(one, "{audio}|{video}", on_ports([5002, 5000]))
  expect two.text == one.text and overview(two) == "v1 on 5000 5002"
  expect continued(two) == "0 1" and transports(two) == [1, 0]

  three = after(two, "{audio}|{video}", on_ports([5002, 5004]))
  expect overview(three) == "v2 on 5004 5002: 0 connection, closed 0"
    and continued(three) == "new 1"

  elsewhere = demo_server([transport(5000, "198.51.100.2"), transport(5002)])
  expect continued(after(one, "{audio}|{video}", elsewhere)) == "new 1"
}

test "a transport's address may be spelled in another way" {
  (before, now) = each(
    ("2001:db8::1", "2001:DB8:0::1"),
    ("media.example", "Media.Example"),
    ("::ffff:198.51.100.1", "198.51.100.1"),
  )
  lines = "c=IN IP4 phone.example"
  one = first("{audio}|{lines}", demo_server([transport(5000, before)]))
  two = after(one, "{audio}|{lines}", demo_server([transport(5002), transport(5000, now)]))
  expect continued(two) == "0" and two.text.contains(" {now}\r\n")
}

test "among equal transports, the old position comes first" {
  one = first("{audio}|{video}", on_ports([5000, 5000]))
  expect transports(after(one, "{no_audio}|{video}", on_ports([5000, 5000]))) == [1]
  expect transports(after(one, "{audio}|{video}", on_ports([5002, 5000, 5000]))) == [2, 1]

  // Only one is left, and they can't share it.
  two = after(one, "{audio}|{video}", on_ports([5002, 5000]))
  expect transports(two) == [0, 1] and continued(two) == "new 1"
}

test "a connection closes if its transport no longer suits, which with ICE it does" {
  given = demo_server([transport(5000), transport(5002, "2001:db8::1")])
  moved = "{audio}|c=IN IP6 2001:db8::7"
  two = after(first(audio, given), moved, given)
  expect ports(two) == "5002" and continued(two) == "new"
  expect continued(after(first(audio, given), "{moved}|a=ice-ufrag:x", given)) == "0"
}

test "an equal transport that suits is taken if the old one doesn't" {
  given = demo_server([Transport { ..transport(5000), attributes: [] }, transport(5000)])
  two = after(first(audio, given), "{audio}|c=IN IP6 2001:db8::7|a=ice-ufrag:x", given)
  expect continued(two) == "0" and transports(two) == [1]
}

test "a hold keeps its connection only if it's written in the same family" {
  start = "{audio}|c=IN IP6 2001:db8::1"
  one = first(start, both_families())
  expect ports(one) == "5000"

  same = after(one, "{audio}|c=IN IP6 ::", both_families())
  expect outcomes(same) == "recvonly" and ports(same) == "5000" and continued(same) == "0"

  in_ipv4 = "{audio}|c=IN IP4 0.0.0.0"
  other = after(one, in_ipv4, both_families())
  expect outcomes(other) == "recvonly" and ports(other) == "5002" and continued(other) == "new"
  expect changes(other) == "0 direction, 0 connection, closed 0"

  only_ipv6 = demo_server([both_families().transports[0]])
  ended = after(first(start, only_ipv6), in_ipv4, only_ipv6)
  expect outcomes(ended) == "no_transport" and changes(ended) == "0 ended, closed 0"
}
