// Old connections that wait to see whether a stream ends. models/later_offers.tests has long chains
// of them.

import ./helpers/calls { after, audio, first, in_ipv6, no_audio, pair, video }
import ./helpers/servers { demo_server, on_ports, transport }
import ./helpers/summaries { continued, ports }

test "a connection closes if the stream that it follows moves to another family" {
  given = demo_server([transport(5000), transport(5002, "2001:db8::1")])
  one = first("a=group:BUNDLE 0 1|{pair}", given)
  two = after(one, "{audio}|a=mid:0|{in_ipv6}|{video}|a=mid:1", given)
  expect ports(two) == "5002 5000" and continued(two) == "new new"
}

test "a connection follows its next stream if the first ends for lack of a transport" {
  one = first("a=group:BUNDLE 0 1|{pair}")
  two = after(one, "{audio}|a=mid:0|{in_ipv6}|{video}|a=mid:1", on_ports([5002, 5000]))
  expect two.sections[0].outcome == :refused(:no_transport)
  expect ports(two) == "0 5000" and continued(two) == "0"
}

test "a connection stays with its next stream, even if that frees a transport for the first" {
  one = first("a=group:BUNDLE 1 0|{pair}")
  given = demo_server([transport(5002, "media.example"), transport(5000)])
  two = after(one, "{pair}|{in_ipv6}", given)
  expect ports(two) == "5000 5002" and continued(two) == "0 new"
}

// src/waiting.stet goes through this chain, pass by pass.
test "a connection that continues may end the stream that another one followed" {
  given = demo_server([transport(5000), transport(5002, "2001:db8::1")])
  mids = List.filled_by(5, mid => "{audio}|a=mid:{mid}")
  groups = "a=group:BUNDLE 1 3|a=group:BUNDLE 2 4"
  one = first("{groups}|{no_audio}|{mids[1]}|{mids[2]}|{in_ipv6}|{mids[3]}|{mids[4]}", given)
  expect ports(one) == "0 5000 5002 5000 5002"

  // The bundles split, and each carrier moves to the other's family and takes its transport.
  rest = "{mids[1]}|{in_ipv6}|{mids[2]}|{mids[3]}|{mids[4]}|{in_ipv6}"
  expect ports(after(one, "{no_audio}|{rest}", given)) == "0 5002 5000 0 0"

  // If a new stream is ahead of 1, that ends. So 3 keeps 5000, which ends 2, and so 4 keeps 5002.
  two = after(one, "{mids[0]}|{in_ipv6}|{rest}", given)
  expect ports(two) == "0 0 0 5000 5002" and continued(two) == "0 1"
}
