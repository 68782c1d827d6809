// Which of the server's transports each connection gets.

import /src/negotiation { Stream }
import /src/sdp { Attribute }
import ./helpers/calls { audio, first }
import ./helpers/servers { both_families, plain_server }
import ./helpers/summaries { outcomes, ports }

const three_phones =
  "m=audio 4000 RTP/AVP 0|m=audio 4002 RTP/AVP 0|m=audio 4004 RTP/AVP 0|c=IN IP6 2001:db8::1"

test "a phone is given an address of its own IP family" {
  answer = first(three_phones, both_families())
  expect outcomes(answer) == "sendrecv no_transport sendrecv"
  expect answer.text.contains("m=audio 5002 RTP/AVP 0\r\nc=IN IP4 198.51.100.1\r\n")
  expect answer.text.contains("m=audio 5000 RTP/AVP 0\r\nc=IN IP6 2001:db8::2\r\n")
  expect ports(answer) == "5002 0 5000"
  expect answer.connections.map(path => path.transport) == [1, 0]
}

test "with ICE on both sides, a transport of either family will do" {
  given = both_families([Attribute { name: "ice-ufrag", value: "8hhY" }])
  answer = first("a=ice-ufrag:ETEn|{three_phones}", given)
  expect outcomes(answer) == "sendrecv sendrecv no_transport" and ports(answer) == "5000 5002 0"
}

test "only accepted sections use up transports" {
  answer = first(
    "m=audio 2 RTP/AVP 8|{audio}|m=audio 6 RTP/AVP 0|c=IN IP4 192.0.2.2|{audio}",
    plain_server(),
  )
  expect outcomes(answer) == "no_common_format sendrecv sendrecv no_transport"
  expect answer.sections[2].outcome is :accepted(Stream { connection: 1, .. })
  expect answer.connections.map(each => "{each.remote_address} {each.remote_port}")
    == ["192.0.2.1 4000", "192.0.2.2 6"]
}
