// The header extensions of a whole offer. src/extensions.tests has those of single lines.

import /src/extensions { Extension }
import ./helpers/calls { audio, first }
import ./helpers/servers { plain_server }

test "the session's header extensions apply to the sections that have none" {
  var given = plain_server()
  given.audio.extensions = ["urn:one", "urn:two"]
  text = first("a=extmap:1 urn:one|{audio}|{audio}|a=extmap:2/sendonly urn:two", given).text
  expect text.lines().filter(line => line.starts_with("m=") or line.starts_with("a=extmap")) == [
    "m=audio 5000 RTP/AVP 0",
    "a=extmap:1 urn:one",
    "m=audio 5002 RTP/AVP 0",
    "a=extmap:2/recvonly urn:two",
  ]
}

test "a header extension can't flow where its stream doesn't" {
  var given = plain_server()
  given.audio.extensions = ["urn:one"]
  answer = first("{audio}|a=sendonly|a=extmap:1/recvonly urn:one", given)
  expect answer.sections[0].outcome is :accepted(stream)
    and stream.extensions == [Extension { id: 1, uri: "urn:one", direction: :inactive }]
}
