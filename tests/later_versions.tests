// Which later offers are answered, and what their answers' o= lines say.

import /src/capabilities { Capabilities, SectionAttribute }
import /src/sdp { Attribute }
import ./helpers/calls { after, audio, first, offer, problem_with, video }
import ./helpers/servers { demo_server }

const largest: u64 = 0x7fff_ffff_ffff_ffff

test "the version goes up just when the rest of the text changes" {
  one = first(audio)
  held = after(one, "{audio}|a=sendonly")
  resumed = after(held, "m=audio 4010 RTP/AVP 0")
  moved = after(resumed, "m=audio 4020 RTP/AVP 0")
  expect [one, held, resumed, moved].map(answer => answer.origin.version) == [1, 2, 3, 3]
  expect held.text.contains("\r\no=- 4242 2 IN ") and held.text.contains("\r\na=recvonly\r\n")
  expect resumed.text == one.text.replace("4242 1", "4242 3") and moved.text == resumed.text
}

test "a later answer ignores the capabilities' id and version" (session_id: u64, version: u64) {
  given = Capabilities { ..demo_server(), session_id, session_version: version }
  one = first("{audio}|{video}")
  expect after(one, "{audio}|{video}", given).text == one.text
  expect after(one, "{audio}|{video}|a=inactive", given).text.contains("o=- 4242 2 IN ")
}

test "a later answer ignores the offer's o= line" {
  one = first("o=ann 1 1 IN IP4 192.0.2.1|{audio}")
  expect after(one, "o=bob 2 9 IN IP4 192.0.2.1|{audio}").text == one.text
  expect after(one, "o=ann 1 1 IN IP4 192.0.2.1|{audio}|a=inactive").origin.version == 2
}

fn with_line_for(section: Int) -> Capabilities {
  attribute = Attribute { name: "ssrc", value: "1 cname:x" }
  Capabilities { ..demo_server(), section_attributes: [SectionAttribute { section, attribute }] }
}

test "the server's own lines count as a change" {
  two = after(first(audio), audio, with_line_for(0))
  expect two.origin.version == 2 and after(two, audio, with_line_for(0)).text == two.text
}

test "an offer with fewer sections is the other side's mistake, and the call goes on" {
  one = first("{audio}|{video}")
  expect problem_with(offer(audio), each(demo_server(), with_line_for(1)), one)
    == "line 3 of the offer: it ends with fewer sections than the last offer had"
  expect after(one, "{audio}|{video}").text == one.text
}

test "a refused section has to be repeated too" {
  expect after(first("{audio}|m=text 0 RTP/AVP 0"), audio) fails :bad_offer(_)
}

test "the version stops short of 2^63" {
  one = first("{audio}|{video}", Capabilities { ..demo_server(), session_version: largest })
  expect after(one, audio) fails :bad_offer(_)
  expect after(one, "{audio}|{video}").text == one.text
  expect problem_with(offer("{audio}|{video}|a=sendonly"), last: one)
    == "the server's capabilities: the session's version would reach 2^63"

  nearly = first(audio, Capabilities { ..demo_server(), session_version: largest - 1 })
  expect after(nearly, "{audio}|a=sendonly").origin.version == largest
}
