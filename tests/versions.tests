// The session's id and version, on an answer's o= line.

import /offer_answer
import /src/capabilities { Capabilities }
import ./helpers/calls { after, audio, first, offer, problem_with, video }
import ./helpers/servers { demo_server, plain_server, with_line_for }
import ./helpers/summaries { outcomes, overview }

const largest: u64 = 0x7fff_ffff_ffff_ffff

test "the version goes up just when the rest of the text changes" {
  one = first(audio)
  held = after(one, "{audio}|a=sendonly")
  resumed = after(held, "m=audio 4010 RTP/AVP 0")
  moved = after(resumed, "m=audio 4020 RTP/AVP 0")
  expect [one, held, resumed, moved].map(answer => overview(answer)) == [
    "v1 on 5000: 0 new",
    "v2 on 5000: 0 direction",
    "v3 on 5000: 0 direction, remote 0",
    "v3 on 5000: remote 0",
  ]

  expect outcomes(held) == "recvonly" and outcomes(resumed) == "sendrecv"
  expect held.text.contains("\r\no=- 4242 2 IN ") and held.text.contains("\r\na=recvonly\r\n")
  expect resumed.text == one.text.replace("4242 1", "4242 3") and moved.text == resumed.text
}

test "a later answer ignores the capabilities' id and version" (session_id: u64, version: u64) {
  given = Capabilities { ..demo_server(), session_id, session_version: version }
  one = first("{audio}|{video}")
  two = after(one, "{audio}|{video}", given)
  expect two.text == one.text and overview(two) == "v1 on 5000 5002"
  expect after(one, "{audio}|{video}|a=inactive", given).text.contains("o=- 4242 2 IN ")
}

test "a later answer ignores the offer's o= line" {
  one = first("o=ann 1 1 IN IP4 192.0.2.1|{audio}")
  expect after(one, "o=bob 2 9 IN IP4 192.0.2.1|{audio}").text == one.text
  expect after(one, "o=ann 1 1 IN IP4 192.0.2.1|{audio}|a=inactive").origin.version == 2
}

test "the server's own lines count as a change" {
  two = after(first(audio), audio, with_line_for(0))
  expect two.origin.version == 2 and after(two, audio, with_line_for(0)).text == two.text
}

test "the version stops short of 2^63" {
  one = first("{audio}|{video}", Capabilities { ..demo_server(), session_version: largest })
  expect after(one, audio) fails :bad_offer(_)
  expect after(one, "{audio}|{video}").text == one.text
  expect problem_with(offer("{audio}|{video}|a=sendonly"), last: one)
    == "the server's capabilities: the session's version would reach 2^63"

  nearly = first(audio, Capabilities { ..demo_server(), session_version: largest - 1 })
  expect after(nearly, "{audio}|a=sendonly").origin.version == largest
}

test "a session's id can't be too large for the other side" {
  expect problem_with("v=0", Capabilities { ..plain_server(), session_id: 0xffff_ffff_ffff_ffff })
    == "the server's capabilities: a session's id and version have to be less than 2^63"
}

// There's an answer just when the other side could read its numbers back as signed ones.
fn check_origin(session_id: u64, session_version: u64) {
  given = Capabilities { ..plain_server(), session_id, session_version }
  (id, version) = ("{session_id}".to_int(), "{session_version}".to_int())
  answer = offer_answer.negotiate("v=0", given) catch problem {
    expect problem is :bad_capabilities(_) and (id is none or version is none)
    return
  }

  words = answer.text.lines()[1].words().list()
  expect id is not none and version is not none
  expect words[1].to_int() == id and words[2].to_int() == version
}

test "the other side can read any id and version that's accepted" (id: u64, version: u64) {
  check_origin(id, version)
}

test "ids and versions at the limit" {
  check_origin(each(largest, largest + 1), each(largest, largest + 1))
}
