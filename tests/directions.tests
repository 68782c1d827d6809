// Who sends and who receives, by the directions, holds and bandwidths that both sides give.

import /src/sdp { Attribute }
import ./helpers/calls { audio, first, plain_outcomes, section_named }
import ./helpers/servers { plain_server }
import ./helpers/summaries { outcomes }

test "the session's direction applies to the sections that have none" {
  expect plain_outcomes("a=sendonly|{audio}|{audio}|a=sendrecv") == "recvonly sendrecv"
  expect plain_outcomes("a=inactive|{audio}|a=recvonly|{audio}") == "sendonly inactive"
  expect plain_outcomes("{audio}|a=sendonly|{audio}") == "recvonly sendrecv"
}

test "the server does no more than it said" {
  var recorder = plain_server()
  recorder.audio.direction = :recvonly
  expect outcomes(first("{audio}|{audio}|a=recvonly", recorder)) == "recvonly inactive"
}

test "nothing is sent to an address of zeros, unless both sides use ICE" {
  zeros = each("c=IN IP4 0.0.0.0", "c=IN IP6 ::")
  expect plain_outcomes("{zeros}|{audio}|{audio}|c=IN IP4 192.0.2.7") == "recvonly sendrecv"
  expect plain_outcomes("{audio}|{zeros}|a=recvonly") == "inactive"
  expect plain_outcomes("{audio}|{zeros}|a=ice-ufrag:x") == "recvonly"

  var given = plain_server()
  edit attributes = if each(true, false) {
    given.session_attributes
  } else {
    given.transports[0].attributes
  }

  attributes.push(Attribute { name: "ice-ufrag", value: "y" })
  expect outcomes(first("{audio}|{zeros}", given)) == "recvonly"
  expect outcomes(first("{audio}|{zeros}|a=ice-ufrag:x", given)) == "sendrecv"
  expect outcomes(first("a=ice-ufrag:x|{audio}|{zeros}", given)) == "sendrecv"
}

test "a bundle is on hold if its carrier is" {
  lines = "a=group:BUNDLE a only|{section_named("a")}|c=IN IP4 0.0.0.0|{section_named("only")}"
  expect plain_outcomes(lines) == "recvonly recvonly"
}

test "a section's own hold counts in a bundle, and leaves the others alone" {
  (zeros, a) = ("c=IN IP4 0.0.0.0", "a=group:BUNDLE a b only|{section_named("a")}")
  other = section_named(each("b", "only"))
  expect plain_outcomes("{a}|{other}|{zeros}") == "sendrecv recvonly"
  expect plain_outcomes("{zeros}|{a}|c=IN IP4 192.0.2.7|{other}") == "sendrecv recvonly"

  // Only the carrier's lines say whether a bundle uses ICE.
  var given = plain_server()
  given.session_attributes.push(Attribute { name: "ice-ufrag", value: "y" })
  expect outcomes(first("{a}|a=ice-ufrag:x|{other}|{zeros}", given)) == "sendrecv sendrecv"
  expect outcomes(first("{a}|{other}|{zeros}|a=ice-ufrag:x", given)) == "sendrecv recvonly"
}

test "nothing is sent on a stream with no bandwidth" {
  expect plain_outcomes("{audio}|b=AS:0|{audio}|b=RR:0") == "recvonly sendrecv"
  expect plain_outcomes("b=TIAS:0|{audio}|{audio}|b=AS:64") == "recvonly recvonly"
}

test "a stream's bitrate is the lowest that applies to it" {
  answer = first("b=AS:100|{audio}|b=TIAS:64000|b=AS:80|{audio}|b=AS:500", plain_server())
  expect answer.sections[0].outcome is :accepted(one) and one.max_bitrate == 64_000
  expect answer.sections[1].outcome is :accepted(two) and two.max_bitrate == 100_000
}

test "a stream with no b= line has no limit" {
  expect first(audio, plain_server()).sections[0].outcome is :accepted(stream)
    and stream.max_bitrate is none
}
