// The server's own lines, which are copied into the answer. src/capabilities.tests has those that
// it may not give.

import /src/capabilities { SectionAttribute }
import /src/sdp { Attribute }
import ./helpers/calls { first, offer, problem_with }
import ./helpers/servers { plain_server }

test "the server's own lines are copied in" {
  var given = plain_server()
  given.session_attributes.push(Attribute { name: "ice-lite" })
  given.transports[0].attributes.push(Attribute { name: "ice-ufrag", value: "8hhY" })
  text = first("m=audio 9 RTP/AVP 0", given).text
  expect text.contains("t=0 0\r\na=ice-lite\r\nm=audio")
    and text.contains("\r\na=ice-ufrag:8hhY\r\n")
}

test "the server can add a line to one section" {
  lines = "m=audio 9 RTP/AVP 8|m=audio 9 RTP/AVP 0|m=audio 9 RTP/AVP 0"
  var given = plain_server()
  for section in [0, 1] {
    given.section_attributes.push(SectionAttribute {
      section,
      attribute: Attribute { name: "ssrc", value: "{section} cname:x" },
    })
  }

  text = first(lines, given).text
  expect text.count("a=ssrc") == 1 and text.contains("a=ssrc:1 cname:x\r\nm=audio 5002")

  given.section_attributes[0].attribute.name = "sendrecv"
  expect problem_with(offer(lines), given)
    == "the server's capabilities: a=sendrecv is for the library to write"

  given.section_attributes[0] = SectionAttribute {
    section: 3,
    attribute: Attribute { name: "ssrc" },
  }

  expect problem_with(offer(lines), given)
    == "the server's capabilities: the offer has no section 3"
}
