// Which side begins a secure connection's handshake.

import /offer_answer { Answer }
import /src/capabilities { Capabilities, Role }
import ./helpers/calls { after, audio, first, offer, plain_outcomes, problem_with, secure_audio }
import ./helpers/servers { also_accepting, demo_server, plain_server }
import ./helpers/summaries { changes, continued, lines_with, outcomes, ports }

fn role_for(lines: Str, preferred_dtls_role: Role) -> Role? {
  given = Capabilities { ..plain_server(), preferred_dtls_role }
  first("a=fingerprint:x|{lines}", given).connections[0].dtls_role
}

test "the server takes the DTLS role that the offer leaves for it" {
  preferred = each(Role.all)
  expect role_for("{secure_audio}|a=setup:actpass", preferred) == preferred
  expect role_for("a=setup:actpass|{secure_audio}|a=setup:active", preferred) == :passive
  expect role_for("a=setup:passive|{secure_audio}", preferred) == :active
  expect role_for(secure_audio, preferred) == :passive
  expect role_for("{audio}|a=setup:actpass", preferred) is none
  expect plain_outcomes(
    "a=fingerprint:x|a=setup:holdconn|{secure_audio}|{secure_audio}|a=setup:active"
  ) == "unsupported_setup sendrecv"
}

test "the answer names the DTLS role that was settled" {
  given = Capabilities { ..plain_server(), preferred_dtls_role: each(:active, :passive) }
  secure = "a=fingerprint:x|m=audio 9 UDP/TLS/RTP/SAVPF 0"
  expect lines_with("a=setup", first("{secure}|a=setup:active", given)) == ["a=setup:passive"]
  expect lines_with("a=setup", first("{secure}|a=setup:passive", given)) == ["a=setup:active"]
  expect lines_with("a=setup", first("{secure}|a=setup:actpass", given))
    == ["a=setup:{given.preferred_dtls_role.name}"]
  expect lines_with("a=setup", first("m=audio 9 RTP/AVP 0|a=setup:actpass", given)).is_empty()
}

const held_setup = "m=audio 4000 RTP/AVP 0|a=setup:holdconn"

test "a=setup is ignored on a protocol that isn't secure" {
  answer = first(held_setup)
  expect outcomes(answer) == "sendrecv" and answer.connections[0].dtls_role is none
}

test "the server can't list TCP without TLS" {
  expect problem_with(offer(held_setup), also_accepting(["TCP/RTP/AVP"]))
    == "the server's capabilities: TCP/RTP/AVP is TCP without TLS, which isn't supported"
  expect outcomes(first(held_setup, also_accepting(["TCP/DTLS/RTP/SAVPF"]))) == "sendrecv"
}

test "whatever the protocol, a stream that needs a handshake is told who begins it" {
  (lower, security) = (each("", "UDP/", "TCP/"), each("", "TLS/", "DTLS/"))
  profile = each("AVP", "AVPF", "SAVP", "SAVPF")
  name = each("{lower}{security}RTP/{profile}", "{security}RTP/{profile}/{lower}".trim_suffix("/"))
  given = Capabilities { ..demo_server(), protocols: [each(name, name.lower_ascii())] }
  is_secure = security != "" or profile.starts_with("S")

  for setup in ["active", "passive", "actpass", "holdconn"] {
    for key in ["", "a=fingerprint:sha-256 19:E2"] {
      answer = first("m=audio 4000 {name} 0|a=setup:{setup}|{key}", given) catch problem {
        expect problem is :bad_capabilities(_) and lower == "TCP/" and security == ""
        continue
      }

      is_accepted = outcomes(answer) == "sendrecv"
      expect is_accepted == (not is_secure or (key != "" and setup != "holdconn"))
      expect answer.text.contains("a=setup:") == (is_accepted and (is_secure or lower == "TCP/"))
    }
  }
}

fn secure(setup: Str) -> Text {
  "m=audio 9 UDP/TLS/RTP/SAVPF 0|a=fingerprint:x|a=setup:{setup}"
}

fn role(answer: Answer) -> Role? { answer.connections[0].dtls_role }

test "actpass leaves a continued connection its role, whatever the server prefers" {
  given = Capabilities { ..demo_server(), preferred_dtls_role: each(Role.all) }
  one = first(secure(each("active", "passive", "actpass")))
  two = after(one, secure("ACTPASS"), given)
  expect two.text == one.text and role(after(two, secure("actpass"), given)) == role(one)
}

test "an offer that picks a role still gets the other" {
  expect role(after(first(secure("active")), secure("passive"))) == :active
  expect role(after(first(secure("passive")), secure("active"))) == :passive
}

test "the server's preference decides on a new connection, or one that had no role" {
  given = Capabilities { ..demo_server(), preferred_dtls_role: each(Role.all) }
  one = first(secure(each("active", "passive")))
  expect role(after(one, "{secure("actpass")}|a=mid:x", given)) == given.preferred_dtls_role
  expect role(after(after(one, audio), secure("actpass"), given)) == given.preferred_dtls_role
}

test "a bundle has the role of the connection that won it" {
  one = first("{secure("passive")}|a=mid:0|{secure("active")}|a=mid:1")
  both = "{secure("actpass")}|a=mid:0|{secure("actpass")}|a=mid:1"
  expect role(after(one, "a=group:BUNDLE 0 1|{both}")) == :active
  expect role(after(one, "a=group:BUNDLE 1 0|{both}")) == :passive
}

test "replacing a bundle's only stream closes its connection, so the role is chosen afresh" {
  lines = "a=ice-ufrag:u|a=ice-pwd:p|a=fingerprint:sha-256 AA"
  section = "{secure_audio}|{lines}|a=mid:0|a=setup:active"
  one = first("a=group:BUNDLE 0|{section}")
  expect role(one) == :passive

  off = section.replace("m=audio 9 ", "m=audio 0 ")
  two = after(one, "a=group:BUNDLE 1|{off}|{secure_audio}|{lines}|a=mid:1|a=setup:actpass")
  expect changes(two) == "0 ended, 1 new, closed 0" and continued(two) == "new"
  expect ports(two) == "0 5000" and role(two) == :active
}
