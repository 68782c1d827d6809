// Which sections share one connection.

import ./helpers/calls { first, section_named }
import ./helpers/servers { plain_server }
import ./helpers/summaries { outcomes }

// Gives each section's remote port and bundle, or else its reason.
fn bundled(groups: Str, mids: Str) -> Text {
  group_lines = groups.split(',').map(group => "a=group:{group}").join("|")
  answer =
    first("{group_lines}|{mids.words().map(mid => section_named(mid)).join("|")}", plain_server())
  answer.sections
    .map(section => match section.outcome {
      :accepted(stream) => {
        path = answer.connections[stream.connection]
        "{path.remote_port}({path.bundled_mids.join(" ")})"
      }
      :refused(reason) => "{reason.name}"
    })
    .join(" ")
}

test bundled {
  "BUNDLE a b c", "a b c"          => "1(a b c) 1(a b c) 1(a b c)"
  "BUNDLE b a", "a b c"            => "2(b a) 2(b a) 3()"
  "BUNDLE a,BUNDLE b a c", "a b c" => "1(a) 2(b c) 2(b c)"
  "BUNDLE gone a a", "a"           => "1(a)"
  "LS a b", "a b"                  => "1() 2()"
  "BUNDLE alaw a b", "alaw a b"    => "no_common_format 1(a b) 1(a b)"
  "BUNDLE a off", "a off"          => "1(a) disabled"
  "BUNDLE a secure", "a secure"    => "1(a) 5()"
  "BUNDLE only a", "only a"        => "1(a only) 1(a only)"
  "BUNDLE alaw only", "alaw only"  => "no_common_format needs_bundle"
  "BUNDLE c only", "a b only c"    => "1() 2() no_transport no_transport"
}

test "a server that can't bundle gives each section its own port" {
  var given = plain_server()
  given.multiplexing = each(:separate, :rtcp)
  sections = ["a", "b", "only"].map(mid => section_named(mid)).join("|")
  answer = first("a=group:BUNDLE a b only|{sections}", given)
  expect outcomes(answer) == "sendrecv sendrecv needs_bundle"
  expect answer.connections.map(path => path.bundled_mids.size) == [0, 0]
}

test "a bundle is answered with its accepted sections, on one port" {
  sections =
    ["8|a=mid:a", "0|a=mid:b|a=rtcp-mux", "0|a=mid:c"].map(rest => "m=audio 9 RTP/AVP {rest}")
  text = first("a=group:BUNDLE a b c|{sections.join("|")}", plain_server()).text
  expect text.contains("t=0 0\r\na=group:BUNDLE b c\r\nm=audio 0 ")
  expect text.count("m=audio 5000 ") == 2 and text.count("a=rtcp-mux\r\n") == 2
}
