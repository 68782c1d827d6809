// Compares the answer's text with a plain model of SPEC.md, which shares no code with the library.

import /offer_answer
import /src/capabilities { Capabilities, Format, Media, Transport }
import /src/direction { Direction }

// There are few numbers, and the server uses the same ones, so that they often collide.
type Number = u8 where 96 <= it <= 100
type Video = vp8 | vp9 | vp9_deep | av1
type Choice = video(Video) | rtx(Number)

data ModelSection {
  is_off: Bool,
  is_text: Bool,
  direction: Direction?,
  first: Video,
  more: List<Choice>,
}

data ModelServer { direction: Direction, has: [Bool; 4], repairs: [Bool; 4], ports: u8 }

// Formats are numbered from 96, and a retransmission format may name any of those, or none.
fn ModelSection.formats(self) -> List<(Int, Choice)> {
  choices = ([Choice.video(@first)] + @more).first_items(5).reversed()
  List.filled_by(choices.size, i => (96 + i, choices[i]))
}

table Video.encoding(self) -> Str {
  :vp8              => "VP8/90000"
  :vp9 or :vp9_deep => "VP9/90000"
  :av1              => "AV1/90000"
}

fn Video.parameters(self) -> Str {
  if self == :vp9_deep { "profile-id=2" } else { "" }
}

fn offer_text(session: Direction?, sections: [ModelSection]) -> Text {
  var text = "v=0\nc=IN IP4 192.0.2.1\n"
  if session is some(way) { text.add("a={way.name}\n") }
  for position, section in sections {
    numbers = section.formats().map(((number, _)) => "{number}").join(" ")
    kind = if section.is_text { "text" } else { "video" }
    text.add("m={kind} {if section.is_off { 0 } else { 9 }} RTP/AVP {numbers}\na=mid:{position}\n")
    if section.direction is some(way) { text.add("a={way.name}\n") }
    for (number, choice) in section.formats() {
      text.add(match choice {
        :video(video) =>
          "a=rtpmap:{number} {video.encoding()}\na=fmtp:{number} {video.parameters()}\n"
        :rtx(original) => "a=rtpmap:{number} rtx/90000\na=fmtp:{number} apt={original}\n"
      })
    }
  }

  text
}

fn ModelServer.capabilities(self, max_codecs: u32) -> Capabilities {
  var formats = List<Format>()
  for video in Video.all {
    number = u8(96 + 2 * Int(video))
    if not @has[Int(video)] { continue }
    formats.push(Format {
      payload_type: number,
      encoding: video.encoding(),
      parameters: video.parameters(),
    })

    if @repairs[Int(video)] {
      formats.push(Format {
        payload_type: number + 1,
        encoding: "rtx/90000",
        parameters: "apt={number}",
      })
    }
  }

  Capabilities {
    protocols: ["RTP/AVP"],
    video: Media { direction: @direction, formats, max_codecs },
    transports: List.filled_by(@ports, i => Transport { address: "x", port: u16(5000 + i) }),
  }
}

fn ModelServer.kept(self, section: ModelSection, limit: u32) -> List<(Int, Choice)> {
  offered = section.formats()
  shared = offered.filter(((_, choice)) => choice is :video(video) and @has[Int(video)])
  codecs = if limit == 0 { shared[..] } else { shared.first_items(limit) }
  offered.filter(((number, choice)) => match choice {
    :video(_) => codecs.has((number, choice))
    :rtx(original) => codecs.any(
      ((its, other)) => its == original and other is :video(video) and @repairs[Int(video)]
    )
  })
}

table answered(offered: Direction, local: Direction) -> Str {
  :sendrecv              | :sendrecv              => "sendrecv"
  :sendrecv or :recvonly | :sendrecv or :sendonly => "sendonly"
  :sendrecv or :sendonly | :sendrecv or :recvonly => "recvonly"
  _                      | _                      => "inactive"
}

fn expected_lines(
  session: Direction?,
  sections: [ModelSection],
  server: ModelServer,
  limit: u32,
) -> List<Text> {
  var lines = List<Text>(), used_ports = 0
  for position, section in sections {
    kept = server.kept(section, limit)
    if section.is_off or section.is_text or kept.is_empty() or used_ports == server.ports {
      numbers = section.formats().map(((number, _)) => "{number}").join(" ")
      lines.push("m={if section.is_text { "text" } else { "video" }} 0 RTP/AVP {numbers}")
      lines.push("a=mid:{position}")
      continue
    }

    lines.push(
      "m=video {5000 + used_ports} RTP/AVP {kept.map(((number, _)) => "{number}").join(" ")}"
    )
    lines.push("a=mid:{position}")
    lines.push("a={answered(section.direction else session else :sendrecv, server.direction)}")
    used_ports += 1
    for (number, choice) in kept {
      match choice {
        :video(video) => {
          lines.push("a=rtpmap:{number} {video.encoding()}")
          if video == :vp9_deep { lines.push("a=fmtp:{number} profile-id=2") }
        }
        :rtx(original) =>
          lines.append(["a=rtpmap:{number} rtx/90000", "a=fmtp:{number} apt={original}"])
      }
    }
  }

  lines
}

fn check_against_model(session: Direction?, sections: [ModelSection], server: ModelServer) {
  for limit in [u32(0), 1, 2] {
    text = offer_answer.negotiate(offer_text(session, sections), server.capabilities(limit)).text
    lines = text.lines().filter(line => line.starts_with("m=") or line.starts_with("a="))
    expect lines.join("\n") == expected_lines(session, sections, server, limit).join("\n")
  }
}

test "the answer is the model's" (
  session: Direction?,
  sections: List<ModelSection>,
  server: ModelServer,
) {
  check_against_model(session, sections, server)
}

test "every section of three formats is answered as the model does" {
  choices =
    Video.all.map(video => Choice.video(video)) + List.filled_by(4, i => Choice.rtx(Number(96 + i)))
  server = ModelServer {
    direction: :sendrecv,
    has: [true, true, true, false],
    repairs: [true, false, true, false],
    ports: 1,
  }

  for first in Video.all {
    for second in choices {
      for third in choices {
        section = ModelSection {
          is_off: false,
          is_text: false,
          direction: none,
          first,
          more: [second, third],
        }

        check_against_model(none, [section], server)
      }
    }
  }
}
