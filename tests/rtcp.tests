// When RTCP shares a port with RTP, and the numbers that this rules out.

import /src/capabilities { Capabilities }
import ./helpers/calls { audio, first }
import ./helpers/servers { demo_server, plain_server }
import ./helpers/summaries { formats, lines_with, outcomes, reasons }

test "a number that looks like RTCP is left out if RTCP shares its port" {
  vp8 = "a=rtpmap:72 VP8/90000|a=rtpmap:97 rtx/90000|a=fmtp:97 apt=72"
  h264 = "a=rtpmap:96 H264/90000|a=fmtp:96 packetization-mode=1;profile-level-id=42e01f"
  video = "m=video 4000 RTP/AVP 72 97 96|{vp8}|{h264}"
  expect formats(first("{video}|a=rtcp-mux")) == "96, 72 looks_like_rtcp, 97 original_missing"
  expect formats(first(video)) == "72 97 96"
}

test "each number is agreed unless RTCP might share its port and be taken for it" {
  given = Capabilities { ..demo_server(), multiplexing: each(:separate, :rtcp, :bundle) }
  group = each("", "a=group:BUNDLE v", "a=group:bundle a v", "a=group:BUNDLE a", "a=group:LS a v")
  mux = each("", "a=rtcp-mux", "a=rtcp-mux-only")
  is_asked = mux != "" and given.multiplexing != :separate
  is_bundled = given.multiplexing == :bundle and group is "a=group:BUNDLE v" | "a=group:bundle a v"

  all = List.filled_by(128, number => number)
  rtpmaps = all.map(number => "a=rtpmap:{number} VP8/90000").join("|")
  video = "m=video 4002 RTP/AVP {all.map(number => "{number}").join(" ")}|a=mid:v|{mux}|{rtpmaps}"
  section = first("{group}|m=audio 4000 RTP/AVP 0|a=mid:a|{video}", given).sections[1]
  :accepted(stream) = section.outcome else {
    expect given.multiplexing == :separate and section.outcome == :refused(:needs_rtcp_mux)
    return
  }

  // RTCP's packet types are 192 to 223, in the byte where RTP has its marker bit and its number.
  unsafe = all.filter(number => (is_asked or is_bundled) and 192 <= 128 + number <= 223)
  expect stream.formats.map(format => Int(format.payload_type))
    == all.filter(number => not unsafe.has(number))
  expect reasons(section.dropped) == unsafe.map(number => "{number} looks_like_rtcp").join(", ")
}

test "RTCP shares a port only if both sides want that" {
  lines = "{audio}|a=rtcp-mux|a=rtcp-mux-only|{audio}"
  expect first(lines, plain_server()).connections.map(path => path.is_rtcp_muxed) == [true, false]

  unbundled = Capabilities { ..plain_server(), multiplexing: :rtcp }
  expect first(lines, unbundled).connections.map(path => path.is_rtcp_muxed) == [true, false]

  separate = Capabilities { ..plain_server(), multiplexing: :separate }
  expect outcomes(first(lines, separate)) == "needs_rtcp_mux sendrecv"
  expect not first("{audio}|a=rtcp-mux", separate).connections[0].is_rtcp_muxed
}

test "a bundle's answer has rtcp-mux only if its carrier asked for it" {
  (one, other) = ("a=group:BUNDLE a b|m=audio 9 RTP/AVP 0|a=mid:a", "m=audio 9 RTP/AVP 0|a=mid:b")
  expect lines_with("a=rtcp-mux", first("{one}|{other}", plain_server())).is_empty()
  expect lines_with("a=rtcp-mux", first("{one}|{other}|a=rtcp-mux", plain_server())).is_empty()
  expect lines_with("a=rtcp-mux", first("{one}|a=rtcp-mux|{other}", plain_server())).size == 2
}

test "a section that needs rtcp-mux is never accepted without it" {
  needy = "m=audio 2 RTP/AVP 0|a=mid:b|a=rtcp-mux-only"
  expect lines_with("a=rtcp-mux", first(needy, plain_server())).size == 1

  // The bundle's carrier doesn't ask for rtcp-mux, so the other section has to go its own way.
  bundle = "a=group:BUNDLE a b|m=audio 1 RTP/AVP 0|a=mid:a|{needy}|a=rtcp-mux"
  expect lines_with("a=group", first(bundle, plain_server())) == ["a=group:BUNDLE a"]
  expect lines_with("m=", first(bundle, plain_server()))
    == ["m=audio 5000 RTP/AVP 0", "m=audio 5002 RTP/AVP 0"]
  expect lines_with("a=rtcp-mux", first(bundle, plain_server())).size == 1
}
