// When RTCP shares a port with RTP, and the numbers that this rules out.

import /src/capabilities { Capabilities }
import ./helpers/calls { first }
import ./helpers/servers { demo_server }
import ./helpers/summaries { formats, reasons }

test "a number that looks like RTCP is left out if RTCP shares its port" {
  vp8 = "a=rtpmap:72 VP8/90000|a=rtpmap:97 rtx/90000|a=fmtp:97 apt=72"
  h264 = "a=rtpmap:96 H264/90000|a=fmtp:96 packetization-mode=1;profile-level-id=42e01f"
  video = "m=video 4000 RTP/AVP 72 97 96|{vp8}|{h264}"
  expect formats(first("{video}|a=rtcp-mux")) == "96, 72 looks_like_rtcp, 97 original_missing"
  expect formats(first(video)) == "72 97 96"
}

test "each number is agreed unless RTCP might share its port and be taken for it" {
  given = Capabilities { ..demo_server(), multiplexing: each(:separate, :rtcp, :bundle) }
  group = each("", "a=group:BUNDLE v", "a=group:bundle a v", "a=group:BUNDLE a", "a=group:LS a v")
  mux = each("", "a=rtcp-mux", "a=rtcp-mux-only")
  is_asked = mux != "" and given.multiplexing != :separate
  is_bundled = given.multiplexing == :bundle and group is "a=group:BUNDLE v" | "a=group:bundle a v"

  all = List.filled_by(128, number => number)
  rtpmaps = all.map(number => "a=rtpmap:{number} VP8/90000").join("|")
  video = "m=video 4002 RTP/AVP {all.map(number => "{number}").join(" ")}|a=mid:v|{mux}|{rtpmaps}"
  section = first("{group}|m=audio 4000 RTP/AVP 0|a=mid:a|{video}", given).sections[1]
  :accepted(stream) = section.outcome else {
    expect given.multiplexing == :separate and section.outcome == :refused(:needs_rtcp_mux)
    return
  }

  // RTCP's packet types are 192 to 223, in the byte where RTP has its marker bit and its number.
  unsafe = all.filter(number => (is_asked or is_bundled) and 192 <= 128 + number <= 223)
  expect stream.formats.map(format => Int(format.payload_type))
    == all.filter(number => not unsafe.has(number))
  expect reasons(section.dropped) == unsafe.map(number => "{number} looks_like_rtcp").join(", ")
}
