// Writes offers, and has them answered. An offer's lines have a | between them.

import /offer_answer { Answer }
import /src/capabilities { Capabilities }
import ./servers { demo_server, plain_server }
import ./summaries { outcomes }

pub const audio = "m=audio 4000 RTP/AVP 0"
pub const video = "m=video 4002 RTP/AVP 96|a=rtpmap:96 VP8/90000"
pub const no_audio = "m=audio 0 RTP/AVP 0"
pub const pair = "{audio}|a=mid:0|{video}|a=mid:1"
pub const in_ipv6 = "c=IN IP6 2001:db8::7"
pub const secure_audio = "m=audio 9 UDP/TLS/RTP/SAVPF 0"

// Sections that bundles can be made of, each named by its mid.
pub fn section_named(mid: Str) -> Text {
  lines = match mid {
    "a" => "m=audio 1 RTP/AVP 0"
    "b" => "m=audio 2 RTP/AVP 0"
    "c" => "m=audio 3 RTP/AVP 0"
    "alaw" => "m=audio 4 RTP/AVP 8"
    "secure" => "m=audio 5 UDP/TLS/RTP/SAVPF 0|a=fingerprint:x"
    "only" => "m=audio 0 RTP/AVP 0|a=bundle-only"
    else => "m=audio 0 RTP/AVP 0"
  }

  "{lines}|a=mid:{mid}"
}

// Returns an offer from 192.0.2.1 that goes on with these lines. They may begin with a c= line, to
// give the session another address.
pub fn offer(lines: Str) -> Text {
  address = if lines.starts_with("c=") { "" } else { "c=IN IP4 192.0.2.1|" }
  "v=0|{address}{lines}".replace("|", "\r\n")
}

pub fn first(lines: Str, given: Capabilities = demo_server()) -> Answer {
  offer_answer.negotiate(offer(lines), given)
}

pub fn after(last: Answer, lines: Str, given: Capabilities = demo_server()) -> Answer {
  offer_answer.negotiate(offer(lines), given, last)
}

// Gives the reason that this whole text gets no answer, or "" if it gets one.
pub fn problem_with(text: Str, given: Capabilities = demo_server(), last: Answer? = none) -> Text {
  _ = offer_answer.negotiate(text, given, last) catch problem {
    return offer_answer.explain_problem(problem)
  }

  ""
}

// Gives each section's direction or reason, when the plain server answers these lines.
pub fn plain_outcomes(lines: Str) -> Text { outcomes(first(lines, plain_server())) }
