// Answers a call's SDP offers.

// Offers come from strangers, so none may be able to make a call panic.
must not panic

import ./src/addresses
import ./src/capabilities { BadCapabilities, Capabilities }
import ./src/changes { Changes }
import ./src/connection { Connection }
import ./src/formats { DropReason }
import ./src/layout
import ./src/negotiation { Refusal, Section }
import ./src/origin { Origin }
import ./src/past { Past }
import ./src/reader
import ./src/sdp { BadOffer }
import ./src/writer

pub data Answer {
  // The SDP to send back.
  text: Text,
  // One for each of the offer's media sections, in the same order.
  sections: List<Section>,
  connections: List<Connection>,
  // The numbers on its o= line.
  origin: Origin,
  changes: Changes,
}

// Why there's no answer.
pub type Problem = bad_offer(BadOffer) | bad_capabilities(BadCapabilities)

// Answers an offer. An offer that has nothing acceptable still gets an answer, which refuses every
// section. The offer is taken as bytes, since it comes from outside and needn't be valid UTF-8.
//
// For a later offer in the same call, `last` is the result of the last answer that was sent.
export fn negotiate(offer: [u8], given: Capabilities, last: Answer? = none) -> Answer
    fails Problem {
  spec offered = sdp.parse(offer.utf8_lossy())
  spec earlier = past_of(last)

  claim if succeeds { negotiation.mirrors(result.sections, offered) }
  claim if succeeds { negotiation.are_reachable(result.connections, given) }
  claim if succeeds {
    every path in result.connections {
      addresses.is_proper_or_hold(path.remote_address) and addresses.is_proper(path.local_address)
    }
  }

  claim if succeeds {
    every at, section in result.sections {
      negotiation.sends_only_if_wanted(section, offered, offered.sections[at], result.connections)
        and negotiation.flows_as_allowed(
          section,
          offered,
          offered.sections[at],
          result.connections,
          given,
        )
        and negotiation.is_for_one_host(section, offered.sections[at])
        and negotiation.is_connected_as_offered(
          section, offered, at, result.connections, given, earlier,
        )
        and negotiation.is_muxed_if_needed(section, offered.sections[at], result.connections)
        and negotiation.has_keys_if_secure(section, result.connections)
        and negotiation.is_distinct_from_rtcp(section, result.connections)
        and negotiation.keeps_originals(section)
        and negotiation.respects_limit(section, given)
        and negotiation.has_shared_formats(section, offered.sections[at], given)
    }
  }

  claim if succeeds {
    reader.has_lines(
      result.text,
      layout.answer_lines(result.origin, offered, given, result.sections, result.connections),
    )
  }

  claim if succeeds { reader.has_sections(result.text, result.sections) }

  claim if succeeds { result.sections.size >= earlier.sections.size }
  claim if succeeds { earlier.is_continued_in(result.connections, given) }
  claim if succeeds {
    every at, section in result.sections {
      negotiation.keeps_numbers(section, at, earlier)
        and earlier.keeps_transport(at, result.sections, result.connections, offered, given)
    }
  }

  // The version stays just if the last answer's o= line would give the last answer's text.
  claim if succeeds and last is some(before) {
    is_same = before.text == layout.on_the_wire(
      layout.answer_lines(before.origin, offered, given, result.sections, result.connections)
    )

    result.origin.session_id == before.origin.session_id
      and result.origin.version == before.origin.version + if is_same { 0 } else { 1 }
  }

  claim if succeeds and last is none {
    result.origin.session_id == given.session_id and result.origin.version == given.session_version
  }

  claim if succeeds {
    max(result.origin.session_id, result.origin.version) <= Int.max_value()
  }

  var origin = last?.origin
    else Origin { session_id: given.session_id, version: given.session_version }
  origin.check() catch bad { fail Problem.bad_capabilities(bad) }
  server = capabilities.check(given) catch bad { fail Problem.bad_capabilities(bad) }
  offer_text = offer.utf8_lossy()
  parsed = sdp.parse(offer_text) catch bad { fail Problem.bad_offer(bad) }
  past = past_of(last)
  if parsed.sections.size < past.sections.size {
    fail Problem.bad_offer(BadOffer { line_number: offer_text.lines().size, flaw: :fewer_sections })
  }

  for line in given.section_attributes {
    if not 0 <= line.section < parsed.sections.size {
      fail Problem.bad_capabilities(BadCapabilities {
        message: "the offer has no section {line.section}",
      })
    }
  }

  agreement = negotiation.settle(parsed, server, past)
  var text = writer.write(origin, parsed, given, agreement)
  if last is some(before) and text != before.text {
    origin = origin.next() catch bad { fail Problem.bad_capabilities(bad) }
    text = writer.write(origin, parsed, given, agreement)
  }

  proof reader.answer_reads_back(origin, parsed, given, agreement, text)
  changed = changes.between(past, agreement)
  Answer {
    text,
    sections: agreement.sections,
    connections: agreement.connections,
    origin,
    changes: changed,
  }
}

fn past_of(last: Answer?) -> Past {
  answer = last else return Past {}
  Past { sections: answer.sections, connections: answer.connections }
}

// These three put a reason into words, for a log.
export fn explain_problem(problem: Problem) -> Text {
  match problem {
    :bad_offer(bad) => "line {bad.line_number} of the offer: {bad.flaw.message}"
    :bad_capabilities(bad) => "the server's capabilities: {bad.message}"
  }
}

export fn explain_refusal(refusal: Refusal) -> Text { refusal.message }

export fn explain_drop(reason: DropReason) -> Text { reason.message }
