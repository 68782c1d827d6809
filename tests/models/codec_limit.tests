// Answers drawn calls with and without a limit on codecs, and checks that the limit only takes away
// what it should.

import /offer_answer { Answer }
import /src/capabilities { Capabilities, Format }
import /src/formats { AgreedFormat, DroppedFormat }
import /tests/helpers/calls { after, first }
import /tests/helpers/servers { demo_server }
import /tests/helpers/summaries { stream }

// Formats are numbered from 96, so these often name one, and later offers often reuse one.
type Number = u8 where 96 <= it <= 101
type Limit = u32 where it <= 3
type Plain = opus | pcmu | pcma | gsm
type Choice = plain(Plain) | aid(Aid) | rtx(Number) | red(Number, Number) | any_red

// The registered formats that give a decoder nothing to play, other than rtx and red.
table Aid        | encoding: Str {
  keys           | "telephone-event/8000"           // RFC 4733
  tones          | "tone/8000"                      // RFC 4733
  noise          | "CN/8000"                        // RFC 3389
  parity         | "parityfec/8000"                 // RFC 3009
  uneven         | "ulpfec/8000"                    // RFC 5109
  interleaved    | "1d-interleaved-parityfec/8000"  // RFC 6015
  raptor         | "raptorfec/8000"                 // RFC 6682
  flexible       | "flexfec/8000"                   // RFC 8627
  flexible_draft | "flexfec-03/8000"
}

data Step { choices: [Choice; 6], limit: Limit }

table Plain.encoding(self) -> Str {
  :opus => "opus/48000/2"
  :pcmu => "PCMU/8000"
  :pcma => "PCMA/8000"
  :gsm  => "GSM/8000"
}

fn Step.offer(self) -> Text {
  var text = "m=audio 4000 RTP/AVP 96 97 98 99 100 101"
  for at, choice in @choices {
    (encoding, parameters): (Str, Text) = match choice {
      :plain(plain) => (plain.encoding(), "")
      :aid(aid) => (aid.encoding, "")
      :rtx(original) => ("rtx/8000", "apt={original}")
      :red(one, other) => ("red/8000", "{one}/{other}")
      :any_red => ("red/8000", "")
    }

    text.add("|a=rtpmap:{96 + at} {encoding}|a=fmtp:{96 + at} {parameters}")
  }

  text
}

// It lacks GSM, and has no rtx for PCMA or for its first red.
fn server_with(limit: u32) -> Capabilities {
  var given = demo_server()
  given.audio.max_codecs = limit
  given.audio.formats.append([
    Format { payload_type: 8, encoding: "PCMA/8000" },
    Format { payload_type: 50, encoding: "red/8000", parameters: "0/0" },
    Format { payload_type: 51, encoding: "red/8000", parameters: "0/8" },
    Format { payload_type: 52, encoding: "rtx/8000", parameters: "apt=0" },
    Format { payload_type: 53, encoding: "rtx/8000", parameters: "apt=51" },
  ])

  for aid in Aid.all {
    given.audio.formats.push(Format { payload_type: u8(40 + Int(aid)), encoding: aid.encoding })
  }

  given
}

fn is_codec(format: AgreedFormat) -> Bool { format.encoding.name[..] is "opus" | "PCMU" | "PCMA" }

fn stays(format: AgreedFormat, all: [AgreedFormat], codecs: [AgreedFormat]) -> Bool {
  if is_codec(format) { return codecs.has(format) }
  if format.encoding.name == "red" and format.originals.is_empty() {
    return codecs.any(codec => codec.encoding.clock_rate == 8000)
  }

  all.all(other => not format.originals.has(other.payload_type) or stays(other, all, codecs))
}

fn check_limit(limited: Answer, free: Answer, limit: Limit) {
  if limited.sections[0].outcome is :accepted(accepted) { expect accepted.formats.any(is_codec) }
  if limit == 0 or free.sections[0].outcome is :refused(_) {
    expect limited == free
    return
  }

  all = stream(free, 0).formats
  shared = all.filter(is_codec)
  kept = all.filter(format => stays(format, all, shared.first_items(limit)))
  expect stream(limited, 0).formats == kept and limited.connections == free.connections

  cut = all.filter(format => not kept.has(format)).map(format => DroppedFormat {
    format: "{format.payload_type}",
    reason: if is_codec(format) { :over_limit } else { :original_missing },
  })

  expect limited.sections[0].dropped.sorted_by(each => each.format[..])
    == (free.sections[0].dropped + cut).sorted_by(each => each.format[..])
}

test "the limit takes only the later codecs and their repairs" (start: Step, steps: [Step; 3]) {
  var last = first(start.offer(), server_with(start.limit))
  check_limit(last, first(start.offer(), server_with(0)), start.limit)
  for step in steps {
    answer = after(last, step.offer(), server_with(step.limit))
    check_limit(answer, after(last, step.offer(), server_with(0)), step.limit)
    last = answer
  }
}

test "any three formats beside two codecs lose only what they should" {
  choices: List<Choice> = [
    :plain(:opus),
    :plain(:pcma),
    :any_red,
    :red(99, 99),
    :red(99, 100),
    :rtx(97),
    :rtx(99),
    :rtx(100),
  ]
  for a in choices {
    for b in choices {
      for c in choices {
        step = Step { choices: [a, b, c, :plain(:pcmu), :plain(:pcma), :aid(:keys)], limit: 0 }
        free = first(step.offer(), server_with(0))
        for limit in [Limit(1), 2] {
          check_limit(first(step.offer(), server_with(limit)), free, limit)
        }
      }
    }
  }
}

test "nothing but a codec keeps a stream accepted, or takes a codec's place" {
  (aid, last) = (Choice.aid(each(Aid.all)), Choice.plain(each(:pcmu, :gsm)))
  step = Step { choices: [aid, :any_red, :rtx(96), :red(96, 96), aid, last], limit: 1 }
  check_limit(first(step.offer(), server_with(1)), first(step.offer(), server_with(0)), 1)
}
