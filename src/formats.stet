// Decides which of a section's formats to use.

import ./codec { Codec, Encoding, PayloadType }
import ./sdp

// A format that the server can handle, under its own number.
pub data LocalFormat { codec: Codec, feedback: List<Text> }

// A format that both sides can handle.
pub data AgreedFormat {
  // The number that's in the packets, in both directions. It's the offer's.
  payload_type: PayloadType,
  // The number that the server gave this format in its capabilities.
  local_payload_type: PayloadType,
  encoding: Encoding,
  // The answer's parameters, which say what the server will receive.
  parameters: Text,
  // The offer's parameters, which say what the other side will receive.
  remote_parameters: Text,
  // The RTCP feedback that both sides support, such as "nack pli".
  feedback: List<Text>,
  // The numbers of the formats whose packets this one repeats. A retransmission format has one.
  originals: List<PayloadType>,
}

// Why a format was left out of the answer.
pub table DropReason | message: Str {
  malformed          | "its number, rtpmap or fmtp can't be read"
  undescribed        | "it has no rtpmap"
  unsupported        | "the server doesn't have this encoding"
  parameters_differ  | "the server has this encoding, but with other parameters"
  original_missing   | "the format that it repairs isn't in the answer"
  wrong_original     | "it can't repair the format that it names"
  repair_unsupported | "the server doesn't repair that format in this way"
}

// A format that was left out, as the offer's m= line spells it.
pub data DroppedFormat { format: Text, reason: DropReason }

pub data Selection { agreed: List<AgreedFormat> = [], dropped: List<DroppedFormat> = [] }

// Whether all that a format repairs is among these, and isn't itself a retransmission. A
// retransmission format has to repair something.
pub spec fn has_originals_in(format: AgreedFormat, agreed: [AgreedFormat]) -> Bool {
  (if format.encoding.is_named("rtx") { format.originals.size == 1 })
    and every number in format.originals {
      any original in agreed {
        original.payload_type == number and not original.encoding.is_named("rtx")
      }
    }
}

// Whether the server has this encoding under the number that's reported for it.
spec fn is_local(format: AgreedFormat, local_formats: [LocalFormat]) -> Bool {
  any local in local_formats {
    local.codec.payload_type == format.local_payload_type
      and format.encoding.is_same_as(local.codec.encoding)
  }
}

// Whether a word of the offer's m= line was either agreed or given a reason.
spec fn is_accounted_for(word: Str, selection: Selection) -> Bool {
  selection.agreed.any(format => word == "{format.payload_type}")
    or selection.dropped.any(dropped => dropped.format == word)
}

spec fn is_among(word: Str, codecs: [Codec]) -> Bool {
  codecs.any(each => word == "{each.payload_type}")
}

// The agreed formats are in the offer's order, which is its order of preference.
pub fn select(section: sdp.Section, local_formats: [LocalFormat]) -> Selection {
  claim every format in result.agreed { has_originals_in(format, result.agreed) }
  claim every format in result.agreed { is_local(format, local_formats) }
  claim every word in section.formats { is_accounted_for(word, result) }

  lines = FormatLines.of(section)
  var selection = Selection {}, offered = List<Codec>()
  listed = Set.of(section.formats).keys()
  for at, format in listed {
    invariant every word in listed[..at] {
      is_accounted_for(word, selection) or is_among(word, offered)
    }

    offered.push(lines.codec(format) catch reason {
      selection.dropped.push(DroppedFormat { format, reason })
      continue
    })
  }

  // An offer may list a format before its original, so originals are settled first.
  candidates = offered.sorted_by(each => Int(each.encoding.layer()))
  for at, candidate in candidates {
    invariant every word in listed {
      is_accounted_for(word, selection) or is_among(word, candidates[at..])
    }

    invariant every format in selection.agreed { is_local(format, local_formats) }

    invariant every format in selection.agreed {
      offered.any(each => each.payload_type == format.payload_type)
    }

    agreed = agree(candidate, selection.agreed, lines, local_formats) catch reason {
      selection.dropped.push(DroppedFormat { format: "{candidate.payload_type}", reason })
      continue
    }

    selection.agreed.push(agreed)
  }

  selection.agreed.sort_by(
    format => offered.find_where(each => each.payload_type == format.payload_type)
      else panic("it was offered")
  )
  selection
}

fn agree(
  offered: Codec,
  earlier: [AgreedFormat],
  lines: FormatLines,
  local_formats: [LocalFormat],
) -> AgreedFormat fails DropReason {
  claim if succeeds {
    has_originals_in(result, earlier) and is_local(result, local_formats)
  }

  claim if succeeds { result.payload_type == offered.payload_type }

  local_originals = renumber_originals(offered, earlier)
  for local in local_formats {
    if not local_originals.all(number => local.codec.originals.has(number)) { continue }
    parameters = codec.answer_parameters(offered, local.codec) else continue
    return AgreedFormat {
      payload_type: offered.payload_type,
      local_payload_type: local.codec.payload_type,
      encoding: offered.encoding,
      parameters,
      remote_parameters: offered.parameters.text,
      feedback: local.feedback.filter(kind => lines.offers_feedback(offered.payload_type, kind)),
      originals: offered.originals,
    }
  }

  if not local_formats.any(local => local.codec.encoding.is_same_as(offered.encoding)) {
    fail :unsupported
  }

  if offered.originals.is_empty() { fail :parameters_differ }
  fail :repair_unsupported
}

// Returns the server's numbers for a format's originals, which all have to be agreed already.
fn renumber_originals(offered: Codec, earlier: [AgreedFormat]) -> List<PayloadType>
    fails DropReason {
  offered.originals.map(number => {
    original = earlier.first_where(format => format.payload_type == number)
      else fail DropReason.original_missing
    if not offered.can_repeat(original.encoding) { fail DropReason.wrong_original }
    original.local_payload_type
  })
}

// A section's lines about its formats, by the word that each begins with.
type FormatLines {
  encodings: Map<Text, List<Text>> = Map(),
  parameters: Map<Text, List<Text>> = Map(),
  feedback: Set<Text> = Set(),
}

fn FormatLines.of(section: sdp.Section) -> FormatLines {
  var lines = FormatLines {}
  for attribute in section.attributes {
    [format, rest] = attribute.value.words_n(2) else continue
    match attribute.name[..] {
      "rtpmap" => lines.encodings.get_or_insert(format, []).push(rest)
      "fmtp" => lines.parameters.get_or_insert(format, []).push(rest)
      "rtcp-fb" => lines.feedback.add(feedback_key(format, rest))
      else => {}
    }
  }

  lines
}

fn feedback_key(format: Str, kind: Str) -> Text {
  "{format} {kind.words().list().join(" ").lower_ascii()}"
}

fn FormatLines.offers_feedback(self, payload_type: PayloadType, kind: Str) -> Bool {
  @feedback.has(feedback_key("{payload_type}", kind)) or @feedback.has(feedback_key("*", kind))
}

fn FormatLines.codec(self, format: Str) -> Codec fails DropReason {
  claim if succeeds { format == "{result.payload_type}" }

  payload_type = codec.parse_payload_type(format) else fail DropReason.malformed

  // Lines are found by spelling, so a second spelling such as 096 could give 96 a second meaning.
  if format != "{payload_type}" { fail :malformed }

  encoding = if @encodings.get(format) is some(written) and written is [first, ..] {
    if written.any(other => not other.equals_no_case_ascii(first)) { fail :malformed }
    first[..]
  } else {
    static_encoding(payload_type) else fail DropReason.undescribed
  }

  parameters = @parameters.get(format).map(lines => lines.join(";")) else ""
  Codec.parse(payload_type, encoding, parameters) else fail DropReason.malformed
}

// The numbers that need no rtpmap (RFC 3551, section 6).
table static_encoding(payload_type: PayloadType) -> Str? {
  0    => "PCMU/8000"
  3    => "GSM/8000"
  4    => "G723/8000"
  5    => "DVI4/8000"
  6    => "DVI4/16000"
  7    => "LPC/8000"
  8    => "PCMA/8000"
  9    => "G722/8000"
  10   => "L16/44100/2"
  11   => "L16/44100"
  12   => "QCELP/8000"
  13   => "CN/8000"
  14   => "MPA/90000"
  15   => "G728/8000"
  16   => "DVI4/11025"
  17   => "DVI4/22050"
  18   => "G729/8000"
  25   => "CelB/90000"
  26   => "JPEG/90000"
  28   => "nv/90000"
  31   => "H261/90000"
  32   => "MPV/90000"
  33   => "MP2T/90000"
  34   => "H263/90000"
  else => none
}
