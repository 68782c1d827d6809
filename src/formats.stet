// Decides which of a section's formats to use.

part formats_meaning, proofs/formats

import ./capabilities { Format }
import ./codec { Codec, Encoding, PayloadType }
import ./codec_limit
import ./fmtp
import ./format_lines { FormatLines, looks_like_rtcp, offers }
import ./pairing
import ./sdp

// A format that the server can handle, under its own number.
pub data LocalFormat { codec: Codec, feedback: List<Text> }

// A format that both sides can handle.
pub data AgreedFormat {
  // The number that's in the packets, in both directions. It's the offer's.
  payload_type: PayloadType,
  // The number that the server gave this format in its capabilities.
  local_payload_type: PayloadType,
  encoding: Encoding,
  // The answer's parameters, which say what the server will receive.
  parameters: Text,
  // The offer's parameters, which say what the other side will receive.
  remote_parameters: Text,
  // The RTCP feedback that both sides support, such as "nack pli".
  feedback: List<Text>,
  // The numbers of the formats whose packets this one repeats. A retransmission format has one. A
  // redundancy format that has none may repeat any of the stream's media at its clock rate.
  originals: List<PayloadType>,
}

// Why a format was left out of the answer.
pub table DropReason | message: Str {
  malformed          | "its number, rtpmap or fmtp can't be read"
  undescribed        | "it has no rtpmap"
  unsupported        | "the server doesn't have this encoding"
  parameters_differ  | "the server has this encoding, but with other parameters"
  original_missing   | "the format that it repairs isn't in the answer"
  wrong_original     | "it can't repair the format that it names"
  repair_unsupported | "the server doesn't repair that format in this way"
  looks_like_rtcp    | "its number could be taken for RTCP on the same port"
  number_reused      | "its number has stood for another encoding in this stream"
  over_limit         | "the section already has as many codecs as the server allows"
}

// What a number has stood for in a stream.
pub data UsedNumber { payload_type: PayloadType, encoding: Encoding }

// A format that was left out, as the offer's m= line spells it.
pub data DroppedFormat { format: Text, reason: DropReason }

pub data Selection {
  agreed: List<AgreedFormat> = [],
  dropped: List<DroppedFormat> = [],
  // The numbers that the stream has used before, and that aren't agreed now.
  retired: List<UsedNumber> = [],
}

// The agreed formats are in the offer's order, which is its order of preference.
pub fn select(
  section: sdp.Section,
  local_formats: [LocalFormat],
  may_be_muxed: Bool,
  used: [UsedNumber] = [],
  max_codecs: u32 = 0,
) -> Selection {
  claim if may_be_muxed {
    every format in result.agreed { not looks_like_rtcp(format.payload_type) }
  }

  claim every number in used {
    keep_number(result.agreed, result.retired, number.payload_type, number.encoding)
  }

  claim every format in result.agreed { has_originals_in(format, result.agreed) }
  claim every format in result.agreed { is_local(format, result.agreed, local_formats) }
  claim every format in result.agreed { is_offered(format, section) }
  claim if are_safe_to_copy(local_formats) {
    every format in result.agreed { format.is_safe_to_copy() }
  }

  claim every word in section.formats { is_accounted_for(word, result.agreed, result.dropped) }
  claim codec_limit.fit_limit(result.agreed, result.dropped, max_codecs)

  lines = FormatLines.of(section)
  var selection = Selection {}, offered = List<Codec>()
  listed = Set.of(section.formats).keys()
  for at, format in listed {
    invariant not codec_limit.blame_limit(selection.dropped)
    invariant every word in listed[..at] {
      is_accounted_for(word, selection.agreed, selection.dropped) or is_among(word, offered)
    }

    invariant every each in offered {
      offers(section, each.payload_type, each.encoding, each.parameters.text)
    }

    invariant if may_be_muxed {
      every each in offered { not looks_like_rtcp(each.payload_type) }
    }

    offered.push(lines.codec(format, may_be_muxed) catch reason {
      selection.dropped.push(DroppedFormat { format, reason })
      continue
    })
  }

  // An offer may list a format before its original, so originals are settled first.
  candidates = offered.sorted_by(each => Int(each.encoding.layer()))
  for at, candidate in candidates {
    invariant not codec_limit.blame_limit(selection.dropped)
    invariant every word in listed {
      is_accounted_for(word, selection.agreed, selection.dropped)
        or is_among(word, candidates[at..])
    }

    invariant every format in selection.agreed {
      every later in candidates[at..] {
        Int(format.encoding.layer()) <= Int(later.encoding.layer())
      }
    }

    invariant every format in selection.agreed { is_local(format, selection.agreed, local_formats) }
    invariant every format in selection.agreed { has_originals_in(format, selection.agreed) }
    invariant if are_safe_to_copy(local_formats) {
      every format in selection.agreed { format.is_safe_to_copy() }
    }

    invariant follow_originals(selection.agreed, local_formats)
    invariant every format in selection.agreed { is_offered(format, section) }
    invariant every number in used {
      only_use_for(selection.agreed, number.payload_type, number.encoding)
    }

    invariant every format in selection.agreed {
      offered.any(each => each.payload_type == format.payload_type)
    }

    agreed = pairing.agree(candidate, selection.agreed, lines, local_formats, used) catch reason {
      selection.dropped.push(DroppedFormat { format: "{candidate.payload_type}", reason })
      continue
    }

    proof one_more_follows(selection.agreed, agreed, local_formats)
    selection.agreed.push(agreed)
  }

  // This comes last, so that a format which is left out anyway keeps its own reason.
  if max_codecs > 0 {
    spec unlimited = selection.agreed
    codec_limit.apply(edit selection, max_codecs)
    proof codec_limit.kept_formats_still_fit(selection.agreed, unlimited, local_formats)
  }

  // The proof can do without this, but takes much longer.
  prove every word in section.formats {
    is_accounted_for(word, selection.agreed, selection.dropped)
  }

  spec unsorted = selection.agreed
  selection.agreed.sort_by(
    format => offered.find_where(each => each.payload_type == format.payload_type)
      else panic("it was offered")
  )
  proof order_is_irrelevant(unsorted, selection.agreed, local_formats)
  selection.retired = used.filter(
    number => not selection.agreed.any(format => format.payload_type == number.payload_type)
  )
  selection
}
