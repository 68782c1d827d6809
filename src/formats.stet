// Decides which of a section's formats to use.

part proofs/formats

import ./capabilities { Format }
import ./codec { Codec, Encoding, PayloadType }
import ./codec_limit
import ./fmtp
import ./format_lines { FormatLines, looks_like_rtcp, offers }
import ./pairing
import ./sdp

// A format that the server can handle, under its own number.
pub data LocalFormat { codec: Codec, feedback: List<Text> }

// A format that both sides can handle.
pub data AgreedFormat {
  // The number that's in the packets, in both directions. It's the offer's.
  payload_type: PayloadType,
  // The number that the server gave this format in its capabilities.
  local_payload_type: PayloadType,
  encoding: Encoding,
  // The answer's parameters, which say what the server will receive.
  parameters: Text,
  // The offer's parameters, which say what the other side will receive.
  remote_parameters: Text,
  // The RTCP feedback that both sides support, such as "nack pli".
  feedback: List<Text>,
  // The numbers of the formats whose packets this one repeats. A retransmission format has one. A
  // redundancy format that has none may repeat any of the stream's media at its clock rate.
  originals: List<PayloadType>,
}

pub spec fn are_safe_to_copy(local_formats: [LocalFormat]) -> Bool {
  every local in local_formats {
    sdp.is_one_line(local.codec.parameters.text)
      and every kind in local.feedback { sdp.is_one_line(kind) }
  }
}

pub spec fn AgreedFormat.is_safe_to_copy(self) -> Bool {
  opaque

  sdp.is_word(@encoding.name)
    and sdp.is_one_line(@parameters)
    and every kind in @feedback { sdp.is_one_line(kind) }
}

// Why a format was left out of the answer.
pub table DropReason | message: Str {
  malformed          | "its number, rtpmap or fmtp can't be read"
  undescribed        | "it has no rtpmap"
  unsupported        | "the server doesn't have this encoding"
  parameters_differ  | "the server has this encoding, but with other parameters"
  original_missing   | "the format that it repairs isn't in the answer"
  wrong_original     | "it can't repair the format that it names"
  repair_unsupported | "the server doesn't repair that format in this way"
  looks_like_rtcp    | "its number could be taken for RTCP on the same port"
  number_reused      | "its number has stood for another encoding in this stream"
  over_limit         | "the section already has as many codecs as the server allows"
}

// What a number has stood for in a stream.
pub data UsedNumber { payload_type: PayloadType, encoding: Encoding }

// A format that was left out, as the offer's m= line spells it.
pub data DroppedFormat { format: Text, reason: DropReason }

pub data Selection {
  agreed: List<AgreedFormat> = [],
  dropped: List<DroppedFormat> = [],
  // The numbers that the stream has used before, and that aren't agreed now.
  retired: List<UsedNumber> = [],
}

// Whether all that a format repairs is among these, and isn't itself a retransmission. A
// retransmission format has to repair something.
pub spec fn has_originals_in(format: AgreedFormat, agreed: [AgreedFormat]) -> Bool {
  (if format.encoding.is_named("rtx") { format.originals.size == 1 })
    and every number in format.originals {
      any original in agreed {
        original.payload_type == number
          and not original.encoding.is_named("rtx")
          and original.encoding.clock_rate == format.encoding.clock_rate
      }
    }
}

// Whether a format is the one that the offer gave its number to, and both sides' parameters name
// the originals that it's reported to have.
pub spec fn is_offered(format: AgreedFormat, section: sdp.Section) -> Bool {
  offers(section, format.payload_type, format.encoding, format.remote_parameters)
    and format.originals == fmtp.originals_in(format.remote_parameters, format.encoding.name)
    and fmtp.spells_originals(format.parameters, format.encoding.name, format.originals)
}

// Whether the server listed a format under the number that's reported for it, with parameters that
// fit the offer's, and for each of its originals.
pub spec fn is_listed(format: AgreedFormat, agreed: [AgreedFormat], listed: [Format]) -> Bool {
  any own in listed {
    own.payload_type == format.local_payload_type
      and codec.spells(own.encoding, format.encoding)
      and suits(format, agreed, own.parameters)
  }
}

spec fn suits(format: AgreedFormat, agreed: [AgreedFormat], own_parameters: Str) -> Bool {
  name = format.encoding.name
  fmtp.fit(name, format.remote_parameters, own_parameters)
    and (if fmtp.is_copied(name) { format.parameters == own_parameters })
    and suits_unnamed(format, agreed, own_parameters)
    and every number in format.originals {
      any original in agreed {
        original.payload_type == number
          and fmtp.originals_in(own_parameters, name).has(original.local_payload_type)
      }
    }
}

// Whether a redundancy format that names no originals has something to repeat, and the server
// listed it for all that it could. A server's format that names none is for any.
spec fn suits_unnamed(format: AgreedFormat, agreed: [AgreedFormat], own_parameters: Str) -> Bool {
  if format.encoding.is_named("red") and format.originals.size == 0 {
    listed = fmtp.originals_in(own_parameters, format.encoding.name)
    (any other in agreed { could_wrap(format, other) }) and every other in agreed {
      if could_wrap(format, other) { listed.size == 0 or listed.has(other.local_payload_type) }
    }
  }
}

pub spec fn could_wrap(format: AgreedFormat, other: AgreedFormat) -> Bool {
  other.encoding.carries_media() and other.encoding.clock_rate == format.encoding.clock_rate
}

// The same, of the server's formats once they've been read.
pub spec fn is_local(
  format: AgreedFormat,
  agreed: [AgreedFormat],
  local_formats: [LocalFormat],
) -> Bool {
  any local in local_formats {
    local.codec.payload_type == format.local_payload_type
      and format.encoding.is_same_as(local.codec.encoding)
      and suits(format, agreed, local.codec.parameters.text)
  }
}

pub spec fn are_read_from(local_formats: [LocalFormat], listed: [Format]) -> Bool {
  every local in local_formats {
    any own in listed {
      own.payload_type == local.codec.payload_type
        and codec.spells(own.encoding, local.codec.encoding)
        and own.parameters == local.codec.parameters.text
    }
  }
}

// Whether any of these formats that has this number has this encoding.
spec fn only_use_for(agreed: [AgreedFormat], number: PayloadType, encoding: Encoding) -> Bool {
  every format in agreed {
    if format.payload_type == number {
      format.encoding.name.equals_no_case_ascii(encoding.name)
        and format.encoding.clock_rate == encoding.clock_rate
        and format.encoding.channels == encoding.channels
    }
  }
}

// Whether a number isn't agreed for another encoding, and is remembered whether it's agreed or not.
pub spec fn keep_number(
  agreed: [AgreedFormat],
  retired: [UsedNumber],
  number: PayloadType,
  encoding: Encoding,
) -> Bool {
  only_use_for(agreed, number, encoding)
    and ((any format in agreed { format.payload_type == number })
      or any used in retired { used.payload_type == number and used.encoding == encoding })
}

// Whether a word of the offer's m= line was either agreed or given a reason.
pub spec fn is_accounted_for(word: Str, agreed: [AgreedFormat], dropped: [DroppedFormat]) -> Bool {
  agreed.any(format => word == "{format.payload_type}") or dropped.any(each => each.format == word)
}

spec fn is_among(word: Str, codecs: [Codec]) -> Bool {
  codecs.any(each => word == "{each.payload_type}")
}

// The agreed formats are in the offer's order, which is its order of preference.
pub fn select(
  section: sdp.Section,
  local_formats: [LocalFormat],
  may_be_muxed: Bool,
  used: [UsedNumber] = [],
  max_codecs: u32 = 0,
) -> Selection {
  claim if may_be_muxed {
    every format in result.agreed { not looks_like_rtcp(format.payload_type) }
  }

  claim every number in used {
    keep_number(result.agreed, result.retired, number.payload_type, number.encoding)
  }

  claim every format in result.agreed { has_originals_in(format, result.agreed) }
  claim every format in result.agreed { is_local(format, result.agreed, local_formats) }
  claim every format in result.agreed { is_offered(format, section) }
  claim if are_safe_to_copy(local_formats) {
    every format in result.agreed { format.is_safe_to_copy() }
  }

  claim every word in section.formats { is_accounted_for(word, result.agreed, result.dropped) }
  claim codec_limit.fit_limit(result.agreed, result.dropped, max_codecs)

  lines = FormatLines.of(section)
  var selection = Selection {}, offered = List<Codec>()
  listed = Set.of(section.formats).keys()
  for at, format in listed {
    invariant not codec_limit.blame_limit(selection.dropped)
    invariant every word in listed[..at] {
      is_accounted_for(word, selection.agreed, selection.dropped) or is_among(word, offered)
    }

    invariant every each in offered {
      offers(section, each.payload_type, each.encoding, each.parameters.text)
    }

    invariant if may_be_muxed {
      every each in offered { not looks_like_rtcp(each.payload_type) }
    }

    offered.push(lines.codec(format, may_be_muxed) catch reason {
      selection.dropped.push(DroppedFormat { format, reason })
      continue
    })
  }

  // An offer may list a format before its original, so originals are settled first.
  candidates = offered.sorted_by(each => Int(each.encoding.layer()))
  for at, candidate in candidates {
    invariant not codec_limit.blame_limit(selection.dropped)
    invariant every word in listed {
      is_accounted_for(word, selection.agreed, selection.dropped)
        or is_among(word, candidates[at..])
    }

    invariant every format in selection.agreed {
      every later in candidates[at..] {
        Int(format.encoding.layer()) <= Int(later.encoding.layer())
      }
    }

    invariant every format in selection.agreed { is_local(format, selection.agreed, local_formats) }
    invariant every format in selection.agreed { has_originals_in(format, selection.agreed) }
    invariant if are_safe_to_copy(local_formats) {
      every format in selection.agreed { format.is_safe_to_copy() }
    }

    invariant follow_originals(selection.agreed, local_formats)
    invariant every format in selection.agreed { is_offered(format, section) }
    invariant every number in used {
      only_use_for(selection.agreed, number.payload_type, number.encoding)
    }

    invariant every format in selection.agreed {
      offered.any(each => each.payload_type == format.payload_type)
    }

    agreed = pairing.agree(candidate, selection.agreed, lines, local_formats, used) catch reason {
      selection.dropped.push(DroppedFormat { format: "{candidate.payload_type}", reason })
      continue
    }

    proof one_more_follows(selection.agreed, agreed, local_formats)
    selection.agreed.push(agreed)
  }

  // This comes last, so that a format which is left out anyway keeps its own reason.
  if max_codecs > 0 {
    spec unlimited = selection.agreed
    codec_limit.apply(edit selection, max_codecs)
    proof codec_limit.kept_formats_still_fit(selection.agreed, unlimited, local_formats)
  }

  // The proof can do without this, but takes much longer.
  prove every word in section.formats {
    is_accounted_for(word, selection.agreed, selection.dropped)
  }

  spec unsorted = selection.agreed
  selection.agreed.sort_by(
    format => offered.find_where(each => each.payload_type == format.payload_type)
      else panic("it was offered")
  )
  proof order_is_irrelevant(unsorted, selection.agreed, local_formats)
  selection.retired = used.filter(
    number => not selection.agreed.any(format => format.payload_type == number.payload_type)
  )
  selection
}
