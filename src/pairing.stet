// Pairs one of the offer's formats with the first of the server's that fits it.

import ./codec { Codec, PayloadType }
import ./fmtp
import ./format_lines { FormatLines }
import ./formats { AgreedFormat, DropReason, LocalFormat, UsedNumber }

// `earlier` has the formats that are agreed so far, and `used` what the stream's numbers have stood
// for in earlier answers.
pub fn agree(
  offered: Codec,
  earlier: [AgreedFormat],
  lines: FormatLines,
  local_formats: [LocalFormat],
  used: [UsedNumber],
) -> AgreedFormat fails DropReason {
  claim if succeeds {
    formats.has_originals_in(result, earlier) and formats.is_local(result, earlier, local_formats)
  }

  claim if succeeds {
    result.payload_type == offered.payload_type
      and result.encoding == offered.encoding
      and result.remote_parameters == offered.parameters.text
      and result.originals == offered.originals
      and fmtp.spells_originals(result.parameters, result.encoding.name, result.originals)
  }

  claim if succeeds { not reuses_number(offered, used) }
  claim never fails :over_limit
  claim if succeeds and formats.are_safe_to_copy(local_formats) { result.is_safe_to_copy() }

  local_originals = renumber_originals(offered, earlier)
  for local in local_formats {
    listed = local.codec.originals
    neither_names_any = offered.originals.is_empty() and listed.is_empty()
    if not (neither_names_any or local_originals.all(number => listed.has(number))) { continue }
    parameters = codec.answer_parameters(offered, local.codec) else continue
    if reuses_number(offered, used) { fail :number_reused }
    return AgreedFormat {
      payload_type: offered.payload_type,
      local_payload_type: local.codec.payload_type,
      encoding: offered.encoding,
      parameters,
      remote_parameters: offered.parameters.text,
      feedback: local.feedback.filter(kind => lines.offers_feedback(offered.payload_type, kind)),
      originals: offered.originals,
    }
  }

  if not local_formats.any(local => local.codec.encoding.is_same_as(offered.encoding)) {
    fail :unsupported
  }

  if local_originals.is_empty() { fail :parameters_differ }
  fail :repair_unsupported
}

// Packets that are under way would reach the wrong decoder (RFC 3264, section 8.3.2).
fn reuses_number(offered: Codec, used: [UsedNumber]) -> Bool {
  used.any(
    number => number.payload_type == offered.payload_type
      and not number.encoding.is_same_as(offered.encoding)
  )
}

// Returns the server's numbers for a format's originals, which all have to be agreed already.
fn renumber_originals(offered: Codec, earlier: [AgreedFormat]) -> List<PayloadType>
    fails DropReason {
  // A redundancy format that names none may wrap any of its stream's media.
  if offered.encoding.layer() == :redundancy and offered.originals.is_empty() {
    media = earlier.filter(
      format => format.encoding.carries_media() and offered.can_repeat(format.encoding)
    )

    if media.is_empty() { fail :original_missing }
    return media.map(format => format.local_payload_type)
  }

  offered.originals.map(number => {
    original = earlier.first_where(format => format.payload_type == number)
      else fail DropReason.original_missing
    if not offered.can_repeat(original.encoding) { fail DropReason.wrong_original }
    original.local_payload_type
  })
}
