// Cuts a section's agreed formats down to the most codecs that the server allows.

part proofs/codec_limit

import ./codec { PayloadType }
import ./formats { AgreedFormat, DropReason, DroppedFormat, LocalFormat, Selection }

// Leaves out the later codecs, and whatever only repeats their packets. The codecs have to be in
// the offer's order, and each original ahead of the formats that repeat it.
pub fn apply(edit selection: Selection, max_codecs: u32) {
  proved require every format in selection.agreed {
    if format.encoding.carries_media() { format.originals.size == 0 }
  }

  // So a section that had a codec still has one.
  claim codec_count(selection.agreed) == min(codec_count(old selection.agreed), max_codecs)
  claim if blame_limit(selection.dropped) {
    blame_limit(old selection.dropped) or codec_count(selection.agreed) == max_codecs
  }

  claim every format in selection.agreed {
    is_kept_whole(format, selection.agreed, old selection.agreed)
  }

  claim every word: Text {
    if formats.is_accounted_for(word, old selection.agreed, old selection.dropped) {
      formats.is_accounted_for(word, selection.agreed, selection.dropped)
    }
  }

  var kept = List<AgreedFormat>(), lost = List<PayloadType>()
  for at, format in selection.agreed {
    invariant codec_count(kept) == min(codec_count(selection.agreed[..at]), max_codecs)
    invariant if blame_limit(selection.dropped) {
      blame_limit(old selection.dropped) or codec_count(kept) == max_codecs
    }

    invariant every each in kept { is_kept_whole(each, kept, selection.agreed) }
    invariant every each in selection.agreed[..at] { kept.has(each) or lost.has(each.payload_type) }
    invariant every number in lost {
      any each in selection.dropped { each.format == "{number}" }
    }

    invariant every each in old selection.dropped { selection.dropped.has(each) }

    proof count_one_more(selection.agreed, at)
    if reason_to_cut(format, kept, lost, max_codecs) is some(reason) {
      lost.push(format.payload_type)
      selection.dropped.push(DroppedFormat { format: "{format.payload_type}", reason })
    } else {
      prove keeps_originals_of(at, kept + [format], selection.agreed)
      kept.push(format)
    }
  }

  selection.agreed = kept
}

fn reason_to_cut(
  format: AgreedFormat,
  kept: [AgreedFormat],
  lost: [PayloadType],
  max_codecs: u32,
) -> DropReason? {
  if format.encoding.carries_media()
      and kept.count(other => other.encoding.carries_media()) >= max_codecs {
    return :over_limit
  }

  if format.originals.any(number => lost.has(number)) { return :original_missing }

  // A redundancy format that names none still needs something to wrap.
  if format.encoding.layer() == :redundancy
      and format.originals.is_empty()
      and not kept.any(
        other => other.encoding.carries_media()
          and other.encoding.clock_rate == format.encoding.clock_rate
      ) {
    return :original_missing
  }

  none
}

// Only claims use the rest of this file.

// Whether there are no more codecs than a limit allows, and it's blamed only if it was reached.
pub spec fn fit_limit(agreed: [AgreedFormat], dropped: [DroppedFormat], max_codecs: u32) -> Bool {
  (if max_codecs > 0 { codec_count(agreed) <= max_codecs })
    and if blame_limit(dropped) { max_codecs > 0 and codec_count(agreed) == max_codecs }
}

pub spec fn blame_limit(dropped: [DroppedFormat]) -> Bool {
  any each in dropped { each.reason == :over_limit }
}

pub spec fn codec_count(agreed: [AgreedFormat]) -> Int {
  agreed.count(format => format.encoding.carries_media())
}
