// Proves that the formats which the limit keeps still have their originals.

part of codec_limit

// Whether a format that's kept is one of them all, and what it repeats is kept too.
pub spec fn is_kept_whole(format: AgreedFormat, kept: [AgreedFormat], all: [AgreedFormat]) -> Bool {
  any at in 0..all.size { all[at] == format and keeps_originals_of(at, kept, all) }
}

spec fn keeps_originals_of(at: Int, kept: [AgreedFormat], all: [AgreedFormat]) -> Bool {
  format = all.get(at) else return false
  (every earlier in all[..at] {
    if format.originals.has(earlier.payload_type) { kept.has(earlier) }
  })
    and if format.encoding.is_named("red") and format.originals.size == 0 {
      any other in kept { formats.could_wrap(format, other) }
    }
}

pub proof fn kept_formats_still_fit(
  kept: [AgreedFormat],
  all: [AgreedFormat],
  local_formats: [LocalFormat],
) {
  require formats.follow_originals(all, local_formats)
  require every format in all { formats.is_local(format, all, local_formats) }
  require every format in kept { is_kept_whole(format, kept, all) }
  claim every format in kept { all.has(format) }
  claim every format in kept {
    formats.has_originals_in(format, kept) and formats.is_local(format, kept, local_formats)
  }

  prove every at in 0..all.size {
    if keeps_originals_of(at, kept, all) {
      formats.has_originals_in(all[at], kept) and formats.is_local(all[at], kept, local_formats)
    }
  } by {
    kept_format_still_fits(at, kept, all, local_formats)
  }
}

proof fn kept_format_still_fits(
  at: Int,
  kept: [AgreedFormat],
  all: [AgreedFormat],
  local_formats: [LocalFormat],
) {
  require 0 <= at < all.size
  require formats.has_originals_in(all[at], all[..at])
    and formats.is_local(all[at], all[..at], local_formats)
  require formats.is_local(all[at], all, local_formats)
  require every format in kept { all.has(format) }
  claim if keeps_originals_of(at, kept, all) { formats.has_originals_in(all[at], kept) }
  claim if keeps_originals_of(at, kept, all) { formats.is_local(all[at], kept, local_formats) }
}

proof fn count_one_more(agreed: [AgreedFormat], at: Int) {
  require 0 <= at < agreed.size
  claim codec_count(agreed[..at + 1])
    == codec_count(agreed[..at]) + if agreed[at].encoding.carries_media() { 1 } else { 0 }
}
