// What the proofs about selecting formats need.

part of formats

pub proof fn local_formats_are_listed(
  agreed: [AgreedFormat],
  local_formats: [LocalFormat],
  listed: [Format],
) {
  require are_read_from(local_formats, listed)
  require every format in agreed { is_local(format, agreed, local_formats) }
  claim every format in agreed { is_listed(format, agreed, listed) }
}

proof fn order_is_irrelevant(
  before: [AgreedFormat],
  after: [AgreedFormat],
  local_formats: [LocalFormat],
) {
  require every format in before { after.has(format) }
  require every format in after { before.has(format) }
  require every format in before {
    has_originals_in(format, before) and is_local(format, before, local_formats)
  }

  claim every format in after { has_originals_in(format, after) }
  claim every format in after { is_local(format, after, local_formats) }
}

// Whether each format fits just those that are ahead of it.
spec fn follow_originals(agreed: [AgreedFormat], local_formats: [LocalFormat]) -> Bool {
  opaque

  every at, format in agreed {
    has_originals_in(format, agreed[..at]) and is_local(format, agreed[..at], local_formats)
  }
}

proof fn one_more_follows(
  agreed: [AgreedFormat],
  next: AgreedFormat,
  local_formats: [LocalFormat],
) {
  require follow_originals(agreed, local_formats)
  require has_originals_in(next, agreed) and is_local(next, agreed, local_formats)
  claim follow_originals(agreed + [next], local_formats)
}

// Whether a format that's kept is one of them all, and what it repeats is kept too.
spec fn is_kept_whole(format: AgreedFormat, kept: [AgreedFormat], all: [AgreedFormat]) -> Bool {
  any at in 0..all.size { all[at] == format and keeps_originals_of(at, kept, all) }
}

spec fn keeps_originals_of(at: Int, kept: [AgreedFormat], all: [AgreedFormat]) -> Bool {
  format = all.get(at) else return false
  (every earlier in all[..at] {
    if format.originals.has(earlier.payload_type) { kept.has(earlier) }
  })
    and if format.encoding.is_named("red") and format.originals.size == 0 {
      any other in kept { could_wrap(format, other) }
    }
}

proof fn kept_formats_still_fit(
  kept: [AgreedFormat],
  all: [AgreedFormat],
  local_formats: [LocalFormat],
) {
  require follow_originals(all, local_formats)
  require every format in all { is_local(format, all, local_formats) }
  require every format in kept { is_kept_whole(format, kept, all) }
  claim every format in kept { all.has(format) }
  claim every format in kept {
    has_originals_in(format, kept) and is_local(format, kept, local_formats)
  }

  prove every at in 0..all.size {
    if keeps_originals_of(at, kept, all) {
      has_originals_in(all[at], kept) and is_local(all[at], kept, local_formats)
    }
  } by {
    kept_format_still_fits(at, kept, all, local_formats)
  }
}

proof fn kept_format_still_fits(
  at: Int,
  kept: [AgreedFormat],
  all: [AgreedFormat],
  local_formats: [LocalFormat],
) {
  require 0 <= at < all.size
  require has_originals_in(all[at], all[..at]) and is_local(all[at], all[..at], local_formats)
  require is_local(all[at], all, local_formats)
  require every format in kept { all.has(format) }
  claim if keeps_originals_of(at, kept, all) { has_originals_in(all[at], kept) }
  claim if keeps_originals_of(at, kept, all) { is_local(all[at], kept, local_formats) }
}

proof fn count_one_more(agreed: [AgreedFormat], at: Int) {
  require 0 <= at < agreed.size
  claim codec_count(agreed[..at + 1])
    == codec_count(agreed[..at]) + if agreed[at].encoding.carries_media() { 1 } else { 0 }
}
