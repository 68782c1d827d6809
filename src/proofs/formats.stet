// What the proofs about selecting formats need.

part of formats

pub proof fn local_formats_are_listed(
  agreed: [AgreedFormat],
  local_formats: [LocalFormat],
  listed: [Format],
) {
  require are_read_from(local_formats, listed)
  require every format in agreed { is_local(format, agreed, local_formats) }
  claim every format in agreed { is_listed(format, agreed, listed) }
}

proof fn order_is_irrelevant(
  before: [AgreedFormat],
  after: [AgreedFormat],
  local_formats: [LocalFormat],
) {
  require every format in before { after.has(format) }
  require every format in after { before.has(format) }
  require every format in before {
    has_originals_in(format, before) and is_local(format, before, local_formats)
  }

  claim every format in after { has_originals_in(format, after) }
  claim every format in after { is_local(format, after, local_formats) }
}

// Whether each format fits just those that are ahead of it.
pub spec fn follow_originals(agreed: [AgreedFormat], local_formats: [LocalFormat]) -> Bool {
  opaque

  every at, format in agreed {
    has_originals_in(format, agreed[..at]) and is_local(format, agreed[..at], local_formats)
  }
}

proof fn one_more_follows(
  agreed: [AgreedFormat],
  next: AgreedFormat,
  local_formats: [LocalFormat],
) {
  require follow_originals(agreed, local_formats)
  require has_originals_in(next, agreed) and is_local(next, agreed, local_formats)
  claim follow_originals(agreed + [next], local_formats)
}

spec fn is_among(word: Str, codecs: [Codec]) -> Bool {
  codecs.any(each => word == "{each.payload_type}")
}
