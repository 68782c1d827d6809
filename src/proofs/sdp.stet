// What the proofs about parsing need, and some facts about text.

part of sdp

// Whether this is the earlier offer, with one more line read.
spec fn Offer.follows(self, earlier: Offer, line: [u8]) -> Bool {
  count = earlier.sections.size
  is_media = line.starts_with("m=")
  is_attribute = line.starts_with("a=")
  @sections.size == count + (if is_media { 1 } else { 0 })
    and (if is_media {
      @sections[count].is_headed_by(line) and @sections[count].attributes.size == 0
    })
    and gains(@attributes, earlier.attributes, line, is_attribute and count == 0)
    and every at, before in earlier.sections {
      after = @sections[at]
      after.kind == before.kind
        and after.port == before.port
        and after.protocol == before.protocol
        and after.formats == before.formats
        and gains(after.attributes, before.attributes, line, is_attribute and at == count - 1)
    }
}

spec fn gains(after: [Attribute], before: [Attribute], line: [u8], is_added: Bool) -> Bool {
  if is_added {
    after.size == before.size + 1
      and after[..before.size] == before
      and after[before.size].is_read_from(line)
  } else {
    after == before
  }
}

proof fn one_more_line(earlier: Offer, offer: Offer, lines: [Str], index: Int) {
  require 0 <= index < lines.size,
    earlier.is_read_from(lines[..index]),
    offer.follows(earlier, lines[index].trim())
  claim offer.is_read_from(lines[..index + 1])
}

// Whether the addresses and bitrates are the earlier offer's, with one more line read.
spec fn Offer.limits_follow(self, earlier: Offer, line: [u8]) -> Bool {
  count = earlier.sections.size
  @sections.size == count + (if line.starts_with("m=") { 1 } else { 0 })
    and (if line.starts_with("m=") {
      @sections[count].address == earlier.address
        and @sections[count].max_bitrate == earlier.max_bitrate
    })
    and address_follows(@address, earlier.address, line, count == 0)
    and bitrate_follows(@max_bitrate, earlier.max_bitrate, line, count == 0)
    and every at, before in earlier.sections {
      address_follows(@sections[at].address, before.address, line, at == count - 1)
        and bitrate_follows(@sections[at].max_bitrate, before.max_bitrate, line, at == count - 1)
    }
}

spec fn address_follows(after: Address?, before: Address?, line: [u8], is_open: Bool) -> Bool {
  if is_open and line.starts_with("c=") { has_host(after, host_of(line)) } else { after == before }
}

spec fn bitrate_follows(after: Int?, before: Int?, line: [u8], is_open: Bool) -> Bool {
  if is_open and line.starts_with("b=") {
    if (before else 0) >= 0 { is_limited(after, before == 0 or allows_nothing(line[2..])) }
  } else {
    after == before
  }
}

proof fn limits_follow_line(earlier: Offer, offer: Offer, lines: [Str], index: Int) {
  require 0 <= index < lines.size, earlier.sections.size == media_lines(lines[..index]).size
  require earlier.has_limits_from(lines[..index]), offer.limits_follow(earlier, lines[index].trim())
  claim offer.has_limits_from(lines[..index + 1])
}

// Whether a c= line leaves an address unicast only if it's the first there, or repeats the others.
spec fn Offer.addresses_follow(self, earlier: Offer, line: [u8]) -> Bool {
  count = earlier.sections.size
  is_address = line.starts_with("c=")
  (if line.starts_with("m=") {
    @sections.get(count) is some(added) and not added.has_own_address
  })
    and (if is_address and count == 0 { repeats(@address, earlier.address) })
    and every at, before in earlier.sections {
      is_set = is_address and at == count - 1
      @sections.get(at) is some(after)
        and after.has_own_address == (before.has_own_address or is_set)
        and if is_set and before.has_own_address { repeats(after.address, before.address) }
    }
}

spec fn repeats(after: Address?, before: Address?) -> Bool {
  if after is some(later) and later.is_unicast and before is some(earlier) {
    earlier.is_unicast and earlier.host == later.host
  }
}

proof fn addresses_follow_line(earlier: Offer, offer: Offer, lines: [Str], index: Int) {
  require 0 <= index < lines.size, earlier.sections.size == media_lines(lines[..index]).size
  require earlier.has_sole_addresses(lines[..index])
  require offer.limits_follow(earlier, lines[index].trim())
  require offer.addresses_follow(earlier, lines[index].trim())
  claim offer.has_sole_addresses(lines[..index + 1])
}

// Splitting a text adds no bytes.
pub proof fn parts_keep_bytes(text: [u8], separator: u8) {
  decreases text.size
  claim every part in text.parts(separator) {
    every byte in part { text.has(byte) }
  }

  end = text.find_or_end(separator)
  if end < text.size { parts_keep_bytes(text[end + 1..], separator) }
}

// Splitting undoes joining.
pub proof fn joined_parts_split(parts: [[u8]], separator: u8) {
  require every part in parts { not part.has(separator) }
  claim if parts.size > 0 { parts.join([separator]).parts(separator) == parts }

  if parts.size > 0 {
    rest = parts[..parts.size - 1]
    joined_parts_split(rest, separator)
  }
}

// Joining texts adds no bytes but the separator's.
pub proof fn joining_keeps_bytes(parts: [[u8]], separator: [u8]) {
  claim every byte in parts.join(separator) {
    separator.has(byte) or any part in parts { part.has(byte) }
  }

  if parts.size > 0 { joining_keeps_bytes(parts[..parts.size - 1], separator) }
}
