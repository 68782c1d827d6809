// What an offer's text means, line by line. Only the parser's claims use this.

part of sdp

// Whether an offer says what the m=, a=, c= and b= lines of this text do, each in its place.
pub spec fn Offer.is_read_from(self, lines: [Str]) -> Bool {
  opaque

  media = media_lines(lines)
  @sections.size == media.size
    and are_read_from(@attributes, lines_in(lines, 0, "a="))
    and every at, section in @sections {
      section.is_headed_by(media[at])
        and are_read_from(section.attributes, lines_in(lines, at + 1, "a="))
    }
}

// Whether each section's address and lack of bandwidth are as its own lines or the session's say.
pub spec fn Offer.has_limits_from(self, lines: [Str]) -> Bool {
  opaque

  session_host = host_in(lines_in(lines, 0, "c="))
  session_is_stopped = allow_nothing(lines_in(lines, 0, "b="))
  has_host(@address, session_host)
    and is_limited(@max_bitrate, session_is_stopped)
    and every at, section in @sections {
      has_host(section.address, host_in(lines_in(lines, at + 1, "c=")) else session_host)
        and is_limited(
          section.max_bitrate,
          session_is_stopped or allow_nothing(lines_in(lines, at + 1, "b=")),
        )
    }
}

// Whether each section's mid is the value of all its a=mid lines, and is none only if it has none.
pub spec fn Offer.has_stated_mids(self) -> Bool {
  every section in @sections {
    (section.mid is not none) == says(section.attributes, "mid")
      and every line in section.attributes {
        if line.name == "mid" { section.mid == line.value }
      }
  }
}

// Whether each address that's said to be for one host is on every c= line that applies, so that no
// other line, such as a hold, has been passed over.
pub spec fn Offer.has_sole_addresses(self, lines: [Str]) -> Bool {
  opaque

  session_lines = lines_in(lines, 0, "c=")
  is_sole(@address, session_lines) and every at, section in @sections {
    own_lines = lines_in(lines, at + 1, "c=")
    section.has_own_address == (own_lines.size > 0)
      and is_sole(section.address, if own_lines.size > 0 { own_lines } else { session_lines })
  }
}

spec fn is_sole(address: Address?, address_lines: [[u8]]) -> Bool {
  known = address else return address_lines.size == 0
  if known.is_unicast {
    every line in address_lines { known.host == host_of(line) }
  }
}

// An address is known by the last of its c= lines.
spec fn host_in(address_lines: [[u8]]) -> [u8]? { host_of(try address_lines.last()) }

spec fn host_of(line: [u8]) -> [u8] { line[min(2, line.size)..].word_list().get(2) else "" }

spec fn has_host(address: Address?, host: [u8]?) -> Bool {
  if address is some(known) { host is some(name) and known.host == name } else { host is none }
}

spec fn allow_nothing(bandwidth_lines: [[u8]]) -> Bool {
  any line in bandwidth_lines { allows_nothing(line[min(2, line.size)..]) }
}

spec fn allows_nothing(bandwidth: [u8]) -> Bool {
  opaque

  (kind, amount) = bandwidth.cut(':')
  (kind.trim().equals_no_case_ascii("AS") or kind.trim().equals_no_case_ascii("TIAS"))
    and value_of_digits((amount else "").trim(), 10) == 0
}

spec fn is_limited(max_bitrate: Int?, is_stopped: Bool) -> Bool {
  (max_bitrate else 0) >= 0 and (max_bitrate == 0) == is_stopped
}

spec fn media_lines(lines: [Str]) -> [[u8]] {
  last = lines.last() else return []
  above = media_lines(lines[..lines.size - 1])
  if last.trim().starts_with("m=") { above + [last.trim()] } else { above }
}

// The lines that begin in this way, and have just this many m= lines above them.
spec fn lines_in(lines: [Str], media_count: Int, start: [u8]) -> [[u8]] {
  claim if media_count > media_lines(lines).size { result.size == 0 }

  last = lines.last() else return []
  above = lines_in(lines[..lines.size - 1], media_count, start)
  if last.trim().starts_with(start) and media_lines(lines).size == media_count {
    above + [last.trim()]
  } else {
    above
  }
}

spec fn Section.is_headed_by(self, line: [u8]) -> Bool {
  line.size >= 2 and has_words(line[2..], @kind, @port, @protocol, @formats)
}

spec fn has_words(value: [u8], kind: Str, port: u16, protocol: Str, formats: [Str]) -> Bool {
  opaque

  words = value.word_list()
  words.size >= 4
    and kind == words[0]
    and port == value_of_digits(words[1].cut('/').0, 10)
    and protocol == words[2]
    and formats == words[3..]
}

spec fn are_read_from(attributes: [Attribute], lines: [[u8]]) -> Bool {
  attributes.size == lines.size
    and every at, attribute in attributes { attribute.is_read_from(lines[at]) }
}

spec fn Attribute.is_read_from(self, line: [u8]) -> Bool {
  opaque

  line.size >= 2
    and @name == line[2..].cut(':').0.trim().lower_ascii()
    and @value == (line[2..].cut(':').1 else "").trim()
}
