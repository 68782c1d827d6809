// Reads what a section's rtpmap, fmtp and rtcp-fb lines say of each of its formats.

import ./codec { Codec, Encoding, PayloadType }
import ./formats { DropReason }
import ./sdp { Attribute }
import ./static_numbers { static_encoding }

pub type FormatLines {
  encodings: Map<PayloadType, List<Text>> = Map(),
  parameters: Map<PayloadType, List<Text>> = Map(),
  // The numbers that have no blank after them on one of those lines.
  garbled: Set<PayloadType> = Set(),
  feedback: Set<Text> = Set(),
}

pub fn FormatLines.of(section: sdp.Section) -> FormatLines {
  claim result.are_from(section.attributes)

  var lines = FormatLines {}
  for at, attribute in section.attributes {
    invariant lines.are_from(section.attributes[..at])

    match attribute.name[..] {
      "rtpmap" | "fmtp" => if cut_number(attribute.value) is some((number, rest)) {
        if not rest[0].is_space() { lines.garbled.add(number) }
        edit said = if attribute.name == "rtpmap" { lines.encodings } else { lines.parameters }
        said.get_or_insert(number, []).push(rest.trim())
      }
      "rtcp-fb" => if attribute.value.words_n(2) is [format, kind] {
        lines.feedback.add(feedback_key(format, kind))
      }
      else => {}
    }
  }

  lines
}

// Splits a value such as "096 VP8/90000" after its first digits, if anything follows them.
fn cut_number(value: Str) -> (PayloadType, Str)? {
  end = try value.bytes.find_where(byte => not byte.is_digit())
  (try codec.parse_payload_type(value[..end]), value[end..])
}

pub fn FormatLines.codec(self, format: Str, may_be_muxed: Bool) -> Codec fails DropReason {
  claim if succeeds and may_be_muxed { not looks_like_rtcp(result.payload_type) }
  claim if succeeds { format == "{result.payload_type}" }
  claim every section: sdp.Section {
    if succeeds and @are_from(section.attributes) and section.formats.has(format) {
      offers(section, result.payload_type, result.encoding, result.parameters.text)
    }
  }

  payload_type = codec.parse_payload_type(format) else fail DropReason.malformed

  // A second spelling on the m= line, such as 096, would have 96 answered twice.
  if format != "{payload_type}" { fail :malformed }
  if may_be_muxed and looks_like_rtcp(payload_type) { fail :looks_like_rtcp }
  if @garbled.has(payload_type) { fail :malformed }

  encoding = if @encodings.get(payload_type) is some(written) and written is [first, ..] {
    if written.any(other => not other.equals_no_case_ascii(first)) { fail :malformed }
    first[..]
  } else {
    static_encoding(payload_type) else fail DropReason.undescribed
  }

  parameters = @parameters.get(payload_type).map(lines => lines.join(";")) else ""
  Codec.parse(payload_type, encoding, parameters) else fail DropReason.malformed
}

// With its marker bit set, such a packet begins as an RTCP packet does (RFC 5761, section 4).
pub fn looks_like_rtcp(payload_type: PayloadType) -> Bool { 64 <= payload_type <= 95 }

pub fn FormatLines.offers_feedback(self, payload_type: PayloadType, kind: Str) -> Bool {
  @feedback.has(feedback_key("{payload_type}", kind)) or @feedback.has(feedback_key("*", kind))
}

fn feedback_key(format: Str, kind: Str) -> Text {
  "{format} {kind.words().list().join(" ").lower_ascii()}"
}

// Only claims use the rest of this file.

// Whether the offer's section lists a format under this number, with this encoding and these
// parameters.
pub spec fn offers(
  section: sdp.Section,
  payload_type: PayloadType,
  encoding: Encoding,
  parameters: Str,
) -> Bool {
  opaque

  number = signed_decimal(payload_type)
  rtpmaps = said_of(payload_type, "rtpmap", section.attributes)
  section.formats.any(word => word == number)
    and not is_garbled(payload_type, section.attributes)
    and parameters == said_of(payload_type, "fmtp", section.attributes).join(";")
    and if rtpmaps.size == 0 {
      static_encoding(payload_type) is some(standard) and codec.spells(standard, encoding)
    } else {
      codec.spells(rtpmaps[0], encoding)
        and every rtpmap in rtpmaps { rtpmap.equals_no_case_ascii(rtpmaps[0]) }
    }
}

pub spec fn FormatLines.are_from(self, attributes: [Attribute]) -> Bool {
  every number: PayloadType {
    (@encodings.get(number) else []) == said_of(number, "rtpmap", attributes)
      and (@parameters.get(number) else []) == said_of(number, "fmtp", attributes)
      and @garbled.has(number) == is_garbled(number, attributes)
  }
}

// What the attributes with this name say of one format, in order.
spec fn said_of(number: Int, name: Str, attributes: [Attribute]) -> [[u8]] {
  last = attributes.last() else return []
  earlier = said_of(number, name, attributes[..attributes.size - 1])
  if last.name == name and after_number(number, last.value) is some(rest) and rest.size > 0 {
    earlier + [rest.trim()]
  } else {
    earlier
  }
}

// Whether an rtpmap or fmtp line has something other than a blank right after this number.
spec fn is_garbled(number: Int, attributes: [Attribute]) -> Bool {
  any line in attributes {
    (line.name == "rtpmap" or line.name == "fmtp")
      and after_number(number, line.value) is some(rest)
      and rest.size > 0
      and not rest[0].is_space()
  }
}

// What follows the first digits of a line's value, if they spell this number.
spec fn after_number(number: Int, value: [u8]) -> [u8]? {
  end = value.find_where(byte => not '0' <= byte <= '9') else value.size
  if end > 0 and value_of_digits(value[..end], 10) == number { value[end..] } else { none }
}
