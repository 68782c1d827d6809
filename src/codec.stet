// Reads a media format, and decides whether two sides mean the same one. Payload numbers play no
// part in that, since each side picks its own.

import ./encodings { Traits }
import ./fmtp
import ./sdp

pub type PayloadType = u8 where it <= 127

// What an a=rtpmap line says of a format, as in opus/48000/2.
pub data Encoding { name: Text, clock_rate: u32, channels: u8 }

// What an a=fmtp line says of a format, as in minptime=10;useinbandfec=1.
pub type Parameters { pub readonly text: Text, values: Map<Text, Text> }
  claim every name: Text { @values.get(name) == fmtp.value_in(@text, name) }

// A format can only be built on formats from an earlier layer. So a retransmission format (rtx, RFC
// 4588) may repair a redundancy format (red, RFC 2198), but not another of its own kind.
pub type Layer = plain | redundancy | retransmission

pub type Codec {
  pub readonly payload_type: PayloadType,
  pub readonly encoding: Encoding,
  pub readonly parameters: Parameters,
  // The formats whose packets this one repeats, by the same side's numbers.
  pub readonly originals: List<PayloadType>,
}
  claim if @encoding.is_named("rtx") { @originals.size == 1 }
  claim sdp.is_word(@encoding.name)
  claim @originals == fmtp.originals_in(@parameters.text, @encoding.name)

pub fn Codec.parse(payload_type: PayloadType, rtpmap: Str, fmtp_text: Str) -> Codec? {
  claim if result is some(parsed) {
    parsed.payload_type == payload_type
      and spells(rtpmap, parsed.encoding)
      and parsed.parameters.text == fmtp_text
  }

  encoding = try parse_encoding(rtpmap)
  parameters = try parse_parameters(fmtp_text)
  if Traits.of(encoding.name).names_to_match().any(name => is_misplaced(name, fmtp_text)) {
    return none
  }

  var originals = List<PayloadType>()
  match encoding.layer() {
    :plain => {}
    :retransmission => originals.push(try parse_payload_type(try parameters.get("apt")))
    // For audio this is a list such as 111/111. For video it's usually left out.
    :redundancy => if not fmtp_text.is_blank() {
      for part in fmtp_text.split('/') { originals.push(try parse_payload_type(part.trim())) }
    }
  }

  Codec { payload_type, encoding, parameters, originals }
}

// Whether this format may repeat the packets of one with that encoding.
pub fn Codec.can_repeat(self, original: Encoding) -> Bool {
  Int(original.layer()) < Int(@encoding.layer()) and original.clock_rate == @encoding.clock_rate
}

pub fn parse_payload_type(text: Str) -> PayloadType? { PayloadType.of(try sdp.number(text)) }

// Whether text such as opus/48000/2 is this encoding, with its name in any case.
pub spec fn spells(text: [u8], encoding: Encoding) -> Bool {
  opaque

  (name, numbers) = text.cut('/')
  (rate, channels) = (numbers else "").cut('/')
  encoding.name.equals_no_case_ascii(name)
    and value_of_digits(rate, 10) == encoding.clock_rate
    and value_of_digits(channels else "1", 10) == encoding.channels
}

fn parse_encoding(text: Str) -> Encoding? {
  claim if result is some(encoding) { spells(text, encoding) and sdp.is_word(encoding.name) }

  (name, numbers) = text.cut('/')
  (rate, count) = (try numbers).cut('/')
  clock_rate = try u32.of(try sdp.number(rate))
  channels = try u8.of(try sdp.number(count else "1"))
  if not sdp.is_token(name) or clock_rate == 0 or channels == 0 { return none }
  Encoding { name, clock_rate, channels }
}

pub fn Encoding.is_named(self, name: Str) -> Bool { @name.equals_no_case_ascii(name) }

pub fn Encoding.layer(self) -> Layer {
  if @is_named("rtx") { :retransmission } else if @is_named("red") { :redundancy } else { :plain }
}

pub fn Encoding.carries_media(self) -> Bool { @layer() == :plain and Traits.of(@name).is_codec }

pub fn Encoding.is_same_as(self, other: Encoding) -> Bool {
  @is_named(other.name) and @clock_rate == other.clock_rate and @channels == other.channels
}

// Returns none if a parameter has two different values, since the two sides might pick differently.
fn parse_parameters(text: Str) -> Parameters? {
  claim if result is some(parameters) { parameters.text == text }

  var values = Map<Text, Text>()
  parts = text.split(';').list()
  for at, part in parts {
    invariant every name: Text {
      values.get(name) == fmtp.value_among(text.parts(';')[..at], name)
    }

    if part.is_blank() { continue }
    (name, written) = part.cut('=')
    value = (written else "").trim().lower_ascii()
    if values.get_or_insert(name.trim().lower_ascii(), value) != value { return none }
  }

  Parameters { text, values }
}

// Names and values are both in lower case.
pub fn Parameters.get(self, name: Str) -> Str? { try @values.get(name) }

// Whether both have the same parameters with the same values, in any order.
pub fn Parameters.are_same_as(self, other: Parameters) -> Bool { @values == other.values }

// Returns the text with a new value for one parameter, which comes last.
pub fn Parameters.text_with(self, name: Str, value: Str) -> Text {
  claim if sdp.is_one_line(@text) and sdp.is_one_line(name) and sdp.is_one_line(value) {
    sdp.is_one_line(result)
  }

  claim if name == "apt" and not value.has(';') { fmtp.has_just(result, "apt", value) }

  others = @text.split(';')
    .filter(part => not part.is_blank() and not part.cut('=').0.trim().equals_no_case_ascii(name))
  proof sdp.parts_keep_bytes(@text, ';')
  proof parts_join(others.join(";"), ';', "{name}={value}")
  prove if name == "apt" {
    every part in others { fmtp.name_of(part) != "apt" }
  }

  if others.is_empty() { "{name}={value}" } else { "{others.join(";")};{name}={value}" }
}

// Whether a name is a word of the text anywhere but as a part's name, as in max-fr=30,profile-id=2.
// Its parameter would be taken to have the default, which the other side may not mean.
fn is_misplaced(name: Str, text: Str) -> Bool {
  text.split(';').any(part => {
    (own_name, value) = part.cut('=')
    rest = if own_name.trim().equals_no_case_ascii(name) { value else "" } else { part }
    words = rest.bytes.split_where(byte => not (byte.is_letter() or byte.is_digit() or byte == '-'))
    words.any(word => word.equals_no_case_ascii(name))
  })
}

// Returns the parameters to answer with, or none if these aren't the same format. It doesn't
// compare their originals, since that depends on what else was agreed.
pub fn answer_parameters(offered: Codec, local: Codec) -> Text? {
  claim if result is not none {
    offered.encoding.name.equals_no_case_ascii(local.encoding.name)
      and offered.encoding.clock_rate == local.encoding.clock_rate
      and offered.encoding.channels == local.encoding.channels
  }

  claim if result is not none {
    fmtp.fit(offered.encoding.name, offered.parameters.text, local.parameters.text)
  }

  claim if result is some(answered) {
    fmtp.spells_originals(answered, offered.encoding.name, offered.originals)
  }

  claim if result is some(answered) and fmtp.is_copied(offered.encoding.name) {
    answered == local.parameters.text
  }

  claim if result is some(answered) and sdp.is_one_line(local.parameters.text) {
    sdp.is_one_line(answered)
  }

  if not offered.encoding.is_same_as(local.encoding) { return none }

  theirs = offered.parameters
  ours = local.parameters

  // These name other formats, and the answer has to do that by the offer's numbers.
  match (offered.encoding.layer(), offered.originals[..]) {
    (:retransmission, [original]) => return ours.text_with("apt", "{original}")
    (:redundancy, originals) => {
      numbers = originals.map(original => "{original}")
      proof sdp.joining_keeps_bytes(numbers, "/")
      return numbers.join("/")
    }
    else => {}
  }

  Traits.of(offered.encoding.name).answer(theirs, ours)
}
