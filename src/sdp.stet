// Splits an offer into its session and its media sections (RFC 8866). What the attributes mean is
// left to the modules that negotiate them.

part sdp_meaning, proofs/sdp

import ./addresses { Family, Reach }
import ./timing

// An a= line. The value is empty if it has none, as in a=sendonly.
pub data Attribute { name: Text, value: Text = "" }

// Returns the value of the first attribute with that name.
pub fn value_of(attributes: [Attribute], name: Str) -> Str? {
  (try attributes.first_where(attribute => attribute.name == name)).value
}

// Whether this is a line with that name. An empty key or ufrag counts as no line, since it's of no
// use, and a section's would hide the session's real one.
pub fn Attribute.counts_as(self, name: Str) -> Bool {
  @name == name and not (@value.is_empty() and name is "fingerprint" | "crypto" | "ice-ufrag")
}

pub fn has_line(attributes: [Attribute], name: Str) -> Bool {
  attributes.any(attribute => attribute.counts_as(name))
}

pub spec fn says(attributes: [Attribute], name: Str) -> Bool {
  any attribute in attributes { attribute.name == name }
}

// What the c= lines of a section, or of the session, say.
pub type Address {
  pub readonly host: Str,
  // Whether they all name the same host, and that isn't a group or unreadable.
  pub readonly is_unicast: Bool,
  // These are stored because each section asks, and they may all have inherited one long address.
  pub readonly is_hold: Bool,
  pub readonly family: Family,
}
  claim @is_hold == addresses.is_hold(@host)
  claim @family == Family.of(@host)
  claim if @is_unicast { addresses.is_proper_or_hold(@host) }

// An m= line and the lines below it.
pub data Section {
  kind: Str,
  port: u16,
  has_port_range: Bool,
  protocol: Str,
  formats: List<Str>,
  mid: Text? = none,
  // The section's own address, or else the session's.
  address: Address? = none,
  has_own_address: Bool = false,
  // The lowest that a b= line of the section or the session allows, in bits per second.
  max_bitrate: Int? = none,
  // Just the section's own attributes. Their names are in lower case.
  attributes: List<Attribute> = [],
}

pub fn Section.has(self, name: Str) -> Bool { @attributes.any(attribute => attribute.name == name) }

// Whether the other side has no port for RTCP but the one for RTP (RFC 8858).
pub fn Section.needs_mux(self) -> Bool { @has("rtcp-mux-only") }

pub fn Section.asks_for_mux(self) -> Bool { @has("rtcp-mux") or @needs_mux() }

pub data Offer {
  // The t=, r= and z= lines, which an answer has to repeat.
  timing: List<Str> = [],
  address: Address? = none,
  max_bitrate: Int? = none,
  attributes: List<Attribute> = [],
  sections: List<Section> = [],
}

// Whether all that an answer copies from the offer can stand where it's put.
pub spec fn Offer.is_safe_to_copy(self) -> Bool {
  (every line in @timing { is_timing_line(line) })
    and have_one_line_each(@attributes)
    and every section in @sections { section.is_safe_to_copy() }
}

pub spec fn have_one_line_each(attributes: [Attribute]) -> Bool {
  every attribute in attributes { is_one_line(attribute.value) }
}

pub spec fn is_timing_line(line: [u8]) -> Bool {
  is_one_line(line) and line.size > 0 and (line[0] == 't' or line[0] == 'r' or line[0] == 'z')
}

pub spec fn Section.is_safe_to_copy(self) -> Bool {
  have_one_line_each(@attributes)
    and is_word(@kind)
    and is_word(@protocol)
    and @formats.size > 0
    and (every format in @formats { is_word(format) })
    and if @mid is some(mid) { is_word(mid) }
}

// Why an offer can't be answered at all.
pub table Flaw   | message: Str {
  no_version     | "an offer has to begin with v=0"
  second_version | "a second description begins here"
  not_a_line     | "this isn't a small letter, an equals sign and a value"
  line_break     | "there's a carriage return or a zero byte inside the line"
  bad_media      | "an m= line needs a kind, a port, a protocol and a format"
  bad_address    | "a c= line needs a network, an address type and an address"
  bad_bandwidth  | "a b=AS or b=TIAS line needs a whole number, for less than 2^63 bits a second"
  bad_timing     | "this isn't a list of times, or it comes before any t= line"
  bad_mid        | "a mid has to be one word that names one section"
  fewer_sections | "it ends with fewer sections than the last offer had"
}

// Lines are counted from 1.
pub data BadOffer { line_number: Int, flaw: Flaw }

const token_characters = ascii_set_where(
  c => c is '!' | '#'..='\'' | '*' | '+' | '-' | '.' | '0'..='9' | 'A'..='Z' | '^'..='~'
)

// Whether no parser could take any of this text to end a line.
pub spec fn is_one_line(text: [u8]) -> Bool {
  every byte in text { byte != '\r' and byte != '\n' and byte != 0 }
}

// Whether no parser could take any of this text to end a word or an attribute's name.
pub spec fn is_word(text: [u8]) -> Bool {
  text.size > 0 and every byte in text { byte > ' ' and byte != ':' }
}

// Whether this is a word that SDP allows as a name.
pub fn is_token(text: Str) -> Bool {
  claim if result { is_word(text) }

  not text.is_empty() and text.bytes.all(byte => token_characters.has(byte))
}

pub fn is_protocol(text: Str) -> Bool {
  claim if result { is_word(text) }

  proof parts_rejoin(text, text.parts('/'), "/")
  proof joining_keeps_bytes(text.parts('/'), "/")
  text.split('/').all(part => is_token(part))
}

// Whether another parser could take this text to end a line.
pub fn has_line_break(text: Str) -> Bool {
  claim result == not is_one_line(text)

  text.has('\r') or text.has('\n') or text.has(0)
}

// Reads a number that has only digits.
pub fn number(text: Str) -> Int? { Int.of(try text.to_u64()) }

pub fn parse(text: Str) -> Offer fails BadOffer {
  // No media section or attribute is lost or made up.
  claim if succeeds { result.is_read_from(text.lines()) }
  claim if succeeds { result.has_limits_from(text.lines()) }
  claim if succeeds { result.has_sole_addresses(text.lines()) }
  claim if succeeds { result.has_stated_mids() }
  claim if succeeds { result.is_safe_to_copy() }

  var offer = Offer {}, mids = Set<Text>(), has_version = false
  for index, padded in text.lines() {
    // The offer so far is what the lines so far say.
    invariant offer.is_read_from(text.lines()[..index])
    invariant offer.has_limits_from(text.lines()[..index])

    line = padded.trim()
    spec earlier = offer
    if line.is_empty() { continue }

    line_number = index + 1
    if has_version {
      offer.add_line(line, edit mids) catch flaw { fail BadOffer { line_number, flaw } }
    } else if line == "v=0" {
      has_version = true
    } else {
      fail BadOffer { line_number, flaw: :no_version }
    }

    // Each line adds just what it says, and leaves what's above it alone.
    proof one_more_line(earlier, offer, text.lines(), index)
    proof limits_follow_line(earlier, offer, text.lines(), index)
    proof addresses_follow_line(earlier, offer, text.lines(), index)
  }

  if not has_version { fail BadOffer { line_number: 1, flaw: :no_version } }
  offer
}

fn Offer.add_line(edit self, line: Str, edit mids: Set<Text>) fails Flaw {
  from line

  claim if succeeds { @follows(old self, line) }
  claim if succeeds { @limits_follow(old self, line) }
  claim if succeeds { @addresses_follow(old self, line) }
  claim if succeeds and (old self).has_stated_mids() { @has_stated_mids() }
  claim if succeeds and (old self).is_safe_to_copy() { @is_safe_to_copy() }

  if has_line_break(line) { fail :line_break }
  (letter, some(value)) = line.cut('=') else fail Flaw.not_a_line

  // If M=video were skipped as an unknown line, its attributes would join the section above it.
  if letter.bytes is not ['a'..='z'] { fail :not_a_line }

  match letter {
    "v" => fail :second_version
    "m" => @sections.push(parse_media(value, @address, @max_bitrate) else fail Flaw.bad_media)
    "t" | "r" | "z" => {
      if not timing.is_valid(letter, value) { fail :bad_timing }
      if letter != "t" and @timing.is_empty() { fail :bad_timing }
      @timing.push(line)
    }
    "c" => {
      address = parse_address(value) else fail Flaw.bad_address
      if edit @sections.last() is some(section) {
        section.address = if section.has_own_address {
          address.after(section.address)
        } else {
          address
        }

        section.has_own_address = true
      } else {
        @address = address.after(@address)
      }
    }
    "b" => if parse_bitrate(value) is some(bitrate) {
      edit limit = if edit @sections.last() is some(section) {
        section.max_bitrate
      } else {
        @max_bitrate
      }

      limit = min(bitrate, limit else bitrate)
    }
    "a" => {
      attribute = parse_attribute(value)
      edit section = @sections.last() else {
        @attributes.push(attribute)
        return
      }

      if attribute.name == "mid" { section.set_mid(attribute.value, edit mids) }
      section.attributes.push(attribute)
    }
    else => {}  // The other lines have no bearing on the answer.
  }
}

// The other side finds its sections in the answer by their mids, so each has to be unambiguous.
fn Section.set_mid(edit self, mid: Str, edit taken: Set<Text>) fails Flaw {
  if @mid is some(earlier) and earlier == mid { return }
  if @mid is not none or not is_token(mid) or taken.has(mid) { fail :bad_mid }
  taken.add(mid)
  @mid = mid
}

fn parse_media(value: Str, session_address: Address?, max_bitrate: Int?) -> Section? {
  claim if result is some(section) { section.is_safe_to_copy() }
  claim if result is some(section) {
    has_words(value, section.kind, section.port, section.protocol, section.formats)
      and section.attributes.size == 0
      and section.address == session_address
      and section.mid is none
      and not section.has_own_address
      and section.max_bitrate == max_bitrate
  }

  words = value.words().list()
  [kind, ports, protocol, _, ..] = words else return none
  formats = copy words[3..]
  if not (is_token(kind) and is_protocol(protocol) and formats.all(format => is_token(format))) {
    return none
  }

  (first_port, count) = ports.cut('/')
  port = try u16.of(try number(first_port))
  has_port_range = try number(count else "1") != 1
  Section { kind, port, has_port_range, protocol, formats, address: session_address, max_bitrate }
}

fn parse_address(value: Str) -> Address? {
  claim if result is some(address) {
    value.word_list().size == 3 and address.host == value.word_list()[2]
  }

  [network, family, host] = value.words().list() else return none
  is_ip = network.equals_no_case_ascii("IN") and family.upper_ascii() is "IP4" | "IP6"
  reach = Reach.of(host)
  Address {
    host,
    is_unicast: is_ip and reach != :unusable,
    is_hold: reach == :hold,
    family: Family.of(host),
  }
}

// Takes account of the c= lines above this one in the same place, if there are any.
fn Address.after(self, above: Address?) -> Address {
  earlier = above else return self
  Address { ..self, is_unicast: @is_unicast and earlier.is_unicast and earlier.host == @host }
}

// Returns none for the kinds of bandwidth that don't limit a stream's media.
fn parse_bitrate(value: Str) -> Int? fails Flaw {
  claim if succeeds { is_limited(result, allows_nothing(value)) }

  (kind, amount) = value.cut(':')
  unit = match kind.trim().upper_ascii() {
    "AS" => 1000
    "TIAS" => 1
    else => return none
  }

  count = number((amount else "").trim()) else fail Flaw.bad_bandwidth
  count.checked_mul(unit) else fail Flaw.bad_bandwidth
}

fn parse_attribute(text: Str) -> Attribute {
  claim if is_one_line(text) { is_one_line(result.value) }
  claim result.name == text.cut(':').0.trim().lower_ascii()
    and result.value == (text.cut(':').1 else "").trim()

  (name, value) = text.cut(':')
  Attribute { name: name.trim().lower_ascii(), value: (value else "").trim() }
}
