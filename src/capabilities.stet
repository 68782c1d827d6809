// What the server says that it can do. All of it is checked before use, since much of it is copied
// into the answer.

import ./addresses
import ./codec { Codec, PayloadType }
import ./direction { Direction }
import ./formats { LocalFormat }
import ./sdp { Attribute }

// A format that the server can handle.
pub data Format {
  // The server's own number, from 0 to 127. It needn't be the one in an offer.
  payload_type: u8,
  // As in an rtpmap line, such as "opus/48000/2".
  encoding: Text,
  // As in an fmtp line. For rtx and red, name the originals by the server's numbers: "apt=100".
  parameters: Text = "",
  // As in rtcp-fb lines, such as "nack pli".
  feedback: List<Text> = [],
}

// What the server can do with audio, or with video. With no formats, it refuses that kind.
pub data Media {
  // The most that the server will do. With recvonly, it never sends.
  direction: Direction = :inactive,
  // An offered format is paired with the first of these that fits it.
  formats: List<Format> = [],
  // The URIs of the RTP header extensions that it supports.
  extensions: List<Text> = [],
  // The most codecs that one section is answered with, or 0 for no limit. It keeps the first in the
  // offer's order. Repair, key presses and comfort noise aren't codecs, and don't count.
  max_codecs: u32 = 0,
}

// A place where the server can receive packets.
pub data Transport {
  // An IPv4 or IPv6 address, or a host's name.
  address: Text,
  port: u16,
  // Lines for each section that uses this transport, such as ice-ufrag, fingerprint and candidate.
  attributes: List<Attribute> = [],
}

// What the server can take on one port: just one stream's RTP, its RTCP too (rtcp-mux), or those of
// several streams (BUNDLE).
pub type Multiplexing = separate | rtcp | bundle

// In a DTLS handshake, the active side is the client.
pub type Role = active | passive

// A line for just one section, such as an ssrc or an msid. It's left out if the section is refused.
pub data SectionAttribute {
  // The section's position in the offer, from 0.
  section: Int,
  attribute: Attribute,
}

pub data Capabilities {
  // For the o= line of a call's first answer, where both have to be less than 2^63. A later answer
  // ignores them, and goes on from the last one's.
  session_id: u64 = 0,
  session_version: u64 = 0,
  // The protocols to accept, such as "UDP/TLS/RTP/SAVPF". No others are. One with TCP needs TLS or
  // DTLS too.
  protocols: List<Text>,
  audio: Media = Media {},
  video: Media = Media {},
  multiplexing: Multiplexing = :separate,
  // Each bundle or lone section takes the first unused one that suits it: one of its IP family, or
  // any if either address is a name or both sides have ICE. Those left without one are refused.
  // Before that, connections that continue from the last answer keep theirs, by address and port.
  transports: List<Transport>,
  // The role to take when the offer leaves the choice to the server, unless the connection
  // continues and already has one.
  preferred_dtls_role: Role = :active,
  // Lines for the top of the answer, such as ice-lite.
  session_attributes: List<Attribute> = [],
  // These never change what's agreed, so the server can negotiate once to see the streams, and then
  // again with its lines for them.
  section_attributes: List<SectionAttribute> = [],
}

// What the server said of a kind of media that it has accepted.
pub spec fn Capabilities.media(self, kind: Str) -> Media {
  if kind.equals_no_case_ascii("audio") { @audio } else { @video }
}

// Whether the server's own lines and addresses can stand where the answer puts them.
pub spec fn Capabilities.is_safe_to_copy(self) -> Bool {
  (every transport in @transports { transport.is_safe_to_copy() })
    and (every attribute in @session_attributes { is_safe_attribute(attribute) })
    and every line in @section_attributes { is_safe_attribute(line.attribute) }
}

pub spec fn Transport.is_safe_to_copy(self) -> Bool {
  @port != 0
    and sdp.is_one_line(@address)
    and addresses.is_proper(@address)
    and every attribute in @attributes { is_safe_attribute(attribute) }
}

pub spec fn is_safe_attribute(attribute: Attribute) -> Bool {
  sdp.is_word(attribute.name)
    and sdp.is_one_line(attribute.value)
    and not direction.is_name(attribute.name)
}

// A mistake in the server's capabilities.
pub data BadCapabilities { message: Text }

pub data LocalMedia {
  direction: Direction,
  formats: List<LocalFormat>,
  extensions: List<Text>,
  max_codecs: u32,
}

// Capabilities that have been checked.
pub type Server {
  pub readonly capabilities: read Capabilities,
  pub readonly audio: LocalMedia,
  pub readonly video: LocalMedia,
}
  claim @audio.direction == @capabilities.audio.direction
    and @video.direction == @capabilities.video.direction
  claim @audio.max_codecs == @capabilities.audio.max_codecs
    and @video.max_codecs == @capabilities.video.max_codecs
  claim formats.are_read_from(@audio.formats, @capabilities.audio.formats)
    and formats.are_read_from(@video.formats, @capabilities.video.formats)
  claim formats.are_safe_to_copy(@audio.formats) and formats.are_safe_to_copy(@video.formats)
  claim @capabilities.is_safe_to_copy()

pub fn check(capabilities: Capabilities) -> Server fails BadCapabilities {
  for protocol in capabilities.protocols { check_protocol(protocol) }
  for transport in capabilities.transports { check_transport(transport) }
  for attribute in capabilities.session_attributes { check_attribute(attribute) }
  for line in capabilities.section_attributes { check_attribute(line.attribute) }
  Server {
    capabilities,
    audio: check_media(capabilities.audio),
    video: check_media(capabilities.video),
  }
}

// Returns what the server can do with a section of this kind, if anything.
pub fn Server.media(self, kind: Str) -> read LocalMedia? {
  if kind.equals_no_case_ascii("audio") and not @audio.formats.is_empty() { return @audio }
  if kind.equals_no_case_ascii("video") and not @video.formats.is_empty() { return @video }
  none
}

fn check_protocol(protocol: Str) fails BadCapabilities {
  name = protocol.upper_ascii()
  if not (sdp.is_protocol(protocol) and name.split('/').has("RTP")) {
    fail BadCapabilities { message: "{protocol} isn't an RTP protocol" }
  }

  // Only a handshake's a=setup is answered, so neither side would know which is to connect.
  if name.split('/').has("TCP") and not name.contains("TLS") {
    fail BadCapabilities { message: "{protocol} is TCP without TLS, which isn't supported" }
  }
}

fn check_transport(transport: Transport) fails BadCapabilities {
  claim if succeeds { transport.is_safe_to_copy() }

  address = transport.address
  if not addresses.is_fit_for_answer(address) {
    fail BadCapabilities { message: "\"{address}\" isn't an address" }
  }

  if transport.port == 0 {
    fail BadCapabilities { message: "port 0 would mark a section as refused" }
  }

  for attribute in transport.attributes { check_attribute(attribute) }
}

// A second copy of one of these could contradict what was agreed.
const settled_attributes: List<Text> = [
  "sendrecv", "sendonly", "recvonly", "inactive", "mid", "rtpmap", "fmtp", "rtcp-fb", "rtcp-mux",
  "bundle-only", "setup", "extmap",
]

fn check_attribute(attribute: Attribute) fails BadCapabilities {
  claim if succeeds { is_safe_attribute(attribute) }

  if not sdp.is_token(attribute.name) or sdp.has_line_break(attribute.value) {
    fail BadCapabilities {
      message: "a={attribute.name} needs a name of one word and a value of one line",
    }
  }

  name = attribute.name.lower_ascii()
  is_bundle = name == "group" and attribute.value.trim().upper_ascii().starts_with("BUNDLE")
  if is_bundle or settled_attributes.has(name) {
    fail BadCapabilities { message: "a={attribute.name} is for the library to write" }
  }
}

fn check_media(media: Media) -> LocalMedia fails BadCapabilities {
  claim if succeeds {
    result.direction == media.direction and result.max_codecs == media.max_codecs
  }

  claim if succeeds { formats.are_read_from(result.formats, media.formats) }
  claim if succeeds { formats.are_safe_to_copy(result.formats) }

  var checked = List<LocalFormat>()
  for format in media.formats {
    invariant formats.are_read_from(checked, media.formats)
    invariant formats.are_safe_to_copy(checked)

    if checked.any(earlier => earlier.codec.payload_type == format.payload_type) {
      fail BadCapabilities { message: "format {format.payload_type} is listed twice" }
    }

    checked.push(parse_format(format)
      else fail BadCapabilities { message: "format {format.payload_type} can't be read" })
  }

  for format in checked {
    for number in format.codec.originals {
      if not checked.any(
        other => other.codec.payload_type == number
          and format.codec.can_repeat(other.codec.encoding)
      ) {
        fail BadCapabilities {
          message: "format {format.codec.payload_type} can't repair format {number}",
        }
      }
    }
  }

  LocalMedia {
    direction: media.direction,
    formats: checked,
    extensions: media.extensions,
    max_codecs: media.max_codecs,
  }
}

fn parse_format(format: Format) -> LocalFormat? {
  if sdp.has_line_break(format.parameters) { return none }
  if format.feedback.any(kind => kind.is_blank() or sdp.has_line_break(kind)) { return none }

  parsed =
    try Codec.parse(try PayloadType.of(format.payload_type), format.encoding, format.parameters)

  // A format that doesn't fit itself, such as H.264 with a mistyped level, would fit no offer.
  if codec.answer_parameters(parsed, parsed) is none { return none }
  LocalFormat { codec: parsed, feedback: format.feedback }
}
