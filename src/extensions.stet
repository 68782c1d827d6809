// Agrees on RTP header extensions (RFC 8285). A browser relies on one of them, the mid, to tell the
// streams of a bundle apart.

import ./direction { Direction }
import ./sdp { Attribute }

pub data Extension {
  // The number that's in the packets. It's the offer's.
  id: u8,
  uri: Text,
  // With sendrecv, it goes whichever way its stream does.
  direction: Direction,
}

pub spec fn are_safe_to_copy(offered: Map<Text, Extension>) -> Bool {
  every _, extension in offered { sdp.is_one_line(extension.uri) }
}

// Returns the extensions that these attributes offer, by URI, or none if they have no extmap lines.
// A line is skipped if it can't be read, or if an earlier one has its id or its URI.
pub fn offered_in(attributes: [Attribute]) -> Map<Text, Extension>? {
  claim if result is some(found) and sdp.have_one_line_each(attributes) { are_safe_to_copy(found) }

  if sdp.value_of(attributes, "extmap") is none { return none }

  var offered = Map<Text, Extension>(), ids = Set<u8>()
  for attribute in attributes {
    if attribute.name != "extmap" { continue }
    extension = parse(attribute.value) else continue
    if not offered.has(extension.uri) and not ids.has(extension.id) {
      offered[extension.uri] = extension
    }

    ids.add(extension.id)
  }

  offered
}

// Any words after the URI count as part of it, since they can change what the extension means.
fn parse(value: Str) -> Extension? {
  claim if result is some(extension) and sdp.is_one_line(value) { sdp.is_one_line(extension.uri) }

  [heading, uri] = value.words_n(2) else return none
  (number, direction_name) = heading.cut('/')
  id = try u8.of(try sdp.number(number))
  if id == 0 { return none }
  Extension {
    id,
    uri,
    direction: try Direction.from_name((direction_name else "sendrecv").lower_ascii()),
  }
}

// Returns those that the server has too, with their directions from its point of view.
pub fn agree(
  offered: Map<Text, Extension>,
  local_uris: [Text],
  stream: Direction,
) -> List<Extension> {
  claim if are_safe_to_copy(offered) {
    every extension in result { sdp.is_one_line(extension.uri) }
  }

  var agreed = List<Extension>()
  for uri in local_uris {
    extension = offered.get(uri) else continue
    way = if extension.direction == :sendrecv {
      Direction.sendrecv
    } else {
      direction.answer(extension.direction, stream)
    }

    agreed.push_unique(Extension { ..extension, direction: way })
  }

  agreed
}
