// What the other side finds when it reads an answer's text. Only claims use this. It knows nothing
// of how the text was put together, so it would see a line that had been smuggled in.

part proofs/reader

import ./capabilities { Capabilities, Transport }
import ./connection { Connection }
import ./direction
import ./extensions
import ./formats { AgreedFormat }
import ./layout
import ./negotiation { Agreement, Section, Stream }
import ./origin { Origin }
import ./sdp { Attribute, is_one_line }

// Whether the text has just these lines, and no parser could take it to have others.
pub spec fn has_lines(text: [u8], lines: [[u8]]) -> Bool {
  text == layout.on_the_wire(lines)
    and text.line_list() == lines
    and every line in lines { is_one_line(line) }
}

// Whether the text has just these sections, in order, each with the direction that was agreed.
pub spec fn has_sections(text: [u8], sections: [Section]) -> Bool {
  opaque

  found = blocks(text.line_list())
  found.size == sections.size + 1
    and directions_in(found[0]).size == 0
    and every at, section in sections { describes(found[at + 1], section) }
}

// The session's lines, and then each section's.
spec fn blocks(lines: [[u8]]) -> [[[u8]]] {
  claim result.size > 0

  line = lines.last() else return [[]]
  earlier = blocks(lines[..lines.size - 1])
  if line.starts_with("m=") {
    earlier + [[line]]
  } else {
    earlier[..earlier.size - 1] + [earlier[earlier.size - 1] + [line]]
  }
}

spec fn describes(lines: [[u8]], section: Section) -> Bool {
  opaque

  words = (lines.first() else "").parts(' ')
  words.size >= 4
    and words[0] == "m=" + section.kind
    and words[2] == section.protocol
    and (if section.mid is some(mid) { lines.has("a=mid:" + mid) })
    and match section.outcome {
      :refused(_) => words[1] == "0" and directions_in(lines).size == 0
      :accepted(stream) => words[1] != "0"
        and words[3..] == stream.formats.map(format => signed_decimal(format.payload_type))
        and directions_in(lines) == ["a=" + stream.direction.name]
    }
}

spec fn directions_in(lines: [[u8]]) -> [[u8]] { lines.filter(line => is_direction(line)) }

spec fn is_direction(line: [u8]) -> Bool {
  opaque

  line.starts_with("a=") and direction.is_name(line[2..].cut(':').0)
}
