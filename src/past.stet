// What a call's last answer means for the next one.

import ./connection { Connection }
import ./formats { UsedNumber }
import ./negotiation { Section, Stream }
import ./sdp

// What the last answer agreed. Before a call's first, that's nothing.
pub data Past { sections: [Section] = [], connections: [Connection] = [] }

// Returns the stream that runs on if a section with this position, kind and mid is accepted.
pub fn Past.stream_for(self, position: Int, kind: Str, mid: Text?) -> read Stream? {
  section = try @sections.get(position)
  :accepted(stream) = section.outcome else return none
  if section.kind.equals_no_case_ascii(kind) and section.mid == mid { stream } else { none }
}

// Returns every number that has been agreed for that stream.
pub fn Past.numbers_for(self, position: Int, offered: sdp.Section) -> List<UsedNumber> {
  stream = @stream_for(position, offered.kind, offered.mid) else return []
  stream.formats.map(format => UsedNumber {
    payload_type: format.payload_type,
    encoding: format.encoding,
  }) + stream.retired_numbers
}
