// Proves that a reader finds in an answer's text just what was agreed.

part of reader

// A line that neither begins a section nor gives a direction.
spec fn is_plain(line: [u8]) -> Bool {
  is_one_line(line) and not line.starts_with("m=") and not is_direction(line)
}

spec fn are_plain(lines: [[u8]]) -> Bool {
  every line in lines { is_plain(line) }
}

// Its first five bytes tell each of the library's other lines from a direction.
proof fn direction_begins(line: [u8]) {
  about is_direction(line)
  claim if is_direction(line) {
    line.size >= 10
      and line[0] == 'a'
      and (line[3].lower_ascii() == 'e' or line[3].lower_ascii() == 'n')
      and line[4] != 't'
  }
}

proof fn attributes_are_plain(attributes: [Attribute]) {
  require every attribute in attributes { capabilities.is_safe_attribute(attribute) }
  claim are_plain(layout.attribute_lines(attributes))
}

proof fn format_is_plain(format: AgreedFormat) {
  require format.is_safe_to_copy()
  claim are_plain(layout.format_lines(format))
}

proof fn formats_are_plain(agreed: [AgreedFormat]) {
  require every format in agreed { format.is_safe_to_copy() }
  claim are_plain(agreed.flat_map(format => layout.format_lines(format)))

  if agreed.last() is some(last) {
    formats_are_plain(agreed[..agreed.size - 1])
    format_is_plain(last)
  }
}

proof fn session_is_plain(
  origin: Origin,
  offer: sdp.Offer,
  given: Capabilities,
  connections: [Connection],
) {
  require offer.is_safe_to_copy(), given.is_safe_to_copy(), negotiation.have_safe_mids(connections)
  claim are_plain(layout.session_lines(origin, offer, given, connections))

  attributes_are_plain(given.session_attributes)
}

// Lines that begin no section join the block above them.
proof fn blocks_grow(above: [[u8]], more: [[u8]]) {
  require every line in more { not line.starts_with("m=") }

  spec before = blocks(above)
  claim blocks(above + more) == before[..before.size - 1] + [before[before.size - 1] + more]

  if more.size > 0 { blocks_grow(above, more[..more.size - 1]) }
}

spec fn is_block(lines: [[u8]]) -> Bool {
  opaque

  lines.size > 0
    and lines[0].starts_with("m=")
    and (every line in lines { is_one_line(line) })
    and every line in lines[1..] { not line.starts_with("m=") }
}

proof fn block_is_added(above: [[u8]], block: [[u8]]) {
  require is_block(block)
  claim blocks(above + block) == blocks(above) + [block]
}

proof fn lines_read_back(lines: [[u8]]) {
  require every line in lines { is_one_line(line) }
  claim layout.on_the_wire(lines).line_list() == lines

  if lines.first() is some(first) {
    lines_read_back(lines[1..])
    prove lines == [first] + lines[1..]
  }
}

proof fn media_line_reads_back(offered: sdp.Section, port: Int, words: [[u8]]) {
  require offered.is_safe_to_copy(), words.size > 0, every word in words { sdp.is_word(word) }

  spec line = layout.media_line(offered, port, words.join(" "))
  claim line.parts(' ')
    == ["m=" + offered.kind, signed_decimal(port), offered.protocol.bytes] + words
  claim is_one_line(line) and line.starts_with("m=") and not is_direction(line)

  sdp.joined_parts_split(words, ' ')
  parts_join("m=" + offered.kind, ' ', signed_decimal(port))
  parts_join("m=" + offered.kind + " " + signed_decimal(port), ' ', offered.protocol)
}

proof fn plain_lines_add_nothing(lines: [[u8]], more: [[u8]]) {
  require is_block(lines), are_plain(more)
  claim is_block(lines + more) and directions_in(lines + more) == directions_in(lines)
}

proof fn heading_reads_back(offered: sdp.Section, port: Int, words: [[u8]], address: [u8]) {
  require offered.is_safe_to_copy(), words.size > 0, every word in words { sdp.is_word(word) }
  require is_one_line(address)

  spec lines = layout.heading(offered, port, words.join(" "), address)
  claim is_block(lines) and directions_in(lines).size == 0
  claim lines[0].parts(' ')
    == ["m=" + offered.kind, signed_decimal(port), offered.protocol.bytes] + words
  claim if offered.mid is some(mid) { lines.has("a=mid:" + mid) }

  media_line_reads_back(offered, port, words)
  prove are_plain(lines[1..])
}

proof fn refused_reads_back(section: Section, offered: sdp.Section) {
  require offered.is_safe_to_copy(),
    negotiation.is_answer_to(section, offered),
    section.outcome is :refused(_)
  claim is_block(layout.refused_lines(offered))
    and describes(layout.refused_lines(offered), section)

  heading_reads_back(offered, 0, offered.formats, "IN IP4 0.0.0.0")
}

proof fn accepted_reads_back(
  section: Section,
  offered: sdp.Section,
  stream: Stream,
  transport: Transport,
  path: Connection,
) {
  require offered.is_safe_to_copy(), stream.is_safe_to_copy(), transport.is_safe_to_copy()
  require negotiation.is_answer_to(section, offered),
    section.outcome is :accepted(own) and identical(own, stream)

  spec lines = layout.accepted_lines(offered, stream, transport, path)
  claim is_block(lines) and describes(lines, section)

  numbers = stream.formats.map(format => signed_decimal(format.payload_type))
  address = layout.address_of(transport)
  heading_reads_back(offered, transport.port, numbers, address)
  heading = layout.heading(offered, transport.port, numbers.join(" "), address)

  attributes_are_plain(transport.attributes)
  above = layout.attribute_lines(transport.attributes) + layout.connection_lines(path)

  formats_are_plain(stream.formats)
  extension_lines = stream.extensions.map(extension => layout.extension_line(extension))
  prove every extension in stream.extensions { is_plain(layout.extension_line(extension)) } by {
    extension_is_plain(extension)
  }

  below = extension_lines + stream.formats.flat_map(format => layout.format_lines(format))
  prove are_plain(below)

  way = layout.direction_line(stream)
  direction_reads_back(stream)
  one_direction(heading, above, way, below)
  prove lines == heading + above + [way] + below

  prove lines[0] == heading[0]
}

proof fn extension_is_plain(extension: extensions.Extension) {
  require is_one_line(extension.uri)
  claim is_plain(layout.extension_line(extension))
}

proof fn direction_reads_back(stream: Stream) {
  spec line = layout.direction_line(stream)
  claim line == "a=" + stream.direction.name and is_direction(line) and is_one_line(line)
}

proof fn one_direction(heading: [[u8]], above: [[u8]], way: [u8], below: [[u8]]) {
  require is_block(heading), directions_in(heading).size == 0, are_plain(above), are_plain(below)
  require is_direction(way), is_one_line(way)

  spec lines = heading + above + [way] + below
  claim is_block(lines) and directions_in(lines) == [way]

  plain_lines_add_nothing(heading, above)
  plain_lines_add_nothing(heading + above + [way], below)
}

spec fn can_be_written(offer: sdp.Offer, given: Capabilities, agreement: Agreement) -> Bool {
  offer.is_safe_to_copy()
    and given.is_safe_to_copy()
    and agreement.is_safe_to_copy()
    and agreement.fits(given)
    and negotiation.mirrors(agreement.sections, offer)
}

proof fn section_reads_back(offer: sdp.Offer, given: Capabilities, agreement: Agreement, at: Int) {
  require can_be_written(offer, given, agreement), 0 <= at < agreement.sections.size

  spec lines = layout.section_lines(offer, given, agreement.sections, agreement.connections, at)
  claim is_block(lines) and describes(lines, agreement.sections[at])

  (section, offered) = (agreement.sections[at], offer.sections[at])
  match section.outcome {
    :refused(_) => refused_reads_back(section, offered)
    :accepted(stream) => {
      path = agreement.connections[stream.connection]
      transport = given.transports[path.transport]
      accepted_reads_back(section, offered, stream, transport, path)
      own = layout.attributes_for(given, at)
      attributes_are_plain(own)
      own_lines_change_nothing(
        section,
        layout.accepted_lines(offered, stream, transport, path),
        layout.attribute_lines(own),
      )
    }
  }
}

proof fn own_lines_change_nothing(section: Section, lines: [[u8]], more: [[u8]]) {
  require is_block(lines), describes(lines, section), are_plain(more)
  claim is_block(lines + more) and describes(lines + more, section)
}

proof fn sections_read_back(
  origin: Origin,
  offer: sdp.Offer,
  given: Capabilities,
  agreement: Agreement,
  count: Int,
) {
  decreases count
  require can_be_written(offer, given, agreement), 0 <= count <= agreement.sections.size

  spec lines =
    layout.lines_before(origin, offer, given, agreement.sections, agreement.connections, count)
  claim every line in lines { is_one_line(line) }
  claim blocks(lines).size == count + 1 and directions_in(blocks(lines)[0]).size == 0
  claim every at in 0..count { describes(blocks(lines)[at + 1], agreement.sections[at]) }

  if count == 0 {
    session_is_plain(origin, offer, given, agreement.connections)
    blocks_grow([], lines)
    prove blocks(lines) == [lines]
  } else {
    sections_read_back(origin, offer, given, agreement, count - 1)
    section_reads_back(offer, given, agreement, count - 1)
    block_is_added(
      layout.lines_before(
        origin,
        offer,
        given,
        agreement.sections,
        agreement.connections,
        count - 1,
      ),
      layout.section_lines(offer, given, agreement.sections, agreement.connections, count - 1),
    )
  }
}

pub proof fn answer_reads_back(
  origin: Origin,
  offer: sdp.Offer,
  given: Capabilities,
  agreement: Agreement,
  text: [u8],
) {
  spec lines = layout.answer_lines(origin, offer, given, agreement.sections, agreement.connections)

  require can_be_written(offer, given, agreement), text == layout.on_the_wire(lines)

  claim has_lines(text, lines) and has_sections(text, agreement.sections)

  sections_read_back(origin, offer, given, agreement, agreement.sections.size)
  lines_read_back(lines)
}
