// Proves that the streams have the connections which were planned for them.

part of negotiation

proof fn connections_are_as_planned(
  network: Network,
  offer: sdp.Offer,
  given: Capabilities,
  past: Past,
) {
  require lead_to_carriers(network.connections, offer, given, past)
  require continuity.are_workable(network.assignments, offer, past, given)
  require continuity.continue_once(network.assignments)
  claim are_reachable(network.connections, given)
  claim past.is_continued_in(network.connections, given)
}

proof fn transports_are_kept(
  sections: [Section],
  network: Network,
  offer: sdp.Offer,
  is_acceptable: [Bool],
  given: Capabilities,
  past: Past,
) {
  require mirrors(sections, offer), is_acceptable.size == sections.size
  require every path in network.connections { path.section < offer.sections.size }
  require every at, section in sections {
    (section.outcome is :accepted(_))
      == (is_acceptable[at] and network.assignments.has(network.bundles.carrier_of(at)))
  }

  require every at, section in sections {
    if section.outcome is :accepted(stream) {
      network.by_carrier.get(network.bundles.carrier_of(at)) == stream.connection
    }
  }

  require continuity.keeps_transports(
    network.assignments, offer, is_acceptable, network.bundles, past, given,
  )
  claim every at in 0..sections.size {
    past.keeps_transport(at, sections, network.connections, offer, given)
  }
}

proof fn streams_are_connected(
  sections: [Section],
  network: Network,
  offer: sdp.Offer,
  given: Capabilities,
  past: Past,
) {
  require mirrors(sections, offer),
    network.bundles.were_offered(offer),
    lead_to_carriers(network.connections, offer, given, past)
  require every at, section in sections {
    if section.outcome is :accepted(stream) {
      network.by_carrier.get(network.bundles.carrier_of(at)) == stream.connection
    }
  }

  claim every at, section in sections {
    is_connected_as_offered(section, offer, at, network.connections, given, past)
  }

  claim every section in sections { has_keys_if_secure(section, network.connections) }
}

// A section's formats are settled before its connection is, so its review has to foresee rtcp-mux.
proof fn mux_was_foreseen(
  position: Size,
  index: Size,
  network: Network,
  offer: sdp.Offer,
  session: Session,
  given: Capabilities,
  past: Past,
) {
  require position < offer.sections.size, bundle.are_bundled_mids(session.bundled_mids, offer)
  require network.by_carrier.get(network.bundles.carrier_of(position)) == index
  require network.bundles.were_offered(offer),
    lead_to_carriers(network.connections, offer, given, past)
  require given.multiplexing == :bundle or network.bundles.carrier_of(position) == position
  claim if network.connections[index].is_rtcp_muxed {
    may_be_muxed(offer.sections[position], session, given)
  }

  carrier = offer.sections[network.bundles.carrier_of(position)]
  bundle.member_is_named(session.bundled_mids, offer, offer.sections[position], carrier)
}
