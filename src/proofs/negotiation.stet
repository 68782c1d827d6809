// Proves that the connections which are made have what was planned for them.

part of negotiation

proof fn connections_are_as_planned(
  network: Network,
  offer: sdp.Offer,
  given: Capabilities,
  past: Past,
) {
  require network.leads_to_carriers(offer, given, past)
  require continuity.are_workable(network.assignments, offer, past, given)
  require continuity.continue_once(network.assignments)
  claim are_reachable(network.connections, given)
  claim past.is_continued_in(network.connections, given)
}

proof fn transports_are_kept(
  sections: [Section],
  network: Network,
  offer: sdp.Offer,
  is_acceptable: [Bool],
  bundles: Bundles,
  given: Capabilities,
  past: Past,
) {
  require mirrors(sections, offer), is_acceptable.size == sections.size
  require every path in network.connections { path.section < offer.sections.size }
  require every at, section in sections {
    (section.outcome is :accepted(_))
      == (is_acceptable[at] and network.assignments.has(bundles.carrier_of(at)))
  }

  require every at, section in sections {
    if section.outcome is :accepted(stream) {
      network.by_carrier.get(bundles.carrier_of(at)) == stream.connection
    }
  }

  require continuity.keeps_transports(
    network.assignments, offer, is_acceptable, bundles, past, given,
  )
  claim every at in 0..sections.size {
    past.keeps_transport(at, sections, network.connections, offer, given)
  }
}

proof fn streams_are_connected(
  sections: [Section],
  network: Network,
  offer: sdp.Offer,
  bundles: Bundles,
  given: Capabilities,
  past: Past,
) {
  require mirrors(sections, offer),
    bundles.were_offered(offer),
    network.leads_to_carriers(offer, given, past)
  require every at, section in sections {
    if section.outcome is :accepted(stream) {
      network.by_carrier.get(bundles.carrier_of(at)) == stream.connection
    }
  }

  claim every at, section in sections {
    is_connected_as_offered(section, offer, at, network.connections, given, past)
  }

  claim every section in sections { has_keys_if_secure(section, network.connections) }
}
