// Carries what handover.stet proves of one machine over to all of them.
part of cluster

spec fn all_stay_genuine(
  old_links: [Link],
  old_nodes: [Machine],
  links: [Link],
  nodes: [Machine],
) -> Bool {
  all_in_step(links, nodes) and every packet: Packet {
    if is_genuine(packet, old_links, old_nodes) { is_genuine(packet, links, nodes) }
  }
}

proof fn nothing_is_out(links: [Link], nodes: [Machine]) {
  require every link in links { link.unconfirmed.is_empty() }
  require every node in nodes {
    node.room.tenants.is_empty() and node.room.leavers.is_empty() and node.departures.is_empty()
  }

  claim every id: JobId { copies_out(id, links, nodes) == 0 } by {
    sum_bounds(range_list(0, nodes.size), host => copies_at_host(id, links, nodes, host), 0, 0)
  }
}

proof fn one_host_changes(
  old_links: [Link],
  old_nodes: [Machine],
  links: [Link],
  nodes: [Machine],
  host: Int,
) {
  require all_in_step(old_links, old_nodes), 0 <= host < nodes.size
  require links.size == nodes.size, nodes.size == old_nodes.size
  require every other in 0..nodes.size {
    other == host or (links[other] == old_links[other] and nodes[other] == old_nodes[other])
  }

  require stays_genuine(links[host], nodes[host], old_links[host], old_nodes[host])
  claim all_stay_genuine(old_links, old_nodes, links, nodes)
  claim every id: JobId {
    copies_out(id, links, nodes) - copies_at(id, links[host], nodes[host])
      == copies_out(id, old_links, old_nodes) - copies_at(id, old_links[host], old_nodes[host])
  } by {
    sum_differs_at(
      range_list(0, nodes.size),
      host,
      at => copies_at_host(id, links, nodes, at),
      at => copies_at_host(id, old_links, old_nodes, at),
    )
  }
}

proof fn after_report(before: [Link], links: [Link], nodes: [Machine], host: Int, report: Report) {
  require all_in_step(before, nodes), links.size == before.size, 0 <= host < links.size
  require is_genuine_report(report, before[host], nodes[host])
  require every at, link in links {
    if at == host { link.has_heard(report, before[at]) } else { link == before[at] }
  }

  claim all_stay_genuine(before, nodes, links, nodes)
  claim every id: JobId {
    copies_out(id, before, nodes)
      == copies_out(id, links, nodes)
        + if report.version > before[host].version_seen {
          returns_of(id, before[host].unheard(report.departures))
        } else {
          0
        }
  }

  handover.scheduler_hears(before[host], links[host], nodes[host], report)
  one_host_changes(before, nodes, links, nodes, host)
}

proof fn after_orders(before: [Link], links: [Link], nodes: [Machine]) {
  require all_in_step(before, nodes), only_add_orders(links, before)
  claim all_stay_genuine(before, nodes, links, nodes)
  claim every id: JobId {
    copies_out(id, links, nodes) - on_order(links, id)
      == copies_out(id, before, nodes) - on_order(before, id)
  } by {
    orders_add_up(before, links, nodes, id, nodes.size)
  }

  // Messages stay genuine because they do for each machine by itself.
  prove every host, node in nodes { stays_genuine(links[host], node, before[host], node) } by {
    handover.scheduler_orders(before[host], links[host], node)
  }
}

proof fn orders_add_up(before: [Link], links: [Link], nodes: [Machine], id: JobId, count: Int) {
  require all_in_step(before, nodes), only_add_orders(links, before), 0 <= count <= nodes.size
  claim range_list(0, count).sum(host => copies_at_host(id, links, nodes, host))
      - on_order(links[..count], id)
    == range_list(0, count).sum(host => copies_at_host(id, before, nodes, host))
      - on_order(before[..count], id)

  if count > 0 {
    orders_add_up(before, links, nodes, id, count - 1)
    handover.scheduler_orders(before[count - 1], links[count - 1], nodes[count - 1])
  }
}
