// Why a job that passes between the scheduler and one machine is neither lost nor doubled. This is
// all proof, and none of it runs.
//
// A message is *genuine* if it agrees with what its two ends now hold. Each is genuine when it's
// sent, and stays so whatever either end does next. So it may arrive late, twice or never.
import ./jobs { JobId }
import ./link { Link, counts_up_to }
import ./machine { Event, Machine, extends, finishes_of }
import ./protocol { Departure, Dispatch, Order, Report, orders_for, returns_of }

// Neither end has heard of something that the other hasn't done.
pub spec fn are_in_step(link: Link, node: Machine) -> Bool {
  node.orders_done <= link.orders_made
    and link.version_seen <= node.version
    and every departure in node.departures { departure.version <= node.version }
}

pub spec fn is_genuine_dispatch(dispatch: Dispatch, link: Link, node: Machine) -> Bool {
  dispatch.version_seen <= link.version_seen and every order in dispatch.orders {
    order.number < node.orders_done or link.unconfirmed.has(order)
  }
}

pub spec fn is_genuine_report(report: Report, link: Link, node: Machine) -> Bool {
  report.version <= node.version
    and report.orders_done <= node.orders_done
    and link.unheard(report.departures) == up_to(report.version, link.unheard(node.departures))
}

// How many times a job is on its way to the machine, on it, or on its way back.
pub spec fn copies_at(id: JobId, link: Link, node: Machine) -> Int {
  opaque
  orders_for(id, pending(link.unconfirmed, node.orders_done))
    + node.room.copies(id)
    + returns_of(id, link.unheard(node.departures))
}

spec fn pending(orders: [Order], done: Int) -> [Order] {
  orders.filter(order => order.number >= done)
}

spec fn up_to(version: Int, departures: [Departure]) -> [Departure] {
  departures.filter(departure => departure.version <= version)
}

// Whether a change to either end leaves the two in step, and every message genuine.
pub spec fn stays_genuine(link: Link, node: Machine, old_link: Link, old_node: Machine) -> Bool {
  are_in_step(link, node)
    and (every dispatch: Dispatch {
      if is_genuine_dispatch(dispatch, old_link, old_node) {
        is_genuine_dispatch(dispatch, link, node)
      }
    })
    and (every report: Report {
      if is_genuine_report(report, old_link, old_node) { is_genuine_report(report, link, node) }
    })
}

pub proof fn scheduler_orders(before: Link, after: Link, node: Machine) {
  require are_in_step(before, node), after.adds_to(before)
  claim stays_genuine(after, node, before, node)
  claim every id: JobId {
    copies_at(id, after, node) - orders_for(id, after.unconfirmed)
      == copies_at(id, before, node) - orders_for(id, before.unconfirmed)
  }

  added = after.unconfirmed[before.unconfirmed.size..]
  prove after.unconfirmed == before.unconfirmed + added
  filter_all(added, order => order.number >= node.orders_done)
}

pub proof fn scheduler_hears(before: Link, after: Link, node: Machine, report: Report) {
  require are_in_step(before, node), is_genuine_report(report, before, node)
  require after.has_heard(report, before)
  claim stays_genuine(after, node, before, node)
  claim every id: JobId {
    copies_at(id, before, node)
      == copies_at(id, after, node)
        + if report.version > before.version_seen {
          returns_of(id, before.unheard(report.departures))
        } else {
          0
        }
  }

  prove every other: Report {
    if is_genuine_report(other, before, node) { is_genuine_report(other, after, node) }
  } by {
    hearing_narrows(before, after, other.departures, other.version)
    hearing_narrows(before, after, node.departures, other.version)
  }

  prove every id: JobId {
    returns_of(id, before.unheard(node.departures))
      == returns_of(id, after.unheard(node.departures))
        + returns_of(id, up_to(after.version_seen, before.unheard(node.departures)))
  } by {
    hearing_splits(before, after, node.departures, id)
  }
}

proof fn hearing_narrows(before: Link, after: Link, departures: [Departure], version: Int) {
  require before.version_seen <= after.version_seen
  claim after.unheard(before.unheard(departures)) == after.unheard(departures)
  claim after.unheard(up_to(version, before.unheard(departures)))
    == up_to(version, after.unheard(departures))
}

proof fn hearing_splits(before: Link, after: Link, departures: [Departure], id: JobId) {
  require before.version_seen <= after.version_seen
  claim returns_of(id, before.unheard(departures))
    == returns_of(id, after.unheard(departures))
      + returns_of(id, up_to(after.version_seen, before.unheard(departures)))
}

pub proof fn machine_steps(
  link: Link,
  before: Machine,
  after: Machine,
  received: Dispatch?,
  events: [Event],
) {
  require are_in_step(link, before)
  require if received is some(dispatch) { is_genuine_dispatch(dispatch, link, before) }

  // These are what Machine.step claims.
  spec taken = before.due_orders(received)
  spec kept = before.unacknowledged(received)

  require after.orders_done == before.orders_done + taken.size
  require extends(after.departures, kept, before.version + 1)
  require after.version == before.version + 1
    or (after.version == before.version and after.departures == kept)
  require every id: JobId {
    after.room.copies(id) + returns_of(id, after.departures) + finishes_of(id, events)
      == before.room.copies(id) + returns_of(id, kept) + orders_for(id, taken)
  }

  claim stays_genuine(link, after, link, before)
  claim every id: JobId {
    copies_at(id, link, after) + finishes_of(id, events) == copies_at(id, link, before)
  }

  added = after.departures[kept.size..]
  prove after.departures == kept + added
  if received is some(dispatch) {
    only_heard_are_dropped(link, before.departures, dispatch.version_seen)
  }

  prove link.unheard(kept) == link.unheard(before.departures)
  prove link.unheard(added) == added
  prove link.unheard(after.departures) == link.unheard(before.departures) + added
  prove every report: Report {
    if is_genuine_report(report, link, before) { is_genuine_report(report, link, after) }
  } by {
    prove up_to(report.version, added).is_empty()
  }

  prove every at, order in taken {
    order.number == before.orders_done + at and link.unconfirmed.has(order)
  }

  prove if taken.size > 0 { taken[taken.size - 1].number < link.orders_made }
  prove every id: JobId {
    orders_for(id, pending(link.unconfirmed, before.orders_done))
      == orders_for(id, pending(link.unconfirmed, after.orders_done)) + orders_for(id, taken)
  } by {
    taken_are_not_pending(link, before.orders_done, taken, id)
  }
}

proof fn only_heard_are_dropped(link: Link, departures: [Departure], acknowledged: Int) {
  require acknowledged <= link.version_seen
  claim link.unheard(departures.filter(departure => departure.version > acknowledged))
    == link.unheard(departures)

  if departures.size > 0 {
    only_heard_are_dropped(link, departures[..departures.size - 1], acknowledged)
  }
}

proof fn taken_are_not_pending(link: Link, done: Int, taken: [Order], id: JobId) {
  require every at, order in taken { order.number == done + at and link.unconfirmed.has(order) }
  claim orders_for(id, pending(link.unconfirmed, done))
    == orders_for(id, pending(link.unconfirmed, done + taken.size)) + orders_for(id, taken)

  if taken.last() is some(last) {
    taken_are_not_pending(link, done, taken[..taken.size - 1], id)
  }
}
