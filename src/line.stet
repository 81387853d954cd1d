// Works out when each of a machine's holds can start. In its turn, each gets the earliest time from
// which it can keep its space for good. So it may go ahead of those in front, but never delays
// them.
import ./jobs { Resources, Tenant }
import ./room { Leaver }

// When a hold starts, if no job comes or finishes meanwhile.
pub data Slot {
  hold: Tenant,
  starts_at: Duration,
  spare: Resources,  // The idle space that neither it nor any hold in front of it takes.
}

// The time from one exit until the next.
data Period {
  from: Duration,
  free: Resources,                                    // What no hold has taken yet.
  kept: Resources = Resources { cpu: 0, memory: 0 },  // The part of that which is promised.
}

// Returns a slot for each hold and reservation among the tenants, in the order of the line. A
// shutdown whose time is up counts as over.
pub fn forecast(
  idle: Resources,
  leavers: [Leaver],
  tenants: [Tenant],
  now: Duration,
) -> List<Slot> {
  var holds = tenants.filter(tenant => tenant.is_held())
  if holds.is_empty() { return [] }
  holds.sort_by(hold => hold.place_in_line())

  var periods = between_exits(idle, leavers, now), slots = List<Slot>()
  var spare = periods[0].free
  for equals in holds.chunks_by(hold => hold.job.priority) {
    // The only exception to the order of the line is that a hold can't break a promise to an equal.
    var promises = List<Int?>()
    for hold in equals { promises.push(keep(edit periods, hold, now)) }

    for at, hold in equals {
      needs = hold.job.needs
      if promises[at] is some(from) {
        for edit period in periods[from..] { period.kept = without(period.kept, needs) }
      }

      first = first_for_good(periods, needs)
      if first == periods.size { panic("a hold fits once every victim has exited") }
      for edit period in periods[first..] {
        period.free = without(period.free, needs)
        spare = spare.least(period.free)
      }

      slots.push(Slot { hold, starts_at: periods[first].from, spare })
    }
  }

  slots
}

// Keeps a hold's space from its promised start, if it has one and that's still possible. Returns
// the first period in which it's kept.
fn keep(edit periods: List<Period>, hold: Tenant, now: Duration) -> Int? {
  promised = try hold.promised_start(now)
  from = periods.partition_point(period => period.from <= promised) - 1
  if first_for_good(periods[from..], hold.job.needs) > 0 { return none }
  for edit period in periods[from..] { period.kept = period.kept.plus(hold.job.needs) }
  from
}

fn without(space: Resources, needs: Resources) -> Resources {
  space.minus(needs) else panic("a hold only takes space that it was found to fit")
}

fn between_exits(idle: Resources, leavers: [Leaver], now: Duration) -> List<Period> {
  var periods = List<Period>(), latest = Period { from: now, free: idle }
  for leaver in leavers.sorted_by(leaver => leaver.exits_at) {
    if leaver.exits_at > latest.from {
      periods.push(latest)
      latest.from = leaver.exits_at
    }

    latest.free = latest.free.plus(leaver.job.needs)
  }

  periods.push(latest)
  periods
}

// The first period from which `needs` is free in all of them, or their count if there's none.
fn first_for_good(periods: [Period], needs: Resources) -> Int {
  short =
    periods.find_last_where(period => not period.free.covers(period.kept.plus(needs))) else return 0
  short + 1
}
