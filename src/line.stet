// Works out when each of a machine's holds can start. In its turn, each gets the earliest time from
// which it can keep its space for good. So it may go ahead of those in front, but never delays
// them.
import ./jobs { Resources, Tenant }
import ./room { Leaver }

// When a hold starts, if no job comes or finishes meanwhile.
pub data Slot {
  hold: Tenant,
  starts_at: Duration,
  spare: Resources,  // The idle space that neither it nor any hold in front of it needs.
}

// The space that nobody has taken, from one exit until the next.
data Period { from: Duration, free: Resources }

// Returns a slot for each hold and reservation among the tenants, in the order of the line. A
// shutdown whose time is up counts as over.
pub fn forecast(
  idle: Resources,
  leavers: [Leaver],
  tenants: [Tenant],
  now: Duration,
) -> List<Slot> {
  var holds = tenants.filter(tenant => tenant.is_held())
  if holds.is_empty() { return [] }
  holds.sort_by(hold => hold.place_in_line())

  var periods = between_exits(idle, leavers, now), slots = List<Slot>()
  var spare = periods[0].free
  for hold in holds {
    first = first_for_good(periods, hold.job.needs)
    if first == periods.size { panic("a hold fits once every victim has exited") }
    for edit period in periods[first..] {
      period.free = period.free.minus(hold.job.needs) else panic("it fits from `first` on")
      spare = spare.least(period.free)
    }

    slots.push(Slot { hold, starts_at: periods[first].from, spare })
  }

  slots
}

fn between_exits(idle: Resources, leavers: [Leaver], now: Duration) -> List<Period> {
  var periods = List<Period>(), latest = Period { from: now, free: idle }
  for leaver in leavers.sorted_by(leaver => leaver.exits_at) {
    if leaver.exits_at > latest.from {
      periods.push(latest)
      latest.from = leaver.exits_at
    }

    latest.free = latest.free.plus(leaver.job.needs)
  }

  periods.push(latest)
  periods
}

// The first period from which `needs` is free in all of them, or their count if there's none.
fn first_for_good(periods: [Period], needs: Resources) -> Int {
  short = periods.find_last_where(period => not period.free.covers(needs)) else return 0
  short + 1
}
