// Works out when each of a machine's holds can start. In its turn, each gets the earliest time from
// which it can keep its space for good. So it may go ahead of those in front, but never delays
// them.
import ./jobs { Resources, Tenant }
import ./room { Leaver }

// When a hold starts, if no job comes or finishes meanwhile.
pub data Slot {
  hold: Tenant,
  starts_at: Duration,
  spare: Resources,  // The idle space that neither it nor any hold in front of it takes.
}

// Returns a slot for each hold, in the order of the line. A shutdown whose time is up counts as
// over.
pub fn forecast(
  idle: Resources,
  take leavers: List<Leaver>,
  take holds: List<Tenant>,
  now: Duration,
) -> List<Slot> {
  holds.sort_by(hold => hold.place_in_line())

  var future = Future.new(idle, leavers, now), slots = List<Slot>()
  slots.reserve(holds.size)
  for equals in holds.chunks_by(hold => hold.job.priority) {
    // The only exception to the order of the line is that a hold can't break a promise to an equal.
    var promises = Map<Int, Int>()
    for at, hold in equals {
      if future.keep(hold, now) is some(period) { promises[at] = period }
    }

    for at, hold in equals {
      if promises.get(at) is some(period) { future.release(hold.job.needs, period) }
      starts_at = future.book(hold.job.needs)
      slots.push(Slot { hold, starts_at, spare: future.spare })
    }
  }

  slots
}

// The time from one exit until the next.
data Period {
  from: Duration,
  free: Resources,  // What no hold has taken yet.
  kept: Resources,  // The part of that which is promised.
}

fn Period.fits(self, needs: Resources) -> Bool { @free.covers(@kept.plus(needs)) }

// A machine's free space from now on. Space only grows after the last period that a hold starts in,
// so later ones are only added when they're needed, which keeps a long line cheap.
data Future {
  periods: List<Period>,
  exits: List<Leaver>,  // In order of time.
  counted: Size,        // How many of them the periods include.
  spare: Resources,     // What's free in every period.
}

fn Future.new(idle: Resources, take leavers: List<Leaver>, now: Duration) -> Future {
  leavers.sort_by(leaver => leaver.exits_at)
  var future = Future {
    periods: [Period { from: now, free: idle, kept: Resources { cpu: 0, memory: 0 } }],
    exits: leavers,
    counted: 0,
    spare: idle,
  }

  future.count_exits()
  future.spare = future.periods[0].free
  future
}

// Adds to the last period the space of the victims that are gone when it begins.
fn Future.count_exits(edit self) {
  edit last = @periods[@periods.size - 1]
  while @exits.get(@counted) is some(leaver) and leaver.exits_at <= last.from {
    last.free = last.free.plus(leaver.job.needs)
    @counted += 1
  }
}

fn Future.add_period(edit self) {
  next = @exits.get(@counted) else panic("a hold fits once every victim has exited")
  @periods.push(Period { ..@periods[@periods.size - 1], from: next.exits_at })
  @count_exits()
}

// Takes space for good, from the earliest time that it can. Returns that time.
fn Future.book(edit self, needs: Resources) -> Duration {
  while not @periods[@periods.size - 1].fits(needs) { @add_period() }

  first = (@periods.find_last_where(period => not period.fits(needs)) else -1) + 1
  for edit period in @periods[first..] {
    period.free = period.free.minus(needs) else panic("it fits from `first` on")
    @spare = @spare.least(period.free)
  }

  @periods[first].from
}

// Keeps a hold's space from its promised start, if it has one and that's still possible. Returns
// the first period in which it's kept.
fn Future.keep(edit self, hold: Tenant, now: Duration) -> Int? {
  time = try hold.promised_start(now)
  needs = hold.job.needs
  while @exits.get(@counted) is some(next) and next.exits_at <= time { @add_period() }

  from = @periods.partition_point(period => period.from <= time) - 1
  if not @periods[from..].all(period => period.fits(needs)) { return none }
  for edit period in @periods[from..] { period.kept = period.kept.plus(needs) }
  from
}

fn Future.release(edit self, needs: Resources, from: Int) {
  for edit period in @periods[from..] {
    period.kept = period.kept.minus(needs) else panic("only space that was kept is released")
  }
}
