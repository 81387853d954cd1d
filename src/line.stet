// Works out when each of a machine's holds can start. They all fit once the last victim has exited.
// In its turn, each is brought forward from there to the earliest time from which it can keep its
// space for good. So it may go ahead of those in front, but never delays them.
import ./jobs { Resources, Tenant }
import ./room { Leaver }

// When a hold starts, if no job comes or finishes meanwhile.
pub data Slot {
  hold: Tenant,
  starts_at: Duration,
  spare: Resources,  // What it and the holds in front of it leave idle until the last exit.
}

// Returns a slot for each hold, in the order of the line. A shutdown whose time is up counts as
// over.
pub fn forecast(
  idle: Resources,
  take leavers: List<Leaver>,
  take holds: List<Tenant>,
  now: Duration,
) -> List<Slot> {
  holds.sort_by(hold => hold.place_in_line())

  var future = Future.new(idle, leavers, holds, now), weighed = 0
  for at, hold in holds {
    // The only exception to the order of the line is that a hold can't break a promise to an equal.
    while holds.get(weighed) is some(equal) and equal.job.priority >= hold.job.priority {
      if equal.promised_start(now) is some(time) { future.keep_promise(weighed, time) }
      weighed += 1
    }

    future.bring_forward(at)
  }

  take future.slots
}

// The space that no hold has taken, from one exit until the next.
data Period { from: Duration, free: Resources }

// A machine's space from now until the last exit. It only grows after the last period that a hold
// starts in, so later ones are added as they're needed, which keeps a long line cheap.
data Future {
  slots: List<Slot>,
  periods: List<Period>,
  exits: List<Leaver>,  // In order of time.
  counted: Size,        // How many of them the periods include.
  spare: Resources,     // What's free in every period.
}

fn Future.new(idle: Resources, take exits: List<Leaver>, holds: [Tenant], now: Duration) -> Future {
  exits.sort_by(leaver => leaver.exits_at)
  end = max(exits.last()?.exits_at else now, now)
  (counted, free) = add_exits(idle, exits, 0, now)
  Future {
    slots: holds.map(hold => Slot { hold, starts_at: end, spare: free }),
    periods: [Period { from: now, free }],
    exits,
    counted,
    spare: free,
  }
}

// Adds the space of the exits from position `first` that come by `time`. Returns where they end
// too.
fn add_exits(space: Resources, exits: [Leaver], first: Size, time: Duration) -> (Size, Resources) {
  var counted = first, free = space
  while exits.get(counted) is some(leaver) and leaver.exits_at <= time {
    free = free.plus(leaver.job.needs)
    counted += 1
  }

  (counted, free)
}

fn Future.latest(self) -> Period { @periods[@periods.size - 1] }

fn Future.next_exit(self) -> Duration? { @exits.get(@counted)?.exits_at }

fn Future.add_period(edit self) {
  from = @exits[@counted].exits_at
  (counted, free) = add_exits(@latest().free, @exits, @counted, from)
  @periods.push(Period { from, free })
  @counted = counted
}

// Has a hold start by `time`, if that's still possible.
fn Future.keep_promise(edit self, at: Int, time: Duration) {
  if @slots[at].starts_at <= time { return }
  while @next_exit() is some(next) and next <= time { @add_period() }

  first = @periods.find_last_where(period => period.from <= time) else panic("it isn't past")
  if @earliest_period(at) <= first { @start_in(at, first) }
}

// Has a hold start as early as it can.
fn Future.bring_forward(edit self, at: Int) {
  while not @latest().free.covers(@slots[at].hold.job.needs)
      and @next_exit() is some(next)
      and next < @slots[at].starts_at {
    @add_period()
  }

  @start_in(at, @earliest_period(at))
  @slots[at].spare = @spare
}

// The period after the last one in which a hold hasn't started and wouldn't fit.
fn Future.earliest_period(self, at: Int) -> Int {
  slot = @slots[at]
  short = @periods.find_last_where(
    period => period.from < slot.starts_at and not period.free.covers(slot.hold.job.needs)
  ) else return 0
  short + 1
}

// Has a hold start when a period begins, if it would otherwise start later.
fn Future.start_in(edit self, at: Int, first: Int) {
  edit slot = @slots[at]
  for edit period in @periods[first..] {
    if period.from < slot.starts_at {
      period.free = period.free.minus(slot.hold.job.needs) else panic("it fits from `first` on")
      @spare = @spare.least(period.free)
    }
  }

  if @periods.get(first) is some(period) { slot.starts_at = min(slot.starts_at, period.from) }
}
