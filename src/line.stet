// Works out when each of a machine's holds can start. They all fit once the last victim has exited.
// In its turn, each is brought forward from there to the earliest time from which it can keep its
// space for good. So it may go ahead of those in front, but never delays them.
part proofs/line

import ./jobs { Resources, Tenant }
import ./promises
import ./room { Leaver, cpu_freed, memory_freed }

// When a hold starts, if no job comes or finishes meanwhile.
pub data Slot {
  hold: Tenant,
  starts_at: Duration,
  spare: Resources,  // What it and the holds in front of it leave idle until the last exit.
}

// Whether the holds that have started by `time` fit in the space that's been freed by then.
pub spec fn fit_at(time: Duration, slots: [Slot], idle: Resources, leavers: [Leaver]) -> Bool {
  cpu_left(time, slots, idle, leavers) >= 0 and memory_left(time, slots, idle, leavers) >= 0
}

pub spec fn cpu_left(time: Duration, slots: [Slot], idle: Resources, leavers: [Leaver]) -> Int {
  idle.cpu
    + cpu_freed(time, leavers)
    - slots.sum(s => if s.starts_at <= time { s.hold.job.needs.cpu } else { 0 })
}

pub spec fn memory_left(time: Duration, slots: [Slot], idle: Resources, leavers: [Leaver]) -> Int {
  idle.memory
    + memory_freed(time, leavers)
    - slots.sum(s => if s.starts_at <= time { s.hold.job.needs.memory } else { 0 })
}

// Whether a hold starts now, or else lacks space until the moment that it does, beside the holds of
// at least its priority that have started by then.
pub spec fn is_earliest(
  slot: Slot,
  slots: [Slot],
  idle: Resources,
  leavers: [Leaver],
  now: Duration,
) -> Bool {
  job = slot.hold.job
  slot.starts_at == now
    or job.needs.cpu > cpu_before(slot.starts_at, job.priority, slots, idle, leavers)
    or job.needs.memory > memory_before(slot.starts_at, job.priority, slots, idle, leavers)
}

pub spec fn cpu_before(
  time: Duration,
  priority: Int,
  slots: [Slot],
  idle: Resources,
  leavers: [Leaver],
) -> Int {
  idle.cpu
    + leavers.sum(l => if l.exits_at < time { l.job.needs.cpu } else { 0 })
    - slots.sum(s => if s.is_before(time, priority) { s.hold.job.needs.cpu } else { 0 })
}

pub spec fn memory_before(
  time: Duration,
  priority: Int,
  slots: [Slot],
  idle: Resources,
  leavers: [Leaver],
) -> Int {
  idle.memory
    + leavers.sum(l => if l.exits_at < time { l.job.needs.memory } else { 0 })
    - slots.sum(s => if s.is_before(time, priority) { s.hold.job.needs.memory } else { 0 })
}

pub spec fn Slot.is_before(self, time: Duration, priority: Int) -> Bool {
  @starts_at < time and @hold.job.priority >= priority
}

// Returns a slot for each hold, in the order of the line. A shutdown whose time is up counts as
// over.
pub fn forecast(
  idle: Resources,
  take leavers: List<Leaver>,
  take holds: List<Tenant>,
  now: Duration,
) -> List<Slot> {
  claim is_permutation(result.map(slot => slot.hold), old holds)

  // No space is counted on twice while a victim is still there.
  claim every time: Duration {
    if time >= now and any leaver in old leavers { leaver.exits_at > time } {
      fit_at(time, result, idle, old leavers)
    }
  }

  // No hold waits just for its turn, or for space that a less important one takes.
  claim every slot in result {
    slot.starts_at >= now and is_earliest(slot, result, idle, old leavers, now)
  }

  holds.sort_by(hold => hold.place_in_line())

  var future = Future.new(idle, leavers, holds, now), weighed = 0
  spec first = future
  for at, hold in holds {
    invariant at <= weighed <= holds.size and future.follows(first)

    // The holds that have had their turn are as early as they can be.
    invariant every i in 0..at { future.is_settled(i) }
    invariant every i in weighed..holds.size { future.slots[i].starts_at == future.end }
    invariant at == weighed or holds[weighed - 1].job.priority >= holds[at].job.priority

    // The only exception to the order of the line is that a hold can't break a promise to an equal.
    // So those are weighed as each priority begins.
    if at == weighed {
      while holds.get(weighed) is some(equal) and equal.job.priority >= hold.job.priority {
        invariant every i in 0..weighed { holds[i].job.priority >= hold.job.priority }

        weighed += 1
      }

      promises.keep_each(holds[at..weighed], now, (offset, due) => {
        invariant future.follows(first)
        invariant every i in 0..at { future.is_settled(i) }
        invariant every i in weighed..holds.size { future.slots[i].starts_at == future.end }

        future.keep_promise(at + offset, due)
      })
    }

    future.bring_forward(at)
  }

  proof future_is_right(future, old leavers)
  prove future.slots.map(slot => slot.hold) == holds
  take future.slots
}

// The space that no hold has taken, from one exit until the next.
data Period { from: Duration, free: Resources }

// A machine's space from now until the last exit. It only grows after the last period that a hold
// starts in, so later ones are added as they're needed, which keeps a long line cheap.
type Future {
  slots: List<Slot>,
  periods: List<Period>,
  exits: List<Leaver>,  // In order of time.
  counted: Size,        // How many of them the periods include.
  spare: Resources,     // What's free in every period.
  idle: ProofOnly<Resources>,
  end: ProofOnly<Duration>,  // When the last victim is gone.
}
  claim are_in_order(@periods, @exits, @counted, @end)
  claim begin_periods(@slots, @periods, @end)
  claim every period in @periods {
    if period.from < @end {
      period.free.cpu == cpu_left(period.from, @slots, @idle, @exits)
        and period.free.memory == memory_left(period.from, @slots, @idle, @exits)
    }
  }

fn Future.new(idle: Resources, take exits: List<Leaver>, holds: [Tenant], now: Duration) -> Future {
  claim result.idle == idle and result.now() == now and is_permutation(result.exits, old exits)
  claim result.slots.size == holds.size
  claim every at, slot in result.slots { slot.hold == holds[at] and slot.starts_at == result.end }

  exits.sort_by(leaver => leaver.exits_at)
  end = max(exits.last()?.exits_at else now, now)
  (counted, free) = add_exits(idle, exits, 0, now)
  proof exits_so_far(exits, counted, now)
  Future {
    slots: holds.map(hold => Slot { hold, starts_at: end, spare: free }),
    periods: [Period { from: now, free }],
    exits,
    counted,
    spare: free,
    idle: proof_only(idle),
    end: proof_only(end),
  }
}

// Adds the space of the exits from position `first` that come by `time`. Returns where they end
// too.
fn add_exits(space: Resources, exits: [Leaver], first: Size, time: Duration) -> (Size, Resources) {
  require first <= exits.size
  claim first <= result.0 <= exits.size
  claim every at in first..result.0 { exits[at].exits_at <= time }
  claim result.0 == exits.size or exits[result.0].exits_at > time
  claim result.1.cpu - space.cpu == cpu_in(exits[..result.0]) - cpu_in(exits[..first])
  claim result.1.memory - space.memory == memory_in(exits[..result.0]) - memory_in(exits[..first])

  var counted = first, free = space
  while exits.get(counted) is some(leaver) and leaver.exits_at <= time {
    free = free.plus(leaver.job.needs)
    counted += 1
  }

  (counted, free)
}

fn Future.latest(self) -> Period { @periods[@periods.size - 1] }

fn Future.next_exit(self) -> Duration? { @exits.get(@counted)?.exits_at }

fn Future.add_period(edit self) {
  proved require @counted < @exits.size and @exits[@counted].exits_at < @end
  claim @follows(old self) and @slots == old @slots

  from = @exits[@counted].exits_at
  (counted, free) = add_exits(@latest().free, @exits, @counted, from)
  proof exits_so_far(@exits, @counted, @latest().from)
  proof exits_so_far(@exits, counted, from)
  proof no_start_between(@slots, @latest().from, from)
  @periods.push(Period { from, free })
  @counted = counted
}

// Has a hold start by `time`, if that's still possible.
fn Future.keep_promise(edit self, at: Int, time: Duration) {
  require 0 <= at < @slots.size
  claim @only_moves(at, old self)

  if @slots[at].starts_at <= time { return }
  while @next_exit() is some(next) and next <= time { @add_period() }

  first = @periods.find_last_where(period => period.from <= time) else panic("it isn't past")
  if @earliest_period(at) <= first { @start_in(at, first) }
}

// Has a hold start as early as it can.
fn Future.bring_forward(edit self, at: Int) {
  require 0 <= at < @slots.size
  claim @only_moves(at, old self)
  claim if (old self).has_turn(at) { @is_settled(at) }

  while not @latest().free.covers(@slots[at].hold.job.needs)
      and @next_exit() is some(next)
      and next < @slots[at].starts_at {
    @add_period()
  }

  first = @earliest_period(at)
  spec before = self
  @start_in(at, first)
  proof lacks_space_until(before, self, at, first)
}

// The period after the last one in which a hold hasn't started and wouldn't fit.
fn Future.earliest_period(self, at: Int) -> Int {
  slot = @slots[at]
  short = @periods.find_last_where(
    period => period.from < slot.starts_at and not period.free.covers(slot.hold.job.needs)
  ) else return 0
  short + 1
}

// Has a hold start when a period begins, if it would otherwise start later.
fn Future.start_in(edit self, at: Int, first: Int) {
  require 0 <= at < @slots.size, 0 <= first <= @periods.size
  claim @only_moves(at, old self)
  claim @slots[at].starts_at == (old self).start_from(at, first)

  slot = @slots[at]
  for done, edit period in @periods[first..] {
    invariant every i, was in old @periods {
      @periods[i].from == was.from
        and if first <= i < first + done and was.from < slot.starts_at {
          was.free.minus(slot.hold.job.needs) == @periods[i].free
        } else {
          was.free == @periods[i].free
        }
    }

    if period.from < slot.starts_at {
      period.free = period.free.minus(slot.hold.job.needs) else panic("it fits from `first` on")
      @spare = @spare.least(period.free)
    }
  }

  starts_at = min(slot.starts_at, @periods.get(first)?.from else slot.starts_at)
  @slots[at] = Slot { hold: slot.hold, starts_at, spare: @spare }
  proof starting_sooner(old @slots, @slots, at, @idle, @exits)
}
