// Terms and lemmas for line.stet.
part of line

spec fn cpu_in(exits: [Leaver]) -> Int { exits.sum(leaver => leaver.job.needs.cpu) }

spec fn memory_in(exits: [Leaver]) -> Int { exits.sum(leaver => leaver.job.needs.memory) }

pub spec fn cpu_wanted(priority: Int, slots: [Slot]) -> Int {
  slots.sum(s => if s.hold.job.priority >= priority { s.hold.job.needs.cpu } else { 0 })
}

pub spec fn memory_wanted(priority: Int, slots: [Slot]) -> Int {
  slots.sum(s => if s.hold.job.priority >= priority { s.hold.job.needs.memory } else { 0 })
}

// Whether `time` isn't partway through a period, leaving out the last.
spec fn is_on_edge(time: Duration, periods: [Period]) -> Bool {
  every i in 1..periods.size { time <= periods[i - 1].from or periods[i].from <= time }
}

// Whether the periods begin in order, at each exit that's counted.
spec fn are_in_order(periods: [Period], exits: [Leaver], counted: Int, end: Duration) -> Bool {
  periods.size > 0
    and counted <= exits.size
    and periods[0].from <= end
    and (end == periods[0].from or (exits.size > 0 and end == exits[exits.size - 1].exits_at))
    and (every i in 0..periods.size {
      every j in 0..i { periods[j].from < periods[i].from }
    })
    and (every i in 0..exits.size {
      every j in 0..i { exits[j].exits_at <= exits[i].exits_at }
    })
    and every i, exit in exits {
      exit.exits_at <= end
        and (i < counted) == (exit.exits_at <= periods[periods.size - 1].from)
        and is_on_edge(exit.exits_at, periods)
    }
}

// Whether each slot starts as a period begins, or else at the end.
spec fn begin_periods(slots: [Slot], periods: [Period], end: Duration) -> Bool {
  periods.size > 0 and every slot in slots {
    periods[0].from <= slot.starts_at <= end
      and (slot.starts_at == end or slot.starts_at <= periods[periods.size - 1].from)
      and is_on_edge(slot.starts_at, periods)
  }
}

spec fn Future.now(self) -> Duration { @periods[0].from }

// Whether this is about the same machine and holds as `before`.
spec fn Future.follows(self, before: Future) -> Bool {
  @idle == before.idle
    and @exits == before.exits
    and @end == before.end
    and @now() == before.now()
    and @slots.size == before.slots.size
    and every i, slot in @slots { slot.hold == before.slots[i].hold }
}

spec fn Future.is_settled(self, at: Int) -> Bool {
  0 <= at < @slots.size and is_earliest(@slots[at], @slots, @idle, @exits, @now())
}

// Whether only one slot has changed, and that gave no other hold more space.
spec fn Future.only_moves(self, at: Int, before: Future) -> Bool {
  @follows(before) and every i, slot in @slots {
    i == at or (slot == before.slots[i] and if before.is_settled(i) { @is_settled(i) })
  }
}

// Whether no less important hold has been brought forward yet.
spec fn Future.has_turn(self, at: Int) -> Bool {
  0 <= at < @slots.size and every slot in @slots {
    slot.starts_at == @end or slot.hold.job.priority >= @slots[at].hold.job.priority
  }
}

spec fn Future.start_from(self, at: Int, first: Int) -> Duration {
  start = @slots.get(at)?.starts_at else return @end
  if @periods.get(first) is some(period) { min(start, period.from) } else { start }
}

proof fn exits_so_far(exits: [Leaver], counted: Int, time: Duration) {
  require 0 <= counted <= exits.size
  require every i, exit in exits { (i < counted) == (exit.exits_at <= time) }
  claim cpu_freed(time, exits) == cpu_in(exits[..counted])
  claim memory_freed(time, exits) == memory_in(exits[..counted])
}

proof fn no_start_between(slots: [Slot], from: Duration, to: Duration) {
  require every slot in slots { (slot.starts_at <= from) == (slot.starts_at <= to) }
  claim slots.sum(s => if s.starts_at <= from { s.hold.job.needs.cpu } else { 0 })
    == slots.sum(s => if s.starts_at <= to { s.hold.job.needs.cpu } else { 0 })
  claim slots.sum(s => if s.starts_at <= from { s.hold.job.needs.memory } else { 0 })
    == slots.sum(s => if s.starts_at <= to { s.hold.job.needs.memory } else { 0 })
}

proof fn starting_sooner(before: [Slot], after: [Slot], at: Int, idle: Resources, exits: [Leaver]) {
  require 0 <= at < before.size,
    after.size == before.size,
    after == before.with_item_at(at, after[at])
  require after[at].hold == before[at].hold, after[at].starts_at <= before[at].starts_at

  spec needs = before[at].hold.job.needs
  claim every time: Duration {
    is_taken = after[at].starts_at <= time < before[at].starts_at
    cpu_left(time, after, idle, exits)
        == cpu_left(time, before, idle, exits) - (if is_taken { needs.cpu } else { 0 })
      and memory_left(time, after, idle, exits)
        == memory_left(time, before, idle, exits) - (if is_taken { needs.memory } else { 0 })
  }

  claim every time: Duration, priority: Int {
    cpu_before(time, priority, after, idle, exits)
        <= cpu_before(time, priority, before, idle, exits)
      and memory_before(time, priority, after, idle, exits)
        <= memory_before(time, priority, before, idle, exits)
  }
}

// A hold lacks space until the period after the last that's too small for it.
proof fn lacks_space_until(before: Future, after: Future, at: Int, first: Int) {
  require 0 <= at < before.slots.size, 0 <= first <= before.periods.size
  require after.only_moves(at, before), after.slots[at].starts_at == before.start_from(at, first)

  spec slot = before.slots[at]

  require first == 0
    or (before.periods[first - 1].from < slot.starts_at
      and not before.periods[first - 1].free.covers(slot.hold.job.needs))
  require first < before.periods.size
    or before.counted == before.exits.size
    or before.exits[before.counted].exits_at >= slot.starts_at

  claim if before.has_turn(at) { after.is_settled(at) }

  if first > 0 and before.has_turn(at) {
    from = before.periods[first - 1].from
    start = after.slots[at].starts_at
    priority = slot.hold.job.priority

    same_space(before.slots, after.slots, before.idle, before.exits, from, start, priority)
  }
}

proof fn same_space(
  before: [Slot],
  after: [Slot],
  idle: Resources,
  exits: [Leaver],
  from: Duration,
  start: Duration,
  priority: Int,
) {
  require before.size == after.size
  require every exit in exits { (exit.exits_at < start) == (exit.exits_at <= from) }
  require every i, slot in before {
    slot.hold == after[i].hold and (slot.starts_at <= from) == after[i].is_before(start, priority)
  }

  claim cpu_before(start, priority, after, idle, exits) == cpu_left(from, before, idle, exits)
  claim memory_before(start, priority, after, idle, exits) == memory_left(from, before, idle, exits)

  if before.size > 0 {
    same_space(
      before[..before.size - 1],
      after[..after.size - 1],
      idle,
      exits,
      from,
      start,
      priority,
    )
  }
}

proof fn future_is_right(future: Future, leavers: [Leaver]) {
  require is_permutation(future.exits, leavers)
  require every i in 0..future.slots.size { future.is_settled(i) }
  claim every time: Duration {
    if time >= future.now() and any leaver in leavers { leaver.exits_at > time } {
      fit_at(time, future.slots, future.idle, leavers)
    }
  } by {
    fits_from_period(future, future.periods.size - 1, time)
  }

  claim every slot in future.slots {
    is_earliest(slot, future.slots, future.idle, leavers, future.now())
  }
}

// Looks back from period `at` for the one that `time` is in. No hold starts partway through it.
proof fn fits_from_period(future: Future, at: Int, time: Duration) {
  require 0 <= at < future.periods.size, future.now() <= time < future.end
  require at == future.periods.size - 1 or time < future.periods[at + 1].from
  claim fit_at(time, future.slots, future.idle, future.exits)

  from = future.periods[at].from
  if from > time {
    fits_from_period(future, at - 1, time)
  } else {
    // Within the period, space is only freed.
    no_start_between(future.slots, from, time)
    prove cpu_freed(from, future.exits) <= cpu_freed(time, future.exits)
    prove memory_freed(from, future.exits) <= memory_freed(time, future.exits)
  }
}

// If the holds of some priority and above fit together at `time`, they've all started by then, so
// they fit beside a less important one that has started too.
pub proof fn leaves_room(
  slots: [Slot],
  starter: Slot,
  priority: Int,
  time: Duration,
  idle: Resources,
  leavers: [Leaver],
  now: Duration,
) {
  require slots.has(starter), starter.starts_at <= time, starter.hold.job.priority < priority
  require now <= time, fit_at(time, slots, idle, leavers)
  require every slot in slots { is_earliest(slot, slots, idle, leavers, now) }

  spec cpu = idle.cpu + cpu_freed(time, leavers) - cpu_wanted(priority, slots)
  spec memory = idle.memory + memory_freed(time, leavers) - memory_wanted(priority, slots)

  require cpu >= 0, memory >= 0

  claim starter.hold.job.needs.cpu <= cpu and starter.hold.job.needs.memory <= memory

  start_in_time(slots, priority, time, idle, leavers, now)
}

pub proof fn start_in_time(
  slots: [Slot],
  priority: Int,
  time: Duration,
  idle: Resources,
  leavers: [Leaver],
  now: Duration,
) {
  require now <= time, every slot in slots { is_earliest(slot, slots, idle, leavers, now) }
  require cpu_wanted(priority, slots) <= idle.cpu + cpu_freed(time, leavers)
  require memory_wanted(priority, slots) <= idle.memory + memory_freed(time, leavers)
  claim every slot in slots { slot.hold.job.priority < priority or slot.starts_at <= time } by {
    if slot.hold.job.priority >= priority and slot.starts_at > time {
      waits_outside(slots, slot, priority)
    }
  }
}

proof fn waits_outside(slots: [Slot], slot: Slot, priority: Int) {
  require slot.hold.job.priority >= priority

  spec job = slot.hold.job
  claim slots.sum(s => if s.is_before(slot.starts_at, job.priority) {
    s.hold.job.needs.cpu
  } else {
    0
  }) + (if slots.has(slot) { job.needs.cpu } else { 0 }) <= cpu_wanted(priority, slots)

  claim slots.sum(s => if s.is_before(slot.starts_at, job.priority) {
    s.hold.job.needs.memory
  } else {
    0
  }) + (if slots.has(slot) { job.needs.memory } else { 0 }) <= memory_wanted(priority, slots)

  if slots.size > 0 { waits_outside(slots[..slots.size - 1], slot, priority) }
}
