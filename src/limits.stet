// Picks a machine for a job that has a start limit.
part proofs/limits

import ./jobs { Job, Resources, Tenant, fits_beside }
import ./placement {
  Decision, Plan, best_of, could_fit, decide, plan_on, within_reach, works, works_on,
}
import ./protocol { MachineId }
import ./room { Leaver, Room, cpu_freed, memory_freed }

// Whether the plan's wait ends by `due`, and all of its victims are gone by then.
spec fn is_in_time(plan: Plan, now: Duration, due: Duration) -> Bool {
  now + plan.wait <= due and every victim in plan.victims { now + victim.time_to_leave() <= due }
}

// Like `decide`, for a job whose first start is due at `due`.
pub fn decide_by(rooms: [Room], job: Job, now: Duration, due: Duration) -> Decision? {
  // A limit never leaves a job in the queue.
  claim (result is not none) == any room in rooms { could_fit(job, room) }

  // It only changes the machine or the victims if the job would be late, and then starts sooner.
  claim if result is some(decision) and decide(rooms, job, now) is some(unlimited) {
    decision.plan.is_like(unlimited.plan)
      or (now + unlimited.plan.wait > due and decision.plan.wait < unlimited.plan.wait)
  }

  // Both plans would work.
  claim if result is some(decision) {
    works(decision.plan, rooms, job)
      and if decision.runner_up is some(other) {
        works(other, rooms, job) and other.machine != decision.plan.machine
      }
  }

  // They're in time for the job's own due time or a later one, or else the limit had no say.
  claim if result is some(decision) {
    if decision.aim is some(aim) {
      aim >= max(due, now)
        and is_in_time(decision.plan, now, aim)
        and if decision.runner_up is some(other) { is_in_time(other, now, aim) }
    } else {
      result == decide(rooms, job, now)
    }
  }

  // An eviction while some machine has room is put down to the limit, and to that room being late.
  claim if any room in rooms { fits_beside(job, room.tenants, room.capacity) } {
    result is some(decision)
      and (decision.plan.victims.is_empty()
        or (decision.passed_over is some(usual)
          and usual.victims.is_empty()
          and decision.aim is some(aim)
          and now + usual.wait > aim))
  }

  unlimited = try decide(rooms, job, now)
  usual = unlimited.plan
  from = max(due, now)

  // Nothing beats room that's in time, so most jobs need no search.
  if usual.victims.is_empty() and now + usual.wait <= from {
    return Decision { plan: usual, runner_up: none, aim: from }
  }

  (aim, plans) = try earliest_plans(rooms, job, now, from)
  timely = Decision { ..try best_of(plans), aim }
  if limit_helps(usual, timely.plan, now, due, aim) {
    Decision { ..timely, passed_over: usual }
  } else if timely.plan.is_like(usual) {
    timely  // The plan is the usual one, but its rivals are only those that are in time.
  } else {
    unlimited
  }
}

// The limit's rule: a job only gives up its usual plan if that's late, for one that starts it
// sooner. Free room only counts as late if it misses the earliest time that can be met, which is
// `aim`.
fn limit_helps(usual: Plan, timely: Plan, now: Duration, due: Duration, aim: Duration) -> Bool {
  latest = if usual.victims.is_empty() { aim } else { due }
  now + usual.wait > latest and timely.wait < usual.wait
}

// Whether each plan works by `due`, on a machine of its own.
spec fn are_timely(plans: [Plan], rooms: [Room], job: Job, now: Duration, due: Duration) -> Bool {
  every at, plan in plans {
    works(plan, rooms, job)
      and is_in_time(plan, now, due)
      and every earlier in plans[..at] { earlier.machine < plan.machine }
  }
}

// The earliest due time, from `from` on, that some machine can meet, and the plan of each that can.
fn earliest_plans(
  rooms: [Room],
  job: Job,
  now: Duration,
  from: Duration,
) -> (Duration, List<Plan>)? {
  claim (result is not none) == any room in rooms { could_fit(job, room) }
  claim if result is some((due, found)) {
    due >= from and found.size > 0 and are_timely(found, rooms, job, now, due)
  }

  var aim: Duration? = none, plans = List<Plan>()
  for machine, room in rooms {
    invariant (aim is not none) == any earlier in rooms[..machine] { could_fit(job, earlier) }
    invariant every plan in plans { plan.machine < machine }
    invariant if aim is some(due) {
      due >= from and plans.size > 0 and are_timely(plans, rooms, job, now, due)
    } else {
      plans.is_empty()
    }

    if not within_reach(room, job).covers(job.needs) { continue }
    (due, plan) = earliest_plan(machine, room, job, now, from)
    if due < (aim else due) { plans.clear() }
    if due <= (aim else due) {
      aim = due
      plans.push(plan)
    }
  }

  (try aim, plans)
}

// A machine that meets one due time may miss a later one, when it offers a cheaper victim and the
// job has to wait for an earlier eviction as well. So the times are tried in order, and not by
// halving.
fn earliest_plan(
  machine: MachineId,
  room: Room,
  job: Job,
  now: Duration,
  from: Duration,
) -> (Duration, Plan) {
  claim result.0 >= from and is_in_time(result.1, now, result.0)
  claim result.1.machine == machine and works_on(result.1, room, job)

  lesser = room.tenants.filter(tenant => tenant.job.priority < job.priority)
  var due = max(from, soonest_room(room, job, lesser, now))
  loop {
    plan = plan_on(machine, room, job, now, tenant => now + tenant.time_to_leave() <= due)
      else panic("the jobs that are gone by `soonest_room` make enough room")
    if now + plan.wait <= due { return (due, plan) }

    // A slower job is spared before these victims, and changes nothing, unless it's less important.
    top = plan.top_priority() else Int.min_value()
    changes = lesser
      .filter(tenant => tenant.job.priority < top and now + tenant.time_to_leave() > due)
      .map(tenant => tenant.time_to_leave())
    due = now + min(plan.wait, changes.min() else plan.wait)
  }
}

// The first time by which enough of the `lesser` jobs could be gone. Evicting all of them gives no
// bound on the wait, since a hold in front might then start sooner, in the space that the job
// wants.
fn soonest_room(room: Room, job: Job, lesser: [Tenant], now: Duration) -> Duration {
  if room.unallotted.covers(job.needs) { return now }
  freed_at(
    room.unallotted.shortfall(job.needs),
    lesser.map(tenant => Leaver { job: tenant.job, exits_at: now + tenant.time_to_leave() }),
  ) else panic("the job is within reach")
}

// Whether `wanted` is freed by the leavers that have exited at `time`.
spec fn is_freed(wanted: Resources, leavers: [Leaver], time: Duration) -> Bool {
  wanted.cpu <= cpu_freed(time, leavers) and wanted.memory <= memory_freed(time, leavers)
}

// The first exit after which the leavers have freed `wanted`, or none if there's no such exit.
fn freed_at(wanted: Resources, leavers: [Leaver]) -> Duration? {
  claim if result is some(time) {
    is_freed(wanted, leavers, time) and any leaver in leavers { leaver.exits_at == time }
  }

  claim every leaver in leavers {
    if is_freed(wanted, leavers, leaver.exits_at) {
      result is some(time) and time <= leaver.exits_at
    }
  }

  var missing = wanted
  in_order = leavers.sorted_by(leaver => leaver.exits_at)
  for at, leaver in in_order {
    invariant missing.cpu == max(wanted.cpu - in_order[..at].sum(l => l.job.needs.cpu), 0)
    invariant missing.memory == max(wanted.memory - in_order[..at].sum(l => l.job.needs.memory), 0)
    invariant at == 0 or missing.cpu > 0 or missing.memory > 0

    if leaver.job.needs.covers(missing) {
      proof freed_in_order(wanted, leavers, in_order, at, leaver.exits_at)
      prove every other in leavers {
        if other.exits_at < leaver.exits_at { not is_freed(wanted, leavers, other.exits_at) }
      } by {
        freed_in_order(wanted, leavers, in_order, at, other.exits_at)
      }

      return leaver.exits_at
    }

    missing = leaver.job.needs.shortfall(missing)
  }

  none
}
