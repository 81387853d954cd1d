// Picks a machine for a job, or says why there's none.
import ./jobs { Job, JobId, Resources, Tenant, cpu_of, fits_beside, memory_of }
import ./outlook { longest_wait }
import ./protocol { MachineId }
import ./room { Leaver, Room, freed_at }
import ./victims

// One way to fit a job.
pub data Plan {
  machine: MachineId,
  victims: List<Tenant>,
  wait: Duration,  // The longest that the job would wait there for others to exit.
  left_over: Resources,
}

pub data Decision {
  plan: Plan,
  runner_up: Plan?,  // If the plan evicts, this is the next best machine's, to explain the choice.
  limit: Limit? = none,  // This is none if the job has no limit, or does as well without it.
}

// What a job's start limit had to do with a decision.
pub data Limit {
  // The due time that was used, which is later than the job's if no machine met that.
  aim: Duration,
  usual: Plan,  // What a job without a limit would have got.
}

// What counts when plans are compared, from the most to the least.
pub type Merit = lower_priority | fewer_shutdowns | shorter_wait | tighter_fit

pub fn Plan.top_priority(self) -> Int? { @victims.map(victim => victim.job.priority).max() }

fn Plan.shutdowns(self) -> Int { @victims.count(victim => not victim.is_held()) }

// Lower is better. Packing tightly keeps large spaces whole, for the large jobs that come later.
fn Plan.cost(self) -> (Int, Int, Duration, Int, Int) {
  (@top_priority() else Int.min_value(), @shutdowns(), @wait, @left_over.cpu, @left_over.memory)
}

// The first way in which this plan differs from a worse one, or none if they tie.
pub fn Plan.merit_over(self, other: Plan) -> Merit? {
  if @top_priority() != other.top_priority() { return :lower_priority }
  if @shutdowns() != other.shutdowns() { return :fewer_shutdowns }
  if @wait != other.wait { return :shorter_wait }
  if @left_over != other.left_over { return :tighter_fit }
  none
}

// The plan that the job would have got without its limit, if that has another machine or other
// victims.
pub fn Decision.passed_over(self) -> Plan? {
  usual = (try @limit).usual
  if @plan.is_like(usual) { none } else { usual }
}

fn Plan.is_like(self, other: Plan) -> Bool {
  @machine == other.machine and @victims == other.victims
}

// Whether the job would fit if every less important one were gone.
pub spec fn could_fit(job: Job, room: Room) -> Bool {
  fits_beside(
    job,
    room.tenants.filter(tenant => tenant.job.priority >= job.priority),
    room.capacity,
  )
}

// The space that `job` could have if every less important one were gone.
pub fn within_reach(room: Room, job: Job) -> Resources {
  claim result.covers(job.needs) == could_fit(job, room)

  // This runs for every large enough machine whenever a job is blocked, so it builds no list.
  blocked_cpu =
    room.tenants.sum(t => if t.job.priority >= job.priority { t.job.needs.cpu } else { 0 })
  blocked_memory =
    room.tenants.sum(t => if t.job.priority >= job.priority { t.job.needs.memory } else { 0 })
  Resources { cpu: room.capacity.cpu - blocked_cpu, memory: room.capacity.memory - blocked_memory }
}

// Whether the victims are less important jobs on the plan's machine, and make enough room there.
spec fn works(plan: Plan, rooms: [Room], job: Job) -> Bool {
  rooms.get(plan.machine) is some(room) and works_on(plan, room, job)
}

spec fn works_on(plan: Plan, room: Room, job: Job) -> Bool {
  job.needs.cpu + plan.left_over.cpu == room.unallotted.cpu + cpu_of(plan.victims)
    and job.needs.memory + plan.left_over.memory == room.unallotted.memory + memory_of(plan.victims)
    and every victim in plan.victims {
      room.tenants.has(victim) and victim.job.priority < job.priority
    }
}

// Returns the best plan. The first machine wins a tie.
pub fn decide(rooms: [Room], job: Job, now: Duration) -> Decision? {
  // A job is turned away only if no machine could make room for it.
  claim (result is not none) == any room in rooms { could_fit(job, room) }

  // Nobody is evicted while some machine has room.
  claim if any room in rooms { fits_beside(job, room.tenants, room.capacity) } {
    result is some(decision) and decision.plan.victims.is_empty()
  }

  // Both plans would work, and evict only less important jobs. A next best machine is named
  // whenever there's an eviction to explain, unless no other could make room.
  claim if result is some(decision) { works(decision.plan, rooms, job) }
  claim if result is some(decision) and decision.runner_up is some(other) {
    works(other, rooms, job) and other.machine != decision.plan.machine
  }

  claim if result is some(decision)
      and decision.runner_up is none
      and not decision.plan.victims.is_empty() {
    every machine, room in rooms { machine == decision.plan.machine or not could_fit(job, room) }
  }

  peaceful = plans_in_free_space(rooms, job, now)
  if peaceful.min_by(plan => plan.cost()) is some(plan) {
    return Decision { plan, runner_up: none }
  }

  gentlest(plans_with_evictions(rooms, job, now))
}

fn gentlest(take plans: List<Plan>) -> Decision? {
  best = plans.remove(try plans.find_min_by(plan => plan.cost()))
  Decision { plan: best, runner_up: plans.min_by(plan => plan.cost()) }
}

fn plans_in_free_space(rooms: [Room], job: Job, now: Duration) -> List<Plan> {
  claim (result.size > 0) == any room in rooms { room.unallotted.covers(job.needs) }
  claim every plan in result { plan.victims.is_empty() and works(plan, rooms, job) }

  var plans = List<Plan>()
  for machine, room in rooms {
    if room.unallotted.minus(job.needs) is some(left_over) {
      plans.push(Plan { machine, victims: [], wait: longest_wait(room, job, [], now), left_over })
    }
  }

  plans
}

fn plans_with_evictions(rooms: [Room], job: Job, now: Duration) -> List<Plan> {
  claim (result.size > 0) == any room in rooms { could_fit(job, room) }
  claim every plan in result { works(plan, rooms, job) }
  claim every at, plan in result {
    every earlier in result[..at] { earlier.machine < plan.machine }
  }

  claim every machine, room in rooms {
    if could_fit(job, room) {
      any plan in result { plan.machine == machine }
    }
  }

  var plans = List<Plan>()
  for machine, room in rooms {
    if plan_on(machine, room, job, now, _ => true) is some(plan) { plans.push(plan) }
  }

  plans
}

fn plan_on(
  machine: MachineId,
  room: Room,
  job: Job,
  now: Duration,
  is_offered: pure fn(Tenant) -> Bool,
) -> Plan? {
  choice = try victims.choose(room.capacity, room.tenants, job, is_offered)
  wait = longest_wait(room, job, choice.victims, now)
  Plan { machine, victims: choice.victims, wait, left_over: choice.left_over }
}

// Whether the plan's wait ends by `due`, and all of its victims are gone by then.
spec fn is_in_time(plan: Plan, now: Duration, due: Duration) -> Bool {
  now + plan.wait <= due and every victim in plan.victims { now + victim.time_to_leave() <= due }
}

// Like `decide`, for a job whose first start is due at `due`.
pub fn decide_by(rooms: [Room], job: Job, now: Duration, due: Duration) -> Decision? {
  // A limit never leaves a job in the queue.
  claim (result is not none) == any room in rooms { could_fit(job, room) }

  // It only changes the machine or the victims if the job would be late, and then starts sooner.
  claim if result is some(decision) and decide(rooms, job, now) is some(unlimited) {
    decision.plan.is_like(unlimited.plan)
      or (now + unlimited.plan.wait > due and decision.plan.wait < unlimited.plan.wait)
  }

  // Both plans would work.
  claim if result is some(decision) {
    works(decision.plan, rooms, job)
      and if decision.runner_up is some(other) {
        works(other, rooms, job) and other.machine != decision.plan.machine
      }
  }

  // They're in time for the job's own due time or a later one, or else the limit had no say.
  claim if result is some(decision) {
    if decision.limit is some(limit) {
      limit.aim >= max(due, now)
        and is_in_time(decision.plan, now, limit.aim)
        and if decision.runner_up is some(other) { is_in_time(other, now, limit.aim) }
    } else {
      result == decide(rooms, job, now)
    }
  }

  // An eviction while some machine has room is put down to the limit, and to that room being late.
  claim if any room in rooms { fits_beside(job, room.tenants, room.capacity) } {
    result is some(decision)
      and (decision.plan.victims.is_empty()
        or (decision.limit is some(limit)
          and limit.usual.victims.is_empty()
          and now + limit.usual.wait > limit.aim))
  }

  unlimited = try decide(rooms, job, now)
  usual = unlimited.plan
  timely = try decide_in_time(rooms, job, now, max(due, now), usual)
  limit_helps = now + usual.wait > due and timely.plan.wait < usual.wait
  if limit_helps or timely.plan.is_like(usual) { timely } else { unlimited }
}

// Chooses among the plans that are in time for `from`, or else for the earliest time that any is.
fn decide_in_time(
  rooms: [Room],
  job: Job,
  now: Duration,
  from: Duration,
  usual: Plan,
) -> Decision? {
  // If any machine has room in time, the usual one does, as its wait is the shortest.
  if usual.victims.is_empty() and now + usual.wait <= from {
    return Decision { plan: usual, runner_up: none, limit: Limit { aim: from, usual } }
  }

  (aim, plans) = try earliest_plans(rooms, job, now, from)
  limit = Limit { aim, usual }
  if usual.victims.is_empty() and now + usual.wait <= aim {
    return Decision { plan: usual, runner_up: none, limit }
  }

  Decision { ..try gentlest(plans), limit }
}

// Whether each plan works by `due`, on a machine of its own.
spec fn are_timely(plans: [Plan], rooms: [Room], job: Job, now: Duration, due: Duration) -> Bool {
  every at, plan in plans {
    works(plan, rooms, job)
      and is_in_time(plan, now, due)
      and every earlier in plans[..at] { earlier.machine < plan.machine }
  }
}

// The earliest due time, from `from` on, that some machine can meet, and the plan of each that can.
fn earliest_plans(
  rooms: [Room],
  job: Job,
  now: Duration,
  from: Duration,
) -> (Duration, List<Plan>)? {
  claim (result is not none) == any room in rooms { could_fit(job, room) }
  claim if result is some((due, found)) {
    due >= from and found.size > 0 and are_timely(found, rooms, job, now, due)
  }

  var aim: Duration? = none, plans = List<Plan>()
  for machine, room in rooms {
    invariant (aim is not none) == any earlier in rooms[..machine] { could_fit(job, earlier) }
    invariant every plan in plans { plan.machine < machine }
    invariant if aim is some(due) {
      due >= from and plans.size > 0 and are_timely(plans, rooms, job, now, due)
    } else {
      plans.is_empty()
    }

    if not within_reach(room, job).covers(job.needs) { continue }
    (due, plan) = earliest_plan(machine, room, job, now, from)
    if due < (aim else due) { plans.clear() }
    if due <= (aim else due) {
      aim = due
      plans.push(plan)
    }
  }

  (try aim, plans)
}

// A machine that meets one due time may miss a later one, when it offers a cheaper victim and the
// job has to wait for an earlier eviction as well. So the times are tried in order, and not by
// halving.
fn earliest_plan(
  machine: MachineId,
  room: Room,
  job: Job,
  now: Duration,
  from: Duration,
) -> (Duration, Plan) {
  claim result.0 >= from and is_in_time(result.1, now, result.0)
  claim result.1.machine == machine and works_on(result.1, room, job)

  lesser = room.tenants.filter(tenant => tenant.job.priority < job.priority)
  var due = max(from, soonest_room(room, job, lesser, now))
  loop {
    plan = plan_on(machine, room, job, now, tenant => now + tenant.time_to_leave() <= due)
      else panic("the jobs that are gone by `soonest_room` make enough room")
    if now + plan.wait <= due { return (due, plan) }

    // A slower job is spared before these victims, and changes nothing, unless it's less important.
    top = plan.top_priority() else Int.min_value()
    changes = lesser
      .filter(tenant => tenant.job.priority < top and now + tenant.time_to_leave() > due)
      .map(tenant => tenant.time_to_leave())
    due = now + min(plan.wait, changes.min() else plan.wait)
  }
}

// The first time by which enough of the `lesser` jobs could be gone. Evicting all of them gives no
// bound on the wait, since a hold in front might then start sooner, in the space that the job
// wants.
fn soonest_room(room: Room, job: Job, lesser: [Tenant], now: Duration) -> Duration {
  if room.unallotted.covers(job.needs) { return now }
  freed_at(
    room.unallotted.shortfall(job.needs),
    lesser.map(tenant => Leaver { job: tenant.job, exits_at: now + tenant.time_to_leave() }),
  ) else panic("the job is within reach")
}

pub type Obstacle =
  | too_large  // It wouldn't fit even on an empty machine.
  | outranked(NearMiss)

// The machine that comes closest to fitting a job, with every less important job evicted.
pub data NearMiss {
  machine: MachineId,
  shortfall: Resources,
  blockers: List<JobId>,  // Its jobs that are at least as important.
}

// Says why `decide` found no plan.
pub fn obstacle(rooms: [Room], job: Job) -> Obstacle {
  claim (result is :too_large) == every room in rooms { not room.capacity.covers(job.needs) }

  var large_enough = List<MachineId>()
  for machine, room in rooms {
    if room.capacity.covers(job.needs) { large_enough.push(machine) }
  }

  machine = large_enough.min_by(machine => {
    missing = shortfall(rooms[machine], job)
    (missing.cpu, missing.memory)
  }) else return :too_large

  room = rooms[machine]
  blockers = room.tenants.filter(tenant => tenant.job.priority >= job.priority)
  :outranked(NearMiss {
    machine,
    shortfall: shortfall(room, job),
    blockers: blockers.map(tenant => tenant.job.id),
  })
}

// What the job would still lack if every less important one were gone.
fn shortfall(room: Room, job: Job) -> Resources {
  claim (result.cpu == 0 and result.memory == 0) == could_fit(job, room)

  within_reach(room, job).shortfall(job.needs)
}
