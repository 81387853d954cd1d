// Picks a machine and victims for a job. limits.stet builds on this for a job with a start limit.
import ./jobs { Job, Resources, Tenant, cpu_of, fits_beside, memory_of }
import ./outlook { longest_wait }
import ./protocol { MachineId }
import ./room { Room }
import ./victims

// One way to fit a job.
pub data Plan {
  machine: MachineId,
  victims: List<Tenant>,
  wait: Duration,  // The longest that the job would wait there for others to exit.
  left_over: Resources,
}

pub data Decision {
  plan: Plan,
  runner_up: Plan?,  // If the plan evicts, this is the next best machine's, to explain the choice.
  // If this is set, the plan is the best of those that are in time for it, even if it's the one
  // that the job would have got without a limit. It's the job's due time, or the earliest after
  // that which some machine can meet.
  aim: Duration? = none,
  passed_over: Plan? = none,  // The plan without a limit, if the limit made the job take another.
}

// What can make one plan better than another.
pub type Merit = lower_priority | fewer_shutdowns | shorter_wait | tighter_fit

pub fn Plan.top_priority(self) -> Int? { @victims.map(victim => victim.job.priority).max() }

fn Plan.shutdowns(self) -> Int { @victims.count(victim => not victim.is_held()) }

// The ranking of plans: the first of these amounts that differs decides, and lower is better.
// Packing tightly keeps large spaces whole, for the large jobs that come later.
fn Plan.measures(self) -> [(Merit, Int); 5] {
  [
    (:lower_priority, @top_priority() else Int.min_value()),
    (:fewer_shutdowns, @shutdowns()),
    (:shorter_wait, @wait.micros()),
    (:tighter_fit, @left_over.cpu),
    (:tighter_fit, @left_over.memory),
  ]
}

fn Plan.cost(self) -> [Int; 5] {
  var amounts = [0; 5]
  for at, (_, amount) in @measures() { amounts[at] = amount }
  amounts
}

// What makes this plan cheaper than a worse one, or none if they tie.
pub fn Plan.merit_over(self, other: Plan) -> Merit? {
  others = other.measures()
  for at, (merit, amount) in @measures() {
    if amount != others[at].1 { return merit }
  }

  none
}

pub fn Plan.is_like(self, other: Plan) -> Bool {
  @machine == other.machine and @victims == other.victims
}

// Whether the job would fit if every less important one were gone.
pub spec fn could_fit(job: Job, room: Room) -> Bool {
  fits_beside(
    job,
    room.tenants.filter(tenant => tenant.job.priority >= job.priority),
    room.capacity,
  )
}

// The space that `job` could have if every less important one were gone.
pub fn within_reach(room: Room, job: Job) -> Resources {
  claim result.covers(job.needs) == could_fit(job, room)

  // This runs for every large enough machine whenever a job is blocked, so it builds no list.
  blocked_cpu =
    room.tenants.sum(t => if t.job.priority >= job.priority { t.job.needs.cpu } else { 0 })
  blocked_memory =
    room.tenants.sum(t => if t.job.priority >= job.priority { t.job.needs.memory } else { 0 })
  Resources { cpu: room.capacity.cpu - blocked_cpu, memory: room.capacity.memory - blocked_memory }
}

// Whether the victims are less important jobs on the plan's machine, and make enough room there.
pub spec fn works(plan: Plan, rooms: [Room], job: Job) -> Bool {
  rooms.get(plan.machine) is some(room) and works_on(plan, room, job)
}

pub spec fn works_on(plan: Plan, room: Room, job: Job) -> Bool {
  job.needs.cpu + plan.left_over.cpu == room.unallotted.cpu + cpu_of(plan.victims)
    and job.needs.memory + plan.left_over.memory == room.unallotted.memory + memory_of(plan.victims)
    and every victim in plan.victims {
      room.tenants.has(victim) and victim.job.priority < job.priority
    }
}

// Returns the best plan for a job without a limit. Free space beats any eviction.
pub fn decide(rooms: [Room], job: Job, now: Duration) -> Decision? {
  // A job is turned away only if no machine could make room for it.
  claim (result is not none) == any room in rooms { could_fit(job, room) }

  // Nobody is evicted while some machine has room.
  claim if any room in rooms { fits_beside(job, room.tenants, room.capacity) } {
    result is some(decision) and decision.plan.victims.is_empty()
  }

  // Both plans would work, and evict only less important jobs. A next best machine is named
  // whenever there's an eviction to explain, unless no other could make room.
  claim if result is some(decision) { works(decision.plan, rooms, job) }
  claim if result is some(decision) and decision.runner_up is some(other) {
    works(other, rooms, job) and other.machine != decision.plan.machine
  }

  claim if result is some(decision)
      and decision.runner_up is none
      and not decision.plan.victims.is_empty() {
    every machine, room in rooms { machine == decision.plan.machine or not could_fit(job, room) }
  }

  peaceful = plans_in_free_space(rooms, job, now)
  best_of(if peaceful.is_empty() { plans_with_evictions(rooms, job, now) } else { peaceful })
}

// The first machine wins a tie.
pub fn best_of(take plans: List<Plan>) -> Decision? {
  at = try plans.find_min_by(plan => plan.cost())
  if plans[at].victims.is_empty() { return Decision { plan: plans[at], runner_up: none } }

  best = plans.remove(at)
  Decision { plan: best, runner_up: plans.min_by(plan => plan.cost()) }
}

fn plans_in_free_space(rooms: [Room], job: Job, now: Duration) -> List<Plan> {
  claim (result.size > 0) == any room in rooms { room.unallotted.covers(job.needs) }
  claim every plan in result { plan.victims.is_empty() and works(plan, rooms, job) }

  var plans = List<Plan>()
  for machine, room in rooms {
    if room.unallotted.minus(job.needs) is some(left_over) {
      plans.push(Plan { machine, victims: [], wait: longest_wait(room, job, [], now), left_over })
    }
  }

  plans
}

fn plans_with_evictions(rooms: [Room], job: Job, now: Duration) -> List<Plan> {
  claim (result.size > 0) == any room in rooms { could_fit(job, room) }
  claim every plan in result { works(plan, rooms, job) }
  claim every at, plan in result {
    every earlier in result[..at] { earlier.machine < plan.machine }
  }

  claim every machine, room in rooms {
    if could_fit(job, room) {
      any plan in result { plan.machine == machine }
    }
  }

  var plans = List<Plan>()
  for machine, room in rooms {
    if plan_on(machine, room, job, now, _ => true) is some(plan) { plans.push(plan) }
  }

  plans
}

pub fn plan_on(
  machine: MachineId,
  room: Room,
  job: Job,
  now: Duration,
  is_offered: pure fn(Tenant) -> Bool,
) -> Plan? {
  choice = try victims.choose(room.capacity, room.tenants, job, is_offered)
  wait = longest_wait(room, job, choice.victims, now)
  Plan { machine, victims: choice.victims, wait, left_over: choice.left_over }
}
