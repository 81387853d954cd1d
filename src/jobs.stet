// Jobs, and the processors and memory that they need.
import ./promises { Promise }

pub type Amount = Int where it >= 0

pub data Resources { cpu: Amount, memory: Amount }

pub fn Resources.covers(self, needs: Resources) -> Bool {
  needs.cpu <= @cpu and needs.memory <= @memory
}

pub fn Resources.plus(self, more: Resources) -> Resources {
  Resources { cpu: @cpu + more.cpu, memory: @memory + more.memory }
}

// Returns what's left after `needs`, or none if there isn't enough.
pub fn Resources.minus(self, needs: Resources) -> Resources? {
  if not @covers(needs) { return none }
  Resources { cpu: @cpu - needs.cpu, memory: @memory - needs.memory }
}

// Returns how much more it would take to cover `needs`.
pub fn Resources.shortfall(self, needs: Resources) -> Resources {
  Resources { cpu: max(needs.cpu - @cpu, 0), memory: max(needs.memory - @memory, 0) }
}

// Returns the most that both of them cover.
pub fn Resources.least(self, other: Resources) -> Resources {
  Resources { cpu: min(@cpu, other.cpu), memory: min(@memory, other.memory) }
}

// A job's position in the scenario.
pub type JobId = Size

pub data Job {
  id: JobId,
  needs: Resources,
  priority: Int,  // Higher is more important.
  shutdown: Duration = 0s,
  run_time: Duration? = none,  // A job without one runs until it's evicted.
}

// A job that has been given space on a machine.
pub data Tenant {
  job: Job,
  turn: Size,          // Counts up as the machine admits jobs.
  started: Duration?,  // This is none while the space is only held.
  // A reservation holds space for a job that's still on another machine, so it can't start.
  is_reservation: Bool = false,
  promise: Promise? = none,
}

pub fn Tenant.is_held(self) -> Bool { @started is none }

// Whether it's a job of at least this priority that's here, and waiting to start.
pub fn Tenant.may_start(self, least_priority: Int) -> Bool {
  @is_held() and not @is_reservation and @job.priority >= least_priority
}

pub fn Tenant.finishes_at(self) -> Duration? { (try @started) + (try @job.run_time) }

// Sorts tenants with the most important first, and then the longest held.
pub fn Tenant.place_in_line(self) -> (Int, Int) { (~@job.priority, @turn) }

pub fn Tenant.starts_before(self, other: Tenant) -> Bool {
  @place_in_line() < other.place_in_line()
}

// How long its space stays in use if it's evicted.
pub fn Tenant.time_to_leave(self) -> Duration {
  if @is_held() { 0s } else { @job.shutdown }
}

pub spec fn cpu_of(tenants: [Tenant]) -> Int { tenants.sum(tenant => tenant.job.needs.cpu) }

pub spec fn memory_of(tenants: [Tenant]) -> Int { tenants.sum(tenant => tenant.job.needs.memory) }

pub spec fn fit_together(tenants: [Tenant], capacity: Resources) -> Bool {
  cpu_of(tenants) <= capacity.cpu and memory_of(tenants) <= capacity.memory
}

pub spec fn fits_beside(job: Job, tenants: [Tenant], capacity: Resources) -> Bool {
  job.needs.cpu + cpu_of(tenants) <= capacity.cpu
    and job.needs.memory + memory_of(tenants) <= capacity.memory
}
