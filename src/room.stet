// One machine's account of its space. Every start, hold and eviction goes through here.
//
// Space is counted twice. What's *allotted* belongs to the jobs that are running or held, and
// what's *in use* to those that are running or shutting down. Neither ever exceeds the capacity,
// so each held job is sure to fit once the victims have exited. A reservation for a moving job
// counts as a hold.
part proofs/room

import ./jobs { Job, JobId, Resources, Tenant, cpu_of, fit_together, fits_beside, memory_of }
import ./line { Slot, fit_at, is_earliest }
import ./promises { Promise }
import ./victims { Choice }

// A victim that's shutting down.
pub data Leaver { job: Job, exits_at: Duration }

pub spec fn cpu_freed(time: Duration, leavers: [Leaver]) -> Int {
  leavers.sum(l => if l.exits_at <= time { l.job.needs.cpu } else { 0 })
}

pub spec fn memory_freed(time: Duration, leavers: [Leaver]) -> Int {
  leavers.sum(l => if l.exits_at <= time { l.job.needs.memory } else { 0 })
}

pub type Room {
  pub readonly capacity: Resources,
  pub readonly tenants: List<Tenant>,
  pub readonly leavers: List<Leaver>,
  pub readonly unallotted: Resources,
  pub readonly idle: Resources,
  pub readonly admitted: Size,
}
  // The machine never runs more than its capacity allows, since `idle` can't be negative.
  claim @idle.cpu == @capacity.cpu - cpu_in_use(@tenants, @leavers)
  claim @idle.memory == @capacity.memory - memory_in_use(@tenants, @leavers)
  // Nor does it allot the same space twice.
  claim @unallotted.cpu == @capacity.cpu - cpu_of(@tenants)
  claim @unallotted.memory == @capacity.memory - memory_of(@tenants)
  // A job never starts in space that's only reserved for it.
  claim every tenant in @tenants { tenant.is_held() or not tenant.is_reservation }
  claim every method { @capacity == old @capacity }
  // No job starts in space that more important holds need: if they'd all have had room by some
  // time, they still do.
  claim every method {
    every tenant in @tenants {
      if tenant.started is some(start) and not (old @tenants).has(tenant) {
        every time: Duration, priority: Int {
          if time >= start
              and priority > tenant.job.priority
              and have_room(priority, time, old @idle, old @leavers, old @tenants) {
            have_room(priority, time, @idle, @leavers, @tenants)
          }
        }
      }
    }
  }

// Whether the holds of at least this priority fit together in the space that's idle at `time`.
pub spec fn have_room(
  priority: Int,
  time: Duration,
  idle: Resources,
  leavers: [Leaver],
  tenants: [Tenant],
) -> Bool {
  cpu_held(priority, tenants) <= idle.cpu + cpu_freed(time, leavers)
    and memory_held(priority, tenants) <= idle.memory + memory_freed(time, leavers)
}

pub spec fn cpu_held(priority: Int, tenants: [Tenant]) -> Int {
  tenants.sum(t => if t.is_held() and t.job.priority >= priority { t.job.needs.cpu } else { 0 })
}

pub spec fn memory_held(priority: Int, tenants: [Tenant]) -> Int {
  tenants.sum(t => if t.is_held() and t.job.priority >= priority { t.job.needs.memory } else { 0 })
}

spec fn cpu_in_use(tenants: [Tenant], leavers: [Leaver]) -> Int {
  tenants.sum(tenant => if tenant.is_held() { 0 } else { tenant.job.needs.cpu })
    + leavers.sum(leaver => leaver.job.needs.cpu)
}

spec fn memory_in_use(tenants: [Tenant], leavers: [Leaver]) -> Int {
  tenants.sum(tenant => if tenant.is_held() { 0 } else { tenant.job.needs.memory })
    + leavers.sum(leaver => leaver.job.needs.memory)
}

spec fn shutting_down(evicted: [Tenant], now: Duration) -> [Leaver] {
  evicted
    .filter(victim => victim.started is not none)
    .map(victim => Leaver { job: victim.job, exits_at: now + victim.job.shutdown })
}

// How many times a job is here, whether it's held, running or shutting down. A reservation isn't
// the job.
pub spec fn Room.copies(self, id: JobId) -> Int { copies_among(@tenants, @leavers, id) }

spec fn copies_among(tenants: [Tenant], leavers: [Leaver], id: JobId) -> Int {
  opaque
  tenants.count(tenant => tenant.job.id == id and not tenant.is_reservation)
    + leavers.count(leaver => leaver.job.id == id)
}

// How many of these tenants are the job itself, waiting to start.
pub spec fn holds_of(id: JobId, tenants: [Tenant]) -> Int {
  tenants.count(tenant => tenant.is_held() and not tenant.is_reservation and tenant.job.id == id)
}

pub fn Room.new(capacity: Resources) -> Room {
  Room { capacity, tenants: [], leavers: [], unallotted: capacity, idle: capacity, admitted: 0 }
}

// Holds space for `job`, evicting just as many of the `named` jobs as it has to. Returns none, and
// changes nothing, if they aren't enough.
pub fn Room.admit(
  edit self,
  job: Job,
  named: [JobId],
  now: Duration,
  promise: Promise? = none,
) -> Choice? {
  claim if result is none { identical(self, old self) }
  spec protected =
    (old @tenants).filter(t => not (t.job.priority < job.priority and named.has(t.job.id)))
  claim (result is not none) == fits_beside(job, protected, @capacity)
  claim if result is some(choice) {
    is_permutation(choice.kept + choice.victims, old @tenants)
      and @tenants == choice.kept + [Tenant { job, turn: old @admitted, started: none, promise }]
  }

  // Only less important jobs lose their space, and none of them could have stayed.
  claim if result is some(choice) {
    every victim in choice.victims {
      victim.job.priority < job.priority and not fit_together(@tenants + [victim], @capacity)
    }
  }

  claim if result is some(choice) {
    every victim in choice.victims { named.has(victim.job.id) }
  }

  // Each running victim gets its own shutdown time, and those that were leaving keep theirs.
  claim if result is some(choice) {
    @leavers == old @leavers + shutting_down(choice.victims, now)
  }

  // Evicting a job doesn't free the space that it's using.
  claim @idle == old @idle

  // Only a victim that never started is gone at once.
  claim if result is some(choice) {
    every id: JobId {
      @copies(id) + holds_of(id, choice.victims) == (old self).copies(id) + Int(job.id == id)
    }
  }

  choice = try victims.choose(@capacity, @tenants, job, tenant => named.has(tenant.job.id))
  for at, victim in choice.victims {
    invariant @leavers == old @leavers + shutting_down(choice.victims[..at], now)

    if not victim.is_held() {
      @leavers.push(Leaver { job: victim.job, exits_at: now + victim.job.shutdown })
    }
  }

  spec hold = Tenant { job, turn: @admitted, started: none, promise }
  proof eviction_frees_nothing(@tenants, old @leavers, choice, hold, now)
  proof eviction_loses_nobody(@tenants, old @leavers, choice, hold, now)
  @tenants = choice.kept + [Tenant { job, turn: @admitted, started: none, promise }]
  @unallotted = choice.left_over
  @admitted += 1
  choice
}

// Holds space for a job that's moving here, if that takes nobody else's.
pub fn Room.reserve(edit self, job: Job) -> Bool {
  claim result == (old @unallotted).covers(job.needs)
  claim if not result { identical(self, old self) }
  spec reservation = Tenant {
    job,
    turn: old @admitted,
    started: none,
    is_reservation: true,
    promise: promises.for_reservation,
  }

  claim if result {
    @tenants == old @tenants + [reservation] and @leavers == old @leavers
  }

  claim every id: JobId { @copies(id) == (old self).copies(id) }

  @unallotted = @unallotted.minus(job.needs) else return false
  @tenants.push(Tenant {
    job,
    turn: @admitted,
    started: none,
    is_reservation: true,
    promise: promises.for_reservation,
  })

  @admitted += 1
  true
}

// Turns a job's reservation into an ordinary hold, in the same place in line, if it still has one.
pub fn Room.move_in(edit self, id: JobId, now: Duration) -> Bool {
  claim result == any tenant in old @tenants { tenant.is_reservation and tenant.job.id == id }
  claim if not result { identical(self, old self) }
  claim @tenants.size == (old @tenants).size and @leavers == old @leavers
  claim every at, tenant in old @tenants {
    @tenants[at] == tenant
      or (tenant.job.id == id
        and @tenants[at] == Tenant {
          ..tenant,
          is_reservation: false,
          promise: tenant.promise.map(promise => promise.on_moving_in(now)),
        })
  }

  claim every other: JobId {
    @copies(other) == (old self).copies(other) + Int(result and other == id)
  }

  at = @tenants.find_where(tenant => tenant.is_reservation and tenant.job.id == id)
    else return false
  @tenants[at].promise = @tenants[at].promise.map(promise => promise.on_moving_in(now))
  @tenants[at].is_reservation = false
  true
}

// Gives up a job's hold, or its reservation, if it has one. A job that has started stays.
pub fn Room.give_up(edit self, id: JobId, is_reservation: Bool) -> Bool {
  claim result == any tenant in old @tenants {
    tenant.is_held() and tenant.job.id == id and tenant.is_reservation == is_reservation
  }

  claim if not result { identical(self, old self) }
  claim @leavers == old @leavers
  claim every tenant in old @tenants {
    @tenants.has(tenant) or (tenant.is_held() and tenant.job.id == id)
  }

  claim every other: JobId {
    @copies(other) + Int(result and not is_reservation and other == id) == (old self).copies(other)
  }

  at = @tenants.find_where(
    tenant => tenant.is_held() and tenant.job.id == id and tenant.is_reservation == is_reservation
  ) else return false
  @unallotted = @unallotted.plus(@tenants.remove(at).job.needs)
  true
}

// The position of the hold that's first in line.
pub fn Room.next_in_line(self) -> Int? {
  claim if result is some(at) { 0 <= at < @tenants.size and @tenants[at].is_held() }
  claim every other in @tenants {
    if other.is_held() {
      result is some(at) and other.job.priority <= @tenants[at].job.priority
    }
  }

  var next: Int? = none
  for at, tenant in @tenants {
    if tenant.is_held() and (next.map(best => tenant.starts_before(@tenants[best])) else true) {
      next = at
    }
  }

  next
}

// Whether each hold has one slot, the slots never overfill the machine, and none could be earlier.
pub spec fn Room.is_forecast_by(self, slots: [Slot], now: Duration) -> Bool {
  is_permutation(slots.map(slot => slot.hold), @tenants.filter(tenant => tenant.is_held()))
    and (every time: Duration {
      if time >= now { fit_at(time, slots, @idle, @leavers) }
    })
    and every slot in slots {
      slot.starts_at >= now and is_earliest(slot, slots, @idle, @leavers, now)
    }
}

// When each hold starts, in the order of the line.
pub fn Room.forecast(self, now: Duration) -> List<Slot> {
  claim @is_forecast_by(result, now)

  holds = @tenants.filter(tenant => tenant.is_held())
  if holds.is_empty() { return [] }

  slots = line.forecast(@idle, @leavers, holds, now)
  proof all_fit_in_the_end(self, slots)
  slots
}

// Brings each promise's standing up to date. This has to follow each order, and each departure.
pub fn Room.review_promises(edit self, now: Duration) {
  claim @tenants.size == (old @tenants).size and @leavers == old @leavers
  claim every at, tenant in old @tenants {
    @tenants[at] == Tenant { ..tenant, promise: @tenants[at].promise }
  }

  claim every id: JobId { @copies(id) == (old self).copies(id) }

  if not promises.may_change(@tenants, @leavers, now) { return }

  changes = promises.changes(@forecast(now), now)
  if changes.is_empty() { return }
  @tenants = @tenants.map(tenant => Tenant {
    ..tenant,
    promise: changes.get(tenant.turn) else tenant.promise,
  })
}

// The space that's idle once the shutdowns whose time is up are over.
pub fn Room.free_space(self, now: Duration) -> Resources {
  var free = @idle
  for leaver in @leavers {
    if leaver.exits_at <= now { free = free.plus(leaver.job.needs) }
  }

  free
}

// The jobs of at least this priority that can start now, once the shutdowns whose time is up are
// over.
pub fn Room.ready_jobs(self, least_priority: Int, now: Duration) -> Set<JobId> {
  free = @free_space(now)
  if not @tenants.any(
    tenant => tenant.may_start(least_priority) and free.covers(tenant.job.needs)
  ) {
    return Set()
  }

  ready =
    @forecast(now).filter(slot => slot.starts_at == now and slot.hold.may_start(least_priority))
  Set.of(ready.map(slot => slot.hold.job.id))
}

fn Room.has_idle_space_for(self, tenant: Tenant, least_priority: Int) -> Bool {
  tenant.may_start(least_priority) and @idle.covers(tenant.job.needs)
}

// The position of the first job in line that can start now, of those with at least this priority.
fn Room.next_to_start(self, now: Duration, least_priority: Int) -> Int? {
  claim if result is some(at) {
    0 <= at < @tenants.size
      and @has_idle_space_for(@tenants[at], least_priority)
      and @leaves_room_for_holds(@tenants[at].job, now)
  }

  claim if result is none {
    every slot in @forecast(now) {
      slot.starts_at > now or not @has_idle_space_for(slot.hold, least_priority)
    }
  }

  claim if result is none and @leavers.is_empty() {
    every tenant in @tenants { not tenant.may_start(least_priority) }
  }

  // Most calls are settled without a forecast.
  first = try @next_in_line()
  if @has_idle_space_for(@tenants[first], least_priority)
      and (@leavers.is_empty() or @tenants.all(tenant => not promises.binds_equals(tenant, now))) {
    return first
  }

  if not @tenants.any(tenant => @has_idle_space_for(tenant, least_priority)) { return none }

  slots = @forecast(now)
  proof only_victims_are_waited_for(self, slots, now)
  slot = try slots.first_where(
    slot => slot.starts_at == now and @has_idle_space_for(slot.hold, least_priority)
  )
  proof going_ahead_delays_nobody(self, slots, slot, now)
  @tenants.find(slot.hold)
}

// Starts one held job, if there's space for it that no hold in front of it needs. That protects the
// space that a hold's victims free one by one. Jobs below `least_priority` are left waiting.
pub fn Room.start_next(edit self, now: Duration, least_priority: Int = Int.min_value()) -> Job? {
  claim if result is none { identical(self, old self) }
  claim @tenants.map(tenant => tenant.job) == (old @tenants).map(tenant => tenant.job)
  claim @leavers == old @leavers

  claim every id: JobId { @copies(id) == (old self).copies(id) }

  // A job that's running is left alone, and one that starts does so now.
  claim every at, tenant in old @tenants {
    @tenants[at] == tenant
      or (tenant.is_held()
        and result == tenant.job
        and @tenants[at] == Tenant { ..tenant, started: now })
  }

  // No job is left waiting if the forecast finds space for it now.
  claim if result is none {
    every slot in @forecast(now) {
      slot.starts_at > now or not @has_idle_space_for(slot.hold, least_priority)
    }
  }

  // A hold only ever waits for victims to exit.
  claim if result is none and @leavers.is_empty() {
    every tenant in @tenants { not tenant.may_start(least_priority) }
  }

  at = try @next_to_start(now, least_priority)
  job = @tenants[at].job
  @idle = try @idle.minus(job.needs)
  @tenants[at].started = now
  job
}

// Removes one job that has run for its whole time, if there is one.
pub fn Room.finish_next(edit self, now: Duration) -> Job? {
  claim if result is none { identical(self, old self) }
  claim every tenant in old @tenants {
    @tenants.has(tenant) or (tenant.finishes_at() is some(end) and end <= now)
  }

  claim @leavers == old @leavers
  claim every id: JobId { @copies(id) + Int(result?.id == id) == (old self).copies(id) }

  at = try @tenants.find_where(tenant => tenant.finishes_at() is some(end) and end <= now)
  job = @tenants.remove(at).job
  @unallotted = @unallotted.plus(job.needs)
  @idle = @idle.plus(job.needs)
  job
}

// Removes one victim that has finished shutting down, if there is one.
pub fn Room.exit_next(edit self, now: Duration) -> Job? {
  claim if result is none { identical(self, old self) }
  claim every leaver in old @leavers { @leavers.has(leaver) or leaver.exits_at <= now }
  claim every leaver in @leavers { (old @leavers).has(leaver) }
  claim (result is none) == every leaver in old @leavers { leaver.exits_at > now }
  claim if result is some(gone) {
    any leaver in old @leavers { leaver.job == gone and leaver.exits_at <= now }
  }

  claim @tenants == old @tenants
  claim every id: JobId { @copies(id) + Int(result?.id == id) == (old self).copies(id) }

  at = try @leavers.find_where(leaver => leaver.exits_at <= now)
  job = @leavers.remove(at).job
  @idle = @idle.plus(job.needs)
  job
}

// The holds and reservations whose turn comes before a tenant's, in the order of the line.
pub fn Room.holds_in_front_of(self, id: JobId) -> List<JobId> {
  tenant = @tenants.first_where(tenant => tenant.job.id == id) else panic("the job is a tenant")
  @tenants
    .filter(other => other.is_held() and other.starts_before(tenant))
    .sorted_by(other => other.place_in_line())
    .map(other => other.job.id)
}

// When a job will next finish or exit.
pub fn Room.next_departure(self) -> Duration? {
  (
    @tenants.filter_map(tenant => tenant.finishes_at()) + @leavers.map(leaver => leaver.exits_at)
  ).min()
}
