// Chooses which of one machine's jobs give way to a more important one.
import ./jobs { Job, Resources, Tenant, cpu_of, fits_beside, memory_of }

pub data Choice {
  kept: List<Tenant>,
  victims: List<Tenant>,
  left_over: Resources,  // What remains beside the kept jobs and the new one.
}

// Returns what the tenants leave of `space`, or none if they don't fit in it.
pub fn space_left(space: Resources, tenants: [Tenant]) -> Resources? {
  claim (result is none) == (cpu_of(tenants) > space.cpu or memory_of(tenants) > space.memory)
  claim if result is some(left) {
    left.cpu == space.cpu - cpu_of(tenants) and left.memory == space.memory - memory_of(tenants)
  }

  var left = space
  for tenant in tenants { left = try left.minus(tenant.job.needs) }

  left
}

// Makes room for `job`, taking only less important tenants that `is_offered` accepts. Returns none
// if all of those together wouldn't be enough.
pub fn choose(
  capacity: Resources,
  tenants: [Tenant],
  job: Job,
  is_offered: pure fn(Tenant) -> Bool,
) -> Choice? {
  spec protected = tenants.filter(t => not (t.job.priority < job.priority and is_offered(t)))
  claim (result is not none) == fits_beside(job, protected, capacity)
  claim if result is some(choice) { is_permutation(choice.kept + choice.victims, tenants) }
  claim if result is some(choice) {
    choice.left_over.cpu == capacity.cpu - job.needs.cpu - cpu_of(choice.kept)
      and choice.left_over.memory == capacity.memory - job.needs.memory - memory_of(choice.kept)
  }

  claim if result is some(choice) {
    every victim in choice.victims {
      victim.job.priority < job.priority
        and is_offered(victim)
        and not fits_beside(job, choice.kept + [victim], capacity)
    }
  }

  var kept = tenants.filter(t => not (t.job.priority < job.priority and is_offered(t)))
  var left_over = try space_left(try capacity.minus(job.needs), kept)
  var candidates = tenants.filter(t => t.job.priority < job.priority and is_offered(t))
  candidates.sort_by(tenant => sparing_order(tenant))

  // Suppose that every candidate is gone, and put back each one that still fits. The space only
  // shrinks, so one that didn't fit when its turn came doesn't fit at the end either.
  var victims = List<Tenant>()
  for at, tenant in candidates {
    invariant left_over.cpu == capacity.cpu - job.needs.cpu - cpu_of(kept)
    invariant left_over.memory == capacity.memory - job.needs.memory - memory_of(kept)
    invariant every victim in victims { not left_over.covers(victim.job.needs) }
    invariant every victim in victims { victim.job.priority < job.priority and is_offered(victim) }
    invariant is_permutation(kept + victims + candidates[at..], tenants)

    if left_over.minus(tenant.job.needs) is some(rest) {
      left_over = rest
      kept.push(tenant)
    } else {
      victims.push(tenant)
    }
  }

  Choice { kept, victims, left_over }
}

// The most important are spared first. Among equals, it's those with work to lose, then those that
// would keep the urgent job waiting longest, and then those that came first.
fn sparing_order(tenant: Tenant) -> (Int, Bool, Duration, Int) {
  // Unlike negation, `~` reverses the order of every Int.
  (~tenant.job.priority, tenant.is_held(), -tenant.time_to_leave(), tenant.turn)
}
