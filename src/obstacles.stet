// Says why no machine can take a job.
import ./jobs { Job, JobId, Resources }
import ./placement { could_fit, within_reach }
import ./protocol { MachineId }
import ./room { Room }

pub type Obstacle =
  | too_large  // It wouldn't fit even on an empty machine.
  | outranked(NearMiss)

// The machine that comes closest to fitting a job, with every less important job evicted.
pub data NearMiss {
  machine: MachineId,
  shortfall: Resources,
  blockers: List<JobId>,  // Its jobs that are at least as important.
}

// Says why `placement.decide` found no plan.
pub fn obstacle(rooms: [Room], job: Job) -> Obstacle {
  claim (result is :too_large) == every room in rooms { not room.capacity.covers(job.needs) }

  var large_enough = List<MachineId>()
  for machine, room in rooms {
    if room.capacity.covers(job.needs) { large_enough.push(machine) }
  }

  machine = large_enough.min_by(machine => {
    missing = shortfall(rooms[machine], job)
    (missing.cpu, missing.memory)
  }) else return :too_large

  room = rooms[machine]
  blockers = room.tenants.filter(tenant => tenant.job.priority >= job.priority)
  :outranked(NearMiss {
    machine,
    shortfall: shortfall(room, job),
    blockers: blockers.map(tenant => tenant.job.id),
  })
}

// What the job would still lack if every less important one were gone.
fn shortfall(room: Room, job: Job) -> Resources {
  claim (result.cpu == 0 and result.memory == 0) == could_fit(job, room)

  within_reach(room, job).shortfall(job.needs)
}
