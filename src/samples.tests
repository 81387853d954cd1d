// Short ways for tests to make jobs and machines.
import random
import ./jobs { Amount, Job, JobId, Resources }
import ./promises { Promise, Standing }
import ./room { Room }

pub fn space(cpu: Amount, memory: Amount) -> Resources { Resources { cpu, memory } }

pub fn job(
  id: JobId,
  cpu: Amount,
  priority: Int,
  shutdown: Duration = 0s,
  memory: Amount = 1,
) -> Job {
  Job { id, needs: space(cpu, memory), priority, shutdown }
}

// A machine with 8 processors, on which these jobs started at time 0.
pub fn room_running(residents: [Job]) -> Room {
  var room = Room.new(space(8, 8))
  for resident in residents {
    expect room.admit(resident, [], 0s) is not none
    expect room.start_next(0s) == resident
  }

  room
}

// A machine that one job fills.
pub fn full_room(priority: Int, shutdown: Duration = 0s) -> Room {
  room_running([job(0, cpu: 8, priority, shutdown)])
}

// A machine with many small jobs, some of them held or shutting down.
pub fn busy_room(edit rng: random.Rng, first_id: JobId = 0) -> Room {
  var room = Room.new(space(12, 12))
  for count in 0..14 {
    drawn =
      job(first_id + count, rng.below(5), rng.below(count / 2 + 2), rng.below(9) * 1s, rng.below(5))
    promise = Promise { due: :by(rng.below(9) * 1s), standing: Standing.all[rng.below(3)] }
    named = room.tenants.map(tenant => tenant.job.id)
    _ = room.admit(drawn, named, 0s, if rng.below(2) == 0 { promise } else { none })
    while room.start_next(0s) is not none {}
  }

  room
}
