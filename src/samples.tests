// Short ways for tests to make jobs and machines.
import ./jobs { Amount, Job, JobId, Resources }
import ./room { Room }

pub fn space(cpu: Amount, memory: Amount) -> Resources { Resources { cpu, memory } }

pub fn job(
  id: JobId,
  cpu: Amount,
  priority: Int,
  shutdown: Duration = 0s,
  memory: Amount = 1,
) -> Job {
  Job { id, needs: space(cpu, memory), priority, shutdown }
}

// A machine with 8 processors, on which these jobs started at time 0.
pub fn room_running(residents: [Job]) -> Room {
  var room = Room.new(space(8, 8))
  for resident in residents {
    expect room.admit(resident, [], 0s) is not none
    expect room.start_next(0s) == resident
  }

  room
}
