// A slow, plain machine, written from NOTES.md. It calls none of the program's arithmetic, and it
// finds how long a job waits by playing the exits forward.
import ./jobs { Job, Resources }

pub data Resident { job: Job, is_held: Bool }

pub data Model {
  capacity: Resources,
  residents: List<Resident> = [],  // In the order that they were admitted.
  exits: List<(Job, Duration)> = [],
}

// The processors and memory that these jobs leave. Either is negative if they don't fit.
fn Model.spare(self, jobs: [Job]) -> (Int, Int) {
  (
    @capacity.cpu - jobs.sum(job => job.needs.cpu),
    @capacity.memory - jobs.sum(job => job.needs.memory),
  )
}

fn Model.fits(self, jobs: [Job]) -> Bool {
  (cpu, memory) = @spare(jobs)
  cpu >= 0 and memory >= 0
}

fn Model.jobs_where(self, is_wanted: fn(Resident) -> Bool) -> List<Job> {
  @residents.filter(resident => is_wanted(resident)).map(resident => resident.job)
}

// The held jobs, in the order that they'll start.
pub fn Model.line(self) -> List<Job> {
  @jobs_where(resident => resident.is_held).sorted_by(job => -job.priority)
}

fn Model.start_holds(edit self) {
  for job in @line() {
    using = @jobs_where(resident => not resident.is_held) + @exits.map(exit => exit.0)
    if not @fits(using + [job]) { return }
    for edit resident in @residents {
      if resident.job == job { resident.is_held = false }
    }
  }
}

// When a held job starts, if no other job arrives or finishes.
pub fn Model.start_time(self, job: Job, now: Duration) -> Duration {
  var future = copy self, time = now
  loop {
    future.start_holds()
    if not future.line().has(job) { return time }
    next = future.exits.find_min_by(exit => exit.1) else panic("the job would never start")
    time = max(time, future.exits.remove(next).1)
  }
}
