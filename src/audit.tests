// Checks a run against the rules in NOTES.md. It keeps its own books, from the scenario and from
// what the machines say that they did, and calls none of the program's arithmetic.
import ./jobs { Job }
import ./machine { Event, Eviction }
import ./scenario { Scenario }

pub type Place =
  | nowhere
  | held(Int)
  | running(Int, since: Duration)
  | stopping(Int, since: Duration)
  | done

pub data Audit { given: Scenario, places: List<Place>, unanswered: List<Eviction> = [] }

pub fn Audit.new(given: Scenario) -> Audit {
  Audit { given, places: List.filled(given.jobs.size, :nowhere) }
}

fn Audit.jobs_where(self, is_wanted: fn(Job, Place) -> Bool) -> List<Job> {
  @given.jobs.map(named => named.job).filter(job => is_wanted(job, @places[job.id]))
}

fn Audit.staying(self, host: Int) -> List<Job> {
  @jobs_where((_, place) => place is :held(at) | :running(at, _) and at == host)
}

// By how much these jobs exceed the machine's processors and memory.
pub fn Audit.excess(self, host: Int, jobs: [Job]) -> (Int, Int) {
  capacity = @given.machines[host].capacity
  cpu = jobs.sum(job => job.needs.cpu) - capacity.cpu
  memory = jobs.sum(job => job.needs.memory) - capacity.memory
  (max(cpu, 0), max(memory, 0))
}

pub fn Audit.record(edit self, now: Duration, host: Int, event: Event) {
  match event {
    :evicted(eviction) => @record_eviction(now, host, eviction)
    :admitted(id) => @record_admission(now, host, id)
    :started(id) => @record_start(now, host, id)
    :exited(id) => {
      expect @places[id] == :stopping(host, now - @given.jobs[id].job.shutdown)
      @places[id] = :nowhere
    }
    :finished(id) => {
      expect @given.jobs[id].job.run_time is some(length)
        and @places[id] == :running(host, now - length)
      @places[id] = :done
    }
    :refused(id) => expect @places[id] == :nowhere
    :holding(id) => expect @places[id] == :held(host)
    :spared(id, _) => expect @staying(host).has(@given.jobs[id].job)
  }
}

fn Audit.record_eviction(edit self, now: Duration, host: Int, eviction: Eviction) {
  victim = @given.jobs[eviction.victim].job
  expect victim.priority < @given.jobs[eviction.urgent].job.priority
  expect @staying(host).has(victim)
  expect eviction.was_held == (@places[victim.id] == :held(host))
  @places[victim.id] = if eviction.was_held { :nowhere } else { :stopping(host, now) }
  @unanswered.push(eviction)
}

fn Audit.record_admission(edit self, now: Duration, host: Int, id: Int) {
  expect @places[id] == :nowhere and now >= @given.jobs[id].arrives_at
  @places[id] = :held(host)
  expect @excess(host, @staying(host)) == (0, 0)

  // No victim could have stayed, and the explanation says by how much.
  for eviction in replace(edit @unanswered, []) {
    expect eviction.urgent == id
    excess = @excess(host, @staying(host) + [@given.jobs[eviction.victim].job])
    expect excess != (0, 0)
    expect excess == (eviction.shortfall.cpu, eviction.shortfall.memory)
  }
}

fn Audit.record_start(edit self, now: Duration, host: Int, id: Int) {
  expect @places[id] == :held(host)
  @places[id] = :running(host, now)

  // All that's using the machine fits, and so does every more important hold on top of it.
  using = @jobs_where((_, place) => place is :running(at, _) | :stopping(at, _) and at == host)
  priority = @given.jobs[id].job.priority
  holds = @jobs_where((job, place) => place == :held(host) and job.priority > priority)
  expect @excess(host, using + holds) == (0, 0)
}

// Checks a run that has settled. Returns the jobs that are left waiting.
pub fn Audit.close(self) -> List<Job> {
  expect @unanswered.is_empty()
  expect @jobs_where((_, place) => place is :held(_) | :stopping(_, _)).is_empty()
  expect @jobs_where((job, place) => place is :running(_, _) and job.run_time is not none)
    .is_empty()

  waiting = @jobs_where((_, place) => place == :nowhere)
  for job in waiting {
    for host in 0..@given.machines.size {
      expect @excess(host, @staying(host).filter(other => other.priority >= job.priority) + [job])
        != (0, 0)
    }
  }

  waiting
}
