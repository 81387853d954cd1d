// How long each job waited for its first start, and whether that met its limit.
import ./cluster { Cluster, Event }
import ./explain { clock }
import ./protocol { MachineId }
import ./scenario { Scenario }

pub data Start { machine: MachineId, at: Duration }

pub data History { first_start: Start? = none, evictions: Size = 0 }

pub type Waits { pub readonly jobs: List<History> }

pub fn Waits.new(given: Scenario) -> Waits { Waits { jobs: given.jobs.map(_ => History {}) } }

pub fn Waits.record(edit self, now: Duration, event: Event) {
  :at_machine(machine, action) = event else return
  if action is :started(id, _) and @jobs[id].first_start is none {
    @jobs[id].first_start = Start { machine, at: now }
  } else if action is :evicted(eviction) and not eviction.was_held {
    @jobs[eviction.victim].evictions += 1
  }
}

pub type Verdict = met | missed | open

// `stopped_at` is none if the run settled, since a job that hasn't started then never will.
fn judge(due: Duration, started: Duration?, stopped_at: Duration?) -> Verdict {
  claim (result == :met) == (started is some(time) and time <= due)
  claim (result == :open) == (started is none and stopped_at is some(end) and end < due)

  if started is some(time) {
    return if time <= due { :met } else { :missed }
  }

  if stopped_at is some(end) and end < due { :open } else { :missed }
}

// Each job's verdict at the end of a run, by id, or none if it has no limit.
pub fn Waits.verdicts(self, given: Scenario, ended: Cluster) -> List<Verdict?> {
  stopped_at = if ended.is_settled() { none } else { ended.now }
  given.jobs.map(
    named => named.due.map(due => judge(due, @jobs[named.job.id].first_start?.at, stopped_at))
  )
}

// What --waits prints.
pub fn Waits.report(self, given: Scenario, ended: Cluster) -> Text {
  var text: Text = "job machine waited evictions limit\n"
  for id, verdict in @verdicts(given, ended) {
    named = given.jobs[id]
    start = @jobs[id].first_start.map(
      first => "{given.machines[first.machine].name} {clock(first.at - named.arrives_at)}"
    )
    text.add("{named.name} {start else "- -"} {@jobs[id].evictions} {verdict?.name else "-"}\n")
  }

  text
}
