// The jobs that have no machine, and which of them are worth trying.
//
// The scheduler goes down the queue in *rounds*. It tries each job that's new to the queue, and one
// that no machine can take is *blocked*. That's only tried again once it would fit on a machine
// that has *freed* some space. A round that gets to the end has made use of all such space, and
// forgets it. One that stops early forgets nothing, so the next round tries the jobs that it didn't
// reach.
import ./jobs { Job, JobId }
import ./placement { within_reach }
import ./protocol { MachineId }
import ./room { Room }

pub data Waiting {
  job: Job,
  seniority: Size,  // Counts up as jobs are submitted. An evicted job keeps its own.
  is_blocked: Bool = false,
}

pub fn Waiting.rank(self) -> (Int, Int) { (~@job.priority, @seniority) }

pub type Queue {
  pub readonly waiting: List<Waiting> = [],  // This is sorted by rank.
  freed: List<MachineId> = [],
  are_all_blocked: Bool = true,  // This is only known once a round has got to the end.
  passed: Size = 0,              // How many jobs this round is done with.
}

pub spec fn Queue.copies(self, id: JobId) -> Int { @waiting.count(other => other.job.id == id) }

pub fn Queue.new() -> Queue { Queue {} }

pub fn Queue.add(edit self, waiting: Waiting) {
  claim every id: JobId {
    @copies(id) == (old self).copies(id) + Int(waiting.job.id == id)
  }

  @waiting.insert(@waiting.partition_point(other => other.rank() < waiting.rank()), waiting)
  @are_all_blocked = false
}

// This has to follow each change that takes a tenant out of a machine's view.
pub fn Queue.note_freed(edit self, machine: MachineId) { @freed.push_unique(machine) }

// Goes to the front. A round begins there, and has to go back if it frees space that the jobs in
// front could use. Placing a job never does, since its victims were within their reach already.
pub fn Queue.rewind(edit self) { @passed = 0 }

// Goes on to the next job that's worth trying, and returns its position. The round stays at that
// job until it's blocked or removed.
pub fn Queue.next_to_try(edit self, views: [Room]) -> Int? {
  if @are_all_blocked and @freed.is_empty() { return none }
  @passed += try first_to_try(@waiting[@passed..], @freed, views)
  @passed
}

fn first_to_try(candidates: [Waiting], freed: [MachineId], views: [Room]) -> Int? {
  // The space within reach only shrinks down the queue, so what one job could reach rules out most
  // of those behind it, without a look at any machine's tenants.
  var reach = freed.map(machine => views[machine].capacity)
  for position, waiting in candidates {
    if not waiting.is_blocked { return position }
    for at, edit space in reach {
      if space.covers(waiting.job.needs) {
        space = within_reach(views[freed[at]], waiting.job)
        if space.covers(waiting.job.needs) { return position }
      }
    }
  }

  none
}

pub fn Queue.block(edit self, at: Int) {
  claim every id: JobId { @copies(id) == (old self).copies(id) }

  @waiting[at].is_blocked = true
  @passed = at + 1
}

pub fn Queue.remove(edit self, at: Int) -> Job {
  require at >= @passed
  claim every id: JobId { @copies(id) + Int(result.id == id) == (old self).copies(id) }

  @waiting.remove(at).job
}

// This is only for a round that has got to the end.
pub fn Queue.end_round(edit self) {
  @freed.clear()
  @are_all_blocked = true
}
