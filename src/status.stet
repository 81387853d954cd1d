// Finds where each job stands, and what each waiting job is waiting for. Unlike any one node, this
// looks at the whole cluster, so it can tell when a message is the only thing missing.
import ./cluster { Cluster }
import ./holds { Route, is_ready_for }
import ./jobs { Job, JobId }
import ./line { Slot }
import ./obstacles { Obstacle }
import ./placement
import ./protocol { MachineId }
import ./room { Room }
import ./scenario { Scenario }
import ./scheduler { Pause, Scheduler }

pub type Status = running(MachineId) | finished | waiting(Wait)

pub type Wait =
  | not_arrived
  | no_room(Obstacle)  // This is by the scheduler's view, which is what keeps the job waiting.
  | paused(Pause)      // There's room, but the queue has stopped at or in front of the job.
  | order_missing(MachineId)
  | held(MachineId, Holdup)
  | shutting_down(MachineId, exits_at: Duration)
  | report_missing(MachineId)
  | moving(Wait, Moving)  // Where it stands on its old machine, and how far the move has got.

// The message that a move waits for.
pub type Awaited =
  | reservation  // The scheduler hasn't had the new machine's answer.
  | withdrawal   // The old machine hasn't had the order to give the job up.
  | departure    // The scheduler hasn't heard that it has.

pub data Moving {
  route: Route,
  awaited: Awaited,
  is_outranked: Bool = false,  // A more important job has taken the new space since it set out.
}

// What keeps a held job from starting.
pub data Holdup {
  leavers: List<JobId>,  // The victims that exit before it can start.
  clear_at: Duration,    // When the last of them exits.
  ahead: List<JobId>,    // The holds in front of it that it won't go ahead of.
}

// Returns each job's status, by id. Panics if a job is in two places or in none.
pub fn of_jobs(given: Scenario, cluster: Cluster) -> List<Status> {
  var found = List<(JobId, Status)>()
  for named in given.jobs {
    if named.arrives_at > cluster.now { found.push((named.job.id, :waiting(:not_arrived))) }
  }

  for job in cluster.scheduler.queued() {
    found.push((job.id, :waiting(in_queue(job, cluster.scheduler))))
  }

  for id in cluster.finished { found.push((id, :finished)) }
  for host in 0..cluster.machines.size {
    add_on_machine(host, cluster.machines[host].room, cluster.now, edit found)
    add_in_transit(host, cluster, edit found)
  }

  found.sort_by(entry => entry.0)
  if found.map(entry => entry.0) != given.jobs.map(named => named.job.id) {
    panic("a job is in two places, or in none")
  }

  found.map(((id, standing)) => {
    if standing is :waiting(wait) and moving(id, wait, cluster) is some(move) {
      :waiting(:moving(wait, move))
    } else {
      standing
    }
  })
}

fn in_queue(job: Job, planner: Scheduler) -> Wait {
  if planner.pause is some(pause)
      and planner.views.any(view => placement.within_reach(view, job).covers(job.needs)) {
    return :paused(pause)
  }

  :no_room(obstacles.obstacle(planner.views, job))
}

// A job that has started on its old machine isn't moving, even if the scheduler doesn't know it
// yet.
fn moving(id: JobId, wait: Wait, cluster: Cluster) -> Moving? {
  move = try cluster.scheduler.moves.get(id)
  route = move.route
  departure = cluster.machines[route.from].departures.last_where(gone => gone.job == id)
  is_off = wait is :report_missing(_)
  if wait is :shutting_down(_, _) or (is_off and departure?.outcome == :evicted) { return none }
  if move.stage is :reserving(_) { return Moving { route, awaited: :reservation } }

  Moving {
    route,
    awaited: if is_off { :departure } else { :withdrawal },
    is_outranked: not is_ready_for(id, cluster.scheduler.views[route.to], cluster.now),
  }
}

fn add_on_machine(host: MachineId, room: Room, now: Duration, edit found: List<(JobId, Status)>) {
  for tenant in room.tenants {
    if not tenant.is_held() { found.push((tenant.job.id, :running(host))) }
  }

  slots = room.forecast(now)
  for at, slot in slots {
    if slot.hold.is_reservation { continue }
    if slot.starts_at == now { panic("a hold only waits for victims") }
    found.push((slot.hold.job.id, :waiting(:held(host, holdup(room, slot.starts_at, slots[..at])))))
  }

  for leaver in room.leavers {
    found.push((leaver.job.id, :waiting(:shutting_down(host, leaver.exits_at))))
  }
}

fn holdup(room: Room, clear_at: Duration, in_front: [Slot]) -> Holdup {
  ahead = in_front.filter(slot => slot.starts_at <= clear_at).sorted_by(slot => slot.hold.turn)
  Holdup {
    leavers: room.leavers
      .filter(leaver => leaver.exits_at <= clear_at)
      .map(leaver => leaver.job.id),
    clear_at,
    ahead: ahead.map(slot => slot.hold.job.id),
  }
}

fn add_in_transit(host: MachineId, cluster: Cluster, edit found: List<(JobId, Status)>) {
  node = cluster.machines[host]
  for order in cluster.scheduler.unconfirmed(host) {
    if order.carries_job() and order.number >= node.orders_done {
      found.push((order.job.id, :waiting(:order_missing(host))))
    }
  }

  for departure in node.departures {
    if departure.outcome != :finished and departure.version > cluster.scheduler.version_seen(host) {
      found.push((departure.job, :waiting(:report_missing(host))))
    }
  }
}
