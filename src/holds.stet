// Finds the holds that wait for a shutdown, and the machines that could start each of them at once.
import ./jobs { Job, JobId, Resources, Tenant }
import ./line { Slot }
import ./promises
import ./protocol { MachineId }
import ./room { Room }

// The slots that matter to a move. With nobody leaving, no hold waits or keeps a new job waiting.
fn slots_in(room: Room, now: Duration) -> List<Slot> {
  if room.leavers.is_empty() { [] } else { room.forecast(now) }
}

// Whether a job has a reservation here, in which it could start at once.
pub fn is_ready_for(id: JobId, room: Room, now: Duration) -> Bool {
  room.tenants.any(tenant => tenant.is_reservation and tenant.job.id == id)
    and slots_in(room, now).all(slot => slot.hold.job.id != id or slot.starts_at == now)
}

// Whether a new job would need no victims, and would fit in `free` if no hold were in front of it.
fn might_start(job: Job, room: Room, free: Resources) -> Bool {
  room.unallotted.covers(job.needs) and free.covers(job.needs)
}

// Whether the holds that would be in front of a new job can spare the space for it.
fn fits_in_spare(job: Job, slots: [Slot]) -> Bool {
  in_front = slots.partition_point(slot => slot.hold.job.priority >= job.priority)
  in_front == 0 or slots[in_front - 1].spare.covers(job.needs)
}

// A hold that has to wait for a shutdown.
data Stalled {
  job: Job,
  host: MachineId,
  openings: Set<MachineId>,  // The machines that could start it at once.
}

pub data Route { from: MachineId, to: MachineId }

// Every stalled hold in the scheduler's views. It's kept up to date a machine at a time, since
// trying each hold on each machine after each report would make a large run crawl.
pub type Holds { by_job: Map<JobId, Stalled> = Map(), checked_at: Duration = 0s }

pub fn Holds.new() -> Holds { Holds {} }

// This has to follow each change to a machine's view.
pub fn Holds.update(edit self, views: [Room], machine: MachineId, now: Duration) {
  room = views[machine]
  slots = slots_in(room, now)
  here = slots
    .filter(slot => slot.starts_at > now and not slot.hold.is_reservation)
    .map(slot => slot.hold)
  ids = Set.of(here.map(tenant => tenant.job.id))
  @by_job.retain((id, hold) => hold.host != machine or ids.has(id))

  free = room.free_space(now)
  for _, edit hold in @by_job {
    if hold.host != machine
        and might_start(hold.job, room, free)
        and fits_in_spare(hold.job, slots) {
      _ = hold.openings.add(machine)
    } else if not hold.openings.is_empty() {
      _ = hold.openings.swap_remove(machine)
    }
  }

  for tenant in here {
    if @by_job.get(tenant.job.id)?.host == machine { continue }
    var openings = Set<MachineId>()
    for other, view in views {
      if other != machine
          and might_start(tenant.job, view, view.free_space(now))
          and fits_in_spare(tenant.job, slots_in(view, now)) {
        _ = openings.add(other)
      }
    }

    @by_job[tenant.job.id] = Stalled { job: tenant.job, host: machine, openings }
  }
}

// Takes in the shutdowns and promises whose time has run out since the last call.
pub fn Holds.catch_up(edit self, views: [Room], now: Duration) {
  since = replace(edit @checked_at, now)
  if @by_job.is_empty() or since == now { return }
  for machine, view in views {
    if has_aged(view, since, now) { @update(views, machine, now) }
  }
}

// A promise only runs out unmet in a view that still lists a shutdown whose time is up.
fn has_aged(view: Room, since: Duration, now: Duration) -> Bool {
  last_exit = view.leavers.filter_map(l => if l.exits_at <= now { l.exits_at } else { none }).max()
    else return false
  last_exit > since or view.tenants.any(tenant => promises.has_just_ended(tenant, since, now))
}

// The holds that some other machine could start at once.
pub fn Holds.movable(self) -> List<JobId> {
  @by_job.filter_map((id, hold) => if hold.openings.is_empty() { none } else { id })
}

// Where a hold should move, if it can. The tightest fit wins, and then the first in the scenario.
pub fn Holds.route(self, id: JobId, views: [Room]) -> Route? {
  hold = try @by_job.get(id)
  to = try hold.openings.keys()
    .min_by(machine => (views[machine].unallotted.cpu, views[machine].unallotted.memory, machine))
  Route { from: hold.host, to }
}
