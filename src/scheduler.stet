// The rules that the scheduler follows. It plans against its own view of each machine, which is
// that machine's latest report with the orders that are still on their way played on top. So space
// counts as taken from the moment that it's ordered, however often the order is lost.
part moves, serving

import ./holds { Holds, Route, is_ready_for }
import ./jobs { Job, JobId, Resources }
import ./limits
import ./link { Link }
import ./obstacles { Obstacle }
import ./orders { carry_out }
import ./placement { Decision, Plan }
import ./promises { Promise }
import ./protocol { Action, Departure, Dispatch, MachineId, Order, Report, orders_for, returns_of }
import ./queue { Queue, Waiting }
import ./room { Room }

pub type Event =
  | placed(JobId, Decision)
  | blocked(JobId, Obstacle)
  | late(JobId, due: Duration, starts_at: Duration?)  // This follows either of those.
  | requeued(JobId, MachineId)
  | moving(JobId, Route, Progress)
  | paused(Pause)

pub type Scheduler {
  pub readonly views: List<Room>,
  pub readonly links: List<Link>,
  submitted: Map<JobId, Waiting> = Map(),
  due_times: Map<JobId, Duration> = Map(),  // Only those of jobs that aren't known to have run.
  queue: Queue = Queue.new(),
  has_arrivals: Bool = false,     // Whether a job has been submitted since the last round.
  serve_at: Duration? = none,     // Set while a new report or a proposal calls for a round.
  ordered: List<MachineId> = [],  // The machines that have been given orders in this step.
  holds: Holds = Holds.new(),
  pub readonly moves: Map<JobId, Move> = Map(),
  pub readonly pause: Pause? = none,  // The queue's last pause, until a round gets to the end.
  retry_after: Duration,
}
  claim every id, waiting in @submitted { waiting.job.id == id }

pub spec fn Scheduler.times_queued(self, id: JobId) -> Int { @queue.copies(id) }

// How many unconfirmed orders carry a job.
pub spec fn on_order(links: [Link], id: JobId) -> Int {
  links.sum(link => orders_for(id, link.unconfirmed))
}

pub spec fn only_add_orders(links: [Link], before: [Link]) -> Bool {
  links.size == before.size and every host, link in links { link.adds_to(before[host]) }
}

pub fn Scheduler.new(capacities: [Resources], retry_after: Duration) -> Scheduler {
  claim result.queue.waiting.is_empty() and result.links.size == capacities.size
  claim every link in result.links { link == Link.new() }

  Scheduler {
    views: capacities.map(capacity => Room.new(capacity)),
    links: capacities.map(_ => Link.new()),
    retry_after,
  }
}

// Takes a new job. The next `step` tries to place it.
pub fn Scheduler.submit(edit self, job: Job, due: Duration? = none) {
  require not @submitted.has(job.id)
  claim every id: JobId {
    @times_queued(id) == (old self).times_queued(id) + Int(job.id == id)
  }

  claim @links == old @links

  @submitted[job.id] = Waiting { job, seniority: @submitted.size }
  if due is some(time) { @due_times[job.id] = time }
  @queue.add(@known(job.id))
  @has_arrivals = true
}

// Takes in a machine's report. The next `step` acts on it.
pub fn Scheduler.receive(
  edit self,
  machine: MachineId,
  report: Report,
  now: Duration,
  edit events: List<Event>,
) {
  claim @links.size == (old @links).size and machine < @links.size
  claim every host, link in @links {
    if host == machine {
      link.has_heard(report, old @links[host])
    } else {
      link == old @links[host]
    }
  }

  // A job is queued again once for each departure, however often that's reported.
  spec before = old @links[machine]
  claim every id: JobId {
    @queue.copies(id)
      == (old @queue).copies(id)
        + if report.version > before.version_seen {
          returns_of(id, before.unheard(report.departures))
        } else {
          0
        }
  }

  already_seen = @links[machine].version_seen
  @links[machine].hear(report, now)
  if report.version <= already_seen { return }

  for at, departure in report.departures {
    invariant every id: JobId {
      @queue.copies(id)
        == (old @queue).copies(id) + returns_of(id, before.unheard(report.departures[..at]))
    }

    if departure.version > already_seen { @hear_departure(machine, departure, edit events) }
  }

  @follow_moves(machine, report, now)

  var view = report.room
  for order in @links[machine].unconfirmed {
    _ = carry_out(order, edit view, now)
    _ = start_all(edit view, now)
  }

  if has_lost_a_tenant(@views[machine], view) { @queue.note_freed(machine) }
  @views[machine] = view
  @holds.update(@views, machine, now)
  @serve_at = now
}

fn Scheduler.hear_departure(
  edit self,
  machine: MachineId,
  departure: Departure,
  edit events: List<Event>,
) {
  claim every id: JobId {
    @queue.copies(id) == (old @queue).copies(id) + returns_of(id, [departure])
  }

  claim @links == old @links

  id = departure.job
  if departure.outcome is :finished | :evicted { @note_start(id) }
  if departure.outcome == :finished { return }

  @queue.add(@known(id))
  if edit @moves.get(id) is some(move) and move.stage != :has_started {
    move.stage = :has_left
    events.push(:moving(id, move.route, :left))
  } else {
    events.push(:requeued(id, machine))
  }
}

// A job that has run has no more use for its limit, or for a move.
fn Scheduler.note_start(edit self, id: JobId) {
  _ = @due_times.swap_remove(id)
  if edit @moves.get(id) is some(move) { move.stage = :has_started }
}

fn has_lost_a_tenant(before: Room, after: Room) -> Bool {
  remaining = Set.of(after.tenants.map(tenant => tenant.job.id))
  before.tenants.any(tenant => not remaining.has(tenant.job.id))
}

// Places or moves the jobs that it can, and returns the messages to send.
pub fn Scheduler.step(
  edit self,
  now: Duration,
  edit events: List<Event>,
) -> List<(MachineId, Dispatch)> {
  // A job leaves the queue only by one order, and no order is dropped.
  claim only_add_orders(@links, old @links)
  claim every id: JobId {
    @times_queued(id) + on_order(@links, id)
      == (old self).times_queued(id) + on_order(old @links, id)
  }

  // Each message has all of its own machine's unconfirmed orders.
  claim every sent in result { sent.0 < @links.size and @links[sent.0].is_stated_by(sent.1) }

  @serve(now, edit events)

  // A machine only starts jobs once it has carried out all the orders that come together.
  for machine in replace(edit @ordered, []) {
    if start_all(edit @views[machine], now) { @holds.update(@views, machine, now) }
  }

  var outgoing = List<(MachineId, Dispatch)>()
  for machine, edit link in @links {
    if link.dispatch(now, @retry_after) is some(dispatch) { outgoing.push((machine, dispatch)) }
  }

  outgoing
}

// When `step` next has to be called, if no report or job comes first.
pub fn Scheduler.wakes_at(self) -> Duration? {
  @serve_at else @links.filter_map(link => link.send_at).min()
}

// The jobs that have no machine, with the most important first.
pub fn Scheduler.queued(self) -> List<Job> { @queue.waiting.map(waiting => waiting.job) }

// The orders that this machine isn't known to have carried out.
pub fn Scheduler.unconfirmed(self, machine: MachineId) -> [Order] { @links[machine].unconfirmed }

pub fn Scheduler.version_seen(self, machine: MachineId) -> Size { @links[machine].version_seen }

// Whether jobs have only left the queue by orders that carry them, and no order was dropped.
spec fn Scheduler.only_orders_from(self, before: Scheduler) -> Bool {
  only_add_orders(@links, before.links) and every id: JobId {
    @times_queued(id) + on_order(@links, id) == before.times_queued(id) + on_order(before.links, id)
  }
}

fn Scheduler.known(self, id: JobId) -> Waiting {
  @submitted.get(id) else panic("machines only report jobs that were submitted")
}

fn Scheduler.order(
  edit self,
  machine: MachineId,
  action: Action,
  job: Job,
  take victims: List<JobId>,
  now: Duration,
  promise: Promise? = none,
) {
  claim only_add_orders(@links, old @links)
  claim every id: JobId {
    on_order(@links, id)
      == on_order(old @links, id) + Int(action is :place | :move_in and job.id == id)
  }

  claim @queue.waiting == old @queue.waiting

  if action is :withdraw | :release or not victims.is_empty() { @queue.note_freed(machine) }
  order = @links[machine].add_order(action, job, victims, now, promise)

  // If the machine refuses the job, it comes back to the queue when the machine says so.
  _ = carry_out(order, edit @views[machine], now)
  @ordered.push_unique(machine)
  @holds.update(@views, machine, now)
}

// Starts all the jobs that can start, and returns whether there were any. Unlike a machine, a view
// doesn't end runs or shutdowns between the starts. It waits to hear of those.
fn start_all(edit view: Room, now: Duration) -> Bool {
  if view.start_next(now) is none { return false }
  while view.start_next(now) is not none {}
  true
}
