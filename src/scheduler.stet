// The rules that the scheduler follows. It plans against its own view of each machine, which is
// that machine's latest report with the orders that are still on their way played on top. So space
// counts as taken from the moment that it's ordered, however often the order is lost.
import ./jobs { Job, JobId, Resources }
import ./link { Link }
import ./placement { Decision, Obstacle }
import ./protocol { Dispatch, MachineId, Order, Report, orders_for, returns_of }
import ./room { Room }

pub type Event =
  | placed(JobId, Decision)
  | blocked(JobId, Obstacle)
  | late(JobId, due: Duration, starts_at: Duration?)  // This follows either of those.
  | requeued(JobId, MachineId)

data Waiting {
  job: Job,
  seniority: Size,  // Counts up as jobs are submitted. An evicted job keeps its own.
  due: Duration?,  // When its first start is due. This is none once it's known to have run.
  is_blocked: Bool = false,  // No machine could take it when the queue was last served.
}

fn Waiting.rank(self) -> (Int, Int) { (~@job.priority, @seniority) }

fn Waiting.decide(self, views: [Room], now: Duration) -> Decision? {
  due = @due else return placement.decide(views, @job, now)
  placement.decide_by(views, @job, now, due)
}

fn Waiting.warn_if_late(self, starts_at: Duration?, edit events: List<Event>) {
  due = @due else return
  if not (starts_at is some(time) and time <= due) { events.push(:late(@job.id, due, starts_at)) }
}

pub type Scheduler {
  pub readonly views: List<Room>,
  pub readonly links: List<Link>,
  submitted: Map<JobId, Waiting> = Map(),
  queue: List<Waiting> = [],    // This is sorted by rank.
  freed: List<MachineId> = [],  // The views that have lost a tenant since the queue was served.
  has_newcomers: Bool = false,  // Whether a job has joined the queue since then.
  retry_after: Duration,
}
  claim every id, waiting in @submitted { waiting.job.id == id }

pub spec fn Scheduler.times_queued(self, id: JobId) -> Int { copies_in(@queue, id) }

spec fn copies_in(queue: [Waiting], id: JobId) -> Int {
  queue.count(waiting => waiting.job.id == id)
}

// How many unconfirmed orders there are for a job.
pub spec fn on_order(links: [Link], id: JobId) -> Int {
  links.sum(link => orders_for(id, link.unconfirmed))
}

pub spec fn only_add_orders(links: [Link], before: [Link]) -> Bool {
  links.size == before.size and every host, link in links { link.adds_to(before[host]) }
}

pub fn Scheduler.new(capacities: [Resources], retry_after: Duration) -> Scheduler {
  claim result.queue.is_empty() and result.links.size == capacities.size
  claim every link in result.links { link == Link.new() }

  Scheduler {
    views: capacities.map(capacity => Room.new(capacity)),
    links: capacities.map(_ => Link.new()),
    retry_after,
  }
}

// Takes a new job. The next `step` tries to place it.
pub fn Scheduler.submit(edit self, job: Job, due: Duration? = none) {
  require not @submitted.has(job.id)
  claim every id: JobId {
    @times_queued(id) == (old self).times_queued(id) + Int(job.id == id)
  }

  claim @links == old @links

  @submitted[job.id] = Waiting { job, seniority: @submitted.size, due }
  @enqueue(job.id)
}

// Takes in a machine's report. The next `step` acts on it.
pub fn Scheduler.receive(
  edit self,
  machine: MachineId,
  report: Report,
  now: Duration,
  edit events: List<Event>,
) {
  claim @links.size == (old @links).size and machine < @links.size
  claim every host, link in @links {
    if host == machine {
      link.has_heard(report, old @links[host])
    } else {
      link == old @links[host]
    }
  }

  // A job is queued again once for each departure, however often that's reported.
  spec before = old @links[machine]
  claim every id: JobId {
    copies_in(@queue, id)
      == copies_in(old @queue, id)
        + if report.version > before.version_seen {
          returns_of(id, before.unheard(report.departures))
        } else {
          0
        }
  }

  already_seen = @links[machine].version_seen
  @links[machine].hear(report, now)
  if report.version <= already_seen { return }

  for at, departure in report.departures {
    invariant every id: JobId {
      copies_in(@queue, id)
        == copies_in(old @queue, id) + returns_of(id, before.unheard(report.departures[..at]))
    }

    if departure.version > already_seen and departure.outcome != :finished {
      if departure.outcome == :evicted { @drop_limit(departure.job) }
      @enqueue(departure.job)
      events.push(:requeued(departure.job, machine))
    }
  }

  var view = report.room
  for order in @links[machine].unconfirmed { foresee(edit view, order, now) }
  if has_lost_a_tenant(@views[machine], view) { @freed.push_unique(machine) }
  @views[machine] = view
}

fn has_lost_a_tenant(before: Room, after: Room) -> Bool {
  remaining = Set.of(after.tenants.map(tenant => tenant.job.id))
  before.tenants.any(tenant => not remaining.has(tenant.job.id))
}

// Places every job that can be placed, and returns the messages to send.
pub fn Scheduler.step(
  edit self,
  now: Duration,
  edit events: List<Event>,
) -> List<(MachineId, Dispatch)> {
  // A job leaves the queue only by one order, and no order is withdrawn.
  claim only_add_orders(@links, old @links)
  claim every id: JobId {
    @times_queued(id) + on_order(@links, id)
      == (old self).times_queued(id) + on_order(old @links, id)
  }

  // Each message has all of its own machine's unconfirmed orders.
  claim every sent in result { sent.0 < @links.size and @links[sent.0].is_stated_by(sent.1) }

  @serve_queue(now, edit events)

  var outgoing = List<(MachineId, Dispatch)>()
  for machine, edit link in @links {
    if link.dispatch(now, @retry_after) is some(dispatch) { outgoing.push((machine, dispatch)) }
  }

  outgoing
}

// When `step` next has to be called, if no report or job comes first.
pub fn Scheduler.wakes_at(self) -> Duration? { @links.filter_map(link => link.send_at).min() }

// The jobs that have no machine, with the most important first.
pub fn Scheduler.queued(self) -> List<Job> { @queue.map(waiting => waiting.job) }

// The orders that this machine isn't known to have carried out.
pub fn Scheduler.unconfirmed(self, machine: MachineId) -> [Order] { @links[machine].unconfirmed }

pub fn Scheduler.version_seen(self, machine: MachineId) -> Size { @links[machine].version_seen }

fn Scheduler.drop_limit(edit self, id: JobId) {
  edit waiting = @submitted.get(id) else panic("machines only report jobs that were submitted")
  waiting.due = none
}

fn Scheduler.enqueue(edit self, id: JobId) {
  claim every other: JobId {
    copies_in(@queue, other) == copies_in(old @queue, other) + Int(other == id)
  }

  claim @links == old @links

  waiting = @submitted.get(id) else panic("machines only report jobs that were submitted")
  @queue.insert(@queue.partition_point(other => other.rank() < waiting.rank()), waiting)
  @has_newcomers = true
}

// One pass is enough, because placing a job can only free space for less important ones, and they
// come later in the queue.
fn Scheduler.serve_queue(edit self, now: Duration, edit events: List<Event>) {
  claim only_add_orders(@links, old @links)
  claim every id: JobId {
    @times_queued(id) + on_order(@links, id)
      == (old self).times_queued(id) + on_order(old @links, id)
  }

  if @freed.is_empty() and not @has_newcomers { return }

  var from = 0
  while @next_to_try(from) is some(at) {
    waiting = @queue[at]
    job = waiting.job
    if waiting.decide(@views, now) is some(decision) {
      _ = @queue.remove(at)
      @place(job, decision.plan, now)
      events.push(:placed(job.id, decision))
      waiting.warn_if_late(now + decision.plan.wait, edit events)
      from = at
    } else {
      @queue[at].is_blocked = true
      events.push(:blocked(job.id, placement.obstacle(@views, job)))
      waiting.warn_if_late(none, edit events)
      from = at + 1
    }
  }

  @freed.clear()
  @has_newcomers = false
}

// The position of the next job that's new to the queue, or that a freed machine could now take.
fn Scheduler.next_to_try(self, from: Int) -> Int? {
  // The space within reach only shrinks down the queue, so what one job could reach rules out most
  // of those behind it, without a look at any machine's tenants.
  var reach = @freed.map(machine => @views[machine].capacity)
  for offset, waiting in @queue[from..] {
    if not waiting.is_blocked { return from + offset }
    for at, edit space in reach {
      if space.covers(waiting.job.needs) {
        space = placement.within_reach(@views[@freed[at]], waiting.job)
        if space.covers(waiting.job.needs) { return from + offset }
      }
    }
  }

  none
}

fn Scheduler.place(edit self, job: Job, plan: placement.Plan, now: Duration) {
  claim only_add_orders(@links, old @links)
  claim every id: JobId {
    on_order(@links, id) == on_order(old @links, id) + Int(job.id == id)
  }

  claim @queue == old @queue

  order = @links[plan.machine].add_order(job, plan.victims.map(victim => victim.job.id), now)
  foresee(edit @views[plan.machine], order, now)
  if not plan.victims.is_empty() { @freed.push_unique(plan.machine) }
}

// Does to a view what the machine will do with the order. If that's to refuse it, the job comes
// back to the queue when the machine says so.
fn foresee(edit view: Room, order: Order, now: Duration) {
  _ = view.admit(order.job, order.victims, now)
  while view.start_next(now) is not none {}
}
