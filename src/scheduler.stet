// The rules that the scheduler follows. It plans against its own view of each machine, which is
// that machine's latest report with the orders that are still on their way played on top. So space
// counts as taken from the moment that it's ordered, however often the order is lost.
import ./jobs { Job, JobId, Resources }
import ./placement { Decision, Obstacle }
import ./protocol { Dispatch, MachineId, Order, Report }
import ./room { Room }

pub type Event = placed(JobId, Decision) | blocked(JobId, Obstacle) | requeued(JobId, MachineId)

data Waiting {
  job: Job,
  seniority: Size,           // Counts up as jobs are submitted. An evicted job keeps its own.
  is_blocked: Bool = false,  // No machine could take it when the queue was last served.
}

fn Waiting.rank(self) -> (Int, Int) { (~@job.priority, @seniority) }

// The state of the conversation with one machine.
data Link {
  unconfirmed: List<Order> = [],
  orders_made: Size = 0,
  version_seen: Size = 0,
  send_at: Duration? = none,
}

pub type Scheduler {
  pub readonly views: List<Room>,
  links: List<Link>,
  submitted: Map<JobId, Waiting> = Map(),
  queue: List<Waiting> = [],    // This is sorted by rank.
  freed: List<MachineId> = [],  // The views that have lost a tenant since the queue was served.
  retry_after: Duration,
}

pub fn Scheduler.new(capacities: [Resources], retry_after: Duration) -> Scheduler {
  Scheduler {
    views: capacities.map(capacity => Room.new(capacity)),
    links: capacities.map(_ => Link {}),
    retry_after,
  }
}

// Takes a new job. The next `step` tries to place it.
pub fn Scheduler.submit(edit self, job: Job) {
  require not @submitted.has(job.id)

  @submitted[job.id] = Waiting { job, seniority: @submitted.size }
  @enqueue(job.id)
}

// Takes in a machine's report. The next `step` acts on it.
pub fn Scheduler.receive(
  edit self,
  machine: MachineId,
  report: Report,
  now: Duration,
  edit events: List<Event>,
) {
  // Even a repeated report is answered, since the last answer may have been lost.
  @links[machine].send_at = now
  already_seen = @links[machine].version_seen
  if report.version <= already_seen { return }

  for departure in report.departures {
    if departure.version > already_seen and departure.outcome != :finished {
      @enqueue(departure.job)
      events.push(:requeued(departure.job, machine))
    }
  }

  edit link = @links[machine]
  link.version_seen = report.version
  link.unconfirmed.retain(order => order.number >= report.orders_done)

  var view = report.room
  for order in link.unconfirmed { foresee(edit view, order, now) }
  if has_lost_a_tenant(@views[machine], view) { @freed.push_unique(machine) }
  @views[machine] = view
}

fn has_lost_a_tenant(before: Room, after: Room) -> Bool {
  remaining = Set.of(after.tenants.map(tenant => tenant.job.id))
  before.tenants.any(tenant => not remaining.has(tenant.job.id))
}

// Places every job that can be placed, and returns the messages to send.
pub fn Scheduler.step(
  edit self,
  now: Duration,
  edit events: List<Event>,
) -> List<(MachineId, Dispatch)> {
  @serve_queue(now, edit events)

  var outgoing = List<(MachineId, Dispatch)>()
  for machine, edit link in @links {
    if link.send_at is some(due) and due <= now {
      outgoing.push(
        (machine, Dispatch { orders: link.unconfirmed, version_seen: link.version_seen })
      )
      link.send_at = if link.unconfirmed.is_empty() { none } else { now + @retry_after }
    }
  }

  outgoing
}

// When `step` next has to be called, if no report or job comes first.
pub fn Scheduler.wakes_at(self) -> Duration? { @links.filter_map(link => link.send_at).min() }

// The jobs that have no machine, with the most important first.
pub fn Scheduler.queued(self) -> List<Job> { @queue.map(waiting => waiting.job) }

// The orders that this machine isn't known to have carried out.
pub fn Scheduler.unconfirmed(self, machine: MachineId) -> [Order] { @links[machine].unconfirmed }

pub fn Scheduler.version_seen(self, machine: MachineId) -> Size { @links[machine].version_seen }

fn Scheduler.enqueue(edit self, id: JobId) {
  waiting = @submitted.get(id) else panic("machines only report jobs that were submitted")
  @queue.insert(@queue.partition_point(other => other.rank() < waiting.rank()), waiting)
}

// One pass is enough, because placing a job can only free space for less important ones, and they
// come later in the queue.
fn Scheduler.serve_queue(edit self, now: Duration, edit events: List<Event>) {
  if @freed.is_empty() and @queue.all(waiting => waiting.is_blocked) { return }

  var left = List<Waiting>()
  for waiting in replace(edit @queue, []) {
    job = waiting.job
    if waiting.is_blocked and not @freed.any(machine => placement.can_take(@views[machine], job)) {
      left.push(waiting)
    } else if placement.decide(@views, job, now) is some(decision) {
      @place(job, decision.plan, now)
      events.push(:placed(job.id, decision))
    } else {
      left.push(Waiting { ..waiting, is_blocked: true })
      events.push(:blocked(job.id, placement.obstacle(@views, job)))
    }
  }

  @queue = left
  @freed.clear()
}

fn Scheduler.place(edit self, job: Job, plan: placement.Plan, now: Duration) {
  edit link = @links[plan.machine]
  order = Order {
    number: link.orders_made,
    job,
    victims: plan.victims.map(victim => victim.job.id),
  }

  link.orders_made += 1
  link.unconfirmed.push(order)
  link.send_at = now

  foresee(edit @views[plan.machine], order, now)
  if not plan.victims.is_empty() { @freed.push_unique(plan.machine) }
}

// Does to a view what the machine will do with the order. If that's to refuse it, the job comes
// back to the queue when the machine says so.
fn foresee(edit view: Room, order: Order, now: Duration) {
  _ = view.admit(order.job, order.victims, now)
  while view.start_next(now) is not none {}
}
