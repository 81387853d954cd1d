// Checks a run against the rules in NOTES.md. It keeps its own books, from the scenario and from
// what the nodes say that they did, and calls none of the program's arithmetic.
import ./cluster
import ./jobs { Job }
import ./machine { Eviction }
import ./model { Model, Offer, Resident }
import ./placement { Decision, Merit, Obstacle, Plan }
import ./protocol { Order, Report }
import ./scenario { Scenario }
import ./scheduler

pub type Place =
  | absent
  | queued
  | ordered(Int)
  | held(Int)
  | running(Int, since: Duration)
  | stopping(Int, since: Duration)
  | departed(Int)  // It has left that machine, and the scheduler hasn't heard.
  | done

pub data Audit {
  given: Scenario,
  places: List<Place>,
  orders: List<List<Order>>,  // All that were ever made, for each machine.
  orders_done: List<Size>,
  views: List<Model>,  // What the scheduler should believe of each machine.
  versions_heard: List<Size>,
  unanswered: List<Eviction> = [],
  unexplained: List<Int> = [],  // Queued jobs that the scheduler has said nothing about yet.
  warning_due: scheduler.Event? = none,  // What the scheduler has to say next, about a limit.
  have_started: Set<Int> = Set(),
  latest: Duration = 0s,
}

pub fn Audit.new(given: Scenario) -> Audit {
  Audit {
    given,
    places: List.filled(given.jobs.size, :absent),
    orders: List.filled(given.machines.size, []),
    orders_done: List.filled(given.machines.size, 0),
    views: given.machines.map(named => Model { capacity: named.capacity }),
    versions_heard: List.filled(given.machines.size, 0),
  }
}

fn Audit.jobs_where(self, is_wanted: fn(Job, Place) -> Bool) -> List<Job> {
  @given.jobs.map(named => named.job).filter(job => is_wanted(job, @places[job.id]))
}

fn Audit.staying(self, host: Int) -> List<Job> {
  @jobs_where((_, place) => place is :held(at) | :running(at, _) and at == host)
}

// What's really on a machine.
pub fn Audit.actual(self, host: Int) -> Model {
  var found = Model { capacity: @given.machines[host].capacity }
  for order in @orders[host] {
    is_latest = @orders[host][order.number + 1..].all(later => later.job != order.job)
    if not is_latest { continue }
    match @places[order.job.id] {
      :held(at) if at == host => found.residents.push(Resident { job: order.job, is_held: true })
      :running(at, _) if at == host =>
        found.residents.push(Resident { job: order.job, is_held: false })
      :stopping(at, since) if at == host =>
        found.exits.push((order.job, since + order.job.shutdown))
      else => {}
    }
  }

  found
}

// By how much these jobs exceed the machine's processors and memory.
pub fn Audit.excess(self, host: Int, jobs: [Job]) -> (Int, Int) {
  capacity = @given.machines[host].capacity
  cpu = jobs.sum(job => job.needs.cpu) - capacity.cpu
  memory = jobs.sum(job => job.needs.memory) - capacity.memory
  (max(cpu, 0), max(memory, 0))
}

pub fn Audit.record(edit self, now: Duration, event: cluster.Event) {
  expect now >= @latest
  if now > @latest { @end_instant() }
  @latest = now
  if @warning_due.take() is some(warning) {
    expect event == :at_scheduler(warning)
    return
  }

  match event {
    :arrived(id) => {
      expect now == @given.jobs[id].arrives_at
      @move(id, from: :absent, to: :queued)
    }
    :at_scheduler(action) => @record_scheduler(now, action)
    :at_machine(host, action) => @record_machine(now, host, action)
    :orders_lost(host, ids) =>
      expect ids == @orders[host][@orders_done[host]..].map(order => order.job.id)
    :report_lost(_) => {}
    :report_delivered(host, report) => @record_report(now, host, report)
  }
}

fn Audit.move(edit self, id: Int, from: Place, to: Place) {
  expect @places[id] == from
  @places[id] = to
  if to == :queued { @unexplained.push(id) }
}

// The scheduler acts as soon as it could know of room, and says why if it finds none.
pub fn Audit.end_instant(self) {
  expect @unanswered.is_empty() and @unexplained.is_empty() and @warning_due is none
  for job in @jobs_where((_, place) => place == :queued) { expect not @seems_to_fit(job) }
}

// What the job would lack on a machine, as the scheduler should see it, after every eviction.
fn Audit.seems_to_lack(self, host: Int, job: Job) -> (Int, Int) {
  @excess(host, @views[host].blockers(job) + [job])
}

fn Audit.hosts(self) -> List<Int> { List.filled_by(@views.size, host => host) }

fn Audit.seems_to_fit(self, job: Job) -> Bool {
  @hosts().any(host => @seems_to_lack(host, job) == (0, 0))
}

pub fn Audit.check_obstacle(self, job: Job, obstacle: Obstacle) {
  expect @places[job.id] == :queued and not @seems_to_fit(job)
  large_enough = @hosts().filter(host => @excess(host, [job]) == (0, 0))
  match obstacle {
    :too_large => expect large_enough.is_empty()
    :outranked(near) => {
      expect large_enough.sorted_by(host => @seems_to_lack(host, job)).first() == near.machine
      expect (near.shortfall.cpu, near.shortfall.memory) == @seems_to_lack(near.machine, job)
      expect not near.blockers.is_empty()
      expect near.blockers.sorted()
        == @views[near.machine].blockers(job).map(other => other.id).sorted()
    }
  }
}

// The scheduler should believe the newest report, plus the orders that it doesn't yet cover.
fn Audit.record_report(edit self, now: Duration, host: Int, report: Report) {
  if report.version <= @versions_heard[host] { return }
  @versions_heard[host] = report.version
  @views[host] = Model.reported(report.room)
  for order in @orders[host][report.orders_done..] {
    _ = @views[host].admit(order.job, now, id => order.victims.has(id))
  }
}

fn Audit.record_scheduler(edit self, now: Duration, event: scheduler.Event) {
  if event is :placed(id, _) | :blocked(id, _) { @unexplained.retain(other => other != id) }
  match event {
    :placed(id, decision) => @record_placement(now, @given.jobs[id].job, decision)
    :blocked(id, obstacle) => {
      @check_obstacle(@given.jobs[id].job, obstacle)
      if @due(id) is some(due) { @warning_due = :late(id, due, none) }
    }
    :late(_, _, _) => panic("no warning was called for")
    :requeued(id, host) => @move(id, from: :departed(host), to: :queued)
  }
}

fn Audit.record_placement(edit self, now: Duration, job: Job, decision: Decision) {
  // No job that could be placed is passed over for one that ranks behind it.
  for other in @jobs_where((_, place) => place == :queued) {
    if @rank(other) < @rank(job) { expect not @seems_to_fit(other) }
  }

  Offer { host, victims, wait, .. } = @check_choice(now, job, decision, @views)
  if @due(job.id) is some(due) and now + wait > due {
    @warning_due = :late(job.id, due, now + wait)
  }

  @move(job.id, from: :queued, to: :ordered(host))
  @orders[host].push(Order { number: @orders[host].size, job, victims })
  expect @views[host].admit(job, now, id => victims.has(id)) is not none
}

// The job's due time, for as long as that has a say in where it goes.
fn Audit.due(self, id: Int) -> Duration? {
  if @have_started.has(id) { none } else { @given.jobs[id].due }
}

// Returns the offer that should have been taken.
fn Audit.check_choice(
  self,
  now: Duration,
  job: Job,
  decision: Decision,
  machines: [Model],
) -> Offer {
  aim = if @due(job.id) is some(due) { model.aim(machines, job, now, due) } else { none }
  expect decision.limit?.aim == aim

  offers = model.offers(machines, job, now, aim)
  check_decision(decision, offers)

  // The timeline mentions the limit if it changed the choice, which it only does by an eviction.
  usual = model.offers(machines, job, now)[0]
  if decision.passed_over() is some(plan) {
    expect usual != offers[0] and not offers[0].victims.is_empty()
    check_plan(plan, usual)
  } else {
    expect usual == offers[0]
  }

  offers[0]
}

// Checks a decision against the real machines, and not against what the scheduler has heard. That's
// only fair on a network that never loses or delays a message.
pub fn Audit.check_against_truth(self, now: Duration, event: scheduler.Event) {
  if event is :requeued(_, _) { return }

  // No job that has left a machine is missing from the queue.
  expect @places.all(place => place is not :departed(_))

  machines = @hosts().map(host => {
    var truth = @actual(host)
    for order in @orders[host][@orders_done[host]..] {
      expect truth.admit(order.job, now, id => order.victims.has(id)) is not none
    }

    truth
  })

  if event is :placed(id, decision) {
    _ = @check_choice(now, @given.jobs[id].job, decision, machines)
  } else if event is :blocked(id, _) {
    expect model.offers(machines, @given.jobs[id].job, now).is_empty()
  }
}

fn Audit.rank(self, job: Job) -> (Int, Duration, Int) {
  (-job.priority, @given.jobs[job.id].arrives_at, job.id)
}

// The best machine is chosen, and an eviction is explained by the one that's really next best.
fn check_decision(decision: Decision, offers: [Offer]) {
  expect offers.size > 0
  check_plan(decision.plan, offers[0])
  if decision.runner_up is some(other) {
    expect offers.size > 1 and not offers[0].victims.is_empty()
    check_plan(other, offers[1])
    expect decision.plan.merit_over(other) == merit(offers[0], offers[1])
  } else {
    expect offers.size == 1 or offers[0].victims.is_empty()
  }
}

fn check_plan(plan: Plan, offer: Offer) {
  expect plan.machine == offer.host
  expect plan.victims.map(victim => victim.job.id).sorted() == offer.victims
  expect plan.wait == offer.wait
  expect (plan.left_over.cpu, plan.left_over.memory) == offer.spare
}

fn merit(best: Offer, next: Offer) -> Merit? {
  if (try best.top_priority) < (try next.top_priority) { return :lower_priority }
  if best.stopped < next.stopped { return :fewer_shutdowns }
  if best.wait < next.wait { return :shorter_wait }
  if best.spare < next.spare { return :tighter_fit }
  none
}

// A machine answers each of its orders once, in the order that they were made.
fn Audit.answer_order(edit self, host: Int, id: Int) -> Order {
  order = @orders[host][@orders_done[host]]
  expect order.job.id == id
  @orders_done[host] += 1
  order
}

fn Audit.record_machine(edit self, now: Duration, host: Int, event: machine.Event) {
  match event {
    :evicted(eviction) => @record_eviction(now, host, eviction)
    :admitted(id) => @record_admission(host, id)
    :started(id) => @record_start(now, host, id)
    :exited(id) => {
      expect @places[id] == :stopping(host, now - @given.jobs[id].job.shutdown)
      @places[id] = :departed(host)
    }
    :finished(id) => {
      expect @given.jobs[id].job.run_time is some(length)
        and @places[id] == :running(host, now - length)
      @places[id] = :done
    }
    :refused(id) => @record_refusal(host, id)
    :move_step(_, _, _) => panic("the scheduler makes no moves")
    :holding(id) => expect @places[id] == :held(host)
    :spared(id, _) => expect @staying(host).has(@given.jobs[id].job)
  }
}

fn Audit.record_eviction(edit self, now: Duration, host: Int, eviction: Eviction) {
  victim = @given.jobs[eviction.victim].job
  expect victim.priority < @given.jobs[eviction.urgent].job.priority
  expect @staying(host).has(victim)
  expect eviction.was_held == (@places[victim.id] == :held(host))
  @places[victim.id] = if eviction.was_held { :departed(host) } else { :stopping(host, now) }
  @unanswered.push(eviction)
}

// A refusal is called for only if evicting all that the order allows wouldn't be enough.
fn Audit.record_refusal(edit self, host: Int, id: Int) {
  order = @answer_order(host, id)
  @move(id, from: :ordered(host), to: :departed(host))
  protected = @staying(host)
    .filter(other => other.priority >= order.job.priority or not order.victims.has(other.id))
  expect @excess(host, protected + [order.job]) != (0, 0)
  expect @unanswered.is_empty()
}

fn Audit.record_admission(edit self, host: Int, id: Int) {
  order = @answer_order(host, id)
  @move(id, from: :ordered(host), to: :held(host))
  expect @excess(host, @staying(host)) == (0, 0)

  // No victim could have stayed, and the explanation says by how much.
  for eviction in replace(edit @unanswered, []) {
    expect eviction.urgent == id and order.victims.has(eviction.victim)
    excess = @excess(host, @staying(host) + [@given.jobs[eviction.victim].job])
    expect excess != (0, 0)
    expect excess == (eviction.shortfall.cpu, eviction.shortfall.memory)
  }
}

fn Audit.record_start(edit self, now: Duration, host: Int, id: Int) {
  expect @places[id] == :held(host)
  @places[id] = :running(host, now)
  _ = @have_started.add(id)

  // All that's using the machine fits, and so does every more important hold on top of it.
  using = @jobs_where((_, place) => place is :running(at, _) | :stopping(at, _) and at == host)
  priority = @given.jobs[id].job.priority
  holds = @jobs_where((job, place) => place == :held(host) and job.priority > priority)
  expect @excess(host, using + holds) == (0, 0)
}

// Checks a run that has settled. Returns the jobs that are left waiting.
pub fn Audit.close(self) -> List<Job> {
  @end_instant()
  expect @places.all(place => place is :queued | :running(_, _) | :done)
  expect @jobs_where((job, place) => place is :running(_, _) and job.run_time is not none)
    .is_empty()

  waiting = @jobs_where((_, place) => place == :queued)
  for job in waiting {
    for host in 0..@given.machines.size {
      expect @excess(host, @staying(host).filter(other => other.priority >= job.priority) + [job])
        != (0, 0)
    }
  }

  waiting
}
