// Where each job really is, going by what the nodes say that they did. It checks the machines'
// rules.
import ../cluster
import ../jobs { Job }
import ../machine { Eviction }
import ../model { Model, Resident }
import ../promises { Promise }
import ../protocol { Action, Order }
import ../scenario { Scenario }

pub type Place =
  | absent
  | queued
  | ordered(Int)
  | held(Int)
  | running(Int, since: Duration)
  | stopping(Int, since: Duration)
  | departed(Int)  // It has left that machine, and the scheduler hasn't heard.
  | done

pub data MachineBooks {
  orders: List<Order> = [],  // All that were ever made for it.
  orders_done: Size = 0,
  reservations: Set<Int> = Set(),
  // What each job's latest hold or reservation here was promised.
  promises: Map<Int, Promise?> = Map(),
  ready: List<Job> = [],  // The jobs that could start at once, when it last acted.
}

pub data Ledger {
  given: Scenario,
  latest: Duration = 0s,  // The time of the last event.
  places: List<Place>,
  have_started: Set<Int> = Set(),
  ran_since_queued: Set<Int> = Set(),
  machines: List<MachineBooks>,
  unanswered: List<Eviction> = [],  // Those of the order that's being carried out.
  unreviewed: Int? = none,          // The machine that jobs are just leaving.
}

pub fn Ledger.new(given: Scenario) -> Ledger {
  Ledger {
    given,
    places: List.filled(given.jobs.size, :absent),
    machines: List.filled(given.machines.size, MachineBooks {}),
  }
}

pub fn Ledger.jobs_where(self, is_wanted: fn(Job, Place) -> Bool) -> List<Job> {
  @given.jobs.map(named => named.job).filter(job => is_wanted(job, @places[job.id]))
}

fn Ledger.staying(self, host: Int) -> List<Job> {
  @jobs_where(
    (job, place) => (place is :held(at) | :running(at, _) and at == host)
      or @has_reserved(host, job)
  )
}

fn Ledger.has_reserved(self, host: Int, job: Job) -> Bool {
  @machines[host].reservations.has(job.id)
}

// What's really on a machine.
pub fn Ledger.actual(self, host: Int) -> Model {
  var found = Model { capacity: @given.machines[host].capacity }
  admissions = @machines[host].orders[..@machines[host].orders_done].filter(
    order => order.action is :place | :reserve
  )
  for position, order in admissions {
    is_latest = admissions[position + 1..].all(later => later.job != order.job)
    if not is_latest { continue }
    promise = @machines[host].promises.get(order.job.id) else none
    if @has_reserved(host, order.job) {
      found.residents.push(Resident {
        job: order.job,
        is_held: true,
        is_reservation: true,
        promise,
      })
    }

    match @places[order.job.id] {
      :held(at) if at == host =>
        found.residents.push(Resident { job: order.job, is_held: true, promise })
      :running(at, _) if at == host =>
        found.residents.push(Resident { job: order.job, is_held: false })
      :stopping(at, since) if at == host =>
        found.exits.push((order.job, since + order.job.shutdown))
      else => {}
    }
  }

  found
}

// By how much these jobs exceed the machine's processors and memory.
pub fn Ledger.excess(self, host: Int, jobs: [Job]) -> (Int, Int) {
  capacity = @given.machines[host].capacity
  cpu = jobs.sum(job => job.needs.cpu) - capacity.cpu
  memory = jobs.sum(job => job.needs.memory) - capacity.memory
  (max(cpu, 0), max(memory, 0))
}

pub fn Ledger.hosts(self) -> List<Int> { List.filled_by(@machines.size, host => host) }

// The job's due time, for as long as that has a say in where it goes.
pub fn Ledger.due(self, id: Int) -> Duration? {
  if @have_started.has(id) { none } else { @given.jobs[id].due }
}

pub fn Ledger.rank(self, job: Job) -> (Int, Duration, Int) {
  (-job.priority, @given.jobs[job.id].arrives_at, job.id)
}

pub fn Ledger.move(edit self, id: Int, from: Place, to: Place) {
  expect @places[id] == from
  @places[id] = to
  if to == :queued { _ = @ran_since_queued.swap_remove(id) }
}

// The orders that were made for a machine, and that it hasn't carried out.
pub fn Ledger.pending(self, host: Int) -> [Order] {
  @machines[host].orders[@machines[host].orders_done..]
}

// This has to come before each event. Promises are reviewed once all the jobs that leave a machine
// together have gone.
pub fn Ledger.review_departures(edit self, now: Duration, event: cluster.Event) {
  leaving = if event is :at_machine(host, :finished(_) | :exited(_)) { host } else { none }
  if replace(edit @unreviewed, leaving) is some(host) and (leaving != host or now > @latest) {
    @review_promises(host)
  }
}

fn Ledger.review_promises(edit self, host: Int) {
  var machine = @actual(host)
  machine.review_promises(@latest)
  for resident in machine.residents { @machines[host].promises[resident.job.id] = resident.promise }
}

pub fn Ledger.record(edit self, now: Duration, host: Int, event: machine.Event) {
  @record_action(now, host, event)
  if event is :admitted(_) | :refused(_) | :move_step(_, _, _) { @review_promises(host) }
  @check_ready_jobs(now, host, event)
}

pub fn Ledger.end_instant(self) {
  expect @unanswered.is_empty()
  for host in @hosts() {
    // No job is left waiting just for its turn.
    if @places.has(:held(host)) { expect @actual(host).startable(@latest).is_empty() }
  }
}

// A machine answers each of its orders once, in the order that they were made.
fn Ledger.answer_order(edit self, host: Int, id: Int) -> Order {
  order = @machines[host].orders[@machines[host].orders_done]
  expect order.job.id == id
  @machines[host].orders_done += 1
  order
}

fn Ledger.record_action(edit self, now: Duration, host: Int, event: machine.Event) {
  match event {
    :evicted(eviction) => @record_eviction(now, host, eviction)
    :admitted(id) => @record_admission(host, id)
    :started(id, ahead_of) => @record_start(now, host, id, ahead_of)
    :exited(id) => {
      expect @places[id] == :stopping(host, now - @given.jobs[id].job.shutdown)
      @places[id] = :departed(host)
    }
    :finished(id) => {
      expect @given.jobs[id].job.run_time is some(length)
        and @places[id] == :running(host, now - length)
      @places[id] = :done
    }
    :refused(id) => @record_refusal(host, id)
    :move_step(id, action, is_done) => @record_move_step(host, id, action, is_done)
    :holding(id) => expect @places[id] == :held(host)
    :spared(id, _) => expect @staying(host).has(@given.jobs[id].job)
  }
}

// No order costs a job an immediate start, or the space that it's moving to, unless it's for a more
// important one.
fn Ledger.check_ready_jobs(edit self, now: Duration, host: Int, event: machine.Event) {
  // These come partway through an order.
  if event is :evicted(_) | :spared(_, _) { return }

  ready = @actual(host).ready(now)
  if event is :admitted(id) | :refused(id) | :move_step(id, _, _) {
    for job in @machines[host].ready {
      is_called_off = event == :move_step(job.id, :release, true)
      expect ready.has(job) or is_called_off or job.priority < @given.jobs[id].job.priority
    }
  }

  @machines[host].ready = ready
}

fn Ledger.record_move_step(edit self, host: Int, id: Int, action: Action, is_done: Bool) {
  order = @answer_order(host, id)
  expect order.action == action and @unanswered.is_empty()
  match action {
    :reserve => {
      expect not @staying(host).has(order.job)
      expect is_done == (@excess(host, @staying(host) + [order.job]) == (0, 0))
      if is_done {
        _ = @machines[host].reservations.add(id)
        @machines[host].promises[id] = Promise { due: :at_once, standing: :kept }
      }
    }
    :withdraw => {
      expect is_done == (@places[id] == :held(host))
      if is_done { @places[id] = :departed(host) }
    }
    :release => expect is_done == @machines[host].reservations.swap_remove(id)
    :place | :move_in => panic("an order that carries a job is admitted or refused")
  }
}

fn Ledger.record_eviction(edit self, now: Duration, host: Int, eviction: Eviction) {
  victim = @given.jobs[eviction.victim].job
  expect victim.priority < @given.jobs[eviction.urgent].job.priority
  expect @staying(host).has(victim)
  if @machines[host].reservations.swap_remove(victim.id) {
    expect eviction.was_held
  } else {
    expect eviction.was_held == (@places[victim.id] == :held(host))
    @places[victim.id] = if eviction.was_held { :departed(host) } else { :stopping(host, now) }
  }

  @unanswered.push(eviction)
}

// A refusal is called for only if evicting all that the order allows wouldn't be enough.
fn Ledger.record_refusal(edit self, host: Int, id: Int) {
  order = @answer_order(host, id)
  @move(id, from: :ordered(host), to: :departed(host))
  protected = @staying(host)
    .filter(other => other.priority >= order.job.priority or not order.victims.has(other.id))
  if order.action == :move_in {
    expect not @has_reserved(host, order.job)
  } else {
    expect order.action == :place and @excess(host, protected + [order.job]) != (0, 0)
  }

  expect @unanswered.is_empty()
}

fn Ledger.record_admission(edit self, host: Int, id: Int) {
  order = @answer_order(host, id)
  @move(id, from: :ordered(host), to: :held(host))
  expect order.action
    == if @machines[host].reservations.swap_remove(id) { Action.move_in } else { :place }
  @machines[host].promises[id] = if order.action == :move_in {
    (@machines[host].promises.get(id) else none).map(reserved => Promise {
      ..reserved,
      due: :by(@latest),
    })
  } else {
    order.promise
  }

  expect @excess(host, @staying(host)) == (0, 0)

  // No victim could have stayed, and the explanation says by how much.
  for eviction in replace(edit @unanswered, []) {
    expect eviction.urgent == id and order.victims.has(eviction.victim)
    excess = @excess(host, @staying(host) + [@given.jobs[eviction.victim].job])
    expect excess != (0, 0)
    expect excess == (eviction.shortfall.cpu, eviction.shortfall.memory)
  }
}

fn Ledger.record_start(edit self, now: Duration, host: Int, id: Int, ahead_of: [Size]) {
  expect @places[id] == :held(host)
  job = @given.jobs[id].job
  before = @actual(host)
  expect before.startable(now).first() == job
  line = before.line().map(hold => hold.id)
  expect line.find(job.id) is some(at) and ahead_of == line[..at]

  @places[id] = :running(host, now)
  _ = @have_started.add(id)
  _ = @ran_since_queued.add(id)

  // All that's using the machine fits, and no hold has to wait any longer for this start.
  using = @jobs_where((_, place) => place is :running(at, _) | :stopping(at, _) and at == host)
  expect @excess(host, using) == (0, 0)
  after = @actual(host)
  for hold in after.line() {
    expect after.start_time(hold, now) == before.start_time(hold, now)
  }
}

// Checks a run that has settled. Returns the jobs that are left waiting.
pub fn Ledger.close(self) -> List<Job> {
  expect @machines.all(books => books.reservations.is_empty())
  expect @places.all(place => place is :queued | :running(_, _) | :done)
  expect @jobs_where((job, place) => place is :running(_, _) and job.run_time is not none)
    .is_empty()

  waiting = @jobs_where((_, place) => place == :queued)
  for job in waiting {
    for host in 0..@given.machines.size {
      expect @excess(host, @staying(host).filter(other => other.priority >= job.priority) + [job])
        != (0, 0)
    }
  }

  waiting
}
