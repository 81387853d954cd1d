// Checks a run against the rules in NOTES.md. It keeps its own books, from the scenario and from
// what the nodes say that they did, and calls none of the program's arithmetic.
import ./cluster { Cluster }
import ./holds { Route }
import ./jobs { Job }
import ./machine { Eviction }
import ./model { Model, Offer, Resident }
import ./network { Conditions }
import ./obstacles { Obstacle }
import ./placement { Decision, Merit, Plan }
import ./promises { Promise }
import ./protocol { Action, Order, Report }
import ./scenario { Scenario, end_of_time }
import ./scheduler { Pause, Progress }

pub type Place =
  | absent
  | queued
  | ordered(Int)
  | held(Int)
  | running(Int, since: Duration)
  | stopping(Int, since: Duration)
  | departed(Int)  // It has left that machine, and the scheduler hasn't heard.
  | done

pub data Move {
  route: Route,
  order_number: Size,       // That of its reservation.
  was_ready: Bool? = none,  // What the new machine's answer showed, once that has been heard.
  has_begun: Bool = false,
  has_stayed: Bool = false,  // Whether the scheduler has heard that the job started.
  // Whether a more important job was waiting on the new machine, or has been sent there since.
  is_outranked: Bool = false,
}

pub data Audit {
  given: Scenario,
  places: List<Place>,
  orders: List<List<Order>>,  // All that were ever made, for each machine.
  orders_done: List<Size>,
  views: List<Model>,  // What the scheduler should believe of each machine.
  versions_heard: List<Size>,
  orders_heard: List<Size>,      // How many orders those reports confirmed.
  just_ordered: List<Int> = [],  // The machines that have orders from the scheduler's current step.
  unanswered: List<Eviction> = [],
  unexplained: List<Int> = [],  // Queued jobs that the scheduler has said nothing about yet.
  warning_due: scheduler.Event? = none,  // What the scheduler has to say next, about a limit.
  have_started: Set<Int> = Set(),
  ran_since_queued: Set<Int> = Set(),
  // Those that machines really have, as a machine and a job.
  reservations: Set<(Int, Int)> = Set(),
  moves: Map<Int, Move> = Map(),
  promises: Map<(Int, Int), Promise?> = Map(),  // The same for the promises of their holds.
  unreviewed: Int? = none,  // The machine that jobs are just leaving.
  ready: List<List<Job>>,  // The jobs that could start at once on each machine, when it last acted.
  pause: Pause? = none,  // The last that the scheduler told of.
  // A pause stands until the next news, even if the starts that follow its step would change the
  // plan.
  pause_before_starts: Pause? = none,
  latest_news: Duration = 0s,  // When a job or a new report last reached the scheduler.
  latest: Duration = 0s,
}

// Runs a scenario under audit, and returns how it ended. `watch` gets each event once the audit has
// recorded it. Checking `against_truth` is only fair if no message is lost or delayed.
pub fn run(
  given: Scenario,
  conditions: Conditions,
  watch: fn(Audit, Duration, cluster.Event),
  until: Duration = end_of_time,
  against_truth: Bool = false,
) -> (Cluster, Audit) {
  var simulated = Cluster.new(given, conditions), books = Audit.new(given)
  simulated.run(until, (now, event) => {
    if against_truth and event is :at_scheduler(action) { books.check_against_truth(now, action) }
    books.record(now, event)
    watch(books, now, event)
  })

  books.end_instant()
  (simulated, books)
}

fn Audit.new(given: Scenario) -> Audit {
  Audit {
    given,
    places: List.filled(given.jobs.size, :absent),
    orders: List.filled(given.machines.size, []),
    orders_done: List.filled(given.machines.size, 0),
    views: given.machines.map(named => Model { capacity: named.capacity }),
    versions_heard: List.filled(given.machines.size, 0),
    orders_heard: List.filled(given.machines.size, 0),
    ready: List.filled(given.machines.size, []),
  }
}

fn Audit.jobs_where(self, is_wanted: fn(Job, Place) -> Bool) -> List<Job> {
  @given.jobs.map(named => named.job).filter(job => is_wanted(job, @places[job.id]))
}

fn Audit.staying(self, host: Int) -> List<Job> {
  @jobs_where(
    (job, place) => (place is :held(at) | :running(at, _) and at == host)
      or @has_reserved(host, job)
  )
}

fn Audit.has_reserved(self, host: Int, job: Job) -> Bool { @reservations.has((host, job.id)) }

// What's really on a machine.
pub fn Audit.actual(self, host: Int) -> Model {
  var found = Model { capacity: @given.machines[host].capacity }
  admissions =
    @orders[host][..@orders_done[host]].filter(order => order.action is :place | :reserve)
  for position, order in admissions {
    is_latest = admissions[position + 1..].all(later => later.job != order.job)
    if not is_latest { continue }
    promise = @promises.get((host, order.job.id)) else none
    if @has_reserved(host, order.job) {
      found.residents.push(Resident {
        job: order.job,
        is_held: true,
        is_reservation: true,
        promise,
      })
    }

    match @places[order.job.id] {
      :held(at) if at == host =>
        found.residents.push(Resident { job: order.job, is_held: true, promise })
      :running(at, _) if at == host =>
        found.residents.push(Resident { job: order.job, is_held: false })
      :stopping(at, since) if at == host =>
        found.exits.push((order.job, since + order.job.shutdown))
      else => {}
    }
  }

  found
}

// By how much these jobs exceed the machine's processors and memory.
pub fn Audit.excess(self, host: Int, jobs: [Job]) -> (Int, Int) {
  capacity = @given.machines[host].capacity
  cpu = jobs.sum(job => job.needs.cpu) - capacity.cpu
  memory = jobs.sum(job => job.needs.memory) - capacity.memory
  (max(cpu, 0), max(memory, 0))
}

fn Audit.record(edit self, now: Duration, event: cluster.Event) {
  expect now >= @latest

  // Promises are reviewed once all the jobs that leave a machine together have gone.
  leaving = if event is :at_machine(host, :finished(_) | :exited(_)) { host } else { none }
  if replace(edit @unreviewed, leaving) is some(host) and (leaving != host or now > @latest) {
    @review_promises(host)
  }

  if event is not :at_scheduler(_) { @end_step() }
  if now > @latest { @end_instant() }
  @latest = now
  if @warning_due.take() is some(warning) {
    expect event == :at_scheduler(warning)
    return
  }

  match event {
    :arrived(id) => {
      expect now == @given.jobs[id].arrives_at
      @move(id, from: :absent, to: :queued)
      @hear_news(now)
    }
    :at_scheduler(action) => @record_scheduler(now, action)
    :at_machine(host, action) => {
      @record_machine(now, host, action)
      if action is :admitted(_) | :refused(_) | :move_step(_, _, _) { @review_promises(host) }
      @check_ready_jobs(now, host, action)
    }
    :orders_lost(host, ids) =>
      expect ids == @orders[host][@orders_done[host]..].map(order => order.job.id)
    :report_lost(_) => {}
    :report_delivered(host, report) => @record_report(now, host, report)
  }
}

fn Audit.hear_news(edit self, now: Duration) {
  @latest_news = now
  @pause_before_starts = none
}

fn Audit.review_promises(edit self, host: Int) {
  var machine = @actual(host)
  machine.review_promises(@latest)
  for resident in machine.residents { @promises[(host, resident.job.id)] = resident.promise }
}

fn Audit.move(edit self, id: Int, from: Place, to: Place) {
  expect @places[id] == from
  @places[id] = to
  if to == :queued {
    @unexplained.push(id)
    _ = @ran_since_queued.swap_remove(id)
  }
}

// The scheduler acts as soon as it could know of room, and says why if it finds none, or has to
// pause.
fn Audit.end_instant(edit self) {
  @end_step()
  expect @unanswered.is_empty() and @warning_due is none
  unserved = @unexplained.map(id => @given.jobs[id].job)
    + @openings(@latest_news).map(opening => opening.job)
  if @next_to_place() is some(next) {
    expect @pause?.job == next.id
    expect @pause == @pause_for(next, @latest_news) or @pause == @pause_before_starts
    expect unserved.all(job => @rank(job) >= @rank(next))
  } else {
    expect unserved.is_empty()
  }

  for host in @hosts() {
    // No job is left waiting just for its turn.
    if @places.has(:held(host)) { expect @actual(host).startable(@latest).is_empty() }
  }

  for id, move in @moves {
    expect not move.has_stayed and move.has_begun == (move.was_ready is not none)
    expect @places[id] != :queued
  }
}

// The first queued job that seems to fit, leaving out those that are moving.
fn Audit.next_to_place(self) -> Job? {
  @jobs_where((job, place) => place == :queued and not @moves.has(job.id) and @seems_to_fit(job))
    .min_by(job => @rank(job))
}

// A job waits to evict on a machine while one that's at least as important is moving there, behind
// a more important job that isn't known to have started.
fn Audit.pause_for(self, job: Job, now: Duration) -> Pause? {
  aim = if @due(job.id) is some(due) { model.aim(@views, job, now, due) } else { none }
  offer = model.offers(@views, job, now, aim)[0]
  if offer.victims.is_empty() { return none }

  host = offer.host
  unstarted = @views[host].line() + @orders[host][@orders_heard[host]..].map(order => order.job)
  at_risk = @jobs_where(
    (mover, _) => @moves.get(mover.id)?.route.to == host
      and mover.priority >= job.priority
      and unstarted.any(other => other.priority > mover.priority)
  )
  Pause { job: job.id, machine: host, mover: (try at_risk.min_by(mover => @rank(mover))).id }
}

pub fn Audit.check_pause(self, job: Job, pause: Pause) {
  expect @places[job.id] == :queued and @seems_to_fit(job)
  expect @next_to_place()?.id == pause.job and @pause == pause
}

// The moves that the scheduler should know to be possible, and hasn't proposed.
fn Audit.openings(self, now: Duration) -> List<model.Opening> {
  model.openings(@views, now).filter(opening => not @moves.has(opening.job.id))
}

// What the job would lack on a machine, as the scheduler should see it, after every eviction.
fn Audit.seems_to_lack(self, host: Int, job: Job) -> (Int, Int) {
  @excess(host, @views[host].blockers(job) + [job])
}

fn Audit.hosts(self) -> List<Int> { List.filled_by(@views.size, host => host) }

fn Audit.seems_to_fit(self, job: Job) -> Bool {
  @hosts().any(host => @seems_to_lack(host, job) == (0, 0))
}

pub fn Audit.check_obstacle(self, job: Job, obstacle: Obstacle) {
  expect @places[job.id] == :queued and not @seems_to_fit(job)
  large_enough = @hosts().filter(host => @excess(host, [job]) == (0, 0))
  match obstacle {
    :too_large => expect large_enough.is_empty()
    :outranked(near) => {
      expect large_enough.sorted_by(host => @seems_to_lack(host, job)).first() == near.machine
      expect (near.shortfall.cpu, near.shortfall.memory) == @seems_to_lack(near.machine, job)
      expect not near.blockers.is_empty()
      expect near.blockers.sorted()
        == @views[near.machine].blockers(job).map(other => other.id).sorted()
    }
  }
}

// The scheduler should believe the newest report, plus the orders that it doesn't yet cover.
fn Audit.record_report(edit self, now: Duration, host: Int, report: Report) {
  heard = @versions_heard[host]
  if report.version <= heard { return }
  @versions_heard[host] = report.version
  @orders_heard[host] = report.orders_done
  @views[host] = Model.reported(report.room)
  @hear_news(now)
  for id, edit move in @moves {
    job = @given.jobs[id].job
    if host == move.route.to and move.was_ready is none and move.order_number < report.orders_done {
      move.was_ready = @views[host].is_ready_for(job, now)
    }

    move.has_stayed = move.has_stayed
      or @views[host].residents.any(other => other.job == job and not other.is_held)
      or @views[host].exits.any(exit => exit.0 == job)
      or report.departures.any(
        gone => gone.job == id and gone.version > heard and gone.outcome is :finished | :evicted
      )
  }

  for order in @orders[host][report.orders_done..] {
    _ = @views[host].obey(order, now)
    @views[host].start_holds(now)
  }
}

fn Audit.record_scheduler(edit self, now: Duration, event: scheduler.Event) {
  if event is :placed(id, _) | :blocked(id, _) | :moving(id, _, :completed) {
    @unexplained.retain(other => other != id)
  }

  match event {
    :placed(id, decision) => @record_placement(now, @given.jobs[id].job, decision)
    :blocked(id, obstacle) => {
      @check_obstacle(@given.jobs[id].job, obstacle)
      if @due(id) is some(due) { @warning_due = :late(id, due, none) }
    }
    :late(_, _, _) => panic("no warning was called for")
    :requeued(id, host) => @move(id, from: :departed(host), to: :queued)
    :moving(id, route, progress) => @record_move(now, @given.jobs[id].job, route, progress)
    :paused(pause) => {
      job = @given.jobs[pause.job].job
      @check_turn(now, job)
      expect @places[job.id] == :queued and @pause_for(job, now) == pause
      @pause = pause
    }
  }
}

// No job that could be placed or moved is passed over for one that ranks behind it.
fn Audit.check_turn(self, now: Duration, job: Job) {
  for other in @jobs_where((_, place) => place == :queued) {
    if @rank(other) < @rank(job) { expect not @seems_to_fit(other) and not @moves.has(other.id) }
  }

  for opening in @openings(now) { expect @rank(opening.job) >= @rank(job) }
}

// Returns whether the order should work, as far as the scheduler knows.
fn Audit.add_order(
  edit self,
  now: Duration,
  host: Int,
  action: Action,
  job: Job,
  victims: [Size] = [],
  promise: Promise? = none,
) -> Bool {
  order = Order { number: @orders[host].size, job, victims: copy victims, action, promise }
  @orders[host].push(order)
  for id, edit move in @moves {
    if move.route.to == host
        and action is :place | :reserve
        and @given.jobs[id].job.priority < job.priority {
      move.is_outranked = true
    }
  }

  @just_ordered.push(host)
  @views[host].obey(order, now)
}

// A machine starts what it can once it has carried out all the orders that were sent together.
fn Audit.end_step(edit self) {
  if @just_ordered.is_empty() { return }
  @pause_before_starts = if @next_to_place() is some(next) {
    @pause_for(next, @latest)
  } else {
    none
  }

  for host in replace(edit @just_ordered, []) { @views[host].start_holds(@latest) }
}

fn Audit.record_move(edit self, now: Duration, job: Job, route: Route, progress: Progress) {
  if progress == :proposed {
    @check_turn(now, job)
    expect @openings(now).has(model.Opening { job, from: route.from, to: route.to })
    view = @views[route.to]
    @moves[job.id] = Move {
      route,
      order_number: @orders[route.to].size,
      is_outranked: view.line()
        .any(hold => hold.priority > job.priority and view.start_time(hold, now) > now),
    }
  }

  move = @moves.get(job.id) else panic("the move was never proposed")
  expect move.route == route
  is_ready = @views[route.to].is_ready_for(job, now)
  if progress != :left { expect move.has_stayed == (progress == :stayed) }
  match progress {
    :proposed => {
      expect @add_order(now, route.to, :reserve, job)
      @end_step()
    }
    :begun => {
      expect move.was_ready == true and is_ready and not move.has_begun
      @moves[job.id] = Move { ..move, has_begun: true }
      _ = @add_order(now, route.from, :withdraw, job)
    }
    :left => @move(job.id, from: :departed(route.from), to: :queued)
    :completed => {
      // It only goes out of turn if the queue has to pause in front of it.
      if @next_to_place() is some(next)
          and @rank(next) < @rank(job)
          and @pause_for(next, now) is not none {
        @check_turn(now, next)
      } else {
        @check_turn(now, job)
      }

      @move(job.id, from: :queued, to: :ordered(route.to))
      expect is_ready and @add_order(now, route.to, :move_in, job)
    }
    :abandoned => expect move.was_ready is some(was_ready)
      and not (was_ready and is_ready)
      and not move.has_begun
    :stayed => expect @have_started.has(job.id)
    // Once a job has been told to give up its hold, only a more important one can cost it the new
    // space.
    :displaced => expect @places[job.id] == :queued
      and not is_ready
      and (move.is_outranked or not move.has_begun)
  }

  if progress is :abandoned | :stayed | :displaced { _ = @add_order(now, route.to, :release, job) }
  if progress is :abandoned | :stayed | :displaced | :completed { _ = @moves.swap_remove(job.id) }
}

fn Audit.record_placement(edit self, now: Duration, job: Job, decision: Decision) {
  @check_turn(now, job)
  expect not @moves.has(job.id) and @pause_for(job, now) is none

  Offer { host, victims, wait, last_equal, .. } = @check_choice(now, job, decision, @views)
  var promise: Promise? = none
  if @due(job.id) is some(due) {
    if now + wait > due {
      @warning_due = :late(job.id, due, now + wait)
    } else {
      promise = Promise { due: :by(due), standing: if last_equal > due { :kept } else { :in_turn } }
    }
  }

  @move(job.id, from: :queued, to: :ordered(host))
  expect @add_order(now, host, :place, job, victims, promise)
}

// The job's due time, for as long as that has a say in where it goes.
pub fn Audit.due(self, id: Int) -> Duration? {
  if @have_started.has(id) { none } else { @given.jobs[id].due }
}

// Returns the offer that should have been taken.
fn Audit.check_choice(
  self,
  now: Duration,
  job: Job,
  decision: Decision,
  machines: [Model],
) -> Offer {
  aim = if @due(job.id) is some(due) { model.aim(machines, job, now, due) } else { none }
  expect decision.aim == aim

  offers = model.offers(machines, job, now, aim)
  check_decision(decision, offers)

  // The timeline mentions the limit if it changed the choice, which it only does by an eviction.
  usual = model.offers(machines, job, now)[0]
  if decision.passed_over is some(plan) {
    expect usual != offers[0] and not offers[0].victims.is_empty()
    check_plan(plan, usual)
  } else {
    expect usual == offers[0]
  }

  offers[0]
}

// Checks a decision against the real machines, and not against what the scheduler has heard.
fn Audit.check_against_truth(self, now: Duration, event: scheduler.Event) {
  if event is not :placed(_, _) | :blocked(_, _) | :moving(_, _, :proposed) { return }

  // No job that has left a machine is missing from the queue.
  expect @places.all(place => place is not :departed(_))

  machines = @hosts().map(host => {
    var truth = @actual(host)
    for order in @orders[host][@orders_done[host]..] {
      expect truth.obey(order, now) or order.action is :withdraw | :release
    }

    truth
  })

  if event is :placed(id, decision) {
    _ = @check_choice(now, @given.jobs[id].job, decision, machines)
  } else if event is :blocked(id, _) {
    expect model.offers(machines, @given.jobs[id].job, now).is_empty()
  } else if event is :moving(id, route, _) {
    opening = model.Opening { job: @given.jobs[id].job, from: route.from, to: route.to }
    expect model.openings(machines, now).has(opening)
  }
}

fn Audit.rank(self, job: Job) -> (Int, Duration, Int) {
  (-job.priority, @given.jobs[job.id].arrives_at, job.id)
}

// The best machine is chosen, and an eviction is explained by the one that's really next best.
fn check_decision(decision: Decision, offers: [Offer]) {
  expect offers.size > 0
  check_plan(decision.plan, offers[0])
  if decision.runner_up is some(other) {
    expect offers.size > 1 and not offers[0].victims.is_empty()
    check_plan(other, offers[1])
    expect decision.plan.merit_over(other) == merit(offers[0], offers[1])
  } else {
    expect offers.size == 1 or offers[0].victims.is_empty()
  }
}

fn check_plan(plan: Plan, offer: Offer) {
  expect plan.machine == offer.host
  expect plan.victims.map(victim => victim.job.id).sorted() == offer.victims
  expect plan.wait == offer.wait
  expect (plan.left_over.cpu, plan.left_over.memory) == offer.spare
}

fn merit(best: Offer, next: Offer) -> Merit? {
  if (try best.top_priority) < (try next.top_priority) { return :lower_priority }
  if best.stopped < next.stopped { return :fewer_shutdowns }
  if best.wait < next.wait { return :shorter_wait }
  if best.spare < next.spare { return :tighter_fit }
  none
}

// A machine answers each of its orders once, in the order that they were made.
fn Audit.answer_order(edit self, host: Int, id: Int) -> Order {
  order = @orders[host][@orders_done[host]]
  expect order.job.id == id
  @orders_done[host] += 1
  order
}

fn Audit.record_machine(edit self, now: Duration, host: Int, event: machine.Event) {
  match event {
    :evicted(eviction) => @record_eviction(now, host, eviction)
    :admitted(id) => @record_admission(host, id)
    :started(id, ahead_of) => @record_start(now, host, id, ahead_of)
    :exited(id) => {
      expect @places[id] == :stopping(host, now - @given.jobs[id].job.shutdown)
      @places[id] = :departed(host)
    }
    :finished(id) => {
      expect @given.jobs[id].job.run_time is some(length)
        and @places[id] == :running(host, now - length)
      @places[id] = :done
    }
    :refused(id) => @record_refusal(host, id)
    :move_step(id, action, is_done) => @record_move_step(host, id, action, is_done)
    :holding(id) => expect @places[id] == :held(host)
    :spared(id, _) => expect @staying(host).has(@given.jobs[id].job)
  }
}

// No order costs a job an immediate start, or the space that it's moving to, unless it's for a more
// important one.
fn Audit.check_ready_jobs(edit self, now: Duration, host: Int, event: machine.Event) {
  // These come partway through an order.
  if event is :evicted(_) | :spared(_, _) { return }

  ready = @actual(host).ready(now)
  if event is :admitted(id) | :refused(id) | :move_step(id, _, _) {
    for job in @ready[host] {
      is_called_off = event == :move_step(job.id, :release, true)
      expect ready.has(job) or is_called_off or job.priority < @given.jobs[id].job.priority
    }
  }

  @ready[host] = ready
}

fn Audit.record_move_step(edit self, host: Int, id: Int, action: Action, is_done: Bool) {
  order = @answer_order(host, id)
  expect order.action == action and @unanswered.is_empty()
  match action {
    :reserve => {
      expect not @staying(host).has(order.job)
      expect is_done == (@excess(host, @staying(host) + [order.job]) == (0, 0))
      if is_done {
        _ = @reservations.add((host, id))
        @promises[(host, id)] = Promise { due: :at_once, standing: :kept }
      }
    }
    :withdraw => {
      expect is_done == (@places[id] == :held(host))
      if is_done { @places[id] = :departed(host) }
    }
    :release => expect is_done == @reservations.swap_remove((host, id))
    :place | :move_in => panic("an order that carries a job is admitted or refused")
  }
}

fn Audit.record_eviction(edit self, now: Duration, host: Int, eviction: Eviction) {
  victim = @given.jobs[eviction.victim].job
  expect victim.priority < @given.jobs[eviction.urgent].job.priority
  expect @staying(host).has(victim)
  if @reservations.swap_remove((host, victim.id)) {
    expect eviction.was_held
  } else {
    expect eviction.was_held == (@places[victim.id] == :held(host))
    @places[victim.id] = if eviction.was_held { :departed(host) } else { :stopping(host, now) }
  }

  @unanswered.push(eviction)
}

// A refusal is called for only if evicting all that the order allows wouldn't be enough.
fn Audit.record_refusal(edit self, host: Int, id: Int) {
  order = @answer_order(host, id)
  @move(id, from: :ordered(host), to: :departed(host))
  protected = @staying(host)
    .filter(other => other.priority >= order.job.priority or not order.victims.has(other.id))
  if order.action == :move_in {
    expect not @has_reserved(host, order.job)
  } else {
    expect order.action == :place and @excess(host, protected + [order.job]) != (0, 0)
  }

  expect @unanswered.is_empty()
}

fn Audit.record_admission(edit self, host: Int, id: Int) {
  order = @answer_order(host, id)
  @move(id, from: :ordered(host), to: :held(host))
  expect order.action == if @reservations.swap_remove((host, id)) { Action.move_in } else { :place }
  @promises[(host, id)] = if order.action == :move_in {
    (@promises.get((host, id)) else none).map(reserved => Promise { ..reserved, due: :by(@latest) })
  } else {
    order.promise
  }

  expect @excess(host, @staying(host)) == (0, 0)

  // No victim could have stayed, and the explanation says by how much.
  for eviction in replace(edit @unanswered, []) {
    expect eviction.urgent == id and order.victims.has(eviction.victim)
    excess = @excess(host, @staying(host) + [@given.jobs[eviction.victim].job])
    expect excess != (0, 0)
    expect excess == (eviction.shortfall.cpu, eviction.shortfall.memory)
  }
}

fn Audit.record_start(edit self, now: Duration, host: Int, id: Int, ahead_of: [Size]) {
  expect @places[id] == :held(host)
  job = @given.jobs[id].job
  before = @actual(host)
  expect before.startable(now).first() == job
  line = before.line().map(hold => hold.id)
  expect line.find(job.id) is some(at) and ahead_of == line[..at]

  @places[id] = :running(host, now)
  _ = @have_started.add(id)
  _ = @ran_since_queued.add(id)

  // All that's using the machine fits, and no hold has to wait any longer for this start.
  using = @jobs_where((_, place) => place is :running(at, _) | :stopping(at, _) and at == host)
  expect @excess(host, using) == (0, 0)
  after = @actual(host)
  for hold in after.line() {
    expect after.start_time(hold, now) == before.start_time(hold, now)
  }
}

// Checks a run that has settled. Returns the jobs that are left waiting.
pub fn Audit.close(self) -> List<Job> {
  expect @moves.is_empty() and @reservations.is_empty()
  expect @places.all(place => place is :queued | :running(_, _) | :done)
  expect @jobs_where((job, place) => place is :running(_, _) and job.run_time is not none)
    .is_empty()

  waiting = @jobs_where((_, place) => place == :queued)
  for job in waiting {
    for host in 0..@given.machines.size {
      expect @excess(host, @staying(host).filter(other => other.priority >= job.priority) + [job])
        != (0, 0)
    }
  }

  waiting
}
