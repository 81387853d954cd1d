// Checks a run against the rules in NOTES.md. It keeps its own books, from the scenario and from
// what the nodes say that they did, and calls none of the program's arithmetic. This file checks
// the scheduler's decisions against the books, which are in audit/.
import ./audit/beliefs { Beliefs }
import ./audit/ledger { Ledger, Place }
import ./audit/moves { Move }
import ./cluster { Cluster }
import ./holds { Route }
import ./jobs { Job }
import ./model { Model, Offer }
import ./network { Conditions }
import ./obstacles { Obstacle }
import ./placement { Decision, Merit, Plan }
import ./promises { Promise }
import ./protocol { Action, Order, Report }
import ./scenario { Scenario, end_of_time }
import ./scheduler { Pause, Progress }

pub data Pauses {
  told: Pause? = none,  // The last that the scheduler told of.
  // A pause stands until the next news, even if the starts that follow its step would change the
  // plan.
  before_starts: Pause? = none,
}

pub data Audit {
  ledger: Ledger,
  beliefs: Beliefs,
  moves: Map<Int, Move> = Map(),
  pauses: Pauses = Pauses {},
  latest_news: Duration = 0s,  // When a job or a new report last reached the scheduler.
  unexplained: List<Int> = [],  // Queued jobs that the scheduler has said nothing about yet.
  warning_due: scheduler.Event? = none,  // What the scheduler has to say next, about a limit.
}

// Runs a scenario under audit, and returns how it ended. `watch` gets each event once the audit has
// recorded it. Checking `against_truth` is only fair if no message is lost or delayed.
pub fn run(
  given: Scenario,
  conditions: Conditions,
  watch: fn(Audit, Duration, cluster.Event),
  until: Duration = end_of_time,
  against_truth: Bool = false,
) -> (Cluster, Audit) {
  var simulated = Cluster.new(given, conditions), books = Audit.new(given)
  simulated.run(until, (now, event) => {
    if against_truth and event is :at_scheduler(action) { books.check_against_truth(now, action) }
    books.record(now, event)
    watch(books, now, event)
  })

  books.end_instant()
  (simulated, books)
}

fn Audit.new(given: Scenario) -> Audit {
  Audit { ledger: Ledger.new(given), beliefs: Beliefs.new(given) }
}

fn Audit.job(self, id: Int) -> Job { @ledger.given.jobs[id].job }

fn Audit.record(edit self, now: Duration, event: cluster.Event) {
  expect now >= @ledger.latest
  @ledger.review_departures(now, event)
  if event is not :at_scheduler(_) { @end_step() }
  if now > @ledger.latest { @end_instant() }
  @ledger.latest = now
  if @warning_due.take() is some(warning) {
    expect event == :at_scheduler(warning)
    return
  }

  match event {
    :arrived(id) => {
      expect now == @ledger.given.jobs[id].arrives_at
      @enqueue(id, from: :absent)
      @hear_news(now)
    }
    :at_scheduler(action) => @record_scheduler(now, action)
    :at_machine(host, action) => @ledger.record(now, host, action)
    :orders_lost(host, ids) => expect ids == @ledger.pending(host).map(order => order.job.id)
    :report_lost(_) => {}
    :report_delivered(host, report) => @record_report(now, host, report)
  }
}

fn Audit.hear_news(edit self, now: Duration) {
  @latest_news = now
  @pauses.before_starts = none
}

fn Audit.enqueue(edit self, id: Int, from: Place) {
  @ledger.move(id, from, to: :queued)
  @unexplained.push(id)
}

// The scheduler acts as soon as it could know of room, and says why if it finds none, or has to
// pause.
fn Audit.end_instant(edit self) {
  @end_step()
  @ledger.end_instant()
  expect @warning_due is none
  unserved = @unexplained.map(id => @job(id)) + @openings(@latest_news).map(opening => opening.job)
  if @next_to_place() is some(next) {
    expect @pauses.told?.job == next.id
    expect @pauses.told == @pause_for(next, @latest_news) or @pauses.told == @pauses.before_starts
    expect unserved.all(job => @ledger.rank(job) >= @ledger.rank(next))
  } else {
    expect unserved.is_empty()
  }

  for id, move in @moves {
    expect not move.has_stayed and move.has_begun == (move.was_ready is not none)
    expect @ledger.places[id] != :queued
  }
}

// The first queued job that seems to fit, leaving out those that are moving.
fn Audit.next_to_place(self) -> Job? {
  @ledger
    .jobs_where((job, place) => place == :queued and not @moves.has(job.id) and @seems_to_fit(job))
    .min_by(job => @ledger.rank(job))
}

// A job waits to evict on a machine while one that's at least as important is moving there, behind
// a more important job that isn't known to have started.
fn Audit.pause_for(self, job: Job, now: Duration) -> Pause? {
  aim = if @ledger.due(job.id) is some(due) {
    model.aim(@beliefs.views, job, now, due)
  } else {
    none
  }

  offer = model.offers(@beliefs.views, job, now, aim)[0]
  if offer.victims.is_empty() { return none }

  host = offer.host
  unstarted = @beliefs.unstarted(host)
  at_risk = @ledger.jobs_where(
    (mover, _) => @moves.get(mover.id)?.route.to == host
      and mover.priority >= job.priority
      and unstarted.any(other => other.priority > mover.priority)
  )
  Pause { job: job.id, machine: host, mover: (try at_risk.min_by(mover => @ledger.rank(mover))).id }
}

pub fn Audit.check_pause(self, job: Job, pause: Pause) {
  expect @ledger.places[job.id] == :queued and @seems_to_fit(job)
  expect @next_to_place()?.id == pause.job and @pauses.told == pause
}

// The moves that the scheduler should know to be possible, and hasn't proposed.
fn Audit.openings(self, now: Duration) -> List<model.Opening> {
  model.openings(@beliefs.views, now).filter(opening => not @moves.has(opening.job.id))
}

// What the job would lack on a machine, as the scheduler should see it, after every eviction.
fn Audit.seems_to_lack(self, host: Int, job: Job) -> (Int, Int) {
  @ledger.excess(host, @beliefs.views[host].blockers(job) + [job])
}

fn Audit.seems_to_fit(self, job: Job) -> Bool {
  @ledger.hosts().any(host => @seems_to_lack(host, job) == (0, 0))
}

pub fn Audit.check_obstacle(self, job: Job, obstacle: Obstacle) {
  expect @ledger.places[job.id] == :queued and not @seems_to_fit(job)
  large_enough = @ledger.hosts().filter(host => @ledger.excess(host, [job]) == (0, 0))
  match obstacle {
    :too_large => expect large_enough.is_empty()
    :outranked(near) => {
      expect large_enough.sorted_by(host => @seems_to_lack(host, job)).first() == near.machine
      expect (near.shortfall.cpu, near.shortfall.memory) == @seems_to_lack(near.machine, job)
      expect not near.blockers.is_empty()
      expect near.blockers.sorted()
        == @beliefs.views[near.machine].blockers(job).map(other => other.id).sorted()
    }
  }
}

fn Audit.record_report(edit self, now: Duration, host: Int, report: Report) {
  heard = @beliefs.versions_heard[host]
  if report.version <= heard { return }
  @hear_news(now)
  @beliefs.hear(now, host, report)
  for id, edit move in @moves {
    move.hear(@ledger.given.jobs[id].job, now, host, report, heard)
  }
}

fn Audit.record_scheduler(edit self, now: Duration, event: scheduler.Event) {
  if event is :placed(id, _) | :blocked(id, _) | :moving(id, _, :completed) {
    @unexplained.retain(other => other != id)
  }

  match event {
    :placed(id, decision) => @record_placement(now, @job(id), decision)
    :blocked(id, obstacle) => {
      @check_obstacle(@job(id), obstacle)
      if @ledger.due(id) is some(due) { @warning_due = :late(id, due, none) }
    }
    :late(_, _, _) => panic("no warning was called for")
    :requeued(id, host) => @enqueue(id, from: :departed(host))
    :moving(id, route, progress) => @record_move(now, @job(id), route, progress)
    :paused(pause) => {
      job = @job(pause.job)
      @check_turn(now, job)
      expect @ledger.places[job.id] == :queued and @pause_for(job, now) == pause
      @pauses.told = pause
    }
  }
}

// No job that could be placed or moved is passed over for one that ranks behind it.
fn Audit.check_turn(self, now: Duration, job: Job) {
  for other in @ledger.jobs_where((_, place) => place == :queued) {
    if @ledger.rank(other) < @ledger.rank(job) {
      expect not @seems_to_fit(other) and not @moves.has(other.id)
    }
  }

  for opening in @openings(now) { expect @ledger.rank(opening.job) >= @ledger.rank(job) }
}

// Returns whether the order should work, as far as the scheduler knows.
fn Audit.add_order(
  edit self,
  now: Duration,
  host: Int,
  action: Action,
  job: Job,
  victims: [Size] = [],
  promise: Promise? = none,
) -> Bool {
  order = Order {
    number: @ledger.machines[host].orders.size,
    job,
    victims: copy victims,
    action,
    promise,
  }

  @ledger.machines[host].orders.push(order)
  for id, edit move in @moves {
    if move.route.to == host
        and action is :place | :reserve
        and @ledger.given.jobs[id].job.priority < job.priority {
      move.is_outranked = true
    }
  }

  @beliefs.add_order(now, host, order)
}

fn Audit.end_step(edit self) {
  if @beliefs.just_ordered.is_empty() { return }
  @pauses.before_starts = if @next_to_place() is some(next) {
    @pause_for(next, @ledger.latest)
  } else {
    none
  }

  @beliefs.end_step(@ledger.latest)
}

fn Audit.record_move(edit self, now: Duration, job: Job, route: Route, progress: Progress) {
  if progress == :proposed {
    @check_turn(now, job)
    expect @openings(now).has(model.Opening { job, from: route.from, to: route.to })
    view = @beliefs.views[route.to]
    @moves[job.id] = Move {
      route,
      order_number: @ledger.machines[route.to].orders.size,
      is_outranked: view.line()
        .any(hold => hold.priority > job.priority and view.start_time(hold, now) > now),
    }
  }

  move = @moves.get(job.id) else panic("the move was never proposed")
  expect move.route == route
  is_ready = @beliefs.views[route.to].is_ready_for(job, now)
  if progress != :left { expect move.has_stayed == (progress == :stayed) }
  match progress {
    :proposed => {
      expect @add_order(now, route.to, :reserve, job)
      @end_step()
    }
    :begun => {
      expect move.was_ready == true and is_ready and not move.has_begun
      @moves[job.id] = Move { ..move, has_begun: true }
      _ = @add_order(now, route.from, :withdraw, job)
    }
    :left => @enqueue(job.id, from: :departed(route.from))
    :completed => {
      // It only goes out of turn if the queue has to pause in front of it.
      if @next_to_place() is some(next)
          and @ledger.rank(next) < @ledger.rank(job)
          and @pause_for(next, now) is not none {
        @check_turn(now, next)
      } else {
        @check_turn(now, job)
      }

      @ledger.move(job.id, from: :queued, to: :ordered(route.to))
      expect is_ready and @add_order(now, route.to, :move_in, job)
    }
    :abandoned => expect move.was_ready is some(was_ready)
      and not (was_ready and is_ready)
      and not move.has_begun
    :stayed => expect @ledger.have_started.has(job.id)
    // Once a job has been told to give up its hold, only a more important one can cost it the new
    // space.
    :displaced => expect @ledger.places[job.id] == :queued
      and not is_ready
      and (move.is_outranked or not move.has_begun)
  }

  if progress is :abandoned | :stayed | :displaced { _ = @add_order(now, route.to, :release, job) }
  if progress is :abandoned | :stayed | :displaced | :completed { _ = @moves.swap_remove(job.id) }
}

fn Audit.record_placement(edit self, now: Duration, job: Job, decision: Decision) {
  @check_turn(now, job)
  expect not @moves.has(job.id) and @pause_for(job, now) is none

  Offer { host, victims, wait, last_equal, .. } = @check_choice(now, job, decision, @beliefs.views)
  var promise: Promise? = none
  if @ledger.due(job.id) is some(due) {
    if now + wait > due {
      @warning_due = :late(job.id, due, now + wait)
    } else {
      promise = Promise { due: :by(due), standing: if last_equal > due { :kept } else { :in_turn } }
    }
  }

  @ledger.move(job.id, from: :queued, to: :ordered(host))
  expect @add_order(now, host, :place, job, victims, promise)
}

// Returns the offer that should have been taken.
fn Audit.check_choice(
  self,
  now: Duration,
  job: Job,
  decision: Decision,
  machines: [Model],
) -> Offer {
  aim = if @ledger.due(job.id) is some(due) { model.aim(machines, job, now, due) } else { none }
  expect decision.aim == aim

  offers = model.offers(machines, job, now, aim)
  check_decision(decision, offers)

  // The timeline mentions the limit if it changed the choice, which it only does by an eviction.
  usual = model.offers(machines, job, now)[0]
  if decision.passed_over is some(plan) {
    expect usual != offers[0] and not offers[0].victims.is_empty()
    check_plan(plan, usual)
  } else {
    expect usual == offers[0]
  }

  offers[0]
}

// Checks a decision against the real machines, and not against what the scheduler has heard.
fn Audit.check_against_truth(self, now: Duration, event: scheduler.Event) {
  if event is not :placed(_, _) | :blocked(_, _) | :moving(_, _, :proposed) { return }

  // No job that has left a machine is missing from the queue.
  expect @ledger.places.all(place => place is not :departed(_))

  machines = @ledger.hosts().map(host => {
    var truth = @ledger.actual(host)
    for order in @ledger.pending(host) {
      expect truth.obey(order, now) or order.action is :withdraw | :release
    }

    truth
  })

  if event is :placed(id, decision) {
    _ = @check_choice(now, @job(id), decision, machines)
  } else if event is :blocked(id, _) {
    expect model.offers(machines, @job(id), now).is_empty()
  } else if event is :moving(id, route, _) {
    opening = model.Opening { job: @job(id), from: route.from, to: route.to }
    expect model.openings(machines, now).has(opening)
  }
}

// The best machine is chosen, and an eviction is explained by the one that's really next best.
fn check_decision(decision: Decision, offers: [Offer]) {
  expect offers.size > 0
  check_plan(decision.plan, offers[0])
  if decision.runner_up is some(other) {
    expect offers.size > 1 and not offers[0].victims.is_empty()
    check_plan(other, offers[1])
    expect decision.plan.merit_over(other) == merit(offers[0], offers[1])
  } else {
    expect offers.size == 1 or offers[0].victims.is_empty()
  }
}

fn check_plan(plan: Plan, offer: Offer) {
  expect plan.machine == offer.host
  expect plan.victims.map(victim => victim.job.id).sorted() == offer.victims
  expect plan.wait == offer.wait
  expect (plan.left_over.cpu, plan.left_over.memory) == offer.spare
}

fn merit(best: Offer, next: Offer) -> Merit? {
  if (try best.top_priority) < (try next.top_priority) { return :lower_priority }
  if best.stopped < next.stopped { return :fewer_shutdowns }
  if best.wait < next.wait { return :shorter_wait }
  if best.spare < next.spare { return :tighter_fit }
  none
}

// Checks a run that has settled. Returns the jobs that are left waiting.
pub fn Audit.close(self) -> List<Job> {
  expect @moves.is_empty()
  @ledger.close()
}
