// How the scheduler serves its queue, and the holds that could move, in one order of rank.
//
// It runs a round whenever there's news, which is an arrival or a new report, and queue.stet says
// which jobs that tries. A round stops early in two ways. After a proposal, the scheduler asks for
// another in the same instant. After a pause, it waits for the next news.
part of scheduler

type Task =
  | place(at: Int, Decision)  // `at` is the job's position in the queue.
  | block(at: Int)
  | finish_move(at: Int)
  | propose_move(Job)
  | pause(Pause)
  | end_round

// Runs a round, if there's news.
fn Scheduler.serve(edit self, now: Duration, edit events: List<Event>) {
  claim @only_orders_from(old self)

  if @serve_at is none and not @has_arrivals { return }
  @serve_at = none
  @has_arrivals = false

  @holds.catch_up(@views, now)
  for id in @moves.keys() { @advance_move(id, now, edit events) }

  @queue.rewind()
  loop {
    invariant @only_orders_from(old self)

    next = @queue.next_to_try(@views)
    match @choose_task(next, now) {
      :place(at, decision) => @place(at, decision, now, edit events)
      :block(at) => @block(at, edit events)
      :finish_move(at) => @finish_move(at, now, edit events)
      :propose_move(job) => return @propose_move(job, now, edit events)
      :pause(pause) => return @pause_round(pause, edit events)
      :end_round => return @end_round()
    }
  }
}

// What to do about the queued job at position `next`, or about a hold that ranks ahead of it.
fn Scheduler.choose_task(self, next: Int?, now: Duration) -> Task {
  if @next_to_move() is some(held)
      and (next.map(at => held.rank() < @queue.waiting[at].rank()) else true) {
    return :propose_move(held.job)
  }

  at = next else return :end_round
  job = @queue.waiting[at].job
  if @moves.has(job.id) { return :finish_move(at) }

  decision = @decide(job, now) else return :block(at)
  if @pause_for(job, decision.plan) is some(pause) {
    // Jobs that have given up their holds go on out of turn, since the pause may be for one of
    // them.
    mover =
      @queue.waiting.find_where(waiting => @moves.has(waiting.job.id)) else return :pause(pause)
    return :finish_move(mover)
  }

  :place(at, decision)
}

fn Scheduler.place(
  edit self,
  at: Int,
  take decision: Decision,
  now: Duration,
  edit events: List<Event>,
) {
  claim @only_orders_from(old self)

  job = @queue.remove(at)
  plan = decision.plan
  promise = if @due_times.get(job.id) is some(due) {
    promises.for_plan(plan, @views[plan.machine], job, now, due)
  } else {
    none
  }

  @order(plan.machine, :place, job, plan.victims.map(victim => victim.job.id), now, promise)
  starts_at = now + plan.wait
  events.push(:placed(job.id, decision))
  @warn_if_late(job.id, starts_at, edit events)
}

fn Scheduler.block(edit self, at: Int, edit events: List<Event>) {
  claim @only_orders_from(old self)

  job = @queue.waiting[at].job
  @queue.block(at)
  events.push(:blocked(job.id, obstacles.obstacle(@views, job)))
  @warn_if_late(job.id, none, edit events)
}

fn Scheduler.pause_round(edit self, pause: Pause, edit events: List<Event>) {
  if @pause != pause { events.push(:paused(pause)) }
  @pause = pause
}

fn Scheduler.end_round(edit self) {
  @queue.end_round()
  @pause = none
}

fn Scheduler.decide(self, job: Job, now: Duration) -> Decision? {
  due = @due_times.get(job.id) else return placement.decide(@views, job, now)
  limits.decide_by(@views, job, now, due)
}

fn Scheduler.warn_if_late(self, id: JobId, starts_at: Duration?, edit events: List<Event>) {
  due = @due_times.get(id) else return
  if not (starts_at is some(time) and time <= due) { events.push(:late(id, due, starts_at)) }
}
