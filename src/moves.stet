// How the scheduler moves a hold to another machine. A job only gives up its hold once the new
// machine has said that the space is safe, and is only sent there once the old one has said that
// it's gone. Each step is an ordinary order, so it's repeated until it's carried out, once.
part of scheduler

pub type Progress =
  | proposed   // The new machine is asked to reserve space.
  | abandoned  // That space had gone, so the job isn't withdrawn.
  | begun      // The old machine is told to hand the job back.
  | stayed     // The job started there first.
  | left       // The scheduler hears that it's off the old machine.
  | displaced  // It has lost the new space, and is placed afresh.
  | completed  // It's sent to the new machine.

// What the scheduler knows of a move.
pub type Stage =
  | reserving(order_number: Size)
  | answered(is_ready: Bool)
  | withdrawing
  | has_started
  | has_left  // It's in the queue, and takes its reserved space when its turn comes.

pub data Move { route: Route, stage: Stage }

// A job whose eviction has to wait for a move to its machine. The jobs behind it wait too, so that
// they can't take its room, or evict for want of what it leaves over.
pub data Pause { job: JobId, machine: MachineId, mover: JobId }

// An eviction could let a hold start sooner, in the space that's reserved for a less important job.
// Whether it would depends on finishes that the scheduler may not have heard of, so it never risks
// that for a job that's no more important than the moving one.
fn Scheduler.pause_for(self, job: Job, plan: Plan) -> Pause? {
  if plan.victims.is_empty() { return none }

  machine = plan.machine
  movers = @moves
    .filter_map((id, move) => if move.route.to == machine { @known(id) } else { none })
    .filter(mover => mover.job.priority >= job.priority)
  if movers.is_empty() { return none }

  // The view may show a job as started before its order has got through.
  waiting = @views[machine].tenants.filter(tenant => tenant.is_held()).map(tenant => tenant.job)
    + @unconfirmed(machine).map(order => order.job)
  top = try waiting.map(other => other.priority).max()
  at_risk = movers.filter(mover => mover.job.priority < top)
  Pause { job: job.id, machine, mover: (try at_risk.min_by(mover => mover.rank())).job.id }
}

// Notes which moving jobs a new report shows to have started, and which reservations it answers.
fn Scheduler.follow_moves(edit self, machine: MachineId, report: Report, now: Duration) {
  claim @queue == old @queue and @links == old @links

  if @moves.is_empty() { return }
  for tenant in report.room.tenants {
    if not tenant.is_held() and @moves.has(tenant.job.id) { @note_start(tenant.job.id) }
  }

  for leaver in report.room.leavers {
    if @moves.has(leaver.job.id) { @note_start(leaver.job.id) }
  }

  for id, edit move in @moves {
    if move.route.to == machine
        and move.stage is :reserving(number)
        and number < report.orders_done {
      move.stage = :answered(is_ready_for(id, report.room, now))
    }
  }
}

fn Scheduler.next_to_move(self) -> Waiting? {
  ids = @holds.movable().filter(id => not @moves.has(id))
  @known(try ids.min_by(id => @known(id).rank()))
}

fn Scheduler.propose_move(edit self, job: Job, now: Duration, edit events: List<Event>) {
  claim @only_orders_from(old self)

  route = @holds.route(job.id, @views) else panic("only a movable hold is proposed")
  @moves[job.id] = Move { route, stage: :reserving(@links[route.to].orders_made) }
  @order(route.to, :reserve, job, [], now)
  events.push(:moving(job.id, route, :proposed))

  // The rest wait for another round in this instant. If messages take no time, the answer is back
  // by then, and nobody is evicted for want of the space that this job gives up.
  @serve_at = now
}

fn Scheduler.advance_move(edit self, id: JobId, now: Duration, edit events: List<Event>) {
  claim @only_orders_from(old self)

  Move { route, stage } = @moves.get(id) else panic("a move only ends in its own turn")
  match stage {
    :answered(is_ready) if is_ready and is_ready_for(id, @views[route.to], now) => {
      @moves[id] = Move { route, stage: :withdrawing }
      @order(route.from, :withdraw, @known(id).job, [], now)
      events.push(:moving(id, route, :begun))
    }
    :answered(_) => @call_off(id, :abandoned, now, edit events)
    :has_started => @call_off(id, :stayed, now, edit events)
    :reserving(_) | :withdrawing | :has_left => {}
  }
}

// Sends a queued job to the space that's reserved for it. If that's been taken, the job stays
// queued, to be placed afresh.
fn Scheduler.finish_move(edit self, at: Int, now: Duration, edit events: List<Event>) {
  claim @only_orders_from(old self)

  job = @queue.waiting[at].job
  route = @moves.get(job.id)?.route else panic("only a moving job has a move to finish")
  if not is_ready_for(job.id, @views[route.to], now) {
    @call_off(job.id, :displaced, now, edit events)

    // A job in front may fit in the space that this releases.
    @queue.rewind()
    return
  }

  _ = @moves.swap_remove(job.id)
  _ = @queue.remove(at)
  @order(route.to, :move_in, job, [], now)
  events.push(:moving(job.id, route, :completed))
}

// The reservation is released even if it seems to be gone, since its machine may have spared it.
fn Scheduler.call_off(
  edit self,
  id: JobId,
  why: Progress,
  now: Duration,
  edit events: List<Event>,
) {
  claim @only_orders_from(old self)

  route = @moves.swap_remove(id)?.route else panic("a move only ends once")
  @order(route.to, :release, @known(id).job, [], now)
  events.push(:moving(id, route, why))
}
