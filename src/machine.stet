// The rules that a machine follows. The scheduler's orders rest on old news, so the machine checks
// each against what it really has, and may spare a victim or refuse the job.
import ./jobs { JobId, Resources }
import ./orders { Receipt, Start, carry_out }
import ./protocol { Action, Departure, Dispatch, Order, Outcome, Report, orders_for, returns_of }
import ./room { Room, holds_of }
import ./victims { Choice }

pub data Eviction {
  victim: JobId,
  urgent: JobId,
  was_held: Bool,
  shortfall: Resources,  // What the urgent job would have lacked if this victim had stayed.
}

pub type Event =
  | admitted(JobId)
  | refused(JobId)
  | move_step(JobId, Action, is_done: Bool)  // This answers an order that doesn't carry the job.
  | evicted(Eviction)
  | spared(victim: JobId, urgent: JobId)
  | holding(JobId)                         // It was admitted, but couldn't start at once.
  | started(JobId, ahead_of: List<JobId>)  // The holds in front of it, which still wait.
  | finished(JobId)
  | exited(JobId)

pub type Machine {
  pub readonly room: Room,
  pub readonly orders_done: Size = 0,
  pub readonly version: Size = 0,
  pub readonly departures: List<Departure> = [],  // Those that aren't acknowledged yet.
  retry_after: Duration,
  resend_at: Duration? = none,  // This is none once the latest report is acknowledged.
}

pub fn Machine.new(capacity: Resources, retry_after: Duration) -> Machine {
  Machine { room: Room.new(capacity), retry_after }
}

// When `step` next has to be called, if no message comes first.
pub fn Machine.wakes_at(self) -> Duration? {
  claim if @resend_at is some(due) { result is some(time) and time <= due }

  [@room.next_departure(), @resend_at].filter_map(time => time).min()
}

// The orders whose turn comes, if the first turn is that of number `next`.
pub spec fn in_turn(orders: [Order], next: Int) -> [Order] {
  claim every at, order in result { order.number == next + at and orders.has(order) }

  last = orders.last() else return []
  earlier = in_turn(orders[..orders.size - 1], next)
  if last.number == next + earlier.size { earlier + [last] } else { earlier }
}

pub spec fn Machine.due_orders(self, received: Dispatch?) -> [Order] {
  if received is some(dispatch) { in_turn(dispatch.orders, @orders_done) } else { [] }
}

pub spec fn Machine.unacknowledged(self, received: Dispatch?) -> [Departure] {
  dispatch = received else return @departures
  @departures.filter(departure => departure.version > dispatch.version_seen)
}

// Whether `after` is all of `before`, and then only departures of this version.
pub spec fn extends(after: [Departure], before: [Departure], version: Int) -> Bool {
  before.size <= after.size and every at, departure in after {
    if at < before.size { departure == before[at] } else { departure.version == version }
  }
}

// The jobs whose orders these events answer.
spec fn answered(events: [Event]) -> [JobId] {
  events.flat_map(event => if event is :admitted(id) | :refused(id) | :move_step(id, _, _) {
    [id]
  } else {
    []
  })
}

pub spec fn finishes_of(id: JobId, events: [Event]) -> Int {
  events.count(event => event is :finished(job) and job == id)
}

// How many times a job is here, is being handed back, or has finished.
spec fn Machine.accounts_for(self, id: JobId, events: [Event]) -> Int {
  @room.copies(id) + returns_of(id, @departures) + finishes_of(id, events)
}

// Whether the events that were added answer no order and finish no job.
spec fn only_remarks(events: [Event], earlier: [Event]) -> Bool {
  events.size >= earlier.size
    and answered(events) == answered(earlier)
    and every id: JobId { finishes_of(id, events) == finishes_of(id, earlier) }
}

spec fn Machine.only_adds_departures(self, before: Machine) -> Bool {
  identical(self, Machine { ..before, departures: @departures })
    and extends(@departures, before.departures, @version + 1)
}

// What every part of a step keeps to, given the orders that it takes. It loses no job, drops no
// departure, and changes nothing without an event.
spec fn Machine.has_taken(
  self,
  taken: [Order],
  events: [Event],
  before: Machine,
  earlier: [Event],
) -> Bool {
  @version == before.version
    and @resend_at == before.resend_at
    and @orders_done == before.orders_done + taken.size
    and extends(@departures, before.departures, @version + 1)
    and (events.size > earlier.size or (events.size == earlier.size and identical(self, before)))
    and answered(events) == answered(earlier) + taken.map(order => order.job.id)
    and every id: JobId {
      @accounts_for(id, events) == before.accounts_for(id, earlier) + orders_for(id, taken)
    }
}

// Does all that's due by `now`, and adds what happened to `events`. Returns a report to send.
pub fn Machine.step(
  edit self,
  now: Duration,
  received: Dispatch?,
  edit events: List<Event>,
) -> Report? {
  // Each order is carried out once, in its turn, however the messages are repeated or reordered.
  spec taken = (old self).due_orders(received)
  claim answered(events) == answered(old events) + taken.map(order => order.job.id)
  claim @orders_done == old @orders_done + taken.size

  // A departure is kept until it's acknowledged, and a new one belongs to a new version.
  spec kept = (old self).unacknowledged(received)
  claim extends(@departures, kept, old @version + 1)
  claim @version == old @version + 1
    or (@version == old @version
      and @departures == kept
      and @room == old @room
      and taken.is_empty())

  // A job only comes by an order, and only goes by finishing or by being handed back.
  claim every id: JobId {
    @accounts_for(id, events)
      == (old @room).copies(id)
        + returns_of(id, kept)
        + finishes_of(id, old events)
        + orders_for(id, taken)
  }

  // A report is the whole truth. One follows each change, and is repeated until it's acknowledged.
  claim if result is some(report) { report == @report() and @resend_at == now + @retry_after }
  claim if @version != old @version { result is not none }
  claim if old @resend_at is some(due) and received?.version_seen != old @version {
    result is not none or (now < due and @resend_at == due)
  }

  first_event = events.size
  if received is some(dispatch) { @forget_up_to(dispatch.version_seen) }

  // Space that has just come free has to count before anyone is evicted.
  @release_space(now, edit events)
  if received is some(dispatch) { @take_orders(dispatch.orders, now, edit events) }
  @start_jobs(now, edit events)
  events.append(events[first_event..].filter_map(event => @still_holding(event)))

  if events.size > first_event {
    @version += 1
  } else if not (@resend_at is some(due) and due <= now) {
    return none
  }

  @resend_at = now + @retry_after
  @report()
}

fn Machine.report(self) -> Report {
  claim result.version == @version and result.orders_done == @orders_done
  claim result.room == @room and result.departures == @departures

  Report { version: @version, orders_done: @orders_done, room: @room, departures: @departures }
}

fn Machine.forget_up_to(edit self, version_seen: Size) {
  @departures.retain(departure => departure.version > version_seen)
  if version_seen == @version { @resend_at = none }
}

// Taking orders strictly in turn drops repeats, and keeps a later order for a less important job
// from reaching the space before the urgent job's order does.
fn Machine.take_orders(edit self, orders: [Order], now: Duration, edit events: List<Event>) {
  claim @has_taken(in_turn(orders, old @orders_done), events, old self, old events)

  for at, order in orders {
    invariant @has_taken(in_turn(orders[..at], old @orders_done), events, old self, old events)

    if order.number == @orders_done { @take_order(order, now, edit events) }
  }
}

// Carries out an order, and records what came of it as events and departures.
fn Machine.take_order(edit self, order: Order, now: Duration, edit events: List<Event>) {
  claim @has_taken([order], events, old self, old events)

  Receipt { exited, started, answer } = carry_out(order, edit @room, now)
  @note_exits(exited, edit events)
  note_starts(started, edit events)
  if answer is :placed(choice) { @note_victims(order, choice, edit events) }

  @orders_done += 1
  id = order.job.id
  is_done = answer is not :no_change
  if not order.carries_job() {
    events.push(:move_step(id, order.action, is_done))
    if is_done and order.action == :withdraw { @note_departure(id, :lost_hold) }
  } else if is_done {
    events.push(:admitted(id))
  } else {
    events.push(:refused(id))
    @note_departure(id, :refused)
  }
}

fn Machine.note_exits(edit self, exited: [JobId], edit events: List<Event>) {
  claim @only_adds_departures(old self) and only_remarks(events, old events)
  claim every id: JobId {
    returns_of(id, @departures) == returns_of(id, old @departures) + exited.count_of(id)
  }

  for at, job in exited {
    invariant every id: JobId {
      returns_of(id, @departures) == returns_of(id, old @departures) + exited[..at].count_of(id)
    }

    @note_exit(job, edit events)
  }
}

fn note_starts(take started: List<Start>, edit events: List<Event>) {
  claim only_remarks(events, old events)

  for start in take started { events.push(:started(start.job, start.ahead_of)) }
}

fn Machine.note_victims(edit self, order: Order, choice: Choice, edit events: List<Event>) {
  claim @only_adds_departures(old self) and only_remarks(events, old events)
  claim every id: JobId {
    returns_of(id, @departures) == returns_of(id, old @departures) + holds_of(id, choice.victims)
  }

  urgent = order.job.id
  for tenant in choice.kept {
    if order.victims.has(tenant.job.id) { events.push(:spared(tenant.job.id, urgent)) }
  }

  for at, tenant in choice.victims {
    invariant every id: JobId {
      returns_of(id, @departures)
        == returns_of(id, old @departures) + holds_of(id, choice.victims[..at])
    }

    shortfall = choice.left_over.shortfall(tenant.job.needs)
    events.push(:evicted(Eviction {
      victim: tenant.job.id,
      urgent,
      was_held: tenant.is_held(),
      shortfall,
    }))

    if tenant.is_held() and not tenant.is_reservation { @note_departure(tenant.job.id, :lost_hold) }
  }
}

fn Machine.release_space(edit self, now: Duration, edit events: List<Event>) {
  claim @has_taken([], events, old self, old events)

  first_event = events.size
  while @room.finish_next(now) is some(job) {
    invariant @has_taken([], events, old self, old events)

    events.push(:finished(job.id))
    @note_departure(job.id, :finished)
  }

  while @room.exit_next(now) is some(job) {
    invariant @has_taken([], events, old self, old events)

    @note_exit(job.id, edit events)
  }

  if events.size > first_event { @room.review_promises(now) }
}

fn Machine.start_jobs(edit self, now: Duration, edit events: List<Event>) {
  claim @has_taken([], events, old self, old events)

  loop {
    invariant @has_taken([], events, old self, old events)

    // A shutdown or a run that takes no time frees its space within this step.
    @release_space(now, edit events)
    job = @room.start_next(now) else return
    events.push(:started(job.id, @room.holds_in_front_of(job.id)))
  }
}

fn Machine.still_holding(self, event: Event) -> Event? {
  :admitted(id) = event else return none
  if @room.tenants.any(tenant => tenant.job.id == id and tenant.is_held()) {
    :holding(id)
  } else {
    none
  }
}

fn Machine.note_exit(edit self, job: JobId, edit events: List<Event>) {
  events.push(:exited(job))
  @note_departure(job, :evicted)
}

fn Machine.note_departure(edit self, job: JobId, outcome: Outcome) {
  @departures.push(Departure { job, outcome, version: @version + 1 })
}
