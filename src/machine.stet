// The rules that a machine follows. The scheduler's orders rest on old news, so the machine checks
// each against what it really has, and may spare a victim or refuse the job.
import ./jobs { JobId, Resources }
import ./protocol { Departure, Dispatch, Order, Outcome, Report }
import ./room { Room }

pub data Eviction {
  victim: JobId,
  urgent: JobId,
  was_held: Bool,
  shortfall: Resources,  // What the urgent job would have lacked if this victim had stayed.
}

pub type Event =
  | admitted(JobId)
  | refused(JobId)
  | evicted(Eviction)
  | spared(victim: JobId, urgent: JobId)
  | holding(JobId)  // It was admitted, but couldn't start at once.
  | started(JobId)
  | finished(JobId)
  | exited(JobId)

pub type Machine {
  pub readonly room: Room,
  pub readonly orders_done: Size = 0,
  version: Size = 0,
  pub readonly departures: List<Departure> = [],  // Those that aren't acknowledged yet.
  retry_after: Duration,
  resend_at: Duration? = none,  // This is none once the latest report is acknowledged.
}

pub fn Machine.new(capacity: Resources, retry_after: Duration) -> Machine {
  Machine { room: Room.new(capacity), retry_after }
}

// When `step` next has to be called, if no message comes first.
pub fn Machine.wakes_at(self) -> Duration? {
  [@room.next_departure(), @resend_at].filter_map(time => time).min()
}

// Does all that's due by `now`, and adds what happened to `events`. Returns a report to send.
pub fn Machine.step(
  edit self,
  now: Duration,
  received: Dispatch?,
  edit events: List<Event>,
) -> Report? {
  first_event = events.size

  // Space that has just come free has to count before anyone is evicted.
  @release_space(now, edit events)
  if received is some(dispatch) { @receive(dispatch, now, edit events) }
  @start_jobs(now, edit events)
  events.append(events[first_event..].filter_map(event => @still_holding(event)))

  if events.size > first_event {
    @version += 1
  } else if not (@resend_at is some(due) and due <= now) {
    return none
  }

  @resend_at = now + @retry_after
  Report { version: @version, orders_done: @orders_done, room: @room, departures: @departures }
}

fn Machine.receive(edit self, dispatch: Dispatch, now: Duration, edit events: List<Event>) {
  @departures.retain(departure => departure.version > dispatch.version_seen)
  if dispatch.version_seen == @version { @resend_at = none }

  // Taking orders strictly in turn drops repeats, and keeps a later order for a less important job
  // from reaching the space before the urgent job's order does.
  for order in dispatch.orders {
    if order.number == @orders_done {
      @orders_done += 1
      @carry_out(order, now, edit events)
    }
  }
}

fn Machine.carry_out(edit self, order: Order, now: Duration, edit events: List<Event>) {
  urgent = order.job.id
  choice = @room.admit(order.job, order.victims, now) else {
    events.push(:refused(urgent))
    @note_departure(urgent, :refused)
    return
  }

  for tenant in choice.kept {
    if order.victims.has(tenant.job.id) { events.push(:spared(tenant.job.id, urgent)) }
  }

  for tenant in choice.victims {
    shortfall = choice.left_over.shortfall(tenant.job.needs)
    events.push(:evicted(Eviction {
      victim: tenant.job.id,
      urgent,
      was_held: tenant.is_held(),
      shortfall,
    }))

    if tenant.is_held() { @note_departure(tenant.job.id, :evicted) }
  }

  events.push(:admitted(urgent))
}

fn Machine.release_space(edit self, now: Duration, edit events: List<Event>) {
  while @room.finish_next(now) is some(job) {
    events.push(:finished(job.id))
    @note_departure(job.id, :finished)
  }

  while @room.exit_next(now) is some(job) {
    events.push(:exited(job.id))
    @note_departure(job.id, :evicted)
  }
}

fn Machine.start_jobs(edit self, now: Duration, edit events: List<Event>) {
  loop {
    // A shutdown or a run that takes no time frees its space within this step.
    @release_space(now, edit events)
    job = @room.start_next(now) else return
    events.push(:started(job.id))
  }
}

fn Machine.still_holding(self, event: Event) -> Event? {
  :admitted(id) = event else return none
  if @room.tenants.any(tenant => tenant.job.id == id and tenant.is_held()) {
    :holding(id)
  } else {
    none
  }
}

fn Machine.note_departure(edit self, job: JobId, outcome: Outcome) {
  @departures.push(Departure { job, outcome, version: @version + 1 })
}
