// A slow, plain machine, written from NOTES.md. It calls none of the program's arithmetic, and it
// finds how long a job waits by playing the exits forward.
import ./jobs { Job, JobId, Resources }
import ./promises { Promise, Standing }
import ./protocol { Order }
import ./room { Room }

pub data Resident {
  job: Job,
  is_held: Bool,
  is_reservation: Bool = false,
  promise: Promise? = none,
}

// The time by which a held job is still counted on to start.
fn Resident.due(self, now: Duration) -> Duration? {
  if @is_reservation { return now }
  :by(due) = (try @promise).due else panic("only a reservation has no due time of its own")
  if @is_held and due >= now { due } else { none }
}

pub data Model {
  capacity: Resources,
  residents: List<Resident> = [],  // In the order that they were admitted.
  exits: List<(Job, Duration)> = [],
}

pub fn Model.reported(room: Room) -> Model {
  Model {
    capacity: room.capacity,
    residents: room.tenants.sorted_by(tenant => tenant.turn).map(tenant => Resident {
      job: tenant.job,
      is_held: tenant.started is none,
      is_reservation: tenant.is_reservation,
      promise: tenant.promise,
    }),
    exits: room.leavers.map(leaver => (leaver.job, leaver.exits_at)),
  }
}

// The processors and memory that these jobs leave. Either is negative if they don't fit.
fn Model.spare(self, jobs: [Job]) -> (Int, Int) {
  (
    @capacity.cpu - jobs.sum(job => job.needs.cpu),
    @capacity.memory - jobs.sum(job => job.needs.memory),
  )
}

fn Model.fits(self, jobs: [Job]) -> Bool {
  (cpu, memory) = @spare(jobs)
  cpu >= 0 and memory >= 0
}

fn Model.jobs_where(self, is_wanted: fn(Resident) -> Bool) -> List<Job> {
  @residents.filter(resident => is_wanted(resident)).map(resident => resident.job)
}

// The jobs that `job` may not evict.
pub fn Model.blockers(self, job: Job) -> List<Job> {
  @jobs_where(other => other.job.priority >= job.priority)
}

// The held jobs, in the order of their turns.
pub fn Model.line(self) -> List<Job> {
  @jobs_where(resident => resident.is_held).sorted_by(job => -job.priority)
}

// Whether the machine is never overfull from `now` on, if held jobs start at these times.
pub fn Model.allows(self, starts: [(Job, Duration)], now: Duration) -> Bool {
  running = @jobs_where(resident => not resident.is_held)
  ([now] + starts.map(start => start.1)).all(time => {
    stopping = @exits.filter(exit => exit.1 > time).map(exit => exit.0)
    started = starts.filter(start => start.1 <= time).map(start => start.0)
    @fits(running + stopping + started)
  })
}

// When each held job starts, if no other job arrives or finishes, and moves take no time. Each in
// its turn tries every exit, and takes the first that lets those in front keep their times, and
// the equals behind it their promises. Promises that have lapsed are weighed after the others.
pub fn Model.timetable(self, now: Duration) -> List<(Job, Duration)> {
  times = [now] + @exits.map(exit => exit.1).filter(time => time > now).sorted()
  var starts = List<(Job, Duration)>(), promises = List<(Job, Duration)>()
  for job in @line() {
    if starts.last()?.0.priority != job.priority {
      equals = @residents.filter(other => other.job.priority == job.priority)
      kept = equals.filter(equal => equal.promise?.standing == :kept)
      for equal in kept + equals.filter(equal => equal.promise?.standing == :lapsed) {
        due = equal.due(now) else continue
        if @allows(starts + promises + [(equal.job, due)], now) { promises.push((equal.job, due)) }
      }
    }

    promises.retain(promise => promise.0 != job)
    start = times.first_where(time => @allows(starts + promises + [(job, time)], now))
      else panic("the job would never start")
    starts.push((job, start))
  }

  starts
}

// Settles whose space is kept from their equals, after an order or a departure.
pub fn Model.review_promises(edit self, now: Duration) {
  timetable = @timetable(now)
  for (job, start) in timetable {
    hold = @residents.first_where(other => other.job == job) else panic("it's held here")
    due = hold.due(now) else continue
    if hold.promise?.standing != :in_turn and start > due {
      @set_standing(job, :lapsed)
    } else if hold.is_reservation {
      @set_standing(job, :kept)
    }
  }

  lapsed = @jobs_where(other => other.due(now) is not none and other.promise?.standing == :lapsed)
  for at, (job, start) in timetable {
    hold = @residents.first_where(other => other.job == job) else panic("it's held here")
    due = hold.due(now) else continue
    rivals = timetable[..at] + timetable.filter(other => lapsed.has(other.0))
    if hold.promise?.standing == :in_turn
        and start <= due
        and rivals.any(rival => rival.0.priority == job.priority and rival.1 > due) {
      @set_standing(job, :kept)
    }
  }
}

fn Model.set_standing(edit self, job: Job, standing: Standing) {
  for edit resident in @residents {
    if resident.job == job and edit resident.promise is some(promise) {
      promise.standing = standing
    }
  }
}

// The held jobs that have nothing to wait for, but a shutdown whose time is up or their own move.
pub fn Model.ready(self, now: Duration) -> List<Job> {
  @timetable(now).filter(start => start.1 == now).map(start => start.0)
}

// The jobs that can start now, in the order that they do.
pub fn Model.startable(self, now: Duration) -> List<Job> {
  var using = @jobs_where(resident => not resident.is_held) + @exits.map(exit => exit.0)
  var found = List<Job>()
  for (job, start) in @timetable(now) {
    is_here = @residents.any(resident => resident.job == job and not resident.is_reservation)
    if start == now and is_here and @fits(using + [job]) {
      using.push(job)
      found.push(job)
    }
  }

  found
}

pub fn Model.start_holds(edit self, now: Duration, least_priority: Int = Int.min_value()) {
  for job in @startable(now).filter(job => job.priority >= least_priority) {
    for edit resident in @residents {
      if resident.job == job { resident.is_held = false }
    }
  }
}

fn Resident.move_in(edit self, now: Duration) {
  @is_reservation = false
  if edit @promise is some(promise) { promise.due = :by(now) }
}

fn Model.find_reservation(self, job: Job) -> Int? {
  @residents.find_where(resident => resident.job == job and resident.is_reservation)
}

// When a held job starts, if no other job arrives or finishes, and moves take no time.
pub fn Model.start_time(self, job: Job, now: Duration) -> Duration {
  var future = copy self, time = now
  for edit resident in future.residents {
    if resident.is_reservation { resident.move_in(now) }
  }

  while future.line().has(job) {
    future.exits.retain(exit => exit.1 > time)
    future.start_holds(time)
    if not future.line().has(job) { break }
    time = future.exits.map(exit => exit.1).min() else panic("the job would never start")
  }

  time
}

// Returns the victims, or none if those that `may_evict` allows aren't enough.
pub fn Model.admit(
  edit self,
  job: Job,
  now: Duration,
  promise: Promise?,
  may_evict: fn(JobId) -> Bool,
) -> List<Resident>? {
  var gone =
    @residents.filter(other => other.job.priority < job.priority and may_evict(other.job.id))
  if not @fits(@jobs_where(other => not gone.has(other)) + [job]) { return none }

  in_order = gone.sorted_by(
    other => (
      -other.job.priority,
      other.is_held,
      if other.is_held { 0s } else { -other.job.shutdown },
    )
  )
  for spared in in_order {
    rest = gone.filter(other => other != spared)
    if @fits(@jobs_where(other => not rest.has(other)) + [job]) { gone = rest }
  }

  @residents =
    @residents.filter(other => not gone.has(other)) + [Resident { job, is_held: true, promise }]
  for victim in gone {
    if not victim.is_held { @exits.push((victim.job, now + victim.job.shutdown)) }
  }

  gone
}

// Ends the shutdowns whose time is up, and starts the jobs that are at least as important as `job`.
fn Model.start_before(edit self, job: Job, now: Duration) {
  @exits.retain(exit => exit.1 > now)
  @start_holds(now, job.priority)
}

// Carries out an order, after any start that it would put off. Returns false if it can't.
pub fn Model.obey(edit self, order: Order, now: Duration) -> Bool {
  var trial = copy self
  _ = trial.carry_out(order, now)
  here = @jobs_where(other => not other.is_reservation and other.job.priority >= order.job.priority)
  if @ready(now).any(job => here.has(job) and not trial.ready(now).has(job)) {
    @start_before(order.job, now)
  }

  is_done = @carry_out(order, now)
  @review_promises(now)
  is_done
}

fn Model.carry_out(edit self, order: Order, now: Duration) -> Bool {
  job = order.job
  match order.action {
    :place => return @admit(job, now, order.promise, id => order.victims.has(id)) is not none
    :reserve => {
      if not @fits(@jobs_where(_ => true) + [job]) { return false }
      promise = Promise { due: :at_once, standing: :kept }
      @residents.push(Resident { job, is_held: true, is_reservation: true, promise })
    }
    :move_in => {
      at = @find_reservation(job) else return false
      @residents[at].move_in(now)
    }
    :withdraw | :release => {
      at = @residents.find_where(
        other => other.job == job
          and other.is_held
          and other.is_reservation == (order.action == :release)
      ) else return false
      _ = @residents.remove(at)
    }
  }

  true
}

// Whether a job has space reserved, in which it could start now.
pub fn Model.is_ready_for(self, job: Job, now: Duration) -> Bool {
  @find_reservation(job) is not none and @start_time(job, now) == now
}

// What it would take to put a job on one machine.
pub data Offer {
  host: Int,
  victims: List<JobId>,
  top_priority: Int?,
  stopped: Int,
  wait: Duration,
  last_equal: Duration,  // When it and its equals there will all have started.
  spare: (Int, Int),
}

// The due time that's used for a job with a limit. It's none if that would only take the job from a
// placement that's in time, or that's no later.
pub fn aim(machines: [Model], job: Job, now: Duration, due: Duration) -> Duration? {
  time = try earliest_aim(machines, job, now, due)
  usual = offers(machines, job, now)[0]
  timely = offers(machines, job, now, time)[0]
  if usual != timely and (now + usual.wait <= due or usual.wait <= timely.wait) { return none }
  time
}

// Every time at which anything could exit is tried.
fn earliest_aim(machines: [Model], job: Job, now: Duration, due: Duration) -> Duration? {
  exits = machines.flat_map(
    machine => machine.exits.map(exit => exit.1)
      + machine.residents.map(resident => now + resident.job.shutdown)
  )
  for time in (exits + [due, now]).sorted() {
    if time >= due and time >= now and not offers(machines, job, now, time).is_empty() {
      return time
    }
  }

  none
}

// The offer of each other machine that could fit the job, by `due` if that's given, with the best
// first.
pub fn offers(machines: [Model], job: Job, now: Duration, due: Duration? = none) -> List<Offer> {
  var found = List<Offer>()
  for host, before in machines {
    if before.residents.any(other => other.job == job) { continue }
    var after = copy before

    // Any move there that's ready is over before the eviction could undo it.
    for ready in before.ready(now).filter(other => other.priority >= job.priority) {
      if before.find_reservation(ready) is some(at) { after.residents[at].move_in(now) }
    }

    after.start_before(job, now)
    slow = before.jobs_where(
      other => due is some(time) and not other.is_held and now + other.job.shutdown > time
    )
    gone = after.admit(job, now, none, id => slow.all(other => other.id != id)) else continue
    if due is some(time) and after.start_time(job, now) > time { continue }
    found.push(Offer {
      host,
      victims: gone.map(victim => victim.job.id).sorted(),
      top_priority: gone.map(victim => victim.job.priority).max(),
      stopped: gone.count(victim => not victim.is_held),
      wait: after.start_time(job, now) - now,
      last_equal: after.line()
          .filter(other => other.priority == job.priority)
          .map(other => after.start_time(other, now))
          .max()
        else now,
      spare: after.spare(after.jobs_where(_ => true)),
    })
  }

  found.sorted_by(
    offer => (
      offer.victims.size > 0,
      offer.top_priority else 0,
      offer.stopped,
      offer.wait,
      offer.spare,
    )
  )
}

pub data Opening { job: Job, from: Int, to: Int }

// Each hold that has to wait although another machine could start it at once, with the best of
// those.
pub fn openings(machines: [Model], now: Duration) -> List<Opening> {
  var found = List<Opening>()
  for from, machine in machines {
    for job in machine.jobs_where(resident => resident.is_held and not resident.is_reservation) {
      if machine.start_time(job, now) == now { continue }
      best = offers(machines, job, now)
        .filter(offer => offer.victims.is_empty() and offer.wait == 0s)
        .min_by(offer => (offer.spare, offer.host))
      if best is some(offer) { found.push(Opening { job, from, to: offer.host }) }
    }
  }

  found
}
