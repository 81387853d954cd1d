// Runs a scenario: one scheduler and its machines, joined by the network, in simulated time. The
// nodes learn about each other only from the messages that get through.
import ./jobs { JobId }
import ./machine { Machine }
import ./network { Conditions, Network }
import ./protocol { Dispatch, MachineId, Report }
import ./scenario { NamedJob, Scenario }
import ./scheduler { Scheduler }

pub type Packet = to_machine(MachineId, Dispatch) | from_machine(MachineId, Report)

pub type Event =
  | arrived(JobId)
  | at_scheduler(scheduler.Event)
  | at_machine(MachineId, machine.Event)
  | orders_lost(MachineId, List<JobId>)  // Only those that the machine still lacks.
  | report_lost(MachineId)
  | report_delivered(MachineId, Report)  // Lets an observer work out what the scheduler knows.

pub type Cluster {
  pub readonly now: Duration = 0s,
  pub readonly scheduler: Scheduler,
  pub readonly machines: List<Machine>,
  pub readonly network: Network<Packet>,
  pub readonly finished: List<JobId> = [],
  alarms: List<Duration?>,   // When each machine asked to be woken.
  arrivals: List<NamedJob>,  // The next to arrive is last.
}

pub fn Cluster.new(given: Scenario, conditions: Conditions) -> Cluster {
  capacities = given.machines.map(named => named.capacity)
  Cluster {
    scheduler: Scheduler.new(capacities, conditions.retry_after()),
    machines: capacities.map(capacity => Machine.new(capacity, conditions.retry_after())),
    network: Network.new(conditions),
    alarms: List.filled(capacities.size, none),
    arrivals: given.jobs.sorted_by(named => named.arrives_at).reversed(),
  }
}

// Runs until nothing more can happen, or to the end of the instant `until`. Passes each event and
// its time to `observe`.
pub fn Cluster.run<E>(edit self, until: Duration, observe: fn(Duration, Event) fails E) {
  while @next_time() is some(next) {
    @now = min(next, until)
    if next > until { return }
    for event in @step() { observe(@now, event) }
  }
}

pub fn Cluster.is_settled(self) -> Bool { @next_time() is none }

fn Cluster.next_time(self) -> Duration? {
  [
    @arrivals.last()?.arrives_at,
    @network.next_arrival(),
    @scheduler.wakes_at(),
    @alarms.filter_map(alarm => alarm).min(),
  ]
    .filter_map(time => time)
    .min()
}

// The scheduler goes last, so that it weighs all of this instant's jobs and reports together.
fn Cluster.step(edit self) -> List<Event> {
  var events = List<Event>(), decisions = List<scheduler.Event>()
  while @arrivals.last() is some(next) and next.arrives_at <= @now {
    @scheduler.submit(next.job)
    events.push(:arrived(next.job.id))
    _ = @arrivals.pop()
  }

  while @network.deliver(@now) is some(packet) {
    match take packet {
      :to_machine(id, dispatch) => @step_machine(id, dispatch, edit events)
      :from_machine(id, report) => {
        @scheduler.receive(id, report, @now, edit decisions)
        events.push(:report_delivered(id, report))
      }
    }
  }

  for id in 0..@machines.size {
    if @alarms[id] is some(due) and due <= @now { @step_machine(id, none, edit events) }
  }

  outgoing = @scheduler.step(@now, edit decisions)
  for decision in take decisions { events.push(:at_scheduler(decision)) }
  for (id, dispatch) in take outgoing {
    lacking = dispatch.orders.filter(order => order.number >= @machines[id].orders_done)
    if not @network.send(@now, :to_machine(id, dispatch)) and not lacking.is_empty() {
      events.push(:orders_lost(id, lacking.map(order => order.job.id)))
    }
  }

  events
}

fn Cluster.step_machine(edit self, id: MachineId, received: Dispatch?, edit events: List<Event>) {
  var actions = List<machine.Event>()
  outgoing = @machines[id].step(@now, received, edit actions)
  @alarms[id] = @machines[id].wakes_at()
  for action in actions {
    if action is :finished(job) { @finished.push(job) }
    events.push(:at_machine(id, action))
  }

  if outgoing is some(report) and not @network.send(@now, :from_machine(id, report)) {
    events.push(:report_lost(id))
  }
}
