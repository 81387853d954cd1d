// Runs a scenario: one scheduler and its machines, joined by the network, in simulated time. The
// nodes learn about each other only from the messages that get through.
part proofs/cluster

import ./handover { are_in_step, copies_at, is_genuine_dispatch, is_genuine_report, stays_genuine }
import ./jobs { JobId }
import ./link { Link }
import ./machine { Machine, finishes_of }
import ./network { Conditions, Network }
import ./protocol { Dispatch, MachineId, Report, orders_for, returns_of }
import ./scenario { NamedJob, Scenario }
import ./scheduler { Scheduler, on_order, only_add_orders }

pub type Packet = to_machine(MachineId, Dispatch) | from_machine(MachineId, Report)

pub type Event =
  | arrived(JobId)
  | at_scheduler(scheduler.Event)
  | at_machine(MachineId, machine.Event)
  | orders_lost(MachineId, List<JobId>)  // Only those that the machine still lacks.
  | report_lost(MachineId)
  | report_delivered(MachineId, Report)  // Lets an observer work out what the scheduler knows.

pub type Cluster {
  pub readonly now: Duration = 0s,
  pub readonly scheduler: Scheduler,
  pub readonly machines: List<Machine>,
  pub readonly network: Network<Packet>,
  pub readonly finished: List<JobId> = [],
  alarms: List<Duration?>,   // When each machine asked to be woken.
  arrivals: List<NamedJob>,  // The next to arrive is last.
  given: ProofOnly<List<NamedJob>>,
}
  // Each job that was given is in exactly one place, whatever the network does. So none runs twice,
  // and none is forgotten.
  claim every id: JobId {
    times_listed(id, @arrivals)
        + @scheduler.times_queued(id)
        + copies_out(id, @scheduler.links, @machines)
        + @finished.count_of(id)
      == times_listed(id, @given)
  }
  claim every method { @given == old @given }
  claim all_in_step(@scheduler.links, @machines)
  claim every packet in @network.messages() { is_genuine(packet, @scheduler.links, @machines) }

spec fn times_listed(id: JobId, listed: [NamedJob]) -> Int {
  listed.count(named => named.job.id == id)
}

// How many times a job is on its way to a machine, on one, or on its way back.
spec fn copies_out(id: JobId, links: [Link], nodes: [Machine]) -> Int {
  opaque
  range_list(0, nodes.size).sum(host => copies_at_host(id, links, nodes, host))
}

spec fn copies_at_host(id: JobId, links: [Link], nodes: [Machine], host: Int) -> Int {
  if 0 <= host < min(links.size, nodes.size) { copies_at(id, links[host], nodes[host]) } else { 0 }
}

spec fn all_in_step(links: [Link], nodes: [Machine]) -> Bool {
  links.size == nodes.size and every host, node in nodes { are_in_step(links[host], node) }
}

spec fn is_genuine(packet: Packet, links: [Link], nodes: [Machine]) -> Bool {
  links.size == nodes.size and match packet {
    :to_machine(host, dispatch) =>
      host < nodes.size and is_genuine_dispatch(dispatch, links[host], nodes[host])
    :from_machine(host, report) =>
      host < nodes.size and is_genuine_report(report, links[host], nodes[host])
  }
}

pub fn Cluster.new(given: Scenario, conditions: Conditions) -> Cluster {
  claim result.given == given.jobs

  capacities = given.machines.map(named => named.capacity)
  planner = Scheduler.new(capacities, conditions.retry_after())
  machines = capacities.map(capacity => Machine.new(capacity, conditions.retry_after()))
  arrivals = given.jobs.sorted_by(named => named.arrives_at).reversed()
  proof nothing_is_out(planner.links, machines)
  Cluster {
    scheduler: planner,
    machines,
    network: Network.new(conditions),
    alarms: List.filled(capacities.size, none),
    arrivals,
    given: proof_only(given.jobs),
  }
}

// Runs until nothing more can happen, or to the end of the instant `until`. Passes each event and
// its time to `observe`.
pub fn Cluster.run<E>(edit self, until: Duration, observe: fn(Duration, Event) fails E) {
  while @next_time() is some(next) {
    @now = min(next, until)
    if next > until { return }
    for event in @step() { observe(@now, event) }
  }
}

pub fn Cluster.is_settled(self) -> Bool { @next_time() is none }

fn Cluster.next_time(self) -> Duration? {
  [
    @arrivals.last()?.arrives_at,
    @network.next_arrival(),
    @scheduler.wakes_at(),
    @alarms.filter_map(alarm => alarm).min(),
  ]
    .filter_map(time => time)
    .min()
}

// The scheduler goes last, so that it weighs all of this instant's jobs and reports together.
fn Cluster.step(edit self) -> List<Event> {
  var events = List<Event>(), decisions = List<scheduler.Event>()
  while @submit_next() is some(id) { events.push(:arrived(id)) }

  @deliver_all(edit events, edit decisions)
  for id in 0..@machines.size {
    if @alarms[id] is some(due) and due <= @now { @step_machine(id, none, edit events) }
  }

  // A report from a machine that has just woken may take no time to arrive.
  @deliver_all(edit events, edit decisions)

  outgoing = @step_scheduler(edit decisions)
  for decision in take decisions { events.push(:at_scheduler(decision)) }
  for (id, dispatch) in take outgoing { @send_dispatch(id, dispatch, edit events) }

  events
}

// Submits one job that has arrived, if there is one.
fn Cluster.submit_next(edit self) -> JobId? {
  if (try @arrivals.last()).arrives_at > @now { return none }
  next = try @arrivals.pop()
  @scheduler.submit(next.job, next.due)
  next.job.id
}

fn Cluster.deliver_all(edit self, edit events: List<Event>, edit decisions: List<scheduler.Event>) {
  while @deliver_next() is some(packet) {
    match take packet {
      :to_machine(id, dispatch) => @step_machine(id, dispatch, edit events)
      :from_machine(id, report) => {
        @pass_report(id, report, edit decisions)
        events.push(:report_delivered(id, report))
      }
    }
  }
}

fn Cluster.deliver_next(edit self) -> Packet? {
  claim if result is some(packet) { is_genuine(packet, @scheduler.links, @machines) }

  @network.deliver(@now)
}

fn Cluster.pass_report(
  edit self,
  id: MachineId,
  report: Report,
  edit decisions: List<scheduler.Event>,
) {
  proved require is_genuine(:from_machine(id, report), @scheduler.links, @machines)

  @scheduler.receive(id, report, @now, edit decisions)
  proof after_report(old @scheduler.links, @scheduler.links, @machines, id, report)
}

fn Cluster.step_scheduler(
  edit self,
  edit decisions: List<scheduler.Event>,
) -> List<(MachineId, Dispatch)> {
  claim every sent in result {
    is_genuine(:to_machine(sent.0, sent.1), @scheduler.links, @machines)
  }

  outgoing = @scheduler.step(@now, edit decisions)
  proof after_orders(old @scheduler.links, @scheduler.links, @machines)
  outgoing
}

fn Cluster.send_dispatch(
  edit self,
  id: MachineId,
  take dispatch: Dispatch,
  edit events: List<Event>,
) {
  proved require is_genuine(:to_machine(id, dispatch), @scheduler.links, @machines)

  lacking = dispatch.orders.filter(order => order.number >= @machines[id].orders_done)
  if not @network.send(@now, :to_machine(id, dispatch)) and not lacking.is_empty() {
    events.push(:orders_lost(id, lacking.map(order => order.job.id)))
  }
}

fn Cluster.step_machine(edit self, id: MachineId, received: Dispatch?, edit events: List<Event>) {
  proved require if received is some(dispatch) {
    is_genuine(:to_machine(id, dispatch), @scheduler.links, @machines)
  }

  var actions = List<machine.Event>()
  outgoing = @machines[id].step(@now, received, edit actions)
  proof handover.machine_steps(
    @scheduler.links[id],
    old @machines[id],
    @machines[id],
    received,
    actions,
  )
  proof one_host_changes(@scheduler.links, old @machines, @scheduler.links, @machines, id)
  prove if outgoing is some(report) {
    is_genuine(:from_machine(id, report), @scheduler.links, @machines)
  }

  @alarms[id] = @machines[id].wakes_at()
  for at, action in actions {
    invariant every job: JobId {
      @finished.count_of(job) == (old @finished).count_of(job) + finishes_of(job, actions[..at])
    }

    if action is :finished(job) { @finished.push(job) }
    events.push(:at_machine(id, action))
  }

  if outgoing is some(report) and not @network.send(@now, :from_machine(id, report)) {
    events.push(:report_lost(id))
  }
}
