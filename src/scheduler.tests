import ./machine { Machine }
import ./promises { Standing }
import ./samples { job, space }

// A scheduler and its machines of 8 processors, with the test as the network.
data Bench { scheduler: Scheduler, machines: List<Machine> }

fn Bench.new(machine_count: Size) -> Bench {
  Bench {
    scheduler: Scheduler.new(List.filled(machine_count, space(8, 8)), retry_after: 1s),
    machines: List.filled(machine_count, Machine.new(space(8, 8), retry_after: 1s)),
  }
}

// Submits the jobs, and returns what the scheduler then sends.
fn Bench.send(edit self, now: Duration, arrivals: [Job] = []) -> List<(MachineId, Dispatch)> {
  var events = List<Event>()
  for arrival in arrivals { @scheduler.submit(arrival) }
  @scheduler.step(now, edit events)
}

fn Bench.report(edit self, now: Duration, id: MachineId, dispatch: Dispatch? = none) -> Report {
  var events = List<machine.Event>()
  @machines[id].step(now, dispatch, edit events) else panic("the machine should report")
}

fn Bench.hear(edit self, now: Duration, id: MachineId, report: Report) -> List<Event> {
  var events = List<Event>()
  @scheduler.receive(id, report, now, edit events)
  events
}

// Each order, as its machine and its job.
fn ordered(sent: [(MachineId, Dispatch)]) -> List<(Int, Int)> {
  sent.flat_map(((id, dispatch)) => dispatch.orders.map(order => (Int(id), Int(order.job.id))))
}

test "jobs that arrive together are placed by priority, and then by seniority" {
  var bench = Bench(1)
  sent = bench.send(0s, [
    job(0, cpu: 8, priority: 1),
    job(1, cpu: 8, priority: 9),
    job(2, cpu: 8, priority: 9),
  ])
  expect ordered(sent) == [(0, 1)]
  expect bench.scheduler.queued().map(waiting => waiting.id) == [2, 0]
}

test "a job that fits nowhere doesn't hold up those behind it" {
  var bench = Bench(1)
  expect ordered(bench.send(0s, [job(0, cpu: 9, priority: 9), job(1, cpu: 1, priority: 1)]))
    == [(0, 1)]
}

test "an order is repeated until it's confirmed, and its space stays taken" {
  var bench = Bench(1)
  _lost = bench.send(0s, [job(0, cpu: 8, priority: 9)])
  expect bench.send(0.5s, [job(1, cpu: 1, priority: 1)]).is_empty()
  expect bench.scheduler.wakes_at() == 1s

  again = bench.send(1s)
  expect ordered(again) == [(0, 0)]
  _ = bench.hear(1s, 0, bench.report(1s, 0, again[0].1))
  expect bench.send(1s) == [(0, Dispatch { orders: [], version_seen: 1 })]
  expect bench.scheduler.wakes_at() is none
}

test "a report that crosses an order doesn't release that order's space" {
  var bench = Bench(1)
  report = bench.report(0s, 0, bench.send(0s, [job(0, cpu: 2, priority: 9)])[0].1)
  _lost = bench.send(0s, [job(1, cpu: 6, priority: 9)])
  _ = bench.hear(0s, 0, report)
  expect ordered(bench.send(0s, [job(2, cpu: 1, priority: 1)])) == [(0, 1)]
}

test "a victim gets a new home once it's known to have exited, and only once" {
  var bench = Bench(2)
  first = bench.send(0s, [job(0, cpu: 4, priority: 1, shutdown: 5s), job(1, cpu: 2, priority: 5)])
  _ = bench.hear(0s, 0, bench.report(0s, 0, first[0].1))

  // The second machine now has room for the victim, but not for the urgent job.
  second = bench.send(0s, [job(2, cpu: 4, priority: 9), job(3, cpu: 6, priority: 8)])
  expect ordered(second) == [(0, 3), (1, 2)]
  _ = bench.hear(0s, 1, bench.report(0s, 1, second[1].1))
  stopping = bench.report(0s, 0, second[0].1)
  expect bench.hear(0s, 0, stopping) == []
  expect ordered(bench.send(0s)) == []

  exited = bench.report(5s, 0)
  expect bench.hear(5s, 0, exited) == [:requeued(0, 0)]
  expect bench.hear(5s, 0, exited) == [] and bench.hear(5s, 0, stopping) == []
  expect ordered(bench.send(5s)) == [(1, 0)]
}

test "a blocked job gets what an eviction leaves over" {
  var bench = Bench(1)
  expect ordered(bench.send(0s, [job(0, cpu: 8, priority: 5), job(1, cpu: 2, priority: 1)]))
    == [(0, 0)]
  expect ordered(bench.send(0s, [job(2, cpu: 6, priority: 9)])) == [(0, 0), (0, 2), (0, 1)]
}

test "the view starts every hold that an order unblocks, as the machine will" {
  var bench = Bench(1)
  _ = bench.send(0s, [
    job(0, cpu: 2, priority: 1, shutdown: 1m),
    job(4, cpu: 2, priority: 1, shutdown: 1h),
  ])
  _ = bench.send(0s, [job(1, cpu: 6, priority: 5), job(2, cpu: 1, priority: 4)])
  expect bench.scheduler.views[0].tenants.all(tenant => tenant.is_held())

  // This takes the large hold, which the small one was waiting behind.
  _ = bench.send(0s, [job(3, cpu: 3, priority: 9)])
  expect bench.scheduler.views[0].tenants.map(tenant => (Int(tenant.job.id), tenant.is_held()))
    == [(2, false), (3, false)]
}

// Has the scheduler and these machines exchange messages until they've nothing more to say. The
// other machines' orders are lost. Returns how far each move got meanwhile.
fn Bench.talk(
  edit self,
  now: Duration,
  reachable: [MachineId],
  arrivals: [Job] = [],
) -> List<Progress> {
  var events = List<Event>(), ignored = List<machine.Event>()
  for arrival in arrivals { @scheduler.submit(arrival) }
  for id in reachable {
    if @machines[id].step(now, none, edit ignored) is some(report) {
      @scheduler.receive(id, report, now, edit events)
    }
  }

  loop {
    for (id, dispatch) in @scheduler.step(now, edit events) {
      if reachable.has(id) and @machines[id].step(now, dispatch, edit ignored) is some(report) {
        @scheduler.receive(id, report, now, edit events)
      }
    }

    if @scheduler.wakes_at() != now { break }
  }

  events.filter_map(event => if event is :moving(_, _, step) { step } else { none })
}

// Each machine's running jobs.
fn Bench.running(self) -> List<List<Int>> {
  @machines.map(
    node => node.room.tenants
      .filter(tenant => not tenant.is_held())
      .map(tenant => Int(tenant.job.id))
  )
}

// Job 2 is held on machine 1 until 1m, and machine 0 empties at 10s.
fn Bench.about_to_move() -> Bench {
  var bench = Bench(2)
  keeper = Job { ..job(0, cpu: 8, priority: 9), run_time: 10s }
  _ = bench.talk(0s, [0, 1], [keeper, job(1, cpu: 8, priority: 1, shutdown: 1m)])
  _ = bench.talk(0s, [0, 1], [job(2, cpu: 8, priority: 5)])
  bench
}

test "a job that starts before its old machine hears of the move stays there" {
  var bench = Bench.about_to_move()
  expect bench.talk(10s, [0]) == [:proposed, :begun]
  expect bench.talk(1m, [0, 1]) == [:stayed]
  expect bench.running() == [[1], [2]]
}

test "the new space is kept from a less important job, however long the move takes" {
  var bench = Bench.about_to_move()
  expect bench.talk(10s, [0]) == [:proposed, :begun]
  expect bench.talk(20s, [0], [job(3, cpu: 1, priority: 4)]) == []
  expect bench.running() == [[], []]
  expect bench.talk(30s, [0, 1]) == [:left, :completed]
  expect bench.running() == [[2], []]
}

test "a job whose new space is taken by a more important one is placed afresh" {
  var bench = Bench.about_to_move()
  expect bench.talk(10s, [0]) == [:proposed, :begun]

  // The first takes the space that's being given up, so that the second needs the reservation.
  _ = bench.talk(20s, [0], [job(3, cpu: 8, priority: 7), job(4, cpu: 8, priority: 6)])
  expect bench.talk(30s, [0, 1]) == [:left, :displaced]
  expect bench.running() == [[4], []]
  expect bench.scheduler.queued().map(waiting => waiting.id) == [2]
}

test "a job keeps its hold if the new space has gone before it's reserved" {
  var bench = Bench.about_to_move()
  _ = bench.hear(10s, 0, bench.report(10s, 0))
  expect bench.talk(10s, []) == [:proposed]
  _ = bench.talk(10s, [], [job(3, cpu: 8, priority: 7)])
  expect bench.talk(20s, [0, 1]) == [:abandoned]
  expect bench.running() == [[3], []]
  _ = bench.talk(1m, [0, 1])
  expect bench.running() == [[3], [2]]
}

// Two machines, of which the first is full, and has a victim of 2 cpu that takes an hour to exit.
fn Bench.beside_slow_machine() -> Bench {
  var bench = Bench(2)
  _ = bench.talk(
    0s,
    [0, 1],
    [job(0, cpu: 6, priority: 9, memory: 7), job(1, cpu: 2, priority: 0, shutdown: 1h)],
  )
  bench
}

test "a job keeps its hold if a less important one starts before the new machine hears of it" {
  var bench = Bench.beside_slow_machine()
  _ = bench.talk(
    0s,
    [0, 1],
    [
      Job { ..job(2, cpu: 2, priority: 9), run_time: 10s },
      job(3, cpu: 3, priority: 2),
      job(4, cpu: 1, priority: 1, shutdown: 20s),
      job(5, cpu: 2, priority: 1, shutdown: 1h),
    ],
  )
  _ = bench.talk(0s, [0, 1], [job(6, cpu: 2, priority: 5), job(7, cpu: 3, priority: 3)])
  _ = bench.hear(10s, 1, bench.report(10s, 1))
  expect bench.talk(10s, []) == [:proposed]

  // Job 7 takes the idle space, and the order to reserve it only gets through afterwards.
  _ = bench.report(20s, 1)
  answer = bench.report(20s, 1, bench.send(20s)[0].1)
  expect bench.running() == [[0], [3, 7]]

  // Room that a later order should free isn't known to be safe, so that takes a new reservation.
  has_later_order = each(false, true)
  if has_later_order { _ = bench.send(20s, [job(8, cpu: 1, priority: 4)]) }
  _ = bench.hear(20s, 1, answer)
  expected: List<Progress> = if has_later_order { [:abandoned, :proposed] } else { [:abandoned] }
  expect bench.talk(20s, [0]) == expected
  expect bench.machines[0].room.tenants.any(tenant => tenant.job.id == 6)
}

test "the space of a move that's called off goes to a job that was ahead in the queue" {
  var bench = Bench.beside_slow_machine()
  _ = bench.talk(
    0s,
    [0, 1],
    [
      Job { ..job(2, cpu: 2, priority: 9), run_time: 10s },
      Job { ..job(3, cpu: 2, priority: 9), run_time: 15s },
      job(4, cpu: 4, priority: 2, shutdown: 1h, memory: 6),
    ],
  )
  _ = bench.talk(0s, [0, 1], [job(5, cpu: 7, priority: 5), job(6, cpu: 2, priority: 5)])
  expect bench.talk(10s, [1]) == [:proposed, :begun]

  // This goes ahead of the reservation without taking it, and leaves too little idle memory.
  _ = bench.talk(15s, [1], [job(7, cpu: 1, priority: 7, memory: 2)])
  expect bench.scheduler.queued().map(waiting => waiting.id) == [5]
  expect bench.talk(20s, [0, 1]) == [:left, :displaced]
  expect bench.scheduler.queued().is_empty()
}

test "an order keeps a job's space only if it's in time by going ahead of an equal that isn't" {
  (priority, due, expected) = each<(Int, Duration, Standing?)>(
    (5, 30s, :kept),
    (5, 59m, :kept),
    (5, 29s, none),
    (5, 1h, :in_turn),
    (6, 30s, :in_turn),
  )
  promise = expected.map(standing => Promise { due: :by(due), standing })
  var bench = Bench(1)
  _ = bench.talk(
    0s,
    [0],
    [job(0, cpu: 6, priority: 1, shutdown: 1h), job(1, cpu: 2, priority: 2, shutdown: 30s)],
  )
  _ = bench.talk(0s, [0], [job(2, cpu: 6, priority)])
  bench.scheduler.submit(job(3, cpu: 2, priority: 5), due)
  expect bench.send(0s)[0].1.orders.map(order => order.promise) == [promise]
  expect bench.scheduler.views[0].tenants.last() is some(tenant) and tenant.promise == promise
}

// At 10s, job 5 is told to move from machine 0 to machine 1, where job 4 waits for an hour. Once
// job 3 has finished there, at 20s, evicting job 1 would let job 4 start in the reserved space.
fn Bench.moving_behind_a_hold() -> Bench {
  var bench = Bench(2)
  _ = bench.talk(0s, [0, 1], [job(6, cpu: 6, priority: 9, memory: 8)])
  _ = bench.talk(
    0s,
    [0, 1],
    [
      job(0, cpu: 4, priority: 1, shutdown: 1h),
      job(1, cpu: 2, priority: 2),
      Job { ..job(2, cpu: 1, priority: 9), run_time: 10s },
      Job { ..job(3, cpu: 1, priority: 9), run_time: 20s },
      job(7, cpu: 2, priority: 0, shutdown: 1m, memory: 0),
    ],
  )
  _ = bench.talk(0s, [0, 1], [job(4, cpu: 4, priority: 7), job(5, cpu: 1, priority: 5, memory: 0)])
  expect bench.talk(10s, [1]) == [:proposed, :begun]
  bench
}

test "an eviction waits for a move that it could undo, even by a finish that isn't heard of yet" {
  var bench = Bench.moving_behind_a_hold()
  priority = each(3, 5)
  _ = bench.report(20s, 1)
  _ = bench.send(20s, [job(8, cpu: 2, priority), job(9, cpu: 0, priority: 1)])
  expect bench.scheduler.pause == Pause { job: 8, machine: 1, mover: 5 }
  expect bench.scheduler.queued().map(waiting => waiting.id) == [8, 9]

  expect bench.talk(30s, [0, 1]).has(:completed)
  expect bench.running()[1].has(5) and bench.scheduler.pause is none
}

test "a more important job's eviction doesn't wait for a move" {
  var bench = Bench.moving_behind_a_hold()
  expect ordered(bench.send(15s, [job(8, cpu: 2, priority: 6)])).has((1, 8))
}
