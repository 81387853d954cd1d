import random
import ./jobs { Job }
import ./samples { busy_room, job, space }

const batch = Order { number: 0, job: job(0, cpu: 6, priority: 1, shutdown: 5s), victims: [] }
const urgent = Order { number: 1, job: job(1, cpu: 4, priority: 9), victims: [0] }

fn new_machine() -> Machine { Machine.new(space(8, 8), retry_after: 1s) }

fn Machine.obey(edit self, now: Duration, orders: [Order], version_seen: Size = 0) -> List<Event> {
  var events = List<Event>()
  _ = @step(now, Dispatch { orders: copy orders, version_seen }, edit events)
  events
}

fn Machine.wake(edit self, now: Duration) -> Report? {
  var events = List<Event>()
  @step(now, none, edit events)
}

test "a victim shuts down, and then the urgent job starts" {
  var machine = new_machine()
  expect machine.obey(0s, [batch]) == [:admitted(0), :started(0, [])]
  eviction = Eviction { victim: 0, urgent: 1, was_held: false, shortfall: space(2, 0) }
  expect machine.obey(1s, [urgent]) == [:evicted(eviction), :admitted(1), :holding(1)]
  expect machine.obey(5s, []) == []
  expect machine.obey(6s, []) == [:exited(0), :started(1, [])]
}

test "an order is carried out once, and never ahead of its turn" {
  var machine = new_machine()
  expect machine.obey(0s, [urgent]) == []
  expect machine.obey(0s, [batch]).size == 2
  expect machine.obey(0s, [batch]) == []
}

test "a job whose order comes together with its eviction never starts" {
  var machine = new_machine()
  eviction = Eviction { victim: 0, urgent: 1, was_held: true, shortfall: space(2, 0) }
  expect machine.obey(0s, [batch, urgent])
    == [:admitted(0), :evicted(eviction), :admitted(1), :started(1, [])]
  expect machine.wake(1s)?.departures == [Departure { job: 0, outcome: :lost_hold, version: 1 }]
}

test "a job that ends just as the order comes saves the victim" {
  var machine = new_machine()
  brief = Order { number: 1, job: Job { ..job(2, cpu: 2, priority: 9), run_time: 3s }, victims: [] }
  _ = machine.obey(0s, [batch, brief])
  late = Order { number: 2, job: job(1, cpu: 2, priority: 9), victims: [0] }
  expect machine.obey(3s, [late]) == [:finished(2), :spared(0, 1), :admitted(1), :started(1, [])]
}

test "an order to evict an equal is refused" {
  var machine = new_machine()
  _ = machine.obey(0s, [batch])
  expect machine.obey(0s, [Order { ..urgent, job: job(1, cpu: 4, priority: 1) }]) == [:refused(1)]
  expect machine.wake(1s)?.departures == [Departure { job: 1, outcome: :refused, version: 2 }]
}

test "a departure is reported once the victim has exited, until it's acknowledged" {
  var machine = new_machine()
  _ = machine.obey(0s, [batch])
  _ = machine.obey(0s, [urgent])
  expect machine.wake(4s)?.departures == []

  gone: List<Departure> = [Departure { job: 0, outcome: :evicted, version: 3 }]
  expect machine.wake(5s)?.departures == gone
  expect machine.wake(5.5s) is none
  _ = machine.obey(5.5s, [], version_seen: 2)
  expect machine.wakes_at() == 6s
  expect machine.wake(6s)?.departures == gone

  _ = machine.obey(6s, [], version_seen: 3)
  expect machine.wakes_at() is none
}

// An order that's part of the urgent job's move.
fn move_order(number: Size, action: Action) -> Order {
  Order { number, job: urgent.job, victims: [], action }
}

test "a hold is handed back, and its victim goes on shutting down" {
  var machine = new_machine()
  _ = machine.obey(0s, [batch])
  _ = machine.obey(1s, [urgent])
  expect machine.obey(2s, [move_order(2, :withdraw)]) == [:move_step(1, :withdraw, true)]
  expect machine.departures == [Departure { job: 1, outcome: :lost_hold, version: 3 }]
  expect machine.room.unallotted == space(8, 8)
  expect machine.obey(6s, []) == [:exited(0)]
}

test "a job that has started isn't handed back" {
  var machine = new_machine()
  _ = machine.obey(0s, [move_order(0, :place)])
  expect machine.obey(1s, [move_order(1, :withdraw)]) == [:move_step(1, :withdraw, false)]
  expect machine.departures == [] and machine.room.idle == space(4, 7)
}

test "reserved space is kept from a less important job, until the move ends" {
  var machine = new_machine()
  expect machine.obey(0s, [move_order(0, :reserve)]) == [:move_step(1, :reserve, true)]
  expect machine.obey(0s, [Order { ..batch, number: 1, victims: [1] }]) == [:refused(0)]
  small = Order { number: 2, job: job(2, cpu: 1, priority: 9), victims: [] }
  expect machine.obey(0s, [small]) == [:admitted(2), :started(2, [1])]
  expect machine.obey(1h, [move_order(3, :move_in)]) == [:admitted(1), :started(1, [])]
}

test "idle space that's reserved isn't spare, until the move is called off" {
  var machine = new_machine()
  _ = machine.obey(0s, [batch])
  _ = machine.obey(0s, [urgent])
  mover = job(2, cpu: 2, priority: 5)
  _ = machine.obey(0s, [Order { number: 2, job: mover, victims: [], action: :reserve }])
  small = Order { number: 3, job: job(3, cpu: 1, priority: each(4, 5)), victims: [] }
  expect machine.obey(0s, [small]) == [:admitted(3), :holding(3)]

  var called_off = copy machine
  expect machine.obey(1s, [Order { number: 4, job: mover, victims: [], action: :move_in }])
    == [:admitted(2), :started(2, [1])]
  expect called_off.obey(1s, [Order { number: 4, job: mover, victims: [], action: :release }])
    == [:move_step(2, :release, true), :started(3, [1])]
}

test "a move evicts nobody, even if its order names a victim" {
  var machine = new_machine()
  _ = machine.obey(0s, [batch])
  expect machine.obey(0s, [Order { ..urgent, action: :reserve }])
    == [:move_step(1, :reserve, false)]
  expect machine.obey(0s, [Order { ..urgent, number: 2, action: :move_in }]) == [:refused(1)]
}

test "a reservation that's taken by a more important job hands nothing back" {
  var machine = new_machine()
  _ = machine.obey(0s, [move_order(0, :reserve)])
  top = Order { number: 1, job: job(2, cpu: 8, priority: 10), victims: [1] }
  eviction = Eviction { victim: 1, urgent: 2, was_held: true, shortfall: space(4, 0) }
  expect machine.obey(0s, [top]) == [:evicted(eviction), :admitted(2), :started(2, [])]
  expect machine.departures == []
}

// The jobs that start if these orders all come together.
fn Machine.starts_with(self, now: Duration, orders: [Order]) -> List<JobId> {
  var machine = copy self
  machine.obey(now, orders).filter_map(event => if event is :started(id, _) { id } else { none })
}

test "no orders cost a job its start, unless one is for a more important job" (seed: Int) {
  var rng = random.new(seed)
  for _ in 0..100 {
    machine = Machine { room: busy_room(edit rng), retry_after: 1s }
    now = rng.below(3) * 1s
    var known = machine.room.tenants.map(tenant => tenant.job), orders = List<Order>()
    for number in 0..4 {
      action = if rng.below(2) == 0 { Action.place } else { Action.all[rng.below(Action.all.size)] }
      if action is :place | :reserve {
        known.push(job(100 + number, rng.below(4), rng.below(8), rng.below(3) * 1s, rng.below(4)))
      }

      subject = if action is :place | :reserve { known.last() } else { rng.choice(known) }
      orders.push(Order {
        number,
        job: subject else panic("a busy room has tenants"),
        victims: known.map(other => other.id),
        action,
      })
    }

    started = machine.starts_with(now, orders)
    for cut in 0..orders.size {
      early = machine.starts_with(now, orders[..cut])
      for starter in known.filter(other => early.has(other.id)) {
        expect started.has(starter.id)
          or orders[cut..].any(order => order.job.priority > starter.priority)
      }
    }
  }
}

test "a job starts ahead of an order that would put it off, but not of a more important one" {
  var machine = new_machine()
  slow = job(0, cpu: 4, priority: 1, shutdown: 1h)
  quick = job(1, cpu: 2, priority: 2, shutdown: 30s)
  _ = machine.obey(0s, [Order { ..batch, job: slow }, Order { ..batch, number: 1, job: quick }])
  _ = machine.obey(0s, [Order { number: 2, job: job(2, cpu: 4, priority: 9), victims: [0] }])

  pay = Order { number: 3, job: job(3, cpu: 2, priority: 5), victims: [] }
  priority = each(4, 5, 6)
  mail = Order { number: 4, job: job(4, cpu: 2, priority), victims: [1] }
  expect machine.starts_with(0s, [pay, mail]) == if priority <= 5 { [3] } else { [] }
}

test "a job that can start isn't moved, even if the order to move it comes with it" {
  var machine = new_machine()
  expect machine.obey(0s, [move_order(0, :place), move_order(1, :withdraw)])
    == [:admitted(1), :started(1, []), :move_step(1, :withdraw, false)]
}
