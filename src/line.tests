import random
import ./jobs { Job }
import ./model { Model }
import ./samples { busy_room, job, space }

// Each hold's start. The holds are admitted in this order, and an exit is its cpu and its time.
fn starts(idle_cpu: Size, exits: [(Size, Duration)], holds: [Job]) -> List<Duration> {
  leavers = exits.map(((cpu, exits_at)) => Leaver { job: job(99, cpu, priority: 0), exits_at })
  tenants = List.filled_by(holds.size, turn => Tenant { job: holds[turn], turn, started: none })
  forecast(space(idle_cpu, 99), leavers, tenants, 0s)
    .sorted_by(slot => slot.hold.turn)
    .map(slot => slot.starts_at)
}

const big = job(0, cpu: 7, priority: 9)

test "a job goes ahead in the idle space that the hold in front won't need" {
  expect starts(4, [(6, 1h), (9, 2h)], [big, job(1, cpu: 3, priority: 1)]) == [1h, 0s]
  expect starts(4, [(6, 1h), (9, 2h)], [big, job(1, cpu: 4, priority: each(1, 9))]) == [1h, 2h]
}

test "a job doesn't take the space in which another will go ahead" {
  holds = [big, job(1, cpu: 3, priority: 5), job(2, cpu: 1, priority: 1)]
  expect starts(1, [(2, 1m), (20, 1h)], holds) == [1h, 1m, 1h]
  expect starts(1, [(3, 1m), (20, 1h)], holds) == [1h, 1m, 0s]
}

test "victims that exit together count together, and one whose time is up is gone" {
  expect starts(2, [(5, 1h), (2, 1h)], [big, job(1, cpu: 2, priority: 1)]) == [1h, 0s]
  expect starts(0, [(3, -1s), (4, 0s)], [big]) == [0s]
}

test "the forecast is the model's timetable" (seed: Int) {
  var rng = random.new(seed)
  for _ in 0..20 {
    room = busy_room(edit rng)
    now = rng.below(3) * 1s
    expect room.forecast(now).map(slot => (slot.hold.job, slot.starts_at))
      == Model.reported(room).timetable(now)
  }
}

test "a job behind the whole line starts at once exactly if it fits in what's spare" (seed: Int) {
  var rng = random.new(seed)
  for _ in 0..20 {
    var room = busy_room(edit rng)
    spare = room.forecast(0s).last()?.spare else continue
    small = job(99, cpu: rng.below(3), priority: -1, memory: rng.below(3))
    if room.admit(small, [], 0s) is none { continue }
    expect (room.forecast(0s).last()?.starts_at == 0s) == spare.covers(small.needs)
  }
}
