import random
import ./model { Model }
import ./samples { busy_room, job, room_running, space }

const urgent = job(9, cpu: 4, priority: 5)

// The chosen machine, and why it beat the next best.
fn pick(rooms: [Room]) -> (MachineId, Merit?) {
  decision = decide(rooms, urgent, 0s) else panic("the job should fit")
  (
    decision.plan.machine,
    if decision.runner_up is some(other) { decision.plan.merit_over(other) } else { none },
  )
}

fn full(priority: Int, shutdown: Duration = 0s) -> Room {
  room_running([job(0, cpu: 8, priority, shutdown)])
}

// A machine whose space is all unallotted or held for one small job, but still in use for an hour.
fn draining() -> Room {
  var room = full(priority: 1, shutdown: 1h)
  expect room.admit(job(1, cpu: 1, priority: 9), [0], 0s) is not none
  room
}

test "free space beats any eviction, and the tightest fit wins" {
  expect pick([full(priority: 0), room_running([]), room_running([job(1, cpu: 4, priority: 1)])])
    == (2, none)
}

test "space that's free now beats space that's being freed, which beats an eviction" {
  expect pick([draining(), room_running([])]) == (1, none)
  expect pick([full(priority: 0), draining()]) == (1, none)
  expect decide([draining()], urgent, 10m)?.plan.wait == 50m
}

test "evictions are compared by priority, then by number, then by time, then by fit" {
  two_small = room_running([
    job(0, cpu: 3, priority: 1),
    job(1, cpu: 3, priority: 1),
    job(2, cpu: 2, priority: 9),
  ])
  exact = room_running([job(0, cpu: 4, priority: 1), job(1, cpu: 4, priority: 9)])
  expect pick([full(priority: 2), two_small]) == (1, :lower_priority)
  expect pick([two_small, full(priority: 1, shutdown: 1h)]) == (1, :fewer_shutdowns)
  expect pick([full(priority: 1, shutdown: 9s), full(priority: 1, shutdown: 1s)])
    == (1, :shorter_wait)
  expect pick([full(priority: 1), exact]) == (1, :tighter_fit)
  expect pick([full(priority: 1), full(priority: 1)]) == (0, none)
}

test "a slow shutdown whose space the job doesn't need isn't counted as a wait" {
  var busy = room_running([
    job(0, cpu: 4, priority: 1, shutdown: 1h),
    job(1, cpu: 4, priority: 2, shutdown: 5s),
  ])
  expect busy.admit(job(2, cpu: 4, priority: 3), [0], 0s) is not none
  expect decide([busy], urgent, 0s)?.plan.wait == 5s
  expect pick([full(priority: 2, shutdown: 10m), busy]) == (1, :shorter_wait)
}

test "a job that fits nowhere is told which machine came closest" {
  nearly = room_running([job(1, cpu: 5, priority: 5), job(2, cpu: 3, priority: 1)])
  rooms: List<Room> = [full(priority: 7), Room.new(space(3, 8)), nearly]
  expect decide(rooms, urgent, 0s) is none
  expect obstacle(rooms, urgent)
    == :outranked(NearMiss { machine: 2, shortfall: space(1, 0), blockers: [1] })
  expect obstacle(rooms, job(9, cpu: 9, priority: 5)) == :too_large
  expect obstacle([], urgent) == :too_large
}

// The due time that's used for the urgent job, with its machine and its victims.
fn pick_by(rooms: [Room], now: Duration, due: Duration) -> (Duration?, MachineId, List<JobId>) {
  decision = decide_by(rooms, urgent, now, due) else panic("the job should fit")
  plan = decision.plan
  (decision.limit?.aim, plan.machine, plan.victims.map(victim => victim.job.id))
}

test "exactly the due time is in time, and one that has passed counts from now" {
  rooms: List<Room> = [full(priority: 1, shutdown: 9s), full(priority: 2, shutdown: 0s)]
  expect pick_by(rooms, 1s, due: 10s) == (10s, 0, [0])
  expect pick_by(rooms, 1s, due: 9999ms) == (9999ms, 1, [0])
  expect pick_by(rooms, 1s, due: 0s) == (1s, 1, [0])
}

test "a machine can meet one due time, miss a later one, and meet a later one again" {
  var room = room_running([
    job(0, cpu: 3, priority: 0, shutdown: 1h, memory: 6),
    job(1, cpu: 4, priority: 2, shutdown: 1s),
    job(2, cpu: 1, priority: 1, shutdown: 5s),
  ])
  expect room.admit(job(3, cpu: 0, priority: 3), [0], 0s) is not none
  expect pick_by([room], 0s, due: 0s) == (1s, 0, [1])
  expect pick_by([room], 0s, due: 5s) == (1h, 0, [2])
}

test "no earlier due time could have been met, on machines with many shutdowns" (seed: Int) {
  var rng = random.new(seed)
  for _ in 0..20 {
    rooms = List.filled_by(1 + rng.below(2), _ => busy_room(edit rng))
    wanted = job(99, rng.below(9), rng.below(9), memory: rng.below(9))
    now = rng.below(3) * 1s
    due = rng.below(6) * 1s
    models = rooms.map(room => Model.reported(room))
    decision = decide_by(rooms, wanted, now, due)
    expect decision?.limit?.aim == model.aim(models, wanted, now, due)
    if decision is some(made) {
      best = model.offers(models, wanted, now, made.limit?.aim)[0]
      expect (made.plan.machine, made.plan.wait) == (best.host, best.wait)
      expect made.plan.victims.map(victim => victim.job.id).sorted() == best.victims
    }
  }
}

test "a limit only changes a placement that's late, and for one that starts sooner" (seed: Int) {
  var rng = random.new(seed)
  for _ in 0..200 {
    rooms = List.filled_by(1 + rng.below(3), _ => busy_room(edit rng))
    wanted = job(99, rng.below(9), rng.below(9), memory: rng.below(9))
    now = rng.below(3) * 1s
    due = rng.below(6) * 1s
    usual = decide(rooms, wanted, now)?.plan else continue
    limited = decide_by(rooms, wanted, now, due)?.plan else panic("the job fits")
    expect limited == usual or (now + usual.wait > due and limited.wait < usual.wait)
  }
}
