import random
import ./jobs { JobId }
import ./model { Model }
import ./samples { busy_room, full_room, job, room_running }

const urgent = job(9, cpu: 4, priority: 5)

// The due time that's used for the urgent job, with its machine and its victims.
fn pick_by(rooms: [Room], now: Duration, due: Duration) -> (Duration?, MachineId, List<JobId>) {
  decision = decide_by(rooms, urgent, now, due) else panic("the job should fit")
  plan = decision.plan
  (decision.aim, plan.machine, plan.victims.map(victim => victim.job.id))
}

test "exactly the due time is in time, and one that has passed counts from now" {
  rooms: List<Room> = [full_room(priority: 1, shutdown: 9s), full_room(priority: 2, shutdown: 0s)]
  expect pick_by(rooms, 1s, due: 10s) == (10s, 0, [0])
  expect pick_by(rooms, 1s, due: 9999ms) == (9999ms, 1, [0])
  expect pick_by(rooms, 1s, due: 0s) == (1s, 1, [0])
}

test "a plan is only said to be passed over if the limit changed it" {
  rooms: List<Room> = [full_room(priority: 1, shutdown: 9s), full_room(priority: 2)]
  expect decide_by(rooms, urgent, 0s, due: 9s) is some(same) and same.passed_over is none
  expect decide_by(rooms, urgent, 0s, due: 8s)?.passed_over == decide(rooms, urgent, 0s)?.plan
}

test "a machine can meet one due time, miss a later one, and meet a later one again" {
  var room = room_running([
    job(0, cpu: 3, priority: 0, shutdown: 1h, memory: 6),
    job(1, cpu: 4, priority: 2, shutdown: 1s),
    job(2, cpu: 1, priority: 1, shutdown: 5s),
  ])
  expect room.admit(job(3, cpu: 0, priority: 3), [0], 0s) is not none
  expect pick_by([room], 0s, due: 0s) == (1s, 0, [1])
  expect pick_by([room], 0s, due: 5s) == (1h, 0, [2])
}

test "no earlier due time could have been met, on machines with many shutdowns" (seed: Int) {
  var rng = random.new(seed)
  for _ in 0..20 {
    rooms = List.filled_by(1 + rng.below(2), _ => busy_room(edit rng))
    wanted = job(99, rng.below(9), rng.below(9), memory: rng.below(9))
    now = rng.below(3) * 1s
    due = rng.below(6) * 1s
    models = rooms.map(room => Model.reported(room))
    decision = decide_by(rooms, wanted, now, due)
    expect decision?.aim == model.aim(models, wanted, now, due)
    if decision is some(made) {
      best = model.offers(models, wanted, now, made.aim)[0]
      expect (made.plan.machine, made.plan.wait) == (best.host, best.wait)
      expect made.plan.victims.map(victim => victim.job.id).sorted() == best.victims
    }
  }
}

test "a limit only changes a placement that's late, and for one that starts sooner" (seed: Int) {
  var rng = random.new(seed)
  for _ in 0..200 {
    rooms = List.filled_by(1 + rng.below(3), _ => busy_room(edit rng))
    wanted = job(99, rng.below(9), rng.below(9), memory: rng.below(9))
    now = rng.below(3) * 1s
    due = rng.below(6) * 1s
    usual = decide(rooms, wanted, now)?.plan else continue
    limited = decide_by(rooms, wanted, now, due)?.plan else panic("the job fits")
    expect limited == usual or (now + usual.wait > due and limited.wait < usual.wait)
  }
}
