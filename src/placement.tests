import ./samples { full_room, job, room_running }

const urgent = job(9, cpu: 4, priority: 5)

// The chosen machine, and why it beat the next best.
fn pick(rooms: [Room]) -> (MachineId, Merit?) {
  decision = decide(rooms, urgent, 0s) else panic("the job should fit")
  (
    decision.plan.machine,
    if decision.runner_up is some(other) { decision.plan.merit_over(other) } else { none },
  )
}

// A machine whose space is all unallotted or held for one small job, but still in use for an hour.
fn draining() -> Room {
  var room = full_room(priority: 1, shutdown: 1h)
  expect room.admit(job(1, cpu: 1, priority: 9), [0], 0s) is not none
  room
}

test "free space beats any eviction, and the tightest fit wins" {
  expect pick([
    full_room(priority: 0),
    room_running([]),
    room_running([job(1, cpu: 4, priority: 1)]),
  ]) == (2, none)
}

test "space that's free now beats space that's being freed, which beats an eviction" {
  expect pick([draining(), room_running([])]) == (1, none)
  expect pick([full_room(priority: 0), draining()]) == (1, none)
  expect decide([draining()], urgent, 10m)?.plan.wait == 50m
}

test "evictions are compared by priority, then by number, then by time, then by fit" {
  two_small = room_running([
    job(0, cpu: 3, priority: 1),
    job(1, cpu: 3, priority: 1),
    job(2, cpu: 2, priority: 9),
  ])
  exact = room_running([job(0, cpu: 4, priority: 1), job(1, cpu: 4, priority: 9)])
  expect pick([full_room(priority: 2), two_small]) == (1, :lower_priority)
  expect pick([two_small, full_room(priority: 1, shutdown: 1h)]) == (1, :fewer_shutdowns)
  expect pick([full_room(priority: 1, shutdown: 9s), full_room(priority: 1, shutdown: 1s)])
    == (1, :shorter_wait)
  expect pick([full_room(priority: 1), exact]) == (1, :tighter_fit)
  expect pick([full_room(priority: 1), full_room(priority: 1)]) == (0, none)
}

test "a slow shutdown whose space the job doesn't need isn't counted as a wait" {
  var busy = room_running([
    job(0, cpu: 4, priority: 1, shutdown: 1h),
    job(1, cpu: 4, priority: 2, shutdown: 5s),
  ])
  expect busy.admit(job(2, cpu: 4, priority: 3), [0], 0s) is not none
  expect decide([busy], urgent, 0s)?.plan.wait == 5s
  expect pick([full_room(priority: 2, shutdown: 10m), busy]) == (1, :shorter_wait)
}
