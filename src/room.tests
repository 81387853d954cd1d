import ./samples { job, room_running }

fn Room.evicts(edit self, urgent: Job, named: [JobId]) -> List<Int>? {
  (try @admit(urgent, named, 0s)).victims.map(victim => Int(victim.job.id))
}

test "an urgent job starts only when its victim has exited" {
  var room = room_running([job(0, cpu: 8, priority: 1, shutdown: 5s)])
  expect room.evicts(job(1, cpu: 4, priority: 9), [0]) == [0]
  expect room.next_departure() == 5s
  expect room.exit_next(4s) is none and room.start_next(4s) is none
  expect room.exit_next(5s)?.id == 0
  expect room.start_next(5s)?.id == 1
}

test "space freed by the first victim stays held until the last has gone" {
  var room = room_running([
    job(0, cpu: 4, priority: 1, shutdown: 1s),
    job(1, cpu: 4, priority: 1, shutdown: 9s),
  ])
  expect room.evicts(job(2, cpu: 6, priority: 9), [0, 1]) == [1, 0]
  expect room.exit_next(1s)?.id == 0
  expect room.idle.cpu == 4

  // The first would need some of the held space. The second fits in what's spare.
  expect room.evicts(job(3, cpu: 3, priority: 5), [2]) is none
  expect room.evicts(job(4, cpu: 2, priority: 5), []) == []
  expect room.start_next(1s)?.id == 4
  expect room.start_next(1s) is none

  expect room.exit_next(9s)?.id == 1
  expect room.start_next(9s)?.id == 2
}

test "a more important job can take a hold, which has nothing to shut down" {
  var room = room_running([job(0, cpu: 8, priority: 1, shutdown: 5s)])
  expect room.evicts(job(1, cpu: 8, priority: 5, shutdown: 1h), [0]) == [0]
  expect room.evicts(job(2, cpu: 8, priority: 9), [1]) == [1]
  expect room.leavers.map(leaver => leaver.job.id) == [0]
}

test "a named victim is spared if another job has finished meanwhile" {
  var room =
    room_running([Job { ..job(0, cpu: 4, priority: 9), run_time: 3s }, job(1, cpu: 4, priority: 1)])
  expect room.finish_next(2s) is none
  expect room.finish_next(3s)?.id == 0
  expect room.evicts(job(2, cpu: 4, priority: 5), [1]) == []
}

test "a job that wasn't named is never evicted" {
  var room = room_running([job(0, cpu: 8, priority: 1)])
  expect room.evicts(job(1, cpu: 1, priority: 5), []) is none
}

test "holds of equal priority start in the order that they were made" {
  var room = room_running([])
  for id in [2, 0, 1] { expect room.evicts(job(id, cpu: 1, priority: 1), []) == [] }
  for id in [2, 0, 1] { expect room.start_next(0s)?.id == id }
}
