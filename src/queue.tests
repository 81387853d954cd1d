import ./samples { job, room_running }

fn queue_of(queued: [Job]) -> Queue {
  var queue = Queue.new()
  for seniority, waiter in queued { queue.add(Waiting { job: waiter, seniority }) }
  queue
}

// Runs a round to its end, blocking each job that it tries, and returns their ids.
fn Queue.tried(edit self, views: [Room]) -> List<Int> {
  var ids = List<Int>()
  @rewind()
  while @next_to_try(views) is some(at) {
    ids.push(@waiting[at].job.id)
    @block(at)
  }

  @end_round()
  ids
}

test "a job is tried once, and then only if it would fit on a machine that has freed space" {
  views: List<Room> = [room_running([]), room_running([job(9, cpu: 4, priority: 5)])]
  var queue = queue_of([
    job(0, cpu: 5, priority: 5),
    job(1, cpu: 4, priority: 1),
    job(2, cpu: 5, priority: 6),
  ])
  expect queue.tried(views) == [2, 0, 1]
  expect queue.tried(views) == []

  queue.note_freed(1)
  expect queue.tried(views) == [2, 1]
  expect queue.tried(views) == []
}

test "a round that stops early leaves the next to try the jobs that it didn't reach" {
  views: List<Room> = [room_running([])]
  var queue = queue_of([job(0, cpu: 1, priority: 1)])
  expect queue.tried(views) == [0]

  queue.add(Waiting { job: job(1, cpu: 9, priority: 2), seniority: 1 })
  queue.note_freed(0)
  queue.rewind()
  expect queue.next_to_try(views) == 0
  expect queue.tried(views) == [1, 0]
}
