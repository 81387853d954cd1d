import random
import ./model { Model }
import ./samples { busy_room, job, room_running, space }

const urgent = job(9, cpu: 4, priority: 5)

// A machine on which the urgent job is held until `exits_at`.
fn holding(exits_at: Duration) -> Room {
  var room = room_running([job(0, cpu: 8, priority: 1, shutdown: exits_at)])
  expect room.admit(urgent, [0], 0s) is not none
  room
}

fn holds_in(views: [Room], now: Duration) -> Holds {
  var holds = Holds.new()
  for machine in 0..views.size { holds.update(views, machine, now) }
  holds
}

test "the tightest opening wins, and then the first" {
  half = room_running([job(1, cpu: 4, priority: 9)])
  weak = room_running([job(2, cpu: 5, priority: 0)])
  views: List<Room> = [holding(1h), weak, room_running([]), half, half]
  expect holds_in(views, 0s).route(9, views) == Route { from: 0, to: 3 }
}

test "a shutdown whose time is up opens its machine, and ends the wait of a hold there" {
  var other = room_running([job(1, cpu: 8, priority: 1, shutdown: 5s)])
  expect other.admit(job(2, cpu: 1, priority: 9), [1], 0s) is not none
  views: List<Room> = [holding(1h), other]
  var holds = holds_in(views, 0s)
  holds.catch_up(views, 4s)
  expect holds.movable() == []
  holds.catch_up(views, 5s)
  expect holds.movable() == [9]
  holds.catch_up(views, 1h)
  expect holds.movable() == []
}

test "a reservation is ready until a more important job goes ahead of it" {
  var room = room_running([job(0, cpu: 4, priority: 1, shutdown: 1h, memory: 8)])
  expect room.admit(job(1, cpu: 0, priority: 2), [0], 0s) is not none
  expect not is_ready_for(8, room, 0s)
  expect room.reserve(job(8, cpu: 4, priority: 5, memory: 0)) and is_ready_for(8, room, 0s)
  expect room.admit(job(7, cpu: 1, priority: 6, memory: 0), [], 0s) is not none
  expect not is_ready_for(8, room, 0s) and is_ready_for(8, room, 1h)
}

test "after any changes, each hold's openings are those that the model finds" (seed: Int) {
  var rng = random.new(seed), holds = Holds.new(), now = 0s
  var views = List.filled(4, Room.new(space(12, 12)))
  for round in 0..20 {
    changed = rng.below(views.size)
    views[changed] = busy_room(edit rng, first_id: round * 100)
    holds.update(views, changed, now)
    now += rng.below(2) * 500ms
    holds.catch_up(views, now)

    models = views.map(view => Model.reported(view))
    openings = model.openings(models, now)
    expect holds.movable().sorted() == openings.map(opening => opening.job.id).sorted()
    for opening in openings {
      expect holds.route(opening.job.id, views) == Route { from: opening.from, to: opening.to }
    }
  }
}

test "a reservation that went ahead of a hold only loses its space to a more important one" {
  brief = Job { ..job(1, cpu: 2, priority: 9), run_time: 5s }
  var room = room_running([job(0, cpu: 4, priority: 1, shutdown: 1h), brief])
  priority = each(5, 6)
  expect room.admit(job(2, cpu: 4, priority), [0], 0s) is not none
  expect room.reserve(job(8, cpu: 2, priority: 5)) and is_ready_for(8, room, 0s)
  expect room.finish_next(5s) == brief
  expect room.start_next(5s)?.id == if priority > 5 { 2 } else { none }
  expect is_ready_for(8, room, 5s) == (priority == 5)
  expect room.move_in(8, 6s)
  expect room.start_next(6s)?.id == if priority > 5 { none } else { 8 }
}
