import ./placement { decide }
import ./samples { full_room, job, room_running, space }

const urgent = job(9, cpu: 4, priority: 5)

test "a job that fits nowhere is told which machine came closest" {
  nearly = room_running([job(1, cpu: 5, priority: 5), job(2, cpu: 3, priority: 1)])
  rooms: List<Room> = [full_room(priority: 7), Room.new(space(3, 8)), nearly]
  expect decide(rooms, urgent, 0s) is none
  expect obstacle(rooms, urgent)
    == :outranked(NearMiss { machine: 2, shortfall: space(1, 0), blockers: [1] })
  expect obstacle(rooms, job(9, cpu: 9, priority: 5)) == :too_large
  expect obstacle([], urgent) == :too_large
}
