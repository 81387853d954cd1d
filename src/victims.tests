import ./samples { job, space }

fn running(residents: [Job]) -> List<Tenant> {
  List.filled_by(residents.size, at => Tenant { job: residents[at], turn: at, started: 0s })
}

// The victims' ids, on a machine with 8 processors and 8 of memory.
fn victims_for(urgent: Job, tenants: [Tenant]) -> List<Int>? {
  choice = try choose(space(8, 8), tenants, urgent, _ => true)
  choice.victims.map(victim => Int(victim.job.id)).sorted()
}

test "nobody is evicted for a job that fits" {
  expect victims_for(job(9, cpu: 4, priority: 5), running([job(0, cpu: 4, priority: 1)])) == []
}

test "a job of equal priority is never a victim" {
  expect victims_for(job(9, cpu: 4, priority: 5), running([job(0, cpu: 5, priority: 5)])) is none
}

test "a small job is spared when the large one has to go anyway" {
  tenants = running([job(0, cpu: 2, priority: 1), job(1, cpu: 6, priority: 2)])
  expect victims_for(job(9, cpu: 5, priority: 5), tenants) == [1]
}

test "two unimportant jobs go before one that's more important" {
  tenants =
    running([job(0, cpu: 2, priority: 1), job(1, cpu: 4, priority: 2), job(2, cpu: 2, priority: 1)])
  expect victims_for(job(9, cpu: 4, priority: 5), tenants) == [0, 2]
}

test "memory alone can force an eviction" {
  tenants = running([job(0, cpu: 1, priority: 1), job(1, cpu: 1, priority: 2, memory: 6)])
  expect victims_for(job(9, cpu: 1, priority: 5, memory: 4), tenants) == [1]
}

test "among equals, a hold goes first, and then the quickest to shut down" {
  var tenants =
    running([job(0, cpu: 4, priority: 1, shutdown: 1s), job(1, cpu: 4, priority: 1, shutdown: 9s)])
  expect victims_for(job(9, cpu: 4, priority: 5), tenants) == [0]
  tenants[1].started = none
  expect victims_for(job(9, cpu: 4, priority: 5), tenants) == [1]
}

test "the extreme priorities and sizes are ordinary ones" {
  most = Int.max_value()
  tenants = running([job(0, cpu: most - 1, priority: Int.min_value()), job(1, cpu: 1, priority: 0)])
  choice = choose(space(most, 8), tenants, job(9, cpu: 1, priority: most), _ => true)
  expect choice?.victims == [tenants[0]]
}

type Small = Int where 0 <= it <= 3

test "the choice is the gentlest of all subsets" (
  shapes: List<(Small, Small, Small)>,
  cpu: Small,
  memory: Small,
) {
  residents = List.filled_by(
    min(shapes.size, 7),
    id => job(id, shapes[id].0, shapes[id].2, memory: shapes[id].1),
  )
  urgent = job(9, cpu: cpu * 2, priority: 3, memory: memory * 2)

  // For each set of victims that would do, the priority of the most important, or -1 if it's empty.
  var worst_victims = List<Int>()
  for subset in 0..(1 << residents.size) {
    gone = residents.filter(resident => ((subset >> resident.id) & 1) == 1)
    staying = residents.filter(resident => not gone.has(resident)) + [urgent]
    worst = gone.map(victim => victim.priority).max() else -1
    if worst < 3 and staying.sum(j => j.needs.cpu) <= 8 and staying.sum(j => j.needs.memory) <= 8 {
      worst_victims.push(worst)
    }
  }

  chosen = victims_for(urgent, running(residents))
  expect chosen.map(ids => ids.map(id => residents[id].priority).max() else -1)
    == worst_victims.min()
}
