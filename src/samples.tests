// Short ways for tests to make jobs, machines and scenarios.
import random
import ./jobs { Amount, Job, JobId, Resources }
import ./promises { Promise, Standing }
import ./room { Room }
import ./scenario { NamedJob, NamedMachine, Scenario }

pub fn space(cpu: Amount, memory: Amount) -> Resources { Resources { cpu, memory } }

pub fn job(
  id: JobId,
  cpu: Amount,
  priority: Int,
  shutdown: Duration = 0s,
  memory: Amount = 1,
) -> Job {
  Job { id, needs: space(cpu, memory), priority, shutdown }
}

// A machine with 8 processors, on which these jobs started at time 0.
pub fn room_running(residents: [Job]) -> Room {
  var room = Room.new(space(8, 8))
  for resident in residents {
    expect room.admit(resident, [], 0s) is not none
    expect room.start_next(0s) == resident
  }

  room
}

// A machine that one job fills.
pub fn full_room(priority: Int, shutdown: Duration = 0s) -> Room {
  room_running([job(0, cpu: 8, priority, shutdown)])
}

// A machine with many small jobs, some of them held or shutting down.
pub fn busy_room(edit rng: random.Rng, first_id: JobId = 0) -> Room {
  var room = Room.new(space(12, 12))
  for count in 0..14 {
    drawn =
      job(first_id + count, rng.below(5), rng.below(count / 2 + 2), rng.below(9) * 1s, rng.below(5))
    promise = Promise { due: :by(rng.below(9) * 1s), standing: Standing.all[rng.below(3)] }
    named = room.tenants.map(tenant => tenant.job.id)
    _ = room.admit(drawn, named, 0s, if rng.below(2) == 0 { promise } else { none })
    while room.start_next(0s) is not none {}
  }

  room
}

// An overfull cluster, with few sizes, priorities and times, so that ties and races are common.
// Slow shutdowns make holds outlast the jobs around them, and so lead to many moves.
pub fn crowded_scenario(
  seed: Int,
  machine_count: Size,
  job_count: Size,
  shutdown_step: Duration = 1s,
) -> Scenario {
  var rng = random.new(seed), made = Scenario {}
  for id in 0..machine_count {
    made.machines.push(NamedMachine {
      name: "m{id}",
      capacity: space(rng.between(4, 10), rng.between(4, 10)),
    })
  }

  for id in 0..job_count {
    drawn = Job {
      id,
      needs: space(rng.below(7), rng.below(7)),
      priority: rng.below(6),
      shutdown: rng.below(4) * shutdown_step,
      run_time: if rng.below(4) > 0 { rng.below(8) * 500ms } else { none },
    }

    made.jobs.push(NamedJob { name: "j{id}", job: drawn, arrives_at: rng.below(20) * 500ms })
  }

  for edit named in made.jobs {
    if rng.below(2) == 0 { named.due = named.arrives_at + rng.below(6) * 500ms }
  }

  made
}

// Machines that fill up with small, slow victims and brief jobs, and then get jobs of mixed sizes
// and only two priorities. So lines are long, and jobs often go ahead, even of their equals.
pub fn staggered_scenario(seed: Int, machine_count: Size, job_count: Size) -> Scenario {
  var rng = random.new(seed), made = Scenario {}
  for id in 0..machine_count {
    made.machines.push(NamedMachine { name: "m{id}", capacity: space(16, 16) })
  }

  for id in 0..job_count {
    is_early = id < machine_count * 6
    is_brief = rng.below(3) == 0
    cpu = if is_early or rng.below(2) == 0 { rng.between(1, 4) } else { rng.between(4, 8) }
    drawn = Job {
      id,
      needs: space(cpu, cpu + rng.below(2)),
      priority: if is_early and not is_brief { rng.below(3) } else { 3 + rng.below(4) / 3 },
      shutdown: rng.below(6).pow(2) * 1s,
      run_time: if is_brief { rng.below(16) * 500ms } else { none },
    }

    arrives_at = if is_early { 0s } else { rng.between(1, 10) * 500ms }
    due = if rng.below(2) == 0 { arrives_at + rng.below(12) * 1s } else { none }
    made.jobs.push(NamedJob { name: "j{id}", job: drawn, arrives_at, due })
  }

  made
}

// Machines that each get a large hold behind a slow shutdown, and then bursts of small jobs, just
// as brief ones finish. So one more eviction or finish often lets a hold claim a small job's space.
pub fn bursty_scenario(seed: Int, machine_count: Size, job_count: Size) -> Scenario {
  var rng = random.new(seed), made = Scenario {}
  for id in 0..machine_count {
    made.machines.push(NamedMachine { name: "m{id}", capacity: space(16, 16) })
  }

  for id in 0..job_count {
    wave = id / max(machine_count, 1)
    small = rng.between(1, 3)
    (cpu, priority, shutdown, arrives_at) = match wave {
      0 => (9, 0, 1m, 0s)
      1 | 2 => (3, rng.between(1, 2), rng.below(4) * 3s, 500ms)
      3 => (rng.between(4, 6), rng.between(5, 7), 0s, 1s)
      else => (small, rng.between(3, 6), rng.below(3) * 2s, rng.between(2, 5) * 1s)
    }

    is_brief = wave != 0 and wave != 3 and rng.below(3) == 0
    drawn = Job {
      id,
      needs: space(cpu, cpu),
      priority: if is_brief { 8 } else { priority },
      shutdown,
      run_time: if is_brief { rng.between(3, 6) * 1s - min(arrives_at, 2s) } else { none },
    }

    due = if rng.below(3) > 0 { arrives_at + rng.below(12) * 1s } else { none }
    made.jobs.push(NamedJob { name: "j{id}", job: drawn, arrives_at, due })
  }

  made
}

// Machines whose quick and slow victims leave room for a line of equals, most of them with limits.
// Small jobs of a higher priority join the line, and brief ones finish, before the quick one exits.
pub fn rival_scenario(seed: Int, machine_count: Size, job_count: Size) -> Scenario {
  var rng = random.new(seed), made = Scenario {}
  for id in 0..machine_count {
    made.machines.push(NamedMachine { name: "m{id}", capacity: space(40, 40) })
  }

  for id in 0..job_count {
    wave = id / max(machine_count, 1)
    (cpu, priority, shutdown, arrives_at) = match wave {
      0 => (22, 0, 1m, 0s)
      1 => (12, 1, 20s, 0s)
      2 | 3 => (3, 9, 0s, 0s)
      4 => (34, 2, 0s, 500ms)
      _ if rng.below(4) == 0 => (rng.between(1, 4), 6, 0s, rng.between(4, 12) * 1s)
      _ => (rng.between(1, 8), 5, 0s, rng.between(1, 10) * 1s)
    }

    run_time = if priority == 9 { rng.between(8, 16) * 1s } else { none }
    drawn = Job { id, needs: space(cpu, cpu), priority, shutdown, run_time }
    due = if priority == 5 and rng.below(4) > 0 { arrives_at + 30s } else { none }
    made.jobs.push(NamedJob { name: "j{id}", job: drawn, arrives_at, due })
  }

  made
}

// Holds on small machines, which can move to a large one when its brief jobs finish. A hold there
// would fit after one more eviction, and small jobs keep arriving at about that time.
pub fn moving_scenario(seed: Int, machine_count: Size, job_count: Size) -> Scenario {
  var rng = random.new(seed), made = Scenario {}
  for id in 0..machine_count {
    size = if id == 0 { 24 } else { 3 }
    made.machines.push(NamedMachine { name: "m{id}", capacity: space(size, size) })
  }

  for id in 0..job_count {
    (cpu, priority, shutdown, arrives_at) = match id {
      0 => (10, 1, 1m, 0s)
      1 | 2 => (4, 2, rng.below(2) * 5s, 0s)
      3 | 4 => (3, 9, 0s, 2s)
      5 => (rng.between(7, 10), rng.between(6, 7), 0s, 3s)
      _ if id < 5 + machine_count => (3, 0, 30s, 0s)
      _ if id < 4 + 2 * machine_count => (rng.between(2, 3), rng.between(5, 6), 0s, 4s)
      _ => (rng.between(1, 3), rng.between(3, 6), rng.below(2) * 2s, 6s + rng.below(3) * 250ms)
    }

    run_time = if priority == 9 { 4s + rng.below(2) * 250ms } else { none }
    drawn = Job { id, needs: space(cpu, cpu), priority, shutdown, run_time }
    due = if rng.below(4) == 0 { arrives_at + rng.below(8) * 10s } else { none }
    made.jobs.push(NamedJob { name: "j{id}", job: drawn, arrives_at, due })
  }

  made
}

// One scenario of each kind.
pub fn varied_scenarios(seed: Int, machine_count: Size, job_count: Size) -> List<Scenario> {
  [
    crowded_scenario(seed, machine_count, job_count, 1s),
    crowded_scenario(seed, machine_count, job_count, 5s),
    staggered_scenario(seed, machine_count, job_count),
    bursty_scenario(seed, machine_count, job_count),
    rival_scenario(seed, machine_count, job_count),
    moving_scenario(seed, machine_count, job_count),
  ]
}
