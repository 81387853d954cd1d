// Random scenarios, of several kinds that each make some hard case common. Tests that have to reach
// a rare case use fixed seeds, so they may need others if a kind's draws change.
import random { Rng }
import ./jobs { Amount, Job, Resources }
import ./samples { space }
import ./scenario { NamedJob, NamedMachine, Scenario }

// A test that uses `each(Kind.all)` tries any kind that's added here.
pub type Kind = crowded | crowded_and_slow | staggered | bursty | rivals | moving

pub fn generate(kind: Kind, seed: Int, machine_count: Size, job_count: Size) -> Scenario {
  var rng = random.new(seed)
  match kind {
    :crowded => crowded(edit rng, machine_count, job_count, shutdown_step: 1s)
    :crowded_and_slow => crowded(edit rng, machine_count, job_count, shutdown_step: 5s)
    :staggered => staggered(edit rng, machine_count, job_count)
    :bursty => bursty(edit rng, machine_count, job_count)
    :rivals => rivals(edit rng, machine_count, job_count)
    :moving => moving(edit rng, machine_count, job_count)
  }
}

// A job's line in a scenario, without its name.
data Draft {
  needs: Resources,
  priority: Int,
  shutdown: Duration = 0s,
  runs: Duration? = none,
  at: Duration = 0s,
  within: Duration? = none,
}

fn assemble(capacities: [Resources], drafts: [Draft]) -> Scenario {
  var made = Scenario {}
  for id, capacity in capacities { made.machines.push(NamedMachine { name: "m{id}", capacity }) }

  for id, draft in drafts {
    Draft { needs, priority, shutdown, runs, at, within } = draft
    made.jobs.push(NamedJob {
      name: "j{id}",
      job: Job { id, needs, priority, shutdown, run_time: runs },
      arrives_at: at,
      due: within.map(limit => at + limit),
    })
  }

  made
}

// As much memory as processors.
fn sized(amount: Amount) -> Resources { space(amount, amount) }

fn one_in(edit rng: Rng, chances: Int) -> Bool { rng.below(chances) == 0 }

// Jobs come in waves of one for each machine.
fn wave_of(id: Int, machine_count: Size) -> Int { id / max(machine_count, 1) }

// An overfull cluster, with few sizes, priorities and times, so that ties and races are common.
// Slow shutdowns make holds outlast the jobs around them, and so lead to many moves.
pub fn crowded(
  edit rng: Rng,
  machine_count: Size,
  job_count: Size,
  shutdown_step: Duration,
) -> Scenario {
  capacities = List.filled_by(machine_count, _ => space(rng.between(4, 10), rng.between(4, 10)))
  var drafts = List.filled_by(job_count, _ => Draft {
    needs: space(rng.below(7), rng.below(7)),
    priority: rng.below(6),
    shutdown: rng.below(4) * shutdown_step,
    runs: if one_in(edit rng, 4) { none } else { rng.below(8) * 500ms },
    at: rng.below(20) * 500ms,
  })

  for edit draft in drafts {
    if one_in(edit rng, 2) { draft.within = rng.below(6) * 500ms }
  }

  assemble(capacities, drafts)
}

// Machines that fill up with small, slow victims and brief jobs, and then get jobs of mixed sizes
// and only two priorities. So lines are long, and jobs often go ahead, even of their equals.
fn staggered(edit rng: Rng, machine_count: Size, job_count: Size) -> Scenario {
  early_jobs = machine_count * 6
  drafts = List.filled_by(job_count, id => {
    is_early = id < early_jobs
    is_brief = one_in(edit rng, 3)
    is_small = is_early or one_in(edit rng, 2)
    is_victim = is_early and not is_brief
    cpu = if is_small { rng.between(1, 4) } else { rng.between(4, 8) }
    Draft {
      needs: space(cpu, cpu + rng.below(2)),
      priority: if is_victim { rng.below(3) } else if rng.below(4) < 3 { 3 } else { 4 },
      shutdown: rng.below(6).pow(2) * 1s,
      runs: if is_brief { rng.below(16) * 500ms } else { none },
      at: if is_early { 0s } else { rng.between(1, 10) * 500ms },
      within: if one_in(edit rng, 2) { rng.below(12) * 1s } else { none },
    }
  })

  assemble(List.filled(machine_count, sized(16)), drafts)
}

// Machines that each get a large hold behind a slow shutdown, and then bursts of small jobs, just
// as brief ones finish. So one more eviction or finish often lets a hold claim a small job's space.
fn bursty(edit rng: Rng, machine_count: Size, job_count: Size) -> Scenario {
  drafts = List.filled_by(job_count, id => {
    wave = wave_of(id, machine_count)
    small = sized(rng.between(1, 3))
    var draft = match wave {
      // The slow victim, and two quick ones.
      0 => Draft { needs: sized(9), priority: 0, shutdown: 1m }
      1 | 2 => Draft {
        needs: sized(3),
        priority: rng.between(1, 2),
        shutdown: rng.below(4) * 3s,
        at: 500ms,
      }
      // The large hold, and then the bursts.
      3 => Draft { needs: sized(rng.between(4, 6)), priority: rng.between(5, 7), at: 1s }
      else => Draft {
        needs: small,
        priority: rng.between(3, 6),
        shutdown: rng.below(3) * 2s,
        at: rng.between(2, 5) * 1s,
      }
    }

    // A brief job outranks all the rest, so that it gets to finish.
    is_brief = wave is not 0 | 3 and one_in(edit rng, 3)
    if is_brief {
      draft.priority = 8
      draft.runs = rng.between(3, 6) * 1s - min(draft.at, 2s)
    }

    Draft { ..draft, within: if one_in(edit rng, 3) { none } else { rng.below(12) * 1s } }
  })

  assemble(List.filled(machine_count, sized(16)), drafts)
}

// Machines whose quick and slow victims leave room for a line of equals, most of them with limits.
// Small jobs of a higher priority join the line, and brief ones finish, before the quick one exits.
fn rivals(edit rng: Rng, machine_count: Size, job_count: Size) -> Scenario {
  drafts = List.filled_by(job_count, id => match wave_of(id, machine_count) {
    // The slow victim, the quick one, and two brief jobs.
    0 => Draft { needs: sized(22), priority: 0, shutdown: 1m }
    1 => Draft { needs: sized(12), priority: 1, shutdown: 20s }
    2 | 3 => Draft { needs: sized(3), priority: 9, runs: rng.between(8, 16) * 1s }
    // This evicts both victims, and then loses its hold to the equals.
    4 => Draft { needs: sized(34), priority: 2, at: 500ms }
    // The more important jobs, and the equals.
    _ if one_in(edit rng, 4) => Draft {
      needs: sized(rng.between(1, 4)),
      priority: 6,
      at: rng.between(4, 12) * 1s,
    }
    _ => Draft {
      needs: sized(rng.between(1, 8)),
      priority: 5,
      at: rng.between(1, 10) * 1s,
      within: if one_in(edit rng, 4) { none } else { 30s },
    }
  })

  assemble(List.filled(machine_count, sized(40)), drafts)
}

// Holds on small machines, which can move to a large one when its brief jobs finish. A hold there
// would fit after one more eviction, and small jobs keep arriving at about that time.
fn moving(edit rng: Rng, machine_count: Size, job_count: Size) -> Scenario {
  jobs_on_large = 6
  small_machines = machine_count - 1
  drafts = List.filled_by(job_count, id => {
    draft = match id {
      // The large machine has a slow victim, two quick ones, two brief jobs and a hold.
      0 => Draft { needs: sized(10), priority: 1, shutdown: 1m }
      1 | 2 => Draft { needs: sized(4), priority: 2, shutdown: rng.below(2) * 5s }
      3 | 4 => Draft { needs: sized(3), priority: 9, runs: 4s + rng.below(2) * 250ms, at: 2s }
      5 => Draft { needs: sized(rng.between(7, 10)), priority: rng.between(6, 7), at: 3s }
      // Each small one has a victim, and a hold that will move.
      _ if id < jobs_on_large + small_machines => Draft {
        needs: sized(3),
        priority: 0,
        shutdown: 30s,
      }
      _ if id < jobs_on_large + 2 * small_machines => Draft {
        needs: sized(rng.between(2, 3)),
        priority: rng.between(5, 6),
        at: 4s,
      }
      // The rest arrive during the moves.
      _ => Draft {
        needs: sized(rng.between(1, 3)),
        priority: rng.between(3, 6),
        shutdown: rng.below(2) * 2s,
        at: 6s + rng.below(3) * 250ms,
      }
    }

    Draft { ..draft, within: if one_in(edit rng, 4) { rng.below(8) * 10s } else { none } }
  })

  assemble(List.filled_by(machine_count, id => sized(if id == 0 { 24 } else { 3 })), drafts)
}
