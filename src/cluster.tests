import random
import ./audit { Audit }
import ./generators { Kind, generate }
import ./jobs { Job }
import ./model
import ./placement { Merit }
import ./scenario { end_of_time }

// Runs to the end under audit, and returns all that happened.
fn audited_run(given: Scenario, conditions: Conditions) -> List<Event> {
  var events = List<Event>()
  (cluster, books) = audit.run(given, conditions, (_, _, event) => events.push(event))
  expect cluster.is_settled()
  expect cluster.scheduler.queued().sorted_by(job => job.id) == books.close()
  for id, node in cluster.machines { expect cluster.scheduler.views[id] == node.room }
  events
}

type MachineCount = Int where 0 <= it <= 4
type JobCount = Int where 0 <= it <= 25
type Loss = Int where 0 <= it <= 90  // At 100, a run never settles. That has a test of its own.

test "the rules hold, and every run settles, whatever the network does" (
  seed: Int,
  machine_count: MachineCount,
  job_count: JobCount,
  loss: Loss,
  repeat: network.Percent,
) {
  conditions = Conditions { loss, repeat, max_delay: each(0s, 20ms, 2s), seed }
  _ = audited_run(generate(each(Kind.all), seed, machine_count, job_count), conditions)
}

test "on a perfect network, the scheduler never acts on old news" (
  seed: Int,
  machine_count: MachineCount,
  job_count: JobCount,
  repeat: network.Percent,
) {
  given = generate(each(Kind.all), seed, machine_count, job_count)
  _ = audit.run(given, Conditions { repeat, seed }, against_truth: true, watch: (_, _, event) => {
    expect event is not :at_machine(
      _,
      :refused(_) | :spared(_, _) | :move_step(_, :reserve | :withdraw, false),
    )
  })
}

// The next four tests look at what happens on the machines, and not at how the scheduler decides.
test "on a perfect network, a job's wait is the planned one when its order arrives" (
  seed: Int,
  machine_count: MachineCount,
  job_count: JobCount,
) {
  check_plans(generate(each(Kind.all), seed, machine_count, job_count))
}

fn check_plans(given: Scenario) {
  var planned = Map<JobId, Duration>()
  _ = audit.run(given, Conditions {}, (books, now, event) => {
    if event is :at_scheduler(:placed(id, decision)) { planned[id] = now + decision.plan.wait }
    if event is :at_machine(host, :admitted(id)) and planned.swap_remove(id) is some(start) {
      expect books.ledger.actual(host).timetable(now).has((given.jobs[id].job, start))
    }
  })
}

test "on a perfect network, a job starts as planned, unless a job in front gets in its way" (
  seed: Int,
  machine_count: MachineCount,
  job_count: JobCount,
) {
  check_starts(generate(each(Kind.all), seed, machine_count, job_count), seed)
}

fn check_starts(given: Scenario, seed: Int) {
  var plans = Map<JobId, PlannedStart>()
  _ = audit.run(given, Conditions { repeat: 20, seed }, (books, now, event) => {
    for _, plan in plans { expect now <= plan.starts_by }
    if event is :at_machine(host, _) { allow_for_early_holds(edit plans, books, host, now) }
    if event is :at_machine(_, :started(id, _)) { _ = plans.swap_remove(id) }
    (id, host) = match event {
      :at_scheduler(:placed(placed, decision)) => {
        expect not plans.has(placed)
        plans[placed] =
          planned_start(placed, decision.plan.machine, now + decision.plan.wait, books, now)
        (placed, decision.plan.machine)
      }
      :at_scheduler(:moving(mover, route, :proposed)) => (mover, route.to)
      :at_scheduler(:moving(mover, route, :begun)) => {
        plans[mover] = planned_start(mover, route.to, now, books, now)
        return
      }
      else => return
    }

    priority = given.jobs[id].job.priority
    plans.retain((other, plan) => plan.host != host or given.jobs[other].job.priority >= priority)
  })

  expect plans.is_empty()
}

data PlannedStart {
  starts_by: Duration,
  host: MachineId,
  passed: List<(Job, Duration)>,  // The holds that it's to go ahead of, and their own starts.
  firm: Duration?,                // The time that no equal may make it miss.
}

fn planned_start(
  id: JobId,
  host: MachineId,
  starts_by: Duration,
  books: Audit,
  now: Duration,
) -> PlannedStart {
  named = books.ledger.given.jobs[id]
  passed = books.beliefs.views[host].timetable(now)
    .filter(((hold, start)) => hold.priority >= named.job.priority and start > starts_by)
  firm = if books.moves.has(id) {
    now
  } else if named.due is some(due) and starts_by <= due and not books.ledger.have_started.has(id) {
    due
  } else {
    none
  }

  PlannedStart { starts_by, host, passed, firm }
}

// A hold that a job was to go ahead of may come to start sooner, and want the same space.
fn allow_for_early_holds(
  edit plans: Map<JobId, PlannedStart>,
  books: Audit,
  host: MachineId,
  now: Duration,
) {
  for id, edit plan in plans {
    is_here =
      books.ledger.places[id] == :held(host) or books.ledger.machines[host].reservations.has(id)
    if plan.host != host or plan.passed.is_empty() or not is_here { continue }
    for (hold, start) in books.ledger.actual(host).timetable(now) {
      if plan.passed.any(passed => passed.0 == hold and start < passed.1) {
        is_equal = hold.priority == books.ledger.given.jobs[id].job.priority
        allowed = if is_equal and plan.firm is some(time) { time } else { end_of_time }
        plan.starts_by = max(plan.starts_by, allowed)
      }
    }
  }
}

test "on a perfect network, only a more important job makes one late that was placed in time" (
  seed: Int,
  machine_count: MachineCount,
  job_count: JobCount,
) {
  check_limits(generate(each(Kind.all), seed, machine_count, job_count))
}

// A job that's in time stays so at each step of its machine, unless that step gives a more
// important hold a new start.
fn check_limits(given: Scenario) {
  var in_time = Map<JobId, Duration>()
  var timetables = List.filled(given.machines.size, List<(Job, Duration)>())
  _ = audit.run(given, Conditions {}, (books, now, event) => {
    if event is :at_scheduler(:placed(id, decision)) {
      _ = in_time.swap_remove(id)
      if books.ledger.due(id) is some(due) and now + decision.plan.wait <= due { in_time[id] = due }
    }

    :at_machine(host, action) = event else return
    if action is :evicted(_) { return }
    if action is :started(id, _) and in_time.swap_remove(id) is some(due) { expect now <= due }

    timetable = books.ledger.actual(host).timetable(now)
    changed = timetable.filter(start => not timetables[host].has(start))
    for (job, start) in changed {
      if in_time.get(job.id) is some(due) and start > due {
        expect changed.any(other => other.0.priority > job.priority)
        _ = in_time.swap_remove(job.id)
      }
    }

    timetables[host] = timetable
  })
}

test "once messages are through, no hold waits while another machine could start it" (
  seed: Int,
  machine_count: MachineCount,
  job_count: JobCount,
  loss: Loss,
) {
  // By the time that the run is stopped, all that's left is shutdowns of a week or more.
  var rng = random.new(seed)
  given = generators.crowded(edit rng, machine_count, job_count, shutdown_step: 24h * 7)
  var cluster = Cluster.new(given, Conditions { loss, repeat: 20, max_delay: 300ms, seed })
  cluster.run(24h, (_, _) => {})
  machines = cluster.machines.map(node => model.Model.reported(node.room))
  expect model.openings(machines, 24h).is_empty()
  expect machines.all(host => host.residents.all(resident => not resident.is_reservation))
}

test "the audited runs reach the rare cases" {
  var events = List<Event>()
  for seed in 0..100 {
    conditions = Conditions { loss: 40, repeat: 20, max_delay: 500ms, seed }
    events.append(audited_run(generate(:crowded, seed, 3, 40), conditions))
  }

  actions = events.filter_map(event => if event is :at_machine(_, action) { action } else { none })
  expect actions.any(action => action is :spared(_, _))
  expect actions.any(action => action is :refused(_))
  expect actions.any(action => action is :started(_, ahead_of) and ahead_of.size > 1)
  expect actions.any(action => action is :move_step(_, :reserve, false))
  expect actions.any(action => action is :move_step(_, :withdraw, false))
  expect actions.any(action => action is :evicted(eviction) and eviction.was_held)
  expect actions.any(action => action is :evicted(eviction) and not eviction.was_held)

  decisions =
    events.filter_map(event => if event is :at_scheduler(:placed(_, made)) { made } else { none })
  expect decisions.any(made => made.plan.victims.is_empty() and made.plan.wait > 0s)
  expect decisions.any(made => not made.plan.victims.is_empty() and made.runner_up is none)
  expect decisions.any(
    made => made.runner_up is some(other) and made.plan.merit_over(other) is none
  )
  expect decisions.any(made => made.passed_over is some(usual) and usual.victims.is_empty())
  expect decisions.any(made => made.passed_over is some(usual) and not usual.victims.is_empty())
  expect events.any(event => event is :at_scheduler(:late(_, _, some(_))))
  expect events.any(event => event is :at_scheduler(:late(_, _, none)))
  for progress in scheduler.Progress.all {
    expect events.any(event => event is :at_scheduler(:moving(_, _, step)) and step == progress)
  }

  for merit in Merit.all {
    expect decisions.any(
      made => made.runner_up is some(other) and made.plan.merit_over(other) == merit
    )
  }
}

test "runs with long lines keep the rules, and reach the rare ways of going ahead" {
  var promised = 0, moved_ahead = 0
  for seed in 0..300 {
    given = generate(:staggered, seed, 2, 25)
    check_starts(given, seed)
    events = audited_run(given, Conditions { loss: 30, repeat: 20, max_delay: 200ms, seed })
    for at, event in events {
      if event is :report_delivered(_, report) {
        promised += report.room.tenants.count(
          t => t.is_held() and not t.is_reservation and t.promise?.standing == :kept
        )
      } else if event is :at_machine(_, :started(id, [_, ..])) {
        moved_ahead += events[..at].count(
          earlier => earlier is :at_scheduler(:moving(mover, _, :completed)) and mover == id
        )
      }
    }
  }

  expect promised > 0 and moved_ahead > 0
}

test "bursts of jobs behind a large hold keep the rules" {
  seed = each(0..300)
  given = generate(:bursty, seed, 2, 18)
  check_plans(given)
  check_starts(given, seed)
  _ = audited_run(given, Conditions { loss: 30, repeat: 20, max_delay: 200ms, seed })
}

test "equals that wait in one line keep the rules" {
  check_limits(generate(:rivals, each(0..300), 1, 14))
}

test "jobs that arrive during a move keep the rules" {
  seed = each(0..200)
  given = generate(:moving, seed, 3, 14)
  _ = audited_run(given, Conditions { loss: each(0, 30), max_delay: each(0s, 100ms), seed })
}

test "if every message is lost, nothing starts, and the run stops when it's told to" {
  var cluster = Cluster.new(generate(:crowded, 1, 2, 10), Conditions { loss: 100 })
  cluster.run(1m, (_, event) => { expect event is not :at_machine(_, _) })
  expect cluster.now == 1m and not cluster.is_settled()
}

// The last two scenarios were drawn at random, and once failed. They're written out, so that no
// change to a generator can alter them.
test "a job isn't planned to be in time by counting on a start that won't happen" {
  input = """
    machine m0 cpu=24 memory=24
    machine m1 cpu=3 memory=3
    job j0 cpu=10 memory=10 priority=1 shutdown=60s
    job j1 cpu=4 memory=4 priority=2 shutdown=5s
    job j2 cpu=4 memory=4 priority=2 shutdown=5s
    job j3 cpu=3 memory=3 priority=9 at=2s runs=4.25s
    job j4 cpu=3 memory=3 priority=9 at=2s runs=4s
    job j5 cpu=7 memory=7 priority=7 at=3s within=60s
    job j6 cpu=3 memory=3 priority=0 shutdown=30s
    job j7 cpu=3 memory=3 priority=5 at=4s within=30s
    job j8 cpu=1 memory=1 priority=3 shutdown=2s at=6.25s
    job j9 cpu=3 memory=3 priority=6 shutdown=2s at=6.5s
    job j10 cpu=3 memory=3 priority=3 at=6s
    job j11 cpu=2 memory=2 priority=4 at=6.25s
    job j12 cpu=1 memory=1 priority=5 at=6.25s within=50s
    job j13 cpu=1 memory=1 priority=6 shutdown=2s at=6.25s within=30s
    job j14 cpu=2 memory=2 priority=6 shutdown=2s at=6.5s
    job j15 cpu=1 memory=1 priority=5 at=6s within=0s
    job j16 cpu=3 memory=3 priority=6 at=6s
    job j17 cpu=3 memory=3 priority=6 at=6.5s
    job j18 cpu=2 memory=2 priority=5 at=6.25s
    job j19 cpu=3 memory=3 priority=5 at=6s within=70s
    job j20 cpu=2 memory=2 priority=5 shutdown=2s at=6.5s
    job j21 cpu=1 memory=1 priority=3 shutdown=2s at=6s
    job j22 cpu=2 memory=2 priority=5 at=6.25s
    job j23 cpu=2 memory=2 priority=4 at=6.25s
    job j24 cpu=3 memory=3 priority=4 shutdown=2s at=6s
    job j25 cpu=3 memory=3 priority=3 shutdown=2s at=6s within=60s
    job j26 cpu=1 memory=1 priority=6 at=6.5s within=0s
    job j27 cpu=1 memory=1 priority=5 at=6s
    job j28 cpu=2 memory=2 priority=6 at=6.25s
    """
  check_limits(scenario.parse(input))
}

test "a pause stands until there's news, though the view has started a job since" {
  input = """
    machine m0 cpu=24 memory=24
    machine m1 cpu=3 memory=3
    job j0 cpu=10 memory=10 priority=1 shutdown=60s
    job j1 cpu=4 memory=4 priority=2 within=20s
    job j2 cpu=4 memory=4 priority=2
    job j3 cpu=3 memory=3 priority=9 at=2s runs=4.25s
    job j4 cpu=3 memory=3 priority=9 at=2s runs=4.25s
    job j5 cpu=8 memory=8 priority=7 at=3s
    job j6 cpu=3 memory=3 priority=0 shutdown=30s within=10s
    job j7 cpu=2 memory=2 priority=6 at=4s within=70s
    job j8 cpu=2 memory=2 priority=5 shutdown=2s at=6.5s
    job j9 cpu=3 memory=3 priority=3 at=6.5s
    job j10 cpu=2 memory=2 priority=3 shutdown=2s at=6.5s
    job j11 cpu=1 memory=1 priority=4 shutdown=2s at=6.25s within=40s
    job j12 cpu=1 memory=1 priority=5 at=6s
    job j13 cpu=2 memory=2 priority=3 at=6s
    job j14 cpu=3 memory=3 priority=4 shutdown=2s at=6.5s
    job j15 cpu=2 memory=2 priority=5 shutdown=2s at=6.5s
    job j16 cpu=3 memory=3 priority=6 shutdown=2s at=6.5s within=50s
    job j17 cpu=2 memory=2 priority=3 at=6s
    """
  conditions = Conditions { loss: 60, repeat: 20, max_delay: 2s, seed: 16099 }
  _ = audited_run(scenario.parse(input), conditions)
}
