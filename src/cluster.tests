import ./audit { Audit }
import ./placement { Merit }
import ./samples { crowded_scenario }
import ./scenario { end_of_time }

// Runs to the end under audit, and returns all that happened.
fn audited_run(given: Scenario, conditions: Conditions) -> List<Event> {
  var cluster = Cluster.new(given, conditions)
  var books = Audit.new(given)
  var events = List<Event>()
  cluster.run(end_of_time, (now, event) => {
    books.record(now, event)
    events.push(event)
  })

  expect cluster.is_settled()
  expect cluster.scheduler.queued().sorted_by(job => job.id) == books.close()
  for id, node in cluster.machines { expect cluster.scheduler.views[id] == node.room }
  events
}

type MachineCount = Int where 0 <= it <= 4
type JobCount = Int where 0 <= it <= 25
type Loss = Int where 0 <= it <= 90  // At 100, a run never settles. That has a test of its own.

test "the rules hold, and every run settles, whatever the network does" (
  seed: Int,
  machine_count: MachineCount,
  job_count: JobCount,
  loss: Loss,
  repeat: network.Percent,
) {
  conditions = Conditions { loss, repeat, max_delay: each(0s, 20ms, 2s), seed }
  _ = audited_run(crowded_scenario(seed, machine_count, job_count), conditions)
}

test "on a perfect network, the scheduler never acts on old news" (
  seed: Int,
  machine_count: MachineCount,
  job_count: JobCount,
  repeat: network.Percent,
) {
  given = crowded_scenario(seed, machine_count, job_count)
  var cluster = Cluster.new(given, Conditions { repeat, seed })
  var books = Audit.new(given)
  cluster.run(end_of_time, (now, event) => {
    if event is :at_scheduler(action) { books.check_against_truth(now, action) }
    expect event is not :at_machine(
      _,
      :refused(_) | :spared(_, _) | :move_step(_, :reserve | :withdraw, false),
    )
    books.record(now, event)
  })
}

test "the audited runs reach the rare cases" {
  var events = List<Event>()
  for seed in 0..100 {
    conditions = Conditions { loss: 40, repeat: 20, max_delay: 500ms, seed }
    events.append(audited_run(crowded_scenario(seed, 3, 40), conditions))
  }

  actions = events.filter_map(event => if event is :at_machine(_, action) { action } else { none })
  expect actions.any(action => action is :spared(_, _))
  expect actions.any(action => action is :refused(_))
  expect actions.any(action => action is :move_step(_, :reserve, false))
  expect actions.any(action => action is :move_step(_, :withdraw, false))
  expect actions.any(action => action is :evicted(eviction) and eviction.was_held)
  expect actions.any(action => action is :evicted(eviction) and not eviction.was_held)

  decisions =
    events.filter_map(event => if event is :at_scheduler(:placed(_, made)) { made } else { none })
  expect decisions.any(made => made.plan.victims.is_empty() and made.plan.wait > 0s)
  expect decisions.any(made => not made.plan.victims.is_empty() and made.runner_up is none)
  expect decisions.any(
    made => made.runner_up is some(other) and made.plan.merit_over(other) is none
  )
  expect decisions.any(made => made.passed_over() is some(usual) and usual.victims.is_empty())
  expect decisions.any(made => made.passed_over() is some(usual) and not usual.victims.is_empty())
  expect events.any(event => event is :at_scheduler(:late(_, _, some(_))))
  expect events.any(event => event is :at_scheduler(:late(_, _, none)))
  for progress in scheduler.Progress.all {
    expect events.any(event => event is :at_scheduler(:moving(_, _, step)) and step == progress)
  }

  for merit in Merit.all {
    expect decisions.any(
      made => made.runner_up is some(other) and made.plan.merit_over(other) == merit
    )
  }
}

test "if every message is lost, nothing starts, and the run stops when it's told to" {
  var cluster = Cluster.new(crowded_scenario(1, 2, 10), Conditions { loss: 100 })
  cluster.run(1m, (_, event) => { expect event is not :at_machine(_, _) })
  expect cluster.now == 1m and not cluster.is_settled()
}
