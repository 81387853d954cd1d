import ./audit { Audit }
import ./samples { crowded_scenario }
import ./scenario { end_of_time }

// Runs to the end under audit, and returns all that the machines did.
fn audited_run(given: Scenario, conditions: Conditions) -> List<machine.Event> {
  var cluster = Cluster.new(given, conditions)
  var books = Audit.new(given)
  var actions = List<machine.Event>()
  cluster.run(end_of_time, (now, event) => {
    books.record(now, event)
    if event is :at_machine(_, action) { actions.push(action) }
  })

  expect cluster.is_settled()
  expect cluster.scheduler.queued().sorted_by(job => job.id) == books.close()
  for id, node in cluster.machines { expect cluster.scheduler.views[id] == node.room }
  actions
}

type MachineCount = Int where 0 <= it <= 3
type JobCount = Int where 0 <= it <= 25
type Loss = Int where 0 <= it <= 90  // At 100, a run never settles. That has a test of its own.

test "the rules hold, and every run settles, whatever the network does" (
  seed: Int,
  machine_count: MachineCount,
  job_count: JobCount,
  loss: Loss,
  repeat: network.Percent,
) {
  conditions = Conditions { loss, repeat, max_delay: each(0s, 20ms, 2s), seed }
  _ = audited_run(crowded_scenario(seed, machine_count, job_count), conditions)
}

test "the audited runs reach the rare cases" {
  var actions = List<machine.Event>()
  for seed in 0..100 {
    conditions = Conditions { loss: 40, repeat: 20, max_delay: 500ms, seed }
    actions.append(audited_run(crowded_scenario(seed, 3, 40), conditions))
  }

  expect actions.any(action => action is :spared(_, _))
  expect actions.any(action => action is :refused(_))
  expect actions.any(action => action is :evicted(eviction) and eviction.was_held)
  expect actions.any(action => action is :evicted(eviction) and not eviction.was_held)
}

test "if every message is lost, nothing starts, and the run stops when it's told to" {
  var cluster = Cluster.new(crowded_scenario(1, 2, 10), Conditions { loss: 100 })
  cluster.run(1m, (_, event) => { expect event is not :at_machine(_, _) })
  expect cluster.now == 1m and not cluster.is_settled()
}
