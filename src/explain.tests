import ./jobs { Tenant }
import ./samples { space }
import ./scenario

fn sample() -> Scenario {
  var text = "machine m cpu=8 memory=8\nmachine n cpu=8 memory=8"
  for id in 0..7 { text.add("\njob j{id} cpu=1 memory=1 priority={id}") }
  scenario.parse(text)
}

fn plan_evicting(host: Size, ids: [JobId]) -> Plan {
  victims = ids.map(id => Tenant { job: sample().jobs[id].job, turn: id, started: 0s })
  Plan { machine: host, victims, wait: 1s, left_over: space(0, 0) }
}

test "the choice of machine is explained by what's wrong with the next best" {
  chosen = plan_evicting(0, [1])
  same = plan_evicting(1, [1])
  for (other, drawback) in [
    (plan_evicting(1, [0, 3]), "would have to evict j3 (priority 3)"),
    (plan_evicting(1, [0, 1]), "would have to stop more jobs"),
    (Plan { ..same, wait: 91s }, "could take 1m30s longer"),
    (Plan { ..same, left_over: space(1, 0) }, "would be a looser fit"),
    (same, "is no better"),
  ] {
    expect placing(sample(), 6, Decision { plan: chosen, runner_up: other })
      == "sends j6 to m, in place of j1: no machine has room, and the next best, n, {drawback}"
  }
}

test "a lost hold, a spared victim and a refusal are explained" {
  eviction = Eviction { victim: 1, urgent: 2, was_held: true, shortfall: space(0, 3) }
  expect machine_action(sample(), :evicted(eviction))
    == "takes back the hold of j1 (priority 1) for j2 (priority 2), which would otherwise be 3 memory short"
  expect machine_action(sample(), :spared(1, 2)) == "spares j1: j2 now fits beside it"
  expect machine_action(sample(), :refused(2))
    == "refuses j2: the order rests on old news, and doesn't make enough room"
}

expect names(sample(), [0, 1, 2]) == "j0, j1 and j2"
expect names(sample(), [0, 1, 2, 3, 4, 5, 6]) == "j0, j1, j2, j3, j4 and 2 more"
