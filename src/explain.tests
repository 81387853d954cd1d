import ./holds { Route }
import ./jobs { Tenant }
import ./obstacles { NearMiss }
import ./samples { space }
import ./scenario

fn sample() -> Scenario {
  var text = "machine m cpu=8 memory=8\nmachine n cpu=8 memory=8"
  for id in 0..7 { text.add("\njob j{id} cpu=1 memory=1 priority={id}") }
  scenario.parse(text)
}

fn plan_evicting(host: Size, ids: [JobId]) -> Plan {
  victims = ids.map(id => Tenant { job: sample().jobs[id].job, turn: id, started: 0s })
  Plan { machine: host, victims, wait: 1s, left_over: space(0, 0) }
}

test "the choice of machine is explained by what's wrong with the next best" {
  chosen = plan_evicting(0, [1])
  same = plan_evicting(1, [1])
  for (other, drawback) in [
    (plan_evicting(1, [0, 3]), "would have to evict j3 (priority 3)"),
    (plan_evicting(1, [0, 1]), "would have to stop more jobs"),
    (Plan { ..same, wait: 91s }, "could take 1m30s longer"),
    (Plan { ..same, left_over: space(1, 0) }, "would be a looser fit"),
    (same, "is no better"),
  ] {
    expect placing(sample(), 6, Decision { plan: chosen, runner_up: other })
      == "sends j6 to m, in place of j1: no machine has room, and the next best, n, {drawback}"
  }
}

test "a limit is mentioned where it changed the choice, and late room isn't called no room" {
  plan = plan_evicting(0, [1])
  cases: List<(Plan?, Text)> = [
    (none, "no machine has room, and no other could make it by 5.000s"),
    (
      Plan { ..plan_evicting(1, []), wait: 1h },
      "room is freed too late, and no other could make it by 5.000s. "
        + "Without its limit, it would wait 1h0m0s on n",
    ),
    (
      Plan { ..plan_evicting(0, [0]), wait: 9s },
      "no machine has room, and no other could make it by 5.000s. "
        + "Without its limit, it would replace j0 on m, and wait 9s",
    ),
  ]
  for (passed_over, why) in cases {
    decision = Decision { plan, runner_up: none, aim: 5s, passed_over }
    expect placing(sample(), 6, decision) == "sends j6 to m, in place of j1: {why}"
  }
}

test "a lost hold, a spared victim and a refusal are explained" {
  eviction = Eviction { victim: 1, urgent: 2, was_held: true, shortfall: space(0, 3) }
  expect machine_action(sample(), :evicted(eviction))
    == "takes back the hold of j1 (priority 1) for j2 (priority 2), which would otherwise be 3 memory short"
  expect machine_action(sample(), :spared(1, 2)) == "spares j1: j2 now fits beside it"
  expect machine_action(sample(), :refused(2))
    == "refuses j2: the order rests on old news, and doesn't make enough room"
}

test "each line names its own machine and job" {
  draining = Decision { plan: plan_evicting(1, []), runner_up: none }
  near = NearMiss { machine: 1, shortfall: space(2, 3), blockers: [4, 5] }
  lines: List<(cluster.Event, Text)> = [
    (:at_scheduler(:placed(3, draining)), "scheduler sends j3 to n, where room is being freed"),
    (:at_scheduler(:requeued(3, 1)), "scheduler hears that j3 is off n, and queues it again"),
    (
      :at_scheduler(:blocked(3, :outranked(near))),
      "scheduler can't place j3: jobs at least as important leave no room. "
        + "The closest is n, 2 cpu and 3 memory short beside j4 and j5",
    ),
    (
      :at_scheduler(:late(3, 2s, 4s)),
      "scheduler can't meet the limit of j3 as things stand: it's due at 2.000s, and should start at 4.000s",
    ),
    (
      :at_scheduler(:late(3, 2s, none)),
      "scheduler can't meet the limit of j3 as things stand: it's due at 2.000s, and has no place yet",
    ),
    (:at_machine(1, :move_step(3, :reserve, true)), "n reserves 1 cpu and 1 memory for j3"),
    (
      :at_machine(1, :move_step(3, :reserve, false)),
      "n has no space to reserve for j3: the order rests on old news",
    ),
    (:at_machine(1, :move_step(3, :withdraw, true)), "n gives up its hold for j3"),
    (
      :at_machine(1, :move_step(3, :withdraw, false)),
      "n can't give up j3, which is no longer held there",
    ),
    (:at_machine(1, :move_step(3, :release, true)), "n frees the space that it reserved for j3"),
    (
      :at_scheduler(:paused(Pause { job: 3, machine: 1, mover: 5 })),
      "scheduler waits to place j3 and any job behind it: an eviction on n could undo the move of j5",
    ),
    (:orders_lost(1, [2, 3]), "network loses n's order for j2 and j3"),
    (:report_lost(1), "network loses a report from n"),
  ]
  for (event, sentence) in lines {
    expect timeline_line(sample(), 1.5s, event) == "    1.500s  {sentence}"
  }
}

test "each step of a move is shown" {
  steps: List<(Progress, Text)> = [
    (:proposed, "asks m to reserve space for j3, which could start there at once"),
    (:abandoned, "won't move j3 from n to m: the space there has gone"),
    (:begun, "moves j3 from n to m"),
    (:stayed, "calls off the move of j3 to m: it has started on n"),
    (:left, "hears that j3 is off n"),
    (:displaced, "calls off the move of j3 to m: the space there has gone, so it's placed afresh"),
    (:completed, "sends j3 to m, where its space is reserved"),
  ]
  for (step, sentence) in steps {
    expect scheduler_action(sample(), :moving(3, Route { from: 1, to: 0 }, step)) == sentence
  }

  expect timeline_line(sample(), 0s, :orders_lost(0, [3, 3]))
    == "    0.000s  network loses m's order for j3"
}

expect names(sample(), [0, 1, 2]) == "j0, j1 and j2"
expect names(sample(), [0, 1, 2, 3, 4, 5, 6]) == "j0, j1, j2, j3, j4 and 2 more"
