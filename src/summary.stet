// The end of a run's output: what each machine runs, why any job is still waiting, and which
// start limits were missed.
import unicode
import ./cluster { Cluster }
import ./explain { clock, names, ranked }
import ./scenario { Scenario }
import ./status { Holdup, Moving, Wait }
import ./waits { Waits }

pub fn describe(given: Scenario, cluster: Cluster, waited: Waits) -> Text {
  statuses = status.of_jobs(given, cluster)
  var reasons = List<Text>()
  for id, standing in statuses {
    if standing is :waiting(wait) {
      reasons.push("  {ranked(given, id)} {reason(given, id, wait)}\n")
    }
  }

  ending = if cluster.is_settled() { "Settled" } else { "Stopped" }
  network = cluster.network
  running = statuses.count(standing => standing is :running(_))
  "\n{ending} at {clock(cluster.now)}. Messages: {network.sent} sent, {network.lost} lost, {network.repeated} repeated.\n"
    + "\n{machine_table(given, cluster)}"
    + "\nJobs: {running} running, {cluster.finished.size} finished, {reasons.size} waiting.\n"
    + reasons.join("")
    + limits(given, cluster, waited)
}

fn limits(given: Scenario, cluster: Cluster, waited: Waits) -> Text {
  verdicts = waited.verdicts(given, cluster)
  if verdicts.all(verdict => verdict is none) { return "" }

  met = verdicts.count(verdict => verdict == :met)
  missed = verdicts.count(verdict => verdict == :missed)
  open = verdicts.count(verdict => verdict == :open)
  var text = "\nLimits: {met} met, {missed} missed, {open} open.\n"
  for id, named in given.jobs {
    if named.due is some(due) and verdicts[id] == :missed {
      start = waited.jobs[id].first_start.map(
        first => "started on {given.machines[first.machine].name} at {clock(first.at)}"
      )
      text.add("  {ranked(given, id)} was due at {clock(due)}, and {start else "hasn't started"}\n")
    }
  }

  text
}

// The amounts are those in use, which includes jobs that are shutting down.
fn machine_table(given: Scenario, cluster: Cluster) -> Text {
  var rows: List<List<Text>> = [["machine", "cpu", "memory", "running"]]
  for host, node in cluster.machines {
    room = node.room
    running =
      room.tenants.filter(tenant => not tenant.is_held()).map(tenant => tenant.job.id).sorted()
    rows.push([
      given.machines[host].name,
      "{room.capacity.cpu - room.idle.cpu}/{room.capacity.cpu}",
      "{room.capacity.memory - room.idle.memory}/{room.capacity.memory}",
      if running.is_empty() { "-" } else { running.map(id => given.jobs[id].name).join(" ") },
    ])
  }

  unicode.format_table(rows, [:left, :right, :right])
}

fn reason(given: Scenario, id: Int, wait: Wait) -> Text {
  match wait {
    :not_arrived => "doesn't arrive until {clock(given.jobs[id].arrives_at)}"
    :no_room(found) => "is queued: {explain.obstacle(given, found)}"
    :paused(pause) if pause.job == id => "is queued: {explain.risk(given, pause)}"
    :paused(pause) => "is queued behind {given.jobs[pause.job].name}: {explain.risk(given, pause)}"
    :order_missing(host) =>
      "was sent to {given.machines[host].name}, but the order hasn't got through yet"
    :held(host, hold) => "has space held on {given.machines[host].name}, {holdup(given, hold)}"
    :shutting_down(host, exits_at) =>
      "was evicted, and is shutting down on {given.machines[host].name} until {clock(exits_at)}"
    :report_missing(host) =>
      "is off {given.machines[host].name}, but the scheduler hasn't heard that yet"
    :moving(standing, move) => "{reason(given, id, standing)}. {moving(given, move)}"
  }
}

fn moving(given: Scenario, move: Moving) -> Text {
  from = given.machines[move.route.from].name
  to = given.machines[move.route.to].name
  awaited = match move.awaited {
    :reservation => "word that {to} has reserved its space"
    :withdrawal => "{from} to get the order to give it up"
    :departure => "word that {from} has given it up"
  }

  setback = if move.is_outranked { ", where a more important job has taken its space" } else { "" }
  "It's moving to {to}{setback}, and waits for {awaited}"
}

fn holdup(given: Scenario, hold: Holdup) -> Text {
  behind = if hold.ahead.is_empty() { "" } else { "behind {names(given, hold.ahead)}, " }
  "{behind}and waits for {names(given, hold.leavers)} to shut down, by {clock(hold.clear_at)}"
}
