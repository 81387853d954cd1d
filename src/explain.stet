// Puts a run's events into words.
import time
import ./cluster
import ./holds { Route }
import ./jobs { JobId, Resources }
import ./machine { Eviction }
import ./obstacles { Obstacle }
import ./placement { Decision, Plan }
import ./protocol { Action }
import ./scenario { Scenario }
import ./scheduler { Pause, Progress }

// One line of the timeline, or none for an event that the next ones make plain.
pub fn timeline_line(given: Scenario, now: Duration, event: cluster.Event) -> Text? {
  sentence = match event {
    :arrived(id) => "{ranked(given, id)} arrives, and needs {amounts(given.jobs[id].job.needs)}"
    :at_scheduler(step) => "scheduler {scheduler_action(given, step)}"
    :at_machine(host, step) => "{given.machines[host].name} {try machine_action(given, step)}"
    :orders_lost(host, ids) =>
      "network loses {given.machines[host].name}'s order for {names(given, Set.of(ids).keys())}"
    :report_lost(host) => "network loses a report from {given.machines[host].name}"
    :report_delivered(_, _) => return none
  }

  "{clock(now).pad_start(10)}  {sentence}"
}

fn scheduler_action(given: Scenario, event: scheduler.Event) -> Text {
  match event {
    :placed(id, decision) => placing(given, id, decision)
    :blocked(id, found) => "can't place {given.jobs[id].name}: {obstacle(given, found)}"
    :late(id, due, starts_at) => {
      outlook = starts_at.map(time => "should start at {clock(time)}") else "has no place yet"
      "can't meet the limit of {given.jobs[id].name} as things stand: it's due at {clock(due)}, and {outlook}"
    }
    :requeued(id, host) =>
      "hears that {given.jobs[id].name} is off {given.machines[host].name}, and queues it again"
    :moving(id, route, progress) => moving(given, id, route, progress)
    :paused(pause) =>
      "waits to place {given.jobs[pause.job].name} and any job behind it: {risk(given, pause)}"
  }
}

pub fn risk(given: Scenario, pause: Pause) -> Text {
  "an eviction on {given.machines[pause.machine].name} could undo the move of {given.jobs[pause.mover].name}"
}

fn moving(given: Scenario, id: JobId, route: Route, progress: Progress) -> Text {
  name = given.jobs[id].name
  from = given.machines[route.from].name
  to = given.machines[route.to].name
  match progress {
    :proposed => "asks {to} to reserve space for {name}, which could start there at once"
    :abandoned => "won't move {name} from {from} to {to}: the space there has gone"
    :begun => "moves {name} from {from} to {to}"
    :stayed => "calls off the move of {name} to {to}: it has started on {from}"
    :left => "hears that {name} is off {from}"
    :displaced =>
      "calls off the move of {name} to {to}: the space there has gone, so it's placed afresh"
    :completed => "sends {name} to {to}, where its space is reserved"
  }
}

fn placing(given: Scenario, id: JobId, decision: Decision) -> Text {
  plan = decision.plan
  sending = "sends {given.jobs[id].name} to {given.machines[plan.machine].name}"
  if plan.victims.is_empty() {
    return if plan.wait > 0s {
      "{sending}, where room is being freed"
    } else {
      "{sending}, which has room"
    }
  }

  why_here = if decision.runner_up is some(other) {
    comparison(given, plan, other)
  } else if decision.aim is some(aim) {
    "no other could make it by {clock(aim)}"
  } else {
    "no other could make it"
  }

  evicting = "{sending}, in place of {victim_names(given, plan)}"
  usual = decision.passed_over else return "{evicting}: no machine has room, and {why_here}"
  host = given.machines[usual.machine].name
  wait = time.format_duration(usual.wait)
  if usual.victims.is_empty() {
    "{evicting}: room is freed too late, and {why_here}. Without its limit, it would wait {wait} on {host}"
  } else {
    "{evicting}: no machine has room, and {why_here}. "
      + "Without its limit, it would replace {victim_names(given, usual)} on {host}, and wait {wait}"
  }
}

fn victim_names(given: Scenario, plan: Plan) -> Text {
  names(given, plan.victims.map(victim => victim.job.id))
}

fn comparison(given: Scenario, plan: Plan, other: Plan) -> Text {
  drawback = match plan.merit_over(other) {
    some(:lower_priority) => {
      top = other.victims.max_by(victim => victim.job.priority) else panic("it has no free room")
      "would have to evict {ranked(given, top.job.id)}"
    }
    some(:fewer_shutdowns) => "would have to stop more jobs"
    some(:shorter_wait) => "could take {time.format_duration(other.wait - plan.wait)} longer"
    some(:tighter_fit) => "would be a looser fit"
    none => "is no better"
  }

  "the next best, {given.machines[other.machine].name}, {drawback}"
}

pub fn obstacle(given: Scenario, found: Obstacle) -> Text {
  :outranked(near) = found else return "no machine is large enough, even when empty"
  "jobs at least as important leave no room. The closest is {given.machines[near.machine].name}, "
    + "{lack(near.shortfall)} short beside {names(given, near.blockers)}"
}

fn machine_action(given: Scenario, event: machine.Event) -> Text? {
  match event {
    :admitted(_) => none
    :refused(id) =>
      "refuses {given.jobs[id].name}: the order rests on old news, and doesn't make enough room"
    :move_step(id, action, is_done) => move_step(given, id, action, is_done)
    :evicted(eviction) => evicting(given, eviction)
    :spared(victim, urgent) =>
      "spares {given.jobs[victim].name}: {given.jobs[urgent].name} now fits beside it"
    :holding(id) => "holds {amounts(given.jobs[id].job.needs)} for {given.jobs[id].name}"
    :started(id, ahead_of) if ahead_of.is_empty() => "starts {given.jobs[id].name}"
    :started(id, ahead_of) =>
      "starts {given.jobs[id].name} ahead of {names(given, ahead_of)}, in spare space"
    :finished(id) => "finishes {given.jobs[id].name}"
    :exited(id) => "has shut down {given.jobs[id].name}"
  }
}

fn move_step(given: Scenario, id: JobId, action: Action, is_done: Bool) -> Text? {
  named = given.jobs[id]
  match (action, is_done) {
    (:reserve, true) => "reserves {amounts(named.job.needs)} for {named.name}"
    (:reserve, false) => "has no space to reserve for {named.name}: the order rests on old news"
    (:withdraw, true) => "gives up its hold for {named.name}"
    (:withdraw, false) => "can't give up {named.name}, which is no longer held there"
    (:release, true) => "frees the space that it reserved for {named.name}"
    (:release, false) | (:place | :move_in, _) => none
  }
}

fn evicting(given: Scenario, eviction: Eviction) -> Text {
  victim = ranked(given, eviction.victim)
  action = if eviction.was_held { "takes back the hold of {victim}" } else { "evicts {victim}" }
  "{action} for {ranked(given, eviction.urgent)}, which would otherwise be {lack(eviction.shortfall)} short"
}

pub fn clock(now: Duration) -> Text { "{now.ms() / 1000}.{(now.ms() % 1000).zero_pad(3)}s" }

pub fn ranked(given: Scenario, id: JobId) -> Text {
  "{given.jobs[id].name} (priority {given.jobs[id].job.priority})"
}

fn amounts(space: Resources) -> Text { "{space.cpu} cpu and {space.memory} memory" }

fn lack(shortfall: Resources) -> Text {
  if shortfall.memory == 0 { return "{shortfall.cpu} cpu" }
  if shortfall.cpu == 0 { return "{shortfall.memory} memory" }
  amounts(shortfall)
}

const most_names = 5

// Lists jobs as "a, b and c". A long list ends with a count, to keep its line readable.
pub fn names(given: Scenario, ids: [JobId]) -> Text {
  var words = ids.first_items(most_names).map(id => given.jobs[id].name)
  if ids.size > most_names { words.push("{ids.size - most_names} more") }
  last = words.pop() else panic("every list in a sentence has a job")
  if words.is_empty() { last } else { "{words.join(", ")} and {last}" }
}
