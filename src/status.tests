import ./audit { Audit }
import ./generators { Kind, generate }
import ./jobs { Job }
import ./model { Model }
import ./network { Conditions }

fn check_hold(reason: Holdup, job: Job, actual: Model, now: Duration) {
  starts_at = actual.start_time(job, now)
  expect reason.clear_at == starts_at and starts_at > now
  expect reason.leavers.sorted()
    == actual.exits.filter(exit => exit.1 <= starts_at).map(exit => exit.0.id).sorted()

  line = actual.line()
  at = line.find(job) else panic("the job isn't held")
  ahead = line[..at].filter(other => actual.start_time(other, now) <= starts_at)
  expect reason.ahead.sorted() == ahead.map(other => other.id).sorted()
}

fn check_move(reason: Moving, job: Job, books: Audit, now: Duration) {
  move = books.moves.get(job.id) else panic("the job isn't moving")
  expect reason.route == move.route
  expect move.has_begun == (reason.awaited != :reservation)
  expect reason.is_outranked
    == (move.has_begun and not books.beliefs.views[move.route.to].is_ready_for(job, now))
  expect move.is_outranked or not reason.is_outranked
  if move.has_begun {
    expect (reason.awaited == :departure)
      == (books.ledger.places[job.id] == :departed(move.route.from))
  }
}

fn check_status(standing: Status, job: Job, books: Audit, now: Duration) {
  place = books.ledger.places[job.id]
  match standing {
    :running(host) => expect place is :running(at, _) and at == host
    :finished => expect place == :done
    :waiting(:held(host, reason)) => {
      expect place == :held(host)
      check_hold(reason, job, books.ledger.actual(host), now)
    }
    :waiting(:shutting_down(host, exits_at)) =>
      expect place == :stopping(host, exits_at - job.shutdown)
    :waiting(:not_arrived) =>
      expect place == :absent and books.ledger.given.jobs[job.id].arrives_at > now
    :waiting(:order_missing(host)) => expect place == :ordered(host)
    :waiting(:report_missing(host)) => expect place == :departed(host)
    :waiting(:no_room(obstacle)) => books.check_obstacle(job, obstacle)
    :waiting(:paused(pause)) => books.check_pause(job, pause)
    :waiting(:moving(wait, reason)) => {
      check_status(:waiting(wait), job, books, now)
      check_move(reason, job, books, now)
    }
  }
}

// Stops a run partway, checks each status against the audit's books, and returns them.
fn checked_statuses(given: Scenario, seed: Int, until: Duration) -> List<Status> {
  conditions = Conditions { loss: 40, repeat: 20, max_delay: 300ms, seed }
  (stopped, books) = audit.run(given, conditions, (_, _, _) => {}, until)
  statuses = of_jobs(given, stopped)
  for id, standing in statuses {
    check_status(standing, given.jobs[id].job, books, until)

    // A job is called moving for as long as its move could still succeed.
    is_moving = books.moves.has(id) and not books.ledger.ran_since_queued.has(id)
    expect (standing is :waiting(:moving(_, _))) == is_moving
  }

  statuses
}

test "wherever a run is stopped, each job has one status, and it's true" (seed: Int, tenths: u8) {
  _ = checked_statuses(generate(each(Kind.all), seed, 3, 25), seed, Int(tenths) * 100ms)
}

test "the stopped runs reach every reason for waiting" {
  var seen = List<Status>()
  for seed in 0..1000 {
    seen.append(checked_statuses(generate(:crowded, seed, 3, 25), seed, 6s))
  }

  for seed in 0..100 {
    seen.append(checked_statuses(generate(:moving, seed, 3, 14), seed, 7s))
  }

  expect seen.any(standing => standing is :waiting(:not_arrived))
  expect seen.any(standing => standing is :waiting(:no_room(:too_large)))
  expect seen.any(standing => standing is :waiting(:no_room(:outranked(_))))
  expect seen.any(standing => standing is :waiting(:paused(_)))
  expect seen.any(standing => standing is :waiting(:order_missing(_)))
  expect seen.any(standing => standing is :waiting(:held(_, _)))
  expect seen.any(standing => standing is :waiting(:held(_, reason)) and reason.ahead.size > 1)
  expect seen.any(standing => standing is :waiting(:held(_, reason)) and reason.leavers.size > 1)
  expect seen.any(standing => standing is :waiting(:shutting_down(_, _)))
  expect seen.any(standing => standing is :waiting(:report_missing(_)))
  for awaited in Awaited.all {
    expect seen.any(standing => standing is :waiting(:moving(_, move)) and move.awaited == awaited)
  }

  expect seen.any(standing => standing is :waiting(:moving(_, move)) and move.is_outranked)
}
