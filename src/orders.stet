// What an order does to a machine's account. The machine and the scheduler's view of it both go
// through `carry_out`, so that they can't come to disagree. outlook.stet predicts its result,
// so a change to when jobs start has to be made there too.
import ./jobs { JobId }
import ./protocol { Order }
import ./room { Room, holds_of }
import ./victims { Choice }

pub data Start {
  job: JobId,
  ahead_of: List<JobId>,  // The holds in front of it, which still wait.
}

pub type Answer =
  | placed(Choice)
  | done       // A step of a move worked.
  | no_change  // The order rests on old news.

// All that came of one order, in the sequence that it happened.
pub data Receipt {
  exited: List<JobId>,   // The shutdowns that ended, so that jobs could start before the order.
  started: List<Start>,  // Those jobs.
  answer: Answer,
}

// How many times the order took a job off the machine without shutting it down.
pub spec fn Answer.hands_back(self, id: JobId, order: Order) -> Int {
  match self {
    :placed(choice) => holds_of(id, choice.victims)
    :done => Int(order.action == :withdraw and order.job.id == id)
    :no_change => 0
  }
}

// How many times the order put a job on the machine.
pub spec fn Answer.takes_in(self, id: JobId, order: Order) -> Int {
  Int(order.carries_job() and order.job.id == id and self is not :no_change)
}

// Carries out an order, after any start that it would put off. The starts that it allows are left
// to the caller, since the next order may be for a more important job that wants the space.
pub fn carry_out(order: Order, edit room: Room, now: Duration) -> Receipt {
  claim if result.answer is :placed(_) { order.action == :place }
  claim every id: JobId {
    room.copies(id) + result.exited.count_of(id) + result.answer.hands_back(id, order)
      == (old room).copies(id) + result.answer.takes_in(id, order)
  }

  var exited = List<JobId>(), started = List<Start>()
  if puts_off_a_start(order, room, now) {
    while room.exit_next(now) is some(job) {
      invariant every id: JobId {
        room.copies(id) + exited.count_of(id) == (old room).copies(id)
      }

      exited.push(job.id)
    }

    while room.start_next(now, order.job.priority) is some(job) {
      invariant every id: JobId {
        room.copies(id) + exited.count_of(id) == (old room).copies(id)
      }

      started.push(Start { job: job.id, ahead_of: room.holds_in_front_of(job.id) })
    }
  }

  answer = apply(order, edit room, now)
  room.review_promises(now)
  Receipt { exited, started, answer }
}

// Whether the order would stop a job that's at least as important from starting now, as when its
// eviction lets a hold in front claim that job's space.
fn puts_off_a_start(order: Order, room: Room, now: Duration) -> Bool {
  // Most orders just join the line, behind all such jobs.
  if order.action == :place and order.victims.is_empty() and order.promise?.standing != :kept {
    return false
  }

  ready = room.ready_jobs(order.job.priority, now)
  if ready.is_empty() { return false }

  var after = copy room
  _ = apply(order, edit after, now)
  not after.ready_jobs(order.job.priority, now).has_all(ready)
}

fn apply(order: Order, edit room: Room, now: Duration) -> Answer {
  claim if result is :placed(_) { order.action == :place }
  claim every id: JobId {
    room.copies(id) + result.hands_back(id, order)
      == (old room).copies(id) + result.takes_in(id, order)
  }

  // A move evicts nobody. It shuts nothing down, and touches no hold but the moving job's.
  claim if order.action != :place {
    room.leavers == old room.leavers and every tenant in old room.tenants {
      room.tenants.has(tenant) or (tenant.is_held() and tenant.job.id == order.job.id)
    }
  }

  job = order.job
  is_done = match order.action {
    :place => {
      choice = room.admit(job, order.victims, now, order.promise) else return :no_change
      return :placed(choice)
    }
    :reserve => room.reserve(job)
    :withdraw => room.give_up(job.id, is_reservation: false)
    :move_in => room.move_in(job.id, now)
    :release => room.give_up(job.id, is_reservation: true)
  }

  if is_done { :done } else { :no_change }
}
