// The messages between the scheduler and a machine. Any may be lost, late or repeated, so each
// repeats everything that the other side hasn't acknowledged, and is sent again until it has.
import ./jobs { Job, JobId }
import ./promises { Promise }
import ./room { Room }

// A machine's position in the scenario.
pub type MachineId = Size

// A held job moves by a `reserve` to its new machine, a `withdraw` to its old one, and a `move_in`
// once it's known to have left. A move that's called off ends with a `release`.
pub type Action =
  | place     // Run the job. This is the only order that evicts.
  | reserve   // Keep space for the job, but don't start it.
  | withdraw  // Hand the job back, if it hasn't started.
  | move_in   // Run the job in its reserved space.
  | release   // Free its reserved space.

// Tells a machine what to do about a job, and which jobs it may evict for it.
pub data Order {
  number: Size,  // Each machine's orders count up from 0, and it carries them out in that order.
  job: Job,
  victims: List<JobId>,
  action: Action = :place,
  promise: Promise? = none,  // This is given if the job is placed in time for its limit.
}

pub data Dispatch {
  orders: List<Order>,
  version_seen: Size,  // This acknowledges the machine's reports up to that one.
}

pub type Outcome =
  | finished
  | evicted    // It was running.
  | lost_hold  // It never started here.
  | refused

// Says that a job has wholly left a machine. Only then may the scheduler place it again.
pub data Departure {
  job: JobId,
  outcome: Outcome,
  version: Size,  // The first report that carries it.
}

pub data Report {
  version: Size,      // Counts up with each change to the machine.
  orders_done: Size,  // This acknowledges the orders with lower numbers.
  room: Room,
  departures: List<Departure>,
}

// Whether the order hands the job itself to the machine.
pub fn Order.carries_job(self) -> Bool { @action is :place | :move_in }

// How many of these orders carry one job.
pub spec fn orders_for(id: JobId, orders: [Order]) -> Int {
  orders.count(order => order.carries_job() and order.job.id == id)
}

// How many of these departures hand one job back to the scheduler.
pub spec fn returns_of(id: JobId, departures: [Departure]) -> Int {
  departures.count(departure => departure.job == id and departure.outcome != :finished)
}
