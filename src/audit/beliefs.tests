// What the scheduler should believe of each machine: the newest report that has reached it, plus
// the orders that this doesn't yet cover.
import ../jobs { Job }
import ../model { Model }
import ../protocol { Order, Report }
import ../scenario { Scenario }

pub data Beliefs {
  views: List<Model>,
  versions_heard: List<Size>,
  unconfirmed: List<List<Order>>,
  just_ordered: List<Int> = [],  // The machines that have orders from the scheduler's current step.
}

pub fn Beliefs.new(given: Scenario) -> Beliefs {
  Beliefs {
    views: given.machines.map(named => Model { capacity: named.capacity }),
    versions_heard: List.filled(given.machines.size, 0),
    unconfirmed: List.filled(given.machines.size, []),
  }
}

// Takes in a report that's newer than any before it.
pub fn Beliefs.hear(edit self, now: Duration, host: Int, report: Report) {
  @versions_heard[host] = report.version
  @unconfirmed[host].retain(order => order.number >= report.orders_done)
  @views[host] = Model.reported(report.room)
  for order in @unconfirmed[host] {
    _ = @views[host].obey(order, now)
    @views[host].start_holds(now)
  }
}

// Returns whether the order should work.
pub fn Beliefs.add_order(edit self, now: Duration, host: Int, order: Order) -> Bool {
  @unconfirmed[host].push(order)
  @just_ordered.push(host)
  @views[host].obey(order, now)
}

// A machine starts what it can once it has carried out all the orders that were sent together.
pub fn Beliefs.end_step(edit self, now: Duration) {
  for host in replace(edit @just_ordered, []) { @views[host].start_holds(now) }
}

// The jobs on a machine that aren't known to have started.
pub fn Beliefs.unstarted(self, host: Int) -> List<Job> {
  @views[host].line() + @unconfirmed[host].map(order => order.job)
}
