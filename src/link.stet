// The scheduler's side of its conversation with one machine.
import ./jobs { Job, JobId }
import ./promises { Promise }
import ./protocol { Action, Departure, Dispatch, Order, Report }

pub type Link {
  pub readonly unconfirmed: List<Order> = [],
  pub readonly orders_made: Size = 0,
  pub readonly version_seen: Size = 0,
  pub readonly send_at: Duration? = none,
}
  // The orders have no gap at which the machine would stop, and no number is used twice.
  claim counts_up_to(@unconfirmed, @orders_made)
  // An order that isn't confirmed will be sent again.
  claim @unconfirmed.is_empty() or @send_at is not none

pub spec fn counts_up_to(orders: [Order], end: Int) -> Bool {
  every at, order in orders { order.number == end - orders.size + at }
}

pub fn Link.new() -> Link { Link {} }

// Whether this is `before`, with any new orders at its end.
pub spec fn Link.adds_to(self, before: Link) -> Bool {
  before.unconfirmed.is_prefix_of(@unconfirmed)
    and @orders_made - @unconfirmed.size == before.orders_made - before.unconfirmed.size
    and @version_seen == before.version_seen
}

pub fn Link.add_order(
  edit self,
  action: Action,
  job: Job,
  take victims: List<JobId>,
  now: Duration,
  promise: Promise?,
) -> Order {
  claim result.action == action
    and result.job == job
    and @unconfirmed == old @unconfirmed + [result]
  claim @adds_to(old self) and @send_at == now

  order = Order { number: @orders_made, job, victims, action, promise }
  @orders_made += 1
  @unconfirmed.push(order)
  @send_at = now
  order
}

// The departures that the scheduler hasn't acted on.
pub spec fn Link.unheard(self, departures: [Departure]) -> [Departure] {
  departures.filter(departure => departure.version > @version_seen)
}

// An order is only dropped when a new report confirms it.
pub spec fn Link.has_heard(self, report: Report, before: Link) -> Bool {
  @orders_made == before.orders_made
    and @version_seen == max(report.version, before.version_seen)
    and @unconfirmed
      == if report.version > before.version_seen {
        before.unconfirmed.filter(order => order.number >= report.orders_done)
      } else {
        before.unconfirmed
      }
}

pub fn Link.hear(edit self, report: Report, now: Duration) {
  claim @has_heard(report, old self)

  // Even a repeated report is answered, since the last answer may have been lost.
  claim @send_at == now

  @send_at = now
  if report.version <= @version_seen { return }
  @version_seen = report.version
  proof confirming_leaves_no_gap(@unconfirmed, @orders_made, report.orders_done)
  @unconfirmed.retain(order => order.number >= report.orders_done)
}

pub spec fn Link.is_stated_by(self, dispatch: Dispatch) -> Bool {
  dispatch.orders == @unconfirmed and dispatch.version_seen == @version_seen
}

// Returns the message to send, if one is due.
pub fn Link.dispatch(edit self, now: Duration, retry_after: Duration) -> Dispatch? {
  claim (result is not none) == (old @send_at is some(due) and due <= now)
  claim if result is some(dispatch) { @is_stated_by(dispatch) }
  claim @adds_to(old self) and @unconfirmed == old @unconfirmed

  if (try @send_at) > now { return none }
  @send_at = if @unconfirmed.is_empty() { none } else { now + retry_after }
  Dispatch { orders: @unconfirmed, version_seen: @version_seen }
}

proof fn confirming_leaves_no_gap(orders: [Order], end: Int, done: Int) {
  require counts_up_to(orders, end)

  spec left = orders.filter(order => order.number >= done)
  claim counts_up_to(left, end)

  if orders.size > 0 {
    confirming_leaves_no_gap(orders[..orders.size - 1], end - 1, done)
  }
}
