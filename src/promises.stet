// Keeps a job's space from its equals. Holds of one priority get space in the order that they were
// admitted, so one in front that comes to fit sooner could take the space in which another was to
// go ahead of it. A *promise* stops that, for a job that has to start by some time.
//
// 1. A job gets one if it's placed in time for its limit, or has space reserved for a move.
// 2. Each forecast of the line sets such jobs' space aside by `keep_each`, before any of their
//    equals has its turn. Jobs start by that forecast.
// 3. After each order and each departure, the machine takes in `changes`, so that the next one
//    can't let an equal take what a job counts on.
// 4. The promise ends when the job starts, or its due time has passed.
import ./jobs { Job, Tenant }
import ./line { Slot }
import ./outlook
import ./placement { Plan }
import ./room { Leaver, Room }

pub type Due =
  | by(Duration)
  | at_once  // A moving job has to be able to start whenever it gets here.

// How far a hold's equals have to make way for it.
pub type Standing =
  | in_turn  // They don't, since its place in line is enough.
  | kept     // They can't take the space that it needs from its due time on.
  | lapsed   // The same, but a more important job has made it late, so `kept` equals come first.

pub data Promise { due: Due, standing: Standing }

// What a job is promised, if its plan starts it by `due`. An equal hold that would wait past that
// might come to start sooner, even while the order is on its way, so the job's space is then kept.
pub fn for_plan(plan: Plan, room: Room, job: Job, now: Duration, due: Duration) -> Promise? {
  if now + plan.wait > due { return none }
  passes_an_equal = outlook.forecast_with(room, job, plan.victims, now)
    .any(slot => slot.hold.job.priority == job.priority and slot.starts_at > due)
  Promise { due: :by(due), standing: if passes_an_equal { :kept } else { :in_turn } }
}

pub const for_reservation = Promise { due: :at_once, standing: :kept }

// What a reservation's promise becomes when its job gets here.
pub fn Promise.on_moving_in(self, now: Duration) -> Promise { Promise { ..self, due: :by(now) } }

// A promise that hasn't ended, with the time that it's for.
data Current { due: Duration, standing: Standing }

fn current(tenant: Tenant, now: Duration) -> Current? {
  promise = try tenant.promise
  due = match promise.due {
    :by(time) => time
    :at_once => now
  }

  if tenant.is_held() and due >= now { Current { due, standing: promise.standing } } else { none }
}

// Whether a tenant's due time has passed between `since` and `now`.
pub fn has_just_ended(tenant: Tenant, since: Duration, now: Duration) -> Bool {
  tenant.promise?.due is some(:by(due)) and since <= due < now
}

// Whether a tenant's equals may have to make way for it.
pub fn binds_equals(tenant: Tenant, now: Duration) -> Bool {
  current(tenant, now) is some(promise) and promise.standing != :in_turn
}

// Passes `keep` the position and due time of each of these equals whose space is set aside, with
// the strongest promise first.
pub fn keep_each(equals: [Tenant], now: Duration, keep: fn(Int, Duration)) {
  for standing in [Standing.kept, :lapsed] {
    for at, equal in equals {
      if equal.promise?.standing == standing and current(equal, now) is some(promise) {
        keep(at, promise.due)
      }
    }
  }
}

// Whether it's worth making the forecast that `changes` needs. With nobody leaving, no hold is
// late, and that can only be news for a reservation.
pub fn may_change(tenants: [Tenant], leavers: [Leaver], now: Duration) -> Bool {
  tenants.any(
    tenant => tenant.is_reservation or (not leavers.is_empty() and current(tenant, now) is not none)
  )
}

// The new promise of each hold whose standing changes, by its turn. The slots are in the order of
// the line, and the changes move none of them.
pub fn changes(slots: [Slot], now: Duration) -> Map<Size, Promise> {
  var found = Map<Size, Promise>()
  for equals in slots.chunks_by(slot => slot.hold.job.priority) {
    // The latest start of an equal that would get the space first, if it came to fit there.
    var last_rival =
      equals.filter(slot => has_lapsed(slot, now)).map(slot => slot.starts_at).max() else now
    for slot in equals {
      if slot.hold.promise is some(promise) {
        standing = standing_of(slot, last_rival, now) else promise.standing
        if standing != promise.standing { found[slot.hold.turn] = Promise { ..promise, standing } }
      }

      last_rival = max(last_rival, slot.starts_at)
    }
  }

  found
}

// The standing that a hold should have, or none if its promise has ended.
fn standing_of(slot: Slot, last_rival: Duration, now: Duration) -> Standing? {
  promise = try current(slot.hold, now)
  if has_lapsed(slot, now) { return :lapsed }

  needs_keeping = slot.starts_at <= promise.due < last_rival
  if needs_keeping or promise.standing != :in_turn { :kept } else { :in_turn }
}

// A job that has been made late stays behind the equals that haven't. But a move begins whenever
// its reservation is ready, so that has to be safe again then.
fn has_lapsed(slot: Slot, now: Duration) -> Bool {
  promise = current(slot.hold, now) else return false
  match promise.standing {
    :in_turn => false
    :kept => slot.starts_at > promise.due
    :lapsed => slot.starts_at > promise.due or not slot.hold.is_reservation
  }
}
