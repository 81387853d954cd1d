// Works out when a job would start on a machine, before the order for it is made.
//
// This has to agree with orders.carry_out, followed by a forecast, and outlook.tests checks that it
// does. It doesn't call that, since a placement would then copy the account of every machine.
import ./jobs { Job, Tenant }
import ./line { Slot }
import ./room { Leaver, Room }
import ./victims

// The longest that the job would wait for others to exit.
pub fn longest_wait(room: Room, job: Job, evicted: [Tenant], now: Duration) -> Duration {
  // With nobody leaving yet, the job only waits for its own victims. With no space held, it needs
  // them all.
  if room.leavers.is_empty() and (evicted.is_empty() or room.idle == room.unallotted) {
    return evicted.map(victim => victim.time_to_leave()).max() else 0s
  }

  slot = forecast_with(room, job, evicted, now).last() else panic("the job is last in line")
  slot.starts_at - now
}

// The slots of the holds that would wait in front of the job, and then its own.
pub fn forecast_with(room: Room, job: Job, evicted: [Tenant], now: Duration) -> List<Slot> {
  var holds = room.tenants.filter(other => other.is_held() and other.job.priority >= job.priority)
  var idle = room.idle, leavers = copy room.leavers
  stopping = evicted
    .filter(victim => not victim.is_held())
    .map(victim => Leaver { job: victim.job, exits_at: now + victim.job.shutdown })

  // As in `carry_out`, those that can start now do so before the eviction lets another hold claim
  // their space. So does a moving job, since such an eviction waits until the move is over.
  free = room.free_space(now)
  if not stopping.is_empty() and holds.any(hold => free.covers(hold.job.needs)) {
    slots = line.forecast(idle, leavers, holds, now)
    starting = slots.filter(slot => slot.starts_at == now).map(slot => slot.hold)
    holds = slots.filter(slot => slot.starts_at > now).map(slot => slot.hold)
    idle = victims.space_left(free, starting) else panic("the forecast never overfills a machine")
    leavers.retain(leaver => leaver.exits_at > now)
  }

  holds.push(Tenant { job, turn: room.admitted, started: none })
  line.forecast(idle, leavers + stopping, holds, now)
}
