// Lemmas for room.stet.
part of room

proof fn eviction_frees_nothing(
  tenants: [Tenant],
  leavers: [Leaver],
  choice: Choice,
  hold: Tenant,
  now: Duration,
) {
  require is_permutation(choice.kept + choice.victims, tenants), hold.is_held()

  spec leaving = leavers + shutting_down(choice.victims, now)
  claim cpu_in_use(choice.kept + [hold], leaving) == cpu_in_use(tenants, leavers)
  claim memory_in_use(choice.kept + [hold], leaving) == memory_in_use(tenants, leavers)

  victims_keep_their_space(choice.victims, now)
}

proof fn victims_keep_their_space(evicted: [Tenant], now: Duration) {
  claim cpu_in_use([], shutting_down(evicted, now)) == cpu_in_use(evicted, [])
  claim memory_in_use([], shutting_down(evicted, now)) == memory_in_use(evicted, [])

  if evicted.size > 0 { victims_keep_their_space(evicted[..evicted.size - 1], now) }
}

proof fn eviction_loses_nobody(
  tenants: [Tenant],
  leavers: [Leaver],
  choice: Choice,
  hold: Tenant,
  now: Duration,
) {
  require is_permutation(choice.kept + choice.victims, tenants), not hold.is_reservation
  require every tenant in tenants { tenant.is_held() or not tenant.is_reservation }
  claim every id: JobId {
    copies_among(choice.kept + [hold], leavers + shutting_down(choice.victims, now), id)
        + holds_of(id, choice.victims)
      == copies_among(tenants, leavers, id) + Int(hold.job.id == id)
  } by {
    each_victim_leaves(choice.victims, now, id)
  }
}

proof fn each_victim_leaves(evicted: [Tenant], now: Duration, id: JobId) {
  require every victim in evicted { victim.is_held() or not victim.is_reservation }
  claim shutting_down(evicted, now).count(leaver => leaver.job.id == id) + holds_of(id, evicted)
    == evicted.count(tenant => tenant.job.id == id and not tenant.is_reservation)

  if evicted.size > 0 { each_victim_leaves(evicted[..evicted.size - 1], now, id) }
}

// Whether the more important holds have room beside the job whenever they'd have it without.
spec fn Room.leaves_room_for_holds(self, job: Job, now: Duration) -> Bool {
  every time: Duration, priority: Int {
    if time >= now
        and priority > job.priority
        and have_room(priority, time, @idle, @leavers, @tenants) {
      cpu_held(priority, @tenants) + job.needs.cpu <= @idle.cpu + cpu_freed(time, @leavers)
        and memory_held(priority, @tenants) + job.needs.memory
          <= @idle.memory + memory_freed(time, @leavers)
    }
  }
}

// What's allotted and isn't running fits in the space that's idle or being freed.
proof fn holds_fit_in_the_end(room: Room) {
  claim cpu_held(Int.min_value(), room.tenants) <= room.idle.cpu + cpu_in_use([], room.leavers)
  claim memory_held(Int.min_value(), room.tenants)
    <= room.idle.memory + memory_in_use([], room.leavers)
}

proof fn all_fit_in_the_end(room: Room, slots: [Slot]) {
  require is_permutation(slots.map(slot => slot.hold), room.tenants.filter(t => t.is_held()))
  claim every time: Duration {
    if every leaver in room.leavers { leaver.exits_at <= time } {
      fit_at(time, slots, room.idle, room.leavers)
    }
  }

  slots_match_holds(slots, room.tenants, Int.min_value())
  holds_fit_in_the_end(room)
}

proof fn only_victims_are_waited_for(room: Room, slots: [Slot], now: Duration) {
  require room.is_forecast_by(slots, now)
  claim if room.leavers.is_empty() {
    every tenant in room.tenants {
      if tenant.is_held() {
        room.idle.covers(tenant.job.needs)
          and any slot in slots { slot.hold == tenant and slot.starts_at == now }
      }
    }
  }

  if room.leavers.is_empty() {
    slots_match_holds(slots, room.tenants, Int.min_value())
    line.start_in_time(slots, Int.min_value(), now, room.idle, room.leavers, now)
  }
}

proof fn going_ahead_delays_nobody(room: Room, slots: [Slot], starter: Slot, now: Duration) {
  require room.is_forecast_by(slots, now), slots.has(starter), starter.starts_at == now
  claim room.leaves_room_for_holds(starter.hold.job, now)

  job = starter.hold.job
  prove every time: Duration, priority: Int {
    if time >= now
        and priority > job.priority
        and have_room(priority, time, room.idle, room.leavers, room.tenants) {
      cpu_held(priority, room.tenants) + job.needs.cpu
          <= room.idle.cpu + cpu_freed(time, room.leavers)
        and memory_held(priority, room.tenants) + job.needs.memory
          <= room.idle.memory + memory_freed(time, room.leavers)
    }
  } by {
    slots_match_holds(slots, room.tenants, priority)
    line.leaves_room(slots, starter, priority, time, room.idle, room.leavers, now)
  }
}

proof fn slots_match_holds(slots: [Slot], tenants: [Tenant], priority: Int) {
  require is_permutation(slots.map(slot => slot.hold), tenants.filter(t => t.is_held()))
  claim line.cpu_wanted(priority, slots) == cpu_held(priority, tenants)
  claim line.memory_wanted(priority, slots) == memory_held(priority, tenants)

  holds = tenants.filter(t => t.is_held())
  permutation_sum(slots.map(slot => slot.hold), holds, t => if t.job.priority >= priority {
    t.job.needs.cpu
  } else {
    0
  })

  permutation_sum(slots.map(slot => slot.hold), holds, t => if t.job.priority >= priority {
    t.job.needs.memory
  } else {
    0
  })
}
