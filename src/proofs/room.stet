// Lemmas for room.stet.
part of room

spec fn frees(wanted: Resources, leavers: [Leaver]) -> Bool {
  wanted.cpu <= leavers.sum(l => l.job.needs.cpu)
    and wanted.memory <= leavers.sum(l => l.job.needs.memory)
}

// Once a leaver has exited, so have those before it. Until then, none of those after it has.
proof fn freed_in_order(
  wanted: Resources,
  leavers: [Leaver],
  in_order: [Leaver],
  at: Int,
  time: Duration,
) {
  require is_permutation(in_order, leavers), 0 <= at < in_order.size
  require every l in in_order[..at + 1] { l.exits_at <= in_order[at].exits_at }
  require every l in in_order[at..] { in_order[at].exits_at <= l.exits_at }
  claim if in_order[at].exits_at <= time and frees(wanted, in_order[..at + 1]) {
    is_freed(wanted, leavers, time)
  }

  claim if time < in_order[at].exits_at and is_freed(wanted, leavers, time) {
    frees(wanted, in_order[..at])
  }

  prove is_freed(wanted, leavers, time) == is_freed(wanted, in_order, time)

  cut = if in_order[at].exits_at <= time { at + 1 } else { at }
  freed_in_parts(wanted, in_order[..cut], in_order[cut..], time)
}

proof fn freed_in_parts(wanted: Resources, early: [Leaver], late: [Leaver], time: Duration) {
  claim if frees(wanted, early) and every l in early { l.exits_at <= time } {
    is_freed(wanted, early + late, time)
  }

  claim if is_freed(wanted, early + late, time) and every l in late { l.exits_at > time } {
    frees(wanted, early)
  }
}

proof fn eviction_frees_nothing(
  tenants: [Tenant],
  leavers: [Leaver],
  choice: Choice,
  hold: Tenant,
  now: Duration,
) {
  require is_permutation(choice.kept + choice.victims, tenants), hold.is_held()

  spec leaving = leavers + shutting_down(choice.victims, now)
  claim cpu_in_use(choice.kept + [hold], leaving) == cpu_in_use(tenants, leavers)
  claim memory_in_use(choice.kept + [hold], leaving) == memory_in_use(tenants, leavers)

  victims_keep_their_space(choice.victims, now)
}

proof fn victims_keep_their_space(evicted: [Tenant], now: Duration) {
  claim cpu_in_use([], shutting_down(evicted, now)) == cpu_in_use(evicted, [])
  claim memory_in_use([], shutting_down(evicted, now)) == memory_in_use(evicted, [])

  if evicted.size > 0 { victims_keep_their_space(evicted[..evicted.size - 1], now) }
}

proof fn eviction_loses_nobody(
  tenants: [Tenant],
  leavers: [Leaver],
  choice: Choice,
  hold: Tenant,
  now: Duration,
) {
  require is_permutation(choice.kept + choice.victims, tenants), not hold.is_reservation
  require every tenant in tenants { tenant.is_held() or not tenant.is_reservation }
  claim every id: JobId {
    copies_among(choice.kept + [hold], leavers + shutting_down(choice.victims, now), id)
        + holds_of(id, choice.victims)
      == copies_among(tenants, leavers, id) + Int(hold.job.id == id)
  } by {
    each_victim_leaves(choice.victims, now, id)
  }
}

proof fn each_victim_leaves(evicted: [Tenant], now: Duration, id: JobId) {
  require every victim in evicted { victim.is_held() or not victim.is_reservation }
  claim shutting_down(evicted, now).count(leaver => leaver.job.id == id) + holds_of(id, evicted)
    == evicted.count(tenant => tenant.job.id == id and not tenant.is_reservation)

  if evicted.size > 0 { each_victim_leaves(evicted[..evicted.size - 1], now, id) }
}
