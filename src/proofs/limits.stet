// Lemmas for limits.stet.
part of limits

spec fn frees(wanted: Resources, leavers: [Leaver]) -> Bool {
  wanted.cpu <= leavers.sum(l => l.job.needs.cpu)
    and wanted.memory <= leavers.sum(l => l.job.needs.memory)
}

// Once a leaver has exited, so have those before it. Until then, none of those after it has.
proof fn freed_in_order(
  wanted: Resources,
  leavers: [Leaver],
  in_order: [Leaver],
  at: Int,
  time: Duration,
) {
  require is_permutation(in_order, leavers), 0 <= at < in_order.size
  require every l in in_order[..at + 1] { l.exits_at <= in_order[at].exits_at }
  require every l in in_order[at..] { in_order[at].exits_at <= l.exits_at }
  claim if in_order[at].exits_at <= time and frees(wanted, in_order[..at + 1]) {
    is_freed(wanted, leavers, time)
  }

  claim if time < in_order[at].exits_at and is_freed(wanted, leavers, time) {
    frees(wanted, in_order[..at])
  }

  cut = if in_order[at].exits_at <= time { at + 1 } else { at }
  freed_in_parts(wanted, in_order[..cut], in_order[cut..], time)
}

proof fn freed_in_parts(wanted: Resources, early: [Leaver], late: [Leaver], time: Duration) {
  claim if frees(wanted, early) and every l in early { l.exits_at <= time } {
    is_freed(wanted, early + late, time)
  }

  claim if is_freed(wanted, early + late, time) and every l in late { l.exits_at > time } {
    frees(wanted, early)
  }
}
