// Works out which of a machine's holds have their space kept from their equals. That's settled
// after each change to the machine, so that the next change can't let an equal take what a job
// counts on.
import ./jobs { Standing }
import ./line { Slot }

// The new standing of each hold whose standing changes, by its turn. The slots are in the order of
// the line, and the changes move none of them.
pub fn changes(slots: [Slot], now: Duration) -> Map<Size, Standing> {
  var found = Map<Size, Standing>()
  for equals in slots.chunks_by(slot => slot.hold.job.priority) {
    // The latest start of an equal that would get the space first, if it came to fit there.
    var last_rival =
      equals.filter(slot => has_lapsed(slot, now)).map(slot => slot.starts_at).max() else now
    for slot in equals {
      if slot.hold.promise_at(now) is some(promise) {
        standing: Standing = if has_lapsed(slot, now) {
          :lapsed
        } else if promise.standing != :in_turn or slot.starts_at <= promise.due < last_rival {
          :kept
        } else {
          :in_turn
        }

        if standing != promise.standing { found[slot.hold.turn] = standing }
      }

      last_rival = max(last_rival, slot.starts_at)
    }
  }

  found
}

// A job that has been made late stays behind the equals that haven't. But a move begins whenever
// its reservation is ready, so that has to be safe again then.
fn has_lapsed(slot: Slot, now: Duration) -> Bool {
  promise = slot.hold.promise_at(now) else return false
  match promise.standing {
    :in_turn => false
    :kept => slot.starts_at > promise.due
    :lapsed => slot.starts_at > promise.due or not slot.hold.is_reservation
  }
}
