import random
import ./orders { carry_out }
import ./protocol { Order }
import ./samples { busy_room, job }

test "a job's wait is the one that it has once its order is carried out" (seed: Int) {
  var rng = random.new(seed)
  for _ in 0..200 {
    before = busy_room(edit rng)
    wanted = job(99, rng.below(9), rng.below(9), memory: rng.below(9))
    now = rng.below(3) * 1s
    named = before.tenants.map(tenant => tenant.job.id).filter(_ => rng.below(4) > 0)

    var after = copy before
    receipt = carry_out(Order { number: 0, job: wanted, victims: named }, edit after, now)
    :placed(choice) = receipt.answer else continue
    expect after.forecast(now).first_where(slot => slot.hold.job == wanted)?.starts_at
      == now + longest_wait(before, wanted, choice.victims, now)
  }
}
