# Reviews

"Keep the starts that were planned" has since mended bugs 1 to 4 and question A. The owner accepted B
to F, which NOTES.md records.

## 2027-01-07, at 969583d (after "Let small jobs go ahead")
I read the program and tried cases by hand. I replayed the timelines of 150,000 random runs, on
perfect and faulty networks and some stopped early, against separate bookkeeping. None panicked, hung,
overfilled a machine, lost or doubled a job, evicted for a job that wasn't more important, or cut a
shutdown short. In 11,406 holds of stopped runs, the time given was when the job did start. I also
tried odd times, numbers and line ends, a wave of 6,400 urgent jobs on 100 full machines (11 to 35 s),
and 6,000 holds with 100 emptied machines to move to (2 to 4 s).

The scenarios below are run with `--loss 0 --repeat 0 --delay 0s`. Bugs 1 and 2 also show on the
default network.

### Bugs
**1. A job that's sent to spare space waits an hour, if a less important job arrives at the same instant.**

    machine a cpu=10 memory=10
    job slow cpu=5 memory=5 priority=1 shutdown=1h
    job quick cpu=3 memory=3 priority=2 shutdown=30s
    job big cpu=5 memory=5 priority=90 at=10s
    job pay cpu=2 memory=2 priority=80 at=20s within=5s
    job mail cpu=3 memory=3 priority=50 at=20s within=1m

- Right: pay starts at 20s and mail at 50s, and both meet their limits. The space is spare when pay
  reaches the machine, and the ticket says that it starts then. That's also what the scheduler plans,
  and what happens if mail arrives 1ms later. Without mail, pay starts at 20s too.
- Seen: "scheduler sends pay to a, which has room", and quick is evicted so that mail can start "by
  80.000s". Then a only holds space for both, and big starts at 50s. Both start at 3610s and miss their
  limits. No message was lost or late, nothing else arrived or finished, and the timeline never warns
  that a limit can't be met.

**2. A job that's placed in time loses its space to an equal, and misses its limit.**

    machine a cpu=19 memory=19
    job slow cpu=12 memory=12 priority=1 shutdown=1h
    job quick cpu=5 memory=5 priority=2 shutdown=5m
    job brief cpu=2 memory=2 priority=95 runs=2m
    job big cpu=8 memory=8 priority=50 at=10s
    job first cpu=5 memory=5 priority=50 at=20s within=10m
    job top cpu=2 memory=2 priority=90 at=30s
    job pay cpu=2 memory=2 priority=50 at=40s within=10m

- Right: pay starts by 640s, by rule 9. It's placed to start at 320s, as `--until 1m` shows, when top
  has already made first late. NOTES.md says that its space is then kept from its equals, and README.md
  that an equal hold never makes it miss its limit. No more important job comes after it. If brief
  never finishes, pay does start at 320s.
- Seen: brief finishes at 120s, which only frees space. At 320s first takes pay's space, and pay starts
  at 3610s and misses its limit, with no warning.

**3. A file whose lines end in a bare CR can be read as empty.** This is minor, and was known, but
wasn't written down here.

    printf '# my cluster\rmachine a cpu=4 memory=4\rjob x cpu=1 memory=1 priority=1\r' | tmp/main

- Right: x runs on a, or the file is refused with exit code 1, as it is without the comment.
- Seen: no machines, "Jobs: 0 running, 0 finished, 0 waiting.", and exit code 0.

### For the owner to decide
The first three follow from open questions in NOTES.md. Each of the four costs a job its limit.

**A. Should giving a job a limit ever make it miss that limit?** (NOTES.md's third question.)

    machine a cpu=10 memory=10
    machine b cpu=2 memory=1
    job slow cpu=6 memory=6 priority=1 shutdown=1h
    job old cpu=2 memory=2 priority=2 shutdown=10m
    job web cpu=2 memory=1 priority=50 shutdown=1m
    job big cpu=8 memory=8 priority=90 at=10s
    job pay cpu=2 memory=1 priority=80 at=20s within=5s

Without `within`, pay evicts old and starts at once. With it, pay evicts the more important web, waits
60s and misses. The timeline says both "Without its limit, it would replace old on a, and wait 0s" and
"can't meet the limit of pay". The ticket has the scheduler count on going ahead in meeting a limit, so
I'd change this.

**B. May a small job take space that a hold would have used after a finish?** (The first question.)

    machine a cpu=10 memory=10
    job slow cpu=6 memory=6 priority=1 shutdown=1h
    job brief cpu=2 memory=2 priority=95 runs=1m
    job big cpu=4 memory=4 priority=90 at=10s within=2m
    job small cpu=2 memory=2 priority=10 at=20s

Without small, big starts at 60s and meets its limit. With it, big starts at 3610s and misses, although
small is less important and would exit at once.

**C. May a less important job's eviction cost a job its limit?** (The second question.)

    machine a cpu=16 memory=16
    job slow cpu=8 memory=8 priority=1 shutdown=1h
    job quick cpu=4 memory=4 priority=2 shutdown=5m
    job other cpu=4 memory=4 priority=3 shutdown=6m
    job big cpu=8 memory=8 priority=90 at=10s
    job pay cpu=4 memory=4 priority=80 at=20s within=10m
    job low cpu=4 memory=4 priority=10 at=30s

Without low, pay starts at 320s and meets its limit. With it, other is evicted, which lets big start at
390s in the space that pay was waiting for. Pay starts at 3610s, with no warning. Rule 9 allows this,
since big is more important, but it was placing low that did it.

**D. Who gets the space when a job finishes just as an urgent one arrives?**

    machine a cpu=10 memory=10
    job slow cpu=8 memory=8 priority=1 shutdown=1h
    job brief cpu=2 memory=2 priority=95 runs=1m
    job big cpu=6 memory=6 priority=90 at=10s
    job low cpu=2 memory=2 priority=10 at=20s
    job pay cpu=2 memory=2 priority=80 at=1m within=5s

At 60s low goes ahead before pay's order reaches the machine, and pay waits until 3610s. If it arrives
at 59s, it starts at 60s. That's fair for a machine that acts alone, but NOTES.md says that "a job that
ends as another arrives has made room for it".

## 2027-01-07, at 11227f2 (a second look at the same code)
I looked mostly at moves, slow networks and the command's edges. The findings above are still open,
so the numbers and letters go on from them.

- I made 126,000 random runs that were built to move holds, with delays of up to 30s and losses of up
  to 80%. None panicked or hung. They led to bug 4.
- In 36,000 of them, `--waits` agreed with the timeline. Those on a faulty network were also stopped
  in the middle of moves, and printed the start of the full timeline. Those on a perfect one kept
  their waits with huge amounts, extreme priorities, every arrival 3,000 years later, every message
  repeated, or an added job that needs nothing or fits nowhere. A very loose limit acted as none.
- I found nothing wrong with a byte-order mark, names in other scripts, a doubled scenario, odd option
  values, a folder as the file, a closed input, a full disk, or the output piped back in.
- Moving 4,000 holds to one machine takes 6 to 9 s, and 16,000 among 500 machines about 23 s. Delays
  of seconds, or heavy loss, at most doubled the runs that I timed. An overfull cluster of 10,000
  machines and 50,000 jobs takes about 80 s. README.md doesn't say that the time grows with machines
  times jobs.

The scenarios are run with `--loss 0 --repeat 0 --delay 0s`, unless it says otherwise.

### Bugs
**4. A moving job loses both its hold and its new space, because two less important jobs arrive.**

    machine a cpu=2 memory=2
    machine b cpu=13 memory=13
    job old cpu=2 memory=2 priority=1 shutdown=2m
    job slow cpu=6 memory=6 priority=2 shutdown=1h
    job web cpu=5 memory=5 priority=3
    job brief cpu=2 memory=2 priority=95 at=1s runs=59s
    job big cpu=6 memory=6 priority=90 at=10s
    job pay cpu=2 memory=2 priority=80 at=20s
    job mid cpu=2 memory=2 priority=20 at=1m
    job low cpu=1 memory=1 priority=10 at=1m

- Right: pay starts on b at 60s, as it does without mid or without low, or at worst on a at 140s, as
  `--until 59s` says. By rules 4 and 8, less important jobs get neither its held space nor the space
  that it's moving to. No job that's more important than pay arrives after it.
- Seen: at 60s b confirms the space, and the scheduler "moves pay from a to b". In the same instant it
  gives pay's hold to mid, and evicts web on b for low. That lets big start, and then "b starts low
  ahead of pay, in spare space". The move is called off. So low runs at 60s, mid runs at 140s in what
  was pay's hold, and pay waits until 3610s.
- If pay has `within=3m` and mid has priority 80, pay misses the limit that its hold would have met.
- It shows on the default network too, with `at=60.15s` for mid and low (seed 1, and 31 of 100 seeds).
- NOTES.md lets a more important job "come to need" the new space, as big does here and in question C.
  I count this as a bug anyway: it's the scheduler's own order for low that undoes the move, which
  leaves pay an hour worse off than staying put, and both less important jobs ahead of it.

### For the owner to decide
**E. Should room that's being freed go to a less important job, while a hold waits an hour?**

    machine a cpu=4 memory=4
    machine b cpu=5 memory=5
    job slow cpu=4 memory=4 priority=1 shutdown=1h
    job web cpu=5 memory=5 priority=2 shutdown=5s
    job pay cpu=4 memory=4 priority=90 at=10s
    job filler cpu=4 memory=4 priority=1 at=15s
    job top cpu=1 memory=1 priority=95 at=20s within=10s

Without filler, pay moves to b and starts at 25s. With it, filler starts there at 25s, and pay at
3610s, on the default network too. A queued job can take room that's still being freed, but a hold
only moves to room that's free now, so the queued job gets there first, whatever its priority. That
keeps rule 6 as written. But it's what "Start urgent jobs in time" complained of, that a job can "wait
an hour on its hold while a less important job gets an empty machine", so I'd change it.

**F. May a job be evicted for want of the space that a moving job is about to give up?** Run this one
on the default network.

    machine a cpu=4 memory=4
    machine b cpu=5 memory=9
    machine c cpu=4 memory=4
    job slow cpu=4 memory=4 priority=1 shutdown=1m
    job batch cpu=4 memory=4 priority=2 at=1s
    job web cpu=4 memory=4 priority=20 shutdown=5s at=2s
    job pay cpu=3 memory=3 priority=90 at=10s
    job top cpu=2 memory=6 priority=95 at=20s

At 25.067s one report says that web has exited, and that pay could move to b. Until b answers, pay
counts on both a and b, so web evicts batch. 51ms later a has room for web. This takes no bad luck:
batch is evicted with each of 100 seeds, and not on a perfect network. Rule 2's "knows to have room"
allows it, but NOTES.md doesn't say that a moving job takes up room on two machines.
