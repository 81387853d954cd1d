# makeroom

makeroom simulates a scheduler for a shared cluster. When an urgent job arrives and the cluster is
full, the scheduler evicts less important jobs to fit it. You describe the machines and the jobs, and
makeroom tells you who was evicted and why, and why any job is still waiting.

## An example
These commands build the program, and run three jobs on two machines, over a network with no faults.

```sh
stet build
tmp/main --loss 0 --repeat 0 --delay 0s <<END
machine a cpu=8 memory=8
machine b cpu=4 memory=8
job batch cpu=4 memory=2 priority=1 shutdown=30s
job web cpu=4 memory=2 priority=50 runs=20s
job pay cpu=6 memory=2 priority=90 at=10s
END
```

The output is a timeline, and then a summary.

```text
    0.000s  batch (priority 1) arrives, and needs 4 cpu and 2 memory
    0.000s  web (priority 50) arrives, and needs 4 cpu and 2 memory
    0.000s  scheduler sends web to b, which has room
    0.000s  scheduler sends batch to a, which has room
    0.000s  a starts batch
    0.000s  b starts web
   10.000s  pay (priority 90) arrives, and needs 6 cpu and 2 memory
   10.000s  scheduler sends pay to a, in place of batch: no machine has room, and no other could make it
   10.000s  a evicts batch (priority 1) for pay (priority 90), which would otherwise be 2 cpu short
   10.000s  a holds 6 cpu and 2 memory for pay
   20.000s  b finishes web
   40.000s  a has shut down batch
   40.000s  a starts pay
   40.000s  scheduler hears that batch is off a, and queues it again
   40.000s  scheduler sends batch to b, which has room
   40.000s  b starts batch

Settled at 40.000s. Messages: 16 sent, 0 lost, 0 repeated.

machine  cpu  memory  running
a        6/8     2/8  pay
b        4/4     2/8  batch

Jobs: 2 running, 1 finished, 0 waiting.
```

## The words that are used here
- A **victim** is a job that's evicted to make room for another, as batch is above. It keeps its
  space until it has shut down, and is then placed again.
- A **hold** is space that a machine keeps for a job that can't start yet, such as pay. The word
  also stands for that job. A machine's holds wait in a line, with the most important in front.
- A job's **equals** are the other jobs with the same priority. They can't evict it.
- A held job **moves** if another machine could start it at once. That machine reserves the space,
  the old one then gives up the hold, and only then is the job sent on.
- **Spare** space is idle space that a job can keep without making any hold in front of it start
  later. A job starts as soon as its machine has enough, so it may **go ahead** of those holds.
- A job's **limit** says how soon after arriving its first start is due.

## Running it
Give `tmp/main` the name of a file, or send the text to its standard input. It has a line for each
machine and each job. `#` starts a comment, and a line ends in LF, CR LF or a bare CR.

    machine north cpu=8 memory=32
    job payments cpu=7 memory=20 priority=90 shutdown=30s at=10s runs=1m within=45s

Amounts are whole numbers, in any unit, and a higher `priority` is more important. The rest is
optional.

| Field | What it says | Default |
|-|-|-|
| `shutdown` | how long the job takes to exit when it's evicted | 0s |
| `at` | when it arrives | 0s |
| `runs` | how long it takes to finish | forever |
| `within` | its limit | none |

If a job would miss its limit, the scheduler passes over slow victims and late room to meet it, or
else the earliest later time that it can. It only does so if the job then starts sooner. The summary
names the limits that were missed.

The scheduler and the machines talk over a network that loses, delays and repeats messages. The same
input and options always give the same run.

| Option | What it sets | Default |
|-|-|-|
| `--loss` | how many messages in 100 are lost | 10 |
| `--repeat` | how many in 100 of the rest arrive twice | 5 |
| `--delay` | the longest that a message takes | 50ms |
| `--seed` | which faults happen | 1 |
| `--until` | when the run stops | when nothing more can happen |

For instance, `tmp/main examples/rush.txt --loss 25 --until 25s` stops while space is held, and says
what each job is waiting for.

`--waits` prints only a line for each job. That says where it first started, how long after arriving,
and how often it was evicted while running. It also says whether its limit was `met`, was `missed`, or
is still `open` because the run was stopped before it was due. A `-` means that the job hasn't
started, or has no limit. For the example above, it prints this.

    job machine waited evictions limit
    batch a 0.000s 1 -
    web b 0.000s 0 -
    pay a 30.000s 0 -

The exit code is 0 even if jobs are left waiting. It's 1 for a mistake in the scenario, 2 for a bad
option or a file that can't be read, and 3 if output was lost.

## Limits
- A job that goes ahead can cost a hold the luck of an early finish, since no wait counts on a
  finish.
- A later eviction, even for a less important job, can let a more important hold start in space that
  a held job was waiting for. That job may then miss its limit, with no warning.
- A hold may take the space of a job that finishes just as a more important one arrives.
- A hold only moves to room that's free now, so a less important job may get room that's still being
  freed.
- A moving job takes up room on both machines until the new one answers, so another job may be
  evicted for want of that room.
- A small job may wait beside idle space that a hold will need, however briefly it would run.
- A hold that comes to fit sooner may take the space in which an equal was to go ahead of it, unless
  that job's limit depends on the space, or it's reserved for a move. A more important hold takes it
  even then.
- An eviction that could undo a move waits until the move is over, and so does the queue behind it.
  On a slow network, that takes a few round trips.
- The running time grows with machines times jobs. See "Speed".

## What's proved, and what's only tested
The proofs say what can't go wrong. None says that a run makes progress, or that it can't panic.

What's proved of a machine holds whatever orders it gets, but goes by the sizes, priorities and times
that its account of its space is told. What's proved of the choice of a machine goes by the
scheduler's view of the cluster. It's only tested that those are right, that a machine passes its
account the right time and names, and that it wakes on time.

**No job is lost or runs twice.**
- *Proved:* Whichever messages are lost, delayed, reordered or repeated, each job is in exactly one
  place, even during a move. It can't start in reserved space until it's sent there.
- *Only tested:* A job gets any further, and only finishes after its whole running time.

**Only less important jobs are evicted, and no more than are needed.**
- *Proved:* A job is only evicted, or has its hold or reservation taken, for one of strictly higher
  priority whose order names it. No victim could have stayed with that job still fitting, at the
  moment of its eviction. The order is refused exactly when the less important jobs that it names
  aren't enough. No victims are named if some machine has room, unless the job has a limit, and the
  room that it would otherwise get is freed too late.
- *Only tested:* The gentlest victims are chosen, and the best machine wins.

**A machine is never overfull, and a victim gets its time.**
- *Proved:* The jobs that are running or shutting down never exceed the capacity, and no space is
  allotted twice. Each running victim is due to exit after its own shutdown time, and doesn't exit
  sooner. A later eviction doesn't change that time.
- *Only tested:* It exits no later.

**Held space never goes to a less important job.**
- *Proved:* Starting a job evicts nobody and takes no hold, even if it goes ahead. If all the holds
  and reservations from some higher priority up would have fitted together by some time, they still
  do after the start.
- *Only tested:* A start delays no single hold, not even an equal. No order costs a job an immediate
  start, unless it's for a more important job.

**A held job starts as soon as there's spare space.**
- *Proved:* The forecast of when holds start never overfills the machine. A hold only waits in it for
  lack of space, and never because of a less important hold. If it has a job start now, in idle
  space, the account starts a job when asked, unless it's asked only for more important ones.
- *Only tested:* The machine starts all that it can, and the right one of two equals gets the space.

**A job that could fit isn't left in the queue.**
- *Proved:* The choice finds a machine whenever evicting less important jobs would make room on one,
  even for a job with a limit.
- *Only tested:* Jobs are placed by priority and then by arrival, and are tried again as soon as the
  scheduler could know of room, unless the queue waits for a move. Runs settle.

**The scheduler tries to meet a job's limit.**
- *Proved:* A limit only changes the machine or the victims if the planned wait would end too late,
  and the new one is then shorter. That wait ends, and the victims are gone, by the due time that's
  used.
- *Only tested:* That time is the job's own if it can be met, and else the earliest. A limit changes
  the choice whenever it should. With no loss or delay, a job starts as planned, unless a more
  important one is sent to its machine, or a hold that it was to go ahead of comes to start sooner.
  If it's placed in time, only a more important job makes it late. No proof says that a limit is met.

**A move evicts nobody, and a less important job can't undo it.**
- *Proved:* The orders that make up a move shut nothing down, and remove no job or hold but the
  moving job's own.
- *Only tested:* The scheduler sends only those orders. A hold moves as soon as the scheduler knows
  that another machine could start it at once. Once a job is told to give up its hold, only a more
  important job costs it the new space.

**Messages are sent until they get through.**
- *Proved:* A machine answers each order once, in its turn. It sends a true report after each change,
  and keeps the news that a job has left until that's acknowledged. The scheduler keeps each order
  until a report confirms it, and sends a machine all of its unconfirmed orders, with no gaps. Each
  has a resend pending until it's acknowledged.
- *Only tested:* Resends go out on time.

**The input is read truly, and the output explains the run.**
- *Proved:* Each job gets its own id. The chosen machine and "the next best" differ, and each one's
  victims are less important jobs there. For a job without a limit, an eviction has no next best only
  if no other machine could make room. A job is called too large exactly when it wouldn't fit on any
  empty machine. Given a job's due time, its first start and when the run was stopped, `met`, `missed`
  and `open` are right.
- *Only tested:* Those times are found rightly. The rest of the input is read as you wrote it. Every
  other reason for an eviction, a refusal or a wait is right, wherever a run is stopped.
- *Checked as it runs:* The program panics if the summary finds a job in two places or in none, or a
  held job that has no victim to wait for.

## Finding your way in the code
The program is in src/, and each module's tests are beside it.
- scheduler.stet and machine.stet are the nodes' rules. They talk by the messages in protocol.stet,
  and cluster.stet drives them over network.stet. handover.stet proves that no job is lost.
- serving.stet goes down the scheduler's queue, which is in queue.stet. It picks a machine by
  placement.stet and limits.stet, victims by victims.stet, and a wait by outlook.stet.
- The scheduler's news may be old, so a machine checks each order against its own account,
  room.stet, and may spare a victim or refuse the job. orders.stet carries an order out, both there
  and in the scheduler's view.
- line.stet forecasts when each of a machine's holds starts, and promises.stet says whose space is
  kept from their equals. holds.stet finds the holds that could move, and moves.stet moves them.
- explain.stet writes the timeline, summary.stet the summary, and waits.stet the lines of `--waits`.

src/examples/ has a file of worked examples for each rule. Random runs from generators.tests are
checked by audit.tests, which keeps its own books and uses the slow, plain machine in model.tests. The
audit reads reasons as data, so their wording is only tested by examples. The scripts in test/ try the
built program. `stet prove` checks the proofs, and `stet test --scripts` runs all the tests. NOTES.md
has the finer rules.

## Speed
A run with 100 machines and 5,000 jobs takes about 1 s, and one with 1,000 and 20,000 about 12 s. If
all of those have tight limits and slow shutdowns, there are five times the evictions, and it takes
about 55 s. The time grows with machines times jobs, so an overfull cluster of 10,000 machines and
50,000 jobs takes 50 to 80 s. A batch of 50,000 jobs that queue for 10 machines takes 10 to 15 s.
The time also grows with the square of the queue's length, and of the number of jobs that one
machine runs at once: 5,000 on one machine take 2 s, and 20,000 about 45 s. It grows with the cube
of the number that wait on one machine to go ahead, each at a different exit: 1,000 take 3 to 7 s,
and 2,000 take 20 to 55 s. If thousands of holds on one machine have limits, that takes up to twice
as long.
