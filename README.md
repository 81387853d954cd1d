# makeroom

A simulated cluster scheduler that evicts less important jobs to fit urgent ones. The scheduler
picks a machine and its victims, the machine holds their space while they shut down, and the victims
get new homes, all over a network that loses, delays and repeats messages. A held job moves if
another machine could start it at once, and a small job goes ahead of a hold in space that the hold
won't need. The output is a timeline that explains each eviction and move, and then a summary that
says why any job is still waiting, and which start limits were missed.

    stet build                                           # writes tmp/main
    tmp/main examples/rush.txt                           # runs until nothing more can happen
    tmp/main examples/rush.txt --loss 25 --until 25s     # stops while space is held

The second run prints, among other lines:

       10.050s  north evicts thumbs (priority 5) for payments (priority 90), which would otherwise be 1 cpu short
       10.050s  north holds 7 cpu and 20 memory for payments
       20.041s  network loses south's order for backup
      payments (priority 90) has space held on north, and waits for reports to shut down, by 40.050s

## Input
A file, or standard input, has a line for each machine and each job. `#` starts a comment. A line
ends in LF, CR LF or a bare CR.

    machine north cpu=8 memory=32
    job payments cpu=7 memory=20 priority=90 shutdown=30s at=10s runs=1m within=45s

Amounts are whole numbers, in any unit. A higher `priority` is more important. The rest is optional:
`shutdown` is how long the job takes to exit when it's evicted (0s), `at` is when it arrives (0s),
`runs` is how long it takes to finish (forever), and `within` is how soon after arriving its first
start is due (no limit). If a job would be late, the scheduler passes over slow victims and late
room to meet its limit, or else the earliest later time that it can. It only does so if the job then
starts sooner.

A job doesn't wait for shutdowns that it has no need of. It starts as soon as its machine has enough
*spare* space, which is idle space that it can keep without making any hold in front of it start later.

       20.000s  a starts small ahead of big, in spare space

`--waits` prints only a line for each job: where it first started, how long after arriving, how often
it was evicted while running, and whether its limit was `met`, was `missed`, or is still `open` because
the run was stopped before it was due. A `-` means that it hasn't started, or has no limit.

    job machine waited evictions limit
    slow a 0.000s 1 -
    pay a 30.000s 0 met

`--loss` (10%), `--repeat` (5%), `--delay` (up to 50ms) and `--seed` set the network, and the same
options always give the same run. The exit code is 0 even if jobs are left waiting, 1 for a mistake
in the scenario, 2 for a bad option or a file that can't be read, and 3 if output was lost.

## Limits
- A job that goes ahead can cost a hold the luck of an early finish, since no wait counts on a
  finish.
- A later eviction, even for a less important job, can let a more important hold start in space that
  a held job was waiting for. That job may then miss its limit, with no warning.
- A hold may take the space of a job that finishes just as a more important one arrives.
- A hold only moves to room that's free now, so a less important job may get room that's still being
  freed.
- A moving job takes up room on both machines until the new one answers, so another job may be
  evicted for want of that room.
- A small job may wait beside idle space that a hold will need, however briefly it would run.
- A hold that comes to fit sooner may take the space in which an equal was to go ahead of it, unless
  that job's limit depends on the space, or it's reserved for a move. A more important hold takes it
  even then.
- An eviction that could undo a move waits until the move is over, and so does the queue behind it.
  On a slow network, that takes a few round trips.
- The running time grows with machines times jobs. See "Speed".

## How it works
- src/scheduler.stet, with src/link.stet, and src/machine.stet are the nodes' rules. They share only
  the messages in src/protocol.stet, and src/cluster.stet drives them over src/network.stet.
- The scheduler plans with src/placement.stet and src/victims.stet. Its news may be old, so a machine
  checks each order against its own account, src/room.stet, and may spare a victim or refuse the job.
- src/line.stet forecasts when each of a machine's holds starts. The machine starts jobs by it, and
  the scheduler and the summary take their waits from it. src/promises.stet says whose space it
  keeps from their equals.
- src/holds.stet finds the holds that could move, and src/moves.stet moves them. The new machine
  reserves the space, the old one then gives up the hold, and only then is the job sent on. An
  eviction that could undo that waits.
- src/waits.stet keeps each job's first start and evictions, for `--waits` and the summary.

## What's proved
The proofs say what can't go wrong. None says that a run makes progress, or that it can't panic.

**Of the whole cluster** (src/cluster.stet, argued in src/handover.stet), whichever messages are lost,
delayed, reordered or repeated:
- Each job is always in exactly one place: yet to arrive, queued, on its way to one machine, on one,
  on its way back, or finished. So none runs in two places or drops out of the books, even by a
  move. Space that's reserved for a job isn't a place, and the job can't start in it until it's
  sent there.

That a job gets any further, and that it only counts as finished after its whole running time, are
only tested.

**Of a machine's account of its space** (src/room.stet), whatever orders it's given:
- A job is only evicted, or has its hold or reservation taken, for one of strictly higher priority
  whose order names it.
- No victim could have stayed with the urgent job still fitting, at the moment of its eviction.
- The jobs that are running or shutting down never exceed the machine's capacity.
- No space is allotted twice. Starting a job evicts nobody and takes no hold, even if it goes ahead.
- No job starts in space that more important holds and reservations need. This is proved of them as a
  group: if all the holds from some higher priority up would have fitted together by some time, they
  still do. That no single hold is delayed is only tested, such as the first of two with the same
  priority, one that will itself go ahead, or an equal of the job that starts.
- The forecast of when the holds start (src/line.stet) never overfills the machine. A hold only waits
  in it for lack of space, and never because of a less important hold. Which of two equals gets the
  space is only tested.
- If the forecast has a job start now, and its space is idle, the account starts a job when asked,
  unless it's asked only for more important ones.
- An order to place a job is refused exactly when the less important jobs that it names aren't enough.
- Each running victim is due to exit after its own shutdown time, and doesn't exit sooner. A later
  eviction doesn't change that time.

These go by what the account is told. That it's told each machine's capacity and each job's needs,
priority and shutdown time as you wrote them is only tested. So is that the machine passes it the
right time and names, wakes on time, starts all that it can, and describes each eviction, refusal and
start truly.

**Of the two nodes** (src/machine.stet, src/scheduler.stet, src/link.stet):
- A machine answers each order once, in its turn.
- The orders that make up a move shut nothing down, and remove no job or hold but the moving job's
  own. That the scheduler sends only those orders for a move is only tested.
- A machine keeps the news that a job has left until that's acknowledged. It sends a true report after
  each change, and has a resend pending until that's acknowledged.
- The scheduler keeps each order until a report confirms it, with a resend pending, and sends a
  machine all of its unconfirmed orders, with no gaps. That resends go out on time is only tested.

**Of the choice of a machine** (src/placement.stet), given the scheduler's view of the cluster:
- It finds a machine whenever evicting less important jobs would make room on one.
- It names no victims if some machine has room, unless the job has a limit, and the room that it would
  otherwise get is freed too late.
- The chosen machine and "the next best" differ, and each one's victims are less important jobs there.
- For a job without a limit, an eviction has no next best only if no other machine could make room.
- A limit only changes the machine or the victims if the planned wait would otherwise end too late,
  and then the new planned wait is shorter.
- When it does, that wait ends, and the victims are gone, by the due time that's used. That this is
  the job's own whenever it can be met, and else the earliest, is only tested. So is that a limit
  changes the choice whenever it should.
- A job is called too large exactly when it wouldn't fit on any empty machine.

Nothing is proved of when a job really starts, so no proof says that a limit is met. That a planned
wait is right, and that a moving job could start at once, are only tested, and "Limits" has cases in
which a job starts later than planned. That a later order costs no job its start or its move, that
an equal costs none its limit, that the view is right, that a queued job is tried again when room
appears, and that the best machine wins are only tested too.

**Of the report** (src/waits.stet): given a job's due time, its first start and when the run was
stopped, `met`, `missed` and `open` are right. Finding those times is only tested.

## What's only tested
Random runs on faulty networks are audited by separate bookkeeping (src/audit.tests), with a plain
model of a machine (src/model.tests). It checks the rules about evictions, space and orders again, on
what the nodes say that they did. It works out what the scheduler should believe from the reports
that reach it, and also checks that:
- Each placement has the model's machine, victims and wait. So does "the next best", and the reason
  that it lost is right. The timeline mentions a limit exactly when it changed the choice or isn't met
  by the plan.
- Jobs are placed by priority and seniority. At no instant is a job left queued that the scheduler
  could know to fit, or without having been told why, unless the queue waits for a move. It does
  that exactly when NOTES.md says.
- Holds move in that same order, to the model's machine, as soon as the scheduler has news that they
  could. Once a job is told to give up its hold, only a more important job costs it the new space.
- On any network, no order costs a job an immediate start, or reserved space in which it could
  start, unless the order is for a more important job. A machine is also given random batches of
  orders.
- Each start is the model's next, delays no hold, and names the holds that it went ahead of. At no
  instant is a job left held that could start in spare space.
- With no loss and no delay, each decision is right for the machines as they really are, and each
  job starts when it was planned to, unless a more important one is sent to its machine, or a hold
  that it was to go ahead of comes to start sooner. Its wait is the planned one when its order
  arrives. If it's placed in time, it only becomes late when a more important hold there gets a new
  start time.
- Once messages are through, no hold waits while another machine could start it at once.
- Each refusal was called for, and each victim gets exactly its shutdown time.
- Runs settle, the scheduler's view then matches the machines, and no job that could fit is left.
- Wherever a run is stopped, each job's reason for waiting is right (src/status.tests): whom a hold
  waits for, until when and behind whom, which machine a missing order or report belongs to, what a
  move waits for, which move the queue waits for, and which machine is the closest, by how much and
  beside whom.

The audit reads these reasons as data. Their wording is tested by examples. The parser is only tested
too, except that it's proved to give each job its own id.

## What's checked as it runs
The program panics if the summary finds a job in two places or in none, or a held job that has no
victim to wait for.

## Speed
A run with 100 machines and 5,000 jobs takes about 1 s, and one with 1,000 and 20,000 about 12 s. If
all of those have tight limits and slow shutdowns, there are five times the evictions, and it takes
about 55 s. The time grows with machines times jobs, so an overfull cluster of 10,000 machines and
50,000 jobs takes 50 to 80 s. A batch of 50,000 jobs that queue for 10 machines takes 10 to 15 s.
The time also grows with the square of the queue's length, and of the number of jobs that one
machine runs at once: 5,000 on one machine take 2 s, and 20,000 about 45 s. It grows with the cube
of the number that wait on one machine to go ahead, each at a different exit: 1,000 take 3 to 7 s,
and 2,000 take 20 to 55 s. If thousands of holds on one machine have limits, that takes up to twice
as long.
