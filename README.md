# makeroom

A simulated cluster scheduler that evicts less important jobs to fit urgent ones. The scheduler
picks a machine and its victims, the machine holds their space while they shut down, and the victims
get new homes, all over a network that loses, delays and repeats messages. The output is a timeline
that explains each eviction, and then a summary that says why any job is still waiting.

    stet build                                           # writes tmp/main
    tmp/main examples/rush.txt                           # runs until nothing more can happen
    tmp/main examples/rush.txt --loss 25 --until 25s     # stops while space is held

The second run prints, among other lines:

       10.050s  north evicts thumbs (priority 5) for payments (priority 90), which would otherwise be 1 cpu short
       10.050s  north holds 7 cpu and 20 memory for payments
       20.041s  network loses south's order for backup
      payments (priority 90) has space held on north, and waits for reports to shut down, by 40.050s

## Input
A file, or standard input, has a line for each machine and each job. `#` starts a comment.

    machine north cpu=8 memory=32
    job payments cpu=7 memory=20 priority=90 shutdown=30s at=10s runs=1m

Amounts are whole numbers, in any unit. A higher `priority` is more important. The rest is optional:
`shutdown` is how long the job takes to exit when it's evicted (0s), `at` is when it arrives (0s),
and `runs` is how long it takes to finish (forever).

`--loss` (10%), `--repeat` (5%), `--delay` (up to 50ms) and `--seed` set the network, and the same
options always give the same run. The exit code is 0 even if jobs are left waiting, 1 for a mistake
in the scenario, 2 for a bad option or a file that can't be read, and 3 if output was lost.

## How it works
- src/scheduler.stet, with src/link.stet, and src/machine.stet are the nodes' rules. They share only
  the messages in src/protocol.stet, and src/cluster.stet drives them over src/network.stet.
- The scheduler plans with src/placement.stet and src/victims.stet. Its news may be old, so a machine
  checks each order against its own account, src/room.stet, and may spare a victim or refuse the job.

## What's proved
The proofs say what can't go wrong. None says that a run makes progress, or that it can't panic.

**Of the whole cluster** (src/cluster.stet, argued in src/handover.stet), whichever messages are lost,
delayed, reordered or repeated:
- Each job is always in exactly one place: yet to arrive, queued, on its way to one machine, on one,
  on its way back, or finished. So none runs in two places or drops out of the books.

That a job moves on, and that it only counts as finished after its whole running time, are only
tested.

**Of a machine's account of its space** (src/room.stet), whatever orders it's given:
- A job is only evicted, or loses its hold, for one of strictly higher priority whose order names it.
- No victim could have stayed with the urgent job still fitting, at the moment of its eviction.
- The jobs that are running or shutting down never exceed the machine's capacity.
- No space is promised twice, and no job starts while space is held there for a more important one.
- An order is refused exactly when the less important jobs that it names aren't enough.
- Each running victim is due to exit after its own shutdown time, and doesn't exit sooner. A later
  eviction doesn't change that time.

These go by what the account is told. That it's told each machine's capacity and each job's needs,
priority and shutdown time as you wrote them is only tested. So is that the machine passes it the
right time and names, wakes on time, and describes each eviction and refusal truly.

**Of the two nodes** (src/machine.stet, src/scheduler.stet, src/link.stet):
- A machine answers each order once, in its turn.
- It keeps each departure until that's acknowledged. It sends a true report after each change, and
  has a resend pending until that's acknowledged.
- The scheduler keeps each order until a report confirms it, with a resend pending, and sends a
  machine all of its unconfirmed orders, with no gaps. That resends go out on time is only tested.

**Of the choice of a machine** (src/placement.stet), given the scheduler's view of the cluster:
- It finds a machine whenever evicting less important jobs would make room on one.
- It names no victims if some machine has room.
- The chosen machine and "the next best" differ, and each one's victims are less important jobs there.
- An eviction has no next best only if no other machine could make room.
- A job is called too large exactly when it wouldn't fit on any empty machine.

That the view is right, that a queued job is tried again when room appears, and that the best machine
wins are only tested. Given some victims and an amount of space, the search for the first exit that
frees it is proved. Working out those victims and that amount for a job's wait is only tested.

## What's only tested
Random runs on faulty networks are audited by separate bookkeeping (src/audit.tests), with a plain
model of a machine (src/model.tests). It checks the rules about evictions, space and orders again, on
what the nodes say that they did. It works out what the scheduler should believe from the reports
that reach it, and also checks that:
- Each placement has the model's machine, victims and wait. So does "the next best", and the reason
  that it lost is right.
- Jobs are placed by priority and seniority. At no instant is a job left queued that the scheduler
  could know to fit, or without having been told why.
- With no loss and no delay, each decision is right for the machines as they really are.
- Each refusal was called for, and each victim gets exactly its shutdown time.
- Runs settle, the scheduler's view then matches the machines, and no job that could fit is left.
- Wherever a run is stopped, each job's reason for waiting is right (src/status.tests): whom a hold
  waits for, until when and behind whom, which machine a missing order or report belongs to, and
  which machine is the closest, by how much and beside whom.

The audit reads these reasons as data. Their wording is tested by examples. The parser is only tested
too, except that it's proved to give each job its own id.

## What's checked as it runs
The program panics if the summary finds a job in two places or in none, or if a hold or a plan needs
space that no victim will free.

## Speed
A run with 100 machines and 5,000 jobs takes about 1 s, and one with 1,000 and 20,000 about 10 s.
A batch of 50,000 jobs that queue for 10 machines takes about 10 s too. The time grows with the
square of the queue's length, and of the number of jobs that one machine runs at once: 5,000 on one
machine take 2 s, and 20,000 about 45 s.
