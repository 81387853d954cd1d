# makeroom

A simulated cluster scheduler that evicts less important jobs to fit urgent ones. The scheduler
picks a machine and its victims, the machine holds their space while they shut down, and the victims
get new homes, all over a network that loses, delays and repeats messages. The output is a timeline
that explains each eviction, and then a summary that says why any job is still waiting.

    stet build                                           # writes tmp/main
    tmp/main examples/rush.txt                           # runs until nothing more can happen
    tmp/main examples/rush.txt --loss 25 --until 25s     # stops while space is held

The second run prints, among other lines:

       10.050s  north evicts thumbs (priority 5) for payments (priority 90), which would otherwise be 1 cpu short
       10.050s  north holds 7 cpu and 20 memory for payments
       20.041s  network loses south's order for backup
      payments (priority 90) has space held on north, and waits for reports to shut down, by 40.050s

## Input
A file, or standard input, has a line for each machine and each job. `#` starts a comment.

    machine north cpu=8 memory=32
    job payments cpu=7 memory=20 priority=90 shutdown=30s at=10s runs=1m

Amounts are whole numbers, in any unit. A higher `priority` is more important. The rest is optional:
`shutdown` is how long the job takes to exit when it's evicted (0s), `at` is when it arrives (0s),
and `runs` is how long it takes to finish (forever).

`--loss` (10%), `--repeat` (5%), `--delay` (up to 50ms) and `--seed` set the network, and the same
options always give the same run. The exit code is 0 even if jobs are left waiting, 1 for a mistake
in the scenario, 2 for a bad option or a file that can't be read, and 3 if output was lost.

## How it works
- src/scheduler.stet and src/machine.stet are the nodes' rules. They share only the messages in
  src/protocol.stet, and src/cluster.stet drives them over src/network.stet.
- The scheduler plans with src/placement.stet and src/victims.stet. Its news may be old, so a machine
  checks each order against its own account, src/room.stet, and may spare a victim or refuse the job.

## What's proved
These hold for a machine's account of its space, whatever orders it's given and in whatever order:
- A job is only evicted, or loses its hold, for one of strictly higher priority.
- No victim could have stayed with the urgent job still fitting, at the moment of its eviction.
- The jobs that are running or shutting down never exceed the machine's capacity.
- No space is promised twice, and no job starts while space is held there for a more important one.
- An order is refused only if the less important jobs that it names aren't enough.

These hold for the choice of a machine, given the scheduler's view of the cluster:
- It finds a machine whenever evicting less important jobs would make room on one.
- It names no victims if some machine has room.

## What's only tested
Random runs on faulty networks are audited by separate bookkeeping (src/audit.tests). It checks the
four rules about evictions and space again, on what the machines say that they did, and also:
- No job runs in two places at once, and each victim gets exactly its shutdown time.
- Runs settle, the scheduler's view then matches the machines, and no job that could fit is left.
- The amounts that explain an eviction, and each job's reason for waiting, are right.

Which of several possible victims and machines is preferred, the parser and the wording are also only
tested. That each job is in exactly one place is checked again at the end of every run.

A run with 100 machines and 5,000 jobs takes about 1 s, and one with 1,000 and 20,000 about 10 s.
