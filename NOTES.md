# Notes

README.md explains the words that are used here.

## Rules that must always hold
1. My job is only evicted for one of strictly higher priority. Nobody is evicted by a move, or by a
   job going ahead.
2. My job is never evicted if the urgent job would have fitted without that, on my machine or on one
   that the scheduler knows to have room. Room elsewhere that's freed too late for the urgent job's
   start limit doesn't count.
3. A machine never starts more than its capacity allows. A job that's shutting down uses all of its
   space until it exits.
4. Whatever the network does, space that's held for my job, or that it's moving to, never goes to a
   less important one. Nor does a later order for a less important job cost mine an immediate start,
   or undo its move. Once it's told to give up its hold, placing an equal doesn't either.
5. Whatever the network does, my job is never lost, and never runs in two places at once, even if it
   moves. It gets its whole shutdown time.
6. Once messages get through, my job stays queued only if no machine could fit it by evicting less
   important jobs, and never waits on a hold while another machine could start it at once with no
   victims. It never waits just for its turn while its machine has the spare space to start it.
7. With no loss or delay, if my job is placed to start in time, it does, unless a more important job
   gets in its way. An equal never takes the space that it needs for that, unless a more important
   job has made it late.
8. I'm told why each job was evicted, and why each job that's still waiting waits.

## Other rules

### Placing a job
- Jobs are placed by priority, and then by when they first arrived. One that fits nowhere doesn't
  hold up the rest, and no space is saved up for it.
- The scheduler weighs all the jobs and reports that reach it at one instant together. So with no
  loss and no delay, it knows of a job that ends as another arrives.
- A machine with room is preferred to an eviction, even if that room is still being freed. Among
  such machines, the shortest wait wins, and then the tightest fit.
- Otherwise the machine whose most important victim matters least wins, then the one that stops the
  fewest jobs, then the shortest wait, the tightest fit, and the first in the scenario.

### Victims
- On a machine, the most important jobs are spared first. Among equals, a running job is spared before
  a hold, a slow shutdown before a quick one, and then the one that has been there longest.
- A more important job may take held space. The job that loses its hold is a victim like any other,
  with nothing to shut down.
- "Could have been spared" is judged on the machine, at the moment of eviction. Jobs that are already
  shutting down count as gone. An eviction isn't undone if another job finishes or is evicted
  afterwards.
- Urgent jobs that come together are each judged alone, and don't share their victims. So a job can
  be shut down and then started again where it was, or evicted for a hold that's taken back at once.
- A victim is placed again only after the scheduler hears that it has exited. It does no work while
  it shuts down, and its running time starts over. A job that finishes needs no shutdown time.

### Starting a job
- A machine's holds stand in line by priority, and then in the order that they were admitted. Each
  starts as soon as there are enough spare processors and memory for it to keep for good.
- A job's wait ends with the first exit that leaves it enough spare space. A hold in front of it needs
  its own space from the end of its own wait, which may be by going ahead too. The scheduler uses
  this wait for machines, limits and moves.
- A job that can start when its order reaches the machine starts then, unless an order for a more
  important job comes with it. A machine carries out the orders that come together before it starts
  anything. But if one would put off the start of a job that's at least as important, the jobs that
  are that important start first. That includes an order to move the job itself, which then stays.
- The scheduler plans the orders that it sends together in the same way. So a hold that one of them
  lets start isn't yet running when the next job is placed.

### Start limits
- A limit changes neither a job's priority, nor its place in the queue or in a machine's line.
- A job gets the placement that it would get without a limit, however slow its victims are, unless
  it has never started, it would be late, and the limit's choice starts it sooner.
- For the limit's choice, victims must be gone by the due time, which a hold is at once, and only
  machines where the wait ends by then count, ignoring message delays. Nobody is evicted just to get
  ahead of a job that's shutting down on the same machine. If no machine counts, the earliest later
  time, from now on, for which one does is used.
- If a job is placed in time for its limit, and an equal hold in front of it would wait past its due
  time, its space is kept from its equals from that time on. That also begins later, if the job is
  still in time when such an equal is delayed.
- If a more important job leaves room for only one of two equals, the one that was admitted later is
  made late, even if only it has a limit, unless its space was already being kept.
- Once a more important job has made a job late whose space was kept, its claim comes after those of
  the equals that haven't been made late. It can still be in time with the space that they leave.
- A held job that a more important one makes late isn't placed again. It moves if it can.
- A job that never started in a settled run has missed its limit, even if that's due later.

### Moves
- A hold moves when the scheduler knows that another machine could start it at once with no victims.
  The tightest fit wins, and then the first in the scenario. Held and queued jobs get such room in one
  order. The hold's victims go on shutting down, and the space that it gives up is free for others.
- The scheduler looks for moves whenever a job or a new report reaches it. It then takes a shutdown
  whose time is up to be over, so a hold that has nothing else to wait for doesn't move.
- A move begins once its new machine has confirmed the space. If that has gone by then, to any job,
  the moving job keeps its old hold.
- Space that's reserved for a moving job is a hold that can't start yet. Others may go ahead of it in
  spare space. While the job could start there, its equals can't take that space.
- A moving job that starts on its old machine, before that hears of the move, stays there. It's
  placed afresh if a more important job takes its new space, or comes to need it so that it must
  wait. That can follow from a finish there, or from an order for a more important job.
- The queue waits for a move. While a job is moving to a machine on which a more important one isn't
  known to have started, no job of its priority or less evicts there. The first that would stays
  queued until the move is over, and its choice of machine counts on the moving job having started.
  The jobs and holds behind it wait too, on any machine, except for moves that are under way.

### The network and the clock
- The network loses, delays, reorders and repeats both orders and reports. No node crashes, and all
  share one clock.
- A message that isn't acknowledged is sent again after twice `--delay` plus 100ms, without limit.
  So `--loss 100` needs `--until`.
- Times are printed in whole milliseconds, rounded down. A message's delay is whole milliseconds too.
- No time in the input may exceed 10,000 years, and a run stops there, so that the clock stays exact.

### What the output says
- Each time that a job with a limit is placed before its first start, the timeline says if the limit
  changed the machine or the victims, and if the job would start late. It also says that the limit
  can't be met if the job stays queued, although room may yet appear in time.
- The timeline names the holds that a job went ahead of. It says when the queue waits for a move, and
  so does the summary of a stopped run.
- The timeline shows lost reports, and lost orders that the machine still lacks. Other lost messages
  are only counted. A list in a sentence names five jobs, and counts the rest.
- A held job is said to wait for each victim that exits by the end of its wait, and to be behind the
  holds in front of it that it won't go ahead of.
- A queued job's reason is what the scheduler believes, which in a stopped run may be out of date.
- "The closest" machine, of those that are large enough, is short of the fewest processors, and then
  of the least memory, with every less important job gone. The first in the scenario wins a tie.
