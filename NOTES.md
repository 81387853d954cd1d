# Notes

## Open questions about the spec
- **May the queue wait for a move?** An eviction on a moving job's new machine can let a more
  important hold start in its space, and rules 4 and 11 don't let the machine stop that. So to keep
  rule 12, the eviction waits until the move is over. Here the jobs behind it wait too, on any
  machine, so that jobs are still placed in order. That takes no time on a perfect network, and a
  few round trips otherwise, which can cost a very tight limit. Letting them pass could take the
  waiting job's room.
- **Which of two equals is made late, if a more important job leaves room for only one?** Here it's
  the one admitted later, even if only it has a limit, unless its space was already being kept. Rule
  13 allows that, and a limit doesn't change a job's place in line.

### Settled by the owner
- Spare space is the idle space that a job can keep for good without making any hold in front of it
  start later. The rest is held, so rule 4 keeps it, and a small job may still wait beside it. Jobs
  that may finish aren't counted. So a job that goes ahead can cost a hold the luck of an early
  finish, and a short job can't borrow held space.
- A hold that comes to fit in the space that an equal was counting on to go ahead of it takes that
  space, unless the other's limit depends on it, or it's reserved for a move. A more important hold
  takes it even then.
- A later eviction can let a more important hold start in space that a held job was waiting for.
- A hold may take the space of a job that finishes just as a more important one arrives.
- A hold only moves to room that's free now, so a less important job may get room that's still being
  freed.
- A moving job takes up room on both machines until the new one answers.
- The running time grows with machines times jobs.
- A job with a limit gets the placement that it would get without one, however slow its victims are,
  if that starts it in time, or no later than the one that its limit would choose.
- "Could have been spared" is judged on the machine, at the moment of eviction. Jobs that are already
  shutting down count as gone. An eviction isn't undone if another job finishes or is evicted
  afterwards. Room elsewhere only counts if the scheduler knows of it, as rule 2 says.
- Urgent jobs that come together are each judged alone, and don't share their victims. So a job can
  be shut down and then started again where it was, or evicted for a hold that's taken back at once.
- A move begins once its new machine has confirmed the space. If that has gone by then, to any job,
  the moving job keeps its old hold.
- A held job that a more important one makes late isn't placed again. It moves if it can.
- A job that never started in a settled run has missed its limit, even if that's due later.
- Processors count before memory in naming "the closest" machine.
- A more important job may take held space. The job that loses its hold is a victim like any other,
  with nothing to shut down.
- A job arrives at the start and runs forever, unless its line says otherwise.
- The network loses, delays, reorders and repeats both orders and reports. No node crashes, and all
  share one clock.

## Rules that must always hold
1. My job is only evicted for one of strictly higher priority.
2. My job is never evicted if the urgent job would have fitted without that, on my machine or on one
   that the scheduler knows to have room. Room elsewhere that's freed too late for the urgent job's
   start limit doesn't count.
3. A machine never starts more than its capacity allows. A job that's shutting down uses all of its
   space until it exits.
4. Space that's held for my job never goes to a less important one.
5. My job never runs in two places at once, and gets its whole shutdown time.
6. My job is never forgotten. Once messages get through, it stays queued only if no machine could
   fit it by evicting less important jobs, and never waits on a hold while another machine could
   start it at once with no victims.
7. I'm told why each job was evicted, and why each job that's still waiting waits.
8. Whatever the network does, a move evicts nobody, my job is never lost or started twice by it, and
   the space it's moving to never goes to a less important job.
9. With no loss or delay, a job placed to start in time does, unless a more important job gets in
   its way.
10. Going ahead evicts nobody.
11. My job never waits just for its turn while its machine has the spare space to start it.
12. Whatever the network does, a later order for a less important job never costs mine an immediate
    start, or undoes its move. Once it's told to give up its hold, placing an equal doesn't either.
13. With no loss or delay, an equal never takes the space that my job needs to start in time as
    placed, unless a more important job has made it late.

## Other rules
- Jobs are placed by priority, and then by when they first arrived. One that fits nowhere doesn't
  hold up the rest, and no space is saved up for it.
- The scheduler weighs all the jobs and reports that reach it at one instant together. So with no
  loss and no delay, it knows of a job that ends as another arrives. But the machine doesn't wait
  for the order, so a hold there may have started in that space already.
- Of the machines that count, one with room is preferred to an eviction, even if that room is still
  being freed. Among such machines, the shortest wait wins, and then the tightest fit.
- Otherwise the machine whose most important victim matters least wins, then the one that stops the
  fewest jobs, then the shortest wait, the tightest fit, and the first in the scenario.
- All machines count, unless the job has a start limit, has never started, and would be late. The
  limit's choice is then taken if it starts the job sooner. For that choice, victims must be gone by
  the due time, which a hold is at once, and only machines where the wait ends by then count,
  ignoring message delays. Nobody is evicted just to get ahead of a job that's shutting down on the
  same machine. If none counts, the earliest later time, from now on, for which one does is used. A
  limit changes neither a job's priority nor its place in the queue.
- Each time that such a job is placed, the timeline says if its limit changed the machine or the
  victims, and if it would start late. It also says that the limit can't be met if the job stays
  queued, although room may yet appear in time.
- On a machine, the most important jobs are spared first. Among equals, a running job is spared before
  a hold, a slow shutdown before a quick one, and then the one that has been there longest.
- A machine's holds stand in line by priority, and then in the order that they were admitted. Each
  starts as soon as there are enough spare processors and memory for it, even if those in front of it
  still wait. The timeline names the ones that it went ahead of.
- A job that can start when its order reaches the machine starts then, unless an order for a more
  important job comes with it. A machine carries out the orders that come together before it starts
  anything. But if one would put off the start of a job that's at least as important, the jobs that
  are that important start first. That includes an order to move the job itself, which then stays.
- The scheduler plans the orders that it sends together in the same way. So a hold that one of them
  lets start isn't yet running when the next job is placed.
- A job's wait ends with the first exit that leaves it enough spare space. A hold in front of it needs
  its own space from the end of its own wait, which may be by going ahead too. Jobs that may finish
  meanwhile aren't counted. The scheduler uses this wait for machines, limits and moves.
- A held job is said to wait for each victim that exits by the end of its wait, and to be behind the
  holds in front of it that it won't go ahead of.
- If a job is placed in time for its limit, and an equal hold in front of it would wait past its due
  time, its space is kept from its equals from that time on. That also begins later, if the job is
  still in time when such an equal is delayed. Until then it has only its place in line, so it's the
  one that's made late if a more important job leaves room for just one of the two.
- Once a more important job has made a job late whose space was kept, its claim comes after those of
  the equals that haven't been made late. It can still be in time with the space that they leave.
- A hold moves when the scheduler knows that another machine could start it at once with no victims.
  The tightest fit wins, and then the first in the scenario. Held and queued jobs get such room in one
  order. The hold's victims go on shutting down, and the space that it gives up is free for others.
- The scheduler looks for moves whenever a job or a new report reaches it. It then takes a shutdown
  whose time is up to be over, so a hold that has nothing else to wait for doesn't move.
- A moving job that starts on its old machine, before that hears of the move, stays there. It's
  placed afresh if a more important job takes its new space, or comes to need it so that it must
  wait. That can follow from a finish there, or from an order for a more important job.
- While a job is moving to a machine on which a more important one isn't known to have started, no
  job of its priority or less evicts there. The first that would stays queued until the move is
  over, and the jobs and holds behind it wait too, except for moves that are under way. The timeline
  and a stopped run say so. Its choice of machine counts on the moving job having started.
- Space that's reserved for a moving job is a hold that can't start yet. Others may go ahead of it in
  spare space. While the job could start there, its equals can't take that space.
- A victim is placed again only after the scheduler hears that it has exited. It does no work while
  it shuts down, and its running time starts over. A job that finishes needs no shutdown time.
- A message that isn't acknowledged is sent again after twice `--delay` plus 100ms, without limit.
  So `--loss 100` needs `--until`.
- The timeline shows lost reports, and lost orders that the machine still lacks. Other lost messages
  are only counted. A list in a sentence names five jobs, and counts the rest.
- A queued job's reason is what the scheduler believes, which in a stopped run may be out of date.
- "The closest" machine, of those that are large enough, is short of the fewest processors, and then
  of the least memory, with every less important job gone. The first in the scenario wins a tie.
- Times are printed in whole milliseconds, rounded down. A message's delay is whole milliseconds too.
- No time in the input may exceed 10,000 years, and a run stops there, so that the clock stays exact.
