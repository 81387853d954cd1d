# Notes

## Open questions about the spec
- **When is "could have been spared" judged?** The scheduler's picture of a machine may be out of
  date, so it's judged on the machine, at the moment of eviction. Jobs that are already shutting
  down count as gone. An eviction isn't undone if another job finishes or is evicted afterwards, and
  nobody knows about room elsewhere whose report is lost or still on its way.
- **Should urgent jobs that come together share their victims?** Here each is judged alone, so a job
  can be shut down and then started again where it was. On 10 cpu with jobs of 2 and 8, urgent jobs
  of 2 and 6 evict both, though the 8 would have been enough. And if two orders arrive together, a
  job can be evicted for a hold that the second takes back at once. Judging them together would
  save such jobs, but the most urgent one might wait longer, or cost a more important victim.
- **Should an urgent job wait for a slow shutdown when it could start elsewhere?** Here it does, in
  two ways. Its hold stays put, so it can wait an hour while a less important job gets a machine that
  has since emptied. And room that's free in an hour is preferred to evicting a job that would exit
  at once. Moving holds would waste evictions, and a limit on the wait would cause more of them.
- **May a small job start ahead of a hold, in idle space?** Here it never does, even if it would end
  long before the hold could start. Letting it would put held space in a less important job's hands
  for a while.
- **Which machine is "the closest" to fitting a job?** Here processors count first, so one that's 60
  memory short is named before one that's 1 cpu short. The alternative is to compare each shortfall
  as a share of the job's need. Only the explanation would change.
- **May a more important job take held space?** The spec only forbids less important ones. Here it
  may, and the job that loses its hold is a victim like any other, with nothing to shut down.
- **Do jobs ever end?** The spec gives them no arrival or running time. Both are optional here. A
  job arrives at the start and runs forever unless its line says otherwise.
- **Do nodes crash?** The spec only has a network that loses orders. Here it also loses reports,
  and delays, reorders and repeats both. No node crashes, and all share one clock.

## Rules that must always hold
1. My job is only evicted for one of strictly higher priority.
2. My job is never evicted if the urgent job would have fitted without that, on my machine or on one
   that the scheduler knows to have room.
3. A machine never starts more than its capacity allows. A job that's shutting down uses all of its
   space until it exits.
4. Space that's held for my job never goes to a less important one.
5. My job never runs in two places at once, and gets its whole shutdown time.
6. My job is never forgotten. Once messages get through, it stays queued only if no machine could
   fit it by evicting less important jobs.
7. I'm told why each job was evicted, and why each job that's still waiting waits.

## Other rules
- Jobs are placed by priority, and then by when they first arrived. One that fits nowhere doesn't
  hold up the rest, and no space is saved up for it.
- The scheduler weighs all the jobs and reports that reach it at one instant together. So with no
  loss and no delay, a job that ends as another arrives has made room for it.
- A machine with room is always preferred to an eviction, even if that room is still being freed.
  Among such machines, the shortest wait wins, and then the tightest fit.
- Otherwise the machine whose most important victim matters least wins, then the one that stops the
  fewest jobs, then the shortest wait, the tightest fit, and the first in the scenario.
- On a machine, the most important jobs are spared first. Among equals, a running job is spared before
  a hold, a slow shutdown before a quick one, and then the one that has been there longest.
- A machine starts its held jobs strictly by priority, and then in the order that they were admitted.
  So a small job may wait behind a hold although its own space is idle.
- A job's wait ends with the first exit that leaves enough space for it and the holds ahead of it.
  It's said to wait for each victim that exits by then. Jobs that may finish meanwhile aren't counted.
- A hold stays on its machine, even if room appears elsewhere.
- A victim is placed again only after the scheduler hears that it has exited. It does no work while
  it shuts down, and its running time starts over. A job that finishes needs no shutdown time.
- A message that isn't acknowledged is sent again after twice `--delay` plus 100ms, without limit.
  So `--loss 100` needs `--until`.
- The timeline shows lost reports, and lost orders that the machine still lacks. Other lost messages
  are only counted. A list in a sentence names five jobs, and counts the rest.
- A queued job's reason is what the scheduler believes, which in a stopped run may be out of date.
- "The closest" machine, of those that are large enough, is short of the fewest processors, and then
  of the least memory, with every less important job gone. The first in the scenario wins a tie.
- Times are printed in whole milliseconds, rounded down. A message's delay is whole milliseconds too.
- No time in the input may exceed 10,000 years, and a run stops there, so that the clock stays exact.
