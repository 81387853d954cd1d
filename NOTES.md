# Notes

## Open questions about the spec
- **When is "could have been spared" judged?** The scheduler's picture of a machine may be out of
  date, so it's judged on the machine, at the moment of eviction. Jobs that are already shutting
  down count as gone. An eviction isn't undone if another job finishes afterwards, and a machine
  doesn't know about room elsewhere whose report was lost.
- **May a more important job take held space?** The spec only forbids less important ones. Here it
  may, and the job that loses its hold is a victim like any other, with nothing to shut down.
- **Do jobs ever end?** The spec gives them no arrival or running time. Both are optional here. A
  job arrives at the start and runs forever unless its line says otherwise.
- **Do nodes crash?** The spec only has a network that loses orders. Here it also loses reports,
  and delays, reorders and repeats both. No node crashes, and all share one clock.

## Rules that must always hold
1. My job is only evicted for one of strictly higher priority.
2. My job is never evicted if the urgent job would have fitted without that.
3. A machine never starts more than its capacity allows. A job that's shutting down uses all of its
   space until it exits.
4. Space that's held for my job never goes to a less important one.
5. My job never runs in two places at once, and gets its whole shutdown time.
6. My job is never forgotten. Once messages get through, it waits only if no machine could fit it
   by evicting less important jobs.
7. I'm told why each job was evicted, and why each job that's still waiting waits.
