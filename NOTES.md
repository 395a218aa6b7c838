# Notes

## Open questions
- **Which scheduler?** SPEC.md names none. Steps, arrays and restarts are Slurm's terms, so the
  program reads what `sacct` and `sinfo` print, and takes a Slurm account to be a lab.
- **Is an unspent time limit waste?** It delays scheduling, but the node is freed when the job ends.
  So it's reported beside what sat idle during the run, and the two are never added up. Idle time
  sets the ranking unless the user asks otherwise.
- **Are memory and time part of a job's shape?** Not here. If they were, a job that was killed at 8G
  and resubmitted with 64G would be two workloads, and the second could be told to ask for 6G.
- **Should one failed run hold a suggestion up?** Here it does, for as long as it's in the input: a
  job that hung until its limit can't be told from one that needed the time.

## Rules that must always hold
1. My job is counted once. Its steps are never counted on top of it, and nor is a repeated record.
2. Each core-second is counted in the month in which it passed. None is lost or counted twice.
3. A job that was killed for exceeding a limit never supports lowering that limit, and I'm never
   told to ask for an amount that has already killed one of the workload's jobs.
4. I'm never told to ask for less than one of the workload's successful jobs used.
5. A suggestion is always smaller than the workload's largest request.
6. My job is charged for the resource that took the largest share of its nodes, and never for more
   waste than it tied up.
