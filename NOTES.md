# Notes

## Rules that must always hold
The rules on suggestions hold for the report and for the plan's #SBATCH lines alike.

1. My job is counted once, even when the clocks go back. Its steps are never counted on top of it, and nor
   is a repeated record.
2. Each core-second is counted in the month in which it passed. None is lost or counted twice.
3. My job is charged for the resource that took the largest share of its nodes, and never for more
   waste than it tied up.
4. A job that was killed for exceeding a limit never supports lowering that limit, and I'm never
   told to ask for an amount that has already killed one of the workload's jobs. Whether a time is
   lowered is judged on the same cores.
5. I'm never told to ask for less than one of the workload's successful jobs used, even a resized one, or for
   less time than any of its runs took, however it ended. Suggested cores cover what the records show that
   a job, or its steps at one time, kept busy, both in all and on any one node once they're shared equally.
6. I'm never offered fewer cores without their extra time.
7. A suggestion is always smaller than the workload's largest request, and no suggested time is longer than
   `--max-time`.
8. The plan never promises to save more than a workload wasted.
9. I never get a report from an export that's empty, or that stops in the middle of a line.
10. Other labs' unfinished jobs never add to my lab's count of jobs left out.

## Other rules
These are the rules that neither SPEC.md nor README.md gives.

### Reading
- No report is printed after a line that can't be read, an unknown node, a job that's larger than its
  nodes, or two records of one run that disagree. Skipping the record could lose a peak or a kill.
- Exports may be joined, each with its header. A later header with a digit before JobID is taken for a
  cut-off record that ran into it, and is a bad record.
- Extra | characters in a line are part of the job's name. If they could be in another column that
  people type, such as Comment or Constraints, the line is a bad record.
- A finished step's TotalCPU has to be empty or readable, whatever its Elapsed. Its NodeList is read only if
  it kept cores busy.
- A memory size with no unit is in bytes, in AllocTRES as in MaxRSS.
- A job's GPUs are its gres/gpu, or if that's missing, the sum of its gres/gpu:TYPE entries.

### Runs and workloads
- Numbers, UUIDs and hashes in a job's name are ignored, and shown as #. A hash is a word of 7 or more
  lowercase hex digits, at least one of them a numeral. So face99 and face100 are two workloads, and so
  are ci-A1B2C3D and ci-9F8E7DA. A workload of one run is still ranked.
- A run is a restart if the one before it has the same id, user and name, and didn't succeed.
- Of two runs with one id and Start, the earlier is the one that ended in that second, without completing or
  being killed for a limit.
- TIMEOUT and DEADLINE are kills for time. A job with an OUT_OF_MEMORY step isn't a success, even if it completed.
- Jobs with no finished run are left out, and counted at the end, by their ids in the whole input, whatever the
  period. With `--lab`, one is counted only if one of its records, or its steps', has that Account, so one that
  moved between two labs counts for both. A count of none isn't printed.

### The hour that comes twice
- A local time is read so as to agree best with Elapsed. If that doesn't settle it, a job takes the earlier time.
- A record in local time repeats one in seconds if it can be read as those seconds, whatever its Elapsed,
  and otherwise agrees. A step still counts at both times while any of its job's runs could be in either hour.
- Two records with one local Start differ if a figure does, to a millisecond or a byte, or their State or nodes.
  They then take an hour each. If nothing says which came first, a completed one is the later, and otherwise the
  longer. If their End and Elapsed put both in the same hour, or there's a third, they're records of one run.

### Peaks and what was measured
- A run's peak memory is the larger of its own MaxRSS and the highest sum of its overlapping steps. A step's
  memory is its MaxRSS times its tasks per node.
- A step's busy cores are its TotalCPU, fraction included, over its Elapsed, rounded up to a thousandth of a
  core. It has none if TotalCPU is empty or Elapsed is zero. Its share on each of the distinct nodes in its
  NodeList is rounded down to a thousandth.
- A run's peak cores are the larger of its whole-run average and the highest sum of its overlapping steps,
  both rounded up. Only the steps' sum is limited to the run's allocated cores.
- A run's need for cores is its busiest node's times its number of nodes, rounded up and at most its
  allocation, or its peak if that's more. On one node it's the peak.
- Two records of one step with different readings add up, as two steps would. A reading of cores or of
  memory on which they agree counts once in the peak. If they agree on the cores but name different
  nodes, they add up on any node that both name, which can only raise the run's need.
- A run's cores count as measured only if its own record has CPU time and elapsed time, and not if it has
  an extern step and no other.
- A run's memory counts as measured only if its own MaxRSS, or that of a step other than extern, is above
  zero, and no such step took time and has none. An extern step's readings still count toward the peaks.
- Neither counts as measured if the run has a step, other than extern, whose end is in no export.

### Charges
- A run is charged from Start to End, even while it's suspended.
- What wasn't measured counts as fully used. That covers all GPUs, and the memory of a run that was
  killed for memory.
- If shares of a node tie, the job is said to tie up GPUs before cores, and cores before memory.
- Only a successful run has unspent time, and it's never added to idle time. A restart's is what's left of its
  limit after all of its attempts so far.

### Suggestions
- The largest request needn't be the latest, and can be a killed run's. Three successes that used 1900M of 2G,
  and one TIMEOUT that asked for 64G, get 2304M.
- The memory that's shown as asked is the job's average per node, even if a step had more. The limit that
  killed a run goes by its unfinished steps too, and is rounded up.
- UNLIMITED, a limit of 0, and an AllocTRES with no mem all count as no limit, whatever the job's steps list.
- The extra time is a run's time, times the workload's highest pace, times (1 / suggested cores - 1 / requested
  cores), rounded up to a second. A run's pace is its whole-run average of busy cores, or its need if that's
  above its peak. Idle cores always go by the average.
- Fewer cores are suggested only if a shorter time can be too, and every run fits in it with its extra time,
  capped or not. Otherwise they're kept, as "fewer cores could overrun the time limit".
- A run that timed out may take away the extra time, by holding the cores up. Three 1-hour successes with
  2 of 16 cores busy get 3 cores and 01:55:00. Add a TIMEOUT at 30 minutes with 16 busy, and they get no
  fewer cores and 01:15:00, which is what the successes alone need on 16.
- `--max-time` caps only a time that would be suggested without it, and any other keeps its reason. TIME's
  minutes and seconds have two digits. Its hours have two or more, and may pass 23 even after days.
- What a job needed before a resize is its earlier parts' memory, any limit that killed one, their peak cores,
  and their busiest node's cores on each of the nodes that it has now. The peaks that are shown leave those out.

### Reasons, and the job that the plan names
- If there's nothing to spare, that's the reason even with too few runs. It's given as a kill when a killed run
  needs as much as any other, and as "its busiest node has nothing to spare" when the peak alone leaves some.
- With a RESIZING run, all three reasons are "a job was resized", and the job is the one whose resized run
  ended last. The workload that a job ends in has that reason only if what a job needed before its resize is
  all that stops a suggestion, and the job is then the one that needed most.
- A killed run needs its peak, or just above the limit that killed it if that's more. One with no limit on
  record is named before any other, and next comes one with a step whose mem can't be read.
- Ties go to a run that was killed for that limit, then the latest End, then the first id as text.

### The plan's savings
- A workload's saving is the sum over its successful runs, and a run's can be negative. Each takes every planned
  value, even where it asked for less, and otherwise keeps its own. Its new share is what that would tie up on
  its own nodes, with no more memory than they have between them.
- A run's idle saving is what it tied up in the period, less its new share times its seconds in the period
  and their extra time, and at most its idle in the period. That extra time is rounded once for the run,
  and has no headroom.
- A run with unspent time in the period saves that, less its new share times what its new limit leaves
  after its time so far and the extra time on that. Any other run saves no unspent time.
- Whether fewer cores are planned goes by idle time in the period, whatever `--rank` is. If not, the reason is
  "fewer would save nothing". So a workload with no success in the period never has fewer cores planned.
- The plan compares and adds before rounding, so a tiny saving is listed as 0.0. Ties in its lists go by
  lab, user, name, then shape.
