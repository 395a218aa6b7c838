# Notes

## Rules that must always hold
1. My job is counted once, even when the clocks go back. Its steps are never counted on top of it, and nor
   is a repeated record.
2. Each core-second is counted in the month in which it passed. None is lost or counted twice.
3. A job that was killed for exceeding a limit never supports lowering that limit, and I'm never
   told to ask for an amount that has already killed one of the workload's jobs. Whether a time is
   lowered is judged on the same cores.
4. I'm never told to ask for less than one of the workload's successful jobs used, even a resized one.
   For cores, that's what the records show that it, or its steps at one time, kept busy.
5. A suggestion is always smaller than the workload's largest request, which needn't be its latest.
6. My job is charged for the resource that took the largest share of its nodes, and never for more
   waste than it tied up.
7. Suggested cores, shared equally among the workload's nodes, never leave a node with fewer than a
   successful run's steps kept busy on one node.
8. I never get a report from an export that's empty, or that stops in the middle of a line.
9. Other labs' unfinished jobs never add to my lab's count of jobs left out.
10. The plan never promises to save more than a workload wasted.
11. An #SBATCH line is as safe as the report's suggestions: never below what a successful job used,
    never an amount that has killed one, and never fewer cores without their extra time.
12. With `--max-time`, no time that's suggested, in the report or in an #SBATCH line, is longer than it.
13. I'm never offered less time than any of the workload's runs took, however it ended.

## Other rules
- The scheduler is Slurm, and a lab is a Slurm account.
- A workload's owner is a user within a lab. Its shape is its partition, nodes, cores and GPUs, and not
  its memory or time, so a job that's killed at 8G and resubmitted with 64G stays in one workload.
- A job's GPUs are its gres/gpu, or if that's missing, the sum of its gres/gpu:TYPE entries.
- Numbers, UUIDs and hashes in a job's name are ignored, and shown as #. A hash is a word of 7 or more
  lowercase hex digits, at least one of them a numeral. So face99 and face100 are two workloads, and so
  are ci-A1B2C3D and ci-9F8E7DA.
- Each array task is a job, and each attempt at a job is a run. A workload of one run is still ranked.
- A run is a restart if the one before it has the same id, user and name, and didn't succeed. Its
  time then counts from the first attempt, since it may have resumed from a checkpoint.
- A step belongs to the last finished attempt that had started by then, or else to the first. If a job's
  latest attempt is still going, its steps are left out with it, even those that have finished.
- Each part of a resized job is a run. A step that's running at a resize counts toward both parts.
- A workload with a RESIZING run, in any month, gets no suggestion. All three reasons are "a job was
  resized", and the plan names the job whose resized run ended last, with the ties below.
- The workload that a resized job ends in leaves the headroom above the job's earlier parts too: their
  memory, any limit that killed one, their peak cores, and their busiest node's cores on each of its own
  nodes. Its peaks don't show those. If they alone leave nothing to spare, the reason is "a job was
  resized", and the plan names the job that needed most.
- Records with the same id and Start are of one run, unless just one of them ended in that same
  second, without completing or being killed for a limit. That one is then the earlier attempt. The
  hour when clocks go back has its own rules, below.
- TIMEOUT and DEADLINE are kills for time. OUT_OF_MEMORY on a job or any of its steps is a kill for
  memory, and the job isn't a success even if it completed.
- The limit that killed a run for memory is the most memory per node in the AllocTRES of its own record
  or any of its steps', finished or not, rounded up. The request that's shown is still the job's average.
- A run's peak memory per node adds up the steps that overlap in time. A step's is its MaxRSS times
  its tasks per node.
- A step's busy cores are its TotalCPU, fraction included, over its Elapsed, rounded up to a thousandth
  of a core. It has none if TotalCPU is empty or Elapsed is zero. Any other unreadable TotalCPU on a
  finished step is a bad record, whatever its Elapsed.
- A run's peak cores are the larger of its whole-run average and the highest sum of its steps that
  overlap in time, both rounded up. The steps' sum counts as no more than the run's allocated cores.
- Two records of one step with different readings add up, as two steps would. A reading of cores or of
  memory on which they agree counts once in the peak. If they agree on the cores but name different
  nodes, they add up on any node that both name, which can only raise the run's need.
- A step's busy cores are spread evenly over the distinct nodes in its own NodeList, rounded down to a
  thousandth of a core on each. That list is read only if the step has finished with busy cores above
  zero, and then an unreadable list or an unknown node is a bad record.
- A run's need is the highest sum of overlapping steps on any one node, times its number of nodes,
  rounded up and at most its allocation, or its peak cores if that's more. On one node it's the peak.
- A run on several nodes needs all of its cores if a finished step, other than extern, has an Elapsed
  above zero and an empty TotalCPU.
- Suggested cores go by every run's need. If that leaves nothing to spare, though the peak alone would,
  the report says "its busiest node has nothing to spare", even with too few runs.
- Idle cores go by a run's whole-run average, and the extra time for fewer cores by the workload's
  highest. In the extra time, a run's need stands in for its average if the need is above its peak.
- A run's cores count as measured only if its own record has CPU time and elapsed time, and not if it has
  an extern step and no other.
- A run's memory counts as measured only if its own MaxRSS, or that of a step other than extern, is above
  zero. An extern step's readings still count toward the peaks.
- If a run has a step, other than extern, whose end is in no export, neither its cores nor its memory
  count as measured.
- A run that failed or wasn't measured can raise a suggestion, but doesn't count toward `--min-runs`.
  One such run holds the suggestion up for as long as it's in the input.
- A killed run's request can be the largest. Three successes that used 1900M of 2G, and one TIMEOUT that
  asked for 64G, get 2304M.
- Suggestions round up to 256M, 5 minutes, and the same number of cores on each node. A capped time isn't
  rounded. A larger request is never suggested.
- Fewer cores are suggested only if a shorter time limit can be too, after allowing for a slower run.
- The extra time is a run's time, times the highest average, times (1 / suggested cores - 1 / requested
  cores), rounded up to a second. The headroom comes on top of it.
- A run that timed out may take away the extra time, by holding the cores up. Three 1-hour successes with
  2 of 16 cores busy get 3 cores and 01:55:00. Add a TIMEOUT at 30 minutes with 16 busy, and they get no
  fewer cores and 01:15:00, which is what the successes alone need on 16.
- `--max-time` caps only a time that would be suggested without it. Any other keeps its reason, even if
  the workload asks for more than TIME.
- A time is capped only if no run took longer than TIME, however it ended, and none timed out with a limit
  of TIME or more. Otherwise it's kept, as "a job needs more than --max-time", and the plan names the run
  that needs most, of them all.
- Fewer cores come with a capped time only if every run, however it ended, fits in it with its extra time.
  Otherwise they're kept, as "fewer cores could overrun the time limit", with the time for all of the cores.
- TIME's minutes and seconds have two digits. Its hours have two or more, and may pass 23 even after days.
- If there's nothing to spare, the reason is a kill when a killed run needs as much as any other.
- UNLIMITED and Partition_Limit both count as no limit. If such a job timed out, no time is suggested.
- If a job with no mem in its AllocTRES, or a limit of 0, was killed, that limit is never lowered, whatever
  its steps list. Nor is memory, if a killed run has a step whose mem per node can't be read.
- What wasn't measured counts as fully used. That covers all GPUs, and the memory of a run that was
  killed for memory.
- If shares of a node tie, the job is said to tie up GPUs before cores, and cores before memory.
- A run is charged from Start to End, even while it's suspended. Only a successful run has unspent
  time, which goes to its last month.
- Unspent time is reported beside idle time, and the two are never added up. A restart's is what's
  left of its limit after all of its attempts so far.
- In the hour when clocks go back, a local time is read so as to agree best with Elapsed. If that
  doesn't settle it, a job takes the earlier time, and a step counts at both, which can raise a peak.
- A record in local time repeats one in seconds if it can be read as those seconds, whatever its Elapsed,
  and otherwise agrees. A step still counts at both times while any of its job's runs could be in either hour.
- Two differing records of a job, with one local Start in that hour, are two runs, one in each hour.
  Identical ones are one. They differ if a figure does, to a millisecond or a byte, or their State or nodes.
- If nothing says which of those two came first, a completed one is the later, and otherwise the longer. If
  their End and Elapsed put both in the same hour, or there's a third, they're records of one run.
- Jobs that are still going or never started are left out, and counted at the end of the report. That
  count is of job ids in the whole input, whatever the period, so a pending array is one.
- With `--lab`, a left-out job is counted only if one of its records, or of its steps' records, has that
  Account. So one that moved between two labs counts for both. A count of none isn't printed.
- A memory size with no unit is in bytes, in AllocTRES as in MaxRSS.
- Extra | characters in a line are part of the job's name. If they could be in another column that
  people type, such as Comment or Constraints, the line is a bad record.
- Exports may be joined, each with its header. A later header with a digit before JobID is taken for a
  cut-off record that ran into it, and is a bad record.
- No report is printed after a line that can't be read, an unknown node, a job that's larger than its
  nodes, or two records of one run that disagree. Skipping the record could lose a peak or a kill.
- In the plan, a workload's saving is the sum over its successful runs, and a run's can be negative. Each
  takes every planned value, even where it asked for less, and otherwise keeps its own.
- A run's new share is what that would tie up on its own nodes, with no more memory than they have
  between them.
- A run's idle saving is what it tied up in the period, less its new share times its seconds in the period
  and their extra time, and at most its idle in the period. That extra time is rounded once for the run,
  and has no headroom.
- A run with unspent time in the period saves that, less its new share times what its new limit leaves
  after its time so far and the extra time on that. Any other run saves no unspent time.
- The planned request is the report's suggestion, unless fewer cores save no more idle time in the period
  than keeping them, whatever `--rank` is. They're then kept, as "fewer would save nothing", with the time
  for all of the cores. So a workload with no success in the period never has fewer cores planned.
- In the plan, a kill or either "nothing to spare" reason names the run that needs most, from any month:
  by need for cores, and otherwise by peak, or just above the limit that killed it if that's more. A run
  that was killed with no limit on record needs more than any other, and next comes one with a step whose
  mem can't be read. Ties go to a run that was killed for that limit, then the latest End, then the first id as text.
- The plan compares and adds before rounding, so a tiny saving is listed as 0.0. Ties in its lists go by
  lab, user, name, then shape.
