# Reviews

## 2027-01-08, at d287b69

Three bugs. Only the first gives unsafe advice. To see one, put the header of sample/jobs.txt above each
export's records, and run `tmp/main --nodes sample/nodes.txt` on them. All were written by hand.

### 1. A workload is told to ask for less than its successful job used, if that job was resized

    1|ann|lab|w|batch|COMPLETED|1767225600|1767229200|01:00:00|1-00:00:00|cpu=32,mem=128G,node=2|n[01-02]||1-08:00:00|
    2|ann|lab|w|batch|RESIZING|1767225600|1767247200|06:00:00|1-00:00:00|cpu=32,mem=128G,node=2|n[01-02]||8-00:00:00|
    2|ann|lab|w|batch|COMPLETED|1767247200|1767265200|05:00:00|1-00:00:00|cpu=16,mem=64G,node=1|n01||3-08:00:00|

Both jobs made the same request. Job 2 gave a node back after 6 hours, and succeeded after 11.

**Right answer,** with `--min-runs 1`: the 2-node workload gets no time below 11 hours, and none at all with
`--max-time 04:00:00`. SPEC.md puts no suggestion below a successful use, as do rules 4 and 11 in NOTES.md.
README.md says that a job that succeeded in longer than TIME stops the cap, and this one never failed.

**What it did:** it suggested `07:15:00`, and with the cap `04:00:00 (capped)`, beside a peak of `06:00:00`.
`--plan --rank unspent` puts each in an #SBATCH line. Either would have killed job 2. Its 11 hours show only
under a 1-node workload, which nobody submitted.

Also seen, with the resize after 1 hour, and other jobs that took 1 hour and 1G:
- The resized job then used 51G and succeeded. The 2-node workload got `1280M`.
- The resized job then timed out at 2 hours. The 2-node workload got `01:15:00`, against rule 3.

### 2. A job in the hour that comes twice is counted twice, if two exports write its time differently

With `TZ=Europe/Berlin`, give one export in local time, and an overlapping one in the seconds that README.md
recommends. These are the same job:

    5|ann|lab|w|batch|COMPLETED|2026-10-25T02:10:00|2026-10-25T02:40:00|00:30:00|1-00:00:00|cpu=16,mem=64G,node=1|n01||01:00:00|

    5|ann|lab|w|batch|COMPLETED|1792890600|1792892400|00:30:00|1-00:00:00|cpu=16,mem=64G,node=1|n01||01:00:00|

**Right answer:** 1 run and 28,800 core-seconds, by rules 1 and 2. The same pair an hour later gets that.

**What it did:** 2 successful runs and 57,600 core-seconds, with no warning.

### 3. An array that has finished is still counted as left out, once for each way an export saw it waiting

Give three exports, taken as an array works through its tasks:

    7_[1-3]|ann|lab|w|batch|PENDING|Unknown|Unknown|00:00:00|1-00:00:00||None assigned||00:00:00|

    7_1|ann|lab|w|batch|COMPLETED|1767225600|1767229200|01:00:00|1-00:00:00|cpu=1,mem=4G,node=1|n01||01:00:00|
    7_[2-3]|ann|lab|w|batch|PENDING|Unknown|Unknown|00:00:00|1-00:00:00||None assigned||00:00:00|

    7_2|ann|lab|w|batch|COMPLETED|1767312000|1767315600|01:00:00|1-00:00:00|cpu=1,mem=4G,node=1|n01||01:00:00|
    7_3|ann|lab|w|batch|COMPLETED|1767312000|1767315600|01:00:00|1-00:00:00|cpu=1,mem=4G,node=1|n01||01:00:00|

**Right answer:** nothing is left out, since all three tasks are in the report. With just the first two
exports it's 1, since NOTES.md says that a pending array is one.

**What it did:** "Left out: 2 jobs with no finished run", both times. The other figures are right.

### For the owner to decide

These gaps are named in README.md or NOTES.md. Each was tried, and could hurt a user.
- **A long run that didn't succeed doesn't stop the cap.** Three successes of 03:40:00 and a 10-hour run get
  `04:00:00 (capped)`, even if that run is COMPLETED with one step out of memory, or was preempted and then
  succeeded in another partition. The plan shows neither the peak nor the mark.
- **The cap can be a minute above a limit that killed a job.** A TIMEOUT at 03:59:00 gets `04:00:00 (capped)`.
- **A workload that fits in the cap may not be given it.** One that asks for 04:20:00 and takes 03:40:00 has
  "nothing to spare" with a cap of 4 hours. Its #SBATCH line has no `--time`, so sbatch would refuse it.
- **Restarts add up against the cap.** Two attempts of 02:30:00, or a 1-hour `scrontab` entry that fails 12
  times and then succeeds, get "a job needs more than --max-time" with a cap of 4 hours.
- **A job that's still going holds nothing up.** One that's 20 hours in, with a step killed at 200G, leaves
  its workload with `--mem=1280M --time=01:15:00`.
- **A kill with another number of cores holds nothing up.** A job killed at 8G on 8 cores leaves the same
  name on 16 cores with `1280M`.
- **An export that's cut at the end of a line passes.** Losing its last step took a suggestion from 48G to 1280M.
- **Local times can hide a restart.** Two 35-minute attempts, at 02:20 before the clocks go back and 02:05
  after, show no restart, and get `00:45:00`.
- **Tasks are taken for threads on one node.** A job of 16 tasks on 16 cores gets `--cpus-per-task=5`, which
  would ask for 80.

These two aren't mentioned anywhere.
- **Is a MaxRSS of 0 a measurement?** Hour-long jobs whose batch steps show 0 get no memory suggestion. Add an
  extern step of 100K to each, and 64G is lowered to 256M.
- **Is a heterogeneous job one job?** `7+0`, `7+1` and `7+2`, of one shape, meet `--min-runs 3` by themselves.

### Tried, with nothing wrong
- 23 values of `--max-time`, good and bad, and the cap with failures, restarts, fewer cores and the plan.
- 2,000 generated workloads in five time zones. Each month's core-seconds matched a separate sum. No suggestion
  or #SBATCH line was below a success, at or below a kill, or above the cap. Shuffling the records, repeating
  them and using CR LF changed nothing.
- 5,000 copies of the sample with damaged cells, none of which panicked.
- Names with bars, hashes, control characters, bad UTF-8, `JobID` or `#SBATCH`. Links, pipes, the same file
  twice, the report as its own input, and several forms of TZ.
- Two million jobs, in 8 seconds and 1.4 GB. 300,000 workloads, 50,000 jobs of 512 nodes, and one job with
  20,000 resizes each took about 2 seconds or less.

## 2027-01-08, a second review, at 97e7af5

Two more bugs. Only the first gives unsafe advice. The code hasn't changed since the review above, so its
bugs stand too. Run these records in the same way. All were written by hand.

### 1. A workload is told to ask for less memory than killed its job, if that job's nodes had unequal shares

    1|ann|lab|w|batch|OUT_OF_MEMORY|1767225600|1767226200|00:10:00|1-00:00:00|cpu=16,mem=64G,node=2|n[01-02]||00:10:00|
    1.batch||lab|batch||OUT_OF_MEMORY|1767225600|1767226200|00:10:00||cpu=15,mem=60G,node=1|n01|1|00:10:00|2G
    2|ann|lab|w|batch|COMPLETED|1767229200|1767232800|01:00:00|1-00:00:00|cpu=16,mem=128G,node=2|n[01-02]||01:00:00|
    2.batch||lab|batch||COMPLETED|1767229200|1767232800|01:00:00||cpu=8,mem=64G,node=1|n01|1|01:00:00|10G

Job 1 asked for `--ntasks=16 --mem-per-cpu=4G`, and got 15 of its cores on n01. Its batch step's record shows
that it had 60G there, and was killed for exceeding it. Sampling missed the spike, as for the sample's job 4201.

**Right answer,** with `--min-runs 1`: no memory per node of 60G or less, by rules 3 and 11 in NOTES.md. With
the headroom, that's "a job was killed for exceeding it", which it does say if job 1's own record has `mem=120G`.

**What it did:** it showed that job's request as `32G`, and suggested `39424M`. The plan has `--mem=39424M`.
With three copies of job 2, under their own ids, the report says the same without `--min-runs`.

README.md calls it proved that memory is "above every such limit that killed" a run. The claim is about the
job's average per node, so it holds here.

### 2. An hourly `scrontab` entry stops the report, or loses a run, when the clocks go back

With `TZ=Europe/Berlin`, give one export in local times, which is sacct's default. The entry keeps its id, and
ran at both of that night's 02:00s:

    9|ann|lab|w|batch|COMPLETED|2026-10-25T02:00:00|2026-10-25T02:05:00|00:05:00|01:00:00|cpu=1,mem=4G,node=1|n01||04:00.120|
    9|ann|lab|w|batch|COMPLETED|2026-10-25T02:00:00|2026-10-25T02:06:00|00:06:00|01:00:00|cpu=1,mem=4G,node=1|n01||04:00.870|

**Right answer:** 2 runs and 660 core-seconds, by rules 1 and 2, whichever came first. It gives that if the
second is a second later. If both take 5 minutes, and differ only in TotalCPU, it's 2 runs and 600.

**What it did:** it exited with 1 and "job 9: two records of the same run disagree", even with
`--lab other --from 2026-12`. Where both took 5 minutes, it gave 1 run and 300, with no warning.

NOTES.md's lesser rules, on the repeated hour and on records with one Start, lead to that refusal. It's listed
as a bug because the export is good, and README.md says only to prefer seconds.

### For the owner to decide

These follow from README.md or NOTES.md, and aren't in the list above. Each was tried, and could hurt a user.
- **Steps on different nodes add up their memory as if on one.** Three steps of 100G, each on its own 256G
  node, show a peak per node of 300G, no idle time and no memory suggestion, and aren't in the plan. As one
  step of three tasks, the same work has 117 of 192 core-hours idle, and gets 120G. This hides a task farm's waste.
- **The sample's plan gives a node more tasks than its memory allows for.** md_#K ran 8 tasks of up to 700M on
  each. It gets `--ntasks-per-node=10 --mem=6912M`, and 10 such tasks would take 7000M.
- **Tasks are taken to be spread evenly, even where the batch step shows that they weren't.** 16 tasks of 2G,
  with 15 of the 16 cores on one node, get `19712M`. That node could need 30G.
- **Partition_Limit can be "lowered" to more than the limit.** Jobs of 23 hours get `1-03:40:00`, which a
  1-day partition wouldn't run.
- **A job that renames itself isn't a restart.** One that ran 10 hours as md_1, was requeued, and succeeded
  after 10 more as md_2, leaves md_# with `12:00:00`.
- **Suspended time is blamed on the job.** One hour's work on 16 cores, suspended for 10 days, has 3,600 idle
  core-hours, and the plan promises to save 3,150.
- **One late step can stop the report.** If an export catches a TIMEOUT before its batch step has ended, and an
  overlapping one has its final TotalCPU, the two "disagree".

These aren't mentioned anywhere.
- **Is a job a success if its only `srun` failed?** Three scripts that exit with 0 after their step FAILED in
  40 seconds take 64G and a day down to `--mem=256M --time=00:05:00`.
- **Is an extern step alone a measurement?** Three allocations with no other step, 100K and 2 ms of CPU, as when
  the work is done over ssh, get `--cpus-per-task=2 --mem=256M`.
- **Two clusters' exports get mixed up, if their job ids meet.** A 50G step of ann's job 1 went to bob's job 1,
  in another lab, and ann got `1280M`, with no warning.
- **Unequal nodes are pooled.** 256G on each of a 256G and a 2T node, both of 64 cores, is charged as 28.4
  cores, though it fills the first. Node by node it would be 72.
- **A crafted name can forge a record.** README.md says that a line break in a name stops the report. But the
  name `x|batch|PENDING|Unknown|Unknown|||||||`, a line break, and `2|bob|chem|w` charges ann's job to bob's lab.

### Tried, with nothing wrong
- 3,000 generated histories with restarts and steps, each exported at three moments and again at the end. The
  four exports, in a random order, gave just what the last did alone, in the report or the plan, with periods
  and caps. The first three alone were never refused.
- Each month's core-seconds from 1971 to 2059, in 597 time zones, against Python's zoneinfo.
- 5,000 export files, 100,000 labs, a name of 2 MB, a year of a `scrontab` entry that runs each minute, and
  40,000 steps of 1,000 nodes each took 2 seconds or less. A job that shrank 599 times under 38,400 steps took 5.
- Names that are empty, or end in a hash or a UUID. Odd months for `--from`. A full disk, closed input and
  output, a folder as an export, and an empty nodes file.
