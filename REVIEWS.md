# Reviews

## 2027-01-08, at d287b69

Three bugs. Only the first gives unsafe advice. To see one, put the header of sample/jobs.txt above each
export's records, and run `tmp/main --nodes sample/nodes.txt` on them. All were written by hand.

### 1. A workload is told to ask for less than its successful job used, if that job was resized

    1|ann|lab|w|batch|COMPLETED|1767225600|1767229200|01:00:00|1-00:00:00|cpu=32,mem=128G,node=2|n[01-02]||1-08:00:00|
    2|ann|lab|w|batch|RESIZING|1767225600|1767247200|06:00:00|1-00:00:00|cpu=32,mem=128G,node=2|n[01-02]||8-00:00:00|
    2|ann|lab|w|batch|COMPLETED|1767247200|1767265200|05:00:00|1-00:00:00|cpu=16,mem=64G,node=1|n01||3-08:00:00|

Both jobs made the same request. Job 2 gave a node back after 6 hours, and succeeded after 11.

**Right answer,** with `--min-runs 1`: the 2-node workload gets no time below 11 hours, and none at all with
`--max-time 04:00:00`. SPEC.md puts no suggestion below a successful use, as do rules 4 and 11 in NOTES.md.
README.md says that a job that succeeded in longer than TIME stops the cap, and this one never failed.

**What it did:** it suggested `07:15:00`, and with the cap `04:00:00 (capped)`, beside a peak of `06:00:00`.
`--plan --rank unspent` puts each in an #SBATCH line. Either would have killed job 2. Its 11 hours show only
under a 1-node workload, which nobody submitted.

Also seen, with the resize after 1 hour, and other jobs that took 1 hour and 1G:
- The resized job then used 51G and succeeded. The 2-node workload got `1280M`.
- The resized job then timed out at 2 hours. The 2-node workload got `01:15:00`, against rule 3.

### 2. A job in the hour that comes twice is counted twice, if two exports write its time differently

With `TZ=Europe/Berlin`, give one export in local time, and an overlapping one in the seconds that README.md
recommends. These are the same job:

    5|ann|lab|w|batch|COMPLETED|2026-10-25T02:10:00|2026-10-25T02:40:00|00:30:00|1-00:00:00|cpu=16,mem=64G,node=1|n01||01:00:00|

    5|ann|lab|w|batch|COMPLETED|1792890600|1792892400|00:30:00|1-00:00:00|cpu=16,mem=64G,node=1|n01||01:00:00|

**Right answer:** 1 run and 28,800 core-seconds, by rules 1 and 2. The same pair an hour later gets that.

**What it did:** 2 successful runs and 57,600 core-seconds, with no warning.

### 3. An array that has finished is still counted as left out, once for each way an export saw it waiting

Give three exports, taken as an array works through its tasks:

    7_[1-3]|ann|lab|w|batch|PENDING|Unknown|Unknown|00:00:00|1-00:00:00||None assigned||00:00:00|

    7_1|ann|lab|w|batch|COMPLETED|1767225600|1767229200|01:00:00|1-00:00:00|cpu=1,mem=4G,node=1|n01||01:00:00|
    7_[2-3]|ann|lab|w|batch|PENDING|Unknown|Unknown|00:00:00|1-00:00:00||None assigned||00:00:00|

    7_2|ann|lab|w|batch|COMPLETED|1767312000|1767315600|01:00:00|1-00:00:00|cpu=1,mem=4G,node=1|n01||01:00:00|
    7_3|ann|lab|w|batch|COMPLETED|1767312000|1767315600|01:00:00|1-00:00:00|cpu=1,mem=4G,node=1|n01||01:00:00|

**Right answer:** nothing is left out, since all three tasks are in the report. With just the first two
exports it's 1, since NOTES.md says that a pending array is one.

**What it did:** "Left out: 2 jobs with no finished run", both times. The other figures are right.

### For the owner to decide

These gaps are named in README.md or NOTES.md. Each was tried, and could hurt a user.
- **A long run that didn't succeed doesn't stop the cap.** Three successes of 03:40:00 and a 10-hour run get
  `04:00:00 (capped)`, even if that run is COMPLETED with one step out of memory, or was preempted and then
  succeeded in another partition. The plan shows neither the peak nor the mark.
- **The cap can be a minute above a limit that killed a job.** A TIMEOUT at 03:59:00 gets `04:00:00 (capped)`.
- **A workload that fits in the cap may not be given it.** One that asks for 04:20:00 and takes 03:40:00 has
  "nothing to spare" with a cap of 4 hours. Its #SBATCH line has no `--time`, so sbatch would refuse it.
- **Restarts add up against the cap.** Two attempts of 02:30:00, or a 1-hour `scrontab` entry that fails 12
  times and then succeeds, get "a job needs more than --max-time" with a cap of 4 hours.
- **A job that's still going holds nothing up.** One that's 20 hours in, with a step killed at 200G, leaves
  its workload with `--mem=1280M --time=01:15:00`.
- **A kill with another number of cores holds nothing up.** A job killed at 8G on 8 cores leaves the same
  name on 16 cores with `1280M`.
- **An export that's cut at the end of a line passes.** Losing its last step took a suggestion from 48G to 1280M.
- **Local times can hide a restart.** Two 35-minute attempts, at 02:20 before the clocks go back and 02:05
  after, show no restart, and get `00:45:00`.
- **Tasks are taken for threads on one node.** A job of 16 tasks on 16 cores gets `--cpus-per-task=5`, which
  would ask for 80.

These two aren't mentioned anywhere.
- **Is a MaxRSS of 0 a measurement?** Hour-long jobs whose batch steps show 0 get no memory suggestion. Add an
  extern step of 100K to each, and 64G is lowered to 256M.
- **Is a heterogeneous job one job?** `7+0`, `7+1` and `7+2`, of one shape, meet `--min-runs 3` by themselves.

### Tried, with nothing wrong
- 23 values of `--max-time`, good and bad, and the cap with failures, restarts, fewer cores and the plan.
- 2,000 generated workloads in five time zones. Each month's core-seconds matched a separate sum. No suggestion
  or #SBATCH line was below a success, at or below a kill, or above the cap. Shuffling the records, repeating
  them and using CR LF changed nothing.
- 5,000 copies of the sample with damaged cells, none of which panicked.
- Names with bars, hashes, control characters, bad UTF-8, `JobID` or `#SBATCH`. Links, pipes, the same file
  twice, the report as its own input, and several forms of TZ.
- Two million jobs, in 8 seconds and 1.4 GB. 300,000 workloads, 50,000 jobs of 512 nodes, and one job with
  20,000 resizes each took about 2 seconds or less.
