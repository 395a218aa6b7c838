# jobwaste

Researchers often ask a cluster for far more memory and time than their jobs use, and everyone else waits.
jobwaste reads a Slurm cluster's accounting records and shows each lab which of its recurring jobs reserve
the most without using it. Wherever past runs support a smaller request, it suggests one.

## Try it
Run these two commands at the top of the project.

    stet build
    TZ=UTC tmp/main --nodes sample/nodes.txt sample/jobs.txt

They print [sample/report.txt](sample/report.txt), which has each lab's months and then entries like this.

    1. ann: align_batch# (batch, 1 node, 4 cores)
       298.5 of 338.7 core-hours idle, and 4,269.3 unspent.
       3 runs (3 successful, 0 restarts). Tied up memory in 3 runs.
                             asked      peak  suggested
       cores                     4         4  no less: nothing to spare above the peak
       memory per node        128G       11G  13568M
       time             2-00:00:00  04:05:00  04:55:00

These jobs took only 4 of a node's 64 cores, but half of its memory, so they *tied up* 32 cores.
*Idle* is the part of that which a request for just what they used would have left free. *Unspent*
is what the rest of their time limits would have tied up, which the scheduler had to plan around.

A *lab* is a Slurm account. A *run* is one attempt at a job or an array task, or one part of a job that was
resized. Each entry is a *workload*: one user's runs in a lab that have the same pattern of name and the same
*shape*, which is their partition, nodes, cores and GPUs.

## Run it on your cluster
Export the nodes and the jobs, and then give it both files.

    sinfo --Node --format='%N|%c|%m|%G' > nodes.txt
    SLURM_TIME_FORMAT=%s sacct --allusers --duplicates --parsable2 --noconvert --starttime 2026-01-01 \
      --format=JobID,User,Account,JobName,Partition,State,Start,End,Elapsed,Timelimit,AllocTRES,NodeList,NTasks,TotalCPU,MaxRSS \
      > jobs.txt
    tmp/main --nodes nodes.txt jobs.txt --lab genomics --from 2026-02

The columns can be in any order, among others. Give it several exports, which may overlap, or pipe
one in. Don't export with `--truncate`, and add a line to nodes.txt for any node that's since been
retired. Months, and times like 2026-01-31T18:00:00, are in the machine's time zone, or TZ's.

| Option | Meaning | Default |
|-|-|-|
| `--lab ACCOUNT` | Report on one lab, and count only its own jobs as left out. | all |
| `--from YYYY-MM`, `--to YYYY-MM` | Count only these months. Suggestions still draw on every record. | all |
| `--top N` | Show this many workloads for each lab, or in each list of the plan. | 5 |
| `--rank idle`, `--rank unspent` | Rank by this kind of waste. | idle |
| `--headroom PERCENT` | Suggest this far above the peak. | 20 |
| `--min-runs N` | Suggest nothing with fewer successful, measured runs than this. | 3 |
| `--max-time TIME` | Suggest no time longer than this. | none |
| `--plan` | Print the plan in place of the report. | off |

It exits with 1 for a bad record or an empty or incomplete export, 2 for a bad option or a file that it
can't read, and 3 if output was lost.

An export is refused as empty if it has no lines, or only blank ones, even if the others are good. A
header with no records is a quiet month, and is accepted. An export is refused as incomplete if its last
line isn't blank and has no line break after it. The nodes file may lack its last line break.

Two million jobs with four million steps, as test/large.sh writes them, take 2 GB of memory. With
TZ=Europe/Berlin they took from 11 to 17 seconds on a shared machine, whose speed varied from run to run.

## Why a suggestion can be well above the peak
A job that was killed for exceeding a limit needs more than that limit, however little it was seen to use.

A request's cores are shared equally among its nodes, so the suggestion gives each node enough for the
busiest. For a job that works unevenly, that can be well above the peak, which is for the whole job.
Fewer cores can make a run slower, so they come with *extra time*.

A restart's time counts from the first attempt, since it may have resumed from a checkpoint.

A workload with a run that ended as RESIZING, in any month, gets no suggestion, since the rest of that job
has another shape. The workload that the job ends in gets no less than the job needed before the resize.

## The plan
The most wasteful workloads often aren't those that a suggestion would help. `--plan` prints, in place of
the report, what each suggestion would save and which job holds it back.

    TZ=UTC tmp/main --nodes sample/nodes.txt sample/jobs.txt --plan

For the sample, it begins like this.

    Plan: save 1,028.7 of 1,339.3 idle core-hours, in 2 workloads.

    1. chemistry/mei: md_#K (batch, 2 nodes, 128 cores)
       Saves 732.4 of 980.9 idle core-hours.
       #SBATCH --ntasks-per-node=10 --mem=6912M --time=06:05:00

    2. genomics/ann: align_batch# (batch, 1 node, 4 cores)
       Saves 296.3 of 298.5 idle core-hours.
       #SBATCH --mem=13568M --time=04:55:00
       cores: nothing to spare above the peak (job 4100_3)

That list has the workloads that would save something, largest saving first. "Held back" then has the
others with any waste, largest waste first. Both span all labs unless you give `--lab`, and their headings
cover the workloads that `--top` hides. With `--rank unspent`, every figure is of unspent time.

**Savings are estimates.** They come from replaying the period's successful runs with the planned request,
allowing for a slower run on fewer cores. That request is the report's suggestion, except that the cores
are kept if fewer would save no more idle time, as when a GPU decides the share.

An #SBATCH line has only what's lowered. On one node it gives the cores as threads, by `--cpus-per-task`, and
on several as each node's tasks, by `--ntasks-per-node`. If it has cores and no `--mem`, a warning follows
it: change any `--mem-per-cpu` in your script to `--mem`, or the memory would shrink with the cores.

Each limit that isn't lowered gets its reason. A kill, "nothing to spare" or `--max-time` names the job
that needs most, and a resize names the resized job. Either may be from outside the period. A workload that's
held back with no reason has all three lowered, but its successful runs in the period wouldn't gain by that.

## A queue's time limit
With `--max-time TIME`, a suggested time that would be longer becomes TIME itself, even though that leaves
less than `--headroom`. TIME is `HH:MM:SS` or `D-HH:MM:SS`, in whole minutes and above zero, and applies to
every partition. The report marks a capped time. The plan uses it, with no mark, in its lines and savings.

    time             1-00:00:00  03:40:00  04:00:00 (capped)

- If a run took longer than TIME, however it ended, or timed out with as much, the workload gets no time, and
  the reason "a job needs more than --max-time". It needs another queue, or shorter jobs.
- If TIME has no room for a slower run on fewer cores, the workload keeps its cores.

## What's proved
The proofs start from the records as they were read, and stop before the report or plan is printed.

They're about runs. If a job's shape changes, its runs fall in different workloads, and nothing is proved
about the job as a whole. `stet prove` checks the proofs, and `stet test --scripts` runs the tests.

**Runs**
- Each attempt at a job becomes exactly one run, with its own record's cores and times, whatever
  steps or repeats of that record come with it. Two records with the same Start are two runs only if
  just one of them was stopped in that second.
- Every step of a job that has a finished attempt goes to exactly one of its runs: the last that had
  started by then, or else the first. If the latest attempt is still going, its steps are left out.
  A step that's running when its job is resized also counts toward the next run's peaks.
- A run's peak memory is at least its own MaxRSS, and the sum in any second of its steps' memory per
  node. It counts as killed for memory exactly when it or one of its steps was. Its memory limit is the
  most per node that it or any of its steps was allocated, unless it lists none or a step's can't be read.
- A run's peak cores cover what its steps kept busy together in any second, up to its whole allocation.
- A run's *need* is enough cores to give every node as many as its steps kept busy on the busiest, up to
  its whole allocation. Each step is taken to be spread evenly over its own nodes. On several nodes, it's
  the whole allocation if a step other than extern took time and has no TotalCPU.
- When a step's repeated records are dropped, no reading that differs is lost.

**Charges**
- A run's core-seconds in each month are exactly those that passed between the month's boundaries,
  and they add up to the whole run. What it tied up and left idle is split by the same seconds, and its
  unspent time goes to its last month.
- A run is charged for the resource that took the largest share of its nodes, to a thousandth of a
  core. What's idle is never more than what was tied up.
- Every run reaches exactly one workload, which has its owner and shape: its partition, nodes, cores and
  GPUs. Runs with the same owner, shape and pattern of name are never split up.
- Each figure in a lab's months and total is the sum of its runs' charges in the period. A lab is listed
  once, and its total is also the sum of its workloads'.
- In the plan, a workload's waste is the sum of its runs' charges in the period, and its saving is never more.

**Suggestions, in both the report and the plan**
- Cores, memory and an uncapped time leave the headroom above the peak of every run of the workload.
  Cores also leave it above every run's need, and divide evenly among the nodes. Cores and memory leave it
  above what a run's job was found to need before a resize, too. Finding that is only tested.
- Nothing is suggested for a workload with a run that ended in a resize.
- No suggested time is longer than `--max-time`. A capped time is exactly that.
- Every run of the workload, however it ended, would have fit in the suggested time, capped or not.
- Memory and time are above every such limit that killed one of the workload's runs, and aren't suggested
  if such a run has no limit on record.
- A suggestion is below the largest request, and rests on `--min-runs` successful, measured runs.
- Fewer cores always come with a time that has extra time for a slower run. Every run that took any time
  could do its CPU work in it, even if it had done all of that in bursts on every core that it had.
- Before any cap, a time is the least multiple of 5 minutes that leaves the headroom above every run, with
  its extra time, and above every time limit that killed one. Cores that are kept get no extra time.

**Suggestions, proved for the report alone**
- Memory is the least multiple of 256M that leaves the headroom above every peak, every memory limit that
  killed a run, and every need from before a resize. Cores are the fewest that leave the headroom and divide
  evenly among the nodes.
- Memory and time are suggested whenever their least amount, before any cap, is below the largest request
  and has enough successes, unless a run was resized. The other exception is time, if a run took
  longer than `--max-time`, or timed out with as much.
- Adding a run that was killed for memory never brings a memory suggestion about, or makes one smaller.
- Adding a run that timed out never brings a time suggestion about. It makes one shorter only if it also
  leaves the workload more cores, so that the other runs need less extra time. NOTES.md has an example.
- Adding a run never makes a suggestion for cores smaller. A killed run can still bring about a suggestion
  for something that it didn't exceed, as when its own request is the largest.

## What's only tested
- Reading the input is only tested. That includes filing records under their job, and working out each step's
  busy cores, and the memory per node that it used and was allocated.
- Tests alone show that good records are accepted, and that an empty or incomplete export is refused. The
  proofs about runs say nothing of input that's refused.
- In the hour that comes twice, tests check which records are repeats, and when each ran.
- Tests check the months' boundaries, which attempts are restarts and their time so far, what a job needed
  before a resize, whether a run's memory and cores were measured, and the pattern of a name.
- Tests check how much of its reservation and its time limit a run used. The proved sums take these as found.
- Tests check that peaks and needs are no higher than the steps show, that fewer cores are suggested at all,
  and the reason that's given for keeping a limit.
- The options, the ranking and the printing are only tested. So are the requests, peaks and counts that are
  shown, the count of jobs left out, and the few lines that pass the runs to the labs.
- For the plan, tests check that it lowers what the report does, the size of a saving, whether fewer cores are
  worth it, the job that's named, the two lists and their headings, and the #SBATCH line.

The whole printed report and plan are compared with a plain model on generated jobs, with restarts, several
nodes, GPUs, periods and four time zones. Other models check the peaks second by second, and long jobs'
months.

Three things are checked on every call, and not proved. A run lies within the calendar. The cores that it kept
busy are no more than those suggested, when its extra time is worked out. It fits its nodes and its new limit,
when its saving is. The program would stop if any of those failed.

## Limits
The test records were written by hand in Slurm's format. The program, and the `sinfo` and `sacct` lines
above, haven't been tried on a real cluster.

**The records can hide use.** Raise `--headroom` where any of these matters.
- Slurm samples memory, so it can miss a brief spike.
- A step has only a total CPU time, so one that keeps 1 core busy for four hours and 16 for one shows a peak
  of 4. Run such a burst as a step of its own, with `srun`.
- A step's tasks are taken to be spread evenly over its nodes, so one on 4 nodes that keeps 16 cores busy on
  just one of them counts as 4 on each.
- A node may have had a larger share of memory than any record shows, since a record gives only the total for
  its nodes, and the batch step is on just the first. A job that was killed there can be offered less than that.

**A suggestion can be too low in other ways.**
- A script that exits with 0 after its only `srun` failed is a success. Three such get 256M and 5 minutes.
- A job that renames itself isn't a restart, even if it was resized, so it can be offered less time than it
  took in all.
- A job that's still going, or was killed with another shape, holds no suggestion up.
- A job that's requeued to another partition falls in two workloads, and either can be told to ask for less
  than the job used in the other.

**A suggestion can be too high, or be missing.**
- Steps on different nodes add up their memory as if they were on one.
- A `scrontab` entry keeps one job id, so its failures in a row add up as restarts do. A 1-hour entry that
  fails 12 times and then succeeds shows a peak of 13 hours.
- Partition_Limit counts as no limit, so it can be "lowered" to more than the partition allows.
- A workload that gets no time may still ask for more than `--max-time`. Its #SBATCH line has no `--time`, so
  sbatch would still refuse its script.
- The records don't say whether cores are tasks or threads, so check that before you copy an #SBATCH line.

**Some figures are rough.**
- Unequal nodes are pooled, so a job is charged for its share of them all together, and not node by node.
- "Left out" counts an array once for each pending range that an export saw, even after its tasks finish.
- Each part of a heterogeneous job counts as a job.
- A local time can't say which is meant of the hour that comes twice when the clocks go back, so export in
  seconds, as above. A job's records with one local Start in that hour are two runs if they differ, and one if
  they're identical, unless an export has both in seconds. A step that could be in either hour counts in both,
  which can raise a peak.

**Some exports are misread or refused.**
- Two clusters' exports mustn't be given together, since their job ids can meet.
- An export that's cut exactly at the end of a line can't be told from a whole one, and its suggestions can
  be too low, so check that `sacct` succeeded. Give exports as separate files, since joining them first would
  hide an empty one, and with other column orders than the one above, could hide a cut too.
- An export that catches a finished job before its last step ends can disagree with a later one, and is refused.
- A line break in a job's name splits its record in two. That usually stops the report, and the cure is to join
  the two lines. But a crafted name with a line break can forge a record, and charge a job to another lab.
