#!/bin/sh
# Runs the built program, $PROGRAM, on one job with 1,000 nodes and 40,000 steps, which is as many as
# Slurm allows by default. Each step keeps a core busy on every node for a second, and the batch
# script keeps 4 more busy on the first.
set -eu

awk 'BEGIN {
  print "NODELIST|CPUS|MEMORY|GRES"
  for (node = 0; node < 1000; node++) printf "n%03d|64|262144|(null)\n", node
}' > nodes

awk 'function record(id, start, seconds, nodes, cores) {
  start += 1767225600
  printf "%s|ann|lab|run|batch|COMPLETED|%d|%d|%s|UNLIMITED|cpu=%d,node=%d|n[000-%03d]||%s|\n",
    id, start, start + seconds, clock(seconds), nodes * 64, nodes, nodes - 1, clock(seconds * cores)
}

function clock(seconds) { return sprintf("%d:%d:%d", seconds / 3600, seconds / 60 % 60, seconds % 60) }

BEGIN {
  printf "JobID|User|Account|JobName|Partition|State|Start|End|Elapsed|Timelimit|"
  print "AllocTRES|NodeList|NTasks|TotalCPU|MaxRSS"
  record("1", 0, 40000, 1000, 1004)
  record("1.batch", 0, 40000, 1, 4)
  for (step = 0; step < 40000; step++) record("1." step, step, 1, 1000, 1000)
}' > records

# Every node gets the first one's 5 cores, and 1 of headroom.
"$PROGRAM" --nodes nodes records --min-runs 1 > out
cores=$(awk '$1 == "cores" { print $2, $3, $4 }' out)
[ "$cores" = "64000 1004 6000" ] || { echo "wrong cores: $cores"; exit 1; }

"$PROGRAM" --nodes nodes records --min-runs 1 --plan > out
grep -qx '   #SBATCH --ntasks-per-node=6 --time=23:25:00' out
