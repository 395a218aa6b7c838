#!/bin/sh
# Runs the built program, $PROGRAM, on a large export, and checks that the total is exact. Each job
# holds 4 cores for an hour, and has two steps. Pass a number of jobs to try more.
set -eu

jobs=${1:-100000}

awk 'BEGIN {
  print "NODELIST|CPUS|MEMORY|GRES"
  for (node = 0; node < 1000; node++) printf "n%03d|64|262144|(null)\n", node
}' > nodes

# Every other record restarts job 0, so one id has a long history too.
awk -v jobs="$jobs" 'BEGIN {
  printf "JobID|User|Account|JobName|Partition|State|Start|End|Elapsed|Timelimit|"
  print "AllocTRES|NodeList|NTasks|TotalCPU|MaxRSS"
  for (job = 0; job < jobs; job++) {
    id = job % 2 ? job : 0
    start = 1767225600 + job * 30
    cells = sprintf("user%d|lab|run%d|batch|%s|%d|%d|01:00:00|08:00:00|cpu=4,mem=64G,node=1|n%03d",
      id % 999, id, id ? "COMPLETED" : "REQUEUED", start, start + 3600, job % 1000)
    print id "|" cells "||02:00:00|"
    print id ".batch|" cells "|1|02:00:00|" job % 9000 "M"
    print id ".extern|" cells "|1|00:00:00|0"
  }
}' > records

TZ=CET-1CEST,M3.5.0,M10.5.0/3 "$PROGRAM" --nodes nodes records > out
total=$(awk '$1 == "total" { print $2 }' out | tr -d ,)
[ "$total" = $((jobs * 4 * 3600)) ] || { echo "wrong total: $total core-seconds"; exit 1; }
grep -q '^994 more workloads not shown' out

# A success ties up 16 cores for an hour, and would tie up 3 for 70 minutes. Job 0's restarts hold
# the time of its user's workload, and so its 4 cores.
TZ=CET-1CEST,M3.5.0,M10.5.0/3 "$PROGRAM" --nodes nodes records --plan > out
saving=$(awk '$1 == "Plan:" { print $3 }' out | tr -d ,)
expected=$(awk -v jobs="$jobs" 'BEGIN {
  for (job = 1; job < jobs; job += 2) sum += job % 999 ? 12.5 : 12
  printf "%.1f", sum
}')
[ "$saving" = "$expected" ] || { echo "wrong saving: $saving core-hours"; exit 1; }
grep -q '^994 more workloads not shown' out

# Those 70 minutes just fit in this cap, so the cores are still lowered and as much is saved.
"$PROGRAM" --nodes nodes records --plan --max-time 01:10:00 > out
saving=$(awk '$1 == "Plan:" { print $3 }' out | tr -d ,)
[ "$saving" = "$expected" ] || { echo "wrong saving with a cap: $saving core-hours"; exit 1; }
grep -q 'SBATCH --cpus-per-task=3 .* --time=01:10:00$' out
