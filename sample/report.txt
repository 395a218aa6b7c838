=== Lab chemistry ===

month    allocated core-seconds  tied up   idle  unspent
2026-02               4,032,000  1,120.0  980.9  8,096.0
total                 4,032,000  1,120.0  980.9  8,096.0

1. mei: md_#K (batch, 2 nodes, 128 cores)
   980.9 of 1,120.0 core-hours idle, and 8,096.0 unspent.
   4 runs (3 successful, 1 restart). Tied up cores in 4 runs.
                         asked      peak  suggested
   cores                   128        16  20
   memory per node        128G     5609M  6912M
   time             1-00:00:00  03:00:00  06:05:00

=== Lab genomics ===

month    allocated core-seconds  tied up   idle  unspent
2026-01                  86,400    192.0  169.2  1,429.3
2026-02                 503,760    329.1  189.3  3,092.0
total                   590,160    521.1  358.5  4,521.3

1. ann: align_batch# (batch, 1 node, 4 cores)
   298.5 of 338.7 core-hours idle, and 4,269.3 unspent.
   3 runs (3 successful, 0 restarts). Tied up memory in 3 runs.
                         asked      peak  suggested
   cores                     4         4  no less: nothing to spare above the peak
   memory per node        128G       11G  13568M
   time             2-00:00:00  04:05:00  04:55:00

2. raj: basecall-# (gpu, 1 node, 8 cores, 1 GPU)
   60.0 of 182.4 core-hours idle, and 252.0 unspent.
   4 runs (3 successful, 0 restarts). Tied up memory in 4 runs.
                       asked      peak  suggested
   cores                   8         8  no less: nothing to spare above the peak
   memory per node      192G       21G  no less: a job was killed for exceeding it
   time             12:00:00  05:10:00  06:15:00

Tied up: the largest share of its nodes' cores, memory or GPUs that a run held, in core-hours.
Idle: the part of that which a request for just what it used would have left free.
Unspent: what the rest of a successful run's time limit would have tied up.
Peak cores: the most that a run, or its steps at one time, kept busy on average.
Ask for memory with --mem, since --mem-per-cpu would shrink it along with the cores.

Left out: 1 job with no finished run.
