// Jobs that change their shape as they run.
import server/scenarios { write_file }
import ./harness { expect_plan, expect_workloads, printed, with_cluster }
import ../samples { Line, export, hour, pipe }

const wide_pipe = Line { ..pipe, tres: "cpu=32,mem=128G,node=2", nodes: "n[1-2]", rss: "" }
const half_pipe = Line { ..pipe, tres: "cpu=16,mem=64G,node=1", rss: "" }

test "a workload with a resized job gets no suggestion" with scenarios {
  expect_workloads(
    [
      Line { ..wide_pipe, cpu: "1-08:00:00" },
      Line { ..wide_pipe, id: "2", state: "RESIZING", seconds: 6 * hour, cpu: "8-00:00:00" },
      Line { ..half_pipe, id: "2", start: 966 * hour, seconds: 5 * hour, cpu: "3-08:00:00" },
    ],
    "--min-runs 1",
    """
      1. ann: pipe (batch, 2 nodes, 32 cores)
         0.0 of 224.0 core-hours idle, and 736.0 unspent.
         2 runs (1 successful, 0 restarts). Tied up cores in 2 runs.
                               asked      peak  suggested
         cores                    32        32  no less: a job was resized
         memory per node         64G         -  no less: a job was resized
         time             1-00:00:00  06:00:00  no less: a job was resized

      2. ann: pipe (batch, 1 node, 16 cores)
         0.0 of 80.0 core-hours idle, and 208.0 unspent.
         1 run (1 successful, 1 restart). Tied up cores in 1 run.
                               asked      peak  suggested
         cores                    16        16  no less: nothing to spare above the peak
         memory per node         64G         -  no less: too few successful, measured runs
         time             1-00:00:00  11:00:00  13:15:00
      """,
  )
}

test "the plan names the resized job, even from another month" with scenarios {
  (start, options) = each((970 * hour, ""), (0, "--from 2026-02"))
  var lines: List<Line> = [
    Line { ..wide_pipe, id: "4", state: "RESIZING", start, cpu: "01:00:00" },
    Line { ..half_pipe, id: "4", start: start + hour, cpu: "16:00:00" },
    Line { ..half_pipe, id: "4.0", start: start + hour, cpu: "16:00:00", rss: "51G" },
  ]
  for id in ["1", "2", "3"] {
    lines.append([Line { ..wide_pipe, id }, Line { ..half_pipe, id: "{id}.batch", rss: "1G" }])
  }

  expect_plan(export(lines), options, """
    Plan: save 0.0 of 90.0 idle core-hours, in 0 workloads.

    Held back: 90.0 idle core-hours, in 1 workload.

    1. bio/ann: pipe (batch, 2 nodes, 32 cores)
       Saves none of 90.0 idle core-hours.
       cores: a job was resized (job 4)
       memory per node: a job was resized (job 4)
       time: a job was resized (job 4)
    """)
}

// It gives a node back after an hour, and then needs far less.
fn shrinking_job(rss: Str) -> List<Line> {
  [
    Line { ..wide_pipe, state: "RESIZING", cpu: "1-08:00:00" },
    Line { ..wide_pipe, id: "1.0", cpu: "1-08:00:00", rss },
    Line { ..half_pipe, start: 961 * hour },
    Line { ..half_pipe, id: "1.1", start: 961 * hour, rss: "1G" },
  ]
}

test "the workload that a resized job ended in gets no less than it used before" with scenarios {
  with_cluster(() => {
    write_file(
      "jobs",
      export(shrinking_job(rss: "51G") + Line { ..half_pipe, rss: "2G" }.jobs("2")),
    )
    text = printed("--min-runs 1 --plan --rank unspent")
    expect text.contains(
      "#SBATCH --mem=62720M --time=02:25:00\n   cores: a job was resized (job 1)\n"
    )
  })
}

test "what a job needed before a resize holds its last workload up, but isn't a peak there"
    with scenarios {
  expect_workloads(
    shrinking_job(rss: "40G"),
    "--min-runs 1",
    """
      1. ann: pipe (batch, 1 node, 16 cores)
         14.0 of 16.0 core-hours idle, and 352.0 unspent.
         1 run (1 successful, 1 restart). Tied up cores in 1 run.
                               asked      peak  suggested
         cores                    16         2  no less: a job was resized
         memory per node         64G        1G  48G
         time             1-00:00:00  02:00:00  02:25:00

      2. ann: pipe (batch, 2 nodes, 32 cores)
         0.0 of 32.0 core-hours idle, and 0.0 unspent.
         1 run (0 successful, 0 restarts). Tied up cores in 1 run.
                               asked      peak  suggested
         cores                    32        32  no less: a job was resized
         memory per node         64G       40G  no less: a job was resized
         time             1-00:00:00  01:00:00  no less: a job was resized
      """,
  )
}
