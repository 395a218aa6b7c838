// What the report prints for a workload.
import zone { Zone }
import server/scenarios { run_command }
import ./harness { Printout, entry_for, expect_workloads, with_cluster, with_sample }
import ../samples { Line, export, hour, pipe, work }

test "a job's name can't send commands to the terminal" with scenarios {
  with_cluster(() => {
    input = export([Line { name: "a\u{1b}c" }])
    expect run_command("--nodes nodes", input: input).stdout.contains("ann: a\u{fffd}c")
  })
}

test "a job ties up GPUs that are listed only by their type" with scenarios {
  input = export([Line { tres: "cpu=8,gres/gpu:a100=4,mem=16G,node=1", nodes: "gpu1", rss: "1G" }])
  with_sample(() => {
    text = run_command("--nodes nodes", input: input).stdout
    expect text.contains("Tied up GPUs in 1 run.") and text.contains("8 cores, 4 GPUs)")
    expect text.contains(" 0.0 of 32.0 core-hours idle")
  })
}

test "a suggestion is compared with the largest request, and not the latest" with scenarios {
  var lines: List<Line> = [
    Line { ..work("0", 0, 1, "16:00:00"), state: "TIMEOUT", tres: "cpu=16,mem=64G,node=1" },
  ]
  for job in 1..=3 {
    lines.push(Line {
      ..work("{job}", job, job + 1, "16:00:00", "1900M"),
      tres: "cpu=16,mem=2G,node=1",
    })
  }

  with_cluster(() => {
    expect entry_for(lines, options: "")[2] == "memory per node 2G to 64G 1900M 2304M"
  })
}

test "a scrontab entry's failures in a row add up, and hold its time" with scenarios {
  lines = List.filled_by(13, at => Line {
    ..work("1", 24 * at, 24 * at + 1, "16:00:00"),
    state: if at < 12 { "FAILED" } else { "COMPLETED" },
    limit: "04:00:00",
  })

  with_cluster(() => {
    expect entry_for(lines)[3] == "time 04:00:00 13:00:00 no less: nothing to spare above the peak"
  })
}

test "a job's core-seconds are split at the end of the month, and its step adds none"
    with scenarios {
  job = Line {
    ..pipe,
    start: 31 * 24 * hour - 1801,
    seconds: 2 * hour,
    limit: "10:00:00",
    cpu: "08:00:00",
    rss: "2G",
  }

  with_cluster(() => {
    input = export(job.jobs("1"), Zone.new_utc())
    expect Printout(run_command("--nodes nodes --min-runs 1", input: input)).rows() == [
      "=== Lab bio ===",
      "month allocated core-seconds tied up idle unspent",
      "2026-01 28,816 8.0 6.0 0.0",
      "2026-02 86,384 24.0 18.0 128.0",
      "total 115,200 32.0 24.0 128.0",
      "1. ann: pipe (batch, 1 node, 16 cores)",
      "24.0 of 32.0 core-hours idle, and 128.0 unspent.",
      "1 run (1 successful, 0 restarts). Tied up cores in 1 run.",
      "asked peak suggested",
      "cores 16 4 5",
      "memory per node 32G 2G 2560M",
      "time 10:00:00 02:00:00 03:45:00",
    ]
  })
}

test "names that differ in a number, a hash or a UUID are one workload" with scenarios {
  job = Line { ..pipe, tres: "cpu=16,gres/gpu:a100=2,mem=32G,node=1", nodes: "g1" }
  expect_workloads(
    Line { ..job, name: "fit|a-17" }.jobs("1")
      + Line { ..job, name: "fit|a-a1b2c3d" }.jobs("2")
      + Line { ..job, name: "fit|a-f47ac10b-abcd-4372-a567-0e02b2c3d479" }.jobs("3"),
    "",
    """
      1. ann: fit|a-# (batch, 1 node, 16 cores, 2 GPUs)
         0.0 of 96.0 core-hours idle, and 2,208.0 unspent.
         3 runs (3 successful, 0 restarts). Tied up GPUs in 3 runs.
                               asked      peak  suggested
         cores                    16         2  3
         memory per node         32G        1G  1280M
         time             1-00:00:00  01:00:00  01:55:00
      """,
  )
}

test "a restart's time adds up, and a kill in one that's still going holds nothing" with scenarios {
  busy = Line { ..pipe, cpu: "16:00:00" }
  later = Line { ..busy, start: 963 * hour }
  lines = Line { ..busy, state: "PREEMPTED", seconds: 2 * hour, cpu: "1-08:00:00" }.jobs("1")
    + later.jobs("1")
    + Line { ..busy, state: "REQUEUED" }.jobs("2")
    + [
      Line { ..later, id: "2", state: "RUNNING", rss: "" },
      Line { ..later, id: "2.0", state: "OUT_OF_MEMORY", rss: "31G" },
    ]
  expect_workloads(
    lines,
    "--min-runs 1",
    """
      1. ann: pipe (batch, 1 node, 16 cores)
         0.0 of 64.0 core-hours idle, and 336.0 unspent.
         3 runs (1 successful, 1 restart). Tied up cores in 3 runs.
                               asked      peak  suggested
         cores                    16        16  no less: nothing to spare above the peak
         memory per node         32G        1G  1280M
         time             1-00:00:00  03:00:00  03:40:00
      """,
  )
}
