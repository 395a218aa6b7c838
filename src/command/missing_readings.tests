// What wasn't measured never passes for idleness.
import server/scenarios { run_command }
import ./harness { entry_for, expect_workloads, with_cluster }
import ../samples { Line, export, pipe, work }

test "memory that wasn't measured shows no peak" with scenarios {
  with_cluster(() => {
    input = export([Line {}])
    expect run_command("--nodes nodes", input: input).stdout.contains(" -  no less: too few")
  })
}

test "a step with no recorded end doesn't pass for one that used nothing" with scenarios {
  lines = [
    work("1", 0, 2, "00:00:05"),
    work("1.batch", 0, 2, "00:00:05", "10M"),
    Line { ..work("1.0", 0, 2, "00:00:00"), state: "RUNNING" },
  ]
  with_cluster(() => {
    expect entry_for(lines) == [
      "0.0 of 32.0 core-hours idle, and 352.0 unspent.",
      "cores 16 1 no less: too few successful, measured runs",
      "memory per node 32G 10M no less: too few successful, measured runs",
      "time 1-00:00:00 02:00:00 02:25:00",
    ]
  })
}

test "an extern step alone, or a MaxRSS of 0, doesn't pass for idleness" with scenarios {
  job = Line { ..pipe, tres: "cpu=16,mem=64G,node=1", rss: "" }
  var lines = List<Line>()
  for number in 1..=3 {
    ssh = Line { ..job, id: "{number}", name: "ssh", cpu: "00:00.002" }
    zero = Line { ..job, id: "{number + 3}", name: "zero" }
    lines.append([
      ssh,
      Line { ..ssh, id: "{ssh.id}.extern", rss: "100K" },
      zero,
      Line { ..zero, id: "{zero.id}.batch", rss: "0" },
      Line { ..zero, id: "{zero.id}.extern", cpu: "00:00:00", rss: "100K" },
    ])
  }

  expect_workloads(
    lines,
    "",
    """
      1. ann: ssh (batch, 1 node, 16 cores)
         0.0 of 48.0 core-hours idle, and 1,104.0 unspent.
         3 runs (3 successful, 0 restarts). Tied up cores in 3 runs.
                               asked      peak  suggested
         cores                    16         1  no less: too few successful, measured runs
         memory per node         64G        1M  no less: too few successful, measured runs
         time             1-00:00:00  01:00:00  01:15:00

      2. ann: zero (batch, 1 node, 16 cores)
         0.0 of 48.0 core-hours idle, and 1,104.0 unspent.
         3 runs (3 successful, 0 restarts). Tied up cores in 3 runs.
                               asked      peak  suggested
         cores                    16         2  3
         memory per node         64G        1M  no less: too few successful, measured runs
         time             1-00:00:00  01:00:00  01:55:00
      """,
  )
}

test "a step with no TotalCPU may have kept one of several nodes busy" with scenarios {
  lines = ["1", "2", "3"].flat_map(id => [
    work(id, 960, 961, "16:00:00").on_nodes(1, 4),
    work("{id}.0", 960, 961, "", "2G").on_nodes(1, 1),
  ])
  expect_workloads(
    lines,
    "",
    """
      1. ann: align (batch, 4 nodes, 64 cores)
         144.0 of 192.0 core-hours idle, and 4,416.0 unspent.
         3 runs (3 successful, 0 restarts). Tied up cores in 3 runs.
                               asked      peak  suggested
         cores                    64        16  no less: its busiest node has nothing to spare
         memory per node         32G        2G  2560M
         time             1-00:00:00  01:00:00  01:15:00
      """,
  )
}
