// Jobs whose nodes have unequal shares of the work or the memory.
import server/scenarios
import ./harness { entry_for, expect_plan, expect_workloads, with_cluster }
import ../samples { Line, export, hour, pipe, work }

test "cores aren't taken from the one node that does the work" with scenarios {
  var lines = List<Line>()
  for job in 1..=3 {
    start = job * 10
    lines.append([
      work("{job}", start, start + 5, "3-08:00:00").on_nodes(1, 4),
      work("{job}.batch", start, start + 5, "3-08:00:00", "2G").on_nodes(1, 1),
    ])
  }

  with_cluster(() => {
    expect entry_for(lines, options: "") == [
      "720.0 of 960.0 core-hours idle, and 3,648.0 unspent.",
      "cores 64 16 no less: its busiest node has nothing to spare",
      "memory per node 32G 2G 2560M",
      "time 1-00:00:00 05:00:00 06:00:00",
    ]
  })
}

test "the busiest node sets the cores and the extra time" with scenarios {
  lines = [
    work("1", 0, 5, "20:00:00").on_nodes(1, 2),
    work("1.batch", 0, 5, "20:00:00", "2G").on_nodes(1, 1),
  ]
  with_cluster(() => {
    expect entry_for(lines) == [
      "140.0 of 160.0 core-hours idle, and 608.0 unspent.",
      "cores 32 4 10",
      "memory per node 32G 2G 2560M",
      "time 1-00:00:00 05:00:00 09:20:00",
    ]
  })
}

test "steps on different nodes don't add up on one" with scenarios {
  lines = [
    work("1", 0, 5, "6-16:00:00").on_nodes(1, 4),
    work("1.batch", 0, 5, "1-16:00:00", "2G").on_nodes(1, 1),
    work("1.0", 0, 5, "5-00:00:00", "2G").on_nodes(2, 4),
  ]
  with_cluster(() => {
    expect entry_for(lines) == [
      "160.0 of 320.0 core-hours idle, and 1,216.0 unspent.",
      "cores 64 32 40",
      "memory per node 32G 4G 5G",
      "time 1-00:00:00 05:00:00 07:50:00",
    ]
  })
}

test "a step on all of the nodes needs no more than its peak" with scenarios {
  lines = [
    work("1", 0, 4, "2-16:00:00").on_nodes(1, 3),
    work("1.batch", 0, 4, "00:00:00", "10M").on_nodes(1, 1),
    work("1.0", 0, 2, "2-16:00:00", "2G").on_nodes(1, 3),
  ]
  with_cluster(() => {
    expect entry_for(lines) == [
      "128.0 of 192.0 core-hours idle, and 960.0 unspent.",
      "cores 48 32 39",
      "memory per node 32G 2058M 2560M",
      "time 1-00:00:00 04:00:00 05:15:00",
    ]
  })
}

test "steps that overlap on a node add up once, though they're read twice" with scenarios {
  lines = [
    work("1", 0, 10, "18:00:00").on_nodes(1, 2),
    work("1.0", 0, 2, "08:00:00", "1G").on_nodes(1, 2),
    work("1.1", 0, 2, "06:00:00", "1G").on_nodes(2, 2),
    work("1.2", 2, 3, "04:00:00", "1G").on_nodes(2, 2),
  ]
  with_cluster(() => {
    expect entry_for(lines, options: "work --min-runs 1") == [
      "302.0 of 320.0 core-hours idle, and 448.0 unspent.",
      "cores 32 7 12",
      "memory per node 32G 2G 2560M",
      "time 1-00:00:00 10:00:00 18:15:00",
    ]
  })
}

test "a failed run's busiest node holds the cores, even with too few runs" with scenarios {
  lines = [
    work("1", 0, 2, "04:00:00").on_nodes(1, 2),
    work("1.0", 0, 2, "04:00:00", "1G").on_nodes(1, 2),
    Line { ..work("2", 10, 14, "14:00:00").on_nodes(1, 2), state: "FAILED" },
    Line { ..work("2.0", 10, 11, "14:00:00", "1G").on_nodes(2, 2), state: "FAILED" },
  ]
  with_cluster(() => {
    expect entry_for(lines, options: "") == [
      "174.0 of 192.0 core-hours idle, and 704.0 unspent.",
      "cores 32 14 no less: its busiest node has nothing to spare",
      "memory per node 32G 1G no less: too few successful, measured runs",
      "time 1-00:00:00 04:00:00 no less: too few successful, measured runs",
    ]
  })
}

test "the busiest node isn't blamed if the peak leaves nothing to spare" with scenarios {
  lines = [
    work("1", 0, 2, "2-08:00:00").on_nodes(1, 2),
    work("1.0", 0, 2, "1-08:00:00", "1G").on_nodes(1, 1),
    work("1.1", 0, 2, "1-00:00:00", "1G").on_nodes(2, 2),
  ]
  with_cluster(() => {
    expect entry_for(lines) == [
      "8.0 of 64.0 core-hours idle, and 704.0 unspent.",
      "cores 32 28 no less: nothing to spare above the peak",
      "memory per node 32G 2G 2560M",
      "time 1-00:00:00 02:00:00 02:25:00",
    ]
  })
}

test "the plan names the job whose busiest node holds the cores" with scenarios {
  var lines = List<Line>()
  for at, cpu in ["04:00:00", "16:00:00", "04:00:00"] {
    job = Line { ..pipe, id: "{at + 1}", name: "mpi", start: (961 + at) * hour, cpu }
    lines.push(Line { ..job, tres: "cpu=64,mem=64G,node=4", nodes: "n[1-4]", rss: "" })
    lines.push(Line { ..job, id: "{job.id}.batch" })
  }

  expect_plan(
    export(lines),
    "",
    """
      Plan: save 0.0 of 168.0 idle core-hours, in 0 workloads.

      Held back: 168.0 idle core-hours, in 1 workload.

      1. bio/ann: mpi (batch, 4 nodes, 64 cores)
         Saves none of 168.0 idle core-hours.
         cores: its busiest node has nothing to spare (job 2)
      """,
  )
}

// Two-node jobs, each with this much of its memory on the first node.
fn uneven(job: Line, ids: Str, memory: Str, on_first: Str) -> List<Line> {
  job.jobs(ids).map(line => if line.id.has('.') {
    Line { ..line, tres: "cpu=8,mem={on_first},node=1" }
  } else {
    Line { ..line, tres: "cpu=16,mem={memory},node=2", nodes: "n[1-2]" }
  })
}

test "memory is kept above the share of a node that killed a job" with scenarios {
  killed = Line { ..pipe, state: "OUT_OF_MEMORY", seconds: 600, cpu: "00:10:00", rss: "2G" }
  job = Line { ..pipe, cpu: "01:00:00", rss: "10G" }
  expect_workloads(
    uneven(killed, "1", "64G", on_first: "60G")
      + uneven(job, "2 3 4", "128G", on_first: "64G")
      + uneven(Line { ..killed, name: "wide" }, "11", "64G", on_first: "60G")
      + uneven(Line { ..job, name: "wide" }, "12 13 14", "256G", on_first: "128G"),
    "",
    """
      1. ann: wide (batch, 2 nodes, 16 cores)
         177.0 of 194.7 core-hours idle, and 4,416.0 unspent.
         4 runs (3 successful, 0 restarts). Tied up cores in 1 run, memory in 3 runs.
                                asked      peak  suggested
         cores                     16         1  4
         memory per node  32G to 128G       10G  73984M
         time              1-00:00:00  01:00:00  01:40:00

      2. ann: pipe (batch, 2 nodes, 16 cores)
         81.0 of 98.7 core-hours idle, and 2,208.0 unspent.
         4 runs (3 successful, 0 restarts). Tied up cores in 1 run, memory in 3 runs.
                               asked      peak  suggested
         cores                    16         1  4
         memory per node  32G to 64G       10G  no less: a job was killed for exceeding it
         time             1-00:00:00  01:00:00  01:40:00
      """,
  )
}
