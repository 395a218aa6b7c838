// --max-time, in the report and the plan.
import server/scenarios { CommandResult, run_command, write_file }
import ./harness { entry_for, expect_plan, expect_workloads, printed, with_cluster, with_sample }
import ../samples { Line, export, hour, pipe }

// It keeps all of its 16 cores busy.
fn busy_for(minutes: Int, name: Str) -> Line {
  Line { ..pipe, name, seconds: minutes * 60, cpu: samples.clock(16 * minutes * 60) }
}

// The option changes one suggested time, and nothing else in the report.
fn expect_capped(lines: [Line], options: Str, max_time: Str, from: Str, to: Str) {
  with_cluster(() => {
    write_file("jobs", export(lines))
    before = printed(options)
    expect before.count("  {from}\n") == 1
    expect run_command("--nodes nodes jobs {options} --max-time {max_time}")
      == CommandResult { stdout: before.replace("  {from}\n", "  {to}\n") }
  })
}

test "the report marks a capped time, and not one that's at or below the cap" with scenarios {
  lines = busy_for(220, "align").jobs("1 2 3")
    + busy_for(200, "sort").jobs("11 12 13")
    + busy_for(60, "index").jobs("21 22 23")
  expect_capped(lines, "", "04:00:00", from: "04:25:00", to: "04:00:00 (capped)")
}

test "fewer cores can come with a capped time" with scenarios {
  expect_capped(pipe.jobs("1 2 3"), "", "01:45:00", from: "01:55:00", to: "01:45:00 (capped)")
}

test "cores are kept if only the time on all of them fits in the cap" with scenarios {
  with_cluster(() => {
    expect entry_for(pipe.jobs("1 2 3"), "--max-time 01:10:00") == [
      "42.0 of 48.0 core-hours idle, and 1,104.0 unspent.",
      "cores 16 2 no less: fewer cores could overrun the time limit",
      "memory per node 32G 1G 1280M",
      "time 1-00:00:00 01:00:00 01:10:00 (capped)",
    ]
  })
}

test "a cap is printed with days, and a time that isn't lowered keeps its reason" with scenarios {
  md = Line { ..busy_for(40 * 60, "md"), limit: "7-00:00:00" }
  lines = md.jobs("1 2 3") + Line { ..md, name: "relax" }.jobs("11 12")
  expect_capped(lines, "--headroom 50", "48:00:00", from: "2-12:00:00", to: "2-00:00:00 (capped)")
}

test "the report says when a workload can't fit in the cap" with scenarios {
  lines = busy_for(300, "align").jobs("1 2 3")
  reason = "no less: a job needs more than --max-time"
  expect_capped(lines, "", "04:00:00", from: "06:00:00", to: reason)
}

test "a run that took longer than the cap stops it, and one that took as long doesn't"
    with scenarios {
  expect_workloads(
    busy_for(60, "pipe").jobs("1 2 3")
      + Line { ..busy_for(600, "pipe"), state: "OUT_OF_MEMORY" }.jobs("4")
      + busy_for(60, "edge").jobs("11 12 13")
      + Line { ..busy_for(240, "edge"), state: "FAILED" }.jobs("14"),
    "--max-time 04:00:00",
    """
      1. ann: edge (batch, 1 node, 16 cores)
         0.0 of 112.0 core-hours idle, and 1,104.0 unspent.
         4 runs (3 successful, 0 restarts). Tied up cores in 4 runs.
                               asked      peak  suggested
         cores                    16        16  no less: nothing to spare above the peak
         memory per node         32G        1G  1280M
         time             1-00:00:00  04:00:00  04:00:00 (capped)

      2. ann: pipe (batch, 1 node, 16 cores)
         0.0 of 208.0 core-hours idle, and 1,104.0 unspent.
         4 runs (3 successful, 0 restarts). Tied up cores in 4 runs.
                               asked      peak  suggested
         cores                    16        16  no less: nothing to spare above the peak
         memory per node         32G        1G  no less: a job was killed for exceeding it
         time             1-00:00:00  10:00:00  no less: a job needs more than --max-time
      """,
  )
}

test "a bad --max-time is refused by name, and the help lists the option" with scenarios {
  with_sample(() => {
    result =
      run_command("--nodes nodes jobs --max-time {each("4h", "04:00", "04:00:30", "00:00:00", "")}")
    expect result.exit_code == 2 and result.stdout == "" and result.stderr.contains("--max-time")
    expect run_command("--help").stdout.contains("--max-time TIME")
  })
}

test "the plan has the capped time with no mark, and saves unspent time by it" with scenarios {
  expect_plan(
    export(busy_for(220, "align").jobs("1 2 3") + pipe.jobs("21 22 23")),
    "--max-time 04:00:00 --rank unspent",
    """
      Plan: save 2,060.6 of 2,080.0 unspent core-hours, in 2 workloads.

      1. bio/ann: pipe (batch, 1 node, 16 cores)
         Saves 1,100.6 of 1,104.0 unspent core-hours.
         #SBATCH --cpus-per-task=3 --mem=1280M --time=01:55:00

      2. bio/ann: align (batch, 1 node, 16 cores)
         Saves 960.0 of 976.0 unspent core-hours.
         #SBATCH --mem=1280M --time=04:00:00
         cores: nothing to spare above the peak (job 3)
      """,
  )
}

test "the time is capped where fewer cores would save nothing" with scenarios {
  train = Line {
    ..pipe,
    name: "train",
    partition: "gpu",
    tres: "cpu=16,gres/gpu=2,mem=32G,node=1",
    nodes: "g1",
    cpu: "12:00:00",
  }

  expect_plan(
    export(train.jobs("41 42 43")),
    "--max-time 01:08:00 --rank unspent",
    """
      Plan: save 2,195.2 of 2,208.0 unspent core-hours, in 1 workload.

      1. bio/ann: train (gpu, 1 node, 16 cores, 2 GPUs)
         Saves 2,195.2 of 2,208.0 unspent core-hours.
         #SBATCH --mem=1280M --time=01:08:00
         cores: fewer would save nothing
      """,
  )
}

test "a capped time in the plan isn't rounded to 5 minutes" with scenarios {
  md = Line { ..busy_for(22 * 60, "md"), limit: "3-00:00:00", tres: "cpu=16,mem=128G,node=1" }
  expect_plan(
    export(md.jobs("1 2 3")),
    "--max-time 1-00:02:00",
    """
      Plan: save 1,056.0 of 1,056.0 idle core-hours, in 1 workload.

      1. bio/ann: md (batch, 1 node, 16 cores)
         Saves 1,056.0 of 1,056.0 idle core-hours.
         #SBATCH --mem=1280M --time=1-00:02:00
         cores: nothing to spare above the peak (job 3)
      """,
  )
}

test "the plan names the job that needs most of those that rule out the cap" with scenarios {
  late = Line { ..pipe, state: "TIMEOUT", seconds: 4 * hour, limit: "04:00:00" }
  hung = Line { ..pipe, state: "CANCELLED", seconds: 6 * hour }
  expect_plan(
    export(pipe.jobs("1 2 3") + late.jobs("4") + hung.jobs("5")),
    "--max-time 04:00:00 --rank unspent",
    """
      Plan: save 0.0 of 1,104.0 unspent core-hours, in 0 workloads.

      Held back: 1,104.0 unspent core-hours, in 1 workload.

      1. bio/ann: pipe (batch, 1 node, 16 cores)
         Saves none of 1,104.0 unspent core-hours.
         cores: fewer cores could overrun the time limit
         time: a job needs more than --max-time (job 5)
      """,
  )
}

test "the plan names a failed run that needs more than a long success" with scenarios {
  job = Line { ..pipe, tres: "cpu=16,mem=128G,node=1" }
  lines = job.jobs("1 2 3")
    + Line { ..job, seconds: 5 * hour, cpu: "10:00:00" }.jobs("4")
    + Line { ..job, state: "FAILED", seconds: 10 * hour, cpu: "20:00:00" }.jobs("5")
  expect_plan(
    export(lines),
    "--max-time 04:00:00",
    """
      Plan: save 128.0 of 540.0 idle core-hours, in 1 workload.

      1. bio/ann: pipe (batch, 1 node, 16 cores)
         Saves 128.0 of 540.0 idle core-hours.
         #SBATCH --mem=1280M
         cores: fewer cores could overrun the time limit
         time: a job needs more than --max-time (job 5)
      """,
  )
}
