// What --plan prints.
import server/scenarios { run_command, write_file }
import ./harness { expect_plan, refusal, sample_jobs, with_cluster, with_sample }
import ../samples { Line, export, hour, pending, pipe }

const fit = Line { ..pipe, user: "bo", lab: "chem", name: "fit" }
const fit_timeout = Line { ..fit, state: "TIMEOUT", seconds: 24 * hour, cpu: "1-00:00:00" }

fn fit_array() -> List<Line> { fit.jobs("7_1 7_2 7_3") + fit_timeout.jobs("7_4") }

test "the plan shows what would be saved, and which job holds a workload back" with scenarios {
  expect_plan(
    export(pipe.jobs("1 2 3") + fit_array()),
    "",
    """
      Plan: save 34.1 of 444.0 idle core-hours, in 1 workload.

      1. bio/ann: pipe (batch, 1 node, 16 cores)
         Saves 34.1 of 42.0 idle core-hours.
         #SBATCH --cpus-per-task=3 --mem=1280M --time=01:55:00

      Held back: 402.0 idle core-hours, in 1 workload.

      1. chem/bo: fit (batch, 1 node, 16 cores)
         Saves none of 402.0 idle core-hours.
         cores: fewer cores could overrun the time limit
         time: a job was killed for exceeding it (job 7_4)
      """,
  )
}

test "a plan with no finished jobs says so" with scenarios {
  expect_plan(
    export([]) + pending("99", "bio"),
    "",
    """
      No finished jobs to report.

      Left out: 1 job with no finished run.
      """,
  )
}

test "a plan with no waste still has its heading" with scenarios {
  input = export(Line { ..pipe, cpu: "16:00:00" }.jobs("1"))
  expect_plan(input, "", "Plan: save 0.0 of 0.0 idle core-hours, in 0 workloads.")
}

test "a plan for a lab or a period with no jobs says so" with scenarios {
  options = each("--lab chem", "--from 2026-03")
  expect_plan(export(pipe.jobs("1 2 3")), options, "No finished jobs to report.")
}

test "the plan refuses what the report does, even in another lab" with scenarios {
  with_sample(() => {
    expect run_command("--nodes nodes --plan", input: "")
      == refusal(1, "standard input: the export is empty")
    write_file("changed", sample_jobs.replace("REQUEUED", "TIMEOUT"))
    expect run_command("--nodes nodes jobs changed --plan --lab genomics")
      == refusal(1, "job 4300: two records of the same run disagree")
  })
}

test "a lab or a job's id in the plan can't send commands to the terminal" with scenarios {
  input = export([Line { id: "1\u{1b}c", lab: "a\u{1b}c", state: "TIMEOUT" }])
  with_cluster(() => {
    text = run_command("--nodes nodes --plan", input: input).stdout
    expect text.contains("1. a\u{fffd}c/ann") and text.contains("(job 1\u{fffd}c)")
  })
}

test "the plan ranks by saving, and gives each node's cores" with scenarios {
  md = Line {
    ..pipe,
    user: "mei",
    lab: "chem",
    name: "md",
    seconds: 2 * hour,
    tres: "cpu=64,mem=64G,node=2",
    nodes: "n[1-2]",
    tasks: "2",
    cpu: "16:00:00",
    rss: "4G",
  }

  asm = Line {
    ..pipe,
    name: "asm",
    seconds: 10 * hour,
    limit: "2-00:00:00",
    tres: "cpu=16,mem=192G,node=1",
    cpu: "20:00:00",
    rss: "80G",
  }

  big = Line {
    ..asm,
    user: "raj",
    name: "big",
    seconds: 30 * hour,
    tres: "cpu=16,mem=160G,node=1",
    cpu: "20-00:00:00",
    rss: "100G",
  }

  lines = md.jobs("11 12 13") + asm.jobs("21 22 23") + big.jobs("31 32 33")
  expect_plan(
    export(lines) + pending("99", "bio"),
    "--headroom 50",
    """
      Plan: save 1,038.0 of 2,526.0 idle core-hours, in 3 workloads.

      1. bio/ann: asm (batch, 1 node, 16 cores)
         Saves 540.0 of 840.0 idle core-hours.
         #SBATCH --mem=120G --time=15:00:00
         cores: fewer would save nothing

      2. chem/mei: md (batch, 2 nodes, 64 cores)
         Saves 273.0 of 336.0 idle core-hours.
         #SBATCH --ntasks-per-node=6 --mem=6G --time=04:40:00

      3. bio/raj: big (batch, 1 node, 16 cores)
         Saves 225.0 of 1,350.0 idle core-hours.
         #SBATCH --mem=150G --time=1-21:00:00
         cores: nothing to spare above the peak (job 33)

      Left out: 1 job with no finished run.
      """,
  )
}

test "with --rank unspent, the plan's figures are of unspent time" with scenarios {
  train = Line {
    ..pipe,
    user: "raj",
    name: "train",
    seconds: 2 * hour,
    tres: "cpu=16,gres/gpu=1,mem=32G,node=1",
    nodes: "g1",
    cpu: "04:00:00",
    rss: "10G",
  }

  pipes = pipe.jobs("1")
    + Line { ..pipe, limit: "UNLIMITED" }.jobs("2")
    + Line { ..pipe, state: "PREEMPTED" }.jobs("3")
    + Line { ..pipe, start: 962 * hour }.jobs("3")
  expect_plan(
    export(train.jobs("41 42 43") + pipes + fit_array()),
    "--rank unspent",
    """
      Plan: save 1,747.4 of 2,880.0 unspent core-hours, in 2 workloads.

      1. bio/raj: train (batch, 1 node, 16 cores, 1 GPU)
         Saves 1,036.0 of 1,056.0 unspent core-hours.
         #SBATCH --mem=12G --time=02:25:00
         cores: fewer would save nothing

      2. bio/ann: pipe (batch, 1 node, 16 cores)
         Saves 711.4 of 720.0 unspent core-hours.
         #SBATCH --cpus-per-task=3 --mem=1280M --time=03:45:00

      Held back: 1,104.0 unspent core-hours, in 1 workload.

      1. chem/bo: fit (batch, 1 node, 16 cores)
         Saves none of 1,104.0 unspent core-hours.
         cores: fewer cores could overrun the time limit
         time: a job was killed for exceeding it (job 7_4)
      """,
  )
}

test "runs that asked for less than is planned count against the saving" with scenarios {
  sort = Line {
    ..pipe,
    name: "sort",
    seconds: 10 * hour,
    tres: "cpu=1,mem=128G,node=1",
    cpu: "10:00:00",
  }

  tight = Line { ..pipe, name: "tight", tres: "cpu=1,mem=8G,node=1", cpu: "01:00:00" }
  lines = Line { ..sort, rss: "10G" }.jobs("1 2")
    + Line { ..sort, tres: "cpu=1,mem=4G,node=1", rss: "3G" }.jobs("3")
    + Line { ..sort, rss: "" }.jobs("4")
    + Line { ..sort, state: "FAILED", start: 964 * hour }.jobs("5")
    + Line { ..tight, rss: "7800M" }.jobs("11 12 13")
    + Line { ..tight, state: "FAILED", start: 965 * hour, tres: "cpu=1,mem=64G,node=1" }.jobs("14")
  expect_plan(
    export(lines),
    "",
    """
      Plan: save 560.0 of 915.3 idle core-hours, in 1 workload.

      1. bio/ann: sort (batch, 1 node, 1 core)
         Saves 560.0 of 900.0 idle core-hours.
         #SBATCH --mem=12G --time=12:00:00
         cores: nothing to spare above the peak (job 5)

      Held back: 15.3 idle core-hours, in 1 workload.

      1. bio/ann: tight (batch, 1 node, 1 core)
         Saves none of 15.3 idle core-hours.
         cores: nothing to spare above the peak (job 14)
      """,
  )
}

test "a lab's plan for a period names a kill from before it" with scenarios {
  in_march = Line { ..pipe, start: 1704 * hour }
  lines = pipe.jobs("1 2 3")
    + Line { ..pipe, state: "OUT_OF_MEMORY", rss: "30G" }.jobs("4")
    + in_march.jobs("5")
    + fit_array()
    + Line { ..in_march, lab: "chem" }.jobs("51 52 53")
  expect_plan(
    export(lines) + pending("99", "chem"),
    "--lab bio --from 2026-03",
    """
      Plan: save 3.7 of 14.0 idle core-hours, in 1 workload.

      1. bio/ann: pipe (batch, 1 node, 16 cores)
         Saves 3.7 of 14.0 idle core-hours.
         #SBATCH --cpus-per-task=3 --time=01:55:00
         Ask for memory with --mem, since --mem-per-cpu would shrink it along with the cores.
         memory per node: a job was killed for exceeding it (job 4)
      """,
  )
}

test "a kill with no limit on record is named before a later one whose step's can't be read"
    with scenarios {
  killed = Line { ..pipe, state: "OUT_OF_MEMORY", rss: "" }
  lines = pipe.jobs("1 2 3") + [
    Line { ..killed, id: "4", tres: "cpu=16,node=1" },
    Line { ..killed, id: "5", start: 964 * hour },
    Line { ..pipe, id: "5.batch", start: 964 * hour, tres: "cpu=16,mem=lots,node=1" },
  ]
  expect_plan(
    export(lines),
    "",
    """
      Plan: save 11.0 of 64.0 idle core-hours, in 1 workload.

      1. bio/ann: pipe (batch, 1 node, 16 cores)
         Saves 11.0 of 64.0 idle core-hours.
         #SBATCH --cpus-per-task=3 --time=01:55:00
         Ask for memory with --mem, since --mem-per-cpu would shrink it along with the cores.
         memory per node: a job was killed for exceeding it (job 4)
      """,
  )
}

test "the plan warns about memory under a line with cores and no --mem" with scenarios {
  full = Line { ..pipe, tres: "cpu=16,mem=16G,node=1", rss: "15G" }
  expect_plan(
    export(full.jobs("1 2 3") + Line { ..pipe, name: "light" }.jobs("4 5 6")),
    "",
    """
      Plan: save 63.6 of 78.8 idle core-hours, in 2 workloads.

      1. bio/ann: light (batch, 1 node, 16 cores)
         Saves 34.1 of 42.0 idle core-hours.
         #SBATCH --cpus-per-task=3 --mem=1280M --time=01:55:00

      2. bio/ann: pipe (batch, 1 node, 16 cores)
         Saves 29.5 of 36.8 idle core-hours.
         #SBATCH --cpus-per-task=3 --time=01:55:00
         Ask for memory with --mem, since --mem-per-cpu would shrink it along with the cores.
         memory per node: nothing to spare above the peak (job 3)
      """,
  )
}

test "--top cuts each of the plan's lists, and the headings cover the rest" with scenarios {
  lines = Line { ..pipe, user: "al", lab: "chem" }.jobs("21 22 23")
    + pipe.jobs("1 2 3")
    + fit_timeout.jobs("108 109")
    + Line { ..fit_timeout, start: 961 * hour }.jobs("110")
    + Line { ..fit, rss: "30G" }.jobs("111")
    + Line { ..fit_timeout, lab: "bio" }.jobs("8 9")
    + Line { ..fit_timeout, lab: "bio", start: 961 * hour }.jobs("10")
    + Line { ..fit, lab: "bio", rss: "30G" }.jobs("11")
    + Line { ..pipe, name: "full", cpu: "16:00:00" }.jobs("31 32 33")
  expect_plan(
    export(lines),
    "--top 1",
    """
      Plan: save 68.3 of 2,261.0 idle core-hours, in 2 workloads.

      1. bio/ann: pipe (batch, 1 node, 16 cores)
         Saves 34.1 of 42.0 idle core-hours.
         #SBATCH --cpus-per-task=3 --mem=1280M --time=01:55:00

      1 more workload not shown.

      Held back: 2,177.0 idle core-hours, in 2 workloads.

      1. bio/bo: fit (batch, 1 node, 16 cores)
         Saves none of 1,088.5 idle core-hours.
         cores: too few successful, measured runs
         memory per node: nothing to spare above the peak (job 11)
         time: a job was killed for exceeding it (job 10)

      1 more workload not shown.
      """,
  )
}
