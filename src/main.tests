// These tests run the real main on a simulated machine.
import server/scenarios { CommandResult, run_command, start_command, write_file }
import ./command/harness {
  Printout, entry_for, expect_plan, printed, refusal, sample_jobs, sample_report, with_cluster,
  with_nodes, with_sample,
}
import ./model { Batches, Choices }
import ./samples { Line, export, hour, pending, pipe, work }

test "the sample gives the same report from a file, from a pipe, and read twice" with scenarios {
  with_sample(() => {
    expected = CommandResult { stdout: sample_report }
    expect run_command("--nodes nodes jobs") == expected
    expect run_command("--nodes nodes", input: sample_jobs) == expected
    expect run_command("--nodes nodes jobs jobs") == expected
  })
}

test "options choose what's shown and how much is suggested" with scenarios {
  with_sample(() => {
    expect printed("--lab genomics").starts_with("=== Lab genomics ===")
    expect printed("--lab nobody").starts_with("No finished jobs to report.")
    expect printed("--top 1").contains("1 more workload not shown.")
    expect printed("--to 2026-01").contains("1. ann")
      and not printed("--to 2026-01").contains("2026-02")
    expect printed("--from 2026-03").starts_with("No finished jobs to report.")
    expect printed("--headroom 100").contains("11G  22G\n")
    expect printed("--min-runs 4").contains("11G  no less: too few successful, measured runs\n")

    write_file("more", export([Line { lab: "art", nodes: "n01", limit: "365-00:00:00" }]))
    expect printed("more").starts_with("=== Lab chemistry ===")
    expect printed("more --rank unspent").starts_with("=== Lab art ===")
  })
}

test "TZ says where months begin" with scenarios {
  with_cluster(() => {
    input = export([Line {}])
    expect run_command("TZ=UTC --nodes nodes", input: input).stdout.contains("2026-01")
    expect run_command("TZ=EST5 --nodes nodes", input: input).stdout.contains("2025-12")
  })
}

test "TZ also says what a local time means" with scenarios {
  input = export([Line {}])
    .replace("{samples.new_year}", "2026-01-31T23:45:00")
    .replace("{samples.new_year + hour}", "2026-02-01T00:45:00")
  with_cluster(() => {
    rows = run_command("TZ={each("UTC0", "EST5", "IST-5:30")} --nodes nodes", input: input).stdout
      .lines()
    expect rows
        .filter(row => row.starts_with("2026-"))
        .map(row => row.words().list()[..2].join(" "))
      == ["2026-01 7,200", "2026-02 21,600"]
  })
}

test "an unknown time zone isn't taken for UTC" with scenarios {
  with_sample(() => {
    result = run_command("TZ=Nowhere/Land --nodes nodes jobs")
    expect result.exit_code == 2 and result.stdout == ""
  })
}

test "a job's name can't send commands to the terminal" with scenarios {
  with_cluster(() => {
    input = export([Line { name: "a\u{1b}c" }])
    expect run_command("--nodes nodes", input: input).stdout.contains("ann: a\u{fffd}c")
  })
}

test "a failure prints where and why, and no report" with scenarios {
  with_sample(() => {
    expect run_command("--nodes nodes", input: export([Line {}]))
      == refusal(1, "standard input:2: the nodes file lacks n1")
    expect run_command("--nodes jobs jobs")
      == refusal(1, "jobs:1: the header lacks NODELIST, CPUS, MEMORY, GRES")
    expect run_command("--nodes nodes x") == refusal(2, "\"x\": no such file or folder")
    expect run_command("--nodes nodes jobs --from 2026-02 --to 2026-01").exit_code == 2

    write_file("changed", sample_jobs.replace("REQUEUED", "TIMEOUT"))
    expect run_command("--nodes nodes jobs changed")
      == refusal(1, "job 4300: two records of the same run disagree")
  })
}

test "a reader that goes away ends the tool with 141" with scenarios {
  with_sample(() => {
    process = start_command("--nodes nodes jobs")
    process.close_output()
    expect process.wait_for_exit(1m) == 141
  })
}

test "a job ties up GPUs that are listed only by their type" with scenarios {
  input = export([Line { tres: "cpu=8,gres/gpu:a100=4,mem=16G,node=1", nodes: "gpu1", rss: "1G" }])
  with_sample(() => {
    text = run_command("--nodes nodes", input: input).stdout
    expect text.contains("Tied up GPUs in 1 run.") and text.contains("8 cores, 4 GPUs)")
    expect text.contains(" 0.0 of 32.0 core-hours idle")
  })
}

test "a step in the hour that comes twice still adds to its script's memory" with scenarios {
  records = """
    1|ann|bio|a|batch|COMPLETED|2026-10-25T02:10:00|2026-10-25T04:10:00|02:00:00|10:00:00|cpu=8,mem=64G,node=1|n1||02:00:00|
    1.batch||bio|batch||COMPLETED|2026-10-25T02:10:00|2026-10-25T04:10:00|02:00:00||cpu=8,node=1|n1|1|01:50:00|10G
    1.0||bio|b||COMPLETED|2026-10-25T02:15:00|2026-10-25T02:25:00|00:10:00||cpu=8,node=1|n1|1|00:10:00|10G
    """
  with_cluster(() => {
    write_file("work", "{samples.header}\n{records}\n")
    expect run_command("TZ={model.Place.berlin.tz} --nodes nodes work --min-runs 1").stdout
      .contains("20G  24G\n")
  })
}

test "a suggestion is compared with the largest request, and not the latest" with scenarios {
  var lines: List<Line> = [
    Line { ..work("0", 0, 1, "16:00:00"), state: "TIMEOUT", tres: "cpu=16,mem=64G,node=1" },
  ]
  for job in 1..=3 {
    lines.push(Line {
      ..work("{job}", job, job + 1, "16:00:00", "1900M"),
      tres: "cpu=16,mem=2G,node=1",
    })
  }

  with_cluster(() => {
    expect entry_for(lines, options: "")[2] == "memory per node 2G to 64G 1900M 2304M"
  })
}

test "a scrontab entry's failures in a row add up, and hold its time" with scenarios {
  lines = List.filled_by(13, at => Line {
    ..work("1", 24 * at, 24 * at + 1, "16:00:00"),
    state: if at < 12 { "FAILED" } else { "COMPLETED" },
    limit: "04:00:00",
  })

  with_cluster(() => {
    expect entry_for(lines)[3] == "time 04:00:00 13:00:00 no less: nothing to spare above the peak"
  })
}

// Every record comes twice, in two files, and the first time in reverse order.
fn expect_rows(batches: Batches, choices: Choices, options: Str, expected: [Text]) {
  lines = model.records_for(batches)
  with_nodes(samples.nodes_file, () => {
    write_file("first", export(lines.reversed()))
    write_file("second", export(lines))
    result =
      run_command("TZ={choices.place.tz} --nodes nodes first second {choices.options()} {options}")
    expect Printout(result).rows() == expected
  })
}

test "the printed report matches a plain model's" (batches: Batches, choices: Choices)
    with scenarios {
  expect_rows(batches, choices, "", model.report_on(batches, choices))
}

const fit = Line { ..pipe, user: "bo", lab: "chem", name: "fit" }
const fit_timeout = Line { ..fit, state: "TIMEOUT", seconds: 24 * hour, cpu: "1-00:00:00" }

fn fit_array() -> List<Line> { fit.jobs("7_1 7_2 7_3") + fit_timeout.jobs("7_4") }

test "the plan shows what would be saved, and which job holds a workload back" with scenarios {
  expect_plan(
    export(pipe.jobs("1 2 3") + fit_array()),
    "",
    """
      Plan: save 34.1 of 444.0 idle core-hours, in 1 workload.

      1. bio/ann: pipe (batch, 1 node, 16 cores)
         Saves 34.1 of 42.0 idle core-hours.
         #SBATCH --cpus-per-task=3 --mem=1280M --time=01:55:00

      Held back: 402.0 idle core-hours, in 1 workload.

      1. chem/bo: fit (batch, 1 node, 16 cores)
         Saves none of 402.0 idle core-hours.
         cores: fewer cores could overrun the time limit
         time: a job was killed for exceeding it (job 7_4)
      """,
  )
}

test "a plan with no finished jobs says so" with scenarios {
  expect_plan(
    export([]) + pending("99", "bio"),
    "",
    """
      No finished jobs to report.

      Left out: 1 job with no finished run.
      """,
  )
}

test "a plan with no waste still has its heading" with scenarios {
  input = export(Line { ..pipe, cpu: "16:00:00" }.jobs("1"))
  expect_plan(input, "", "Plan: save 0.0 of 0.0 idle core-hours, in 0 workloads.")
}

test "a plan for a lab or a period with no jobs says so" with scenarios {
  options = each("--lab chem", "--from 2026-03")
  expect_plan(export(pipe.jobs("1 2 3")), options, "No finished jobs to report.")
}

test "the plan refuses what the report does, even in another lab" with scenarios {
  with_sample(() => {
    expect run_command("--nodes nodes --plan", input: "")
      == refusal(1, "standard input: the export is empty")
    write_file("changed", sample_jobs.replace("REQUEUED", "TIMEOUT"))
    expect run_command("--nodes nodes jobs changed --plan --lab genomics")
      == refusal(1, "job 4300: two records of the same run disagree")
  })
}

test "a lab or a job's id in the plan can't send commands to the terminal" with scenarios {
  input = export([Line { id: "1\u{1b}c", lab: "a\u{1b}c", state: "TIMEOUT" }])
  with_cluster(() => {
    text = run_command("--nodes nodes --plan", input: input).stdout
    expect text.contains("1. a\u{fffd}c/ann") and text.contains("(job 1\u{fffd}c)")
  })
}

test "the plan ranks by saving, and gives each node's cores" with scenarios {
  md = Line {
    ..pipe,
    user: "mei",
    lab: "chem",
    name: "md",
    seconds: 2 * hour,
    tres: "cpu=64,mem=64G,node=2",
    nodes: "n[1-2]",
    tasks: "2",
    cpu: "16:00:00",
    rss: "4G",
  }

  asm = Line {
    ..pipe,
    name: "asm",
    seconds: 10 * hour,
    limit: "2-00:00:00",
    tres: "cpu=16,mem=192G,node=1",
    cpu: "20:00:00",
    rss: "80G",
  }

  big = Line {
    ..asm,
    user: "raj",
    name: "big",
    seconds: 30 * hour,
    tres: "cpu=16,mem=160G,node=1",
    cpu: "20-00:00:00",
    rss: "100G",
  }

  lines = md.jobs("11 12 13") + asm.jobs("21 22 23") + big.jobs("31 32 33")
  expect_plan(
    export(lines) + pending("99", "bio"),
    "--headroom 50",
    """
      Plan: save 1,038.0 of 2,526.0 idle core-hours, in 3 workloads.

      1. bio/ann: asm (batch, 1 node, 16 cores)
         Saves 540.0 of 840.0 idle core-hours.
         #SBATCH --mem=120G --time=15:00:00
         cores: fewer would save nothing

      2. chem/mei: md (batch, 2 nodes, 64 cores)
         Saves 273.0 of 336.0 idle core-hours.
         #SBATCH --ntasks-per-node=6 --mem=6G --time=04:40:00

      3. bio/raj: big (batch, 1 node, 16 cores)
         Saves 225.0 of 1,350.0 idle core-hours.
         #SBATCH --mem=150G --time=1-21:00:00
         cores: nothing to spare above the peak (job 33)

      Left out: 1 job with no finished run.
      """,
  )
}

test "with --rank unspent, the plan's figures are of unspent time" with scenarios {
  train = Line {
    ..pipe,
    user: "raj",
    name: "train",
    seconds: 2 * hour,
    tres: "cpu=16,gres/gpu=1,mem=32G,node=1",
    nodes: "g1",
    cpu: "04:00:00",
    rss: "10G",
  }

  pipes = pipe.jobs("1")
    + Line { ..pipe, limit: "UNLIMITED" }.jobs("2")
    + Line { ..pipe, state: "PREEMPTED" }.jobs("3")
    + Line { ..pipe, start: 962 * hour }.jobs("3")
  expect_plan(
    export(train.jobs("41 42 43") + pipes + fit_array()),
    "--rank unspent",
    """
      Plan: save 1,747.4 of 2,880.0 unspent core-hours, in 2 workloads.

      1. bio/raj: train (batch, 1 node, 16 cores, 1 GPU)
         Saves 1,036.0 of 1,056.0 unspent core-hours.
         #SBATCH --mem=12G --time=02:25:00
         cores: fewer would save nothing

      2. bio/ann: pipe (batch, 1 node, 16 cores)
         Saves 711.4 of 720.0 unspent core-hours.
         #SBATCH --cpus-per-task=3 --mem=1280M --time=03:45:00

      Held back: 1,104.0 unspent core-hours, in 1 workload.

      1. chem/bo: fit (batch, 1 node, 16 cores)
         Saves none of 1,104.0 unspent core-hours.
         cores: fewer cores could overrun the time limit
         time: a job was killed for exceeding it (job 7_4)
      """,
  )
}

test "runs that asked for less than is planned count against the saving" with scenarios {
  sort = Line {
    ..pipe,
    name: "sort",
    seconds: 10 * hour,
    tres: "cpu=1,mem=128G,node=1",
    cpu: "10:00:00",
  }

  tight = Line { ..pipe, name: "tight", tres: "cpu=1,mem=8G,node=1", cpu: "01:00:00" }
  lines = Line { ..sort, rss: "10G" }.jobs("1 2")
    + Line { ..sort, tres: "cpu=1,mem=4G,node=1", rss: "3G" }.jobs("3")
    + Line { ..sort, rss: "" }.jobs("4")
    + Line { ..sort, state: "FAILED", start: 964 * hour }.jobs("5")
    + Line { ..tight, rss: "7800M" }.jobs("11 12 13")
    + Line { ..tight, state: "FAILED", start: 965 * hour, tres: "cpu=1,mem=64G,node=1" }.jobs("14")
  expect_plan(
    export(lines),
    "",
    """
      Plan: save 560.0 of 915.3 idle core-hours, in 1 workload.

      1. bio/ann: sort (batch, 1 node, 1 core)
         Saves 560.0 of 900.0 idle core-hours.
         #SBATCH --mem=12G --time=12:00:00
         cores: nothing to spare above the peak (job 5)

      Held back: 15.3 idle core-hours, in 1 workload.

      1. bio/ann: tight (batch, 1 node, 1 core)
         Saves none of 15.3 idle core-hours.
         cores: nothing to spare above the peak (job 14)
      """,
  )
}

test "a lab's plan for a period names a kill from before it" with scenarios {
  in_march = Line { ..pipe, start: 1704 * hour }
  lines = pipe.jobs("1 2 3")
    + Line { ..pipe, state: "OUT_OF_MEMORY", rss: "30G" }.jobs("4")
    + in_march.jobs("5")
    + fit_array()
    + Line { ..in_march, lab: "chem" }.jobs("51 52 53")
  expect_plan(
    export(lines) + pending("99", "chem"),
    "--lab bio --from 2026-03",
    """
      Plan: save 3.7 of 14.0 idle core-hours, in 1 workload.

      1. bio/ann: pipe (batch, 1 node, 16 cores)
         Saves 3.7 of 14.0 idle core-hours.
         #SBATCH --cpus-per-task=3 --time=01:55:00
         Ask for memory with --mem, since --mem-per-cpu would shrink it along with the cores.
         memory per node: a job was killed for exceeding it (job 4)
      """,
  )
}

test "--top cuts each of the plan's lists, and the headings cover the rest" with scenarios {
  lines = Line { ..pipe, user: "al", lab: "chem" }.jobs("21 22 23")
    + pipe.jobs("1 2 3")
    + fit_timeout.jobs("108 109")
    + Line { ..fit_timeout, start: 961 * hour }.jobs("110")
    + Line { ..fit, rss: "30G" }.jobs("111")
    + Line { ..fit_timeout, lab: "bio" }.jobs("8 9")
    + Line { ..fit_timeout, lab: "bio", start: 961 * hour }.jobs("10")
    + Line { ..fit, lab: "bio", rss: "30G" }.jobs("11")
    + Line { ..pipe, name: "full", cpu: "16:00:00" }.jobs("31 32 33")
  expect_plan(
    export(lines),
    "--top 1",
    """
      Plan: save 68.3 of 2,261.0 idle core-hours, in 2 workloads.

      1. bio/ann: pipe (batch, 1 node, 16 cores)
         Saves 34.1 of 42.0 idle core-hours.
         #SBATCH --cpus-per-task=3 --mem=1280M --time=01:55:00

      1 more workload not shown.

      Held back: 2,177.0 idle core-hours, in 2 workloads.

      1. bio/bo: fit (batch, 1 node, 16 cores)
         Saves none of 1,088.5 idle core-hours.
         cores: too few successful, measured runs
         memory per node: nothing to spare above the peak (job 11)
         time: a job was killed for exceeding it (job 10)

      1 more workload not shown.
      """,
  )
}

test "the printed plan matches a plain model's" (
  batches: Batches,
  choices: Choices,
  is_chem_only: Bool,
) with scenarios {
  options = if is_chem_only { "--plan --lab chem" } else { "--plan" }
  expect_rows(batches, choices, options, model.plan_on(batches, choices, is_chem_only))
}

test "the plan warns about memory under a line with cores and no --mem" with scenarios {
  full = Line { ..pipe, tres: "cpu=16,mem=16G,node=1", rss: "15G" }
  expect_plan(
    export(full.jobs("1 2 3") + Line { ..pipe, name: "light" }.jobs("4 5 6")),
    "",
    """
      Plan: save 63.6 of 78.8 idle core-hours, in 2 workloads.

      1. bio/ann: light (batch, 1 node, 16 cores)
         Saves 34.1 of 42.0 idle core-hours.
         #SBATCH --cpus-per-task=3 --mem=1280M --time=01:55:00

      2. bio/ann: pipe (batch, 1 node, 16 cores)
         Saves 29.5 of 36.8 idle core-hours.
         #SBATCH --cpus-per-task=3 --time=01:55:00
         Ask for memory with --mem, since --mem-per-cpu would shrink it along with the cores.
         memory per node: nothing to spare above the peak (job 3)
      """,
  )
}

// The allocated core-seconds and the count of runs, in Berlin. Each record has an export of its
// own.
fn expect_counted(records: [Str], core_seconds: Str, runs: Str) {
  files = each("first second", "second first")
  with_cluster(() => {
    write_file("first", "{samples.header}\n{records[0]}\n")
    write_file("second", "{samples.header}\n{records[1]}\n")
    entry = Printout(run_command("TZ={model.Place.berlin.tz} --nodes nodes {files}")).only_entry()
    expect entry.total.starts_with("total {core_seconds} ") and entry.runs.starts_with("{runs} (")
  })
}

test "a job in the hour that comes twice counts once, in local time and in seconds" with scenarios {
  expect_counted(
    [
      "5|ann|lab|w|batch|COMPLETED|2026-10-25T02:10:00|2026-10-25T02:40:00|00:30:00|1-00:00:00|cpu=16,mem=64G,node=1|n1||01:00:00|",
      "5|ann|lab|w|batch|COMPLETED|1792890600|1792892400|00:30:00|1-00:00:00|cpu=16,mem=64G,node=1|n1||01:00:00|",
    ],
    "28,800",
    "1 run",
  )
}

// A scrontab entry that started at two o'clock on the night when the clocks go back.
fn hourly_entry(minutes: Int, cpu: Str) -> Text {
  "9|ann|lab|w|batch|COMPLETED|2026-10-25T02:00:00|2026-10-25T02:0{minutes}:00|00:0{minutes}:00|"
    + "01:00:00|cpu=1,mem=4G,node=1|n1||{cpu}|"
}

test "records with one local Start in that hour are two runs, unless they're identical"
    with scenarios {
  (second, core_seconds, runs) = each(
    (hourly_entry(6, "04:00.870"), "660", "2 runs"),
    (hourly_entry(5, "04:00.870"), "600", "2 runs"),
    (hourly_entry(5, "04:00.120"), "300", "1 run"),
  )
  expect_counted([hourly_entry(5, "04:00.120"), second], core_seconds, runs)
}
