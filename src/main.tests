// These tests run the real main on a simulated machine.
import server/scenarios { CommandResult, run_command, start_command, write_file }
import ./command/harness {
  Printout, printed, refusal, sample_jobs, sample_report, with_cluster, with_sample,
}
import ./model
import ./samples { Line, export, hour }

test "the sample gives the same report from a file, from a pipe, and read twice" with scenarios {
  with_sample(() => {
    expected = CommandResult { stdout: sample_report }
    expect run_command("--nodes nodes jobs") == expected
    expect run_command("--nodes nodes", input: sample_jobs) == expected
    expect run_command("--nodes nodes jobs jobs") == expected
  })
}

test "options choose what's shown and how much is suggested" with scenarios {
  with_sample(() => {
    expect printed("--lab genomics").starts_with("=== Lab genomics ===")
    expect printed("--lab nobody").starts_with("No finished jobs to report.")
    expect printed("--top 1").contains("1 more workload not shown.")
    expect printed("--to 2026-01").contains("1. ann")
      and not printed("--to 2026-01").contains("2026-02")
    expect printed("--from 2026-03").starts_with("No finished jobs to report.")
    expect printed("--headroom 100").contains("11G  22G\n")
    expect printed("--min-runs 4").contains("11G  no less: too few successful, measured runs\n")

    write_file("more", export([Line { lab: "art", nodes: "n01", limit: "365-00:00:00" }]))
    expect printed("more").starts_with("=== Lab chemistry ===")
    expect printed("more --rank unspent").starts_with("=== Lab art ===")
  })
}

test "TZ says where months begin" with scenarios {
  with_cluster(() => {
    input = export([Line {}])
    expect run_command("TZ=UTC --nodes nodes", input: input).stdout.contains("2026-01")
    expect run_command("TZ=EST5 --nodes nodes", input: input).stdout.contains("2025-12")
  })
}

test "TZ also says what a local time means" with scenarios {
  input = export([Line {}])
    .replace("{samples.new_year}", "2026-01-31T23:45:00")
    .replace("{samples.new_year + hour}", "2026-02-01T00:45:00")
  with_cluster(() => {
    rows = run_command("TZ={each("UTC0", "EST5", "IST-5:30")} --nodes nodes", input: input).stdout
      .lines()
    expect rows
        .filter(row => row.starts_with("2026-"))
        .map(row => row.words().list()[..2].join(" "))
      == ["2026-01 7,200", "2026-02 21,600"]
  })
}

test "an unknown time zone isn't taken for UTC" with scenarios {
  with_sample(() => {
    result = run_command("TZ=Nowhere/Land --nodes nodes jobs")
    expect result.exit_code == 2 and result.stdout == ""
  })
}

test "a failure prints where and why, and no report" with scenarios {
  with_sample(() => {
    expect run_command("--nodes nodes", input: export([Line {}]))
      == refusal(1, "standard input:2: the nodes file lacks n1")
    expect run_command("--nodes jobs jobs")
      == refusal(1, "jobs:1: the header lacks NODELIST, CPUS, MEMORY, GRES")
    expect run_command("--nodes nodes x") == refusal(2, "\"x\": no such file or folder")
    expect run_command("--nodes nodes jobs --from 2026-02 --to 2026-01").exit_code == 2

    write_file("changed", sample_jobs.replace("REQUEUED", "TIMEOUT"))
    expect run_command("--nodes nodes jobs changed")
      == refusal(1, "job 4300: two records of the same run disagree")
  })
}

test "a reader that goes away ends the tool with 141" with scenarios {
  with_sample(() => {
    process = start_command("--nodes nodes jobs")
    process.close_output()
    expect process.wait_for_exit(1m) == 141
  })
}

test "a step in the hour that comes twice still adds to its script's memory" with scenarios {
  records = """
    1|ann|bio|a|batch|COMPLETED|2026-10-25T02:10:00|2026-10-25T04:10:00|02:00:00|10:00:00|cpu=8,mem=64G,node=1|n1||02:00:00|
    1.batch||bio|batch||COMPLETED|2026-10-25T02:10:00|2026-10-25T04:10:00|02:00:00||cpu=8,node=1|n1|1|01:50:00|10G
    1.0||bio|b||COMPLETED|2026-10-25T02:15:00|2026-10-25T02:25:00|00:10:00||cpu=8,node=1|n1|1|00:10:00|10G
    """
  with_cluster(() => {
    write_file("work", "{samples.header}\n{records}\n")
    expect run_command("TZ={model.Place.berlin.tz} --nodes nodes work --min-runs 1").stdout
      .contains("20G  24G\n")
  })
}

// The allocated core-seconds and the count of runs, in Berlin. Each record has an export of its
// own.
fn expect_counted(records: [Str], core_seconds: Str, runs: Str) {
  files = each("first second", "second first")
  with_cluster(() => {
    write_file("first", "{samples.header}\n{records[0]}\n")
    write_file("second", "{samples.header}\n{records[1]}\n")
    entry = Printout(run_command("TZ={model.Place.berlin.tz} --nodes nodes {files}")).only_entry()
    expect entry.total.starts_with("total {core_seconds} ") and entry.runs.starts_with("{runs} (")
  })
}

test "a job in the hour that comes twice counts once, in local time and in seconds" with scenarios {
  expect_counted(
    [
      "5|ann|lab|w|batch|COMPLETED|2026-10-25T02:10:00|2026-10-25T02:40:00|00:30:00|1-00:00:00|cpu=16,mem=64G,node=1|n1||01:00:00|",
      "5|ann|lab|w|batch|COMPLETED|1792890600|1792892400|00:30:00|1-00:00:00|cpu=16,mem=64G,node=1|n1||01:00:00|",
    ],
    "28,800",
    "1 run",
  )
}

// A scrontab entry that started at two o'clock on the night when the clocks go back.
fn hourly_entry(minutes: Int, cpu: Str) -> Text {
  "9|ann|lab|w|batch|COMPLETED|2026-10-25T02:00:00|2026-10-25T02:0{minutes}:00|00:0{minutes}:00|"
    + "01:00:00|cpu=1,mem=4G,node=1|n1||{cpu}|"
}

test "records with one local Start in that hour are two runs, unless they're identical"
    with scenarios {
  (second, core_seconds, runs) = each(
    (hourly_entry(6, "04:00.870"), "660", "2 runs"),
    (hourly_entry(5, "04:00.870"), "600", "2 runs"),
    (hourly_entry(5, "04:00.120"), "300", "1 run"),
  )
  expect_counted([hourly_entry(5, "04:00.120"), second], core_seconds, runs)
}
