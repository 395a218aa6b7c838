// The command's options, time zone and exit codes. Its other subjects each have a file in command/.
import server/scenarios { CommandResult, run_command, start_command, write_file }
import ./command/harness { printed, refusal, sample_jobs, sample_report, with_cluster, with_sample }
import ./samples { Line, export, hour }

test "the sample gives the same report from a file, from a pipe, and read twice" with scenarios {
  with_sample(() => {
    expected = CommandResult { stdout: sample_report }
    expect run_command("--nodes nodes jobs") == expected
    expect run_command("--nodes nodes", input: sample_jobs) == expected
    expect run_command("--nodes nodes jobs jobs") == expected
  })
}

test "options choose what's shown and how much is suggested" with scenarios {
  with_sample(() => {
    expect printed("--lab genomics").starts_with("=== Lab genomics ===")
    expect printed("--lab nobody").starts_with("No finished jobs to report.")
    expect printed("--top 1").contains("1 more workload not shown.")
    expect printed("--to 2026-01").contains("1. ann")
      and not printed("--to 2026-01").contains("2026-02")
    expect printed("--from 2026-03").starts_with("No finished jobs to report.")
    expect printed("--headroom 100").contains("11G  22G\n")
    expect printed("--min-runs 4").contains("11G  no less: too few successful, measured runs\n")

    write_file("more", export([Line { lab: "art", nodes: "n01", limit: "365-00:00:00" }]))
    expect printed("more").starts_with("=== Lab chemistry ===")
    expect printed("more --rank unspent").starts_with("=== Lab art ===")
  })
}

test "TZ says where months begin" with scenarios {
  with_cluster(() => {
    input = export([Line {}])
    expect run_command("TZ=UTC --nodes nodes", input: input).stdout.contains("2026-01")
    expect run_command("TZ=EST5 --nodes nodes", input: input).stdout.contains("2025-12")
  })
}

test "TZ also says what a local time means" with scenarios {
  input = export([Line {}])
    .replace("{samples.new_year}", "2026-01-31T23:45:00")
    .replace("{samples.new_year + hour}", "2026-02-01T00:45:00")
  with_cluster(() => {
    rows = run_command("TZ={each("UTC0", "EST5", "IST-5:30")} --nodes nodes", input: input).stdout
      .lines()
    expect rows
        .filter(row => row.starts_with("2026-"))
        .map(row => row.words().list()[..2].join(" "))
      == ["2026-01 7,200", "2026-02 21,600"]
  })
}

test "an unknown time zone isn't taken for UTC" with scenarios {
  with_sample(() => {
    result = run_command("TZ=Nowhere/Land --nodes nodes jobs")
    expect result.exit_code == 2 and result.stdout == ""
  })
}

test "a failure prints where and why, and no report" with scenarios {
  with_sample(() => {
    expect run_command("--nodes nodes", input: export([Line {}]))
      == refusal(1, "standard input:2: the nodes file lacks n1")
    expect run_command("--nodes jobs jobs")
      == refusal(1, "jobs:1: the header lacks NODELIST, CPUS, MEMORY, GRES")
    expect run_command("--nodes nodes x") == refusal(2, "\"x\": no such file or folder")
    expect run_command("--nodes nodes jobs --from 2026-02 --to 2026-01").exit_code == 2

    write_file("changed", sample_jobs.replace("REQUEUED", "TIMEOUT"))
    expect run_command("--nodes nodes jobs changed")
      == refusal(1, "job 4300: two records of the same run disagree")
  })
}

test "a reader that goes away ends the tool with 141" with scenarios {
  with_sample(() => {
    process = start_command("--nodes nodes jobs")
    process.close_output()
    expect process.wait_for_exit(1m) == 141
  })
}
