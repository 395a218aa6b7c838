// These tests run the real main on a simulated machine.
import server/scenarios { CommandResult, run_command, start_command, write_file }
import ./samples { Line, export }

const sample_nodes: Str = embed "../sample/nodes.txt"
const sample_jobs: Str = embed "../sample/jobs.txt"
const sample_report: Str = embed "../sample/report.txt"

fn with_tool(scene: fn()) {
  scenarios.run(
    main,
    autostart: false,
    files: [("nodes", sample_nodes), ("jobs", sample_jobs)],
    scene,
  )
}

fn printed(options: Str) -> Text { run_command("--nodes nodes jobs {options}").stdout }

test "the sample gives the same report from a file, from a pipe, and read twice" with scenarios {
  with_tool(() => {
    expected = CommandResult { stdout: sample_report }
    expect run_command("--nodes nodes jobs") == expected
    expect run_command("--nodes nodes", input: sample_jobs) == expected
    expect run_command("--nodes nodes jobs jobs") == expected
  })
}

test "options choose what's shown and how much is suggested" with scenarios {
  with_tool(() => {
    expect printed("--lab genomics").starts_with("=== Lab genomics ===")
    expect printed("--lab nobody").starts_with("No finished jobs to report.")
    expect printed("--top 1").contains("1 more workload not shown.")
    expect printed("--to 2026-01").contains("1. ann")
      and not printed("--to 2026-01").contains("2026-02")
    expect printed("--from 2026-03").starts_with("No finished jobs to report.")
    expect printed("--headroom 100").contains("11G  22G\n")
    expect printed("--min-runs 4").contains("11G  no less: too few successful, measured runs\n")

    write_file("more", export([Line { lab: "art", nodes: "n01", limit: "365-00:00:00" }]))
    expect printed("more").starts_with("=== Lab chemistry ===")
    expect printed("more --rank unspent").starts_with("=== Lab art ===")
  })
}

test "TZ says where months begin" with scenarios {
  with_tool(() => {
    input = export([Line { nodes: "n01" }])
    expect run_command("TZ=UTC --nodes nodes", input: input).stdout.contains("2026-01")
    expect run_command("TZ=EST5 --nodes nodes", input: input).stdout.contains("2025-12")
  })
}

test "memory that wasn't measured shows no peak" with scenarios {
  with_tool(() => {
    input = export([Line { nodes: "n01" }])
    expect run_command("--nodes nodes", input: input).stdout.contains(" -  no less: too few")
  })
}

test "a job's name can't send commands to the terminal" with scenarios {
  with_tool(() => {
    input = export([Line { name: "a\u{1b}c", nodes: "n01" }])
    expect run_command("--nodes nodes", input: input).stdout.contains("ann: a\u{fffd}c")
  })
}

fn refusal(exit_code: u8, message: Str) -> CommandResult {
  CommandResult { exit_code, stderr: "jobwaste: {message}\n" }
}

test "a failure prints where and why, and no report" with scenarios {
  with_tool(() => {
    expect run_command("--nodes nodes", input: export([Line {}]))
      == refusal(1, "standard input:2: the nodes file lacks n1")
    expect run_command("--nodes jobs jobs")
      == refusal(1, "jobs:1: the header lacks NODELIST, CPUS, MEMORY, GRES")
    expect run_command("--nodes nodes x") == refusal(2, "\"x\": no such file or folder")
    expect run_command("--nodes nodes jobs --from 2026-02 --to 2026-01").exit_code == 2

    write_file("changed", sample_jobs.replace("REQUEUED", "TIMEOUT"))
    expect run_command("--nodes nodes jobs changed")
      == refusal(1, "job 4300: two records of the same run disagree")
  })
}

test "a reader that goes away ends the tool with 141" with scenarios {
  with_tool(() => {
    process = start_command("--nodes nodes jobs")
    process.close_output()
    expect process.wait_for_exit(1m) == 141
  })
}
