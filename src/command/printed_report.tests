// What the report prints for a workload.
import server/scenarios { run_command }
import ./harness { entry_for, with_cluster, with_sample }
import ../samples { Line, export, work }

test "a job's name can't send commands to the terminal" with scenarios {
  with_cluster(() => {
    input = export([Line { name: "a\u{1b}c" }])
    expect run_command("--nodes nodes", input: input).stdout.contains("ann: a\u{fffd}c")
  })
}

test "a job ties up GPUs that are listed only by their type" with scenarios {
  input = export([Line { tres: "cpu=8,gres/gpu:a100=4,mem=16G,node=1", nodes: "gpu1", rss: "1G" }])
  with_sample(() => {
    text = run_command("--nodes nodes", input: input).stdout
    expect text.contains("Tied up GPUs in 1 run.") and text.contains("8 cores, 4 GPUs)")
    expect text.contains(" 0.0 of 32.0 core-hours idle")
  })
}

test "a suggestion is compared with the largest request, and not the latest" with scenarios {
  var lines: List<Line> = [
    Line { ..work("0", 0, 1, "16:00:00"), state: "TIMEOUT", tres: "cpu=16,mem=64G,node=1" },
  ]
  for job in 1..=3 {
    lines.push(Line {
      ..work("{job}", job, job + 1, "16:00:00", "1900M"),
      tres: "cpu=16,mem=2G,node=1",
    })
  }

  with_cluster(() => {
    expect entry_for(lines, options: "")[2] == "memory per node 2G to 64G 1900M 2304M"
  })
}

test "a scrontab entry's failures in a row add up, and hold its time" with scenarios {
  lines = List.filled_by(13, at => Line {
    ..work("1", 24 * at, 24 * at + 1, "16:00:00"),
    state: if at < 12 { "FAILED" } else { "COMPLETED" },
    limit: "04:00:00",
  })

  with_cluster(() => {
    expect entry_for(lines)[3] == "time 04:00:00 13:00:00 no less: nothing to spare above the peak"
  })
}
