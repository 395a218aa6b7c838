import ./samples { Line, hour, only_run, runs_from }

test "steps and repeated records add nothing to the job" {
  job = Line { rss: "3G" }
  step = Line { id: "1.batch", rss: "3G" }
  run = only_run([step, job, job, step])
  expect run == only_run([job])
  expect run.attempt.cpu_time == hour and run.memory.peak_per_node == 3072
}

test "a job that completed after a step ran out of memory isn't a success" {
  expect not only_run([Line {}, Line { id: "1.0", state: "OUT_OF_MEMORY" }]).is_success()
}

test "a step's kill counts even if its end wasn't recorded" {
  text = samples.export([Line {}, Line { id: "1.0", state: "OUT_OF_MEMORY", seconds: 5 }])
  records = samples.read_export(text.replace("{samples.new_year + 5}", "Unknown"))
  expect assemble(records)[0].memory.is_exceeded
}

test "each attempt keeps its own steps, and a restart carries the time so far" {
  runs = runs_from([
    Line { id: "1.batch", start: hour, seconds: 60, rss: "2M" },
    Line { start: hour, seconds: 60 },
    Line { state: "REQUEUED" },
    Line { id: "1.batch", start: each(0, -1), rss: "7M" },
  ])
  expect runs.map(run => (run.is_restart, run.total_elapsed, run.memory.peak_per_node))
    == [(false, hour, 7), (true, hour + 60, 2)]
}

test "a job can restart in the second in which it first started" {
  runs = runs_from([Line {}, Line { state: "REQUEUED", seconds: 0 }, Line { id: "1.0", rss: "2M" }])
  expect runs.map(run => (run.is_restart, run.peak_cores, run.memory.peak_per_node))
    == [(false, 0, 0), (true, 1, 2)]
}

test "a finished step of an attempt that's still going is left out with it" {
  finished = Line { state: each("REQUEUED", "COMPLETED") }
  run = only_run([
    finished,
    Line { state: "RUNNING", start: hour, user: each("ann", "bob") },
    Line { id: "1.0", state: "OUT_OF_MEMORY", start: hour, rss: "2M" },
  ])
  expect run.memory == only_run([finished]).memory
}

test "a job that gave up a node still has its script's memory" {
  runs = runs_from([
    Line { state: "RESIZING", tres: "cpu=16,mem=32G,node=2", nodes: "n[1-2]" },
    Line { id: "1.batch", seconds: 2 * hour, rss: "10G" },
    Line { start: hour },
    Line { id: "1.0", start: hour, rss: "1G" },
  ])
  expect runs.map(run => (run.is_success(), run.memory.peak_per_node))
    == [(false, 10 * 1024), (true, 11 * 1024)]
}

test "an id that's used again isn't a restart" {
  first =
    each(Line {}, Line { state: "FAILED", user: "bob" }, Line { state: "FAILED", name: "sort" })
  expect runs_from([first, Line { start: hour }]).all(run => not run.is_restart)
}

test "array tasks are separate jobs, and steps without a job are no job at all" {
  expect runs_from([Line { id: "5_1" }, Line { id: "5_2" }, Line { id: "5_3.batch" }]).size == 2
}

test "records of one run that disagree are refused" {
  other = each(Line { state: "TIMEOUT" }, Line { seconds: 5 })
  expect runs_from([Line {}, other]) fails BadJob { id: "1", problem: :conflicting }
}

test "a job that ended at once isn't counted again for a record that differs" {
  job = Line { seconds: 0, cpu: "00:00" }
  expect runs_from([job, Line { ..job, cpu: "00:00.500" }]) fails BadJob {
    id: "1",
    problem: :conflicting,
  }
}

test "a restart that also ended at once is found in either order" {
  lines: List<Line> = [Line { state: "REQUEUED", seconds: 0 }, Line { seconds: 0 }]
  expect runs_from(each(lines, lines.reversed())).map(run => run.is_restart) == [false, true]
}

test "totals that are out of range are refused" {
  huge = Line { id: "1.0", rss: "1000P" }
  expect runs_from([Line {}, huge, Line { ..huge, id: "1.1" }]) fails BadJob {
    problem: :too_large,
    ..,
  }
}

type Second = Int where 0 <= it <= 9

data Turn { is_requeued: Bool, is_killed: Bool, waited: Second, memory: u16, busy_hours: Second }

fn Turn.lines(self, number: Int, is_running: Bool) -> List<Line> {
  start = number * 2 * hour + @waited
  ending = if @is_requeued { "REQUEUED" } else { "COMPLETED" }
  [
    Line { start, seconds: 2 * hour - @waited, state: if is_running { "RUNNING" } else { ending } },
    Line {
      id: "1.0",
      start,
      state: if @is_killed { "OUT_OF_MEMORY" } else { "COMPLETED" },
      cpu: "{@busy_hours}:00:00",
      rss: "{@memory}M",
    },
  ]
}

test "no export of an attempt that was still going changes a finished run" (
  finished: List<Turn>,
  next: Turn,
) {
  var lines = List<Line>(), caught = List<Line>()
  for number, turn in finished {
    lines.append(turn.lines(number, is_running: false))
    caught.append(turn.lines(number, is_running: true))
  }

  going = next.lines(finished.size, is_running: true)
  for all in [lines + going, caught + lines, going + lines + caught] {
    expect runs_from(all) == runs_from(lines)
  }
}

test "each part of a resized job covers the steps that ran in it" (
  steps: List<(Second, Second, u16)>,
) {
  var lines: List<Line> = [
    Line { state: "RESIZING", seconds: 3 },
    Line { state: "RESIZING", start: 3, seconds: 4 },
    Line { start: 7, seconds: 13 },
  ]
  var held = List.filled(20, 0)
  for number, (start, seconds, memory) in steps {
    lines.push(Line { id: "1.{number}", start, seconds, rss: "{memory}M" })
    for second in start..start + max(seconds, 1) { held[second] += memory }
  }

  expect runs_from(lines).map(run => some(Int(run.memory.peak_per_node)))
    == [held[..3].max(), held[3..7].max(), held[7..].max()]
}

test "a step whose end was recorded late doesn't pass to a restart" {
  runs = runs_from([
    Line { state: "NODE_FAIL" },
    Line { id: "1.0", seconds: 2 * hour, rss: "1M" },
    Line { start: hour },
  ])
  expect runs.map(run => run.memory.peak_per_node) == [1, 0]
}
