import ./samples { Line, hour, records_of }

fn runs_from(lines: [Line]) -> List<Run> { assemble(records_of(lines)) }

fn only_run(lines: [Line]) -> Run {
  [run] = runs_from(lines) else panic("expected one run")
  run
}

test "steps and repeated records add nothing to the job" {
  job = Line { rss: "3G" }
  step = Line { id: "1.batch", rss: "3G" }
  run = only_run([step, job, job, step])
  expect run == only_run([job])
  expect run.attempt.cpu_time == hour and run.memory.peak_per_node == 3072
}

test "the peak adds up steps that overlap, and not steps that follow each other" {
  run = only_run([
    Line {},
    Line { id: "1.batch", rss: "1M" },
    Line { id: "1.0", seconds: 100, rss: "500M" },
    Line { id: "1.1", start: 100, seconds: 100, rss: "300M" },
    Line { id: "1.2", start: 150, seconds: each(0, 100), rss: "400M" },
  ])
  expect run.memory == MemoryUse {
    peak_per_node: 701,
    limit: :per_node(16_384),
    is_measured: true,
    is_exceeded: false,
  }
}

test "a step's reading counts once when its records differ in another" {
  step = Line { id: "1.0", cpu: "03:00:00", rss: "3G" }
  run = only_run([Line {}, step, each(Line { ..step, cpu: "" }, Line { ..step, rss: "" })])
  expect run.peak_cores == 3 and run.memory.peak_per_node == 3072
}

test "brief steps that did next to nothing don't count for a core each" {
  step = Line { id: "1.0", seconds: 1, cpu: "00:00.004" }
  expect only_run([Line {}, step, Line { ..step, id: "1.1" }]).peak_cores == 1
}

test "each step rounds up to a thousandth of a core before they're added" {
  third = Line { id: "1.0", seconds: 3, cpu: "00:01" }
  expect only_run([Line {}, third, Line { ..third, id: "1.1", cpu: "00:02" }]).peak_cores == 2
}

test "a run's average counts in full, even above its allocation" {
  expect only_run([Line { cpu: "09:00:00" }, Line { id: "1.0", cpu: "09:00:00" }]).peak_cores == 9
}

const wide_job = Line { tres: "cpu=64,mem=16G,node=4", nodes: "n[1-4]" }

test "a step's share of a node rounds down, and the need up, within the allocation" {
  (cpu, nodes, need) =
    each(("00:03.002", "n[1-3]", 4), ("00:03.003", "n[1-3]", 5), ("00:17", "n4", 64))
  expect only_run([wide_job, Line { id: "1.0", seconds: 1, cpu, nodes }]).needed_cores == need
}

test "a step counts once on each node, however its records list them" {
  step = Line { id: "1.0", cpu: "06:00:00", nodes: "n[1-2]" }
  repeat = Line { ..step, nodes: each("n[1-2]", "n2,n1", "n1,n[1-2]"), rss: each("", "1G") }
  expect only_run([wide_job, repeat]).needed_cores == 12
  expect only_run([wide_job, step, repeat]).needed_cores == 12
}

test "a step's different readings add up on a node, even if their shares are equal" {
  step = Line { id: "1.0", seconds: 1, cpu: "00:06", nodes: "n[1-2]" }
  expect only_run([wide_job, step, Line { ..step, cpu: "00:06.001" }]).needed_cores == 24
}

test "records that differ only in their nodes don't raise the peak, or a one-node run's need" {
  step = Line { id: "1.0", cpu: "04:00:00", nodes: "n1" }
  (job, need) = each((Line {}, 4), (wide_job, 24))
  run = only_run([job, step, Line { ..step, nodes: "n[1-2]" }])
  expect run.peak_cores == 4 and run.needed_cores == need
}

test "a missing reading doesn't pass for low use" {
  batch = Line { id: "1.batch", rss: "1M" }
  expect not only_run([Line {}, Line { id: "1.batch", rss: each("", "0") }]).memory.is_measured
  expect not only_run([Line {}, batch, Line { id: "1.0" }]).memory.is_measured
  expect only_run([Line {}, batch, Line { id: "1.extern" }]).memory.is_measured
  expect only_run([Line {}, batch, Line { id: "1.0", seconds: 0 }]).memory.is_measured
}

test "a job that completed after a step ran out of memory isn't a success" {
  expect not only_run([Line {}, Line { id: "1.0", state: "OUT_OF_MEMORY" }]).is_success()
}

test "a step's kill counts even if its end wasn't recorded" {
  text = samples.export([Line {}, Line { id: "1.0", state: "OUT_OF_MEMORY", seconds: 5 }])
  records = samples.read_export(text.replace("{samples.new_year + 5}", "Unknown"))
  expect assemble(records)[0].memory.is_exceeded
}

test "each attempt keeps its own steps, and a restart carries the time so far" {
  runs = runs_from([
    Line { id: "1.batch", start: hour, seconds: 60, rss: "2M" },
    Line { start: hour, seconds: 60 },
    Line { state: "REQUEUED" },
    Line { id: "1.batch", start: each(0, -1), rss: "7M" },
  ])
  expect runs.map(run => (run.is_restart, run.total_elapsed, run.memory.peak_per_node))
    == [(false, hour, 7), (true, hour + 60, 2)]
}

test "a job can restart in the second in which it first started" {
  runs = runs_from([Line {}, Line { state: "REQUEUED", seconds: 0 }, Line { id: "1.0", rss: "2M" }])
  expect runs.map(run => (run.is_restart, run.peak_cores, run.memory.peak_per_node))
    == [(false, 0, 0), (true, 1, 2)]
}

test "a finished step of an attempt that's still going is left out with it" {
  finished = Line { state: each("REQUEUED", "COMPLETED") }
  run = only_run([
    finished,
    Line { state: "RUNNING", start: hour, user: each("ann", "bob") },
    Line { id: "1.0", state: "OUT_OF_MEMORY", start: hour, rss: "2M" },
  ])
  expect run.memory == only_run([finished]).memory
}

test "a job that gave up a node still has its script's memory" {
  runs = runs_from([
    Line { state: "RESIZING", tres: "cpu=16,mem=32G,node=2", nodes: "n[1-2]" },
    Line { id: "1.batch", seconds: 2 * hour, rss: "10G" },
    Line { start: hour },
    Line { id: "1.0", start: hour, rss: "1G" },
  ])
  expect runs.map(run => (run.is_success(), run.memory.peak_per_node))
    == [(false, 10 * 1024), (true, 11 * 1024)]
}

test "an id that's used again isn't a restart" {
  first =
    each(Line {}, Line { state: "FAILED", user: "bob" }, Line { state: "FAILED", name: "sort" })
  expect runs_from([first, Line { start: hour }]).all(run => not run.is_restart)
}

test "array tasks are separate jobs, and steps without a job are no job at all" {
  expect runs_from([Line { id: "5_1" }, Line { id: "5_2" }, Line { id: "5_3.batch" }]).size == 2
}

test "records of one run that disagree are refused" {
  other = each(Line { state: "TIMEOUT" }, Line { seconds: 5 })
  expect runs_from([Line {}, other]) fails BadJob { id: "1", problem: :conflicting }
}

test "a job that ended at once isn't counted again for a record that differs" {
  job = Line { seconds: 0, cpu: "00:00" }
  expect runs_from([job, Line { ..job, cpu: "00:00.500" }]) fails BadJob {
    id: "1",
    problem: :conflicting,
  }
}

test "a restart that also ended at once is found in either order" {
  lines: List<Line> = [Line { state: "REQUEUED", seconds: 0 }, Line { seconds: 0 }]
  expect runs_from(each(lines, lines.reversed())).map(run => run.is_restart) == [false, true]
}

test "totals that are out of range are refused" {
  huge = Line { id: "1.0", rss: "1000P" }
  expect runs_from([Line {}, huge, Line { ..huge, id: "1.1" }]) fails BadJob {
    problem: :too_large,
    ..,
  }
}

type Second = Int where 0 <= it <= 9

test "the peak matches a count that's made second by second" (steps: List<(Second, Second, u16)>) {
  var lines: List<Line> = [Line {}], held = List.filled(20, 0)
  for number, (start, seconds, memory) in steps {
    lines.push(Line { id: "1.{number}", start, seconds, rss: "{memory}M" })
    for second in start..start + max(seconds, 1) { held[second] += memory }
  }

  expect held.max() == only_run(lines).memory.peak_per_node
}

// What the exports have of one step. An earlier one may have caught it while it ran.
type Recorded = finished | caught_then_finished | no_memory | still_running | no_end

test "a run counts as measured exactly when all of its steps were" (steps: List<Recorded>) {
  var text = samples.export([
    Line {},
    Line { id: "1.batch", rss: "1M" },
    Line { id: "1.extern", state: "RUNNING" },
  ])
  for number, recorded in steps {
    step = Line { id: "1.{number}", rss: "1G" }
    bare = Line { ..step, rss: "" }.written(none)
    running = bare.replace("COMPLETED", "RUNNING").replace("{samples.new_year + hour}", "Unknown")
    text.add(match recorded {
      :finished => step.written(none)
      :caught_then_finished => running + step.written(none) + running
      :no_memory => bare
      :still_running => running
      :no_end => running.replace("RUNNING", "COMPLETED")
    })
  }

  run = assemble(samples.read_export(text))[0]
  measured = steps.count(step => step is :finished | :caught_then_finished)
  expect run.memory.is_measured == (measured == steps.size)
  expect run.is_cpu_measured() == not steps.any(step => step is :still_running | :no_end)
  expect run.memory.peak_per_node == 1 + 1024 * measured
}

data Turn { is_requeued: Bool, is_killed: Bool, waited: Second, memory: u16, busy_hours: Second }

fn Turn.lines(self, number: Int, is_running: Bool) -> List<Line> {
  start = number * 2 * hour + @waited
  ending = if @is_requeued { "REQUEUED" } else { "COMPLETED" }
  [
    Line { start, seconds: 2 * hour - @waited, state: if is_running { "RUNNING" } else { ending } },
    Line {
      id: "1.0",
      start,
      state: if @is_killed { "OUT_OF_MEMORY" } else { "COMPLETED" },
      cpu: "{@busy_hours}:00:00",
      rss: "{@memory}M",
    },
  ]
}

test "no export of an attempt that was still going changes a finished run" (
  finished: List<Turn>,
  next: Turn,
) {
  var lines = List<Line>(), caught = List<Line>()
  for number, turn in finished {
    lines.append(turn.lines(number, is_running: false))
    caught.append(turn.lines(number, is_running: true))
  }

  going = next.lines(finished.size, is_running: true)
  for all in [lines + going, caught + lines, going + lines + caught] {
    expect runs_from(all) == runs_from(lines)
  }
}

test "each part of a resized job covers the steps that ran in it" (
  steps: List<(Second, Second, u16)>,
) {
  var lines: List<Line> = [
    Line { state: "RESIZING", seconds: 3 },
    Line { state: "RESIZING", start: 3, seconds: 4 },
    Line { start: 7, seconds: 13 },
  ]
  var held = List.filled(20, 0)
  for number, (start, seconds, memory) in steps {
    lines.push(Line { id: "1.{number}", start, seconds, rss: "{memory}M" })
    for second in start..start + max(seconds, 1) { held[second] += memory }
  }

  expect runs_from(lines).map(run => some(Int(run.memory.peak_per_node)))
    == [held[..3].max(), held[3..7].max(), held[7..].max()]
}

test "a step whose end was recorded late doesn't pass to a restart" {
  runs = runs_from([
    Line { state: "NODE_FAIL" },
    Line { id: "1.0", seconds: 2 * hour, rss: "1M" },
    Line { start: hour },
  ])
  expect runs.map(run => run.memory.peak_per_node) == [1, 0]
}

table Reading | rss: Str | cpu: Str {
  missing     | ""       | ""
  zero        | "0"      | "00:00:00"
  slight      | "100K"   | "00:00.002"
}

data ReadStep { is_extern: Bool, is_instant: Bool, memory: Reading, cpu: Reading }
type ReadSteps = List<ReadStep> where it.size <= 3

test "only readings of a job's own work show that it was idle" (
  own_memory: Reading,
  steps: ReadSteps,
  is_wide: Bool,
) {
  var lines: List<Line> = [Line { ..if is_wide { wide_job } else { Line {} }, rss: own_memory.rss }]
  for number, step in steps {
    lines.push(Line {
      id: if step.is_extern { "1.extern" } else { "1.{number}" },
      seconds: if step.is_instant { 0 } else { hour },
      rss: step.memory.rss,
      cpu: step.cpu.cpu,
    })
  }

  run = only_run(lines)
  work = steps.filter(step => not step.is_extern)
  lasting = work.filter(step => not step.is_instant)
  expect run.memory.is_measured
    == ((own_memory is :slight or work.any(step => step.memory is :slight))
      and not lasting.any(step => step.memory is :missing))
  expect run.is_cpu_measured() == (steps.is_empty() or not work.is_empty())

  is_unplaced = is_wide and lasting.any(step => step.cpu is :missing)
  expect run.peak_cores == 1 and run.needed_cores == if is_unplaced { 64 } else { 1 }
}
