import ./runs
import ./samples { Line, hour, only_run, wide_job }

test "a missing reading doesn't pass for low use" {
  batch = Line { id: "1.batch", rss: "1M" }
  expect not only_run([Line {}, Line { id: "1.batch", rss: each("", "0") }]).memory.is_measured
  expect not only_run([Line {}, batch, Line { id: "1.0" }]).memory.is_measured
  expect only_run([Line {}, batch, Line { id: "1.extern" }]).memory.is_measured
  expect only_run([Line {}, batch, Line { id: "1.0", seconds: 0 }]).memory.is_measured
}

// What the exports have of one step. An earlier one may have caught it while it ran.
type Recorded = finished | caught_then_finished | no_memory | still_running | no_end

test "a run counts as measured exactly when all of its steps were" (steps: List<Recorded>) {
  var text = samples.export([
    Line {},
    Line { id: "1.batch", rss: "1M" },
    Line { id: "1.extern", state: "RUNNING" },
  ])
  for number, recorded in steps {
    step = Line { id: "1.{number}", rss: "1G" }
    bare = Line { ..step, rss: "" }.written(none)
    running = bare.replace("COMPLETED", "RUNNING").replace("{samples.new_year + hour}", "Unknown")
    text.add(match recorded {
      :finished => step.written(none)
      :caught_then_finished => running + step.written(none) + running
      :no_memory => bare
      :still_running => running
      :no_end => running.replace("RUNNING", "COMPLETED")
    })
  }

  run = runs.assemble(samples.read_export(text))[0]
  measured = steps.count(step => step is :finished | :caught_then_finished)
  expect run.memory.is_measured == (measured == steps.size)
  expect run.is_cpu_measured() == not steps.any(step => step is :still_running | :no_end)
  expect run.memory.peak_per_node == 1 + 1024 * measured
}

table Reading | rss: Str | cpu: Str {
  missing     | ""       | ""
  zero        | "0"      | "00:00:00"
  slight      | "100K"   | "00:00.002"
}

data ReadStep { is_extern: Bool, is_instant: Bool, memory: Reading, cpu: Reading }
type ReadSteps = List<ReadStep> where it.size <= 3

test "only readings of a job's own work show that it was idle" (
  own_memory: Reading,
  steps: ReadSteps,
  is_wide: Bool,
) {
  var lines: List<Line> = [Line { ..if is_wide { wide_job } else { Line {} }, rss: own_memory.rss }]
  for number, step in steps {
    lines.push(Line {
      id: if step.is_extern { "1.extern" } else { "1.{number}" },
      seconds: if step.is_instant { 0 } else { hour },
      rss: step.memory.rss,
      cpu: step.cpu.cpu,
    })
  }

  run = only_run(lines)
  work = steps.filter(step => not step.is_extern)
  lasting = work.filter(step => not step.is_instant)
  expect run.memory.is_measured
    == ((own_memory is :slight or work.any(step => step.memory is :slight))
      and not lasting.any(step => step.memory is :missing))
  expect run.is_cpu_measured() == (steps.is_empty() or not work.is_empty())

  is_unplaced = is_wide and lasting.any(step => step.cpu is :missing)
  expect run.peak_cores == 1 and run.needed_cores == if is_unplaced { 64 } else { 1 }
}
