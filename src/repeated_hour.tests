import tzdata
import ./runs { BadJob, Run }
import ./samples { Line, export, hour }

// Berlin's clocks show two both then and an hour later.
const two = 297 * 24 * hour

const early = Line { start: two, seconds: 300 }
const late = Line { ..early, start: two + hour }

fn runs_from(local: [Line], in_seconds: [Line] = []) -> List<Run> {
  berlin = tzdata.load("Europe/Berlin") else panic("not a zone")
  runs.assemble(samples.read_export(export(local, berlin) + export(in_seconds), berlin))
}

fn starts(all: [Run]) -> List<Int> { all.map(run => run.attempt.span.start - samples.new_year) }

test "a record takes the hour that its End, or another record, leaves it" {
  expect starts(runs_from([late])) == [two]
  expect starts(runs_from([late], in_seconds: [late])) == [two + hour]

  across = Line { ..early, seconds: hour }
  expect runs_from([late, across]) == runs_from([], in_seconds: [late, across])

  other = Line { ..early, cpu: "00:01" }
  expect runs_from([late], in_seconds: [other]) == runs_from([], in_seconds: [late, other])
}

test "a success is taken to follow a failure, so that its time counts from the first attempt" {
  failed = Line { ..early, state: "FAILED", seconds: 600 }
  expect runs_from([late, failed]).map(run => run.total_elapsed) == [600, 900]
}

test "records that can't each have an hour of their own are refused" {
  long = Line { ..late, seconds: 2 * hour }
  lines = each([early, Line { ..early, seconds: 360 }, Line { ..early, seconds: 420 }][..], [
    long,
    Line { ..long, state: "TIMEOUT" },
  ])
  expect runs_from(lines) fails BadJob { id: "1", problem: :conflicting }
}

test "a false start shares its hour with the next attempt" {
  false_start = Line { ..early, state: "REQUEUED", seconds: 0 }
  expect starts(runs_from([false_start, early, Line { ..late, seconds: 360 }]))
    == [two, two, two + hour]
}

test "the same figures, written another way, aren't another run" {
  same = Line {
    ..early,
    tres: "cpu=8,mem=16384M,node=1",
    nodes: "n[1]",
    cpu: "01:00:00.000",
    rss: "1024K",
  }

  expect runs_from([Line { ..early, rss: "1M" }, same]).size == 1
}

test "outside that hour, a fraction of a second doesn't make another run" {
  job = Line { start: each(two - 1, two + 2 * hour), cpu: "04:00.120" }
  expect runs_from([job, Line { ..job, cpu: "04:00.870" }]).size == 1
}

test "a step in local time that repeats one in seconds doesn't count at its other time" {
  lines = [
    Line { start: two - hour, seconds: 4 * hour },
    Line { ..early, id: "1.0", rss: "1G" },
    Line { ..late, id: "1.1", rss: "2G" },
  ]
  expect runs_from(lines, in_seconds: lines)[0].memory.peak_per_node == 2048
}

test "a run that's put in the wrong hour keeps a step that's also there in seconds" {
  step = Line { ..late, id: "1.0", rss: "1G" }
  caught = [Line { ..late, state: "RUNNING" }, step]
  expect runs_from([late, step], in_seconds: caught)[0].memory.peak_per_node == 1024
}

test "a step with no recorded end counts in both hours" {
  lines = [early, Line { ..late, seconds: 360 }, Line { ..late, id: "1.0", state: "RUNNING" }]
  expect runs_from(lines).map(run => run.is_cpu_measured()) == [false, false]
}
