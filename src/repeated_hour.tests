import server/scenarios { run_command, write_file }
import ./command/harness { Printout, with_cluster }
import ./model
import ./runs { BadJob, Run }
import ./samples { Line, berlin, export, hour, wide_job }

// On 25 October, Berlin's clocks go back at three. They show two at this second, and an hour on.
const two = 297 * 24 * hour

const early = Line { start: two, seconds: 300 }
const late = Line { ..early, start: two + hour }

fn runs_in(text: Str) -> List<Run> { runs.assemble(samples.read_export(text, berlin())) }

fn runs_from(local: [Line], in_seconds: [Line] = []) -> List<Run> {
  runs_in(export(local, berlin()) + export(in_seconds))
}

fn starts(all: [Run]) -> List<Int> { all.map(run => run.attempt.span.start - samples.new_year) }

fn best_lengths(start: Str, end: Str, elapsed: units.Seconds) -> List<Int> {
  [from, to] = [start, end].filter_map(clock => timestamps.readings("2026-10-25T{clock}", berlin()))
    else panic("not a time")
  timestamps.timing(from, to, elapsed).map(found => found.best().map(span => span.seconds()))
    else []
}

test "the elapsed time settles the hour that comes twice" {
  expect best_lengths("02:10:00", "02:20:00", 600) == [600, 600]
  expect best_lengths("02:10:00", "02:20:00", 4200) == [4200]
  expect best_lengths("02:20:00", "02:10:00", 3000) == [3000]
}

test "a record takes the hour that its End, or another record, leaves it" {
  expect starts(runs_from([late])) == [two]
  expect starts(runs_from([late], in_seconds: [late])) == [two + hour]

  across = Line { ..early, seconds: hour }
  expect runs_from([late, across]) == runs_from([], in_seconds: [late, across])

  other = Line { ..early, cpu: "00:01" }
  expect runs_from([late], in_seconds: [other]) == runs_from([], in_seconds: [late, other])
}

test "a success is taken to follow a failure, so that its time counts from the first attempt" {
  failed = Line { ..early, state: "FAILED", seconds: 600 }
  expect runs_from([late, failed]).map(run => run.total_elapsed) == [600, 900]
}

test "records that can't each have an hour of their own are refused" {
  long = Line { ..late, seconds: 2 * hour }
  lines = each([early, Line { ..early, seconds: 360 }, Line { ..early, seconds: 420 }][..], [
    long,
    Line { ..long, state: "TIMEOUT" },
  ])
  expect runs_from(lines) fails BadJob { id: "1", problem: :conflicting }
}

test "a false start shares its hour with the next attempt" {
  false_start = Line { ..early, state: "REQUEUED", seconds: 0 }
  expect starts(runs_from([false_start, early, Line { ..late, seconds: 360 }]))
    == [two, two, two + hour]
}

test "the same figures, written another way, aren't another run" {
  same = Line {
    ..early,
    tres: "cpu=8,mem=16384M,node=1",
    nodes: "n[1]",
    cpu: "01:00:00.000",
    rss: "1024K",
  }

  expect runs_from([Line { ..early, rss: "1M" }, same]).size == 1
}

test "outside that hour, a fraction of a second doesn't make another run" {
  job = Line { start: each(two - 1, two + 2 * hour), cpu: "04:00.120" }
  expect runs_from([job, Line { ..job, cpu: "04:00.870" }]).size == 1
}

test "a step in local time that repeats one in seconds doesn't count at its other time" {
  lines = [
    Line { start: two - hour, seconds: 4 * hour },
    Line { ..early, id: "1.0", rss: "1G" },
    Line { ..late, id: "1.1", rss: "2G" },
  ]
  expect runs_from(lines, in_seconds: lines)[0].memory.peak_per_node == 2048
}

test "a run that's put in the wrong hour keeps a step that's also there in seconds" {
  step = Line { ..late, id: "1.0", rss: "1G" }
  caught = [Line { ..late, state: "RUNNING" }, step]
  expect runs_from([late, step], in_seconds: caught)[0].memory.peak_per_node == 1024
}

test "a step with no recorded end counts in both hours" {
  lines = [early, Line { ..late, seconds: 360 }, Line { ..late, id: "1.0", state: "RUNNING" }]
  expect runs_from(lines).map(run => run.is_cpu_measured()) == [false, false]
}

type Quarters = Int where 0 <= it <= 12

test "local times hide no peak when the clocks go back" (steps: List<(Quarters, Quarters, u16)>) {
  one_o_clock = two - hour
  var lines: List<Line> = [Line { ..wide_job, start: one_o_clock, seconds: 6 * hour }]
  for number, (start, length, memory) in steps {
    lines.push(Line {
      id: "1.{number}",
      start: one_o_clock + start * 900,
      seconds: length * 900,
      rss: "{memory}M",
    })
  }

  exact = samples.only_run(lines)
  local = runs_from(lines)[0]
  expect local.memory.peak_per_node >= exact.memory.peak_per_node
  expect local.peak_cores >= exact.peak_cores and local.needed_cores >= exact.needed_cores

  // No step adds to itself, and only one that lies wholly within either hour is in doubt.
  expect local.memory.peak_per_node <= steps.sum(((_, _, memory)) => Int(memory))
  expect local == exact
    or steps.any(((start, length, _)) => start / 4 is 1 | 2 and (start + length) / 4 == start / 4)
}

type Exported = local | seconds | both
type Difference = same | fraction | node | state | max_rss

table Length | minutes: Int {
  instant    | 0
  short      | 5
  longer     | 6
  half_hour  | 30
  long       | 70
}

// It starts on a half hour, so it may well have the same local Start as another.
data NightRun {
  skips_a_slot: Bool,
  length: Length,
  is_suspended: Bool,
  difference: Difference,
  step_memory: u16,
  exported: Exported,
}

type Night = List<NightRun> where it.size <= 5

fn NightRun.job(self, start: Int) -> Line {
  // Only seconds can tell a long suspension from the extra hour.
  suspended = if @is_suspended and @exported is not :local { 50 * 60 } else { 0 }
  job = Line { start, seconds: @length.minutes * 60, suspended, state: "FAILED", cpu: "00:00.120" }
  match @difference {
    :same => Line { ..job, rss: "1K" }
    :fraction => Line { ..job, rss: "1K", cpu: "00:00.870" }
    :node => Line { ..job, rss: "1K", nodes: "n3" }
    :state => Line { ..job, rss: "1K", state: "CANCELLED" }
    :max_rss => Line { ..job, rss: "2K" }
  }
}

test "each run counts once when the clocks go back, however it was exported" (night: Night) {
  var all = List<Line>(), rows = List<Text>(), start = two - 1800
  var in_seconds = List<Line>(), in_local_time = List<Line>()
  for drawn in night {
    if drawn.skips_a_slot { start += 1800 }
    job = drawn.job(start)
    lines = [job, Line { ..job, id: "1.batch", rss: "{drawn.step_memory}M" }]
    all.extend(lines)
    if drawn.exported is not :local {
      in_seconds.push(job)
      rows.append(lines.map(line => line.written(none)))
    }

    if drawn.exported is not :seconds {
      in_local_time.push(job)
      rows.append(lines.map(line => line.written(berlin())))
    }

    start = (start + max(job.seconds + job.suspended, 1)).round_up(1800)
  }

  // Nothing tells a run from one whose record is identical in local time.
  var counted = in_seconds
  for job in in_local_time {
    if counted.all(other => other.written(berlin()) != job.written(berlin())) { counted.push(job) }
  }

  found = runs_in(export([]) + rows.join(""))
  expect found.map(run => run.attempt.span.seconds()).sorted()
    == counted.map(job => job.seconds + job.suspended).sorted()
  expect runs_in(export([]) + (rows.reversed() + rows).join("")) == found

  // No peak is lost, and local times change nothing if every run is there in seconds too.
  exact = samples.runs_from(all)
  expect exact.all(one => found.any(run => run.memory.peak_per_node >= one.memory.peak_per_node))
  expect found == exact or night.any(drawn => drawn.exported is :local)
}

fn report_in_berlin(arguments: Str) -> Printout {
  Printout(run_command("TZ={model.Place.berlin.tz} --nodes nodes {arguments}"))
}

test "a step in the hour that comes twice still adds to its script's memory" with scenarios {
  records = """
    1|ann|bio|a|batch|COMPLETED|2026-10-25T02:10:00|2026-10-25T04:10:00|02:00:00|10:00:00|cpu=8,mem=64G,node=1|n1||02:00:00|
    1.batch||bio|batch||COMPLETED|2026-10-25T02:10:00|2026-10-25T04:10:00|02:00:00||cpu=8,node=1|n1|1|01:50:00|10G
    1.0||bio|b||COMPLETED|2026-10-25T02:15:00|2026-10-25T02:25:00|00:10:00||cpu=8,node=1|n1|1|00:10:00|10G
    """
  with_cluster(() => {
    write_file("work", "{samples.header}\n{records}\n")
    expect report_in_berlin("work --min-runs 1").only_entry().memory
      == "memory per node 64G 20G 24G"
  })
}

// The allocated core-seconds and the count of runs. Each record has an export of its own.
fn expect_counted(records: [Str], core_seconds: Str, runs: Str) {
  files = each("first second", "second first")
  with_cluster(() => {
    write_file("first", "{samples.header}\n{records[0]}\n")
    write_file("second", "{samples.header}\n{records[1]}\n")
    entry = report_in_berlin(files).only_entry()
    expect entry.total.starts_with("total {core_seconds} ") and entry.runs.starts_with("{runs} (")
  })
}

test "a job in the hour that comes twice counts once, in local time and in seconds" with scenarios {
  expect_counted(
    [
      "5|ann|lab|w|batch|COMPLETED|2026-10-25T02:10:00|2026-10-25T02:40:00|00:30:00|1-00:00:00|cpu=16,mem=64G,node=1|n1||01:00:00|",
      "5|ann|lab|w|batch|COMPLETED|1792890600|1792892400|00:30:00|1-00:00:00|cpu=16,mem=64G,node=1|n1||01:00:00|",
    ],
    "28,800",
    "1 run",
  )
}

// A scrontab entry that started at two o'clock on the night when the clocks go back.
fn hourly_entry(minutes: Int, cpu: Str) -> Text {
  "9|ann|lab|w|batch|COMPLETED|2026-10-25T02:00:00|2026-10-25T02:0{minutes}:00|00:0{minutes}:00|"
    + "01:00:00|cpu=1,mem=4G,node=1|n1||{cpu}|"
}

test "records with one local Start in that hour are two runs, unless they're identical"
    with scenarios {
  (second, core_seconds, runs) = each(
    (hourly_entry(6, "04:00.870"), "660", "2 runs"),
    (hourly_entry(5, "04:00.870"), "600", "2 runs"),
    (hourly_entry(5, "04:00.120"), "300", "1 run"),
  )
  expect_counted([hourly_entry(5, "04:00.120"), second], core_seconds, runs)
}
