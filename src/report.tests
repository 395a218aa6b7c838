import ./samples { Line, hour, records_of }

const defaults = Settings {
  period: Period {},
  ranking: :idle,
  policy: Policy { headroom: 20, min_runs: 1 },
}

fn report_on(lines: [Line], settings: Settings = defaults) -> Report {
  build(records_of(lines), Zone.new_utc(), settings)
}

fn order(report: Report) -> Text {
  report.labs
    .map(lab => "{lab.name}: {lab.sources.map(source => source.identity.name).join(" ")}")
    .join("; ")
}

test "labs and their workloads are ranked by waste, and ties by name" {
  lines = [
    Line { id: "1", name: "b", rss: "1G" },
    Line { id: "2", name: "a", rss: "1G" },
    Line { id: "3", name: "long", rss: "1G", seconds: 9 * hour },
    Line { id: "4", lab: "art", rss: "1G", limit: "9-00:00:00" },
  ]
  expect order(report_on(lines)) == "bio: long a b; art: align"
  expect order(report_on(lines, Settings { ..defaults, ranking: :unspent }))
    == "art: align; bio: a b long"
}

test "a period limits the charges, but not what a suggestion has to cover" {
  january = YearMonth { year: 2026, month: 1 }
  lines = [
    Line { id: "1", start: -10, rss: "1G" },
    Line { id: "2", start: -hour, rss: "10G" },
    Line { id: "3", start: 31 * 24 * hour, lab: "art" },
  ]
  report = report_on(lines, Settings { ..defaults, period: Period { from: january, to: january } })
  expect order(report) == "bio: align"

  source = report.labs[0].sources[0]
  expect source.runs == 1 and source.usage.core_seconds == 8 * 3590
  expect source.suggestion.memory_per_node.advice == :lower(12_288)
}

test "what's left out is counted" {
  expect report_on([Line { state: "RUNNING" }, Line { id: "1.0" }, Line { id: "2.0" }])
    == Report { labs: [], unfinished: 2 }
}

// The rest compares whole reports with a plain model. Jobs start and end on the hour, so that the
// model can count hour by hour.
type State = completed | failed | timeout | out_of_memory | requeued
type Hours = Int where 1 <= it <= 800
type Cores = Int where 1 <= it <= 32
type Gigabytes = Int where 1 <= it <= 128

data Job {
  is_chem: Bool,
  is_wide: Bool,
  state: State,
  start: Hours,
  hours: Hours,
  limit: Hours,
  busy: Cores,
  memory: Gigabytes,
  peak: Gigabytes,
}

fn Job.lab(self) -> Str {
  if @is_chem { "chem" } else { "bio" }
}

fn Job.cores(self) -> Int {
  if @is_wide { 16 } else { 2 }
}

fn Job.lines(self, task: Int) -> List<Line> {
  line = Line {
    id: "9_{task}",
    lab: @lab(),
    name: "run{task}",
    state: @state.name.upper_ascii(),
    start: @start * hour,
    seconds: @hours * hour,
    limit: "{@limit}:00:00",
    tres: "cpu={@cores()},mem={@memory}G,node=1",
    cpu: "{@busy * @hours}:00:00",
  }

  [
    line,
    Line { ..line, id: "9_{task}.batch", rss: "{@peak}G" },
    Line { ..line, id: "9_{task}.extern", rss: "0" },
  ]
}

// Every record comes twice, and the first time in reverse order.
fn report_on_jobs(jobs: [Job]) -> Report {
  var lines = List<Line>()
  for task, job in jobs { lines.append(job.lines(task)) }
  report_on(lines.reversed() + lines)
}

fn month_of(hour_of_year: Int) -> YearMonth {
  day = hour_of_year / 24
  YearMonth { year: 2026, month: if day < 31 { 1 } else if day < 59 { 2 } else { 3 } }
}

// n1 has 4G for each core, so a gigabyte ties up 250 millicores.
fn modeled_months(jobs: [Job]) -> Map<YearMonth, Usage> {
  var months = Map<YearMonth, Usage>()
  for job in jobs {
    held = max(job.cores() * 1000, job.memory * 250)
    memory_used = if job.state is :out_of_memory { job.memory } else { min(job.peak, job.memory) }
    needed = max(min(job.busy, job.cores()) * 1000, memory_used * 250)
    for passed in 0..job.hours {
      edit usage = months.get_or_insert(month_of(job.start + passed), Usage {})
      usage.core_seconds += job.cores() * hour
      usage.tied_up += held * hour
      usage.idle += (held - needed) * hour
      if passed == job.hours - 1 and job.state is :completed {
        usage.unspent += held * max(job.limit - job.hours, 0) * hour
      }
    }
  }

  months
}

test "each lab's months match a count that's made hour by hour" (jobs: List<Job>) {
  labs = report_on_jobs(jobs).labs
  expect labs.sum(lab => lab.sources.sum(source => source.runs)) == jobs.size
  for lab in labs {
    months = modeled_months(jobs.filter(job => job.lab() == lab.name))
    expect lab.by_month == months
    expect lab.usage.idle == months.values().sum(usage => usage.idle)
    expect lab.sources.map(source => -source.usage.idle).is_sorted()
  }
}

test "no suggestion would have killed a job, or repeats a limit that did" (jobs: List<Job>) {
  for lab in report_on_jobs(jobs).labs {
    for source in lab.sources {
      members =
        jobs.filter(job => job.lab() == lab.name and job.cores() == source.identity.shape.cores)
      if source.suggestion.memory_per_node.advice is :lower(memory) {
        expect members.all(job => memory >= job.peak * 1024)
        expect members.all(job => job.state is not :out_of_memory or memory > job.memory * 1024)
        expect members.any(job => memory < job.memory * 1024)
        expect members.any(job => job.state is :completed)
      }

      if source.suggestion.time.advice is :lower(seconds) {
        expect members.all(job => seconds >= job.hours * hour)
        expect members.all(job => job.state is not :timeout or seconds > job.limit * hour)
        expect members.any(job => seconds < job.limit * hour)
        expect members.any(job => job.state is :completed)
      }
    }
  }
}
