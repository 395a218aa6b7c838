// A plain model of the report and the plan, from drawn jobs to the printed lines. It's written from
// NOTES.md, and shares no code with the program. Jobs start and end on the half hour, so it can
// count by those.
import time { YearMonth }
import ./samples { Line, hour, new_year }

const tick = hour / 2
const day = 24 * hour

type Ticks = Int where 1 <= it <= 16
type Pause = Int where 0 <= it <= 1
type Offset = Int where -16 <= it <= 16
type BusyCores = Int where 0 <= it <= 8
type Gigabytes = Int where 1 <= it <= 16
type Factor = Int where 1 <= it <= 8

// Each has 16 cores on every node. The memory is what its nodes have between them, in gigabytes.
table Shape | node_list: Str | first_node: Str | nodes: Int | gpus: Int | memory: Int {
  single    | "n1"           | "n1"            | 1          | 0         | 128
  pair      | "n[3-4]"       | "n3"            | 2          | 0         | 256
  mixed     | "n[1-3]"       | "n1"            | 3          | 0         | 768
  small_gpu | "n2"           | "n2"            | 1          | 2         | 512
  wide_gpu  | "n[2-3]"       | "n2"            | 2          | 3         | 640
}

// Days into 2026. New York's clocks go back on the first of November.
table FirstOfMonth | days: Int {
  march            | 59
  april            | 90
  november         | 304
  january          | 365
}

pub table Place | tz: Str {
  utc           | "UTC0"
  berlin        | "CET-1CEST,M3.5.0,M10.5.0/3"
  new_york      | "EST5EDT,M3.2.0,M11.1.0"
  kolkata       | "IST-5:30"
}

fn Place.month_at(self, second: Int) -> YearMonth {
  ahead = match self {
    :utc => 0
    :berlin => if 87 * day + hour <= second < 297 * day + hour { 2 * hour } else { hour }
    :new_york => if 66 * day + 7 * hour <= second < 304 * day + 6 * hour {
      -4 * hour
    } else {
      -5 * hour
    }
    :kolkata => 11 * tick
  }

  time.date(Moment.from_seconds(new_year + second + ahead)).year_month()
}

type Trouble = failed | requeued | timeout | out_of_memory | step_out_of_memory

// Its batch script works on the first node throughout, and a step on every node for the first tick.
data Attempt {
  ticks: Ticks,
  waited: Pause,
  suspended: Pause,
  script_cores: BusyCores,
  script_peak: Gigabytes,
  step_cores: BusyCores,
  step_peak: Gigabytes?,
}

type Setbacks = List<(Attempt, Trouble)> where it.size <= 2

data Job {
  near: FirstOfMonth,
  offset: Offset,
  memory: Factor,  // Times 16G on each node.
  limit: Factor?,  // Times 4 hours.
  setbacks: Setbacks,
  last: Attempt,
  is_given_up: Bool,
}

type Jobs = List<Job> where 1 <= it.size <= 3
data Kind { is_chem: Bool, is_bob: Bool, is_sort: Bool, shape: Shape }

// Only a batch's first job has one, so that most workloads still get suggestions.
type Quirk = plain | resized | uneven_memory | no_step_cpu

pub data Batch { kind: Kind, jobs: Jobs, quirk: Quirk }
pub type Batches = List<Batch> where it.size <= 4

fn Kind.lab(self) -> Str {
  if @is_chem { "chem" } else { "bio" }
}

fn Kind.user(self) -> Str {
  if @is_bob { "bob" } else { "ann" }
}

fn Kind.name(self) -> Str {
  if @is_sort { "sort" } else { "align" }
}

data Run {
  id: Text,
  kind: Kind,
  attempt: Attempt,
  trouble: Trouble?,
  quirk: Quirk,
  start: Int,
  memory: Int,  // Mebibytes on each node.
  limit: Int?,
  is_restart: Bool,
  total_elapsed: Int,
}

fn runs_in(batches: [Batch]) -> List<Run> {
  var runs = List<Run>()
  for number, batch in batches {
    for task, job in batch.jobs {
      var attempts: List<(Attempt, Trouble?)> =
        job.setbacks.map(((attempt, trouble)) => (attempt, some(trouble)))
      if attempts.is_empty() or not job.is_given_up { attempts.push((job.last, none)) }
      quirk: Quirk = if task == 0 { batch.quirk } else { :plain }
      if quirk is :resized { attempts.insert(0, (job.last, :requeued)) }

      var start = job.near.days * day + job.offset * tick, total_elapsed = 0
      for at, (attempt, trouble) in attempts {
        start += attempt.waited * tick
        total_elapsed += attempt.ticks * tick
        runs.push(Run {
          id: "{number}_{task}",
          kind: batch.kind,
          attempt,
          trouble,
          quirk,
          start,
          memory: job.memory * 16 * 1024,
          limit: job.limit.map(factor => factor * 4 * hour),
          is_restart: at > 0,
          total_elapsed,
        })

        start += (attempt.ticks + attempt.suspended) * tick
      }
    }
  }

  runs
}

fn Run.nodes(self) -> Int { @kind.shape.nodes }
fn Run.elapsed(self) -> Int { @attempt.ticks * tick }

fn Run.cpu_time(self) -> Int {
  @attempt.script_cores * @elapsed() + @attempt.step_cores * @nodes() * tick
}

fn Run.end(self) -> Int { @start + (@attempt.ticks + @attempt.suspended) * tick }
fn Run.is_resized(self) -> Bool { @quirk is :resized and not @is_restart }
fn Run.is_out_of_memory(self) -> Bool { @trouble is some(:out_of_memory | :step_out_of_memory) }
fn Run.peak_memory(self) -> Int { (@attempt.script_peak + (@attempt.step_peak else 0)) * 1024 }

fn Run.peak_cores(self) -> Int {
  if @quirk is :no_step_cpu { return @cpu_time().ceil_div(@elapsed()) }
  @attempt.script_cores + @attempt.step_cores * @nodes()
}

fn Run.needed_cores(self) -> Int {
  if @nodes() == 1 { return @peak_cores() }
  if @quirk is :no_step_cpu { return 16 * @nodes() }
  (@attempt.script_cores + @attempt.step_cores) * @nodes()
}

fn Run.memory_on_first_node(self) -> Int {
  @memory + if @quirk is :uneven_memory { (@nodes() - 1) * @memory / 4 } else { 0 }
}

fn Run.records(self) -> List<Line> {
  shape = @kind.shape
  job = Line {
    id: @id,
    user: @kind.user(),
    lab: @kind.lab(),
    name: "{@kind.name()}{@id.replace("_", "")}",
    state: match @trouble {
      none | some(:step_out_of_memory) => "COMPLETED"
      some(_) if @is_resized() => "RESIZING"
      some(trouble) => trouble.name.upper_ascii()
    },
    start: @start,
    seconds: @elapsed(),
    suspended: @attempt.suspended * tick,
    limit: @limit.map(limit => samples.clock(limit)) else "UNLIMITED",
    tres: "cpu={16 * shape.nodes},gres/gpu={shape.gpus},mem={@memory * shape.nodes}M,node={shape.nodes}",
    nodes: shape.node_list,
    cpu: samples.clock(@cpu_time()),
  }

  script = Line {
    ..job,
    id: "{@id}.batch",
    state: "COMPLETED",
    tres: "cpu=16,mem={@memory_on_first_node()}M,node=1",
    nodes: shape.first_node,
    cpu: samples.clock(@attempt.script_cores * @elapsed()),
    rss: "{@attempt.script_peak}G",
  }

  // Two tasks on each node share the step's memory.
  step = Line {
    ..job,
    id: "{@id}.0",
    state: if @trouble is some(:step_out_of_memory) { "OUT_OF_MEMORY" } else { "COMPLETED" },
    seconds: tick,
    suspended: 0,
    tasks: "{2 * shape.nodes}",
    cpu: if @quirk is :no_step_cpu {
      ""
    } else {
      samples.clock(@attempt.step_cores * shape.nodes * tick)
    },
    rss: @attempt.step_peak.map(peak => "{peak * 512}M") else "",
  }

  [job, script, step]
}

pub fn records_for(batches: [Batch]) -> List<Line> {
  runs_in(batches).flat_map(run => run.records())
}

type Headroom = Int where 0 <= it <= 50
type FewRuns = Int where 1 <= it <= 3
type Tenths = Int where 1 <= it <= 200      // Of an hour.
type MonthNumber = Int where 2 <= it <= 13  // The thirteenth is January 2027.

pub data Choices {
  place: Place,
  from: MonthNumber?,
  to: MonthNumber?,
  is_by_unspent: Bool,
  top: FewRuns,
  headroom: Headroom,
  min_runs: FewRuns,
  max_time: Tenths?,
} where (from else 2) <= (to else 13)

fn month_numbered(number: MonthNumber) -> YearMonth {
  YearMonth { year: 2026 + (number - 1) / 12, month: (number - 1) % 12 + 1 }
}

fn Choices.cap(self) -> Int? { @max_time.map(tenths => tenths * hour / 10) }

pub fn Choices.options(self) -> Text {
  var options = "--top {@top} --headroom {@headroom} --min-runs {@min_runs}"
  if @is_by_unspent { options += " --rank unspent" }
  if @from is some(number) { options += " --from {month_numbered(number)}" }
  if @to is some(number) { options += " --to {month_numbered(number)}" }
  if @cap() is some(cap) { options += " --max-time {time_text(cap)}" }
  options
}

// The shares of its nodes' GPUs, cores and memory that these amounts are, in millicores.
fn Shape.shares(self, millicores: Int, memory_per_node: Int) -> [Int; 3] {
  whole = 32_000 * @nodes
  [whole * @gpus / 4, millicores, whole * memory_per_node * @nodes / (@memory * 1024)]
}

fn Run.shares(self) -> [Int; 3] { @kind.shape.shares(16_000 * @nodes(), @memory) }

// What a run was charged for one tick.
data Entry { month: YearMonth, core_seconds: Int, tied_up: Int, idle: Int, unspent: Int }

fn Run.entries(self, choices: Choices) -> List<Entry> {
  held = @shares().max() else 0
  busy = if @cpu_time() == 0 {
    16_000 * @nodes()
  } else {
    (@cpu_time() * 1000).ceil_div(@elapsed())
  }

  is_known = @attempt.step_peak is not none and not @is_out_of_memory()
  used = @kind.shape.shares(busy, if is_known { min(@peak_memory(), @memory) } else { @memory })
      .max()
    else 0
  left = if @trouble is none { max((@limit else 0) - @total_elapsed, 0) } else { 0 }

  ticks = @attempt.ticks + @attempt.suspended
  List
    .filled_by(ticks, passed => Entry {
      month: choices.place.month_at(@start + passed * tick),
      core_seconds: 16 * @nodes() * tick,
      tied_up: held * tick,
      idle: (held - used) * tick,
      unspent: if passed == ticks - 1 { held * left } else { 0 },
    })
    .filter(
      entry => month_numbered(choices.from else 2)
        <= entry.month
        <= month_numbered(choices.to else 13)
    )
}

fn entries_of(runs: [Run], choices: Choices) -> List<Entry> {
  runs.flat_map(run => run.entries(choices))
}

fn hours(millicore_seconds: Int) -> Text {
  tenths = (millicore_seconds + 180_000) / 360_000
  "{(tenths / 10).with_commas()}.{tenths % 10}"
}

fn table_row(label: Str, entries: [Entry]) -> Text {
  "{label} {entries.sum(entry => entry.core_seconds).with_commas()} {hours(entries.sum(entry => entry.tied_up))} "
    + "{hours(entries.sum(entry => entry.idle))} {hours(entries.sum(entry => entry.unspent))}"
}

fn rank_of(runs: [Run], choices: Choices) -> (Int, Int) {
  entries = entries_of(runs, choices)
  (idle, unspent) = (entries.sum(entry => entry.idle), entries.sum(entry => entry.unspent))
  if choices.is_by_unspent { (-unspent, -idle) } else { (-idle, -unspent) }
}

fn summary(runs: [Run], choices: Choices) -> List<Text> {
  entries = entries_of(runs, choices)
  counted = runs.filter(run => not run.entries(choices).is_empty())
  var resources = List<Text>()
  for at, label in ["GPUs", "cores", "memory"] {
    count = counted.count(run => run.shares().find(run.shares().max() else 0) == at)
    if count > 0 {
      resources.push("{label} in {count.with_noun("run", "runs")}")
    }
  }

  [
    "{hours(entries.sum(entry => entry.idle))} of {hours(entries.sum(entry => entry.tied_up))} core-hours idle, "
      + "and {hours(entries.sum(entry => entry.unspent))} unspent.",
    "{counted.size.with_noun("run", "runs")} ({counted.count(run => run.trouble is none)} successful, "
      + "{counted.count(run => run.is_restart).with_noun("restart", "restarts")}). Tied up {resources.join(", ")}.",
  ]
}

// What a run shows about one limit.
data Use {
  asked: Int,
  used: Int,
  is_killed: Bool = false,
  larger_share: Int = 0,  // What one node had, if that may be more than it asked for on each.
  is_measured: Bool = true,
  is_success: Bool,
}

fn Use.need(self) -> Int {
  if @is_killed { max(@used, max(@asked, @larger_share) + 1) } else { @used }
}

type Verdict = ask_for(Int) | no_less(Text)

const no_limit = 1000 * day
const killed = "a job was killed for exceeding it"
const nothing_to_spare = "nothing to spare above the peak"
const over_max_time = "a job needs more than --max-time"
const resized = "a job was resized"

// Counts up to the first amount that leaves every run its headroom.
fn verdict_on(all: [Use], step: Int, choices: Choices) -> Verdict {
  if all.any(one => one.is_killed and one.asked == no_limit) { return :no_less(killed) }

  most_used = all.map(one => one.used).max() else 0
  above_kills = all.filter(one => one.is_killed).map(one => one.need()).max() else 0
  var amount = step
  while amount * 100 < max(most_used, above_kills) * (100 + choices.headroom) { amount += step }

  if all.all(one => amount >= one.asked) {
    :no_less(if above_kills > 0 and above_kills >= most_used { killed } else { nothing_to_spare })
  } else if all.count(one => one.is_success and one.is_measured) < choices.min_runs {
    :no_less("too few successful, measured runs")
  } else {
    :ask_for(amount)
  }
}

fn Run.memory_use(self) -> Use {
  Use {
    asked: @memory,
    used: @peak_memory(),
    is_killed: @is_out_of_memory(),
    larger_share: @memory_on_first_node(),
    is_measured: @attempt.step_peak is not none,
    is_success: @trouble is none,
  }
}

fn Run.core_use(self, used: Int) -> Use {
  Use { asked: 16 * @nodes(), used, is_measured: @cpu_time() > 0, is_success: @trouble is none }
}

fn Run.time_use(self, extra: Int = 0) -> Use {
  Use {
    asked: @limit else no_limit,
    used: @total_elapsed + extra,
    is_killed: @trouble is some(:timeout),
    is_success: @trouble is none,
  }
}

fn Run.pace(self) -> Int {
  if @needed_cores() > @peak_cores() { @needed_cores() } else { @cpu_time().ceil_div(@elapsed()) }
}

// The verdict on the time once it's capped, and whether it was.
fn with_cap(verdict: Verdict, runs: [Run], choices: Choices) -> (Verdict, Bool) {
  cap = choices.cap() else no_limit
  if verdict.or_own(0) <= cap { return (verdict, false) }
  is_too_short = runs.any(run => match run.trouble {
    some(:timeout) => run.total_elapsed > cap or (run.limit else no_limit) >= cap
    else => run.total_elapsed > cap
  })

  if is_too_short { return (:no_less(over_max_time), false) }
  (:ask_for(cap), true)
}

fn verdict_on_memory(runs: [Run], choices: Choices) -> Verdict {
  if runs.any(run => run.is_resized()) { return :no_less(resized) }
  verdict_on(runs.map(run => run.memory_use()), 256, choices)
}

// The time has yet to be capped.
fn verdicts_on_cores_and_time(runs: [Run], choices: Choices) -> (Verdict, Verdict) {
  if runs.any(run => run.is_resized()) { return (:no_less(resized), :no_less(resized)) }
  nodes = runs[0].nodes()
  by_peak = verdict_on(runs.map(run => run.core_use(run.peak_cores())), nodes, choices)
  by_need = verdict_on(runs.map(run => run.core_use(run.needed_cores())), nodes, choices)
  on_all = verdict_on(runs.map(run => run.time_use()), 300, choices)
  if by_need == :no_less(nothing_to_spare) and by_peak != by_need {
    return (:no_less("its busiest node has nothing to spare"), on_all)
  }

  :ask_for(fewer) = by_need else return (by_need, on_all)
  pace = runs.map(run => run.pace()).max() else 0
  slower = runs.map(run => {
    run.time_use((run.total_elapsed * pace * (16 * nodes - fewer)).ceil_div(16 * nodes * fewer))
  })

  on_fewer = verdict_on(slower, 300, choices)
  cap = choices.cap() else no_limit
  is_allowed = slower.all(one => one.used <= cap and not (one.is_killed and one.asked >= cap))
  if on_fewer is :ask_for(_) and is_allowed { return (by_need, on_fewer) }
  (:no_less("fewer cores could overrun the time limit"), on_all)
}

fn memory_text(size: Int) -> Text {
  if size % 1024 == 0 { "{size / 1024}G" } else { "{size}M" }
}

fn time_text(seconds: Int) -> Text {
  if seconds == no_limit { return "no limit" }
  days = if seconds >= day { "{seconds / day}-" } else { "" }
  "{days}{(seconds % day / hour).zero_pad(2)}:{(seconds % hour / 60).zero_pad(2)}:00"
}

fn limit_row(label: Str, all: [Use], verdict: Verdict, text: fn(Int) -> Text) -> Text {
  asked = all.map(one => one.asked).sorted()
  (least, most) = (asked[0], asked[asked.size - 1])
  range = if least == most { text(most) } else { "{text(least)} to {text(most)}" }
  peak = all.map(one => one.used).max() else 0
  suggested = match verdict {
    :ask_for(amount) => text(amount)
    :no_less(reason) => "no less: {reason}"
  }

  "{label} {range} {if peak == 0 { "-" } else { text(peak) }} {suggested}"
}

// These go by all of the workload's runs, whatever the period.
fn limit_rows(runs: [Run], choices: Choices) -> List<Text> {
  (cores, uncapped) = verdicts_on_cores_and_time(runs, choices)
  (seconds, is_capped) = with_cap(uncapped, runs, choices)
  mark = if is_capped { " (capped)" } else { "" }
  memory = runs.map(run => run.memory_use())
  [
    "asked peak suggested",
    limit_row("cores", runs.map(run => run.core_use(run.peak_cores())), cores, count => "{count}"),
    limit_row("memory per node", memory, verdict_on_memory(runs, choices), memory_text),
    limit_row("time", runs.map(run => run.time_use()), seconds, time_text) + mark,
  ]
}

fn Kind.title(self) -> Text {
  gpus = if @shape.gpus > 0 { ", {@shape.gpus} GPUs" } else { "" }
  "{@user()}: {@name()}# (batch, {@shape.nodes.with_noun("node", "nodes")}, {16 * @shape.nodes} cores{gpus})"
}

fn lab_lines(runs: [Run], choices: Choices) -> List<Text> {
  var lines: List<Text> = [
    "=== Lab {runs[0].kind.lab()} ===",
    "month allocated core-seconds tied up idle unspent",
  ]
  entries = entries_of(runs, choices)
  for month in Set.of(entries.map(entry => entry.month)).keys().sorted() {
    lines.push(table_row("{month}", entries.filter(entry => entry.month == month)))
  }

  lines.push(table_row("total", entries))
  var workloads =
    runs.group_by(run => run.kind).values().filter(own => not entries_of(own, choices).is_empty())
  workloads.sort_by(own => {
    kind = own[0].kind
    (rank_of(own, choices), kind.is_bob, kind.is_sort, kind.shape.nodes, kind.shape.gpus)
  })

  for at, own in workloads.first_items(choices.top) {
    lines.push("{at + 1}. {own[0].kind.title()}")
    lines.append(summary(own, choices) + limit_rows(own, choices))
  }

  if workloads.size > choices.top {
    lines.push(
      "{(workloads.size - choices.top).with_noun("more workload", "more workloads")} not shown."
    )
  }

  lines
}

// The lines above the legend, without their padding.
pub fn report_on(batches: [Batch], choices: Choices) -> List<Text> {
  var labs = runs_in(batches)
    .group_by(run => run.kind.is_chem)
    .values()
    .filter(own => not entries_of(own, choices).is_empty())
  if labs.is_empty() { return ["No finished jobs to report."] }
  labs.sort_by(own => (rank_of(own, choices), own[0].kind.is_chem))
  labs.flat_map(own => lab_lines(own, choices))
}

data Request { cores: Verdict, memory: Verdict, time: Verdict }

fn Verdict.or_own(self, own: Int) -> Int {
  if self is :ask_for(amount) { amount } else { own }
}

fn Run.saving(self, request: Request, pace: Int, choices: Choices) -> Int {
  if @trouble is not none { return 0 }
  entries = @entries(choices)
  asked = 16 * @nodes()
  cores = request.cores.or_own(asked)
  share = @kind.shape.shares(cores * 1000, request.memory.or_own(@memory)).max() else 0
  seconds = if choices.is_by_unspent { @total_elapsed } else { entries.size * tick }
  longer = seconds + (seconds * pace * (asked - cores)).ceil_div(asked * cores)
  if not choices.is_by_unspent {
    return min(
      entries.sum(entry => entry.tied_up) - share * longer,
      entries.sum(entry => entry.idle),
    )
  }

  unspent = entries.sum(entry => entry.unspent)
  if unspent == 0 {
    0
  } else {
    unspent - share * (request.time.or_own(@limit else 0) - longer)
  }
}

fn saving_of(runs: [Run], request: Request, choices: Choices) -> Int {
  pace = runs.map(run => run.pace()).max() else 0
  runs.sum(run => run.saving(request, pace, choices))
}

fn request_for(runs: [Run], choices: Choices) -> Request {
  (cores, seconds) = verdicts_on_cores_and_time(runs, choices)
  memory = verdict_on_memory(runs, choices)
  suggested = Request { cores, memory, time: with_cap(seconds, runs, choices).0 }
  kept = Request {
    cores: :no_less("fewer would save nothing"),
    memory,
    time: with_cap(verdict_on(runs.map(run => run.time_use()), 300, choices), runs, choices).0,
  }

  by_idle = Choices { ..choices, is_by_unspent: false }
  gain = saving_of(runs, suggested, by_idle) - saving_of(runs, kept, by_idle)
  if cores is :ask_for(_) and gain <= 0 { kept } else { suggested }
}

fn reason_lines(label: Str, verdict: Verdict, runs: [Run], use_of: fn(Run) -> Use) -> List<Text> {
  :no_less(reason) = verdict else return []
  if reason == resized {
    last = runs.filter(run => run.is_resized()).map(run => (-run.end(), run.id)).sorted()[0]
    return ["{label}: {reason} (job {last.1})"]
  }

  names_a_job = reason == killed or reason == over_max_time or reason.contains("nothing to spare")
  if not names_a_job { return ["{label}: {reason}"] }
  scored = runs.map(run => {
    one = use_of(run)
    ((one.need(), one.is_killed, run.end()), run.id)
  })

  highest = scored.map(pair => pair.0).max()
  ids = scored.filter(pair => pair.0 == highest).map(pair => pair.1).sorted()
  ["{label}: {reason} (job {ids[0]})"]
}

data Planned { kind: Kind, saving: Int, waste: Int, lines: List<Text> }

fn Choices.unit(self) -> Str {
  if @is_by_unspent { "unspent core-hours" } else { "idle core-hours" }
}

fn planned(runs: [Run], choices: Choices) -> Planned {
  request = request_for(runs, choices)
  saving = saving_of(runs, request, choices)
  waste = -rank_of(runs, choices).0
  var flags = List<Text>()
  if request.cores is :ask_for(cores) {
    nodes = runs[0].nodes()
    flags.push("--{if nodes > 1 { "ntasks-per-node" } else { "cpus-per-task" }}={cores / nodes}")
  }

  if request.memory is :ask_for(size) { flags.push("--mem={memory_text(size)}") }
  if request.time is :ask_for(seconds) { flags.push("--time={time_text(seconds)}") }

  saved = if saving > 0 { hours(saving) } else { "none" }
  var lines: List<Text> = ["Saves {saved} of {hours(waste)} {choices.unit()}."]
  if saving > 0 { lines.push("#SBATCH {flags.join(" ")}") }
  if saving > 0
      and flags.any(flag => flag.contains("-per-"))
      and not flags.any(flag => flag.starts_with("--mem=")) {
    lines.push(
      "Ask for memory with --mem, since --mem-per-cpu would shrink it along with the cores."
    )
  }

  lines += reason_lines("cores", request.cores, runs, run => run.core_use(run.needed_cores()))
  lines += reason_lines("memory per node", request.memory, runs, run => run.memory_use())
  lines += reason_lines("time", request.time, runs, run => run.time_use())
  Planned { kind: runs[0].kind, saving, waste, lines }
}

fn list_lines(heading: Str, all: [Planned], choices: Choices) -> List<Text> {
  var lines: List<Text> = [
    "{heading} {choices.unit()}, in {all.size.with_noun("workload", "workloads")}.",
  ]
  ranked = all.sorted_by(one => {
    Kind { is_chem, is_bob, is_sort, shape } = one.kind
    size = if one.saving > 0 { one.saving } else { one.waste }
    (-size, is_chem, is_bob, is_sort, shape.nodes, shape.gpus)
  })

  for at, one in ranked.first_items(choices.top) {
    lines.push("{at + 1}. {one.kind.lab()}/{one.kind.title()}")
    lines.extend(one.lines)
  }

  if all.size > choices.top {
    lines.push("{(all.size - choices.top).with_noun("more workload", "more workloads")} not shown.")
  }

  lines
}

// The plan's lines, without their padding.
pub fn plan_on(batches: [Batch], choices: Choices, is_chem_only: Bool) -> List<Text> {
  all = runs_in(batches)
    .filter(run => run.kind.is_chem or not is_chem_only)
    .group_by(run => run.kind)
    .values()
    .filter(own => not entries_of(own, choices).is_empty())
    .map(own => planned(own, choices))
  if all.is_empty() { return ["No finished jobs to report."] }

  first = all.filter(one => one.saving > 0)
  others = all.filter(one => one.saving <= 0 and one.waste > 0)
  saved = "{hours(first.sum(one => one.saving))} of {hours(all.sum(one => one.waste))}"
  lines = list_lines("Plan: save {saved}", first, choices)
  if others.is_empty() { return lines }
  lines + list_lines("Held back: {hours(others.sum(one => one.waste))}", others, choices)
}
