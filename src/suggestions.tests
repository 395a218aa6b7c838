import ./samples { Line, hour, runs_from, workload_of }

fn suggest_for(lines: [Line], headroom: advice.Percent = 20) -> Suggestion {
  suggest(workload_of(lines), Policy { headroom, min_runs: 1 })
}

// It keeps all of its 8 cores busy, and uses 1G of 16G and 1 hour of 10.
const busy = Line { cpu: "08:00:00", rss: "1G" }

test "memory and time come down to the peak plus headroom" {
  suggestion = suggest_for([busy, Line { ..busy, id: "2", rss: "5G", tres: "cpu=8,mem=8G,node=1" }])
  expect suggestion.memory_per_node == Limit {
    least_request: 8192,
    largest_request: 16_384,
    peak: 5120,
    advice: :lower(6144),
    held_by: "2",
  }

  expect suggestion.time.advice == :lower(75 * 60)
  expect suggestion.cores.advice == :keep(:needed)
}

test "the time allows for fewer cores" {
  // An hour of work takes 7.5 minutes on 8 cores and 30 on 2, so a run could take 82.5.
  suggestion = suggest_for([Line {}])
  expect suggestion.cores.advice == :lower(2)
  expect suggestion.time.advice == :lower(100 * 60) and suggestion.time.peak == hour
}

test "cores are kept if the time limit has no room for a slower run" {
  suggestion = suggest_for([Line { limit: "01:30:00" }])
  expect suggestion.cores.advice == :keep(:too_slow)
  expect suggestion.time.advice == :lower(75 * 60)
}

const two_nodes = Line { tres: "cpu=32,mem=16G,node=2", nodes: "n[1-2]", cpu: "02:00:00" }

test "only an uneven run's need stands in for its average in the extra time" {
  // Both average 2 cores. The even run needs 10, and the uneven one 4.
  suggestion = suggest_for([
    two_nodes,
    Line { ..two_nodes, id: "1.0", seconds: 12 * 60 },
    Line { ..two_nodes, id: "2" },
    Line { id: "2.0", cpu: "02:00:00" },
  ])
  expect suggestion.cores.advice == :lower(12) and suggestion.time.advice == :lower(90 * 60)
}

test "cores are kept if the time limit has no room for a slower busiest node" {
  job = Line { ..two_nodes, limit: "01:50:00" }
  expect suggest_for([job, Line { ..job, id: "1.0" }]).cores.advice == :lower(4)
  expect suggest_for([job, Line { id: "1.0", seconds: 30 * 60, cpu: "02:00:00" }]).cores.advice
    == :keep(:too_slow)
}

test "a kill holds the limit that was exceeded, and not the other" {
  late = suggest_for([busy, Line { ..busy, id: "2", state: each("TIMEOUT", "DEADLINE") }])
  expect late.time.advice == :keep(:killed) and late.memory_per_node.advice == :lower(1280)

  large = suggest_for([busy, Line { ..busy, id: "2", state: "OUT_OF_MEMORY" }])
  expect large.memory_per_node.advice == :keep(:killed) and large.time.advice == :lower(75 * 60)
}

test "a kill that holds the cores takes away only the extra time for fewer" {
  job = Line { limit: "1-00:00:00", tres: "cpu=16,mem=16G,node=1", cpu: "02:00:00" }
  successes = ["1", "2", "3"].map(id => Line { ..job, id })
  killed = Line {
    ..job,
    id: "4",
    state: "TIMEOUT",
    seconds: 1800,
    limit: "00:30:00",
    cpu: "08:00:00",
  }

  without = suggest_for(successes)
  expect without.cores.advice == :lower(3) and without.time.advice == :lower(115 * 60)

  // The successes alone get the same time if they keep all 16 cores.
  including = suggest_for(successes + [killed])
  expect including.cores.advice == :keep(:needed) and including.time.advice == :lower(75 * 60)
  expect suggest_for(successes.map(line => Line { ..line, cpu: "16:00:00" })).time.advice
    == :lower(75 * 60)
}

test "a kill that only raises the highest pace doesn't shorten the time" {
  job = Line { ..two_nodes, tres: "cpu=64,mem=16G,node=2" }
  lines: List<Line> = [
    Line { ..job, seconds: 1479, cpu: samples.clock(27 * 1479) },
    Line { ..job, id: "1.0", seconds: 60, cpu: samples.clock(51 * 60) },
  ]
  killed = Line {
    ..job,
    id: "2",
    state: "TIMEOUT",
    seconds: 600,
    limit: "00:10:00",
    cpu: samples.clock(28 * 600),
  }

  without = suggest_for(lines)
  including = suggest_for(lines + [killed])
  expect without.cores.advice == :lower(62) and including.cores.advice == :lower(62)
  expect including.time.advice == without.time.advice
  expect including.time.advice == :lower(30 * 60)
}

test "a job with no limit of its own is given one, unless it has run out of time" {
  open = Line { ..busy, limit: each("UNLIMITED", "Partition_Limit") }
  expect suggest_for([open]).time.advice == :lower(75 * 60)
  expect suggest_for([open, Line { ..open, id: "2", state: "TIMEOUT" }]).time.advice
    == :keep(:killed)
}

test "memory is kept if a job ran out of it with no limit on record" {
  tres = each("cpu=8,node=1", "cpu=8,mem=0,node=1")
  killed = Line { ..busy, id: "2", state: "OUT_OF_MEMORY", tres }
  expect suggest_for([busy, killed]).memory_per_node.advice == :keep(:killed)

  // A step's own limit says nothing of what the rest of the job had.
  step = Line { id: "2.0", tres: "cpu=8,mem=2G,node=1" }
  expect suggest_for([busy, killed, step]).memory_per_node.advice == :keep(:killed)
}

test "a step's AllocTRES that can't be read holds the memory only if its run was killed" {
  step = Line { id: "2.0", tres: each("cpu=8,mem=lots,node=1", "mem=1G") }
  roomy = Line { ..busy, tres: "cpu=8,mem=64G,node=1" }
  expect suggest_for([roomy, Line { ..busy, id: "2" }, step]).memory_per_node.advice == :lower(1280)

  killed = Line { ..busy, id: "2", state: "OUT_OF_MEMORY" }
  expect suggest_for([roomy, killed, step]).memory_per_node.advice == :keep(:killed)
  expect suggest_for([
    roomy,
    killed,
    Line { ..step, tres: each("", "cpu=8,node=1") },
  ]).memory_per_node.advice == :lower(19_712)
}

test "a job that resumed from a checkpoint gets time for all of its attempts" {
  suggestion = suggest_for([Line { ..busy, state: "PREEMPTED" }, Line { ..busy, start: hour }])
  expect suggestion.time.advice == :lower(145 * 60)
}

test "memory that was never measured isn't lowered" {
  expect suggest_for([Line {}]).memory_per_node.advice == :keep(:too_few_runs)
}

fn capped_at(minutes: Int, lines: [Line]) -> Suggestion {
  suggest(workload_of(lines), Policy { headroom: 20, min_runs: 1, max_time: minutes * 60 })
}

test "a cap takes away some or all of the headroom, and changes nothing else" {
  minutes = each(60, 61, 74)
  before = suggest_for([busy])
  time = Limit { ..before.time, advice: :lower(minutes * 60), capped_from: 75 * 60 }
  expect capped_at(minutes, [busy]) == Suggestion { ..before, time }
}

test "a time that's within the cap, or isn't lowered, is left alone" {
  expect capped_at(each(75, 76, 6000), [busy]) == suggest_for([busy])

  kept = each(
    Line { ..busy, limit: "01:15:00" },
    Line { ..busy, state: "TIMEOUT" },
    Line { ..busy, state: "FAILED" },
  )
  expect capped_at(each(30, 70), [kept]) == suggest_for([kept])
}

test "a cap below what a successful job took, over all of its attempts, isn't suggested" {
  expect capped_at(60, [Line { ..busy, seconds: hour + 1 }]).time.advice == :keep(:over_max_time)

  restarted = [Line { ..busy, state: "PREEMPTED" }, Line { ..busy, start: hour }]
  expect capped_at(119, restarted).time.advice == :keep(:over_max_time)
  expect capped_at(120, restarted).time.advice == :lower(2 * hour)
}

test "a cap that a job has timed out with isn't suggested" {
  late = Line { ..busy, id: "2", state: each("TIMEOUT", "DEADLINE"), limit: "02:00:00" }
  expect capped_at(each(119, 120), [busy, late]).time.advice == :keep(:over_max_time)
  expect capped_at(121, [busy, late]).time.advice == :lower(121 * 60)
  expect capped_at(121, [busy, Line { ..late, seconds: 122 * 60 }]).time.advice
    == :keep(:over_max_time)
}

test "cores are kept if the cap has no room for their extra time" {
  // The hour could become 82.5 minutes on 2 cores.
  roomy = capped_at(83, [Line {}])
  expect roomy.cores.advice == :lower(2) and roomy.time.advice == :lower(83 * 60)
  expect roomy.time.peak == hour

  expect capped_at(each(59, 70, 82), [Line {}]).cores.advice == :keep(:too_slow)
  expect capped_at(82, [Line {}]).time == suggest_for([busy]).time
  expect capped_at(70, [Line {}]).time.advice == :lower(70 * 60)
  expect capped_at(59, [Line {}]).time.advice == :keep(:over_max_time)
}

test "a longer run stops the cap however it ended, and holds the cores" {
  failed = Line { id: "2", state: each("FAILED", "CANCELLED", "OUT_OF_MEMORY"), seconds: 3 * hour }
  suggestion = capped_at(120, [Line {}, failed])
  expect suggestion.time.advice == :keep(:over_max_time) and suggestion.time.peak == 3 * hour
  expect suggestion.cores.advice == :keep(:too_slow)
}

type Minutes = Int where 1 <= it <= 240
type BusyCores = Int where 1 <= it <= 16
type Gigabytes = Int where 1 <= it <= 32

// It has 32 cores on two nodes, and a step that runs for a minute on the first.
data Trial {
  is_same_id: Bool,
  minutes: Minutes,
  spare: Minutes,
  average: BusyCores,
  burst: BusyCores,
  memory: Gigabytes,
  peak: Gigabytes,
}

type Trials = List<(Trial, State)> where it.size <= 3

fn Trial.lines(self, number: Int, state: State) -> List<Line> {
  job = Line {
    id: if @is_same_id { "0" } else { "{number}" },
    state: state.name.upper_ascii(),
    start: number * 4 * hour,
    seconds: @minutes * 60,
    limit: samples.clock(
      if state is :timeout { @minutes * 60 } else { (@minutes + 3 * @spare) * 60 }
    ),
    tres: "cpu=32,mem={2 * @memory}G,node=2",
    nodes: "n[1-2]",
    cpu: samples.clock(@average * @minutes * 60),
  }

  [
    job,
    Line { id: "{job.id}.0", start: job.start, seconds: 60, cpu: "{@burst}:00", rss: "{@peak}G" },
  ]
}

fn Limit.lowered(self) -> Int? {
  if @advice is :lower(amount) { amount } else { none }
}

// This starts from the records, where a killed run can also be an attempt that others restart from.
test "a killed run lowers nothing, except the extra time for cores that it holds" (
  success: Trial,
  others: Trials,
  killed: Trial,
) {
  var lines = success.lines(8, :completed)
  for number, (trial, state) in others { lines.append(trial.lines(2 * number + 2, state)) }

  before = suggest_for(lines)
  for (number, state) in [
    (1, State.timeout),
    (7, :timeout),
    (1, :out_of_memory),
    (7, :out_of_memory),
  ] {
    after = suggest_for(lines + killed.lines(number, state))
    if after.memory_per_node.lowered() is some(memory) {
      expect memory >= (before.memory_per_node.lowered() else 0)
      expect state is :timeout
        or (before.memory_per_node.lowered() is not none and memory > killed.memory * 1024)
    }

    if after.time.lowered() is some(time) {
      has_more_cores = (after.cores.lowered() else 32) > (before.cores.lowered() else 32)
      expect has_more_cores or time >= (before.time.lowered() else 0)
      expect state is :out_of_memory
        or (before.time.lowered() is not none and time > killed.minutes * 60)
    }

    if after.cores.lowered() is some(cores) { expect cores >= (before.cores.lowered() else 0) }
  }
}

// The rest compares a workload's cores with a plain model. Its jobs have 16 cores on each node and
// last for seconds, so that the model can count second by second.
type NodeCount = Int where 1 <= it <= 4
type Second = Int where 0 <= it <= 5
type CpuSeconds = Int where 0 <= it <= 40
type Thousandths = Int where 0 <= it <= 999
type Tasks = Int where 1 <= it <= 16
type State = completed | failed | timeout | out_of_memory | requeued

data DrawnStep {
  start: Second,
  elapsed: Second,
  suspended: Second,
  tasks: Tasks,
  cpu: (CpuSeconds, Thousandths)?,
  first_node: NodeCount,
  width: NodeCount,
}

// The numbers of its nodes, which wrap around within the job's.
fn DrawnStep.nodes(self, job_nodes: NodeCount) -> List<Int> {
  List.filled_by(min(@width, job_nodes), offset => (@first_node - 1 + offset) % job_nodes + 1)
}

data DrawnRun { is_same_id: Bool, state: State, cpu: CpuSeconds, steps: List<DrawnStep> }
type DrawnRuns = List<DrawnRun> where 1 <= it.size <= 3

const run_seconds = 15

fn DrawnRun.lines(self, number: Int, nodes: NodeCount = 1) -> List<Line> {
  job = Line {
    id: if @is_same_id { "0" } else { "{number}" },
    state: @state.name.upper_ascii(),
    start: number * run_seconds,
    seconds: run_seconds,
    tres: "cpu={16 * nodes},mem=16G,node={nodes}",
    nodes: "n[1-{nodes}]",
    cpu: samples.clock(@cpu),
  }

  var lines: List<Line> = [job]
  for name, step in @steps {
    lines.push(Line {
      id: "{job.id}.{name}",
      start: job.start + step.start,
      seconds: step.elapsed,
      suspended: step.suspended,
      nodes: step.nodes(nodes).map(node => "n{node}").join(","),
      tasks: "{step.tasks}",
      cpu: step.cpu.map(((whole, part)) => "00:{whole}.{part.zero_pad(3)}") else "",
    })
  }

  lines
}

fn DrawnRun.modeled_peak(self, nodes: NodeCount = 1) -> Int {
  var millicores = List.filled(run_seconds, 0)
  for step in @steps {
    (whole, part) = step.cpu else continue
    if step.elapsed == 0 { continue }
    for second in step.start..step.start + step.elapsed + step.suspended {
      millicores[second] += (whole * 1000 + part).ceil_div(step.elapsed)
    }
  }

  var cores = 0
  while cores < 16 * nodes and millicores.any(sum => sum > cores * 1000) { cores += 1 }
  while cores * run_seconds < @cpu { cores += 1 }
  cores
}

test "cores cover what each run, or its steps at one time, kept busy" (drawn: DrawnRuns) {
  var lines = List<Line>()
  for number, run in drawn { lines.append(run.lines(number)) }

  suggestion = suggest_for(lines)
  if suggestion.cores.advice is :lower(cores) {
    expect drawn.all(run => cores >= run.modeled_peak())
    expect drawn.any(run => run.state is :completed and run.cpu > 0)
  }

  expect drawn.map(run => run.modeled_peak()).max() == suggestion.cores.peak
  expect suggest_for(lines.reversed() + lines) == suggestion
}

// The most millicores that its steps kept busy on one node in one second.
fn DrawnRun.modeled_busiest_node(self, nodes: NodeCount) -> Int {
  var millicores = Map<(Int, Int), Int>()
  for step in @steps {
    (whole, part) = step.cpu else continue
    if step.elapsed == 0 { continue }
    share = (whole * 1000 + part).ceil_div(step.elapsed) / step.nodes(nodes).size
    for node in step.nodes(nodes) {
      for second in step.start..step.start + step.elapsed + step.suspended {
        millicores.get_or_insert((node, second), 0) += share
      }
    }
  }

  millicores.values().max() else 0
}

fn DrawnRun.modeled_need(self, nodes: NodeCount) -> Int {
  if nodes > 1 and @steps.any(step => step.cpu is none and step.elapsed > 0) { return 16 * nodes }
  busiest = @modeled_busiest_node(nodes)
  var cores = @modeled_peak(nodes)
  while cores < 16 * nodes and cores * 1000 / nodes < busiest { cores += 1 }
  cores
}

fn modeled_request(needs: [Int], nodes: NodeCount, headroom: Int) -> Int {
  var cores: Int = nodes
  while needs.any(need => cores * 100 < max(need, 1) * (100 + headroom)) { cores += nodes }
  cores
}

test "no node is left with fewer cores than it kept busy" (all: DrawnRuns, nodes: NodeCount) {
  // One step with no TotalCPU decides the need, so the runs are tried without those too.
  drawn = each(all, all.map(run => DrawnRun {
    ..run,
    steps: run.steps.filter(step => step.cpu is not none),
  }))

  var lines = List<Line>()
  for number, run in drawn { lines.append(run.lines(number, nodes)) }

  peaks = drawn.map(run => run.modeled_peak(nodes))
  needs = drawn.map(run => run.modeled_need(nodes))
  for headroom in [0, 20] {
    suggestion = suggest_for(lines, headroom)
    by_need = modeled_request(needs, nodes, headroom)
    if suggestion.cores.advice is :lower(cores) {
      expect drawn.all(run => cores / nodes * 1000 >= run.modeled_busiest_node(nodes))
    }

    expected: Text = if modeled_request(peaks, nodes, headroom) >= 16 * nodes {
      "nothing to spare above the peak"
    } else if by_need >= 16 * nodes {
      "its busiest node has nothing to spare"
    } else if not drawn.any(run => run.state is :completed and run.cpu > 0) {
      "too few successful, measured runs"
    } else if drawn.any(run => run.state is :timeout) {
      "fewer cores could overrun the time limit"
    } else {
      "{by_need}"
    }

    match suggestion.cores.advice {
      :lower(cores) => expect "{cores}" == expected
      :keep(reason) => expect reason.message == expected
    }

    expect peaks.max() == suggestion.cores.peak
    expect suggest_for(lines.reversed() + lines, headroom) == suggestion
  }
}

data NeediestJobs { cores: Text, memory_per_node: Text, time: Text }

fn Suggestion.jobs(self) -> NeediestJobs {
  NeediestJobs {
    cores: @cores.held_by,
    memory_per_node: @memory_per_node.held_by,
    time: @time.held_by,
  }
}

// The order of the records mustn't matter.
fn neediest_of(lines: [Line]) -> NeediestJobs {
  jobs = suggest_for(lines).jobs()
  expect suggest_for(lines.reversed()).jobs() == jobs
  jobs
}

test "each limit has its own neediest job, however that ended" {
  expect neediest_of([
    Line { id: "1", cpu: "02:00:00" },
    Line { id: "2", rss: "2G", state: "FAILED" },
    Line { id: "3_1", seconds: 2 * hour },
    Line { id: "4", start: 9 * hour },
  ]) == NeediestJobs { cores: "1", memory_per_node: "2", time: "3_1" }
}

test "the neediest job for cores goes by its busiest node, and not its peak" {
  even = Line { ..two_nodes, cpu: "03:00:00" }
  uneven = [Line { ..two_nodes, id: "2" }, Line { id: "2.0", cpu: "02:00:00" }]
  expect neediest_of([even] + uneven).cores == "2"
}

test "a restart needs the time of all of its attempts" {
  restarted = [Line { state: "REQUEUED" }, Line { start: hour }]
  expect neediest_of(restarted + [Line { id: "2", start: hour, seconds: 7199 }]).time == "1"
}

test "a killed run needs just above its limit, and wins a tie" {
  killed = Line { id: "2", state: "OUT_OF_MEMORY", rss: "1G" }
  later = Line { start: hour, tres: "cpu=8,mem=17G,node=1" }
  expect neediest_of([killed, Line { ..later, rss: "16385M" }]).memory_per_node == "2"
  expect neediest_of([killed, Line { ..later, rss: "16386M" }]).memory_per_node == "1"
}

test "a run that was killed with no limit needs more than any other" {
  late = Line { id: "2", state: "TIMEOUT", limit: each("UNLIMITED", "00:00:00") }
  large = Line { id: "3", state: "OUT_OF_MEMORY", tres: "cpu=8,node=1" }
  expect neediest_of([busy, late, large])
    == NeediestJobs { cores: "1", memory_per_node: "3", time: "2" }
}

test "timeouts with no limit tie, however that's written" {
  (first, second) = each(("UNLIMITED", "00:00:00"), ("00:00:00", "UNLIMITED"))
  late = Line { state: "TIMEOUT", limit: first }
  expect neediest_of([late, Line { ..late, id: "2", start: hour, limit: second }]).time == "2"
}

test "other ties go to the latest End, and then the first id as text" {
  lines = [Line { id: "1", start: 1, state: "OUT_OF_MEMORY" }, Line { id: "9", seconds: 2 * hour }]
  expect neediest_of(lines).cores == "9"
  expect neediest_of(lines + [Line { id: "10", start: hour }]).cores == "10"
}

test "a run that used nothing doesn't tie with one that used a core" {
  expect neediest_of([Line {}, Line { id: "2", start: hour, cpu: "00:00:00" }]).cores == "1"
}

test "the job whose resized run ended last is named, with the usual ties" {
  resized = Line { state: "RESIZING", start: hour }
  lines = [
    Line { ..busy, start: 9 * hour, seconds: 9 * hour },
    Line { ..resized, id: "0", start: 0, rss: "9G" },
    Line { ..resized, id: "9" },
    Line { ..resized, id: "10" },
  ]
  expect neediest_of(lines) == NeediestJobs { cores: "10", memory_per_node: "10", time: "10" }
  expect neediest_of(lines + [Line { id: "9.0", start: hour, state: "OUT_OF_MEMORY" }])
    == NeediestJobs { cores: "10", memory_per_node: "9", time: "10" }
}

test "a resize leaves no capped time either" {
  expect capped_at(each(59, 70), [busy, Line { ..busy, id: "2", state: "RESIZING" }]).time.advice
    == :keep(:resized)
}

type Blocks = Int where 1 <= it <= 100  // Of 256M.
type Nudge = Int where -1 <= it <= 1

// One record's AllocTRES. Its memory per node is at or next to one that could be suggested.
data Share { nodes: NodeCount, blocks: Blocks, nudge: Nudge }

fn Share.memory(self) -> Int { @blocks * 256 * @nodes + @nudge }

type StepState = completed | out_of_memory | running

test "memory is just above the most that any of a killed run's records had on a node" (
  own: Share,
  steps: List<(Share, StepState)>,
  is_killed_itself: Bool,
) {
  job = Line { tres: "cpu=16,mem=256G,node=4", nodes: "n[1-4]" }
  state = if is_killed_itself { "OUT_OF_MEMORY" } else { "COMPLETED" }
  own_share = Share { ..own, nodes: 4 }
  var lines: List<Line> = [
    Line { ..job, rss: "1M" },
    Line { ..job, id: "2", state, tres: "cpu=16,mem={own_share.memory()}M,node=4" },
  ]
  for number, (share, ending) in steps {
    lines.push(Line {
      id: if number == 1 { "2.extern" } else { "2.{number}" },
      state: ending.name.upper_ascii(),
      tres: "cpu=4,mem={share.memory()}M,node={share.nodes}",
    })
  }

  var expected = 256
  is_killed = is_killed_itself or steps.any(((_, ending)) => ending is :out_of_memory)
  if is_killed {
    for share in [own_share] + steps.map(((each, _)) => each) {
      while (expected - 1) * share.nodes < share.memory() { expected += 256 }
    }
  }

  expect suggest_for(lines, headroom: 0).memory_per_node == Limit {
    least_request: own_share.memory().ceil_div(4),
    largest_request: 64 * 1024,
    peak: 1,
    advice: :lower(expected),
    held_by: if is_killed { "2" } else { "1" },
  }
}

// Its one step works on just the first node, or else on all of them.
data Part { nodes: NodeCount, is_even: Bool, busy: BusyCores, peak: Gigabytes, is_killed: Bool }
type Parts = List<Part> where 2 <= it.size <= 4

fn Part.busy_nodes(self) -> Int {
  if @is_even { @nodes } else { 1 }
}

fn Part.lines(self, number: Int, is_last: Bool) -> List<Line> {
  job = Line {
    state: if is_last { "COMPLETED" } else { "RESIZING" },
    start: number * hour,
    limit: "UNLIMITED",
    tres: "cpu={32 * @nodes},mem={(40 + 20 * number) * @nodes}G,node={@nodes}",
    nodes: "n[1-{@nodes}]",
    cpu: "{@busy * @busy_nodes()}:00:00",
  }

  state = if @is_killed { "OUT_OF_MEMORY" } else { "COMPLETED" }
  [job, Line { ..job, id: "1.{number}", state, nodes: "n[1-{@busy_nodes()}]", rss: "{@peak}G" }]
}

test "no workload of a resized job gets less than any of its parts needed" (parts: Parts) {
  var lines = List<Line>()
  for number, each in parts {
    lines.append(each.lines(number, is_last: number == parts.size - 1))
  }

  for workload in workloads.group(runs_from(lines)) {
    Suggestion { cores, memory_per_node, time } =
      suggest(workload, Policy { headroom: 0, min_runs: 1 })
    if time.lowered() is some(seconds) { expect seconds >= parts.size * hour }
    for number, each in parts {
      if cores.lowered() is some(count) {
        expect count >= each.busy * each.busy_nodes()
          and count >= each.busy * workload.identity.shape.nodes
      }

      if memory_per_node.lowered() is some(memory) {
        expect memory >= each.peak * 1024
        expect not each.is_killed or memory > (40 + 20 * number) * 1024
      }
    }
  }
}

test "the job that's named for a resize is the one that needed most before it" {
  head = Line { ..two_nodes, state: "RESIZING", cpu: "20:00:00", rss: "15G" }
  lines = [
    head,
    Line { start: hour, rss: "1G" },
    Line { id: "2", start: hour, cpu: "02:00:00", rss: "2G" },
  ]
  workload = workloads.group(runs_from(lines))[1]
  request = suggest(workload, Policy { headroom: 20, min_runs: 1 })
  expect request.cores.advice == :keep(:earlier_part)
    and request.memory_per_node.advice == :keep(:earlier_part)
  expect request.jobs() == NeediestJobs { cores: "1", memory_per_node: "1", time: "1" }

  // The workload's own reasons come first.
  few = suggest(workload, Policy { headroom: 20, min_runs: 3 })
  expect few.cores.advice == :keep(:too_few_runs) and few.cores.peak == 2
}

test "kills before a resize tie if neither limit is known, for whatever reason" {
  head = Line { ..two_nodes, state: "RESIZING" }
  workload = workloads.group(runs_from([
    Line { ..head, tres: "cpu=32,node=2" },
    Line { id: "1.0", state: "OUT_OF_MEMORY" },
    Line { start: hour, rss: "1G" },
    Line { ..head, id: "2" },
    Line { id: "2.0", state: "OUT_OF_MEMORY", tres: "mem=lots" },
    Line { id: "2", start: hour, seconds: 2 * hour, rss: "1G" },
  ]))[1]
  request = suggest(workload, Policy { headroom: 20, min_runs: 1 })
  expect request.jobs().memory_per_node == "2"
}
