// A killed run never supports lowering the limit that it broke.
import ../samples { Line, hour }
import ../suggestions {
  BusyCores, Gigabytes, Limit, NodeCount, State, busy, lowered, suggest_for, two_nodes,
}

test "a kill holds the limit that was exceeded, and not the other" {
  late = suggest_for([busy, Line { ..busy, id: "2", state: each("TIMEOUT", "DEADLINE") }])
  expect late.time.advice == :keep(:killed) and late.memory_per_node.advice == :lower(1280)

  large = suggest_for([busy, Line { ..busy, id: "2", state: "OUT_OF_MEMORY" }])
  expect large.memory_per_node.advice == :keep(:killed) and large.time.advice == :lower(75 * 60)
}

test "a kill that holds the cores takes away only the extra time for fewer" {
  job = Line { limit: "1-00:00:00", tres: "cpu=16,mem=16G,node=1", cpu: "02:00:00" }
  successes = ["1", "2", "3"].map(id => Line { ..job, id })
  killed = Line {
    ..job,
    id: "4",
    state: "TIMEOUT",
    seconds: 1800,
    limit: "00:30:00",
    cpu: "08:00:00",
  }

  without = suggest_for(successes)
  expect without.cores.advice == :lower(3) and without.time.advice == :lower(115 * 60)

  // The successes alone get the same time if they keep all 16 cores.
  including = suggest_for(successes + [killed])
  expect including.cores.advice == :keep(:needed) and including.time.advice == :lower(75 * 60)
  expect suggest_for(successes.map(line => Line { ..line, cpu: "16:00:00" })).time.advice
    == :lower(75 * 60)
}

test "a kill that only raises the highest pace doesn't shorten the time" {
  job = Line { ..two_nodes, tres: "cpu=64,mem=16G,node=2" }
  lines: List<Line> = [
    Line { ..job, seconds: 1479, cpu: samples.clock(27 * 1479) },
    Line { ..job, id: "1.0", seconds: 60, cpu: samples.clock(51 * 60) },
  ]
  killed = Line {
    ..job,
    id: "2",
    state: "TIMEOUT",
    seconds: 600,
    limit: "00:10:00",
    cpu: samples.clock(28 * 600),
  }

  without = suggest_for(lines)
  including = suggest_for(lines + [killed])
  expect without.cores.advice == :lower(62) and including.cores.advice == :lower(62)
  expect including.time.advice == without.time.advice
  expect including.time.advice == :lower(30 * 60)
}

test "a job with no limit of its own is given one, unless it has run out of time" {
  open = Line { ..busy, limit: each("UNLIMITED", "Partition_Limit") }
  expect suggest_for([open]).time.advice == :lower(75 * 60)
  expect suggest_for([open, Line { ..open, id: "2", state: "TIMEOUT" }]).time.advice
    == :keep(:killed)
}

test "memory is kept if a job ran out of it with no limit on record" {
  tres = each("cpu=8,node=1", "cpu=8,mem=0,node=1")
  killed = Line { ..busy, id: "2", state: "OUT_OF_MEMORY", tres }
  expect suggest_for([busy, killed]).memory_per_node.advice == :keep(:killed)

  // A step's own limit says nothing of what the rest of the job had.
  step = Line { id: "2.0", tres: "cpu=8,mem=2G,node=1" }
  expect suggest_for([busy, killed, step]).memory_per_node.advice == :keep(:killed)
}

test "a step's AllocTRES that can't be read holds the memory only if its run was killed" {
  step = Line { id: "2.0", tres: each("cpu=8,mem=lots,node=1", "mem=1G") }
  roomy = Line { ..busy, tres: "cpu=8,mem=64G,node=1" }
  expect suggest_for([roomy, Line { ..busy, id: "2" }, step]).memory_per_node.advice == :lower(1280)

  killed = Line { ..busy, id: "2", state: "OUT_OF_MEMORY" }
  expect suggest_for([roomy, killed, step]).memory_per_node.advice == :keep(:killed)
  expect suggest_for([
    roomy,
    killed,
    Line { ..step, tres: each("", "cpu=8,node=1") },
  ]).memory_per_node.advice == :lower(19_712)
}

type Minutes = Int where 1 <= it <= 240

// It has 32 cores on two nodes, and a step that runs for a minute on the first.
data Trial {
  is_same_id: Bool,
  minutes: Minutes,
  spare: Minutes,
  average: BusyCores,
  burst: BusyCores,
  memory: Gigabytes,
  peak: Gigabytes,
}

type Trials = List<(Trial, State)> where it.size <= 3

fn Trial.lines(self, number: Int, state: State) -> List<Line> {
  job = Line {
    id: if @is_same_id { "0" } else { "{number}" },
    state: state.name.upper_ascii(),
    start: number * 4 * hour,
    seconds: @minutes * 60,
    limit: samples.clock(
      if state is :timeout { @minutes * 60 } else { (@minutes + 3 * @spare) * 60 }
    ),
    tres: "cpu=32,mem={2 * @memory}G,node=2",
    nodes: "n[1-2]",
    cpu: samples.clock(@average * @minutes * 60),
  }

  [
    job,
    Line { id: "{job.id}.0", start: job.start, seconds: 60, cpu: "{@burst}:00", rss: "{@peak}G" },
  ]
}

// This starts from the records, where a killed run can also be an attempt that others restart from.
test "a killed run lowers nothing, except the extra time for cores that it holds" (
  success: Trial,
  others: Trials,
  killed: Trial,
) {
  var lines = success.lines(8, :completed)
  for number, (trial, state) in others { lines.append(trial.lines(2 * number + 2, state)) }

  before = suggest_for(lines)
  for (number, state) in [
    (1, State.timeout),
    (7, :timeout),
    (1, :out_of_memory),
    (7, :out_of_memory),
  ] {
    after = suggest_for(lines + killed.lines(number, state))
    if lowered(after.memory_per_node) is some(memory) {
      expect memory >= (lowered(before.memory_per_node) else 0)
      expect state is :timeout
        or (lowered(before.memory_per_node) is not none and memory > killed.memory * 1024)
    }

    if lowered(after.time) is some(time) {
      has_more_cores = (lowered(after.cores) else 32) > (lowered(before.cores) else 32)
      expect has_more_cores or time >= (lowered(before.time) else 0)
      expect state is :out_of_memory
        or (lowered(before.time) is not none and time > killed.minutes * 60)
    }

    if lowered(after.cores) is some(cores) { expect cores >= (lowered(before.cores) else 0) }
  }
}

type Blocks = Int where 1 <= it <= 100  // Of 256M.
type Nudge = Int where -1 <= it <= 1

// One record's AllocTRES. Its memory per node is at or next to one that could be suggested.
data Share { nodes: NodeCount, blocks: Blocks, nudge: Nudge }

fn Share.memory(self) -> Int { @blocks * 256 * @nodes + @nudge }

type StepState = completed | out_of_memory | running

test "memory is just above the most that any of a killed run's records had on a node" (
  own: Share,
  steps: List<(Share, StepState)>,
  is_killed_itself: Bool,
) {
  job = Line { tres: "cpu=16,mem=256G,node=4", nodes: "n[1-4]" }
  state = if is_killed_itself { "OUT_OF_MEMORY" } else { "COMPLETED" }
  own_share = Share { ..own, nodes: 4 }
  var lines: List<Line> = [
    Line { ..job, rss: "1M" },
    Line { ..job, id: "2", state, tres: "cpu=16,mem={own_share.memory()}M,node=4" },
  ]
  for number, (share, ending) in steps {
    lines.push(Line {
      id: if number == 1 { "2.extern" } else { "2.{number}" },
      state: ending.name.upper_ascii(),
      tres: "cpu=4,mem={share.memory()}M,node={share.nodes}",
    })
  }

  var expected = 256
  is_killed = is_killed_itself or steps.any(((_, ending)) => ending is :out_of_memory)
  if is_killed {
    for share in [own_share] + steps.map(((each, _)) => each) {
      while (expected - 1) * share.nodes < share.memory() { expected += 256 }
    }
  }

  expect suggest_for(lines, headroom: 0).memory_per_node == Limit {
    least_request: own_share.memory().ceil_div(4),
    largest_request: 64 * 1024,
    peak: 1,
    advice: :lower(expected),
    held_by: if is_killed { "2" } else { "1" },
  }
}
