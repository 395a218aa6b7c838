// Compares a workload's cores with a plain model. Its jobs have 16 cores on each node and last for
// seconds, so that the model can count second by second.
import ../samples { Line }
import ../suggestions { NodeCount, State, suggest_for }

type Second = Int where 0 <= it <= 5
type CpuSeconds = Int where 0 <= it <= 40
type Thousandths = Int where 0 <= it <= 999
type Tasks = Int where 1 <= it <= 16

data DrawnStep {
  start: Second,
  elapsed: Second,
  suspended: Second,
  tasks: Tasks,
  cpu: (CpuSeconds, Thousandths)?,
  first_node: NodeCount,
  width: NodeCount,
}

// The numbers of its nodes, which wrap around within the job's.
fn DrawnStep.nodes(self, job_nodes: NodeCount) -> List<Int> {
  List.filled_by(min(@width, job_nodes), offset => (@first_node - 1 + offset) % job_nodes + 1)
}

data DrawnRun { is_same_id: Bool, state: State, cpu: CpuSeconds, steps: List<DrawnStep> }
type DrawnRuns = List<DrawnRun> where 1 <= it.size <= 3

const run_seconds = 15

fn DrawnRun.lines(self, number: Int, nodes: NodeCount = 1) -> List<Line> {
  job = Line {
    id: if @is_same_id { "0" } else { "{number}" },
    state: @state.name.upper_ascii(),
    start: number * run_seconds,
    seconds: run_seconds,
    tres: "cpu={16 * nodes},mem=16G,node={nodes}",
    nodes: "n[1-{nodes}]",
    cpu: samples.clock(@cpu),
  }

  var lines: List<Line> = [job]
  for name, step in @steps {
    lines.push(Line {
      id: "{job.id}.{name}",
      start: job.start + step.start,
      seconds: step.elapsed,
      suspended: step.suspended,
      nodes: step.nodes(nodes).map(node => "n{node}").join(","),
      tasks: "{step.tasks}",
      cpu: step.cpu.map(((whole, part)) => "00:{whole}.{part.zero_pad(3)}") else "",
    })
  }

  lines
}

fn DrawnRun.modeled_peak(self, nodes: NodeCount = 1) -> Int {
  var millicores = List.filled(run_seconds, 0)
  for step in @steps {
    (whole, part) = step.cpu else continue
    if step.elapsed == 0 { continue }
    for second in step.start..step.start + step.elapsed + step.suspended {
      millicores[second] += (whole * 1000 + part).ceil_div(step.elapsed)
    }
  }

  var cores = 0
  while cores < 16 * nodes and millicores.any(sum => sum > cores * 1000) { cores += 1 }
  while cores * run_seconds < @cpu { cores += 1 }
  cores
}

test "cores cover what each run, or its steps at one time, kept busy" (drawn: DrawnRuns) {
  var lines = List<Line>()
  for number, run in drawn { lines.append(run.lines(number)) }

  suggestion = suggest_for(lines)
  if suggestion.cores.advice is :lower(cores) {
    expect drawn.all(run => cores >= run.modeled_peak())
    expect drawn.any(run => run.state is :completed and run.cpu > 0)
  }

  expect drawn.map(run => run.modeled_peak()).max() == suggestion.cores.peak
  expect suggest_for(lines.reversed() + lines) == suggestion
}

// The most millicores that its steps kept busy on one node in one second.
fn DrawnRun.modeled_busiest_node(self, nodes: NodeCount) -> Int {
  var millicores = Map<(Int, Int), Int>()
  for step in @steps {
    (whole, part) = step.cpu else continue
    if step.elapsed == 0 { continue }
    share = (whole * 1000 + part).ceil_div(step.elapsed) / step.nodes(nodes).size
    for node in step.nodes(nodes) {
      for second in step.start..step.start + step.elapsed + step.suspended {
        millicores.get_or_insert((node, second), 0) += share
      }
    }
  }

  millicores.values().max() else 0
}

fn DrawnRun.modeled_need(self, nodes: NodeCount) -> Int {
  if nodes > 1 and @steps.any(step => step.cpu is none and step.elapsed > 0) { return 16 * nodes }
  busiest = @modeled_busiest_node(nodes)
  var cores = @modeled_peak(nodes)
  while cores < 16 * nodes and cores * 1000 / nodes < busiest { cores += 1 }
  cores
}

fn modeled_request(needs: [Int], nodes: NodeCount, headroom: Int) -> Int {
  var cores: Int = nodes
  while needs.any(need => cores * 100 < max(need, 1) * (100 + headroom)) { cores += nodes }
  cores
}

test "no node is left with fewer cores than it kept busy" (all: DrawnRuns, nodes: NodeCount) {
  // One step with no TotalCPU decides the need, so the runs are tried without those too.
  drawn = each(all, all.map(run => DrawnRun {
    ..run,
    steps: run.steps.filter(step => step.cpu is not none),
  }))

  var lines = List<Line>()
  for number, run in drawn { lines.append(run.lines(number, nodes)) }

  peaks = drawn.map(run => run.modeled_peak(nodes))
  needs = drawn.map(run => run.modeled_need(nodes))
  for headroom in [0, 20] {
    suggestion = suggest_for(lines, headroom)
    by_need = modeled_request(needs, nodes, headroom)
    if suggestion.cores.advice is :lower(cores) {
      expect drawn.all(run => cores / nodes * 1000 >= run.modeled_busiest_node(nodes))
    }

    expected: Text = if modeled_request(peaks, nodes, headroom) >= 16 * nodes {
      "nothing to spare above the peak"
    } else if by_need >= 16 * nodes {
      "its busiest node has nothing to spare"
    } else if not drawn.any(run => run.state is :completed and run.cpu > 0) {
      "too few successful, measured runs"
    } else if drawn.any(run => run.state is :timeout) {
      "fewer cores could overrun the time limit"
    } else {
      "{by_need}"
    }

    match suggestion.cores.advice {
      :lower(cores) => expect "{cores}" == expected
      :keep(reason) => expect reason.message == expected
    }

    expect peaks.max() == suggestion.cores.peak
    expect suggest_for(lines.reversed() + lines, headroom) == suggestion
  }
}
