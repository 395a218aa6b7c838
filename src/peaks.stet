// Finds a run's peaks, and the cores that its busiest node needs, from the readings of its steps.
import ./calendar { Span }
import ./loads { Load, NodeLoad, busiest_node, concurrent_peak, total_at, total_on }
import ./nodes { NodeId }
import ./records { Attempt, BusyCores, Step }
import ./units { Amount }

part peak_terms, proofs/peaks

// In mebibytes per node.
pub fn peak_memory(attempt: Attempt, steps: [Step]) -> i128 {
  // It covers the job's own figure, and its steps' sum in any second.
  claim result >= (attempt.max_rss else 0)
  claim every second: Int { result >= memory_at(second, steps) }

  // If the job has a figure of its own, that already covers its steps.
  of_steps = concurrent_peak(distinct_loads(steps, step => step.memory_per_node))
  max(of_steps, i128(attempt.max_rss else 0))
}

// The job's CPU time already includes its steps', so its average is never added to theirs.
pub fn peak_cores(attempt: Attempt, steps: [Step]) -> Amount {
  // It covers what the steps kept busy in any second, or else all of the run's cores.
  claim every second: Int {
    result >= attempt.cores() or result * 1000 >= millicores_at(second, steps)
  }

  of_steps = concurrent_peak(distinct_loads(steps, step => step.busy?.millicores))
  max(cores_within_allocation(attempt, of_steps), attempt.average_cores())
}

// A request's cores are shared equally among its nodes, so each needs as many as the busiest.
pub fn needed_cores(attempt: Attempt, steps: [Step], peak: Amount) -> Amount {
  claim attempt.nodes == 1 or result >= attempt.cores() or every node: NodeId, second: Int {
    result * 1000 >= share_at(node, second, steps) * attempt.nodes
  }

  if attempt.nodes == 1 { return peak }

  // There's no telling which node did such a step's work.
  if steps.any(step => step.is_work() and step.lacks_cpu_time) { return max(attempt.cores(), peak) }

  distinct = distinct_busy_readings(steps)
  spec keys = distinct.keys()
  prove every node: NodeId, second: Int {
    share_at(node, second, steps)
      == keys.sum(reading => share_of(node, second, reading.1, reading.2))
  }

  on_every_node = busiest_node(node_loads(distinct)) * attempt.nodes
  max(cores_within_allocation(attempt, on_every_node), peak)
}

fn cores_within_allocation(attempt: Attempt, millicores: i128) -> Int {
  Int(min(millicores, i128(attempt.cores()) * 1000)).ceil_div(1000)
}

// A repeated reading counts once, even if the step's records differ in something else.
fn distinct_loads(steps: [Step], used: fn(Step) -> Size?) -> List<Load> {
  claim is_permutation(result, without_repeats(readings(steps, used)))

  var loads = List<Load>()
  for at, step in steps {
    invariant identical(loads, readings(steps[..at], used))

    if used(step) is some(amount) {
      loads.push(Load { step: step.name, span: step.span, amount })
    }
  }

  loads.sort_by(load => (load.span.start, load.span.end, load.amount, load.step))
  spec sorted = loads
  prove is_permutation(sorted, readings(steps, used))
  loads.dedup()
  prove loads.all_distinct(load => load)
  proof distinct_items(loads, readings(steps, used))
  loads
}

// Repeats are dropped before dividing, since different readings can round down to the same share.
fn distinct_busy_readings(steps: [Step]) -> Set<(Str, Span, BusyCores)> {
  claim is_permutation(result.keys(), without_repeats(busy_readings(steps)))

  all = steps.filter_map(step => (step.name[..], step.span, try step.busy))
  distinct = Set.of(all)
  proof distinct_items(distinct.keys(), busy_readings(steps))
  distinct
}

fn node_loads(distinct: Set<(Str, Span, BusyCores)>) -> List<NodeLoad> {
  spec keys = distinct.keys()
  claim every node: NodeId, second: Int {
    total_on(node, second, result)
      == keys.sum(reading => share_of(node, second, reading.1, reading.2))
  }

  distinct.map(((step, span, busy)) => NodeLoad {
    per_node: Load { step, span, amount: busy.millicores / busy.nodes.ids.size },
    nodes: busy.nodes,
  })
}
