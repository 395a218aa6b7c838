// The workloads that a resized job began and ended in.
import ../advice { Policy }
import ../samples { Line, hour, runs_from }
import ../suggestions {
  BusyCores, Gigabytes, NeediestJobs, NodeCount, Suggestion, busy, capped_at, jobs_named, lowered,
  neediest_of, suggest, two_nodes,
}
import ../workloads

test "a resize leaves no capped time either" {
  expect capped_at(each(59, 70), [busy, Line { ..busy, id: "2", state: "RESIZING" }]).time.advice
    == :keep(:resized)
}

test "the job whose resized run ended last is named, with the usual ties" {
  resized = Line { state: "RESIZING", start: hour }
  lines = [
    Line { ..busy, start: 9 * hour, seconds: 9 * hour },
    Line { ..resized, id: "0", start: 0, rss: "9G" },
    Line { ..resized, id: "9" },
    Line { ..resized, id: "10" },
  ]
  expect neediest_of(lines) == NeediestJobs { cores: "10", memory_per_node: "10", time: "10" }
  expect neediest_of(lines + [Line { id: "9.0", start: hour, state: "OUT_OF_MEMORY" }])
    == NeediestJobs { cores: "10", memory_per_node: "9", time: "10" }
}

test "the job that's named for a resize is the one that needed most before it" {
  head = Line { ..two_nodes, state: "RESIZING", cpu: "20:00:00", rss: "15G" }
  lines = [
    head,
    Line { start: hour, rss: "1G" },
    Line { id: "2", start: hour, cpu: "02:00:00", rss: "2G" },
  ]
  workload = workloads.group(runs_from(lines))[1]
  request = suggest(workload, Policy { headroom: 20, min_runs: 1 })
  expect request.cores.advice == :keep(:earlier_part)
    and request.memory_per_node.advice == :keep(:earlier_part)
  expect jobs_named(request) == NeediestJobs { cores: "1", memory_per_node: "1", time: "1" }

  // The workload's own reasons come first.
  few = suggest(workload, Policy { headroom: 20, min_runs: 3 })
  expect few.cores.advice == :keep(:too_few_runs) and few.cores.peak == 2
}

test "kills before a resize tie if neither limit is known, for whatever reason" {
  head = Line { ..two_nodes, state: "RESIZING" }
  workload = workloads.group(runs_from([
    Line { ..head, tres: "cpu=32,node=2" },
    Line { id: "1.0", state: "OUT_OF_MEMORY" },
    Line { start: hour, rss: "1G" },
    Line { ..head, id: "2" },
    Line { id: "2.0", state: "OUT_OF_MEMORY", tres: "mem=lots" },
    Line { id: "2", start: hour, seconds: 2 * hour, rss: "1G" },
  ]))[1]
  request = suggest(workload, Policy { headroom: 20, min_runs: 1 })
  expect jobs_named(request).memory_per_node == "2"
}

// Its one step works on just the first node, or else on all of them.
data Part { nodes: NodeCount, is_even: Bool, busy: BusyCores, peak: Gigabytes, is_killed: Bool }
type Parts = List<Part> where 2 <= it.size <= 4

fn Part.busy_nodes(self) -> Int {
  if @is_even { @nodes } else { 1 }
}

fn Part.lines(self, number: Int, is_last: Bool) -> List<Line> {
  job = Line {
    state: if is_last { "COMPLETED" } else { "RESIZING" },
    start: number * hour,
    limit: "UNLIMITED",
    tres: "cpu={32 * @nodes},mem={(40 + 20 * number) * @nodes}G,node={@nodes}",
    nodes: "n[1-{@nodes}]",
    cpu: "{@busy * @busy_nodes()}:00:00",
  }

  state = if @is_killed { "OUT_OF_MEMORY" } else { "COMPLETED" }
  [job, Line { ..job, id: "1.{number}", state, nodes: "n[1-{@busy_nodes()}]", rss: "{@peak}G" }]
}

test "no workload of a resized job gets less than any of its parts needed" (parts: Parts) {
  var lines = List<Line>()
  for number, each in parts {
    lines.append(each.lines(number, is_last: number == parts.size - 1))
  }

  for workload in workloads.group(runs_from(lines)) {
    Suggestion { cores, memory_per_node, time } =
      suggest(workload, Policy { headroom: 0, min_runs: 1 })
    if lowered(time) is some(seconds) { expect seconds >= parts.size * hour }
    for number, each in parts {
      if lowered(cores) is some(count) {
        expect count >= each.busy * each.busy_nodes()
          and count >= each.busy * workload.identity.shape.nodes
      }

      if lowered(memory_per_node) is some(memory) {
        expect memory >= each.peak * 1024
        expect not each.is_killed or memory > (40 + 20 * number) * 1024
      }
    }
  }
}
