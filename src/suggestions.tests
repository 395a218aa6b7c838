// The plain cases, and the helpers that the tests in suggesting/ share.
import ./samples { Line, hour, workload_of }

pub fn suggest_for(lines: [Line], headroom: advice.Percent = 20) -> Suggestion {
  suggest(workload_of(lines), Policy { headroom, min_runs: 1 })
}

// It keeps all of its 8 cores busy, and uses 1G of 16G and 1 hour of 10.
pub const busy = Line { cpu: "08:00:00", rss: "1G" }

pub const two_nodes = Line { tres: "cpu=32,mem=16G,node=2", nodes: "n[1-2]", cpu: "02:00:00" }

pub fn capped_at(minutes: Int, lines: [Line]) -> Suggestion {
  suggest(workload_of(lines), Policy { headroom: 20, min_runs: 1, max_time: minutes * 60 })
}

pub fn lowered(limit: Limit) -> Int? {
  if limit.advice is :lower(amount) { amount } else { none }
}

pub data NeediestJobs { cores: Text, memory_per_node: Text, time: Text }

pub fn jobs_named(request: Suggestion) -> NeediestJobs {
  NeediestJobs {
    cores: request.cores.held_by,
    memory_per_node: request.memory_per_node.held_by,
    time: request.time.held_by,
  }
}

// The order of the records mustn't matter.
pub fn neediest_of(lines: [Line]) -> NeediestJobs {
  jobs = jobs_named(suggest_for(lines))
  expect jobs_named(suggest_for(lines.reversed())) == jobs
  jobs
}

// For the tests that draw their jobs.
pub type BusyCores = Int where 1 <= it <= 16
pub type Gigabytes = Int where 1 <= it <= 32
pub type NodeCount = Int where 1 <= it <= 4
pub type State = completed | failed | timeout | out_of_memory | requeued

test "memory and time come down to the peak plus headroom" {
  suggestion = suggest_for([busy, Line { ..busy, id: "2", rss: "5G", tres: "cpu=8,mem=8G,node=1" }])
  expect suggestion.memory_per_node == Limit {
    least_request: 8192,
    largest_request: 16_384,
    peak: 5120,
    advice: :lower(6144),
    held_by: "2",
  }

  expect suggestion.time.advice == :lower(75 * 60)
  expect suggestion.cores.advice == :keep(:needed)
}

test "the time allows for fewer cores" {
  // An hour of work takes 7.5 minutes on 8 cores and 30 on 2, so a run could take 82.5.
  suggestion = suggest_for([Line {}])
  expect suggestion.cores.advice == :lower(2)
  expect suggestion.time.advice == :lower(100 * 60) and suggestion.time.peak == hour
}

test "cores are kept if the time limit has no room for a slower run" {
  suggestion = suggest_for([Line { limit: "01:30:00" }])
  expect suggestion.cores.advice == :keep(:too_slow)
  expect suggestion.time.advice == :lower(75 * 60)
}

test "only an uneven run's need stands in for its average in the extra time" {
  // Both average 2 cores. The even run needs 10, and the uneven one 4.
  suggestion = suggest_for([
    two_nodes,
    Line { ..two_nodes, id: "1.0", seconds: 12 * 60 },
    Line { ..two_nodes, id: "2" },
    Line { id: "2.0", cpu: "02:00:00" },
  ])
  expect suggestion.cores.advice == :lower(12) and suggestion.time.advice == :lower(90 * 60)
}

test "cores are kept if the time limit has no room for a slower busiest node" {
  job = Line { ..two_nodes, limit: "01:50:00" }
  expect suggest_for([job, Line { ..job, id: "1.0" }]).cores.advice == :lower(4)
  expect suggest_for([job, Line { id: "1.0", seconds: 30 * 60, cpu: "02:00:00" }]).cores.advice
    == :keep(:too_slow)
}

test "a job that resumed from a checkpoint gets time for all of its attempts" {
  suggestion = suggest_for([Line { ..busy, state: "PREEMPTED" }, Line { ..busy, start: hour }])
  expect suggestion.time.advice == :lower(145 * 60)
}

test "memory that was never measured isn't lowered" {
  expect suggest_for([Line {}]).memory_per_node.advice == :keep(:too_few_runs)
}
