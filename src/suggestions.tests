import ./samples { Line, hour, records_of }

fn suggest_for(lines: [Line]) -> Suggestion {
  [workload] = workloads.group(runs.assemble(records_of(lines))) else panic("expected one")
  suggest(workload, Policy { headroom: 20, min_runs: 1 })
}

// It keeps all of its 8 cores busy, and uses 1G of 16G and 1 hour of 10.
const busy = Line { cpu: "08:00:00", rss: "1G" }

test "memory and time come down to the peak plus headroom" {
  suggestion = suggest_for([busy, Line { ..busy, id: "2", rss: "5G", tres: "cpu=8,mem=8G,node=1" }])
  expect suggestion.memory_per_node
    == Limit { least_request: 8192, largest_request: 16_384, peak: 5120, advice: :lower(6144) }
  expect suggestion.time.advice == :lower(75 * 60)
  expect suggestion.cores.advice == :keep(:needed)
}

test "the time allows for fewer cores" {
  // An hour of work takes 7.5 minutes on 8 cores and 30 on 2, so a run could take 82.5.
  suggestion = suggest_for([Line {}])
  expect suggestion.cores.advice == :lower(2)
  expect suggestion.time.advice == :lower(100 * 60) and suggestion.time.peak == hour
}

test "cores are kept if the time limit has no room for a slower run" {
  suggestion = suggest_for([Line { limit: "01:30:00" }])
  expect suggestion.cores.advice == :keep(:too_slow)
  expect suggestion.time.advice == :lower(75 * 60)
}

test "a kill holds the limit that was exceeded, and not the other" {
  late = suggest_for([busy, Line { ..busy, id: "2", state: each("TIMEOUT", "DEADLINE") }])
  expect late.time.advice == :keep(:killed) and late.memory_per_node.advice == :lower(1280)

  large = suggest_for([busy, Line { ..busy, id: "2", state: "OUT_OF_MEMORY" }])
  expect large.memory_per_node.advice == :keep(:killed) and large.time.advice == :lower(75 * 60)
}

test "a job with no limit of its own is given one, unless it has run out of time" {
  open = Line { ..busy, limit: each("UNLIMITED", "Partition_Limit") }
  expect suggest_for([open]).time.advice == :lower(75 * 60)
  expect suggest_for([open, Line { ..open, id: "2", state: "TIMEOUT" }]).time.advice
    == :keep(:killed)
}

test "a job that resumed from a checkpoint gets time for all of its attempts" {
  suggestion = suggest_for([Line { ..busy, state: "PREEMPTED" }, Line { ..busy, start: hour }])
  expect suggestion.time.advice == :lower(145 * 60)
}

test "memory that was never measured isn't lowered" {
  expect suggest_for([Line {}]).memory_per_node.advice == :keep(:too_few_runs)
}
