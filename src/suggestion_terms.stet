// The terms that the claims on suggestions use. They're written from the rules, and apart from the
// code that they judge.
part of suggestions

// What the workload will ask for if it follows the advice.
pub spec fn Limit.next_request(self) -> Int {
  if @advice is :lower(amount) { amount } else { @largest_request }
}

// What it would ask for if the time weren't capped.
pub spec fn Limit.uncapped(self) -> Int { @capped_from else @next_request() }

// The queues would accept it, and it's marked exactly when the cap made it shorter.
pub spec fn Limit.follows_cap(self, policy: Policy) -> Bool {
  :lower(time) = @advice else return @capped_from is none
  match @capped_from {
    some(longer) => policy.max_time is some(cap) and time == cap and cap < longer
    none => time <= (policy.max_time else unlimited)
  }
}

// A time that's lowered is the least that's enough on these cores, or else a cap that's safe.
pub spec fn Limit.is_right_time_on(self, cores: Int, workload: Workload, policy: Policy) -> Bool {
  @follows_cap(policy)
    and if @advice is :lower(time) {
      is_safe_time(time, workload)
        and is_least_time_on(cores, @uncapped(), workload, policy)
        and is_supported_time(@uncapped(), workload, policy)
    }
}

pub spec fn has_resized_run(workload: Workload) -> Bool {
  any run in workload.runs { run.attempt.ending is :resized }
}

pub spec fn Suggestion.lowers_nothing(self) -> Bool {
  @cores.advice is :keep(_) and @memory_per_node.advice is :keep(_) and @time.advice is :keep(_)
}

// What both the report and the plan promise of a request.
// - Nothing is lowered while some of a job's use may lie outside the workload.
// - Every run would have fit in what's lowered, and none was killed with as much.
// - Before any cap, what's lowered is supported.
// - Fewer cores can be shared equally among the nodes, and no cap takes away their extra time.
pub spec fn Suggestion.is_safe_for(self, workload: Workload, policy: Policy) -> Bool {
  (if has_resized_run(workload) { @lowers_nothing() })
    and (if @memory_per_node.advice is :lower(memory) {
      is_enough_memory(memory, workload, policy) and is_supported_memory(memory, workload, policy)
    })
    and @time.is_right_time_on(@cores.next_request(), workload, policy)
    and if @cores.advice is :lower(cores) {
      cores % workload.identity.shape.nodes == 0
        and is_supported_cores(cores, workload, policy)
        and covers_cpu_time(cores, workload)
        and @time.advice is :lower(time)
        and has_extra_time(cores, time, workload)
        and has_time_for_bursts(cores, time, workload)
    }
}

// The cores could have supplied every run's CPU time in the time that it took.
pub spec fn covers_cpu_time(cores: Int, workload: Workload) -> Bool {
  every run in workload.runs {
    if run.attempt.elapsed > 0 { cores * run.attempt.elapsed >= run.attempt.cpu_time }
  }
}

// A supported amount leaves every run its headroom, is a saving, and rests on enough successes.
pub spec fn is_supported_memory(memory: Int, workload: Workload, policy: Policy) -> Bool {
  runs = workload.runs
  runs.all(run => policy.leaves_headroom(memory, run.memory.peak_per_node))
    and runs.any(run => 0 < memory * run.attempt.nodes < run.attempt.allocation.reserved.memory)
    and runs.count(run => succeeded(run) and run.memory.is_measured) >= policy.min_runs
}

pub spec fn is_supported_time(time: Int, workload: Workload, policy: Policy) -> Bool {
  opaque

  runs = workload.runs
  runs.all(run => policy.leaves_headroom(time, run.total_elapsed))
    and runs.any(run => 0 < time < (run.attempt.time_limit else unlimited))
    and runs.count(run => succeeded(run)) >= policy.min_runs
}

pub spec fn is_supported_cores(cores: Int, workload: Workload, policy: Policy) -> Bool {
  runs = workload.runs
  runs.all(run => policy.leaves_headroom(cores, max(run.needed_cores, run.before_resize.cores)))
    and 0 < cores < workload.identity.shape.cores
    and runs.count(run => succeeded(run) and has_cpu_time(run)) >= policy.min_runs
}

pub spec fn can_lower_memory(workload: Workload, policy: Policy) -> Bool {
  any memory: Amount {
    memory % memory_step == 0
      and is_enough_memory(memory, workload, policy)
      and is_supported_memory(memory, workload, policy)
  }
}

pub spec fn can_lower_time(workload: Workload, policy: Policy) -> Bool {
  any time: Amount {
    time % time_step == 0
      and is_enough_time_on(workload.identity.shape.cores, time, workload, policy)
      and is_supported_time(time, workload, policy)
  }
}

pub spec fn is_least_memory(memory: Int, workload: Workload, policy: Policy) -> Bool {
  memory % memory_step == 0
    and is_enough_memory(memory, workload, policy)
    and not is_enough_memory(memory - memory_step, workload, policy)
}

// Every run would have fit with its headroom, and none ran out with as much. To Slurm, a limit of 0
// is no limit, for memory as for time.
pub spec fn is_enough_memory(memory: Int, workload: Workload, policy: Policy) -> Bool {
  every run in workload.runs {
    asked = run.attempt.allocation.reserved.memory.ceil_div(run.attempt.nodes)
    policy.leaves_headroom(memory, max(run.memory.peak_per_node, run.before_resize.memory_per_node))
      and policy.leaves_headroom(memory, if run.memory.is_exceeded { asked + 1 } else { 1 })
      and if run.memory.is_exceeded {
        asked > 0
          and run.memory.limit is :per_node(limit)
          and policy.leaves_headroom(memory, limit + 1)
      }
  }
}

pub spec fn is_least_cores(cores: Int, workload: Workload, policy: Policy) -> Bool {
  nodes = workload.identity.shape.nodes
  cores % nodes == 0
    and workload.runs.any(
      run => not policy.leaves_headroom(
        cores - nodes,
        max(max(run.needed_cores, run.before_resize.cores), 1),
      )
    )
    and policy.leaves_headroom(cores, 1)
}

pub spec fn is_least_time_on(cores: Int, time: Int, workload: Workload, policy: Policy) -> Bool {
  time % time_step == 0
    and is_enough_time_on(cores, time, workload, policy)
    and not is_enough_time_on(cores, time - time_step, workload, policy)
}

// Any run may turn out to be as busy as any other.
pub spec fn is_enough_time_on(cores: Int, time: Int, workload: Workload, policy: Policy) -> Bool {
  every run in workload.runs {
    policy.leaves_headroom(time, least_time(run)) and every other in workload.runs {
      policy.leaves_headroom(
        time,
        seconds_on(cores, workload.identity.shape.cores, run.total_elapsed, pace(other)),
      )
    }
  }
}

// No run took longer, and none timed out with as much.
pub spec fn is_safe_time(time: Int, workload: Workload) -> Bool {
  every run in workload.runs {
    time >= run.total_elapsed
      and if run.attempt.ending is :out_of_time {
        run.attempt.time_limit is some(limit) and time > limit > 0
      }
  }
}

pub spec fn is_cap_unsafe(workload: Workload, policy: Policy) -> Bool {
  policy.max_time is some(cap) and not is_safe_time(cap, workload)
}

// Every run would fit on these cores at any other's pace, though perhaps with no headroom.
pub spec fn has_extra_time(cores: Int, time: Int, workload: Workload) -> Bool {
  every run in workload.runs {
    every other in workload.runs {
      time >= seconds_on(cores, workload.identity.shape.cores, run.total_elapsed, pace(other))
    }
  }
}

spec fn least_time(run: Run) -> Int {
  if run.attempt.ending is not :out_of_time { return 1 }
  if run.attempt.time_limit is some(limit) and limit > 0 { limit + 1 } else { unlimited + 1 }
}

// How long a run that kept `busy` of its `requested` cores busy could take on fewer.
spec fn seconds_on(cores: Int, requested: Int, seconds: Int, busy: Int) -> Int {
  opaque

  claim if seconds >= 0 and busy >= 0 { result >= seconds }
  claim if cores == requested { result == seconds }

  if not (0 < cores < requested) { return seconds }
  seconds + (seconds * busy * (requested - cores)).ceil_div(cores * requested)
}

spec fn pace(run: Run) -> Int {
  if run.needed_cores > run.peak_cores { return run.needed_cores }
  if run.attempt.elapsed == 0 { 0 } else { run.attempt.cpu_time.ceil_div(run.attempt.elapsed) }
}

// Every run could do its own CPU work, even if it did all of that in bursts on every core it had.
// This is time >= elapsed - cpu_time / requested + cpu_time / cores, without the divisions.
pub spec fn has_time_for_bursts(cores: Int, time: Int, workload: Workload) -> Bool {
  opaque

  requested = workload.identity.shape.cores
  every run in workload.runs {
    if run.attempt.elapsed > 0 {
      (time - run.total_elapsed) * (cores * requested) >= run.attempt.cpu_time * (requested - cores)
    }
  }
}

spec fn succeeded(run: Run) -> Bool {
  run.attempt.ending is :completed and not run.memory.is_exceeded
}

spec fn has_cpu_time(run: Run) -> Bool {
  run.attempt.cpu_time > 0 and run.attempt.elapsed > 0 and not run.has_partial_cpu_time
}

// The two differ only in the run at this position.
pub spec fn has_one_more_run(including: Workload, without: Workload, at: Int) -> Bool {
  including.identity == without.identity
    and 0 <= at < including.runs.size
    and identical(without.runs, including.runs.without(at))
}
