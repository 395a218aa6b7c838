// The terms that the claims on runs use. They go by the steps as they were read, and not by the
// lists that the code makes of them.
part of runs

// It's the most memory per node that the attempt's own record, or one of the steps', was allocated.
// It's unknown only if the attempt lists no memory, or a step's couldn't be read.
spec fn is_highest_limit(found: MemoryLimit, attempt: Attempt, steps: [Step]) -> Bool {
  whole = attempt.allocation.reserved.memory
  match found {
    :unlisted => whole == 0
    :unreadable => steps.any(step => step.memory_limit is :unreadable)
    :per_node(limit) => limit * attempt.nodes >= whole > 0
      and (every step in steps { had_at_most(step, limit) })
      and ((limit - 1) * attempt.nodes < whole
        or any step in steps { step.memory_limit is :per_node(own) and limit == own })
  }
}

// With this, a need that's above the limit is also above what the attempt asked for.
pub spec fn is_at_least_average(found: MemoryLimit, attempt: Attempt) -> Bool {
  opaque

  :per_node(limit) = found else return true
  limit >= attempt.allocation.reserved.memory.ceil_div(attempt.nodes) > 0
}

spec fn had_at_most(step: Step, limit: Int) -> Bool {
  step.memory_limit is :unlisted or (step.memory_limit is :per_node(own) and own <= limit)
}

// The run's figures cover these steps in every second, and it's known to be killed if one of them
// was.
spec fn Run.covers(self, steps: [Step]) -> Bool {
  opaque

  cores = @attempt.cores()
  @memory.is_exceeded
      == (@attempt.ending is :out_of_memory or steps.any(step => step.is_out_of_memory))
    and @memory.peak_per_node >= (@attempt.max_rss else 0)
    and is_highest_limit(@memory.limit, @attempt, steps)
    and (every second: Int { @memory.peak_per_node >= peaks.memory_at(second, steps) })
    and (@peak_cores >= cores
      or every second: Int { @peak_cores * 1000 >= peaks.millicores_at(second, steps) })
    and (@attempt.nodes == 1 or @needed_cores >= cores or every node: NodeId, second: Int {
      @needed_cores * 1000 >= peaks.share_at(node, second, steps) * @attempt.nodes
    })
    and (@attempt.nodes == 1
      or @needed_cores >= cores
      or every step in steps { step.name == "extern" or not step.lacks_cpu_time })
}

// Its figures are no lower than this one step's.
pub spec fn Run.shows(self, step: Step) -> Bool {
  @memory.peak_per_node >= (step.memory_per_node else 0)
    and @peak_cores * 1000 >= min(step.busy?.millicores else 0, @attempt.cores() * 1000)
    and (@memory.is_exceeded or not step.is_out_of_memory)
    and if @memory.limit is :per_node(limit) { had_at_most(step, limit) }
}

// Whether the step falls to the attempt at this position, among attempts that are in order.
spec fn belongs_to(at: Int, attempts: [Attempt], step: Step) -> Bool {
  0 <= at < attempts.size
    and (at == 0 or attempts[at].span.start <= step.span.start)
    and (at == attempts.size - 1 or step.span.start < attempts[at + 1].span.start)
}

spec fn carries_into(at: Int, attempts: [Attempt], step: Step) -> Bool {
  0 < at < attempts.size
    and attempts[at - 1].ending is :resized
    and step.span.start < attempts[at].span.start < step.span.end
}

// Two attempts start in the same second only if the first was stopped in it, and the other wasn't.
spec fn can_follow(earlier: Attempt, later: Attempt) -> Bool {
  second = earlier.span.start
  later.span.start > second
    or (later.span.start == second
      and earlier.ending is :stopped | :resized
      and earlier.span.end == second
      and (later.ending is not (:stopped | :resized) or later.span.end > second))
}

spec fn are_in_order(attempts: [Attempt]) -> Bool {
  every j in 0..attempts.size {
    every i in 0..j { attempts[i].span.start <= attempts[j].span.start }
  }
}

// All but those of an unfinished attempt that began after every finished one.
spec fn counted_steps(history: History) -> [Step] {
  if history.unfinished_start is some(start)
      and history.attempts.all(each => each.span.start < start and each.span.end <= start) {
    history.steps.filter(step => step.span.start < start)
  } else {
    history.steps
  }
}

pub spec fn shows_every_step(runs: [Run], history: History) -> Bool {
  history.attempts.is_empty() or every step in counted_steps(history) {
    any run in runs { history.attempts.has(run.attempt) and run.shows(step) }
  }
}
