// The terms that the claims on runs use. They go by the steps as they were read, and not by the
// lists that the code makes of them.
part of runs

// Each item once.
spec fn without_repeats<T: Exact>(items: [T]) -> [T] {
  claim every item in items { result.count_of(item) == 1 }
  claim every item in result { items.count_of(item) > 0 }

  last = items.last() else return []
  earlier = items[..items.size - 1]
  without_repeats(earlier) + if earlier.count_of(last) > 0 { [] } else { [last] }
}

spec fn readings(steps: [Step], used: fn(Step) -> Size?) -> [Load] {
  steps.filter_map(step => Load { step: step.name, span: step.span, amount: try used(step) })
}

// The memory per node of the steps that were running in this second.
spec fn memory_at(second: Int, steps: [Step]) -> Int {
  total_at(second, without_repeats(readings(steps, step => step.memory_per_node)))
}

spec fn millicores_at(second: Int, steps: [Step]) -> Int {
  total_at(second, without_repeats(readings(steps, step => step.busy?.millicores)))
}

// The millicores that they kept busy on one node, if each was spread evenly over its own.
spec fn share_at(node: NodeId, second: Int, steps: [Step]) -> Int {
  without_repeats(busy_readings(steps)).sum(reading => share_of(node, second, reading.1, reading.2))
}

spec fn busy_readings(steps: [Step]) -> [(Str, Span, BusyCores)] {
  steps.filter_map(step => (step.name[..], step.span, try step.busy))
}

spec fn share_of(node: NodeId, second: Int, span: Span, busy: BusyCores) -> Int {
  is_running = span.start <= second < max(span.end, span.start + 1)
  if is_running and busy.nodes.ids.has(node) { busy.millicores / busy.nodes.ids.size } else { 0 }
}

// It's the most memory per node that the attempt's own record, or one of the steps', was allocated.
// It's unknown only if the attempt lists no memory, or a step's couldn't be read.
spec fn is_highest_limit(found: MemoryLimit, attempt: Attempt, steps: [Step]) -> Bool {
  whole = attempt.allocation.reserved.memory
  match found {
    :unlisted => whole == 0
    :unreadable => steps.any(step => step.memory_limit is :unreadable)
    :per_node(limit) => limit * attempt.nodes >= whole > 0
      and (every step in steps { had_at_most(step, limit) })
      and ((limit - 1) * attempt.nodes < whole
        or any step in steps { step.memory_limit is :per_node(own) and limit == own })
  }
}

// With this, a need that's above the limit is also above what the attempt asked for.
pub spec fn is_at_least_average(found: MemoryLimit, attempt: Attempt) -> Bool {
  opaque

  :per_node(limit) = found else return true
  limit >= attempt.allocation.reserved.memory.ceil_div(attempt.nodes) > 0
}

spec fn had_at_most(step: Step, limit: Int) -> Bool {
  step.memory_limit is :unlisted or (step.memory_limit is :per_node(own) and own <= limit)
}

// The run's figures cover these steps in every second, and it's known to be killed if one of them
// was.
spec fn Run.covers(self, steps: [Step]) -> Bool {
  opaque

  cores = @attempt.cores()
  @memory.is_exceeded
      == (@attempt.ending is :out_of_memory or steps.any(step => step.is_out_of_memory))
    and @memory.peak_per_node >= (@attempt.max_rss else 0)
    and is_highest_limit(@memory.limit, @attempt, steps)
    and (every second: Int { @memory.peak_per_node >= memory_at(second, steps) })
    and (@peak_cores >= cores
      or every second: Int { @peak_cores * 1000 >= millicores_at(second, steps) })
    and (@attempt.nodes == 1 or @needed_cores >= cores or every node: NodeId, second: Int {
      @needed_cores * 1000 >= share_at(node, second, steps) * @attempt.nodes
    })
    and (@attempt.nodes == 1
      or @needed_cores >= cores
      or every step in steps { step.name == "extern" or not step.lacks_cpu_time })
}

// Its figures are no lower than this one step's.
pub spec fn Run.shows(self, step: Step) -> Bool {
  @memory.peak_per_node >= (step.memory_per_node else 0)
    and @peak_cores * 1000 >= min(step.busy?.millicores else 0, @attempt.cores() * 1000)
    and (@memory.is_exceeded or not step.is_out_of_memory)
    and if @memory.limit is :per_node(limit) { had_at_most(step, limit) }
}

// Whether the step falls to the attempt at this position, among attempts that are in order.
spec fn belongs_to(at: Int, attempts: [Attempt], step: Step) -> Bool {
  0 <= at < attempts.size
    and (at == 0 or attempts[at].span.start <= step.span.start)
    and (at == attempts.size - 1 or step.span.start < attempts[at + 1].span.start)
}

spec fn carries_into(at: Int, attempts: [Attempt], step: Step) -> Bool {
  0 < at < attempts.size
    and attempts[at - 1].ending is :resized
    and step.span.start < attempts[at].span.start < step.span.end
}

// Two attempts start in the same second only if the first was stopped in it, and the other wasn't.
spec fn can_follow(earlier: Attempt, later: Attempt) -> Bool {
  second = earlier.span.start
  later.span.start > second
    or (later.span.start == second
      and earlier.ending is :stopped | :resized
      and earlier.span.end == second
      and (later.ending is not (:stopped | :resized) or later.span.end > second))
}

spec fn are_in_order(attempts: [Attempt]) -> Bool {
  every j in 0..attempts.size {
    every i in 0..j { attempts[i].span.start <= attempts[j].span.start }
  }
}

// All but those of an unfinished attempt that began after every finished one.
spec fn counted_steps(history: History) -> [Step] {
  if history.unfinished_start is some(start)
      and history.attempts.all(each => each.span.start < start and each.span.end <= start) {
    history.steps.filter(step => step.span.start < start)
  } else {
    history.steps
  }
}

pub spec fn shows_every_step(runs: [Run], history: History) -> Bool {
  history.attempts.is_empty() or every step in counted_steps(history) {
    any run in runs { history.attempts.has(run.attempt) and run.shows(step) }
  }
}
