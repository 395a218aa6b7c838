// Joins each attempt at a job with its steps, and with the attempts that it restarted from.
import ./gaps
import ./needs { need_after_kill }
import ./nodes { NodeId }
import ./peaks
import ./records { Attempt, History, MemoryLimit, Records, Step }
import ./units { Amount, Mebibytes, Seconds }

part run_terms, proofs/runs

pub type Run {
  pub readonly attempt: Attempt,
  pub readonly peak_cores: Amount,
  pub readonly needed_cores: Amount,  // Enough for its busiest node, if each node gets as many.
  pub readonly memory: MemoryUse,
  pub readonly has_partial_cpu_time: Bool,
  pub readonly is_restart: Bool,
  // It may have resumed from a checkpoint, so this includes the attempts that it restarted from.
  pub readonly total_elapsed: Seconds,
  pub readonly before_resize: Needs,  // Of the job's earlier parts, if it carried on from a resize.
} where total_elapsed >= attempt.elapsed and needed_cores >= peak_cores >= attempt.average_cores()
  claim is_at_least_average(@memory.limit, @attempt)

pub data Needs { cores: Amount = 0, memory_per_node: Amount = 0 }

pub data MemoryUse {
  peak_per_node: Mebibytes,
  limit: MemoryLimit,  // The most that any node is shown to have had.
  is_measured: Bool,   // If not, the peak is only a lower bound.
  is_exceeded: Bool,
}

// A script often carries on, and exits with 0, after one of its steps is killed.
pub fn Run.is_success(self) -> Bool { @attempt.ending is :completed and not @memory.is_exceeded }

pub fn Run.is_resized(self) -> Bool { @attempt.ending is :resized }

pub fn Run.needed_memory(self) -> Amount {
  if not @memory.is_exceeded { return @memory.peak_per_node }
  need_after_kill(@memory.peak_per_node, @memory.limit.known())
}

pub fn Run.needed_time(self) -> Amount {
  if @attempt.ending is not :out_of_time { return @total_elapsed }
  need_after_kill(@total_elapsed, @attempt.time_limit)
}

// Even a job that only sleeps uses a few milliseconds.
pub fn Run.is_cpu_measured(self) -> Bool {
  @attempt.cpu_time > 0 and @attempt.elapsed > 0 and not @has_partial_cpu_time
}

pub data BadJob { id: Text, problem: Problem }

pub table Problem | message: Str {
  conflicting     | "two records of the same run disagree"
  too_large       | "its memory or time is impossibly large"
}

pub fn assemble(take records: Records) -> List<Run> {
  // An attempt becomes one run for each job that lists it, and nothing else becomes a run.
  claim if succeeds {
    every attempt: Attempt {
      result.count(run => run.attempt == attempt)
        == (old records).by_job.values().count(history => history.attempts.has(attempt))
    }
  }

  // Unless its attempt is unfinished, every step shows in one of its job's runs.
  claim if succeeds {
    every _, history in (old records).by_job { shows_every_step(result, history) }
  }

  var runs = List<Run>()
  spec histories = records.by_job.values()
  spec var done = 0
  for _, history in take records.by_job {
    invariant every attempt: Attempt {
      runs.count(run => run.attempt == attempt)
        == histories[..done].count(each => each.attempts.has(attempt))
    }

    // Adding more runs takes no step away.
    invariant every each in histories[..done] { shows_every_step(runs, each) }

    runs.append(runs_of(history))
    spec done += 1
  }

  runs
}

fn runs_of(history: History) -> List<Run> {
  // Each attempt is counted once and as it was recorded, whatever steps or repeats came with it.
  claim if succeeds {
    every run in result { history.attempts.has(run.attempt) }
  }

  claim if succeeds {
    every attempt in history.attempts { result.count(run => run.attempt == attempt) == 1 }
  }

  // Records of one run that disagree are never counted as two.
  claim if succeeds {
    every j in 0..result.size {
      every i in 0..j { can_follow(result[i].attempt, result[j].attempt) }
    }
  }

  // Each run covers the steps that started between its own start and the next run's, and any that
  // were running when it was resized.
  claim if succeeds {
    recorded = result.map(run => run.attempt)
    are_in_order(recorded) and every at, run in result {
      run.covers(
        counted_steps(history).filter(step => belongs_to(at, recorded, step))
          + history.steps.filter(step => carries_into(at, recorded, step))
      )
    }
  }

  claim if succeeds { shows_every_step(result, history) }

  attempts = distinct_in_order(history.attempts)
  var steps = steps_by_attempt(attempts, steps_of_finished_attempts(history))
  carry_over_resizes(attempts, history.steps, edit steps)
  prove if attempts.size > 0 {
    every step in counted_steps(history) { steps.any(own => own.count_of(step) > 0) }
  }

  var runs = List<Run>()
  for at, attempt in attempts {
    invariant runs.map(run => run.attempt) == attempts[..at]

    // They're sorted, and next_run refuses two neighbors that tie.
    invariant every j in 0..at {
      every i in 0..j { can_follow(attempts[i], attempts[j]) }
    }

    runs.push(next_run(runs.last(), attempt, steps[at]))
  }

  prove every at, run in runs {
    every step in steps[at] { run.shows(step) and history.attempts.has(run.attempt) }
  } by {
    covering_shows(run, steps[at], step)
  }

  runs
}

// Exports of neighboring months both have the jobs that cross between them.
fn distinct_in_order(attempts: [Attempt]) -> List<Attempt> {
  claim every attempt in result { attempts.has(attempt) }
  claim every attempt in attempts { result.count(other => other == attempt) == 1 }
  claim are_in_order(result)
  claim every j in 1..result.size {
    result[j - 1].order() == result[j].order() or can_follow(result[j - 1], result[j])
  }

  distinct = Set.of(attempts).keys()
  prove every attempt in attempts { distinct.count(other => other == attempt) == 1 }
  distinct.sorted_by(attempt => attempt.order())
}

// An older export may have caught an attempt that has since finished.
fn steps_of_finished_attempts(history: History) -> List<Step> {
  claim identical(result, counted_steps(history))

  start = history.unfinished_start else return history.steps
  if history.attempts.any(attempt => attempt.span.start >= start or attempt.span.end > start) {
    return history.steps
  }

  history.steps.filter(step => step.span.start < start)
}

// A step belongs to the last attempt that had started by then. Nodes' clocks drift, so a step that
// seems older than all of them belongs to the first, and its peak isn't lost.
fn steps_by_attempt(attempts: [Attempt], steps: [Step]) -> List<List<Step>> {
  proved require are_in_order(attempts)
  claim result.size == attempts.size
  claim every at, own in result {
    identical(own, steps.filter(step => belongs_to(at, attempts, step)))
  }

  // Every step goes to exactly one attempt.
  claim if attempts.size > 0 {
    every step in steps { result.any(own => own.count_of(step) > 0) }
  }

  claim if attempts.size > 0 { result.sum(own => own.size) == steps.size }

  var owned = List.filled(attempts.size, List<Step>())
  if attempts.is_empty() { return owned }
  for done, step in steps {
    invariant every at, own in owned {
      identical(own, steps[..done].filter(each => belongs_to(at, attempts, each)))
    }

    started = attempts.partition_point(attempt => attempt.span.start <= step.span.start)
    owned[max(started - 1, 0)].push(step)
  }

  owned
}

// A job that's resized gets a new record, but its steps go on running.
fn carry_over_resizes(attempts: [Attempt], steps: [Step], edit owned: List<List<Step>>) {
  require owned.size == attempts.size
  claim owned.size == attempts.size
  claim every at, own in owned {
    identical(own, (old owned)[at] + steps.filter(step => carries_into(at, attempts, step)))
  }

  for done, attempt in attempts {
    if done > 0 and attempts[done - 1].ending is :resized {
      owned[done].append(steps.filter(step => step.span.start < attempt.span.start < step.span.end))
    }
  }
}

fn next_run(previous: Run?, attempt: Attempt, steps: [Step]) -> Run {
  claim if succeeds { identical(result.attempt, attempt) and result.covers(steps) }
  claim if succeeds and previous is some(earlier) { earlier.attempt.order() != attempt.order() }

  var is_restart = false, total_elapsed: Int = attempt.elapsed, before_resize = Needs {}
  if previous is some(earlier) {
    if earlier.attempt.order() == attempt.order() { fail bad_job(attempt, :conflicting) }

    is_restart = restarts(attempt, earlier)
    if is_restart { total_elapsed += earlier.total_elapsed }
    if earlier.is_resized() { before_resize = needs_after_resize(earlier, attempt) }
  }

  peak = peaks.peak_cores(attempt, steps)
  Run {
    attempt,
    peak_cores: peak,
    needed_cores: peaks.needed_cores(attempt, steps, peak),
    memory: memory_use(attempt, steps),
    has_partial_cpu_time: gaps.has_partial_cpu_time(steps),
    is_restart,
    total_elapsed: Seconds.of(total_elapsed) else fail bad_job(attempt, :too_large),
    before_resize,
  }
}

// The cores cover the job's peak so far, and give each node that it now has as many as the busiest.
fn needs_after_resize(earlier: Run, attempt: Attempt) -> Needs {
  before = earlier.before_resize
  on_busiest = max(earlier.needed_cores, before.cores).ceil_div(earlier.attempt.nodes)
  on_every_node = Int(min(i128(on_busiest) * attempt.nodes, i128(attempt.cores())))
  Needs {
    cores: max(max(earlier.peak_cores, before.cores), on_every_node),
    memory_per_node: max(earlier.needed_memory(), before.memory_per_node),
  }
}

// An id also comes up again for each run of a scrontab entry, and when Slurm's counter wraps.
fn restarts(attempt: Attempt, earlier: Run) -> Bool {
  not earlier.is_success()
    and earlier.attempt.user == attempt.user
    and earlier.attempt.name == attempt.name
}

fn memory_use(attempt: Attempt, steps: [Step]) -> MemoryUse {
  // A kill is noticed whether it's recorded on the job or on one of its steps.
  claim if succeeds and attempt.ending is :out_of_memory { result.is_exceeded }
  claim if succeeds and steps.any(step => step.is_out_of_memory) { result.is_exceeded }

  claim if succeeds and result.is_exceeded {
    attempt.ending is :out_of_memory or steps.any(step => step.is_out_of_memory)
  }

  // The peak covers the job's own figure, and its steps' sum in any second.
  claim if succeeds {
    result.peak_per_node >= (attempt.max_rss else 0)
      and every second: Int { result.peak_per_node >= peaks.memory_at(second, steps) }
  }

  claim if succeeds { is_highest_limit(result.limit, attempt, steps) }

  peak = peaks.peak_memory(attempt, steps)
  MemoryUse {
    peak_per_node: Mebibytes.of(peak) else fail bad_job(attempt, :too_large),
    limit: memory_limit(attempt, steps),
    is_measured: gaps.is_memory_measured(attempt, steps),
    is_exceeded: attempt.ending is :out_of_memory or steps.any(step => step.is_out_of_memory),
  }
}

// A job's own record gives only the average, but its nodes may have had unequal shares. If it lists
// none, a step's says nothing of what the rest of the job had.
fn memory_limit(attempt: Attempt, steps: [Step]) -> MemoryLimit {
  claim is_highest_limit(result, attempt, steps)

  average = attempt.memory_per_node()
  if average == 0 { return :unlisted }
  if steps.any(step => step.memory_limit is :unreadable) { return :unreadable }
  :per_node(max(average, steps.filter_map(step => step.memory_limit.known()).max() else 0))
}

fn bad_job(attempt: Attempt, problem: Problem) -> BadJob { BadJob { id: attempt.id, problem } }
