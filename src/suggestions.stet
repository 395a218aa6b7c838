// Works out a smaller request for a workload, from what its runs show about each limit.
import ./advice { Advice, Policy, Reason, advise }
import ./needs { Evidence, Observation }
import ./runs { Run }
import ./units { Amount, PositiveAmount, unlimited }
import ./workloads { Workload }

part suggestion_terms, proofs/suggestions

const memory_step = 256  // Mebibytes.
const time_step = 5 * 60

// What a workload asks for of one thing, the most that it has used, and what it should ask for.
pub data Limit {
  least_request: Amount,
  largest_request: Amount,
  peak: Amount,
  advice: Advice,
  held_by: Text,                // The job that needs most, or whose resize rules out a suggestion.
  capped_from: Amount? = none,  // The longer time that would be suggested if the queues allowed it.
}

pub data Suggestion { cores: Limit, memory_per_node: Limit, time: Limit }

pub fn suggest(workload: Workload, policy: Policy) -> Suggestion {
  claim result.is_safe_for(workload, policy)

  // Like the time, the memory and the cores are the least that leave the headroom.
  claim if result.memory_per_node.advice is :lower(memory) {
    is_least_memory(memory, workload, policy)
  }

  claim if result.cores.advice is :lower(cores) { is_least_cores(cores, workload, policy) }
  claim result.cores.largest_request == workload.identity.shape.cores

  // With no resized run, memory and time are kept only if no smaller request is both enough and
  // supported, or the cap isn't safe.
  claim if result.memory_per_node.advice is :keep(_) and not has_resized_run(workload) {
    not can_lower_memory(workload, policy)
  }

  claim if result.time.advice is :keep(_) and not has_resized_run(workload) {
    not can_lower_time(workload, policy) or is_cap_unsafe(workload, policy)
  }

  memory_per_node = assess_memory(workload, policy)
  cores = assess_cores(workload, policy)
  time = assess_time(workload, policy)

  // The job went on with another shape, so the rest of what it needed is in another workload.
  if workload.runs.any(run => run.is_resized()) {
    return Suggestion {
      cores: cores.kept_for_resize(workload, observe_cores),
      memory_per_node: memory_per_node.kept_for_resize(workload, observe_memory),
      time: time.kept_for_resize(workload, observe_time),
    }
  }

  :lower(fewer) = cores.advice else return Suggestion { cores, memory_per_node, time }

  // The suggestions have to be safe together, so the time has to allow for the fewer cores.
  slower = assess_time_on(fewer, workload, policy)
  match slower.advice {
    :lower(_) => Suggestion { cores, memory_per_node, time: Limit { ..slower, peak: time.peak } }
    :keep(_) => Suggestion { cores: cores.kept(:too_slow), memory_per_node, time }
  }
}

// Whatever memory is suggested with a run that ran out of it would be suggested without that run,
// or else something smaller.
pub proof fn a_kill_never_supports_less_memory(
  without: Workload,
  including: Workload,
  at: Int,
  policy: Policy,
) {
  require has_one_more_run(including, without, at), including.runs[at].memory.is_exceeded

  claim if suggest(including, policy).memory_per_node.advice is :lower(memory) {
    suggest(without, policy).memory_per_node.advice is :lower(other) and other <= memory
  }

  if suggest(including, policy).memory_per_node.advice is :lower(memory) {
    memory_stands_without_a_kill(memory, without, including, at, policy)
  }
}

// The same goes for time, with one exception. If the run that timed out holds the cores up, the
// others need less extra time, or none.
pub proof fn a_kill_never_supports_less_time(
  without: Workload,
  including: Workload,
  at: Int,
  policy: Policy,
) {
  require has_one_more_run(including, without, at),
    including.runs[at].attempt.ending is :out_of_time

  spec before = suggest(without, policy)
  spec after = suggest(including, policy)
  claim if after.time.advice is :lower(time) {
    before.time.advice is :lower(other)
      and (other <= time or after.cores.next_request() > before.cores.next_request())
  }

  if after.time.advice is :lower(_) {
    cores = after.cores.next_request()
    time = after.time.uncapped()
    time_stands_without_a_kill(cores, time, without, including, at, policy)
    if cores <= before.cores.next_request() {
      more_cores_need_no_more_time(cores, before.cores.next_request(), time, without, policy)
    }
  }
}

// No run, however it ended, makes the suggested cores fewer.
pub proof fn a_run_never_supports_fewer_cores(
  without: Workload,
  including: Workload,
  at: Int,
  policy: Policy,
) {
  require has_one_more_run(including, without, at)

  claim if suggest(including, policy).cores.advice is :lower(cores)
      and suggest(without, policy).cores.advice is :lower(other) {
    other <= cores
  }
}

fn assess(observations: [Observation], step: PositiveAmount, policy: Policy) -> Limit {
  requests = observations.map(seen => seen.requested)
  verdict = advise(observations, step, policy)
  Limit {
    least_request: requests.min() else panic("a workload has a run"),
    largest_request: requests.max() else panic("a workload has a run"),
    peak: observations.map(seen => seen.peak).max() else panic("a workload has a run"),
    advice: verdict.advice,
    held_by: verdict.held_by else panic("a workload has a run"),
  }
}

fn assess_memory(workload: Workload, policy: Policy) -> Limit {
  claim if result.advice is :lower(memory) { is_supported_memory(memory, workload, policy) }
  claim if result.advice is :lower(memory) { is_least_memory(memory, workload, policy) }
  claim if result.advice is :keep(_) { not can_lower_memory(workload, policy) }

  prove every run in workload.runs {
    if run.memory.limit is :per_node(limit) { limit >= run.attempt.memory_per_node() > 0 }
  }

  observations = workload.runs.map(run => observe_memory(run))
  prove every memory: Amount {
    if is_enough_memory(memory, workload, policy) {
      observations.all(seen => advice.has_room_in(seen, memory, policy))
    }
  }

  assess(observations, memory_step, policy)
}

fn assess_cores(workload: Workload, policy: Policy) -> Limit {
  claim result.largest_request == workload.identity.shape.cores
  claim if result.advice is :lower(cores) {
    is_supported_cores(cores, workload, policy) and is_least_cores(cores, workload, policy)
  }

  assess(workload.runs.map(run => observe_cores(run)), workload.identity.shape.nodes, policy)
}

// This takes the workload to keep all of its cores.
fn assess_time(workload: Workload, policy: Policy) -> Limit {
  claim result.is_right_time_on(workload.identity.shape.cores, workload, policy)
  claim if result.advice is :keep(_) {
    not can_lower_time(workload, policy) or is_cap_unsafe(workload, policy)
  }

  observations = workload.runs.map(run => observe_time(run))
  prove observations.count(seen => seen.evidence is :sufficed)
    == workload.runs.count(run => succeeded(run))
  prove every time: units.FiniteAmount {
    is_enough_time_on(workload.identity.shape.cores, time, workload, policy)
      == observations.all(seen => advice.has_room_in(seen, time, policy))
  }

  uncapped = assess(observations, time_step, policy)

  prove every time: units.FiniteAmount {
    is_safe_time(time, workload) == observations.all(seen => seen.need <= time)
  }

  uncapped.capped(policy.max_time, observations)
}

fn assess_time_on(fewer: Amount, workload: Workload, policy: Policy) -> Limit {
  require 0 < fewer < workload.identity.shape.cores
  claim result.is_right_time_on(fewer, workload, policy)
  claim if result.advice is :lower(time) { has_extra_time(fewer, time, workload) }
  claim if result.advice is :lower(time) { has_time_for_bursts(fewer, time, workload) }

  highest = highest_pace(workload)
  requested = workload.identity.shape.cores
  slower = workload.runs.map(
    run => observe_taking(run, slowed(run.total_elapsed, highest, requested, fewer))
  )
  prove slower.count(seen => seen.evidence is :sufficed)
    == workload.runs.count(run => succeeded(run))

  prove every at, run in workload.runs {
    every time: Int {
      if time < unlimited {
        advice.has_room_in(slower[at], time, policy)
          == (policy.leaves_headroom(time, least_time(run))
            and policy.leaves_headroom(
              time,
              seconds_on(fewer, requested, run.total_elapsed, highest),
            ))
      }
    }
  }

  uncapped = assess(slower, time_step, policy)
  spec time = if uncapped.advice is :lower(amount) { amount } else { 0 }
  proof highest_pace_is_enough(fewer, time, workload, policy, highest)

  // One step less isn't enough, so the time is the least.
  proof highest_pace_is_enough(fewer, time - time_step, workload, policy, highest)

  prove if uncapped.advice is :lower(_) { time < unlimited }
  prove if uncapped.advice is :lower(_) { is_supported_time(time, workload, policy) }

  limit = uncapped.capped(policy.max_time, slower)
  proof highest_pace_is_enough(fewer, limit.next_request(), workload, policy, highest)
  proof extra_time_covers_bursts(fewer, limit.next_request(), workload)
  limit
}

fn Limit.kept(self, reason: Reason) -> Limit {
  Limit { ..self, advice: :keep(reason), capped_from: none }
}

// It's held by the job whose resized run ended last.
fn Limit.kept_for_resize(self, workload: Workload, observe: fn(Run) -> Observation) -> Limit {
  resized = workload.runs.filter_map(run => if run.is_resized() { observe(run) } else { none })
  last = resized.min_by(seen => (-seen.end, seen.tie_break())) else panic("a run was resized")
  Limit { ..@kept(:resized), held_by: last.job }
}

// A cap may take away the headroom, but nothing that one of `must_fit` needs.
fn Limit.capped(self, max_time: PositiveAmount?, must_fit: [Observation]) -> Limit {
  cap = max_time else return self
  :lower(time) = @advice else return self
  if time <= cap { return self }
  if must_fit.any(seen => seen.need > cap) { return @kept(:over_max_time) }
  Limit { ..self, advice: :lower(cap), capped_from: time }
}

// The same memory, with the time that the workload would get on all of its cores.
pub fn Suggestion.keeping_cores(
  self,
  reason: Reason,
  workload: Workload,
  policy: Policy,
) -> Suggestion {
  Suggestion { ..self, cores: @cores.kept(reason), time: assess_time(workload, policy) }
}

// How long these seconds could become on the suggested cores, given the workload's highest pace.
pub fn Suggestion.with_extra_time(self, seconds: Amount, highest: Amount) -> Amount {
  :lower(fewer) = @cores.advice else return seconds
  slowed(seconds, highest, @cores.largest_request, fewer)
}

pub fn highest_pace(workload: Workload) -> Amount {
  workload.runs.map(run => pace_of(run)).max() else panic("a workload has a run")
}

// A run's pace is the cores that it's taken to have kept busy throughout. That's its average,
// unless it worked unevenly. Then it's its need, since the average would hide its busiest node's
// work.
fn pace_of(run: Run) -> Amount {
  claim result == pace(run)

  if run.needed_cores > run.peak_cores { run.needed_cores } else { run.attempt.average_cores() }
}

// The cores that a run kept busy say how much work it did. At worst it did all of that in bursts on
// every core that it requested, which would take longer on fewer.
fn slowed(seconds: Amount, busy: Amount, requested: Amount, fewer: Amount) -> Amount {
  require busy <= fewer and 0 < fewer < requested
  claim result >= seconds
  claim result == seconds_on(fewer, requested, seconds, busy)

  // The work takes work / fewer seconds in place of work / requested. If those two were rounded
  // separately, more work could come out as a second less.
  work = i128(seconds) * busy
  extra = (work * (requested - fewer)).div_round(i128(fewer) * requested, :ceiling)
    else panic("the divisor is positive")
  seconds + Int(extra)
}

fn observe_memory(run: Run) -> Observation {
  Observation {
    job: run.attempt.id,
    end: run.attempt.span.end,
    evidence: evidence(run, is_killed: run.memory.is_exceeded, is_measured: run.memory.is_measured),
    requested: run.attempt.memory_per_node(),
    peak: run.memory.peak_per_node,
    need: run.needed_memory(),
    need_before_resize: run.before_resize.memory_per_node,
  }
}

fn observe_time(run: Run) -> Observation { observe_taking(run, run.total_elapsed) }

// As if it took this long. A restart's time already counts from its first attempt, so it has no
// need from before a resize.
fn observe_taking(run: Run, seconds: Amount) -> Observation {
  Observation {
    job: run.attempt.id,
    end: run.attempt.span.end,
    evidence: evidence(run, is_killed: run.attempt.ending is :out_of_time, is_measured: true),
    requested: run.attempt.time_limit else unlimited,
    peak: seconds,
    need: max(run.needed_time(), seconds),
  }
}

fn observe_cores(run: Run) -> Observation {
  Observation {
    job: run.attempt.id,
    end: run.attempt.span.end,
    evidence: evidence(run, is_killed: false, is_measured: run.is_cpu_measured()),
    requested: run.attempt.cores(),
    peak: run.peak_cores,
    need: run.needed_cores,
    need_before_resize: run.before_resize.cores,
  }
}

fn evidence(run: Run, is_killed: Bool, is_measured: Bool) -> Evidence {
  if is_killed { return :killed }
  if is_measured and run.is_success() { :sufficed } else { :inconclusive }
}
