// Works out a smaller request for a workload, from what its runs show about each limit.
import ./advice { Advice, Evidence, Observation, Policy, Reason, advise }
import ./runs { Needs, Run }
import ./units { Amount, PositiveAmount, unlimited }
import ./workloads { Workload }

part suggestion_terms, proofs/suggestions

const memory_step = 256  // Mebibytes.
const time_step = 5 * 60

// What a workload asks for of one thing, the most that it has used, and what it should ask for.
pub data Limit {
  least_request: Amount,
  largest_request: Amount,
  peak: Amount,
  advice: Advice,
  capped_from: Amount? = none,  // The longer time that would be suggested if the queues allowed it.
}

pub data Suggestion { cores: Limit, memory_per_node: Limit, time: Limit }

pub fn suggest(workload: Workload, policy: Policy) -> Suggestion {
  claim result.is_safe_for(workload, policy)

  // Like the time, the memory and the cores are the least that leave the headroom.
  claim if result.memory_per_node.advice is :lower(memory) {
    is_least_memory(memory, workload, policy)
  }

  claim if result.cores.advice is :lower(cores) { is_least_cores(cores, workload, policy) }
  claim result.cores.largest_request == workload.identity.shape.cores

  // With no resized run, memory and time are kept only if no smaller request is both enough and
  // supported, or the cap isn't safe.
  claim if result.memory_per_node.advice is :keep(_) and not has_resized_run(workload) {
    not can_lower_memory(workload, policy)
  }

  claim if result.time.advice is :keep(_) and not has_resized_run(workload) {
    not can_lower_time(workload, policy) or is_cap_unsafe(workload, policy)
  }

  memory_per_node = assess_memory(workload, policy)
  cores = assess_cores(workload, policy)
  time = assess_time(workload, policy)

  // The job went on with another shape, so the rest of what it needed is in another workload.
  if workload.runs.any(run => run.attempt.ending is :resized) {
    return Suggestion {
      cores: cores.kept(:resized),
      memory_per_node: memory_per_node.kept(:resized),
      time: time.kept(:resized),
    }
  }

  :lower(fewer) = cores.advice else return Suggestion { cores, memory_per_node, time }

  // The suggestions have to be safe together, so the time has to allow for the fewer cores.
  slower = assess_time_on(fewer, workload, policy)
  match slower.advice {
    :lower(_) => Suggestion { cores, memory_per_node, time: Limit { ..slower, peak: time.peak } }
    :keep(_) => Suggestion { cores: cores.kept(:too_slow), memory_per_node, time }
  }
}

// Whatever memory is suggested with a run that ran out of it would be suggested without that run,
// or else something smaller.
pub proof fn a_kill_never_supports_less_memory(
  without: Workload,
  including: Workload,
  at: Int,
  policy: Policy,
) {
  require has_one_more_run(including, without, at), including.runs[at].memory.is_exceeded

  claim if suggest(including, policy).memory_per_node.advice is :lower(memory) {
    suggest(without, policy).memory_per_node.advice is :lower(other) and other <= memory
  }

  if suggest(including, policy).memory_per_node.advice is :lower(memory) {
    memory_stands_without_a_kill(memory, without, including, at, policy)
  }
}

// The same goes for time, with one exception. If the run that timed out holds the cores up, the
// others need less extra time, or none.
pub proof fn a_kill_never_supports_less_time(
  without: Workload,
  including: Workload,
  at: Int,
  policy: Policy,
) {
  require has_one_more_run(including, without, at),
    including.runs[at].attempt.ending is :out_of_time

  spec before = suggest(without, policy)
  spec after = suggest(including, policy)
  claim if after.time.advice is :lower(time) {
    before.time.advice is :lower(other)
      and (other <= time or after.cores.next_request() > before.cores.next_request())
  }

  if after.time.advice is :lower(_) {
    cores = after.cores.next_request()
    time = after.time.uncapped()
    time_stands_without_a_kill(cores, time, without, including, at, policy)
    if cores <= before.cores.next_request() {
      more_cores_need_no_more_time(cores, before.cores.next_request(), time, without, policy)
    }
  }
}

// No run, however it ended, makes the suggested cores fewer.
pub proof fn a_run_never_supports_fewer_cores(
  without: Workload,
  including: Workload,
  at: Int,
  policy: Policy,
) {
  require has_one_more_run(including, without, at)

  claim if suggest(including, policy).cores.advice is :lower(cores)
      and suggest(without, policy).cores.advice is :lower(other) {
    other <= cores
  }
}

fn assess(observations: [Observation], step: PositiveAmount, policy: Policy) -> Limit {
  requests = observations.map(seen => seen.requested)
  Limit {
    least_request: requests.min() else panic("a workload has a run"),
    largest_request: requests.max() else panic("a workload has a run"),
    peak: observations.map(seen => seen.used).max() else panic("a workload has a run"),
    advice: advise(observations, step, policy),
  }
}

// The peak is what's shown, but the advice goes by each run's need.
fn assess_memory(workload: Workload, policy: Policy) -> Limit {
  claim if result.advice is :lower(memory) { is_supported_memory(memory, workload, policy) }
  claim if result.advice is :lower(memory) { is_least_memory(memory, workload, policy) }
  claim if result.advice is :keep(_) { not can_lower_memory(workload, policy) }

  by_peak = workload.runs.map(run => observe_memory(run, run.memory.peak_per_node))
  by_need = workload.runs.map(run => observe_memory(run, run.needed_memory()))
  Limit {
    ..assess(by_peak, memory_step, policy),
    advice: across_resizes(
      advise(by_need, memory_step, policy),
      memory_for_whole_jobs(workload, policy),
    ),
  }
}

fn memory_for_whole_jobs(workload: Workload, policy: Policy) -> Advice {
  claim if result is :lower(memory) { is_supported_memory(memory, workload, policy) }
  claim if result is :lower(memory) { is_least_memory(memory, workload, policy) }
  claim if result is :keep(_) { not can_lower_memory(workload, policy) }

  observations = workload.runs.map(run => observe_memory(run, run.job_needs().memory_per_node))
  prove every memory: Amount {
    if is_enough_memory(memory, workload, policy) {
      observations.all(seen => seen.has_room_in(memory, policy))
    }
  }

  advise(observations, memory_step, policy)
}

// The same goes for cores.
fn assess_cores(workload: Workload, policy: Policy) -> Limit {
  claim result.largest_request == workload.identity.shape.cores
  claim if result.advice is :lower(cores) {
    is_supported_cores(cores, workload, policy) and is_least_cores(cores, workload, policy)
  }

  nodes = workload.identity.shape.nodes
  by_peak = assess(workload.runs.map(run => observe_cores(run, run.peak_cores)), nodes, policy)
  by_need = advise(workload.runs.map(run => observe_cores(run, run.needed_cores)), nodes, policy)
  by_job =
    advise(workload.runs.map(run => observe_cores(run, run.job_needs().cores)), nodes, policy)
  is_held_by_node = by_need is :keep(:needed) and by_peak.advice is not :keep(:needed)
  Limit {
    ..by_peak,
    advice: across_resizes(if is_held_by_node { :keep(:busiest_node) } else { by_need }, by_job),
  }
}

// A resize is the reason only if the workload's own runs would allow less.
fn across_resizes(by_own_runs: Advice, by_whole_jobs: Advice) -> Advice {
  if by_whole_jobs is :lower(_) { return by_whole_jobs }
  if by_own_runs is :lower(_) { :keep(:resized) } else { by_own_runs }
}

// This takes the workload to keep all of its cores.
fn assess_time(workload: Workload, policy: Policy) -> Limit {
  claim result.is_right_time_on(workload.identity.shape.cores, workload, policy)
  claim if result.advice is :keep(_) {
    not can_lower_time(workload, policy) or is_cap_unsafe(workload, policy)
  }

  observations = workload.runs.map(run => observe_time(run))
  assess(observations, time_step, policy).capped(policy.max_time, observations)
}

fn assess_time_on(fewer: Amount, workload: Workload, policy: Policy) -> Limit {
  require 0 < fewer < workload.identity.shape.cores
  claim result.is_right_time_on(fewer, workload, policy)
  claim if result.advice is :lower(time) { has_extra_time(fewer, time, workload) }
  claim if result.advice is :lower(time) { has_time_for_bursts(fewer, time, workload) }

  highest = highest_pace(workload)
  slower = workload.runs.map(run => Observation {
    ..observe_time(run),
    used: slowed(run.total_elapsed, highest, workload.identity.shape.cores, fewer),
  })

  uncapped = assess(slower, time_step, policy)
  spec time = if uncapped.advice is :lower(amount) { amount } else { 0 }
  proof highest_pace_is_enough(fewer, time, workload, policy, highest)

  // One step less isn't enough, so the time is the least.
  proof highest_pace_is_enough(fewer, time - time_step, workload, policy, highest)

  prove if uncapped.advice is :lower(_) { is_least_time_on(fewer, time, workload, policy) }
  prove if uncapped.advice is :lower(_) { is_supported_time(time, workload, policy) }
  prove if uncapped.advice is :lower(_) { is_safe_time(time, workload) }

  limit = uncapped.capped(policy.max_time, slower)
  prove if limit.advice is :lower(amount) { is_safe_time(amount, workload) }
  proof highest_pace_is_enough(fewer, limit.next_request(), workload, policy, highest)
  proof extra_time_covers_bursts(fewer, limit.next_request(), workload)
  limit
}

fn Limit.kept(self, reason: Reason) -> Limit {
  Limit { ..self, advice: :keep(reason), capped_from: none }
}

// A cap may take away the headroom, but nothing that one of `must_fit` needs.
fn Limit.capped(self, max_time: PositiveAmount?, must_fit: [Observation]) -> Limit {
  cap = max_time else return self
  :lower(time) = @advice else return self
  if time <= cap { return self }
  if must_fit.any(seen => seen.need() > cap) { return @kept(:over_max_time) }
  Limit { ..self, advice: :lower(cap), capped_from: time }
}

// The same memory, with the time that the workload would get on all of its cores.
pub fn Suggestion.keeping_cores(
  self,
  reason: Reason,
  workload: Workload,
  policy: Policy,
) -> Suggestion {
  Suggestion { ..self, cores: @cores.kept(reason), time: assess_time(workload, policy) }
}

// How long these seconds could become on the suggested cores, given the workload's highest pace.
pub fn Suggestion.with_extra_time(self, seconds: Amount, highest: Amount) -> Amount {
  :lower(fewer) = @cores.advice else return seconds
  slowed(seconds, highest, @cores.largest_request, fewer)
}

pub fn highest_pace(workload: Workload) -> Amount {
  workload.runs.map(run => pace_of(run)).max() else panic("a workload has a run")
}

// A run's pace is the cores that it's taken to have kept busy throughout. That's its average,
// unless it worked unevenly. Then it's its need, since the average would hide its busiest node's
// work.
fn pace_of(run: Run) -> Amount {
  claim result == pace(run)

  if run.needed_cores > run.peak_cores { run.needed_cores } else { run.attempt.average_cores() }
}

// The cores that a run kept busy say how much work it did. At worst it did all of that in bursts on
// every core that it requested, which would take longer on fewer.
fn slowed(seconds: Amount, busy: Amount, requested: Amount, fewer: Amount) -> Amount {
  require busy <= fewer and 0 < fewer < requested
  claim result >= seconds
  claim result == seconds_on(fewer, requested, seconds, busy)

  // The work takes work / fewer seconds in place of work / requested. If those two were rounded
  // separately, more work could come out as a second less.
  work = i128(seconds) * busy
  extra = (work * (requested - fewer)).div_round(i128(fewer) * requested, :ceiling)
    else panic("the divisor is positive")
  seconds + Int(extra)
}

// The id of the run that needs most of each thing, or else of the last that was resized.
pub data NeediestJobs { cores: Text, memory_per_node: Text, time: Text }

pub fn neediest_jobs(workload: Workload, request: Suggestion) -> NeediestJobs {
  NeediestJobs {
    cores: neediest_job(workload, run => observe_cores(run, request.cores.needs_of(run).cores)),
    memory_per_node: neediest_job(
      workload,
      run => observe_memory(run, request.memory_per_node.needs_of(run).memory_per_node),
    ),
    time: neediest_job(workload, observe_time),
  }
}

// The needs that the limit's reason goes by.
fn Limit.needs_of(self, run: Run) -> Needs {
  if @advice is :keep(:resized) { return run.job_needs() }
  Needs { cores: run.needed_cores, memory_per_node: run.needed_memory() }
}

fn neediest_job(workload: Workload, observe: fn(Run) -> Observation) -> Text {
  neediest = workload.runs.min_by(run => {
    seen = observe(run)
    end = run.attempt.span.end
    rank = if run.attempt.ending is :resized { (0, -end) } else { (1, -seen.need()) }
    (rank, seen.evidence is not :killed, -end, run.attempt.id[..])
  })

  neediest?.attempt.id else panic("a workload has a run")
}

fn observe_memory(run: Run, used: Amount) -> Observation {
  Observation {
    requested: run.attempt.allocation.reserved.memory.ceil_div(run.attempt.nodes),
    used,
    evidence: evidence(run, is_killed: run.memory.is_exceeded, is_measured: run.memory.is_measured),
  }
}

fn observe_time(run: Run) -> Observation {
  Observation {
    requested: run.attempt.time_limit else unlimited,
    used: run.total_elapsed,
    evidence: evidence(run, is_killed: run.attempt.ending is :out_of_time, is_measured: true),
  }
}

fn observe_cores(run: Run, used: Amount) -> Observation {
  Observation {
    requested: run.attempt.cores(),
    used,
    evidence: evidence(run, is_killed: false, is_measured: run.is_cpu_measured()),
  }
}

fn evidence(run: Run, is_killed: Bool, is_measured: Bool) -> Evidence {
  if is_killed { return :killed }
  if is_measured and run.is_success() { :sufficed } else { :inconclusive }
}
