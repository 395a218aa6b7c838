// The lemmas behind the claims on suggestions.
part of suggestions

// The highest pace stands for all of the others.
proof fn highest_pace_is_enough(
  cores: Int,
  time: Int,
  workload: Workload,
  policy: Policy,
  highest: Int,
) {
  require every run in workload.runs { pace(run) <= highest }
  require any run in workload.runs { pace(run) == highest }
  claim is_enough_time_on(cores, time, workload, policy) == every run in workload.runs {
    policy.leaves_headroom(time, least_time(run))
      and policy.leaves_headroom(
        time,
        seconds_on(cores, workload.identity.shape.cores, run.total_elapsed, highest),
      )
  }

  claim has_extra_time(cores, time, workload) == every run in workload.runs {
    time >= seconds_on(cores, workload.identity.shape.cores, run.total_elapsed, highest)
  }

  requested = workload.identity.shape.cores
  prove every run in workload.runs {
    every other in workload.runs {
      seconds_on(cores, requested, run.total_elapsed, pace(other))
        <= seconds_on(cores, requested, run.total_elapsed, highest)
    }
  }
}

proof fn pace_covers_bursts(cores: Int, requested: Int, time: Int, run: Run) {
  require 0 < cores < requested, run.attempt.elapsed > 0
  require time >= seconds_on(cores, requested, run.total_elapsed, pace(run))
  claim (time - run.total_elapsed) * (cores * requested)
    >= run.attempt.cpu_time * (requested - cores)

  prove run.total_elapsed * pace(run) * (requested - cores)
    >= run.attempt.cpu_time * (requested - cores)
}

proof fn extra_time_covers_bursts(cores: Int, time: Int, workload: Workload) {
  require 0 < cores < workload.identity.shape.cores
  claim if has_extra_time(cores, time, workload) { has_time_for_bursts(cores, time, workload) }

  requested = workload.identity.shape.cores
  if has_extra_time(cores, time, workload) {
    prove every run in workload.runs {
      if run.attempt.elapsed > 0 {
        (time - run.total_elapsed) * (cores * requested)
          >= run.attempt.cpu_time * (requested - cores)
      }
    } by {
      pace_covers_bursts(cores, requested, time, run)
    }
  }
}

proof fn more_cores_need_no_more_time(
  fewer: Int,
  more: Int,
  time: Int,
  workload: Workload,
  policy: Policy,
) {
  require 0 < fewer <= more <= workload.identity.shape.cores or fewer == more
  require is_enough_time_on(fewer, time, workload, policy)
  claim is_enough_time_on(more, time, workload, policy)

  requested = workload.identity.shape.cores
  if fewer != more {
    prove every run in workload.runs {
      every other in workload.runs {
        seconds_on(more, requested, run.total_elapsed, pace(other))
          <= seconds_on(fewer, requested, run.total_elapsed, pace(other))
      }
    }
  }
}

proof fn memory_stands_without_a_kill(
  memory: Amount,
  without: Workload,
  including: Workload,
  at: Int,
  policy: Policy,
) {
  require has_one_more_run(including, without, at), including.runs[at].memory.is_exceeded
  require is_least_memory(memory, including, policy), is_supported_memory(memory, including, policy)
  claim is_enough_memory(memory, without, policy) and can_lower_memory(without, policy)
}

proof fn time_stands_without_a_kill(
  cores: Int,
  time: Amount,
  without: Workload,
  including: Workload,
  at: Int,
  policy: Policy,
) {
  require has_one_more_run(including, without, at),
    including.runs[at].attempt.ending is :out_of_time
  require is_least_time_on(cores, time, including, policy),
    is_supported_time(time, including, policy)
  claim is_enough_time_on(cores, time, without, policy) and can_lower_time(without, policy)
}
