// The arithmetic behind the claims on suggested time.
part of suggestions

proof fn busier_takes_longer(cores: Int, requested: Int, seconds: Int, busy: Int, busier: Int) {
  require 0 <= seconds, 0 <= busy <= busier
  claim seconds_on(cores, requested, seconds, busy) <= seconds_on(cores, requested, seconds, busier)

  if 0 < cores < requested {
    prove seconds * busy <= seconds * busier
    prove seconds * busy * (requested - cores) <= seconds * busier * (requested - cores)
  }
}

// The highest average stands for all of the others.
proof fn highest_pace_is_enough(
  cores: Int,
  time: Int,
  workload: Workload,
  policy: Policy,
  highest: Int,
) {
  require every run in workload.runs { pace(run) <= highest }
  require any run in workload.runs { pace(run) == highest }
  claim is_enough_time_on(cores, time, workload, policy) == every run in workload.runs {
    policy.leaves_headroom(time, least_time(run))
      and policy.leaves_headroom(
        time,
        seconds_on(cores, workload.identity.shape.cores, run.total_elapsed, highest),
      )
  }

  requested = workload.identity.shape.cores
  prove every run in workload.runs {
    every other in workload.runs {
      seconds_on(cores, requested, run.total_elapsed, pace(other))
        <= seconds_on(cores, requested, run.total_elapsed, highest)
    }
  } by {
    busier_takes_longer(cores, requested, run.total_elapsed, pace(other), highest)
  }
}

proof fn pace_covers_bursts(cores: Int, requested: Int, time: Int, run: Run) {
  require 0 < cores < requested, run.attempt.elapsed > 0
  require time >= seconds_on(cores, requested, run.total_elapsed, pace(run))
  claim (time - run.total_elapsed) * (cores * requested)
    >= run.attempt.cpu_time * (requested - cores)

  prove pace(run) * run.attempt.elapsed >= run.attempt.cpu_time
  prove run.total_elapsed * pace(run) >= run.attempt.cpu_time
  prove run.total_elapsed * pace(run) * (requested - cores)
    >= run.attempt.cpu_time * (requested - cores)
}

proof fn enough_time_covers_bursts(cores: Int, time: Int, workload: Workload, policy: Policy) {
  require 0 < cores < workload.identity.shape.cores
  claim if is_enough_time_on(cores, time, workload, policy) {
    has_time_for_bursts(cores, time, workload)
  }

  requested = workload.identity.shape.cores
  if is_enough_time_on(cores, time, workload, policy) {
    prove every run in workload.runs {
      if run.attempt.elapsed > 0 {
        (time - run.total_elapsed) * (cores * requested)
          >= run.attempt.cpu_time * (requested - cores)
      }
    } by {
      prove policy.leaves_headroom(time, seconds_on(cores, requested, run.total_elapsed, pace(run)))
      pace_covers_bursts(cores, requested, time, run)
    }
  }
}
