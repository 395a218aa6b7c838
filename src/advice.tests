const policy = Policy { headroom: 20, min_runs: 2 }

fn seen(evidence: Evidence, peak: Amount, requested: Amount = 1000) -> Observation {
  need = if evidence is :killed { needs.need_after_kill(peak, requested) } else { peak }
  Observation { job: "1", end: 0, evidence, requested, peak, need }
}

fn with_two_successes(more: [Observation]) -> Advice {
  var observations: List<Observation> = [seen(:sufficed, 101), seen(:sufficed, 50)]
  observations.extend(more)
  advise(observations, 10, policy).advice
}

test "a suggestion is the peak plus headroom, rounded up to a step" {
  expect with_two_successes([]) == :lower(130)
}

test "a killed run holds its limit, however little it was seen to use" {
  expect with_two_successes([seen(:killed, 3)]) == :keep(:killed)
}

test "a run that was killed at a smaller limit keeps the suggestion above that" {
  expect with_two_successes([seen(:killed, 3, requested: 500)]) == :lower(610)
}

test "a kill is the reason if it ties with another run's use, whichever comes first" {
  expect with_two_successes([seen(:killed, 1100), seen(:sufficed, 1100)]) == :keep(:killed)
  expect with_two_successes([seen(:sufficed, 1100), seen(:killed, 1100)]) == :keep(:killed)
}

test "an inconclusive run can raise a suggestion, but can't lead to one" {
  expect with_two_successes([seen(:inconclusive, 500)]) == :lower(600)
  expect advise([seen(:sufficed, 5), seen(:inconclusive, 5)], 10, policy).advice
    == :keep(:too_few_runs)
}

test "a request that's nearly used up, or exceeded, is kept" {
  expect with_two_successes([seen(:sufficed, 825)]) == :lower(990)
  expect with_two_successes([seen(:sufficed, each(826, 1000, 5000))]) == :keep(:needed)
}

expect advise([], 10, policy).advice == :keep(:too_few_runs)
expect advise([seen(:sufficed, 0), seen(:sufficed, 0)], 10, policy).advice == :lower(10)
