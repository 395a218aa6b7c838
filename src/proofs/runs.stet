// The lemmas behind the claims on runs.
part of runs

proof fn covering_shows(run: Run, steps: [Step], step: Step) {
  require run.covers(steps), steps.count_of(step) > 0
  claim run.shows(step)

  peaks.a_step_counts(step, steps)
}
