// Decides whether a run's records measured all of its work, so that a gap can't pass for idleness.
import ./records { Attempt, Step }

// A job's CPU time leaves out a step with no recorded end, and work that was done over ssh.
pub fn has_partial_cpu_time(steps: [Step]) -> Bool { lacks_a_step(steps) or has_only_extern(steps) }

pub fn is_memory_measured(attempt: Attempt, steps: [Step]) -> Bool {
  has_reading = (attempt.max_rss else 0) > 0
    or steps.any(step => step.is_work() and (step.memory_per_node else 0) > 0)
  has_reading and not steps.any(step => lacks_memory(step)) and not lacks_a_step(steps)
}

fn has_only_extern(steps: [Step]) -> Bool {
  not steps.is_empty() and not steps.any(step => step.is_work())
}

fn lacks_memory(step: Step) -> Bool {
  step.is_work() and step.is_finished and step.memory_per_node is none and step.span.seconds() > 0
}

// One export may catch a step while it runs, and another have its end.
fn lacks_a_step(steps: [Step]) -> Bool {
  if steps.all(step => step.is_finished) { return false }
  finished = Set.of(steps.filter_map(step => if step.is_finished { step.name[..] } else { none }))
  steps.any(step => step.is_work() and not finished.has(step.name))
}
