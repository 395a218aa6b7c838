// What a run needs of one thing, be it cores, memory or time, and which of several runs needs most.
import ./calendar { Instant }
import ./units { Amount, FiniteAmount, unlimited }

// Use is sampled, so the record of a killed run may show far less than the limit that it broke. If
// that limit isn't known, no amount is known to be enough. To Slurm, a limit of 0 is no limit.
pub fn need_after_kill(peak: Amount, limit: FiniteAmount?) -> Amount {
  claim result >= peak and if limit is some(known) { result > known }

  if limit is some(known) and known > 0 { max(peak, known + 1) } else { unlimited }
}

// What a run's ending shows about one limit.
pub type Evidence =
  | sufficed      // It succeeded, and its use was measured.
  | killed        // It was killed for exceeding this limit.
  | inconclusive  // It ended some other way or wasn't measured, so it may need more than it used.

// What one run asked for of one thing, and what it used and needed.
pub data Observation {
  job: Str,
  end: Instant,
  evidence: Evidence,
  requested: Amount,
  peak: Amount,
  need: Amount,                    // A kill, or its busiest node, can put this above the peak.
  need_before_resize: Amount = 0,  // Of its job's earlier parts.
}

// Unknown needs are all equal. Among them, a run that had no limit at all goes before one whose
// limit only couldn't be read.
pub fn neediest(observations: [Observation], need: fn(Observation) -> Amount) -> read Observation? {
  observations.min_by(seen => (-need(seen), not seen.was_killed_with_no_limit(), seen.tie_break()))
}

fn Observation.was_killed_with_no_limit(self) -> Bool {
  @evidence is :killed and (@requested == 0 or @requested == unlimited)
}

// A kill sorts first, then the latest end, then the first id, whatever the order of the records.
pub fn Observation.tie_break(self) -> (Bool, Int, Str) { (@evidence is not :killed, -@end, @job) }
