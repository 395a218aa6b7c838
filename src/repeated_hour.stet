// Settles the times of a job's records in the hour that comes twice when the clocks go back. That
// depends on its other records, so it waits until every export has been read.
import ./calendar { Span }
import ./nodes { NodeId }
import ./records { Attempt, History, Step }
import ./timestamps { Timing }
import ./units { Milliseconds }

// What an Attempt rounds or leaves out. It may be all that tells apart two runs with one local
// Start.
pub data Details { state: Text, nodes: List<NodeId>, cpu_time: Milliseconds, max_rss_bytes: Int? }

// It has details only if its Start is in that hour.
pub data AttemptRecord { attempt: Attempt, details: Details?, timing: Timing }

// Even in seconds, a record in that hour waits, since one in local time may repeat it.
pub fn AttemptRecord.is_settled(self) -> Bool { @timing.is_certain() and @details is none }

pub data StepRecord { step: Step, timing: Timing }

pub fn StepRecord.is_settled(self) -> Bool { @timing.is_certain() }

// The records of one job that aren't yet in its history.
pub data Unsettled { attempts: Set<AttemptRecord> = Set(), steps: List<StepRecord> = [] }

pub fn Unsettled.add_to(self, edit history: History) {
  records = without_repeats(@attempts.keys(), history.attempts)
  place_attempts(records, edit history.attempts)

  // While a run may be in the wrong hour, its steps have to be in both to be sure of reaching it.
  is_guessed = records.any(record => record.timing.has_either_start())
  certain = if is_guessed { Set<Step>() } else { Set.of(history.steps) }
  for StepRecord { step, timing } in @steps {
    if timing.possible.any(span => certain.has(Step { ..step, span })) { continue }

    // If there's no telling when it ran, it counts at both times, so that no overlap is missed.
    history.steps.append(timing.best().map(span => Step { ..step, span }))
  }
}

// A record in local time repeats one in seconds if it can be read as those, and otherwise agrees.
fn without_repeats(records: [AttemptRecord], settled: [Attempt]) -> List<AttemptRecord> {
  var certain = Set<(Attempt, Details?)>()
  for attempt in settled { certain.add((attempt, none)) }
  for record in records {
    if record.timing.is_certain() { certain.add(record.key_at(record.attempt.span)) }
  }

  records.filter(
    record => record.timing.is_certain()
      or not record.timing.possible.any(span => certain.has(record.key_at(span)))
  )
}

// Each takes the earlier hour, unless another starts then. If both are taken, it's left to clash.
fn place_attempts(records: [AttemptRecord], edit attempts: List<Attempt>) {
  var taken = Set<(Int, Int)>()
  for record in records.sorted_by(record => record.turn()) {
    choices = record.timing.best().map(span => record.at(span))
    attempt = choices.first_where(choice => not taken.has(choice.order())) else choices[0]
    taken.add(attempt.order())
    attempts.push(attempt)
  }
}

// Those with no choice go first. A success goes last, since as a restart it needs more time. The
// text settles the rest, so that the order of the records doesn't matter.
fn AttemptRecord.turn(self) -> (Bool, Bool, Int, Text) {
  (@timing.has_either_start(), @attempt.ending is :completed, @attempt.span.end, "{self}")
}

fn AttemptRecord.at(self, span: Span) -> Attempt { Attempt { ..@attempt, span } }

fn AttemptRecord.key_at(self, span: Span) -> (Attempt, Details?) { (@at(span), @details) }
