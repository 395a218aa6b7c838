// Files each record under its job, as the exports are read.
import ./calendar { Instant }
import ./records { History, Records }
import ./repeated_hour { AttemptRecord, StepRecord, Unsettled }

// What one line of an export says of its job.
pub type Record =
  | finished(AttemptRecord)
  | still_going(start: Instant)
  | step(StepRecord)
  | not_started

// What the exports have given so far. A record in the hour that comes twice waits for the rest.
pub type Draft { records: Records, unsettled: Map<Text, Unsettled> }

pub fn Draft.new() -> Draft { Draft { records: Records {}, unsettled: Map() } }

pub fn Draft.add(edit self, id: Str, lab: Str, take record: Record) {
  edit history = @records.by_job.get_or_insert(id, History {})
  match take record {
    :finished(ended) => if ended.is_settled() {
      history.attempts.push(ended.attempt)
    } else {
      @unsettled.get_or_insert(id, Unsettled {}).attempts.add(ended)
    }
    :step(started) => if started.is_settled() {
      history.steps.push(started.step)
    } else {
      @unsettled.get_or_insert(id, Unsettled {}).steps.push(started)
    }
    :still_going(start) =>
      history.unfinished_start = max(start, history.unfinished_start else start)
    :not_started => {}
  }

  if history.attempts.is_empty() { history.labs.add(lab) }
}

pub fn Draft.finish(take self) -> Records {
  var records = take @records
  for id, waiting in @unsettled {
    waiting.add_to(edit records.by_job.get_or_insert(id, History {}))
  }

  records
}
