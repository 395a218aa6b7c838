// What the exports say of each job, once they've been read.
import ./calendar { Instant, Span }
import ./footprint { Allocation }
import ./nodes { NodeSet }
import ./units { Amount, Mebibytes, PositiveCount, Seconds }

pub type Ending = completed | out_of_memory | out_of_time | resized | stopped

// One attempt at a job or an array task. A job that restarts has several, with the same id.
pub data Attempt {
  id: Text,
  user: Text,
  lab: Text,
  name: Text,
  partition: Text,
  ending: Ending,
  span: Span,
  elapsed: Seconds,  // This leaves out any time for which the job was suspended.
  time_limit: Seconds?,
  nodes: PositiveCount,
  allocation: Allocation,
  cpu_time: Seconds,  // sacct has already added up the steps for this.
  max_rss: Mebibytes?,
}

pub fn Attempt.cores(self) -> Int { @allocation.reserved.millicores / 1000 }

// The average that it was allocated, rounded up.
pub fn Attempt.memory_per_node(self) -> Mebibytes { @allocation.reserved.memory.ceil_div(@nodes) }

// The cores that it kept busy over its whole time, rounded up.
pub fn Attempt.average_cores(self) -> Amount {
  if @elapsed == 0 { 0 } else { @cpu_time.ceil_div(@elapsed) }
}

// Only a job that was stopped as it began can start again in that second, so two records that tie
// here are of the same run.
pub fn Attempt.order(self) -> (Int, Int) {
  is_false_start = @span.seconds() == 0 and @ending is :stopped | :resized
  (@span.start, if is_false_start { 0 } else { 1 })
}

// The memory that AllocTRES allows on a node. To Slurm, a mem of 0 is the same as none.
pub type MemoryLimit = per_node(Mebibytes) | unlisted | unreadable

pub fn MemoryLimit.known(self) -> Mebibytes? {
  if self is :per_node(limit) { limit } else { none }
}

// A step has only what goes into its run's peaks, needs and memory limit. It lacks the totals that
// a job is charged by, so that nothing can count it on top of its job.
pub data Step {
  name: Text,
  span: Span,
  busy: BusyCores?,
  lacks_cpu_time: Bool,  // It finished and took time, but its TotalCPU is empty.
  memory_per_node: Mebibytes?,
  memory_limit: MemoryLimit,
  is_out_of_memory: Bool,
  is_finished: Bool,  // If not, it has no readings, and its span is its time so far.
}

// Slurm adds the extern step itself, and it normally runs nothing.
pub fn Step.is_work(self) -> Bool { @name != "extern" }

// What a step kept busy on all of its nodes together.
pub data BusyCores { millicores: Size, nodes: Frozen<NodeSet> }

// The finished attempts under one job id, and the steps that have started.
pub data History {
  attempts: List<Attempt> = [],
  steps: List<Step> = [],
  unfinished_start: Instant? = none,  // Of the latest attempt that an export caught while it ran.
  labs: Set<Text> = Set(),            // The Account of each record, until an attempt has finished.
}

pub data Records { by_job: Map<Text, History> = Map() }

// Counts the jobs that are still going or never started, or of which only steps were read. With a
// lab, it counts just those that have a record with that Account.
pub fn Records.unfinished(self, lab: Str? = none) -> Int {
  @by_job.count((_, history) => {
    is_wanted = if lab is some(name) { history.labs.has(name) } else { true }
    is_wanted and history.attempts.is_empty()
  })
}
