// Reads the records that `sacct --parsable2` prints.
import zone { Zone }
import ./calendar { Instant, Span }
import ./columns { Header, Row, bad_line }
import ./drafts { Draft, Record }
import ./footprint { Allocation }
import ./nodes { NodeSet, Nodes }
import ./records { Attempt, BusyCores, Ending, Step }
import ./repeated_hour { AttemptRecord, Details, StepRecord }
import ./timestamps { Timing }
import ./tres
import ./units { Mebibytes, Seconds }

const required_columns: [Str; 15] = [
  "JobID", "User", "Account", "JobName", "Partition", "State", "Start", "End", "Elapsed",
  "Timelimit", "AllocTRES", "NodeList", "NTasks", "TotalCPU", "MaxRSS",
]

// Like JobName, these hold what a person typed, which may include a |.
const other_free_text: List<Text> = [
  "AdminComment", "Comment", "Constraints", "Container", "Extra", "Licenses", "StdErr", "StdIn",
  "StdOut", "SubmitLine", "SystemComment", "WCKey", "WorkDir",
]

// A job may run thousands of steps on thousands of nodes, so those with one NodeList share a set.
type NodeSets = Map<Text, Frozen<NodeSet>>

type RowReader { nodes: read Nodes, local: read Zone, sets: NodeSets = Map() }

// Reads one file.
pub type Reader { header: Header?, rows: RowReader }

pub fn Reader.new(nodes: Nodes, local: Zone) -> Reader {
  Reader { header: none, rows: RowReader { nodes, local } }
}

// The first line is a header. Several exports may be joined into one file, so a later one can be.
pub fn Reader.add_line(edit self, line: Str, edit draft: Draft) {
  if @header is some(header) and not is_header(line) {
    row = split_row(header, line)
    (id, step_name) = row.text("JobID").cut('.')
    draft.add(id, row.text("Account"), @rows.read_record(row, step_name))
  } else {
    @header = Header(line, required_columns)
  }
}

// A name may hold any text, but a record always has a colon in its Elapsed. One that was cut off
// before that, and runs into the next export's header, still has a digit in its id.
fn is_header(line: Str) -> Bool {
  if line.has(':') or not line.split('|').has("JobID") { return false }
  (before_id, _) = line.cut_text("JobID")
  not before_id.bytes.any(byte => byte.is_digit())
}

fn split_row(header: Header, line: Str) -> Row {
  row = header.row(line, free_text: "JobName")
  if row.text("JobName").has('|') { check_bars_are_in_name(header, row) }
  row
}

// A State that makes sense shows that all of the extra bars are on the name's side of it.
fn check_bars_are_in_name(header: Header, row: Row) {
  has_state = is_still_going(row.text("State")) or parse_ending(row.text("State")) is not none
  for column in other_free_text {
    if header.has(column) and not (has_state and header.is_between("State", "JobName", column)) {
      fail bad_line("an extra | may be in {column}, so export without that column")
    }
  }
}

fn RowReader.read_record(edit self, row: Row, step_name: Str?) -> Record {
  if not has_time(row, "Start") { return :not_started }
  match step_name {
    some(name) if has_ended(row) => :step(@read_step(row, name))
    some(name) => :step(@read_unfinished_step(row, name))
    none if not was_allocated(row) => :not_started
    none if has_ended(row) => :finished(@read_attempt(row))
    none => :still_going(@read_times(row, "Start")[0])
  }
}

fn has_time(row: Row, column: Str) -> Bool { row.text(column) is not ("Unknown" | "None") }

fn has_ended(row: Row) -> Bool {
  not is_still_going(row.text("State")) and has_time(row, "End")
}

fn is_still_going(state: Str) -> Bool { state is "PENDING" | "RUNNING" | "SUSPENDED" }

// A job that was canceled in the queue may still have a start and an end.
fn was_allocated(row: Row) -> Bool { row.text("NodeList") != "None assigned" }

fn RowReader.read_attempt(self, row: Row) -> AttemptRecord {
  reserved = row.parse("AllocTRES", tres.parse_resources)
  capacity = @nodes.capacity(row.text("NodeList"))
  if not reserved.fits_in(capacity) {
    fail bad_line("the job holds more than the nodes file gives {row.text("NodeList")}")
  }

  has_limit = row.text("Timelimit") is not ("UNLIMITED" | "Partition_Limit")
  ending = row.parse("State", parse_ending)
  timing = @read_timing(row)
  attempt = Attempt {
    id: row.text("JobID"),
    user: row.text("User"),
    lab: row.text("Account"),
    name: row.text("JobName"),
    partition: row.text("Partition"),
    ending,
    span: timing.first_best(),
    elapsed: timing.elapsed,
    time_limit: if has_limit { row.parse("Timelimit", units.parse_duration) } else { none },
    nodes: row.parse("AllocTRES", tres.parse_node_count),
    allocation: Allocation { reserved, capacity },
    cpu_time: row.parse("TotalCPU", units.parse_duration),
    max_rss: read_max_rss(row),
  }

  AttemptRecord { details: @read_details(row, attempt.span.start), attempt, timing }
}

fn RowReader.read_details(self, row: Row, start: Instant) -> Details? {
  if not timestamps.comes_twice(start, @local) { return none }
  Details {
    state: row.text("State"),
    nodes: @nodes.set_of(row.text("NodeList")).ids,
    cpu_time: row.parse("TotalCPU", units.parse_milliseconds),
    max_rss_bytes: units.parse_bytes(row.text("MaxRSS")),
  }
}

fn RowReader.read_step(edit self, row: Row, name: Str) -> StepRecord {
  timing = @read_timing(row)
  step = Step {
    name,
    span: timing.first_best(),
    busy: @read_busy_cores(row, timing.elapsed),
    lacks_cpu_time: row.text("TotalCPU").is_empty() and timing.elapsed > 0,
    memory_per_node: read_step_memory(row),
    memory_limit: tres.parse_memory_limit(row.text("AllocTRES")),
    is_out_of_memory: row.parse("State", parse_ending) is :out_of_memory,
    is_finished: true,
  }

  StepRecord { step, timing }
}

fn RowReader.read_unfinished_step(self, row: Row, name: Str) -> StepRecord {
  starts = @read_times(row, "Start")
  elapsed = row.parse("Elapsed", units.parse_duration)
  spans = starts.map(start => {
    end = Instant.of(start + elapsed) else fail bad_line("the step's time is impossibly long")
    Span { start, end }
  })

  step = Step {
    name,
    span: spans[0],
    busy: none,
    lacks_cpu_time: false,
    memory_per_node: none,
    memory_limit: tres.parse_memory_limit(row.text("AllocTRES")),
    is_out_of_memory: parse_ending(row.text("State")) is some(:out_of_memory),
    is_finished: false,
  }

  StepRecord { step, timing: Timing { possible: spans, elapsed } }
}

// An idle step's NodeList isn't read.
fn RowReader.read_busy_cores(edit self, row: Row, elapsed: Seconds) -> BusyCores? {
  millicores = try read_busy_millicores(row, elapsed)
  if millicores == 0 { return none }
  list = row.text("NodeList")
  nodes = @sets.get_or_insert_by(list, () => Frozen.of(@nodes.set_of(list)))
  BusyCores { millicores, nodes }
}

// TotalCPU covers all of the step's tasks. Its fraction matters, since a step may last one second.
fn read_busy_millicores(row: Row, elapsed: Seconds) -> Size? {
  if row.text("TotalCPU").is_empty() { return none }
  cpu_milliseconds = row.parse("TotalCPU", units.parse_milliseconds)
  if elapsed == 0 { none } else { cpu_milliseconds.ceil_div(elapsed) }
}

// MaxRSS is the peak of the step's largest task, and a node may have held several such tasks.
fn read_step_memory(row: Row) -> Mebibytes? {
  largest_task = try read_max_rss(row)
  tasks = row.parse("NTasks", units.parse_positive_count)
  tasks_per_node = tasks.ceil_div(row.parse("AllocTRES", tres.parse_node_count))
  memory = Mebibytes.of(i128(largest_task) * tasks_per_node)
    else fail bad_line("the step's memory is impossibly large")
  memory
}

fn read_max_rss(row: Row) -> Mebibytes? {
  if row.text("MaxRSS").is_empty() { none } else { row.parse("MaxRSS", units.parse_memory) }
}

fn RowReader.read_times(self, row: Row, column: Str) -> List<Instant> {
  row.parse(column, text => timestamps.readings(text, @local))
}

fn RowReader.read_timing(self, row: Row) -> Timing {
  timing = timestamps.timing(
    @read_times(row, "Start"),
    @read_times(row, "End"),
    row.parse("Elapsed", units.parse_duration),
  )
  timing else fail bad_line("End is before Start")
}

fn parse_ending(state: Str) -> Ending? {
  (word, _) = state.cut(' ')  // As in "CANCELLED by 1001".
  match word {
    "COMPLETED" => :completed
    "OUT_OF_MEMORY" => :out_of_memory
    "TIMEOUT" | "DEADLINE" => :out_of_time
    "FAILED" | "CANCELLED" | "NODE_FAIL" | "BOOT_FAIL" | "SPECIAL_EXIT" => :stopped
    "PREEMPTED" | "REQUEUED" | "REVOKED" => :stopped
    "RESIZING" => :resized
    else => none
  }
}
