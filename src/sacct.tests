import ./columns { BadLine }
import ./footprint { Resources }
import ./records { History }
import ./samples { Line, export, read_export, records_of }

const real_lines = """
  7_2|ann|bio|a|b|gpu|CANCELLED by 9|2026-01-01T00:00:00|2026-01-01T00:10:00|00:10:00|1-00:00:00|billing=8,cpu=8,gres/gpu:a100=1,gres/gpu=1,mem=1.50G,node=1|n2||09:59.500|
  7_2.batch||bio|batch||OUT_OF_MEMORY|2026-01-01T00:00:00|2026-01-01T00:10:00|00:10:00||cpu=8,mem=1.50G,node=1|n2|1|09:59.500|2048K
  7_[3-9%2]|ann|bio|a|gpu|PENDING|Unknown|Unknown|00:00:00|1-00:00:00||None assigned||00:00:00|
  8|ann|bio|a|gpu|CANCELLED by 9|2026-01-01T00:00:00|2026-01-01T00:00:00|00:00:00|UNLIMITED||None assigned||00:00:00|
  9|ann|bio|a|gpu|RUNNING|2026-01-01T00:00:00|Unknown|00:05:00|UNLIMITED|cpu=1,node=1|n1||00:00:00|
  9.batch||bio|batch||RUNNING|2026-01-01T00:00:00|Unknown|00:05:00||cpu=1,node=1|n1|1|00:00:00|
  """

test "sacct's lines become attempts and steps, and unfinished jobs are only counted" {
  records = read_export("{samples.header}\n{real_lines}")
  expect records.unfinished() == 3 and records.by_job.size == 4

  span = Span { start: samples.new_year, end: samples.new_year + 600 }
  expect records.by_job.get("7_2") == History {
    attempts: [
      Attempt {
        id: "7_2",
        user: "ann",
        lab: "bio",
        name: "a|b",
        partition: "gpu",
        ending: :stopped,
        span,
        elapsed: 600,
        time_limit: 86_400,
        nodes: 1,
        allocation: Allocation {
          reserved: Resources { millicores: 8000, memory: 1536, gpus: 1 },
          capacity: Resources { millicores: 32_000, memory: 524_288, gpus: 4 },
        },
        cpu_time: 600,
        max_rss: none,
      },
    ],
    steps: [
      Step {
        name: "batch",
        span,
        busy: BusyCores { millicores: 1000, nodes: Frozen.of(samples.cluster().set_of("n2")) },
        lacks_cpu_time: false,
        memory_per_node: 2,
        memory_limit: :per_node(1536),
        is_out_of_memory: true,
        is_finished: true,
      },
    ],
  }
}

test "a step's memory allows for all of its tasks on a node" {
  records = records_of([Line { id: "1.0", tres: "cpu=8,node=2", tasks: "5", rss: "100M" }])
  expect records.by_job.values()[0].steps[0].memory_per_node == 300
}

type GpusOfOneType = Int where 0 <= it <= 2

test "each GPU counts once, however AllocTRES lists it" (a100: GpusOfOneType, mig: GpusOfOneType) {
  total = "gres/gpu={a100 + mig}"
  first = "gres/gpu:a100={a100}"
  second = "gres/gpu:1g.5gb={mig}"
  for gpus in [total, "{first},{second}", "{first},{second},{total}", "{total},{first}"] {
    tres = "cpu=8,gres/gpumem=4G,{gpus},gres/gpuutil=90,gres/shard:a100=3,node=1"
    attempt = records_of([Line { tres, nodes: "n2" }]).by_job.values()[0].attempts[0]
    expect attempt.allocation.reserved.gpus == a100 + mig
  }
}

test "exports can be joined, each with its header" {
  expect read_export(export([Line {}]) + export([Line { id: "2" }])).by_job.size == 2
}

test "a joined export may have its columns in another order" {
  swapped =
    export([Line { id: "2", user: "bio", lab: "ann" }]).replace("User|Account", "Account|User")
  expect read_export(export([Line {}]) + swapped) == records_of([Line {}, Line { id: "2" }])
}

test "a joined export may have fewer columns" {
  wider = export([Line {}]).replace("\n", "|QOS\n")
  expect read_export(wider + export([Line { id: "2" }])) == records_of([Line {}, Line { id: "2" }])
}

test "only a completed job is a success, and only a broken limit is a kill" {
  (state, ending) = each(
    ("COMPLETED", Ending.completed),
    ("OUT_OF_MEMORY", :out_of_memory),
    (each("TIMEOUT", "DEADLINE"), :out_of_time),
    (each("FAILED", "CANCELLED", "NODE_FAIL", "BOOT_FAIL", "SPECIAL_EXIT"), :stopped),
    (each("PREEMPTED", "REQUEUED", "REVOKED"), :stopped),
    ("RESIZING", :resized),
  )
  expect records_of([Line { state }]).by_job.values()[0].attempts[0].ending == ending
}

test "a job is unfinished if either its state or its times say so" {
  expect records_of([Line { state: each("PENDING", "RUNNING", "SUSPENDED") }]).unfinished() == 1
  for time in [samples.new_year, samples.new_year + samples.hour] {
    for word in ["Unknown", "None"] {
      expect read_export(export([Line {}]).replace("{time}", word)).unfinished() == 1
    }
  }
}

fn refusal(line: Line) -> Text {
  _ = records_of([line]) catch BadLine { message } { return message }
  "accepted"
}

test "a record that makes no sense is refused" {
  expect refusal(Line { state: "OUT_OF_ME+" }) == "can't read \"OUT_OF_ME+\" as State"
  expect refusal(Line { suspended: -2 * samples.hour }) == "End is before Start"
  expect refusal(Line { limit: "long" }) == "can't read \"long\" as Timelimit"
  expect refusal(Line { tres: "node=1" }) == "can't read \"node=1\" as AllocTRES"
  expect refusal(Line { tres: "cpu=33,node=1" })
    == "the job holds more than the nodes file gives n1"
  expect refusal(Line { id: "1.0", tasks: "4000000000", rss: "1000P" })
    == "the step's memory is impossibly large"
}

test "a step's NodeList is read only if it has finished and kept cores busy" {
  step = Line { id: "1.0", nodes: "n9" }
  expect refusal(Line { ..step, cpu: "00:00.001" }) == "the nodes file lacks n9"
  expect refusal(Line { ..step, cpu: each("", "00:00:00") }) == "accepted"
  expect refusal(Line { ..step, seconds: 0 }) == "accepted"
  expect refusal(Line { ..step, state: "RUNNING" }) == "accepted"
}

type Position = Int where 0 <= it <= 14

// Moves JobName, and adds a Comment.
fn rearranged(line: Str, name: Str, name_at: Position, comment: Str, comment_at: Position) -> Text {
  var cells = line.trim_end().split('|').list()
  _ = cells.remove(3)
  cells.insert(name_at, name)
  cells.insert(comment_at, comment)
  cells.join("|") + "\n"
}

test "a line with extra bars is read rightly or refused" (name_at: Position, comment_at: Position) {
  header = rearranged(samples.header, "JobName", name_at, "Comment", comment_at)
  order = header.trim_end().split('|').filter(name => name is "JobName" | "State" | "Comment")
  for name in ["a", "a|b"] {
    for comment in ["c", "c|d", "None|None"] {
      text = header + rearranged(Line {}.written(none), name, name_at, comment, comment_at)
      records = read_export(text) catch BadLine { .. } {
        expect comment.has('|') or (name.has('|') and order[1] != "State")
        continue
      }

      expect records == records_of([Line { name }])
    }
  }
}

test "joined exports are each read by their own header" (layouts: List<(Position, Position)>) {
  name = "|{samples.header}|"  // A name mustn't pass for a header.
  var lines: List<Line> = [Line { id: "0", name }], text = export(lines)
  for number, (name_at, other_at) in layouts {
    line = Line { id: "{number + 1}" }
    text.add(rearranged(samples.header, "JobName", name_at, "QOS", other_at))
    text.add(rearranged(line.written(none), line.name, name_at, "normal", other_at))
    lines.push(line)
  }

  expect read_export(text) == records_of(lines)
  expect read_export(text).by_job.size == lines.size
}

test "a record that's cut anywhere is refused, whatever export is joined on" {
  record = each(Line {}, Line { id: "1.batch", rss: "20G" }, Line { state: "RUNNING" })
  line = record.written(each(none, some(Zone.new_utc())))
  next = each(export([]), export([Line { id: "2" }]))
  for size in 1..line.size {
    expect read_export(export([]) + line[..size] + next) fails BadLine { .. }
  }
}
