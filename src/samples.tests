// Writes sacct's lines for tests. By default a job runs for the first hour of 2026 on a quarter of
// n1's cores, and keeps one of them busy.
import tzdata
import zone { Zone }
import ./calendar { Calendar, Span }
import ./drafts { Draft }
import ./nodes { Nodes }
import ./records { Records }
import ./runs { Run }
import ./sacct { Reader }
import ./workloads { Workload }

pub const nodes_file = """
  NODELIST|CPUS|MEMORY|GRES
  n1|32|131072|(null)
  n2|32|524288|gpu:4
  n3|32|131072|(null)
  n4|32|131072|(null)
  """

pub const header = "JobID|User|Account|JobName|Partition|State|Start|End|Elapsed|Timelimit|AllocTRES|NodeList|NTasks|TotalCPU|MaxRSS"

pub const new_year = 1_767_225_600
pub const hour = 3600

pub data Line {
  id: Text = "1",
  user: Text = "ann",
  lab: Text = "bio",
  name: Text = "align",
  partition: Text = "batch",
  state: Text = "COMPLETED",
  start: Int = 0,  // Seconds into 2026.
  seconds: Int = hour,
  suspended: Int = 0,  // Seconds between Start and End that Elapsed leaves out.
  limit: Text = "10:00:00",
  tres: Text = "cpu=8,mem=16G,node=1",
  nodes: Text = "n1",
  tasks: Text = "1",
  cpu: Text = "01:00:00",
  rss: Text = "",
}

pub fn clock(seconds: Int) -> Text { "{seconds / hour}:{seconds / 60 % 60}:{seconds % 60}" }

pub fn berlin() -> Zone { tzdata.load("Europe/Berlin") else panic("not a zone") }

fn timestamp(second: Int, local: Zone?) -> Text {
  place = local else return "{new_year + second}"
  place.format("%Y-%m-%dT%H:%M:%S", Moment.from_seconds(new_year + second))
}

// With a zone, Start and End are local times.
pub fn Line.written(self, local: Zone?) -> Text {
  end = @start + @seconds + @suspended
  "{@id}|{@user}|{@lab}|{@name}|{@partition}|{@state}|"
    + "{timestamp(@start, local)}|{timestamp(end, local)}|{clock(@seconds)}|{@limit}|"
    + "{@tres}|{@nodes}|{@tasks}|{@cpu}|{@rss}\n"
}

pub fn export(lines: [Line], local: Zone? = none) -> Text {
  "{header}\n" + lines.map(line => line.written(local)).join("")
}

pub fn cluster() -> Nodes {
  var nodes = Nodes()
  for line in nodes_file.lines() { nodes.add_line(line) }
  nodes
}

pub fn read_export(text: Str, local: Zone = Zone.new_utc()) -> Records {
  var draft = Draft()
  nodes = cluster()
  var reader = Reader(nodes, local)
  for line in text.lines() { reader.add_line(line, edit draft) }
  draft.finish()
}

pub fn records_of(lines: [Line]) -> Records { read_export(export(lines)) }

pub fn runs_from(lines: [Line]) -> List<Run> { runs.assemble(records_of(lines)) }

pub fn only_run(lines: [Line]) -> Run {
  [run] = runs_from(lines) else panic("expected one run")
  run
}

pub fn workload_of(lines: [Line]) -> Workload {
  [workload] = workloads.group(runs_from(lines)) else panic("expected one")
  workload
}

// December to February.
pub fn winter() -> Calendar {
  Calendar.covering(Span { start: new_year, end: new_year }, Zone.new_utc())
}

pub const wide_job = Line { tres: "cpu=64,mem=16G,node=4", nodes: "n[1-4]" }

// A job or a step that runs between two hours of the year.
pub fn work(id: Str, from: Int, to: Int, cpu: Str, rss: Str = "") -> Line {
  Line {
    id,
    start: from * hour,
    seconds: (to - from) * hour,
    limit: "1-00:00:00",
    tres: "cpu=16,mem=32G,node=1",
    cpu,
    rss,
  }
}

// Gives it 16 cores and 32G on each of a range of nodes.
pub fn Line.on_nodes(self, first: Int, last: Int) -> Line {
  count = last - first + 1
  Line {
    ..self,
    tres: "cpu={16 * count},mem={32 * count}G,node={count}",
    nodes: if count == 1 { "n{first}" } else { "n[{first}-{last}]" },
    tasks: "{count}",
  }
}

// It runs for an hour in February, and keeps 2 of its 16 cores busy.
pub const pipe = Line { ..work("1", 960, 961, "02:00:00", "1G"), name: "pipe" }

// Jobs with these ids, which start an hour apart. Each one's batch step has its MaxRSS.
pub fn Line.jobs(self, ids: Str) -> List<Line> {
  var lines = List<Line>()
  for at, id in ids.words().list() {
    start = @start + at * hour
    lines.push(Line { ..self, id, start, rss: "" })
    lines.push(Line { ..self, id: "{id}.batch", start })
  }

  lines
}

pub fn pending(id: Str, lab: Str) -> Text {
  "{id}|bo|{lab}|fit|batch|PENDING|Unknown|Unknown|00:00:00|01:00:00||None assigned||00:00:00|\n"
}
