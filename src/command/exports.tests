// Exports that are cut off or empty, have a bad record, or overlap.
import server/scenarios { CommandResult, run_command, write_file }
import ./harness { Printout, refusal, sample_nodes, sample_report, with_cluster, with_sample }
import ../samples { Line, export, pipe, work }

fn export_ending_in_20g() -> Text {
  export(pipe.jobs("1 2 3") + Line { ..pipe, rss: "20971520K" }.jobs("4"))
}

fn incomplete(name: Str, line_number: Int) -> CommandResult {
  refusal(1, "{name}:{line_number}: the export is incomplete: its last line has no line break")
}

test "an export that's cut off in its last MaxRSS, or just after it, is refused" with scenarios {
  input = export_ending_in_20g().trim_suffix(each("20K\n", "\n"))
  with_cluster(() => {
    write_file("jobs", input)
    expect run_command("--nodes nodes jobs") == incomplete("jobs", 9)
    expect run_command("--nodes nodes", input: input) == incomplete("standard input", 9)
  })
}

type Route = only_file | first_file | last_file | pipe

fn Route.input_name(self) -> Str {
  if self is :pipe { "standard input" } else { "work" }
}

// Any other file is a good export with no records.
fn Route.run_on(self, input: [u8]) -> CommandResult {
  write_file("work", input)
  write_file("quiet", export([]))
  match self {
    :only_file => run_command("--nodes nodes work")
    :first_file => run_command("--nodes nodes work quiet")
    :last_file => run_command("--nodes nodes quiet work")
    :pipe => run_command("--nodes nodes", input: input)
  }
}

// How an editor may have saved a file.
data Encoding { has_byte_order_mark: Bool, has_crlf: Bool }

fn Encoding.encode(self, text: Str) -> Text {
  mark = if @has_byte_order_mark { "\u{feff}" } else { "" }
  mark + text.replace("\n", if @has_crlf { "\r\n" } else { "\n" })
}

type LineNumber = Int where 1 <= it <= 5

test "an export that stops anywhere within a line is refused, and at its end is read" (
  last: LineNumber,
  encoding: Encoding,
  route: Route,
) with scenarios {
  joined =
    export([Line { name: "é" }, Line { id: "1.0", rss: "2048M" }]) + export([Line { id: "2" }])
  lines = joined.lines().map(line => "{line}\n")
  plain = lines[..last].join("")
  whole = encoding.encode(plain)
  line_start = encoding.encode(lines[..last - 1].join("")).size
  with_cluster(() => {
    for size in line_start + 1..whole.size {
      expect route.run_on(whole.bytes[..size]) == incomplete(route.input_name(), last)
    }

    expect route.run_on(whole) == CommandResult { stdout: Route.only_file.run_on(plain).stdout }
  })
}

test "a cut-off record doesn't pass for part of a joined export's header" with scenarios {
  (earlier, _) = export_ending_in_20g().cut_text("4.batch|")
  with_cluster(() => {
    expect run_command("--nodes nodes", input: "{earlier}4.batch|{export([])}")
      == refusal(1, "standard input:9: can't read \"Start\" as Start")
  })
}

test "the nodes file may lack its last line break" (encoding: Encoding) with scenarios {
  with_sample(() => {
    write_file("nodes", encoding.encode(sample_nodes.trim_end()))
    expect run_command("--nodes nodes jobs") == CommandResult { stdout: sample_report }
  })
}

fn empty(name: Str) -> CommandResult { refusal(1, "{name}: the export is empty") }

test "an empty export is refused, even beside a good one" with scenarios {
  with_cluster(() => {
    write_file("jan", "")
    write_file("feb", export(pipe.jobs("1 2 3")))
    expect run_command("--nodes nodes jan feb") == empty("jan")
    expect run_command("--nodes nodes", input: "\n\n") == empty("standard input")
  })
}

test "a quiet month, and a blank last line with no line break, are accepted" with scenarios {
  with_cluster(() => {
    write_file("jan", export([]))
    write_file("feb", export_ending_in_20g() + "\n ")
    report = run_command("--nodes nodes", input: export_ending_in_20g()).stdout
    expect report.contains("32G       20G  24G\n")
    expect run_command("--nodes nodes jan feb") == CommandResult { stdout: report }
  })
}

table Blank       | characters: Str {
  space           | " "
  tab             | "\t"
  no_break_space  | "\u{a0}"
  carriage_return | "\r"
  line_break      | "\n"
}

test "blank lines alone are refused as empty, and around a header are a quiet month" (
  blanks: List<Blank>,
  encoding: Encoding,
  route: Route,
) with scenarios {
  blank = blanks.map(each => each.characters).join("")
  with_cluster(() => {
    expect route.run_on(encoding.encode(blank)) == empty(route.input_name())
    expect route.run_on(encoding.encode("{blank}\n{export([])}{blank}"))
      == CommandResult { stdout: "No finished jobs to report.\n" }
  })
}

test "a finished step's unreadable TotalCPU is a bad record" with scenarios {
  input = export([work("1", 0, 2, "12:00:00"), work("1.0", 1, each(1, 2), "lots", "1G")])
  with_cluster(() => {
    expect run_command("--nodes nodes", input: input)
      == refusal(1, "standard input:3: can't read \"lots\" as TotalCPU")
  })
}

test "a busy step's unknown node or unreadable NodeList is a bad record" with scenarios {
  (nodes, message) = each(
    ("n9", "the nodes file lacks n9"),
    ("n[1-9]", "the nodes file lacks some of n[1-9]"),
    ("None assigned", "the nodes file lacks None assigned"),
    ("n[1", "can't read \"n[1\" as NodeList"),
    ("", "can't read \"\" as NodeList"),
  )
  input = export([
    work("1", 0, 2, "04:00:00").on_nodes(1, 2),
    Line { ..work("1.0", 0, 2, "04:00:00", "1G"), nodes },
  ])
  with_cluster(() => {
    expect run_command("--nodes nodes", input: input) == refusal(1, "standard input:3: {message}")
  })
}

test "a bar in another column doesn't move a job to another lab" with scenarios {
  input = """
    JobID|JobName|User|Account|Partition|Constraints|State|Start|End|Elapsed|Timelimit|AllocTRES|NodeList|NTasks|TotalCPU|MaxRSS
    1|align|ann|bio|batch|intel|amd|COMPLETED|0|60|01:00|10:00|cpu=1,node=1|n1||01:00|
    """
  with_cluster(() => {
    expect run_command("--nodes nodes", input: "{input}\n") == refusal(
      1,
      "standard input:2: an extra | may be in Constraints, so export without that column",
    )
  })
}

test "a line break in a name is a bad record, until the two lines are joined" with scenarios {
  input = export([Line { name: "a\nb" }])
  with_cluster(() => {
    expect run_command("--nodes nodes", input: input)
      == refusal(1, "standard input:2: expected 15 cells, but found 4")
    expect run_command("--nodes nodes", input: input.replace("a\nb", "ab")).stdout
      .contains("ann: ab ")
  })
}

test "joined exports may overlap, with their columns in opposite orders" with scenarios {
  later = export(pipe.jobs("1 2")[2..] + Line { ..pipe, rss: "5G" }.jobs("3"))
  mirrored = later.lines().map(line => line.split('|').list().reversed().join("|") + "\n")
  input = export(pipe.jobs("1 2")) + mirrored.join("")
  with_cluster(() => {
    entry = Printout(run_command("--nodes nodes", input: input)).only_entry()
    expect entry.total == "total 172,800 48.0 42.0 1,104.0"
    expect entry.memory == "memory per node 32G 5G 6G"
  })
}

test "two exports that disagree on how a run ended are refused" with scenarios {
  with_cluster(() => {
    write_file("first", export(pipe.jobs("1")))
    write_file("second", export(Line { ..pipe, state: "TIMEOUT" }.jobs("1")))
    expect run_command("--nodes nodes first second")
      == refusal(1, "job 1: two records of the same run disagree")
  })
}
