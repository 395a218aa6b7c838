// Runs the real main on a simulated machine, and reads what it printed.
import server/scenarios { CommandResult, run_command }
import ../main
import ../samples { Line, export }

const cluster = """
  NODELIST|CPUS|MEMORY|GRES
  n1|64|262144|(null)
  n2|64|262144|(null)
  n3|64|262144|(null)
  n4|64|262144|(null)
  g1|64|262144|gpu:4
  """

pub const sample_nodes: Str = embed "../../sample/nodes.txt"
pub const sample_jobs: Str = embed "../../sample/jobs.txt"
pub const sample_report: Str = embed "../../sample/report.txt"

// The machine starts with one file, named nodes.
pub fn with_nodes(nodes: Str, scene: fn()) {
  scenarios.run(main.main, autostart: false, files: [("nodes", nodes)], scene)
}

pub fn with_cluster(scene: fn()) { with_nodes(cluster, scene) }

// The sample's export is in the file named jobs.
pub fn with_sample(scene: fn()) {
  with_nodes(sample_nodes, () => {
    scenarios.write_file("jobs", sample_jobs)
    scene()
  })
}

pub fn printed(options: Str) -> Text { run_command("--nodes nodes jobs {options}").stdout }

pub fn refusal(exit_code: u8, message: Str) -> CommandResult {
  CommandResult { exit_code, stderr: "jobwaste: {message}\n" }
}

// What a successful command printed above any legend, split at its blank lines.
pub type Printout { paragraphs: List<Text> }

pub fn Printout.new(result: CommandResult) -> Printout {
  expect result.exit_code == 0 and result.stderr == ""
  (above_legend, _) = result.stdout.cut_text("\n\nTied up: ")
  Printout { paragraphs: above_legend.split_text("\n\n").map(paragraph => copy paragraph) }
}

// Its lines, without their padding.
pub fn Printout.rows(self) -> List<Text> {
  @paragraphs.join("\n").lines().map(row => row.words().list().join(" "))
}

// All that follows the first lab's heading and months, as it was printed.
fn Printout.workloads(self) -> [Text] { @paragraphs[2..] }

// The rows of a report that has one workload.
pub data Entry { total: Text, waste: Text, runs: Text, cores: Text, memory: Text, time: Text }

pub fn Printout.only_entry(self) -> Entry {
  expect @workloads().size == 1
  [.., total, _, waste, runs, _, cores, memory, time] = @rows() else panic("expected a workload")
  Entry { total, waste, runs, cores, memory, time }
}

// The only workload's waste, and then its rows for cores, memory and time.
pub fn entry_for(lines: [Line], options: Str = "--min-runs 1") -> List<Text> {
  scenarios.write_file("work", export(lines))
  entry = Printout(run_command("--nodes nodes work {options}")).only_entry()
  [entry.waste, entry.cores, entry.memory, entry.time]
}

pub fn expect_workloads(lines: [Line], options: Str, expected: Str) {
  with_cluster(() => {
    printout = Printout(run_command("--nodes nodes {options}", input: export(lines)))
    expect printout.workloads().join("\n\n") == expected
  })
}

pub fn expect_plan(input: Str, options: Str, expected: Str) {
  with_cluster(() => {
    expect run_command("--nodes nodes --plan {options}", input: input)
      == CommandResult { stdout: "{expected}\n" }
  })
}
