// jobwaste --nodes FILE [RECORDS...]
//
// Reads the files and prints the report. No other module touches the outside world.
import cli
import io
import system
import time { YearMonth }
import zone { Zone }
import ./advice { Percent, Policy }
import ./columns { BadLine }
import ./nodes { Nodes }
import ./render
import ./report { Period, Ranking, Settings }
import ./runs { BadJob }
import ./sacct { Records }
import ./units { PositiveCount }

// Ranks each lab's workloads by what they reserved but didn't use, and suggests smaller requests.
data Options {
  records: List<cli.File>,      // what sacct --parsable2 printed; standard input if there are none
  nodes: cli.File,              // what sinfo --Node --format='%N|%c|%m|%G' printed
  lab: Text?,                   // report on this account alone
  from: YearMonth?,             // the first month to count
  to: YearMonth?,               // the last month to count
  top: PositiveCount = 5,       // how many workloads to show for each lab
  rank: Ranking = :idle,        // which kind of waste to rank by
  headroom: Percent = 20,       // how far above the peak to suggest
  min_runs: PositiveCount = 3,  // how many successful runs a suggestion needs
} where not (from is some(first) and to is some(last) and first > last), "--from is after --to"

Options is cli.Cli {
  records as "RECORDS",
  lab as "--lab ACCOUNT",
  from as "--from YYYY-MM",
  to as "--to YYYY-MM",
  rank as "--rank",
  headroom as "--headroom PERCENT"
}

type Failure = bad_input(Text) | unavailable(Text) | output_lost(Text)

// Skips blank lines. Reads standard input if there's no file.
fn read_lines(file: cli.File?, handle: fn(Str) fails BadLine) {
  name = file?.text() else "standard input"
  var line_number = 0
  io.reader_or_stdin(file?.path()).each_line(bytes => {
    line_number += 1
    line = bytes.utf8_lossy()  // A job's name can be any bytes.
    if not line.is_blank() { handle(line) }
  }) catch e {
    fail match e {
      BadLine(bad) => Failure.bad_input("{name}:{line_number}: {bad.message}")
      io.Error(error) => Failure.unavailable("{error}")
    }
  }
}

fn read_records(options: Options, local: Zone) -> Records {
  var nodes = Nodes(), records = Records {}
  read_lines(options.nodes, line => nodes.add_line(line))
  if options.records.is_empty() { read_export(none, nodes, local, edit records) }
  for file in options.records { read_export(file, nodes, local, edit records) }
  records
}

fn read_export(file: cli.File?, nodes: Nodes, local: Zone, edit records: Records) {
  var reader = sacct.Reader(nodes, local)
  read_lines(file, line => reader.add_line(line, edit records))
}

fn run(options: Options) {
  local = zone.local(system.time_zone()) catch e { fail Failure.unavailable("{e}") }
  settings = Settings {
    period: Period { from: options.from, to: options.to },
    ranking: options.rank,
    policy: Policy { headroom: options.headroom, min_runs: options.min_runs },
  }

  records = read_records(options, local)
  var findings = report.build(records, local, settings) catch BadJob(job) {
    fail Failure.bad_input("job {job.id}: {job.problem.message}")
  }

  if options.lab is some(wanted) { findings.labs.retain(lab => lab.name == wanted) }
  io.with_stdout(print => print(render.report_text(findings, options.top))) catch e {
    fail Failure.output_lost("the output is incomplete: {e}")
  }
}

// Prints the message on standard error, with any control characters escaped, and returns the code.
fn report_error(exit_code: u8, message: Str) -> u8 {
  io.report(exit_code, "jobwaste: {system.unquoted_line(message)}")
}

fn main() -> u8 {
  options = cli.read<Options>("jobwaste") catch e { return cli.report(e) }
  run(options) catch failure {
    return match failure {
      :bad_input(message) => report_error(1, message)
      :unavailable(message) => report_error(2, message)
      :output_lost(message) => report_error(3, message)
    }
  }

  0
}
