// jobwaste --nodes FILE [RECORDS...]
//
// Reads the files and prints the report or the plan. No other module touches the outside world.
import cli
import io
import system
import time { YearMonth }
import zone { Zone }
import ./advice { Percent, Policy }
import ./columns { BadLine, bad_line }
import ./drafts { Draft }
import ./nodes { Nodes }
import ./plan
import ./records { Records }
import ./render
import ./report { Period, Ranking, Settings }
import ./runs { BadJob }
import ./sacct
import ./units { PositiveCount, QueueLimit }

// Ranks each lab's workloads by what they reserved but didn't use, and suggests smaller requests.
data Options {
  records: List<cli.File>,      // what sacct --parsable2 printed; standard input if there are none
  nodes: cli.File,              // what sinfo --Node --format='%N|%c|%m|%G' printed
  lab: Text?,                   // report on this account alone
  from: YearMonth?,             // the first month to count
  to: YearMonth?,               // the last month to count
  top: PositiveCount = 5,       // how many workloads to show for each lab, or list of the plan
  rank: Ranking = :idle,        // which kind of waste to rank by
  headroom: Percent = 20,       // how far above the peak to suggest
  min_runs: PositiveCount = 3,  // how many successful runs a suggestion needs
  max_time: QueueLimit?,        // the longest time to suggest, as HH:MM:SS or D-HH:MM:SS
  plan: Bool,                   // show what each suggestion would save, in place of the report
} where not (from is some(first) and to is some(last) and first > last), "--from is after --to"

Options is cli.Cli {
  records as "RECORDS",
  lab as "--lab ACCOUNT",
  from as "--from YYYY-MM",
  to as "--to YYYY-MM",
  rank as "--rank",
  headroom as "--headroom PERCENT",
  max_time as "--max-time TIME"
}

type Failure = bad_input(Text) | unavailable(Text) | output_lost(Text)

fn input_name(file: cli.File?) -> Str { file?.text() else "standard input" }

// Skips blank lines, and passes each of the others with whether a line break ended it. Reads
// standard input if there's no file.
fn read_lines(file: cli.File?, handle: fn(Str, Bool) fails BadLine) {
  var line_number = 0
  {
    var input = io.reader_or_stdin(file?.path()), start = input.position()
    while input.read_until('\n') is some(bytes) {
      has_line_break = input.position() - start > bytes.size
      start = input.position()
      line_number += 1
      line = line_text(bytes, is_first: line_number == 1, has_line_break)
      if not line.is_blank() { handle(line, has_line_break) }
    }
  } catch e {
    fail match e {
      BadLine(bad) => Failure.bad_input("{input_name(file)}:{line_number}: {bad.message}")
      io.Error(error) => Failure.unavailable("{error}")
    }
  }
}

// Drops a file's byte-order mark, and the CR of a CR LF.
fn line_text(bytes: [u8], is_first: Bool, has_line_break: Bool) -> Text {
  unmarked = if is_first { bytes.strip_prefix("\u{feff}") else bytes } else { bytes }
  bare = if has_line_break { unmarked.strip_suffix("\r") else unmarked } else { unmarked }
  bare.utf8_lossy()  // A job's name can be any bytes.
}

fn read_records(options: Options, local: Zone) -> Records {
  var nodes = Nodes(), draft = Draft()

  // People edit this file by hand, so it may lack its last line break.
  read_lines(options.nodes, (line, _) => nodes.add_line(line))
  if options.records.is_empty() { read_export(none, nodes, local, edit draft) }
  for file in options.records { read_export(file, nodes, local, edit draft) }
  draft.finish()
}

fn read_export(file: cli.File?, nodes: Nodes, local: Zone, edit draft: Draft) {
  var reader = sacct.Reader(nodes, local), is_empty = true
  read_lines(file, (line, has_line_break) => {
    // What's left of a line may still be readable, with a smaller number in its last cell.
    if not has_line_break {
      fail bad_line("the export is incomplete: its last line has no line break")
    }

    reader.add_line(line, edit draft)
    is_empty = false
  })

  // sacct prints a header even for a month with no jobs.
  if is_empty {
    fail Failure.bad_input("{input_name(file)}: the export is empty")
  }
}

fn run(options: Options) {
  local = zone.local(system.time_zone()) catch e { fail Failure.unavailable("{e}") }
  settings = Settings {
    lab: options.lab,
    period: Period { from: options.from, to: options.to },
    ranking: options.rank,
    policy: Policy {
      headroom: options.headroom,
      min_runs: options.min_runs,
      max_time: options.max_time?.seconds,
    },
  }

  records = read_records(options, local)
  text = {
    if options.plan {
      render.plan_text(plan.build(records, local, settings), options.top)
    } else {
      render.report_text(report.build(records, local, settings), options.top)
    }
  } catch BadJob(job) {
    fail Failure.bad_input("job {job.id}: {job.problem.message}")
  }

  io.with_stdout(print => print(text)) catch e {
    fail Failure.output_lost("the output is incomplete: {e}")
  }
}

// Prints the message on standard error, with any control characters escaped, and returns the code.
fn report_error(exit_code: u8, message: Str) -> u8 {
  io.report(exit_code, "jobwaste: {system.unquoted_line(message)}")
}

pub fn main() -> u8 {
  options = cli.read<Options>("jobwaste") catch e { return cli.report(e) }
  run(options) catch failure {
    return match failure {
      :bad_input(message) => report_error(1, message)
      :unavailable(message) => report_error(2, message)
      :output_lost(message) => report_error(3, message)
    }
  }

  0
}
