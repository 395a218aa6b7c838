// Adds up the charges for each workload and lab, and ranks them.
import time { YearMonth }
import zone { Zone }
import ./advice { Policy }
import ./calendar { Calendar, Span }
import ./charges { Usage }
import ./footprint { Resource }
import ./runs { Run }
import ./sacct { Records }
import ./suggestions { Suggestion }
import ./workloads { Identity, Workload }

pub type Ranking = idle | unspent

// Both ends are included.
pub data Period { from: YearMonth? = none, to: YearMonth? = none }

fn Period.has(self, month: YearMonth) -> Bool { (@from else month) <= month <= (@to else month) }

pub data Settings { period: Period, ranking: Ranking, policy: Policy }

pub data Report { labs: List<Lab>, unfinished: Int }

pub data Lab {
  name: Text,
  usage: Usage = Usage {},
  by_month: Map<YearMonth, Usage> = Map(),
  sources: List<Source> = [],
}

// A workload as a source of waste.
pub data Source {
  identity: Identity,
  suggestion: Suggestion,
  usage: Usage = Usage {},
  runs: Int = 0,
  restarts: Int = 0,
  successes: Int = 0,
  runs_by_resource: Map<Resource, Int> = Map(),
}

pub fn build(take records: Records, local: Zone, settings: Settings) -> Report {
  unfinished = records.unfinished()
  Report { labs: ranked_labs(runs.assemble(records), local, settings), unfinished }
}

fn ranked_labs(take all_runs: List<Run>, local: Zone, settings: Settings) -> List<Lab> {
  calendar = Calendar.covering(whole_span(all_runs) else return [], local)
  var by_name = Map<Text, Lab>()
  for workload in workloads.group(all_runs) {
    name = workload.identity.lab
    by_name.get_or_insert(name, Lab { name }).add(workload, calendar, settings)
  }

  var labs = by_name.values().filter(lab => not lab.sources.is_empty())
  labs.sort_by(lab => (rank(lab.usage, settings.ranking), lab.name[..]))
  for edit lab in labs {
    lab.sources.sort_by(source => (rank(source.usage, settings.ranking), source.identity))
  }

  labs
}

fn whole_span(all_runs: [Run]) -> Span? {
  first = try all_runs.min_by(run => run.attempt.span.start)
  last = try all_runs.max_by(run => run.attempt.span.end)
  Span { start: first.attempt.span.start, end: last.attempt.span.end }
}

// The most wasteful sorts first.
fn rank(usage: Usage, ranking: Ranking) -> (i128, i128) {
  match ranking {
    :idle => (-usage.idle, -usage.unspent)
    :unspent => (-usage.unspent, -usage.idle)
  }
}

fn Lab.add(edit self, workload: Workload, calendar: Calendar, settings: Settings) {
  // A peak or a kill outside the period still holds the suggestion up.
  suggestion = suggestions.suggest(workload, settings.policy)
  var source = Source { identity: workload.identity, suggestion }
  for run in workload.runs {
    due = charges.monthly_charges(run, calendar)
      .filter(charge => settings.period.has(calendar.months[charge.month]))
    if not due.is_empty() { source.count(run) }
    for charge in due {
      source.usage.add(charge.usage)
      @by_month.get_or_insert(calendar.months[charge.month], Usage {}).add(charge.usage)
    }
  }

  if source.runs == 0 { return }
  @usage.add(source.usage)
  @sources.push(source)
}

fn Source.count(edit self, run: Run) {
  @runs += 1
  if run.is_restart { @restarts += 1 }
  if run.is_success() { @successes += 1 }
  @runs_by_resource.increment(charges.footprint_of(run).resource)
}
