// Adds up the charges for each workload and lab, and ranks them.
import time { YearMonth }
import zone { Zone }
import ./advice { Policy }
import ./calendar { Calendar, Span }
import ./charges { Charge, Measure, Usage }
import ./footprint { Resource }
import ./records { Records }
import ./runs { Run }
import ./suggestions { Suggestion }
import ./workloads { Identity, Workload }

part report_terms, proofs/report

pub type Ranking = idle | unspent

// Both ends are included.
pub data Period { from: YearMonth? = none, to: YearMonth? = none }

fn Period.has(self, month: YearMonth) -> Bool { (@from else month) <= month <= (@to else month) }

pub fn Period.seconds_of(self, span: Span, calendar: Calendar) -> Int {
  calendar.split(span)
    .sum(piece => if @has(calendar.months[piece.month]) { piece.seconds } else { 0 })
}

pub data Settings { lab: Text? = none, period: Period, ranking: Ranking, policy: Policy }

pub data Report { labs: List<Lab>, unfinished: Int }

pub data Lab {
  name: Text,
  usage: Usage = Usage {},
  by_month: Map<YearMonth, Usage> = Map(),
  sources: List<Source> = [],
}

// A workload as a source of waste.
pub data Source {
  identity: Identity,
  suggestion: Suggestion,
  usage: Usage = Usage {},
  runs: Int = 0,
  restarts: Int = 0,
  successes: Int = 0,
  runs_by_resource: Map<Resource, Int> = Map(),
}

pub fn build(take records: Records, local: Zone, settings: Settings) -> Report {
  unfinished = records.unfinished(settings.lab)
  all_runs = runs.assemble(records)
  span = whole_span(all_runs) else return Report { labs: [], unfinished }
  var labs = ranked_labs(all_runs, Calendar.covering(span, local), settings)
  if settings.lab is some(wanted) { labs.retain(lab => lab.name == wanted) }
  Report { labs, unfinished }
}

fn ranked_labs(take all_runs: List<Run>, calendar: Calendar, settings: Settings) -> List<Lab> {
  // Each of a lab's months, and its total, is the sum of what its runs owe in the period.
  claim every name: Text, cell: Cell {
    cell.shown_for(name, result) == cell.owed_by_lab(name, old all_runs, calendar, settings.period)
  }

  // A lab is listed once, and its total is also the sum of its sources.
  claim result.all_distinct(lab => lab.name) and every lab in result { lab.adds_up() }

  var labs = labs_of(all_runs, calendar, settings).filter(lab => not lab.sources.is_empty())
  labs.sort_by(lab => (rank(lab.usage, settings.ranking), lab.name[..]))
  spec ranked = labs
  for edit lab in labs {
    invariant labs.size == ranked.size
    invariant every i, each in labs {
      each.name == ranked[i].name
        and each.usage == ranked[i].usage
        and identical(each.by_month, ranked[i].by_month)
        and each.adds_up()
    }

    lab.sources.sort_by(source => (rank(source.usage, settings.ranking), source.identity))
  }

  labs
}

fn labs_of(take all_runs: List<Run>, calendar: Calendar, settings: Settings) -> List<Lab> {
  claim every name: Text, cell: Cell {
    cell.shown_for(name, result) == cell.owed_by_lab(name, old all_runs, calendar, settings.period)
  }

  claim result.all_distinct(lab => lab.name) and every lab in result { lab.adds_up() }

  groups = workloads.group(all_runs)
  var by_name = Map<Text, Lab>()
  for at, workload in groups {
    invariant every key, lab in by_name { lab.name == key and lab.adds_up() }
    invariant every name: Text, cell: Cell {
      cell.shown_for(name, by_name.values())
        == groups[..at].sum(each => if each.identity.lab == name {
          cell.owed_by_all(each.runs, calendar, settings.period)
        } else {
          0
        })
    }

    owner = workload.identity.lab
    by_name.get_or_insert(owner, Lab { name: owner }).add(workload, calendar, settings)
  }

  prove every name: Text, cell: Cell {
    cell.shown_for(name, by_name.values())
      == cell.owed_by_lab(name, workloads.runs_in(groups), calendar, settings.period)
  } by {
    workloads_add_up(cell, name, groups, calendar, settings.period)
  }

  by_name.values()
}

pub fn whole_span(all_runs: [Run]) -> Span? {
  first = try all_runs.min_by(run => run.attempt.span.start)
  last = try all_runs.max_by(run => run.attempt.span.end)
  Span { start: first.attempt.span.start, end: last.attempt.span.end }
}

// The most wasteful sorts first.
fn rank(usage: Usage, ranking: Ranking) -> (i128, i128) {
  match ranking {
    :idle => (-usage.idle, -usage.unspent)
    :unspent => (-usage.unspent, -usage.idle)
  }
}

fn Lab.add(edit self, workload: Workload, calendar: Calendar, settings: Settings) {
  claim @name == old @name and if (old self).adds_up() { @adds_up() }
  claim every cell: Cell {
    @figure(cell)
      == (old self).figure(cell) + cell.owed_by_all(workload.runs, calendar, settings.period)
  }

  // The workload is listed with the suggestion for all of its runs, or isn't listed at all.
  claim identical(@sources, old @sources)
    or (@sources.last() is some(added)
      and identical(@sources, old @sources + [added])
      and added.identity == workload.identity
      and added.suggestion == suggestions.suggest(workload, settings.policy))

  // A peak or a kill outside the period still holds the suggestion up.
  suggestion = suggestions.suggest(workload, settings.policy)
  var source = Source { identity: workload.identity, suggestion }
  for at, run in workload.runs {
    invariant source.runs >= 0
      and (source.runs > 0 or (identical(@by_month, old @by_month) and source.usage == Usage {}))
    invariant every cell: Cell {
      @figure(cell) + (if cell.month is none { source.usage.amount(cell.measure) } else { 0 })
        == (old self).figure(cell)
          + cell.owed_by_all(workload.runs[..at], calendar, settings.period)
    }

    due = charges_due(run, calendar, settings.period)
    if not due.is_empty() { source.count(run) }
    spec before = self
    spec so_far = source.usage
    for done, charge in due {
      invariant done > 0 or (identical(@by_month, before.by_month) and source.usage == so_far)
      invariant every cell: Cell {
        @figure(cell)
            + (if cell.month is none {
              source.usage.amount(cell.measure) - so_far.amount(cell.measure)
            } else {
              0
            })
          == before.figure(cell) + cell.total_of(due[..done], calendar, settings.period)
      }

      source.usage.add(charge.usage)
      @by_month.get_or_insert(calendar.months[charge.month], Usage {}).add(charge.usage)
    }
  }

  if source.runs == 0 { return }
  @usage.add(source.usage)
  @sources.push(source)
}

fn charges_due(run: Run, calendar: Calendar, period: Period) -> List<Charge> {
  claim every charge in result { charge.usage.idle >= 0 and charge.usage.unspent >= 0 }
  claim every charge in result {
    calendar.months.get(charge.month) is some(month) and period.has(month)
  }

  claim every cell: Cell {
    cell.total_of(result, calendar, period) == cell.owed_by(run, calendar, period)
  }

  all = charges.monthly_charges(run, calendar)
  prove every cell: Cell {
    cell.total_of(all, calendar, period) == cell.owed_by(run, calendar, period)
  } by {
    charges_add_up(cell, run, calendar, period, all)
  }

  all.filter(charge => period.has(calendar.months[charge.month]))
}

// A run's total for the period, or none if it's outside it.
pub fn usage_due(run: Run, calendar: Calendar, period: Period) -> Usage? {
  claim if result is some(usage) { usage.idle >= 0 and usage.unspent >= 0 }
  claim every measure: Measure {
    (result else Usage {}).amount(measure) == owed_in(period, run, calendar, measure)
  }

  due = charges_due(run, calendar, period)
  if due.is_empty() { return none }
  var total = Usage {}
  for done, charge in due {
    invariant every measure: Measure {
      total.amount(measure) == Cell { month: none, measure }.total_of(due[..done], calendar, period)
    }

    total.add(charge.usage)
  }

  total
}

fn Source.count(edit self, run: Run) {
  @runs += 1
  if run.is_restart { @restarts += 1 }
  if run.is_success() { @successes += 1 }
  @runs_by_resource.increment(charges.footprint_of(run).resource)
}
