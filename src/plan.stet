// Ranks workloads by what a smaller request would save, and sets apart those that are held back.
import zone { Zone }
import ./advice { Policy }
import ./calendar { Calendar }
import ./records { Records }
import ./report { Ranking, Settings }
import ./runs
import ./savings { Ledger }
import ./suggestions { Suggestion }
import ./workloads { Identity, Workload }

// There's an entry for each of the chosen labs' workloads that ran in the period.
pub data Plan { kind: Ranking, entries: List<Entry>, unfinished: Int }

// The saving and the waste are in millicore-seconds, of the plan's kind.
pub data Entry { identity: Identity, request: Suggestion, saving: i128, waste: i128 }

pub fn build(take records: Records, local: Zone, settings: Settings) -> Plan {
  claim if succeeds {
    every entry in result.entries { entry.saving <= entry.waste }
  }

  var plan = Plan {
    kind: settings.ranking,
    entries: [],
    unfinished: records.unfinished(settings.lab),
  }

  all_runs = runs.assemble(records)
  span = report.whole_span(all_runs) else return plan
  calendar = Calendar.covering(span, local)
  plan.entries =
    workloads.group(all_runs).filter_map(workload => entry_for(workload, calendar, settings))
  plan
}

pub fn Plan.savers(self) -> List<Entry> {
  @entries.filter(entry => entry.saving > 0).sorted_by(entry => (-entry.saving, entry.identity))
}

pub fn Plan.held_back(self) -> List<Entry> {
  @entries
    .filter(entry => entry.saving <= 0 and entry.waste > 0)
    .sorted_by(entry => (-entry.waste, entry.identity))
}

fn entry_for(workload: Workload, calendar: Calendar, settings: Settings) -> Entry? {
  // It never promises to save more than the report says that the workload wasted.
  claim if result is some(entry) {
    entry.saving <= entry.waste
      and entry.waste == workload.runs.sum(
        run => report.owed_in(settings.period, run, calendar, settings.ranking.measure())
      )
  }

  claim if result is some(entry) {
    entry.identity == workload.identity and entry.request.is_safe_for(workload, settings.policy)
  }

  if settings.lab is some(wanted) and workload.identity.lab != wanted { return none }
  ledger = Ledger(workload, calendar, settings.period)
  if ledger.is_empty() { return none }
  request = planned_request(workload, ledger, settings.policy)
  Entry {
    identity: workload.identity,
    request,
    saving: ledger.saving(settings.ranking, request),
    waste: ledger.waste(settings.ranking),
  }
}

// Fewer cores make a run slower, which is only worth it if they free more of its nodes.
fn planned_request(workload: Workload, ledger: Ledger, policy: Policy) -> Suggestion {
  claim result.is_safe_for(workload, policy)

  // Cores that are kept get no extra time.
  claim if result.cores.advice is :keep(_) and result.time.advice is :lower(_) {
    suggestions.is_least_time_on(
      workload.identity.shape.cores,
      result.time.uncapped(),
      workload,
      policy,
    )
  }

  suggested = suggestions.suggest(workload, policy)
  if suggested.cores.advice is :keep(_) { return suggested }
  on_all_cores = suggested.keeping_cores(:saves_nothing, workload, policy)
  is_worth_it = ledger.saving(:idle, suggested) > ledger.saving(:idle, on_all_cores)
  if is_worth_it { suggested } else { on_all_cores }
}
