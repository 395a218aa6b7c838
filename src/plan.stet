// Ranks workloads by what a smaller request would save, and sets apart those that are held back.
import ./advice { Policy }
import ./savings { Ledger }
import ./suggestions { Suggestion }
import ./workloads { Workload }

// Fewer cores make a run slower, which is only worth it if they free more of its nodes.
pub fn planned_request(workload: Workload, ledger: Ledger, policy: Policy) -> Suggestion {
  suggested = suggestions.suggest(workload, policy)
  if suggested.cores.advice is :keep(_) { return suggested }
  on_all_cores = suggested.keeping_cores(:saves_nothing, workload, policy)
  is_worth_it = ledger.saving(:idle, suggested) > ledger.saving(:idle, on_all_cores)
  if is_worth_it { suggested } else { on_all_cores }
}
