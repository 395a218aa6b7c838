// Estimates what a smaller request would have saved, by replaying a workload's runs with it.
import ./calendar { Calendar }
import ./charges { Measure, Usage }
import ./footprint { Allocation, Millicores }
import ./report { Period, Ranking }
import ./runs { Run }
import ./suggestions { Suggestion }
import ./units { Amount }
import ./workloads { Workload }

// What a workload was charged in a period.
pub type Ledger { highest_pace: Amount, charged: List<ChargedRun> }

// The seconds and the usage are those in the period.
type ChargedRun { run: read Run, seconds: Amount, usage: Usage }
  claim @usage.idle >= 0 and @usage.unspent >= 0

pub fn Ledger.new(workload: Workload, calendar: Calendar, period: Period) -> Ledger {
  claim every measure: Measure {
    result.total(measure)
      == workload.runs.sum(run => report.owed_in(period, run, calendar, measure))
  }

  Ledger {
    highest_pace: suggestions.highest_pace(workload),
    charged: workload.runs.filter_map(run => ChargedRun {
      run,
      usage: try report.usage_due(run, calendar, period),
      seconds: period.seconds_of(run.attempt.span, calendar),
    }),
  }
}

pub fn Ledger.is_empty(self) -> Bool { @charged.is_empty() }

pub spec fn Ledger.total(self, measure: Measure) -> Int {
  @charged.sum(each => each.usage.amount(measure))
}

pub fn Ledger.waste(self, kind: Ranking) -> i128 {
  claim result == @total(kind.measure())

  @charged.sum(each => each.waste(kind))
}

pub fn Ledger.saving(self, kind: Ranking, request: Suggestion) -> i128 {
  claim result <= @total(kind.measure())

  @charged.sum(each => each.saving(kind, request, @highest_pace))
}

fn ChargedRun.waste(self, kind: Ranking) -> i128 {
  match kind {
    :idle => @usage.idle
    :unspent => @usage.unspent
  }
}

// This is negative if the run would have cost more.
fn ChargedRun.saving(self, kind: Ranking, request: Suggestion, pace: Amount) -> i128 {
  claim result <= @usage.amount(kind.measure())

  if not @run.is_success() { return 0 }
  match kind {
    :idle => @idle_saving(request, pace)
    :unspent => @unspent_saving(request, pace)
  }
}

fn ChargedRun.idle_saving(self, request: Suggestion, pace: Amount) -> i128 {
  tied_up = i128(new_share(@run, request)) * request.with_extra_time(@seconds, pace)

  // What wasn't measured counts as used, so a run can free more than it left idle.
  min(@usage.tied_up - tied_up, @usage.idle)
}

fn ChargedRun.unspent_saving(self, request: Suggestion, pace: Amount) -> i128 {
  if @usage.unspent == 0 { return 0 }
  limit: Amount = match request.time.advice {
    :lower(time) => time
    :keep(_) => @run.attempt.time_limit else panic("only a limit leaves time unspent")
  }

  left = Amount(limit - request.with_extra_time(@run.total_elapsed, pace))
  @usage.unspent - i128(new_share(@run, request)) * left
}

// What the run would tie up if it took every value that's lowered, even where it asked for less.
fn new_share(run: Run, request: Suggestion) -> Millicores {
  capacity = run.attempt.allocation.capacity
  var reserved = run.attempt.allocation.reserved
  if request.cores.advice is :lower(cores) { reserved.millicores = cores * 1000 }
  if request.memory_per_node.advice is :lower(memory) {
    // The peak may come from a run on larger nodes.
    reserved.memory = Int(min(i128(memory) * run.attempt.nodes, i128(capacity.memory)))
  }

  Allocation { reserved, capacity }.tied_up()
}
