// Decides whether a workload can safely ask for less of one thing: cores, memory or time.
import ./units { Amount, PositiveAmount, PositiveCount, unlimited }

pub type Percent = Int where 0 <= it <= 1000

// `max_time` is the most seconds that the queues allow.
pub data Policy { headroom: Percent, min_runs: PositiveCount, max_time: PositiveAmount? = none }

// What a run shows about one limit.
pub type Evidence =
  | sufficed      // It succeeded, and its use was measured.
  | killed        // It was killed for exceeding this limit.
  | inconclusive  // It ended some other way or wasn't measured, so it may need more than it used.

pub data Observation { requested: Amount, used: Amount, evidence: Evidence }

pub type Advice = lower(Amount) | keep(Reason)

pub table Reason | names_a_job: Bool | message: Str {
  killed         | true              | "a job was killed for exceeding it"
  too_few_runs   | false             | "too few successful, measured runs"
  needed         | true              | "nothing to spare above the peak"
  busiest_node   | true              | "its busiest node has nothing to spare"
  too_slow       | false             | "fewer cores could overrun the time limit"
  saves_nothing  | false             | "fewer would save nothing"
  over_max_time  | true              | "a job needs more than --max-time"
  resized        | true              | "a job was resized"
}

// A suggestion is a multiple of `step`.
pub fn advise(observations: [Observation], step: PositiveAmount, policy: Policy) -> Advice {
  // No run has been killed with as much.
  claim if result is :lower(amount) {
    every seen in observations {
      if seen.evidence is :killed { amount > seen.requested }
    }
  }

  // It's smaller than a request, and rests on enough successes. To Slurm, 0 would mean no limit.
  claim if result is :lower(amount) {
    amount > 0
      and observations.any(seen => amount < seen.requested)
      and observations.count(seen => seen.evidence is :sufficed) >= policy.min_runs
  }

  // It's the smallest amount that leaves every run its headroom, and it's made whenever that amount
  // is a saving and there are enough successes.
  claim if result is :lower(amount) {
    amount % step == 0
      and observations.all(seen => seen.has_room_in(amount, policy))
      and observations.any(seen => not seen.has_room_in(amount - step, policy))
  }

  claim if result is :keep(_)
      and observations.count(seen => seen.evidence is :sufficed) >= policy.min_runs {
    every amount: Amount {
      if amount % step == 0 and observations.all(seen => seen.has_room_in(amount, policy)) {
        observations.all(seen => amount >= seen.requested)
      }
    }
  }

  largest = observations.max_by(seen => seen.requested) else return :keep(:too_few_runs)

  // A tie goes to a kill, so that the reason doesn't depend on the order of the records.
  neediest = observations.max_by(seen => (seen.least_need(), seen.evidence is :killed))
    else panic("there's a largest")
  suggested = with_headroom(neediest.least_need(), step, policy.headroom)
  if suggested >= largest.requested {
    return :keep(if neediest.evidence is :killed { :killed } else { :needed })
  }

  if observations.count(seen => seen.evidence is :sufficed) < policy.min_runs {
    return :keep(:too_few_runs)
  }

  :lower(suggested)
}

// Whether the amount leaves the headroom above what the run used, and above a limit that killed it.
pub spec fn Observation.has_room_in(self, amount: Int, policy: Policy) -> Bool {
  policy.leaves_headroom(amount, max(@used, 1))
    and (@evidence is not :killed
      or (@requested > 0 and policy.leaves_headroom(amount, @requested + 1)))
}

pub spec fn Policy.leaves_headroom(self, amount: Int, need: Int) -> Bool {
  amount * 100 >= need * (100 + @headroom)
}

// Use is sampled, so the record of a killed run may show far less than the limit that it broke.
// If it had no limit, no amount is known to be enough.
pub fn Observation.need(self) -> Int {
  if @evidence is not :killed { return @used }
  if @requested == 0 { unlimited + 1 } else { max(@used, @requested + 1) }
}

fn Observation.least_need(self) -> Int { max(@need(), 1) }

fn with_headroom(need: Int, step: PositiveAmount, headroom: Percent) -> Int {
  (need * (100 + headroom)).ceil_div(100).round_up(step)
}
