// Decides whether a workload can safely ask for less of one thing: cores, memory or time.
import ./needs { Evidence, Observation, neediest }
import ./units { Amount, PositiveAmount, PositiveCount }

pub type Percent = Int where 0 <= it <= 1000

// `max_time` is the most seconds that the queues allow.
pub data Policy { headroom: Percent, min_runs: PositiveCount, max_time: PositiveAmount? = none }

pub type Advice = lower(Amount) | keep(Reason)

pub table Reason | names_a_job: Bool | message: Str {
  killed         | true              | "a job was killed for exceeding it"
  too_few_runs   | false             | "too few successful, measured runs"
  needed         | true              | "nothing to spare above the peak"
  busiest_node   | true              | "its busiest node has nothing to spare"
  too_slow       | false             | "fewer cores could overrun the time limit"
  saves_nothing  | false             | "fewer would save nothing"
  over_max_time  | true              | "a job needs more than --max-time"
  resized        | true              | "a job was resized"  // It went on with another shape.
  earlier_part   | true              | "a job was resized"  // It needed more before that.
}

// The advice, and the job whose need decided it, unless there were no runs.
pub data Verdict { advice: Advice, held_by: Str? }

// A suggestion is a multiple of `step`.
pub fn advise(observations: [Observation], step: PositiveAmount, policy: Policy) -> Verdict {
  // It's smaller than a request, and rests on enough successes. To Slurm, 0 would mean no limit.
  claim if result.advice is :lower(amount) {
    amount > 0
      and observations.any(seen => amount < seen.requested)
      and observations.count(seen => seen.evidence is :sufficed) >= policy.min_runs
  }

  // It's the smallest amount that leaves every run its headroom, and it's made whenever that amount
  // is a saving and there are enough successes.
  claim if result.advice is :lower(amount) {
    amount % step == 0
      and observations.all(seen => has_room_in(seen, amount, policy))
      and observations.any(seen => not has_room_in(seen, amount - step, policy))
  }

  claim if result.advice is :keep(_)
      and observations.count(seen => seen.evidence is :sufficed) >= policy.min_runs {
    every amount: Amount {
      if amount % step == 0 and observations.all(seen => has_room_in(seen, amount, policy)) {
        observations.all(seen => amount >= seen.requested)
      }
    }
  }

  own = neediest(observations, seen => seen.need) else return kept(:too_few_runs, none)
  largest = observations.max_by(seen => seen.requested)?.requested else panic("one is the neediest")
  if policy.request_for(own.need, step) >= largest {
    is_needed_at_peak = observations.any(seen => policy.request_for(seen.peak, step) >= largest)
    return kept(why_none_is_spare(own.evidence, is_needed_at_peak), own.job)
  }

  if observations.count(seen => seen.evidence is :sufficed) < policy.min_runs {
    return kept(:too_few_runs, own.job)
  }

  // A job's earlier part is the reason only if the workload's own runs would allow less.
  earlier = observations.max_by(seen => seen.need_before_resize)?.need_before_resize
    else panic("one is the neediest")
  suggested = policy.request_for(max(own.need, earlier), step)
  if suggested < largest {
    return Verdict { advice: :lower(suggested), held_by: own.job }
  }

  kept(:earlier_part, neediest(observations, seen => seen.need_before_resize)?.job)
}

fn kept(reason: Reason, held_by: Str?) -> Verdict { Verdict { advice: :keep(reason), held_by } }

table why_none_is_spare(of_neediest: Evidence, is_needed_at_peak: Bool) -> Reason {
  :killed | _     => :killed
  _       | true  => :needed
  _       | false => :busiest_node
}

fn Policy.request_for(self, need: Amount, step: PositiveAmount) -> Int {
  (max(need, 1) * (100 + @headroom)).ceil_div(100).round_up(step)
}

// Whether the amount leaves the headroom above all that the run and its job's earlier parts needed.
pub spec fn has_room_in(seen: Observation, amount: Int, policy: Policy) -> Bool {
  policy.leaves_headroom(amount, max(seen.need, 1))
    and policy.leaves_headroom(amount, seen.need_before_resize)
}

pub spec fn Policy.leaves_headroom(self, amount: Int, need: Int) -> Bool {
  amount * 100 >= need * (100 + @headroom)
}
