// Works out what one run held and wasted in each month.
import ./calendar { Calendar }
import ./footprint { Footprint, Resources }
import ./runs { Run }

// All but `core_seconds` are in millicore-seconds of the nodes' share that was tied up.
pub data Usage {
  core_seconds: i128 = 0,  // Of the cores that were allocated.
  tied_up: i128 = 0,
  idle: i128 = 0,
  unspent: i128 = 0,  // What the rest of the time limit would have tied up.
}

// With this, one claim can speak of all four.
pub type Measure = core_seconds | tied_up | idle | unspent

pub spec fn Usage.amount(self, measure: Measure) -> Int {
  match measure {
    :core_seconds => @core_seconds
    :tied_up => @tied_up
    :idle => @idle
    :unspent => @unspent
  }
}

pub fn Usage.add(edit self, other: Usage) {
  claim every measure: Measure {
    @amount(measure) == (old self).amount(measure) + other.amount(measure)
  }

  @core_seconds += other.core_seconds
  @tied_up += other.tied_up
  @idle += other.idle
  @unspent += other.unspent
}

// The month is given by its position in the calendar.
pub data Charge { month: Size, usage: Usage }

// What a run owes for the month at this position in the calendar.
pub spec fn owed(run: Run, calendar: Calendar, month: Int, measure: Measure) -> Int {
  opaque

  span = run.attempt.span
  held = footprint_of(run)
  is_last = calendar.has_second(month, max(span.end - 1, span.start))
  match measure {
    :core_seconds => run.attempt.cores() * calendar.overlap(span, month)
    :tied_up => held.tied_up * calendar.overlap(span, month)
    :idle => held.idle * calendar.overlap(span, month)
    :unspent => if is_last { held.tied_up * unspent_seconds(run) } else { 0 }
  }
}

// There's one charge for each of a stretch of months, and the run owes nothing for any other.
pub spec fn are_charges_of(run: Run, calendar: Calendar, charges: [Charge]) -> Bool {
  charges.size > 0
    and charges[0].month + charges.size <= calendar.months.size
    and (every at, charge in charges { charge.month == charges[0].month + at })
    and (every charge in charges {
      every measure: Measure {
        charge.usage.amount(measure) == owed(run, calendar, charge.month, measure)
      }
    })
    and every month in 0..calendar.months.size {
      charges[0].month <= month < charges[0].month + charges.size
        or every measure: Measure { owed(run, calendar, month, measure) == 0 }
    }
}

pub fn monthly_charges(run: Run, calendar: Calendar) -> List<Charge> {
  // Each month gets exactly the core-seconds that passed in it, and together they're the whole run.
  claim every charge in result {
    charge.usage.core_seconds
      == run.attempt.cores() * calendar.overlap(run.attempt.span, charge.month)
  }

  claim result.sum(charge => charge.usage.core_seconds)
    == run.attempt.cores() * run.attempt.span.seconds()

  // Nobody is charged for more waste than they tied up.
  claim every charge in result { 0 <= charge.usage.idle <= charge.usage.tied_up }

  claim are_charges_of(run, calendar, result)

  held = footprint_of(run)
  pieces = calendar.split(run.attempt.span)
  last = pieces[pieces.size - 1]
  pieces.map(piece => Charge {
    month: piece.month,
    usage: Usage {
      core_seconds: i128(run.attempt.cores()) * piece.seconds,
      tied_up: i128(held.tied_up) * piece.seconds,
      idle: i128(held.idle) * piece.seconds,
      unspent: if piece.month == last.month {
        i128(held.tied_up) * unspent_seconds(run)
      } else {
        0
      },
    },
  })
}

pub fn footprint_of(run: Run) -> Footprint { run.attempt.allocation.footprint(used_resources(run)) }

// How much of its reservation a run used. What wasn't measured counts as used, since nothing shows
// that it was wasted. That includes GPUs.
fn used_resources(run: Run) -> Resources {
  attempt = run.attempt
  var used = attempt.allocation.reserved
  if run.is_cpu_measured() {
    used.millicores = min(used.millicores, (attempt.cpu_time * 1000).ceil_div(attempt.elapsed))
  }

  if run.memory.is_measured and not run.memory.is_exceeded {
    used.memory = Int(min(i128(used.memory), i128(run.memory.peak_per_node) * attempt.nodes))
  }

  used
}

// A run that was cut short might have needed all of its time.
fn unspent_seconds(run: Run) -> Int {
  limit = run.attempt.time_limit else return 0
  if run.is_success() and limit > run.total_elapsed { limit - run.total_elapsed } else { 0 }
}
