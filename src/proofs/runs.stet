// The lemmas behind the claims on runs.
part of runs

// However repeats are dropped, the same items are left.
proof fn distinct_items<T: Exact>(distinct: [T], items: [T]) {
  require every i in 0..distinct.size {
    every j in 0..i { not identical(distinct[i], distinct[j]) }
  }

  require every item in items { distinct.count_of(item) > 0 }
  require every item in distinct { items.count_of(item) > 0 }
  claim is_permutation(distinct, without_repeats(items))

  prove every item in distinct { distinct.count_of(item) == 1 }
}

proof fn a_reading_counts(load: Load, loads: [Load]) {
  require loads.count_of(load) > 0
  claim total_at(load.span.start, loads) >= load.amount
}

proof fn covering_shows(run: Run, steps: [Step], step: Step) {
  require run.covers(steps), steps.count_of(step) > 0
  claim run.shows(step)

  if step.memory_per_node is some(amount) {
    load = Load { step: step.name, span: step.span, amount }
    all = readings(steps, each => each.memory_per_node)
    prove all.count_of(load) > 0
    a_reading_counts(load, without_repeats(all))
    prove memory_at(step.span.start, steps) >= amount
  }

  if step.busy is some(busy) {
    load = Load { step: step.name, span: step.span, amount: busy.millicores }
    all = readings(steps, each => each.busy?.millicores)
    prove all.count_of(load) > 0
    a_reading_counts(load, without_repeats(all))
    prove millicores_at(step.span.start, steps) >= busy.millicores
  }
}
