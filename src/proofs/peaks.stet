// The lemmas behind the claims on peaks.
part of peaks

// However repeats are dropped, the same items are left.
proof fn distinct_items<T: Exact>(distinct: [T], items: [T]) {
  require every i in 0..distinct.size {
    every j in 0..i { not identical(distinct[i], distinct[j]) }
  }

  require every item in items { distinct.count_of(item) > 0 }
  require every item in distinct { items.count_of(item) > 0 }
  claim is_permutation(distinct, without_repeats(items))

  prove every item in distinct { distinct.count_of(item) == 1 }
}

proof fn a_reading_counts(load: Load, loads: [Load]) {
  require loads.count_of(load) > 0
  claim total_at(load.span.start, loads) >= load.amount
}

pub proof fn a_step_counts(step: Step, steps: [Step]) {
  require steps.count_of(step) > 0
  claim if step.memory_per_node is some(amount) { memory_at(step.span.start, steps) >= amount }
  claim if step.busy is some(busy) { millicores_at(step.span.start, steps) >= busy.millicores }

  if step.memory_per_node is some(amount) {
    load = Load { step: step.name, span: step.span, amount }
    all = readings(steps, each => each.memory_per_node)
    prove all.count_of(load) > 0
    a_reading_counts(load, without_repeats(all))
  }

  if step.busy is some(busy) {
    load = Load { step: step.name, span: step.span, amount: busy.millicores }
    all = readings(steps, each => each.busy?.millicores)
    prove all.count_of(load) > 0
    a_reading_counts(load, without_repeats(all))
  }
}
