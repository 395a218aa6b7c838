// The terms that the claims on peaks use. They go by the steps as they were read, and not by the
// lists that the code makes of them.
part of peaks

// Each item once.
spec fn without_repeats<T: Exact>(items: [T]) -> [T] {
  claim every item in items { result.count_of(item) == 1 }
  claim every item in result { items.count_of(item) > 0 }

  last = items.last() else return []
  earlier = items[..items.size - 1]
  without_repeats(earlier) + if earlier.count_of(last) > 0 { [] } else { [last] }
}

spec fn readings(steps: [Step], used: fn(Step) -> Size?) -> [Load] {
  steps.filter_map(step => Load { step: step.name, span: step.span, amount: try used(step) })
}

// The memory per node of the steps that were running in this second.
pub spec fn memory_at(second: Int, steps: [Step]) -> Int {
  total_at(second, without_repeats(readings(steps, step => step.memory_per_node)))
}

pub spec fn millicores_at(second: Int, steps: [Step]) -> Int {
  total_at(second, without_repeats(readings(steps, step => step.busy?.millicores)))
}

// The millicores that they kept busy on one node, if each was spread evenly over its own.
pub spec fn share_at(node: NodeId, second: Int, steps: [Step]) -> Int {
  without_repeats(busy_readings(steps)).sum(reading => share_of(node, second, reading.1, reading.2))
}

spec fn busy_readings(steps: [Step]) -> [(Str, Span, BusyCores)] {
  steps.filter_map(step => (step.name[..], step.span, try step.busy))
}

spec fn share_of(node: NodeId, second: Int, span: Span, busy: BusyCores) -> Int {
  is_running = span.start <= second < max(span.end, span.start + 1)
  if is_running and busy.nodes.ids.has(node) { busy.millicores / busy.nodes.ids.size } else { 0 }
}
