// Finds the highest sum of the loads that overlap in time.
import ./calendar { Span }
import ./nodes { NodeId, NodeSet }

// How much of one thing a step used while it ran.
pub data Load { step: Str, span: Span, amount: Size }

// Even a brief step counts for a second.
pub fn Load.end(self) -> Int {
  claim result == if @span.seconds() == 0 { @span.start + 1 } else { @span.end }

  max(@span.end, @span.start + 1)
}

pub spec fn total_at(second: Int, loads: [Load]) -> Int {
  loads.sum(load => if load.span.start <= second < load.end() { load.amount } else { 0 })
}

// Steps that run at the same time share the job's cores and memory, and may have peaked together.
// So they add up as if they were all on one node.
pub fn concurrent_peak(loads: [Load]) -> i128 {
  claim every second: Int { result >= total_at(second, loads) }

  pooled = loads.map(load => NodeLoad { per_node: load, nodes: one_node })
  busiest_node(pooled)
}

const one_node = NodeSet.only(0)

// How much a step used on each of its nodes.
pub data NodeLoad { per_node: Load, nodes: read NodeSet }

pub spec fn total_on(node: NodeId, second: Int, loads: [NodeLoad]) -> Int {
  loads.sum(load => {
    is_running = load.per_node.span.start <= second < load.per_node.end()
    if is_running and load.nodes.ids.has(node) { load.per_node.amount } else { 0 }
  })
}

data Change { time: Int, amount: Int, nodes: read NodeSet }

spec fn net_change_on(node: NodeId, second: Int, changes: [Change]) -> Int {
  changes.sum(change => {
    if change.time <= second and change.nodes.ids.has(node) { change.amount } else { 0 }
  })
}

spec fn held_on(node: NodeId, held: Map<NodeId, i128>) -> Int { held.get(node) else 0 }

// The highest sum, on any one node, of the loads that overlap in time.
pub fn busiest_node(loads: [NodeLoad]) -> i128 {
  claim every node: NodeId, second: Int { result >= total_on(node, second, loads) }

  var changes = List<Change>()
  for at, load in loads {
    invariant every node: NodeId, second: Int {
      net_change_on(node, second, changes) == total_on(node, second, loads[..at])
    }

    NodeLoad { per_node, nodes } = load
    changes.push(Change { time: per_node.span.start, amount: per_node.amount, nodes })
    changes.push(Change { time: per_node.end(), amount: -per_node.amount, nodes })
  }

  changes.sort_by(change => (change.time, change.amount))  // Ends come before starts.
  var held = Map<NodeId, i128>(), peak: i128 = 0
  for at, change in changes {
    invariant every node: NodeId, second: Int { peak >= net_change_on(node, second, changes[..at]) }
    invariant every node: NodeId, second: Int {
      if at == 0 or changes[at - 1].time <= second {
        held_on(node, held) == net_change_on(node, second, changes[..at])
      }
    }

    peak = max(peak, change.apply_to(edit held))
  }

  peak
}

// Returns the most that any of its nodes now holds.
fn Change.apply_to(self, edit held: Map<NodeId, i128>) -> i128 {
  claim every node in @nodes.ids { result >= held_on(node, held) }
  claim every node: NodeId {
    added = held_on(node, held) - held_on(node, old held)
    added == if @nodes.ids.has(node) { @amount } else { 0 }
  }

  var most: i128 = 0
  for at, id in @nodes.ids {
    invariant every node in @nodes.ids[..at] { most >= held_on(node, held) }
    invariant every node: NodeId {
      added = held_on(node, held) - held_on(node, old held)
      added == if @nodes.ids[..at].has(node) { @amount } else { 0 }
    }

    edit sum = held.get_or_insert(id, 0)
    sum += @amount
    most = max(most, sum)
  }

  most
}
