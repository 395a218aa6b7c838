// The size of each node, from `sinfo --Node --format='%N|%c|%m|%G'`.
import ./columns { Header, bad_line }
import ./footprint { Millicores, Resources }
import ./hostlist
import ./units { Count, Mebibytes, parse_count, parse_positive_count }

pub type NodeId = u32

data Node { id: NodeId, size: Resources }

pub type Nodes { header: Header?, by_name: Map<Text, Node> }

// Lists that name the same nodes give equal sets, however they're written.
pub type NodeSet { pub readonly ids: List<NodeId> }
  claim every id in @ids { @ids.count(other => other == id) == 1 }

pub fn NodeSet.only(id: NodeId) -> NodeSet { NodeSet { ids: [id] } }

pub fn Nodes.new() -> Nodes { Nodes { header: none, by_name: Map() } }

pub fn Nodes.add_line(edit self, line: Str) {
  header = @header else {
    @header = Header(line, ["NODELIST", "CPUS", "MEMORY", "GRES"])
    return
  }

  row = header.row(line)
  name = row.text("NODELIST")
  if name.has('[') or name.has(',') { fail bad_line("expected one node, as sinfo --Node prints") }
  size = Resources {
    millicores: row.parse("CPUS", parse_positive_count) * 1000,
    memory: row.parse("MEMORY", parse_count),
    gpus: row.parse("GRES", count_gpus),
  }

  // sinfo lists a node once for each partition that it's in.
  node = Node { id: NodeId(@by_name.size), size }
  if @by_name.get_or_insert(name, node).size != size { fail bad_line("node {name} has two sizes") }
}

// Adds up the GPUs in a list such as gpu:a100:2(S:0,1),gpu:v100:1,shard:8.
fn count_gpus(list: Str) -> Count? {
  var total: Count = 0
  for entry in list.split(',') {
    if not entry.starts_with("gpu:") { continue }
    (without_sockets, _) = entry.cut('(')
    (_, count) = without_sockets.cut_last(':')
    total = try Count.of(total + try parse_count(try count))
  }

  total
}

// All that the nodes in a job's NodeList have between them.
pub fn Nodes.capacity(self, list: Str) -> Resources {
  var total = Resources { millicores: 0, memory: 0, gpus: 0 }
  for name in @names_in(list) {
    total =
      combined(total, @named(name).size) else fail bad_line("the nodes {list} are impossibly large")
  }

  total
}

pub fn Nodes.set_of(self, list: Str) -> NodeSet {
  var ids = Set<NodeId>()
  for name in @names_in(list) { ids.add(@named(name).id) }
  NodeSet { ids: ids.keys().sorted() }
}

fn Nodes.names_in(self, list: Str) -> List<Text> {
  hostlist.expand(list, @by_name.size) catch problem {
    fail match problem {
      :malformed => bad_line("can't read \"{list}\" as NodeList")
      :too_many => bad_line("the nodes file lacks some of {list}")
    }
  }
}

fn Nodes.named(self, name: Str) -> Node {
  @by_name.get(name) else fail bad_line("the nodes file lacks {name}")
}

fn combined(a: Resources, b: Resources) -> Resources? {
  Resources {
    millicores: try Millicores.of(a.millicores + b.millicores),
    memory: try Mebibytes.of(a.memory + b.memory),
    gpus: try Count.of(a.gpus + b.gpus),
  }
}
