// Reads a record's AllocTRES, a list such as billing=8,cpu=8,gres/gpu=1,mem=32G,node=1.
import ./footprint { Resources }
import ./records { MemoryLimit }
import ./units { Count, PositiveCount }

pub fn parse_resources(tres: Str) -> Resources? {
  Resources {
    millicores: (try units.parse_positive_count(try value_of(tres, "cpu"))) * 1000,
    memory: try units.parse_memory(value_of(tres, "mem") else "0"),
    gpus: try parse_gpus(tres),
  }
}

// A cluster may account for GPUs in total, by type, or both.
fn parse_gpus(tres: Str) -> Count? {
  if value_of(tres, "gres/gpu") is some(total) { return units.parse_count(total) }

  var gpus: Count = 0
  for entry in tres.split(',') {
    if not entry.starts_with("gres/gpu:") { continue }
    (_, count) = entry.cut('=')
    gpus = try Count.of(gpus + try units.parse_count(try count))
  }

  gpus
}

pub fn parse_memory_limit(tres: Str) -> MemoryLimit {
  listed = value_of(tres, "mem") else return :unlisted
  memory = units.parse_memory(listed) else return :unreadable
  nodes = parse_node_count(tres) else return :unreadable
  if memory == 0 { :unlisted } else { :per_node(memory.ceil_div(nodes)) }
}

pub fn parse_node_count(tres: Str) -> PositiveCount? {
  units.parse_positive_count(try value_of(tres, "node"))
}

fn value_of(tres: Str, wanted: Str) -> Str? {
  for entry in tres.split(',') {
    (name, value) = entry.cut('=')
    if name == wanted { return value }
  }

  none
}
