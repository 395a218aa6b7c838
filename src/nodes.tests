import ./columns { BadLine }

fn read_nodes(lines: [Str]) -> Nodes {
  var nodes = Nodes()
  nodes.add_line("NODELIST|CPUS|MEMORY|GRES")
  for line in lines { nodes.add_line(line) }
  nodes
}

test "a list's capacity is the sum of its nodes, which may differ or be listed twice" {
  nodes = read_nodes([
    "n1|8|1000|(null)",
    "n1|8|1000|(null)",
    "n2|16|4000|gpu:a100:2(S:0,1),gpu:1,shard:8",
  ])
  expect nodes.capacity("n1") == Resources { millicores: 8000, memory: 1000, gpus: 0 }
  expect nodes.capacity("n[1-2]") == Resources { millicores: 24_000, memory: 5000, gpus: 3 }
}

test "a node's size is never guessed" {
  nodes = read_nodes(["n1|8|1000|"])
  expect nodes.capacity("n2") fails BadLine { message: "the nodes file lacks n2" }
  expect nodes.capacity("n[1-2]") fails BadLine { message: "the nodes file lacks some of n[1-2]" }
  expect read_nodes(["n1|8|1|", "n1|9|1|"]) fails BadLine { message: "node n1 has two sizes" }
  expect read_nodes([each("n1|8+|1|", "n1|0|1|", "n1|8|1|gpu:a100", "n[1-2]|8|1|")]) fails BadLine {
    ..,
  }
}
