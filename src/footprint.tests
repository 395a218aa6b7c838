fn resources(cores: Int, gigabytes: Int, gpus: Count) -> Resources {
  Resources { millicores: cores * 1000, memory: gigabytes * 1024, gpus }
}

fn on_a_node(reserved: Resources, used: Resources) -> Footprint {
  Allocation { reserved, capacity: resources(64, 256, 4) }.footprint(used)
}

test "one core with half of the memory ties up half of the node" {
  expect on_a_node(resources(1, 128, 0), resources(1, 16, 0))
    == Footprint { resource: :memory, tied_up: 32_000, idle: 28_000 }
}

test "unused memory costs nothing while busy cores take a larger share" {
  expect on_a_node(resources(32, 64, 0), resources(32, 1, 0))
    == Footprint { resource: :cores, tied_up: 32_000, idle: 0 }
}

test "idle cores are only waste beyond the share that the memory in use needs" {
  expect on_a_node(resources(32, 64, 0), resources(1, 40, 0))
    == Footprint { resource: :cores, tied_up: 32_000, idle: 22_000 }
}

test "a job with all of the GPUs ties up the node" {
  expect on_a_node(resources(each(4, 64), 16, 4), resources(1, 1, 4))
    == Footprint { resource: :gpus, tied_up: 64_000, idle: 0 }
}

test "a tie between cores and memory goes to cores" {
  expect on_a_node(resources(16, 64, 0), resources(16, 64, 0)).resource == :cores
}
