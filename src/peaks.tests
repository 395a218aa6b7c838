import ./runs { MemoryUse }
import ./samples { Line, only_run, wide_job }

test "the peak adds up steps that overlap, and not steps that follow each other" {
  run = only_run([
    Line {},
    Line { id: "1.batch", rss: "1M" },
    Line { id: "1.0", seconds: 100, rss: "500M" },
    Line { id: "1.1", start: 100, seconds: 100, rss: "300M" },
    Line { id: "1.2", start: 150, seconds: each(0, 100), rss: "400M" },
  ])
  expect run.memory == MemoryUse {
    peak_per_node: 701,
    limit: :per_node(16_384),
    is_measured: true,
    is_exceeded: false,
  }
}

type Second = Int where 0 <= it <= 9

test "the peak matches a count that's made second by second" (steps: List<(Second, Second, u16)>) {
  var lines: List<Line> = [Line {}], held = List.filled(20, 0)
  for number, (start, seconds, memory) in steps {
    lines.push(Line { id: "1.{number}", start, seconds, rss: "{memory}M" })
    for second in start..start + max(seconds, 1) { held[second] += memory }
  }

  expect held.max() == only_run(lines).memory.peak_per_node
}

test "a step's reading counts once when its records differ in another" {
  step = Line { id: "1.0", cpu: "03:00:00", rss: "3G" }
  run = only_run([Line {}, step, each(Line { ..step, cpu: "" }, Line { ..step, rss: "" })])
  expect run.peak_cores == 3 and run.memory.peak_per_node == 3072
}

test "brief steps that did next to nothing don't count for a core each" {
  step = Line { id: "1.0", seconds: 1, cpu: "00:00.004" }
  expect only_run([Line {}, step, Line { ..step, id: "1.1" }]).peak_cores == 1
}

test "each step rounds up to a thousandth of a core before they're added" {
  third = Line { id: "1.0", seconds: 3, cpu: "00:01" }
  expect only_run([Line {}, third, Line { ..third, id: "1.1", cpu: "00:02" }]).peak_cores == 2
}

test "a run's average counts in full, even above its allocation" {
  expect only_run([Line { cpu: "09:00:00" }, Line { id: "1.0", cpu: "09:00:00" }]).peak_cores == 9
}

test "a step's share of a node rounds down, and the need up, within the allocation" {
  (cpu, nodes, need) =
    each(("00:03.002", "n[1-3]", 4), ("00:03.003", "n[1-3]", 5), ("00:17", "n4", 64))
  expect only_run([wide_job, Line { id: "1.0", seconds: 1, cpu, nodes }]).needed_cores == need
}

test "a step counts once on each node, however its records list them" {
  step = Line { id: "1.0", cpu: "06:00:00", nodes: "n[1-2]" }
  repeat = Line { ..step, nodes: each("n[1-2]", "n2,n1", "n1,n[1-2]"), rss: each("", "1G") }
  expect only_run([wide_job, repeat]).needed_cores == 12
  expect only_run([wide_job, step, repeat]).needed_cores == 12
}

test "a step's different readings add up on a node, even if their shares are equal" {
  step = Line { id: "1.0", seconds: 1, cpu: "00:06", nodes: "n[1-2]" }
  expect only_run([wide_job, step, Line { ..step, cpu: "00:06.001" }]).needed_cores == 24
}

test "records that differ only in their nodes don't raise the peak, or a one-node run's need" {
  step = Line { id: "1.0", cpu: "04:00:00", nodes: "n1" }
  (job, need) = each((Line {}, 4), (wide_job, 24))
  run = only_run([job, step, Line { ..step, nodes: "n[1-2]" }])
  expect run.peak_cores == 4 and run.needed_cores == need
}
