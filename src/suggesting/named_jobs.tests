// Which job is named as holding a limit up.
import ../samples { Line, hour }
import ../suggestions { NeediestJobs, busy, neediest_of, two_nodes }

test "each limit has its own neediest job, however that ended" {
  expect neediest_of([
    Line { id: "1", cpu: "02:00:00" },
    Line { id: "2", rss: "2G", state: "FAILED" },
    Line { id: "3_1", seconds: 2 * hour },
    Line { id: "4", start: 9 * hour },
  ]) == NeediestJobs { cores: "1", memory_per_node: "2", time: "3_1" }
}

test "the neediest job for cores goes by its busiest node, and not its peak" {
  even = Line { ..two_nodes, cpu: "03:00:00" }
  uneven = [Line { ..two_nodes, id: "2" }, Line { id: "2.0", cpu: "02:00:00" }]
  expect neediest_of([even] + uneven).cores == "2"
}

test "a restart needs the time of all of its attempts" {
  restarted = [Line { state: "REQUEUED" }, Line { start: hour }]
  expect neediest_of(restarted + [Line { id: "2", start: hour, seconds: 7199 }]).time == "1"
}

test "a killed run needs just above its limit, and wins a tie" {
  killed = Line { id: "2", state: "OUT_OF_MEMORY", rss: "1G" }
  later = Line { start: hour, tres: "cpu=8,mem=17G,node=1" }
  expect neediest_of([killed, Line { ..later, rss: "16385M" }]).memory_per_node == "2"
  expect neediest_of([killed, Line { ..later, rss: "16386M" }]).memory_per_node == "1"
}

test "a run that was killed with no limit needs more than any other" {
  late = Line { id: "2", state: "TIMEOUT", limit: each("UNLIMITED", "00:00:00") }
  large = Line { id: "3", state: "OUT_OF_MEMORY", tres: "cpu=8,node=1" }
  expect neediest_of([busy, late, large])
    == NeediestJobs { cores: "1", memory_per_node: "3", time: "2" }
}

test "timeouts with no limit tie, however that's written" {
  (first, second) = each(("UNLIMITED", "00:00:00"), ("00:00:00", "UNLIMITED"))
  late = Line { state: "TIMEOUT", limit: first }
  expect neediest_of([late, Line { ..late, id: "2", start: hour, limit: second }]).time == "2"
}

test "other ties go to the latest End, and then the first id as text" {
  lines = [Line { id: "1", start: 1, state: "OUT_OF_MEMORY" }, Line { id: "9", seconds: 2 * hour }]
  expect neediest_of(lines).cores == "9"
  expect neediest_of(lines + [Line { id: "10", start: hour }]).cores == "10"
}

test "a run that used nothing doesn't tie with one that used a core" {
  expect neediest_of([Line {}, Line { id: "2", start: hour, cpu: "00:00:00" }]).cores == "1"
}
