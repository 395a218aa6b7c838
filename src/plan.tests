import time { YearMonth }
import ./advice { Advice }
import ./report { Period }
import ./samples { Line, hour, records_of, winter, workload_of }

const policy = Policy { headroom: 20, min_runs: 1 }

fn cores_and_time(lines: [Line], period: Period = Period {}) -> (Advice, Advice) {
  workload = workload_of(lines)
  request = planned_request(workload, Ledger(workload, winter(), period), policy)
  (request.cores.advice, request.time.advice)
}

// It keeps 1 of its 8 cores busy. The report suggests 2, and 100 minutes.
const wide = Line { rss: "1G" }
const on_all_cores: (Advice, Advice) = (:keep(:saves_nothing), :lower(75 * 60))

test "fewer cores that save idle time are planned, with their extra time" {
  expect cores_and_time([wide]) == (:lower(2), :lower(100 * 60))
}

test "cores are kept, with no extra time, if a GPU or the memory decides the share" {
  expect cores_and_time([Line { ..wide, nodes: "n2", tres: "cpu=8,gres/gpu=1,mem=16G,node=1" }])
    == on_all_cores
  expect cores_and_time([Line { tres: "cpu=8,mem=64G,node=1", rss: "40G" }]) == on_all_cores
}

test "cores are kept if fewer would save exactly as much" {
  // Half an hour on 6 cores becomes 40 minutes on 2, in which 18G still ties up 4.5.
  job = Line { seconds: 1800, cpu: "00:30:00" }
  expect cores_and_time([Line { ..job, tres: "cpu=6,mem=18G,node=1" }]).0 == :keep(:saves_nothing)
  expect cores_and_time([Line { ..job, tres: "cpu=6,mem=18431M,node=1" }]).0 == :lower(2)
}

test "fewer cores save nothing in a period with no success" {
  lines = [Line { ..wide, start: -hour }, Line { ..wide, id: "2", state: "FAILED" }]
  expect cores_and_time(lines, Period { from: YearMonth { year: 2026, month: 1 } }) == on_all_cores
}

test "cores that the report keeps have the report's reason" {
  expect cores_and_time([Line { ..wide, limit: "01:30:00" }]) == (:keep(:too_slow), :lower(75 * 60))
}

const defaults = Settings { period: Period {}, ranking: :idle, policy }

fn names(entries: [Entry]) -> Text {
  entries.map(entry => "{entry.identity.lab}/{entry.identity.name}").join(" ")
}

fn lists(lines: [Line], settings: Settings = defaults) -> (Text, Text) {
  plan = build(records_of(lines), Zone.new_utc(), settings)
  (names(plan.savers()), names(plan.held_back()))
}

test "the first list goes by saving, and the second by waste, across all labs" {
  lines = [
    Line { ..wide, id: "1", name: "a" },
    Line { ..wide, id: "2", name: "a", state: "FAILED", seconds: 3 * hour },
    Line { ..wide, id: "3", name: "b", lab: "chem", seconds: 2 * hour },
    Line { ..wide, id: "4", name: "c", state: "FAILED" },
    Line { ..wide, id: "5", name: "d", state: "FAILED", seconds: 2 * hour },
    Line { ..wide, id: "6", name: "busy", cpu: "08:00:00", limit: "20:00:00" },
  ]
  expect lists(lines) == ("chem/b bio/a", "bio/d bio/c")
  expect lists(lines, Settings { ..defaults, lab: "chem" }) == ("chem/b", "")
  expect lists(lines, Settings { ..defaults, ranking: :unspent }) == ("bio/busy bio/a chem/b", "")
}

test "ties go by lab, user, name, then shape" {
  job = Line { ..wide, state: each("COMPLETED", "FAILED") }
  (savers, held_back) = lists([
    Line { ..job, id: "1", user: "bo", name: "a" },
    Line { ..job, id: "2", name: "c", partition: "a" },
    Line { ..job, id: "3", name: "b" },
    Line { ..job, id: "4", lab: "art", user: "cy", name: "d" },
  ])
  expect savers + held_back == "art/d bio/b bio/c bio/a"
}

test "a workload that would lose by its request is held back" {
  tight = Line { tres: "cpu=1,mem=8G,node=1", rss: "7800M" }
  expect lists([tight, Line { id: "2", state: "FAILED", tres: "cpu=1,mem=64G,node=1" }])
    == ("", "bio/align")
}
