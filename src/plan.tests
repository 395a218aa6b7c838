import time { YearMonth }
import ./advice { Advice }
import ./report { Period }
import ./samples { Line, winter, workload_of }

const policy = Policy { headroom: 20, min_runs: 1 }

fn cores_and_time(lines: [Line], period: Period = Period {}) -> (Advice, Advice) {
  workload = workload_of(lines)
  request = planned_request(workload, Ledger(workload, winter(), period), policy)
  (request.cores.advice, request.time.advice)
}

// It keeps 1 of its 8 cores busy. The report suggests 2, and 100 minutes.
const wide = Line { rss: "1G" }
const on_all_cores: (Advice, Advice) = (:keep(:saves_nothing), :lower(75 * 60))

test "fewer cores that save idle time are planned, with their extra time" {
  expect cores_and_time([wide]) == (:lower(2), :lower(100 * 60))
}

test "cores are kept, with no extra time, if a GPU or the memory decides the share" {
  expect cores_and_time([Line { ..wide, nodes: "n2", tres: "cpu=8,gres/gpu=1,mem=16G,node=1" }])
    == on_all_cores
  expect cores_and_time([Line { tres: "cpu=8,mem=64G,node=1", rss: "40G" }]) == on_all_cores
}

test "cores are kept if fewer would save exactly as much" {
  // Half an hour on 6 cores becomes 40 minutes on 2, in which 18G still ties up 4.5.
  job = Line { seconds: 1800, cpu: "00:30:00" }
  expect cores_and_time([Line { ..job, tres: "cpu=6,mem=18G,node=1" }]).0 == :keep(:saves_nothing)
  expect cores_and_time([Line { ..job, tres: "cpu=6,mem=18431M,node=1" }]).0 == :lower(2)
}

test "fewer cores save nothing in a period with no success" {
  lines = [Line { ..wide, start: -samples.hour }, Line { ..wide, id: "2", state: "FAILED" }]
  expect cores_and_time(lines, Period { from: YearMonth { year: 2026, month: 1 } }) == on_all_cores
}

test "cores that the report keeps have the report's reason" {
  expect cores_and_time([Line { ..wide, limit: "01:30:00" }]) == (:keep(:too_slow), :lower(75 * 60))
}
