import time { YearMonth }
import ./advice { Policy }
import ./samples { Line, hour, winter, workload_of }

const policy = Policy { headroom: 20, min_runs: 1 }
const core_hour = 1000 * hour
const january = YearMonth { year: 2026, month: 1 }

// What the report's suggestion saves, in millicore-seconds.
fn saved(kind: Ranking, lines: [Line], period: Period = Period {}) -> i128 {
  workload = workload_of(lines)
  Ledger(workload, winter(), period).saving(kind, suggestions.suggest(workload, policy))
}

// Its memory ties up 16 cores. The suggested 12G would tie up 3, with a limit of 75 minutes.
const roomy = Line { tres: "cpu=1,mem=64G,node=1", rss: "10G" }

// It keeps 1 of its 8 cores busy, and 2 are suggested.
const wide = Line { rss: "1G" }

test "fewer cores are held for longer" {
  // An hour on 8 cores becomes 82.5 minutes on 2, and a limit of 10 hours becomes 100 minutes.
  expect saved(:idle, [wide]) == 8 * core_hour - 2000 * 4950
  expect saved(:unspent, [wide]) == 72 * core_hour - 2000 * (6000 - 4950)
}

test "memory that isn't lowered can decide the new share" {
  expect saved(:idle, [Line { ..wide, rss: "" }]) == 8 * core_hour - 4000 * 4950
}

test "only a successful run saves anything" {
  lines = [roomy, Line { ..roomy, id: "2", state: each("FAILED", "REQUEUED") }]
  expect saved(:idle, lines) == 13 * core_hour
  expect saved(:unspent, lines) == 144 * core_hour - 3000 * 900
}

test "a resized run leaves nothing to save" {
  expect saved(each(:idle, :unspent), [roomy, Line { ..roomy, id: "2", state: "RESIZING" }]) == 0
}

test "a run that asked for less than is planned takes from the saving" {
  small = Line { id: "2", tres: "cpu=1,mem=4G,node=1", rss: "1G", limit: "01:01:00" }
  expect saved(:idle, [roomy, small]) == (13 - 2) * core_hour
  expect saved(:unspent, [roomy, small]) == saved(:unspent, [roomy]) + 1000 * 60 - 3000 * 900
}

test "a run that wasn't measured left nothing idle, so it saves none" {
  expect saved(:idle, [roomy, Line { ..roomy, id: "2", rss: "" }]) == 13 * core_hour
}

test "a run with no unspent time saves none, and costs none" {
  spent = Line { ..roomy, id: "2", limit: each("UNLIMITED", "01:00:00", "00:59:00") }
  expect saved(:unspent, [roomy, spent]) == saved(:unspent, [roomy])
}

test "a run keeps its own limit if the time isn't lowered" {
  late = Line { ..roomy, id: "2", state: "TIMEOUT", limit: "20:00:00" }
  expect saved(:unspent, [roomy, late]) == 13 * 9 * core_hour
}

test "a run takes no more memory than its nodes have" {
  // 240G frees 17 cores' worth of n2, and takes the other half of n1.
  large = Line { id: "2", nodes: "n2", tres: "cpu=1,mem=512G,node=1", rss: "200G" }
  expect saved(:idle, [roomy, large]) == (17 - 16) * core_hour
}

test "a restart's new limit is spent from its first attempt" {
  // Two hours become 165 minutes, of a limit of 200.
  lines = [Line { ..wide, state: "REQUEUED" }, Line { ..wide, start: hour }]
  expect saved(:unspent, lines) == 64 * core_hour - 2000 * 35 * 60
  expect saved(:idle, lines) == saved(:idle, [wide])
}

test "time that a run spent suspended is lengthened too" {
  expect saved(:idle, [Line { ..wide, suspended: hour }]) == 2 * saved(:idle, [wide])
}

test "only the seconds in the period count, and their extra time is rounded once" {
  crossing = [Line { ..wide, start: -1 }]
  until_december = Period { to: january.plus_months(-1) }
  expect saved(:idle, crossing, until_december) == 8000 * 1 - 2000 * 2
  expect saved(:idle, crossing, Period { from: january }) == 8000 * 3599 - 2000 * 4949
  expect saved(:idle, crossing) == 8000 * 3600 - 2000 * 4950

  expect saved(:unspent, crossing, until_december) == 0
  expect saved(:unspent, crossing, Period { from: january }) == saved(:unspent, [wide])
}
