import zone { Zone }
import ./samples { Line, hour, records_of }

fn usage_by_month(line: Line) -> List<Usage> {
  [run] = runs.assemble(records_of([line])) else panic("expected one run")
  monthly_charges(run, Calendar.covering(run.attempt.span, Zone.new_utc()))
    .map(charge => charge.usage)
}

test "a run is split between its months, and its unspent time goes to the last" {
  // Half of the memory ties up 16 cores, and the eighth that's used would tie up 4.
  line = Line { start: -10, tres: "cpu=8,mem=64G,node=1", rss: "16G" }
  expect usage_by_month(line) == [
    Usage { core_seconds: 80, tied_up: 160_000, idle: 120_000 },
    Usage {
      core_seconds: 8 * 3590,
      tied_up: 16_000 * 3590,
      idle: 12_000 * 3590,
      unspent: 16_000 * 9 * hour,
    },
  ]
}

test "what wasn't measured, or was exceeded, isn't idle" {
  line = each(
    Line { cpu: "00:00:00", rss: "1G" },
    Line { cpu: "09:00:00", rss: "1G" },
    Line { tres: "cpu=1,mem=64G,node=1" },
    Line { tres: "cpu=1,mem=64G,node=1", rss: "65G" },
    Line { tres: "cpu=1,mem=64G,node=1", rss: "1G", state: "OUT_OF_MEMORY" },
  )
  expect usage_by_month(line)[0].idle == 0
}

test "only a success with time left over has unspent time" {
  line = each(Line { state: "FAILED" }, Line { limit: "UNLIMITED" }, Line { limit: "00:59:00" })
  expect usage_by_month(line)[0].unspent == 0
}
