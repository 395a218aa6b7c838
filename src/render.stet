// Writes the report as text for a terminal or an e-mail.
import printf { replace_control_chars }
import unicode { format_table }
import ./charges { Usage }
import ./footprint { Resource }
import ./report { Lab, Report, Source }
import ./suggestions { Limit }
import ./units { Amount, PositiveCount }
import ./workloads { Identity }

// Shows the `top` largest sources of waste in each lab.
pub fn report_text(report: Report, top: PositiveCount) -> Text {
  var sections = report.labs.map(lab => lab_text(lab, top))
  sections.push(if sections.is_empty() { "No finished jobs to report.\n" } else { legend })
  if report.unfinished > 0 {
    sections.push("Left out: {report.unfinished.with_noun("job", "jobs")} with no finished run.\n")
  }

  sections.join("\n")
}

const legend = """
  Tied up: the largest share of its nodes' cores, memory or GPUs that a run held, in core-hours.
  Idle: the part of that which a request for just what it used would have left free.
  Unspent: what the rest of a successful run's time limit would have tied up.
  Peak cores: the most that a run, or its steps at one time, kept busy on average.
  Ask for memory with --mem, since --mem-per-cpu would shrink it along with the cores.

  """

fn lab_text(lab: Lab, top: PositiveCount) -> Text {
  var sections: List<Text> = ["=== Lab {replace_control_chars(lab.name)} ===\n", months_text(lab)]
  for index, source in lab.sources.first_items(top) {
    sections.push(source_text(index + 1, source))
  }

  if lab.sources.size > top {
    sections.push(
      "{(lab.sources.size - top).with_noun("more workload", "more workloads")} not shown.\n"
    )
  }

  sections.join("\n")
}

fn months_text(lab: Lab) -> Text {
  var rows: List<List<Text>> = [["month", "allocated core-seconds", "tied up", "idle", "unspent"]]
  for entry in lab.by_month.entry_list().sorted_by(entry => entry.key) {
    rows.push(usage_row("{entry.key}", entry.value))
  }

  rows.push(usage_row("total", lab.usage))
  format_table(rows, [:left, :right, :right, :right, :right])
}

fn usage_row(label: Str, usage: Usage) -> List<Text> {
  [
    label,
    usage.core_seconds.text().with_commas(),
    core_hours(usage.tied_up),
    core_hours(usage.idle),
    core_hours(usage.unspent),
  ]
}

fn source_text(rank: Int, source: Source) -> Text {
  usage = source.usage
  details = "{core_hours(usage.idle)} of {core_hours(usage.tied_up)} core-hours idle, "
    + "and {core_hours(usage.unspent)} unspent.\n{runs_text(source)}\n{limits_text(source)}"
  "{rank}. {title(source.identity)}\n" + details.lines().map(line => "   {line}\n").join("")
}

fn title(identity: Identity) -> Text {
  shape = identity.shape
  var size = "{shape.nodes.with_noun("node", "nodes")}, {shape.cores.with_noun("core", "cores")}"
  if shape.gpus > 0 { size += ", {shape.gpus.with_noun("GPU", "GPUs")}" }
  replace_control_chars("{identity.user}: {identity.name} ({shape.partition}, {size})")
}

fn runs_text(source: Source) -> Text {
  resources = Resource.all.filter_map(resource => {
    count = try source.runs_by_resource.get(resource)
    "{resource.label} in {count.with_noun("run", "runs")}"
  })

  "{source.runs.with_noun("run", "runs")} ({source.successes.with_commas()} successful, "
    + "{source.restarts.with_noun("restart", "restarts")}). Tied up {resources.join(", ")}."
}

fn limits_text(source: Source) -> Text {
  rows: List<List<Text>> = [
    ["", "asked", "peak", "suggested"],
    limit_row("cores", source.suggestion.cores, count => "{count}"),
    limit_row("memory per node", source.suggestion.memory_per_node, units.format_memory),
    limit_row("time", source.suggestion.time, format_time_limit),
  ]
  format_table(rows, [:left, :right, :right, :left])
}

fn limit_row(label: Str, limit: Limit, format: fn(Amount) -> Text) -> List<Text> {
  var asked = format(limit.least_request)
  if limit.largest_request > limit.least_request { asked += " to {format(limit.largest_request)}" }
  suggested = match limit.advice {
    :lower(amount) => format(amount)
    :keep(reason) => "no less: {reason.message}"
  }

  // With no reading at all, a 0 would say that nothing is needed.
  peak = if limit.peak == 0 { "-" } else { format(limit.peak) }
  [label, asked, peak, suggested]
}

fn format_time_limit(seconds: Amount) -> Text {
  if seconds == units.unlimited { "no limit" } else { units.format_duration(seconds) }
}

fn core_hours(millicore_seconds: i128) -> Text {
  tenths =
    millicore_seconds.div_round(1000 * 3600 / 10, :half_up) else panic("the divisor is positive")
  "{(tenths / 10).text().with_commas()}.{tenths % 10}"
}

expect core_hours(0) == "0.0"
expect core_hours(3_599_820_000) == "1,000.0"
