// Writes the report or the plan as text for a terminal or an e-mail.
import printf { replace_control_chars }
import unicode { format_table }
import ./charges { Usage }
import ./footprint { Resource }
import ./plan { Entry, Plan }
import ./report { Lab, Report, Source }
import ./suggestions { Limit, Suggestion }
import ./units { Amount, PositiveCount }
import ./workloads { Identity }

// Shows the `top` largest sources of waste in each lab.
pub fn report_text(report: Report, top: PositiveCount) -> Text {
  var sections = report.labs.map(lab => lab_text(lab, top))
  sections.push(if sections.is_empty() { no_jobs } else { legend + memory_warning })
  with_left_out(sections.join("\n"), report.unfinished)
}

const no_jobs = "No finished jobs to report.\n"

fn with_left_out(take text: Text, unfinished: Int) -> Text {
  if unfinished == 0 { return text }
  text + "\nLeft out: {unfinished.with_noun("job", "jobs")} with no finished run.\n"
}

const memory_warning =
  "Ask for memory with --mem, since --mem-per-cpu would shrink it along with the cores.\n"

const legend = """
  Tied up: the largest share of its nodes' cores, memory or GPUs that a run held, in core-hours.
  Idle: the part of that which a request for just what it used would have left free.
  Unspent: what the rest of a successful run's time limit would have tied up.
  Peak cores: the most that a run, or its steps at one time, kept busy on average.

  """

fn lab_text(lab: Lab, top: PositiveCount) -> Text {
  "=== Lab {replace_control_chars(lab.name)} ===\n\n{months_text(lab)}"
    + ranked_text(lab.sources, top, source_text)
}

// Numbers the first `top` items, with a blank line before each, and counts the rest.
fn ranked_text<T>(items: [T], top: PositiveCount, describe: fn(T) -> Text) -> Text {
  var text = ""
  for index, item in items.first_items(top) { text += "\n{index + 1}. {describe(item)}" }
  if items.size > top {
    text += "\n{(items.size - top).with_noun("more workload", "more workloads")} not shown.\n"
  }

  text
}

fn months_text(lab: Lab) -> Text {
  var rows: List<List<Text>> = [["month", "allocated core-seconds", "tied up", "idle", "unspent"]]
  for entry in lab.by_month.entry_list().sorted_by(entry => entry.key) {
    rows.push(usage_row("{entry.key}", entry.value))
  }

  rows.push(usage_row("total", lab.usage))
  format_table(rows, [:left, :right, :right, :right, :right])
}

fn usage_row(label: Str, usage: Usage) -> List<Text> {
  [
    label,
    usage.core_seconds.text().with_commas(),
    core_hours(usage.tied_up),
    core_hours(usage.idle),
    core_hours(usage.unspent),
  ]
}

fn source_text(source: Source) -> Text {
  usage = source.usage
  details = "{core_hours(usage.idle)} of {core_hours(usage.tied_up)} core-hours idle, "
    + "and {core_hours(usage.unspent)} unspent.\n{runs_text(source)}\n{limits_text(source)}"
  "{title(source.identity)}\n{indented(details)}"
}

fn indented(text: Str) -> Text { text.lines().map(line => "   {line}\n").join("") }

fn title(identity: Identity) -> Text {
  shape = identity.shape
  var size = "{shape.nodes.with_noun("node", "nodes")}, {shape.cores.with_noun("core", "cores")}"
  if shape.gpus > 0 { size += ", {shape.gpus.with_noun("GPU", "GPUs")}" }
  replace_control_chars("{identity.user}: {identity.name} ({shape.partition}, {size})")
}

fn runs_text(source: Source) -> Text {
  resources = Resource.all.filter_map(resource => {
    count = try source.runs_by_resource.get(resource)
    "{resource.label} in {count.with_noun("run", "runs")}"
  })

  "{source.runs.with_noun("run", "runs")} ({source.successes.with_commas()} successful, "
    + "{source.restarts.with_noun("restart", "restarts")}). Tied up {resources.join(", ")}."
}

fn limits_text(source: Source) -> Text {
  rows: List<List<Text>> = [
    ["", "asked", "peak", "suggested"],
    limit_row("cores", source.suggestion.cores, count => "{count}"),
    limit_row("memory per node", source.suggestion.memory_per_node, units.format_memory),
    limit_row("time", source.suggestion.time, format_time_limit),
  ]
  format_table(rows, [:left, :right, :right, :left])
}

fn limit_row(label: Str, limit: Limit, format: fn(Amount) -> Text) -> List<Text> {
  var asked = format(limit.least_request)
  if limit.largest_request > limit.least_request { asked += " to {format(limit.largest_request)}" }
  suggested = match limit.advice {
    :lower(amount) if limit.capped_from is not none => "{format(amount)} (capped)"
    :lower(amount) => format(amount)
    :keep(reason) => "no less: {reason.message}"
  }

  // With no reading at all, a 0 would say that nothing is needed.
  peak = if limit.peak == 0 { "-" } else { format(limit.peak) }
  [label, asked, peak, suggested]
}

fn format_time_limit(seconds: Amount) -> Text {
  if seconds == units.unlimited { "no limit" } else { units.format_duration(seconds) }
}

// Shows the first `top` workloads of each list.
pub fn plan_text(plan: Plan, top: PositiveCount) -> Text {
  if plan.entries.is_empty() { return with_left_out(no_jobs, plan.unfinished) }

  unit = "{plan.kind.name} core-hours"
  savers = plan.savers()
  saving = core_hours(savers.sum(entry => entry.saving))
  var text = list_text("Plan: save {saving} of {total_waste(plan.entries)}", savers, unit, top)

  held_back = plan.held_back()
  if not held_back.is_empty() {
    text += "\n" + list_text("Held back: {total_waste(held_back)}", held_back, unit, top)
  }

  with_left_out(text, plan.unfinished)
}

fn total_waste(entries: [Entry]) -> Text { core_hours(entries.sum(entry => entry.waste)) }

fn list_text(heading: Str, entries: [Entry], unit: Str, top: PositiveCount) -> Text {
  "{heading} {unit}, in {entries.size.with_noun("workload", "workloads")}.\n"
    + ranked_text(entries, top, entry => entry_text(entry, unit))
}

fn entry_text(entry: Entry, unit: Str) -> Text {
  Entry { identity, request, saving, waste } = entry
  saved = if saving > 0 { core_hours(saving) } else { "none" }
  var details = "Saves {saved} of {core_hours(waste)} {unit}.\n"
  if saving > 0 { details += sbatch_text(request, identity.shape.nodes) }
  details += reason_line("cores", request.cores)
  details += reason_line("memory per node", request.memory_per_node)
  details += reason_line("time", request.time)
  "{replace_control_chars(identity.lab)}/{title(identity)}\n{indented(details)}"
}

fn sbatch_text(request: Suggestion, nodes: PositiveCount) -> Text {
  var line = "#SBATCH"
  if request.cores.advice is :lower(cores) {
    line += if nodes == 1 {
      " --cpus-per-task={cores}"
    } else {
      " --ntasks-per-node={cores / nodes}"
    }
  }

  if request.memory_per_node.advice is :lower(memory) {
    line += " --mem={units.format_memory(memory)}"
  }

  if request.time.advice is :lower(time) { line += " --time={units.format_duration(time)}" }
  could_shrink_memory =
    request.cores.advice is :lower(_) and request.memory_per_node.advice is :keep(_)
  "{line}\n{if could_shrink_memory { memory_warning } else { "" }}"
}

// This is empty for a limit that's lowered.
fn reason_line(label: Str, limit: Limit) -> Text {
  :keep(reason) = limit.advice else return ""
  job = if reason.names_a_job { " (job {replace_control_chars(limit.held_by)})" } else { "" }
  "{label}: {reason.message}{job}\n"
}

fn core_hours(millicore_seconds: i128) -> Text {
  tenths =
    millicore_seconds.div_round(1000 * 3600 / 10, :half_up) else panic("the divisor is positive")
  "{(tenths / 10).text().with_commas()}.{tenths % 10}"
}

expect core_hours(0) == "0.0"
expect core_hours(3_599_820_000) == "1,000.0"
