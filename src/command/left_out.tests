// The count of jobs that are left out.
import server/scenarios { CommandResult, run_command, write_file }
import ./harness { printed, with_cluster }
import ../samples { Line, export, hour, pending, pipe }

test "another lab's pending job isn't left out of my lab's report" with scenarios {
  finished = export(pipe.jobs("1 2 3"))
  with_cluster(() => {
    result = run_command("--nodes nodes --lab bio", input: finished + pending("9", "chem"))
    expect not result.stdout.contains("Left out")
    expect result == CommandResult { stdout: run_command("--nodes nodes", input: finished).stdout }
  })
}

test "a lab's left-out jobs are counted by id, whatever the period" with scenarios {
  lone_step = Line { id: "10.0", lab: "chem", rss: "1G" }
  queued = pending("8", "bio") + pending("9_[1-50]", "chem") + pending("11", "phys")
  with_cluster(() => {
    write_file("jobs", export(pipe.jobs("1 2 3") + [lone_step]) + queued)
    expect printed("").ends_with("\n\nLeft out: 4 jobs with no finished run.\n")
    expect printed("jobs --lab chem --from 2026-06")
      == "No finished jobs to report.\n\nLeft out: 2 jobs with no finished run.\n"
  })
}

type JobNumber = Int where 1 <= it <= 4
type Account = bio | chem | phys
type Stage = pending | canceled_in_queue | running | running_step | finished_step | finished

// A job can be moved to another account, so its records needn't agree on one.
data Sighting { job: JobNumber, account: Account, stage: Stage }
type Sightings = List<Sighting> where it.size <= 16

fn Sighting.written(self, start: Int) -> Text {
  job = Line { id: "{@job}", lab: @account.name, start }
  step = Line { ..job, id: "{@job}.0" }
  match @stage {
    :pending => pending(job.id, job.lab)
    :canceled_in_queue => Line { ..job, state: "CANCELLED", nodes: "None assigned" }.written(none)
    :running => Line { ..job, state: "RUNNING" }.written(none)
    :running_step => Line { ..step, state: "RUNNING" }.written(none)
    :finished_step => step.written(none)
    :finished => job.written(none)
  }
}

fn left_out_line(sightings: [Sighting], options: Str) -> Text? {
  var input = export([])
  for at, sighting in sightings { input.add(sighting.written(start: at * hour)) }
  result = run_command("--nodes nodes {options}", input: input)
  expect result.exit_code == 0
  result.stdout.lines().first_where(line => line.starts_with("Left out"))
}

test "a lab's left-out jobs are those with its account and no finished run" (
  sightings: Sightings,
  lab: Account?,
  has_period: Bool,
) with scenarios {
  var options = if has_period { "--from 2026-06" } else { "" }
  if lab is some(account) { options += " --lab {account.name}" }
  jobs = Set.of(sightings.filter(each => lab is none or each.account == lab).map(each => each.job))
  count = jobs.count(job => not sightings.any(each => each.job == job and each.stage is :finished))
  expected: Text? = if count == 0 {
    none
  } else {
    "Left out: {count.with_noun("job", "jobs")} with no finished run."
  }

  with_cluster(() => {
    expect left_out_line(sightings, options) == expected

    // Other labs' jobs never add to the count.
    expect left_out_line(sightings.filter(each => each.account != :bio), "--lab bio") is none
  })
}
