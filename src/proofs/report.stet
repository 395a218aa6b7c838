// The lemmas behind the claims on labs.
part of report

// The charges line up with a stretch of the calendar, and nothing is owed outside it.
proof fn charges_add_up(cell: Cell, run: Run, calendar: Calendar, period: Period, all: [Charge]) {
  require charges.are_charges_of(run, calendar, all)
  claim cell.total_of(all, calendar, period) == cell.owed_by(run, calendar, period)

  first = all[0].month
  prove every end in 0..=calendar.months.size {
    range_list(0, end).sum(at => if cell.counts(at, calendar, period) {
      charges.owed(run, calendar, at, cell.measure)
    } else {
      0
    }) == cell.total_of(all[..min(max(end - first, 0), all.size)], calendar, period)
  }
}

proof fn workloads_add_up(
  cell: Cell,
  name: Str,
  groups: [Workload],
  calendar: Calendar,
  period: Period,
) {
  claim groups.sum(workload => if workload.identity.lab == name {
    cell.owed_by_all(workload.runs, calendar, period)
  } else {
    0
  }) == cell.owed_by_lab(name, workloads.runs_in(groups), calendar, period)

  if groups.last() is some(last) {
    workloads_add_up(cell, name, groups[..groups.size - 1], calendar, period)
    prove every run in last.runs { run.attempt.lab == last.identity.lab }
  }
}
