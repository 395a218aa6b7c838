// The terms that the claims on labs use.
part of report

// One figure in a lab's table. With no month, it's in the row of totals.
data Cell { month: YearMonth?, measure: Measure }

spec fn Lab.figure(self, cell: Cell) -> Int {
  month = cell.month else return @usage.amount(cell.measure)
  if @by_month.get(month) is some(usage) { usage.amount(cell.measure) } else { 0 }
}

// Whether the month at this position in the calendar counts toward the cell.
spec fn Cell.counts(self, at: Int, calendar: Calendar, period: Period) -> Bool {
  month = calendar.months.get(at) else return false
  is_outside =
    (period.from is some(first) and month < first) or (period.to is some(last) and month > last)
  not is_outside and (@month is none or @month == month)
}

// What a run owes for the months that count toward the cell.
spec fn Cell.owed_by(self, run: Run, calendar: Calendar, period: Period) -> Int {
  opaque

  range_list(0, calendar.months.size).sum(at => if @counts(at, calendar, period) {
    charges.owed(run, calendar, at, @measure)
  } else {
    0
  })
}

spec fn Cell.total_of(self, due: [Charge], calendar: Calendar, period: Period) -> Int {
  due.sum(charge => if @counts(charge.month, calendar, period) {
    charge.usage.amount(@measure)
  } else {
    0
  })
}

// A lab with no sources is left out of the report, so it mustn't have been charged.
spec fn Lab.adds_up(self) -> Bool {
  (every measure: Measure {
    @usage.amount(measure) == @sources.sum(source => source.usage.amount(measure))
  }) and (@sources.size > 0 or @by_month.is_empty())
}

spec fn Cell.owed_by_all(self, runs: [Run], calendar: Calendar, period: Period) -> Int {
  runs.sum(run => @owed_by(run, calendar, period))
}

spec fn Cell.owed_by_lab(self, name: Str, runs: [Run], calendar: Calendar, period: Period) -> Int {
  runs.sum(run => if run.attempt.lab == name { @owed_by(run, calendar, period) } else { 0 })
}

spec fn Cell.shown_for(self, name: Str, labs: [Lab]) -> Int {
  labs.sum(lab => if lab.name == name { lab.figure(self) } else { 0 })
}

// What the report charges a run for the whole period.
pub spec fn owed_in(period: Period, run: Run, calendar: Calendar, measure: Measure) -> Int {
  Cell { month: none, measure }.owed_by(run, calendar, period)
}

pub spec fn Ranking.measure(self) -> Measure {
  match self {
    :idle => :idle
    :unspent => :unspent
  }
}
