// Splits a stretch of time at the month boundaries of a time zone.
import time { YearMonth }
import zone { Zone }

// Seconds since 1970. It stops at the year 9999, so that every month has a next one.
pub type Instant = Int where 0 <= it < 253_370_764_800

pub data Span { start: Instant, end: Instant } where start <= end

pub fn Span.seconds(self) -> Int { @end - @start }

// Month i runs from boundaries[i] up to boundaries[i + 1], in seconds since 1970.
pub type Calendar { pub readonly months: List<YearMonth>, pub readonly boundaries: List<Int> }
  where months.size >= 1 and boundaries.size == months.size + 1 and boundaries.is_sorted()

// The part of a span that's in one month, which is given by its position in the calendar.
pub data Piece { month: Size, seconds: Int }

pub fn Calendar.covering(span: Span, local: Zone) -> Calendar {
  // No zone is a month away from UTC, so one more month at each end is enough.
  first = shifted(utc_month(span.start), -1)
  last = shifted(utc_month(span.end), 1)
  Calendar {
    months: first.through(last),
    boundaries: first.through(shifted(last, 1))
      .map(month => local.start_of_day(month.first_day()).seconds()),
  }
}

fn utc_month(instant: Instant) -> YearMonth { time.date(Moment.from_seconds(instant)).year_month() }

fn shifted(month: YearMonth, count: Int) -> YearMonth {
  month.plus_months(count) else panic("an Instant is far from the first and last months")
}

// How many of the span's seconds passed in this month.
pub spec fn Calendar.overlap(self, span: Span, month: Int) -> Int {
  if not (0 <= month < @months.size) { return 0 }
  max(min(span.end, @boundaries[month + 1]) - max(span.start, @boundaries[month]), 0)
}

pub spec fn Calendar.has_second(self, month: Int, second: Int) -> Bool {
  0 <= month < @months.size and @boundaries[month] <= second < @boundaries[month + 1]
}

// An empty span has one empty piece, so that it still belongs to a month.
pub fn Calendar.split(self, span: Span) -> List<Piece> {
  require @boundaries[0] <= span.start and span.end < @boundaries[@months.size]

  // Each piece is just what passed in its month, and no month comes twice.
  claim every piece in result { piece.seconds == @overlap(span, piece.month) }
  claim every at, piece in result { piece.month == result[0].month + at }

  // The pieces run from the month of the span's first second to that of its last.
  claim @has_second(result[0].month, span.start)
  claim @has_second(result[result.size - 1].month, max(span.end - 1, span.start))

  // No second is lost or made up.
  claim result.size >= 1 and result.sum(piece => piece.seconds) == span.end - span.start

  first = @boundaries.partition_point(boundary => boundary <= span.start) - 1
  var pieces = List<Piece>(), month = first, from: Int = span.start
  while @boundaries[month + 1] < span.end {
    invariant from == max(span.start, @boundaries[month]) and from <= @boundaries[month + 1]
    invariant month == first or @boundaries[month] < span.end

    pieces.push(Piece { month, seconds: @boundaries[month + 1] - from })
    month += 1
    from = @boundaries[month]
  }

  pieces.push(Piece { month, seconds: span.end - from })
  pieces
}
