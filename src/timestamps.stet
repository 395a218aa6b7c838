// Reads a record's Start and End, which sacct prints as local times or as seconds since 1970.
import zone { LocalTime, Zone }
import ./calendar { Instant, Span }
import ./units { Seconds }

// The instants that a time may stand for. There are two in the hour when the clocks go back.
pub fn readings(text: Str, local: Zone) -> List<Instant>? {
  if text.parse_digits(10) is some(seconds) { return [try Instant.of(seconds)] }

  match local.to_moment(try LocalTime.read(text)) {
    :unique(moment) => [try Instant.of(moment.seconds())]
    :ambiguous(first, second) => [try Instant.of(first.seconds()), try Instant.of(second.seconds())]
    :skipped(_, _) => none
  }
}

pub fn comes_twice(instant: Instant, local: Zone) -> Bool {
  local.to_moment(local.to_local(Moment.from_seconds(instant))) is :ambiguous(_, _)
}

// Every span that a record can be read as, earliest first, and its Elapsed.
pub data Timing { possible: List<Span>, elapsed: Seconds } where not possible.is_empty()

// This is none if the end is before the start.
pub fn timing(starts: [Instant], ends: [Instant], elapsed: Seconds) -> Timing? {
  possible =
    starts.flat_map(start => ends.filter(end => start <= end).map(end => Span { start, end }))
  if possible.is_empty() { none } else { Timing { possible, elapsed } }
}

pub fn Timing.is_certain(self) -> Bool { @possible.size == 1 }

// The spans that agree best with the elapsed time. There are two for a record that lies wholly
// within the hour that comes twice.
pub fn Timing.best(self) -> List<Span> {
  closest = @distance(@first_best())
  @possible.filter(span => @distance(span) == closest)
}

pub fn Timing.first_best(self) -> Span {
  @possible.min_by(span => @distance(span)) else panic("a timing has a span")
}

pub fn Timing.has_either_start(self) -> Bool {
  @best().any(span => span.start != @first_best().start)
}

fn Timing.distance(self, span: Span) -> Int { (span.seconds() - @elapsed).abs() }
