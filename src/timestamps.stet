// Reads a record's Start and End, which sacct prints as local times or as seconds since 1970.
import zone { LocalTime, Zone }
import ./calendar { Instant, Span }
import ./units { Seconds }

// The instants that a time may stand for. There are two in the hour when the clocks go back.
pub fn readings(text: Str, local: Zone) -> List<Instant>? {
  if text.parse_digits(10) is some(seconds) { return [try Instant.of(seconds)] }

  match local.to_moment(try LocalTime.read(text)) {
    :unique(moment) => [try Instant.of(moment.seconds())]
    :ambiguous(first, second) => [try Instant.of(first.seconds()), try Instant.of(second.seconds())]
    :skipped(_, _) => none
  }
}

// Picks the readings that agree best with the elapsed time. It's none if the end is before the
// start.
pub fn best_span(starts: [Instant], ends: [Instant], elapsed: Seconds) -> Span? {
  starts
    .flat_map(start => ends.filter(end => start <= end).map(end => Span { start, end }))
    .min_by(span => (span.seconds() - elapsed).abs())
}
