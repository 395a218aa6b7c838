// Reads a record's Start and End, which sacct prints as local times or as seconds since 1970.
import zone { LocalTime, Zone }
import ./calendar { Instant, Span }
import ./units { Seconds }

// The instants that a time may stand for. There are two in the hour when the clocks go back.
pub fn readings(text: Str, local: Zone) -> List<Instant>? {
  if text.parse_digits(10) is some(seconds) { return [try Instant.of(seconds)] }

  match local.to_moment(try LocalTime.read(text)) {
    :unique(moment) => [try Instant.of(moment.seconds())]
    :ambiguous(first, second) => [try Instant.of(first.seconds()), try Instant.of(second.seconds())]
    :skipped(_, _) => none
  }
}

// The spans that agree best with the elapsed time, earliest first. There are two for a record that
// lies wholly within the hour that comes twice, and none if the end is before the start.
pub fn best_spans(starts: [Instant], ends: [Instant], elapsed: Seconds) -> List<Span> {
  var spans =
    starts.flat_map(start => ends.filter(end => start <= end).map(end => Span { start, end }))
  if spans.size > 1 {
    closest = spans.map(span => distance(span, elapsed)).min()
    spans.retain(span => distance(span, elapsed) == closest)
  }

  spans
}

fn distance(span: Span, elapsed: Seconds) -> Int { (span.seconds() - elapsed).abs() }
