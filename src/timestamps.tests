import tzdata

fn in_berlin(text: Str) -> List<Instant>? {
  readings(text, tzdata.load("Europe/Berlin") else panic("not a zone"))
}

test "a time is local, or seconds since 1970" {
  expect in_berlin(each("2026-01-01T01:00:00", "1767225600"))?.first() == 1_767_225_600
}

test "a time that's malformed, out of range or skipped by the clocks is refused" {
  expect in_berlin(each("", "soon", "1960-01-01T00:00:00", "999999999999", "2026-03-29T02:30:00"))
    is none
}

fn best_spans(starts: [Instant], ends: [Instant], elapsed: Seconds) -> List<Span> {
  timing(starts, ends, elapsed)?.best() else []
}

test "the elapsed time settles the hour that comes twice" {
  starts = in_berlin("2026-10-25T02:10:00") else panic("not a time")
  ends = in_berlin("2026-10-25T02:20:00") else panic("not a time")
  expect best_spans(starts, ends, 600).map(span => span.seconds()) == [600, 600]
  expect best_spans(starts, ends, 4200).map(span => span.seconds()) == [4200]
  expect best_spans(ends, starts, 3000).map(span => span.seconds()) == [3000]
}

expect best_spans([2], [1], 0).is_empty()
