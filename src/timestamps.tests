import ./samples

fn in_berlin(text: Str) -> List<Instant>? { readings(text, samples.berlin()) }

test "a time is local, or seconds since 1970" {
  expect in_berlin(each("2026-01-01T01:00:00", "1767225600"))?.first() == 1_767_225_600
}

test "a time that's malformed, out of range or skipped by the clocks is refused" {
  expect in_berlin(each("", "soon", "1960-01-01T00:00:00", "999999999999", "2026-03-29T02:30:00"))
    is none
}

expect timing([2], [1], 0) is none
