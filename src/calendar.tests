import tzdata

fn instant(text: Str) -> Instant { (time.parse(text) else panic("not a time")).seconds() }

fn split_in(zone_name: Str, start: Instant, end: Instant) -> Text {
  span = Span { start, end }
  calendar = Calendar.covering(span, tzdata.load(zone_name) else panic("not a zone"))
  calendar.split(span).map(piece => "{calendar.months[piece.month]}={piece.seconds}").join(" ")
}

test "a span is cut at each boundary, through a new year and a leap February" {
  expect split_in("UTC", instant("2023-12-31T23:59:59Z"), instant("2024-03-01T00:00:02Z"))
    == "2023-12=1 2024-01=2678400 2024-02=2505600 2024-03=2"
}

test "a span that only touches a boundary stays in one month" {
  february = instant("2026-02-01T00:00:00Z")
  expect split_in("UTC", february - 5, february) == "2026-01=5"
  expect split_in("UTC", february, february + 5) == "2026-02=5"
  expect split_in("UTC", february, february) == "2026-02=0"
}

test "months begin at local midnight, and March is an hour short where clocks go forward" {
  expect split_in("Europe/Berlin", instant("2026-02-28T22:00:00Z"), instant("2026-03-31T23:00:00Z"))
    == "2026-02=3600 2026-03={31 * 86_400 - 3600} 2026-04=3600"
}

test "the first and last instants have a month in any zone" {
  expect split_in("America/New_York", 0, 1) == "1969-12=1"
  expect split_in("Asia/Tokyo", 253_370_764_798, 253_370_764_799) == "9999-01=1"
}
