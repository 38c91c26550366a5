test "a span reads back as it was written" (span: Span) { expect Span.read("{span}") == span }

expect Span.read("08:05-24:00") == Span { from: 485, until: 1440 }

test "a span that is malformed, empty or backward is refused" {
  text = each("", "08:00", "8:00-9:00", "08:00-08:00", "22:00-06:00", "08:00-24:01", "08:60-10:00")
  expect Span.read(text) is none
}

test "a date begins at 23:00 UTC" {
  march_2 = time.Date { year: 2027, month: 3, day: 2 }
  midnight = march_2.start_of_day() - 1h
  expect date(midnight) == march_2 and date(midnight - 1ms) < march_2
  expect minutes_into(march_2, midnight - 1ms) == -1
  expect minutes_into(march_2, midnight + 59s) == 0
  expect minutes_into(march_2, midnight + 10h) == 600
}

expect format(1440) == "24:00" and format(1510) == "01:10 (1 day later)"
