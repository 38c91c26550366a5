test "a span reads back as it was written" (span: Span) { expect Span.read("{span}") == span }

expect Span.read("08:05-24:00") == Span { from: 485, until: 1440 }

test "a span that is malformed, empty or backward is refused" {
  text = each("", "08:00", "8:00-9:00", "08:00-08:00", "22:00-06:00", "08:00-24:01", "08:60-10:00")
  expect Span.read(text) is none
}
