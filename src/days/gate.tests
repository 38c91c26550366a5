import ../helpers { job, span }

test "a pass opens its gate once, and only within its time" {
  var day = day_of([job("ikeja", 60)])
  expect day.change("08:29", :enter(1)) fails Refusal.too_early(_, _)
  expect day.change("09:30", :enter(1)) fails Refusal.too_late(_, _)
  day.change(each("08:30", "09:29"), :enter(1))
  expect day.change("09:29", :enter(1)) fails Refusal.used_code
  day.change("09:29", :leave)
  expect day.change("09:29", :enter(1)) fails Refusal.used_code
  expect day.change("09:29", :leave) fails Refusal.not_inside
}

test "a delay during a visit slides what follows, and not the visit" {
  var day = day_of([job("ikeja", 60), job("lekki", 60)])
  day.change("08:30", :enter(1))
  day.change("09:00", :delay(20, ""))
  expect day.underway?.pass.time == span("08:30-09:30")
  expect day.chain() == "lekki 10:20-11:20 #3"
}

test "leaving late slides what follows, and leaving early moves nothing" {
  (left, chain) = each(("09:00", "lekki 10:00-11:00 #2"), ("11:10", "lekki 11:40-12:40 #3"))
  var day = day_of([job("ikeja", 60), job("lekki", 60)])
  day.change("08:30", :enter(1))
  day.change(left, :leave)
  expect day.chain() == chain
}

test "an entry ends a visit that nobody signed out, and withdraws the passes that were skipped" {
  var day = day_of([job("ikeja", 60), job("lekki", 60), job("apapa", 60), job("yaba", 60)])
  day.change("08:30", :enter(1))
  day.change("11:40", :enter(3))
  expect day.finished is [PastVisit { left: none, .. }] and day.underway?.pass.serial == 3
  expect day.reasons() == [:missed(span("10:00-11:00"))]
  expect day.chain() == "yaba 14:00-15:00 #4"
}
