import ../helpers { job }

test "a replan brings a withdrawn job back, and keeps a pass that comes out the same" {
  var day = day_of([job("ikeja", 60), job("lekki", 60)])
  day.change("07:00", :cancel(2))
  day.change("07:00", :replan(from("depot", "08:00"), [1, 2]))
  expect day.chain() == "ikeja 08:30-09:30 #1, lekki 10:00-11:00 #3" and day.reasons() == []
}

test "a replan can't leave a pass out, repeat a job or touch a visit" {
  var day = day_of([job("ikeja", 60), job("lekki", 60), job("apapa", 60)])
  day.change("08:30", :enter(1))
  expect day.change("08:40", :cancel(1)) fails Refusal.no_pass(1)
  expect day.change("08:40", :replan(from("depot", "08:40"), [2, 3])) fails Refusal.still_inside(
    "ikeja"
  )
  orders: List<List<Int>> = [[2], [2, 3, 2], [1, 2, 3], [2, 3, 4]]
  for order in orders {
    expect day.change("08:40", :replan(from("ikeja", "08:40"), order)) fails Refusal.bad_order
  }

  day.change("08:40", :replan(from("ikeja", "08:40"), [3, 2]))
  expect day.chain() == "apapa 10:00-11:00 #4, lekki 11:30-12:30 #5"
}
