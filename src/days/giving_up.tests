import ../helpers { bolas_job, job }

test "canceling a job leaves the others where they are, until the day is replanned" {
  var day = day_of([job("ikeja", 60), job("lekki", 60)])
  day.change("07:00", :cancel(1))
  expect day.chain() == "lekki 10:00-11:00 #2" and day.reasons() == [:canceled]
  day.change("07:00", :replan(from("depot", "08:00"), [2]))
  expect day.chain() == "lekki 08:30-09:30 #3" and day.reasons() == [:canceled]
}

test "a withdrawn job can be canceled, but only once" {
  var day = day_of([job("ikeja", 60), job("yaba", 100), job("lekki", 60)])
  day.change("08:10", :delay(330, ""))
  passes = copy day.passes
  day.change("08:20", :cancel(2))
  expect day.passes == passes and day.reasons() == [:canceled]
  number = each(2, 4)
  expect day.change("08:20", :cancel(number)) fails Refusal.no_pass(refused) and refused == number
}

test "a job that's waiting, withdrawn or canceled is handed over for good" {
  var day = day_of([job("ikeja", 60), job("yaba", 100), job("lekki", 60)])
  day.change("08:10", each(no_change, Change.delay(330, ""), Change.cancel(2)))
  others = day.passes.filter(pass => pass.stop.number != 2)
  day.change("08:20", :hand_over(2, bolas_job))
  expect day.passes == others and day.reasons() == [:handed_over(bolas_job)]

  for again in [Change.cancel(2), Change.hand_over(2, bolas_job)] {
    expect day.change("08:20", again) fails Refusal.handed_over(to) and to == bolas_job
  }

  expect day.change("08:20", :replan(from("depot", "08:20"), [1, 2, 3])) fails Refusal.bad_order
  day.change("08:20", :replan(from("depot", "08:20"), [3, 1]))
  expect day.reasons() == [:handed_over(bolas_job)]
}

test "a visit that's underway or finished can't be handed over" {
  var day = day_of([job("ikeja", 60)])
  day.change("08:30", :enter(1))
  if each(true, false) { day.change("08:35", :leave) }
  expect day.change("08:40", :hand_over(1, bolas_job)) fails Refusal.visit_begun(1)
  expect day.stop_to_hand_over(2) is none
}
