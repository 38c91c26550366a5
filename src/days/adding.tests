import ../helpers { job, span }

test "each job follows the one before, after its travel time and within its landlord's hours" {
  day = day_of([job("ikeja", 60), job("lekki", 60), job("yaba", 45)])
  expect day.chain() == "ikeja 08:30-09:30 #1, lekki 10:00-11:00 #2, yaba 14:00-14:45 #3"
}

test "two carriers at one site get a pass each, for their own cabinets" {
  day = day_of([job("ikeja", 60), Job { ..job("ikeja", 30), carrier: "glo" }])
  expect day.chain() == "ikeja 08:30-09:30 #1, ikeja 09:30-10:00 #2"
  expect day.passes[0].cabinets == ["a"] and day.passes[1].cabinets == ["b"]
}

test "a job that can't be done is refused, with the reason" {
  expect day_of([job("epe", 60)]) fails Refusal.does_not_fit(Withdrawn {
    reason: :no_travel_time("depot"),
    ..,
  })

  expect day_of([Job { ..job("ikeja", 60), carrier: "airtel" }]) fails Refusal.does_not_fit(
    Withdrawn { reason: :no_cabinets, .. }
  )
  expect day_of([job("yaba", 240, climb_minutes: 30)]) fails Refusal.does_not_fit(Withdrawn {
    reason: :outside_hours(510, _),
    ..,
  })

  expect day_of([
    job("ikeja", 560),
    job("lekki", 60, climb_minutes: 30),
  ]) fails Refusal.does_not_fit(Withdrawn { reason: :no_daylight(1100, _), .. })
}

test "an idle engineer's travel is counted from when the job is added" {
  var day = day_of([])
  day.change("13:00", :add_job(job("ikeja", 60)))
  expect day.chain() == "ikeja 13:30-14:30 #1"
}

test "a pass that is open is left alone, and one that has run out is missed" {
  var day = day_of([job("ikeja", 60)])
  day.change("09:29", :add_job(job("lekki", 60)))
  expect day.chain() == "ikeja 08:30-09:30 #1, lekki 10:00-11:00 #2"
  day.change("09:30", :add_job(job("apapa", 60)))
  expect day.chain() == "lekki 10:00-11:00 #2, apapa 11:30-12:30 #3"
  expect day.reasons() == [:missed(span("08:30-09:30"))]
}

test "a day has at most 30 jobs" {
  var day = day_of(List.filled(30, job("ikeja", 5)))
  expect day.change("07:00", :add_job(job("ikeja", 5))) fails Refusal.too_many_jobs
}
