import ../helpers { job, span }

test "an earlier dusk cuts a climb that is underway short, and a later one doesn't extend it" {
  var day = day_of([job("ikeja", 480), job("ikeja", 90, climb_minutes: 60)])
  day.change("16:30", :enter(2))
  for dusk in ["17:15", "18:30"] {
    day.change("16:40", :set_daylight(span("06:30-{dusk}")))
    expect day.underway?.pass.time == span("16:30-18:00")
    expect day.underway?.pass.climbing == span("16:30-17:15")
  }

  day.change("16:45", :set_daylight(span("06:30-16:30")))
  expect day.underway is some(visit) and visit.pass.climbing is none
}
