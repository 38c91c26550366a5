import ./helpers { at, job, span }

// The landlord closes for lunch, and the light lasts from 06:30 to 18:30.
fn time_for(work: Job, ready: Str) -> Text {
  hours: Hours = [span("05:00-12:00"), span("14:00-21:00")]
  time = earliest_time(work, hours, span("06:30-18:30"), at(ready)) else return "no time"
  climbing = climbing_time(work, time, span("06:30-18:30")) else return "{time}"
  "{time}, climbing {climbing}"
}

test "a job waits for an opening that is long enough" {
  expect time_for(job("ikeja", 60), "04:00") == "05:00-06:00"
  expect time_for(job("ikeja", 60), "11:00") == "11:00-12:00"
  expect time_for(job("ikeja", 60), "11:01") == "14:00-15:00"
  expect time_for(job("ikeja", 60), "20:00") == "20:00-21:00"
  expect time_for(job("ikeja", 60), "20:01") == "no time"
}

test "a climb needs daylight, but the rest of its job doesn't" {
  climb = job("ikeja", 60, climb_minutes: 40)
  expect time_for(climb, "05:00") == "06:10-07:10, climbing 06:30-07:10"
  expect time_for(climb, "17:50") == "17:50-18:50, climbing 17:50-18:30"
  expect time_for(climb, "17:51") == "no time"
}

test "a climb that is longer than the daylight has no time" {
  climb = job("ikeja", 600, climb_minutes: 61)
  expect earliest_time(climb, [span("00:00-24:00")], span("12:00-13:00"), 0) is none
}
