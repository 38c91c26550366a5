import ../directory { Landlord }
import ../helpers { at, job, span }

test "a correction brings back only what the mistake withdrew, and no old serial" {
  var day = day_of([job("ikeja", 60), job("lekki", 60), job("yaba", 100)])
  day.change("08:00", :cancel(2))
  day.change("08:00", :delay(900, ""))
  expect day.chain() == ""
  day.change("08:05", :correct_delay(20, ""))
  expect day.chain() == "ikeja 08:50-09:50 #4, yaba 14:00-15:40 #5" and day.reasons() == [:canceled]
  day.change("08:10", :correct_delay(0, ""))
  expect day.chain() == "ikeja 08:30-09:30 #6, yaba 14:00-15:40 #5"
  expect day.departure == from("depot", "08:00")
}

test "a pass that only a delay kept from being missed is missed once that's corrected to 0" {
  var day = day_of([job("ikeja", 60)])
  day.change("10:00", :delay(15, ""))
  day.change("10:00", :correct_delay(0, ""))
  expect day.reasons() == [:missed(span("08:30-09:30"))]
  day.change("10:40", :correct_delay(5, ""))
  expect day.chain() == "ikeja 10:05-11:05 #3" and day.reasons() == []
}

test "a correction goes by the hours and journeys as they are now, and counts from where it did" {
  var day = day_of([job("ikeja", 60), job("lekki", 60), job("yaba", 100)])
  day.change("08:00", :delay(900, ""))

  var situation = situation_at("08:05")
  situation.directory.landlords.put("school", Landlord { hours: [span("14:00-15:00")] })
  situation.directory.travel.put(("depot", "ikeja"), 5)
  situation.directory.travel.put(("ikeja", "lekki"), 45)
  _ = day.apply(:correct_delay(20, ""), situation)
  expect day.chain() == "ikeja 08:50-09:50 #4, lekki 10:35-11:35 #5"
  expect day.departure.held_up_until == at("08:50") and day.reasons() is [:outside_hours(_, _)]
}

test "each correction counts toward a day's 100 delays" {
  var day = day_of([job("ikeja", 60)])
  day.change("08:00", :delay(1, ""))
  for minutes in 0..99 { day.change("08:00", :correct_delay(minutes, "")) }
  expect day.change("08:00", :correct_delay(1, "")) fails Refusal.too_many_delays
  expect day.change("08:00", :delay(1, "")) fails Refusal.too_many_delays

  day.change("08:00", no_change)
  expect day.change("08:00", :correct_delay(1, "")) fails Refusal.no_delay
}
