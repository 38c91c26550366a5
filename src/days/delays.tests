import ../directory { Landlord }
import ../helpers { at, job, span }

test "a delay slides the later passes until a wait absorbs it" {
  var day = day_of([job("ikeja", 60), job("lekki", 60), job("yaba", 45)])
  day.change("08:10", :delay(40, "go-slow"))
  expect day.chain() == "ikeja 09:10-10:10 #4, lekki 10:40-11:40 #5, yaba 14:00-14:45 #3"
  day.change("08:20", :delay(10, ""))
  expect day.chain() == "ikeja 09:20-10:20 #6, lekki 10:50-11:50 #7, yaba 14:00-14:45 #3"
}

test "a delay is counted from now once the next pass has opened, even if it has run out" {
  var day = day_of([job("ikeja", 60), job("lekki", 60)])
  day.change("11:15", :delay(15, ""))
  expect day.chain() == "ikeja 11:30-12:30 #3, lekki 13:00-14:00 #4"
}

test "a pass that no longer fits is withdrawn, and a later one that does is kept" {
  var day = day_of([job("ikeja", 60), job("yaba", 100), job("lekki", 60)])
  day.change("08:10", :delay(330, ""))
  expect day.chain() == "ikeja 14:00-15:00 #4, lekki 15:30-16:30 #5"
  expect day.reasons() is [:outside_hours(930, _)]
}

test "a delay that withdraws the next pass still holds up a nearer one, even if that has run out" {
  (now, minutes) = each(("09:50", 110), ("11:35", 15))
  var day = day_of([]), situation = situation_at("07:00")
  situation.directory.travel.put(("depot", "yaba"), 120)
  situation.directory.landlords.put("school", Landlord { hours: [span("08:00-12:00")] })
  for site in ["yaba", "ikeja"] { _ = day.apply(:add_job(job(site, 30)), situation) }
  expect day.chain() == "yaba 10:00-10:30 #1, ikeja 11:00-11:30 #2"

  situation.now = at(now)
  _ = day.apply(:delay(minutes, ""), situation)
  expect day.chain() == "ikeja 11:50-12:20 #3"
}

test "a delay shortens a climb at dusk, and then withdraws it" {
  var day = day_of([job("ikeja", 60, climb_minutes: 40)])
  day.change("08:00", :delay(560, ""))
  expect day.passes[0].time == span("17:50-18:50") and day.passes[0].climbing == span("17:50-18:30")
  day.change("08:00", :delay(1, ""))
  expect day.chain() == "" and day.reasons() is [:no_daylight(1071, _)]
}

test "a delay past midnight withdraws everything" {
  var day = day_of([job("ikeja", 60), job("lekki", 60)])
  day.change("08:00", :delay(1440, ""))
  expect day.chain() == "" and day.withdrawn.size == 2
  expect day.change("08:00", :delay(5, "")) fails Refusal.nothing_to_delay
}

test "a day has at most 100 delays" {
  var day = day_of([job("ikeja", 60)])
  for _ in 0..100 { day.change("08:00", :delay(1, "")) }
  expect day.change("08:00", :delay(1, "")) fails Refusal.too_many_delays
}

test "a day remembers how it was before a delay, until its next change" {
  var day = day_of([job("ikeja", 60), job("yaba", 45)])
  day.change("07:50", :delay(400, ""))
  expect day.last_delay == Delay {
    minutes: 400,
    reported_at: at("07:50"),
    counts_from: at("08:30"),
    travel: 30,
    free_at: at("08:00"),
    held_up_until: 0,
    jobs: [(1, span("08:30-09:30")), (2, span("10:00-10:45"))],
  }

  day.change("07:50", no_change)
  expect day.last_delay is none
}
