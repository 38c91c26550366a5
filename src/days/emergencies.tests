import ../helpers { at, job, span }

// ## Placing a new one

test "an emergency goes first, with its travel counted from now" {
  var day = day_of([job("ikeja", 60), job("yaba", 45)])
  day.change("08:20", :add_emergency(job("lekki", 90)))
  expect day.chain() == "lekki 08:50-10:20 #3, ikeja 10:50-11:50 #4, yaba 14:00-14:45 #5"
}

test "an emergency waits for the visit that is underway, and for an earlier emergency" {
  var day = day_of([job("ikeja", 60), job("lekki", 60)])
  day.change("08:30", :enter(1))
  day.change("08:40", :add_emergency(job("apapa", 30)))
  day.change("08:45", :add_emergency(job("ikeja", 30)))
  expect day.underway?.pass.time == span("08:30-09:30")
  expect day.chain() == "apapa 10:00-10:30 #3, ikeja 11:00-11:30 #5, lekki 12:00-13:00 #6"
}

test "an emergency that waits for its landlord leaves the morning alone" {
  var day = day_of([job("ikeja", 120), job("lekki", 60), job("apapa", 120)])
  day.change("08:30", :enter(1))
  day.change("09:00", :add_emergency(job("yaba", 90)))
  expect day.chain() == "lekki 11:00-12:00 #2, yaba 14:00-15:30 #4, apapa 16:00-18:00 #5"

  // There's room for another before it.
  day.change("09:10", :add_emergency(job("apapa", 30)))
  expect day.chain()
    == "apapa 11:00-11:30 #6, lekki 12:00-13:00 #7, yaba 14:00-15:30 #4, apapa 16:00-18:00 #5"
}

test "an emergency that is too late to go first is taken where it does fit" {
  var day = day_of([])
  day.change("14:30", :add_job(job("yaba", 10)))

  // A journey that began now would end at 15:25, too late for a landlord who closes at 16:00.
  day.change("14:55", :add_emergency(job("yaba", 45)))
  expect day.chain() == "yaba 15:00-15:10 #1, yaba 15:10-15:55 #2"
}

test "a pass that has run out is missed, even if an emergency goes ahead of it" {
  var day = day_of([job("ikeja", 60)])
  day.change("10:00", :add_emergency(job("lekki", 30)))
  expect day.chain() == "lekki 10:30-11:00 #2" and day.reasons() == [:missed(span("08:30-09:30"))]
}

test "a pass that has run out during an overstay slides behind an emergency" {
  var day = day_of([job("apapa", 30), job("ikeja", 60)])
  day.change("08:30", :enter(1))
  day.change("11:00", :add_emergency(job("lekki", 30)))
  expect day.chain() == "lekki 11:30-12:00 #3, ikeja 12:30-13:30 #4"
}

test "an emergency gets no exception from dusk" {
  var day = day_of([])
  expect day.change(
    "17:45",
    :add_emergency(job("ikeja", 30, climb_minutes: 20)),
  ) fails Refusal.does_not_fit(Withdrawn { reason: :no_daylight(_, _), .. })
}

test "an emergency is refused if a travel time to it or from it is missing" {
  (known, missing_from) = each(("ikeja", "depot"), ("depot", "epe"))
  var day = day_of([job("ikeja", 60)]), situation = situation_at("08:00")
  situation.directory.travel.put((known, "epe"), 45)
  expect day.apply(:add_emergency(job("epe", 30)), situation) fails Refusal.does_not_fit(misfit)
    and misfit.reason == :no_travel_time(missing_from)
}

test "an emergency needs no journey to a pass that it would withdraw however short that was" {
  var day = day_of([]), situation = situation_at("14:10")
  day.change("14:00", :add_job(job("yaba", 60)))
  situation.directory.travel.put(("depot", "epe"), 20)
  var shorter = copy day
  expect shorter.apply(:add_emergency(job("epe", 29)), situation) fails Refusal.does_not_fit(misfit)
    and misfit.reason == :no_travel_time("epe")

  _ = day.apply(:add_emergency(job("epe", 30)), situation)
  expect day.chain() == "epe 14:30-15:00 #2" and day.reasons() is [:outside_hours(901, _)]
}

test "an emergency that no travel time would help is refused for what's really in its way" {
  var day = day_of([])
  expect day.change("21:30", :add_emergency(job("epe", 30))) fails Refusal.does_not_fit(misfit)
    and misfit.reason is :outside_hours(_, _)
}

test "a pass that has run out is missed, and needs no travel time for an emergency to be taken" {
  var day = day_of([job("ikeja", 60)]), situation = situation_at("07:00")
  situation.directory.travel.put(("ikeja", "epe"), 45)
  _ = day.apply(:add_job(job("epe", 60)), situation)

  // The only journeys are the ones that the dispatcher has needed.
  situation.directory.travel.remove(("ikeja", "lekki"))
  situation.now = at("15:00")
  _ = day.apply(:add_emergency(job("lekki", 60)), situation)
  expect day.chain() == "lekki 15:30-16:30 #3"
  expect day.reasons() == [:missed(span("08:30-09:30")), :missed(span("10:15-11:15"))]
}

// ## Overtaking

// Ikeja is at 08:30 and Lekki at 12:00. An emergency at Yaba waits until 14:00, and has to start by
// 14:30.
fn day_with_emergency() -> Day {
  var day = day_of([job("ikeja", 180), job("lekki", 90)])
  day.change("08:30", :enter(1))
  day.change("08:30", :add_emergency(job("yaba", 90)))
  expect day.chain() == "lekki 12:00-13:30 #2, yaba 14:00-15:30 #3"
  day
}

test "an emergency overtakes after an overstay, whichever change finds it, but not in a replan" {
  change = each<Change>(:leave, :directory_changed, :set_daylight(span("06:00-18:00")))
  var day = day_with_emergency(), replanned = day_with_emergency()
  day.change("12:01", change)
  expect day.chain() == "yaba 14:00-15:30 #3, lekki 16:00-17:30 #4"

  replanned.change("12:01", :replan(from("ikeja", "12:01"), [2, 3]))
  expect replanned.chain() == "lekki 12:31-14:01 #4"
}

test "a new emergency can go between a waiting one and the pass that it has had to overtake" {
  var day = day_with_emergency()
  day.change("12:50", :add_emergency(job("apapa", 60)))
  expect day.chain() == "yaba 14:00-15:30 #3, apapa 16:00-17:00 #4, lekki 17:30-19:00 #5"
}

// Ikeja is at 11:00, an emergency at Yaba at 14:00, and another at Apapa at 16:00.
fn day_with_two_emergencies() -> Day {
  var day = day_of([job("ikeja", 150)])
  day.change("07:00", :add_emergency(job("yaba", 90)))
  day.change("07:00", :add_emergency(job("apapa", 120, climb_minutes: 120)))
  day.change("07:00", :replan(from("depot", "10:30"), [1, 2, 3]))
  expect day.passes.map(pass => "{pass.time}") == ["11:00-13:30", "14:00-15:30", "16:00-18:00"]
  day
}

test "an emergency that can just slide doesn't overtake, even for the sake of a later one" {
  var day = day_with_two_emergencies()
  day.change("10:00", :set_daylight(span("06:30-18:00")))
  day.change("10:00", :delay(10, ""))
  expect day.passes.map<Text>(pass => pass.stop.job.site) == ["ikeja", "yaba"]
  expect day.reasons() is [:no_daylight(970, _)]
}

test "an emergency that no place saves doesn't stop a later one from overtaking" {
  var day = day_with_two_emergencies()
  overtaken = day.apply(:delay(240, ""), situation_at("10:00"))
  expect day.passes.map(pass => "{pass.stop.job.site} {pass.time}")
    == ["apapa 16:00-18:00", "ikeja 18:30-21:00"]
  expect day.reasons() is [:outside_hours(900, _)] and overtaken == [1]
}
