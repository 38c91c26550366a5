import ./directory { Cabinet, Landlord, Site }
import ./helpers { at, bolas_job, job, span }

// Every journey takes 30 minutes, but nobody has entered one to Epe. Yaba's landlord closes for
// lunch and at 16:00, and the others at 22:00.
fn lagos() -> Directory {
  var world = Directory {}
  world.landlords.put("ihs", Landlord { hours: [span("06:00-22:00")] })
  world.landlords.put("school", Landlord { hours: [span("08:00-12:00"), span("14:00-16:00")] })
  shared = [Cabinet { label: "a", carrier: "mtn" }, Cabinet { label: "b", carrier: "glo" }]
  for site in ["ikeja", "lekki", "apapa", "epe"] {
    world.sites.put(site, Site { landlord: "ihs", cabinets: shared })
  }

  world.sites.put("yaba", Site { landlord: "school", cabinets: shared })
  places = ["depot", "ikeja", "lekki", "apapa", "yaba"]
  for from in places {
    for to in places {
      if from < to { world.travel.put((from, to), 30) }
    }
  }

  world
}

fn situation_at(now: Str) -> Situation {
  Situation { directory: lagos(), date: time.Date { year: 2027, month: 3, day: 1 }, now: at(now) }
}

fn Day.change(edit self, now: Str, change: Change) { _ = @apply(change, situation_at(now)) }

// A day that sets off from the depot at 08:00, with dusk at 18:30.
fn day_of(jobs: [Job]) -> Day {
  var day = Day { daylight: span("06:30-18:30"), departure: Departure { place: "depot", at: 480 } }
  for each in jobs { day.change("07:00", :add_job(each)) }
  day
}

// Each pass's site, time and serial.
fn Day.chain(self) -> Text {
  @passes.map(pass => "{pass.stop.job.site} {pass.time} #{pass.serial}").join(", ")
}

fn Day.reasons(self) -> List<Reason> { @withdrawn.map(each => each.reason) }

// ## Adding jobs

test "each job follows the one before, after its travel time and within its landlord's hours" {
  day = day_of([job("ikeja", 60), job("lekki", 60), job("yaba", 45)])
  expect day.chain() == "ikeja 08:30-09:30 #1, lekki 10:00-11:00 #2, yaba 14:00-14:45 #3"
}

test "two carriers at one site get a pass each, for their own cabinets" {
  day = day_of([job("ikeja", 60), Job { ..job("ikeja", 30), carrier: "glo" }])
  expect day.chain() == "ikeja 08:30-09:30 #1, ikeja 09:30-10:00 #2"
  expect day.passes[0].cabinets == ["a"] and day.passes[1].cabinets == ["b"]
}

test "a job that can't be done is refused, with the reason" {
  expect day_of([job("epe", 60)]) fails Refusal.does_not_fit(Withdrawn {
    reason: :no_travel_time("depot"),
    ..,
  })

  expect day_of([Job { ..job("ikeja", 60), carrier: "airtel" }]) fails Refusal.does_not_fit(
    Withdrawn { reason: :no_cabinets, .. }
  )
  expect day_of([job("yaba", 240, climb_minutes: 30)]) fails Refusal.does_not_fit(Withdrawn {
    reason: :outside_hours(510, _),
    ..,
  })

  expect day_of([
    job("ikeja", 560),
    job("lekki", 60, climb_minutes: 30),
  ]) fails Refusal.does_not_fit(Withdrawn { reason: :no_daylight(1100, _), .. })
}

test "an idle engineer's travel is counted from when the job is added" {
  var day = day_of([])
  day.change("13:00", :add_job(job("ikeja", 60)))
  expect day.chain() == "ikeja 13:30-14:30 #1"
}

test "a pass that is open is left alone, and one that has run out is missed" {
  var day = day_of([job("ikeja", 60)])
  day.change("09:29", :add_job(job("lekki", 60)))
  expect day.chain() == "ikeja 08:30-09:30 #1, lekki 10:00-11:00 #2"
  day.change("09:30", :add_job(job("apapa", 60)))
  expect day.chain() == "lekki 10:00-11:00 #2, apapa 11:30-12:30 #3"
  expect day.reasons() == [:missed(span("08:30-09:30"))]
}

test "a day has at most 30 jobs" {
  var day = day_of(List.filled(30, job("ikeja", 5)))
  expect day.change("07:00", :add_job(job("ikeja", 5))) fails Refusal.too_many_jobs
}

// ## Delays

test "a delay slides the later passes until a wait absorbs it" {
  var day = day_of([job("ikeja", 60), job("lekki", 60), job("yaba", 45)])
  day.change("08:10", :delay(40, "go-slow"))
  expect day.chain() == "ikeja 09:10-10:10 #4, lekki 10:40-11:40 #5, yaba 14:00-14:45 #3"
  day.change("08:20", :delay(10, ""))
  expect day.chain() == "ikeja 09:20-10:20 #6, lekki 10:50-11:50 #7, yaba 14:00-14:45 #3"
}

test "a delay is counted from now once the next pass has opened, even if it has run out" {
  var day = day_of([job("ikeja", 60), job("lekki", 60)])
  day.change("11:15", :delay(15, ""))
  expect day.chain() == "ikeja 11:30-12:30 #3, lekki 13:00-14:00 #4"
}

test "a pass that no longer fits is withdrawn, and a later one that does is kept" {
  var day = day_of([job("ikeja", 60), job("yaba", 100), job("lekki", 60)])
  day.change("08:10", :delay(330, ""))
  expect day.chain() == "ikeja 14:00-15:00 #4, lekki 15:30-16:30 #5"
  expect day.reasons() is [:outside_hours(930, _)]
}

test "a delay that withdraws the next pass still holds up a nearer one, even if that has run out" {
  (now, minutes) = each(("09:50", 110), ("11:35", 15))
  var day = day_of([]), situation = situation_at("07:00")
  situation.directory.travel.put(("depot", "yaba"), 120)
  situation.directory.landlords.put("school", Landlord { hours: [span("08:00-12:00")] })
  for site in ["yaba", "ikeja"] { _ = day.apply(:add_job(job(site, 30)), situation) }
  expect day.chain() == "yaba 10:00-10:30 #1, ikeja 11:00-11:30 #2"

  situation.now = at(now)
  _ = day.apply(:delay(minutes, ""), situation)
  expect day.chain() == "ikeja 11:50-12:20 #3"
}

test "a delay shortens a climb at dusk, and then withdraws it" {
  var day = day_of([job("ikeja", 60, climb_minutes: 40)])
  day.change("08:00", :delay(560, ""))
  expect day.passes[0].time == span("17:50-18:50") and day.passes[0].climbing == span("17:50-18:30")
  day.change("08:00", :delay(1, ""))
  expect day.chain() == "" and day.reasons() is [:no_daylight(1071, _)]
}

test "a delay past midnight withdraws everything" {
  var day = day_of([job("ikeja", 60), job("lekki", 60)])
  day.change("08:00", :delay(1440, ""))
  expect day.chain() == "" and day.withdrawn.size == 2
  expect day.change("08:00", :delay(5, "")) fails Refusal.nothing_to_delay
}

test "a day has at most 100 delays" {
  var day = day_of([job("ikeja", 60)])
  for _ in 0..100 { day.change("08:00", :delay(1, "")) }
  expect day.change("08:00", :delay(1, "")) fails Refusal.too_many_delays
}

test "a day remembers how it was before a delay, until its next change" {
  var day = day_of([job("ikeja", 60), job("yaba", 45)])
  day.change("07:50", :delay(400, ""))
  expect day.last_delay == Delay {
    minutes: 400,
    reported_at: at("07:50"),
    counts_from: at("08:30"),
    travel: 30,
    free_at: at("08:00"),
    held_up_until: 0,
    jobs: [(1, span("08:30-09:30")), (2, span("10:00-10:45"))],
  }

  day.change("07:50", :directory_changed)
  expect day.last_delay is none
}

// ## Correcting a delay

test "a correction brings back only what the mistake withdrew, and no old serial" {
  var day = day_of([job("ikeja", 60), job("lekki", 60), job("yaba", 100)])
  day.change("08:00", :cancel(2))
  day.change("08:00", :delay(900, ""))
  expect day.chain() == ""
  day.change("08:05", :correct_delay(20, ""))
  expect day.chain() == "ikeja 08:50-09:50 #4, yaba 14:00-15:40 #5" and day.reasons() == [:canceled]
  day.change("08:10", :correct_delay(0, ""))
  expect day.chain() == "ikeja 08:30-09:30 #6, yaba 14:00-15:40 #5"
  expect day.departure == from("depot", "08:00")
}

test "a pass that only a delay kept from being missed is missed once that's corrected to 0" {
  var day = day_of([job("ikeja", 60)])
  day.change("10:00", :delay(15, ""))
  day.change("10:00", :correct_delay(0, ""))
  expect day.reasons() == [:missed(span("08:30-09:30"))]
  day.change("10:40", :correct_delay(5, ""))
  expect day.chain() == "ikeja 10:05-11:05 #3" and day.reasons() == []
}

test "a correction goes by the hours and journeys as they are now, and counts from where it did" {
  var day = day_of([job("ikeja", 60), job("lekki", 60), job("yaba", 100)])
  day.change("08:00", :delay(900, ""))

  var situation = situation_at("08:05")
  situation.directory.landlords.put("school", Landlord { hours: [span("14:00-15:00")] })
  situation.directory.travel.put(("depot", "ikeja"), 5)
  situation.directory.travel.put(("ikeja", "lekki"), 45)
  _ = day.apply(:correct_delay(20, ""), situation)
  expect day.chain() == "ikeja 08:50-09:50 #4, lekki 10:35-11:35 #5"
  expect day.departure.held_up_until == at("08:50") and day.reasons() is [:outside_hours(_, _)]
}

test "each correction counts toward a day's 100 delays" {
  var day = day_of([job("ikeja", 60)])
  day.change("08:00", :delay(1, ""))
  for minutes in 0..99 { day.change("08:00", :correct_delay(minutes, "")) }
  expect day.change("08:00", :correct_delay(1, "")) fails Refusal.too_many_delays
  expect day.change("08:00", :delay(1, "")) fails Refusal.too_many_delays

  day.change("08:00", :directory_changed)
  expect day.change("08:00", :correct_delay(1, "")) fails Refusal.no_delay
}

// ## At the gate

test "a pass opens its gate once, and only within its time" {
  var day = day_of([job("ikeja", 60)])
  expect day.change("08:29", :enter(1)) fails Refusal.too_early(_, _)
  expect day.change("09:30", :enter(1)) fails Refusal.too_late(_, _)
  day.change(each("08:30", "09:29"), :enter(1))
  expect day.change("09:29", :enter(1)) fails Refusal.used_code
  day.change("09:29", :leave)
  expect day.change("09:29", :enter(1)) fails Refusal.used_code
  expect day.change("09:29", :leave) fails Refusal.not_inside
}

test "a delay during a visit slides what follows, and not the visit" {
  var day = day_of([job("ikeja", 60), job("lekki", 60)])
  day.change("08:30", :enter(1))
  day.change("09:00", :delay(20, ""))
  expect day.underway?.pass.time == span("08:30-09:30")
  expect day.chain() == "lekki 10:20-11:20 #3"
}

test "leaving late slides what follows, and leaving early moves nothing" {
  (left, chain) = each(("09:00", "lekki 10:00-11:00 #2"), ("11:10", "lekki 11:40-12:40 #3"))
  var day = day_of([job("ikeja", 60), job("lekki", 60)])
  day.change("08:30", :enter(1))
  day.change(left, :leave)
  expect day.chain() == chain
}

test "an entry ends a visit that nobody signed out, and withdraws the passes that were skipped" {
  var day = day_of([job("ikeja", 60), job("lekki", 60), job("apapa", 60), job("yaba", 60)])
  day.change("08:30", :enter(1))
  day.change("11:40", :enter(3))
  expect day.finished is [PastVisit { left: none, .. }] and day.underway?.pass.serial == 3
  expect day.reasons() == [:missed(span("10:00-11:00"))]
  expect day.chain() == "yaba 14:00-15:00 #4"
}

// ## Emergencies

test "an emergency goes first, with its travel counted from now" {
  var day = day_of([job("ikeja", 60), job("yaba", 45)])
  day.change("08:20", :add_emergency(job("lekki", 90)))
  expect day.chain() == "lekki 08:50-10:20 #3, ikeja 10:50-11:50 #4, yaba 14:00-14:45 #5"
}

test "an emergency waits for the visit that is underway, and for an earlier emergency" {
  var day = day_of([job("ikeja", 60), job("lekki", 60)])
  day.change("08:30", :enter(1))
  day.change("08:40", :add_emergency(job("apapa", 30)))
  day.change("08:45", :add_emergency(job("ikeja", 30)))
  expect day.underway?.pass.time == span("08:30-09:30")
  expect day.chain() == "apapa 10:00-10:30 #3, ikeja 11:00-11:30 #5, lekki 12:00-13:00 #6"
}

test "an emergency that waits for its landlord leaves the morning alone" {
  var day = day_of([job("ikeja", 120), job("lekki", 60), job("apapa", 120)])
  day.change("08:30", :enter(1))
  day.change("09:00", :add_emergency(job("yaba", 90)))
  expect day.chain() == "lekki 11:00-12:00 #2, yaba 14:00-15:30 #4, apapa 16:00-18:00 #5"

  // There's room for another before it.
  day.change("09:10", :add_emergency(job("apapa", 30)))
  expect day.chain()
    == "apapa 11:00-11:30 #6, lekki 12:00-13:00 #7, yaba 14:00-15:30 #4, apapa 16:00-18:00 #5"
}

test "an emergency that is too late to go first is taken where it does fit" {
  var day = day_of([])
  day.change("14:30", :add_job(job("yaba", 10)))

  // A journey that began now would end at 15:25, too late for a landlord who closes at 16:00.
  day.change("14:55", :add_emergency(job("yaba", 45)))
  expect day.chain() == "yaba 15:00-15:10 #1, yaba 15:10-15:55 #2"
}

test "a pass that has run out is missed, even if an emergency goes ahead of it" {
  var day = day_of([job("ikeja", 60)])
  day.change("10:00", :add_emergency(job("lekki", 30)))
  expect day.chain() == "lekki 10:30-11:00 #2" and day.reasons() == [:missed(span("08:30-09:30"))]
}

test "a pass that has run out during an overstay slides behind an emergency" {
  var day = day_of([job("apapa", 30), job("ikeja", 60)])
  day.change("08:30", :enter(1))
  day.change("11:00", :add_emergency(job("lekki", 30)))
  expect day.chain() == "lekki 11:30-12:00 #3, ikeja 12:30-13:30 #4"
}

test "an emergency gets no exception from dusk" {
  var day = day_of([])
  expect day.change(
    "17:45",
    :add_emergency(job("ikeja", 30, climb_minutes: 20)),
  ) fails Refusal.does_not_fit(Withdrawn { reason: :no_daylight(_, _), .. })
}

test "an emergency is refused if a travel time to it or from it is missing" {
  (known, missing_from) = each(("ikeja", "depot"), ("depot", "epe"))
  var day = day_of([job("ikeja", 60)]), situation = situation_at("08:00")
  situation.directory.travel.put((known, "epe"), 45)
  expect day.apply(:add_emergency(job("epe", 30)), situation) fails Refusal.does_not_fit(misfit)
    and misfit.reason == :no_travel_time(missing_from)
}

test "an emergency needs no journey to a pass that it would withdraw however short that was" {
  var day = day_of([]), situation = situation_at("14:10")
  day.change("14:00", :add_job(job("yaba", 60)))
  situation.directory.travel.put(("depot", "epe"), 20)
  var shorter = copy day
  expect shorter.apply(:add_emergency(job("epe", 29)), situation) fails Refusal.does_not_fit(misfit)
    and misfit.reason == :no_travel_time("epe")

  _ = day.apply(:add_emergency(job("epe", 30)), situation)
  expect day.chain() == "epe 14:30-15:00 #2" and day.reasons() is [:outside_hours(901, _)]
}

test "an emergency that no travel time would help is refused for what's really in its way" {
  var day = day_of([])
  expect day.change("21:30", :add_emergency(job("epe", 30))) fails Refusal.does_not_fit(misfit)
    and misfit.reason is :outside_hours(_, _)
}

// ## Overtaking

// Ikeja is at 08:30 and Lekki at 12:00. An emergency at Yaba waits until 14:00, and has to start by
// 14:30.
fn day_with_emergency() -> Day {
  var day = day_of([job("ikeja", 180), job("lekki", 90)])
  day.change("08:30", :enter(1))
  day.change("08:30", :add_emergency(job("yaba", 90)))
  expect day.chain() == "lekki 12:00-13:30 #2, yaba 14:00-15:30 #3"
  day
}

test "an emergency overtakes after an overstay, whichever change finds it, but not in a replan" {
  change = each<Change>(:leave, :directory_changed, :set_daylight(span("06:00-18:00")))
  var day = day_with_emergency(), replanned = day_with_emergency()
  day.change("12:01", change)
  expect day.chain() == "yaba 14:00-15:30 #3, lekki 16:00-17:30 #4"

  replanned.change("12:01", :replan(from("ikeja", "12:01"), [2, 3]))
  expect replanned.chain() == "lekki 12:31-14:01 #4"
}

test "a new emergency can go between a waiting one and the pass that it has had to overtake" {
  var day = day_with_emergency()
  day.change("12:50", :add_emergency(job("apapa", 60)))
  expect day.chain() == "yaba 14:00-15:30 #3, apapa 16:00-17:00 #4, lekki 17:30-19:00 #5"
}

// Ikeja is at 11:00, an emergency at Yaba at 14:00, and another at Apapa at 16:00.
fn day_with_two_emergencies() -> Day {
  var day = day_of([job("ikeja", 150)])
  day.change("07:00", :add_emergency(job("yaba", 90)))
  day.change("07:00", :add_emergency(job("apapa", 120, climb_minutes: 120)))
  day.change("07:00", :replan(from("depot", "10:30"), [1, 2, 3]))
  expect day.passes.map(pass => "{pass.time}") == ["11:00-13:30", "14:00-15:30", "16:00-18:00"]
  day
}

test "an emergency that can just slide doesn't overtake, even for the sake of a later one" {
  var day = day_with_two_emergencies()
  day.change("10:00", :set_daylight(span("06:30-18:00")))
  day.change("10:00", :delay(10, ""))
  expect day.passes.map<Text>(pass => pass.stop.job.site) == ["ikeja", "yaba"]
  expect day.reasons() is [:no_daylight(970, _)]
}

test "an emergency that no place saves doesn't stop a later one from overtaking" {
  var day = day_with_two_emergencies()
  overtaken = day.apply(:delay(240, ""), situation_at("10:00"))
  expect day.passes.map(pass => "{pass.stop.job.site} {pass.time}")
    == ["apapa 16:00-18:00", "ikeja 18:30-21:00"]
  expect day.reasons() is [:outside_hours(900, _)] and overtaken == [1]
}

// ## Ways round

// Epe can only be reached from Lekki.
fn Day.change_by_lekki(edit self, now: Str, change: Change) {
  var situation = situation_at(now)
  situation.directory.travel.put(("lekki", "epe"), 45)
  _ = @apply(change, situation)
}

fn day_to_epe() -> Day {
  var day = day_of([job("ikeja", 60), job("lekki", 10)])
  day.change_by_lekki("07:00", :add_job(job("epe", 60)))
  expect day.chain() == "ikeja 08:30-09:30 #1, lekki 10:00-10:10 #2, epe 10:55-11:55 #3"
  day
}

test "a replan can go round by a job that was canceled or is done" {
  var day = day_to_epe()
  if each(true, false) {
    day.change_by_lekki("07:00", :cancel(2))
  } else {
    day.change_by_lekki("10:00", :enter(2))
    day.change_by_lekki("10:05", :leave)
  }

  day.change_by_lekki("10:05", :replan(from("depot", "11:00"), [3, 1]))
  expect day.chain() == "epe 12:15-13:15 #4, ikeja 14:30-15:30 #5"
}

test "a way round can't go through a site that has no job that day" {
  var day = day_of([])
  day.change_by_lekki("07:00", :replan(from("lekki", "08:00"), []))
  day.change_by_lekki("07:00", :add_job(job("epe", 60)))
  day.change_by_lekki("07:00", :replan(from("depot", "08:00"), [1]))
  expect day.reasons() == [:no_travel_time("depot")]
}

test "an emergency gets no way round, to it or from it, though the passes after it do" {
  var day = day_to_epe()
  day.change_by_lekki("07:00", :cancel(2))
  var tried = copy day
  expect tried.change_by_lekki("07:00", :add_emergency(job("epe", 30))) fails Refusal.does_not_fit(
    to
  ) and to.reason == :no_travel_time("depot")

  tried = copy day
  tried.change_by_lekki("07:00", :cancel(1))
  expect tried.change_by_lekki(
    "07:00",
    :add_emergency(job("apapa", 30)),
  ) fails Refusal.does_not_fit(onward) and onward.reason == :no_travel_time("apapa")

  day.change_by_lekki("07:00", :add_emergency(job("apapa", 30)))
  expect day.chain() == "apapa 08:30-09:00 #4, ikeja 09:30-10:30 #5, epe 11:45-12:45 #6"
}

// ## Passes that have run out

test "a longer journey brings back a pass that has run out only if it isn't over yet" {
  (minutes, chain) = each(
    (31, "lekki 10:00-11:00 #2"),
    (124, "lekki 10:00-11:00 #2"),
    (125, "ikeja 10:05-11:05 #3, lekki 11:35-12:35 #4"),
  )
  var day = day_of([job("ikeja", 60), job("lekki", 60)]), situation = situation_at("10:05")
  situation.directory.travel.put(("depot", "ikeja"), minutes)
  _ = day.apply(:directory_changed, situation)
  expect day.chain() == chain
}

test "a pass that has run out is missed, and needs no travel time for an emergency to be taken" {
  var day = day_of([job("ikeja", 60)]), situation = situation_at("07:00")
  situation.directory.travel.put(("ikeja", "epe"), 45)
  _ = day.apply(:add_job(job("epe", 60)), situation)

  // The only journeys are the ones that the dispatcher has needed.
  situation.directory.travel.remove(("ikeja", "lekki"))
  situation.now = at("15:00")
  _ = day.apply(:add_emergency(job("lekki", 60)), situation)
  expect day.chain() == "lekki 15:30-16:30 #3"
  expect day.reasons() == [:missed(span("08:30-09:30")), :missed(span("10:15-11:15"))]
}

// ## Daylight

test "an earlier dusk cuts a climb that is underway short, and a later one doesn't extend it" {
  var day = day_of([job("ikeja", 480), job("ikeja", 90, climb_minutes: 60)])
  day.change("16:30", :enter(2))
  for dusk in ["17:15", "18:30"] {
    day.change("16:40", :set_daylight(span("06:30-{dusk}")))
    expect day.underway?.pass.time == span("16:30-18:00")
    expect day.underway?.pass.climbing == span("16:30-17:15")
  }

  day.change("16:45", :set_daylight(span("06:30-16:30")))
  expect day.underway is some(visit) and visit.pass.climbing is none
}

// ## Canceling and replanning

fn from(place: Id, time: Str) -> Departure { Departure { place, at: at(time) } }

test "canceling a job leaves the others where they are, until the day is replanned" {
  var day = day_of([job("ikeja", 60), job("lekki", 60)])
  day.change("07:00", :cancel(1))
  expect day.chain() == "lekki 10:00-11:00 #2" and day.reasons() == [:canceled]
  day.change("07:00", :replan(from("depot", "08:00"), [2]))
  expect day.chain() == "lekki 08:30-09:30 #3" and day.reasons() == [:canceled]
}

test "a withdrawn job can be canceled, but only once" {
  var day = day_of([job("ikeja", 60), job("yaba", 100), job("lekki", 60)])
  day.change("08:10", :delay(330, ""))
  passes = copy day.passes
  day.change("08:20", :cancel(2))
  expect day.passes == passes and day.reasons() == [:canceled]
  number = each(2, 4)
  expect day.change("08:20", :cancel(number)) fails Refusal.no_pass(refused) and refused == number
}

test "a replan brings a withdrawn job back, and keeps a pass that comes out the same" {
  var day = day_of([job("ikeja", 60), job("lekki", 60)])
  day.change("07:00", :cancel(2))
  day.change("07:00", :replan(from("depot", "08:00"), [1, 2]))
  expect day.chain() == "ikeja 08:30-09:30 #1, lekki 10:00-11:00 #3" and day.reasons() == []
}

test "a replan can't leave a pass out, repeat a job or touch a visit" {
  var day = day_of([job("ikeja", 60), job("lekki", 60), job("apapa", 60)])
  day.change("08:30", :enter(1))
  expect day.change("08:40", :cancel(1)) fails Refusal.no_pass(1)
  expect day.change("08:40", :replan(from("depot", "08:40"), [2, 3])) fails Refusal.still_inside(
    "ikeja"
  )
  orders: List<List<Int>> = [[2], [2, 3, 2], [1, 2, 3], [2, 3, 4]]
  for order in orders {
    expect day.change("08:40", :replan(from("ikeja", "08:40"), order)) fails Refusal.bad_order
  }

  day.change("08:40", :replan(from("ikeja", "08:40"), [3, 2]))
  expect day.chain() == "apapa 10:00-11:00 #4, lekki 11:30-12:30 #5"
}

// ## Handing over

test "a job that's waiting, withdrawn or canceled is handed over for good" {
  var day = day_of([job("ikeja", 60), job("yaba", 100), job("lekki", 60)])
  day.change("08:10", each(Change.directory_changed, Change.delay(330, ""), Change.cancel(2)))
  others = day.passes.filter(pass => pass.stop.number != 2)
  day.change("08:20", :hand_over(2, bolas_job))
  expect day.passes == others and day.reasons() == [:handed_over(bolas_job)]

  for again in [Change.cancel(2), Change.hand_over(2, bolas_job)] {
    expect day.change("08:20", again) fails Refusal.handed_over(to) and to == bolas_job
  }

  expect day.change("08:20", :replan(from("depot", "08:20"), [1, 2, 3])) fails Refusal.bad_order
  day.change("08:20", :replan(from("depot", "08:20"), [3, 1]))
  expect day.reasons() == [:handed_over(bolas_job)]
}

test "a visit that's underway or finished can't be handed over" {
  var day = day_of([job("ikeja", 60)])
  day.change("08:30", :enter(1))
  if each(true, false) { day.change("08:35", :leave) }
  expect day.change("08:40", :hand_over(1, bolas_job)) fails Refusal.visit_begun(1)
  expect day.stop_to_hand_over(2) is none
}

test "the passes after a job that was handed over go by way of it" {
  var day = day_to_epe()
  passes = [day.passes[0], day.passes[2]]
  day.change_by_lekki("07:00", :hand_over(2, bolas_job))
  expect day.passes == passes
}
