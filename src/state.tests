// These tests break each rule on purpose. The routes never do, so nothing else would notice if a
// rule were weakened.
import ./days { Departure, JobRef, Visit }
import ./directory { Cabinet, Landlord, Site }
import ./helpers { job, span }

const date = time.Date { year: 2027, month: 3, day: 1 }

fn pass(serial: Int, site: directory.Id, time: Str) -> Pass {
  stop = Stop { number: serial, job: job(site, 60, climb_minutes: 30) }
  Pass { serial, stop, time: span(time), climbing: span(time), cabinets: ["a"] }
}

// Ada has passes for 09:00 and 10:30, with just enough time to get to each.
fn planned() -> State {
  var state = State {}
  state.directory.landlords.put("ihs", Landlord { hours: [span("08:00-20:00")] })
  cabinets = [Cabinet { label: "a", carrier: "mtn" }, Cabinet { label: "b", carrier: "glo" }]
  for site in ["ikeja", "lekki"] {
    state.directory.sites.put(site, Site { landlord: "ihs", cabinets })
  }

  state.directory.travel.put(("ikeja", "lekki"), 30)
  state.codes.put((date, "ada", 1), Code { site: "ikeja", digits: "12345678" })
  state.codes.put((date, "ada", 2), Code { site: "lekki", digits: "23456789" })
  state.changes.put((date, "ada", 0), history.Entry {
    at: Moment.epoch(),
    by: "bisi",
    cause: "",
    notices: [],
  })

  state.days.put((date, "ada"), Day {
    daylight: span("06:30-18:30"),
    departure: Departure { place: "lekki", at: 510 },
    underway: Visit { pass: pass(0, "lekki", "07:30-08:30"), entered: 450 },
    passes: [pass(1, "ikeja", "09:00-10:00"), pass(2, "lekki", "10:30-11:30")],
    last_serial: 2,
  })

  state
}

fn passes_rules(before: State, after: State) -> Bool {
  var tx = saved_state.fake_tx("bisi", date.start_of_day())
  saved_state.run_rules(before, after, edit tx)
  tx.broken_rule is none
}

fn is_allowed(make_edit: fn(edit State)) -> Bool {
  before = planned()
  var after = copy before
  make_edit(edit after)
  passes_rules(before, after)
}

// A pass with the serial 3 gets a code for Lekki.
fn may_edit_day(make_edit: fn(edit Day)) -> Bool {
  is_allowed(state => {
    state.codes.put((date, "ada", 3), Code { site: "lekki", digits: "34567890" })
    _ = state.days.update((date, "ada"), make_edit)
  })
}

// Whether the second pass may be given a new serial, along with this edit.
fn may_reissue(make_edit: fn(edit Pass)) -> Bool {
  may_edit_day(day => {
    day.last_serial = 3
    day.passes[1].serial = 3
    make_edit(edit day.passes[1])
  })
}

// Whether the second pass may be moved, as a job that needs no climb.
fn may_move_to(time: Str) -> Bool {
  may_edit_day(day => {
    day.withdrawn.push(Withdrawn { stop: day.passes[1].stop, reason: :canceled })
    day.last_serial = 3
    day.passes[1] = Pass { ..pass(3, "lekki", time), climbing: none }
    day.passes[1].stop.job.climb_minutes = 0
  })
}

fn may_climb(time: Str, climbing: Str) -> Bool {
  may_reissue(it => (it.time, it.climbing) = (span(time), span(climbing)))
}

test "passes keep to hours, travel, daylight and carrier" {
  expect may_move_to("19:00-20:00")
  expect not may_move_to("19:01-20:01")
  expect not may_move_to("10:29-11:29")
  expect not may_edit_day(day => day.departure.at += 1)
  expect not may_edit_day(day => day.departure.at -= 1)
  expect not may_edit_day(day => day.departure.place = "ikeja")
  expect may_edit_day(day => day.departure.held_up_until = 540)
  expect not may_edit_day(day => day.departure.held_up_until = 541)
  expect may_climb("18:00-19:00", "18:00-18:30")
  expect not may_climb("18:00-19:00", "18:00-18:31")
  expect not may_reissue(it => it.climbing = span("06:29-07:00"))
  expect not may_edit_day(day => day.daylight = span("08:00-18:30"))
  expect not may_reissue(it => it.cabinets.push("b"))
}

test "a pass allows what its job needs, and no more" {
  expect may_move_to("11:00-12:00") and may_climb("11:00-12:00", "11:00-12:00")
  expect not may_move_to(each("11:00-11:59", "11:00-12:01"))
  expect not may_climb("11:00-12:00", each("06:30-18:30", "10:59-12:00", "11:00-11:59"))
  expect not may_climb("18:01-19:01", "18:01-18:30")
  expect not may_reissue(it => it.climbing = none)
  expect not may_edit_day(day => {
    day.last_serial = 3
    day.passes.push(pass(3, "lekki", "12:00-13:00"))
    day.passes[2].stop.job.climb_minutes = 0
  })
}

test "a visit's climbing is cut by daylight alone" {
  daylight = each("06:30-18:30", "08:00-18:30")
  is_kept = may_edit_day(day => {
    day.daylight = span(daylight)
    if edit day.underway is some(visit) { visit.pass.climbing = span("08:00-08:30") }
  })

  expect is_kept == (daylight == "08:00-18:30")
}

test "a day loses no job, reuses no serial and moves no visit" {
  expect not may_edit_day(day => day.passes.truncate(1))
  expect not is_allowed(state => state.days.remove((date, "ada")))
  expect not may_edit_day(day => day.passes[1].time = span("11:00-12:00"))
  expect not may_edit_day(day => day.last_serial = 1)
  expect not may_edit_day(day => day.underway = none)
  expect not may_edit_day(day => {
    day.underway = Visit { pass: pass(0, "lekki", "07:00-08:00"), entered: 450 }
  })
}

// Ada hands her second job to Bola, who has an empty day before that.
fn may_hand_over(make_edit: fn(edit State)) -> Bool {
  var before = planned()
  before.days.put((date, "bola"), Day {
    daylight: span("06:30-18:30"),
    departure: Departure { place: "lekki", at: 0 },
  })

  var after = copy before
  hand_to_bola(edit after)
  make_edit(edit after)
  passes_rules(before, after)
}

fn hand_to_bola(edit state: State) {
  to = JobRef { date, engineer: "bola", number: 1 }
  _ = state.days.update((date, "ada"), day => {
    day.withdrawn.push(Withdrawn { stop: day.passes.remove(1).stop, reason: :handed_over(to) })
  })

  state.codes.put((date, "bola", 1), Code { site: "lekki", digits: "45678901" })
  _ = state.days.update((date, "bola"), day => {
    day.passes.push(pass(1, "lekki", "10:30-11:30"))
    (day.last_stop_number, day.last_serial) = (1, 1)
  })
}

test "a job is handed over only as another day takes it" {
  bola: DayKey = (date, "bola")
  expect may_hand_over(_ => {})
  expect not may_hand_over(state => _ = state.days.update(bola, day => day.passes.clear()))
  expect not may_hand_over(
    state => _ = state.days.update(bola, day => day.passes[0].stop.is_urgent = true)
  )
  expect not may_hand_over(
    state => _ = state.days.update(bola, day => day.passes[0].stop.number = 2)
  )
  expect not is_allowed(state => hand_to_bola(edit state))
}

test "a day never takes back a job that it has handed over" {
  var before = planned()
  hand_to_bola(edit before)
  (keeps_listing, has_pass) = (each(true, false), each(true, false))
  var after = copy before
  after.codes.put((date, "ada", 3), Code { site: "lekki", digits: "34567890" })
  _ = after.days.update((date, "ada"), day => {
    day.last_serial = 3
    if has_pass {
      day.passes.push(Pass { ..pass(2, "lekki", "10:30-11:30"), serial: 3 })
    }

    if not keeps_listing { day.withdrawn[0].reason = :canceled }
  })

  expect passes_rules(before, after) == (keeps_listing and not has_pass)
}

test "every open day follows a change to the directory" {
  expect is_allowed(state => state.directory.travel.put(("ikeja", "lekki"), 29))
  expect not is_allowed(state => state.directory.travel.put(("ikeja", "lekki"), 31))
  expect not is_allowed(state => state.directory.landlords.put("ihs", Landlord { hours: [] }))
  expect not is_allowed(state => state.directory.sites.remove("lekki"))
}

test "a way round has to leave time too, and go through one of the day's sites" {
  (has_job_at_epe, second_leg) = (each(true, false), each(20, 21))
  is_saved = is_allowed(state => {
    state.directory.travel.remove(("ikeja", "lekki"))
    state.directory.travel.put(("ikeja", "epe"), 10)
    state.directory.travel.put(("epe", "lekki"), second_leg)
    if has_job_at_epe {
      canceled = Withdrawn { stop: pass(3, "epe", "12:00-13:00").stop, reason: :canceled }
      _ = state.days.update((date, "ada"), day => day.withdrawn.push(canceled))
    }
  })

  expect is_saved == (has_job_at_epe and second_leg == 20)
}

test "each pass has a code for its own gate" {
  (site, serial) = (each("ikeja", "lekki"), each(3, 4))
  is_saved = may_edit_day(day => {
    day.last_serial = serial
    day.passes.push(pass(serial, site, "12:00-13:00"))
  })

  expect is_saved == (site == "lekki" and serial == 3)
}

test "a code keeps its meaning" {
  expect not is_allowed(state => state.codes.remove((date, "ada", 1)))
}

test "history is never rewritten" {
  expect not is_allowed(state => state.changes.remove((date, "ada", 0)))
}
