import ../helpers { bolas_job, job }

// Epe can only be reached from Lekki.
fn Day.change_by_lekki(edit self, now: Str, change: Change) {
  var situation = situation_at(now)
  situation.directory.travel.put(("lekki", "epe"), 45)
  _ = @apply(change, situation)
}

fn day_to_epe() -> Day {
  var day = day_of([job("ikeja", 60), job("lekki", 10)])
  day.change_by_lekki("07:00", :add_job(job("epe", 60)))
  expect day.chain() == "ikeja 08:30-09:30 #1, lekki 10:00-10:10 #2, epe 10:55-11:55 #3"
  day
}

test "a replan can go round by a job that was canceled or is done" {
  var day = day_to_epe()
  if each(true, false) {
    day.change_by_lekki("07:00", :cancel(2))
  } else {
    day.change_by_lekki("10:00", :enter(2))
    day.change_by_lekki("10:05", :leave)
  }

  day.change_by_lekki("10:05", :replan(from("depot", "11:00"), [3, 1]))
  expect day.chain() == "epe 12:15-13:15 #4, ikeja 14:30-15:30 #5"
}

test "a way round can't go through a site that has no job that day" {
  var day = day_of([])
  day.change_by_lekki("07:00", :replan(from("lekki", "08:00"), []))
  day.change_by_lekki("07:00", :add_job(job("epe", 60)))
  day.change_by_lekki("07:00", :replan(from("depot", "08:00"), [1]))
  expect day.reasons() == [:no_travel_time("depot")]
}

test "an emergency gets no way round, to it or from it, though the passes after it do" {
  var day = day_to_epe()
  day.change_by_lekki("07:00", :cancel(2))
  var tried = copy day
  expect tried.change_by_lekki("07:00", :add_emergency(job("epe", 30))) fails Refusal.does_not_fit(
    to
  ) and to.reason == :no_travel_time("depot")

  tried = copy day
  tried.change_by_lekki("07:00", :cancel(1))
  expect tried.change_by_lekki(
    "07:00",
    :add_emergency(job("apapa", 30)),
  ) fails Refusal.does_not_fit(onward) and onward.reason == :no_travel_time("apapa")

  day.change_by_lekki("07:00", :add_emergency(job("apapa", 30)))
  expect day.chain() == "apapa 08:30-09:00 #4, ikeja 09:30-10:30 #5, epe 11:45-12:45 #6"
}

test "the passes after a job that was handed over go by way of it" {
  var day = day_to_epe()
  passes = [day.passes[0], day.passes[2]]
  day.change_by_lekki("07:00", :hand_over(2, bolas_job))
  expect day.passes == passes
}
