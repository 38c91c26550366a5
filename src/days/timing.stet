// Finding the time for one stop, or the reason that it has none.
part of days

pub type Outcome = fits(Span) | misfit(Reason)

pub fn find_time(wish: Wish, origin: Origin, daylight: Span, context: Context) -> Outcome {
  spec first = intent.first_start(wish, intent.start_at(origin), daylight, context)
  claim match result {
    :fits(time) => time.from == first and time.until == time.from + wish.stop.job.minutes
    :misfit(_) => first is none
  }

  claim (result is :misfit(:missed(_))) == intent.is_missed(wish, intent.start_at(origin), context)

  job = wish.stop.job
  journey = context.journey(origin, wish.stop)
  arrival = origin.departure.arrival(journey)
  if wish.held is some(held) and is_missed(held, arrival, context.now) {
    return :misfit(:missed(held))
  }

  if not context.directory.has_cabinets(job.site, job.carrier) { return :misfit(:no_cabinets) }
  if journey is :unknown { return :misfit(:no_travel_time(origin.departure.place)) }
  fit(wish, arrival, context.directory.hours(job.site, context.date), daylight, context.now)
}

// A pass that has run out slides only if the engineer can't have got there before now.
fn is_missed(held: Span, arrival: Int, now: Int) -> Bool { held.until <= now and arrival < now }

// A stop keeps the time that it holds for as long as that works, and otherwise only moves later.
fn fit(wish: Wish, arrival: Int, hours: Hours, daylight: Span, now: Int) -> Outcome {
  job = wish.stop.job
  var ready = max(arrival, now)
  if wish.held is some(held) and arrival <= held.from {
    if slots.earliest_time(job, hours, daylight, held.from) == held { return :fits(held) }
    ready = max(held.from, now)
  }

  time = slots.earliest_time(job, hours, daylight, ready)
    else return :misfit(why_no_time(job, hours, daylight, ready))
  :fits(time)
}

// The light is to blame only if the same job would have fitted on the ground.
fn why_no_time(job: Job, hours: Hours, daylight: Span, ready: Int) -> Reason {
  if slots.earliest_time(Job { ..job, climb_minutes: 0 }, hours, daylight, ready) is none {
    :outside_hours(ready, hours)
  } else {
    :no_daylight(ready, daylight)
  }
}
