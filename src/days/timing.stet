// Finding the time for one stop, or the reason that it has none.
part of days

// Where the journey to a stop begins, and whether that's at the job which is being added.
pub data Origin { departure: Departure, is_new_stop: Bool = false }

pub fn Origin.after(stop: Stop, time: Span, context: Context) -> Origin {
  departure = Departure { place: stop.job.site, at: time.until }
  Origin { departure, is_new_stop: stop.number > context.last_stop_number }
}

// Whether the journey from here to this stop is to or from the job which is being added.
fn Origin.is_new_journey(self, to: Stop, context: Context) -> Bool {
  @is_new_stop or to.number > context.last_stop_number
}

pub type Outcome = fits(Span) | misfit(Reason)

// A stop keeps the time that it holds for as long as that works, and otherwise only moves later.
pub fn find_time(wish: Wish, origin: Origin, daylight: Span, context: Context) -> Outcome {
  spec first = intent.first_start(wish, intent.start_at(origin), daylight, context)
  claim match result {
    :fits(time) => time.from == first and time.until == time.from + wish.stop.job.minutes
    :misfit(_) => first is none
  }

  claim (result is :misfit(:missed(_))) == intent.is_missed(wish, intent.start_at(origin), context)

  // A dispatcher is at hand to enter the journeys to and from a new stop, so those never go round.
  (job, departure) = (wish.stop.job, origin.departure)
  travel: Int? = if origin.is_new_journey(wish.stop, context) {
    context.directory.travel_time(departure.place, job.site) else context.guess
  } else {
    context.roads.travel_time(context.directory, departure.place, job.site)
  }

  // A pass that has run out slides only if the engineer can't have got there before now. A journey
  // that has no time is no excuse.
  var ready = max(departure.at + (travel else 0), departure.held_up_until)
  if wish.held is some(held) and held.until <= context.now and ready < context.now {
    return :misfit(:missed(held))
  }

  if not context.directory.has_cabinets(job.site, job.carrier) { return :misfit(:no_cabinets) }
  if travel is none { return :misfit(:no_travel_time(departure.place)) }
  hours = context.directory.hours(job.site, context.date)

  if wish.held is some(held) and ready <= held.from {
    if slots.earliest_time(job, hours, daylight, held.from) == held { return :fits(held) }
    ready = held.from
  }

  ready = max(ready, context.now)
  if slots.earliest_time(job, hours, daylight, ready) is some(time) { return :fits(time) }

  // The light is to blame only if the same job would have fitted on the ground.
  if slots.earliest_time(Job { ..job, climb_minutes: 0 }, hours, daylight, ready) is none {
    :misfit(:outside_hours(ready, hours))
  } else {
    :misfit(:no_daylight(ready, daylight))
  }
}
