// The changes that can be made to a day. Each goes through `Day.apply`, whose claims say what it
// has to do.
part of days

pub type Change =
  | add_job(Job)
  | add_emergency(Job)
  | delay(minutes: Length, note: Note)
  | correct_delay(minutes: LengthOrZero, note: Note)
  | cancel(number: Int)
  | hand_over(number: Int, to: JobRef)
  | replan(departure: Departure, order: List<Int>)
  | set_daylight(Span)
  | directory_changed
  | key_replaced
  | key_revoked
  | enter(serial: Int)
  | leave

// For proofs and tests, a change that asks nothing of the day, which then only slides as of now. A
// change to the directory is one, since what it changed is in the Situation.
pub const no_change = Change.directory_changed

pub fn Change.adding(job: Job, is_urgent: Bool) -> Change {
  if is_urgent { :add_emergency(job) } else { :add_job(job) }
}

// What a change depends on, apart from the day. `now` is in minutes since `date` began, so it's
// negative for a day that is still to come.
pub data Situation { directory: Directory, date: time.Date, now: Int }

// The situation, with what one change works out from it before it lays the day out.
pub data Context {
  directory: Directory,
  date: time.Date,
  now: Int,
  roads: Roads,
  new_stop: NewStop?,
}

pub fn Context.at(self, now: Int) -> Context {
  var then = copy self
  then.now = now
  then
}

// The roads are those of the day as the change will leave it.
pub fn Day.context(self, change: Change, situation: Situation) -> Context {
  claim identical(result.directory, situation.directory)
  claim result.date == situation.date and result.now == situation.now
  claim if change is :add_job(_) | :add_emergency(_) {
    result.new_stop is some(new) and new.number == @last_stop_number + 1
  } else {
    result.new_stop is none
  }

  claim intent.adds_emergency(result) == (change is :add_emergency(_))

  // Each way round goes through the day's sites alone, and none through those is quicker.
  spec known = intent.sites_after(self, change)
  claim result.roads.goes_through(situation.directory, known)
  claim every from: Text, to: Text {
    if known.has(to)
        and (known.has(from) or from == intent.start_after(self, change, result).place) {
      result.roads.quickest(from, to) == roads.least_time(situation.directory, known, from, to)
    }
  }

  claim if change is :delay(_, _) | :correct_delay(_, _) | :directory_changed {
    intent.has_roads_of(result, self)
  }

  Situation { directory, date, now } = situation
  var sites = @sites(), new_stop: NewStop? = none
  if change is :add_job(job) | :add_emergency(job) {
    sites.push_unique(job.site)
    new_stop = NewStop { number: @last_stop_number + 1, is_urgent: change is :add_emergency(_) }
  }

  start = if change is :replan(given, _) { given.place } else { @departure.place }
  prove every from: Text, to: Text {
    roads.least_time(directory, sites, from, to) == roads.least_time(directory, known, from, to)
  } by {
    roads.more_sites_are_no_slower(directory, sites, known, from, to)
    roads.more_sites_are_no_slower(directory, known, sites, from, to)
  }

  Context { directory: copy directory, date, now, roads: Roads(directory, start, sites), new_stop }
}

// Returns the numbers of the jobs that a waiting emergency overtook. After a refusal the day may be
// half changed, and has to be thrown away.
pub fn Day.apply(edit self, change: Change, situation: Situation) -> List<Int> {
  spec context = (old self).context(change, situation)
  claim if succeeds { safety.keeps_to_hours(self, context.directory, context.date) }
  claim if succeeds { safety.has_time_to_travel(self, context.directory) }
  claim if succeeds { safety.climbs_in_daylight(self) }
  claim if succeeds { safety.covers_own_cabinets(self, context.directory) }
  claim if succeeds { safety.suits_jobs(self) }
  claim if succeeds { safety.never_reuses_serials(old self, self) }
  claim if succeeds and safety.has_distinct_serials(old self) { safety.has_distinct_serials(self) }
  claim if succeeds { safety.loses_no_job(old self, self) }
  claim if succeeds { safety.keeps_visit(old self, self) }
  claim if succeeds { safety.doubles_no_job(old self, self) }

  // A job that's added has the day's next number, and a pass.
  claim if succeeds and change is :add_job(job) | :add_emergency(job) {
    @passes.any(pass => pass.stop == intent.new_stop(old self, job, change is :add_emergency(_)))
  }

  claim if succeeds {
    @last_stop_number
      == old @last_stop_number + if change is :add_job(_) | :add_emergency(_) { 1 } else { 0 }
  }

  // So a job goes on needing a pass until it has one, unless it's the one that is given up.
  claim if succeeds { intent.gives_up_no_other(old self, self, change) }
  claim if succeeds and change is :cancel(_) | :hand_over(_, _) {
    @withdrawn.any(each => intent.is_asked_for(each, change))
  }

  claim if succeeds and change is :hand_over(number, _) {
    intent.has_withdrawn(old self, self, number)
  }

  // No code that an old key could read is left standing.
  claim if change is :key_replaced | :key_revoked {
    @passes.all(pass => pass.serial > old @last_serial)
  }

  // Nothing but the gate ends a visit.
  claim if succeeds and change is not :enter(_) | :leave { safety.goes_on(old @underway, self) }

  // A gate opens for just the passes that are current, and only within their time.
  claim if change is :enter(serial) {
    succeeds == (old @passes).any(pass => {
      pass.serial == serial and pass.time.from <= context.now < pass.time.until
    })
  }

  // A visit is on the terms of the pass that opened the gate.
  claim if succeeds and change is :enter(serial) {
    any pass in old @passes {
      pass.serial == serial
        and pass.time.from <= context.now < pass.time.until
        and safety.goes_on(Visit { pass, entered: context.now }, self)
    }
  }

  claim if succeeds and change is :leave { @underway is none }

  // The departure that's recorded is the one that the change calls for. Only a stop that had no
  // pass can put it off until now, since nobody can have set off for that yet.
  spec start = intent.start_after(old self, change, context)
  claim if succeeds { @departure.place == start.place }
  claim if succeeds { @departure.held_up_until == start.held_up_until }
  claim if succeeds and @departure.at != start.at {
    change is :add_job(_) | :add_emergency(_) | :replan(_, _)
      and start.at < @departure.at
      and @departure.at == context.now
  }

  // These four don't go by the recorded departure, but by what happened to the engineer. Whoever is
  // inside, or has just been signed out, has the whole journey still to make.
  claim if succeeds and (@underway else old @underway) is some(visit) {
    intent.can_set_off(self, visit.pass.stop.job.site, context.now, context)
  }

  // A delay in a visit is added to its end.
  claim if succeeds
      and change is :delay(minutes, _)
      and old @underway?.pass is some(pass)
      and safety.waits_for_visit(old self) {
    intent.can_set_off(
      self,
      pass.stop.job.site,
      max(pass.time.until, context.now) + minutes,
      context,
    )
  }

  // A delay on the road counts from when the engineer could have got to their next pass, or from
  // its start if that's earlier. It holds them up whichever site comes next after it.
  claim if succeeds
      and change is :delay(minutes, _)
      and @underway is none
      and (old @passes).first() is some(was)
      and context.roads.travel_time(context.directory, old @departure.place, was.stop.job.site)
        is some(travel)
      and @passes.first() is some(next) {
    arrival = intent.soonest_arrival(intent.start_from(old @departure), travel, context.now)
    next.time.from >= max(min(arrival, was.time.from), context.now) + minutes
  }

  // A replan counts the journey from the place and the time that it's given, and not from the past.
  claim if succeeds and change is :replan(given, _) {
    intent.can_set_off(self, given.place, max(given.at, context.now), context)
  }

  // No pass slides further than it must, or is withdrawn while some time would do.
  claim if succeeds and change is not :add_emergency(_) {
    intent.slots_of(@passes) == intent.planned(old self, change, context, (old @passes).size)
  }

  // An emergency takes its best place, and no pass rests on a guess.
  claim if succeeds and change is :add_emergency(job) {
    intent.placing(old self, job, context).is_taken_as(intent.slots_of(@passes))
  }

  // It brings back no pass that has run out, and that the engineer could have reached.
  claim if succeeds and change is :add_emergency(_) {
    intent.withdraws_missed(old @passes, self, start, context)
  }

  // A delay can be corrected until any other change, and a correction changes only its number.
  claim if succeeds { intent.remembers_delay(old self, self, change, context) }

  // Nothing is refused without cause.
  spec is_allowed = intent.is_allowed(old self, change, context)
  claim if succeeds { is_allowed }
  claim if fails and is_allowed {
    change is :add_emergency(job)
      and fails Refusal.does_not_fit(misfit)
      and intent.placing(old self, job, context).needs_journey(misfit)
  }

  // A job or an emergency is refused for want of a travel time only if that time is missing.
  claim if fails Refusal.does_not_fit(misfit) { intent.blames_no_entered_journey(misfit, context) }

  claim if succeeds {
    @daylight == if change is :set_daylight(given) { given } else { old @daylight }
  }

  prepared = @context(change, situation)
  prove if change is not :add_emergency(_) { not intent.adds_emergency(prepared) }
  overtaken = match change {
    :add_job(job) => @add_job(job, prepared)
    :add_emergency(job) => @add_emergency(job, prepared)
    :delay(minutes, _) => @delay(minutes, prepared)
    :correct_delay(minutes, _) => @correct_delay(minutes, prepared)
    :cancel(number) => @cancel(number, prepared)
    :hand_over(number, to) => @hand_over(number, to, prepared)
    :replan(departure, order) => {
      @replan(departure, order, prepared)
      []
    }
    :set_daylight(daylight) => @set_daylight(daylight, prepared)
    :directory_changed => @slide(prepared)
    :key_replaced => @reissue_all(prepared)
    :key_revoked => {
      @withdraw_all(prepared)
      []
    }
    :enter(serial) => @enter(serial, prepared)
    :leave => @leave(prepared)
  }

  // Only an emergency is laid out by a guess, and it's refused if one is left.
  prove safety.reaches_each_pass(self, prepared.directory, prepared.roads)
  proof day_lemmas.leaves_time_to_travel(old self, self, change, prepared)
  overtaken
}

// ## Daylight and keys

fn Day.set_daylight(edit self, daylight: Span, context: Context) -> List<Int> {
  claim safety.doubles_no_job(old self, self)

  @daylight = daylight
  @slide(context)
}

// Whoever had the engineer's old key could read the codes.
fn Day.reissue_all(edit self, context: Context) -> List<Int> {
  claim safety.doubles_no_job(old self, self)

  wishes = @wishes()
  @passes.clear()
  @refit(wishes, context)
}

fn Day.withdraw_all(edit self, context: Context) {
  claim safety.doubles_no_job(old self, self)

  @withdrawn.append(@passes.map(pass => Withdrawn { stop: pass.stop, reason: :key_revoked }))
  @lay_out([], context)
}
