// One engineer's day: a chain of passes, and the changes that can be made to it. Nothing here knows
// about requests, gate codes or the store.
import time
import ./clock { Minute, Span }
import ./directory { are_same_cabinets, Directory, Id, Minutes }
import ./overtaking
import ./proofs/day_lemmas
import ./proofs/intent
import ./roads { Roads }
import ./safety
import ./slots { Job, Note }

// Quotas on one day, whose every change is stored.
pub const max_jobs = 30
pub const max_delays = 100

// A job in the day. Its number stays the same whatever happens to its pass.
pub data Stop { number: Int, job: Job, is_urgent: Bool = false }

pub type Kind = emergency | routine

pub fn Stop.kind(self) -> Kind {
  if @is_urgent { :emergency } else { :routine }
}

// A gate code stands for one `serial`. A pass that is waiting is never edited: one that differs in
// any way gets the day's next serial, and that is what makes the old code void.
pub data Pass { serial: Int, stop: Stop, time: Span, climbing: Span?, cabinets: List<Text> }

// One end of a handover: a day, and the job's number in it.
pub data JobRef { date: time.Date, engineer: Text, number: Int }

// Why a stop has no pass. `ready` is the earliest minute that it could otherwise have started.
pub type Reason =
  | no_cabinets
  | no_travel_time(from: Text)
  | outside_hours(ready: Int, hours: List<Span>)
  | no_daylight(ready: Int, daylight: Span)
  | missed(Span)
  | canceled
  | key_revoked
  | handed_over(to: JobRef)

pub data Withdrawn { stop: Stop, reason: Reason }

pub fn Withdrawn.needs_pass(self) -> Bool { @reason is not :canceled | :handed_over(_) }

// A pass that has opened its gate.
pub data Visit { pass: Pass, entered: Int }

// `left` is none if the engineer turned up at a later gate without having been signed out.
pub data PastVisit { visit: Visit, left: Int? }

// Where the engineer sets off from, and the earliest minute that they can. After a delay on the
// road they get nowhere before `held_up_until`, however near it is.
pub data Departure { place: Id, at: Int, held_up_until: Int = 0 }

// A delay, and as much of the day before it as it takes to put another number in its place.
pub data Delay {
  minutes: Minute,  // as last corrected
  reported_at: Int,
  counts_from: Int,
  travel: Int?,             // to the next pass, or none during a visit
  free_at: Int,             // the departure's `at`, before the delay
  held_up_until: Int,       // likewise
  jobs: List<(Int, Span)>,  // the number and the time of each pass that was waiting, in order
}

// The departure that the delay leads to. One of no minutes leaves it as it was.
fn Delay.departure_from(self, place: Id) -> Departure {
  if @minutes == 0 {
    return Departure { place, at: @free_at, held_up_until: @held_up_until }
  }

  end = @counts_from + @minutes
  travel = @travel else return Departure { place, at: end }
  Departure { place, at: end - travel, held_up_until: end }
}

pub data Day {
  daylight: Span,
  departure: Departure,
  finished: List<PastVisit> = [],
  underway: Visit? = none,
  passes: List<Pass> = [],  // those that haven't been used yet, in the order of their times
  withdrawn: List<Withdrawn> = [],
  last_stop_number: Int = 0,
  last_serial: Int = 0,
  delays_reported: Int = 0,
  last_delay: Delay? = none,  // until any other change
}

// What a change depends on, apart from the day. `now` is in minutes since `date` began, so it's
// negative for a day that is still to come.
pub data Situation { directory: Directory, date: time.Date, now: Int }

// The situation, with what one change works out from it before it lays the day out.
pub data Context {
  directory: Directory,
  date: time.Date,
  now: Int,
  roads: Roads,
  last_stop_number: Int,  // before the change, so a stop with a higher one is being added
  guess: Minute?,         // for a journey to or from a new emergency that has no entered time
}

pub fn Context.at(self, now: Int) -> Context {
  var then = copy self
  then.now = now
  then
}

pub type Change =
  | add_job(Job)
  | add_emergency(Job)
  | delay(minutes: Minutes, note: Note)
  | correct_delay(minutes: Minute, note: Note)
  | cancel(number: Int)
  | hand_over(number: Int, to: JobRef)
  | replan(departure: Departure, order: List<Int>)
  | set_daylight(Span)
  | directory_changed
  | key_replaced
  | key_revoked
  | enter(serial: Int)
  | leave

pub fn Change.adding(job: Job, is_urgent: Bool) -> Change {
  if is_urgent { :add_emergency(job) } else { :add_job(job) }
}

pub type Refusal =
  | does_not_fit(Withdrawn)
  | too_many_jobs
  | too_many_delays
  | nothing_to_delay
  | no_delay
  | no_pass(number: Int)
  | handed_over(to: JobRef)
  | visit_begun(number: Int)
  | bad_order
  | still_inside(site: Text)
  | void_code
  | used_code
  | too_early(date: time.Date, time: Span)
  | too_late(date: time.Date, time: Span)
  | not_inside

// The sites of the day's jobs, whatever became of them. A way round can go through any of these.
pub fn Day.sites(self) -> List<Text> {
  claim every site: Text { result.has(site) == safety.has_job_at(self, site) }

  var sites = List<Text>()
  for past in @finished { sites.push_unique(past.visit.pass.stop.job.site) }
  if @underway is some(visit) { sites.push_unique(visit.pass.stop.job.site) }
  for pass in @passes { sites.push_unique(pass.stop.job.site) }
  for each in @withdrawn { sites.push_unique(each.stop.job.site) }
  sites
}

// Whether a job of this kind is waiting, or still needs a pass.
pub fn Day.has_unfinished(self, kind: Kind) -> Bool {
  @passes.any(pass => pass.stop.kind() == kind)
    or @withdrawn.any(each => each.stop.kind() == kind and each.needs_pass())
}

// The roads are those of the day as the change will leave it.
pub fn Day.context(self, change: Change, situation: Situation) -> Context {
  claim identical(result.directory, situation.directory)
  claim result.date == situation.date and result.now == situation.now
  claim result.last_stop_number == @last_stop_number
  claim if change is :add_emergency(_) { result.guess == 1 } else { result.guess is none }

  // Each way round goes through the day's sites alone, and none through those is quicker.
  spec known = intent.sites_after(self, change)
  claim result.roads.goes_through(situation.directory, known)
  claim every from: Text, to: Text {
    if known.has(to)
        and (known.has(from) or from == intent.start_after(self, change, result).place) {
      result.roads.quickest(from, to) == roads.least_time(situation.directory, known, from, to)
    }
  }

  claim if change is :delay(_, _) | :correct_delay(_, _) | :directory_changed {
    intent.has_roads_of(result, self)
  }

  Situation { directory, date, now } = situation
  var sites = @sites()
  if change is :add_job(job) | :add_emergency(job) { sites.push_unique(job.site) }
  start = if change is :replan(given, _) { given.place } else { @departure.place }
  prove every from: Text, to: Text {
    roads.least_time(directory, sites, from, to) == roads.least_time(directory, known, from, to)
  } by {
    roads.more_sites_are_no_slower(directory, sites, known, from, to)
    roads.more_sites_are_no_slower(directory, known, sites, from, to)
  }

  Context {
    directory: copy directory,
    date,
    now,
    roads: Roads(directory, start, sites),
    last_stop_number: @last_stop_number,
    guess: if change is :add_emergency(_) { 1 } else { none },
  }
}

// Returns the numbers of the jobs that a waiting emergency overtook. After a refusal the day may be
// half changed, and has to be thrown away.
pub fn Day.apply(edit self, change: Change, situation: Situation) -> List<Int> {
  spec context = (old self).context(change, situation)
  claim if succeeds { safety.keeps_to_hours(self, context.directory, context.date) }
  claim if succeeds { safety.has_time_to_travel(self, context.directory) }
  claim if succeeds { safety.climbs_in_daylight(self) }
  claim if succeeds { safety.covers_own_cabinets(self, context.directory) }
  claim if succeeds { safety.suits_jobs(self) }
  claim if succeeds { safety.never_reuses_serials(old self, self) }
  claim if succeeds and safety.has_distinct_serials(old self) { safety.has_distinct_serials(self) }
  claim if succeeds { safety.loses_no_job(old self, self) }
  claim if succeeds { safety.keeps_visit(old self, self) }
  claim if succeeds { safety.doubles_no_job(old self, self) }

  // A job that's added has the day's next number, and a pass.
  claim if succeeds and change is :add_job(job) | :add_emergency(job) {
    @passes.any(pass => pass.stop == intent.new_stop(old self, job, change is :add_emergency(_)))
  }

  claim if succeeds {
    @last_stop_number
      == old @last_stop_number + if change is :add_job(_) | :add_emergency(_) { 1 } else { 0 }
  }

  // So a job goes on needing a pass until it has one, unless it's the one that is given up.
  claim if succeeds { intent.gives_up_no_other(old self, self, change) }
  claim if succeeds and change is :cancel(_) | :hand_over(_, _) {
    @withdrawn.any(each => intent.is_asked_for(each, change))
  }

  claim if succeeds and change is :hand_over(number, _) {
    intent.has_withdrawn(old self, self, number)
  }

  // No code that an old key could read is left standing.
  claim if change is :key_replaced | :key_revoked {
    @passes.all(pass => pass.serial > old @last_serial)
  }

  // Nothing but the gate ends a visit.
  claim if succeeds and change is not :enter(_) | :leave { safety.goes_on(old @underway, self) }

  // A gate opens for just the passes that are current, and only within their time.
  claim if change is :enter(serial) {
    succeeds == (old @passes).any(pass => {
      pass.serial == serial and pass.time.from <= context.now < pass.time.until
    })
  }

  // A visit is on the terms of the pass that opened the gate.
  claim if succeeds and change is :enter(serial) {
    any pass in old @passes {
      pass.serial == serial
        and pass.time.from <= context.now < pass.time.until
        and safety.goes_on(Visit { pass, entered: context.now }, self)
    }
  }

  claim if succeeds and change is :leave { @underway is none }

  // The departure that's recorded is the one that the change calls for. Only a stop that had no
  // pass can put it off until now, since nobody can have set off for that yet.
  spec start = intent.start_after(old self, change, context)
  claim if succeeds { @departure.place == start.place }
  claim if succeeds { @departure.held_up_until == start.held_up_until }
  claim if succeeds and @departure.at != start.at {
    change is :add_job(_) | :add_emergency(_) | :replan(_, _)
      and start.at < @departure.at
      and @departure.at == context.now
  }

  // These four don't go by the recorded departure, but by what happened to the engineer. Whoever is
  // inside, or has just been signed out, has the whole journey still to make.
  claim if succeeds and (@underway else old @underway) is some(visit) {
    intent.can_set_off(self, visit.pass.stop.job.site, context.now, context)
  }

  // A delay in a visit is added to its end.
  claim if succeeds
      and change is :delay(minutes, _)
      and old @underway?.pass is some(pass)
      and safety.waits_for_visit(old self) {
    intent.can_set_off(
      self,
      pass.stop.job.site,
      max(pass.time.until, context.now) + minutes,
      context,
    )
  }

  // A delay on the road counts from when the engineer could have got to their next pass, or from
  // its start if that's earlier. It holds them up whichever site comes next after it.
  claim if succeeds
      and change is :delay(minutes, _)
      and @underway is none
      and (old @passes).first() is some(was)
      and context.roads.travel_time(context.directory, old @departure.place, was.stop.job.site)
        is some(travel)
      and @passes.first() is some(next) {
    arrival = intent.soonest_arrival(intent.start_from(old @departure), travel, context.now)
    next.time.from >= max(min(arrival, was.time.from), context.now) + minutes
  }

  // A replan counts the journey from the place and the time that it's given, and not from the past.
  claim if succeeds and change is :replan(given, _) {
    intent.can_set_off(self, given.place, max(given.at, context.now), context)
  }

  // No pass slides further than it must, or is withdrawn while some time would do.
  claim if succeeds and change is not :add_emergency(_) {
    intent.slots_of(@passes) == intent.planned(old self, change, context, (old @passes).size)
  }

  // An emergency takes its best place, and no pass rests on a guess.
  claim if succeeds and change is :add_emergency(job) {
    intent.placing(old self, job, context).is_taken_as(intent.slots_of(@passes))
  }

  // It brings back no pass that has run out, and that the engineer could have reached.
  claim if succeeds and change is :add_emergency(_) {
    intent.withdraws_missed(old @passes, self, start, context)
  }

  // A delay can be corrected until any other change, and a correction changes only its number.
  claim if succeeds { intent.remembers_delay(old self, self, change, context) }

  // Nothing is refused without cause.
  spec is_allowed = intent.is_allowed(old self, change, context)
  claim if succeeds { is_allowed }
  claim if fails and is_allowed {
    change is :add_emergency(job)
      and fails Refusal.does_not_fit(misfit)
      and intent.placing(old self, job, context).needs_journey(misfit)
  }

  claim if succeeds {
    @daylight == if change is :set_daylight(given) { given } else { old @daylight }
  }

  prepared = @context(change, situation)
  prove if change is not :add_emergency(_) { prepared.guess is none }
  overtaken = match change {
    :add_job(job) => @add_job(job, prepared)
    :add_emergency(job) => @add_emergency(job, prepared)
    :delay(minutes, _) => @delay(minutes, prepared)
    :correct_delay(minutes, _) => @correct_delay(minutes, prepared)
    :cancel(number) => @cancel(number, prepared)
    :hand_over(number, to) => @hand_over(number, to, prepared)
    :replan(departure, order) => {
      @replan(departure, order, prepared)
      []
    }
    :set_daylight(daylight) => @set_daylight(daylight, prepared)
    :directory_changed => @slide(prepared)
    :key_replaced => @reissue_all(prepared)
    :key_revoked => {
      @withdraw_all(prepared)
      []
    }
    :enter(serial) => @enter(serial, prepared)
    :leave => @leave(prepared)
  }

  // Only an emergency is laid out by a guess, and it's refused if one is left.
  prove safety.reaches_each_pass(self, prepared.directory, prepared.roads) by { cases change }
  proof day_lemmas.leaves_time_to_travel(old self, self, change, prepared)
  overtaken
}

fn Day.add_job(edit self, job: Job, context: Context) -> List<Int> {
  claim if succeeds { safety.doubles_no_job(old self, self) }
  claim if succeeds {
    @passes.any(pass => pass.stop == intent.new_stop(old self, job, is_urgent: false))
  }

  spec slots = intent.planned(old self, :add_job(job), context, (old @passes).size)
  claim if succeeds { intent.slots_of(@passes) == slots }
  claim succeeds
    == (old @last_stop_number < max_jobs
      and intent.start_of(intent.new_stop(old self, job, is_urgent: false), slots) is not none)

  stop = @next_stop(job, is_urgent: false)
  Insertion { misfits, overtaken } = @insert(stop, @passes.size, context)
  if @start_of(stop) is none { fail Refusal.does_not_fit(misfit_of(stop, misfits)) }
  overtaken
}

fn Day.add_emergency(edit self, job: Job, context: Context) -> List<Int> {
  claim if succeeds { safety.doubles_no_job(old self, self) }
  claim if succeeds {
    @passes.any(pass => pass.stop == intent.new_stop(old self, job, is_urgent: true))
  }

  claim if succeeds { safety.loses_no_job(old self, self) }
  claim if succeeds { intent.gives_up_none(old self, self) }
  claim if succeeds { safety.never_reuses_serials(old self, self) }
  claim if succeeds and safety.has_distinct_serials(old self) { safety.has_distinct_serials(self) }

  spec placing = intent.placing(old self, job, context)
  claim if succeeds {
    intent.withdraws_missed(old @passes, self, placing.start, context)
  }

  claim if succeeds { not placing.fits_nowhere() }
  claim if succeeds { placing.is_taken_as(intent.slots_of(@passes)) }
  claim if succeeds {
    safety.reaches_each_pass(self, context.directory, context.roads)
  }

  claim if fails and intent.is_allowed(old self, :add_emergency(job), context) {
    fails Refusal.does_not_fit(misfit) and placing.needs_journey(misfit)
  }

  stop = @next_stop(job, is_urgent: true)
  @withdraw_missed(context)
  prove identical(intent.among_passes(self, stop, context), placing)
  overtaken = @insert(stop, @place_for_emergency(stop, context), context).overtaken

  // A dispatcher is at hand to enter a missing travel time, so no other place is settled for.
  if @guessed_journey(context) is some(misfit) { fail Refusal.does_not_fit(misfit) }
  overtaken
}

// An emergency that went ahead of these passes would otherwise count as what kept the engineer
// away.
fn Day.withdraw_missed(edit self, context: Context) {
  spec start = intent.after_visit(old @underway, intent.start_from(old @departure), context.now)
  claim intent.wishes_of(self) == intent.unmissed(intent.wishes_of(old self), start, context)
  claim intent.withdraws_missed(old @passes, self, start, context)
  claim every pass in @passes { (old @passes).has(pass) }
  claim every each in old @withdrawn { @withdrawn.has(each) }
  claim intent.gives_up_none(old self, self)
  claim safety.loses_no_job(old self, self)
  claim every number: Int {
    safety.listings(self, number) == safety.listings(old self, number)
  }

  origin = Origin { departure: @departure_after_visit(context.now) }
  waiting = replace(edit @passes, [])
  for done, pass in waiting {
    invariant intent.wishes_of(self)
      == intent.unmissed(intent.wishes_of(old self)[..done], start, context)
    invariant every number: Int {
      safety.listings(self, number)
        == safety.listings_with_no_pass(old self, number)
          + waiting[..done].count(each => each.stop.number == number)
    }

    wish = Wish { stop: pass.stop, held: pass.time }
    if find_time(wish, origin, @daylight, context) is :misfit(:missed(_)) {
      @withdrawn.push(Withdrawn { stop: pass.stop, reason: :missed(pass.time) })
    } else {
      @passes.push(pass)
    }
  }
}

// An emergency starts as early as it can without putting off another. If it has to wait, as for its
// landlord, the passes that don't hold it up stay ahead of it. If it fits nowhere, it's refused
// for the reason that applies at the first place that it could have had.
fn Day.place_for_emergency(self, stop: Stop, context: Context) -> Size {
  spec placing = intent.among_passes(self, stop, context)
  claim if succeeds { result <= @passes.size and placing.is_best(result) }
  claim if fails { placing.fits_nowhere() }

  var without = copy self
  _ = without.slide(context)

  var choices = List<Choice>(), first_misfit: Withdrawn? = none
  for place in 0..@passes.size + 1 {
    invariant every choice in choices {
      choice.place < place
        and placing.emergency_start(choice.place) == choice.start
        and placing.slots(choice.place).size == choice.passes
    }

    invariant every tried in 0..place {
      if placing.emergency_start(tried) is not none { choices.any(choice => choice.place == tried) }
    }

    var trial = copy self
    misfits = trial.insert(stop, place, context).misfits
    if not trial.has_emergencies_of(without) { continue }

    if trial.start_of(stop) is some(start) {
      choices.push(Choice { place, start, passes: trial.passes.size })
    } else if first_misfit is none {
      // It may still fit later in the chain, as after a pass for its own site.
      first_misfit = misfit_of(stop, misfits)
    }
  }

  best = choices.min_by(choice => (choice.start, -choice.passes, -choice.place))
    else fail Refusal.does_not_fit(
      first_misfit else panic("the end of the chain puts off no emergency")
    )
  best.place
}

data Choice { place: Size, start: Int, passes: Size }

// The first pass that was laid out by a guess at its journey, and where that journey is from.
fn Day.guessed_journey(self, context: Context) -> Withdrawn? {
  spec slots = intent.slots_of(@passes)
  claim (result is none) == intent.needs_no_guess(slots, @departure.place, context)
  claim if result is some(misfit) { intent.names_guess(misfit, slots, @departure.place, context) }

  var origin = Origin { departure: @departure }
  for pass in @passes {
    from = origin.departure.place
    if origin.is_new_journey(pass.stop, context)
        and context.directory.travel_time(from, pass.stop.job.site) is none {
      return Withdrawn { stop: pass.stop, reason: :no_travel_time(from) }
    }

    origin = Origin.after(pass.stop, pass.time, context)
  }

  none
}

fn Day.has_emergencies_of(self, other: Day) -> Bool {
  claim result == every slot in intent.slots_of(other.passes) {
    if slot.stop.is_urgent { intent.starts_by(slot, intent.slots_of(@passes)) }
  }

  other.passes.all(was => {
    not was.stop.is_urgent
      or @passes.any(pass => pass.stop == was.stop and pass.time.from <= was.time.from)
  })
}

fn Day.start_of(self, stop: Stop) -> Int? {
  claim result == intent.start_of(stop, intent.slots_of(@passes))

  pass = try @passes.first_where(each => each.stop == stop)
  Int(pass.time.from)
}

fn misfit_of(stop: Stop, misfits: [Withdrawn]) -> Withdrawn {
  misfits.first_where(each => each.stop == stop) else panic("a stop with no pass has a reason")
}

fn Day.next_stop(self, job: Job, is_urgent: Bool) -> Stop {
  if @last_stop_number >= max_jobs { fail Refusal.too_many_jobs }
  Stop { number: @last_stop_number + 1, job, is_urgent }
}

// What had to be withdrawn, which may be the new stop itself, and which jobs were overtaken.
data Insertion { misfits: List<Withdrawn>, overtaken: List<Int> }

// `place` is in the order that the day would have had with nothing added. That also gives each
// waiting emergency the time that it then overtakes to keep.
fn Day.insert(edit self, stop: Stop, place: Size, context: Context) -> Insertion {
  claim if stop.number == old @last_stop_number + 1 { safety.doubles_no_job(old self, self) }
  claim safety.loses_no_job(old self, self)
  claim every each in old @withdrawn { @withdrawn.has(each) }
  claim every each in result.misfits {
    if each.reason is :no_travel_time(_) { intent.lacks_travel_time(each, context) }
  }

  claim intent.slots_of(@passes) == intent.among_passes(old self, stop, context).slots(place)

  held = @wishes()
  var order = @in_order(held, context)
  order.insert(place, Wish { stop, held: none })
  if stop.is_urgent { order = @in_order(order, context) }

  withdrawn_before = @withdrawn.size
  @last_stop_number = stop.number
  @lay_out(order, context)
  Insertion {
    misfits: @withdrawn[withdrawn_before..],
    overtaken: overtaking.overtaken(held, order),
  }
}

// During a visit, the engineer needs this much longer there. Otherwise they'll be this much later
// than they could have got to their next site, or than its pass if that's earlier. Neither counts
// from the past. It's kept in the departure, so that it still counts if another site comes next.
fn Day.delay(edit self, minutes: Minutes, context: Context) -> List<Int> {
  claim if succeeds { safety.doubles_no_job(old self, self) }
  claim if succeeds {
    @last_delay is some(delay)
      and delay.minutes == minutes
      and intent.is_record_of(delay, old self, context)
  }

  spec start = intent.start_after(old self, :delay(minutes, ""), context)
  claim if succeeds { intent.start_from(@departure) == start }
  claim if succeeds {
    intent.slots_of(@passes) == intent.planned(old self, :delay(minutes, ""), context, 0)
  }

  @count_delay()
  var counts_from = max(@departure.at, context.now), travel: Int? = none
  if @underway is none {
    next = @passes.first() else fail Refusal.nothing_to_delay
    journey = context.roads.travel_time(context.directory, @departure.place, next.stop.job.site)
      else panic("a pass is only issued if there's a way to it, and no road or job is removed")
    soonest = max(counts_from + journey, @departure.held_up_until)
    counts_from = max(min(soonest, next.time.from), context.now)
    travel = journey
  }

  delay = Delay {
    minutes,
    reported_at: context.now,
    counts_from,
    travel,
    free_at: @departure.at,
    held_up_until: @departure.held_up_until,
    jobs: @passes.map(pass => (pass.stop.number, pass.time)),
  }

  @departure = delay.departure_from(@departure.place)
  overtaken = @slide(context)
  @last_delay = delay
  overtaken
}

// Plays the last delay again with this number, as of when it was reported, and then lets the time
// since then count. The directory may have changed meanwhile, and both go by it as it is now.
fn Day.correct_delay(edit self, minutes: Minute, context: Context) -> List<Int> {
  claim if succeeds { intent.gives_up_none(old self, self) }
  claim if succeeds { safety.doubles_no_job(old self, self) }
  claim if succeeds { safety.loses_no_job(old self, self) }

  spec start = intent.start_after(old self, :correct_delay(minutes, ""), context)
  spec held = intent.corrected_wishes(old self, minutes, context)
  claim if succeeds { intent.start_from(@departure) == start }
  claim if succeeds {
    intent.slots_of(@passes) == intent.refitted(held, start, @daylight, context)
  }

  claim if succeeds {
    old @last_delay is some(was) and @last_delay == Delay { ..was, minutes }
  }

  claim succeeds == (old @last_delay is not none and old @delays_reported < max_delays)

  mistaken = @last_delay else fail Refusal.no_delay
  @count_delay()
  delay = Delay { ..mistaken, minutes }
  var wishes = @take_back(delay.jobs), overtaken = List<Int>()
  @departure = delay.departure_from(@departure.place)
  prove day_lemmas.accounts_for(old self, self, wishes)

  if minutes > 0 {
    overtaken = @replay(edit wishes, context.at(delay.reported_at))
    prove day_lemmas.accounts_for(old self, self, wishes)
  }

  prove wishes == intent.corrected_wishes(old self, minutes, context)
  overtaken.append(@refit(wishes, context))
  @last_delay = delay
  overtaken
}

// Returns the jobs that a delay found waiting, each holding the time that it had then.
fn Day.take_back(edit self, jobs: [(Int, Span)]) -> List<Wish> {
  claim result == intent.held_at(old self, jobs) and result.all(wish => wish.held is not none)
  claim day_lemmas.accounts_for(old self, self, result)

  var wishes = @take_up(jobs.map(job => job.0)) catch _ {
    panic("a delay only slides or withdraws jobs, and nothing else has changed the day since")
  }

  spec afresh = wishes
  for done, job in jobs {
    invariant wishes.size == afresh.size
    invariant wishes[..done] == intent.held_at(old self, jobs[..done])
    invariant every at in 0..wishes.size { wishes[at].stop == afresh[at].stop }
    invariant every at in 0..done { wishes[at].held is not none }
    invariant every number: Int {
      intent.wishes_for(wishes, number) == intent.wishes_for(afresh, number)
    }

    wishes[done].held = job.1
  }

  wishes
}

// Slides and withdraws these stops as a change at that moment would have. Nobody is given those
// passes, so they're laid out on a copy, and use up no serials.
fn Day.replay(edit self, edit wishes: List<Wish>, then: Context) -> List<Int> {
  spec start = intent.after_visit(old @underway, intent.start_from(old @departure), then.now)
  claim wishes == intent.holding(intent.refitted(old wishes, start, @daylight, then))
  claim wishes.all(wish => wish.held is not none)
  claim every each in old @withdrawn { @withdrawn.has(each) }
  claim intent.gives_up_none(old self, self)
  claim every wish in old wishes { day_lemmas.is_open(wish.stop, self, wishes) }
  claim every number: Int {
    safety.listings_with_no_pass(self, number) + intent.wishes_for(wishes, number)
      == safety.listings_with_no_pass(old self, number) + intent.wishes_for(old wishes, number)
  }

  var replayed = copy self
  overtaken = replayed.refit(wishes, then)
  wishes = replayed.wishes()
  @withdrawn = replayed.withdrawn
  overtaken
}

fn Day.count_delay(edit self) {
  if @delays_reported >= max_delays { fail Refusal.too_many_delays }
  @delays_reported += 1
}

fn Day.cancel(edit self, number: Int, context: Context) -> List<Int> {
  claim if succeeds { safety.loses_no_job(old self, self) }

  if @passes.any(pass => pass.stop.number == number)
      or @withdrawn.any(each => each.stop.number == number and each.needs_pass()) {
    return @give_up(number, :canceled, context)
  }

  if @handed_to(number) is some(to) { fail Refusal.handed_over(to) }
  fail Refusal.no_pass(number)
}

fn Day.hand_over(edit self, number: Int, to: JobRef, context: Context) -> List<Int> {
  if @stop_to_hand_over(number) is none { fail Refusal.no_pass(number) }
  @give_up(number, :handed_over(to), context)
}

// Fails if the job can't be handed over, and is none if the day has no such job.
pub fn Day.stop_to_hand_over(self, number: Int) -> Stop? {
  if @unvisited_stop(number) is some(stop) { return stop }
  if @handed_to(number) is some(to) { fail Refusal.handed_over(to) }
  if @underway?.pass.stop.number == number
      or @finished.any(past => past.visit.pass.stop.number == number) {
    fail Refusal.visit_begun(number)
  }

  none
}

fn Day.handed_to(self, number: Int) -> JobRef? {
  reason = try @withdrawn.first_where(each => each.stop.number == number)?.reason
  if reason is :handed_over(to) { to } else { none }
}

// Withdraws a waiting job for this reason, or makes it the reason of one that's withdrawn already.
fn Day.give_up(edit self, number: Int, reason: Reason, context: Context) -> List<Int> {
  proved require intent.unvisited(self, number) is not none
  claim intent.has_withdrawn(old self, self, number)
  claim safety.doubles_no_job(old self, self)
  claim safety.loses_no_job(old self, self)
  claim every each in @withdrawn {
    if intent.is_given_up(each) {
      (old @withdrawn).has(each) or (each.stop.number == number and each.reason == reason)
    }
  }

  prove if safety.lists_each_job_once(self) {
    @withdrawn.all(each => each.stop.number != number or each.reason is not :handed_over(_))
  } by {
    safety.withdrawn_job_is_alone(self)
  }

  var wishes = @wishes()
  if @passes.find_where(pass => pass.stop.number == number) is some(at) {
    @withdrawn.push(Withdrawn { stop: wishes.remove(at).stop, reason })
  } else {
    at = @withdrawn.find_where(each => each.stop.number == number)
      else panic("the job is waiting or withdrawn")
    @withdrawn[at].reason = reason
  }

  prove every other: Int {
    safety.listings_with_no_pass(self, other) + intent.wishes_for(wishes, other)
      == safety.listings(old self, other)
  }

  overtaken = @refit(wishes, context)
  prove if safety.lists_each_job_once(old self) {
    @withdrawn.any(each => intent.unvisited(old self, number) == each.stop)
  }

  prove intent.has_withdrawn(old self, self, number) by {
    if safety.lists_each_job_once(old self) { safety.withdrawn_job_is_alone(self) }
  }

  overtaken
}

// Lays the stops out afresh in this order, each as early as it can go. Apart from a correction,
// this is the only way for a pass to move earlier, or for a withdrawn stop to come back.
fn Day.replan(edit self, departure: Departure, order: [Int], context: Context) {
  proved require context.guess is none
  claim if succeeds { intent.gives_up_none(old self, self) }
  claim if succeeds { safety.doubles_no_job(old self, self) }
  claim if succeeds { safety.loses_no_job(old self, self) }
  claim succeeds == intent.may_replan(old self, departure.place, order)
  claim if succeeds {
    intent.can_set_off(self, departure.place, max(departure.at, context.now), context)
  }

  if @underway?.pass.stop.job.site is some(site) and site != departure.place {
    fail Refusal.still_inside(site)
  }

  wishes = @take_up(order)
  @departure = departure
  @lay_out(wishes, context)
}

// Returns these jobs to be laid out again, and no longer lists any of them as withdrawn. They have
// to include each one that has a pass.
fn Day.take_up(edit self, order: [Int]) -> List<Wish> {
  claim if succeeds { day_lemmas.accounts_for(old self, self, result) }
  claim if succeeds {
    result == intent.afresh(old self, order) and result.size == order.size
  }

  claim if succeeds {
    every at in 0..order.size { intent.unvisited(old self, order[at]) == result[at].stop }
  }

  var wishes = List<Wish>()
  for done, number in order {
    invariant wishes == intent.afresh(self, order[..done])
    invariant wishes.size == done
      and every at in 0..done { intent.unvisited(self, order[at]) == wishes[at].stop }
    invariant every later in 0..done {
      every at in 0..later { order[at] != order[later] }
    }

    invariant every other: Int { intent.wishes_for(wishes, other) <= 1 }

    stop = @unvisited_stop(number) else fail Refusal.bad_order
    if wishes.any(wish => wish.stop == stop) { fail Refusal.bad_order }
    wishes.push(Wish { stop, held: none })
  }

  // The wishes are now the jobs that were named, so the test below is the one in `may_replan`.
  prove every pass in @passes {
    wishes.any(wish => wish.stop == pass.stop)
      == order.any(number => intent.unvisited(self, number) == pass.stop)
  }

  // One that's left out may have been added by another dispatcher a moment ago.
  if not @passes.all(pass => wishes.any(wish => wish.stop == pass.stop)) { fail Refusal.bad_order }

  @withdrawn.retain(each => not wishes.any(wish => wish.stop == each.stop))
  proof day_lemmas.taking_up_keeps_count(old self, self, wishes)
  wishes
}

// A job that has been handed over is no longer this day's to visit.
fn Day.unvisited_stop(self, number: Int) -> Stop? {
  claim result == intent.unvisited(self, number)

  @passes.first_where(pass => pass.stop.number == number)?.stop
    else @withdrawn.first_where(
      each => each.stop.number == number and each.reason is not :handed_over(_)
    )?.stop
}

fn Day.set_daylight(edit self, daylight: Span, context: Context) -> List<Int> {
  claim safety.doubles_no_job(old self, self)

  @daylight = daylight
  @slide(context)
}

// Whoever had the engineer's old key could read the codes.
fn Day.reissue_all(edit self, context: Context) -> List<Int> {
  claim safety.doubles_no_job(old self, self)

  wishes = @wishes()
  @passes.clear()
  @refit(wishes, context)
}

fn Day.withdraw_all(edit self, context: Context) {
  claim safety.doubles_no_job(old self, self)

  @withdrawn.append(@passes.map(pass => Withdrawn { stop: pass.stop, reason: :key_revoked }))
  @lay_out([], context)
}

// ## At the gate

fn Day.enter(edit self, serial: Int, context: Context) -> List<Int> {
  claim if succeeds { intent.gives_up_none(old self, self) }
  claim if succeeds { safety.doubles_no_job(old self, self) }
  claim if succeeds { safety.loses_no_job(old self, self) }

  at = @passes.find_where(pass => pass.serial == serial and pass.time.has(context.now))
    else fail @why_shut(serial, context)
  pass = @passes[at]
  wishes = @wishes()

  // What comes earlier in the chain has run out by now. A guard who forgot to sign the engineer
  // out mustn't leave them stuck at this gate.
  if @underway is some(visit) { @finished.push(PastVisit { visit, left: none }) }
  for done in 0..at {
    invariant every number: Int {
      @withdrawn.count(each => each.stop.number == number)
        == (old @withdrawn).count(each => each.stop.number == number)
          + intent.wishes_for(wishes[..done], number)
    }

    @withdrawn.push(Withdrawn { stop: @passes[done].stop, reason: :missed(@passes[done].time) })
  }

  @underway = Visit { pass, entered: context.now }
  @departure = Departure { place: pass.stop.job.site, at: pass.time.until }
  @refit(wishes[at + 1..], context)
}

fn Day.why_shut(self, serial: Int, context: Context) -> Refusal {
  if @passes.first_where(pass => pass.serial == serial) is some(pass) {
    if context.now < pass.time.from { return :too_early(context.date, pass.time) }
    return :too_late(context.date, pass.time)
  }

  is_used =
    @underway?.pass.serial == serial or @finished.any(past => past.visit.pass.serial == serial)
  if is_used { :used_code } else { :void_code }
}

fn Day.leave(edit self, context: Context) -> List<Int> {
  claim if succeeds { safety.doubles_no_job(old self, self) }

  visit = @underway.take() else fail Refusal.not_inside
  @departure = Departure { place: visit.pass.stop.job.site, at: context.now }
  @finished.push(PastVisit { visit, left: context.now })
  @slide(context)
}

// ## Sliding

// A stop that wants a pass, and the time of the one that it holds. A waiting emergency overtakes if
// it would otherwise start after `latest`, or not at all.
pub data Wish { stop: Stop, held: Span?, latest: Minute = clock.day_end }

fn Day.wishes(self) -> List<Wish> {
  @passes.map(pass => Wish { stop: pass.stop, held: pass.time })
}

fn Day.slide(edit self, context: Context) -> List<Int> {
  claim safety.doubles_no_job(old self, self)
  claim safety.loses_no_job(old self, self)
  claim intent.slots_of(@passes) == intent.planned(old self, :directory_changed, context, 0)

  @refit(@wishes(), context)
}

// Lays out stops that hold passes, and returns the numbers of the jobs that were overtaken.
fn Day.refit(edit self, wishes: [Wish], context: Context) -> List<Int> {
  claim every number: Int {
    safety.listings(self, number)
      == safety.listings_with_no_pass(old self, number) + intent.wishes_for(wishes, number)
  }

  order = @in_order(wishes, context)
  @lay_out(order, context)
  overtaking.overtaken(wishes, order)
}

fn Day.in_order(self, wishes: [Wish], context: Context) -> List<Wish> {
  overtaking.in_order(wishes, @departure_after_visit(context.now), @daylight, context)
}

// Rebuilds the chain, giving each stop in turn a pass or a reason.
fn Day.lay_out(edit self, wishes: [Wish], context: Context) {
  claim safety.keeps_to_hours(self, context.directory, context.date)
  claim if context.guess is none
      or intent.needs_no_guess(intent.slots_of(@passes), @departure.place, context) {
    safety.reaches_each_pass(self, context.directory, context.roads)
  }

  claim safety.climbs_in_daylight(self)
  claim safety.covers_own_cabinets(self, context.directory)
  claim safety.suits_jobs(self)
  claim safety.never_reuses_serials(old self, self)
  claim if safety.has_distinct_serials(old self) { safety.has_distinct_serials(self) }
  claim safety.goes_on(old @underway, self)
  claim every wish in wishes { safety.lists(self, wish.stop) }
  claim every number: Int {
    safety.listings(self, number)
      == safety.listings_with_no_pass(old self, number) + intent.wishes_for(wishes, number)
  }

  claim every each in old @withdrawn { @withdrawn.has(each) }
  claim intent.gives_up_none(old self, self)
  claim every at in (old @withdrawn).size..@withdrawn.size {
    if @withdrawn[at].reason is :no_travel_time(_) {
      intent.lacks_travel_time(@withdrawn[at], context)
    }
  }

  spec start = intent.after_visit(old @underway, intent.start_from(old @departure), context.now)
  claim @departure.place == start.place and @departure.held_up_until == start.held_up_until
  claim @departure.at == start.at
    or (@departure.at == max(start.at, context.now) and wishes.any(wish => wish.held is none))
  claim @last_delay is none
  claim if wishes.is_empty() { @passes.is_empty() }
  claim if wishes.first() is some(wish) and wish.held is none { @departure.at >= context.now }
  claim intent.slots_of(@passes) == intent.chain(wishes, start, @daylight, context)

  // Every change comes through here, and so ends the chance to correct a delay from before it.
  @last_delay = none
  @allow_for_visit(context.now)
  earlier = replace(edit @passes, [])
  for done, wish in wishes {
    invariant every at in 0..done { safety.lists(self, wishes[at].stop) }
    invariant every number: Int {
      safety.listings(self, number)
        == safety.listings_with_no_pass(old self, number)
          + intent.wishes_for(wishes[..done], number)
    }

    invariant intent.slots_of(@passes) == intent.chain(wishes[..done], start, @daylight, context)
    invariant safety.keeps_to_hours(self, context.directory, context.date)
    invariant safety.climbs_in_daylight(self) and safety.suits_jobs(self)
    invariant safety.covers_own_cabinets(self, context.directory)
    invariant safety.never_reuses_serials(old self, self)
    invariant if safety.has_distinct_serials(old self) { safety.has_distinct_serials(self) }
    invariant if @passes.is_empty() {
      @departure.at == intent.setting_off(wishes[..done], [], start, context).at
    }

    invariant if @underway?.pass is some(pass) {
      @departure.place == pass.stop.job.site and @departure.at >= pass.time.until
    }

    // Nobody can have set off already for a stop that they didn't know about.
    if wish.held is none and @passes.is_empty() { @departure.at = max(@departure.at, context.now) }

    match find_time(wish, @next_origin(context), @daylight, context) {
      :fits(time) => @issue(wish.stop, time, earlier, context.directory)
      :misfit(reason) => @withdrawn.push(Withdrawn { stop: wish.stop, reason })
    }
  }
}

// Until the engineer is signed out, the rest of the day waits for the visit that is underway. All
// that can change in the visit itself is that less daylight cuts its climbing short.
fn Day.allow_for_visit(edit self, now: Int) {
  @departure = @departure_after_visit(now)
  edit visit = @underway else return
  if visit.pass.climbing is some(climbing) { visit.pass.climbing = climbing.overlap(@daylight) }
}

fn Day.departure_after_visit(self, now: Int) -> Departure {
  pass = @underway?.pass else return @departure
  Departure { place: pass.stop.job.site, at: max(@departure.at, max(pass.time.until, now)) }
}

// Where the journey to a stop begins, and whether that's at the job which is being added.
pub data Origin { departure: Departure, is_new_stop: Bool = false }

pub fn Origin.after(stop: Stop, time: Span, context: Context) -> Origin {
  departure = Departure { place: stop.job.site, at: time.until }
  Origin { departure, is_new_stop: stop.number > context.last_stop_number }
}

// Whether the journey from here to this stop is to or from the job which is being added.
fn Origin.is_new_journey(self, to: Stop, context: Context) -> Bool {
  @is_new_stop or to.number > context.last_stop_number
}

fn Day.next_origin(self, context: Context) -> Origin {
  last = @passes.last() else return Origin { departure: @departure }
  Origin.after(last.stop, last.time, context)
}

// Adds a pass to the end of the chain. It keeps its serial if it's just like one of `earlier`.
fn Day.issue(edit self, stop: Stop, time: Span, earlier: [Pass], directory: Directory) {
  claim intent.slots_of(@passes)
    == intent.slots_of(old @passes) + [intent.Slot { stop, from: time.from }]
  claim if earlier.all(each => each.serial <= old @last_serial)
      and earlier.all(
        each => (old @passes).all(other => each.serial != other.serial or each == other)
      )
      and safety.has_distinct_serials(old self) {
    safety.has_distinct_serials(self)
  }

  pass = Pass {
    serial: @last_serial + 1,
    stop,
    time,
    climbing: slots.climbing_time(stop.job, time, @daylight),
    cabinets: directory.cabinets(stop.job.site, stop.job.carrier),
  }

  if earlier.first_where(each => each.has_terms_of(pass)) is some(same) {
    @passes.push(same)
  } else {
    @last_serial += 1
    @passes.push(pass)
  }
}

fn Pass.has_terms_of(self, other: Pass) -> Bool {
  Pass { serial: _, stop, time, climbing, cabinets } = other
  @stop == stop
    and @time == time
    and @climbing == climbing
    and are_same_cabinets(@cabinets, cabinets)
}

pub type Outcome = fits(Span) | misfit(Reason)

// A stop keeps the time that it holds for as long as that works, and otherwise only moves later.
pub fn find_time(wish: Wish, origin: Origin, daylight: Span, context: Context) -> Outcome {
  spec first = intent.first_start(wish, intent.start_at(origin), daylight, context)
  claim match result {
    :fits(time) => time.from == first and time.until == time.from + wish.stop.job.minutes
    :misfit(_) => first is none
  }

  claim (result is :misfit(:missed(_))) == intent.is_missed(wish, intent.start_at(origin), context)

  // A dispatcher is at hand to enter the journeys to and from a new stop, so those never go round.
  (job, departure) = (wish.stop.job, origin.departure)
  travel: Int? = if origin.is_new_journey(wish.stop, context) {
    context.directory.travel_time(departure.place, job.site) else context.guess
  } else {
    context.roads.travel_time(context.directory, departure.place, job.site)
  }

  // A pass that has run out slides only if the engineer can't have got there before now. A journey
  // that has no time is no excuse.
  var ready = max(departure.at + (travel else 0), departure.held_up_until)
  if wish.held is some(held) and held.until <= context.now and ready < context.now {
    return :misfit(:missed(held))
  }

  if not context.directory.has_cabinets(job.site, job.carrier) { return :misfit(:no_cabinets) }
  if travel is none { return :misfit(:no_travel_time(departure.place)) }
  hours = context.directory.hours(job.site, context.date)

  if wish.held is some(held) and ready <= held.from {
    if slots.earliest_time(job, hours, daylight, held.from) == held { return :fits(held) }
    ready = held.from
  }

  ready = max(ready, context.now)
  if slots.earliest_time(job, hours, daylight, ready) is some(time) { return :fits(time) }

  // The light is to blame only if the same job would have fitted on the ground.
  if slots.earliest_time(Job { ..job, climb_minutes: 0 }, hours, daylight, ready) is none {
    :misfit(:outside_hours(ready, hours))
  } else {
    :misfit(:no_daylight(ready, daylight))
  }
}
