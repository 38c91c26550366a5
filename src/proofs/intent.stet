// What each change has to make of a day, for the claims on `Day.apply`. safety.stet says what a day
// must never be, and this says what it should be instead. None of it is built, or uses the code
// that lays a day out.
import ../clock { Length, Minute, Span }
import ../days {
  Change, Context, Day, Delay, Departure, Origin, Pass, Stop, Visit, Wish, Withdrawn,
}
import ../directory { Id }
import ../roads
import ../safety
import ../slots { Job }

// Where the engineer sets off from, the earliest minute that they can, and the earliest that a
// delay on the road lets them arrive anywhere. If they leave a stop in the chain, it has its
// number.
pub spec data Start { place: Id, at: Int, held_up_until: Int = 0, stop_number: Int? = none }

// ## The departure

pub spec fn start_from(departure: Departure) -> Start {
  Start { place: departure.place, at: departure.at, held_up_until: departure.held_up_until }
}

pub spec fn start_at(origin: Origin) -> Start {
  Start { ..start_from(origin.departure), stop_number: origin.stop_number }
}

// What a change that succeeds says about where the engineer is, and when they're free.
pub spec fn start_after(before: Day, change: Change, context: Context) -> Start {
  recorded = start_from(before.departure)
  match change {
    :enter(serial) => {
      pass =
        before.passes.first_where(each => opens(each, serial, context.now)) else return recorded

      Start { place: pass.stop.job.site, at: pass.time.until }
    }
    :leave => {
      visit = before.underway else return recorded
      Start { place: visit.pass.stop.job.site, at: context.now }
    }
    :delay(minutes, _) if before.underway is not none => after_visit(
      before.underway,
      Start { ..recorded, at: max(recorded.at, context.now) + minutes },
      context.now,
    )
    :delay(minutes, _) => {
      next = before.passes.first() else return recorded
      travel = context.roads.travel_time(context.directory, recorded.place, next.stop.job.site)
        else return recorded
      due = min(soonest_arrival(recorded, travel, context.now), next.time.from)
      arrival = max(due, context.now) + minutes
      Start { ..recorded, at: arrival - travel, held_up_until: arrival }
    }
    :correct_delay(minutes, _) => {
      delay = before.last_delay else return recorded
      after_visit(before.underway, corrected_start(recorded.place, delay, minutes), context.now)
    }
    :replan(given, _) => after_visit(before.underway, start_from(given), context.now)
    else => after_visit(before.underway, recorded, context.now)
  }
}

// When a journey would end if the engineer set off now, or as soon as they're free.
pub spec fn soonest_arrival(start: Start, travel: Int, now: Int) -> Int {
  max(max(start.at, now) + travel, start.held_up_until)
}

// Someone who is inside can't set off before their pass ends, or before now.
pub spec fn after_visit(underway: Visit?, start: Start, now: Int) -> Start {
  pass = underway?.pass else return start
  Start { place: pass.stop.job.site, at: max(start.at, max(pass.time.until, now)) }
}

// Whether the day's next pass, if it has one, leaves the time to get there from this start.
pub spec fn can_set_off(day: Day, place: Str, at: Int, context: Context) -> Bool {
  next = day.passes.first() else return true
  context.roads.travel_time(context.directory, place, next.stop.job.site) is some(travel)
    and at + travel <= next.time.from
}

// ## The chain

// The passes that a day should have after a change. A new stop goes in at `place` in the chain.
pub spec fn planned(before: Day, change: Change, context: Context, place: Int) -> [Slot] {
  daylight = if change is :set_daylight(given) { given } else { before.daylight }
  start = start_after(before, change, context)
  if change is :replan(_, order) {
    return chain(afresh(before, order), start, daylight, context)
  }

  held = still_held(before, change, context)
  if change is :add_job(job) | :add_emergency(job) {
    stop = new_stop(before, job, is_urgent: change is :add_emergency(_))
    return Placing { stop, held, start, daylight, context }.slots(place)
  }

  refitted(held, start, daylight, context)
}

// The passes that a day should have if nothing is asked of it, and it only slides as of now.
pub spec fn slid(day: Day, context: Context) -> [Slot] {
  start = after_visit(day.underway, start_from(day.departure), context.now)
  refitted(wishes_of(day), start, day.daylight, context)
}

pub spec fn wishes_of(day: Day) -> [Wish] {
  day.passes.map(pass => Wish { stop: pass.stop, held: pass.time })
}

// The passes that a change doesn't itself end, in order.
spec fn still_held(before: Day, change: Change, context: Context) -> [Wish] {
  held = wishes_of(before)
  match change {
    :cancel(number) | :hand_over(number, _) => {
      at = before.passes.find_where(pass => pass.stop.number == number) else return held
      held.without(at)
    }
    :enter(serial) => {
      at = before.passes.find_where(pass => opens(pass, serial, context.now)) else return held
      held[at + 1..]
    }
    :correct_delay(minutes, _) => corrected_wishes(before, minutes, context)
    :replan(_, _) | :key_revoked => []
    :add_emergency(_) => unmissed(held, start_after(before, change, context), context)
    :add_job(_) | :delay(_, _) | :set_daylight(_) | :directory_changed | :key_replaced | :leave =>
      held
  }
}

pub spec fn unmissed(wishes: [Wish], start: Start, context: Context) -> [Wish] {
  wishes.filter(wish => not is_missed(wish, start, context))
}

// Whether the day lists as missed each of these passes that was missed from this start.
pub spec fn withdraws_missed(passes: [Pass], day: Day, start: Start, context: Context) -> Bool {
  every pass in passes {
    if is_missed(Wish { stop: pass.stop, held: pass.time }, start, context) {
      day.withdrawn.has(Withdrawn { stop: pass.stop, reason: :missed(pass.time) })
    }
  }
}

pub spec fn wishes_for(wishes: [Wish], number: Int) -> Int {
  wishes.count(wish => wish.stop.number == number)
}

// The sites that a way round can go through during a change.
pub spec fn sites_after(before: Day, change: Change) -> [Text] {
  sites = safety.job_sites(before)
  if change is :add_job(job) | :add_emergency(job) { sites + [Text(job.site)] } else { sites }
}

// Whether the roads are just the quickest ways between the day's places, through its sites.
pub spec fn has_roads_of(context: Context, day: Day) -> Bool {
  opaque
  sites = safety.job_sites(day)
  every from: Text, to: Text {
    context.roads.quickest(from, to)
      == if (sites.has(from) or from == day.departure.place)
          and (sites.has(to) or to == day.departure.place) {
            roads.least_time(context.directory, sites, from, to)
          } else {
            none
          }
  }
}

pub spec fn new_stop(before: Day, job: Job, is_urgent: Bool) -> Stop {
  Stop { number: min(before.last_stop_number, days.max_jobs) + 1, job, is_urgent }
}

spec fn with_wish(held: [Wish], place: Int, stop: Stop) -> [Wish] {
  if not (0 <= place <= held.size) { return held }
  held[..place] + [Wish { stop, held: none }] + held[place..]
}

// The unvisited jobs that have these numbers, with no claim on their old times.
pub spec fn afresh(day: Day, order: [Int]) -> [Wish] {
  number = order.last() else return []
  earlier = afresh(day, order[..order.size - 1])
  if unvisited(day, number) is some(stop) { earlier + [Wish { stop, held: none }] } else { earlier }
}

pub spec fn unvisited(day: Day, number: Int) -> Stop? {
  opaque

  claim if result is some(stop) { stop.number == number }

  day.passes.first_where(pass => pass.stop.number == number)?.stop
    else day.withdrawn.first_where(
      each => each.stop.number == number and each.reason is not :handed_over(_)
    )?.stop
}

// A stop, and the minute at which its pass starts.
pub spec data Slot { stop: Stop, from: Int }

pub spec fn slots_of(passes: [Pass]) -> [Slot] {
  passes.map(pass => Slot { stop: pass.stop, from: pass.time.from })
}

// The passes that these wishes should get. Each in turn has the first minute that works after the
// passes ahead of it, and goes without only if it was missed or no minute does.
pub spec fn chain(wishes: [Wish], start: Start, daylight: Span, context: Context) -> [Slot] {
  opaque

  claim if result.last() is some(slot) { slot.from + slot.stop.job.minutes > context.now }

  wish = wishes.last() else return []
  ahead = chain(wishes[..wishes.size - 1], start, daylight, context)
  setting = setting_off(wishes, ahead, start, context)
  from = first_start(wish, setting, daylight, context) else return ahead
  ahead + [Slot { stop: wish.stop, from }]
}

// Where the journey to the last of these wishes starts, if these passes are ahead of it. Nobody can
// have set off already for a stop that had no pass.
pub spec fn setting_off(wishes: [Wish], ahead: [Slot], start: Start, context: Context) -> Start {
  if ahead.last() is some(slot) {
    Start {
      place: slot.stop.job.site,
      at: slot.from + slot.stop.job.minutes,
      stop_number: slot.stop.number,
    }
  } else if wishes.any(wish => wish.held is none) {
    Start { ..start, at: max(start.at, context.now) }
  } else {
    start
  }
}

pub spec fn first_start(wish: Wish, from: Start, daylight: Span, context: Context) -> Int? {
  opaque

  claim if result is some(first) {
    not is_missed(wish, from, context) and can_start(wish, first, from, daylight, context)
  }

  claim if result is some(first) { first + wish.stop.job.minutes > context.now }
  claim every minute: Int {
    if can_start(wish, minute, from, daylight, context) and not is_missed(wish, from, context) {
      result is some(first) and first <= minute
    }
  }

  if is_missed(wish, from, context) { return none }
  range_list(0, 24 * 60).find_where(minute => can_start(wish, minute, from, daylight, context))
}

// The pass has run out, and nothing that's known has kept the engineer from it until now.
pub spec fn is_missed(wish: Wish, from: Start, context: Context) -> Bool {
  wish.held is some(held)
    and held.until <= context.now
    and from.at < context.now
    and from.held_up_until < context.now
    and if journey(from, wish.stop, context) is some(minutes) {
      from.at + minutes < context.now
    } else {
      true
    }
}

// A pass may keep the time that it holds. Any other time has to be later, and not in the past.
spec fn can_start(wish: Wish, minute: Int, from: Start, daylight: Span, context: Context) -> Bool {
  job = wish.stop.job
  is_offered = match wish.held {
    some(held) if minute == held.from and minute + job.minutes == held.until => true
    some(held) => minute >= max(held.from, context.now)
    none => minute >= context.now
  }

  is_offered
    and can_arrive(wish.stop, minute, from, context)
    and not context.directory.cabinets(job.site, job.carrier).is_empty()
    and slots.fits(job, context.directory.hours(job.site, context.date), daylight, minute)
}

spec fn can_arrive(stop: Stop, minute: Int, from: Start, context: Context) -> Bool {
  journey(from, stop, context) is some(travel)
    and from.at + travel <= minute
    and from.held_up_until <= minute
}

// The entered time, or else the quickest way round. A stop that's being added gets no way round,
// to it or from it, but an emergency gets a guess of one minute.
spec fn journey(from: Start, to: Stop, context: Context) -> Int? {
  if context.directory.travel_time(from.place, to.job.site) is some(entered) { return Int(entered) }
  if is_new(from.stop_number, context) or is_new(to.number, context) {
    return if adds_emergency(context) { 1 } else { none }
  }

  context.roads.quickest(from.place, to.job.site)
}

spec fn is_new(number: Int?, context: Context) -> Bool {
  context.new_stop is some(new) and number == new.number
}

pub spec fn adds_emergency(context: Context) -> Bool { context.new_stop?.is_urgent == true }

spec fn opens(pass: Pass, serial: Int, now: Int) -> Bool {
  pass.serial == serial and pass.time.from <= now < pass.time.until
}

// ## Correcting a delay

// Whether the day has a record of this delay, or of the one that it corrects, and otherwise none.
pub spec fn remembers_delay(before: Day, after: Day, change: Change, context: Context) -> Bool {
  delay = after.last_delay else return change is not :delay(_, _) | :correct_delay(_, _)
  match change {
    :delay(minutes, _) => delay.minutes == minutes and is_record_of(delay, before, context)
    :correct_delay(minutes, _) => before.last_delay is some(was)
      and delay == Delay { ..was, minutes }
    else => false
  }
}

// Whether this says how the day stood, and where a delay of any length would have left it.
pub spec fn is_record_of(delay: Delay, day: Day, context: Context) -> Bool {
  opaque
  delay.reported_at == context.now
    and delay.jobs == day.passes.map(pass => (pass.stop.number, pass.time))
    and corrected_start(day.departure.place, delay, 0) == start_from(day.departure)
    and every minutes: Length {
      after_visit(day.underway, corrected_start(day.departure.place, delay, minutes), context.now)
        == start_after(day, :delay(minutes, ""), context)
    }
}

// The departure if the delay had been of this many minutes.
spec fn corrected_start(place: Id, delay: Delay, minutes: Int) -> Start {
  end = delay.counts_from + minutes
  match delay.travel {
    _ if minutes == 0 => Start { place, at: delay.free_at, held_up_until: delay.held_up_until }
    some(travel) => Start { place, at: end - travel, held_up_until: end }
    none => Start { place, at: end }
  }
}

// The passes that the day would hold if its last delay had been of this many minutes.
pub spec fn corrected_wishes(day: Day, minutes: Int, context: Context) -> [Wish] {
  opaque
  delay = day.last_delay else return []
  wishes = held_at(day, delay.jobs)
  if minutes == 0 { return wishes }

  then = Context { ..context, now: delay.reported_at }
  start = after_visit(day.underway, corrected_start(day.departure.place, delay, minutes), then.now)
  holding(refitted(wishes, start, day.daylight, then))
}

// The passes that these wishes get, once each emergency has overtaken what it has to.
pub spec fn refitted(wishes: [Wish], start: Start, daylight: Span, context: Context) -> [Slot] {
  chain(in_order(wishes, start, daylight, context).wishes, start, daylight, context)
}

// The unvisited jobs that have these numbers, each holding the time that's beside its number.
pub spec fn held_at(day: Day, jobs: [(Int, Span)]) -> [Wish] {
  (number, held) = jobs.last() else return []
  earlier = held_at(day, jobs[..jobs.size - 1])
  if unvisited(day, number) is some(stop) { earlier + [Wish { stop, held }] } else { earlier }
}

pub spec fn holding(slots: [Slot]) -> [Wish] {
  slots.map(slot => Wish { stop: slot.stop, held: time_of(slot) })
}

spec fn time_of(slot: Slot) -> Span? {
  until = slot.from + slot.stop.job.minutes
  if 0 <= slot.from and until <= clock.day_end { Span { from: slot.from, until } } else { none }
}

// ## Overtaking

// Stops in order, and the first place that an emergency can overtake to. That's behind each earlier
// emergency that gets a pass, and behind any stop that is being added.
pub spec data Order { wishes: [Wish] = [], first_place: Int = 0 }

// Each waiting emergency in turn takes the last place at which it starts in time. If there's none,
// it overtakes nothing.
pub spec fn in_order(wishes: [Wish], start: Start, daylight: Span, context: Context) -> Order {
  opaque

  claim result.wishes.size == wishes.size and 0 <= result.first_place <= wishes.size
  claim every wish in wishes { result.wishes.any(each => each.stop == wish.stop) }
  claim if wishes.all(wish => wish.held is not none) {
    result.wishes.all(wish => wish.held is not none)
  }

  wish = wishes.last() else return Order {}
  Order { wishes: ahead, first_place } =
    in_order(wishes[..wishes.size - 1], start, daylight, context)
  if wish.held is none {
    return Order { wishes: ahead + [wish], first_place: wishes.size }
  }

  unmoved = Order { wishes: ahead + [wish], first_place }
  if not wish.stop.is_urgent { return unmoved }

  place = last_place(wish, ahead, first_place, start, daylight, context) else return unmoved
  from = start_in_place(wish, ahead, place, start, daylight, context) else return unmoved
  front = ahead[..place]
    + ahead[place..].filter(each => each.stop.is_urgent)
    + [Wish { ..wish, latest: from }]
  Order {
    wishes: front + ahead[place..].filter(each => not each.stop.is_urgent),
    first_place: front.size,
  }
}

pub spec fn last_place(
  wish: Wish,
  ahead: [Wish],
  first_place: Int,
  start: Start,
  daylight: Span,
  context: Context,
) -> Int? {
  opaque

  claim if result is some(place) {
    first_place <= place
      and start_in_place(wish, ahead, place, start, daylight, context) is not none
  }

  claim every later: Int {
    if first_place <= later
        and start_in_place(wish, ahead, later, start, daylight, context) is not none {
      result is some(place) and later <= place
    }
  }

  range_list(0, ahead.size + 1).find_last_where(place => {
    first_place <= place
      and start_in_place(wish, ahead, place, start, daylight, context) is not none
  })
}

// When an emergency would start if it had only the first `place` of these stops ahead of it.
pub spec fn start_in_place(
  wish: Wish,
  ahead: [Wish],
  place: Int,
  start: Start,
  daylight: Span,
  context: Context,
) -> Minute? {
  if not (0 <= place <= ahead.size) { return none }
  start_in_time(wish, start_behind(ahead[..place], start, daylight, context), daylight, context)
}

pub spec fn start_in_time(wish: Wish, from: Start, daylight: Span, context: Context) -> Minute? {
  first = first_start(wish, from, daylight, context) else return none
  if 0 <= first <= wish.latest { Minute(first) } else { none }
}

// Where the journey starts for a stop that holds a pass, if these are ahead of it.
pub spec fn start_behind(ahead: [Wish], start: Start, daylight: Span, context: Context) -> Start {
  setting_off(ahead, chain(ahead, start, daylight, context), start, context)
}

// ## Emergencies

pub spec fn start_of(stop: Stop, slots: [Slot]) -> Int? {
  slots.first_where(slot => slot.stop == stop)?.from
}

// Whether this stop has a pass among `slots`, which starts no later than this one.
pub spec fn starts_by(slot: Slot, slots: [Slot]) -> Bool {
  slots.any(each => each.stop == slot.stop and each.from <= slot.from)
}

// A stop that's being added, and the passes that it has to find a place among.
pub spec data Placing { stop: Stop, held: [Wish], start: Start, daylight: Span, context: Context }

pub spec fn among_passes(day: Day, stop: Stop, context: Context) -> Placing {
  start = after_visit(day.underway, start_from(day.departure), context.now)
  Placing { stop, held: wishes_of(day), start, daylight: day.daylight, context }
}

pub spec fn placing(before: Day, job: Job, context: Context) -> Placing {
  held = still_held(before, :add_emergency(job), context)
  Placing { ..among_passes(before, new_stop(before, job, is_urgent: true), context), held }
}

// The passes that the day would have with the stop at this place in the chain.
pub spec fn Placing.slots(self, place: Int) -> [Slot] {
  wishes = with_wish(in_order(@held, @start, @daylight, @context).wishes, place, @stop)
  if @stop.is_urgent {
    refitted(wishes, @start, @daylight, @context)
  } else {
    chain(wishes, @start, @daylight, @context)
  }
}

// When an emergency would start at this place, if it fits, and each earlier emergency starts by the
// time that it would have had if nothing were added.
pub spec fn Placing.emergency_start(self, place: Int) -> Int? {
  opaque
  slots = @slots(place)
  puts_off_none = every slot in refitted(@held, @start, @daylight, @context) {
    if slot.stop.is_urgent { starts_by(slot, slots) }
  }

  if puts_off_none { start_of(@stop, slots) } else { none }
}

// The best place has the earliest start, then the most passes, and then the most left ahead of it.
pub spec fn Placing.is_best(self, place: Int) -> Bool {
  start = @emergency_start(place) else return false
  every other in 0..=@held.size {
    if @emergency_start(other) is some(rival) {
      (passes, rivals) = (@slots(place).size, @slots(other).size)
      start < rival
        or (start == rival and (passes > rivals or (passes == rivals and place >= other)))
    }
  }
}

pub spec fn Placing.fits_nowhere(self) -> Bool {
  every place in 0..=@held.size { @emergency_start(place) is none }
}

// Whether these are the passes of the best place, and none of them rests on a guess.
pub spec fn Placing.is_taken_as(self, slots: [Slot]) -> Bool {
  needs_no_guess(slots, @start.place, @context)
    and any place in 0..=@held.size { @is_best(place) and slots == @slots(place) }
}

// Whether the best place needs the journey that this refusal names, and it has no entered time.
pub spec fn Placing.needs_journey(self, misfit: Withdrawn) -> Bool {
  any place in 0..=@held.size {
    @is_best(place) and names_guess(misfit, @slots(place), @start.place, @context)
  }
}

// Whether the journeys to and from the new stop have entered times. The first is from `start`.
pub spec fn needs_no_guess(slots: [Slot], start: Id, context: Context) -> Bool {
  every at in 0..slots.size { guessed_from(slots, at, start, context) is none }
}

pub spec fn names_guess(misfit: Withdrawn, slots: [Slot], start: Id, context: Context) -> Bool {
  misfit.reason is :no_travel_time(from) and any at in 0..slots.size {
    slots[at].stop == misfit.stop and guessed_from(slots, at, start, context) == from
  }
}

// Where the journey to this pass is from, if it's to or from the new stop and has no entered time.
spec fn guessed_from(slots: [Slot], at: Int, start: Id, context: Context) -> Id? {
  to = slots.get(at)?.stop else return none
  from = if at == 0 { start } else { slots[at - 1].stop.job.site }
  is_own = is_new(to.number, context) or (at > 0 and is_new(slots[at - 1].stop.number, context))
  if is_own and context.directory.travel_time(from, to.job.site) is none { from } else { none }
}

// ## Canceling and handing over

// Whether this is the cancel or the handover that the change asks for.
pub spec fn is_asked_for(withdrawn: Withdrawn, change: Change) -> Bool {
  match withdrawn.reason {
    :canceled => change is :cancel(number) and number == withdrawn.stop.number
    :handed_over(to) =>
      change is :hand_over(number, asked) and number == withdrawn.stop.number and asked == to
    else => false
  }
}

pub spec fn is_given_up(withdrawn: Withdrawn) -> Bool {
  withdrawn.reason is :canceled | :handed_over(_)
}

// Whether what's withdrawn under this number is the very job that had it before.
pub spec fn has_withdrawn(before: Day, after: Day, number: Int) -> Bool {
  opaque
  not safety.lists_each_job_once(before) or every each in after.withdrawn {
    if each.stop.number == number { unvisited(before, number) == each.stop }
  }
}

pub spec fn gives_up_none(before: Day, after: Day) -> Bool {
  every each in after.withdrawn {
    if is_given_up(each) { before.withdrawn.has(each) }
  }
}

// Whether the change has canceled or handed over no job but the one that it names.
pub spec fn gives_up_no_other(before: Day, after: Day, change: Change) -> Bool {
  every each in after.withdrawn {
    if is_given_up(each) { before.withdrawn.has(each) or is_asked_for(each, change) }
  }
}

// ## What is refused

// Whether a change is to be accepted. An emergency is also refused if its place needs a guess.
pub spec fn is_allowed(before: Day, change: Change, context: Context) -> Bool {
  match change {
    :add_job(job) => {
      slots = planned(before, change, context, before.passes.size)
      before.last_stop_number < 30
        and start_of(new_stop(before, job, is_urgent: false), slots) is not none
    }
    :add_emergency(job) =>
      before.last_stop_number < 30 and not placing(before, job, context).fits_nowhere()
    :delay(_, _) =>
      before.delays_reported < 100 and (before.underway is not none or not before.passes.is_empty())
    :correct_delay(_, _) => before.last_delay is not none and before.delays_reported < 100
    :cancel(number) => before.passes.any(pass => pass.stop.number == number)
      or before.withdrawn.any(
        each => each.stop.number == number and each.reason is not :canceled | :handed_over(_)
      )
    :hand_over(number, _) => unvisited(before, number) is not none
    :replan(given, order) => may_replan(before, given.place, order)
    :enter(serial) => before.passes.any(pass => opens(pass, serial, context.now))
    :leave => before.underway is not none
    :set_daylight(_) | :directory_changed | :key_replaced | :key_revoked => true
  }
}

// If this reason names a journey, whether that really has no entered time. A dispatcher who is
// refused for it will go and enter one.
pub spec fn blames_no_entered_journey(misfit: Withdrawn, context: Context) -> Bool {
  :no_travel_time(from) = misfit.reason else return true
  context.directory.travel_time(from, misfit.stop.job.site) is none
}

// A replan starts from the site that the engineer is in, if they're in one. It names only unvisited
// jobs, each once, and leaves out none that has a pass.
pub spec fn may_replan(before: Day, from: Str, order: [Int]) -> Bool {
  (if before.underway is some(visit) { visit.pass.stop.job.site == from } else { true })
    and order.all(number => unvisited(before, number) is not none)
    and (every later in 0..order.size {
      every at in 0..later { order[at] != order[later] }
    })
    and before.passes.all(pass => order.any(number => unvisited(before, number) == pass.stop))
}
