// One engineer's day: a chain of passes, and the changes that can be made to it. Nothing here knows
// about requests, gate codes or the store.
import time
import ./clock { Span }
import ./directory { Directory, Id, Minutes }
import ./safety
import ./slots { Job, Note }

pub const max_jobs = 30

// A job in the day. Its number stays the same whatever happens to its pass.
pub data Stop { number: Int, job: Job }

// A gate code stands for one `serial`. A pass is never edited: one that differs in any way gets the
// day's next serial, and that is what makes the old code void.
pub data Pass { serial: Int, stop: Stop, time: Span, climbing: Span?, cabinets: List<Text> }

// Why a stop has no pass. `ready` is the earliest minute that it could otherwise have started.
pub type Reason =
  | no_cabinets
  | no_travel_time(from: Text)
  | outside_hours(ready: Int, hours: List<Span>)
  | no_daylight(ready: Int, daylight: Span)
  | missed(Span)

pub data Withdrawn { stop: Stop, reason: Reason }

// Where the engineer sets off from, and the earliest minute that they can.
pub data Departure { place: Id, at: Int }

pub data Day {
  daylight: Span,
  departure: Departure,
  passes: List<Pass> = [],  // those that haven't been used yet, in the order of their times
  withdrawn: List<Withdrawn> = [],
  last_stop_number: Int = 0,
  last_serial: Int = 0,
}

// What a change depends on, apart from the day. `now` is in minutes since `date` began, so it's
// negative for a day that is still to come.
pub data Context { directory: Directory, date: time.Date, now: Int }

pub type Change = add_job(Job) | delay(minutes: Minutes, note: Note) | directory_changed

pub type Refusal = does_not_fit(Withdrawn) | too_many_jobs | nothing_to_delay

// After a refusal the day may be half changed, and has to be thrown away.
pub fn Day.apply(edit self, change: Change, context: Context) {
  claim if succeeds { safety.keeps_to_hours(self, context.directory, context.date) }
  claim if succeeds { safety.leaves_travel_time(self, context.directory) }
  claim if succeeds { safety.climbs_in_daylight(self) }
  claim if succeeds { safety.covers_own_cabinets(self, context.directory) }
  claim if succeeds { safety.never_reuses_serials(old self, self) }
  claim if succeeds { safety.loses_no_job(old self, self) }

  match change {
    :add_job(job) => @add_job(job, context)
    :delay(minutes, _) => @delay(minutes, context)
    :directory_changed => @slide(context)
  }
}

fn Day.add_job(edit self, job: Job, context: Context) {
  stop = @new_stop(job)
  var wishes = @wishes()
  wishes.push(Wish { stop, held: none })
  @lay_out(wishes, context)
  @require_pass(stop)
}

fn Day.new_stop(edit self, job: Job) -> Stop {
  if @last_stop_number >= max_jobs { fail Refusal.too_many_jobs }
  @last_stop_number += 1
  Stop { number: @last_stop_number, job }
}

fn Day.require_pass(self, stop: Stop) {
  if @withdrawn.first_where(each => each.stop == stop) is some(misfit) {
    fail Refusal.does_not_fit(misfit)
  }
}

// The engineer will be this much later than their next pass, or than now if that has opened. It's
// kept as a later departure, so that it still counts if that pass is withdrawn.
fn Day.delay(edit self, minutes: Minutes, context: Context) {
  next = @passes.first() else fail Refusal.nothing_to_delay
  travel = context.directory.travel_time(@departure.place, next.stop.job.site)
    else panic("a pass is only issued if its travel time is known, and none is ever removed")
  @departure.at = max(next.time.from, context.now) + minutes - travel
  @slide(context)
}

// ## Sliding

// A stop that wants a pass, and the time of the one that it holds.
data Wish { stop: Stop, held: Span? }

fn Day.wishes(self) -> List<Wish> {
  @passes.map(pass => Wish { stop: pass.stop, held: pass.time })
}

fn Day.slide(edit self, context: Context) { @lay_out(@wishes(), context) }

// Rebuilds the chain, giving each stop in turn a pass or a reason.
fn Day.lay_out(edit self, wishes: [Wish], context: Context) {
  claim every wish in wishes { safety.lists(self, wish.stop) }
  claim every each in old @withdrawn { @withdrawn.has(each) }

  earlier = replace(edit @passes, [])
  for done, wish in wishes {
    invariant every at in 0..done { safety.lists(self, wishes[at].stop) }

    // Nobody can have set off already for a stop that they didn't know about.
    if wish.held is none and @passes.is_empty() { @departure.at = max(@departure.at, context.now) }

    match find_time(wish, @next_departure(), @daylight, context) {
      :fits(time) => @issue(wish.stop, time, earlier, context.directory)
      :misfit(reason) => @withdrawn.push(Withdrawn { stop: wish.stop, reason })
    }
  }
}

fn Day.next_departure(self) -> Departure {
  last = @passes.last() else return @departure
  Departure { place: last.stop.job.site, at: last.time.until }
}

// Adds a pass to the end of the chain. It keeps its serial if it's just like one of `earlier`.
fn Day.issue(edit self, stop: Stop, time: Span, earlier: [Pass], directory: Directory) {
  pass = Pass {
    serial: @last_serial + 1,
    stop,
    time,
    climbing: slots.climbing_time(stop.job, time, @daylight),
    cabinets: directory.cabinets(stop.job.site, stop.job.carrier),
  }

  if earlier.first_where(each => each.has_terms_of(pass)) is some(same) {
    @passes.push(same)
  } else {
    @last_serial += 1
    @passes.push(pass)
  }
}

fn Pass.has_terms_of(self, other: Pass) -> Bool {
  Pass { serial: _, stop, time, climbing, cabinets } = other
  @stop == stop and @time == time and @climbing == climbing and @cabinets == cabinets
}

type Outcome = fits(Span) | misfit(Reason)

// A stop keeps the time that it holds for as long as that works, and otherwise only moves later.
fn find_time(wish: Wish, departure: Departure, daylight: Span, context: Context) -> Outcome {
  job = wish.stop.job
  if context.directory.cabinets(job.site, job.carrier).is_empty() { return :misfit(:no_cabinets) }
  travel = context.directory.travel_time(departure.place, job.site)
    else return :misfit(:no_travel_time(departure.place))
  hours = context.directory.hours(job.site, context.date)
  var ready = departure.at + travel

  if wish.held is some(held) and ready <= held.from {
    if held.until <= context.now { return :misfit(:missed(held)) }
    if slots.earliest_time(job, hours, daylight, held.from) == held { return :fits(held) }
    ready = held.from
  }

  ready = max(ready, context.now)
  if slots.earliest_time(job, hours, daylight, ready) is some(time) { return :fits(time) }

  // The light is to blame only if the same job would have fitted on the ground.
  if slots.earliest_time(Job { ..job, climb_minutes: 0 }, hours, daylight, ready) is none {
    :misfit(:outside_hours(ready, hours))
  } else {
    :misfit(:no_daylight(ready, daylight))
  }
}
