// Changes the stored days, gives each new pass its gate code, and records each change.
import clock as entropy
import error
import time
import server/saved_state { Tx }
import ./access
import ./clock
import ./days { Change, Day, JobRef, Situation, Stop, Visit }
import ./history
import ./proofs/intent
import ./refusals { Refusal }
import ./safety
import ./state {
  Code, DayKey, HistoryKey, is_taken_over, open_days, PassKey, revives_no_code, State,
}

// A quota on the days from today on, since a change to the directory has to go through them all.
pub const max_open_days = 1_000

pub fn open_day(edit state: State, tx: Tx, key: DayKey, take day: Day) {
  (date, engineer) = key
  require_open(state, tx.now, key)
  if state.days.has(key) { fail Refusal.day_exists }
  if state.days.all().from(clock.date(tx.now)).count() >= max_open_days {
    fail Refusal.too_many_days
  }

  state.days.insert((date, engineer), day)
}

// Fails unless the day is open: its date isn't past, and its engineer has a key.
fn require_open(state: State, now: Moment, key: DayKey) {
  (date, engineer) = key
  if date < clock.date(now) { fail Refusal.day_over }
  if not state.keys.has(access.engineer_id(engineer)) { fail Refusal.no_key }
}

// Whether a change is refused by a day that's past, or whose engineer has no key.
fn needs_open_day(change: Change) -> Bool {
  match change {
    :add_job(_) | :add_emergency(_) | :replan(_, _) | :set_daylight(_) => true
    :delay(_, _) | :correct_delay(_, _) => true
    // Such a day can still let go of its jobs, and of its visit.
    :cancel(_) | :hand_over(_, _) | :leave => false
    // It has no pass that can be used, and the gate says what became of the one that's shown.
    :enter(_) => false
    // These follow a change elsewhere, which no day can refuse.
    :directory_changed | :key_replaced | :key_revoked => false
  }
}

// A stored day, and what a change would make of it. `overtaken` is as `Day.apply` returns it.
pub data Trial { before: Day, after: Day, overtaken: List<Int> }

// Works a change out without saving it. Offers ask this too, so they can't differ from the change.
pub fn try_change(state: State, now: Moment, key: DayKey, change: Change) -> Trial {
  if needs_open_day(change) { require_open(state, now, key) }
  before = error.found(state.days.get(key))
  var after = copy before
  overtaken = after.apply(change, situation(state, now, key.0))
  Trial { before, after, overtaken }
}

fn situation(state: State, now: Moment, date: time.Date) -> Situation {
  Situation { directory: copy state.directory, date, now: clock.minutes_into(date, now) }
}

// Every change to a stored day goes through here. `handed_from` is for the history, if the change
// adds a job that another day is handing over.
pub fn change_day(
  edit state: State,
  tx: Tx,
  key: DayKey,
  change: Change,
  handed_from: JobRef? = none,
) {
  claim if fails { identical(state, old state) }
  claim keeps_records(old state, state)
  claim state.days.differs_only_at((old state).days, key)
  claim if succeeds { has_changed_safely(old state, state, key, change) }
  claim if succeeds { has_moved_job(old state, state, key, change) }
  claim if (old state).is_valid() { state.is_valid() and revives_no_code(old state, state) }
  claim if change is :enter(serial) and (old state).is_valid() {
    succeeds == is_usable(old state, (key.0, key.1, serial), tx.now)
  }

  claim if change is :enter(serial) and (old state).is_valid() and succeeds {
    has_begun(old state, state, (key.0, key.1, serial), tx.now)
  }

  (date, engineer) = key
  Trial { before, after: day, overtaken } = try_change(state, tx.now, key, change)
  prove if safety.lists_each_job_once(before) { safety.takes_no_job_back(before, day) } by {
    safety.withdrawn_job_is_alone(day)
  }

  // The new day is as well formed as the store needs it to be, once its passes have their codes.
  prove if (old state).is_valid() {
    safety.has_distinct_serials(day) and safety.lists_each_job_once(day)
  }

  for done, pass in day.passes {
    invariant keeps_records(old state, state) and identical(state.days, (old state).days)
    invariant every at in 0..done {
      state.codes.row((date, engineer, day.passes[at].serial)) is not none
    }

    invariant every added: PassKey {
      if state.codes.row(added) is some(code) and (old state).codes.row(added) is none {
        (added.0, added.1) == key
          and day.passes.any(each => each.serial == added.2 and each.stop.job.site == code.site)
      }
    }

    if state.codes.has((date, engineer, pass.serial)) { continue }
    state.codes.insert((date, engineer, pass.serial), unused_code(state, pass.stop.job.site))
  }

  entry = history.entry(tx.now, tx.user_id, change, before, day, overtaken, handed_from)
  state.changes.insert((date, engineer, state.changes.count_under(key)), entry)
  state.days.put(key, day)
}

// The day that takes the job is changed first, since only it can refuse.
pub fn hand_over(edit state: State, tx: Tx, from: DayKey, number: Int, to: DayKey) {
  claim if fails { identical(state, old state) }
  claim if succeeds and (old state).is_valid() {
    has_handed_over(old state, state, from, number, to)
  }

  claim every key: DayKey {
    key == from or key == to or state.days.row(key) == (old state).days.row(key)
  }

  stop = stop_to_hand_over(state, from, number)
  if to == from { fail Refusal.same_day }

  new_number = error.found(state.days.get(to)).last_stop_number + 1
  handed_from = JobRef { date: from.0, engineer: from.1, number }
  change_day(edit state, tx, to, Change.adding(stop.job, stop.is_urgent), handed_from)

  handed_to = JobRef { date: to.0, engineer: to.1, number: new_number }
  change_day(edit state, tx, from, :hand_over(number, handed_to)) catch Refusal(_) {
    panic("the job was just found to be one that can be handed over")
  }
}

// Fails unless the day has this job, and can hand it over.
pub fn stop_to_hand_over(state: State, key: DayKey, number: Int) -> Stop {
  error.found(error.found(state.days.get(key)).stop_to_hand_over(number))
}

// Begins the visit that this code is for, and returns the key of its day.
pub fn let_in(edit state: State, tx: Tx, site: Str, digits: Str) -> DayKey {
  spec is_valid = (old state).is_valid()

  // A code opens its gate just if its pass is waiting and within its time.
  claim every key: PassKey {
    if is_valid and is_code(old state, key, site, digits) {
      succeeds == is_usable(old state, key, tx.now)
    }
  }

  // Nothing else opens it, and the visit that begins is that pass's.
  claim if is_valid and succeeds {
    any key: PassKey {
      (key.0, key.1) == result
        and is_code(old state, key, site, digits)
        and has_begun(old state, state, key, tx.now)
    }
  }

  // Nobody gets in on another site's pass, or on another date's.
  claim if is_valid and succeeds {
    state.days.row(result)?.underway is some(visit) and visit.pass.stop.job.site == site
  }

  claim if is_valid and succeeds and clock.is_on_calendar(tx.now) { result.0 == clock.date(tx.now) }

  // A wrong guess is told nothing about the codes that there are.
  claim if every key: PassKey { not is_code(old state, key, site, digits) } {
    fails Refusal.unknown_code
  }

  ((date, engineer, serial), _) =
    state.codes.find(it => it.at_gate, (site, digits)) else fail Refusal.unknown_code
  change_day(edit state, tx, (date, engineer), :enter(serial))
  (date, engineer)
}

// This also ends a visit from an earlier date that nobody signed out.
pub fn sign_out(edit state: State, tx: Tx, site: Str, engineer: Str) {
  keys = state.days_inside(site).filter(key => key.1 == engineer)
  if keys.is_empty() { fail Refusal.not_inside }
  change_days(edit state, tx, keys, :leave)
}

// Slides each open day that a change to the directory has made wrong.
pub fn follow_directory(edit state: State, tx: Tx) {
  claim if succeeds {
    every key in open_days((old state).days, tx.now) {
      if state.days.row(key) is some(day) { safety.keeps_the_rules(day, state.directory, key.0) }
    }
  }

  unsound = open_days(state.days, tx.now).filter(key => state.is_unsound(key))
  change_days(edit state, tx, unsound, :directory_changed)
}

// Voids the codes that the engineer's key could read, by :key_replaced or :key_revoked.
pub fn follow_key(edit state: State, tx: Tx, engineer: Str, change: Change) {
  own_days = open_days(state.days, tx.now).filter(key => key.1 == engineer)
  change_days(edit state, tx, own_days, change)
}

// Makes a change that none of these days can refuse.
pub fn change_days(edit state: State, tx: Tx, keys: [DayKey], change: Change) {
  proved require keys.all_distinct(key => key)
  claim keeps_records(old state, state)
  claim if (old state).is_valid() { state.is_valid() and revives_no_code(old state, state) }
  claim if succeeds {
    every key in keys { has_changed_safely(old state, state, key, change) }
  }

  claim every key: DayKey {
    keys.has(key) or state.days.row(key) == (old state).days.row(key)
  }

  for done, key in keys {
    // What each change keeps true of the store, a run of them keeps true as well.
    invariant keeps_records(old state, state)

    // That includes its being valid, with no void code brought back.
    invariant if (old state).is_valid() { state.is_valid() and revives_no_code(old state, state) }
    invariant every at in 0..done { has_changed_safely(old state, state, keys[at], change) }
    invariant every other: DayKey {
      keys[..done].has(other) or state.days.row(other) == (old state).days.row(other)
    }

    change_day(edit state, tx, key, change) catch Refusal(_) {
      panic("a day can't refuse a change to the directory or to a key, or an exit from a visit")
    }
  }
}

// Eight digits, which a guard can type, and which this site has never had before.
fn unused_code(state: State, site: Str) -> Code {
  claim result.site == site
  claim every key: PassKey { state.codes.row(key) != result }

  loop {
    digits = entropy.random_id(100_000_000).zero_pad(8)
    if state.codes.find(it => it.at_gate, (site, digits)) is none { return Code { site, digits } }
  }
}

// ## For the claims

// Whether the directory and the keys are as they were, and codes and history have only been added.
spec fn keeps_records(before: State, after: State) -> Bool {
  identical(after.directory, before.directory)
    and identical(after.keys, before.keys)
    and (every key: PassKey {
      if before.codes.row(key) is some(code) { after.codes.row(key) == code }
    })
    and every key: HistoryKey {
      if before.changes.row(key) is some(entry) { after.changes.row(key) == entry }
    }
}

spec fn has_changed_safely(before: State, after: State, key: DayKey, change: Change) -> Bool {
  was = before.days.row(key) else return false
  day = after.days.row(key) else return false
  safety.keeps_the_rules(day, before.directory, key.0)
    and if safety.has_distinct_serials(was) { safety.may_follow(was, day) } else { true }
    and (not safety.lists_each_job_once(was) or safety.takes_no_job_back(was, day))
    and intent.gives_up_no_other(was, day, change)
}

// Whether the day has taken the job that the change adds, or let go of the one that it hands over.
spec fn has_moved_job(before: State, after: State, key: DayKey, change: Change) -> Bool {
  was = before.days.row(key) else return false
  day = after.days.row(key) else return false
  match change {
    :add_job(job) | :add_emergency(job) => day.passes.any(pass => {
      pass.stop.number == was.last_stop_number + 1
        and pass.stop.job == job
        and pass.stop.is_urgent == (change is :add_emergency(_))
    })
    :hand_over(number, _) => day.withdrawn.any(each => intent.is_asked_for(each, change))
      and intent.has_withdrawn(was, day, number)
    else => true
  }
}

// Whether the old day lists this job as handed to the new one, where it's the next job and has a
// pass.
spec fn has_handed_over(
  before: State,
  after: State,
  from: DayKey,
  number: Int,
  to: DayKey,
) -> Bool {
  was = before.days.row(from) else return false
  stop = intent.unvisited(was, number) else return false
  taker = before.days.row(to) else return false
  after.days.row(from) is some(day) and day.withdrawn.any(each => {
    each.stop == stop
      and each.reason is :handed_over(end)
      and (end.date, end.engineer) == to
      and end.number == taker.last_stop_number + 1
      and is_taken_over(each, before, after)
  })
}

spec fn is_code(state: State, key: PassKey, site: Str, digits: Str) -> Bool {
  state.codes.row(key) is some(code) and code.site == site and code.digits == digits
}

spec fn is_usable(state: State, key: PassKey, now: Moment) -> Bool {
  state.waiting_pass(key) is some(pass)
    and pass.time.from <= clock.minutes_into(key.0, now) < pass.time.until
}

// Whether a visit has just begun, on the terms of the pass that was waiting under this key.
spec fn has_begun(before: State, after: State, key: PassKey, now: Moment) -> Bool {
  pass = before.waiting_pass(key) else return false
  day = after.days.row((key.0, key.1)) else return false
  safety.goes_on(Visit { pass, entered: clock.minutes_into(key.0, now) }, day)
}
