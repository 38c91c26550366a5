// The stored data, and the rules that every change to it has to pass.
import error
import time
import server/saved_state { Tx }
import server/store
import ./clock
import ./days { Day, Kind, Pass, Stop, Withdrawn }
import ./directory { Directory }
import ./history
import ./safety

// A date, and the engineer whose day it is.
pub type DayKey = (time.Date, Text)

// `unfinished` goes by the name of a kind of job. It lets the unplaced list leave out the past days
// that need nothing more, which are kept for good.
pub data DayIndexes { inside: store.Index<Text>, unfinished: store.Index<Text> }

pub DayIndexes is store.Indexes<DayKey, Day> {
  fn add_keys(edit self, _key: DayKey, day: Day) {
    if day.underway is some(visit) { @inside.add(visit.pass.stop.job.site) }
    if day.has_unfinished(:emergency) { @unfinished.add(Kind.emergency.name) }
    if day.has_unfinished(:routine) { @unfinished.add(Kind.routine.name) }
  }
}

// A day's key, and the serial of one of its passes.
pub type PassKey = (time.Date, Text, Int)

// A day's key, and the number of one of its changes, from 0.
pub type HistoryKey = (time.Date, Text, Int)

pub data Code { site: Text, digits: Text }
pub data CodeIndexes { at_gate: store.Index<(Text, Text)> }

pub CodeIndexes is store.Indexes<PassKey, Code> {
  fn add_keys(edit self, _key: PassKey, code: Code) {
    @at_gate.add_unique((code.site, code.digits))
  }
}

pub data KeyIndexes { hash: store.Index<Text> }

pub KeyIndexes is store.Indexes<Text, Text> {
  fn add_keys(edit self, _holder: Text, hash: Text) { @hash.add_unique(hash) }
}

pub type State {
  pub directory: Directory = Directory {},
  // The hash of each engineer's and each gate's key, by the id that it signs in as.
  pub keys: store.Table<Text, Text, store.InMemory, KeyIndexes> = store.Table(),
  pub days: store.Table<DayKey, Day, store.InMemory, DayIndexes> = store.Table(),
  // Every code that has ever been issued. Void ones are kept, so that they aren't issued again.
  pub codes: store.Table<PassKey, Code, store.InMemory, CodeIndexes> = store.Table(),
  // Each day's history.
  pub changes: store.Table<HistoryKey, history.Entry> = store.Table(),
}

pub State is store.Tables

pub const database = saved_state.Database<State>.new()

pub fn State.key_holder(self, hash: Str) -> Text? {
  (holder, _) = try @keys.find(it => it.hash, hash)
  holder
}

// Fails if the holder signed in with a key that is no longer theirs.
pub fn State.require_key(self, holder: Str, key_hash: Text?) {
  hash = key_hash else return
  if @keys.get(holder) != hash { fail error.new(401, code: "key_revoked") }
}

pub fn State.code_of(self, key: DayKey, pass: Pass) -> Text {
  code = @codes.get((key.0, key.1, pass.serial)) else panic("every pass is saved with a code")
  code.digits
}

// The days that have a visit underway at this site.
pub fn State.days_inside(self, site: Str) -> List<DayKey> {
  claim result.all_distinct(key => key)

  @days.all_with_key(it => it.inside, site).keys()
}

// The days from today on.
pub fn open_days(
  days: store.Table<DayKey, Day, store.InMemory, DayIndexes>,
  now: Moment,
) -> List<DayKey> {
  claim result.all_distinct(key => key)

  days.all().from(clock.date(now)).keys()
}

// Whether the day's passes don't suit the directory.
pub fn State.is_unsound(self, key: DayKey) -> Bool {
  claim result
    == (@days.row(key) is some(day) and not safety.keeps_the_rules(day, @directory, key.0))

  @days.read(key, day => not safety.is_sound(day, @directory, key.0)) else false
}

// Whether each of the day's waiting passes has a code, which is for its own site's gate.
pub fn State.has_codes_for(self, key: DayKey, day: Day) -> Bool {
  day.passes.all(pass => {
    @codes.get((key.0, key.1, pass.serial)) is some(code) and code.site == pass.stop.job.site
  })
}

// If this job has been handed over, whether the day that it names has just taken it as a new one.
pub fn is_taken_over(job: Withdrawn, before: State, after: State) -> Bool {
  :handed_over(to) = job.reason else return true
  was = before.days.get((to.date, to.engineer)) else return false
  day = after.days.get((to.date, to.engineer)) else return false
  to.number > was.last_stop_number
    and day.passes.any(pass => pass.stop == Stop { ..job.stop, number: to.number })
}

// The pass that has this serial, if it's still waiting to be used.
pub spec fn State.waiting_pass(self, key: PassKey) -> Pass? {
  day = @days.row((key.0, key.1)) else return none
  day.passes.first_where(pass => pass.serial == key.2)
}

// Whether each code that was ever issued is still for the very pass that it was for, or for none.
// So once its pass has been replaced, withdrawn or used, it's never for a pass again.
pub spec fn revives_no_code(before: State, after: State) -> Bool {
  every key: PassKey {
    if before.codes.row(key) is not none and after.waiting_pass(key) is some(pass) {
      before.waiting_pass(key) == pass
    }
  }
}

// What the proofs rely on about the rows that a change doesn't read.
pub spec fn State.is_valid(self) -> Bool {
  (every key: DayKey {
    if @days.row(key) is some(day) {
      safety.has_distinct_serials(day)
        and safety.lists_each_job_once(day)
        and @has_codes_for(key, day)
    }
  })
    and every key: PassKey {
      if @codes.row(key) is not none {
        @days.row((key.0, key.1)) is some(day) and key.2 <= day.last_serial
      }
    }
}

pub proof fn new_state_is_valid() { claim State {}.is_valid() }

pub State is saved_state.Stored {
  // A key may be revoked while a request that it signed is still waiting.
  fn check_caller(self, user: saved_state.AppUser, _now: Moment) {
    @require_key(user.id, user.key_hash)
  }

  // These are proved for every route, including any that's added later, and checked at each save.
  fn rules(before: State, after: State, edit tx: Tx) {
    // A new table won't compile until it's listed here. Give it a rule, or write `name: _`.
    State { directory, keys: _, days, codes, changes } = after

    are_sound = days.all_changes(before.days, ((date, _), _, new) => {
      new is some(day) and safety.is_sound(day, directory, date)
    })

    kept_sound = tx.keeps_rule("passes keep to hours, travel, daylight and carrier", are_sound)
    proved require kept_sound

    follow_on = days.all_changes(before.days, (_, earlier, new) => {
      was = earlier else return true
      new is some(day) and safety.may_follow(was, day)
    })

    tx.guard_rule("a day loses no job, reuses no serial and moves no visit", follow_on)

    stay_gone = days.all_changes(before.days, (_, earlier, new) => {
      was = earlier else return true
      new is some(day) and safety.takes_no_job_back(was, day)
    })

    tx.guard_rule("a day never takes back a job that it has handed over", stay_gone)

    have_arrived = days.all_changes(before.days, (_, earlier, new) => {
      day = new else return true
      day.withdrawn.all(each => {
        is_taken_over(each, before, after) or (earlier is some(was) and was.withdrawn.has(each))
      })
    })

    tx.guard_rule("a job is handed over only as another day takes it", have_arrived)

    // The first rule only looks at the days that were added or edited.
    are_current = directory.is_unchanged_from(before.directory)
      or not open_days(before.days, tx.now).any(key => after.is_unsound(key))
    kept_current = tx.keeps_rule("every open day follows a change to the directory", are_current)
    proved require kept_current

    have_codes = days.all_changes(before.days, (key, _, new) => {
      new is some(day) and after.has_codes_for(key, day)
    })

    tx.guard_rule("each pass has a code for its own gate", have_codes)

    kept_codes =
      tx.keeps_rule("a code keeps its meaning", codes.all_old_rows(before.codes, _ => false))
    proved require kept_codes
    kept_history =
      tx.keeps_rule("history is never rewritten", changes.all_old_rows(before.changes, _ => false))
    proved require kept_history

    if not tx.skips_proof {
      proved require if before.is_valid() { after.is_valid() }
      proved require if before.is_valid() { follow_on }
      proved require if before.is_valid() { stay_gone }
      proved require if before.is_valid() { have_arrived }
      proved require if before.is_valid() { have_codes }
      proved require if before.is_valid() { revives_no_code(before, after) }
    }
  }
}
