// The rules of NOTES.md, as tests of a day. They're written apart from the code that lays a day
// out, and use none of it, so that one slip can't change both.
import time
import ./clock { Span }
import ./days { Day, Pass, Stop, Visit }
import ./directory { Directory }

// Whether every pass that's still to be used is right for the directory as it is now.
pub fn is_sound(day: Day, directory: Directory, date: time.Date) -> Bool {
  keeps_to_hours(day, directory, date)
    and leaves_travel_time(day, directory)
    and climbs_in_daylight(day)
    and covers_own_cabinets(day, directory)
}

pub fn may_follow(before: Day, after: Day) -> Bool {
  has_distinct_serials(after)
    and never_reuses_serials(before, after)
    and loses_no_job(before, after)
    and keeps_visit(before, after)
}

pub fn keeps_to_hours(day: Day, directory: Directory, date: time.Date) -> Bool {
  day.passes.all(pass => {
    directory.hours(pass.stop.job.site, date).any(opening => {
      opening.from <= pass.time.from and pass.time.until <= opening.until
    })
  })
}

pub fn leaves_travel_time(day: Day, directory: Directory) -> Bool {
  first = day.passes.first() else return true
  if day.underway?.pass is some(current)
      and not can_reach(first, current.stop.job.site, current.time.until, directory) {
    return false
  }

  can_reach(first, day.departure.place, day.departure.at, directory)
    and every at in 1..day.passes.size {
      before = day.passes[at - 1]
      can_reach(day.passes[at], before.stop.job.site, before.time.until, directory)
    }
}

fn can_reach(pass: Pass, from: Str, leaving_at: Int, directory: Directory) -> Bool {
  directory.travel_time(from, pass.stop.job.site) is some(minutes)
    and leaving_at <= pass.time.from - minutes
}

pub fn climbs_in_daylight(day: Day) -> Bool {
  day.passes.all(pass => is_within(pass.climbing, day.daylight))
    and is_within(day.underway?.pass.climbing, day.daylight)
}

fn is_within(climbing: Span?, limit: Span?) -> Bool {
  inner = climbing else return true
  limit is some(outer) and outer.from <= inner.from and inner.until <= outer.until
}

pub fn covers_own_cabinets(day: Day, directory: Directory) -> Bool {
  day.passes.all(pass => {
    pass.cabinets == directory.cabinets(pass.stop.job.site, pass.stop.job.carrier)
  })
}

// Each pass either is one from before, with nothing changed, or has a serial that is new. So a
// serial never comes to mean another pass, and never comes back once its pass has gone.
pub fn never_reuses_serials(before: Day, after: Day) -> Bool {
  before.last_serial <= after.last_serial and after.passes.all(pass => {
    before.passes.has(pass) or before.last_serial < pass.serial <= after.last_serial
  })
}

// No two passes share a serial, and none has one that is still to be handed out.
pub fn has_distinct_serials(day: Day) -> Bool {
  day.passes.all(pass => pass.serial <= day.last_serial)
    and day.passes.all(one => day.passes.all(other => one.serial != other.serial or one == other))
}

pub fn keeps_visit(before: Day, after: Day) -> Bool {
  was = before.underway else return true
  goes_on(was, after.underway) or after.finished.any(past => past.visit == was)
}

// Whether the visit, or the lack of one, is just as it was, apart from having less climbing.
pub fn goes_on(before: Visit?, after: Visit?) -> Bool {
  was = before else return after is none
  visit = after else return false
  visit.entered == was.entered
    and visit.pass == Pass { ..was.pass, climbing: visit.pass.climbing }
    and is_within(visit.pass.climbing, was.pass.climbing)
}

pub fn loses_no_job(before: Day, after: Day) -> Bool {
  before.passes.all(pass => lists(after, pass.stop))
    and before.withdrawn.all(each => lists(after, each.stop))
    and before.finished.all(past => after.finished.has(past))
}

pub fn lists(day: Day, stop: Stop) -> Bool {
  day.passes.any(pass => pass.stop == stop)
    or day.withdrawn.any(each => each.stop == stop)
    or day.underway?.pass.stop == stop
}
