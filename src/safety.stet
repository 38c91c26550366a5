// The rules of NOTES.md, as tests of a day. They're written apart from the code that lays a day
// out, and use none of it, so that one slip can't change both.
import time
import ./clock { Span }
import ./days { Day, Pass, Stop, Visit }
import ./directory { are_same_cabinets, Directory }
import ./roads { Roads }

// Whether every pass that's still to be used is right for the directory as it is now.
pub fn is_sound(day: Day, directory: Directory, date: time.Date) -> Bool {
  claim result == keeps_the_rules(day, directory, date)

  suits_sites(day, directory, date) and leaves_travel_time(day, directory)
}

// The same for claims, which can't rely on a search for ways round to return.
pub spec fn keeps_the_rules(day: Day, directory: Directory, date: time.Date) -> Bool {
  suits_sites(day, directory, date) and has_time_to_travel(day, directory)
}

fn suits_sites(day: Day, directory: Directory, date: time.Date) -> Bool {
  keeps_to_hours(day, directory, date)
    and climbs_in_daylight(day)
    and covers_own_cabinets(day, directory)
    and suits_jobs(day)
}

pub fn may_follow(before: Day, after: Day) -> Bool {
  has_distinct_serials(after)
    and never_reuses_serials(before, after)
    and loses_no_job(before, after)
    and keeps_visit(before, after)
}

pub fn keeps_to_hours(day: Day, directory: Directory, date: time.Date) -> Bool {
  day.passes.all(pass => {
    directory.hours(pass.stop.job.site, date).any(opening => {
      opening.from <= pass.time.from and pass.time.until <= opening.until
    })
  })
}

// Each pass leaves the time for the entered journey to it, or else for a way round through the
// sites of the day's jobs.
pub spec fn has_time_to_travel(day: Day, directory: Directory) -> Bool {
  opaque
  waits_for_visit(day) and every at, pass in day.passes {
    from = if at == 0 { day.departure.place } else { day.passes[at - 1].stop.job.site }
    leaving_at = if at == 0 { day.departure.at } else { Int(day.passes[at - 1].time.until) }
    roads.journey_time(directory, job_sites(day), from, pass.stop.job.site) is some(minutes)
      and leaving_at + minutes <= pass.time.from
      and (at > 0 or pass.time.from >= day.departure.held_up_until)
  }
}

// Most days need no way round, so those are only worked out for a day that can't do without.
fn leaves_travel_time(day: Day, directory: Directory) -> Bool {
  claim result == has_time_to_travel(day, directory)

  direct = Roads.direct()
  proof true_roads_leave_time(day, directory, direct, [])
  if reaches_each_pass(day, directory, direct) { return true }

  sites = day.sites()
  all_roads = Roads(directory, day.departure.place, sites)
  proof true_roads_leave_time(day, directory, all_roads, sites)
  prove every from: Text, to: Text {
    roads.is_no_longer(
      roads.least_time(directory, sites, from, to),
      roads.least_time(directory, job_sites(day), from, to),
    )
  } by {
    roads.more_sites_are_no_slower(directory, job_sites(day), sites, from, to)
  }

  reaches_each_pass(day, directory, all_roads)
}

pub proof fn true_roads_leave_time(day: Day, directory: Directory, given: Roads, sites: [Text]) {
  require given.goes_through(directory, sites)
  require every site in sites { job_sites(day).has(site) }
  claim if reaches_each_pass(day, directory, given) { has_time_to_travel(day, directory) }

  roads.goes_through_more_sites(given, directory, sites, job_sites(day))
}

pub fn reaches_each_pass(day: Day, directory: Directory, given: Roads) -> Bool {
  if not waits_for_visit(day) { return false }
  first = day.passes.first() else return true
  if day.underway?.pass is some(current)
      and not can_reach(first, current.stop.job.site, current.time.until, directory, given) {
    return false
  }

  can_reach(first, day.departure.place, day.departure.at, directory, given)
    and first.time.from >= day.departure.held_up_until
    and every at in 1..day.passes.size {
      before = day.passes[at - 1]
      can_reach(day.passes[at], before.stop.job.site, before.time.until, directory, given)
    }
}

// The engineer's next journey starts from the site that they're in, once its pass has ended.
pub fn waits_for_visit(day: Day) -> Bool {
  pass = day.underway?.pass else return true
  day.departure.place == pass.stop.job.site and day.departure.at >= pass.time.until
}

fn can_reach(pass: Pass, from: Str, leaving_at: Int, directory: Directory, given: Roads) -> Bool {
  given.travel_time(directory, from, pass.stop.job.site) is some(minutes)
    and leaving_at <= pass.time.from - minutes
}

pub fn climbs_in_daylight(day: Day) -> Bool {
  day.passes.all(pass => is_within(pass.climbing, day.daylight))
    and is_within(day.underway?.pass.climbing, day.daylight)
}

fn is_within(climbing: Span?, daylight: Span) -> Bool {
  time = climbing else return true
  daylight.from <= time.from and time.until <= daylight.until
}

pub fn covers_own_cabinets(day: Day, directory: Directory) -> Bool {
  day.passes.all(pass => {
    are_same_cabinets(pass.cabinets, directory.cabinets(pass.stop.job.site, pass.stop.job.carrier))
  })
}

// Each pass allows all that its job needs, and no more.
pub fn suits_jobs(day: Day) -> Bool { day.passes.all(pass => suits_job(pass, day.daylight)) }

fn suits_job(pass: Pass, daylight: Span) -> Bool {
  job = pass.stop.job
  if pass.time.until - pass.time.from != job.minutes or pass.cabinets.is_empty() { return false }
  climbing = pass.climbing else return job.climb_minutes == 0
  0 < job.climb_minutes <= climbing.until - climbing.from
    and is_lit_part(climbing, pass.time, daylight)
}

// Whether `part` is just those minutes of `whole` that are in daylight.
fn is_lit_part(part: Span?, whole: Span?, daylight: Span) -> Bool {
  outer = whole else return part is none
  (from, until) = (max(outer.from, daylight.from), min(outer.until, daylight.until))
  if part is some(inner) { inner.from == from and inner.until == until } else { from >= until }
}

// Each pass either is one from before, with nothing changed, or has a serial that is new. So a
// serial never comes to mean another pass, and never comes back once its pass has gone.
pub fn never_reuses_serials(before: Day, after: Day) -> Bool {
  before.last_serial <= after.last_serial and after.passes.all(pass => {
    before.passes.has(pass) or before.last_serial < pass.serial <= after.last_serial
  })
}

// No two passes share a serial, and none has one that is still to be handed out.
pub fn has_distinct_serials(day: Day) -> Bool {
  day.passes.all(pass => pass.serial <= day.last_serial)
    and day.passes.all(one => day.passes.all(other => one.serial != other.serial or one == other))
}

pub fn keeps_visit(before: Day, after: Day) -> Bool {
  was = before.underway else return true
  goes_on(was, after) or after.finished.any(past => past.visit == was)
}

// Whether the visit, or the lack of one, is just as it was, apart from losing the climbing that is
// no longer in daylight.
pub fn goes_on(before: Visit?, after: Day) -> Bool {
  was = before else return after.underway is none
  visit = after.underway else return false
  visit.entered == was.entered
    and visit.pass == Pass { ..was.pass, climbing: visit.pass.climbing }
    and is_lit_part(visit.pass.climbing, was.pass.climbing, after.daylight)
}

pub fn loses_no_job(before: Day, after: Day) -> Bool {
  before.passes.all(pass => lists(after, pass.stop))
    and before.withdrawn.all(each => lists(after, each.stop))
    and before.finished.all(past => after.finished.has(past))
}

// Each number that the day has given out is that of just one pass, visit or withdrawn job.
pub spec fn lists_each_job_once(day: Day) -> Bool {
  day.last_stop_number >= 0 and every number: Int {
    listings(day, number) == if 1 <= number <= day.last_stop_number { 1 } else { 0 }
  }
}

// Whether a change has kept that so, and has left each handover as it was.
pub spec fn doubles_no_job(before: Day, after: Day) -> Bool {
  opaque
  not lists_each_job_once(before) or (lists_each_job_once(after) and keeps_handovers(before, after))
}

pub spec fn listings(day: Day, number: Int) -> Int {
  day.passes.count(pass => pass.stop.number == number) + listings_with_no_pass(day, number)
}

pub spec fn listings_with_no_pass(day: Day, number: Int) -> Int {
  day.withdrawn.count(each => each.stop.number == number)
    + day.finished.count(past => past.visit.pass.stop.number == number)
    + if day.underway?.pass.stop.number == number { 1 } else { 0 }
}

// A job that has been handed over is listed as that for good, and never has a pass here again.
pub fn takes_no_job_back(before: Day, after: Day) -> Bool {
  keeps_handovers(before, after) and after.withdrawn.all(each => {
    each.reason is not :handed_over(_)
      or not after.passes.any(pass => pass.stop.number == each.stop.number)
  })
}

pub fn keeps_handovers(before: Day, after: Day) -> Bool {
  before.withdrawn.all(each => each.reason is not :handed_over(_) or after.withdrawn.has(each))
}

// A withdrawn job that's listed once has no pass, and no other reason.
pub proof fn withdrawn_job_is_alone(day: Day) {
  require lists_each_job_once(day)
  claim every each in day.withdrawn {
    not day.passes.any(pass => pass.stop.number == each.stop.number)
  }

  claim every each in day.withdrawn {
    every other in day.withdrawn {
      if each.stop.number == other.stop.number { each == other }
    }
  }

  prove every each in day.withdrawn {
    day.passes.count(pass => pass.stop.number == each.stop.number) == 0
      and day.withdrawn.count(other => other.stop.number == each.stop.number) == 1
  }
}

pub spec fn job_sites(day: Day) -> [Text] {
  opaque

  claim every site: Text { result.has(site) == has_job_at(day, site) }

  day.passes.map<Text>(pass => pass.stop.job.site)
    + day.withdrawn.map<Text>(each => each.stop.job.site)
    + day.finished.map<Text>(past => past.visit.pass.stop.job.site)
    + if day.underway is some(visit) { [Text(visit.pass.stop.job.site)] } else { [] }
}

pub spec fn has_job_at(day: Day, site: Str) -> Bool {
  day.passes.any(pass => pass.stop.job.site == site)
    or day.withdrawn.any(each => each.stop.job.site == site)
    or day.finished.any(past => past.visit.pass.stop.job.site == site)
    or (day.underway is some(visit) and visit.pass.stop.job.site == site)
}

pub fn lists(day: Day, stop: Stop) -> Bool {
  day.passes.any(pass => pass.stop == stop)
    or day.withdrawn.any(each => each.stop == stop)
    or day.underway?.pass.stop == stop
}
