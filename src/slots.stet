// Finds the time for one job, given when the engineer can be at its site.
import json { Json }
import ./clock { Length, LengthOrZero, Span }
import ./directory { Hours, Id }

pub type Note = Text where it.char_count() <= 200, "must be at most 200 characters"

// Of a job's `minutes`, `climb_minutes` are spent up the tower, and so need daylight.
pub data Job is Json {
  site: Id,
  carrier: Id,
  minutes: Length,
  climb_minutes: LengthOrZero = 0,
  note: Note = "",
} where climb_minutes <= minutes, "climb_minutes can't be more than minutes"

// Whether the whole job is within one opening, and enough of it is in daylight.
pub spec fn fits(job: Job, hours: Hours, daylight: Span, start: Int) -> Bool {
  end = start + job.minutes
  lit_minutes = min(end, daylight.until) - max(start, daylight.from)
  (any opening in hours { opening.from <= start and end <= opening.until })
    and (job.climb_minutes == 0 or lit_minutes >= job.climb_minutes)
}

pub fn earliest_time(job: Job, hours: Hours, daylight: Span, ready: Int) -> Span? {
  claim if result is some(time) {
    time.from >= ready
      and time.until == time.from + job.minutes
      and fits(job, hours, daylight, time.from)
  }

  // No time that would do is passed over, so a job is only given up if it really can't be done.
  claim every start: Int {
    if start >= ready and fits(job, hours, daylight, start) {
      result is some(time) and time.from <= start
    }
  }

  var first = ready, last = clock.day_end
  if job.climb_minutes > 0 {
    if job.climb_minutes > daylight.until - daylight.from { return none }

    // The work on the ground can be done before dawn or after dusk.
    first = max(ready, daylight.from - (job.minutes - job.climb_minutes))
    last = daylight.until - job.climb_minutes
  }

  for opening in hours {
    from = max(first, opening.from)
    if from <= last and from + job.minutes <= opening.until {
      return Span { from, until: from + job.minutes }
    }
  }

  none
}

// A job that needs a climb may climb for as much of its time as is in daylight.
pub fn climbing_time(job: Job, time: Span, daylight: Span) -> Span? {
  if job.climb_minutes == 0 { none } else { time.overlap(daylight) }
}
