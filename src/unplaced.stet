// Lists the jobs of all dates that still need a pass.
import json { Json }
import time { Date }
import ./clock
import ./days { Day, Kind, Withdrawn }
import ./explain
import ./proofs/intent
import ./replies { page_size }
import ./state { DayKey, State }

pub data JobView {
  date: Date,
  engineer: Text,
  job: Int,
  site: Text,
  carrier: Text,
  minutes: Int,
  climb_minutes: Int,
  note: Text,
  urgent: Bool,
  reason: Text,
  why: Text,
}

pub data Jobs is Json { jobs: List<JobView>, next: Text? }

// Nothing withdraws a pass just because it has run out, so those are counted as missed here. `now`
// is in minutes since the day began.
fn jobs_of(day: Day, now: Int) -> List<Withdrawn> {
  claim every each: Withdrawn {
    result.has(each)
      == ((day.withdrawn.has(each) and not intent.is_given_up(each)) or day.passes.any(pass => {
        pass.time.until <= now and each.stop == pass.stop and each.reason == :missed(pass.time)
      }))
  }

  // The index that `page` goes by leaves out no day that has one.
  claim every each in result { day.has_unfinished(each.stop.kind()) }

  var jobs = day.withdrawn.filter(each => each.needs_pass())
  run_out = day.passes.filter(pass => pass.time.until <= now)
  jobs.append(run_out.map(pass => Withdrawn { stop: pass.stop, reason: :missed(pass.time) }))
  jobs.sorted_by(each => each.stop.number)
}

// The last job of a page. It still says where to go on from once that job has left the list.
data Cursor { kind: Kind, day: DayKey, job: Int }

fn Cursor.text(self) -> Text { "{@kind.name}.{@day.0}.{@day.1}.{@job}" }

fn parse_cursor(text: Str) -> Cursor? {
  [kind, date, engineer, job] = text.split('.').list() else return none
  Cursor {
    kind: try Kind.from_name(kind),
    day: (try Date.read(date), engineer),
    job: try job.to_int(),
  }
}

// As with the store's own pages, anything but a cursor gets the first one.
pub fn page(state: State, now: Moment, from: Str, size: Int = page_size) -> Jobs {
  start = parse_cursor(from)
  var jobs = List<JobView>(), last: Cursor? = none
  for kind in Kind.all {
    var rows = state.days.all_with_key(it => it.unfinished, kind.name)
    if start is some(cursor) {
      if Int(kind) < Int(cursor.kind) { continue }
      if kind == cursor.kind { rows = rows.from(cursor.day) }
    }

    for row in take rows {
      day = row.key()
      shown = if start is some(cursor) and cursor.kind == kind and cursor.day == day {
        cursor.job
      } else {
        0
      }

      for each in jobs_of(row.value(), clock.minutes_into(day.0, now)) {
        if each.stop.kind() != kind or each.stop.number <= shown { continue }
        if jobs.size == size { return Jobs { jobs, next: last.map(it => it.text()) } }
        jobs.push(job_view(day, each))
        last = Cursor { kind, day, job: each.stop.number }
      }
    }
  }

  Jobs { jobs, next: none }
}

fn job_view(day: DayKey, unplaced: Withdrawn) -> JobView {
  (stop, explanation) = (unplaced.stop, explain.withdrawal(unplaced))
  JobView {
    date: day.0,
    engineer: day.1,
    job: stop.number,
    site: stop.job.site,
    carrier: stop.job.carrier,
    minutes: stop.job.minutes,
    climb_minutes: stop.job.climb_minutes,
    note: stop.job.note,
    urgent: stop.is_urgent,
    reason: explanation.code,
    why: explanation.message,
  }
}
