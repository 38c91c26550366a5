// What callers are sent. These have their own types, so that a new stored field isn't sent by
// accident.
import error
import json { Json }
import time
import server/http { Response }
import ./clock { Span }
import ./days { Pass, Refusal, Withdrawn }
import ./explain
import ./state { DayKey, State }

pub data DayView is Json {
  date: time.Date,
  engineer: Text,
  daylight: Span,
  passes: List<PassView>,
  withdrawn: List<WithdrawnView>,
}

pub data PassView {
  job: Int,
  site: Text,
  carrier: Text,
  note: Text,
  time: Span,
  climbing: Span?,
  cabinets: List<Text>,
  code: Text,
}

pub PassView is Json { writes_null = true }

pub data WithdrawnView { job: Int, site: Text, carrier: Text, reason: Text, why: Text }

// This has the gate codes, so it's only for the day's engineer and for dispatchers.
pub fn day_view(state: State, key: DayKey) -> DayView {
  (date, engineer) = key
  day = error.found(state.days.get(key))
  DayView {
    date,
    engineer,
    daylight: day.daylight,
    passes: day.passes.map(pass => pass_view(pass, state.code_of(key, pass))),
    withdrawn: day.withdrawn.map(each => withdrawn_view(each)),
  }
}

fn pass_view(pass: Pass, code: Str) -> PassView {
  job = pass.stop.job
  PassView {
    job: pass.stop.number,
    site: job.site,
    carrier: job.carrier,
    note: job.note,
    time: pass.time,
    climbing: pass.climbing,
    cabinets: pass.cabinets,
    code,
  }
}

fn withdrawn_view(withdrawn: Withdrawn) -> WithdrawnView {
  explanation = explain.withdrawal(withdrawn)
  WithdrawnView {
    job: withdrawn.stop.number,
    site: withdrawn.stop.job.site,
    carrier: withdrawn.stop.job.carrier,
    reason: explanation.code,
    why: explanation.message,
  }
}

// This has the shape of the library's own errors.
pub fn refused(refusal: Refusal) -> Response {
  explanation = explain.refusal(refusal)
  body = json.object().put("error", explanation.code).put("message", explanation.message)
  http.json(409, body.finish())
}
