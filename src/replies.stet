// What callers are sent. These have their own types, so that a new stored field isn't sent by
// accident. proofs/privacy.stet proves that a gate code is only in its own day's view, so build any
// reply to a gate or an engineer here.
import error
import format { Flat }
import json { Json }
import time
import server/http { Response }
import ./clock { Span }
import ./days { Day, Pass, Visit, Withdrawn }
import ./explain
import ./history
import ./refusals { Refusal }
import ./roads { Roads }
import ./state { DayKey, State }

pub data DayView {
  date: time.Date,
  engineer: Text,
  daylight: Span,
  finished: List<VisitView>,
  underway: VisitView?,
  held_up_until: Text?,  // the end of the last delay on the road, until an entry or a replan
  passes: List<PassView>,
  withdrawn: List<WithdrawnView>,
  last_change: history.Entry?,
}

pub DayView is Json { writes_null = true }

// What a pass allows.
pub data Terms {
  job: Int,
  site: Text,
  carrier: Text,
  urgent: Bool,
  note: Text,
  time: Span,
  climbing: Span?,
  cabinets: List<Text>,
}

pub Terms is Json { writes_null = true }

// `by_way_of` has the sites on the way round to the pass, if its journey has no time of its own.
pub data PassView { terms: Flat<Terms>, by_way_of: List<Text>, code: Text }
pub data VisitView is Json { terms: Flat<Terms>, entered: Text, left: Text? }

pub data WithdrawnView is Json {
  job: Int,
  site: Text,
  carrier: Text,
  reason: Text,
  why: Text,
  handed_to: HandedTo?,
}

// This is all that an engineer is shown of the day that took one of their jobs.
pub data HandedTo { engineer: Text, date: time.Date, job: Int }

// What a guard sees of someone who is inside.
pub data GateView is Json { date: time.Date, engineer: Text, visit: Flat<VisitView> }

pub data Visits is Json { visits: List<GateView> }

pub const page_size = 50

pub data History is Json { changes: List<history.Entry>, next: Text? }

// This has the gate codes, so it's only for the day's engineer and for dispatchers.
pub fn day_view(state: State, key: DayKey) -> DayView {
  (date, engineer) = key
  day = error.found(state.days.get(key))
  delay_end = day.departure.held_up_until
  DayView {
    date,
    engineer,
    daylight: day.daylight,
    finished: day.finished.map(past => visit_view(past.visit, past.left)),
    underway: day.underway.map(visit => visit_view(visit, left: none)),
    held_up_until: if delay_end > 0 { clock.format(delay_end) } else { none },
    passes: pass_views(state, key, day),
    withdrawn: day.withdrawn.map(each => withdrawn_view(each)),
    last_change: state.changes.all().under(key).reversed().limit(1).values().first(),
  }
}

// A way round isn't part of a pass. It's worked out here, so it follows the directory with no need
// for a new code.
fn pass_views(state: State, key: DayKey, day: Day) -> List<PassView> {
  roads = Roads(state.directory, day.departure.place, day.sites())
  List.filled_by(day.passes.size, at => {
    pass = day.passes[at]
    from = if at == 0 { day.departure.place } else { day.passes[at - 1].stop.job.site }
    by_way_of = roads.way_round(state.directory, from, pass.stop.job.site)
    PassView { terms: terms(pass), by_way_of, code: state.code_of(key, pass) }
  })
}

pub fn history_page(state: State, key: DayKey, from: Str) -> History {
  if not state.days.has(key) { fail error.not_found() }
  page = state.changes.all().under(key).page(from, page_size, (_, entry) => entry)
  History { changes: page.items, next: page.next }
}

pub fn visits(state: State, site: Str) -> Visits {
  Visits { visits: state.days_inside(site).map(key => gate_view(state, key)) }
}

pub fn gate_view(state: State, key: DayKey) -> GateView {
  (date, engineer) = key
  visit = state.days.get(key)?.underway else panic("this is only for a visit that is underway")
  GateView { date, engineer, visit: Flat(visit_view(visit, left: none)) }
}

fn terms(pass: Pass) -> Flat<Terms> {
  job = pass.stop.job
  Flat(Terms {
    job: pass.stop.number,
    site: job.site,
    carrier: job.carrier,
    urgent: pass.stop.is_urgent,
    note: job.note,
    time: pass.time,
    climbing: pass.climbing,
    cabinets: pass.cabinets,
  })
}

fn visit_view(visit: Visit, left: Int?) -> VisitView {
  VisitView {
    terms: terms(visit.pass),
    entered: clock.format(visit.entered),
    left: left.map(minute => clock.format(minute)),
  }
}

fn withdrawn_view(withdrawn: Withdrawn) -> WithdrawnView {
  explanation = explain.withdrawal(withdrawn)
  WithdrawnView {
    job: withdrawn.stop.number,
    site: withdrawn.stop.job.site,
    carrier: withdrawn.stop.job.carrier,
    reason: explanation.code,
    why: explanation.message,
    handed_to: if withdrawn.reason is :handed_over(to) {
      HandedTo { engineer: to.engineer, date: to.date, job: to.number }
    } else {
      none
    },
  }
}

// The reply, or else its refusal, which has the shape of the library's own errors. The store saves
// nothing of a write that's answered with one.
pub fn or_refusal(reply: fn() -> Response fails Refusal | error.Error) -> Response {
  reply() catch Refusal(refusal) {
    explanation = explain.refusal(refusal)
    body = json.object().put("error", explanation.code).put("message", explanation.message)
    http.json(if refusal is :unknown_code { 404 } else { 409 }, body.finish())
  }
}
