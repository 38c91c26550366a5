// The routes that plan an engineer's day and change it.
import json { Json }
import time { Date }
import server/http { Request, Response }
import server/saved_state
import server/verbs { Verbs }
import ./access { Dispatcher, EngineerOrDispatcher }
import ./clock { Length, LengthOrZero, Span }
import ./days { Change, Day, Departure }
import ./directory { Id }
import ./replies { DayView, History, page_size }
import ./schedule
import ./slots { Job, Note }
import ./state { database, DayKey }
import ./unplaced

pub fn add_routes(edit router: http.Router<access.Holder>) {
  router.write("POST /engineers/:engineer/days/:date", open_day)
  router.read("GET /engineers/:engineer/days/:date", show_day)
  router.read("GET /engineers/:engineer/days/:date/history", show_history)
  router.read("GET /days/:date", list_days)
  router.read("GET /unplaced", list_unplaced)

  // allow(mass-assignment): every field of a job is the dispatcher's to set
  router.write("POST /engineers/:engineer/days/:date/jobs", add_job)

  // allow(mass-assignment): an emergency is a job too
  router.write("POST /engineers/:engineer/days/:date/emergencies", add_emergency)
  router.write("POST /engineers/:engineer/days/:date/delays", report_delay)
  router.write("PUT /engineers/:engineer/days/:date/delays/last", correct_delay)
  router.write("DELETE /engineers/:engineer/days/:date/jobs/:job", cancel_job)
  router.write("POST /engineers/:engineer/days/:date/jobs/:job/handover", hand_over)
  router.write("PUT /engineers/:engineer/days/:date/plan", replan)
  router.write("PUT /engineers/:engineer/days/:date/daylight", set_daylight)
}

data NewDay is Json { from: Id, at: clock.Time, daylight: Span }

fn open_day(
  caller: Dispatcher,
  request: Request,
  engineer: Id,
  date: Date,
  new: NewDay,
) -> Response {
  departure = Departure { place: new.from, at: new.at.minute }
  database.write(request, caller, (state, tx) => replies.or_refusal(() => {
    schedule.open_day(edit state, tx, (date, engineer), Day { daylight: new.daylight, departure })
    http.json_of(201, replies.day_view(state, (date, engineer)))
  }))
}

fn show_day(caller: EngineerOrDispatcher, request: Request, date: Date) -> DayView {
  access.read(caller.signed_in, request, state => replies.day_view(state, (date, caller.engineer)))
}

// `from` is the `next` of the page before.
data Page is http.Query { from: Text = "" }

fn show_history(
  caller: EngineerOrDispatcher,
  request: Request,
  date: Date,
  wanted: Page,
) -> History {
  access.read(
    caller.signed_in,
    request,
    state => replies.history_page(state, (date, caller.engineer), wanted.from),
  )
}

data Days is Json { days: List<DayView>, next: Text? }

fn list_days(_: Dispatcher, request: Request, date: Date, wanted: Page) -> Days {
  database.read(request, state => {
    rows = state.days.all().under(date)
    page = rows.page(wanted.from, page_size, (key, _) => replies.day_view(state, key))
    Days { days: page.items, next: page.next }
  })
}

fn list_unplaced(_: Dispatcher, request: Request, wanted: Page) -> unplaced.Jobs {
  now = Clock.now()
  database.read(request, state => unplaced.page(state, now, wanted.from))
}

fn add_job(caller: Dispatcher, request: Request, engineer: Id, date: Date, job: Job) -> Response {
  change_and_show(caller, request, (date, engineer), :add_job(job), status: 201)
}

fn add_emergency(
  caller: Dispatcher,
  request: Request,
  engineer: Id,
  date: Date,
  job: Job,
) -> Response {
  change_and_show(caller, request, (date, engineer), :add_emergency(job), status: 201)
}

data NewDelay is Json { minutes: Length, note: Note = "" }

fn report_delay(
  caller: EngineerOrDispatcher,
  request: Request,
  date: Date,
  delay: NewDelay,
) -> Response {
  change_and_show(
    caller.signed_in,
    request,
    (date, caller.engineer),
    :delay(delay.minutes, delay.note),
  )
}

data Correction is Json { minutes: LengthOrZero, note: Note = "" }

fn correct_delay(
  caller: EngineerOrDispatcher,
  request: Request,
  date: Date,
  correction: Correction,
) -> Response {
  change = Change.correct_delay(correction.minutes, correction.note)
  change_and_show(caller.signed_in, request, (date, caller.engineer), change)
}

fn cancel_job(
  caller: Dispatcher,
  request: Request,
  engineer: Id,
  date: Date,
  job: Int,
) -> Response {
  change_and_show(caller, request, (date, engineer), :cancel(job))
}

data OtherDay is Json { engineer: Id, date: Date }
data BothDays is Json { from: DayView, to: DayView }

fn hand_over(
  caller: Dispatcher,
  request: Request,
  engineer: Id,
  date: Date,
  job: Int,
  other: OtherDay,
) -> Response {
  from: DayKey = (date, engineer)
  to: DayKey = (other.date, other.engineer)
  database.write(request, caller, (state, tx) => replies.or_refusal(() => {
    schedule.hand_over(edit state, tx, from, job, to)
    http.json_of(200, BothDays {
      from: replies.day_view(state, from),
      to: replies.day_view(state, to),
    })
  }))
}

data Plan is Json { from: Id, at: clock.Time, jobs: List<Int> }

fn replan(caller: Dispatcher, request: Request, engineer: Id, date: Date, plan: Plan) -> Response {
  departure = Departure { place: plan.from, at: plan.at.minute }
  change_and_show(caller, request, (date, engineer), :replan(departure, plan.jobs))
}

data NewDaylight is Json { daylight: Span }

fn set_daylight(
  caller: Dispatcher,
  request: Request,
  engineer: Id,
  date: Date,
  new: NewDaylight,
) -> Response {
  change_and_show(caller, request, (date, engineer), :set_daylight(new.daylight))
}

// Makes the change, and replies with the day as it then is.
fn change_and_show(
  caller: any saved_state.Author,
  request: Request,
  key: DayKey,
  change: Change,
  status: u16 = 200,
) -> Response {
  proved require change is not :hand_over(_, _)  // That takes both days.

  database.write(request, caller, (state, tx) => replies.or_refusal(() => {
    schedule.change_day(edit state, tx, key, change)
    http.json_of(status, replies.day_view(state, key))
  }))
}
