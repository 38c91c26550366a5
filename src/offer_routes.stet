// The routes by which dispatchers ask who could take a job. Neither saves anything.
import format { Flat }
import json { Json }
import time { Date }
import server/http { Request, Response }
import server/verbs { Verbs }
import ./access { Dispatcher }
import ./days { Change }
import ./directory { Id }
import ./offers { Offers }
import ./replies
import ./slots { Job }
import ./state { database }

pub fn add_routes(edit router: http.Router<access.Holder>) {
  router.read("GET /engineers/:engineer/days/:date/jobs/:job/offers", offers_for_job)
  router.read("POST /days/:date/offers", offers_for_new_job)
}

data OnDate is http.Query { date: Date }

fn offers_for_job(
  _: Dispatcher,
  request: Request,
  engineer: Id,
  date: Date,
  job: Int,
  wanted: OnDate,
) -> Response {
  now = Clock.now()
  database.read(request, state => replies.or_refusal(() => {
    http.json_of(200, offers.for_handover(state, now, (date, engineer), job, wanted.date))
  }))
}

data NewJob is Json { job: Flat<Job>, urgent: Bool = false }

fn offers_for_new_job(_: Dispatcher, request: Request, date: Date, new: NewJob) -> Offers {
  (now, adding) = (Clock.now(), Change.adding(new.job.value, new.urgent))
  database.read(request, state => offers.for_new_job(state, now, date, adding))
}
