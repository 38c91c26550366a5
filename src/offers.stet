// Tries a job on copies of a date's days, to say which of them would take it.
import json { Json }
import time { Date }
import ./clock { Span }
import ./days { Change, Day }
import ./explain
import ./refusals { Refusal }
import ./schedule { Trial }
import ./state { DayKey, State }

// `moved` and `withdrawn` are the waiting jobs that would change time, or lose their passes.
pub data Offer { engineer: Text, time: Span, moved: List<Int>, withdrawn: List<Int> }

pub data Refused { engineer: Text, error: Text, message: Text }
pub data Offers is Json { offers: List<Offer> = [], refused: List<Refused> = [] }

// Fails if the job can't be handed over at all.
pub fn for_handover(state: State, now: Moment, from: DayKey, number: Int, date: Date) -> Offers {
  stop = schedule.stop_to_hand_over(state, from, number)
  others = state.days.all().under(date).keys().filter(key => key != from)
  try_days(state, now, others, Change.adding(stop.job, stop.is_urgent))
}

pub fn for_new_job(state: State, now: Moment, date: Date, adding: Change) -> Offers {
  try_days(state, now, state.days.all().under(date).keys(), adding)
}

// The keys are in the order of their engineers' names.
fn try_days(state: State, now: Moment, keys: [DayKey], adding: Change) -> Offers {
  var found = Offers {}
  for key in keys {
    offer = try_day(state, now, key, adding) catch Refusal(refusal) {
      why = explain.refusal(refusal)
      found.refused.push(Refused { engineer: key.1, error: why.code, message: why.message })
      continue
    }

    found.offers.push(offer)
  }

  found.offers.sort_by(it => (it.time.from, it.withdrawn.size, it.moved.size, it.engineer[..]))
  found
}

fn try_day(state: State, now: Moment, key: DayKey, adding: Change) -> Offer {
  Trial { before, after, overtaken: _ } = schedule.try_change(state, now, key, adding)
  var moved = List<Int>(), withdrawn = List<Int>()
  for was in before.passes.sorted_by(pass => pass.stop.number) {
    match time_of(after, was.stop.number) {
      some(time) => if time != was.time { moved.push(was.stop.number) }
      none => withdrawn.push(was.stop.number)
    }
  }

  time = time_of(after, after.last_stop_number) else panic("a job that's added gets a pass")
  Offer { engineer: key.1, time, moved, withdrawn }
}

fn time_of(day: Day, number: Int) -> Span? {
  day.passes.first_where(pass => pass.stop.number == number)?.time
}
