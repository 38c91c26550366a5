// What each change has to make of a day, for the claims on `Day.apply`. safety.stet says what a day
// must never be, and this says what it should be instead. None of it is built, or uses the code
// that lays a day out.
import ./days { Change, Context, Day, Visit }
import ./directory { Id }

// Where the engineer sets off from, and the earliest minute that they can.
pub spec data Start { place: Id, at: Int }

// ## The departure

// What a change that succeeds says about where the engineer is, and when they're free.
pub spec fn start_after(before: Day, change: Change, context: Context) -> Start {
  recorded = Start { place: before.departure.place, at: before.departure.at }
  match change {
    :enter(serial) => {
      pass = before.passes.first_where(each => {
        each.serial == serial and each.time.from <= context.now < each.time.until
      }) else return recorded

      Start { place: pass.stop.job.site, at: pass.time.until }
    }
    :leave => {
      visit = before.underway else return recorded
      Start { place: visit.pass.stop.job.site, at: context.now }
    }
    :delay(minutes, _) if before.underway is not none => after_visit(
      before.underway,
      Start { ..recorded, at: max(recorded.at, context.now) + minutes },
      context.now,
    )
    :delay(minutes, _) => {
      next = before.passes.first() else return recorded
      travel =
        context.directory.travel_time(recorded.place, next.stop.job.site) else return recorded
      arrival = max(next.time.from, context.now) + minutes
      Start { ..recorded, at: arrival - travel }
    }
    :replan(given, _) =>
      after_visit(before.underway, Start { place: given.place, at: given.at }, context.now)
    else => after_visit(before.underway, recorded, context.now)
  }
}

// Someone who is inside can't set off before their pass ends, or before now.
pub spec fn after_visit(underway: Visit?, start: Start, now: Int) -> Start {
  pass = underway?.pass else return start
  Start { place: pass.stop.job.site, at: max(start.at, max(pass.time.until, now)) }
}

// Whether the day's next pass, if it has one, leaves the time to get there from this start.
pub spec fn can_set_off(day: Day, place: Str, at: Int, context: Context) -> Bool {
  next = day.passes.first() else return true
  context.directory.travel_time(place, next.stop.job.site) is some(travel)
    and at + travel <= next.time.from
}
