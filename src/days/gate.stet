// Beginning and ending a visit.
part of days

fn Day.enter(edit self, serial: Int, context: Context) -> List<Int> {
  claim if succeeds { intent.gives_up_none(old self, self) }
  claim if succeeds { safety.doubles_no_job(old self, self) }
  claim if succeeds { safety.loses_no_job(old self, self) }

  at = @passes.find_where(pass => pass.serial == serial and pass.time.has(context.now))
    else fail @why_shut(serial, context)
  pass = @passes[at]
  wishes = @wishes()

  // What comes earlier in the chain has run out by now. A guard who forgot to sign the engineer
  // out mustn't leave them stuck at this gate.
  if @underway is some(visit) { @finished.push(PastVisit { visit, left: none }) }
  for done in 0..at {
    invariant every number: Int {
      @withdrawn.count(each => each.stop.number == number)
        == (old @withdrawn).count(each => each.stop.number == number)
          + intent.wishes_for(wishes[..done], number)
    }

    @withdrawn.push(Withdrawn { stop: @passes[done].stop, reason: :missed(@passes[done].time) })
  }

  @underway = Visit { pass, entered: context.now }
  @departure = Departure { place: pass.stop.job.site, at: pass.time.until }
  @refit(wishes[at + 1..], context)
}

fn Day.why_shut(self, serial: Int, context: Context) -> Refusal {
  if @passes.first_where(pass => pass.serial == serial) is some(pass) {
    if context.now < pass.time.from { return :too_early(context.date, pass.time) }
    return :too_late(context.date, pass.time)
  }

  is_used =
    @underway?.pass.serial == serial or @finished.any(past => past.visit.pass.serial == serial)
  if is_used { :used_code } else { :void_code }
}

fn Day.leave(edit self, context: Context) -> List<Int> {
  claim if succeeds { safety.doubles_no_job(old self, self) }

  visit = @underway.take() else fail Refusal.not_inside
  @departure = Departure { place: visit.pass.stop.job.site, at: context.now }
  @finished.push(PastVisit { visit, left: context.now })
  @slide(context)
}
