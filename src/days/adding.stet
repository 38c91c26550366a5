// Adding a job to a day. emergencies.stet chooses the place for an urgent one.
part of days

fn Day.add_job(edit self, job: Job, context: Context) -> List<Int> {
  claim if succeeds { safety.doubles_no_job(old self, self) }
  claim if succeeds {
    @passes.any(pass => pass.stop == intent.new_stop(old self, job, is_urgent: false))
  }

  spec slots = intent.planned(old self, :add_job(job), context, (old @passes).size)
  claim if succeeds { intent.slots_of(@passes) == slots }
  claim succeeds
    == (old @last_stop_number < max_jobs
      and intent.start_of(intent.new_stop(old self, job, is_urgent: false), slots) is not none)
  claim if fails Refusal.does_not_fit(misfit) { intent.blames_no_entered_journey(misfit, context) }

  stop = @next_stop(job, is_urgent: false)
  Insertion { misfits, overtaken } = @insert(stop, @passes.size, context)
  if @start_of(stop) is none { fail Refusal.does_not_fit(misfit_of(stop, misfits)) }
  overtaken
}

fn Day.next_stop(self, job: Job, is_urgent: Bool) -> Stop {
  if @last_stop_number >= max_jobs { fail Refusal.too_many_jobs }
  Stop { number: @last_stop_number + 1, job, is_urgent }
}

// What had to be withdrawn, which may be the new stop itself, and which jobs were overtaken.
data Insertion { misfits: List<Withdrawn>, overtaken: List<Int> }

// `place` is in the order that the day would have had with nothing added. That also gives each
// waiting emergency the time that it then overtakes to keep.
fn Day.insert(edit self, stop: Stop, place: Size, context: Context) -> Insertion {
  claim if stop.number == old @last_stop_number + 1 { safety.doubles_no_job(old self, self) }
  claim safety.loses_no_job(old self, self)
  claim every each in old @withdrawn { @withdrawn.has(each) }
  claim every each in result.misfits { intent.blames_no_entered_journey(each, context) }
  claim intent.slots_of(@passes) == intent.among_passes(old self, stop, context).slots(place)

  held = @wishes()
  var order = @in_order(held, context)
  order.insert(place, Wish { stop, held: none })
  if stop.is_urgent { order = @in_order(order, context) }

  withdrawn_before = @withdrawn.size
  @last_stop_number = stop.number
  @lay_out(order, context)
  Insertion {
    misfits: @withdrawn[withdrawn_before..],
    overtaken: overtaking.overtaken(held, order),
  }
}

fn Day.start_of(self, stop: Stop) -> Int? {
  claim result == intent.start_of(stop, intent.slots_of(@passes))

  pass = try @passes.first_where(each => each.stop == stop)
  Int(pass.time.from)
}

fn misfit_of(stop: Stop, misfits: [Withdrawn]) -> Withdrawn {
  misfits.first_where(each => each.stop == stop) else panic("a stop with no pass has a reason")
}
