// Placing a new emergency. ../overtaking.stet saves one that's already waiting.
part of days

fn Day.add_emergency(edit self, job: Job, context: Context) -> List<Int> {
  proved require intent.adds_emergency(context)
  claim if succeeds { safety.doubles_no_job(old self, self) }
  claim if succeeds {
    @passes.any(pass => pass.stop == intent.new_stop(old self, job, is_urgent: true))
  }

  claim if succeeds { safety.loses_no_job(old self, self) }
  claim if succeeds { intent.gives_up_none(old self, self) }
  claim if succeeds { safety.never_reuses_serials(old self, self) }
  claim if succeeds and safety.has_distinct_serials(old self) { safety.has_distinct_serials(self) }

  spec placing = intent.placing(old self, job, context)
  claim if succeeds {
    intent.withdraws_missed(old @passes, self, placing.start, context)
  }

  claim if succeeds { not placing.fits_nowhere() }
  claim if succeeds { placing.is_taken_as(intent.slots_of(@passes)) }
  claim if succeeds {
    safety.reaches_each_pass(self, context.directory, context.roads)
  }

  claim if fails and intent.is_allowed(old self, :add_emergency(job), context) {
    fails Refusal.does_not_fit(misfit) and placing.needs_journey(misfit)
  }

  claim if fails Refusal.does_not_fit(misfit) { intent.blames_no_entered_journey(misfit, context) }

  stop = @next_stop(job, is_urgent: true)
  @withdraw_missed(context)
  prove identical(intent.among_passes(self, stop, context), placing)
  overtaken = @insert(stop, @place_for_emergency(stop, context), context).overtaken

  // A dispatcher is at hand to enter a missing travel time, so no other place is settled for.
  if @first_guess(context) is some(misfit) { fail Refusal.does_not_fit(misfit) }
  overtaken
}

// An emergency that went ahead of these passes would otherwise count as what kept the engineer
// away.
fn Day.withdraw_missed(edit self, context: Context) {
  spec start = intent.after_visit(old @underway, intent.start_from(old @departure), context.now)
  claim intent.wishes_of(self) == intent.unmissed(intent.wishes_of(old self), start, context)
  claim intent.withdraws_missed(old @passes, self, start, context)
  claim every pass in @passes { (old @passes).has(pass) }
  claim every each in old @withdrawn { @withdrawn.has(each) }
  claim intent.gives_up_none(old self, self)
  claim safety.loses_no_job(old self, self)
  claim every number: Int {
    safety.listings(self, number) == safety.listings(old self, number)
  }

  origin = Origin { departure: @departure_after_visit(context.now) }
  waiting = replace(edit @passes, [])
  for done, pass in waiting {
    invariant intent.wishes_of(self)
      == intent.unmissed(intent.wishes_of(old self)[..done], start, context)
    invariant every number: Int {
      safety.listings(self, number)
        == safety.listings_with_no_pass(old self, number)
          + waiting[..done].count(each => each.stop.number == number)
    }

    arrival = origin.departure.arrival(context.journey(origin, pass.stop))
    if is_missed(pass.time, arrival, context.now) {
      @withdrawn.push(Withdrawn { stop: pass.stop, reason: :missed(pass.time) })
    } else {
      @passes.push(pass)
    }
  }
}

data Choice { place: Size, start: Int, passes: Size }

// An emergency starts as early as it can without putting off another. If it has to wait, as for its
// landlord, the passes that don't hold it up stay ahead of it. If it fits nowhere, it's refused
// for the reason that applies at the first place that it could have had.
fn Day.place_for_emergency(self, stop: Stop, context: Context) -> Size {
  spec placing = intent.among_passes(self, stop, context)
  claim if succeeds { result <= @passes.size and placing.is_best(result) }
  claim if fails { placing.fits_nowhere() }
  claim if fails Refusal.does_not_fit(misfit) { intent.blames_no_entered_journey(misfit, context) }

  var without = copy self
  _ = without.slide(context)

  var choices = List<Choice>(), first_misfit: Withdrawn? = none
  for place in 0..@passes.size + 1 {
    invariant every choice in choices {
      choice.place < place
        and placing.emergency_start(choice.place) == choice.start
        and placing.slots(choice.place).size == choice.passes
    }

    invariant every tried in 0..place {
      if placing.emergency_start(tried) is not none { choices.any(choice => choice.place == tried) }
    }

    var trial = copy self
    misfits = trial.insert(stop, place, context).misfits
    if not trial.has_emergencies_of(without) { continue }

    if trial.start_of(stop) is some(start) {
      choices.push(Choice { place, start, passes: trial.passes.size })
    } else if first_misfit is none {
      // It may still fit later in the chain, as after a pass for its own site.
      first_misfit = misfit_of(stop, misfits)
    }
  }

  best = choices.min_by(choice => (choice.start, -choice.passes, -choice.place))
    else fail Refusal.does_not_fit(
      first_misfit else panic("the end of the chain puts off no emergency")
    )
  best.place
}

fn Day.has_emergencies_of(self, other: Day) -> Bool {
  claim result == every slot in intent.slots_of(other.passes) {
    if slot.stop.is_urgent { intent.starts_by(slot, intent.slots_of(@passes)) }
  }

  other.passes.all(was => {
    not was.stop.is_urgent
      or @passes.any(pass => pass.stop == was.stop and pass.time.from <= was.time.from)
  })
}

// The first pass that was laid out by a guess at its journey, and where that journey is from.
fn Day.first_guess(self, context: Context) -> Withdrawn? {
  proved require intent.adds_emergency(context)

  spec slots = intent.slots_of(@passes)
  claim (result is none) == intent.needs_no_guess(slots, @departure.place, context)
  claim if result is some(misfit) { intent.names_guess(misfit, slots, @departure.place, context) }

  var origin = Origin { departure: @departure }
  for pass in @passes {
    if context.journey(origin, pass.stop) is :guessed {
      return Withdrawn { stop: pass.stop, reason: :no_travel_time(origin.departure.place) }
    }

    origin = Origin.after(pass.stop, pass.time)
  }

  none
}
