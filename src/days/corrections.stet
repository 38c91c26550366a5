// Correcting the last delay, by going back to the day as that delay found it.
part of days

// Plays the last delay again with this number, as of when it was reported, and then lets the time
// since then count. The directory may have changed meanwhile, and both go by it as it is now.
fn Day.correct_delay(edit self, minutes: LengthOrZero, context: Context) -> List<Int> {
  claim if succeeds { intent.gives_up_none(old self, self) }
  claim if succeeds { safety.doubles_no_job(old self, self) }
  claim if succeeds { safety.loses_no_job(old self, self) }

  spec start = intent.start_after(old self, :correct_delay(minutes, ""), context)
  spec held = intent.corrected_wishes(old self, minutes, context)
  claim if succeeds { intent.start_from(@departure) == start }
  claim if succeeds {
    intent.slots_of(@passes) == intent.refitted(held, start, @daylight, context)
  }

  claim if succeeds {
    old @last_delay is some(was) and @last_delay == Delay { ..was, minutes }
  }

  claim succeeds == (old @last_delay is not none and old @delays_reported < max_delays)

  mistaken = @last_delay else fail Refusal.no_delay
  @count_delay()
  delay = Delay { ..mistaken, minutes }
  var wishes = @take_back(delay.jobs), overtaken = List<Int>()
  @departure = delay.departure_from(@departure.place)
  prove day_lemmas.accounts_for(old self, self, wishes)

  if minutes > 0 {
    overtaken = @replay(edit wishes, context.at(delay.reported_at))
    prove day_lemmas.accounts_for(old self, self, wishes)
  }

  prove wishes == intent.corrected_wishes(old self, minutes, context)
  overtaken.append(@refit(wishes, context))
  @last_delay = delay
  overtaken
}

// Returns the jobs that a delay found waiting, each holding the time that it had then.
fn Day.take_back(edit self, jobs: [(Int, Span)]) -> List<Wish> {
  claim result == intent.held_at(old self, jobs) and result.all(wish => wish.held is not none)
  claim day_lemmas.accounts_for(old self, self, result)

  var wishes = @take_up(jobs.map(job => job.0)) catch _ {
    panic("a delay only slides or withdraws jobs, and nothing else has changed the day since")
  }

  spec afresh = wishes
  for done, job in jobs {
    invariant wishes.size == afresh.size
    invariant wishes[..done] == intent.held_at(old self, jobs[..done])
    invariant every at in 0..wishes.size { wishes[at].stop == afresh[at].stop }
    invariant every at in 0..done { wishes[at].held is not none }
    invariant every number: Int {
      intent.wishes_for(wishes, number) == intent.wishes_for(afresh, number)
    }

    wishes[done].held = job.1
  }

  wishes
}

// Slides and withdraws these stops as a change at that moment would have. Nobody is given those
// passes, so they're laid out on a copy, and use up no serials.
fn Day.replay(edit self, edit wishes: List<Wish>, then: Context) -> List<Int> {
  spec start = intent.after_visit(old @underway, intent.start_from(old @departure), then.now)
  claim wishes == intent.holding(intent.refitted(old wishes, start, @daylight, then))
  claim wishes.all(wish => wish.held is not none)
  claim every each in old @withdrawn { @withdrawn.has(each) }
  claim intent.gives_up_none(old self, self)
  claim every wish in old wishes { day_lemmas.is_open(wish.stop, self, wishes) }
  claim every number: Int {
    safety.listings_with_no_pass(self, number) + intent.wishes_for(wishes, number)
      == safety.listings_with_no_pass(old self, number) + intent.wishes_for(old wishes, number)
  }

  var replayed = copy self
  overtaken = replayed.refit(wishes, then)
  wishes = replayed.wishes()
  @withdrawn = replayed.withdrawn
  overtaken
}
