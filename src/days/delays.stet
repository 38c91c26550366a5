// Reporting a delay.
part of days

// During a visit, the engineer needs this much longer there. Otherwise they'll be this much later
// than they could have got to their next site, or than its pass if that's earlier. Neither counts
// from the past. It's kept in the departure, so that it still counts if another site comes next.
fn Day.delay(edit self, minutes: Length, context: Context) -> List<Int> {
  claim if succeeds { safety.doubles_no_job(old self, self) }
  claim if succeeds {
    @last_delay is some(delay)
      and delay.minutes == minutes
      and intent.is_record_of(delay, old self, context)
  }

  spec start = intent.start_after(old self, :delay(minutes, ""), context)
  claim if succeeds { intent.start_from(@departure) == start }
  claim if succeeds {
    intent.slots_of(@passes) == intent.planned(old self, :delay(minutes, ""), context, 0)
  }

  @count_delay()
  var counts_from = max(@departure.at, context.now), travel: Int? = none
  if @underway is none {
    next = @passes.first() else fail Refusal.nothing_to_delay
    journey = context.roads.travel_time(context.directory, @departure.place, next.stop.job.site)
      else panic("a pass is only issued if there's a way to it, and no road or job is removed")
    soonest = max(counts_from + journey, @departure.held_up_until)
    counts_from = max(min(soonest, next.time.from), context.now)
    travel = journey
  }

  delay = Delay {
    minutes,
    reported_at: context.now,
    counts_from,
    travel,
    free_at: @departure.at,
    held_up_until: @departure.held_up_until,
    jobs: @passes.map(pass => (pass.stop.number, pass.time)),
  }

  @departure = delay.departure_from(@departure.place)
  overtaken = @slide(context)
  @last_delay = delay
  overtaken
}

fn Day.count_delay(edit self) {
  if @delays_reported >= max_delays { fail Refusal.too_many_delays }
  @delays_reported += 1
}

// The departure that the delay leads to. One of no minutes leaves it as it was.
fn Delay.departure_from(self, place: Id) -> Departure {
  if @minutes == 0 {
    return Departure { place, at: @free_at, held_up_until: @held_up_until }
  }

  end = @counts_from + @minutes
  travel = @travel else return Departure { place, at: end }
  Departure { place, at: end - travel, held_up_until: end }
}
