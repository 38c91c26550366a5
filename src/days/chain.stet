// Laying out the chain of passes, which is the last step of every change.
part of days

// A stop that wants a pass, and the time of the one that it holds. A waiting emergency overtakes if
// it would otherwise start after `latest`, or not at all.
pub data Wish { stop: Stop, held: Span?, latest: Minute = clock.day_end }

fn Day.wishes(self) -> List<Wish> {
  @passes.map(pass => Wish { stop: pass.stop, held: pass.time })
}

fn Day.slide(edit self, context: Context) -> List<Int> {
  claim safety.doubles_no_job(old self, self)
  claim safety.loses_no_job(old self, self)
  claim intent.slots_of(@passes) == intent.slid(old self, context)

  @refit(@wishes(), context)
}

// Lays out stops that hold passes, and returns the numbers of the jobs that were overtaken.
fn Day.refit(edit self, wishes: [Wish], context: Context) -> List<Int> {
  claim every number: Int {
    safety.listings(self, number)
      == safety.listings_with_no_pass(old self, number) + intent.wishes_for(wishes, number)
  }

  order = @in_order(wishes, context)
  @lay_out(order, context)
  overtaking.overtaken(wishes, order)
}

fn Day.in_order(self, wishes: [Wish], context: Context) -> List<Wish> {
  overtaking.in_order(wishes, @departure_after_visit(context.now), @daylight, context)
}

// Rebuilds the chain, giving each stop in turn a pass or a reason.
fn Day.lay_out(edit self, wishes: [Wish], context: Context) {
  claim safety.keeps_to_hours(self, context.directory, context.date)
  claim if not intent.adds_emergency(context)
      or intent.needs_no_guess(intent.slots_of(@passes), @departure.place, context) {
    safety.reaches_each_pass(self, context.directory, context.roads)
  }

  claim safety.climbs_in_daylight(self)
  claim safety.covers_own_cabinets(self, context.directory)
  claim safety.suits_jobs(self)
  claim safety.never_reuses_serials(old self, self)
  claim if safety.has_distinct_serials(old self) { safety.has_distinct_serials(self) }
  claim safety.goes_on(old @underway, self)
  claim every wish in wishes { safety.lists(self, wish.stop) }
  claim every number: Int {
    safety.listings(self, number)
      == safety.listings_with_no_pass(old self, number) + intent.wishes_for(wishes, number)
  }

  claim every each in old @withdrawn { @withdrawn.has(each) }
  claim intent.gives_up_none(old self, self)
  claim every at in (old @withdrawn).size..@withdrawn.size {
    intent.blames_no_entered_journey(@withdrawn[at], context)
  }

  spec start = intent.after_visit(old @underway, intent.start_from(old @departure), context.now)
  claim @departure.place == start.place and @departure.held_up_until == start.held_up_until
  claim @departure.at == start.at
    or (@departure.at == max(start.at, context.now) and wishes.any(wish => wish.held is none))
  claim @last_delay is none
  claim if wishes.is_empty() { @passes.is_empty() }
  claim if wishes.first() is some(wish) and wish.held is none { @departure.at >= context.now }
  claim intent.slots_of(@passes) == intent.chain(wishes, start, @daylight, context)

  // Every change comes through here, and so ends the chance to correct a delay from before it.
  @last_delay = none
  @allow_for_visit(context.now)
  earlier = replace(edit @passes, [])
  for done, wish in wishes {
    invariant every at in 0..done { safety.lists(self, wishes[at].stop) }
    invariant every number: Int {
      safety.listings(self, number)
        == safety.listings_with_no_pass(old self, number)
          + intent.wishes_for(wishes[..done], number)
    }

    invariant intent.slots_of(@passes) == intent.chain(wishes[..done], start, @daylight, context)
    invariant safety.keeps_to_hours(self, context.directory, context.date)
    invariant safety.climbs_in_daylight(self) and safety.suits_jobs(self)
    invariant safety.covers_own_cabinets(self, context.directory)
    invariant safety.never_reuses_serials(old self, self)
    invariant if safety.has_distinct_serials(old self) { safety.has_distinct_serials(self) }
    invariant if @passes.is_empty() {
      @departure.at == intent.setting_off(wishes[..done], [], start, context).at
    }

    invariant if @underway?.pass is some(pass) {
      @departure.place == pass.stop.job.site and @departure.at >= pass.time.until
    }

    // Nobody can have set off already for a stop that they didn't know about.
    if wish.held is none and @passes.is_empty() { @departure.at = max(@departure.at, context.now) }

    match find_time(wish, @next_origin(), @daylight, context) {
      :fits(time) => @issue(wish.stop, time, earlier, context.directory)
      :misfit(reason) => @withdrawn.push(Withdrawn { stop: wish.stop, reason })
    }
  }
}

// Until the engineer is signed out, the rest of the day waits for the visit that is underway. All
// that can change in the visit itself is that less daylight cuts its climbing short.
fn Day.allow_for_visit(edit self, now: Int) {
  @departure = @departure_after_visit(now)
  edit visit = @underway else return
  if visit.pass.climbing is some(climbing) { visit.pass.climbing = climbing.overlap(@daylight) }
}

fn Day.departure_after_visit(self, now: Int) -> Departure {
  pass = @underway?.pass else return @departure
  Departure { place: pass.stop.job.site, at: max(@departure.at, max(pass.time.until, now)) }
}

fn Day.next_origin(self) -> Origin {
  last = @passes.last() else return Origin { departure: @departure }
  Origin.after(last.stop, last.time)
}

// Adds a pass to the end of the chain. It keeps its serial if it's just like one of `earlier`.
fn Day.issue(edit self, stop: Stop, time: Span, earlier: [Pass], directory: Directory) {
  claim intent.slots_of(@passes)
    == intent.slots_of(old @passes) + [intent.Slot { stop, from: time.from }]
  claim if earlier.all(each => each.serial <= old @last_serial)
      and earlier.all(
        each => (old @passes).all(other => each.serial != other.serial or each == other)
      )
      and safety.has_distinct_serials(old self) {
    safety.has_distinct_serials(self)
  }

  pass = Pass {
    serial: @last_serial + 1,
    stop,
    time,
    climbing: slots.climbing_time(stop.job, time, @daylight),
    cabinets: directory.cabinets(stop.job.site, stop.job.carrier),
  }

  if earlier.first_where(each => each.has_terms_of(pass)) is some(same) {
    @passes.push(same)
  } else {
    @last_serial += 1
    @passes.push(pass)
  }
}

fn Pass.has_terms_of(self, other: Pass) -> Bool {
  Pass { serial: _, stop, time, climbing, cabinets } = other
  @stop == stop
    and @time == time
    and @climbing == climbing
    and are_same_cabinets(@cabinets, cabinets)
}
