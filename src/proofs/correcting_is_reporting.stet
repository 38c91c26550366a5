// Proves that correcting a delay at once gives the same times as reporting the right one. It
// compares two runs of the real code, so it doesn't rest on what intent.stet calls a correction.
// Nothing calls this code.
import ../clock { Length, LengthOrZero, Span }
import ../days { Change, Context, Day, no_change, Pass, Situation, Stop, Wish }
import ../roads
import ../safety
import ./intent { Slot, Start, wishes_of }

// The right number may be 0, and then the day only slides as it does at any change.
pub fn correcting_is_reporting(
  day: Day,
  wrong: Length,
  right: LengthOrZero,
  situation: Situation,
) -> ProofOnly<Bool> fails nothing {
  claim result

  var delayed = copy day
  _ = delayed.apply(:delay(wrong, ""), situation) catch _ { return proof_only(true) }

  // The day's 100th delay can't be corrected.
  var corrected = copy delayed
  _ = corrected.apply(:correct_delay(right, ""), situation) catch _ {
    return proof_only(delayed.delays_reported >= 100)
  }

  instead: Change = if right == 0 { no_change } else { :delay(right, "") }
  var reported = copy day
  _ = reported.apply(instead, situation) catch _ { return proof_only(false) }

  // The delay can change the order in which the day lists its sites, but not the ways round.
  first = day.context(:delay(wrong, ""), situation)
  second = delayed.context(:correct_delay(right, ""), situation)
  third = day.context(instead, situation)
  prove if is_well_formed(day) {
    intent.slots_of(corrected.passes) == intent.slots_of(reported.passes)
      and corrected.departure == reported.departure
  } by {
    keeps_jobs(day, delayed)
    prove are_alike(second, third) by { same_sites_same_roads(delayed, day, second, third) }
    plans_agree(day, delayed, wrong, right, instead, first, second, third)
  }

  proof_only(
    not is_well_formed(day)
      or (intent.slots_of(corrected.passes) == intent.slots_of(reported.passes)
        and corrected.departure == reported.departure)
  )
}

// Every stored day is.
spec fn is_well_formed(day: Day) -> Bool {
  safety.lists_each_job_once(day) and safety.waits_for_visit(day)
}

// ## The proof

// Whether a day is laid out in the same way in both.
spec fn are_alike(one: Context, other: Context) -> Bool {
  identical(one.directory, other.directory)
    and one.date == other.date
    and one.now == other.now
    and one.new_stop == other.new_stop
    and every from: Text, to: Text {
      one.roads.quickest(from, to) == other.roads.quickest(from, to)
    }
}

// What a delay does to a day's jobs.
spec fn only_slides(before: Day, after: Day) -> Bool {
  safety.lists_each_job_once(before)
    and safety.lists_each_job_once(after)
    and safety.loses_no_job(before, after)
    and intent.gives_up_none(before, after)
    and after.last_stop_number == before.last_stop_number
    and after.finished == before.finished
    and safety.goes_on(before.underway, after)
}

proof fn keeps_jobs(before: Day, after: Day) {
  require only_slides(before, after)
  claim every pass in before.passes { intent.unvisited(after, pass.stop.number) == pass.stop }
  claim every site: Text {
    safety.has_job_at(after, site) == safety.has_job_at(before, site)
  }

  prove every stop: Stop { safety.lists(after, stop) == safety.lists(before, stop) } by {
    if safety.lists(after, stop) { was_listed(before, after, stop) }
  }

  prove every pass in before.passes { intent.unvisited(after, pass.stop.number) == pass.stop } by {
    is_still_unvisited(before, after, pass)
  }
}

proof fn is_still_unvisited(before: Day, after: Day, pass: Pass) {
  require only_slides(before, after) and before.passes.has(pass)
  claim intent.unvisited(after, pass.stop.number) == pass.stop

  number = pass.stop.number
  prove safety.listings(before, number) <= 1
}

proof fn was_listed(before: Day, after: Day, stop: Stop) {
  require only_slides(before, after) and safety.lists(after, stop)
  claim safety.lists(before, stop)

  number = stop.number
  prove safety.listings(after, number)
      - after.finished.count(past => past.visit.pass.stop.number == number)
    >= 1
  if before.passes.first_where(pass => pass.stop.number == number) is some(pass) {
    // A job that was waiting is still listed, and only one job has that number.
    is_only_stop(after, stop, pass.stop)
  } else if before.withdrawn.first_where(each => each.stop.number == number) is some(each) {
    // One that was withdrawn is still listed too, under the same number.
    is_only_stop(after, stop, each.stop)
  }
}

proof fn is_only_stop(day: Day, one: Stop, other: Stop) {
  require safety.lists_each_job_once(day) and safety.lists(day, one) and safety.lists(day, other)
  require one.number == other.number
  claim one == other

  prove safety.listings(day, one.number) <= 1
}

proof fn same_sites_same_roads(one: Day, other: Day, its: Context, others: Context) {
  require every site: Text {
    safety.has_job_at(one, site) == safety.has_job_at(other, site)
  }

  require identical(its.directory, others.directory)
    and one.departure.place == other.departure.place
  require intent.has_roads_of(its, one) and intent.has_roads_of(others, other)
  claim every from: Text, to: Text {
    its.roads.quickest(from, to) == others.roads.quickest(from, to)
  }

  spec (few, many) = (safety.job_sites(one), safety.job_sites(other))
  prove every from: Text, to: Text {
    roads.least_time(its.directory, few, from, to)
      == roads.least_time(its.directory, many, from, to)
  } by {
    roads.more_sites_are_no_slower(its.directory, few, many, from, to)
    roads.more_sites_are_no_slower(its.directory, many, few, from, to)
  }
}

// The contexts are those of the mistaken delay, of its correction, and of the right delay.
proof fn plans_agree(
  day: Day,
  delayed: Day,
  wrong: Length,
  right: LengthOrZero,
  instead: Change,
  first: Context,
  second: Context,
  third: Context,
) {
  require if right == 0 {
    instead == no_change
  } else {
    instead is :delay(minutes, _) and minutes == right
  }

  require are_alike(first, third) and are_alike(second, third)
  require intent.remembers_delay(day, delayed, :delay(wrong, ""), first)
  require every pass in day.passes { intent.unvisited(delayed, pass.stop.number) == pass.stop }
  require delayed.daylight == day.daylight and safety.goes_on(day.underway, delayed)
  require delayed.departure.place == day.departure.place

  spec start = intent.start_after(day, instead, third)
  claim intent.start_after(delayed, :correct_delay(right, ""), second) == start
  claim intent.planned(delayed, :correct_delay(right, ""), second, delayed.passes.size)
    == intent.planned(day, instead, third, day.passes.size)

  if delayed.last_delay is some(delay) {
    finds_each_job(day, delayed, day.passes.size)
    prove intent.held_at(delayed, delay.jobs) == wishes_of(day)
    prove intent.start_after(delayed, :correct_delay(right, ""), second) == start
    then = Context { ..second, now: delay.reported_at }
    refits_alike(wishes_of(day), start, day.daylight, second, third)
    refits_alike(wishes_of(day), start, day.daylight, then, third)
    order = intent.in_order(wishes_of(day), start, day.daylight, third).wishes
    slots = intent.chain(order, start, day.daylight, third)
    sliding_again_moves_nothing(order, start, day.daylight, third)
    refits_alike(intent.holding(slots), start, day.daylight, second, third)
    prove intent.corrected_wishes(delayed, right, second)
      == if right == 0 { wishes_of(day) } else { intent.holding(slots) }
  }
}

proof fn finds_each_job(day: Day, delayed: Day, count: Int) {
  require 0 <= count <= day.passes.size
  require every pass in day.passes { intent.unvisited(delayed, pass.stop.number) == pass.stop }

  spec jobs = day.passes.map(pass => (pass.stop.number, pass.time))
  claim intent.held_at(delayed, jobs[..count]) == wishes_of(day)[..count]

  if count > 0 { finds_each_job(day, delayed, count - 1) }
}

// So the second half of a correction does nothing if no time has gone by.
proof fn sliding_again_moves_nothing(
  order: [Wish],
  start: Start,
  daylight: Span,
  context: Context,
) {
  require order.all(wish => wish.held is not none)

  spec slots = intent.chain(order, start, daylight, context)
  claim intent.refitted(intent.holding(slots), start, daylight, context) == slots
  claim intent.holding(slots).all(wish => wish.held is not none)

  if order.last() is some(wish) {
    rest = order[..order.size - 1]
    sliding_again_moves_nothing(rest, start, daylight, context)
    ahead = intent.chain(rest, start, daylight, context)
    setting = intent.setting_off(order, ahead, start, context)
    if intent.first_start(wish, setting, daylight, context) is some(from) {
      prove slots == ahead + [Slot { stop: wish.stop, from }]
      held = intent.holding(slots)[ahead.size]
      prove intent.holding(slots) == intent.holding(ahead) + [held]
      stays_last(intent.holding(ahead), held, from, start, daylight, context)
    }
  }
}

// A stop that fits behind all the others overtakes none of them.
proof fn stays_last(
  ahead: [Wish],
  wish: Wish,
  from: Int,
  start: Start,
  daylight: Span,
  context: Context,
) {
  spec slots = intent.refitted(ahead, start, daylight, context)

  require ahead.all(each => each.held is not none) and wish.held is not none
  require 0 <= from <= wish.latest
  require intent.first_start(wish, intent.setting_off([], slots, start, context), daylight, context)
    == from

  claim intent.refitted(ahead + [wish], start, daylight, context)
    == slots + [Slot { stop: wish.stop, from }]

  order = intent.in_order(ahead, start, daylight, context)
  size = order.wishes.size
  prove intent.start_in_place(wish, order.wishes, size, start, daylight, context) == from
  prove intent.last_place(wish, order.wishes, order.first_place, start, daylight, context) == size
}

proof fn refits_alike(wishes: [Wish], start: Start, daylight: Span, one: Context, other: Context) {
  require are_alike(one, other)

  spec order = intent.in_order(wishes, start, daylight, one)
  claim order == intent.in_order(wishes, start, daylight, other)
  claim intent.refitted(wishes, start, daylight, one)
    == intent.refitted(wishes, start, daylight, other)

  if wishes.last() is some(wish) {
    rest = wishes[..wishes.size - 1]
    refits_alike(rest, start, daylight, one, other)
    ahead = intent.in_order(rest, start, daylight, one)
    prove every place: Int {
      intent.start_in_place(wish, ahead.wishes, place, start, daylight, one)
        == intent.start_in_place(wish, ahead.wishes, place, start, daylight, other)
    } by {
      if 0 <= place <= ahead.wishes.size {
        chains_alike(ahead.wishes[..place], start, daylight, one, other)
        starts_alike(
          wish,
          intent.start_behind(ahead.wishes[..place], start, daylight, one),
          daylight,
          one,
          other,
        )
      }
    }

    prove intent.last_place(wish, ahead.wishes, ahead.first_place, start, daylight, one)
      == intent.last_place(wish, ahead.wishes, ahead.first_place, start, daylight, other)
  }
}

proof fn chains_alike(wishes: [Wish], start: Start, daylight: Span, one: Context, other: Context) {
  require are_alike(one, other)
  claim intent.chain(wishes, start, daylight, one) == intent.chain(wishes, start, daylight, other)

  if wishes.last() is some(wish) {
    rest = wishes[..wishes.size - 1]
    chains_alike(rest, start, daylight, one, other)
    setting = intent.setting_off(wishes, intent.chain(rest, start, daylight, one), start, one)
    starts_alike(wish, setting, daylight, one, other)
  }
}

proof fn starts_alike(wish: Wish, from: Start, daylight: Span, one: Context, other: Context) {
  require are_alike(one, other)
  claim intent.first_start(wish, from, daylight, one)
    == intent.first_start(wish, from, daylight, other)
}
