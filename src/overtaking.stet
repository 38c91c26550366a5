// Puts a day's stops in the order that they're to be laid out in. That's the order that they're in,
// unless a waiting emergency has to go ahead of routine passes.
import ./clock { Minute, Span }
import ./days { Context, Departure, Origin, Wish }
import ./proofs/intent

// Takes the waiting emergencies in their order, and moves each ahead of as few routine stops as
// will save it. One that is saved, or needs no saving, is given its start as its `latest`.
pub fn in_order(
  wishes: [Wish],
  departure: Departure,
  daylight: Span,
  context: Context,
) -> List<Wish> {
  spec start = intent.start_from(departure)
  claim result == intent.in_order(wishes, start, daylight, context).wishes
  claim every number: Int {
    intent.wishes_for(result, number) == intent.wishes_for(wishes, number)
  }

  // No emergency goes ahead of `first_place`, which is behind the last one that gets a pass.
  var order = List<Wish>(), first_place: Size = 0
  var origins: List<Origin> = [Origin { departure }]
  for done, wish in wishes {
    invariant order == intent.in_order(wishes[..done], start, daylight, context).wishes
    invariant first_place == intent.in_order(wishes[..done], start, daylight, context).first_place
    invariant lead_along(origins, order, start, daylight, context)
    invariant every number: Int {
      intent.wishes_for(order, number) == intent.wishes_for(wishes[..done], number)
    }

    spec next = intent.in_order(wishes[..done + 1], start, daylight, context)
    if wish.stop.is_urgent and wish.held is not none {
      follow(edit origins, order, departure, daylight, context)
      prove every at in 0..origins.size {
        intent.start_in_place(wish, order, at, start, daylight, context)
          == intent.start_in_time(wish, intent.start_at(origins[at]), daylight, context)
      }

      spec best = intent.last_place(wish, order, first_place, start, daylight, context)
      if last_place(wish, origins, first_place, daylight, context) is some((place, from)) {
        prove best == place

        // Any emergencies here are being withdrawn. They stay ahead, so that none is overtaken.
        spec ahead = order
        passed = order.split_off(place)
        order.append(passed.filter(each => each.stop.is_urgent))
        order.push(Wish { ..wish, latest: from })
        first_place = order.size
        order.append(passed.filter(each => not each.stop.is_urgent))
        origins.truncate(place + 1)
        prove every number: Int {
          intent.wishes_for(order, number)
            == intent.wishes_for(ahead, number) + intent.wishes_for([wish], number)
        } by {
          overtaking_keeps_count(ahead, place, Wish { ..wish, latest: from }, number)
        }

        prove order == next.wishes and first_place == next.first_place by {
          unfold intent.in_order(wishes[..done + 1], start, daylight, context)
        }

        continue
      }
    }

    order.push(wish)
    if wish.held is none { first_place = order.size }
  }

  order
}

proof fn overtaking_keeps_count(ahead: [Wish], place: Int, wish: Wish, number: Int) {
  require 0 <= place <= ahead.size

  spec urgent = ahead[place..].filter(each => each.stop.is_urgent)
  spec routine = ahead[place..].filter(each => not each.stop.is_urgent)
  claim intent.wishes_for(ahead[..place] + urgent + [wish] + routine, number)
    == intent.wishes_for(ahead, number) + intent.wishes_for([wish], number)

  splits_in_two(ahead[place..], number)
}

proof fn splits_in_two(wishes: [Wish], number: Int) {
  claim intent.wishes_for(wishes, number)
    == intent.wishes_for(wishes.filter(each => each.stop.is_urgent), number)
      + intent.wishes_for(wishes.filter(each => not each.stop.is_urgent), number)

  if not wishes.is_empty() { splits_in_two(wishes[..wishes.size - 1], number) }
}

// The last place from `first_place` on at which the emergency starts in time, and when that is.
fn last_place(
  wish: Wish,
  origins: [Origin],
  first_place: Size,
  daylight: Span,
  context: Context,
) -> (Size, Minute)? {
  claim if result is some((place, from)) {
    first_place <= place < origins.size
      and intent.start_in_time(wish, intent.start_at(origins[place]), daylight, context) == from
  }

  claim every later in first_place..origins.size {
    if intent.start_in_time(wish, intent.start_at(origins[later]), daylight, context) is not none {
      result is some((place, _)) and later <= place
    }
  }

  for place in reverse first_place..origins.size {
    if days.find_time(wish, origins[place], daylight, context) is :fits(time)
        and time.from <= wish.latest {
      return (place, time.from)
    }
  }

  none
}

// Works out the rest of `origins`, which has one for each place in the order.
fn follow(
  edit origins: List<Origin>,
  order: [Wish],
  departure: Departure,
  daylight: Span,
  context: Context,
) {
  spec start = intent.start_from(departure)
  proved require lead_along(origins, order, start, daylight, context)
  claim lead_along(origins, order, start, daylight, context) and origins.size == order.size + 1

  for at in origins.size - 1..order.size {
    invariant lead_along(origins, order, start, daylight, context) and origins.size == at + 1

    var origin = origins[at]
    wish = order[at]

    // Nobody can have set off already for a stop that they didn't know about.
    if wish.held is none { origin.departure.at = max(origin.departure.at, context.now) }
    if days.find_time(wish, origin, daylight, context) is :fits(time) {
      origin = Origin.after(wish.stop, time)
    }

    origins.push(origin)
  }
}

// Whether each origin is where the engineer sets off from after that many of these stops.
spec fn lead_along(
  origins: [Origin],
  order: [Wish],
  start: intent.Start,
  daylight: Span,
  context: Context,
) -> Bool {
  1 <= origins.size <= order.size + 1 and every at in 0..origins.size {
    intent.start_at(origins[at]) == intent.start_behind(order[..at], start, daylight, context)
  }
}

// The numbers of the routine jobs that have moved back from where they were in `before`. A stop
// that has only now been added doesn't count as overtaking them.
pub fn overtaken(before: [Wish], order: [Wish]) -> List<Int> {
  var numbers = List<Int>(), at = 0
  for wish in order {
    if wish.held is none { continue }
    if not wish.stop.is_urgent and wish.stop.number != before[at].stop.number {
      numbers.push(wish.stop.number)
    }

    at += 1
  }

  numbers
}
