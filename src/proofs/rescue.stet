// Proves that the order in intent.stet loses no emergency that going ahead would save. It says so
// of the finished order, without looking at how that was found. Nothing here is built.
import ../clock { Span }
import ../days { Context, Wish }
import ./intent { Order, Start }

// What an order is laid out in.
pub spec data Setting { start: Start, daylight: Span, context: Context }

spec fn Setting.order(self, wishes: [Wish]) -> Order {
  intent.in_order(wishes, @start, @daylight, @context)
}

spec fn Setting.start_behind(self, ahead: [Wish]) -> Start {
  intent.start_behind(ahead, @start, @daylight, @context)
}

// Whether a stop that holds a pass would get one with just these stops ahead of it.
pub spec fn fits_behind(wish: Wish, ahead: [Wish], setting: Setting) -> Bool {
  from = setting.start_behind(ahead)
  intent.first_start(wish, from, setting.daylight, setting.context) is not none
}

pub spec fn is_kept_emergency(order: [Wish], at: Int, setting: Setting) -> Bool {
  0 <= at < order.size and order[at].stop.is_urgent and fits_behind(order[at], order[..at], setting)
}

// An emergency here gets a pass if it would fit at any earlier place that it could reach without
// overtaking another that gets one.
pub spec fn is_saved_if_possible(order: [Wish], at: Int, setting: Setting) -> Bool {
  if not (0 <= at < order.size) or not order[at].stop.is_urgent { return true }
  is_kept_emergency(order, at, setting) or every place in 0..=at {
    not fits_behind(order[at], order[..place], setting)
      or any between in place..at { is_kept_emergency(order, between, setting) }
  }
}

// This is for the wishes that a change begins with, which all hold passes and will take any time.
pub proof fn no_emergency_is_lost(wishes: [Wish], setting: Setting) {
  require wishes.all(wish => wish.held is not none and wish.latest == clock.day_end)

  spec order = setting.order(wishes)
  claim every at in 0..order.wishes.size { is_saved_if_possible(order.wishes, at, setting) }

  stays_settled(wishes, setting)
}

// An emergency that's called kept here really is in the chain, whatever comes behind it.
pub proof fn kept_emergency_has_slot(order: [Wish], at: Int, setting: Setting) {
  require is_kept_emergency(order, at, setting) and order[at].held is not none
  claim intent.chain(order, setting.start, setting.daylight, setting.context)
    .any(slot => slot.stop == order[at].stop)

  if at < order.size - 1 {
    kept_emergency_has_slot(order[..order.size - 1], at, setting)
  }
}

// ## The proof

// The emergencies ahead of `first` are decided, and those from there on fit nowhere from there on.
spec fn is_settled(order: [Wish], first: Int, setting: Setting) -> Bool {
  opaque
  0 <= first <= order.size
    and order.all(wish => wish.held is not none)
    and (first == 0 or is_kept_emergency(order, first - 1, setting))
    and (every at in 0..first { is_saved_if_possible(order, at, setting) })
    and every at in first..order.size {
      if order[at].stop.is_urgent { fits_nowhere(order[at], order[..at], first, setting) }
    }
}

spec fn fits_nowhere(wish: Wish, ahead: [Wish], first: Int, setting: Setting) -> Bool {
  every place in max(first, 0)..=ahead.size { not fits_behind(wish, ahead[..place], setting) }
}

proof fn settled_is_saved(order: [Wish], first: Int, at: Int, setting: Setting) {
  require is_settled(order, first, setting)
  claim is_saved_if_possible(order, at, setting)
}

proof fn stays_settled(wishes: [Wish], setting: Setting) {
  require wishes.all(wish => wish.held is not none and wish.latest == clock.day_end)

  spec order = setting.order(wishes)
  claim is_settled(order.wishes, order.first_place, setting)

  if wishes.last() is some(wish) {
    Setting { start, daylight, context } = setting
    rest = wishes[..wishes.size - 1]
    stays_settled(rest, setting)
    Order { wishes: ahead, first_place } = setting.order(rest)
    prove every place in 0..=ahead.size {
      fits_behind(wish, ahead[..place], setting)
        == (intent.start_in_place(wish, ahead, place, start, daylight, context) is not none)
    }

    if wish.stop.is_urgent
        and intent.last_place(wish, ahead, first_place, start, daylight, context) is some(place)
        and intent.start_in_place(wish, ahead, place, start, daylight, context) is some(from) {
      saved = Wish { ..wish, latest: from }
      lost = ahead[place..].filter(each => each.stop.is_urgent)
      routine = ahead[place..].filter(each => not each.stop.is_urgent)

      keeps_prefix(ahead, first_place, place, setting)
      carries_lost(ahead[..place], first_place, lost, setting)
      prove fits_behind(saved, ahead[..place] + lost, setting)
      saves_one(ahead[..place] + lost, first_place, saved, routine, setting)
    } else {
      adds_one(ahead, first_place, wish, setting)
    }
  }
}

// What becomes of a stop doesn't depend on those behind it.
proof fn ignores_later(one: [Wish], other: [Wish], size: Int, setting: Setting) {
  require 0 <= size <= min(one.size, other.size) and one[..size] == other[..size]
  claim every at in 0..=size { one[..at] == other[..at] }
  claim every at in 0..size {
    is_kept_emergency(one, at, setting) == is_kept_emergency(other, at, setting)
  }

  claim every at in 0..size {
    is_saved_if_possible(one, at, setting) == is_saved_if_possible(other, at, setting)
  }
}

proof fn keeps_prefix(order: [Wish], first: Int, place: Int, setting: Setting) {
  require is_settled(order, first, setting) and 0 <= first <= place <= order.size
  claim is_settled(order[..place], first, setting)
}

proof fn adds_one(order: [Wish], first: Int, wish: Wish, setting: Setting) {
  require is_settled(order, first, setting) and wish.held is not none
  require if wish.stop.is_urgent { fits_nowhere(wish, order, first, setting) }
  claim is_settled(order + [wish], first, setting)

  ignores_later(order, order + [wish], order.size, setting)
}

// Emergencies that fit nowhere take up no time.
proof fn carries_lost(order: [Wish], first: Int, lost: [Wish], setting: Setting) {
  require is_settled(order, first, setting) and 0 <= first <= order.size
  require lost.all(wish => wish.held is not none and fits_nowhere(wish, order, first, setting))
  claim is_settled(order + lost, first, setting)
  claim every at in order.size..=order.size + lost.size {
    setting.start_behind((order + lost)[..at]) == setting.start_behind(order)
  }

  if lost.last() is some(wish) {
    rest = lost[..lost.size - 1]
    carries_lost(order, first, rest, setting)
    ignores_later(order, order + rest, order.size, setting)
    prove not fits_behind(wish, order[..order.size], setting)
    adds_one(order + rest, first, wish, setting)
  }
}

proof fn saves_one(ahead: [Wish], first: Int, wish: Wish, routine: [Wish], setting: Setting) {
  require is_settled(ahead, first, setting)
  require wish.stop.is_urgent and wish.held is not none and fits_behind(wish, ahead, setting)
  require routine.all(each => each.held is not none and not each.stop.is_urgent)
  claim is_settled(ahead + [wish] + routine, ahead.size + 1, setting)

  ignores_later(ahead, ahead + [wish] + routine, ahead.size, setting)
  prove every at in 0..ahead.size { is_saved_if_possible(ahead, at, setting) } by {
    settled_is_saved(ahead, first, at, setting)
  }
}
