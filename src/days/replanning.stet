// Laying a day out afresh, in an order that a dispatcher gives.
part of days

// Lays the stops out afresh in this order, each as early as it can go. Apart from a correction,
// this is the only way for a pass to move earlier, or for a withdrawn stop to come back.
fn Day.replan(edit self, departure: Departure, order: [Int], context: Context) {
  proved require not intent.adds_emergency(context)
  claim if succeeds { intent.gives_up_none(old self, self) }
  claim if succeeds { safety.doubles_no_job(old self, self) }
  claim if succeeds { safety.loses_no_job(old self, self) }
  claim succeeds == intent.may_replan(old self, departure.place, order)
  claim succeeds or fails Refusal.still_inside(_) or fails Refusal.bad_order
  claim if succeeds {
    intent.can_set_off(self, departure.place, max(departure.at, context.now), context)
  }

  if @underway?.pass.stop.job.site is some(site) and site != departure.place {
    fail Refusal.still_inside(site)
  }

  wishes = @take_up(order)
  @departure = departure
  @lay_out(wishes, context)
}

// Returns these jobs to be laid out again, and no longer lists any of them as withdrawn. They have
// to include each one that has a pass.
fn Day.take_up(edit self, order: [Int]) -> List<Wish> {
  claim if succeeds { day_lemmas.accounts_for(old self, self, result) }
  claim if succeeds {
    result == intent.afresh(old self, order) and result.size == order.size
  }

  claim if succeeds {
    every at in 0..order.size { intent.unvisited(old self, order[at]) == result[at].stop }
  }

  var wishes = List<Wish>()
  for done, number in order {
    invariant wishes == intent.afresh(self, order[..done])
    invariant wishes.size == done
      and every at in 0..done { intent.unvisited(self, order[at]) == wishes[at].stop }
    invariant every later in 0..done {
      every at in 0..later { order[at] != order[later] }
    }

    invariant every other: Int { intent.wishes_for(wishes, other) <= 1 }

    stop = @unvisited_stop(number) else fail Refusal.bad_order
    if wishes.any(wish => wish.stop == stop) { fail Refusal.bad_order }
    wishes.push(Wish { stop, held: none })
  }

  // The wishes are now the jobs that were named, so the test below is the one in `may_replan`.
  prove every pass in @passes {
    wishes.any(wish => wish.stop == pass.stop)
      == order.any(number => intent.unvisited(self, number) == pass.stop)
  }

  // One that's left out may have been added by another dispatcher a moment ago.
  if not @passes.all(pass => wishes.any(wish => wish.stop == pass.stop)) { fail Refusal.bad_order }

  @withdrawn.retain(each => not wishes.any(wish => wish.stop == each.stop))
  proof day_lemmas.taking_up_keeps_count(old self, self, wishes)
  wishes
}

// A job that has been handed over is no longer this day's to visit.
fn Day.unvisited_stop(self, number: Int) -> Stop? {
  claim result == intent.unvisited(self, number)

  @passes.first_where(pass => pass.stop.number == number)?.stop
    else @withdrawn.first_where(
      each => each.stop.number == number and each.reason is not :handed_over(_)
    )?.stop
}
