// Giving up a job, by canceling it or by handing it to another day.
part of days

fn Day.cancel(edit self, number: Int, context: Context) -> List<Int> {
  claim if succeeds { safety.loses_no_job(old self, self) }

  if @passes.any(pass => pass.stop.number == number)
      or @withdrawn.any(each => each.stop.number == number and each.needs_pass()) {
    return @give_up(number, :canceled, context)
  }

  if @handed_to(number) is some(to) { fail Refusal.handed_over(to) }
  fail Refusal.no_pass(number)
}

fn Day.hand_over(edit self, number: Int, to: JobRef, context: Context) -> List<Int> {
  if @stop_to_hand_over(number) is none { fail Refusal.no_pass(number) }
  @give_up(number, :handed_over(to), context)
}

// Fails if the job can't be handed over, and is none if the day has no such job.
pub fn Day.stop_to_hand_over(self, number: Int) -> Stop? {
  if @unvisited_stop(number) is some(stop) { return stop }
  if @handed_to(number) is some(to) { fail Refusal.handed_over(to) }
  if @underway?.pass.stop.number == number
      or @finished.any(past => past.visit.pass.stop.number == number) {
    fail Refusal.visit_begun(number)
  }

  none
}

fn Day.handed_to(self, number: Int) -> JobRef? {
  reason = try @withdrawn.first_where(each => each.stop.number == number)?.reason
  if reason is :handed_over(to) { to } else { none }
}

// Withdraws a waiting job for this reason, or makes it the reason of one that's withdrawn already.
fn Day.give_up(edit self, number: Int, reason: Reason, context: Context) -> List<Int> {
  proved require intent.unvisited(self, number) is not none
  claim intent.has_withdrawn(old self, self, number)
  claim safety.doubles_no_job(old self, self)
  claim safety.loses_no_job(old self, self)
  claim every each in @withdrawn {
    if intent.is_given_up(each) {
      (old @withdrawn).has(each) or (each.stop.number == number and each.reason == reason)
    }
  }

  prove if safety.lists_each_job_once(self) {
    @withdrawn.all(each => each.stop.number != number or each.reason is not :handed_over(_))
  } by {
    safety.withdrawn_job_is_alone(self)
  }

  var wishes = @wishes()
  if @passes.find_where(pass => pass.stop.number == number) is some(at) {
    @withdrawn.push(Withdrawn { stop: wishes.remove(at).stop, reason })
  } else {
    at = @withdrawn.find_where(each => each.stop.number == number)
      else panic("the job is waiting or withdrawn")
    @withdrawn[at].reason = reason
  }

  overtaken = @refit(wishes, context)
  prove if safety.lists_each_job_once(old self) {
    @withdrawn.any(each => intent.unvisited(old self, number) == each.stop)
  }

  prove intent.has_withdrawn(old self, self, number) by {
    if safety.lists_each_job_once(old self) { safety.withdrawn_job_is_alone(self) }
  }

  overtaken
}
