// The terms and lemmas that the proofs in days/ lean on. Nothing here is built.
import ../days { Change, Context, Day, Stop, Wish }
import ../safety
import ./intent

// A change loses no job, so the ways round that it went by are still there afterwards.
pub proof fn leaves_time_to_travel(before: Day, after: Day, change: Change, context: Context) {
  spec sites = intent.sites_after(before, change)

  require context.roads.goes_through(context.directory, sites)
  require safety.reaches_each_pass(after, context.directory, context.roads)
  require safety.loses_no_job(before, after) and safety.keeps_visit(before, after)
  require if change is :add_job(job) | :add_emergency(job) {
    after.passes.any(pass => pass.stop.job == job)
  }

  claim safety.has_time_to_travel(after, context.directory)

  safety.true_roads_leave_time(after, context.directory, context.roads, sites)
}

// Whether a stop is waiting to be laid out, is withdrawn, or is being visited.
pub spec fn is_open(stop: Stop, day: Day, wishes: [Wish]) -> Bool {
  wishes.any(wish => wish.stop == stop)
    or day.withdrawn.any(each => each.stop == stop)
    or day.underway?.pass.stop == stop
}

// Whether laying these wishes out in place of the day's passes would lose and double no job.
pub spec fn accounts_for(before: Day, day: Day, wishes: [Wish]) -> Bool {
  before.passes.all(pass => is_open(pass.stop, day, wishes))
    and before.withdrawn.all(each => is_open(each.stop, day, wishes))
    and intent.gives_up_none(before, day)
    and if safety.lists_each_job_once(before) {
      safety.keeps_handovers(before, day) and every number: Int {
        safety.listings_with_no_pass(day, number) + intent.wishes_for(wishes, number)
          == safety.listings(before, number)
      }
    } else {
      true
    }
}

// Each job that's named is taken from where it was listed, and no other is.
pub proof fn taking_up_keeps_count(before: Day, after: Day, wishes: [Wish]) {
  require every wish in wishes { intent.unvisited(before, wish.stop.number) == wish.stop }
  require every number: Int { intent.wishes_for(wishes, number) <= 1 }
  require before.passes.all(pass => wishes.any(wish => wish.stop == pass.stop))
  require after.finished == before.finished and after.underway == before.underway
  require after.withdrawn
    == before.withdrawn.filter(each => not wishes.any(wish => wish.stop == each.stop))
  claim if safety.lists_each_job_once(before) {
    safety.keeps_handovers(before, after) and every number: Int {
      safety.listings_with_no_pass(after, number) + intent.wishes_for(wishes, number)
        == safety.listings(before, number)
    }
  }

  if safety.lists_each_job_once(before) {
    safety.withdrawn_job_is_alone(before)
    prove every number: Int {
      safety.listings_with_no_pass(after, number) + intent.wishes_for(wishes, number)
        == safety.listings(before, number)
    } by {
      count_range(wishes, wish => wish.stop.number == number)
    }
  }
}
