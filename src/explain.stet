// Says in plain words why a pass was withdrawn, or a request refused.
import ./clock
import ./days { JobRef, Withdrawn }
import ./refusals { Refusal }
import ./schedule

// A word for programs, and a sentence for people.
pub data Explanation { code: Text, message: Text }

pub fn withdrawal(withdrawn: Withdrawn) -> Explanation {
  job = withdrawn.stop.job
  (code, message) = match withdrawn.reason {
    :no_cabinets => ("no_cabinets", "{job.carrier} has no cabinets at {job.site}.")
    :no_travel_time(from) =>
      ("no_travel_time", "No travel time has been entered from {from} to {job.site}.")
    :outside_hours(_, hours) if hours.is_empty() =>
      ("landlord_hours", "The landlord lets nobody into {job.site} that day.")
    :outside_hours(ready, hours) => (
      "landlord_hours",
      "The job takes {minutes(job.minutes)} and can't start before {clock.format(ready)}, "
        + "but the landlord's hours are {hours.map(span => "{span}").join(" and ")}.",
    )
    :no_daylight(ready, daylight) => (
      "daylight",
      "The climb takes {minutes(job.climb_minutes)} and can't start before {clock.format(ready)}, "
        + "which leaves too little daylight within the landlord's hours. "
        + "Dusk is at {clock.format(daylight.until)}.",
    )
    :missed(time) => ("missed", "The pass for {time} ran out without being used.")
    :canceled => ("canceled", "A dispatcher canceled the job.")
    :key_revoked => ("key_revoked", "The engineer's key was revoked.")
    :handed_over(to) => ("handed_over", "The job was handed over, and became {job_ref(to)}.")
  }

  Explanation { code, message }
}

pub fn refusal(refused: Refusal) -> Explanation {
  (code, message) = match refused {
    :day_exists => ("day_exists", "That day already exists.")
    :too_many_days => ("too_many_days", "At most {schedule.max_open_days} days can be open.")
    :day_over => ("day_over", "That day is over.")
    :no_key => ("no_key", "That engineer has no key.")
    :does_not_fit(misfit) => return withdrawal(misfit)
    :too_many_jobs => ("too_many_jobs", "A day can have at most {days.max_jobs} jobs.")
    :too_many_delays => ("too_many_delays", "A day can have at most {days.max_delays} delays.")
    :nothing_to_delay => ("nothing_to_delay", "There's nothing left of the day to delay.")
    :no_delay => ("no_delay", "The day's last change isn't a delay that can be corrected.")
    :no_pass(number) => ("no_pass", "Job {number} has no pass that is waiting to be used.")
    :handed_over(to) => ("handed_over", "That job has been handed over, and became {job_ref(to)}.")
    :visit_begun(number) => ("visit_begun", "The visit for job {number} has already begun.")
    :same_day => ("same_day", "The job is already in that day.")
    :bad_order => (
      "bad_order",
      "List each job that has a pass, once. Withdrawn jobs may be listed too, "
        + "unless they were handed over.",
    )
    :still_inside(site) => ("still_inside", "The engineer hasn't been signed out of {site}.")
    :unknown_code => ("unknown_code", "No pass for this site has that code.")
    :void_code => ("void_code", "That code's pass has been replaced or withdrawn.")
    :used_code => ("used_code", "That code has already been used.")
    :too_early(date, time) => ("too_early", "That pass is for {time} on {date}.")
    :too_late(date, time) => ("too_late", "That pass was for {time} on {date}.")
    :not_inside => ("not_inside", "That engineer isn't inside.")
  }

  Explanation { code, message }
}

pub fn minutes(count: Int) -> Text { count.with_noun("minute", "minutes") }

pub fn job_ref(job: JobRef) -> Text { "{job.engineer}'s job {job.number} on {job.date}" }
