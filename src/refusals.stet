// Why the service's own rules refuse a request. explain.stet words each, and `replies.or_refusal`
// sends it. A bad input, a wrong caller or a path that names nothing gets the library's error.
import time
import ./clock { Span }
import ./days { JobRef, Withdrawn }

pub type Refusal =
  // Opening a day, or changing one that's closed
  | day_exists
  | too_many_days
  | day_over
  | no_key
  // Changing a day
  | does_not_fit(Withdrawn)
  | too_many_jobs
  | too_many_delays
  | nothing_to_delay
  | no_delay
  | no_pass(number: Int)
  | handed_over(to: JobRef)
  | visit_begun(number: Int)
  | same_day
  | bad_order
  | still_inside(site: Text)
  // At the gate
  | unknown_code
  | void_code
  | used_code
  | too_early(date: time.Date, time: Span)
  | too_late(date: time.Date, time: Span)
  | not_inside
