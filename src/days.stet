// One engineer's day: a chain of passes, and the changes that can be made to it. This file has the
// shapes that are saved, and days/ has a part for each subject. Start at days/changes.stet. Nothing
// here knows about requests, gate codes or the store.
import time
import ./clock { Length, LengthOrZero, Minute, Span }
import ./directory { are_same_cabinets, Directory, Hours, Id }
import ./overtaking
import ./proofs/day_lemmas
import ./proofs/intent
import ./refusals { Refusal }
import ./roads { Roads }
import ./safety
import ./slots { Job, Note }

part days/changes, days/chain, days/timing, days/journeys
part days/adding, days/emergencies, days/delays, days/corrections
part days/giving_up, days/replanning, days/gate

// Quotas on one day, whose every change is stored.
pub const max_jobs = 30
pub const max_delays = 100

// A job in the day. Its number stays the same whatever happens to its pass.
pub data Stop { number: Int, job: Job, is_urgent: Bool = false }

pub type Kind = emergency | routine

pub fn Stop.kind(self) -> Kind {
  if @is_urgent { :emergency } else { :routine }
}

// A gate code stands for one `serial`. A pass that is waiting is never edited: one that differs in
// any way gets the day's next serial, and that is what makes the old code void.
pub data Pass { serial: Int, stop: Stop, time: Span, climbing: Span?, cabinets: List<Text> }

// One end of a handover: a day, and the job's number in it.
pub data JobRef { date: time.Date, engineer: Text, number: Int }

// Why a stop has no pass. `ready` is the earliest minute that it could otherwise have started.
pub type Reason =
  | no_cabinets
  | no_travel_time(from: Text)
  | outside_hours(ready: Int, hours: List<Span>)
  | no_daylight(ready: Int, daylight: Span)
  | missed(Span)
  | canceled
  | key_revoked
  | handed_over(to: JobRef)

pub data Withdrawn { stop: Stop, reason: Reason }

pub fn Withdrawn.needs_pass(self) -> Bool { @reason is not :canceled | :handed_over(_) }

// A pass that has opened its gate.
pub data Visit { pass: Pass, entered: Int }

// `left` is none if the engineer turned up at a later gate without having been signed out.
pub data PastVisit { visit: Visit, left: Int? }

// Where the engineer sets off from, and the earliest minute that they can. After a delay on the
// road they get nowhere before `held_up_until`, however near it is.
pub data Departure { place: Id, at: Int, held_up_until: Int = 0 }

// A delay, and as much of the day before it as it takes to put another number in its place.
pub data Delay {
  minutes: LengthOrZero,  // as last corrected
  reported_at: Int,
  counts_from: Int,
  travel: Int?,             // to the next pass, or none during a visit
  free_at: Int,             // the departure's `at`, before the delay
  held_up_until: Int,       // likewise
  jobs: List<(Int, Span)>,  // the number and the time of each pass that was waiting, in order
}

pub data Day {
  daylight: Span,
  departure: Departure,
  finished: List<PastVisit> = [],
  underway: Visit? = none,
  passes: List<Pass> = [],  // those that haven't been used yet, in the order of their times
  withdrawn: List<Withdrawn> = [],
  last_stop_number: Int = 0,
  last_serial: Int = 0,
  delays_reported: Int = 0,
  last_delay: Delay? = none,  // until any other change
}

// The sites of the day's jobs, whatever became of them. A way round can go through any of these.
pub fn Day.sites(self) -> List<Text> {
  claim every site: Text { result.has(site) == safety.has_job_at(self, site) }

  var sites = List<Text>()
  for past in @finished { sites.push_unique(past.visit.pass.stop.job.site) }
  if @underway is some(visit) { sites.push_unique(visit.pass.stop.job.site) }
  for pass in @passes { sites.push_unique(pass.stop.job.site) }
  for each in @withdrawn { sites.push_unique(each.stop.job.site) }
  sites
}

// Whether a job of this kind is waiting, or still needs a pass.
pub fn Day.has_unfinished(self, kind: Kind) -> Bool {
  @passes.any(pass => pass.stop.kind() == kind)
    or @withdrawn.any(each => each.stop.kind() == kind and each.needs_pass())
}
