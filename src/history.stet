// The record of each change to a day: who made it, and what it did to each pass.
import json { Json }
import ./clock
import ./days { Change, Day, JobRef, Pass }
import ./directory { are_same_cabinets }
import ./explain

pub type Effect = issued | moved | reissued | withdrawn | climbing_cut

pub data Notice { job: Int, effect: Effect, message: Text }

// Every field is for the day's engineer to read, so an entry is sent as it's stored.
pub data Entry is Json { at: Moment, by: Text, cause: Text, notices: List<Notice> }

// `overtaken` has the numbers of the jobs that a waiting emergency went ahead of.
pub fn entry(
  at: Moment,
  by: Str,
  change: Change,
  before: Day,
  after: Day,
  overtaken: [Int],
  handed_from: JobRef? = none,
) -> Entry {
  Entry {
    at,
    by,
    cause: cause(change, before, after, handed_from),
    notices: notices(before, after, overtaken),
  }
}

fn cause(change: Change, before: Day, after: Day, handed_from: JobRef?) -> Text {
  match change {
    :add_job(job) => "A job {arrival(job.site, handed_from)}"
    :add_emergency(job) => "An emergency {arrival(job.site, handed_from)}"
    :delay(minutes, note) => "A delay of {explain.minutes(minutes)} was reported{ending(note)}"
    :correct_delay(minutes, note) => {
      was = before.last_delay?.minutes else panic("only a delay can be corrected")
      "A delay of {explain.minutes(was)} was corrected to {explain.minutes(minutes)}{ending(note)}"
    }
    :cancel(number) => "Job {number} was canceled."
    :hand_over(number, to) => "Job {number} was handed over, and became {explain.job_ref(to)}."
    :replan(departure, _) =>
      "The day was replanned, from {departure.place} at {clock.format(departure.at)}."
    :set_daylight(daylight) => "Daylight was set to {daylight}."
    :directory_changed => "A landlord's hours, a site or a travel time changed."
    :key_replaced => "The engineer was given a new key."
    :key_revoked => "The engineer's key was revoked."
    :enter(_) => "The engineer was let into {after.departure.place}."
    :leave => "The engineer was signed out of {after.departure.place}."
  }
}

fn ending(note: Str) -> Text {
  if note.is_blank() { "." } else { ": {note}" }
}

fn arrival(site: Str, handed_from: JobRef?) -> Text {
  from = handed_from else return "was added at {site}."
  "at {site} was handed over. It was {explain.job_ref(from)}."
}

fn notices(before: Day, after: Day, overtaken: [Int]) -> List<Notice> {
  var found = List<Notice>()
  if before.underway?.pass is some(was)
      and after.underway?.pass is some(pass)
      and pass.serial == was.serial
      and pass.climbing != was.climbing {
    message = "The visit stays as it is, but {climbing(pass)}."
    found.push(Notice { job: pass.stop.number, effect: :climbing_cut, message })
  }

  for pass in after.passes {
    if not before.passes.has(pass) { found.push(new_pass_notice(pass, before)) }
  }

  for each in after.withdrawn {
    if before.withdrawn.has(each) { continue }
    message = explain.withdrawal(each).message
    found.push(Notice { job: each.stop.number, effect: :withdrawn, message })
  }

  for edit notice in found {
    if overtaken.has(notice.job) { notice.message.insert(0, "An emergency went ahead. ") }
  }

  found
}

fn new_pass_notice(pass: Pass, before: Day) -> Notice {
  (job, site) = (pass.stop.number, pass.stop.job.site)
  was = before.passes.first_where(each => each.stop == pass.stop)
    else return Notice { job, effect: :issued, message: "The pass for {site} is for {pass.time}." }

  is_moved = pass.time != was.time
  var message = if is_moved {
    "The pass for {site} moved from {was.time} to {pass.time}"
  } else {
    "The pass for {site} is still for {pass.time}"
  }

  if pass.climbing != was.climbing { message.add(", and {climbing(pass)}") }
  if not are_same_cabinets(pass.cabinets, was.cabinets) {
    message.add(", and it covers {pass.cabinets.join(", ")}")
  }

  message.add(". Its old code is void.")
  Notice { job, effect: if is_moved { :moved } else { :reissued }, message }
}

fn climbing(pass: Pass) -> Text {
  time = pass.climbing else return "climbing is no longer allowed"
  "climbing is allowed for {time}"
}
