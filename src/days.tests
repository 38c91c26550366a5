// The world and the helpers of the tests in days/, which are beside the parts that they test.
import ./directory { Cabinet, Landlord, Site }
import ./helpers { at, span }

// Every journey takes 30 minutes, but nobody has entered one to Epe. Yaba's landlord closes for
// lunch and at 16:00, and the others at 22:00.
fn lagos() -> Directory {
  var world = Directory {}
  world.landlords.put("ihs", Landlord { hours: [span("06:00-22:00")] })
  world.landlords.put("school", Landlord { hours: [span("08:00-12:00"), span("14:00-16:00")] })
  shared = [Cabinet { label: "a", carrier: "mtn" }, Cabinet { label: "b", carrier: "glo" }]
  for site in ["ikeja", "lekki", "apapa", "epe"] {
    world.sites.put(site, Site { landlord: "ihs", cabinets: shared })
  }

  world.sites.put("yaba", Site { landlord: "school", cabinets: shared })
  places = ["depot", "ikeja", "lekki", "apapa", "yaba"]
  for from in places {
    for to in places {
      if from < to { world.travel.put((from, to), 30) }
    }
  }

  world
}

fn situation_at(now: Str) -> Situation {
  Situation { directory: lagos(), date: time.Date { year: 2027, month: 3, day: 1 }, now: at(now) }
}

fn Day.change(edit self, now: Str, change: Change) { _ = @apply(change, situation_at(now)) }

// A day that sets off from the depot at 08:00, with dusk at 18:30.
fn day_of(jobs: [Job]) -> Day {
  var day = Day { daylight: span("06:30-18:30"), departure: Departure { place: "depot", at: 480 } }
  for each in jobs { day.change("07:00", :add_job(each)) }
  day
}

// Each pass's site, time and serial.
fn Day.chain(self) -> Text {
  @passes.map(pass => "{pass.stop.job.site} {pass.time} #{pass.serial}").join(", ")
}

fn Day.reasons(self) -> List<Reason> { @withdrawn.map(each => each.reason) }

fn from(place: Id, time: Str) -> Departure { Departure { place, at: at(time) } }
