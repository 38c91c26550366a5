// How the journey to a stop is timed.
part of days

// The stop that a change is adding. A dispatcher is at hand to enter the journeys to and from it,
// so those get no way round.
pub data NewStop { number: Int, is_urgent: Bool }

// Where the journey to a stop begins, and the number of the stop that's being left, if there's one
// ahead of it in the chain.
pub data Origin { departure: Departure, stop_number: Int? = none }

pub fn Origin.after(stop: Stop, time: Span) -> Origin {
  Origin { departure: Departure { place: stop.job.site, at: time.until }, stop_number: stop.number }
}

// A new emergency's places are compared as if each of its journeys that has no entered time were
// as short as one can be. That shows which of them it needs, and `Day.add_emergency` then refuses
// it for the first. So no pass that's kept rests on the guess.
const guessed_minutes = 1

type Journey = entered(LengthOrZero) | way_round(roads.Total) | guessed | unknown

fn Context.journey(self, from: Origin, to: Stop) -> Journey {
  (place, site) = (from.departure.place[..], to.job.site[..])
  if @directory.travel_time(place, site) is some(minutes) { return :entered(minutes) }
  if @new_stop is some(new) and (to.number == new.number or from.stop_number == new.number) {
    return if new.is_urgent { :guessed } else { :unknown }
  }

  if @roads.quickest(place, site) is some(minutes) { :way_round(minutes) } else { :unknown }
}

fn Journey.minutes(self) -> Int? {
  match self {
    :entered(minutes) => Int(minutes)
    :way_round(minutes) => Int(minutes)
    :guessed => guessed_minutes
    :unknown => none
  }
}

// When the engineer could be at the journey's end. One that has no time counts for nothing here.
fn Departure.arrival(self, journey: Journey) -> Int {
  max(@at + (journey.minutes() else 0), @held_up_until)
}
