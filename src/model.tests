// Takes a day through generated changes, and compares it with a plain model that tries every
// minute. The model has its own picture of the world, and calls nothing of the scheduler's.
import time
import ./clock { Span }
import ./days { Change, Context, Day, Departure, Pass }
import ./directory { Cabinet, Directory, Landlord, Minutes, Site }
import ./slots { Job }

type Tower = ikeja | lekki | yaba
type Short = Int where 1 <= it <= 150
type Hour = Int where 0 <= it <= 5

type Step =
  | job(Tower, ground: Short, climb: Short?, is_urgent: Bool)
  | delay(Short)
  | wait(Short)
  | enter_next(late_by: Short?)
  | leave
  | cancel_next
  | replan_backward
  | dusk(early_by: Short)
  | close(Tower, hours_after_ten: Hour, minutes: Short)
  | traffic(Tower, Short)
  | new_key

// Each tower opens from 07:00 to 20:00, apart from one break. A journey's time depends only on
// where it goes.
type World {
  breaks: [Span; 3] = [Span { from: 720, until: 780 }; 3],
  journeys: [Minutes; 3] = [20, 35, 50],
  now: Int = 420,
}

fn index(site: Str) -> Int { Int(Tower.from_name(site) else panic("that isn't a tower")) }

fn World.context(self) -> Context {
  var entered = Directory {}
  for tower in Tower.all {
    closed = @breaks[Int(tower)]
    hours = [Span { from: 420, until: closed.from }, Span { from: closed.until, until: 1200 }]
    entered.landlords.put(tower.name, Landlord { hours })
    cabinets = [Cabinet { label: "a", carrier: "mtn" }]
    entered.sites.put(tower.name, Site { landlord: tower.name, cabinets })
    for from in Tower.all {
      entered.travel.put((from.name, tower.name), @journeys[Int(tower)])
    }
  }

  Context { directory: entered, date: time.Date { year: 2027, month: 3, day: 1 }, now: @now }
}

fn World.travel(self, from: Str, to: Str) -> Int {
  if from == to { 0 } else { @journeys[index(to)] }
}

fn World.allows(self, job: Job, start: Int, daylight: Span) -> Bool {
  closed = @breaks[index(job.site)]
  var lit = 0
  for minute in start..start + job.minutes {
    if minute < 420 or minute >= 1200 or closed.from <= minute < closed.until { return false }
    if daylight.from <= minute < daylight.until { lit += 1 }
  }

  lit >= job.climb_minutes
}

// Moves the world on, and returns the change that the day is to get.
fn World.take_step(edit self, step: Step, day: Day) -> Change? {
  match step {
    :job(tower, ground, climb, is_urgent) => {
      climb_minutes = climb else 0
      job = Job { site: tower.name, carrier: "mtn", minutes: ground + climb_minutes, climb_minutes }
      if is_urgent { :add_emergency(job) } else { :add_job(job) }
    }
    :delay(minutes) => :delay(minutes, "")
    :wait(minutes) => {
      @now += minutes
      none
    }
    :enter_next(late_by) => {
      next = try day.passes.first()
      @now = max(@now, next.time.from + (late_by else 0))
      :enter(next.serial)
    }
    :leave => :leave
    :cancel_next => :cancel((try day.passes.first()).stop.number)
    :replan_backward => {
      order = day.passes.map(it => it.stop.number) + day.withdrawn.map(it => it.stop.number)
      :replan(Departure { place: day.departure.place, at: 0 }, order.reversed())
    }
    :dusk(early_by) => :set_daylight(Span { from: 450, until: 1080 - early_by * 3 })
    :close(tower, hours, minutes) => {
      from = 600 + hours * 60
      @breaks[Int(tower)] = Span { from, until: from + minutes }
      :directory_changed
    }
    :traffic(tower, minutes) => {
      @journeys[Int(tower)] = minutes
      :directory_changed
    }
    :new_key => :key_replaced
  }
}

// Each pass that was held gets the first minute that works, from its old start on, or else goes.
// Returns the job number and the start of those that stay.
fn World.slide(self, held: [Pass], departure: Departure, daylight: Span) -> List<(Int, Int)> {
  var chain = List<(Int, Int)>(), place = copy departure.place, free = departure.at
  for pass in held {
    job = pass.stop.job
    arrival = free + @travel(place, job.site)
    if arrival <= pass.time.from and pass.time.until <= @now { continue }

    for start in max(arrival, pass.time.from)..1440 {
      if (start == pass.time.from or start >= @now) and @allows(job, start, daylight) {
        chain.push((pass.stop.number, start))
        place = job.site
        free = start + job.minutes
        break
      }
    }
  }

  chain
}

fn World.check_passes(self, before: Day, after: Day) {
  var place = copy after.departure.place, free = after.departure.at
  for pass in after.passes {
    job = pass.stop.job
    expect @allows(job, pass.time.from, after.daylight)
    expect pass.time.until - pass.time.from == job.minutes and pass.time.until > @now
    expect pass.time.from >= free + @travel(place, job.site)

    // A stop that had no pass can't have been set off for yet.
    if not before.passes.any(it => it.stop == pass.stop) {
      expect pass.time.from >= @now + @travel(place, job.site)
    }

    expect (pass.climbing is none) == (job.climb_minutes == 0)
    if pass.climbing is some(climb) {
      expect climb.from >= max(pass.time.from, after.daylight.from)
      expect climb.until <= min(pass.time.until, after.daylight.until)
      expect climb.until - climb.from >= job.climb_minutes
    }

    place = job.site
    free = pass.time.until
  }
}

fn job_numbers(day: Day) -> List<Int> {
  var numbers = day.passes.map(it => it.stop.number) + day.withdrawn.map(it => it.stop.number)
  numbers.append(day.finished.map(it => it.visit.pass.stop.number))
  if day.underway is some(visit) { numbers.push(visit.pass.stop.number) }
  numbers.sorted()
}

test "a day agrees with the model, whatever happens to it" (towers: [Tower; 4], steps: List<Step>) {
  var world = World {}, retired = List<Pass>()
  var day = Day {
    daylight: Span { from: 450, until: 1080 },
    departure: Departure { place: "ikeja", at: 420 },
  }

  for step in towers.map(tower => Step.job(tower, 30, 20, false)) + steps {
    change = world.take_step(step, day) else continue
    before = copy day
    day.apply(change, world.context()) catch _ {
      day = before
      continue
    }

    world.check_passes(before, day)
    expect job_numbers(day) == List.filled_by(day.last_stop_number, at => at + 1)

    if change is not :add_job(_) | :add_emergency(_) | :replan(_, _) {
      held = before.passes[if change is :cancel(_) | :enter(_) { 1 } else { 0 }..]
      expect day.passes.map<(Int, Int)>(it => (it.stop.number, it.time.from))
        == world.slide(held, day.departure, day.daylight)
    }

    // No pass that has gone opens a gate again, even at its own time.
    retired.append(before.passes.filter(pass => not day.passes.has(pass)))
    var context = world.context()
    for pass in retired.last_items(10) {
      var tried = copy day
      context.now = pass.time.from
      expect tried.apply(:enter(pass.serial), context) fails _
    }
  }
}
