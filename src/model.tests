// Takes a day through generated changes, and compares it with a plain model that tries every
// minute. The model has its own picture of the world and of the day, and calls nothing of the
// scheduler's.
import time
import ./clock { Length, Span }
import ./days { Change, Day, Departure, no_change, Pass, Situation, Stop }
import ./directory { Cabinet, Directory, Id, Landlord, Site }
import ./explain
import ./helpers { bolas_job }
import ./history
import ./slots { Job }

type Tower = ikeja | lekki | yaba | epe
type Short = Int where 1 <= it <= 150
type Hour = Int where 0 <= it <= 5
type Clock = Int where 0 <= it <= 900

type Step =
  | job(Tower, ground: Short, climb: Short?, is_urgent: Bool)
  | emergency_near(Hour, Short, climbs: Bool)  // at the site of one of the passes
  | delay(Short)
  | correct(Short?)  // none is a correction to 0
  | wait(Short)
  | enter(skipping: Hour?, late_by: Short?)
  | leave
  | cancel(Hour)
  | cancel_number(Hour)  // whatever has become of that job
  | hand_over(Hour)
  | replan_backward(from: Tower?, at: Clock)
  | bring_back(Hour)  // a replan that puts one of the withdrawn jobs last
  | dusk(early_by: Short)
  | close(Tower, hours_after_ten: Hour, minutes: Short)
  | open_late(Tower, hours_after_one: Hour, minutes: Short)  // and for only an hour and this long
  | traffic(from: Tower?, to: Tower, Short)
  | new_key
  | revoke_key

// ## The world

// Each tower opens from 07:00 to 20:00 at first, apart from one break. A detour may be quicker than
// the direct journey.
type World {
  openings: [Span; 4] = [Span { from: 420, until: 1200 }; 4],
  breaks: [Span; 4] = [Span { from: 720, until: 780 }; 4],
  journeys: Map<(Text, Text), Length> = Map(),
  now: Int = 420,
}

// Every journey has a time, except perhaps for the one between these two towers.
fn World.new(unknown: (Tower, Tower)?) -> World {
  var world = World {}
  for to in Tower.all {
    for from in Tower.all {
      if from.name < to.name and unknown != (from, to) and unknown != (to, from) {
        world.journeys[(from.name, to.name)] = 5 + 15 * (Int(from) + Int(to))
      }
    }
  }

  world
}

// The only journeys are the ones from Ikeja to each of these towers in turn.
fn World.planned_for(towers: [Tower]) -> World {
  var world = World {}, from = Tower.ikeja
  for to in towers {
    if to != from { world.journeys[(from.name, to.name)] = 10 + 10 * Int(to) }
    from = to
  }

  world
}

fn index(site: Str) -> Int { Int(Tower.from_name(site) else panic("that isn't a tower")) }

fn World.situation(self) -> Situation {
  var entered = Directory {}
  for tower in Tower.all {
    closed = @breaks[Int(tower)]
    hours = [
      Span { from: 0, until: closed.from },
      Span { from: closed.until, until: 1440 },
    ].filter_map(part => part.overlap(@openings[Int(tower)]))
    entered.landlords.put(tower.name, Landlord { hours })
    cabinets = [Cabinet { label: "a", carrier: "mtn" }]
    entered.sites.put(tower.name, Site { landlord: tower.name, cabinets })
  }

  for places, minutes in @journeys { entered.travel.put(places, minutes) }

  Situation { directory: entered, date: time.Date { year: 2027, month: 3, day: 1 }, now: @now }
}

fn World.travel(self, from: Text, to: Text) -> Int? {
  if from == to { return 0 }
  minutes = try (@journeys.get((from, to)) else @journeys.get((to, from)))
  Int(minutes)
}

// The entered time, or else the least of every way through any of these sites.
fn World.journey(self, from: Text, to: Text, sites: Set<Text>) -> Int? {
  @travel(from, to) else @every_way(from, to, sites.keys()).min()
}

fn World.every_way(self, from: Text, to: Text, sites: [Text]) -> List<Int> {
  var times = List<Int>()
  if @travel(from, to) is some(minutes) { times.push(minutes) }
  for next in sites {
    leg = @travel(from, next) else continue
    for rest in @every_way(next, to, sites.filter(site => site != next)) { times.push(leg + rest) }
  }

  times
}

fn World.allows(self, job: Job, start: Int, daylight: Span) -> Bool {
  (open, closed) = (@openings[index(job.site)], @breaks[index(job.site)])
  var lit = 0
  for minute in start..start + job.minutes {
    if not (open.from <= minute < open.until) or closed.from <= minute < closed.until {
      return false
    }

    if daylight.from <= minute < daylight.until { lit += 1 }
  }

  lit >= job.climb_minutes
}

// The first minute that works from `earliest` on. Only a start that's already held may be past.
fn World.first_start(self, job: Job, earliest: Int, held: Int?, daylight: Span) -> Int? {
  for start in earliest..1440 {
    if (start == held or start >= @now) and @allows(job, start, daylight) { return start }
  }

  none
}

// Moves the world on, and returns the change that the day is to get.
fn World.take_step(edit self, step: Step, day: Day) -> Change? {
  match step {
    :job(tower, ground, climb, is_urgent) => {
      climb_minutes = climb else 0
      job = Job { site: tower.name, carrier: "mtn", minutes: ground + climb_minutes, climb_minutes }
      if is_urgent { :add_emergency(job) } else { :add_job(job) }
    }
    :emergency_near(at, minutes, climbs) => {
      site = (try pass_at(day, at)).stop.job.site
      :add_emergency(Job {
        site,
        carrier: "mtn",
        minutes,
        climb_minutes: if climbs { minutes } else { 0 },
      })
    }
    :delay(minutes) => :delay(minutes, "")
    :correct(minutes) => :correct_delay(minutes else 0, "")
    :wait(minutes) => {
      @now += minutes
      none
    }
    :enter(skipping, late_by) => {
      pass = try pass_at(day, skipping else 0)
      @now = max(@now, pass.time.from + (late_by else 0))
      :enter(pass.serial)
    }
    :leave => :leave
    :cancel(at) => :cancel((try pass_at(day, at)).stop.number)
    :cancel_number(at) => :cancel(at + 1)
    :hand_over(at) => :hand_over(at + 1, bolas_job)
    :replan_backward(from, at) => {
      own = day.withdrawn.filter(it => it.reason is not :handed_over(_))
      order = day.passes.map(it => it.stop.number) + own.map(it => it.stop.number)
      place: Id = if from is some(tower) { tower.name } else { day.departure.place }
      :replan(Departure { place, at }, order.reversed())
    }
    :bring_back(at) => {
      if day.withdrawn.is_empty() { return none }
      number = day.withdrawn[at % day.withdrawn.size].stop.number
      departure = Departure { place: day.departure.place, at: @now }
      :replan(departure, day.passes.map(it => it.stop.number) + [number])
    }
    :dusk(early_by) => :set_daylight(Span { from: 450, until: 1080 - early_by * 3 })
    :close(tower, hours, minutes) => {
      from = 600 + hours * 60
      @breaks[Int(tower)] = Span { from, until: from + minutes }
      :directory_changed
    }
    :open_late(tower, hours, minutes) => {
      from = 780 + hours * 60
      @openings[Int(tower)] = Span { from, until: from + 60 + minutes }
      :directory_changed
    }
    :traffic(from, to, minutes) => {
      for tower in Tower.all {
        if from is none or from == tower { @journeys[(tower.name, to.name)] = minutes }
      }

      :directory_changed
    }
    :new_key => :key_replaced
    :revoke_key => :key_revoked
  }
}

fn pass_at(day: Day, at: Int) -> Pass? {
  if day.passes.is_empty() { none } else { day.passes[at % day.passes.size] }
}

// ## The model of a day

// A job, and when its pass starts, if it has one.
data Slot { stop: Stop, start: Int? }

data Model {
  daylight: Span,
  place: Text,
  free: Int,
  held_up_until: Int = 0,
  visit: Slot? = none,
  chain: List<Slot> = [],
  withdrawn: List<(Stop, Text)> = [],  // with the word for why
  sites: Set<Text> = Set(),            // of every job that the day has had
  jobs: Int = 0,
  delays: Int = 0,
}

fn Slot.end(self) -> Int { (@start else panic("it has no pass")) + @stop.job.minutes }

// Gives each job in turn the first minute that works, from its old start on, or else withdraws it.
// There's no way round to or from a job that is being added. If that's an emergency, such a journey
// with no time takes a minute.
fn Model.slid(self, wanted: [Slot], world: World, added: Stop? = none) -> Model {
  var next = Model { ..self, chain: [] }
  if @visit is some(visit) { next.free = max(next.free, max(visit.end(), world.now)) }

  var place = copy next.place, free = next.free
  for slot in wanted {
    job = slot.stop.job
    if slot.start is none and next.chain.is_empty() {
      free = max(free, world.now)
      next.free = free
    }

    is_direct = added is not none and (added == slot.stop or added == next.chain.last()?.stop)
    var travel = world.journey(place, job.site, if is_direct { Set() } else { @sites })
    if travel is none and is_direct and added?.is_urgent == true { travel = 1 }
    arrival = max(free + (travel else 0), @held_up_until)
    if slot.start is not none and slot.end() <= world.now and arrival < world.now {
      next.withdrawn.push((slot.stop, "missed"))
      continue
    }

    if travel is none {
      next.withdrawn.push((slot.stop, "no_travel_time"))
      continue
    }

    earliest = max(arrival, slot.start else 0)
    start = world.first_start(job, earliest, slot.start, @daylight) else {
      on_ground = world.first_start(Job { ..job, climb_minutes: 0 }, earliest, none, @daylight)
      next.withdrawn.push(
        (slot.stop, if on_ground is none { "landlord_hours" } else { "daylight" })
      )
      continue
    }

    next.chain.push(Slot { stop: slot.stop, start })
    place = job.site
    free = start + job.minutes
  }

  next
}

// Takes the waiting emergencies in their order. Each has one routine pass after another put behind
// it, until it's saved, and stays where it was if it never is. One that's in `kept` is saved only
// if it starts no later than it does there.
fn Model.overtaking(
  self,
  wanted: [Slot],
  world: World,
  added: Stop? = none,
  kept: [Slot] = [],
) -> List<Slot> {
  var order = copy wanted
  for emergency in wanted.filter(it => it.stop.is_urgent and it.start is not none) {
    latest = kept.first_where(it => it.stop == emergency.stop)?.start else 1440
    var tried = copy order
    loop {
      at = tried.find(emergency) else panic("it's only moved")
      outcome = @slid(tried[..at + 1], world, added)
      if outcome.start_of(emergency.stop) is some(start) and start <= latest {
        order = tried
        break
      }

      routine = tried[..at].find_last_where(it => not it.stop.is_urgent) else break
      if tried[routine + 1..at].any(it => outcome.start_of(it.stop) is not none) { break }
      overtaken = tried.remove(routine)
      tried.insert(at, overtaken)
    }
  }

  order
}

fn Model.with_stop(self, stop: Stop, at: Int, world: World) -> Model {
  order = @overtaking(@chain, world)
  kept = if stop.is_urgent { @slid(order, world).chain } else { [] }
  wanted = order[..at] + [Slot { stop, start: none }] + order[at..]
  Model { ..self, jobs: @jobs + 1 }.slid(@overtaking(wanted, world, stop, kept), world, stop)
}

fn Model.with_site(self, site: Text) -> Model {
  Model { ..self, sites: @sites.union(Set.of([site])) }
}

fn Model.start_of(self, stop: Stop) -> Int? { try @chain.first_where(it => it.stop == stop)?.start }

// Withdraws each pass that has run out, and that the engineer could have reached before now.
fn Model.without_missed(self, world: World) -> Model {
  var next = Model { ..self, chain: [] }
  for slot in @chain {
    travel = world.journey(@place, slot.stop.job.site, @sites) else 0
    could_have_come = @visit is none and max(@free + travel, @held_up_until) < world.now
    if slot.end() <= world.now and could_have_come {
      next.withdrawn.push((slot.stop, "missed"))
    } else {
      next.chain.push(slot)
    }
  }

  next
}

// Of all the places that put off no other emergency, it takes the one with the earliest start, then
// the fewest passes withdrawn, and then the most left ahead of it. It's refused if the journey to
// that place, or on to the next pass, has no time.
fn Model.with_emergency(self, job: Job, world: World) -> Model? {
  stop = Stop { number: @jobs + 1, job, is_urgent: true }
  others = @slid(@overtaking(@chain, world), world).chain.filter(it => it.stop.is_urgent)
  options = List
    .filled_by(@chain.size + 1, at => @with_stop(stop, at, world))
    .filter(
      option => others.all(
        other => option.start_of(other.stop) is some(start) and start <= (other.start else 0)
      )
    )

  fitting = options.filter(option => option.start_of(stop) is not none).reversed()
  best = try fitting.min_by(option => (option.start_of(stop) else 0, option.withdrawn.size))
  at = try best.chain.find_where(it => it.stop == stop)
  _ = try world.travel(best.chain[..at].last()?.stop.job.site else @place, job.site)
  if best.chain.get(at + 1) is some(next) { _ = try world.travel(job.site, next.stop.job.site) }
  best
}

// The day after this change, or none if the change has to be refused. A serial is looked up in
// `passes`, since the model has none.
fn Model.after(
  self,
  change: Change,
  passes: [Pass],
  world: World,
  reported: Reported? = none,
) -> Model? {
  var next = copy self, wanted = copy @chain
  match change {
    :add_job(_) | :add_emergency(_) if @jobs == 30 => return none
    :add_job(job) => {
      stop = Stop { number: @jobs + 1, job }
      added = @with_site(job.site).with_stop(stop, @chain.size, world)
      return if added.start_of(stop) is none { none } else { added }
    }
    :add_emergency(job) =>
      return @with_site(job.site).without_missed(world).with_emergency(job, world)
    :delay(_, _) if @delays == 100 => return none
    :delay(minutes, _) if @visit is not none => next.free = max(@free, world.now) + minutes
    :delay(minutes, _) => {
      first = try @chain.first()
      travel = try world.journey(@place, first.stop.job.site, @sites)
      var counted_from = max(max(world.now, @free) + travel, @held_up_until)
      if (try first.start) < counted_from { counted_from = try first.start }
      next.held_up_until = max(counted_from, world.now) + minutes
      next.free = next.held_up_until - travel
    }
    :correct_delay(minutes, _) => return @corrected(try reported, minutes, world)
    :cancel(number) | :hand_over(number, _) => {
      why = if change is :cancel(_) { "canceled" } else { "handed_over" }
      if @withdrawn.find_where(it => it.0.number == number) is some(at) {
        if @withdrawn[at].1 == why or @withdrawn[at].1 == "handed_over" { return none }
        next.withdrawn[at].1 = why
      } else {
        given_up = wanted.remove(try wanted.find_where(it => it.stop.number == number))
        next.withdrawn.push((given_up.stop, why))
      }
    }
    :replan(departure, order) => {
      if @visit is some(visit) and visit.stop.job.site != departure.place { return none }
      own = @withdrawn.filter(it => it.1 != "handed_over")
      stops = @chain.map<Stop>(it => it.stop) + own.map<Stop>(it => it.0)
      wanted.clear()
      for number in order {
        wanted.push(Slot { stop: try stops.first_where(it => it.number == number), start: none })
      }

      withdrawn = @withdrawn.filter(it => not order.has(it.0.number))
      next = Model { ..next, place: departure.place, free: departure.at, withdrawn }
    }
    :set_daylight(daylight) => next.daylight = daylight
    :directory_changed | :key_replaced => {}
    :key_revoked => {
      for slot in @chain { next.withdrawn.push((slot.stop, "key_revoked")) }
      wanted.clear()
    }
    :enter(serial) => {
      at = try passes.find_where(pass => pass.serial == serial)
      visit = @chain[at]
      if not ((try visit.start) <= world.now < visit.end()) { return none }
      for slot in @chain[..at] { next.withdrawn.push((slot.stop, "missed")) }
      next = Model { ..next, visit, place: visit.stop.job.site, free: visit.end() }
      wanted = @chain[at + 1..]
    }
    :leave => {
      if @visit is none { return none }
      next = Model { ..next, visit: none, free: world.now }
    }
  }

  if change is :delay(_, _) { next.delays += 1 }
  if change is :enter(_) | :replan(_, _) { next.held_up_until = 0 }
  next.slid(next.overtaking(wanted, world), world)
}

// How everything stood just before a delay that can still be corrected.
data Reported { day: Day, model: Model, world: World }

// Goes back and reports this number instead, if it's not 0, and then comes forward to now.
fn Model.corrected(self, reported: Reported, minutes: Int, world: World) -> Model? {
  if @delays == 100 { return none }
  var next = copy reported.model
  if minutes > 0 {
    next = try next.after(:delay(minutes, ""), [], reported.world)
  }

  Model { ..next, delays: @delays + 1 }.after(no_change, [], world)
}

// The real day, as the model would put it.
fn as_model(day: Day) -> Model {
  Model {
    daylight: day.daylight,
    place: day.departure.place,
    free: day.departure.at,
    held_up_until: day.departure.held_up_until,
    visit: day.underway.map(it => Slot { stop: it.pass.stop, start: it.pass.time.from }),
    chain: day.passes.map(it => Slot { stop: it.stop, start: it.time.from }),
    withdrawn: day.withdrawn.map<(Stop, Text)>(it => (it.stop, explain.withdrawal(it).code)),
    sites: sites_of(day),
    jobs: day.last_stop_number,
    delays: day.delays_reported,
  }
}

// ## The comparison

fn World.check_passes(self, before: Day, after: Day) {
  var place: Text = after.departure.place, free = after.departure.at, follows_added = false
  for pass in after.passes {
    job = pass.stop.job
    travel = @journey(place, job.site, sites_of(after)) else panic("a journey's time was guessed")
    expect @allows(job, pass.time.from, after.daylight)
    expect pass.time.until - pass.time.from == job.minutes and pass.time.until > @now
    expect pass.time.from >= free + travel

    // The journeys to and from a job that has just been added have times of their own.
    is_added = pass.stop.number > before.last_stop_number
    if is_added or follows_added { expect @travel(place, job.site) is not none }
    follows_added = is_added

    // A stop that had no pass can't have been set off for yet.
    if not before.passes.any(it => it.stop == pass.stop) { expect pass.time.from >= @now + travel }

    expect (pass.climbing is none) == (job.climb_minutes == 0)
    if pass.climbing is some(climb) {
      expect climb.from >= max(pass.time.from, after.daylight.from)
      expect climb.until <= min(pass.time.until, after.daylight.until)
      expect climb.until - climb.from >= job.climb_minutes
    }

    place = job.site
    free = pass.time.until
  }
}

// A pass has a new code just if it has changed, and the engineer is told of each one that has.
fn check_notices(change: Change, before: Day, after: Day, overtaken: [Int]) {
  notices = history.entry(Moment.epoch(), "bisi", change, before, after, overtaken).notices
  for pass in after.passes.filter(it => not before.passes.any(was => was.stop == it.stop)) {
    expect notices.count(it => it.job == pass.stop.number and it.effect is :issued) == 1
  }

  is_correction = change is :correct_delay(_, _)  // `check_correction` says whom that overtakes.
  for at, was in before.passes {
    if change == :enter(was.serial) { continue }
    own = notices.filter(it => it.job == was.stop.number)
    told = own.map<history.Effect>(it => it.effect)
    blames_emergency = own.any(it => it.message.contains("emergency went ahead"))
    were_behind = after.passes.filter(it => {
      change is not :replan(_, _)
        and it.stop.is_urgent
        and before.passes[at + 1..].any(later => later.stop == it.stop)
    })

    pass = after.passes.first_where(it => it.stop == was.stop) else {
      expect told == [:withdrawn]
      if blames_emergency and not is_correction { expect not were_behind.is_empty() }
      continue
    }

    if not is_correction {
      expect blames_emergency == were_behind.any(it => it.time.from < pass.time.from)
    }

    is_same = Pass { ..pass, serial: was.serial } == was and change is not :key_replaced
    expect (pass.serial == was.serial) == is_same
    expect told == if is_same { [] } else if pass.time == was.time { [:reissued] } else { [:moved] }
  }
}

// The real day is also as it would have been with the right delay, and a change of nothing now. If
// no time has gone by, it's so without that change.
fn World.check_correction(self, reported: Reported, minutes: Int, after: Day, overtaken: [Int]) {
  var right = copy reported.day, passed = List<Int>()
  if minutes > 0 {
    passed = right.apply(:delay(minutes, ""), reported.world.situation())
  }

  if minutes == 0 or @now > reported.world.now {
    passed.append(right.apply(no_change, @situation()))
  }

  expect as_model(after) == Model { ..as_model(right), delays: after.delays_reported }
  expect after.withdrawn == right.withdrawn and overtaken == passed
}

// Once the engineer has had time for any journey, a change that isn't about them gives no second
// chance to a pass that has run out, and blames nothing else for it.
fn World.check_missed(self, change: Change, before: Day, after: Day) {
  if change is not :add_job(_)
      | :add_emergency(_)
      | :set_daylight(_)
      | :directory_changed
      | :key_replaced {
    return
  }

  if before.underway is not none or before.departure.held_up_until >= @now { return }
  from = before.departure
  journeys = Tower.all.filter_map(to => @journey(from.place, to.name, sites_of(after)))
  if journeys.any(minutes => from.at + minutes >= @now) { return }
  for was in before.passes.filter(it => it.time.until <= @now) {
    expect after.withdrawn.has(days.Withdrawn { stop: was.stop, reason: :missed(was.time) })
  }
}

// An engineer who can lose this long, and still be in time for their next pass, keeps every pass
// and every code.
fn World.check_absorbed(self, change: Change, before: Day, after: Day) {
  :delay(minutes, _) = change else return
  next = before.passes.first() else return
  from = before.departure
  travel = @journey(from.place, next.stop.job.site, sites_of(before))
    else panic("a journey's time was guessed")
  if [@now + travel, from.at + travel, from.held_up_until].all(
    at => at + minutes <= next.time.from
  ) {
    expect after.passes == before.passes and after.withdrawn == before.withdrawn
  }
}

// An emergency that has been withdrawn for lack of time couldn't have gone ahead of any of the
// routine passes that it was behind.
fn World.check_emergencies(self, change: Change, before: Day, after: Day) {
  if change is :replan(_, _) { return }

  // A new stop can put the departure off until now, but that's not so for a place ahead of it.
  is_added = after.last_stop_number > before.last_stop_number
  departure = if is_added and before.underway is none { before.departure } else { after.departure }
  for at, was in before.passes {
    reason = after.withdrawn.first_where(it => it.stop == was.stop)?.reason else continue
    if not was.stop.is_urgent or reason is not :outside_hours(_, _) | :no_daylight(_, _) {
      continue
    }

    ahead = before.passes[..at].map<Stop>(it => it.stop)
    for place in 0..=after.passes.size {
      if not after.passes[..place].all(it => ahead.has(it.stop)) { break }
      if after.passes[place..].any(it => it.stop.is_urgent and ahead.has(it.stop)) { continue }

      last = after.passes[..place].last()
      from: Text = last?.stop.job.site else departure.place
      travel = @journey(from, was.stop.job.site, sites_of(after)) else continue
      free = if last is some(pass) { Int(pass.time.until) } else { departure.at }
      arrival = max(free + travel, departure.held_up_until)
      if was.time.until <= @now and arrival < @now { continue }  // There it would have been missed.
      expect @first_start(was.stop.job, max(arrival, was.time.from), none, after.daylight) is none
    }
  }
}

// Outside a replan, no pass moves earlier, and only an emergency passes only a routine job.
fn check_order(change: Change, before: Day, after: Day) {
  if change is :replan(_, _) { return }
  for at, pass in after.passes {
    old_place = before.passes.find_where(it => it.stop == pass.stop) else continue
    expect pass.time.from >= before.passes[old_place].time.from
    for later in after.passes[at + 1..] {
      if before.passes[..old_place].any(it => it.stop == later.stop) {
        expect pass.stop.is_urgent and not later.stop.is_urgent
      }
    }
  }
}

// The roads that led to each pass are still there, so only a replan can leave one without any.
fn check_none_stranded(change: Change, before: Day, after: Day) {
  if change is :replan(_, _) { return }
  expect not after.withdrawn[before.withdrawn.size..].any(it => it.reason is :no_travel_time(_))
}

fn stops_of(day: Day) -> List<Stop> {
  var stops = day.passes.map<Stop>(it => it.stop) + day.withdrawn.map<Stop>(it => it.stop)
  stops.append(day.finished.map<Stop>(it => it.visit.pass.stop))
  if day.underway is some(visit) { stops.push(visit.pass.stop) }
  stops
}

fn sites_of(day: Day) -> Set<Text> { Set.of(stops_of(day).map<Text>(it => it.job.site)) }

fn compare(take at_first: World, steps: [Step]) {
  daylight = Span { from: 450, until: 1080 }
  var world = at_first, retired = List<Pass>()
  var day = Day { daylight, departure: Departure { place: "ikeja", at: 420 } }
  var model = Model { daylight, place: "ikeja", free: 420 }, reported: Reported? = none

  for step in steps {
    change = world.take_step(step, day) else continue
    before = copy day
    expected = model.after(change, day.passes, world, reported)
    overtaken = day.apply(change, world.situation()) catch _ {
      expect expected is none
      day = before
      continue
    }

    // A correction takes the place of its delay, so it's judged from the day before that.
    var since = copy before
    if change is :correct_delay(minutes, _) {
      delay = reported else panic("there was no delay to correct")
      world.check_correction(delay, minutes, day, overtaken)
      since = delay.day
    } else {
      world.check_emergencies(change, before, day)
      reported = if change is :delay(_, _) { Reported { day: before, model, world } } else { none }
    }

    world.check_absorbed(change, before, day)
    check_none_stranded(change, since, day)
    check_order(change, since, day)
    expect as_model(day) == expected
    model = expected else return
    world.check_passes(since, day)
    world.check_missed(change, before, day)
    check_notices(change, before, day, overtaken)
    expect day.passes.all(pass => pass.time.from >= model.held_up_until)
    expect stops_of(day).map(it => it.number).sorted()
      == List.filled_by(day.last_stop_number, at => at + 1)

    // No pass that has gone opens a gate again, even at its own time.
    retired.append(before.passes.filter(pass => not day.passes.has(pass)))
    var situation = world.situation()
    for pass in retired.last_items(10) {
      var tried = copy day
      situation.now = pass.time.from
      expect tried.apply(:enter(pass.serial), situation) fails _
    }
  }
}

// ## The days that are drawn

// A routine job at each of these towers, to give a day some passes before its other steps.
fn short_climbs_at(towers: [Tower]) -> List<Step> {
  towers.map(tower => Step.job(tower, ground: 30, climb: 20, is_urgent: false))
}

test "a day agrees with the model, whatever happens to it" (
  towers: [Tower; 4],
  unknown: (Tower, Tower)?,
  steps: List<Step>,
) {
  compare(World(unknown), short_climbs_at(towers) + steps)
}

// Steps that are drawn freely seldom leave a pass unused for long.
test "a day agrees with the model after the engineer has been silent for hours" (
  towers: [Tower; 4],
  unknown: (Tower, Tower)?,
  silence: Short,
  steps: List<Step>,
) {
  compare(World(unknown), short_climbs_at(towers) + [Step.wait(150), Step.wait(silence)] + steps)
}

test "a day agrees with the model when an emergency ends hours of silence" (
  towers: [Tower; 4],
  unknown: (Tower, Tower)?,
  opening: (Hour, Short)?,
  silence: [Short; 2],
  emergency: (Tower, Short),
  steps: List<Step>,
) {
  var scene = short_climbs_at(towers)
  if opening is some((hours, minutes)) { scene.push(:open_late(emergency.0, hours, minutes)) }
  for minutes in silence { scene.push(:wait(minutes)) }
  scene.push(:job(emergency.0, ground: emergency.1, climb: none, is_urgent: true))
  compare(World(unknown), scene + steps)
}

test "a day agrees with the model when its first pass has to wait for a landlord" (
  towers: [Tower; 3],
  opening: (Hour, Short),
  delay: Short,
  steps: List<Step>,
) {
  jobs = short_climbs_at(towers)
  compare(
    World(none),
    [Step.open_late(towers[0], opening.0, opening.1)] + jobs + [Step.delay(delay)] + steps,
  )
}

test "a day agrees with the model when only its planned journeys have been entered" (
  towers: [Tower; 5],
  canceled: [Hour; 2],
  steps: List<Step>,
) {
  jobs = short_climbs_at(towers)
  compare(World.planned_for(towers), jobs + canceled.map(at => Step.cancel(at)) + steps)
}

// Steps that are drawn freely seldom leave an emergency behind a routine job.
test "a day agrees with the model when emergencies wait behind routine jobs" (
  jobs: [(Tower, Short); 4],
  openings: [(Hour, Short); 2],
  emergency: Short?,
  delays: [Short; 3],
  steps: List<Step>,
) {
  var scene = List<Step>()
  for (tower, minutes) in jobs {
    scene.push(:job(tower, ground: minutes, climb: none, is_urgent: false))
  }

  for at, tower in [Tower.yaba, Tower.epe] {
    scene.push(:open_late(tower, openings[at].0, openings[at].1))
    scene.push(:job(tower, ground: 30, climb: 30, is_urgent: true))
  }

  if emergency is some(minutes) {
    scene.push(:job(:lekki, ground: minutes, climb: none, is_urgent: true))
  }

  for minutes in delays { scene.push(:delay(minutes)) }
  compare(World(none), scene + steps)
}

// Steps that are drawn freely seldom have a correction right after a delay.
test "a day agrees with the model when a delay is corrected, at once or later" (
  jobs: [(Tower, Short); 3],
  opening: (Hour, Short),
  earlier: List<Step>,
  mistake: Short,
  corrections: [(Short?, Short?); 4],
  steps: List<Step>,
) {
  var scene = jobs.map(it => Step.job(it.0, ground: it.1, climb: 20, is_urgent: false))
  scene.push(:open_late(:epe, opening.0, opening.1))
  scene.push(:job(:epe, ground: 30, climb: 30, is_urgent: true))
  scene.extend(earlier.first_items(3))
  scene.push(:delay(mistake))
  for (pause, minutes) in corrections {
    if pause is some(length) { scene.push(:wait(length)) }
    scene.push(:correct(minutes))
  }

  compare(World(none), scene + steps)
}

test "an emergency that has run out isn't owed a place ahead of a new one" {
  waiting: List<Step> = [
    :job(:ikeja, ground: 10, climb: none, is_urgent: false),
    :job(:ikeja, ground: 1, climb: 10, is_urgent: true),
  ]

  emergency = Step.job(:ikeja, ground: 100, climb: none, is_urgent: true)
  compare(World(none), waiting + List.filled(4, Step.wait(150)) + [emergency])
}

// ## A missing travel time

// The day once an emergency has been added, or the code and the words of its refusal.
type Answer = taken(Day) | refused(explain.Explanation)

fn World.answer(self, take day: Day, emergency: Job) -> Answer {
  _ = day.apply(:add_emergency(emergency), @situation()) catch refusal {
    return :refused(explain.refusal(refusal))
  }

  :taken(day)
}

// This compares two runs of the real code, so it doesn't rest on the model's idea of a place. Epe
// has no other job, so the journeys to and from it are the emergency's alone.
test "a missing time changes nothing for an emergency, but to refuse it if it needs that journey" (
  jobs: [(Tower, Short, Bool); 4],
  steps: List<Step>,
  opening: (Hour, Short)?,
  minutes: Short,
  is_missing: [Bool; 3],
) {
  var world = World(none)
  var day = Day {
    daylight: Span { from: 450, until: 1080 },
    departure: Departure { place: "ikeja", at: 420 },
  }

  var scene = jobs.map(it => Step.job(it.0, ground: it.1, climb: none, is_urgent: it.2))
  scene.extend(steps.first_items(4))
  if opening is some((hours, length)) { scene.push(:open_late(:epe, hours, length)) }
  for step in scene {
    if step is :job(:epe, _, _, _) | :replan_backward(some(:epe), _) { continue }
    var changed = copy day
    _ = changed.apply(world.take_step(step, day) else continue, world.situation()) catch _ {
      continue
    }

    day = changed
  }

  var quick = copy world
  for at, tower in [Tower.ikeja, Tower.lekki, Tower.yaba] {
    if not is_missing[at] { continue }
    ways: List<(Text, Text)> = [(tower.name, "epe"), ("epe", tower.name)]
    for way in ways {
      _ = world.journeys.swap_remove(way)
      quick.journeys[way] = 1
    }
  }

  emergency = Job { site: "epe", carrier: "mtn", minutes }
  var expected = quick.answer(day, emergency)
  if expected is :taken(after) {
    var from: Text = after.departure.place
    for to in after.passes.map<Text>(it => it.stop.job.site) {
      if world.travel(from, to) is none {
        message = "No travel time has been entered from {from} to {to}."
        expected = :refused(explain.Explanation { code: "no_travel_time", message })
        break
      }

      from = to
    }
  }

  expect world.answer(day, emergency) == expected
}
