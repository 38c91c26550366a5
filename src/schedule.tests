// Takes four days through generated changes and handovers, and checks the rules that span days.
// Each job has a note of its own, by which it's known in whichever day it is.
import error
import random
import server/saved_state
import ./days { Departure }
import ./directory { Cabinet, Landlord, Site }
import ./explain
import ./helpers { span }
import ./offers { Offer, Offers, Refused }
import ./slots { Job }
import ./unplaced

type Tower = ikeja | lekki | yaba
type Whose = ada | bola | chidi | ada_tomorrow
type Short = Int where 1 <= it <= 200
type Number = Int where 1 <= it <= 5

data NewJob { whose: Whose, tower: Tower, minutes: Short, climbs: Bool, is_urgent: Bool }

type Step =
  | add(NewJob)
  | hand_over(Whose, Number, to: Whose)
  | hand_on(to: Whose)  // the job that was last handed over
  | cancel(Whose, Number)
  | delay(Whose, Short)
  | correct(Whose, Short?)  // none is a correction to 0
  | close_lekki(early_by: Short)
  | bring_back(Whose, Number)
  | enter(Whose)
  | leave(Whose)
  | wait(Short)
  | wait_for_tomorrow
  | revoke_key(Whose)

const first_date = time.Date { year: 2027, month: 3, day: 1 }
const second_date = time.Date { year: 2027, month: 3, day: 2 }

const every_cabinet: List<Cabinet> = [
  Cabinet { label: "a", carrier: "mtn" },
  Cabinet { label: "b", carrier: "glo" },
  Cabinet { label: "c", carrier: "mtn" },
  Cabinet { label: "d", carrier: "mtn" },
]

fn Whose.key(self) -> DayKey {
  if self is :ada_tomorrow { (second_date, "ada") } else { (first_date, @name) }
}

type Scene {
  state: State = State {},
  now: Moment = first_date.start_of_day() + 7h,
  jobs: List<(Job, Bool)> = [],  // every one that a day has accepted, and whether it's urgent
  last_taken: (DayKey, Int)? = none,
}

// Yaba's landlord closes at 13:00, and nobody has entered the journey between it and Lekki.
fn Scene.new() -> Scene {
  var scene = Scene {}
  edit directory = scene.state.directory
  for tower in Tower.all {
    hours = [span(if tower is :yaba { "10:00-13:00" } else { "06:00-19:00" })]
    directory.landlords.put(tower.name, Landlord { hours })
    directory.sites.put(tower.name, Site { landlord: tower.name, cabinets: every_cabinet })
    directory.travel.put(("depot", tower.name), 30)
    if tower is not :ikeja { directory.travel.put(("ikeja", tower.name), 20) }
  }

  for whose in Whose.all {
    scene.state.keys.put(access.engineer_id(whose.key().1), whose.name)
    departure = Departure { place: "depot", at: 480 }
    scene.state.days.put(whose.key(), Day { daylight: span("06:30-16:00"), departure })
  }

  scene
}

fn Scene.day(self, key: DayKey) -> Day { @state.days.get(key) else panic("it's one of the four") }

// Saves the change as the store would, or returns the refusal.
fn Scene.write(
  edit self,
  change: fn(edit State, Tx) fails Refusal | error.Error,
) -> explain.Explanation? {
  var after = copy @state, tx = saved_state.fake_tx("bisi", @now)
  change(edit after, tx) catch failure {
    expect after.days.all().to_list() == @state.days.all().to_list()
    return match failure {
      Refusal(refusal) => explain.refusal(refusal)
      error.Error(e) => explain.Explanation { code: e.client_code(), message: e.public_message() }
    }
  }

  saved_state.run_rules(@state, after, edit tx)
  expect tx.broken_rule is none
  @state = after
  none
}

fn Scene.change(edit self, key: DayKey, change: Change) -> explain.Explanation? {
  @write((state, tx) => change_day(edit state, tx, key, change))
}

// What was offered for this day is what has now happened to it, or why nothing has.
fn Scene.check_offer(self, given: Offers, key: DayKey, before: Day, refusal: explain.Explanation?) {
  offered = given.offers.filter(it => it.engineer == key.1)
  refused = given.refused.filter(it => it.engineer == key.1)
  if refusal is some(why) {
    expect offered == []
      and refused == [Refused { engineer: key.1, error: why.code, message: why.message }]
    return
  }

  after = @day(key)
  new = after.passes.first_where(it => it.stop.number == before.last_stop_number + 1)
    else panic("the job has no pass")
  moved =
    after.passes.filter(it => before.passes.any(was => was.stop == it.stop and was.time != it.time))
  lost = after.withdrawn.filter(it => before.passes.any(was => was.stop == it.stop))
  expect refused == []
    and offered == [
      Offer {
        engineer: key.1,
        time: new.time,
        moved: moved.map(it => it.stop.number).sorted(),
        withdrawn: lost.map(it => it.stop.number).sorted(),
      },
    ]

  expect given.offers
    .map(it => (it.time.from, it.withdrawn.size, it.moved.size, it.engineer))
    .is_sorted()
}

fn Scene.add(edit self, new: NewJob) {
  NewJob { whose, tower, minutes, climbs, is_urgent } = new
  climb_minutes = if climbs { minutes } else { 0 }
  job = Job { site: tower.name, carrier: "mtn", minutes, climb_minutes, note: "{@jobs.size}" }
  (key, adding) = (whose.key(), Change.adding(job, is_urgent))
  (before, given) = (@day(key), offers.for_new_job(@state, @now, key.0, adding))
  refusal = @change(key, adding)
  @check_offer(given, key, before, refusal)
  if refusal is none { @jobs.push((job, is_urgent)) }
}

fn Scene.hand_over(edit self, from: DayKey, number: Int, to: DayKey) {
  given: Offers? = offers.for_handover(@state, @now, from, number, to.0) catch _ { none }
  was = copy self
  refusal = @write((state, tx) => hand_over(edit state, tx, from, number, to))
  if given is none or from == to {
    expect refusal is not none
    return
  }

  @check_offer(given else return, to, was.day(to), refusal)
  if refusal is not none { return }
  @last_taken = (to, @day(to).last_stop_number)

  // The new day is as if the job had been added, and the old one as if it had been canceled.
  stop = stop_to_hand_over(was.state, from, number)
  var by_hand = was
  expect by_hand.change(to, Change.adding(stop.job, stop.is_urgent)) is none
  expect by_hand.day(to) == @day(to)
  if by_hand.change(from, :cancel(number)) is none {
    var expected = by_hand.day(from)
    for edit each in expected.withdrawn {
      if each.stop != stop { continue }
      each.reason =
        :handed_over(JobRef { date: to.0, engineer: to.1, number: @day(to).last_stop_number })
    }

    expect @day(from) == expected
  }
}

fn Scene.take_step(edit self, step: Step) {
  match step {
    :add(new) => @add(new)
    :hand_over(whose, number, to) => @hand_over(whose.key(), number, to.key())
    :hand_on(to) => if @last_taken is some((from, number)) { @hand_over(from, number, to.key()) }
    :cancel(whose, number) => _ = @change(whose.key(), :cancel(number))
    :delay(whose, minutes) => _ = @change(whose.key(), :delay(minutes, ""))
    :correct(whose, minutes) => _ = @change(whose.key(), :correct_delay(minutes else 0, ""))
    :close_lekki(early_by) => _ = @write((state, tx) => {
      hours = [clock.Span { from: 360, until: 1140 - early_by * 3 }]
      state.directory.landlords.put("lekki", Landlord { hours })
      follow_directory(edit state, tx)
    })
    :bring_back(whose, number) => {
      day = @day(whose.key())
      order = day.passes.map(it => it.stop.number) + [number]
      _ = @change(whose.key(), :replan(Departure { place: day.departure.place, at: 480 }, order))
    }
    :enter(whose) => {
      pass = @day(whose.key()).passes.first() else return
      @now += 1m * max(pass.time.from - clock.minutes_into(whose.key().0, @now), 0)
      _ = @change(whose.key(), :enter(pass.serial))
    }
    :leave(whose) => _ = @change(whose.key(), :leave)
    :wait(minutes) => @now += 1m * minutes
    :wait_for_tomorrow => @now = max(@now, second_date.start_of_day())
    :revoke_key(whose) => _ = @write((state, tx) => {
      follow_key(edit state, tx, whose.key().1, :key_revoked)
      state.keys.remove(access.engineer_id(whose.key().1))
    })
  }
}

// Each job belongs to one day. It's unplaced unless it has a pass that can still be used, has had a
// visit or has been canceled.
fn Scene.check_jobs(self) {
  var owned = List<Stop>(), needy = List<Text>()
  for (key, day) in @state.days.all().to_list() {
    for pass in day.passes {
      owned.push(pass.stop)
      end = key.0.start_of_day() - 1h + 1m * pass.time.until  // Nigeria is an hour ahead of UTC.
      if end <= @now { needy.push(pass.stop.job.note) }
    }

    for each in day.withdrawn.filter(it => it.reason is not :handed_over(_)) {
      owned.push(each.stop)
      if each.reason is not :canceled { needy.push(each.stop.job.note) }
    }

    for past in day.finished { owned.push(past.visit.pass.stop) }
    if day.underway is some(visit) { owned.push(visit.pass.stop) }
  }

  expect owned.size == @jobs.size
  for (job, is_urgent) in @jobs {
    expect owned.any(it => it.job == job and it.is_urgent == is_urgent)
  }

  listed = unplaced.page(@state, @now, "", size: 120).jobs
  expect listed.map<Text>(it => it.note).sorted() == needy.sorted()
}

test "no job is lost, doubled or left off the unplaced list, and every offer comes true" (
  jobs: [NewJob; 10],
  handovers: [(Whose, Number, Whose); 3],
  steps: List<Step>,
) {
  var scene = Scene()
  opening = jobs.map(new => Step.add(new)) + handovers.map(it => Step.hand_over(it.0, it.1, it.2))
  for step in opening + steps {
    scene.take_step(step)
    scene.check_jobs()
  }
}

// A change to the directory leaves a sound day alone, so its delay can still be corrected.
test "a correction loses no job and keeps the store's rules, even after a landlord's change" (
  jobs: [NewJob; 10],
  whose: Whose,
  mistake: Short,
  corrections: [(Short, Short?); 3],
) {
  var scene = Scene()
  for new in jobs { scene.add(new) }
  scene.take_step(:delay(whose, mistake))
  for (early_by, minutes) in corrections {
    scene.take_step(:close_lekki(early_by))
    scene.take_step(:correct(whose, minutes))
    scene.check_jobs()
  }
}

// ## The order of cabinets

fn Scene.enter_cabinets(edit self, tower: Tower, cabinets: [Cabinet]) {
  refusal = @write((state, tx) => {
    state.directory.sites.put(tower.name, Site { landlord: tower.name, cabinets: copy cabinets })
    follow_directory(edit state, tx)
  })

  expect refusal is none
}

// Each day, with its serials and so its codes, and each line of its history.
fn Scene.records(self) -> (List<Day>, List<history.Entry>) {
  (@state.days.all().values(), @state.changes.all().values())
}

test "days go just the same way, however often their sites' cabinets are put in another order" (
  jobs: [NewJob; 6],
  steps: List<Step>,
  seed: u64,
) {
  var plain = Scene(), shuffled = Scene(), rng = random.new(seed), cabinets = copy every_cabinet
  for step in jobs.map(new => Step.add(new)) + steps {
    for tower in Tower.all {
      rng.shuffle(edit cabinets)
      shuffled.enter_cabinets(tower, cabinets)
    }

    expect shuffled.records() == plain.records()
    plain.take_step(step)
    shuffled.take_step(step)
    expect shuffled.records() == plain.records()
  }
}

// Earlier builds saved a pass's cabinets in the order that its site had them.
test "a saved pass keeps its code whatever order it lists its cabinets in, until they change" (
  jobs: [NewJob; 6],
  steps: List<Step>,
  seed: u64,
) {
  var plain = Scene(), rng = random.new(seed)
  for new in jobs { plain.add(new) }
  var saved = copy plain
  for whose in Whose.all {
    _ = saved.state.days.update(whose.key(), day => {
      for edit pass in day.passes { rng.shuffle(edit pass.cabinets) }
    })
  }

  for step in [Step.close_lekki(1)] + steps {
    plain.take_step(step)
    saved.take_step(step)
    expect saved.records().1 == plain.records().1
  }

  before = saved.records().0
  for tower in Tower.all { saved.enter_cabinets(tower, every_cabinet[1..]) }
  for at, (key, day) in saved.state.days.all().to_list() {
    if key.0 < clock.date(saved.now) { continue }
    expect day.passes.all(it => it.cabinets == ["c", "d"] and it.serial > before[at].last_serial)
  }
}
