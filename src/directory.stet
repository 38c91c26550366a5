// What dispatchers enter once, and every day's passes depend on.
import json { Json }
import time
import server/store
import ./clock { Length, LengthOrZero, Span }

// Ids are chosen by dispatchers. They have one spelling, so "MTN" can't be a second carrier.
pub type Id = Text
  where 1 <= it.size <= 40 and it.bytes.all(byte => byte is 'a'..='z' | '0'..='9' | '-'),
    "must be 1 to 40 lower-case letters, digits and hyphens"

// The times at which a landlord lets people in on one day.
pub type Hours = List<Span>
  where it.size <= 24 and every at in 1..it.size { it[at - 1].until < it[at].from },
    "must be at most 24 spans, in order, with a gap between each two"

// A weekday that has no hours of its own has the usual ones.
pub data Landlord is Json {
  hours: Hours,
  monday: Hours? = none,
  tuesday: Hours? = none,
  wednesday: Hours? = none,
  thursday: Hours? = none,
  friday: Hours? = none,
  saturday: Hours? = none,
  sunday: Hours? = none,
}

pub fn Landlord.hours_on(self, date: time.Date) -> Hours {
  by_weekday = [@monday, @tuesday, @wednesday, @thursday, @friday, @saturday, @sunday]
  by_weekday[date.weekday() - 1] else @hours
}

// Weekdays are numbered as in ISO 8601.
spec fn Landlord.own_hours(self, weekday: Int) -> Hours? {
  match weekday {
    1 => @monday
    2 => @tuesday
    3 => @wednesday
    4 => @thursday
    5 => @friday
    6 => @saturday
    else => @sunday
  }
}

pub data Cabinet { label: Id, carrier: Id }

pub type Cabinets = List<Cabinet>
  where it.size <= 24 and it.all(one => it.count(other => other.label == one.label) == 1),
    "must be at most 24 cabinets, each with its own label"

pub data Site is Json { landlord: Id, cabinets: Cabinets }

pub type Directory {
  pub landlords: store.Table<Text, Landlord> = store.Table(),
  pub sites: store.Table<Text, Site> = store.Table(),
  // From one place to another. A place is a site, or anywhere that a day starts, such as a depot.
  pub travel: store.Table<(Text, Text), Length> = store.Table(),
}

pub Directory is store.Tables

pub fn Directory.is_unchanged_from(self, before: Directory) -> Bool {
  Directory { landlords, sites, travel } = self
  landlords.all_changes(before.landlords, (_, _, _) => false)
    and sites.all_changes(before.sites, (_, _, _) => false)
    and travel.all_changes(before.travel, (_, _, _) => false)
}

// The rules in safety.stet share the functions below with the scheduler. So each has claims of its
// own, which say what a lookup finds in terms of the rows that dispatchers entered.

// When the site's landlord lets people in on this date.
pub fn Directory.hours(self, site: Str, date: time.Date) -> Hours {
  claim if @sites.row(site) is some(tower) and @landlords.row(tower.landlord) is some(owner) {
    result == (owner.own_hours(date.weekday()) else owner.hours)
  } else {
    result.is_empty()
  }

  entry = @sites.get(site) else return []
  landlord = @landlords.get(entry.landlord) else return []
  landlord.hours_on(date)
}

// The labels of the carrier's cabinets at the site. They're sorted, so that the order in which they
// were entered never reaches a day.
pub fn Directory.cabinets(self, site: Str, carrier: Str) -> List<Text> {
  claim every label in result {
    @sites.row(site) is some(found)
      and any cabinet in found.cabinets { cabinet.label == label and cabinet.carrier == carrier }
  }

  claim if @sites.row(site) is some(found) {
    every cabinet in found.cabinets { result.has(cabinet.label) == (cabinet.carrier == carrier) }
  }

  entry = @sites.get(site) else return []
  var labels =
    entry.cabinets.filter(cabinet => cabinet.carrier == carrier).map<Text>(cabinet => cabinet.label)
  labels.sort()
  labels
}

// This is asked for every place that a job is tried at, so it doesn't copy and sort the labels.
pub fn Directory.has_cabinets(self, site: Str, carrier: Str) -> Bool {
  claim result == not @cabinets(site, carrier).is_empty()

  @sites.read(site, entry => entry.cabinets.any(cabinet => cabinet.carrier == carrier)) else false
}

// Compare a pass's cabinets by this, since earlier builds saved them unsorted.
pub fn are_same_cabinets(one: [Text], other: [Text]) -> Bool {
  claim result
    == (one.size == other.size and every label: Text { one.has(label) == other.has(label) })

  one == other
    or (one.size == other.size
      and one.all(label => other.has(label))
      and other.all(label => one.has(label)))
}

// The way back takes as long as the way there, unless it has a time of its own. It's none if
// nobody has entered either, and days/journeys.stet says how such a journey is timed.
pub fn Directory.travel_time(self, from: Str, to: Str) -> LengthOrZero? {
  claim if from == to { result == 0 }
  claim if from != to and @travel.row((from, to)) is some(there) { result == there }
  claim if from != to and @travel.row((from, to)) is none {
    if @travel.row((to, from)) is some(back) { result == back } else { result is none }
  }

  if from == to { return 0 }
  @travel.get((from, to)) else @travel.get((to, from))
}
