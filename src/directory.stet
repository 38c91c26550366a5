// What dispatchers enter once, and every day's passes depend on.
import json { Json }
import server/store
import ./clock { Span }

// Ids are chosen by dispatchers. They have one spelling, so "MTN" can't be a second carrier.
pub type Id = Text
  where 1 <= it.size <= 40 and it.bytes.all(byte => byte is 'a'..='z' | '0'..='9' | '-'),
    "must be 1 to 40 lower-case letters, digits and hyphens"

// The times at which a landlord lets people in on one day.
pub type Hours = List<Span>
  where it.size <= 24 and every at in 1..it.size { it[at - 1].until < it[at].from },
    "must be at most 24 spans, in order, with a gap between each two"

// A weekday that has no hours of its own has the usual ones.
pub data Landlord is Json {
  hours: Hours,
  monday: Hours? = none,
  tuesday: Hours? = none,
  wednesday: Hours? = none,
  thursday: Hours? = none,
  friday: Hours? = none,
  saturday: Hours? = none,
  sunday: Hours? = none,
}

pub type Directory { pub landlords: store.Table<Text, Landlord> = store.Table() }
pub Directory is store.Tables
