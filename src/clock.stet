// Times of day, in Nigerian time, and lengths of time. Both are in whole minutes.
import time

pub const day_end = 24 * 60

// A time of day, in minutes since midnight. The last value is the midnight that ends the day.
pub type Minute = Int where 0 <= it <= day_end

// How many minutes something takes. A climb, a corrected delay and a journey to the same place may
// take none.
pub type Length = Int where 1 <= it <= day_end
pub type LengthOrZero = Int where 0 <= it <= day_end

// Nigeria is an hour ahead of UTC all year.
const utc_offset = 1h

// From 1970 to the year 9000. A Date ends with 9999, and a Moment goes on past that.
pub spec fn is_on_calendar(now: Moment) -> Bool { 0 <= now.seconds() < 221_845_392_000 }

pub fn date(now: Moment) -> time.Date {
  // Today is the one date that has begun and isn't over.
  claim every day: time.Date {
    if is_on_calendar(now) { (day == result) == (0 <= minutes_into(day, now) < day_end) }
  }

  time.date(now + utc_offset)
}

// How many whole minutes have passed since this date began. It's negative if it hasn't yet.
pub fn minutes_into(day: time.Date, now: Moment) -> Int {
  claim if is_on_calendar(now) {
    result == (now.seconds() + 3600).floor_div(60) - time.epoch_day(day) * 24 * 60
  }

  (now + utc_offset - day.start_of_day()).seconds().floor_div(60)
}

// Reads "HH:MM".
fn parse_minute(text: Str) -> Minute? {
  if text == "24:00" { return day_end }
  if text.size != 5 { return none }
  parsed = try time.TimeOfDay.parse(text)
  parsed.hour * 60 + parsed.minute
}

// A delay or an overstay can take a time past the end of its day.
pub fn format(minute: Int) -> Text {
  if minute <= day_end { return hours_and_minutes(minute) }
  days_later = minute / day_end
  "{hours_and_minutes(minute % day_end)} ({days_later.with_noun("day", "days")} later)"
}

fn hours_and_minutes(minute: Int) -> Text {
  "{(minute / 60).zero_pad(2)}:{(minute % 60).zero_pad(2)}"
}

// A Minute as callers write it, such as "08:00".
pub data Time { minute: Minute }

pub Time is Shown {
  fn text(self) -> Text { format(@minute) }
}

pub Time is FromText {
  misfit = "must be a time such as 08:00"

  fn read(text: Str) -> Time? { Time { minute: try parse_minute(text) } }
}

// A part of one day, written as "08:00-17:30". It doesn't include the minute `until`.
pub data Span { from: Minute, until: Minute } where from < until

pub fn Span.has(self, minute: Int) -> Bool { @from <= minute < @until }

pub fn Span.overlap(self, other: Span) -> Span? {
  (from, until) = (max(@from, other.from), min(@until, other.until))
  if from < until { Span { from, until } } else { none }
}

pub Span is Shown {
  fn text(self) -> Text { "{format(@from)}-{format(@until)}" }
}

pub Span is FromText {
  misfit = "must be a span of time such as 08:00-17:30"

  fn read(text: Str) -> Span? {
    (first, second) = text.cut('-')
    from = try parse_minute(first)
    until = try parse_minute(try second)
    if from < until { Span { from, until } } else { none }
  }
}
