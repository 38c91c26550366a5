// Short ways to write the values that several modules' tests need.
import time
import ./clock { Length, LengthOrZero, Minute, Span }
import ./days { JobRef }
import ./directory { Id }
import ./slots { Job }

pub fn span(text: Str) -> Span { Span.read(text) else panic("that isn't a span") }

pub fn at(time: Str) -> Minute { span("{time}-24:00").from }

pub fn job(site: Id, minutes: Length, climb_minutes: LengthOrZero = 0) -> Job {
  Job { site, carrier: "mtn", minutes, climb_minutes }
}

pub const bolas_job = JobRef {
  date: time.Date { year: 2027, month: 3, day: 1 },
  engineer: "bola",
  number: 7,
}
