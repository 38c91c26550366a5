// Short ways to write the values that several modules' tests need.
import time
import ./clock { Minute, Span }
import ./days { JobRef }
import ./directory { Id, Minutes }
import ./slots { Job }

pub fn span(text: Str) -> Span { Span.read(text) else panic("that isn't a span") }

pub fn at(time: Str) -> Minute { span("{time}-24:00").from }

pub fn job(site: Id, minutes: Minutes, climb_minutes: Minute = 0) -> Job {
  Job { site, carrier: "mtn", minutes, climb_minutes }
}

pub const bolas_job = JobRef {
  date: time.Date { year: 2027, month: 3, day: 1 },
  engineer: "bola",
  number: 7,
}
