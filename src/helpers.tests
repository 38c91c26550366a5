// Short ways to write the values that several modules' tests need.
import ./clock { Minute, Span }
import ./directory { Id, Minutes }
import ./slots { Job }

pub fn span(text: Str) -> Span { Span.read(text) else panic("that isn't a span") }

pub fn at(time: Str) -> Minute { span("{time}-24:00").from }

pub fn job(site: Id, minutes: Minutes, climb_minutes: Minute = 0) -> Job {
  Job { site, carrier: "mtn", minutes, climb_minutes }
}
