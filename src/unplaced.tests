import ./days { Departure, Pass, Stop }
import ./helpers { job, span }

type Engineer = ada | bola | chidi
type DayOfMonth = Int where 1 <= it <= 3
type PageSize = Int where 1 <= it <= 4
type Fate = waiting | withdrawn | canceled

data Drawn { day_of_month: DayOfMonth, engineer: Engineer, is_urgent: Bool, fate: Fate }

fn march(day: DayOfMonth) -> Date { Date { year: 2027, month: 3, day } }

test "the pages have each unplaced job once: emergencies first, then by date, name and number" (
  drawn: List<Drawn>,
  size: PageSize,
) {
  var state = State {}, expected = List<(Bool, Date, Text, Int)>()
  for it in drawn {
    key: DayKey = (march(it.day_of_month), it.engineer.name)
    var day = state.days.get(key)
      else Day { daylight: span("06:30-18:30"), departure: Departure { place: "depot", at: 0 } }
    day.last_stop_number += 1
    stop = Stop { number: day.last_stop_number, job: job("ikeja", 60), is_urgent: it.is_urgent }
    time = span("11:00-12:00")
    match it.fate {
      :waiting => day.passes.insert(0, Pass { serial: 1, stop, time, climbing: none, cabinets: [] })
      :withdrawn => day.withdrawn.insert(0, Withdrawn { stop, reason: :key_revoked })
      :canceled => day.withdrawn.push(Withdrawn { stop, reason: :canceled })
    }

    state.days.put(key, day)
    if it.fate is :withdrawn or (it.fate is :waiting and it.day_of_month == 1) {
      expected.push((not it.is_urgent, key.0, key.1, stop.number))
    }
  }

  var listed = List<(Bool, Date, Text, Int)>(), from = ""
  loop {
    Jobs { jobs, next } = page(state, now: march(2).start_of_day(), from, size)
    expect jobs.size == min(size, expected.size - listed.size)
    for it in jobs { listed.push((not it.urgent, it.date, it.engineer, it.job)) }
    expect (next is none) == (listed.size == expected.size)
    from = next else break
  }

  expect listed == expected.sorted()
}
