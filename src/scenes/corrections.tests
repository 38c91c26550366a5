// Correcting a mistyped delay.
import tasks
import server/scenarios { TestClient, kill, move_clock, start }
import ../main { with_server }
import ./api {
  adas_tomorrow, chain, correct, delay, dispatcher, engineer, gate, gate_code, job, last_change,
  of_each_pass, records_of, refusal, rows, today, unplaced_jobs, withdrawals,
}
import ./lagos { open_day, plan_today, set_hours, set_travel, three_legs }

with scenarios

test "correcting 200 to 20 moves the passes back, and gives the withdrawn job one again" {
  with_server(() => {
    (ada, guard) = (plan_today(), gate("ikeja"))
    mistaken = ada.post("{today}/delays", delay(200))
    expect chain(mistaken) == "ikeja 14:20-15:20, lekki 15:50-16:50"
    expect unplaced_jobs() == ["ada 3 landlord_hours"]

    day = ada.put("{today}/delays/last", `{"minutes":20,"note":"one zero too many"}`)
    expect day.status() == 200 and day.body == ada.get(today).body
    expect chain(day) == "ikeja 11:20-12:20, lekki 12:50-13:50, yaba 14:20-15:20"
    expect day.text_at("held_up_until") == "11:20"
    expect withdrawals(day) == [] and unplaced_jobs() == []
    expect rows(ada.get("{today}/history"), "changes", ["by", "cause"])[3..] == [
      "engineer:ada A delay of 200 minutes was reported.",
      "engineer:ada A delay of 200 minutes was corrected to 20 minutes: one zero too many",
    ]

    expect last_change(day)[1..] == [
      "1 moved The pass for ikeja moved from 14:20-15:20 to 11:20-12:20. Its old code is void.",
      "2 moved The pass for lekki moved from 15:50-16:50 to 12:50-13:50. Its old code is void.",
      "3 issued The pass for yaba is for 14:20-15:20.",
    ]

    move_clock(80m)
    expect refusal(guard.post("/sites/ikeja/entries", gate_code(mistaken))) == "409 void_code"
    expect guard.post("/sites/ikeja/entries", gate_code(day)).status() == 201
  })
}

test "a dispatcher can correct a delay upward, and it can be corrected again after a restart" {
  with_server(() => {
    ada = plan_today()
    expect ada.post("{today}/delays", delay(20)).status() == 200
    longer = correct(dispatcher(), 200)
    expect chain(longer) == "ikeja 14:20-15:20, lekki 15:50-16:50"
    expect withdrawals(longer) == ["3 landlord_hours"]
      and longer.text_at("last_change.by") == "bisi"

    kill()
    start([])
    day = correct(ada, 40)
    expect chain(day) == "ikeja 11:40-12:40, lekki 13:10-14:10, yaba 14:40-15:40"
    expect last_change(day)[0] == "A delay of 200 minutes was corrected to 40 minutes."
  })
}

test "an earlier delay still counts after a correction" {
  with_server(() => {
    ada = plan_today()
    for minutes in [10, 200] {
      expect ada.post("{today}/delays", delay(minutes)).status() == 200
    }

    expect chain(correct(ada, 20)) == "ikeja 11:30-12:30, lekki 13:00-14:00, yaba 14:30-15:30"
    expect correct(ada, 0).text_at("held_up_until") == "11:10"
  })
}

test "a correction during a visit moves what follows, and not the visit" {
  with_server(() => {
    ada = plan_today()
    move_clock(1h)
    expect gate("ikeja").post("/sites/ikeja/entries", gate_code(ada.get(today))).status() == 201
    expect ada.post("{today}/delays", delay(200)).status() == 200
    day = correct(ada, 20)
    expect day.text_at("underway.time") == "11:00-12:00" and day.json_at("held_up_until") == "null"
    expect chain(day) == "lekki 12:50-13:50, yaba 14:20-15:20"
  })
}

test "a late correction counts from the delay, and a pass that has run out by then is missed" {
  (later, ikeja, lost) = each((85m, "ikeja 11:20-12:20, ", ""), (150m, "", "1 missed"))
  with_server(() => {
    ada = plan_today()
    expect ada.post("{today}/delays", delay(200)).status() == 200
    move_clock(later)
    day = correct(ada, 20)
    expect chain(day) == "{ikeja}lekki 12:50-13:50, yaba 14:20-15:20"
    expect withdrawals(day).join(", ") == lost
  })
}

test "a correction undoes an emergency's overtaking, or brings it about" {
  with_server(() => {
    ada = plan_today(apapa_hours: "15:30-17:00")
    planned = dispatcher().post("{today}/emergencies", job("apapa"))
    expect planned.text_at("passes.3.time") == "15:30-16:30"
    mistaken = ada.post("{today}/delays", delay(60))
    expect chain(mistaken) == "ikeja 12:00-13:00, lekki 13:30-14:30, apapa 15:30-16:30"
    expect withdrawals(mistaken) == ["3 landlord_hours"]

    day = correct(ada, 20)
    expect chain(day) == "ikeja 11:20-12:20, lekki 12:50-13:50, yaba 14:20-15:20, apapa 15:50-16:50"
    expect not day.contains("emergency went ahead")

    again = correct(ada, 60)
    expect chain(again) == chain(mistaken)
    expect last_change(again).last() == last_change(mistaken).last()
    expect again.contains("emergency went ahead")
  })
}

test "a delay that's corrected to 0 is as if never reported, and a pass that stays keeps its code" {
  with_server(() => {
    (ada, bisi) = (plan_today(), dispatcher())
    open_day(adas_tomorrow, at: "06:00")
    before = bisi.post("{adas_tomorrow}/jobs", job("yaba"))
    expect chain(before) == "yaba 08:00-09:00"

    delayed = ada.post("{adas_tomorrow}/delays", delay(30))
    day = correct(ada, 0, adas_tomorrow)
    expect delayed.text_at("held_up_until") == "07:00" and day.json_at("held_up_until") == "null"
    expect [delayed, day].all(it => it.json_at("passes") == before.json_at("passes"))
    expect last_change(day) == ["A delay of 30 minutes was corrected to 0 minutes."]
  })
}

// Returns the refusal, once it's seen to have left the day and its history as they were.
fn refused_correction(caller: TestClient, minutes: Int) -> Text {
  before = records_of([today])
  reply = correct(caller, minutes)
  expect records_of([today]) == before
  refusal(reply)
}

test "a correction needs a delay as the last change, and changes nothing if it's refused" {
  with_server(() => {
    ada = plan_today()
    expect refused_correction(ada, 20) == "409 no_delay"
    expect ada.post("{today}/delays", delay(20)).status() == 200
    for minutes in [-1, 1441] { expect refused_correction(ada, minutes).starts_with("400") }
    for caller in [engineer("obi"), gate("ikeja")] {
      expect refused_correction(caller, 10).starts_with("403")
    }

    // Neither those nor a refused job is a change to the day.
    expect dispatcher().post("{today}/jobs", job("yaba", 200)).status() == 409
    expect correct(ada, 1440).int_at("passes.size") == 0
    expect correct(ada, 20, adas_tomorrow).status() == 404

    expect dispatcher().delete("{today}/jobs/3").status() == 200
    expect refused_correction(ada, 10) == "409 no_delay"
    move_clock(14h)
    expect refused_correction(ada, 10) == "409 day_over"
  })
}

test "a change to the directory ends the chance to correct only if it changes the day" {
  with_server(() => {
    (ada, bisi) = (plan_today(), dispatcher())
    expect ada.post("{today}/delays", delay(200)).status() == 200
    set_hours("school", "08:00-15:00")
    day = correct(ada, 20)
    expect chain(day) == "ikeja 11:20-12:20, lekki 12:50-13:50"
    expect day.text_at("withdrawn.0.why").ends_with("08:00-15:00.")

    set_travel("ikeja/lekki", 40)
    expect refused_correction(ada, 10) == "409 no_delay"
  })
}

test "after longer hours, correcting a delay to the same number brings back what it withdrew" {
  with_server(() => {
    ada = plan_today()
    delayed = ada.post("{today}/delays", delay(200))
    expect withdrawals(delayed) == ["3 landlord_hours"]
    set_hours("school", "08:00-20:00")
    expect ada.get(today).body == delayed.body

    day = correct(ada, 200)
    expect chain(day) == "ikeja 14:20-15:20, lekki 15:50-16:50, yaba 17:20-18:20"
    expect of_each_pass(day, "code")[..2] == of_each_pass(delayed, "code")
  })
}

test "whatever fails, corrections that are sent together and retried each count once" {
  set_time_limit(2m)
  with_server(() => {
    ada = plan_today(journeys: three_legs)
    expect ada.post("{today}/delays", delay(200)).status() == 200
    senders = [ada, dispatcher()].map(it => it.with_header("idempotency-key", "correction"))
    _ = simulate(() => tasks.map_index(2, at => correct(senders[at], 20 + 20 * at)))
    for at, sender in senders { expect correct(sender, 20 + 20 * at).status() == 200 }

    day = ada.get(today)
    expect ada.get("{today}/history").int_at("changes.size") == 6
    expect [last_change(day)[0], chain(day)]
      == if day.text_at("last_change.by") == "bisi" {
        [
          "A delay of 20 minutes was corrected to 40 minutes.",
          "ikeja 11:40-12:40, lekki 13:10-14:10, yaba 14:40-15:40",
        ]
      } else {
        [
          "A delay of 40 minutes was corrected to 20 minutes.",
          "ikeja 11:20-12:20, lekki 12:50-13:50, yaba 14:20-15:20",
        ]
      }
  })
}
