// Reporting a delay.
import tasks
import server/scenarios { Reply, TestClient, move_clock }
import ../main { with_server }
import ./api { chain, delay, dispatcher, engineer, job, today }
import ./lagos { plan_today, three_legs }

with scenarios

test "a delay slides the chain, and says why it withdrew a pass" {
  with_server(() => {
    ada = plan_today([job("ikeja"), job("lekki", climb_minutes: 45), job("yaba")])
    day = ada.post("{today}/delays", delay(75))
    expect chain(day) == "ikeja 12:15-13:15, lekki 13:45-14:45"
    expect day.text_at("withdrawn.0.why")
      == "The job takes 60 minutes and can't start before 15:15, but the landlord's hours are 08:00-16:00."
    expect ada.post("{today}/delays", delay(241)).text_at("withdrawn.1.why")
      == "The climb takes 45 minutes and can't start before 17:46, which leaves too little daylight "
        + "within the landlord's hours. Dusk is at 18:30."
    expect engineer("obi").post("{today}/delays", delay(5)).status() == 403
    expect ada.post("{today}/delays", delay(each(0, -5, 1441))).status() == 400
  })
}

fn report_delay(ada: TestClient, attempt: Int) -> Reply {
  ada.with_header("idempotency-key", "key-{attempt}").post("{today}/delays", delay(10))
}

test "whatever fails, delays that are sent together and then retried each count once" {
  with_server(() => {
    ada = plan_today(journeys: three_legs)
    _ = simulate(() => tasks.map_index(3, attempt => report_delay(ada, attempt)))
    for attempt in 0..3 { expect report_delay(ada, attempt).status() == 200 }
    expect chain(ada.get(today)) == "ikeja 11:30-12:30, lekki 13:00-14:00, yaba 14:30-15:30"
  })
}

// ## Waiting for a landlord

test "a wait absorbs small delays, which hold up an emergency only until they're over" {
  with_server(() => {
    ada = plan_today([job("yaba")], yaba_hours: "16:00-17:30")
    before = ada.get(today)
    for until in ["11:10", "11:20"] {
      day = ada.post("{today}/delays", delay(10))
      expect day.json_at("passes") == before.json_at("passes")
      expect day.text_at("held_up_until") == until
    }

    day = dispatcher().post("{today}/emergencies", job("ikeja"))
    expect chain(day) == "ikeja 11:20-12:20, yaba 16:00-17:00"
    expect day.json_at("passes.1") == before.json_at("passes.0")
    expect before.json_at("held_up_until") == "null"
  })
}

test "a delay counts from when the engineer could arrive, or from the pass if that's earlier" {
  (after_ten, time, until) = each(
    (5h, "16:00-17:00", "15:50"),
    (5h + 20m, "16:10-17:10", "16:10"),
    (5h + 40m, "16:20-17:20", "16:20"),
  )
  with_server(() => {
    ada = plan_today([job("yaba")], yaba_hours: "16:00-17:30")
    move_clock(after_ten)
    day = ada.post("{today}/delays", delay(20))
    expect chain(day) == "yaba {time}" and day.text_at("held_up_until") == until
  })
}
