// Placing a new emergency, and saving one that's waiting.
import server/scenarios { Reply, TestClient, move_clock, power_loss, start }
import ../main { with_server }
import ./api {
  bolas_day, chain, delay, dispatcher, engineer, gate, gate_code, hand_over, job, last_change,
  new_day, of_each_pass, offered, offers_for, records_of, refusal, rows, today, withdrawals,
}
import ./lagos { plan_today, set_travel, three_legs }

with scenarios

// ## Placing a new one

test "an emergency slides the chain, and withdraws what no longer fits" {
  with_server(() => {
    ada = plan_today()
    expect ada.post("{today}/emergencies", job("lekki")).status() == 403
    day = dispatcher().post("{today}/emergencies", job("lekki"))
    expect day.status() == 201 and day.json_at("passes.0.urgent") == "true"
    expect chain(day) == "lekki 11:00-12:00, ikeja 12:30-13:30, lekki 14:00-15:00"
    expect day.text_at("withdrawn.0.reason") == "landlord_hours"
  })
}

test "an emergency near the depot waits for a delay on a longer road, even after a power cut" {
  with_server(() => {
    ada = plan_today()
    set_travel("depot/ikeja", 90)
    move_clock(110m)
    expect ada.post("{today}/delays", delay(60)).text_at("passes.0.time") == "13:00-14:00"

    power_loss()
    start([])
    day = dispatcher().post("{today}/emergencies", job("lekki"))
    expect chain(day) == "lekki 13:00-14:00, ikeja 14:30-15:30, lekki 16:00-17:00"
  })
}

// Gives Ada an emergency, either as a new one or from Bola, whose day starts at its site.
fn send_emergency(site: Str, is_handed_over: Bool) -> Reply {
  bisi = dispatcher()
  if not is_handed_over { return bisi.post("{today}/emergencies", job(site)) }

  _ = engineer("bola")
  expect bisi.post(bolas_day, new_day.replace("depot", site)).status() == 201
  expect bisi.post("{bolas_day}/emergencies", job(site)).status() == 201
  hand_over(bolas_day, 1, "ada")
}

fn emergency_offers(site: Str) -> Reply { offers_for(job(site).replace("}", `,"urgent":true}`)) }

test "an emergency is refused for the journey that its place needs, and doesn't move the day" {
  is_handed_over = each(false, true)
  with_server(() => {
    _ = plan_today(
      apapa_hours: "15:30-17:00",
      journeys: three_legs + ["depot/apapa", "ikeja/apapa"],
    )
    before = records_of([today])
    why = "No travel time has been entered from yaba to apapa."
    expect rows(emergency_offers("apapa"), "refused", ["engineer", "error", "message"])
      == ["ada no_travel_time {why}"]
    refused = send_emergency("apapa", is_handed_over)
    expect refusal(refused) == "409 no_travel_time" and refused.text_at("message") == why
    expect records_of([today]) == before
  })
}

test "an emergency needs no journey but those of its own place" {
  (others, is_handed_over) =
    (each<List<Text>>([], ["depot/apapa", "ikeja/apapa"]), each(false, true))
  with_server(() => {
    ada = plan_today(apapa_hours: "15:30-17:00", journeys: three_legs + others + ["yaba/apapa"])
    codes = of_each_pass(ada.get(today), "code")
    expect offered(emergency_offers("apapa")) == ["ada 15:30-16:30 [] []"]
    expect send_emergency("apapa", is_handed_over).status() < 300
    day = ada.get(today)
    expect chain(day) == "ikeja 11:00-12:00, lekki 12:30-13:30, yaba 14:00-15:00, apapa 15:30-16:30"
    expect of_each_pass(day, "code")[..3] == codes
  })
}

test "a second emergency needs no journey from the depot if it can only follow the first" {
  is_handed_over = each(false, true)
  with_server(() => {
    ada = plan_today(jobs: [], journeys: ["depot/ikeja", "ikeja/lekki"])
    expect chain(send_emergency("ikeja", is_handed_over: false)) == "ikeja 11:00-12:00"
    expect offered(emergency_offers("lekki")) == ["ada 12:30-13:30 [] []"]
    expect send_emergency("lekki", is_handed_over).status() < 300
    expect chain(ada.get(today)) == "ikeja 11:00-12:00, lekki 12:30-13:30"
  })
}

test "a second emergency does need that journey if it could go first" {
  with_server(() => {
    _ = plan_today(jobs: [], apapa_hours: "15:30-17:00", journeys: ["depot/apapa", "apapa/lekki"])
    expect chain(send_emergency("apapa", is_handed_over: false)) == "apapa 15:30-16:30"
    refused = send_emergency("lekki", is_handed_over: false)
    expect refusal(refused) == "409 no_travel_time"
    expect refused.text_at("message") == "No travel time has been entered from depot to lekki."
  })
}

test "an emergency leaves an open pass alone, and those that have run out are missed" {
  (after_ten, is_handed_over) = (each(4h + 5m, 3h + 40m), each(false, true))
  with_server(() => {
    ada = plan_today(apapa_hours: "15:30-17:00")
    code = gate_code(ada.get(today), at: 2)
    move_clock(after_ten)
    expect offered(emergency_offers("apapa")) == ["ada 15:30-16:30 [] [1,2]"]
    expect send_emergency("apapa", is_handed_over).status() < 300
    expect chain(ada.get(today)) == "yaba 14:00-15:00, apapa 15:30-16:30"
    expect withdrawals(ada.get(today)) == ["1 missed", "2 missed"]

    move_clock(20m)
    expect gate("yaba").post("/sites/yaba/entries", code).status() == 201
  })
}

test "an emergency that goes first brings back no pass that has run out" {
  with_server(() => {
    _ = plan_today()
    move_clock(4h + 5m)
    day = send_emergency("lekki", is_handed_over: false)
    expect chain(day) == "lekki 14:35-15:35"
    expect withdrawals(day) == ["1 missed", "2 missed", "3 landlord_hours"]
  })
}

// ## Overtaking

// Returns Ada, who has passes for Ikeja at 11:00, Lekki at 13:30, and an emergency at Yaba at
// 16:00.
fn plan_full_day(climb_at_lekki: Int = 0) -> TestClient {
  jobs = [job("ikeja", 120), job("lekki", 110, climb_at_lekki)]
  ada = plan_today(jobs, yaba_hours: "16:00-17:30")
  expect chain(dispatcher().post("{today}/emergencies", job("yaba")))
    == "ikeja 11:00-13:00, lekki 13:30-15:20, yaba 16:00-17:00"
  ada
}

test "an emergency overtakes as few routine passes as will save it, and keeps its code" {
  with_server(() => {
    ada = plan_full_day()
    before = ada.get(today)
    day = ada.post("{today}/delays", delay(45))
    expect chain(day) == "ikeja 11:45-13:45, yaba 16:00-17:00, lekki 17:30-19:20"
    expect day.json_at("passes.1") == before.json_at("passes.2")
    expect last_change(day)[1..] == [
      "1 moved The pass for ikeja moved from 11:00-13:00 to 11:45-13:45. Its old code is void.",
      "2 moved An emergency went ahead. The pass for lekki moved from 13:30-15:20 to 17:30-19:20. "
        + "Its old code is void.",
    ]
  })
}

test "a pass that's overtaken is withdrawn if it no longer fits, and is told why" {
  with_server(() => {
    day = plan_full_day(climb_at_lekki: 110).post("{today}/delays", delay(45))
    expect chain(day) == "ikeja 11:45-13:45, yaba 16:00-17:00"
    expect day.text_at("withdrawn.0.reason") == "daylight"
    expect last_change(day)[2]
      == "2 withdrawn An emergency went ahead. {day.text_at("withdrawn.0.why")}"
  })
}

test "an emergency overtakes nothing if it can just slide, or if no place saves it" {
  (minutes, passes, overtaken) = each(
    (20, "ikeja 11:20-13:20, lekki 13:50-15:40, yaba 16:10-17:10", 0),
    (200, "yaba 16:00-17:00, ikeja 17:30-19:30, lekki 20:00-21:50", 2),
    (331, "ikeja 16:31-18:31, lekki 19:01-20:51", 0),
  )
  with_server(() => {
    day = plan_full_day().post("{today}/delays", delay(minutes))
    expect chain(day) == passes
    expect last_change(day).count(notice => notice.contains("emergency went ahead")) == overtaken
    if minutes == 331 { expect day.text_at("withdrawn.0.reason") == "landlord_hours" }
  })
}

test "a waiting emergency overtakes to keep its time, so that a new one can start sooner" {
  with_server(() => {
    before = plan_full_day().get(today)
    day = dispatcher().post("{today}/emergencies", job("epe"))
    expect chain(day) == "epe 11:00-12:00, ikeja 12:30-14:30, yaba 16:00-17:00, lekki 17:30-19:20"
    expect day.json_at("passes.2") == before.json_at("passes.2")
    expect last_change(day).map(notice => notice.contains("emergency went ahead"))
      == [false, false, false, true]
  })
}
