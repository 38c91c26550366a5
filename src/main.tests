// These tests run the real server on a simulated network, disk and clock.
import json
import tasks
import server/access_test { Customer }
import server/request_search
import server/scenarios {
  Reply, TestClient, anonymous, as_user, kill, move_clock, power_loss, start,
}
import server/two_worlds
import ./scenes/api {
  adas_tomorrow, bolas_day, chain, chidis_day, correct, day_of, delay, dispatcher, engineer, gate,
  gate_code, hand_over, job, key_holder, last_change, new_day, of_each_pass, offered, offers_for,
  records_of, refusal, rows, today, unplaced_jobs, withdrawals,
}
import ./scenes/lagos {
  add_site, four_days, open_day, plan_three_engineers, plan_today, set_hours, set_travel,
}

with scenarios

fn with_server(scene: fn()) {
  scenarios.run(main, settings: ["DISPATCHERS=bisi:a-token-for-the-tests"], scene)
}

// ## The directory

test "only a dispatcher enters a landlord's hours, which have to be in order" {
  with_server(() => {
    hours = `{"hours":["08:00-12:00","14:00-17:00"],"sunday":[]}`
    expect dispatcher().put("/landlords/church", hours).body.trim() == hours
    expect anonymous().put("/landlords/church", hours).status() == 401
    for bad in [`{"hours":["08:00-12:00","11:00-17:00"]}`, `{"hours":["8-5"]}`, `{}`] {
      expect dispatcher().put("/landlords/church", bad).status() == 400
    }
  })
}

test "a site needs a known landlord, and a label for each cabinet" {
  with_server(() => {
    bisi = dispatcher()
    site = `{"landlord":"ihs","cabinets":[{"label":"a","carrier":"mtn"}]}`
    expect bisi.put("/sites/ikeja", site).text_at("field") == "landlord"
    expect bisi.put("/landlords/ihs", `{"hours":["06:00-22:00"]}`).status() == 200
    expect bisi.put("/sites/ikeja", site).status() == 200
    expect bisi.put("/sites/ikeja", site.replace("mtn", "MTN")).status() == 400
    expect bisi.put("/sites/ikeja", site.replace("}]", `},{"label":"a","carrier":"glo"}]`)).status()
      == 400
    expect bisi.get("/sites/ikeja").body.trim() == site
    expect bisi.get("/landlords/ihs").text_at("hours.0") == "06:00-22:00"
  })
}

test "the way back takes as long as the way there, until it has its own time" {
  with_server(() => {
    bisi = dispatcher()
    expect bisi.get("/travel/yaba/ikeja").status() == 404
    expect bisi.put("/travel/ikeja/yaba", `{"minutes":30}`).status() == 200
    expect bisi.get("/travel/yaba/ikeja").int_at("minutes") == 30
    expect bisi.put("/travel/yaba/ikeja", `{"minutes":55}`).status() == 200
    expect bisi.get("/travel/yaba/ikeja").int_at("minutes") == 55
    expect bisi.get("/travel/ikeja/yaba").int_at("minutes") == 30
    expect bisi.put("/travel/yaba/yaba", `{"minutes":5}`).status() == 400
    expect bisi.put("/travel/yaba/ikeja", `{"minutes":0}`).status() == 400
  })
}

// ## Keys

test "a key signs in until it's replaced or revoked, and doesn't make a dispatcher" {
  with_server(() => {
    _ = plan_today(jobs: [])
    path = each("/engineers/ada", "/sites/ikeja")
    first = key_holder("first", path)
    expect first.get("/landlords/ihs").status() == 403
    expect first.post("{path}/key", "").status() == 403
    expect first.delete("{path}/key").status() == 403
    expect anonymous().post("{path}/key", "").status() == 401

    second = key_holder("second", path)
    expect first.get("/landlords/ihs").status() == 401
    expect second.get("/landlords/ihs").status() == 403

    expect dispatcher().delete("{path}/key").status() == 204
    expect second.get("/landlords/ihs").status() == 401
    expect dispatcher().delete("{path}/key").status() == 404
    expect dispatcher().post("/sites/nowhere/key", "").status() == 404
  })
}

// ## Planning a day

test "an engineer gets a pass and a code for each job, and they survive a power cut" {
  with_server(() => {
    ada = plan_today([job("ikeja"), job("lekki", climb_minutes: 45), job("yaba")])
    day = ada.get(today)
    expect chain(day) == "ikeja 11:00-12:00, lekki 12:30-13:30, yaba 14:00-15:00"
    expect day.json_at("passes.0.cabinets") == `["a"]`
    expect day.json_at("passes.0.climbing") == "null"
    expect day.text_at("passes.1.climbing") == "12:30-13:30"
    expect day.text_at("passes.0.code").size == 8

    power_loss()
    start([])
    expect ada.get(today).body == day.body
  })
}

test "a job that doesn't fit is refused with the reason, and nothing changes" {
  with_server(() => {
    ada = plan_today()
    before = ada.get(today).body
    refused = dispatcher().post("{today}/jobs", job("yaba", minutes: 61))
    expect refused.status() == 409 and refused.text_at("error") == "landlord_hours"
    expect refused.text_at("message")
      == "The job takes 61 minutes and can't start before 15:00, but the landlord's hours are 08:00-16:00."
    expect dispatcher().post("{today}/jobs", job("nowhere")).text_at("error") == "no_cabinets"
    expect dispatcher().post("{today}/jobs", job("ikeja", climb_minutes: 61)).status() == 400
    expect ada.get(today).body == before
  })
}

test "a day is opened once, for an engineer who has a key, and not in the past" {
  with_server(() => {
    _ = plan_today()
    bisi = dispatcher()
    expect bisi.post(today, new_day).text_at("error") == "day_exists"
    expect bisi.post("/engineers/obi/days/2027-03-01", new_day).text_at("error") == "no_key"
    expect bisi.post("/engineers/ada/days/2027-02-28", new_day).text_at("error") == "day_over"
    expect bisi.post("/engineers/ada/days/2027-03-02/jobs", job("ikeja")).status() == 404
  })
}

test "a day's codes are shown only to its engineer and to dispatchers" {
  with_server(() => {
    ada = plan_today()
    expect dispatcher().get(today).body == ada.get(today).body
    expect engineer("obi").get(today).status() == 403
    expect gate("ikeja").get(today).status() == 403
    expect ada.post("{today}/jobs", job("ikeja")).status() == 403
  })
}

// ## Changes to the directory

test "a longer journey slides the passes after it, and only those get new codes" {
  with_server(() => {
    ada = plan_today()
    before = ada.get(today)
    set_travel("lekki/yaba", 50)
    after = ada.get(today)
    expect chain(after) == "ikeja 11:00-12:00, lekki 12:30-13:30, yaba 14:20-15:20"
    expect after.text_at("passes.1.code") == before.text_at("passes.1.code")
    expect after.text_at("passes.2.code") != before.text_at("passes.2.code")
  })
}

test "a landlord who closes for a weekday withdraws that day's passes, and no other day's" {
  with_server(() => {
    ada = plan_today()
    open_day(adas_tomorrow)
    expect dispatcher().post("{adas_tomorrow}/jobs", job("yaba")).status() == 201

    hours = `{"hours":["08:00-16:00"],"tuesday":[]}`
    expect dispatcher().put("/landlords/school", hours).status() == 200
    expect ada.get(today).int_at("passes.size") == 3
    expect ada.get(adas_tomorrow).int_at("passes.size") == 0
    expect ada.get(adas_tomorrow).text_at("withdrawn.0.why")
      == "The landlord lets nobody into yaba that day."
  })
}

test "a pass follows its carrier's cabinets" {
  with_server(() => {
    ada = plan_today()
    before = ada.get(today)
    site =
      `{"landlord":"ihs","cabinets":[{"label":"a","carrier":"glo"},{"label":"c","carrier":"mtn"}]}`
    expect dispatcher().put("/sites/ikeja", site).status() == 200
    after = ada.get(today)
    expect after.json_at("passes.0.cabinets") == `["c"]`
    expect after.text_at("passes.0.code") != before.text_at("passes.0.code")

    expect dispatcher().put("/sites/ikeja", site.replace("mtn", "glo")).status() == 200
    expect ada.get(today).text_at("withdrawn.0.reason") == "no_cabinets"
  })
}

// ## Delays

test "a delay slides the chain, and says why it withdrew a pass" {
  with_server(() => {
    ada = plan_today([job("ikeja"), job("lekki", climb_minutes: 45), job("yaba")])
    day = ada.post("{today}/delays", delay(75))
    expect chain(day) == "ikeja 12:15-13:15, lekki 13:45-14:45"
    expect day.text_at("withdrawn.0.why")
      == "The job takes 60 minutes and can't start before 15:15, but the landlord's hours are 08:00-16:00."
    expect ada.post("{today}/delays", delay(241)).text_at("withdrawn.1.why")
      == "The climb takes 45 minutes and can't start before 17:46, which leaves too little daylight "
        + "within the landlord's hours. Dusk is at 18:30."
    expect engineer("obi").post("{today}/delays", delay(5)).status() == 403
    expect ada.post("{today}/delays", delay(each(0, -5, 1441))).status() == 400
  })
}

fn report_delay(ada: TestClient, attempt: Int) -> Reply {
  ada.with_header("idempotency-key", "key-{attempt}").post("{today}/delays", delay(10))
}

test "whatever fails, delays that are sent together and then retried each count once" {
  with_server(() => {
    ada = plan_today()
    _ = simulate(() => tasks.map_index(3, attempt => report_delay(ada, attempt)))
    for attempt in 0..3 { expect report_delay(ada, attempt).status() == 200 }
    expect chain(ada.get(today)) == "ikeja 11:30-12:30, lekki 13:00-14:00, yaba 14:30-15:30"
  })
}

// ## Waiting for a landlord

test "a wait absorbs small delays, which hold up an emergency only until they're over" {
  with_server(() => {
    ada = plan_today([job("yaba")], yaba_hours: "16:00-17:30")
    before = ada.get(today)
    for until in ["11:10", "11:20"] {
      day = ada.post("{today}/delays", delay(10))
      expect day.json_at("passes") == before.json_at("passes")
      expect day.text_at("held_up_until") == until
    }

    day = dispatcher().post("{today}/emergencies", job("ikeja"))
    expect chain(day) == "ikeja 11:20-12:20, yaba 16:00-17:00"
    expect day.json_at("passes.1") == before.json_at("passes.0")
    expect before.json_at("held_up_until") == "null"
  })
}

test "a delay counts from when the engineer could arrive, or from the pass if that's earlier" {
  (after_ten, time, until) = each(
    (5h, "16:00-17:00", "15:50"),
    (5h + 20m, "16:10-17:10", "16:10"),
    (5h + 40m, "16:20-17:20", "16:20"),
  )
  with_server(() => {
    ada = plan_today([job("yaba")], yaba_hours: "16:00-17:30")
    move_clock(after_ten)
    day = ada.post("{today}/delays", delay(20))
    expect chain(day) == "yaba {time}" and day.text_at("held_up_until") == until
  })
}

// ## Overtaking

// Returns Ada, who has passes for Ikeja at 11:00, Lekki at 13:30, and an emergency at Yaba at
// 16:00.
fn plan_full_day(climb_at_lekki: Int = 0) -> TestClient {
  jobs = [job("ikeja", 120), job("lekki", 110, climb_at_lekki)]
  ada = plan_today(jobs, yaba_hours: "16:00-17:30")
  expect chain(dispatcher().post("{today}/emergencies", job("yaba")))
    == "ikeja 11:00-13:00, lekki 13:30-15:20, yaba 16:00-17:00"
  ada
}

test "an emergency overtakes as few routine passes as will save it, and keeps its code" {
  with_server(() => {
    ada = plan_full_day()
    before = ada.get(today)
    day = ada.post("{today}/delays", delay(45))
    expect chain(day) == "ikeja 11:45-13:45, yaba 16:00-17:00, lekki 17:30-19:20"
    expect day.json_at("passes.1") == before.json_at("passes.2")
    expect last_change(day)[1..] == [
      "1 moved The pass for ikeja moved from 11:00-13:00 to 11:45-13:45. Its old code is void.",
      "2 moved An emergency went ahead. The pass for lekki moved from 13:30-15:20 to 17:30-19:20. "
        + "Its old code is void.",
    ]
  })
}

test "a pass that's overtaken is withdrawn if it no longer fits, and is told why" {
  with_server(() => {
    day = plan_full_day(climb_at_lekki: 110).post("{today}/delays", delay(45))
    expect chain(day) == "ikeja 11:45-13:45, yaba 16:00-17:00"
    expect day.text_at("withdrawn.0.reason") == "daylight"
    expect last_change(day)[2]
      == "2 withdrawn An emergency went ahead. {day.text_at("withdrawn.0.why")}"
  })
}

test "an emergency overtakes nothing if it can just slide, or if no place saves it" {
  (minutes, passes, overtaken) = each(
    (20, "ikeja 11:20-13:20, lekki 13:50-15:40, yaba 16:10-17:10", 0),
    (200, "yaba 16:00-17:00, ikeja 17:30-19:30, lekki 20:00-21:50", 2),
    (331, "ikeja 16:31-18:31, lekki 19:01-20:51", 0),
  )
  with_server(() => {
    day = plan_full_day().post("{today}/delays", delay(minutes))
    expect chain(day) == passes
    expect last_change(day).count(notice => notice.contains("emergency went ahead")) == overtaken
    if minutes == 331 { expect day.text_at("withdrawn.0.reason") == "landlord_hours" }
  })
}

test "a waiting emergency overtakes to keep its time, so that a new one can start sooner" {
  with_server(() => {
    before = plan_full_day().get(today)
    day = dispatcher().post("{today}/emergencies", job("epe"))
    expect chain(day) == "epe 11:00-12:00, ikeja 12:30-14:30, yaba 16:00-17:00, lekki 17:30-19:20"
    expect day.json_at("passes.2") == before.json_at("passes.2")
    expect last_change(day).map(notice => notice.contains("emergency went ahead"))
      == [false, false, false, true]
  })
}

// ## Ways round

// Returns Ada, who has passes for Ikeja at 11:00, Lekki at 12:30, Epe at 14:00 and Yaba at 16:00.
// Only those four journeys have been entered.
fn plan_four_stops() -> TestClient {
  plan_today(
    [job("ikeja"), job("lekki"), job("epe"), job("yaba")],
    yaba_hours: "16:00-17:30",
    journeys: ["depot/ikeja", "ikeja/lekki", "lekki/epe", "epe/yaba"],
  )
}

test "the passes after a canceled stop go by way of it, but a new job can't" {
  with_server(() => {
    ada = plan_four_stops()
    codes = of_each_pass(ada.get(today), "code")
    day = dispatcher().delete("{today}/jobs/2")
    expect chain(day) == "ikeja 11:00-12:00, epe 14:00-15:00, yaba 16:00-17:00"
    expect of_each_pass(day, "code") == [codes[0], codes[2], codes[3]]
    expect of_each_pass(day, "by_way_of") == ["[]", `["lekki"]`, "[]"]

    refused = dispatcher().post("{today}/jobs", job("ikeja"))
    expect refused.text_at("message") == "No travel time has been entered from yaba to ikeja."
    expect ada.get(today).body == day.body
  })
}

test "a way round follows each leg's time, and only a pass that moves gets a new code" {
  with_server(() => {
    (ada, bisi) = (plan_four_stops(), dispatcher())
    codes = of_each_pass(bisi.delete("{today}/jobs/2"), "code")
    set_travel("ikeja/yaba", 29)
    expect of_each_pass(ada.get(today), "by_way_of") == ["[]", `["yaba"]`, "[]"]
    expect of_each_pass(ada.get(today), "code") == codes

    for leg in ["ikeja/yaba", "lekki/epe"] { set_travel(leg, 100) }

    expect chain(ada.get(today)) == "ikeja 11:00-12:00, epe 14:10-15:10, yaba 16:00-17:00"
  })
}

test "a way round outlasts a restart, until the journey gets a time of its own" {
  with_server(() => {
    ada = plan_four_stops()
    expect dispatcher().delete("{today}/jobs/2").status() == 200
    kill()
    start([])
    expect chain(ada.post("{today}/delays", delay(75)))
      == "ikeja 12:15-13:15, epe 14:15-15:15, yaba 16:00-17:00"

    set_travel("ikeja/epe", 80)
    day = ada.get(today)
    expect chain(day) == "ikeja 12:15-13:15, epe 14:35-15:35, yaba 16:05-17:05"
    expect of_each_pass(day, "by_way_of") == ["[]", "[]", "[]"]
  })
}

// ## At the gate

test "a guard lets the engineer in, sees what the pass allows, and signs them out" {
  with_server(() => {
    (ada, guard) = (plan_today(), gate("ikeja"))
    code = gate_code(ada.get(today))
    expect guard.post("/sites/ikeja/entries", code).text_at("error") == "too_early"

    move_clock(65m)
    expect guard.post("/sites/lekki/entries", code).status() == 403
    expect ada.post("/sites/ikeja/entries", code).status() == 403
    expect gate("lekki").post("/sites/lekki/entries", code).text_at("error") == "unknown_code"
    entry = guard.post("/sites/ikeja/entries", code)
    expect entry.body.trim()
      == `{"date":"2027-03-01","engineer":"ada","job":1,"site":"ikeja",`
        + `"carrier":"mtn","urgent":false,"note":"","time":"11:00-12:00","climbing":null,"cabinets":["a"],"entered":"11:05"}`
    expect guard.get("/sites/ikeja/visits").json_at("visits.0") == entry.body.trim()

    move_clock(70m)
    expect guard.post("/sites/ikeja/exits", `{"engineer":"obi"}`).text_at("error") == "not_inside"
    expect guard.post("/sites/ikeja/exits", `{"engineer":"ada"}`).status() == 204
    expect guard.get("/sites/ikeja/visits").int_at("visits.size") == 0
    expect ada.get(today).text_at("finished.0.left") == "12:15"
    expect chain(ada.get(today)) == "lekki 12:45-13:45, yaba 14:15-15:15"
  })
}

test "a replaced pass's code is void, even after a restart and within both passes' times" {
  with_server(() => {
    (ada, guard) = (plan_today(), gate("ikeja"))
    old_code = gate_code(ada.get(today))
    new_code = gate_code(ada.post("{today}/delays", delay(10)))
    kill()
    start([])
    move_clock(90m)
    expect guard.post("/sites/ikeja/entries", old_code).text_at("error") == "void_code"
    expect guard.post("/sites/ikeja/entries", new_code).status() == 201
  })
}

test "a code is no good on another date, but a visit can be signed out on one" {
  with_server(() => {
    (ada, guard) = (plan_today(), gate("ikeja"))
    move_clock(1h)
    expect guard.post("/sites/ikeja/entries", gate_code(ada.get(today))).status() == 201

    move_clock(24h + 90m)
    code = gate_code(ada.get(today))
    expect gate("lekki").post("/sites/lekki/entries", code).text_at("error") == "too_late"
    expect guard.post("/sites/ikeja/exits", `{"engineer":"ada"}`).status() == 204
    expect ada.get(today).text_at("finished.0.left") == "12:30 (1 day later)"
  })
}

test "when an entry races a delay, either the visit stands or the code is void" {
  with_server(() => {
    (ada, guard) = (plan_today(), gate("ikeja"))
    code = gate_code(ada.get(today))
    move_clock(1h)
    replies = simulate(only: [], () => tasks.map_index(3, at => {
      if at == 1 {
        ada.post("{today}/delays", delay(20))
      } else {
        guard.post("/sites/ikeja/entries", code)
      }
    }))

    day = ada.get(today)
    entries = replies.count(reply => reply.status() == 201)
    if day.json_at("underway") == "null" {
      expect entries == 0
      expect chain(day) == "ikeja 11:20-12:20, lekki 12:50-13:50, yaba 14:20-15:20"
    } else {
      expect entries == 1 and day.text_at("underway.time") == "11:00-12:00"
      expect chain(day) == "lekki 12:50-13:50, yaba 14:20-15:20"
    }
  })
}

// ## Emergencies

test "an emergency slides the chain, and withdraws what no longer fits" {
  with_server(() => {
    ada = plan_today()
    expect ada.post("{today}/emergencies", job("lekki")).status() == 403
    day = dispatcher().post("{today}/emergencies", job("lekki"))
    expect day.status() == 201 and day.json_at("passes.0.urgent") == "true"
    expect chain(day) == "lekki 11:00-12:00, ikeja 12:30-13:30, lekki 14:00-15:00"
    expect day.text_at("withdrawn.0.reason") == "landlord_hours"
  })
}

test "an emergency near the depot waits for a delay on a longer road, even after a power cut" {
  with_server(() => {
    ada = plan_today()
    set_travel("depot/ikeja", 90)
    move_clock(110m)
    expect ada.post("{today}/delays", delay(60)).text_at("passes.0.time") == "13:00-14:00"

    power_loss()
    start([])
    day = dispatcher().post("{today}/emergencies", job("lekki"))
    expect chain(day) == "lekki 13:00-14:00, ikeja 14:30-15:30, lekki 16:00-17:00"
  })
}

// ## Daylight

test "an earlier dusk replaces a climbing pass, and then withdraws it" {
  with_server(() => {
    before = plan_today([job("ikeja"), job("lekki", climb_minutes: 45), job("yaba")]).get(today)
    day = dispatcher().put("{today}/daylight", `{"daylight":"06:30-13:15"}`)
    expect chain(day) == chain(before) and day.text_at("passes.1.climbing") == "12:30-13:15"
    expect day.text_at("passes.1.code") != before.text_at("passes.1.code")

    darker = dispatcher().put("{today}/daylight", `{"daylight":"06:30-13:14"}`)
    expect chain(darker) == "ikeja 11:00-12:00, yaba 14:00-15:00"
    expect darker.text_at("withdrawn.0.reason") == "daylight"
  })
}

// ## Canceling and replanning

test "undoing a mistaken delay restores the times, and not the old codes" {
  with_server(() => {
    (ada, guard) = (plan_today(), gate("ikeja"))
    before = ada.get(today)
    expect ada.post("{today}/delays", delay(900)).int_at("withdrawn.size") == 3
    day = dispatcher().put("{today}/plan", `{"from":"depot","at":"10:30","jobs":[1,2,3]}`)
    expect chain(day) == chain(before) and day.int_at("withdrawn.size") == 0

    move_clock(1h)
    expect guard.post("/sites/ikeja/entries", gate_code(before)).text_at("error") == "void_code"
    expect dispatcher().delete("{today}/jobs/1").text_at("withdrawn.0.reason") == "canceled"
    expect guard.post("/sites/ikeja/entries", gate_code(day)).text_at("error") == "void_code"
  })
}

test "a day that's over, or whose engineer has no key, takes a cancel and no other change" {
  is_over = each(true, false)
  with_server(() => {
    (_, bisi) = (plan_today(), dispatcher())
    if is_over { move_clock(21h) } else { expect bisi.delete("/engineers/ada/key").status() == 204 }
    day = bisi.delete("{today}/jobs/2")
    expect chain(day) == "" and last_change(day)[0] == "Job 2 was canceled."
    expect withdrawals(day).sorted()
      == if is_over {
        ["1 missed", "2 canceled", "3 missed"]
      } else {
        ["1 key_revoked", "2 canceled", "3 key_revoked"]
      }

    expect bisi.delete("{today}/jobs/2").text_at("error") == "no_pass"
    for (method, path, body) in [
      ("POST", "jobs", job("ikeja")),
      ("POST", "emergencies", job("ikeja")),
      ("POST", "delays", delay(5)),
      ("PUT", "delays/last", delay(5)),
      ("PUT", "plan", `{"from":"depot","at":"10:30","jobs":[1]}`),
      ("PUT", "daylight", `{"daylight":"06:30-13:15"}`),
    ] {
      expect bisi.call(method, "{today}/{path}", body).text_at("error")
        == if is_over { "day_over" } else { "no_key" }
    }
  })
}

// ## A lost phone, and an engineer who leaves

test "a new key brings new codes for the same passes" {
  with_server(() => {
    (lost_phone, guard) = (plan_today(), gate("ikeja"))
    before = lost_phone.get(today)
    day = engineer("ada").get(today)
    expect chain(day) == chain(before)

    move_clock(1h)
    expect guard.post("/sites/ikeja/entries", gate_code(before)).text_at("error") == "void_code"
    expect guard.post("/sites/ikeja/entries", gate_code(day)).status() == 201
  })
}

// The caller is signed in as soon as the headers arrive, and the handler runs once the body has.
test "a request that is held open gets nothing once its key has been replaced" {
  (holder, method, path) = each(
    ("/engineers/ada", "GET", "{today}"),
    ("/engineers/ada", "GET", "{today}/history"),
    ("/engineers/ada", "POST", "{today}/delays"),
    ("/engineers/ada", "PUT", "{today}/delays/last"),
    ("/sites/ikeja", "GET", "/sites/ikeja/visits"),
  )
  with_server(() => {
    _ = plan_today()
    thief = key_holder("thief", holder).with_slow_body(1s)
    replies = tasks.map_index(2, at => {
      if at == 0 { return thief.call(method, path, delay(5)) }
      scenarios.wait(500ms)
      dispatcher().post("{holder}/key", "")
    })

    expect replies[1].status() == 201
    expect replies[0].status() == 401 and replies[0].text_at("error") == "key_revoked"
  })
}

test "revoking an engineer's key withdraws their passes, and nobody else's" {
  with_server(() => {
    (ada, bisi) = (plan_today(), dispatcher())
    code = gate_code(ada.get(today))
    (obi, obis_day) = (engineer("obi"), "/engineers/obi/days/2027-03-01")
    open_day(obis_day)
    before = bisi.post("{obis_day}/jobs", job("ikeja"))
    expect bisi.delete("/engineers/ada/key").status() == 204

    move_clock(1h)
    expect gate("ikeja").post("/sites/ikeja/entries", code).text_at("error") == "void_code"
    expect bisi.get(today).text_at("withdrawn.2.reason") == "key_revoked"
    expect bisi.post("{today}/jobs", job("ikeja")).text_at("error") == "no_key"
    expect obi.get(obis_day).body == before.body
  })
}

// ## Which days are open

// The proofs take the store's word for which days these are.
test "a change to the directory or a key reaches each day from today on, by Nigerian midnight" {
  (later, is_over) = each((13h + 55m, false), (14h + 5m, true))
  (method, path, body) = each(
    ("PUT", "/landlords/ihs", `{"hours":[]}`),
    ("POST", "/engineers/ada/key", ""),
    ("DELETE", "/engineers/ada/key", ""),
  )
  with_server(() => {
    (_, bisi) = (plan_today(), dispatcher())
    days = ["2027-03-01", "2027-03-02", "2028-01-01"].map(date => "/engineers/ada/days/{date}")
    for day in days[1..] {
      open_day(day)
      expect bisi.post("{day}/jobs", job("ikeja")).status() == 201
    }

    codes = days.map(day => bisi.get(day).text_at("passes.0.code"))
    move_clock(later)
    expect bisi.call(method, path, body).status() < 300
    expect List.filled_by(3, at => bisi.get(days[at]).contains(codes[at]))
      == [is_over, false, false]
  })
}

// ## History

test "each change says what caused it, and what it did to each pass" {
  with_server(() => {
    ada = plan_today([job("ikeja"), job("lekki", climb_minutes: 45), job("yaba")])
    expect last_change(ada.get(today))
      == ["A job was added at yaba.", "3 issued The pass for yaba is for 14:00-15:00."]
    day = ada.post("{today}/delays", `{"minutes":75,"note":"go-slow on the bridge"}`)
    expect last_change(day) == [
      "A delay of 75 minutes was reported: go-slow on the bridge",
      "1 moved The pass for ikeja moved from 11:00-12:00 to 12:15-13:15. Its old code is void.",
      "2 moved The pass for lekki moved from 12:30-13:30 to 13:45-14:45, and climbing is allowed "
        + "for 13:45-14:45. Its old code is void.",
      "3 withdrawn {day.text_at("withdrawn.0.why")}",
    ]

    darker = dispatcher().put("{today}/daylight", `{"daylight":"06:30-14:30"}`)
    expect last_change(darker)[1]
      == "2 reissued The pass for lekki is still for 13:45-14:45, and "
        + "climbing is allowed for 13:45-14:30. Its old code is void."

    move_clock(4h)
    expect gate("lekki").post("/sites/lekki/entries", gate_code(darker, at: 1)).status() == 201
    expect last_change(ada.get(today)) == [
      "The engineer was let into lekki.",
      "1 withdrawn The pass for 12:15-13:15 ran out without being used.",
    ]

    expect last_change(dispatcher().put("{today}/daylight", `{"daylight":"06:30-14:10"}`))[1]
      == "2 climbing_cut The visit stays as it is, but climbing is allowed for 13:45-14:10."

    record = ada.get("{today}/history")
    expect List.filled_by(record.int_at("changes.size"), at => record.text_at("changes.{at}.by"))
      == ["bisi", "bisi", "bisi", "engineer:ada", "bisi", "gate:lekki", "bisi"]
  })
}

test "a dispatcher lists a date's days, in pages" {
  with_server(() => {
    for number in 100..151 {
      _ = engineer("e{number}")
      expect dispatcher().post("/engineers/e{number}/days/2027-03-01", new_day).status() == 201
    }

    first = dispatcher().get("/days/2027-03-01")
    expect first.int_at("days.size") == 50
    second = dispatcher().get("/days/2027-03-01?from={first.text_at("next")}")
    expect second.int_at("days.size") == 1 and second.text_at("days.0.engineer") == "e150"
    expect dispatcher().get("/days/2027-03-02").int_at("days.size") == 0
    expect engineer("e100").get("/days/2027-03-01").status() == 403
  })
}

// ## Unplaced jobs

test "a withdrawn job is unplaced until a replan gives it a pass, or it's canceled" {
  with_server(() => {
    (ada, bisi) =
      (plan_today([job("ikeja"), job("lekki", climb_minutes: 45), job("yaba")]), dispatcher())
    expect bisi.get("/unplaced").body.trim() == `{"jobs":[]}`
    day = ada.post("{today}/delays", delay(320))
    kill()
    start([])
    expect unplaced_jobs() == ["ada 2 daylight", "ada 3 landlord_hours"]
    expect bisi.get("/unplaced").json_at("jobs.0")
      == `{"date":"2027-03-01","engineer":"ada","job":2,"site":"lekki","carrier":"mtn","minutes":60,`
        + `"climb_minutes":45,"note":"","urgent":false,"reason":"daylight","why":`
        + day.json_at("withdrawn.0.why")
        + "}"

    expect bisi.put("{today}/plan", `{"from":"depot","at":"15:00","jobs":[2,3,1]}`).status() == 200
    expect unplaced_jobs() == ["ada 3 landlord_hours"]
    expect bisi.delete("{today}/jobs/3").status() == 200
    expect unplaced_jobs() == []
  })
}

test "a pass is unplaced from the minute that it runs out, until a change slides it" {
  with_server(() => {
    ada = plan_today()
    before = records_of([today])
    move_clock(119m)
    expect unplaced_jobs() == []
    move_clock(1m)
    expect unplaced_jobs() == ["ada 1 missed"] and records_of([today]) == before

    expect chain(ada.post("{today}/delays", delay(15))) == "ikeja 12:15-13:15, lekki 13:45-14:45"
    expect unplaced_jobs() == ["ada 3 landlord_hours"]
    move_clock(8h)
    expect unplaced_jobs() == ["ada 1 missed", "ada 2 missed", "ada 3 landlord_hours"]
  })
}

test "a pass that has run out is unplaced in the same way before and after Nigerian midnight" {
  with_server(() => {
    _ = plan_today()
    move_clock(13h + 55m)
    before = dispatcher().get("/unplaced").body
    move_clock(10m)
    expect unplaced_jobs() == ["ada 1 missed", "ada 2 missed", "ada 3 missed"]
    expect dispatcher().get("/unplaced").body == before
    expect dispatcher().get("/unplaced").text_at("jobs.0.why")
      == "The pass for 11:00-12:00 ran out without being used."
  })
}

test "on a past day that was never signed out, a cancel changes why the other jobs are unplaced" {
  with_server(() => {
    ada = plan_today()
    move_clock(1h)
    expect gate("ikeja").post("/sites/ikeja/entries", gate_code(ada.get(today))).status() == 201
    move_clock(20h)
    expect unplaced_jobs() == ["ada 2 missed", "ada 3 missed"]
    expect dispatcher().delete("{today}/jobs/2").status() == 200
    expect unplaced_jobs() == ["ada 3 landlord_hours"]
  })
}

test "unplaced jobs come 50 at a time, and none is skipped as others leave the list" {
  with_server(() => {
    (_, bisi) = (plan_today(jobs: []), dispatcher())
    open_day(adas_tomorrow)
    for day in [today, adas_tomorrow] {
      for _ in 0..26 {
        expect bisi.post("{day}/jobs", job("ikeja", 5)).status() == 201
      }
    }

    expect bisi.delete("/engineers/ada/key").status() == 204
    first = bisi.get("/unplaced")
    expect first.int_at("jobs.size") == 50 and bisi.get("/unplaced?from=junk").body == first.body
    expect bisi.delete("{adas_tomorrow}/jobs/24").status() == 200
    second = bisi.get("/unplaced?from={first.text_at("next")}")
    expect rows(second, "jobs", ["date", "job"]) == ["2027-03-02 25", "2027-03-02 26"]
    expect not second.contains("next")
  })
}

// ## Handing over

test "a withdrawn job is handed to a day that has time for it, and its old day can't revive it" {
  with_server(() => {
    (ada, bisi) = (plan_three_engineers(), dispatcher())
    expect ada.post("{today}/delays", delay(10)).status() == 200
    expect unplaced_jobs() == ["ada 3 landlord_hours"]

    before = records_of(four_days)
    offers = bisi.get("{today}/jobs/3/offers?date=2027-03-01")
    expect offered(offers) == ["bola 13:30-14:30 [] []"]
    expect rows(offers, "refused", ["engineer", "error"]) == ["chidi landlord_hours"]
    refused = hand_over(today, 3, "chidi")
    expect refusal(refused) == "409 landlord_hours"
    expect refused.body == bisi.post("{chidis_day}/jobs", job("yaba")).body
    expect records_of(four_days) == before

    both = hand_over(today, 3, "bola")
    expect both.status() == 200
    expect both.json_at("from") == ada.get(today).body.trim()
    expect both.json_at("to") == bisi.get(bolas_day).body.trim()
    expect chain(dispatcher().get(bolas_day), numbered: true)
      == "1 epe 11:00-13:00, 2 yaba 13:30-14:30"
    expect unplaced_jobs() == []

    plan = `{"from":"depot","at":"10:30","jobs":[1,2,3]}`
    expect refusal(bisi.put("{today}/plan", plan)) == "409 bad_order"
    expect refusal(hand_over(today, 3, "ada", "2027-03-02")) == "409 handed_over"
    expect refusal(bisi.delete("{today}/jobs/3")) == "409 handed_over"
  })
}

test "a job takes its details along, and each end names the other and no more" {
  with_server(() => {
    (ada, bisi) = (plan_three_engineers(), dispatcher())
    climb = `{"site":"apapa","carrier":"glo","minutes":50,"climb_minutes":20,"note":"feeder"}`
    expect bisi.post("{today}/jobs", climb).status() == 201
    expect bisi.delete("{today}/jobs/4").json_at("withdrawn.0").ends_with(`canceled the job."}`)
    expect hand_over(today, 4, "bola").status() == 200

    day = ada.get(today)
    why = "The job was handed over, and became bola's job 2 on 2027-03-01."
    expect day.json_at("withdrawn")
      == `[{"job":4,"site":"apapa","carrier":"glo","reason":"handed_over","why":"`
        + why
        + `","handed_to":{"engineer":"bola","date":"2027-03-01","job":2}}]`
    expect last_change(day)
      == ["Job 4 was handed over, and became bola's job 2 on 2027-03-01.", "4 withdrawn {why}"]

    other = bisi.get(bolas_day)
    expect rows(other, "passes", ["carrier", "note", "time", "cabinets.0"])[1]
      == "glo feeder 13:30-14:20 b"
    expect other.text_at("passes.1.climbing") == "13:30-14:20"
    expect last_change(other) == [
      "A job at apapa was handed over. It was ada's job 4 on 2027-03-01.",
      "2 issued The pass for apapa is for 13:30-14:20.",
    ]
  })
}

test "a waiting job's old code is void once it's handed over, and its new one opens the gate" {
  with_server(() => {
    (ada, guard) = (plan_three_engineers(), gate("lekki"))
    before = ada.get(today)
    expect hand_over(today, 2, "bola").status() == 200
    kill()
    start([])
    expect chain(dispatcher().get(bolas_day), numbered: true)
      == "1 epe 11:00-13:00, 2 lekki 13:30-14:30"
    expect ada.get(today).json_at("passes")
      == "[{before.json_at("passes.0")},{before.json_at("passes.2")}]"

    codes = [before, dispatcher().get(bolas_day)].map(day => gate_code(day, at: 1))
    move_clock(150m)
    expect refusal(guard.post("/sites/lekki/entries", codes[0])) == "409 void_code"
    move_clock(1h)
    expect guard.post("/sites/lekki/entries", codes[1]).status() == 201
    expect refusal(hand_over(bolas_day, 2, "chidi")) == "409 visit_begun"
    expect unplaced_jobs() == ["ada 1 missed", "bola 1 missed"]
  })
}

test "an emergency is handed over as an emergency, and the passes that it put off stay put" {
  with_server(() => {
    (_, bisi) = (plan_three_engineers(), dispatcher())
    old_code = bisi.get(bolas_day).text_at("passes.0.code")
    expect bisi.post("{today}/emergencies", job("apapa")).int_at("passes.0.job") == 4
    both = hand_over(today, 4, "bola")
    expect chain(dispatcher().get(bolas_day), numbered: true)
      == "2 apapa 11:00-12:00, 1 epe 12:30-14:30"
    expect both.json_at("to.passes.0.urgent") == "true"
    expect both.text_at("to.passes.1.code") != old_code
    expect chain(dispatcher().get(today), numbered: true)
      == "1 ikeja 12:30-13:30, 2 lekki 14:00-15:00"
    expect unplaced_jobs() == ["ada 3 landlord_hours"]
  })
}

test "an engineer with no key can hand jobs over, and can't be handed one" {
  with_server(() => {
    (_, bisi) = (plan_three_engineers(), dispatcher())
    expect bisi.delete("/engineers/ada/key").status() == 204
    expect unplaced_jobs() == ["ada 1 key_revoked", "ada 2 key_revoked", "ada 3 key_revoked"]
    expect refusal(hand_over(bolas_day, 1, "ada")) == "409 no_key"
    expect hand_over(today, 1, "bola").text_at("to.passes.1.time") == "13:30-14:30"
    expect bisi.delete("{today}/jobs/2").status() == 200
    expect unplaced_jobs() == ["ada 3 key_revoked"]
  })
}

test "a past day can hand jobs over, and can't be handed one" {
  with_server(() => {
    _ = plan_three_engineers()
    move_clock(21h)
    expect unplaced_jobs() == ["ada 1 missed", "ada 2 missed", "ada 3 missed", "bola 1 missed"]
    expect refusal(hand_over(today, 3, "chidi")) == "409 day_over"
    expect hand_over(today, 3, "ada", "2027-03-02").status() == 200
    expect chain(dispatcher().get(adas_tomorrow), numbered: true) == "1 yaba 08:30-09:30"
    expect dispatcher().delete("{bolas_day}/jobs/1").status() == 200
    expect unplaced_jobs() == ["ada 1 missed", "ada 2 missed"]
  })
}

test "a job that's handed back is a new one, and a handover needs a job and another day" {
  with_server(() => {
    ada = plan_three_engineers()
    old_code = ada.get(today).text_at("passes.1.code")
    expect hand_over(today, 2, "bola").status() == 200
    expect hand_over(bolas_day, 2, "ada").status() == 200
    expect chain(dispatcher().get(today), numbered: true)
      == "1 ikeja 11:00-12:00, 3 yaba 14:00-15:00, 4 lekki 15:30-16:30"
    expect not ada.get(today).contains(old_code)
    expect withdrawals(ada.get(today)) == ["2 handed_over"]

    expect refusal(hand_over(today, 1, "ada")) == "409 same_day"
    expect hand_over(today, 1, "bola", "2027-03-02").status() == 404
    expect hand_over(today, 1, "bola", "2027-02-28").status() == 404
    expect hand_over(today, 1, "nobody").status() == 404
    expect hand_over(today, 5, "bola").status() == 404
    expect hand_over("/engineers/ada/days/2027-03-03", 1, "bola").status() == 404
  })
}

fn try_handover(to: Str, has_key: Bool) -> Reply {
  bisi = if has_key { dispatcher().with_header("idempotency-key", "to-{to}") } else { dispatcher() }
  bisi.post("{today}/jobs/2/handover", day_of(to))
}

fn passes_for_lekki(day: Str) -> Int { chain(dispatcher().get(day)).count("lekki") }

test "whatever fails, a job that's handed to two days at once goes to just one" {
  set_time_limit(2m)
  has_keys = each(true, false)
  with_server(() => {
    _ = plan_three_engineers()
    names = ["bola", "chidi"]
    _ = simulate(() => tasks.map_index(2, at => try_handover(names[at], has_keys)))
    took = [bolas_day, chidis_day].map(day => passes_for_lekki(day))
    expect took.sum() + passes_for_lekki(today) == 1

    retries = names.map(name => try_handover(name, has_keys).status())
    to = dispatcher().get(today).text_at("withdrawn.0.handed_to.engineer")
    for at, day in [bolas_day, chidis_day] {
      is_taker = names[at] == to
      expect passes_for_lekki(day) == if is_taker { 1 } else { 0 }
      expect retries[at] == if is_taker and (has_keys or took[at] == 0) { 200 } else { 409 }
    }

    expect chain(dispatcher().get(today), numbered: true)
      == "1 ikeja 11:00-12:00, 3 yaba 14:00-15:00"
  })
}

// ## Offers

test "offers for a new job come best first, and change nothing" {
  with_server(() => {
    _ = plan_three_engineers()
    before = records_of(four_days)
    urgent = offers_for(`{"site":"apapa","carrier":"mtn","minutes":60,"urgent":true}`)
    expect offered(urgent)
      == ["bola 11:00-12:00 [1] []", "ada 11:00-12:00 [1,2] [3]", "chidi 14:30-15:30 [] []"]
    expect urgent.json_at("offers.0")
      == `{"engineer":"bola","time":"11:00-12:00","moved":[1],"withdrawn":[]}`
    expect urgent.json_at("refused") == "[]"
    expect offered(offers_for(job("apapa")))
      == ["bola 13:30-14:30 [] []", "chidi 14:30-15:30 [] []", "ada 15:30-16:30 [] []"]
    expect records_of(four_days) == before

    expect offers_for(job("apapa", climb_minutes: 61)).status() == 400
    expect offers_for(job("apapa").replace("site", "tower")).status() == 400
    expect offers_for(job("apapa").replace("climb_minutes", "climb")).status() == 400
    expect dispatcher().post("/days/2027-03-09/offers", job("apapa")).body.trim()
      == `{"offers":[],"refused":[]}`
  })
}

test "a day that's over or has no key is listed with the refusal that adding the job gets" {
  is_over = each(true, false)
  with_server(() => {
    (_, bisi) = (plan_three_engineers(), dispatcher())
    expect bisi.delete("/engineers/bola/key").status() == 204
    if is_over { move_clock(21h) }
    refused = bisi.post("{bolas_day}/jobs", job("apapa"))
    why = "{refused.text_at("error")} {refused.text_at("message")}"
    names: List<Text> = if is_over { ["ada", "bola", "chidi"] } else { ["bola"] }
    expect rows(offers_for(job("apapa")), "refused", ["engineer", "error", "message"])
      == names.map(name => "{name} {why}")
  })
}

test "a job gets offers for any date, unless it can't be handed over" {
  with_server(() => {
    (ada, bisi) = (plan_three_engineers(), dispatcher())
    expect offered(bisi.get("{today}/jobs/3/offers?date=2027-03-02")) == ["ada 08:30-09:30 [] []"]
    expect bisi.get("{today}/jobs/3/offers").status() == 400

    expect hand_over(today, 2, "bola").status() == 200
    move_clock(1h)
    expect gate("ikeja").post("/sites/ikeja/entries", gate_code(ada.get(today))).status() == 201
    for (number, why) in [(1, "409 visit_begun"), (2, "409 handed_over"), (4, "404 not_found")] {
      offers = bisi.get("{today}/jobs/{number}/offers?date=2027-03-01")
      expect refusal(offers) == why and offers.body == hand_over(today, number, "chidi").body
    }
  })
}

test "only a dispatcher hands a job over, asks for offers or lists the unplaced jobs" {
  with_server(() => {
    for caller in [plan_three_engineers(), gate("ikeja")] {
      expect caller.post("{today}/jobs/1/handover", day_of("bola")).status() == 403
      expect caller.get("{today}/jobs/1/offers?date=2027-03-01").status() == 403
      expect caller.post("/days/2027-03-01/offers", job("apapa")).status() == 403
      expect caller.get("/unplaced").status() == 403
    }
  })
}

// ## Correcting a delay

test "correcting 200 to 20 moves the passes back, and gives the withdrawn job one again" {
  with_server(() => {
    (ada, guard) = (plan_today(), gate("ikeja"))
    mistaken = ada.post("{today}/delays", delay(200))
    expect chain(mistaken) == "ikeja 14:20-15:20, lekki 15:50-16:50"
    expect unplaced_jobs() == ["ada 3 landlord_hours"]

    day = ada.put("{today}/delays/last", `{"minutes":20,"note":"one zero too many"}`)
    expect day.status() == 200 and day.body == ada.get(today).body
    expect chain(day) == "ikeja 11:20-12:20, lekki 12:50-13:50, yaba 14:20-15:20"
    expect day.text_at("held_up_until") == "11:20"
    expect withdrawals(day) == [] and unplaced_jobs() == []
    expect rows(ada.get("{today}/history"), "changes", ["by", "cause"])[3..] == [
      "engineer:ada A delay of 200 minutes was reported.",
      "engineer:ada A delay of 200 minutes was corrected to 20 minutes: one zero too many",
    ]

    expect last_change(day)[1..] == [
      "1 moved The pass for ikeja moved from 14:20-15:20 to 11:20-12:20. Its old code is void.",
      "2 moved The pass for lekki moved from 15:50-16:50 to 12:50-13:50. Its old code is void.",
      "3 issued The pass for yaba is for 14:20-15:20.",
    ]

    move_clock(80m)
    expect refusal(guard.post("/sites/ikeja/entries", gate_code(mistaken))) == "409 void_code"
    expect guard.post("/sites/ikeja/entries", gate_code(day)).status() == 201
  })
}

test "a dispatcher can correct a delay upward, and it can be corrected again after a restart" {
  with_server(() => {
    ada = plan_today()
    expect ada.post("{today}/delays", delay(20)).status() == 200
    longer = correct(dispatcher(), 200)
    expect chain(longer) == "ikeja 14:20-15:20, lekki 15:50-16:50"
    expect withdrawals(longer) == ["3 landlord_hours"]
      and longer.text_at("last_change.by") == "bisi"

    kill()
    start([])
    day = correct(ada, 40)
    expect chain(day) == "ikeja 11:40-12:40, lekki 13:10-14:10, yaba 14:40-15:40"
    expect last_change(day)[0] == "A delay of 200 minutes was corrected to 40 minutes."
  })
}

test "an earlier delay still counts after a correction" {
  with_server(() => {
    ada = plan_today()
    for minutes in [10, 200] {
      expect ada.post("{today}/delays", delay(minutes)).status() == 200
    }

    expect chain(correct(ada, 20)) == "ikeja 11:30-12:30, lekki 13:00-14:00, yaba 14:30-15:30"
    expect correct(ada, 0).text_at("held_up_until") == "11:10"
  })
}

test "a correction during a visit moves what follows, and not the visit" {
  with_server(() => {
    ada = plan_today()
    move_clock(1h)
    expect gate("ikeja").post("/sites/ikeja/entries", gate_code(ada.get(today))).status() == 201
    expect ada.post("{today}/delays", delay(200)).status() == 200
    day = correct(ada, 20)
    expect day.text_at("underway.time") == "11:00-12:00" and day.json_at("held_up_until") == "null"
    expect chain(day) == "lekki 12:50-13:50, yaba 14:20-15:20"
  })
}

test "a late correction counts from the delay, and a pass that has run out by then is missed" {
  (later, ikeja, lost) = each((85m, "ikeja 11:20-12:20, ", ""), (150m, "", "1 missed"))
  with_server(() => {
    ada = plan_today()
    expect ada.post("{today}/delays", delay(200)).status() == 200
    move_clock(later)
    day = correct(ada, 20)
    expect chain(day) == "{ikeja}lekki 12:50-13:50, yaba 14:20-15:20"
    expect withdrawals(day).join(", ") == lost
  })
}

test "a correction undoes an emergency's overtaking, or brings it about" {
  with_server(() => {
    ada = plan_today(apapa_hours: "15:30-17:00")
    planned = dispatcher().post("{today}/emergencies", job("apapa"))
    expect planned.text_at("passes.3.time") == "15:30-16:30"
    mistaken = ada.post("{today}/delays", delay(60))
    expect chain(mistaken) == "ikeja 12:00-13:00, lekki 13:30-14:30, apapa 15:30-16:30"
    expect withdrawals(mistaken) == ["3 landlord_hours"]

    day = correct(ada, 20)
    expect chain(day) == "ikeja 11:20-12:20, lekki 12:50-13:50, yaba 14:20-15:20, apapa 15:50-16:50"
    expect not day.contains("emergency went ahead")

    again = correct(ada, 60)
    expect chain(again) == chain(mistaken)
    expect last_change(again).last() == last_change(mistaken).last()
    expect again.contains("emergency went ahead")
  })
}

test "a delay that's corrected to 0 is as if never reported, and a pass that stays keeps its code" {
  with_server(() => {
    (ada, bisi) = (plan_today(), dispatcher())
    open_day(adas_tomorrow, at: "06:00")
    before = bisi.post("{adas_tomorrow}/jobs", job("yaba"))
    expect chain(before) == "yaba 08:00-09:00"

    delayed = ada.post("{adas_tomorrow}/delays", delay(30))
    day = correct(ada, 0, adas_tomorrow)
    expect delayed.text_at("held_up_until") == "07:00" and day.json_at("held_up_until") == "null"
    expect [delayed, day].all(it => it.json_at("passes") == before.json_at("passes"))
    expect last_change(day) == ["A delay of 30 minutes was corrected to 0 minutes."]
  })
}

// Returns the refusal, once it's seen to have left the day and its history as they were.
fn refused_correction(caller: TestClient, minutes: Int) -> Text {
  before = records_of([today])
  reply = correct(caller, minutes)
  expect records_of([today]) == before
  refusal(reply)
}

test "a correction needs a delay as the last change, and changes nothing if it's refused" {
  with_server(() => {
    ada = plan_today()
    expect refused_correction(ada, 20) == "409 no_delay"
    expect ada.post("{today}/delays", delay(20)).status() == 200
    for minutes in [-1, 1441] { expect refused_correction(ada, minutes).starts_with("400") }
    for caller in [engineer("obi"), gate("ikeja")] {
      expect refused_correction(caller, 10).starts_with("403")
    }

    // Neither those nor a refused job is a change to the day.
    expect dispatcher().post("{today}/jobs", job("yaba", 200)).status() == 409
    expect correct(ada, 1440).int_at("passes.size") == 0
    expect correct(ada, 20, adas_tomorrow).status() == 404

    expect dispatcher().delete("{today}/jobs/3").status() == 200
    expect refused_correction(ada, 10) == "409 no_delay"
    move_clock(14h)
    expect refused_correction(ada, 10) == "409 day_over"
  })
}

test "a change to the directory ends the chance to correct only if it changes the day" {
  with_server(() => {
    (ada, bisi) = (plan_today(), dispatcher())
    expect ada.post("{today}/delays", delay(200)).status() == 200
    set_hours("school", "08:00-15:00")
    day = correct(ada, 20)
    expect chain(day) == "ikeja 11:20-12:20, lekki 12:50-13:50"
    expect day.text_at("withdrawn.0.why").ends_with("08:00-15:00.")

    set_travel("ikeja/lekki", 40)
    expect refused_correction(ada, 10) == "409 no_delay"
  })
}

test "whatever fails, corrections that are sent together and retried each count once" {
  set_time_limit(2m)
  with_server(() => {
    ada = plan_today()
    expect ada.post("{today}/delays", delay(200)).status() == 200
    senders = [ada, dispatcher()].map(it => it.with_header("idempotency-key", "correction"))
    _ = simulate(() => tasks.map_index(2, at => correct(senders[at], 20 + 20 * at)))
    for at, sender in senders { expect correct(sender, 20 + 20 * at).status() == 200 }

    day = ada.get(today)
    expect ada.get("{today}/history").int_at("changes.size") == 6
    expect [last_change(day)[0], chain(day)]
      == if day.text_at("last_change.by") == "bisi" {
        [
          "A delay of 20 minutes was corrected to 40 minutes.",
          "ikeja 11:40-12:40, lekki 13:10-14:10, yaba 14:40-15:40",
        ]
      } else {
        [
          "A delay of 40 minutes was corrected to 20 minutes.",
          "ikeja 11:20-12:20, lekki 12:50-13:50, yaba 14:20-15:20",
        ]
      }
  })
}

// ## Placing an emergency

// Gives Ada an emergency, either as a new one or from Bola, whose day starts at its site.
fn send_emergency(site: Str, is_handed_over: Bool) -> Reply {
  bisi = dispatcher()
  if not is_handed_over { return bisi.post("{today}/emergencies", job(site)) }

  _ = engineer("bola")
  expect bisi.post(bolas_day, new_day.replace("depot", site)).status() == 201
  expect bisi.post("{bolas_day}/emergencies", job(site)).status() == 201
  hand_over(bolas_day, 1, "ada")
}

fn emergency_offers(site: Str) -> Reply { offers_for(job(site).replace("}", `,"urgent":true}`)) }

const three_legs: List<Text> = ["depot/ikeja", "ikeja/lekki", "lekki/yaba"]

test "an emergency is refused for the journey that its place needs, and doesn't move the day" {
  is_handed_over = each(false, true)
  with_server(() => {
    _ = plan_today(
      apapa_hours: "15:30-17:00",
      journeys: three_legs + ["depot/apapa", "ikeja/apapa"],
    )
    before = records_of([today])
    why = "No travel time has been entered from yaba to apapa."
    expect rows(emergency_offers("apapa"), "refused", ["engineer", "error", "message"])
      == ["ada no_travel_time {why}"]
    refused = send_emergency("apapa", is_handed_over)
    expect refusal(refused) == "409 no_travel_time" and refused.text_at("message") == why
    expect records_of([today]) == before
  })
}

test "an emergency needs no journey but those of its own place" {
  (others, is_handed_over) =
    (each<List<Text>>([], ["depot/apapa", "ikeja/apapa"]), each(false, true))
  with_server(() => {
    ada = plan_today(apapa_hours: "15:30-17:00", journeys: three_legs + others + ["yaba/apapa"])
    codes = of_each_pass(ada.get(today), "code")
    expect offered(emergency_offers("apapa")) == ["ada 15:30-16:30 [] []"]
    expect send_emergency("apapa", is_handed_over).status() < 300
    day = ada.get(today)
    expect chain(day) == "ikeja 11:00-12:00, lekki 12:30-13:30, yaba 14:00-15:00, apapa 15:30-16:30"
    expect of_each_pass(day, "code")[..3] == codes
  })
}

test "a second emergency needs no journey from the depot if it can only follow the first" {
  is_handed_over = each(false, true)
  with_server(() => {
    ada = plan_today(jobs: [], journeys: ["depot/ikeja", "ikeja/lekki"])
    expect chain(send_emergency("ikeja", is_handed_over: false)) == "ikeja 11:00-12:00"
    expect offered(emergency_offers("lekki")) == ["ada 12:30-13:30 [] []"]
    expect send_emergency("lekki", is_handed_over).status() < 300
    expect chain(ada.get(today)) == "ikeja 11:00-12:00, lekki 12:30-13:30"
  })
}

test "a second emergency does need that journey if it could go first" {
  with_server(() => {
    _ = plan_today(jobs: [], apapa_hours: "15:30-17:00", journeys: ["depot/apapa", "apapa/lekki"])
    expect chain(send_emergency("apapa", is_handed_over: false)) == "apapa 15:30-16:30"
    refused = send_emergency("lekki", is_handed_over: false)
    expect refusal(refused) == "409 no_travel_time"
    expect refused.text_at("message") == "No travel time has been entered from depot to lekki."
  })
}

test "an emergency leaves an open pass alone, and those that have run out are missed" {
  (after_ten, is_handed_over) = (each(4h + 5m, 3h + 40m), each(false, true))
  with_server(() => {
    ada = plan_today(apapa_hours: "15:30-17:00")
    code = gate_code(ada.get(today), at: 2)
    move_clock(after_ten)
    expect offered(emergency_offers("apapa")) == ["ada 15:30-16:30 [] [1,2]"]
    expect send_emergency("apapa", is_handed_over).status() < 300
    expect chain(ada.get(today)) == "yaba 14:00-15:00, apapa 15:30-16:30"
    expect withdrawals(ada.get(today)) == ["1 missed", "2 missed"]

    move_clock(20m)
    expect gate("yaba").post("/sites/yaba/entries", code).status() == 201
  })
}

test "an emergency that goes first brings back no pass that has run out" {
  with_server(() => {
    _ = plan_today()
    move_clock(4h + 5m)
    day = send_emergency("lekki", is_handed_over: false)
    expect chain(day) == "lekki 14:35-15:35"
    expect withdrawals(day) == ["1 missed", "2 missed", "3 landlord_hours"]
  })
}

// ## The order of cabinets

// Gives Ikeja these cabinets, all of them MTN's.
fn list_cabinets(labels: [Str]) {
  cabinets = labels.map(label => json.object().put("label", label).put("carrier", "mtn").finish())
  body = `{"landlord":"ihs","cabinets":[` + cabinets.join(",") + "]}"
  expect dispatcher().put("/sites/ikeja", body).status() == 200
}

test "listing a site's cabinets in another order changes no day, but taking one away does" {
  with_server(() => {
    ada = plan_today()
    list_cabinets(["a", "c"])
    delayed = ada.post("{today}/delays", delay(200))
    before = records_of([today])
    list_cabinets(["c", "a"])
    expect records_of([today]) == before

    day = correct(ada, 200)
    expect chain(day) == "ikeja 14:20-15:20, lekki 15:50-16:50"
    expect day.json_at("passes") == delayed.json_at("passes")

    list_cabinets(["a"])
    expect ada.get(today).json_at("passes.0.cabinets") == `["a"]`
    expect gate_code(ada.get(today)) != gate_code(day)
  })
}

// ## Secrets

// Ada is inside Ikeja, and has another pass for it. The two worlds differ in how that pass came to
// be 20 minutes late, and so in its code.
test "neither a gate nor another engineer can tell what a code is" {
  set_time_limit(5m)

  // A gate that is handed the code itself is meant to know it. The scene tries each other kind.
  two_worlds.run(with_server, except: ["POST /sites/:site/entries"], scene: worlds => {
    (bisi, obis_day) = (dispatcher(), "/engineers/obi/days/2027-03-01")
    set_hours("ihs", "06:00-22:00")
    add_site("ikeja", "ihs")
    (ada, obi, guard) = (engineer("ada"), engineer("obi"), gate("ikeja"))
    enter = "/sites/ikeja/entries"
    codes = [today, obis_day].map(day => {
      _ = bisi.post(day, `{"from":"ikeja","at":"10:00","daylight":"06:30-18:30"}`)
      gate_code(bisi.post("{day}/jobs", job("ikeja")))
    })

    expect guard.post(enter, codes[0]).status() == 201
    void_code = gate_code(bisi.post("{today}/jobs", job("ikeja")))

    _ = worlds.secretly_either(
      owner: ada,
      outsiders: [obi, guard],
      first: () => ada.post("{today}/delays", delay(20)),
      second: () => {
        _ = ada.post("{today}/delays", delay(10))
        ada.post("{today}/delays", delay(10))
      },
    )

    expect guard.post(enter, `{"code":"00000000"}`).text_at("error") == "unknown_code"
    expect guard.post(enter, void_code).text_at("error") == "void_code"
    expect guard.post(enter, codes[1]).status() == 201
    expect obi.post("{obis_day}/delays", delay(5)).status() == 200
    expect obi.put("{obis_day}/delays/last", delay(15)).status() == 200
  })
}

// ## Every route

// One customer is an engineer and the gate of a site that only they visit. A visit is underway, and
// another pass is waiting.
fn set_up_customer(name: Str) -> Customer {
  (bisi, site, day) = (dispatcher(), "{name}-tower", "/engineers/{name}/days/2027-03-01")
  var hours = json.object()
  for field in "hours monday tuesday wednesday thursday friday saturday sunday".words() {
    hours = hours.put(field, ["06:00-13:00", "14:00-22:00"])
  }

  expect bisi.put("/landlords/{name}", hours.finish()).status() == 200
  add_site(site, name)
  set_travel("depot/{site}", 30)
  (worker, guard) = (engineer(name), gate(site))

  plan = json.object().put("from", site).put("at", "10:00")
  expect bisi.post(day, (copy plan).put("daylight", "06:30-18:30").finish()).status() == 201
  expect bisi.post("{day}/jobs", job(site)).status() == 201
  expect bisi.post("{day}/jobs", job(site, climb_minutes: 30)).status() == 201
  expect guard.post("/sites/{site}/entries", gate_code(worker.get(day))).status() == 201
  expect guard.post("/sites/{site}/exits", json.object().put("engineer", name).finish()).status()
    == 204
  expect bisi.put("{day}/plan", plan.put("jobs", [2]).finish()).status() == 200
  expect guard.post("/sites/{site}/entries", gate_code(worker.get(day))).status() == 201
  expect bisi.post("{day}/emergencies", job(site)).status() == 201
  expect bisi.post("{day}/jobs", job(site)).status() == 201
  expect bisi.delete("{day}/jobs/4").status() == 200

  tomorrow = "/engineers/{name}/days/2027-03-02"
  open_day(tomorrow)
  expect hand_over(day, 4, name, "2027-03-02").status() == 200
  expect worker.post("{day}/delays", delay(100)).status() == 200
  expect worker.put("{day}/delays/last", delay(10)).status() == 200

  Customer {
    people: [worker, guard],
    staff: [bisi],
    staff_only: [
      "/* except /engineers/:engineer/days/* /sites/:site/entries /sites/:site/exits /sites/:site/visits /healthz",
      "POST PUT DELETE /engineers/:engineer/days/* except /engineers/:engineer/days/:date/delays /engineers/:engineer/days/:date/delays/last",
      "GET /engineers/:engineer/days/:date/jobs/:job/offers",
    ],
    refused: [(worker, "/sites/*"), (guard, "/engineers/*")],
    leavers: [
      (worker, bisi.new_request("DELETE", "/engineers/{name}/key", "")),
      (guard, bisi.new_request("DELETE", "/sites/{site}/key", "")),
    ],
  }
}

test "each route keeps engineers and gates to their own days and sites" {
  set_time_limit(5m)

  // A request to these signs out the very people whom the test is trying, so "a key signs in until
  // it's replaced or revoked" covers them instead.
  left_out: List<access_test.Exception> = [
    :untested("/engineers/:engineer/key"),
    :untested("/sites/:site/key"),
  ]
  access_test.run(with_server, set_up_customer, left_out)
}

test "no sequence of requests breaks a rule or panics" (seed: request_search.Seed) {
  set_time_limit(5m)
  request_search.run(with_server, seed, set_up_customer)
}
