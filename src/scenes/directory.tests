// Entering landlords, sites and travel times, and what a change to them does to the days.
import json
import server/scenarios { anonymous, move_clock }
import ../main { with_server }
import ./api {
  adas_tomorrow, chain, correct, delay, dispatcher, gate, gate_code, job, of_each_pass, records_of,
  rows, today, withdrawals,
}
import ./lagos { open_day, plan_today, set_hours, set_travel }

with scenarios

// ## Entering it

test "only a dispatcher enters a landlord's hours, which have to be in order" {
  with_server(() => {
    hours = `{"hours":["08:00-12:00","14:00-17:00"],"sunday":[]}`
    expect dispatcher().put("/landlords/church", hours).body.trim() == hours
    expect anonymous().put("/landlords/church", hours).status() == 401
    for bad in [`{"hours":["08:00-12:00","11:00-17:00"]}`, `{"hours":["8-5"]}`, `{}`] {
      expect dispatcher().put("/landlords/church", bad).status() == 400
    }
  })
}

test "a site needs a known landlord, and a label for each cabinet" {
  with_server(() => {
    bisi = dispatcher()
    site = `{"landlord":"ihs","cabinets":[{"label":"a","carrier":"mtn"}]}`
    expect bisi.put("/sites/ikeja", site).text_at("field") == "landlord"
    expect bisi.put("/landlords/ihs", `{"hours":["06:00-22:00"]}`).status() == 200
    expect bisi.put("/sites/ikeja", site).status() == 200
    expect bisi.put("/sites/ikeja", site.replace("mtn", "MTN")).status() == 400
    expect bisi.put("/sites/ikeja", site.replace("}]", `},{"label":"a","carrier":"glo"}]`)).status()
      == 400
    expect bisi.get("/sites/ikeja").body.trim() == site
    expect bisi.get("/landlords/ihs").text_at("hours.0") == "06:00-22:00"
  })
}

test "the way back takes as long as the way there, until it has its own time" {
  with_server(() => {
    bisi = dispatcher()
    expect bisi.get("/travel/yaba/ikeja").status() == 404
    expect bisi.put("/travel/ikeja/yaba", `{"minutes":30}`).status() == 200
    expect bisi.get("/travel/yaba/ikeja").int_at("minutes") == 30
    expect bisi.put("/travel/yaba/ikeja", `{"minutes":55}`).status() == 200
    expect bisi.get("/travel/yaba/ikeja").int_at("minutes") == 55
    expect bisi.get("/travel/ikeja/yaba").int_at("minutes") == 30
    expect bisi.put("/travel/yaba/yaba", `{"minutes":5}`).status() == 400
    expect bisi.put("/travel/yaba/ikeja", `{"minutes":0}`).status() == 400
  })
}

// ## Changing it

test "a longer journey slides the passes after it, and only those get new codes" {
  with_server(() => {
    ada = plan_today()
    before = ada.get(today)
    set_travel("lekki/yaba", 50)
    after = ada.get(today)
    expect chain(after) == "ikeja 11:00-12:00, lekki 12:30-13:30, yaba 14:20-15:20"
    expect after.text_at("passes.1.code") == before.text_at("passes.1.code")
    expect after.text_at("passes.2.code") != before.text_at("passes.2.code")
  })
}

test "a landlord who closes for a weekday withdraws that day's passes, and no other day's" {
  with_server(() => {
    ada = plan_today()
    open_day(adas_tomorrow)
    expect dispatcher().post("{adas_tomorrow}/jobs", job("yaba")).status() == 201

    hours = `{"hours":["08:00-16:00"],"tuesday":[]}`
    expect dispatcher().put("/landlords/school", hours).status() == 200
    expect ada.get(today).int_at("passes.size") == 3
    expect ada.get(adas_tomorrow).int_at("passes.size") == 0
    expect ada.get(adas_tomorrow).text_at("withdrawn.0.why")
      == "The landlord lets nobody into yaba that day."
  })
}

test "a pass follows its carrier's cabinets" {
  with_server(() => {
    ada = plan_today()
    before = ada.get(today)
    site =
      `{"landlord":"ihs","cabinets":[{"label":"a","carrier":"glo"},{"label":"c","carrier":"mtn"}]}`
    expect dispatcher().put("/sites/ikeja", site).status() == 200
    after = ada.get(today)
    expect after.json_at("passes.0.cabinets") == `["c"]`
    expect after.text_at("passes.0.code") != before.text_at("passes.0.code")

    expect dispatcher().put("/sites/ikeja", site.replace("mtn", "glo")).status() == 200
    expect ada.get(today).text_at("withdrawn.0.reason") == "no_cabinets"
  })
}

test "a visit keeps its time and its cabinet when its site and its landlord's hours change" {
  with_server(() => {
    (ada, guard) = (plan_today(), gate("ikeja"))
    before = ada.get(today)
    move_clock(1h)
    expect guard.post("/sites/ikeja/entries", gate_code(before)).status() == 201
    site =
      `{"landlord":"ihs","cabinets":[{"label":"a","carrier":"glo"},{"label":"c","carrier":"mtn"}]}`
    expect dispatcher().put("/sites/ikeja", site).status() == 200
    set_hours("ihs", "06:00-11:30")

    visits = guard.get("/sites/ikeja/visits")
    expect rows(visits, "visits", ["engineer", "time"]) == ["ada 11:00-12:00"]
    expect visits.json_at("visits.0.cabinets") == `["a"]`
    day = ada.get(today)
    expect withdrawals(day) == ["2 landlord_hours"] and chain(day) == "yaba 14:00-15:00"
    expect gate_code(day) == gate_code(before, at: 2)
  })
}

test "a mistyped travel time takes a replan to undo" {
  with_server(() => {
    ada = plan_today()
    first = ada.get(today)
    set_travel("depot/ikeja", 300)
    mistaken = ada.get(today)
    expect chain(mistaken) == "ikeja 15:30-16:30, lekki 17:00-18:00"
    expect withdrawals(mistaken) == ["3 landlord_hours"]

    set_travel("depot/ikeja", 30)
    expect ada.get(today).body == mistaken.body

    day = dispatcher().put("{today}/plan", `{"from":"depot","at":"10:30","jobs":[1,2,3]}`)
    expect chain(day) == "ikeja 11:00-12:00, lekki 12:30-13:30, yaba 14:00-15:00"
    old_codes = of_each_pass(first, "code") + of_each_pass(mistaken, "code")
    expect not of_each_pass(day, "code").any(code => old_codes.has(code))
  })
}

// ## The order of cabinets

// Gives Ikeja these cabinets, all of them MTN's.
fn list_cabinets(labels: [Str]) {
  cabinets = labels.map(label => json.object().put("label", label).put("carrier", "mtn").finish())
  body = `{"landlord":"ihs","cabinets":[` + cabinets.join(",") + "]}"
  expect dispatcher().put("/sites/ikeja", body).status() == 200
}

test "listing a site's cabinets in another order changes no day, but taking one away does" {
  with_server(() => {
    ada = plan_today()
    list_cabinets(["a", "c"])
    delayed = ada.post("{today}/delays", delay(200))
    before = records_of([today])
    list_cabinets(["c", "a"])
    expect records_of([today]) == before

    day = correct(ada, 200)
    expect chain(day) == "ikeja 14:20-15:20, lekki 15:50-16:50"
    expect day.json_at("passes") == delayed.json_at("passes")

    list_cabinets(["a"])
    expect ada.get(today).json_at("passes.0.cabinets") == `["a"]`
    expect gate_code(ada.get(today)) != gate_code(day)
  })
}
