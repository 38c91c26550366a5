// The list of jobs that still need a pass.
import server/scenarios { kill, move_clock, start }
import ../main { with_server }
import ./api {
  adas_tomorrow, chain, delay, dispatcher, gate, gate_code, job, records_of, rows, today,
  unplaced_jobs,
}
import ./lagos { open_day, plan_today }

with scenarios

test "a withdrawn job is unplaced until a replan gives it a pass, or it's canceled" {
  with_server(() => {
    (ada, bisi) =
      (plan_today([job("ikeja"), job("lekki", climb_minutes: 45), job("yaba")]), dispatcher())
    expect bisi.get("/unplaced").body.trim() == `{"jobs":[]}`
    day = ada.post("{today}/delays", delay(320))
    kill()
    start([])
    expect unplaced_jobs() == ["ada 2 daylight", "ada 3 landlord_hours"]
    expect bisi.get("/unplaced").json_at("jobs.0")
      == `{"date":"2027-03-01","engineer":"ada","job":2,"site":"lekki","carrier":"mtn","minutes":60,`
        + `"climb_minutes":45,"note":"","urgent":false,"reason":"daylight","why":`
        + day.json_at("withdrawn.0.why")
        + "}"

    expect bisi.put("{today}/plan", `{"from":"depot","at":"15:00","jobs":[2,3,1]}`).status() == 200
    expect unplaced_jobs() == ["ada 3 landlord_hours"]
    expect bisi.delete("{today}/jobs/3").status() == 200
    expect unplaced_jobs() == []
  })
}

test "a pass is unplaced from the minute that it runs out, until a change slides it" {
  with_server(() => {
    ada = plan_today()
    before = records_of([today])
    move_clock(119m)
    expect unplaced_jobs() == []
    move_clock(1m)
    expect unplaced_jobs() == ["ada 1 missed"] and records_of([today]) == before

    expect chain(ada.post("{today}/delays", delay(15))) == "ikeja 12:15-13:15, lekki 13:45-14:45"
    expect unplaced_jobs() == ["ada 3 landlord_hours"]
    move_clock(8h)
    expect unplaced_jobs() == ["ada 1 missed", "ada 2 missed", "ada 3 landlord_hours"]
  })
}

test "a pass that has run out is unplaced in the same way before and after Nigerian midnight" {
  with_server(() => {
    _ = plan_today()
    move_clock(13h + 55m)
    before = dispatcher().get("/unplaced").body
    move_clock(10m)
    expect unplaced_jobs() == ["ada 1 missed", "ada 2 missed", "ada 3 missed"]
    expect dispatcher().get("/unplaced").body == before
    expect dispatcher().get("/unplaced").text_at("jobs.0.why")
      == "The pass for 11:00-12:00 ran out without being used."
  })
}

test "on a past day that was never signed out, a cancel changes why the other jobs are unplaced" {
  with_server(() => {
    ada = plan_today()
    move_clock(1h)
    expect gate("ikeja").post("/sites/ikeja/entries", gate_code(ada.get(today))).status() == 201
    move_clock(20h)
    expect unplaced_jobs() == ["ada 2 missed", "ada 3 missed"]
    expect dispatcher().delete("{today}/jobs/2").status() == 200
    expect unplaced_jobs() == ["ada 3 landlord_hours"]
  })
}

test "unplaced jobs come 50 at a time, and none is skipped as others leave the list" {
  with_server(() => {
    (_, bisi) = (plan_today(jobs: []), dispatcher())
    open_day(adas_tomorrow)
    for day in [today, adas_tomorrow] {
      for _ in 0..26 {
        expect bisi.post("{day}/jobs", job("ikeja", 5)).status() == 201
      }
    }

    expect bisi.delete("/engineers/ada/key").status() == 204
    first = bisi.get("/unplaced")
    expect first.int_at("jobs.size") == 50 and bisi.get("/unplaced?from=junk").body == first.body
    expect bisi.delete("{adas_tomorrow}/jobs/24").status() == 200
    second = bisi.get("/unplaced?from={first.text_at("next")}")
    expect rows(second, "jobs", ["date", "job"]) == ["2027-03-02 25", "2027-03-02 26"]
    expect not second.contains("next")
  })
}
