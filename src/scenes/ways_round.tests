// Journeys that have no entered time, and go by way of the day's other sites.
import server/scenarios { TestClient, kill, start }
import ../main { with_server }
import ./api { chain, delay, dispatcher, job, of_each_pass, today }
import ./lagos { plan_today, set_travel }

with scenarios

// Returns Ada, who has passes for Ikeja at 11:00, Lekki at 12:30, Epe at 14:00 and Yaba at 16:00.
// Only those four journeys have been entered.
fn plan_four_stops() -> TestClient {
  plan_today(
    [job("ikeja"), job("lekki"), job("epe"), job("yaba")],
    yaba_hours: "16:00-17:30",
    journeys: ["depot/ikeja", "ikeja/lekki", "lekki/epe", "epe/yaba"],
  )
}

test "the passes after a canceled stop go by way of it, but a new job can't" {
  with_server(() => {
    ada = plan_four_stops()
    codes = of_each_pass(ada.get(today), "code")
    day = dispatcher().delete("{today}/jobs/2")
    expect chain(day) == "ikeja 11:00-12:00, epe 14:00-15:00, yaba 16:00-17:00"
    expect of_each_pass(day, "code") == [codes[0], codes[2], codes[3]]
    expect of_each_pass(day, "by_way_of") == ["[]", `["lekki"]`, "[]"]

    refused = dispatcher().post("{today}/jobs", job("ikeja"))
    expect refused.text_at("message") == "No travel time has been entered from yaba to ikeja."
    expect ada.get(today).body == day.body
  })
}

test "a way round follows each leg's time, and only a pass that moves gets a new code" {
  with_server(() => {
    (ada, bisi) = (plan_four_stops(), dispatcher())
    codes = of_each_pass(bisi.delete("{today}/jobs/2"), "code")
    set_travel("ikeja/yaba", 29)
    expect of_each_pass(ada.get(today), "by_way_of") == ["[]", `["yaba"]`, "[]"]
    expect of_each_pass(ada.get(today), "code") == codes

    for leg in ["ikeja/yaba", "lekki/epe"] { set_travel(leg, 100) }

    expect chain(ada.get(today)) == "ikeja 11:00-12:00, epe 14:10-15:10, yaba 16:00-17:00"
  })
}

test "a way round outlasts a restart, until the journey gets a time of its own" {
  with_server(() => {
    ada = plan_four_stops()
    expect dispatcher().delete("{today}/jobs/2").status() == 200
    kill()
    start([])
    expect chain(ada.post("{today}/delays", delay(75)))
      == "ikeja 12:15-13:15, epe 14:15-15:15, yaba 16:00-17:00"

    set_travel("ikeja/epe", 80)
    day = ada.get(today)
    expect chain(day) == "ikeja 12:15-13:15, epe 14:35-15:35, yaba 16:05-17:05"
    expect of_each_pass(day, "by_way_of") == ["[]", "[]", "[]"]
  })
}
