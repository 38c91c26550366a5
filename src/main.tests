// A scene runs the real server on a simulated network, disk and clock. Those here are about access,
// and try every route. The rest are in scenes/, by subject.
import json
import server/access_test { Customer }
import server/request_search
import server/scenarios
import server/two_worlds
import ./scenes/api { day_of, delay, dispatcher, engineer, gate, gate_code, hand_over, job, today }
import ./scenes/lagos {
  add_site, open_day, plan_three_engineers, plan_today, set_hours, set_travel,
}

with scenarios

pub fn with_server(scene: fn()) {
  scenarios.run(main, settings: ["DISPATCHERS=bisi:a-token-for-the-tests"], scene)
}

// ## Who may do what

test "a day's codes are shown only to its engineer and to dispatchers" {
  with_server(() => {
    ada = plan_today()
    expect dispatcher().get(today).body == ada.get(today).body
    expect engineer("obi").get(today).status() == 403
    expect gate("ikeja").get(today).status() == 403
    expect ada.post("{today}/jobs", job("ikeja")).status() == 403
  })
}

test "only a dispatcher hands a job over, asks for offers or lists the unplaced jobs" {
  with_server(() => {
    for caller in [plan_three_engineers(), gate("ikeja")] {
      expect caller.post("{today}/jobs/1/handover", day_of("bola")).status() == 403
      expect caller.get("{today}/jobs/1/offers?date=2027-03-01").status() == 403
      expect caller.post("/days/2027-03-01/offers", job("apapa")).status() == 403
      expect caller.get("/unplaced").status() == 403
    }
  })
}

// ## Secrets

// Ada is inside Ikeja, and has another pass for it. The two worlds differ in how that pass came to
// be 20 minutes late, and so in its code.
test "neither a gate nor another engineer can tell what a code is" {
  set_time_limit(5m)

  // A gate that is handed the code itself is meant to know it. The scene tries each other kind.
  two_worlds.run(with_server, except: ["POST /sites/:site/entries"], scene: worlds => {
    (bisi, obis_day) = (dispatcher(), "/engineers/obi/days/2027-03-01")
    set_hours("ihs", "06:00-22:00")
    add_site("ikeja", "ihs")
    (ada, obi, guard) = (engineer("ada"), engineer("obi"), gate("ikeja"))
    enter = "/sites/ikeja/entries"
    codes = [today, obis_day].map(day => {
      _ = bisi.post(day, `{"from":"ikeja","at":"10:00","daylight":"06:30-18:30"}`)
      gate_code(bisi.post("{day}/jobs", job("ikeja")))
    })

    expect guard.post(enter, codes[0]).status() == 201
    void_code = gate_code(bisi.post("{today}/jobs", job("ikeja")))

    _ = worlds.secretly_either(
      owner: ada,
      outsiders: [obi, guard],
      first: () => ada.post("{today}/delays", delay(20)),
      second: () => {
        _ = ada.post("{today}/delays", delay(10))
        ada.post("{today}/delays", delay(10))
      },
    )

    expect guard.post(enter, `{"code":"00000000"}`).text_at("error") == "unknown_code"
    expect guard.post(enter, void_code).text_at("error") == "void_code"
    expect guard.post(enter, codes[1]).status() == 201
    expect obi.post("{obis_day}/delays", delay(5)).status() == 200
    expect obi.put("{obis_day}/delays/last", delay(15)).status() == 200
  })
}

// ## Every route

// One customer is an engineer and the gate of a site that only they visit. A visit is underway, and
// another pass is waiting.
fn set_up_customer(name: Str) -> Customer {
  (bisi, site, day) = (dispatcher(), "{name}-tower", "/engineers/{name}/days/2027-03-01")
  var hours = json.object()
  for field in "hours monday tuesday wednesday thursday friday saturday sunday".words() {
    hours = hours.put(field, ["06:00-13:00", "14:00-22:00"])
  }

  expect bisi.put("/landlords/{name}", hours.finish()).status() == 200
  add_site(site, name)
  set_travel("depot/{site}", 30)
  (worker, guard) = (engineer(name), gate(site))

  plan = json.object().put("from", site).put("at", "10:00")
  expect bisi.post(day, (copy plan).put("daylight", "06:30-18:30").finish()).status() == 201
  expect bisi.post("{day}/jobs", job(site)).status() == 201
  expect bisi.post("{day}/jobs", job(site, climb_minutes: 30)).status() == 201
  expect guard.post("/sites/{site}/entries", gate_code(worker.get(day))).status() == 201
  expect guard.post("/sites/{site}/exits", json.object().put("engineer", name).finish()).status()
    == 204
  expect bisi.put("{day}/plan", plan.put("jobs", [2]).finish()).status() == 200
  expect guard.post("/sites/{site}/entries", gate_code(worker.get(day))).status() == 201
  expect bisi.post("{day}/emergencies", job(site)).status() == 201
  expect bisi.post("{day}/jobs", job(site)).status() == 201
  expect bisi.delete("{day}/jobs/4").status() == 200

  tomorrow = "/engineers/{name}/days/2027-03-02"
  open_day(tomorrow)
  expect hand_over(day, 4, name, "2027-03-02").status() == 200
  expect worker.post("{day}/delays", delay(100)).status() == 200
  expect worker.put("{day}/delays/last", delay(10)).status() == 200

  Customer {
    people: [worker, guard],
    staff: [bisi],
    staff_only: [
      "/* except /engineers/:engineer/days/* /sites/:site/entries /sites/:site/exits /sites/:site/visits /healthz",
      "POST PUT DELETE /engineers/:engineer/days/* except /engineers/:engineer/days/:date/delays /engineers/:engineer/days/:date/delays/last",
      "GET /engineers/:engineer/days/:date/jobs/:job/offers",
    ],
    refused: [(worker, "/sites/*"), (guard, "/engineers/*")],
    leavers: [
      (worker, bisi.new_request("DELETE", "/engineers/{name}/key", "")),
      (guard, bisi.new_request("DELETE", "/sites/{site}/key", "")),
    ],
  }
}

test "each route keeps engineers and gates to their own days and sites" {
  set_time_limit(5m)

  // A request to these signs out the very people whom the test is trying, so "a key signs in until
  // it's replaced or revoked" covers them instead.
  left_out: List<access_test.Exception> = [
    :untested("/engineers/:engineer/key"),
    :untested("/sites/:site/key"),
  ]
  access_test.run(with_server, set_up_customer, left_out)
}

test "no sequence of requests breaks a rule or panics" (seed: request_search.Seed) {
  set_time_limit(5m)
  request_search.run(with_server, seed, set_up_customer)
}
