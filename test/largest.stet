// Fills the built server to its quotas, replaces every pass in one request, and checks that the
// result is on the disk after a kill. One day has long ways round, and 15 emergencies that
// overtake. On the way it asks every day for an offer, and corrects a delay of a whole day as often
// as that's allowed. At the end it lists every job as unplaced.
import exec
import json
import settings
import tasks
import web

const token: Str = "a-token-for-this-script"
const open_days = 1_000
const jobs = 30
const new_day: Str = `{"from":"tower","at":"06:00","daylight":"06:00-19:00"}`

// Starts the server, and waits until it says that it's ready.
fn start() -> exec.Child {
  program = settings.program("PROGRAM") else panic("PROGRAM isn't set")
  options = exec.Start {
    output: :pipe,
    env: [exec.Variable { name: "DISPATCHERS", value: "bisi:{token}" }],
    overrides: exec.any_environment(),
  }

  :started(server) = exec.start(program, options) else panic("the server didn't start")
  if Exec.stream(server, :output)?.next() is none { panic("the server didn't start") }
  server
}

// Fails unless the status is a 2xx.
fn send(api: web.Client, method: Str, path: Url, body: Str = `{}`) {
  _ = api.request(path, web.Request { method, body: :bytes("application/json", body) })
}

// Gives the tower as many cabinets as it can have, with the longest labels.
fn label_cabinets(api: web.Client, letter: Ascii) {
  cabinets = List.filled_by(24, at => {
    json.object().put("label", "{at + 10}".pad_start(40, letter)).put("carrier", "mtn").finish()
  })

  send(api, "PUT", "/sites/tower", `{"landlord":"ihs","cabinets":[` + cabinets.join(",") + `]}`)
}

fn tower_job() -> json.Writer {
  json.object()
    .put("site", "tower")
    .put("carrier", "mtn")
    .put("minutes", 10)
    .put("climb_minutes", 5)
    .put("note", "📡".repeat(200))
}

// Leaves room for one more job.
fn fill_day(api: web.Client, engineer: Str) {
  send(api, "POST", "/engineers/{engineer}/key")
  day: Url = "/engineers/{engineer}/days/2999-01-01"
  send(api, "POST", day, new_day)
  for _ in 1..jobs { send(api, "POST", "{day}/jobs", tower_job().finish()) }
}

// Every day but the winding one offers to take an emergency, and then gets one. The first has it
// handed over from the second.
fn add_emergencies(api: web.Client) {
  body = tower_job().put("urgent", true).finish()
  asking = web.Request { method: "POST", body: :bytes("application/json", body) }
  offers = json.parse(api.request("/days/2999-01-01/offers", asking).body)
  if offers.at("offers").item(open_days - 2).at("moved").item(jobs - 2).int() != jobs - 1 {
    panic("the last offer is wrong")
  }

  _ = tasks.map_index(20, lane => {
    for number in lane + 2..open_days by 20 {
      send(api, "POST", "/engineers/e{number}/days/2999-01-01/emergencies", tower_job().finish())
    }
  })

  job: Url = "/engineers/e2/days/2999-01-01/jobs/{jobs}"
  _ = api.get("{job}/offers?date=2999-01-01")
  send(api, "POST", "{job}/handover", `{"engineer":"e1","date":"2999-01-01"}`)
}

fn count_unplaced(api: web.Client) -> Int {
  var count = 0, from = ""
  loop {
    page = json.parse(api.get("/unplaced?from={from}").body)
    for _ in page.at("jobs").items() { count += 1 }
    from = page.at("next").opt_text() else return count
  }
}

// Fifteen routine jobs, at s15 down to s1, come before 15 emergencies at s0, whose landlord closes
// at 07:00. The only journeys are from each site to the next, and from the tower to s0.
fn fill_winding_day(api: web.Client) {
  send(api, "PUT", "/landlords/early", `{"hours":["06:00-07:00"]}`)
  send(api, "POST", "/engineers/e0/key")
  day: Url = "/engineers/e0/days/2999-01-01"
  send(api, "POST", day, new_day)
  for site in 0..=15 {
    landlord = if site == 0 { "early" } else { "ihs" }
    cabinets = `"cabinets":[{"label":"a","carrier":"mtn"}]`
    send(api, "PUT", "/sites/s{site}", `{"landlord":"` + landlord + `",` + cabinets + `}`)
    previous = if site == 0 { "tower" } else { "s{site - 1}" }
    send(api, "PUT", "/travel/{previous}/s{site}", `{"minutes":1}`)

    job = json.object().put("site", "s{site}").put("carrier", "mtn").put("minutes", 1).finish()
    if site > 0 {
      send(api, "POST", "{day}/jobs", job)
    } else {
      for _ in 0..15 { send(api, "POST", "{day}/emergencies", job) }
    }
  }

  order = List.filled_by(jobs, at => if at < 15 { jobs - at } else { at - 14 })
  plan = json.object().put("from", "s15").put("at", "06:00").put("jobs", order)
  send(api, "PUT", "{day}/plan", plan.finish())
}

// The delay withdraws every pass, and the last correction gives each its time again.
fn correct_delays(api: web.Client, day: Url) {
  send(api, "POST", "{day}/delays", `{"minutes":1440}`)
  for step in reverse 0..99 {
    body = json.object().put("minutes", step * 14).put("note", "📡".repeat(200))
    send(api, "PUT", "{day}/delays/last", body.finish())
  }
}

fn main() {
  url = settings.url("URL") else panic("URL isn't set")
  api = web.Client { site: web.site(url), auth: web.bearer_from_secret(copy token, url) }
  var server = start()
  send(api, "PUT", "/landlords/ihs", `{"hours":["06:00-22:00"]}`)
  label_cabinets(api, 'a')
  fill_winding_day(api)
  _ = tasks.map_index(20, lane => {
    for number in lane + 1..open_days by 20 { fill_day(api, "e{number}") }
  })

  add_emergencies(api)
  for number in [0, open_days - 1] { correct_delays(api, "/engineers/e{number}/days/2999-01-01") }

  another = web.Request { method: "POST", body: :bytes("application/json", new_day) }
  status = api.send("/engineers/e0/days/2999-01-02", another).status()
  if status != 409 { panic("a day over the quota wasn't refused") }

  label_cabinets(api, 'b')
  send(api, "PUT", "/landlords/ihs", `{"hours":["07:00-22:00"]}`)
  _ = api.get("/days/2999-01-01")

  _ = exec.stop(server, :kill, 0s)
  server = start()
  day = json.parse(api.get("/engineers/e999/days/2999-01-01").body)
  last = day.at("passes").item(jobs - 1)
  if last.at("time").text() != "11:50-12:00" { panic("the last pass didn't slide") }
  if not last.at("cabinets").item(0).text().starts_with("b") { panic("it has the old cabinets") }

  winding = json.parse(api.get("/engineers/e0/days/2999-01-01").body)
  if winding.at("passes").item(14).at("time").text() != "06:44-06:45" {
    panic("an emergency moved")
  }

  if winding.at("passes").item(15).at("by_way_of").item(13).text() != "s14" {
    panic("the way round is wrong")
  }

  for landlord in ["ihs", "early"] { send(api, "PUT", "/landlords/{landlord}", `{"hours":[]}`) }
  if count_unplaced(api) != open_days * jobs - 1 { panic("a job was lost or doubled") }

  if exec.stop(server, :term, 30s) is not :exited(0) { panic("the server didn't stop cleanly") }
}
