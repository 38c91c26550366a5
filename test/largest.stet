// Fills the built server to its quotas, replaces every pass in one request, and checks that the
// result is on the disk after a kill.
import exec
import json
import settings
import tasks
import web

const token: Str = "a-token-for-this-script"
const open_days = 1_000
const jobs = 30
const new_day: Str = `{"from":"tower","at":"06:00","daylight":"06:00-19:00"}`

// Starts the server, and waits until it says that it's ready.
fn start() -> exec.Child {
  program = settings.program("PROGRAM") else panic("PROGRAM isn't set")
  options = exec.Start {
    output: :pipe,
    env: [exec.Variable { name: "DISPATCHERS", value: "bisi:{token}" }],
    overrides: exec.any_environment(),
  }

  :started(server) = exec.start(program, options) else panic("the server didn't start")
  if Exec.stream(server, :output)?.next() is none { panic("the server didn't start") }
  server
}

// Fails unless the status is a 2xx.
fn send(api: web.Client, method: Str, path: Url, body: Str = `{}`) {
  _ = api.request(path, web.Request { method, body: :bytes("application/json", body) })
}

// Gives the tower as many cabinets as it can have, with the longest labels.
fn label_cabinets(api: web.Client, letter: Ascii) {
  cabinets = List.filled_by(24, at => {
    json.object().put("label", "{at + 10}".pad_start(40, letter)).put("carrier", "mtn").finish()
  })

  send(api, "PUT", "/sites/tower", `{"landlord":"ihs","cabinets":[` + cabinets.join(",") + `]}`)
}

fn fill_day(api: web.Client, engineer: Str) {
  send(api, "POST", "/engineers/{engineer}/key")
  day: Url = "/engineers/{engineer}/days/2999-01-01"
  send(api, "POST", day, new_day)
  job = json.object()
    .put("site", "tower")
    .put("carrier", "mtn")
    .put("minutes", 10)
    .put("climb_minutes", 5)
    .put("note", "📡".repeat(200))
    .finish()
  for _ in 1..jobs { send(api, "POST", "{day}/jobs", job) }
  send(api, "POST", "{day}/emergencies", job)
}

fn main() {
  url = settings.url("URL") else panic("URL isn't set")
  api = web.Client { site: web.site(url), auth: web.bearer_from_secret(copy token, url) }
  var server = start()
  send(api, "PUT", "/landlords/ihs", `{"hours":["06:00-22:00"]}`)
  label_cabinets(api, 'a')
  _ = tasks.map_index(20, lane => {
    for number in lane..open_days by 20 { fill_day(api, "e{number}") }
  })

  another = web.Request { method: "POST", body: :bytes("application/json", new_day) }
  status = api.send("/engineers/e0/days/2999-01-02", another).status()
  if status != 409 { panic("a day over the quota wasn't refused") }

  label_cabinets(api, 'b')
  send(api, "PUT", "/landlords/ihs", `{"hours":["07:00-22:00"]}`)
  _ = api.get("/days/2999-01-01")

  _ = exec.stop(server, :kill, 0s)
  server = start()
  day = json.parse(api.get("/engineers/e999/days/2999-01-01").body)
  last = day.at("passes").item(jobs - 1)
  if last.at("time").text() != "11:50-12:00" { panic("the last pass didn't slide") }
  if not last.at("cabinets").item(0).text().starts_with("b") { panic("it has the old cabinets") }
  if exec.stop(server, :term, 30s) is not :exited(0) { panic("the server didn't stop cleanly") }
}
