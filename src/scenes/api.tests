// Short ways for a scene to call the server, and to read its replies.
import json
import server/scenarios { Reply, TestClient, as_user }

// A scene begins just after 10:00 in Nigeria, on 2027-03-01.
pub const today: Str = "/engineers/ada/days/2027-03-01"
pub const adas_tomorrow: Str = "/engineers/ada/days/2027-03-02"
pub const bolas_day: Str = "/engineers/bola/days/2027-03-01"
pub const chidis_day: Str = "/engineers/chidi/days/2027-03-01"

// ## Callers

pub fn dispatcher() -> TestClient {
  as_user("bisi").with_header("authorization", "Bearer [REDACTED]")
}

// Issues a key for the engineer or the site at this path, which replaces any that it had.
pub fn key_holder(name: Str, path: Str) -> TestClient {
  as_user(name).with_login(dispatcher().post("{path}/key", ""), token_at: "key")
}

pub fn engineer(name: Str) -> TestClient { key_holder(name, "/engineers/{name}") }
pub fn gate(site: Str) -> TestClient { key_holder(site, "/sites/{site}") }

// ## Bodies

pub const new_day: Str = `{"from":"depot","at":"10:30","daylight":"06:30-18:30"}`

pub fn job(site: Str, minutes: Int = 60, climb_minutes: Int = 0) -> Text {
  json.object()
    .put("site", site)
    .put("carrier", "mtn")
    .put("minutes", minutes)
    .put("climb_minutes", climb_minutes)
    .finish()
}

pub fn delay(minutes: Int) -> Text { json.object().put("minutes", minutes).finish() }

pub fn day_of(name: Str, date: Str = "2027-03-01") -> Text {
  json.object().put("engineer", name).put("date", date).finish()
}

// What a gate is sent for one of the waiting passes of this day.
pub fn gate_code(day: Reply, at: Int = 0) -> Text {
  json.object().put("code", day.text_at("passes.{at}.code")).finish()
}

// ## Requests

pub fn correct(caller: TestClient, minutes: Int, day: Str = today) -> Reply {
  caller.put("{day}/delays/last", delay(minutes))
}

pub fn hand_over(day: Str, number: Int, to: Str, date: Str = "2027-03-01") -> Reply {
  dispatcher().post("{day}/jobs/{number}/handover", day_of(to, date))
}

pub fn offers_for(body: Str) -> Reply { dispatcher().post("/days/2027-03-01/offers", body) }

pub fn unplaced_jobs() -> List<Text> {
  rows(dispatcher().get("/unplaced"), "jobs", ["engineer", "job", "reason"])
}

// All that these days and their histories show.
pub fn records_of(days: [Str]) -> List<Text> {
  days.flat_map(day => [dispatcher().get(day).body, dispatcher().get("{day}/history").body])
}

// ## Replies

// These fields of each item in one of a reply's lists, with spaces between them.
pub fn rows(reply: Reply, list: Str, fields: [Str]) -> List<Text> {
  List.filled_by(reply.int_at("{list}.size"), at => {
    fields.map(field => reply.text_at("{list}.{at}.{field}")).join(" ")
  })
}

// Each waiting pass's site and time, after its job's number if that's asked for.
pub fn chain(day: Reply, numbered: Bool = false) -> Text {
  fields: List<Str> = if numbered { ["job", "site", "time"] } else { ["site", "time"] }
  rows(day, "passes", fields).join(", ")
}

// The JSON in this field of each waiting pass.
pub fn of_each_pass(day: Reply, field: Str) -> List<Text> {
  List.filled_by(day.int_at("passes.size"), at => day.json_at("passes.{at}.{field}"))
}

pub fn withdrawals(day: Reply) -> List<Text> { rows(day, "withdrawn", ["job", "reason"]) }

// The cause of a day's latest change, and then each of its notices.
pub fn last_change(day: Reply) -> List<Text> {
  notices = rows(day, "last_change.notices", ["job", "effect", "message"])
  [day.text_at("last_change.cause")] + notices
}

// Each offer's engineer and time, and the jobs that it would move and withdraw.
pub fn offered(reply: Reply) -> List<Text> {
  terms = rows(reply, "offers", ["engineer", "time"])
  List.filled_by(terms.size, at => {
    "{terms[at]} {reply.json_at("offers.{at}.moved")} {reply.json_at("offers.{at}.withdrawn")}"
  })
}

pub fn refusal(reply: Reply) -> Text { "{reply.status()} {reply.text_at("error")}" }
