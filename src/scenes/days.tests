// Opening, planning and showing a day.
import server/scenarios { move_clock, power_loss, start }
import ../main { with_server }
import ./api {
  chain, delay, dispatcher, engineer, gate, gate_code, job, last_change, new_day, refusal, today,
  withdrawals,
}
import ./lagos { open_day, plan_today }

with scenarios

// ## Adding jobs

test "an engineer gets a pass and a code for each job, and they survive a power cut" {
  with_server(() => {
    ada = plan_today([job("ikeja"), job("lekki", climb_minutes: 45), job("yaba")])
    day = ada.get(today)
    expect chain(day) == "ikeja 11:00-12:00, lekki 12:30-13:30, yaba 14:00-15:00"
    expect day.json_at("passes.0.cabinets") == `["a"]`
    expect day.json_at("passes.0.climbing") == "null"
    expect day.text_at("passes.1.climbing") == "12:30-13:30"
    expect day.text_at("passes.0.code").size == 8

    power_loss()
    start([])
    expect ada.get(today).body == day.body
  })
}

test "a job that doesn't fit is refused with the reason, and nothing changes" {
  with_server(() => {
    ada = plan_today()
    before = ada.get(today).body
    refused = dispatcher().post("{today}/jobs", job("yaba", minutes: 61))
    expect refused.status() == 409 and refused.text_at("error") == "landlord_hours"
    expect refused.text_at("message")
      == "The job takes 61 minutes and can't start before 15:00, but the landlord's hours are 08:00-16:00."
    expect dispatcher().post("{today}/jobs", job("nowhere")).text_at("error") == "no_cabinets"
    expect dispatcher().post("{today}/jobs", job("ikeja", climb_minutes: 61)).status() == 400
    expect ada.get(today).body == before
  })
}

// ## Daylight

test "an earlier dusk replaces a climbing pass, and then withdraws it" {
  with_server(() => {
    before = plan_today([job("ikeja"), job("lekki", climb_minutes: 45), job("yaba")]).get(today)
    day = dispatcher().put("{today}/daylight", `{"daylight":"06:30-13:15"}`)
    expect chain(day) == chain(before) and day.text_at("passes.1.climbing") == "12:30-13:15"
    expect day.text_at("passes.1.code") != before.text_at("passes.1.code")

    darker = dispatcher().put("{today}/daylight", `{"daylight":"06:30-13:14"}`)
    expect chain(darker) == "ikeja 11:00-12:00, yaba 14:00-15:00"
    expect darker.text_at("withdrawn.0.reason") == "daylight"
  })
}

// ## Canceling and replanning

test "undoing a mistaken delay restores the times, and not the old codes" {
  with_server(() => {
    (ada, guard) = (plan_today(), gate("ikeja"))
    before = ada.get(today)
    expect ada.post("{today}/delays", delay(900)).int_at("withdrawn.size") == 3
    day = dispatcher().put("{today}/plan", `{"from":"depot","at":"10:30","jobs":[1,2,3]}`)
    expect chain(day) == chain(before) and day.int_at("withdrawn.size") == 0

    move_clock(1h)
    expect guard.post("/sites/ikeja/entries", gate_code(before)).text_at("error") == "void_code"
    expect dispatcher().delete("{today}/jobs/1").text_at("withdrawn.0.reason") == "canceled"
    expect guard.post("/sites/ikeja/entries", gate_code(day)).text_at("error") == "void_code"
  })
}

// ## Which days are open

test "a day is opened once, for an engineer who has a key, and not in the past" {
  with_server(() => {
    _ = plan_today()
    bisi = dispatcher()
    expect refusal(bisi.post(today, new_day)) == "409 day_exists"
    expect refusal(bisi.post("/engineers/obi/days/2027-03-01", new_day)) == "409 no_key"
    expect refusal(bisi.post("/engineers/ada/days/2027-02-28", new_day)) == "409 day_over"
    expect bisi.post("/engineers/ada/days/2027-03-02/jobs", job("ikeja")).status() == 404
  })
}

test "a day that's over, or whose engineer has no key, takes a cancel and no other change" {
  is_over = each(true, false)
  with_server(() => {
    (_, bisi) = (plan_today(), dispatcher())
    if is_over { move_clock(21h) } else { expect bisi.delete("/engineers/ada/key").status() == 204 }
    day = bisi.delete("{today}/jobs/2")
    expect chain(day) == "" and last_change(day)[0] == "Job 2 was canceled."
    expect withdrawals(day).sorted()
      == if is_over {
        ["1 missed", "2 canceled", "3 missed"]
      } else {
        ["1 key_revoked", "2 canceled", "3 key_revoked"]
      }

    expect bisi.delete("{today}/jobs/2").text_at("error") == "no_pass"
    for (method, path, body) in [
      ("POST", "jobs", job("ikeja")),
      ("POST", "emergencies", job("ikeja")),
      ("POST", "delays", delay(5)),
      ("PUT", "delays/last", delay(5)),
      ("PUT", "plan", `{"from":"depot","at":"10:30","jobs":[1]}`),
      ("PUT", "daylight", `{"daylight":"06:30-13:15"}`),
    ] {
      expect refusal(bisi.call(method, "{today}/{path}", body))
        == if is_over { "409 day_over" } else { "409 no_key" }
    }
  })
}

// The proofs take the store's word for which days these are.
test "a change to the directory or a key reaches each day from today on, by Nigerian midnight" {
  (later, is_over) = each((13h + 55m, false), (14h + 5m, true))
  (method, path, body) = each(
    ("PUT", "/landlords/ihs", `{"hours":[]}`),
    ("POST", "/engineers/ada/key", ""),
    ("DELETE", "/engineers/ada/key", ""),
  )
  with_server(() => {
    (_, bisi) = (plan_today(), dispatcher())
    days = ["2027-03-01", "2027-03-02", "2028-01-01"].map(date => "/engineers/ada/days/{date}")
    for day in days[1..] {
      open_day(day)
      expect bisi.post("{day}/jobs", job("ikeja")).status() == 201
    }

    codes = days.map(day => bisi.get(day).text_at("passes.0.code"))
    move_clock(later)
    expect bisi.call(method, path, body).status() < 300
    expect List.filled_by(3, at => bisi.get(days[at]).contains(codes[at]))
      == [is_over, false, false]
  })
}

// ## The history, and the list of days

test "each change says what caused it, and what it did to each pass" {
  with_server(() => {
    ada = plan_today([job("ikeja"), job("lekki", climb_minutes: 45), job("yaba")])
    expect last_change(ada.get(today))
      == ["A job was added at yaba.", "3 issued The pass for yaba is for 14:00-15:00."]
    day = ada.post("{today}/delays", `{"minutes":75,"note":"go-slow on the bridge"}`)
    expect last_change(day) == [
      "A delay of 75 minutes was reported: go-slow on the bridge",
      "1 moved The pass for ikeja moved from 11:00-12:00 to 12:15-13:15. Its old code is void.",
      "2 moved The pass for lekki moved from 12:30-13:30 to 13:45-14:45, and climbing is allowed "
        + "for 13:45-14:45. Its old code is void.",
      "3 withdrawn {day.text_at("withdrawn.0.why")}",
    ]

    darker = dispatcher().put("{today}/daylight", `{"daylight":"06:30-14:30"}`)
    expect last_change(darker)[1]
      == "2 reissued The pass for lekki is still for 13:45-14:45, and "
        + "climbing is allowed for 13:45-14:30. Its old code is void."

    move_clock(4h)
    expect gate("lekki").post("/sites/lekki/entries", gate_code(darker, at: 1)).status() == 201
    expect last_change(ada.get(today)) == [
      "The engineer was let into lekki.",
      "1 withdrawn The pass for 12:15-13:15 ran out without being used.",
    ]

    expect last_change(dispatcher().put("{today}/daylight", `{"daylight":"06:30-14:10"}`))[1]
      == "2 climbing_cut The visit stays as it is, but climbing is allowed for 13:45-14:10."

    record = ada.get("{today}/history")
    expect List.filled_by(record.int_at("changes.size"), at => record.text_at("changes.{at}.by"))
      == ["bisi", "bisi", "bisi", "engineer:ada", "bisi", "gate:lekki", "bisi"]
  })
}

test "a day's history comes 50 changes at a time" {
  with_server(() => {
    ada = plan_today()
    for _ in 0..48 { expect ada.post("{today}/delays", delay(1)).status() == 200 }

    first = ada.get("{today}/history")
    expect first.int_at("changes.size") == 50
    second = ada.get("{today}/history?from={first.text_at("next")}")
    expect second.int_at("changes.size") == 1 and not second.contains("next")
    expect second.text_at("changes.0.notices.0.message")
      == "The pass for ikeja moved from 11:47-12:47 to 11:48-12:48. Its old code is void."
  })
}

test "a dispatcher lists a date's days, in pages" {
  with_server(() => {
    for number in 100..151 {
      _ = engineer("e{number}")
      expect dispatcher().post("/engineers/e{number}/days/2027-03-01", new_day).status() == 201
    }

    first = dispatcher().get("/days/2027-03-01")
    expect first.int_at("days.size") == 50
    second = dispatcher().get("/days/2027-03-01?from={first.text_at("next")}")
    expect second.int_at("days.size") == 1 and second.text_at("days.0.engineer") == "e150"
    expect dispatcher().get("/days/2027-03-02").int_at("days.size") == 0
    expect engineer("e100").get("/days/2027-03-01").status() == 403
  })
}
