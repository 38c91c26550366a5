// Handing a job to another day.
import tasks
import server/scenarios { Reply, kill, move_clock, start }
import ../main { with_server }
import ./api {
  adas_tomorrow, bolas_day, chain, chidis_day, day_of, delay, dispatcher, engineer, gate, gate_code,
  hand_over, job, last_change, offered, records_of, refusal, rows, today, unplaced_jobs,
  withdrawals,
}
import ./lagos { four_days, open_day, plan_three_engineers, plan_today }

with scenarios

test "a withdrawn job is handed to a day that has time for it, and its old day can't revive it" {
  with_server(() => {
    (ada, bisi) = (plan_three_engineers(), dispatcher())
    expect ada.post("{today}/delays", delay(10)).status() == 200
    expect unplaced_jobs() == ["ada 3 landlord_hours"]

    before = records_of(four_days)
    offers = bisi.get("{today}/jobs/3/offers?date=2027-03-01")
    expect offered(offers) == ["bola 13:30-14:30 [] []"]
    expect rows(offers, "refused", ["engineer", "error"]) == ["chidi landlord_hours"]
    refused = hand_over(today, 3, "chidi")
    expect refusal(refused) == "409 landlord_hours"
    expect refused.body == bisi.post("{chidis_day}/jobs", job("yaba")).body
    expect records_of(four_days) == before

    both = hand_over(today, 3, "bola")
    expect both.status() == 200
    expect both.json_at("from") == ada.get(today).body.trim()
    expect both.json_at("to") == bisi.get(bolas_day).body.trim()
    expect chain(dispatcher().get(bolas_day), numbered: true)
      == "1 epe 11:00-13:00, 2 yaba 13:30-14:30"
    expect unplaced_jobs() == []

    plan = `{"from":"depot","at":"10:30","jobs":[1,2,3]}`
    expect refusal(bisi.put("{today}/plan", plan)) == "409 bad_order"
    expect refusal(hand_over(today, 3, "ada", "2027-03-02")) == "409 handed_over"
    expect refusal(bisi.delete("{today}/jobs/3")) == "409 handed_over"
  })
}

test "a job takes its details along, and each end names the other and no more" {
  with_server(() => {
    (ada, bisi) = (plan_three_engineers(), dispatcher())
    climb = `{"site":"apapa","carrier":"glo","minutes":50,"climb_minutes":20,"note":"feeder"}`
    expect bisi.post("{today}/jobs", climb).status() == 201
    expect bisi.delete("{today}/jobs/4").json_at("withdrawn.0").ends_with(`canceled the job."}`)
    expect hand_over(today, 4, "bola").status() == 200

    day = ada.get(today)
    why = "The job was handed over, and became bola's job 2 on 2027-03-01."
    expect day.json_at("withdrawn")
      == `[{"job":4,"site":"apapa","carrier":"glo","reason":"handed_over","why":"`
        + why
        + `","handed_to":{"engineer":"bola","date":"2027-03-01","job":2}}]`
    expect last_change(day)
      == ["Job 4 was handed over, and became bola's job 2 on 2027-03-01.", "4 withdrawn {why}"]

    other = bisi.get(bolas_day)
    expect rows(other, "passes", ["carrier", "note", "time", "cabinets.0"])[1]
      == "glo feeder 13:30-14:20 b"
    expect other.text_at("passes.1.climbing") == "13:30-14:20"
    expect last_change(other) == [
      "A job at apapa was handed over. It was ada's job 4 on 2027-03-01.",
      "2 issued The pass for apapa is for 13:30-14:20.",
    ]
  })
}

test "a waiting job's old code is void once it's handed over, and its new one opens the gate" {
  with_server(() => {
    (ada, guard) = (plan_three_engineers(), gate("lekki"))
    before = ada.get(today)
    expect hand_over(today, 2, "bola").status() == 200
    kill()
    start([])
    expect chain(dispatcher().get(bolas_day), numbered: true)
      == "1 epe 11:00-13:00, 2 lekki 13:30-14:30"
    expect ada.get(today).json_at("passes")
      == "[{before.json_at("passes.0")},{before.json_at("passes.2")}]"

    codes = [before, dispatcher().get(bolas_day)].map(day => gate_code(day, at: 1))
    move_clock(150m)
    expect refusal(guard.post("/sites/lekki/entries", codes[0])) == "409 void_code"
    move_clock(1h)
    expect guard.post("/sites/lekki/entries", codes[1]).status() == 201
    expect refusal(hand_over(bolas_day, 2, "chidi")) == "409 visit_begun"
    expect unplaced_jobs() == ["ada 1 missed", "bola 1 missed"]
  })
}

test "an emergency is handed over as an emergency, and the passes that it put off stay put" {
  with_server(() => {
    (_, bisi) = (plan_three_engineers(), dispatcher())
    old_code = bisi.get(bolas_day).text_at("passes.0.code")
    expect bisi.post("{today}/emergencies", job("apapa")).int_at("passes.0.job") == 4
    both = hand_over(today, 4, "bola")
    expect chain(dispatcher().get(bolas_day), numbered: true)
      == "2 apapa 11:00-12:00, 1 epe 12:30-14:30"
    expect both.json_at("to.passes.0.urgent") == "true"
    expect both.text_at("to.passes.1.code") != old_code
    expect chain(dispatcher().get(today), numbered: true)
      == "1 ikeja 12:30-13:30, 2 lekki 14:00-15:00"
    expect unplaced_jobs() == ["ada 3 landlord_hours"]
  })
}

test "an engineer with no key can hand jobs over, and can't be handed one" {
  with_server(() => {
    (_, bisi) = (plan_three_engineers(), dispatcher())
    expect bisi.delete("/engineers/ada/key").status() == 204
    expect unplaced_jobs() == ["ada 1 key_revoked", "ada 2 key_revoked", "ada 3 key_revoked"]
    expect refusal(hand_over(bolas_day, 1, "ada")) == "409 no_key"
    expect hand_over(today, 1, "bola").text_at("to.passes.1.time") == "13:30-14:30"
    expect bisi.delete("{today}/jobs/2").status() == 200
    expect unplaced_jobs() == ["ada 3 key_revoked"]
  })
}

test "a past day can hand jobs over, and can't be handed one" {
  with_server(() => {
    _ = plan_three_engineers()
    move_clock(21h)
    expect unplaced_jobs() == ["ada 1 missed", "ada 2 missed", "ada 3 missed", "bola 1 missed"]
    expect refusal(hand_over(today, 3, "chidi")) == "409 day_over"
    expect hand_over(today, 3, "ada", "2027-03-02").status() == 200
    expect chain(dispatcher().get(adas_tomorrow), numbered: true) == "1 yaba 08:30-09:30"
    expect dispatcher().delete("{bolas_day}/jobs/1").status() == 200
    expect unplaced_jobs() == ["ada 1 missed", "ada 2 missed"]
  })
}

test "a job that's handed back is a new one, and a handover needs a job and another day" {
  with_server(() => {
    ada = plan_three_engineers()
    old_code = ada.get(today).text_at("passes.1.code")
    expect hand_over(today, 2, "bola").status() == 200
    expect hand_over(bolas_day, 2, "ada").status() == 200
    expect chain(dispatcher().get(today), numbered: true)
      == "1 ikeja 11:00-12:00, 3 yaba 14:00-15:00, 4 lekki 15:30-16:30"
    expect not ada.get(today).contains(old_code)
    expect withdrawals(ada.get(today)) == ["2 handed_over"]

    expect refusal(hand_over(today, 1, "ada")) == "409 same_day"
    expect hand_over(today, 1, "bola", "2027-03-02").status() == 404
    expect hand_over(today, 1, "bola", "2027-02-28").status() == 404
    expect hand_over(today, 1, "nobody").status() == 404
    expect hand_over(today, 5, "bola").status() == 404
    expect hand_over("/engineers/ada/days/2027-03-03", 1, "bola").status() == 404
  })
}

test "a job's first day names the day that took it, even after that has handed it on" {
  with_server(() => {
    _ = plan_today()
    for name in ["bola", "chidi"] { _ = engineer(name) }
    for day in [bolas_day, chidis_day] { open_day(day) }
    expect hand_over(today, 2, "bola").status() == 200
    expect hand_over(bolas_day, 1, "chidi").status() == 200
    expect chain(dispatcher().get(chidis_day)) == "lekki 11:00-12:00"

    refused = dispatcher().delete("{today}/jobs/2")
    expect refusal(refused) == "409 handed_over"
    expect refused.text_at("message")
      == "That job has been handed over, and became bola's job 1 on 2027-03-01."
  })
}

test "a handover is refused for its job before it's refused for the other day" {
  with_server(() => {
    (ada, _) = (plan_today(), engineer("bola"))
    move_clock(1h)
    expect gate("ikeja").post("/sites/ikeja/entries", gate_code(ada.get(today))).status() == 201
    expect refusal(hand_over(today, 1, "ada")) == "409 visit_begun"
    expect refusal(hand_over(today, 1, "bola")) == "409 visit_begun"
    expect refusal(hand_over(today, 9, "ada")) == "404 not_found"
  })
}

fn try_handover(to: Str, has_key: Bool) -> Reply {
  bisi = if has_key { dispatcher().with_header("idempotency-key", "to-{to}") } else { dispatcher() }
  bisi.post("{today}/jobs/2/handover", day_of(to))
}

fn passes_for_lekki(day: Str) -> Int { chain(dispatcher().get(day)).count("lekki") }

test "whatever fails, a job that's handed to two days at once goes to just one" {
  set_time_limit(2m)
  has_keys = each(true, false)
  with_server(() => {
    _ = plan_three_engineers()
    names = ["bola", "chidi"]
    _ = simulate(() => tasks.map_index(2, at => try_handover(names[at], has_keys)))
    took = [bolas_day, chidis_day].map(day => passes_for_lekki(day))
    expect took.sum() + passes_for_lekki(today) == 1

    retries = names.map(name => try_handover(name, has_keys).status())
    to = dispatcher().get(today).text_at("withdrawn.0.handed_to.engineer")
    for at, day in [bolas_day, chidis_day] {
      is_taker = names[at] == to
      expect passes_for_lekki(day) == if is_taker { 1 } else { 0 }
      expect retries[at] == if is_taker and (has_keys or took[at] == 0) { 200 } else { 409 }
    }

    expect chain(dispatcher().get(today), numbered: true)
      == "1 ikeja 11:00-12:00, 3 yaba 14:00-15:00"
  })
}
