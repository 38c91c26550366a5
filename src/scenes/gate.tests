// Letting engineers in, and signing them out.
import tasks
import server/scenarios { kill, move_clock, start }
import ../main { with_server }
import ./api { chain, delay, gate, gate_code, refusal, today }
import ./lagos { plan_today, three_legs }

with scenarios

test "a guard lets the engineer in, sees what the pass allows, and signs them out" {
  with_server(() => {
    (ada, guard) = (plan_today(), gate("ikeja"))
    code = gate_code(ada.get(today))
    expect guard.post("/sites/ikeja/entries", code).text_at("error") == "too_early"

    move_clock(65m)
    expect guard.post("/sites/lekki/entries", code).status() == 403
    expect ada.post("/sites/ikeja/entries", code).status() == 403
    expect refusal(gate("lekki").post("/sites/lekki/entries", code)) == "404 unknown_code"
    entry = guard.post("/sites/ikeja/entries", code)
    expect entry.body.trim()
      == `{"date":"2027-03-01","engineer":"ada","job":1,"site":"ikeja",`
        + `"carrier":"mtn","urgent":false,"note":"","time":"11:00-12:00","climbing":null,"cabinets":["a"],"entered":"11:05"}`
    expect guard.get("/sites/ikeja/visits").json_at("visits.0") == entry.body.trim()

    move_clock(70m)
    expect guard.post("/sites/ikeja/exits", `{"engineer":"obi"}`).text_at("error") == "not_inside"
    expect guard.post("/sites/ikeja/exits", `{"engineer":"ada"}`).status() == 204
    expect guard.get("/sites/ikeja/visits").int_at("visits.size") == 0
    expect ada.get(today).text_at("finished.0.left") == "12:15"
    expect chain(ada.get(today)) == "lekki 12:45-13:45, yaba 14:15-15:15"
  })
}

test "an entry at the next gate ends a visit that nobody signed out" {
  with_server(() => {
    (ada, guard) = (plan_today(), gate("ikeja"))
    move_clock(1h)
    expect guard.post("/sites/ikeja/entries", gate_code(ada.get(today))).status() == 201
    move_clock(90m)
    expect gate("lekki").post("/sites/lekki/entries", gate_code(ada.get(today))).status() == 201

    expect guard.get("/sites/ikeja/visits").int_at("visits.size") == 0
    expect refusal(guard.post("/sites/ikeja/exits", `{"engineer":"ada"}`)) == "409 not_inside"
  })
}

test "a replaced pass's code is void, even after a restart and within both passes' times" {
  with_server(() => {
    (ada, guard) = (plan_today(), gate("ikeja"))
    old_code = gate_code(ada.get(today))
    new_code = gate_code(ada.post("{today}/delays", delay(10)))
    kill()
    start([])
    move_clock(90m)
    expect guard.post("/sites/ikeja/entries", old_code).text_at("error") == "void_code"
    expect guard.post("/sites/ikeja/entries", new_code).status() == 201
  })
}

test "a code is no good on another date, but a visit can be signed out on one" {
  with_server(() => {
    (ada, guard) = (plan_today(), gate("ikeja"))
    move_clock(1h)
    expect guard.post("/sites/ikeja/entries", gate_code(ada.get(today))).status() == 201

    move_clock(24h + 90m)
    code = gate_code(ada.get(today))
    expect gate("lekki").post("/sites/lekki/entries", code).text_at("error") == "too_late"
    expect guard.post("/sites/ikeja/exits", `{"engineer":"ada"}`).status() == 204
    expect ada.get(today).text_at("finished.0.left") == "12:30 (1 day later)"
  })
}

test "when an entry races a delay, either the visit stands or the code is void" {
  with_server(() => {
    (ada, guard) = (plan_today(journeys: three_legs), gate("ikeja"))
    code = gate_code(ada.get(today))
    move_clock(1h)
    replies = simulate(only: [], () => tasks.map_index(3, at => {
      if at == 1 {
        ada.post("{today}/delays", delay(20))
      } else {
        guard.post("/sites/ikeja/entries", code)
      }
    }))

    day = ada.get(today)
    entries = replies.count(reply => reply.status() == 201)
    if day.json_at("underway") == "null" {
      expect entries == 0
      expect chain(day) == "ikeja 11:20-12:20, lekki 12:50-13:50, yaba 14:20-15:20"
    } else {
      expect entries == 1 and day.text_at("underway.time") == "11:00-12:00"
      expect chain(day) == "lekki 12:50-13:50, yaba 14:20-15:20"
    }
  })
}
