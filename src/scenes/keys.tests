// Issuing, replacing and revoking the keys of engineers and gates.
import tasks
import server/scenarios { anonymous, move_clock }
import ../main { with_server }
import ./api {
  chain, delay, dispatcher, engineer, gate, gate_code, job, key_holder, today, unplaced_jobs,
}
import ./lagos { open_day, plan_today }

with scenarios

test "a key signs in until it's replaced or revoked, and doesn't make a dispatcher" {
  with_server(() => {
    _ = plan_today(jobs: [])
    path = each("/engineers/ada", "/sites/ikeja")
    first = key_holder("first", path)
    expect first.get("/landlords/ihs").status() == 403
    expect first.post("{path}/key", "").status() == 403
    expect first.delete("{path}/key").status() == 403
    expect anonymous().post("{path}/key", "").status() == 401

    second = key_holder("second", path)
    expect first.get("/landlords/ihs").status() == 401
    expect second.get("/landlords/ihs").status() == 403

    expect dispatcher().delete("{path}/key").status() == 204
    expect second.get("/landlords/ihs").status() == 401
    expect dispatcher().delete("{path}/key").status() == 404
    expect dispatcher().post("/sites/nowhere/key", "").status() == 404
  })
}

test "a new key brings new codes for the same passes" {
  with_server(() => {
    (lost_phone, guard) = (plan_today(), gate("ikeja"))
    before = lost_phone.get(today)
    day = engineer("ada").get(today)
    expect chain(day) == chain(before)

    move_clock(1h)
    expect guard.post("/sites/ikeja/entries", gate_code(before)).text_at("error") == "void_code"
    expect guard.post("/sites/ikeja/entries", gate_code(day)).status() == 201
  })
}

// The caller is signed in as soon as the headers arrive, and the handler runs once the body has.
test "a request that is held open gets nothing once its key has been replaced" {
  (holder, method, path) = each(
    ("/engineers/ada", "GET", "{today}"),
    ("/engineers/ada", "GET", "{today}/history"),
    ("/engineers/ada", "POST", "{today}/delays"),
    ("/engineers/ada", "PUT", "{today}/delays/last"),
    ("/sites/ikeja", "GET", "/sites/ikeja/visits"),
  )
  with_server(() => {
    _ = plan_today()
    thief = key_holder("thief", holder).with_slow_body(1s)
    replies = tasks.map_index(2, at => {
      if at == 0 { return thief.call(method, path, delay(5)) }
      scenarios.wait(500ms)
      dispatcher().post("{holder}/key", "")
    })

    expect replies[1].status() == 201
    expect replies[0].status() == 401 and replies[0].text_at("error") == "key_revoked"
  })
}

test "revoking an engineer's key withdraws their passes, and nobody else's" {
  with_server(() => {
    (ada, bisi) = (plan_today(), dispatcher())
    code = gate_code(ada.get(today))
    (obi, obis_day) = (engineer("obi"), "/engineers/obi/days/2027-03-01")
    open_day(obis_day)
    before = bisi.post("{obis_day}/jobs", job("ikeja"))
    expect bisi.delete("/engineers/ada/key").status() == 204

    move_clock(1h)
    expect gate("ikeja").post("/sites/ikeja/entries", code).text_at("error") == "void_code"
    expect bisi.get(today).text_at("withdrawn.2.reason") == "key_revoked"
    expect bisi.post("{today}/jobs", job("ikeja")).text_at("error") == "no_key"
    expect obi.get(obis_day).body == before.body
  })
}

test "after a key is revoked, a new one brings no pass back, but a replan does" {
  with_server(() => {
    _ = plan_today()
    expect dispatcher().delete("/engineers/ada/key").status() == 204
    expect chain(engineer("ada").get(today)) == ""
    expect unplaced_jobs() == ["ada 1 key_revoked", "ada 2 key_revoked", "ada 3 key_revoked"]

    day = dispatcher().put("{today}/plan", `{"from":"depot","at":"10:30","jobs":[1,2,3]}`)
    expect chain(day) == "ikeja 11:00-12:00, lekki 12:30-13:30, yaba 14:00-15:00"
    expect unplaced_jobs() == []
  })
}
