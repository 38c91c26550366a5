// These tests run the real server on a simulated network, disk and clock.
import server/scenarios { TestClient, anonymous, as_user }

with scenarios

fn with_server(scene: fn()) {
  scenarios.run(main, settings: ["DISPATCHERS=bisi:[REDACTED]"], scene)
}

fn dispatcher() -> TestClient {
  as_user("bisi").with_header("authorization", "Bearer [REDACTED]")
}

fn key_holder(name: Str, path: Str) -> TestClient {
  key = dispatcher().post("{path}/key", "").text_at("key")
  as_user(name).with_header("authorization", "Bearer {key}")
}

// MTN has cabinet a at each site, and Glo has b.
fn add_site(site: Str, landlord: Str) {
  cabinets = `[{"label":"a","carrier":"mtn"},{"label":"b","carrier":"glo"}]`
  body = `{"landlord":"` + landlord + `","cabinets":` + cabinets + `}`
  expect dispatcher().put("/sites/{site}", body).status() == 200
}

// Every journey takes 30 minutes. Yaba's landlord closes at 16:00, and the others at 22:00.
fn enter_lagos() {
  bisi = dispatcher()
  expect bisi.put("/landlords/ihs", `{"hours":["06:00-22:00"]}`).status() == 200
  expect bisi.put("/landlords/school", `{"hours":["08:00-16:00"]}`).status() == 200
  for (site, landlord) in [("ikeja", "ihs"), ("lekki", "ihs"), ("yaba", "school")] {
    add_site(site, landlord)
    for place in ["depot", "ikeja", "lekki"].filter(place => place < site) {
      expect bisi.put("/travel/{place}/{site}", `{"minutes":30}`).status() == 200
    }
  }
}

// ## The directory

test "only a dispatcher enters a landlord's hours, which have to be in order" {
  with_server(() => {
    hours = `{"hours":["08:00-12:00","14:00-17:00"],"sunday":[]}`
    expect dispatcher().put("/landlords/church", hours).body.trim() == hours
    expect anonymous().put("/landlords/church", hours).status() == 401
    for bad in [`{"hours":["08:00-12:00","11:00-17:00"]}`, `{"hours":["8-5"]}`, `{}`] {
      expect dispatcher().put("/landlords/church", bad).status() == 400
    }
  })
}

test "a site needs a known landlord, and a label for each cabinet" {
  with_server(() => {
    bisi = dispatcher()
    site = `{"landlord":"ihs","cabinets":[{"label":"a","carrier":"mtn"}]}`
    expect bisi.put("/sites/ikeja", site).text_at("field") == "landlord"
    expect bisi.put("/landlords/ihs", `{"hours":["06:00-22:00"]}`).status() == 200
    expect bisi.put("/sites/ikeja", site).status() == 200
    expect bisi.put("/sites/ikeja", site.replace("mtn", "MTN")).status() == 400
    expect bisi.put("/sites/ikeja", site.replace("}]", `},{"label":"a","carrier":"glo"}]`)).status()
      == 400
    expect bisi.get("/sites/ikeja").body.trim() == site
    expect bisi.get("/landlords/ihs").text_at("hours.0") == "06:00-22:00"
  })
}

test "the way back takes as long as the way there, until it has its own time" {
  with_server(() => {
    bisi = dispatcher()
    expect bisi.get("/travel/yaba/ikeja").status() == 404
    expect bisi.put("/travel/ikeja/yaba", `{"minutes":30}`).status() == 200
    expect bisi.get("/travel/yaba/ikeja").int_at("minutes") == 30
    expect bisi.put("/travel/yaba/ikeja", `{"minutes":55}`).status() == 200
    expect bisi.get("/travel/yaba/ikeja").int_at("minutes") == 55
    expect bisi.get("/travel/ikeja/yaba").int_at("minutes") == 30
    expect bisi.put("/travel/yaba/yaba", `{"minutes":5}`).status() == 400
    expect bisi.put("/travel/yaba/ikeja", `{"minutes":0}`).status() == 400
  })
}

// ## Keys

test "a key signs in until it's replaced or revoked, and doesn't make a dispatcher" {
  with_server(() => {
    enter_lagos()
    path = each("/engineers/ada", "/sites/ikeja")
    first = key_holder("first", path)
    expect first.get("/landlords/ihs").status() == 403
    expect first.post("{path}/key", "").status() == 403

    second = key_holder("second", path)
    expect first.get("/landlords/ihs").status() == 401
    expect second.get("/landlords/ihs").status() == 403

    expect dispatcher().delete("{path}/key").status() == 204
    expect second.get("/landlords/ihs").status() == 401
    expect dispatcher().delete("{path}/key").status() == 404
    expect dispatcher().post("/sites/nowhere/key", "").status() == 404
  })
}
