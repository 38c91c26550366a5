// The world that most scenes begin in. A scene says how its own differs, by its arguments.
import json
import server/scenarios { TestClient }
import ./api { adas_tomorrow, bolas_day, chidis_day, dispatcher, engineer, job, new_day, today }

const places: List<Text> = ["depot", "ikeja", "lekki", "epe", "yaba", "apapa"]

const every_journey: List<Text> =
  places.flat_map(from => places.filter(to => from < to).map(to => "{from}/{to}"))

// Just the journeys of Ada's usual day. With less to set up, a simulation tries more orders.
pub const three_legs: List<Text> = ["depot/ikeja", "ikeja/lekki", "lekki/yaba"]

// Enters the directory and Ada's day, and returns Ada. She starts from the depot at 10:30, and
// daylight is 06:30-18:30. With no arguments, she has Ikeja at 11:00, Lekki at 12:30 and Yaba at
// 14:00, each for an hour with no climb.
//
// Each of the journeys takes 30 minutes. Yaba's landlord is `school`, and Apapa's is `port`. Ikeja,
// Lekki and Epe share `ihs`, who allows 06:00-22:00.
pub fn plan_today(
  jobs: [Text] = [job("ikeja"), job("lekki"), job("yaba")],
  yaba_hours: Str = "08:00-16:00",
  apapa_hours: Str = "06:00-22:00",
  journeys: [Text] = every_journey,
) -> TestClient {
  set_hours("ihs", "06:00-22:00")
  set_hours("school", yaba_hours)
  set_hours("port", apapa_hours)
  for site in ["ikeja", "lekki", "epe"] { add_site(site, "ihs") }
  add_site("yaba", "school")
  add_site("apapa", "port")
  for journey in journeys { set_travel(journey, 30) }

  ada = engineer("ada")
  open_day(today)
  for body in jobs {
    expect dispatcher().post("{today}/jobs", body).status() == 201
  }

  ada
}

pub const four_days: List<Str> = [today, bolas_day, chidis_day, adas_tomorrow]

// Returns Ada, who has her usual three passes, and an empty day tomorrow from 08:00. Bola has Epe
// for 11:00-13:00, and Chidi is free from 14:00. Yaba's landlord closes at 15:00.
pub fn plan_three_engineers() -> TestClient {
  ada = plan_today(yaba_hours: "08:00-15:00")
  for name in ["bola", "chidi"] { _ = engineer(name) }
  open_day(bolas_day)
  open_day(chidis_day, at: "14:00")
  open_day(adas_tomorrow, at: "08:00")
  expect dispatcher().post("{bolas_day}/jobs", job("epe", 120)).status() == 201
  ada
}

pub fn open_day(day: Str, at: Str = "10:30") {
  expect dispatcher().post(day, new_day.replace("10:30", at)).status() == 201
}

pub fn set_hours(landlord: Str, hours: Str) {
  body = json.object().put("hours", [hours]).finish()
  expect dispatcher().put("/landlords/{landlord}", body).status() == 200
}

// A journey is written as "depot/ikeja".
pub fn set_travel(journey: Str, minutes: Int) {
  body = json.object().put("minutes", minutes).finish()
  expect dispatcher().put("/travel/{journey}", body).status() == 200
}

// MTN has cabinet a at the site, and Glo has b.
pub fn add_site(site: Str, landlord: Str) {
  cabinets = `[{"label":"a","carrier":"mtn"},{"label":"b","carrier":"glo"}]`
  body = `{"landlord":"` + landlord + `","cabinets":` + cabinets + `}`
  expect dispatcher().put("/sites/{site}", body).status() == 200
}
