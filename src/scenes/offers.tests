// Asking which days would take a job.
import server/scenarios { move_clock }
import ../main { with_server }
import ./api {
  bolas_day, dispatcher, gate, gate_code, hand_over, job, offered, offers_for, records_of, refusal,
  rows, today,
}
import ./lagos { four_days, plan_three_engineers }

with scenarios

test "offers for a new job come best first, and change nothing" {
  with_server(() => {
    _ = plan_three_engineers()
    before = records_of(four_days)
    urgent = offers_for(`{"site":"apapa","carrier":"mtn","minutes":60,"urgent":true}`)
    expect offered(urgent)
      == ["bola 11:00-12:00 [1] []", "ada 11:00-12:00 [1,2] [3]", "chidi 14:30-15:30 [] []"]
    expect urgent.json_at("offers.0")
      == `{"engineer":"bola","time":"11:00-12:00","moved":[1],"withdrawn":[]}`
    expect urgent.json_at("refused") == "[]"
    expect offered(offers_for(job("apapa")))
      == ["bola 13:30-14:30 [] []", "chidi 14:30-15:30 [] []", "ada 15:30-16:30 [] []"]
    expect records_of(four_days) == before

    expect offers_for(job("apapa", climb_minutes: 61)).status() == 400
    expect offers_for(job("apapa").replace("site", "tower")).status() == 400
    expect offers_for(job("apapa").replace("climb_minutes", "climb")).status() == 400
    expect dispatcher().post("/days/2027-03-09/offers", job("apapa")).body.trim()
      == `{"offers":[],"refused":[]}`
  })
}

test "a day that's over or has no key is listed with the refusal that adding the job gets" {
  is_over = each(true, false)
  with_server(() => {
    (_, bisi) = (plan_three_engineers(), dispatcher())
    expect bisi.delete("/engineers/bola/key").status() == 204
    if is_over { move_clock(21h) }
    refused = bisi.post("{bolas_day}/jobs", job("apapa"))
    why = "{refused.text_at("error")} {refused.text_at("message")}"
    names: List<Text> = if is_over { ["ada", "bola", "chidi"] } else { ["bola"] }
    expect rows(offers_for(job("apapa")), "refused", ["engineer", "error", "message"])
      == names.map(name => "{name} {why}")
  })
}

test "a job gets offers for any date, unless it can't be handed over" {
  with_server(() => {
    (ada, bisi) = (plan_three_engineers(), dispatcher())
    expect offered(bisi.get("{today}/jobs/3/offers?date=2027-03-02")) == ["ada 08:30-09:30 [] []"]
    expect bisi.get("{today}/jobs/3/offers").status() == 400

    expect hand_over(today, 2, "bola").status() == 200
    move_clock(1h)
    expect gate("ikeja").post("/sites/ikeja/entries", gate_code(ada.get(today))).status() == 201
    for (number, why) in [(1, "409 visit_begun"), (2, "409 handed_over"), (4, "404 not_found")] {
      offers = bisi.get("{today}/jobs/{number}/offers?date=2027-03-01")
      expect refusal(offers) == why and offers.body == hand_over(today, number, "chidi").body
    }
  })
}
