import ../helpers { job }

test "a longer journey brings back a pass that has run out only if it isn't over yet" {
  (minutes, chain) = each(
    (31, "lekki 10:00-11:00 #2"),
    (124, "lekki 10:00-11:00 #2"),
    (125, "ikeja 10:05-11:05 #3, lekki 11:35-12:35 #4"),
  )
  var day = day_of([job("ikeja", 60), job("lekki", 60)]), situation = situation_at("10:05")
  situation.directory.travel.put(("depot", "ikeja"), minutes)
  _ = day.apply(:directory_changed, situation)
  expect day.chain() == chain
}
