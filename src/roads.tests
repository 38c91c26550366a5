import ./clock { Length }

type Place = depot | apapa | epe | ikeja | lekki | yaba
type Leg = Int where 1 <= it <= 9

fn entered(journeys: [(Text, Text, Length)]) -> Directory {
  var directory = Directory {}
  for (from, to, minutes) in journeys { directory.travel.put((from, to), minutes) }
  directory
}

test "a way round goes through sites alone, by each leg's own direction" {
  directory = entered([
    ("depot", "ikeja", 5),
    ("depot", "yaba", 5),
    ("ikeja", "lekki", 30),
    ("lekki", "ikeja", 45),
    ("lekki", "epe", 30),
    ("epe", "yaba", 30),
  ])
  roads = Roads(directory, "depot", ["yaba", "epe", "lekki", "ikeja", "apapa"])
  expect roads.travel_time(directory, "ikeja", "yaba") == 90
  expect roads.way_round(directory, "ikeja", "yaba") == ["lekki", "epe"]
  expect roads.travel_time(directory, "yaba", "ikeja") == 105
  expect roads.way_round(directory, "depot", "epe") == ["yaba"]
  expect roads.travel_time(directory, "depot", "apapa") is none
  expect roads.way_round(directory, "depot", "apapa") == []
}

test "an entered time wins even if it's longer" {
  directory = entered([("ikeja", "lekki", 30), ("lekki", "epe", 30), ("ikeja", "epe", 80)])
  roads = Roads(directory, "ikeja", ["ikeja", "lekki", "epe"])
  expect roads.travel_time(directory, "ikeja", "epe") == 80
  expect roads.way_round(directory, "ikeja", "epe") == []
}

test "the way that's shown takes the time that's allowed, whatever the order of the sites" (
  journeys: [(Place, Place, Leg); 8],
) {
  directory =
    entered(journeys.map<(Text, Text, Length)>(((from, to, leg)) => (from.name, to.name, leg)))
  sites = Place.all[1..].map<Text>(place => place.name)
  (roads, backward) =
    (Roads(directory, "depot", sites), Roads(directory, "depot", sites.reversed()))
  for from in Place.all {
    for to in sites {
      way = roads.way_round(directory, from.name, to)
      expect way == backward.way_round(directory, from.name, to) and not way.has("depot")

      var here: Text = from.name, total: Int? = 0
      for next in way + [to] {
        total = if directory.travel_time(here, next) is some(leg) {
          total.map(it => it + leg)
        } else {
          none
        }

        here = next
      }

      expect total == roads.travel_time(directory, from.name, to)
    }
  }
}
