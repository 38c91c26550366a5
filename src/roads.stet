// The ways round, for journeys that have no time of their own. Each is made of entered journeys,
// and goes through nothing but the sites that it's given.
import ./directory { Directory }

// A way round can take longer than a day.
pub type Total = Int where 0 <= it

// The quickest time between each two of a day's places. They're its sites, and last the place that
// it sets off from, which no way goes through unless it's one of the sites too.
pub type Roads { places: List<Text> = [], minutes: List<List<Total?>> = [] }
  claim @minutes.size == @places.size and every row in @minutes { row.size == @places.size }

// Knows of no way round.
pub fn Roads.direct() -> Roads {
  claim every from: Text, to: Text { result.quickest(from, to) is none }

  Roads {}
}

// This is Floyd and Warshall's method, which lets the ways go through one more site in each round.
pub fn Roads.new(directory: Directory, start: Str, sites: [Text]) -> Roads {
  claim every from: Text, to: Text {
    if (from == start or sites.has(from)) and (to == start or sites.has(to)) {
      result.quickest(from, to) == least_time(directory, sites, from, to)
    } else {
      result.quickest(from, to) is none
    }
  }

  var places = copy sites
  places.push(start)
  size = places.size
  var minutes = List.filled_by(size, from => {
    List.filled_by<Total?>(
      size,
      to => directory.travel_time(places[from], places[to]).map(it => Total(it)),
    )
  })

  for site in 0..sites.size {
    invariant minutes.size == size and every row in minutes { row.size == size }
    invariant every from in 0..size {
      every to in 0..size {
        minutes[from][to] == least_time(directory, sites[..site], places[from], places[to])
      }
    }

    minutes = List.filled_by(size, from => {
      List.filled_by(size, to => quicker(minutes[from][to], minutes[from][site], minutes[site][to]))
    })
  }

  Roads { places, minutes }
}

// The time that's known so far, or that of these two legs if it's less.
fn quicker(known: Total?, there: Total?, onward: Total?) -> Total? {
  (some(first), some(second)) = (there, onward) else return known
  min(first + second, known else first + second)
}

pub fn Roads.quickest(self, from: Str, to: Str) -> Total? {
  @minutes[try @places.find_where(it => it == from)][try @places.find_where(it => it == to)]
}

// An entered time always wins, even if a way round is quicker.
pub fn Roads.travel_time(self, directory: Directory, from: Str, to: Str) -> Total? {
  if directory.travel_time(from, to) is some(entered) {
    Total(entered)
  } else {
    @quickest(from, to)
  }
}

// The sites that the journey to a site goes through, in order. There are none if it has a time of
// its own, or no way round. A tie goes by name, so that the way doesn't change as jobs are done.
pub fn Roads.way_round(self, directory: Directory, from: Str, to: Str) -> List<Text> {
  var way = List<Text>(), here: Text = from
  if directory.travel_time(from, to) is not none or @quickest(from, to) is none { return way }

  loop {
    onward = @places[..@places.size - 1].filter_map(site => {
      if site == here { return none }
      ((try directory.travel_time(here, site)) + (try @quickest(site, to)), site)
    })

    (_, next) = onward.min() else panic("a way that has a time has a next leg")
    if next == to { return way }
    way.push(next)
    here = next
  }
}

// ## For the claims

// The entered time, or else that of the quickest way round through these sites.
pub spec fn journey_time(directory: Directory, sites: [Text], from: Str, to: Str) -> Int? {
  leg(directory, from, to) else least_time(directory, sites, from, to)
}

// Whether a journey can really be made in each time that these roads give.
pub spec fn Roads.goes_through(self, directory: Directory, sites: [Text]) -> Bool {
  every from: Text, to: Text {
    is_no_longer(least_time(directory, sites, from, to), @quickest(from, to))
  }
}

// How long it takes by way of these sites in turn, if each leg has been entered.
pub spec fn time_along(directory: Directory, from: Str, way: [Text], to: Str) -> Int? {
  last = way.last() else return leg(directory, from, to)
  joined(time_along(directory, from, way[..way.size - 1], last), leg(directory, last, to))
}

// The least time by way of any of these sites. `some_way_takes_least_time` and
// `no_way_is_quicker` prove that it is.
pub spec fn least_time(directory: Directory, sites: [Text], from: Str, to: Str) -> Int? {
  claim if result is some(minutes) { minutes >= 0 }
  claim is_no_longer(result, leg(directory, from, to))

  last = sites.last() else return leg(directory, from, to)
  rest = sites[..sites.size - 1]
  without = least_time(directory, rest, from, to)
  through = joined(least_time(directory, rest, from, last), least_time(directory, rest, last, to))
  if is_no_longer(without, through) { without } else { through }
}

spec fn leg(directory: Directory, from: Str, to: Str) -> Int? {
  if directory.travel_time(from, to) is some(minutes) { Int(minutes) } else { none }
}

spec fn joined(first: Int?, second: Int?) -> Int? { (try first) + (try second) }

// None stands for a journey that can't be made.
pub spec fn is_no_longer(one: Int?, other: Int?) -> Bool {
  limit = other else return true
  one is some(minutes) and minutes <= limit
}

pub proof fn some_way_takes_least_time(directory: Directory, sites: [Text], from: Str, to: Str) {
  spec way = best_way(directory, sites, from, to)
  claim every site in way { sites.has(site) }
  claim time_along(directory, from, way, to) == least_time(directory, sites, from, to)

  if sites.last() is some(last) {
    rest = sites[..sites.size - 1]
    some_way_takes_least_time(directory, rest, from, to)
    some_way_takes_least_time(directory, rest, from, last)
    some_way_takes_least_time(directory, rest, last, to)
    ways_join(
      directory,
      from,
      best_way(directory, rest, from, last),
      last,
      best_way(directory, rest, last, to),
      to,
    )
  }
}

pub proof fn no_way_is_quicker(
  directory: Directory,
  sites: [Text],
  from: Str,
  way: [Text],
  to: Str,
) {
  require every site in way { sites.has(site) }
  claim is_no_longer(least_time(directory, sites, from, to), time_along(directory, from, way, to))

  if way.last() is some(last) {
    no_way_is_quicker(directory, sites, from, way[..way.size - 1], last)
    no_site_is_a_short_cut(directory, sites, from, last, to)
  }
}

pub proof fn goes_through_more_sites(
  roads: Roads,
  directory: Directory,
  few: [Text],
  many: [Text],
) {
  require roads.goes_through(directory, few)
  require every site in few { many.has(site) }
  claim roads.goes_through(directory, many)

  prove every from: Text, to: Text {
    is_no_longer(least_time(directory, many, from, to), roads.quickest(from, to))
  } by {
    more_sites_are_no_slower(directory, few, many, from, to)
  }
}

pub proof fn more_sites_are_no_slower(
  directory: Directory,
  few: [Text],
  many: [Text],
  from: Str,
  to: Str,
) {
  require every site in few { many.has(site) }
  claim is_no_longer(least_time(directory, many, from, to), least_time(directory, few, from, to))

  some_way_takes_least_time(directory, few, from, to)
  no_way_is_quicker(directory, many, from, best_way(directory, few, from, to), to)
}

spec fn best_way(directory: Directory, sites: [Text], from: Str, to: Str) -> [Text] {
  last = sites.last() else return []
  rest = sites[..sites.size - 1]
  if least_time(directory, sites, from, to) == least_time(directory, rest, from, to) {
    best_way(directory, rest, from, to)
  } else {
    best_way(directory, rest, from, last) + [last] + best_way(directory, rest, last, to)
  }
}

proof fn ways_join(
  directory: Directory,
  from: Str,
  first: [Text],
  site: Text,
  second: [Text],
  to: Str,
) {
  claim time_along(directory, from, first + [site] + second, to)
    == joined(time_along(directory, from, first, site), time_along(directory, site, second, to))

  if second.last() is some(last) {
    ways_join(directory, from, first, site, second[..second.size - 1], last)
  }
}

proof fn no_site_is_a_short_cut(
  directory: Directory,
  sites: [Text],
  from: Str,
  site: Text,
  to: Str,
) {
  require sites.has(site)
  claim is_no_longer(
    least_time(directory, sites, from, to),
    joined(least_time(directory, sites, from, site), least_time(directory, sites, site, to)),
  )

  if sites.last() is some(last) and last != site {
    rest = sites[..sites.size - 1]
    no_site_is_a_short_cut(directory, rest, from, site, to)
    no_site_is_a_short_cut(directory, rest, from, site, last)
    no_site_is_a_short_cut(directory, rest, last, site, to)
  }
}
