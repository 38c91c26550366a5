// The routes by which dispatchers keep the directory.
import error
import json { Json }
import server/http { Request, Response }
import server/verbs { Verbs }
import ./access { Dispatcher }
import ./clock { Length }
import ./directory { Id, Landlord, Site }
import ./schedule
import ./state { database }

pub fn add_routes(edit router: http.Router<access.Holder>) {
  router.read("GET /landlords/:id", show_landlord)
  router.read("GET /sites/:id", show_site)
  router.read("GET /travel/:from/:to", show_travel)

  // allow(mass-assignment): every field of a landlord is the dispatcher's to set
  router.write("PUT /landlords/:id", put_landlord)

  // allow(mass-assignment): so is every field of a site
  router.write("PUT /sites/:id", put_site)
  router.write("PUT /travel/:from/:to", put_travel)
}

fn show_landlord(_: Dispatcher, id: Id) -> Landlord {
  error.found(database.state().directory.landlords.get(id))
}

fn put_landlord(caller: Dispatcher, request: Request, id: Id, landlord: Landlord) -> Response {
  database.write(request, caller, (state, tx) => {
    state.directory.landlords.put(id, landlord)
    schedule.follow_directory(edit state, tx)
    http.json_of(200, landlord)
  })
}

fn show_site(_: Dispatcher, id: Id) -> Site {
  error.found(database.state().directory.sites.get(id))
}

fn put_site(caller: Dispatcher, request: Request, id: Id, site: Site) -> Response {
  database.write(request, caller, (state, tx) => {
    _ = error.check_field("landlord", state.directory.landlords.get(site.landlord), "isn't known")
    state.directory.sites.put(id, site)
    schedule.follow_directory(edit state, tx)
    http.json_of(200, site)
  })
}

data Travel is Json { minutes: Length }

fn show_travel(_: Dispatcher, from: Id, to: Id) -> Travel {
  minutes = error.found(database.state().directory.travel_time(from, to))
  Travel { minutes: error.found(Length.of(minutes)) }
}

fn put_travel(caller: Dispatcher, request: Request, from: Id, to: Id, travel: Travel) -> Response {
  error.check(from != to, "a journey has to be between two different places")
  database.write(request, caller, (state, tx) => {
    state.directory.travel.put((from, to), travel.minutes)
    schedule.follow_directory(edit state, tx)
    http.json_of(200, travel)
  })
}
