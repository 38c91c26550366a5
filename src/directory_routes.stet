// The routes by which dispatchers keep the directory.
import server/http { Request, Response }
import server/verbs { Verbs }
import ./access { Dispatcher }
import ./directory { Id, Landlord }
import ./state { database }

pub fn add_routes(edit router: http.Router<Text>) {
  // allow(mass-assignment): every field of a directory entry is the dispatcher's to set
  router.write("PUT /landlords/:id", put_landlord)
}

fn put_landlord(caller: Dispatcher, request: Request, id: Id, landlord: Landlord) -> Response {
  database.write(request, caller, (state, _) => {
    state.directory.landlords.put(id, landlord)
    http.json_of(200, landlord)
  })
}
