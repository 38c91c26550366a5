// The routes by which a gate's guards let engineers in and sign them out.
import json { Json }
import server/http { Request, Response }
import server/verbs { Verbs }
import ./access { GateOrDispatcher }
import ./directory { Id }
import ./replies { Visits }
import ./schedule
import ./state { database }

pub fn add_routes(edit router: http.Router<access.Holder>) {
  router.write("POST /sites/:site/entries", let_in)
  router.write("POST /sites/:site/exits", sign_out)
  router.read("GET /sites/:site/visits", list_visits)
}

type Digits = Text where it.size == 8 and it.bytes.all(byte => byte.is_digit()), "must be 8 digits"
data Entry is Json { code: Digits }

fn let_in(caller: GateOrDispatcher, request: Request, entry: Entry) -> Response {
  database.write(request, caller.signed_in, (state, tx) => replies.or_refusal(() => {
    key = schedule.let_in(edit state, tx, caller.site, entry.code)
    http.json_of(201, replies.gate_view(state, key))
  }))
}

data Exit is Json { engineer: Id }

fn sign_out(caller: GateOrDispatcher, request: Request, exit: Exit) -> Response {
  database.write(request, caller.signed_in, (state, tx) => replies.or_refusal(() => {
    schedule.sign_out(edit state, tx, caller.site, exit.engineer)
    http.empty(204)
  }))
}

fn list_visits(caller: GateOrDispatcher, request: Request) -> Visits {
  access.read(caller.signed_in, request, state => replies.visits(state, caller.site))
}
