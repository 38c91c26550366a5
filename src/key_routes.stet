// The routes by which dispatchers issue and revoke the keys of engineers and gates.
import codec
import error
import server/auth
import server/http { Request, Response }
import server/saved_state { Tx }
import server/verbs { Verbs }
import ./access { Dispatcher }
import ./directory { Id }
import ./schedule
import ./state { database, State }

pub fn add_routes(edit router: http.Router<access.Holder>) {
  router.write("POST /engineers/:engineer/key", issue_engineer_key)
  router.write("DELETE /engineers/:engineer/key", revoke_engineer_key)
  router.write("POST /sites/:site/key", issue_gate_key)
  router.write("DELETE /sites/:site/key", revoke_gate_key)
}

fn issue_engineer_key(caller: Dispatcher, request: Request, engineer: Id) -> Response {
  database.write(request, caller, (state, tx) => {
    schedule.follow_key(edit state, tx, engineer, :key_replaced)
    issue(edit state, edit tx, access.engineer_id(engineer))
  })
}

fn revoke_engineer_key(caller: Dispatcher, request: Request, engineer: Id) -> Response {
  database.write(request, caller, (state, tx) => {
    schedule.follow_key(edit state, tx, engineer, :key_revoked)
    revoke(edit state, access.engineer_id(engineer))
  })
}

fn issue_gate_key(caller: Dispatcher, request: Request, site: Id) -> Response {
  database.write(request, caller, (state, tx) => {
    _ = error.found(state.directory.sites.get(site))
    issue(edit state, edit tx, access.gate_id(site))
  })
}

fn revoke_gate_key(caller: Dispatcher, request: Request, site: Id) -> Response {
  database.write(request, caller, (state, _) => revoke(edit state, access.gate_id(site)))
}

// Replaces any key that the holder had. This reply is the only time that the new one is shown.
fn issue(edit state: State, edit tx: Tx, holder: Str) -> Response {
  token = auth.new_token()
  state.keys.put(holder, codec.hex(token.hash))
  tx.withhold_stored_responses(holder)
  http.json(201, `{}`).with_token("key", token)
}

fn revoke(edit state: State, holder: Str) -> Response {
  if not state.keys.has(holder) { fail error.not_found() }
  state.keys.remove(holder)
  http.empty(204)
}
