// Who is calling, and what they may do. Handlers don't test the caller themselves.
//
// Dispatchers' tokens come from a setting, and may do everything. They issue a key to each
// engineer, and one to each site's gate, which its guards share.
import codec
import error
import server/auth
import server/config
import server/http
import server/verbs
import ./directory { Id }
import ./state { database }

pub const dispatcher_role = 1

pub type Dispatcher = http.Staff<Text>

// The ids that keys sign in as.
pub fn engineer_id(engineer: Str) -> Text { "engineer:{engineer}" }
pub fn gate_id(site: Str) -> Text { "gate:{site}" }

pub fn sign_in(request: http.SignInRequest, dispatchers: config.Tokens) -> auth.SignIn<Text> {
  if auth.verify_token(request.bearer(), dispatchers) is some(proof) {
    return auth.by_proof(proof, dispatcher_role)
  }

  auth.by_hash(request.bearer(), hash => {
    holder = database.state().key_holder(codec.hex(hash)) else return :unknown
    :found(holder, 0)
  })
}

// The engineer whom the path names, or any dispatcher.
pub check EngineerOrDispatcher { pub signed_in: http.SignedIn<Text>, pub engineer: Id }

pub data EngineerInPath { engineer: Id }

pub EngineerOrDispatcher is verbs.Caller<Text> {
  checks = ["own day"]

  fn admit(
    take by: http.SignedIn<Text>,
    given: EngineerInPath,
    edit _tx: verbs.NoDatabase,
  ) -> EngineerOrDispatcher {
    require_dispatcher_or(by, engineer_id(given.engineer))
    EngineerOrDispatcher { signed_in: by, engineer: given.engineer }
  }
}

// The gate of the site that the path names, or any dispatcher.
pub check GateOrDispatcher { pub signed_in: http.SignedIn<Text>, pub site: Id }

pub data SiteInPath { site: Id }

pub GateOrDispatcher is verbs.Caller<Text> {
  checks = ["own gate"]

  fn admit(
    take by: http.SignedIn<Text>,
    given: SiteInPath,
    edit _tx: verbs.NoDatabase,
  ) -> GateOrDispatcher {
    require_dispatcher_or(by, gate_id(given.site))
    GateOrDispatcher { signed_in: by, site: given.site }
  }
}

fn require_dispatcher_or(caller: http.SignedIn<Text>, id: Str) {
  if caller.role < dispatcher_role and caller.id != id { fail error.forbidden() }
}
