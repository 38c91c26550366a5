// Who is calling, and what they may do. Handlers don't test the caller themselves.
//
// Dispatchers' tokens come from a setting, and may do everything. They issue a key to each
// engineer, and one to each site's gate, which its guards share.
import codec
import error
import server/auth
import server/config
import server/http
import server/verbs
import ./directory { Id }
import ./state { database, State }

pub const dispatcher_role = 1

// Who has signed in, and the hash of the key that they used. A dispatcher has none.
pub data Holder { name: Text, key_hash: Text? }

pub type Dispatcher = http.Staff<Holder>

// The ids that keys sign in as.
pub fn engineer_id(engineer: Str) -> Text { "engineer:{engineer}" }
pub fn gate_id(site: Str) -> Text { "gate:{site}" }

pub fn sign_in(request: http.SignInRequest, dispatchers: config.Tokens) -> auth.SignIn<Holder> {
  if auth.verify_token(request.bearer(), dispatchers) is some(proof) {
    return auth.by_proof_lookup_with_id(
      proof,
      it => :found(Holder { name: it.id, key_hash: none }, dispatcher_role),
      it => it.name,
    )
  }

  auth.by_hash_with_id(request.bearer(), hash => find_holder(codec.hex(hash)), it => it.name)
}

fn find_holder(take key_hash: Text) -> auth.LookupResult<Holder> {
  name = database.state().key_holder(key_hash) else return :unknown
  :found(Holder { name, key_hash }, 0)
}

// Reads the data for someone who may have signed in with a key. They can hold a request open until
// the key has been replaced, so it's checked again in the very state that they're to be shown.
pub fn read<T: Copy + Owned>(
  caller: http.SignedIn<Holder>,
  request: http.Request,
  reply: pure fn(State) -> T fails error.Error,
) -> T {
  database.read(request, state => {
    state.require_key(caller.id.name, caller.id.key_hash)
    reply(state)
  })
}

// The engineer whom the path names, or any dispatcher.
pub check EngineerOrDispatcher { pub signed_in: http.SignedIn<Holder>, pub engineer: Id }

pub data EngineerInPath { engineer: Id }

pub EngineerOrDispatcher is verbs.Caller<Holder> {
  checks = ["own day"]

  fn admit(
    take by: http.SignedIn<Holder>,
    given: EngineerInPath,
    edit _tx: verbs.NoDatabase,
  ) -> EngineerOrDispatcher {
    require_dispatcher_or(by, engineer_id(given.engineer))
    EngineerOrDispatcher { signed_in: by, engineer: given.engineer }
  }
}

// The gate of the site that the path names, or any dispatcher.
pub check GateOrDispatcher { pub signed_in: http.SignedIn<Holder>, pub site: Id }

pub data SiteInPath { site: Id }

pub GateOrDispatcher is verbs.Caller<Holder> {
  checks = ["own gate"]

  fn admit(
    take by: http.SignedIn<Holder>,
    given: SiteInPath,
    edit _tx: verbs.NoDatabase,
  ) -> GateOrDispatcher {
    require_dispatcher_or(by, gate_id(given.site))
    GateOrDispatcher { signed_in: by, site: given.site }
  }
}

fn require_dispatcher_or(caller: http.SignedIn<Holder>, id: Str) {
  if caller.role < dispatcher_role and caller.id.name != id { fail error.forbidden() }
}
