// Who is calling, and what they may do. Handlers don't test the caller themselves.
import server/auth
import server/config
import server/http

pub const dispatcher_role = 1

pub type Dispatcher = http.Staff<Text>

pub fn sign_in(request: http.SignInRequest, dispatchers: config.Tokens) -> auth.SignIn<Text> {
  auth.by_proof(auth.verify_token(request.bearer(), dispatchers), dispatcher_role)
}
