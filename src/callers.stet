// Who may call the service. Designers have tokens from a setting, and they issue keys to clients.
import codec
import error
import server/auth
import server/config
import server/http
import ./state { database, Client, State }

const client_role = 0
pub const designer_role = 1

pub type Designer = http.Staff<Text>
pub type Caller = http.SignedIn<Text>

pub fn sign_in(designers: config.Tokens, request: http.SignInRequest) -> auth.SignIn<Text> {
  if auth.verify_token(request.bearer(), designers) is some(proof) {
    return auth.by_proof(proof, designer_role)
  }

  auth.by_hash(request.bearer(), hash => {
    (id, _) = database.state().clients.find(it => it.key_hash, codec.hex(hash)) else return :unknown
    :found(id, client_role)
  })
}

// Returns the client who's calling. A designer isn't one, and is refused.
pub fn calling_client(state: State, caller_id: Str) -> Client {
  state.clients.get(caller_id) else fail error.forbidden("this needs a client's key")
}
