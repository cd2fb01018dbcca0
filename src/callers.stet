// Who may call the service. Designers have tokens from a setting.
import server/auth
import server/config
import server/http

pub const designer_role = 1

pub type Designer = http.Staff<Text>

pub fn sign_in(designers: config.Tokens, request: http.SignInRequest) -> auth.SignIn<Text> {
  auth.by_proof(auth.verify_token(request.bearer(), designers), designer_role)
}
